import widgets/tabs
import ../call
import ../rules/phone_book { Caller }
import ./findings { Findings }
import ./history { History }
import ./past_bills { PastBills }
import ./receipt { Receipt }
import ./save_warning { SaveWarning }

table Scope | label: Str {
  this_call | "This call"
  all_calls | "All your calls"
  bills     | "Your bills"
}

pub view BillScreen() {
  <div class="bill">
    <Receipt bill={call.bill} has_lost_its_caller={call.caller is none}/>
    <section aria-label="Your inner clock">
      if call.caller is some(caller) {
        <Scopes caller={caller}/>
      } else {
        <Findings readings={call.readings}/>
      }
      <SaveWarning/>
      <button class="again" on.click={call.put_bill_away()}>"Make another call"</button>
    </section>
  </div>
}

view Scopes(caller: Caller) {
  var scope = Scope.this_call

  <tabs.Tabs
    id="scope"
    aria-label="Calls"
    items={Scope.all}
    selected={@scope}
    on.select={@scope = value}
  >
    view label(choice) { {choice.label} }
  </tabs.Tabs>
  <tabs.Panel id="scope">
    match @scope {
      :this_call => <Findings readings={call.readings}/>
      :all_calls => <History caller={caller}/>
      :bills => <PastBills caller={caller}/>
    }
  </tabs.Panel>
}
