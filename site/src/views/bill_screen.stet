import widgets/tabs
import ../call
import ./findings { Findings }
import ./history { History, SaveWarning }
import ./receipt { Receipt }

table Scope | label: Str {
  this_call | "This call"
  all_calls | "All your calls"
}

pub view BillScreen() {
  var scope = Scope.this_call

  <div class="bill">
    <Receipt bill={call.bill}/>
    <section aria-label="Your inner clock">
      <tabs.Tabs
        id="scope"
        aria-label="Calls"
        items={Scope.all}
        selected={@scope}
        on.select={@scope = value}
      >
        view label(choice) { {choice.label} }
      </tabs.Tabs>
      <tabs.Panel id="scope">
        match @scope {
          :this_call => <Findings readings={call.readings}/>
          :all_calls => if call.caller is some(caller) { <History caller={caller}/> }
        }
      </tabs.Panel>
      <SaveWarning/>
      <button class="again" on.click={call.put_bill_away()}>"Make another call"</button>
    </section>
  </div>
}
