import ../call
import ../rules/inner_clock
import ./findings { Findings }
import ./receipt { Receipt }

pub view BillScreen() {
  <div class="bill">
    <Receipt meter={call.meter} talk={call.talk}/>
    <section>
      <Findings readings={inner_clock.readings_of(call.meter.charges)}/>
      <div class="row">
        <button class="again" on.click={call.put_bill_away()}>"Make another call"</button>
      </div>
    </section>
  </div>
}
