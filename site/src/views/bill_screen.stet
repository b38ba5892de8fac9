import ../call
import ./receipt { Receipt }

pub view BillScreen() {
  <div class="bill">
    <Receipt meter={call.meter} talk={call.talk}/>
    <section>
      <button on.click={call.put_bill_away()}>"Make another call"</button>
    </section>
  </div>
}
