// A caller's kept calls, each of which opens as its bill and its findings.
import fields
import icons { Icon }
import locale
import extra/data_table
import widgets/dialog
import ../rules/phone_book { Caller }
import ../rules/saved_calls { SavedCall }
import ../rules/well_timed { WellTimed }
import ./charts { Shares }
import ./dialog_button { DialogButton }
import ./findings { Findings }
import ./receipt { Receipt }
import ./whose { Whose }

pub view PastBillsButton(caller: Caller) {
  <DialogButton class="link" dialog_name="Your bills" is_snug={true}>
    view label() { "Your bills" }
    <h2 tabindex="-1" autofocus>"Your bills"</h2>
    <PastBills caller={caller} key={caller.id}/>
  </DialogButton>
}

pub view PastBills(caller: Caller) {
  var opened: SavedCall? = none
  live shares = saved_calls.well_timed_shares(caller.calls)

  <div class="past-bills">
    <Whose caller={caller}/>
    if @shares.size >= 2 {
      <figure>
        <figcaption>"Well timed, call by call"</figcaption>
        <Shares percents={@shares}/>
      </figure>
    }
    if caller.calls.is_empty() {
      <p class="no-bills">"No bills yet. A call is kept from its first measured coin."</p>
    } else {
      <Calls calls={caller.calls} on.open={@opened = value}/>
    }
  </div>

  if @opened is some(call) { <Opened call={call} on.close={@opened = none}/> }
}

// `place` is the call's among the saved calls.
data Row { place: Int, title: Text, date: Text, timing: Text, is_unfinished: Bool = false }
Row is fields.Fields

fn row_for(call: SavedCall, place: Int) -> Row {
  match call {
    :earlier(_) => Row { place, title: "Earlier call", date: "–", timing: "No bill" }
    :billed(billed) => Row {
      place,
      title: billed.bill.relative.title,
      date: locale.moment_date(billed.at),
      timing: "Well timed {WellTimed(billed.bill).text()}",
      is_unfinished: not billed.bill.is_finished,
    }
  }
}

view Calls(calls: [SavedCall], on.open: SavedCall) {
  live rows = List.filled_by(calls.size, place => row_for(calls[place], place)).reversed()
  live columns = [
    data_table.column("title", "Call", sortable: false),
    data_table.column("date", "Date", sortable: false),
    data_table.column("timing", "Coins", sortable: false),
  ]
  live table = data_table.table(@rows, row => "{row.place}", @columns)

  <data_table.Table table={@table} label="Your calls, newest first" cards={false} class="calls">
    view cell(row, field) {
      if field == "title" {
        <button class="link row-link" on.click={on.open(calls[row.place])}>{row.title}</button>
        if row.is_unfinished { " " <small>"Unfinished"</small> }
      } else {
        "{@table.cell_text(row, field)}"
      }
    }
  </data_table.Table>
}

view Opened(call: SavedCall, on.close) {
  <dialog.Dialog aria-label="A past call" class="opened" on.close={on.close()}>
    <div class="bar">
      <button class="ghost" on.click={on.close()}>
        <Icon name={icons.arrow_left}/>
        "Back to your bills"
      </button>
      <p>
        if call is :billed(billed) { {locale.moment_date(billed.at)} } else { "Earlier call" }
      </p>
    </div>
    <div class="sheets">
      if call is :billed(billed) { <Receipt bill={billed.bill}/> }
      <div><Findings readings={call.readings()}/></div>
    </div>
  </dialog.Dialog>
}
