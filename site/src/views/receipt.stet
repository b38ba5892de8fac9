// The itemized bill.
import extra/data_table
import ../rules/bill { Bill }
import ../rules/bill_lines { Item, itemize, well_timed_percent }
import ../rules/costliest_talk { costliest_talk }
import ../rules/purse { Coin }
import ../rules/stamp { stamp_for }
import ../rules/well_timed { WellTimed }

pub view Receipt(bill: Bill, has_lost_its_caller: Bool = false) {
  <article class="receipt">
    <header>
      <hgroup>
        <h1 tabindex="-1" autofocus>"Your bill"</h1>
        <p>"One call to {bill.relative.title}, in seconds"</p>
      </hgroup>
      <strong class="stamp">{stamp_for(bill)}</strong>
    </header>
    if not bill.is_finished {
      <p class="notice">"Unfinished. These are the coins up to the last one that was measured."</p>
    }
    if has_lost_its_caller {
      <p class="notice" role="status">
        "This call wasn’t saved, since its caller has been removed from the phone book."
      </p>
    }
    <Items bill={bill}/>
    <p class="key" aria-hidden="true">
      <span class="used">"real time used"</span>
      <span class="wasted">"wasted"</span>
      <span class="felt">"felt"</span>
    </p>
    <dl>
      <Total label="Used">"{seconds_text(bill.used_ms())} s"</Total>
      <Total label="Wasted">"{seconds_text(bill.wasted_ms())} s"</Total>
      <Total label="Total paid"><b>"{seconds_text(bill.paid_ms())} s"</b></Total>
    </dl>
    <dl>
      readings = bill.readings()
      if not readings.is_empty() {
        <Total label="Felt against real">
          "{seconds_text(readings.sum(reading => reading.felt_ms))} / "
          "{seconds_text(readings.sum(reading => reading.real_ms))} s"
        </Total>
      }
      if costliest_talk(bill) is some(costliest) {
        <Total label="Costliest talk">
          "{costliest.activities.map(activity => activity.title).join(" and ")}, "
          <span class="amount">
            "{seconds_text(costliest.wasted_ms)} s"
            if costliest.activities.size > 1 { " each" }
          </span>
        </Total>
      }
      well_timed = WellTimed(bill)
      if well_timed.judged > 0 { <Total label="Well timed">{well_timed.text()}</Total> }
      answers = bill.right_answers + bill.wrong_answers
      if answers > 0 {
        <Total label="Right answers">"{bill.right_answers} of {answers}"</Total>
      }
    </dl>
    <footer>
      "When you moved on from a coin, it felt spent. When you were cut off, its felt time comes from "
      "what you told the operator. A well timed coin wastes {well_timed_percent}% at most. "
      "The costliest talk is the kind whose well timed and early coins wasted the most time."
    </footer>
  </article>
}

view Total(label: Str, children: view()) {
  <div><dt>{label}</dt><dd>children()</dd></div>
}

view Items(bill: Bill) {
  live items = itemize(bill)
  live columns = [
    data_table.column("activity", "Coin", sortable: false),
    data_table.column("paid_ms", "Paid", sortable: false, numeric: true),
    data_table.column("wasted_ms", "Wasted", sortable: false, numeric: true),
    data_table.column("used_ms", "Used", sortable: false, numeric: true),
    data_table.column("felt_ms", "Felt", sortable: false, numeric: true),
  ]
  live table = data_table.table(@items, item => "{item.number}", @columns)

  <data_table.Table table={@table} label="Each coin" cards={false} class="items">
    view cell(item, field) {
      match field {
        "paid_ms" => "{seconds_text(item.paid_ms)}"
        "wasted_ms" => "{seconds_text(item.wasted_ms)}"
        "used_ms" => "{seconds_text(item.used_ms)}"
        "felt_ms" => if item.felt_ms is some(ms) { "{seconds_text(ms)}" } else { "–" }
        else => <Summary item={item}/>
      }
    }
  </data_table.Table>

  // Each voided coin adds a row, so a bill can run to a second page.
  if @table.page_count > 1 { <data_table.Footer table={@table}/> }
}

view Summary(item: Item) {
  <div class="summary">
    <b>"{item.number}. {item.activity.title} "</b>
    <small class="timing-{item.timing.name}">{item.timing.label}</small>
  </div>
  <svg
    class="bars"
    viewBox="0 0 {Coin.brass.ms()} 10"
    preserveAspectRatio="none"
    aria-hidden="true"
  >
    <rect class="used" width={item.used_ms} height="4.5"/>
    <rect class="wasted" x={item.used_ms} width={item.wasted_ms} height="4.5"/>
    if item.felt_ms is some(ms) { <rect class="felt" y="5.5" width={ms} height="4.5"/> }
  </svg>
}

// Nothing is rounded, so the printed columns add up exactly.
fn seconds_text(ms: Size) -> Text { "{ms / 1000}.{(ms % 1000).zero_pad(3)}" }

expect seconds_text(0) == "0.000" and seconds_text(12_045) == "12.045"
