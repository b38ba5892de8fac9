// What some readings say about the player's inner clock.
import ../rules/inner_clock { Comparison, Estimate, Evidence, Reading, several }
import ../rules/purse { Activity }
import ./charts { Spread, Stopwatch, whole_seconds }

pub view Findings(readings: [Reading]) {
  <div class="findings">
    match inner_clock.compare(readings) {
      some(comparison) => <Compared comparison={comparison}/>
      none => <TooFew readings={readings}/>
    }
  </div>
}

view TooFew(readings: [Reading]) {
  <h2>"It’s too soon to compare."</h2>
  <p>"Each kind of talk needs {several} coins that weren’t voided or hung up on."</p>
  <ul class="counts">
    for activity in Activity.all {
      <li class="during-{activity.name}">
        <h3>{activity.title}</h3>
        <p>"{min(inner_clock.count_of(readings, activity), several)} of {several}"</p>
      </li>
    }
  </ul>
}

view Compared(comparison: Comparison) {
  <h2>
    if comparison.evidence == :could_be_chance {
      "No kind of talk clearly moved your inner clock."
    } else {
      // The third activity may be no different from either of these, so neither is called the most.
      "Time passed more slowly during "
      <Named estimate={comparison.longest}/>
      " than during "
      <Named estimate={comparison.shortest}/>
      "."
    }
  </h2>
  <p class="caveat">{caveat(comparison.evidence)}</p>
  <h3 class="ruled">"A real minute felt like"</h3>
  <ul>
    for estimate in comparison.estimates {
      <li class="during-{estimate.activity.name}">
        <Stopwatch minute_ms={estimate.minute_ms}/>
        <h4>{estimate.activity.title}</h4>
        <p>{effect(comparison.stretch_percent(estimate))}</p>
      </li>
    }
  </ul>
  <p class="method">
    "Changes are measured from your own average minute of {whole_seconds(comparison.usual_ms)} s."
  </p>
  <h3 class="ruled">"Coin by coin"</h3>
  <Spread estimates={comparison.estimates}/>
  <p class="method">"Each dot is one coin’s felt minute, and each upright is their median."</p>
}

view Named(estimate: Estimate) {
  <em class="during-{estimate.activity.name}">{estimate.activity.phrase}</em>
}

table caveat(evidence: Evidence) -> Str {
  :could_be_chance => "The differences are tiny, or your coins disagree with each other."
  :hint            => "That’s only a hint, and may be chance. Another call will test it."
  :pattern         => "That has held from coin to coin, so it’s unlikely to be chance."
}

fn effect(percent: Int) -> Text {
  if percent == 0 { return "no change" }
  if percent > 0 { "stretched {percent}%" } else { "shrank {-percent}%" }
}
