import ../rules/inner_clock { Estimate }

const real_minute_ms = 60_000

pub fn whole_seconds(ms: Int) -> Int { (ms + 500) / 1000 }

// One lap is a real minute. A felt minute falls short of that, or spills over into a second lap.
pub view Stopwatch(minute_ms: Int) {
  <svg
    class="stopwatch"
    viewBox="-60 -60 120 120"
    role="img"
    aria-label="{whole_seconds(minute_ms)} seconds"
  >
    <circle class="face" r="49"/>
    for mark in 0..12 {
      <path class="mark" d="M0 -37v4" transform="rotate({30 * mark})"/>
    }
    <Lap radius={45} ms={minute_ms}/>
    if minute_ms > real_minute_ms { <Lap radius={55} ms={minute_ms - real_minute_ms}/> }
    <text y="8" text-anchor="middle">"{whole_seconds(minute_ms)} s"</text>
  </svg>
}

view Lap(radius: Int, ms: Int) {
  <circle
    class="lap"
    r={radius}
    transform="rotate(-90)"
    pathLength={real_minute_ms}
    stroke-dasharray="{ms} {real_minute_ms}"
  />
}

const tick_ms = 20_000

// Readings beyond this are pinned to the end, so that one fumble can't squash the rest together.
const farthest_ms = 160_000

const left = 86
const width = 340
const row_height = 26

type Axis { low_ms: Int, high_ms: Int }

// The shortest axis that has every reading, and a tick on each side of the real minute.
fn axis_for(estimates: [Estimate]) -> Axis {
  var axis = Axis { low_ms: real_minute_ms - tick_ms, high_ms: real_minute_ms + tick_ms }
  for ms in estimates.flat_map(estimate => estimate.minutes_ms) {
    axis.low_ms = min(axis.low_ms, ms / tick_ms * tick_ms)
    axis.high_ms = max(axis.high_ms, min(ms, farthest_ms).ceil_div(tick_ms) * tick_ms)
  }

  axis
}

fn Axis.x(self, ms: Int) -> Int {
  left + width * (min(ms, @high_ms) - @low_ms) / (@high_ms - @low_ms)
}

pub view Spread(estimates: [Estimate]) {
  axis = axis_for(estimates)

  <svg
    class="spread"
    viewBox="0 0 450 122"
    role="img"
    aria-label={estimates.map(describe).join(" ")}
  >
    for ms in axis.low_ms..=axis.high_ms by tick_ms {
      <path class="mark" class.real={ms == real_minute_ms} d="M{axis.x(ms)} 18v80"/>
      <text class="tick" x={axis.x(ms)} y="113" text-anchor="middle">
        "{ms / 1000}{if ms == farthest_ms { "+" } else { " s" }}"
      </text>
    }
    <text x={axis.x(real_minute_ms)} y="12" text-anchor="middle">"real"</text>
    for row, estimate in estimates {
      <g class="during-{estimate.activity.name}" transform="translate(0 {32 + row_height * row})">
        <text y="4">{estimate.activity.title}</text>
        for i, ms in estimate.minutes_ms key i { <circle cx={axis.x(ms)} r="5.5"/> }
        <rect x={axis.x(estimate.minute_ms) - 1} y="-11" width="2" height="22"/>
      </g>
    }
  </svg>
}

fn describe(estimate: Estimate) -> Text {
  seconds = estimate.minutes_ms.map(ms => "{whole_seconds(ms)}")
  "{estimate.activity.title}: {seconds.join(", ")} seconds."
}

const columns_width = 300.0

// A column for each call, which is as many units high as its percentage.
pub view Shares(percents: [Int]) {
  step = columns_width / F64(percents.size)
  column_width = min(0.7 * step, 40.0)

  <svg
    class="shares"
    viewBox="0 -38 {columns_width} 156"
    role="img"
    aria-label="Well timed coins, oldest call first: {percents.map(it => "{it}%").join(", ")}."
  >
    <path class="mark" d="M0 0h{columns_width}M0 100h{columns_width}"/>
    for i, percent in percents key i {
      <g transform="translate({step * (F64(i) + 0.5)} {100 - percent})">
        <rect x={-column_width / 2.0} width={column_width} height={percent}/>

        // Past eight columns, the figures only fit on their sides.
        if percents.size > 8 {
          <text x="4" y="4" transform="rotate(-90)">"{percent}%"</text>
        } else {
          <text y="-5" text-anchor="middle">"{percent}%"</text>
        }
      </g>
    }
    <text y="115">"oldest"</text>
    <text x={columns_width} y="115" text-anchor="end">"newest"</text>
  </svg>
}
