// The pay phone, drawn in the booth's coordinates.
import math { tau }
import ../rules/purse { Coin }

pub view Phone(is_off_hook: Bool) {
  <defs>
    <linearGradient id="steel" x2="1" y2="1">
      <stop offset="0" stop-color="#d9d6c8"/>
      <stop offset="0.45" stop-color="#9aa0a0"/>
      <stop offset="1" stop-color="#5d666e"/>
    </linearGradient>
  </defs>
  <rect x="140" y="146" width="206" height="386" rx="18" fill="#0007"/>
  <path d="M136 232h-30v-16" fill="none" stroke="#b9bdba" stroke-width="8" stroke-linecap="round"/>
  <rect x="132" y="136" width="208" height="386" rx="18" fill="#273038"/>
  <rect x="141" y="145" width="190" height="368" rx="11" fill="url(#steel)"/>
  <rect x="200" y="156" width="72" height="24" rx="12" fill="#d9b25a" stroke="#6f5620"/>
  <rect x="212" y="165" width="48" height="6" rx="3" fill="#15110a"/>
  <RateCard/>
  <Dial/>
  <CoinReturn/>
  <Handset is_off_hook={is_off_hook}/>
}

view RateCard() {
  <rect
    x="158"
    y="192"
    width="156"
    height="92"
    rx="3"
    fill="#f6efdd"
    stroke="#4c5358"
    stroke-width="2"
  />
  <rect x="159" y="193" width="154" height="22" fill="#b5302a"/>
  <g class="rates" font-size="12" font-family="monospace" fill="#29231c">
    <text x="236" y="208" text-anchor="middle" font-weight="700" fill="#fff">
      "NO CHANGE GIVEN"
    </text>
    for i, coin in Coin.all key i {
      <text x="168" y={235 + 19 * i}>{coin.name.upper_ascii()}</text>
      <text x="304" y={235 + 19 * i} text-anchor="end">"{coin.seconds} SEC"</text>
    }
  </g>
}

view Dial() {
  <g transform="translate(236 368)">
    <circle r="72" fill="#1a1e23" stroke="#d5d8d2" stroke-width="3"/>
    for hole in 1..=10 {
      angle = -tau * (F64(hole) + 0.5) / 13.0
      <g transform="translate({52.0 * angle.cos()} {52.0 * angle.sin()})">
        <circle r="11" fill="#f6efdd" stroke="#79818a" stroke-width="2"/>
        <text y="4" text-anchor="middle" font-size="12" fill="#29231c">"{hole % 10}"</text>
      </g>
    }
    <circle r="29" fill="#f6efdd" stroke="#79818a" stroke-width="3"/>
    <circle r="19" fill="none" stroke="#b5302a" stroke-width="2"/>
    <path
      d="M40 28q14 2 24 16"
      fill="none"
      stroke="#d5d8d2"
      stroke-width="5"
      stroke-linecap="round"
    />
  </g>
}

view CoinReturn() {
  <circle cx="180" cy="480" r="12" fill="#d9b25a" stroke="#6f5620"/>
  <path d="M180 474v12" stroke="#15110a" stroke-width="3" stroke-linecap="round"/>
  <rect
    x="252"
    y="460"
    width="62"
    height="40"
    rx="5"
    fill="#1a1e23"
    stroke="#c3c7c3"
    stroke-width="2"
  />
  <path d="M257 465h52l-4 22h-44z" fill="#7d868c"/>
}

view Handset(is_off_hook: Bool) {
  cord = if is_off_hook {
    "M104 428C120 540 170 570 176 522"
  } else {
    "M92 392C60 560 170 570 176 522"
  }

  <path d={cord} fill="none" stroke="#59616a" stroke-width="7"/>
  <path d={cord} fill="none" stroke="#c3c7c3" stroke-width="7" stroke-dasharray="2 3"/>
  <g
    transform={
      if is_off_hook { "translate(76 326) rotate(-18) scale(1.12)" } else { "translate(98 296)" }
    }
  >
    <path
      d="M6 -98Q-22 -98 -22 -56V56Q-22 98 6 98V54Q-3 50 -3 38V-38Q-3 -50 6 -54z"
      fill="#e6dcc0"
    />
    <path d="M-15 -58V58" stroke="#fffaf0" stroke-width="3" stroke-linecap="round"/>
    <rect x="2" y="-104" width="22" height="56" rx="9" fill="#c9bd9c"/>
    <rect x="2" y="48" width="22" height="56" rx="9" fill="#c9bd9c"/>
  </g>
}
