// The phone box at night. It's given no times, so it can't betray any.
import ../rules/purse { Coin }
import ./coin { CoinFace, radius_of }
import ./phone { Phone }

// `falling` is the coin that has just gone into the slot.
pub view Booth(coins: [Coin], is_off_hook: Bool = false, falling: Coin? = none, on.pick_coin) {
  <svg
    class="booth"
    class.in-use={is_off_hook}
    viewBox="0 0 440 680"
    role="img"
    aria-label="A pay phone with no display, and {coins.size.with_noun("coin", "coins")} on its shelf"
  >
    <Street/>
    <Frame/>
    <Phone is_off_hook={is_off_hook}/>
    <Shelf coins={coins} is_off_hook={is_off_hook} on.pick_coin={on.pick_coin()}/>
    if falling is some(coin) {
      <g transform="translate(236 168)" key={coins.size}>
        <g class="falling"><CoinFace coin={coin}/></g>
      </g>
    }
  </svg>
}

const street_lights = [(62, 380, 20), (92, 452, 13), (56, 505, 16), (372, 402, 17), (384, 478, 22)]
const stars = [(58, 138), (96, 166), (70, 232), (352, 236), (388, 272), (54, 296)]

view Street() {
  <defs>
    <linearGradient id="sky" x2="0" y2="1">
      <stop offset="0" stop-color="#101c36"/>
      <stop offset="1" stop-color="#3d4a73"/>
    </linearGradient>
    <radialGradient id="glow">
      <stop offset="0.2" stop-color="#ffd68a" stop-opacity="0.8"/>
      <stop offset="1" stop-color="#ffb347" stop-opacity="0"/>
    </radialGradient>
  </defs>
  <rect x="30" y="100" width="380" height="570" fill="url(#sky)"/>
  <path d="M378 132a19 19 0 1 0 12 32a17 17 0 0 1 -12 -32" fill="#f3ebcf"/>
  for i, (x, y) in stars key i { <circle cx={x} cy={y} r="1.2" fill="#dfe7ff"/> }
  <path d="M30 670V350l34 -26l14 10v-18h12v28l50 30h190v-34l44 -28l36 24V670z" fill="#0c1323"/>
  for i, (x, y, radius) in street_lights key i {
    <circle cx={x} cy={y} r={radius} fill="url(#glow)"/>
  }
}

view Frame() {
  <defs>
    <linearGradient id="lamplight" x2="0" y2="1">
      <stop offset="0" stop-color="#ffe2a0" stop-opacity="0.45"/>
      <stop offset="1" stop-color="#ffe2a0" stop-opacity="0.03"/>
    </linearGradient>
  </defs>
  <path
    d="M30 204h380M30 314h380M30 424h380M30 534h380M112 100v570M328 100v570"
    stroke="#741d1b"
    stroke-width="7"
  />
  <path d="M176 108h88L402 590H38z" fill="url(#lamplight)"/>
  <path d="M12 680V58Q220 -42 428 58V680zM38 108V660H402V108z" fill="#b5302a" fill-rule="evenodd"/>
  <path d="M12 58Q220 -42 428 58M20 104V660" fill="none" stroke="#dc5a4a" stroke-width="3"/>
  <path d="M6 96h428v8H6zM4 660h432v20H4z" fill="#84211e"/>
  <rect
    x="78"
    y="50"
    width="284"
    height="36"
    rx="3"
    fill="#fff3cf"
    stroke="#741d1b"
    stroke-width="3"
  />
  <text class="sign" x="224" y="77" text-anchor="middle">"TELEPHONE"</text>
  <path d="M186 108q34 22 68 0z" fill="#fff3cf"/>
}

view Shelf(coins: [Coin], is_off_hook: Bool, on.pick_coin) {
  <rect x="38" y="600" width="364" height="60" fill="#2a1414"/>
  <rect x="38" y="590" width="364" height="16" fill="#7b5232"/>
  <rect x="38" y="590" width="364" height="3" fill="#b98652"/>
  <text class="scrawl" x="230" y="642" transform="rotate(-3 230 642)">"ring your nan ♡"</text>

  // The coins go in the order that they were dealt, so only the first can be picked.
  <g class="purse">
    for i, coin in coins key i {
      <g
        transform="translate({62 + 39 * i} {590 - radius_of(coin)})"
        role="presentation"
        on.click={if i == 0 { on.pick_coin() }}
      >
        <CoinFace coin={coin} is_waiting={is_off_hook and i > 0}/>
      </g>
    }
  </g>
}
