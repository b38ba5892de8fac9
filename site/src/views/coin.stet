import ../rules/purse { Coin }

table metal(coin: Coin) -> Literal {
  :copper => "#e0966a"
  :silver => "#d5dbe0"
  :brass  => "#e9bd55"
}

pub fn radius_of(coin: Coin) -> Int { 14 + coin.seconds / 4 }

// A coin centered on the origin, stamped with the seconds that it buys.
pub view CoinFace(coin: Coin) {
  radius = radius_of(coin)

  <circle r={radius} fill={metal(coin)} stroke="#0006"/>
  <circle r={radius - 3} fill="none" stroke="#0005" stroke-dasharray="1 1.6"/>
  <path d="M-11 -7a13 13 0 0 1 9 -6" fill="none" stroke="#fffa" stroke-linecap="round"/>
  <text y="5" text-anchor="middle" font-size="14" font-weight="700" fill="#33240f">
    "{coin.seconds}"
  </text>
}

pub view CoinIcon(coin: Coin) {
  <svg viewBox="-20 -20 40 40" width="52" height="52" aria-hidden="true">
    <CoinFace coin={coin}/>
  </svg>
}
