import ../rules/purse { Coin }

// The waiting metals are equally dim, so that even a copper coin outshines a waiting silver one.
table metal(coin: Coin, is_waiting: Bool) -> Literal {
  :copper | false => "#e0966a"
  :silver | false => "#d5dbe0"
  :brass  | false => "#e9bd55"
  :copper | true  => "#a7704f"
  :silver | true  => "#7a7d80"
  :brass  | true  => "#957936"
}

pub fn radius_of(coin: Coin) -> Int { 14 + coin.seconds / 4 }

// A coin centered on the origin, stamped with the seconds that it buys.
pub view CoinFace(coin: Coin, is_waiting: Bool = false) {
  radius = radius_of(coin)
  ink: Literal = if is_waiting { "#000" } else { "#33240f" }

  <circle r={radius} fill={metal(coin, is_waiting)} stroke="#0006"/>
  <circle r={radius - 3} fill="none" stroke="#0005" stroke-dasharray="1 1.6"/>
  <path d="M-11 -7a13 13 0 0 1 9 -6" fill="none" stroke="#fffa" stroke-linecap="round"/>
  <text y="5" text-anchor="middle" font-size="14" font-weight="700" fill={ink}>
    "{coin.seconds}"
  </text>
}

pub view CoinIcon(coin: Coin) {
  <svg viewBox="-20 -20 40 40" width="52" height="52" aria-hidden="true">
    <CoinFace coin={coin}/>
  </svg>
}
