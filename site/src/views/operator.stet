// What the operator says whenever the line is closed.
import ../call
import ../rules/charge { Charge }
import ../rules/purse { Coin }

const guesses: List<Size> = [0, 1, 2, 3, 4, 6, 8, 12]

pub view Operator() {
  match call.meter.line {
    :dead(turn) => <AskWhatWasLeft coin={turn.coin}/>
    :wants_coin => <AskForCoin last={call.meter.charges.last()}/>
    :open(_, _) | :ended => {}
  }
}

// The card takes the focus, and not a button, so that a key meant for the coin can't answer it.
view AskWhatWasLeft(coin: Coin) {
  <section class="operator" role="alert" tabindex="-1" autofocus>
    <small>"Operator"</small>
    <h2>"The line has gone dead."</h2>
    <p>"That was your {coin.seconds} seconds, caller. How many did you think you had left?"</p>
    <div class="guesses">
      for seconds in guesses.filter(seconds => seconds < coin.seconds) {
        <button on.click={call.tell_operator(seconds)}>
          if seconds == 0 { "None" } else { "{seconds} s" }
        </button>
      }
    </div>
  </section>
}

view AskForCoin(last: Charge?) {
  <section class="operator" role="status">
    <small>"Operator"</small>
    match last?.ending {
      none => {
        <h2>"It’s ringing for you."</h2>
        <p>
          "Your time starts when the coin drops. Drop the next when this one feels all but spent, "
          "and stay on this tab or it will be void."
        </p>
      }
      some(:voided) => {
        <h2>"That coin is void."</h2>
        <p>"You left the tab, caller, so it can’t be measured. I’ve put a spare on the shelf."</p>
      }
      some(_) => {
        <h2>"I’m holding the line."</h2>
        <p>"Drop a coin when you’re ready, and I’ll put you back through."</p>
      }
    }
  </section>
}
