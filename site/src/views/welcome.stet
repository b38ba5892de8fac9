import ../account
import ../call
import ../rules/purse { Coin }
import ../rules/rounds { stories_each }
import ../talk/relatives { Relative }
import ./booth { Booth }
import ./callers { WhoIsCalling }
import ./history { HistoryButton }
import ./past_bills { PastBillsButton }
import ./portrait { Portrait }

pub view Welcome() {
  live caller = account.book.chosen()

  <div class="welcome">
    <div class="picture"><Booth coins={Coin.all.flat_map(coin => [coin, coin, coin])}/></div>
    <hgroup>
      <h1>"Before the Coins Run Out"</h1>
      <p>"Nine coins, one relative, and no clock but the one in your head."</p>
    </hgroup>
    <div class="start">
      <ol>
        <li><b>"Each coin buys the seconds stamped on it."</b> " The phone has no display."</li>
        <li>
          <b>"Drop the next one just before the line dies."</b>
          " Too early wastes what was left, and too late cuts you off."
        </li>
        <li>
          <b>"Keep talking, and try not to count."</b>
          " Two minutes later, your bill shows what stretched your time and what shrank it."
        </li>
      </ol>
      if account.is_unreadable {
        <p class="unreadable" role="alert">
          "The saved phone book couldn't be read, so this is a new one."
        </p>
      }
      <WhoIsCalling caller={@caller}/>
      <div class="relatives">
        for relative in Relative.all {
          <button
            aria-label="Call {relative.title}"
            aria-describedby="heard-{relative.name}"
            on.click={call.dial(relative)}
          >
            <Portrait relative={relative}/>
            <span>
              <strong>"Call {relative.title}"</strong>
              <small>{relative.blurb}</small>
              <small class="heard" id="heard-{relative.name}">
                "{@caller.progress(relative).heard_count()} of {stories_each} stories heard"
              </small>
            </span>
          </button>
        }
      </div>
      <div class="row records">
        <PastBillsButton caller={@caller}/>
        <HistoryButton caller={@caller}/>
      </div>
    </div>
  </div>
}
