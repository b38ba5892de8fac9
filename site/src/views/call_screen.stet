import icons { Icon }
import ../call
import ../rules/meter { Meter }
import ../rules/purse { Coin }
import ../sound
import ./booth { Booth }
import ./coin { CoinIcon }
import ./dialogue { Dialogue }
import ./operator { Operator }
import ./portrait { Portrait }

pub view CallScreen() {
  <div class="call">
    <div class="picture">
      <Booth
        coins={call.meter.purse.map(turn => turn.coin)}
        is_off_hook={true}
        on.pick_coin={call.press()}
        falling={if call.meter.line is :open(turn, _) { turn.coin } else { none }}
      />
    </div>
    <header>
      <Portrait relative={call.conversation.relative}/>
      <hgroup>
        <h1>{call.conversation.relative.title}</h1>
        <p>"{call.meter.purse.size.with_noun("coin", "coins")} left"</p>
      </hgroup>
      <div class="row">
        <button
          class="icon"
          aria-label="Mute"
          aria-pressed={sound.is_muted}
          on.click={sound.toggle()}
        >
          <Icon name={if sound.is_muted { icons.volume_x } else { icons.volume_2 }}/>
        </button>
        <button disabled={not call.meter.can_hang_up()} on.click={call.hang_up()}>"Hang up"</button>
      </div>
    </header>
    <div class="earpiece"><Dialogue><Operator/></Dialogue></div>
    <footer>
      <div role="status"><Stub key={call.meter.paid_ms}/></div>
      <button
        class="drop"
        disabled={call.meter.line is :dead(_)}
        autofocus={call.meter.line == :wants_coin}
        aria-keyshortcuts="Space"
        on.click={call.press()}
      >
        {press_label(call.meter)}
        <kbd aria-hidden="true">"Space"</kbd>
      </button>
    </footer>
  </div>
}

fn press_label(meter: Meter) -> Str {
  if meter.purse.is_empty() { return "Say goodbye" }
  if meter.line == :wants_coin { "Drop the coin" } else { "Drop the next coin" }
}

// States the seconds that the player has to judge, which is all that they're told.
view Stub() {
  match call.meter.line {
    :open(turn, _) | :dead(turn) => <Worth
      lead={if call.meter.purse.is_empty() { "Your last coin bought" } else { "This coin bought" }}
      coin={turn.coin}
    />
    :wants_coin | :ended => {
      if call.meter.purse.first() is some(turn) {
        <Worth lead="This coin will buy" coin={turn.coin}/>
      }
    }
  }
}

view Worth(lead: Str, coin: Coin) {
  <div class="worth">
    <CoinIcon coin={coin}/>
    <p>"{lead} " <strong>"{coin.seconds} seconds"</strong></p>
  </div>
}
