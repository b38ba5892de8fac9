import widgets/shortcuts { Command }
import ./call
import ./views/call_screen { CallScreen }
import ./views/welcome { Welcome }

type Move = press

view Page() {
  var listener = shortcuts.Listener()
  live commands: List<Command<Move>> = if call.meter.line is :wants_coin | :open(_, _) {
    [Command { id: Move.press, label: "Drop a coin", keys: "space" }]
  } else {
    []
  }

  fn hear_key(event: KeyEvent) {
    // A key that's held down would otherwise pour the whole purse into the slot.
    if event.repeat and call.stage == :calling and event.key != "Tab" {
      event.prevent_default()
      return
    }

    match @listener.press(event, @commands) {
      some(:press) => call.press()
      none => {}
    }
  }

  <main on.keydown={hear_key(event)}>
    match call.stage {
      :welcome => <Welcome/>
      :calling => <CallScreen/>
      :billed => <button on.click={call.put_bill_away()}>"Make another call"</button>
    }
  </main>
}
