import widgets/dialog
import widgets/shortcuts { Command }
import ./account
import ./call
import ./views/bill_screen { BillScreen }
import ./views/call_screen { CallScreen }
import ./views/welcome { Welcome }
import ./window_events { BrowserEvents, WindowEvents }

with WindowEvents = BrowserEvents {}

claim before account.forget(_) { dialog.confirm returned true }
claim before account.remove(_) { dialog.confirm returned true }

type Move = press | reply(Int)

const commands: List<Command<Move>> = [
  Command { id: Move.press, label: "Drop a coin", keys: "space" },
  Command { id: Move.reply(0), label: "Give the first reply", keys: "1" },
  Command { id: Move.reply(1), label: "Give the second reply", keys: "2" },
  Command { id: Move.reply(2), label: "Give the third reply", keys: "3" },
]

view Page() {
  var listener = shortcuts.Listener()

  fn hear_key(event: KeyEvent) {
    if call.stage != :calling { return }

    // A key that's held down would otherwise pour the whole purse into the slot.
    if event.repeat and event.key != "Tab" {
      event.prevent_default()
      return
    }

    // If the focus left the page, the coin would be void.
    if call.is_open and event.key == "Tab" and not (event.ctrl or event.alt or event.meta) {
      event.prevent_default()
      call_screen.move_focus(is_back: event.shift)
      return
    }

    // Space is left to the operator's buttons while they show.
    if call.meter.line is :dead(_) { return }

    match @listener.press(event, commands) {
      some(:press) => call.press()
      some(:reply(index)) => call.reply(index)
      none => {}
    }
  }

  <main class.on-a-call={call.stage == :calling} on.keydown={hear_key(event)}>
    match call.stage {
      :welcome => <Welcome/>
      :calling => <CallScreen/>
      :billed => <BillScreen/>
    }
    <dialog.ConfirmDialog/>
  </main>
}
