import widgets/dialog
import ./account
import ./call
import ./call_keys
import ./views/bill_screen { BillScreen }
import ./views/call_screen { CallScreen }
import ./views/welcome { Welcome }
import ./window_events { BrowserEvents, WindowEvents }

with WindowEvents = BrowserEvents {}

claim before account.forget(_) { dialog.confirm returned true }
claim before account.remove(_) { dialog.confirm returned true }

view Page() {
  // Only the outermost element hears a key when nothing has the focus. Stet's own notices would
  // cover a call's controls, so style.css hides them for as long as this has `hides-notices`.
  <main class.hides-notices={call.stage == :calling} on.keydown={call_keys.hear(event)}>
    match call.stage {
      :welcome => <Welcome/>
      :calling => <CallScreen/>
      :billed => <BillScreen/>
    }
    <dialog.ConfirmDialog/>
  </main>
}
