import widgets/dialog
import ../account
import ../rules/phone_book { Caller }
import ./dialog_button { DialogButton }
import ./findings { Findings }
import ./whose { Whose }

// The findings from all of a caller's saved calls together.
pub view History(caller: Caller) {
  <div class="stack">
    <Whose caller={caller}/>
    <Findings readings={caller.readings()}/>
    <div class="row">
      <span>"From {caller.calls.size.with_noun("call", "calls")} saved in this browser."</span>
      if caller.has_anything_to_forget() {
        <button class="link" on.click={await ask_to_forget(caller)}>"Forget my calls"</button>
      }
    </div>
  </div>
}

fn ask_to_forget(caller: Caller) {
  is_sure = await dialog.confirm(
    "Forget all the calls made by “{caller.name}”?",
    detail: "Their bills and the stories they’ve heard go too. Other callers keep theirs.",
    accept: "Forget",
    is_destructive: true,
  )
  if is_sure { account.forget(caller.id) }
}

pub view HistoryButton(caller: Caller) {
  <DialogButton
    class="link"
    dialog_name="Your inner clock so far"
    is_offered={caller.has_anything_to_forget()}
  >
    view label() { "See your inner clock so far" }
    <div tabindex="-1" autofocus><History caller={caller}/></div>
  </DialogButton>
}
