import widgets/dialog
import ../account
import ../rules/phone_book { Caller }
import ./findings { Findings }

// The findings from all of a caller's saved calls together.
pub view History(caller: Caller) {
  <div class="stack">
    <Whose caller={caller}/>
    <Findings readings={caller.readings()}/>
    <div class="row">
      <span>"From {caller.calls.size.with_noun("call", "calls")} saved in this browser."</span>
      if caller.has_anything_to_forget() {
        <button class="link" on.click={await ask_to_forget(caller)}>"Forget my calls"</button>
      }
    </div>
  </div>
}

pub view Whose(caller: Caller) {
  <p class="whose">"Caller: " <strong>{caller.name}</strong></p>
}

pub view SaveWarning() {
  if account.has_failed_to_save {
    <p role="alert">"This browser couldn’t save the latest change to the phone book."</p>
  }
}

fn ask_to_forget(caller: Caller) {
  is_sure = await dialog.confirm(
    "Forget all the calls made by “{caller.name}”?",
    detail: "Their bills and the stories they’ve heard go too. Other callers keep theirs.",
    accept: "Forget",
    is_destructive: true,
  )
  if is_sure { account.forget(caller.id) }
}

pub view HistoryButton(caller: Caller) {
  var is_open = false

  if caller.has_anything_to_forget() {
    <button class="link" on.click={@is_open = true}>"See your inner clock so far"</button>
  }

  if @is_open {
    <dialog.Dialog aria-label="Your inner clock so far" on.close={@is_open = false}>
      <div tabindex="-1" autofocus><History caller={caller}/></div>
      <SaveWarning/>
      <footer><button on.click={@is_open = false}>"Close"</button></footer>
    </dialog.Dialog>
  }
}
