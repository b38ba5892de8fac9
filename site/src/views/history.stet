import widgets/dialog
import ../account
import ./findings { Findings }

// The findings from all the saved calls together.
pub view History() {
  <div class="stack">
    <Findings readings={account.readings}/>
    <div class="row">
      <span>"From {account.call_count.with_noun("call", "calls")} saved in this browser."</span>
      if account.call_count > 0 {
        <button class="link" on.click={await ask_to_forget()}>"Forget my calls"</button>
      }
    </div>
  </div>
}

pub view SaveWarning() {
  if account.has_failed_to_save {
    <p role="alert">"This browser couldn’t save the latest change to your calls."</p>
  }
}

fn ask_to_forget() {
  is_sure = await dialog.confirm(
    "Forget all your calls?",
    detail: "Do this before someone else plays, so that their clock isn’t mixed with yours.",
    accept: "Forget",
    is_destructive: true,
  )
  if is_sure { account.forget() }
}

pub view HistoryButton() {
  var is_open = false

  if account.call_count > 0 {
    <button class="link" on.click={@is_open = true}>"See your inner clock so far"</button>
  }

  if @is_open {
    <dialog.Dialog aria-label="Your inner clock so far" on.close={@is_open = false}>
      <div tabindex="-1" autofocus><History/></div>
      <SaveWarning/>
      <footer><button on.click={@is_open = false}>"Close"</button></footer>
    </dialog.Dialog>
  }
}
