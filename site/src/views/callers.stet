// Who's calling, and the phone book in which that's changed.
import icons { Icon }
import widgets/dialog
import ../account
import ../rules/phone_book { Caller, CallerId, Refusal, longest_name, most_callers }
import ./dialog_button { DialogButton }

pub view WhoIsCalling(caller: Caller) {
  <div class="calling">
    <p>"Who’s calling: " <strong>{caller.name}</strong></p>
    <DialogButton class="open-book" dialog_name="Phone book">
      view label() {
        <Icon name={icons.book_user}/>
        "Phone book"
      }
      <Callers/>
    </DialogButton>
  </div>
}

view Callers() {
  <div class="stack">
    <hgroup>
      <h2>"Phone book"</h2>
      <p>"Choose who’s calling. Each caller has their own clock, bills and gossip."</p>
    </hgroup>
    <ul tabindex="-1">
      for caller in account.book.callers { <Entry caller={caller}/> }
    </ul>
    <NameForm label="New caller"><button class="primary">"Add"</button></NameForm>
  </div>
}

view Entry(caller: Caller) {
  var is_renaming = false
  var refusal: Refusal? = none
  live is_chosen = caller.id == account.book.chosen_id

  fn choose() {
    @refusal = none
    account.choose(caller.id) catch e { @refusal = e }
  }

  fn stop_renaming() {
    @is_renaming = false
    Window.focus("rename-{caller.id}")
  }

  fn ask_to_remove() {
    @refusal = none
    is_sure = await dialog.confirm(
      "Remove “{caller.name}” from the phone book?",
      detail: "Their calls, their bills and the stories they’ve heard will be deleted.",
      accept: "Remove",
      is_destructive: true,
    )
    if is_sure {
      account.remove(caller.id) catch e { @refusal = e }
    }
  }

  <li>
    if @is_renaming {
      <NameForm label="New name for {caller.name}" renamed={caller} on.done={stop_renaming()}>
        <button class="primary">"Save"</button>
        <button type="button" on.click={stop_renaming()}>"Cancel"</button>
      </NameForm>
    } else {
      <div class="entry">
        <button
          class="name"
          aria-label="Call as {caller.name}"
          aria-pressed={@is_chosen}
          on.click={choose()}
        >
          <span>{caller.name}</span>
          if @is_chosen { <Icon name={icons.phone}/> }
        </button>
        <button
          class="icon ghost"
          id="rename-{caller.id}"
          aria-label="Rename {caller.name}"
          title="Rename"
          on.click={@is_renaming = true}
        >
          <Icon name={icons.pencil}/>
        </button>
        <button
          class="icon ghost"
          aria-label="Remove {caller.name}"
          title={if account.book.callers.size == 1 { reason(:only_caller) } else { "Remove" }}
          disabled={account.book.callers.size == 1}
          on.click={await ask_to_remove()}
        >
          <Icon name={icons.trash_2}/>
        </button>
      </div>
      <Refused refusal={@refusal}/>
    }
  </li>
}

// Adds a caller, unless it's given one to rename. The children are its buttons.
view NameForm(label: Str, renamed: read Caller? = none, on.done, children: view()) {
  var name: Text = renamed?.name else ""
  var refusal: Refusal? = none

  fn submit() {
    {
      if renamed is some(caller) { account.rename(caller.id, @name) } else { account.add(@name) }
    } catch e {
      @refusal = e
      return
    }

    (@name, @refusal) = ("", none)
    on.done()
  }

  <form on.submit={submit()}>
    <div class="naming">
      <label>
        {label}
        <input
          value={edit @name}
          autocomplete="off"
          autofocus={renamed is not none}
          aria-invalid={@refusal is not none}
          on.input={@refusal = none}
        />
      </label>
      <div class="row">children()</div>
    </div>
    <Refused refusal={@refusal}/>
  </form>
}

view Refused(refusal: Refusal?) {
  if refusal is some(why) { <p class="refusal" role="alert">{reason(why)}</p> }
}

fn reason(refusal: Refusal) -> Text {
  match refusal {
    :no_name => "A name needs at least one character that isn’t a space."
    :name_too_long => "A name can have {longest_name} characters at most."
    :name_taken(name) => "There’s already a caller named “{name}”."
    :full => "The phone book is full, with {most_callers} callers. Remove one to make room."
    :only_caller => "The only caller can’t be removed."
    :gone => "That caller has been removed in another tab."
  }
}
