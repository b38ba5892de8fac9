import ../rules/phone_book { Caller }

// Says whose findings or bills are showing.
pub view Whose(caller: Caller) {
  <p class="whose">"Caller: " <strong>{caller.name}</strong></p>
}
