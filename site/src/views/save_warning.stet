import ../account

pub view SaveWarning() {
  if account.has_failed_to_save {
    <p role="alert">"This browser couldn’t save the latest change to the phone book."</p>
  }
}
