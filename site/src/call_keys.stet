// What the keys do during a call.
import widgets/shortcuts { Command }
import ./call
import ./rules/meter { Line }

type Key =
  // Tab or Shift+Tab, even if it's held down.
  | tab
  // Tab with Ctrl, Alt or Meta, which changes the browser's tab or window.
  | switcher
  // Any other key, as it goes down and then each time that it repeats.
  | pressed
  | held

fn key_of(event: KeyEvent) -> Key {
  if event.key == "Tab" {
    if event.ctrl or event.alt or event.meta { :switcher } else { :tab }
  } else {
    if event.repeat { :held } else { :pressed }
  }
}

type Response = leave_to_browser | go_round | ignore | run_command

// No two rows overlap. The line has `ended` on the first screen and on a bill.
table response_to(key: Key, line: Line) -> Response {
  // If the focus left the page while a coin ran, the coin would be void.
  :tab      | :open(_, _)                            => :go_round
  :tab      | :wants_coin or :dead(_) or :ended      => :leave_to_browser
  :switcher | _                                      => :leave_to_browser
  // On a dead line, Space has to work the operator's buttons.
  :pressed  | :wants_coin or :open(_, _)             => :run_command
  :pressed  | :dead(_) or :ended                     => :leave_to_browser
  // A key that's held down would pour the whole purse into the slot.
  :held     | :wants_coin or :open(_, _) or :dead(_) => :ignore
  :held     | :ended                                 => :leave_to_browser
}

pub fn hear(event: KeyEvent) {
  match response_to(key_of(event), call.meter.line) {
    :leave_to_browser => {}
    :go_round => {
      event.prevent_default()
      move_focus(is_back: event.shift)
    }
    :ignore => event.prevent_default()
    :run_command => run_command(event)
  }
}

// Goes to the next of CallScreen's available controls, or the one before, and round at the ends.
fn move_focus(is_back: Bool) {
  // Once a reply has been given, the focus is on the group of replies, which isn't a control.
  selector = ".call button:enabled, .call [tabindex]:focus"
  stops = Window.find(selector, "")
  next = match stops.find_where(((_, has_focus)) => has_focus) {
    some(at) => if is_back { at - 1 } else { at + 1 }
    none => if is_back { -1 } else { 0 }
  }

  Window.focus_match(selector, next.floor_mod(stops.size))
}

type Move = press | reply(Int)

const commands: List<Command<Move>> = [
  Command { id: Move.press, label: "Drop a coin", keys: "space" },
  Command { id: Move.reply(0), label: "Give the first reply", keys: "1" },
  Command { id: Move.reply(1), label: "Give the second reply", keys: "2" },
  Command { id: Move.reply(2), label: "Give the third reply", keys: "3" },
]

var listener = shortcuts.Listener()

// A key that has no command, such as Enter, is left to the browser.
fn run_command(event: KeyEvent) {
  match @listener.press(event, commands) {
    some(:press) => call.press()
    some(:reply(index)) => call.reply(index)
    none => {}
  }
}
