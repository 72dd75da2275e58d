// The keyboard. The arrow keys choose a layer and slide it.
import unicode
import widgets/shortcuts { Command, Listener }
import ./hand
import ./play
import ./rules/sky { Direction, Move }

pub type Order = up | down | slide(Direction) | peek(Direction) | undo | restart | hint | put_back

pub const commands: List<Command<Order>> = [
  Command { id: :up, label: "Choose the layer above", keys: "up" },
  Command { id: :down, label: "Choose the layer below", keys: "down" },
  Command { id: :slide(:left), label: "Slide it left", keys: "left" },
  Command { id: :slide(:right), label: "Slide it right", keys: "right" },
  Command { id: :peek(:left), label: "Hold to forecast a slide left", keys: "shift+left" },
  Command { id: :peek(:right), label: "Hold to forecast a slide right", keys: "shift+right" },
  Command { id: :undo, label: "Undo", keys: "z" },
  Command { id: :restart, label: "Restart", keys: "r" },
  Command { id: :hint, label: "Hint", keys: "h" },
  Command { id: :put_back, label: "Cancel a drag or a forecast", keys: "escape" },
]

// People press these without being told, so the help leaves them out.
const unlisted: List<Command<Order>> = [
  Command { id: :undo, label: "Undo", keys: "mod+z" },
  // Shift is usually still down when a forecast is canceled.
  Command { id: :put_back, label: "Cancel a forecast", keys: "shift+escape" },
]

// The maker has these too.
pub const undo_keys: List<Command<Order>> = (commands + unlisted).filter(it => it.id == :undo)

var listener = Listener()

fn order_for(edit keyboard: Listener, event: KeyEvent) -> Order? {
  keyboard.press(as_meant(event), commands + unlisted)
}

// A layout that has no Z or R goes by where an American keyboard has them.
pub fn as_meant(event: KeyEvent) -> KeyEvent {
  place = event.code.strip_prefix("Key") else return event
  if event.key.chars.any(is_non_latin_letter) { return KeyEvent { ..event, key: place } }

  // The listener would go by the place of a letter such as é, if Ctrl were down.
  is_latin_letter = event.key.chars.list() is [typed] and unicode.script(typed) == :latin
  if is_latin_letter { KeyEvent { ..event, code: "" } } else { event }
}

// Scripts such as Thai and Devanagari write vowels as marks, which have keys like any letter.
fn is_non_latin_letter(typed: Char) -> Bool {
  (unicode.is_letter(typed) or unicode.mark_category(typed) is not none)
    and unicode.script(typed) is not :latin | :common | :inherited
}

pub fn press(event: KeyEvent) {
  order = order_for(edit @listener, event) else return
  match order {
    :up => hand.choose_layer(-1)
    :down => hand.choose_layer(1)
    // A held key would spend every cloud before the player saw what had happened.
    :slide(direction) => if not event.repeat { with_chosen(direction, move => play.slide(move)) }
    // And it would bring back a forecast that had been ended.
    :peek(direction) => if not event.repeat { with_chosen(direction, move => hand.peek(move)) }
    :undo => play.take_back()
    :restart => play.start_over()
    :hint => play.ask_for_hint()
    :put_back => hand.put_back()
  }
}

pub fn release(event: KeyEvent) {
  if event.key == "ArrowLeft" { hand.put_back_if_held_by(:arrow_key(:left)) }
  if event.key == "ArrowRight" { hand.put_back_if_held_by(:arrow_key(:right)) }
}

// The first key only shows which layer is chosen, so that no move is made blind.
fn with_chosen(direction: Direction, act: fn(Move)) {
  layer = hand.chosen_layer else return hand.choose_layer(0)
  act(Move { layer, direction })
}
