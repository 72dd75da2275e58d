// The keyboard. The arrow keys choose a layer and slide it.
import unicode
import widgets/shortcuts { Command, Listener }
import ./play
import ./rules/sky { Direction, Move }

pub type Order = up | down | slide(Direction) | undo | restart | hint | put_back

pub const commands: List<Command<Order>> = [
  Command { id: :up, label: "Choose the layer above", keys: "up" },
  Command { id: :down, label: "Choose the layer below", keys: "down" },
  Command { id: :slide(:left), label: "Slide it left", keys: "left" },
  Command { id: :slide(:right), label: "Slide it right", keys: "right" },
  Command { id: :undo, label: "Undo", keys: "z" },
  Command { id: :restart, label: "Restart", keys: "r" },
  Command { id: :hint, label: "Hint", keys: "h" },
  Command { id: :put_back, label: "Cancel a drag", keys: "escape" },
]

// People try this without being told, so the help leaves it out.
const usual_undo = Command<Order> { id: :undo, label: "Undo", keys: "mod+z" }

var listener = Listener()

fn order_for(edit keyboard: Listener, event: KeyEvent) -> Order? {
  keyboard.press(KeyEvent { ..event, key: key_meant(event) }, commands + [usual_undo])
}

// A layout that has no Z or R goes by where an American keyboard has them.
fn key_meant(event: KeyEvent) -> Text {
  place = event.code.strip_prefix("Key") else return event.key
  if event.key.chars.any(typed => is_non_latin_letter(typed)) { place } else { event.key }
}

// Scripts such as Thai and Devanagari write vowels as marks, which have keys like any letter.
fn is_non_latin_letter(typed: Char) -> Bool {
  (unicode.is_letter(typed) or unicode.mark_category(typed) is not none)
    and unicode.script(typed) is not :latin | :common | :inherited
}

pub fn press(event: KeyEvent) {
  order = order_for(edit @listener, event) else return
  match order {
    :up => play.choose_layer(-1)
    :down => play.choose_layer(1)
    // A held key would spend every cloud before the player saw what had happened.
    :slide(direction) => if not event.repeat { slide_chosen(direction) }
    :undo => play.take_back()
    :restart => play.start_over()
    :hint => play.ask_for_hint()
    :put_back => play.put_back()
  }
}

// The first key only shows which layer is chosen, so that no move is made blind.
fn slide_chosen(direction: Direction) {
  layer = play.chosen_layer else return play.choose_layer(0)
  play.slide(Move { layer, direction })
}
