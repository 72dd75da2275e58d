import test_tabs { BrowserTab, css, role, wait }
import ./helpers { choose, hold, layer, moves, open_game }

with test_tabs

fn press_all(tab: BrowserTab, keys: Str) {
  for key in keys.words() { tab.press(key) }
}

test "a level can be won and left with the keyboard alone" {
  tab = open_game()
  press_all(tab, "down down down down")
  expect tab.texts(css("#chosen")) == ["Layer 3: dry, damp, dry, dry, dry"]
  expect tab.count(css(".layer:nth-child(3) .chosen")) == 1
  tab.press("right")
  wait(2s)
  tab.press("enter")
  expect tab.texts(css("h2")) == ["Virga"]
  press_all(tab, "down down up left")
  expect layer(tab, 1) == "cloud of 3, dry, dry, dry, dry"
}

test "the first arrow key makes no move, and nor does a held key's repeat" {
  tab = open_game()
  tab.press("left")
  expect moves(tab) == "0" and tab.count(css(".chosen")) == 1
  tab.key_down("left")
  tab.key_repeat("left")
  tab.key_up("left")
  expect moves(tab) == "1"
}

test "the choice of a low layer doesn't outlast a tall sky" {
  tab = open_game()
  choose(tab, "High Summer")
  press_all(tab, "down down down down down")
  choose(tab, "Virga")
  press_all(tab, "right right")
  expect layer(tab, 1) == "dry, dry, cloud of 3, dry, dry"
}

test "the keys for a hint, Undo and Restart do what the help says" {
  tab = open_game()
  press_all(tab, "z h")
  expect tab.name_of(css(".hinted")) == "Slide layer 3 right"
  press_all(tab, "up left left left z")
  expect moves(tab) == "2"
  tab.press("ctrl+z")
  expect moves(tab) == "1"
  press_all(tab, "left r")
  expect moves(tab) == "0"
}

test "Escape cancels a drag, and a key's move replaces one" {
  tab = open_game()
  hold(tab, 3, 1.0)
  tab.press("escape")
  tab.pointer_up()
  expect moves(tab) == "0"
  hold(tab, 3, 1.0)
  press_all(tab, "up left")
  tab.pointer_up()
  expect moves(tab) == "1" and layer(tab, 3) == "dry, damp, dry, dry, dry"
}

test "keys don't reach the game while the help is open" {
  tab = open_game()
  tab.click("How to play")
  expect tab.is_visible(role(:dialog, "How to play"))
  press_all(tab, "down left left escape")
  expect moves(tab) == "0" and not tab.is_visible(role(:dialog, "How to play"))
}

test "once the game is over, the keys make no move and give no hint" {
  tab = open_game()
  press_all(tab, "down down down right")
  wait(2s)
  press_all(tab, "left h")
  expect moves(tab) == "1" and tab.count(css("#hint mark")) == 0
  expect tab.is_visible("1 move, and it can't be done in fewer.")
}

fn order_of(key: Str, place: Char, ctrl: Bool = false) -> Order? {
  var keyboard = Listener()
  order_for(edit keyboard, KeyEvent { key, code: "Key{place}", ctrl })
}

const places = "ABCDEFGHIJKLMNOPQRSTUVWXYZ"

// Cyrillic, Greek, Armenian, Hebrew, Arabic, Hindi, Thai, Georgian, Korean and Japanese. Hindi and
// Thai put a vowel or a tone mark in the place of R or H, and one Arabic key types two letters.
const other_letters = "я Я к р ў ζ ρ Η զ ז ר ئ ق لا प ी ผ \u{0e49} ზ ㅋ つ"

test "a letter that isn't Latin does what its place does on an American keyboard" {
  for key in other_letters.words() {
    for place in places.chars {
      for ctrl in [false, true] {
        expect order_of(key, place, ctrl: ctrl)
          == order_of("{place}".lower_ascii(), place, ctrl: ctrl)
      }
    }
  }
}

test "a Latin letter does the same in every place, and other keys aren't taken for letters" {
  for place in places.chars {
    expect ["z", "Z", "r", "h"].map(key => order_of(key, place))
      == [some(:undo), some(:undo), some(:restart), some(:hint)]
    expect order_of("z", place, ctrl: true) == :undo and order_of("y", place, ctrl: true) is none
    for key in "y w é ž ß ı ă ệ ə ª ; ' 7 ٣ § ، \u{301} Dead Process".words() {
      expect order_of(key, place) is none
    }
  }
}
