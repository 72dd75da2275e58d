import test_tabs { BrowserTab, css, role, wait }
import ./helpers { choose, hold, layer, moves, open_game, peek, press_all, slide }

with test_tabs

test "a level can be won and left with the keyboard alone" {
  tab = open_game()
  press_all(tab, "down down down down")
  expect tab.texts(css("#chosen")) == ["Layer 3: dry, damp, dry, dry, dry"]
  expect tab.count(css(".layer:nth-child(3) .chosen")) == 1
  tab.press("right")
  wait(2s)
  tab.press("enter")
  expect tab.texts(css("h2")) == ["Virga"]
  press_all(tab, "down down up left")
  expect layer(tab, 1) == "cloud of 3, dry, dry, dry, dry"
}

test "the first arrow key makes no move, and nor does a held key's repeat" {
  tab = open_game()
  tab.press("left")
  expect moves(tab) == "0" and tab.count(css(".chosen")) == 1
  tab.key_down("left")
  tab.key_repeat("left")
  tab.key_up("left")
  expect moves(tab) == "1"
}

test "the choice of a low layer doesn't outlast a tall sky" {
  tab = open_game()
  choose(tab, "High Summer")
  press_all(tab, "down down down down down")
  choose(tab, "Virga")
  press_all(tab, "right right")
  expect layer(tab, 1) == "dry, dry, cloud of 3, dry, dry"
}

test "the keys for a hint, Undo and Restart do what the help says" {
  tab = open_game()
  press_all(tab, "z h")
  expect tab.name_of(css(".hinted")) == "Slide layer 3 right"
  press_all(tab, "up left left left z")
  expect moves(tab) == "2"
  tab.press("ctrl+z")
  expect moves(tab) == "1"
  press_all(tab, "left r")
  expect moves(tab) == "0"
}

test "Escape cancels a drag, and a key's move replaces one" {
  tab = open_game()
  hold(tab, 3, 1.0)
  tab.press("escape")
  tab.pointer_up()
  expect moves(tab) == "0"
  hold(tab, 3, 1.0)
  press_all(tab, "up left")
  tab.pointer_up()
  expect moves(tab) == "1" and layer(tab, 3) == "dry, damp, dry, dry, dry"
}

test "keys don't reach the game while the help is open" {
  tab = open_game()
  tab.click("How to play")
  expect tab.is_visible(role(:dialog, "How to play"))
  press_all(tab, "down left left escape")
  expect moves(tab) == "0" and not tab.is_visible(role(:dialog, "How to play"))
}

test "once the game is over, the keys make no move and give no hint" {
  tab = open_game()
  press_all(tab, "down down down right")
  wait(2s)
  press_all(tab, "left h")
  expect moves(tab) == "1" and tab.count(css("#hint mark")) == 0
  expect tab.is_visible("1 move, and it can't be done in fewer.")
}

// The numbers of the layers that are held out of their places.
fn held(tab: BrowserTab) -> List<Int> {
  [1, 2, 3].filter(number => tab.count(css(".layer:nth-child({number}) .held")) == 1)
}

test "with no layer chosen, Shift and an arrow only choose the top one, however long they're held" {
  tab = open_game()
  peek(tab, "right")
  tab.key_repeat("right")
  expect tab.count(css(".layer:nth-child(1) .chosen")) == 1 and held(tab) == []
  tab.key_up("right")
  tab.key_down("right")
  expect held(tab) == [1] and moves(tab) == "0"
}

test "a forecast ends on Escape, a loss of focus, or a change of sky or layer, and stays ended" {
  set_time_limit(2m)
  tab = open_game()
  slide(tab, "2L")
  tab.press("down")
  peek(tab, "right")
  expect held(tab) == [1]
  (cause, moves_after) = each(
    ("Escape", "1"),
    ("another window", "1"),
    ("another layer", "1"),
    ("another sky", "0"),
    ("Slide layer 2 left", "2"),
    ("Undo", "0"),
    ("Restart", "0"),
  )

  match cause {
    "Escape" => tab.press("escape")
    "another window" => {
      tab.hide()
      tab.show()
    }
    "another layer" => {
      tab.key_up("shift")
      tab.press("down")
      tab.key_down("shift")
    }
    "another sky" => choose(tab, "Virga")
    else => tab.click(cause)
  }

  expect held(tab) == []
  tab.key_repeat("right")
  expect held(tab) == []
  tab.key_up("right")
  expect moves(tab) == moves_after
}

test "a forecast lasts until its own arrow is let go, and never turns into a move" {
  tab = open_game()
  tab.press("down")
  peek(tab, "left")
  tab.key_down("right")
  tab.key_up("left")
  tab.key_up("shift")
  tab.key_repeat("right")
  press_all(tab, "up h")
  expect held(tab) == [1]
  tab.click("How to play")
  tab.key_up("right")
  expect held(tab) == [] and moves(tab) == "0"
}

test "a drag ends the keyboard's forecast, and no arrow's forecast disturbs a drag" {
  tab = open_game()
  tab.press("down")
  peek(tab, "right")
  hold(tab, 3, -1.0)
  expect held(tab) == [3]
  tab.key_up("right")
  tab.key_down("left")
  expect held(tab) == [3]
  tab.key_up("shift")
  tab.press("down")
  tab.pointer_up()
  expect held(tab) == [] and layer(tab, 3) == "damp, dry, damp, dry, dry"
}

test "there's no forecast once the game is over" {
  tab = open_game()
  tab.press("down")
  slide(tab, each("3R", "1L 1L 1L"))
  peek(tab, "left")
  expect held(tab) == []
}

test "the help lists the forecast's keys" {
  tab = open_game()
  tab.click("How to play")
  expect tab.has_text(css(".keys"), "Hold to forecast a slide left")
    and tab.has_text(css(".keys"), "Hold to forecast a slide right")
}

fn order_of(key: Str, place: Char, ctrl: Bool = false) -> Order? {
  var keyboard = Listener()
  order_for(edit keyboard, KeyEvent { key, code: "Key{place}", ctrl })
}

const places = "ABCDEFGHIJKLMNOPQRSTUVWXYZ"

// Cyrillic, Greek, Armenian, Hebrew, Arabic, Hindi, Thai, Georgian, Korean and Japanese. Hindi and
// Thai put a vowel or a tone mark in the place of R or H, and one Arabic key types two letters.
const other_letters = "я Я к р ў ζ ρ Η զ ז ר ئ ق لا प ी ผ \u{0e49} ზ ㅋ つ"

test "a letter that isn't Latin does what its place does on an American keyboard" {
  for key in other_letters.words() {
    for place in places.chars {
      for ctrl in [false, true] {
        expect order_of(key, place, ctrl: ctrl)
          == order_of("{place}".lower_ascii(), place, ctrl: ctrl)
      }
    }
  }
}

test "a Latin letter does the same in every place, and other keys aren't taken for letters" {
  for place in places.chars {
    expect ["z", "Z", "r", "h"].map(key => order_of(key, place))
      == [some(:undo), some(:undo), some(:restart), some(:hint)]
    expect order_of("z", place, ctrl: true) == :undo
    for key in "y w à é ž ß ı ă ệ ə ª".words() {
      expect order_of(key, place) is none and order_of(key, place, ctrl: true) is none
    }

    for key in "; ' 7 ٣ § ، \u{301} Dead Process".words() { expect order_of(key, place) is none }
  }
}
