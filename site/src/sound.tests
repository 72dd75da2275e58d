import test_tabs
import ./helpers { open_game, slide }

with test_tabs

test "the sound stays off after a reload" {
  tab = open_game()
  tab.click("Turn sound off")
  tab.reload()
  slide(tab, "3R")
  tab.click("Turn sound on")
  expect tab.is_visible("Turn sound off")
}
