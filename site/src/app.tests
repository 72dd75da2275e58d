import test_tabs { css, open_tab, wait }

with test_tabs

test "the page opens on the first level" {
  tab = open_tab("/")
  wait(100ms)
  expect tab.texts(css("h2")) == ["First Drop"]
}
