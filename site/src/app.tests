import test_tabs { css, open_tab }

with test_tabs

test "a name can be borrowed, and cleared away" {
  tab = open_tab("/")
  tab.click("Amelia")
  expect tab.count(css(".pad .stroke")) == 3
  tab.click("New name")
  expect tab.count(css(".pad .stroke")) == 0 and tab.is_disabled("New name")
}
