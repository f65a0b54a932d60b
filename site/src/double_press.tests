import test_tabs { css, wait }
import ./helpers { ink_in, invite, open_desk }

with test_tabs

test "a double click on Open opens the guest once, even if the page has nowhere to go" {
  set_time_limit(120s)
  tab = open_desk()
  _ = invite(tab, "Henry", signings: 1)
  tab.click("Amelia")
  amelia = ink_in(tab, ".camera")
  for _ in 0..2 {
    tab.click("Open guest 1")
    wait(300ms)
  }

  wait(1s)
  expect tab.texts(css(".standing h2")) == ["Clerk"]
  for _ in 0..2 { tab.click("Undo") }
  expect ink_in(tab, ".camera") == amelia
}

test "only a press where Open was is ignored, and not one that's quickly made elsewhere" {
  set_time_limit(120s)
  tab = open_desk()
  _ = invite(tab, "Henry")
  tab.click("Open guest 1")
  wait(100ms)
  tab.click("Sign as a Clerk")
  expect tab.texts(css(".standing h2")) == ["Clerk"]
}
