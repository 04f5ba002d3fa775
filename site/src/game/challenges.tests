import test_tabs { css, open_tab, wait }

with test_tabs

test "a goal is ticked once it's met, but nothing happens while the world is paused" {
  set_time_limit(3m)
  tab = open_tab("/")
  tab.set_frame_rate(4)
  tab.click("Pause")
  tab.click("A club")
  wait(15s)
  expect tab.count(css(".goals .met")) == 0
  tab.click("Play")
  wait(15s)
  expect tab.texts(css(".goals .met")) == ["Done: {Goal.duty_free.title}"]

  // It stays ticked after a reload, on a map where it couldn't be met again.
  tab.click("Open roads")
  tab.reload()
  expect tab.texts(css(".goals .met")) == ["Done: {Goal.duty_free.title}"]
}
