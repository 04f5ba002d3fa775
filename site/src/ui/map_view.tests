import test_tabs { css, wait }
import ../map/nations { Nation }
import ../map/towns { Town }
import ../viewer { is_painted, tint_at }

with test_tabs

const westhaven_roof: Vec2 = Town.westhaven.at() - vec2(0, 2.6)

test "a new country shows while its border is drawn, takes its towns when the pen lifts, and can be undone" {
  set_time_limit(3m)
  tab = viewer.open()
  viewer.drag(tab, [vec2(50, 25), vec2(50, 60)])
  expect is_painted(tab, vec2(50, 32), 0xb3122a)
  expect tint_at(tab, 48, 12) == :blue
  expect is_painted(tab, westhaven_roof, Nation.verdany.flag)

  tab.pointer_up()
  wait(200ms)
  expect is_painted(tab, westhaven_roof, Nation.azuria.flag)

  tab.click("Undo")
  wait(200ms)
  expect tint_at(tab, 48, 12) == :green
}

test "a line that parts no towns changes nothing, and the page says why" {
  set_time_limit(3m)
  tab = viewer.open()
  viewer.draw(tab, [vec2(50, 2), vec2(110, 2)])
  expect tab.is_visible("A border needs a town on each side.")
  expect tab.is_disabled("Undo")
}

test "two fingers zoom, and draw no border" {
  set_time_limit(3m)
  tab = viewer.open()
  expect tint_at(tab, 4, 12) == :blue
  tab.finger_down(css("canvas"), 400.0, 300.0, finger: 1)
  tab.finger_down(css("canvas"), 400.0, 360.0, finger: 2)
  tab.finger_move(css("canvas"), 400.0, 200.0, finger: 1)
  tab.finger_move(css("canvas"), 400.0, 460.0, finger: 2)
  tab.finger_up(finger: 1)
  tab.finger_up(finger: 2)
  wait(200ms)
  expect tint_at(tab, 4, 12) != :blue
  expect tab.is_disabled("Undo")
}

test "the borders are still there after the browser takes its GPU away" {
  set_time_limit(3m)
  tab = viewer.open()
  viewer.draw(tab, [vec2(50, 25), vec2(50, 60)])
  tab.lose_gpu(missing_for: 1s)
  viewer.look_after(tab, 1900ms)
  wait(300ms)
  expect is_painted(tab, westhaven_roof, Nation.azuria.flag)
}
