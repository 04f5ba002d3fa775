import test_tabs { css, wait }
import ../map/nations { Nation }
import ../map/towns { Town }
import ../viewer { is_painted, press_times, tint_at }

with test_tabs

const westhaven_roof: Vec2 = Town.westhaven.at() - vec2(0, 2.6)

test "a new country shows while its border is drawn, takes its towns when the pen lifts, and can be undone" {
  set_time_limit(12m)
  tab = viewer.open()
  viewer.drag(tab, [vec2(50, 25), vec2(50, 60)])
  expect is_painted(tab, vec2(50, 32), 0xb3122a)
  expect tint_at(tab, 48, 12) == :blue
  expect is_painted(tab, westhaven_roof, Nation.verdany.flag)

  tab.pointer_up()
  wait(200ms)
  expect is_painted(tab, westhaven_roof, Nation.azuria.flag)

  tab.click("Undo")
  wait(200ms)
  expect tint_at(tab, 48, 12) == :green
}

test "with Shift held, a drag moves a zoomed map, and neither draws nor picks" {
  set_time_limit(4m)
  tab = viewer.open_quietly()
  tab.click("Zoom in")
  (x, y) = viewer.middle_of(tab, "Mortise")
  tab.key_down("shift")
  tab.point_at(css("canvas"), 400.0, 200.0)
  tab.pointer_down()
  tab.point_at(css("canvas"), 500.0, 260.0)
  tab.pointer_up()
  tab.key_up("shift")
  moved = viewer.middle_of(tab, "Mortise")
  expect ((moved.0 - x).round(), (moved.1 - y).round()) == (100.0, 60.0)
  expect tab.count(css(".inspector")) == 0 and tab.texts(css(".toasts")).join("") == ""
  expect tab.is_disabled("Undo")
}

test "two fingers zoom, and draw no border" {
  set_time_limit(8m)
  tab = viewer.open()
  expect tint_at(tab, 4, 12) == :blue
  tab.finger_down(css("canvas"), 400.0, 300.0, finger: 1)
  tab.finger_down(css("canvas"), 400.0, 360.0, finger: 2)
  tab.finger_move(css("canvas"), 400.0, 200.0, finger: 1)
  tab.finger_move(css("canvas"), 400.0, 460.0, finger: 2)
  tab.finger_up(finger: 1)
  tab.finger_up(finger: 2)
  wait(200ms)
  expect tint_at(tab, 4, 12) != :blue
  expect tab.is_disabled("Undo")
}

test "the borders are still there after the browser takes its GPU away" {
  set_time_limit(8m)
  tab = viewer.open()
  viewer.draw(tab, [vec2(50, 25), vec2(50, 60)])
  tab.lose_gpu(missing_for: 1s)
  viewer.look_after(tab, 1900ms)
  wait(300ms)
  expect is_painted(tab, westhaven_roof, Nation.azuria.flag)
}

// ## The keyboard

test "the keys alone can draw a border, or drop one" {
  set_time_limit(8m)
  tab = viewer.open_quietly()
  tab.focus(css("canvas"))
  press_times(tab, "left", 10)
  for ending in ["escape", "space"] {
    expect tab.is_disabled("Undo")
    tab.press("space")
    press_times(tab, "up", 5)
    tab.press(ending)
  }

  expect tab.is_visible(pen_help) and tab.is_visible(css(".pen"))
  expect viewer.countries(tab) == ["Verdany", "Rubria", "Azuria"]
  viewer.look_after(tab, 0s)
  expect is_painted(tab, westhaven_roof, Nation.azuria.flag)
  expect is_painted(tab, Town.millrace.at() - vec2(0, 2.6), Nation.verdany.flag)
}

test "the keys alone can bring any corner of a zoomed map into view" {
  set_time_limit(3m)
  tab = viewer.open_quietly()
  tab.press_in("Zoom in", "enter")
  tab.focus(css("canvas"))
  (map, name) = (tab.bounding_box(css("canvas")), css(".town-name", text: "Firwood"))
  expect not tab.bounding_box(name).overlaps(map)
  press_times(tab, "left", 36)
  press_times(tab, "up", 24)
  expect tab.bounding_box(name).overlaps(map)
}
