// What a tap or Enter picks, and that any other gesture on a label is left to the map.
import test_tabs { BrowserTab, css }
import ../map/nations
import ../viewer

with test_tabs

const by_sawley = "25% between Lathebury and Sawley"

fn is_zoomed(tab: BrowserTab) -> Bool { tab.is_enabled("Zoom out") }

test "a pinch with one finger on a rate zooms, and draws no border" {
  set_time_limit(4m)
  (tab, map) = (viewer.open_quietly(), css(".map"))
  viewer.resize(tab, 390, 844)
  for fingers in [[1, 2], [2, 1]] {
    expect not is_zoomed(tab)
    (x, y) = viewer.middle_of(tab, by_sawley)
    for finger in fingers {
      tab.finger_down(map, if finger == 1 { x } else { x - 45 }, y, finger: finger)
    }

    tab.finger_move(map, x + 60, y, finger: 1)
    tab.finger_move(map, x - 105, y, finger: 2)
    for finger in fingers { tab.finger_up(finger: finger) }
    expect is_zoomed(tab) and viewer.countries(tab).size == 2 and tab.is_disabled("Undo")
    tab.click("Show all")
  }
}

fn drag_label(tab: BrowserTab, label: Str, to: Vec2) {
  (x, y) = viewer.middle_of(tab, label)
  tab.point_at(css(".map"), x, y)
  tab.pointer_down()
  viewer.point(tab, to)
  tab.pointer_up()
}

test "over a rate, the wheel zooms, a drag draws and a click opens its card" {
  set_time_limit(4m)
  tab = viewer.open_quietly()
  (x, y) = viewer.middle_of(tab, by_sawley)

  // `scroll_by` goes straight to its target, so it's `point_at` that shows what's under the wheel.
  tab.point_at(css("canvas"), x, y)
  tab.scroll_by(css("canvas"), 0.0, -300.0)
  expect is_zoomed(tab)
  tab.click("Show all")

  drag_label(tab, by_sawley, vec2(2, 33))
  expect viewer.countries(tab).size == 3 and tab.count(css(".inspector")) == 0
  tab.click("Undo")
  viewer.click_label(tab, by_sawley)
  expect tab.is_visible("On the road between Lathebury and Sawley.")
}

test "a click on each town's name opens its card, and a drag from a name still draws" {
  set_time_limit(4m)
  tab = viewer.open_quietly()
  for id, town in Town.all {
    viewer.click_label(tab, css(".town-name", text: town.title))
    country = nations.title(viewer.first_law().owners[id])
    expect tab.texts(css(".inspector h2")) == ["{town.title}, in {country}"]
  }

  drag_label(tab, css(".town-name", text: "Dovetail"), vec2(44, 2))
  expect viewer.countries(tab).size == 3
}

// Returns the start of the card that's open, and closes it.
fn take_card(tab: BrowserTab) -> List<Text> {
  words = tab.texts(css(".inspector h2, .inspector > p:first-of-type"))
  tab.press("escape")
  words
}

// `point_at` fails unless it's the canvas that has the pointer. So a drag, a pinch or the wheel
// can't tell these places from the bare map.
test "any part of any label is the map's to handle, and a click there picks what Enter on it does" {
  set_time_limit(10m)
  (width, height) = each((1200, 640), (390, 844))
  tab = viewer.open_quietly()
  viewer.resize(tab, width, height)
  tab.click("A club")
  viewer.ban(tab, "Verdany", :table)
  for k, box in tab.bounding_boxes(css(".map > button")) {
    tab.press_in(css(".map > button:nth-of-type({k + 1})"), "enter")
    card = take_card(tab)
    expect card.size == 2
    for (x, y) in [(1.0, 1.0), (box.width - 1, box.height - 1)] {
      tab.point_at(css("canvas"), box.x + x, box.y + y)
      tab.pointer_down()
      tab.pointer_up()
      expect take_card(tab) == card
    }
  }
}

test "a tap picks the rate that it came down on, though the finger rolls off it" {
  set_time_limit(4m)
  (tab, map) = (viewer.open_quietly(), css(".map"))
  viewer.resize(tab, 390, 844)
  box = tab.bounding_box(by_sawley)
  tab.finger_down(map, box.x + 1, box.y + 1)
  tab.finger_move(map, box.x - 1, box.y - 1)
  tab.finger_up()
  expect tab.is_visible("On the road between Lathebury and Sawley.")
}

test "the keys alone can pick a wagon" {
  set_time_limit(3m)
  tab = viewer.open_quietly()
  (_, place) = viewer.find_wagon(wagon => wagon.buyer == Int(Town.millrace))
  viewer.move_pen(tab, place)
  tab.press("enter")
  expect tab.texts(css(".inspector h2")) == ["Timber for Millrace"]
}
