import shading { vec2 }
import test_tabs { BrowserTab, css, open_tab, wait }
import ../map/roads
import ../map/towns { Town }
import ../viewer { is_painted }

with test_tabs

const duty = "Duty at every crossing"

test "a lesson brings its own countries and club, and can be undone" {
  tab = open_tab("/")
  expect viewer.countries(tab) == ["Verdany", "Rubria"]
  tab.click("A club")
  expect ["Verdany", "Rubria", "Azuria"].map(name => tab.is_checked(name)) == [false, true, true]
  tab.click("Undo")
  expect viewer.countries(tab) == ["Verdany", "Rubria"]
  expect not tab.is_checked("Rubria")
}

test "the club keeps its members and its threshold when a border is drawn" {
  set_time_limit(3m)
  tab = viewer.open_quietly()
  tab.click("Verdany")
  tab.type("Tables enter free if the club added", "90")
  viewer.draw(tab, [vec2(50, 25), vec2(50, 60)])
  expect ["Verdany", "Rubria", "Azuria"].map(name => tab.is_checked(name)) == [true, false, false]
  expect tab.value("Tables enter free if the club added") == "90"
}

test "a country can leave the club" {
  tab = open_tab("/")
  tab.click("A club")
  tab.click("Rubria")
  expect ["Verdany", "Rubria", "Azuria"].map(name => tab.is_checked(name)) == [false, false, true]
  tab.click("Undo")
  expect tab.is_checked("Rubria")
}

test "of two equal countries the button's first survives, and undoing it restores the club" {
  set_time_limit(3m)
  map = Lesson.patchwork.policy()
  crossing = map.law.crossings.first_where(crossing => {
    map.atlas.towns_of(crossing.before).size == map.atlas.towns_of(crossing.after).size
  }) else panic("two neighbors have as many towns")

  (first, second) = (nations.title(crossing.before), nations.title(crossing.after))
  tab = viewer.open_quietly()
  tab.click("Patchwork")
  tab.click(second)
  viewer.click_label(tab, "25% between {roads.ends_of(crossing.post.road)}")
  tab.click("Unite {first} and {second}")
  expect not tab.is_checked(first) and not viewer.countries(tab).has(second)
  tab.click("Undo")
  expect tab.is_checked(second)
}

test "each use of a slider is a step to undo" {
  tab = open_tab("/")
  tab.type(duty, "60")
  tab.type("Tables enter free if the club added", "90")
  tab.click("Undo")
  expect tab.texts(css(".slider b")) == ["60%", "60%"]
  tab.click("Undo")
  expect tab.texts(css(".slider b")) == ["25%", "60%"]
  tab.click("Redo")
  expect tab.value(duty) == "60"
}

test "Undo goes back a hundred steps, and no further" {
  set_time_limit(4m)
  tab = open_tab("/")
  tab.click("Pause")
  for _ in 0..101 { tab.click("Verdany") }
  for _ in 0..100 {
    expect tab.is_enabled("Undo")
    tab.click("Undo")
  }

  expect tab.is_disabled("Undo") and tab.is_checked("Verdany")
}

// Leaves the pointer down.
fn drag(tab: BrowserTab, slider: Str) {
  tab.point_at(slider, 230.0, 8.0)
  tab.pointer_down()
  tab.point_at(slider, 260.0, 8.0)
}

// The slider goes with its card, so it never hears the release.
fn cut_a_drag_short(tab: BrowserTab) {
  viewer.click_label(tab, "25% between Norwick and Spindle")
  drag(tab, "Duty at this crossing")
  tab.press("escape")
  tab.pointer_up()
}

test "closing a customs house's card while its slider is held doesn't spoil the next Undo" {
  set_time_limit(3m)
  tab = viewer.open_quietly()
  cut_a_drag_short(tab)
  tab.click("Patchwork")
  tab.type(duty, "60")
  tab.click("Undo")
  expect (viewer.countries(tab).size, tab.value(duty)) == (6, "25")
}

test "two drags of one slider are two steps, and so are the keys on either side of an Undo" {
  set_time_limit(3m)
  tab = open_tab("/")
  drag(tab, duty)
  tab.pointer_up()
  dragged = tab.value(duty)
  tab.point_at(duty, 20.0, 8.0)
  tab.pointer_down()
  tab.pointer_up()
  expect dragged != "25" and tab.value(duty) != dragged
  for key in ["ctrl+z", "right", "ctrl+z"] { tab.press_in(duty, key) }
  expect tab.value(duty) == dragged
}

test "running a slider along with the arrow keys doesn't push a map out of Undo's reach" {
  set_time_limit(3m)
  tab = open_tab("/")
  tab.click("Patchwork")
  for key in ["right", "left"] {
    for _ in 0..55 { tab.press_in(duty, key) }
  }

  for _ in 0..2 { tab.click("Undo") }
  expect viewer.countries(tab).size == 2
}

// The countries, the club and the rates.
fn settings(tab: BrowserTab) -> Text {
  names = viewer.countries(tab).map(name => "{name} {tab.is_checked(name)}")
  (names + tab.texts(css(".slider b, .rate"))).join(", ")
}

test "whatever follows a drag that was cut short, Undo takes back the next drag and nothing else" {
  set_time_limit(6m)
  tab = viewer.open_quietly()
  for slider in [duty, "Tables enter free if the club added"] {
    for between in ["Pause", "Patchwork", "Rubria", "Undo"] {
      tab.click("A club")
      cut_a_drag_short(tab)
      tab.click(between)
      before = settings(tab)
      drag(tab, slider)
      tab.pointer_up()
      expect settings(tab) != before and tab.is_disabled("Redo")
      tab.click("Undo")
      expect settings(tab) == before
    }
  }
}

test "a reload keeps the borders, the rates and the club" {
  set_time_limit(3m)
  tab = viewer.open_quietly()
  viewer.draw(tab, [vec2(50, 25), vec2(50, 60)])
  tab.click("Azuria")
  viewer.click_label(tab, "25% between Norwick and Spindle")
  tab.type("Duty at this crossing", "80")
  tab.click("Close")
  before = settings(tab)
  tab.reload()
  wait(300ms)
  expect settings(tab) == before
}

test "the map names each town and rate, and a member's towns fly the club's flag" {
  set_time_limit(3m)
  tab = viewer.open()
  expect tab.texts(css(".town-name")) == Town.all.map(town => Text(town.title))
  tab.type(duty, "40")
  expect tab.texts(css(".rate")).join(" ") == "40% 40% 40% 40% 40% 40% 40%"

  tab.click("Rubria")
  wait(200ms)
  flag = vec2(-4.55, -5.5)
  expect is_painted(tab, Town.kerf.at() + flag, 0x1b2f73)
  expect not is_painted(tab, Town.millrace.at() + flag, 0x1b2f73)
}

test "the figures are the books' own, and fall to no duty when the roads are opened" {
  set_time_limit(3m)
  tab = open_tab("/")
  tab.set_frame_rate(4)
  first = viewer.first_world().books.figures()
  price = first.table_price else panic("tables are sold on the first screen")
  expect tab.texts(css(".figures dd"))
    == [parts.dollars(price), "{first.tables}", "${(first.duty / 100).with_commas()}"]

  tab.click("Open roads")
  tab.click("Hurry")
  wait(9s)
  expect tab.texts(css(".figures dd"))[2] == "$0"
}

test "a goal is ticked once it's met, but nothing happens while the world is paused" {
  set_time_limit(3m)
  tab = open_tab("/")
  tab.set_frame_rate(4)
  tab.click("Pause")
  tab.click("A club")
  wait(15s)
  expect tab.count(css(".goals .met")) == 0
  tab.click("Play")
  wait(15s)
  expect tab.texts(css(".goals .met")) == ["Done: {Goal.duty_free.title}"]

  // It stays ticked after a reload, on a map where it couldn't be met again.
  tab.click("Open roads")
  tab.reload()
  expect tab.texts(css(".goals .met")) == ["Done: {Goal.duty_free.title}"]
}
