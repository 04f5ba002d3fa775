import shading { vec2 }
import test_tabs { BrowserTab, css, open_tab, wait }
import ../map/roads
import ../map/towns { Town }
import ../viewer

with test_tabs

// ## The starting maps and the club

test "a lesson brings its own countries and club, and can be undone" {
  tab = open_tab("/")
  expect viewer.countries(tab) == ["Verdany", "Rubria"]
  tab.click("A club")
  expect ["Verdany", "Rubria", "Azuria"].map(name => tab.is_checked(name)) == [false, true, true]
  tab.click("Undo")
  expect viewer.countries(tab) == ["Verdany", "Rubria"]
  expect not tab.is_checked("Rubria")
}

test "the club keeps its members and its threshold when a border is drawn" {
  set_time_limit(3m)
  tab = viewer.open_quietly()
  tab.click("Verdany")
  tab.type("Tables enter free if the club added", "90")
  viewer.draw(tab, [vec2(50, 25), vec2(50, 60)])
  expect ["Verdany", "Rubria", "Azuria"].map(name => tab.is_checked(name)) == [true, false, false]
  expect tab.value("Tables enter free if the club added") == "90"
}

test "a country can leave the club" {
  tab = open_tab("/")
  tab.click("A club")
  tab.click("Rubria")
  expect ["Verdany", "Rubria", "Azuria"].map(name => tab.is_checked(name)) == [false, false, true]
  tab.click("Undo")
  expect tab.is_checked("Rubria")
}

test "of two equal countries the button's first survives, and undoing it restores the club" {
  set_time_limit(3m)
  map = Lesson.patchwork.policy()
  crossing = map.law.crossings.first_where(crossing => {
    map.atlas.towns_of(crossing.before).size == map.atlas.towns_of(crossing.after).size
  }) else panic("two neighbors have as many towns")

  (first, second) = (nations.title(crossing.before), nations.title(crossing.after))
  tab = viewer.open_quietly()
  tab.click("Patchwork")
  tab.click(second)
  viewer.click_label(tab, "25% between {roads.ends_of(crossing.post.road)}")
  tab.click("Unite {first} and {second}")
  expect not tab.is_checked(first) and not viewer.countries(tab).has(second)
  tab.click("Undo")
  expect tab.is_checked(second)
}

// ## A card comes into view when it's picked, and the panel is otherwise left alone

fn scroll_panel(tab: BrowserTab, by: F64) {
  tab.scroll_by(css("aside"), 0.0, by)
  wait(200ms)
}

fn is_in_panel(tab: BrowserTab, target: Str) -> Bool {
  (box, panel) = (tab.bounding_box(target), tab.bounding_box(css("aside")))
  panel.y - 1 <= box.y and box.y + box.height <= panel.y + panel.height + 1
}

fn expect_card_in_view(tab: BrowserTab, title: Str) {
  expect tab.texts(css(".inspector h2")) == [title]
  expect is_in_panel(tab, css(".inspector h2"))
  expect tab.bounding_box(css("canvas")).y == 0.0
}

// On the first screen, this load of timber has just left Firwood, and is clear of every label.
fn tap_timber(tab: BrowserTab) {
  (_, place) = viewer.find_wagon(wagon => wagon.hop.road == 0 and wagon.paces < 40)
  viewer.tap(tab, place)
}

test "on a phone, a town's, a rate's or a wagon's card comes into view, and can be scrolled away" {
  set_time_limit(6m)
  tab = viewer.open_quietly()
  viewer.resize(tab, 390, 844)
  scroll_panel(tab, 2000.0)
  tab.tap("A club")
  viewer.tap(tab, Town.westhaven.at())
  expect_card_in_view(tab, "Westhaven, in Verdany")

  scroll_panel(tab, 2000.0)
  viewer.click_label(tab, "25% between Lathebury and Sawley")
  expect_card_in_view(tab, "Customs house")

  viewer.draw(tab, [vec2(52, 2), vec2(52, 30)])
  scroll_panel(tab, 2000.0)
  tap_timber(tab)
  expect_card_in_view(tab, "Timber for Millrace")

  scroll_panel(tab, 350.0)
  (papers, slider) = (tab.texts(css(".worth")), tab.bounding_box("Duty at every crossing"))
  tab.click("Play")
  wait(5s)
  expect tab.texts(css(".worth")) != papers
  expect tab.bounding_box("Duty at every crossing") == slider
}

// One thing of each kind that can be picked, and the title of its card.
table Subject | title: Str {
  country     | "Rubria's tariffs"
  town        | "Kerf, in Rubria"
  crossing    | "Customs house"
  wagon       | "Timber for Millrace"
}

fn pick(tab: BrowserTab, subject: Subject) {
  match subject {
    :country => viewer.pick_country(tab, "Rubria")
    :town => tab.press_in("Kerf", "enter")
    :crossing => tab.press_in("25% between Lathebury and Sawley", "enter")
    :wagon => tap_timber(tab)
  }

  wait(200ms)
}

// The last two windows are too short for the longest card.
test "in any window, and from either end of the panel, every pick brings its card into view" {
  set_time_limit(10m)
  tab = viewer.open_quietly()
  for (width, height) in [(1200, 640), (390, 844), (360, 560), (740, 280)] {
    viewer.resize(tab, width, height)
    for subject in Subject.all {
      // After the first time, it's the card that's already open.
      for distance in [2000.0, -2000.0, 2000.0] {
        scroll_panel(tab, distance)
        pick(tab, subject)
        expect_card_in_view(tab, subject.title)
      }
    }
  }
}

test "no card pulls the panel back as trade goes on, or as Undo brings the card back" {
  set_time_limit(10m)
  tab = viewer.open_quietly()
  viewer.resize(tab, 390, 844)
  for subject in Subject.all.reversed() {
    pick(tab, subject)
    scroll_panel(tab, 2000.0)
    tab.click("Play")
    wait(2s)
    for key in ["p", "ctrl+z"] {
      if key == "ctrl+z" { tab.click("Open roads") }
      tab.press(key)
      wait(500ms)
      expect not is_in_panel(tab, css(".inspector h2")) and is_in_panel(tab, css(".gains h2"))
    }
  }
}
