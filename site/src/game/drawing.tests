import random
import shading { vec2 }
import test_tabs { BrowserTab, css, open_tab, wait }
import ../map/borders
import ../map/lessons { Lesson }
import ../map/nations { Nation }
import ../map/towns { Town }
import ../viewer { is_painted, press_times }

with test_tabs

// ## Lines that are refused

test "a line that parts no towns changes nothing, and the page says why" {
  set_time_limit(12m)
  tab = viewer.open()
  viewer.draw(tab, [vec2(50, 2), vec2(110, 2)])
  expect tab.is_visible("A border needs a town on each side.")
  expect not tab.is_visible(css(".pen"))
  expect tab.is_disabled("Undo")
}

test "a line that's too short changes nothing and picks nothing, and the page says why" {
  set_time_limit(4m)
  tab = viewer.open_quietly()
  viewer.draw(tab, [vec2(50, 40), vec2(50, 45)])
  expect tab.is_visible("Draw a longer line to make a border.")
  expect tab.count(css(".inspector")) == 0 and tab.is_disabled("Undo")
}

test "a ninth country is refused, and the refusal isn't a step to undo" {
  set_time_limit(4m)
  tab = viewer.open_quietly()
  tab.click("Patchwork")
  for town in [Town.norwick, :whittle] { viewer.ring(tab, town) }
  expect viewer.countries(tab).size == 8
  viewer.ring(tab, :tenon)
  expect tab.is_visible("The island has room for eight countries. Remove a border first.")
  expect viewer.countries(tab).size == 8
  tab.click("Undo")
  expect viewer.countries(tab).size == 7
}

// ## The land shows the policy in force

// There's open ground at each of these, and one is in each of the patchwork's countries.
const meadows = [
  vec2(48, 12), vec2(112, 46), vec2(15, 67), vec2(132, 80), vec2(24, 28), vec2(93, 63),
]

fn expect_land_of(tab: BrowserTab, atlas: Atlas) {
  wait(200ms)
  expect meadows.map(at => viewer.land_at(tab, at))
    == meadows.map(at => Nation.all[atlas.country_at(at)])
}

// How many of these borders' pieces are inked. Some are always under a wagon or a customs house.
fn percent_inked(tab: BrowserTab, lesson: Lesson) -> Int {
  pieces = borders.of(lesson.policy().atlas).chunks(4).map(run => run[0])
  pieces.count(piece => is_painted(tab, piece.from.mix(piece.to, 0.7), 0x33261f)) * 100
    / pieces.size
}

test "a starting map that's chosen after a press of Space shows its own land and borders" {
  set_time_limit(8m)
  patchwork = Lesson.patchwork.policy().atlas
  expect Set.of(meadows.map(at => patchwork.country_at(at))).size == 6
  tab = viewer.open()
  for lesson in [Lesson.patchwork, :open_roads] {
    tab.set_gpu_drawing(false)
    viewer.tap(tab, Town.norwick.at())
    tab.press("space")

    // The ground is only painted when a border moves.
    tab.set_gpu_drawing(true)
    tab.click(lesson.title)
    expect_land_of(tab, lesson.policy().atlas)
    inked = percent_inked(tab, :patchwork)
    expect if lesson == :patchwork { inked > 60 } else { inked < 10 }
  }
}

test "a border that's undone while the pen is down goes from the land at once" {
  set_time_limit(8m)
  tab = viewer.open()
  viewer.draw(tab, [vec2(50, 25), vec2(50, 60)])
  tab.focus(css("canvas"))
  for key in ["space", "up", "ctrl+z"] { tab.press(key) }
  expect_land_of(tab, Lesson.one_border.policy().atlas)
}

test "a border that Space began is dropped when the focus leaves the map" {
  set_time_limit(3m)
  tab = viewer.open_quietly()
  tab.focus(css("canvas"))
  press_times(tab, "left", 10)
  tab.press("space")
  press_times(tab, "up", 5)
  tab.press("tab")
  tab.press_in(css("canvas"), "space")
  expect tab.is_disabled("Undo")
}

type Step = space | left | right | up | down | undo | redo | escape | start_afresh | tab_away

fn take_step(tab: BrowserTab, step: Step, lesson: Lesson) {
  tab.focus(css("canvas"))
  match step {
    :space | :escape => tab.press(step.name)
    :left | :right | :up | :down => press_times(tab, step.name, 4)
    :undo => tab.press("ctrl+z")
    :redo => tab.press("ctrl+shift+z")
    :start_afresh => tab.click(lesson.title)
    :tab_away => tab.press("tab")
  }
}

// The claim on `shown_atlas` is tried after each step. The page is slow to open, so all the
// rounds share one.
test "whatever is done while the pen is down, the land follows the policy, and no line is left" {
  set_time_limit(6m)
  tab = open_tab("/")
  tab.press("p")
  var rng = random.new(1)
  for _ in 0..100 {
    for _ in 0..8 {
      take_step(tab, Step.all[rng.below(10)], Lesson.all[rng.below(4)])
    }

    // If a line had been left, Space would end it, and so make a country or say why not.
    tab.focus("Pause")
    before = tab.texts(css(".members label, .toasts"))
    tab.press_in(css("canvas"), "space")
    expect tab.texts(css(".members label, .toasts")) == before
  }
}
