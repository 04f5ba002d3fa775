// Helpers for the tests that open the page, use it and look at it.
import shading { Vec2, vec2 }
import test_tabs { BrowserTab, TestColor, css, open_blank_tab, wait }
import ./camera { Camera }
import ./map/lessons { Lesson }
import ./rules/customs { Law }
import ./map/nations { Nation }
import ./map/towns { Town }
import ./ui/lettering
import ./world { World }
import ./art/wagons
import ./map/island
import ./rules/goods { Good }
import ./rules/wagon { Wagon }

// ## Opening the page

// The page is paused before its first frame, so it shows exactly what `first_world` returns.
pub fn open() -> BrowserTab {
  tab = open_blank_tab()
  tab.add_gpu()
  tab.resize(1200, 640)
  tab.set_frame_rate(10)
  tab.visit("/")
  tab.click("Pause")
  look_after(tab, 100ms)
  tab
}

// This is for a test that doesn't look at the picture, so nothing more is drawn.
pub fn open_quietly() -> BrowserTab {
  tab = open()
  tab.set_gpu_drawing(false)
  tab
}

// Gives the page time to measure its map, and to place the labels again.
pub fn resize(tab: BrowserTab, width: Int, height: Int) {
  tab.resize(width, height)
  wait(300ms)
}

// A test's GPU is slow, so only the last two frames of a wait are drawn.
pub fn look_after(tab: BrowserTab, time: Duration) {
  tab.set_gpu_drawing(false)
  wait(time)
  tab.set_gpu_drawing(true)
  wait(200ms)
}

pub fn first_law() -> Law { Lesson.one_border.policy().law }

pub fn first_world() -> World { World(first_law()) }

// The first wagon of this kind that's in full view on the first screen, and the place to aim at.
pub fn find_wagon(is_wanted: fn(Wagon) -> Bool) -> (Wagon, Vec2) {
  world = first_world()
  found = world.economy.wagons.first_where(wagon => {
    is_wanted(wagon) and wagons.pose(world, wagon).opacity == 1
  }) else panic("the first screen has such a wagon")

  (found, wagons.pose(world, found).at - vec2(0, 1.5))
}

// Lets the page's world run on from the first screen, and returns the same world to compare with.
pub fn play_for(tab: BrowserTab, time: Duration, law: Law) -> World {
  tab.set_gpu_drawing(false)
  tab.click("Play")
  wait(time)
  tab.click("Pause")
  look_after(tab, 0s)

  var twin = first_world()
  twin.advance(law, F64(time.ms()) / 1000.0)
  twin
}

// ## The picture

// Where a place on the map is on the canvas, while the whole island shows.
pub fn pixel_of(tab: BrowserTab, at: Vec2) -> Vec2 { camera_of(tab).to_pixel(at) }

// The size of the map's letters, while the whole island shows.
pub fn em(tab: BrowserTab) -> F32 { lettering.em_at(camera_of(tab).scale()) }

fn camera_of(tab: BrowserTab) -> Camera {
  box = tab.bounding_box(css("canvas"))
  Camera { window: vec2(F32(box.width), F32(box.height)) }
}

pub fn color_at(tab: BrowserTab, at: Vec2) -> TestColor {
  pixel = pixel_of(tab, at)
  tab.color_at(css("canvas"), pixel.x, pixel.y)
}

// The ground is mottled, so it's known by its strongest channel.
pub type Tint = red | green | blue

pub fn tint_at(tab: BrowserTab, x: F32, y: F32) -> Tint {
  color = color_at(tab, vec2(x, y))
  if color.r > max(color.g, color.b) { :red } else if color.g > color.b { :green } else { :blue }
}

// The country whose color the land has here. The ground deepens a color by raising it to a power,
// so this goes by the proportions of the channels' logarithms.
pub fn land_at(tab: BrowserTab, at: Vec2) -> Nation {
  color = color_at(tab, at)
  seen = hue_of(F32(color.r), F32(color.g), F32(color.b))
  nearest = Nation.all.min_by(nation => {
    hue = hue_of(F32(nation.land >> 16), F32((nation.land >> 8) & 255), F32(nation.land & 255))
    (hue - seen).length()
  })

  nearest else panic("there are nations")
}

fn hue_of(r: F32, g: F32, b: F32) -> Vec2 {
  vec2((r / 255).ln(), (g / 255).ln()) / (r * g * b / 255 / 255 / 255).ln()
}

// Whether a place has this color, as CSS writes it.
pub fn is_painted(tab: BrowserTab, at: Vec2, hex: u32) -> Bool {
  color = color_at(tab, at)
  pairs = [(color.r, hex >> 16), (color.g, (hex >> 8) & 255), (color.b, hex & 255)]
  pairs.all(((seen, wanted)) => (Int(seen) - Int(wanted)).abs() <= 12)
}

// At this size, a pixel of a coin often takes in some of its outline.
pub fn is_gold(tab: BrowserTab, at: Vec2) -> Bool {
  color = color_at(tab, at)
  color.r > 180 and color.g > 145 and color.b < 80
}

// ## The pointer

pub fn point(tab: BrowserTab, at: Vec2) {
  pixel = pixel_of(tab, at)
  tab.point_at(css("canvas"), pixel.x, pixel.y)
}

// Drags through these places, and leaves the pointer down.
pub fn drag(tab: BrowserTab, places: [Vec2]) {
  point(tab, places[0])
  tab.pointer_down()
  for at in places[1..] { point(tab, at) }
  wait(200ms)
}

pub fn draw(tab: BrowserTab, places: [Vec2]) {
  drag(tab, places)
  tab.pointer_up()
  wait(200ms)
}

pub fn tap(tab: BrowserTab, at: Vec2) { draw(tab, [at]) }

// Where the middle of a label is, in pixels from the map's corner, which is the window's.
pub fn middle_of(tab: BrowserTab, label: Str) -> (F64, F64) {
  box = tab.bounding_box(label)
  (box.x + box.width / 2, box.y + box.height / 2)
}

// Clicks whatever is at this pixel of the map.
pub fn click_pixel(tab: BrowserTab, x: F64, y: F64) {
  tab.point_at(css(".map"), x, y)
  tab.pointer_down()
  tab.pointer_up()
}

pub fn click_label(tab: BrowserTab, label: Str) {
  (x, y) = middle_of(tab, label)
  click_pixel(tab, x, y)
}

pub fn ring(tab: BrowserTab, town: Town) {
  corners = [
    vec2(-4, -9), vec2(4, -9), vec2(8, -4), vec2(8, 4), vec2(4, 9), vec2(-4, 9), vec2(-8, 4),
    vec2(-8, -4), vec2(-4, -9),
  ]
  draw(tab, corners.map(corner => town.at() + corner))
}

// ## The keyboard

pub fn press_times(tab: BrowserTab, key: Str, times: Int) {
  for _ in 0..times { tab.press(key) }
}

// Puts the focus on the map, and takes the pen from the island's center, where it begins.
pub fn move_pen(tab: BrowserTab, to: Vec2) {
  tab.focus(css("canvas"))
  steps = (to - island.center) / 3
  for (far, less, more) in [(steps.x, "left", "right"), (steps.y, "up", "down")] {
    press_times(tab, if far < 0 { less } else { more }, far.abs().round().to_int_clamped(0, 99))
  }
}

// ## The panel

// Opens a country's card by its name on the map.
pub fn pick_country(tab: BrowserTab, name: Str) { tab.press_in("{name}, on the map", "enter") }

// Opens it by its row in "Who gains?", which is there even if the tab has no GPU.
pub fn pick_row(tab: BrowserTab, name: Str) { tab.click("{name}, in the table") }

pub fn ban(tab: BrowserTab, country: Str, good: Good) {
  pick_country(tab, country)
  tab.click("Ban {good.plural}")
}

pub fn countries(tab: BrowserTab) -> List<Text> { tab.texts(css(".members label")) }

// Each of the table's rows that the selector matches, as one line.
pub fn rows(tab: BrowserTab, selector: Str, columns: Size) -> List<Text> {
  tab.texts(css("{selector} > *")).chunks(columns).map(row => row.join(" | "))
}

// The countries, the club and the rates.
pub fn settings(tab: BrowserTab) -> Text {
  names = countries(tab).map(name => "{name} {tab.is_checked(name)}")
  (names + tab.texts(css(".slider b, .rate"))).join(", ")
}
