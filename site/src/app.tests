// These look in the picture for each kind of thing that the viewer watches.
import test_tabs { open_tab }
import ./art/scenery
import ./map/borders
import ./viewer { is_painted, tint_at }

with test_tabs

test "the first screen has two countries in a blue sea" {
  tab = viewer.open()
  expect tint_at(tab, 62, 30) == :green
  expect tint_at(tab, 110, 60) == :red
  expect tint_at(tab, 4, 4) == :blue
}

test "a dark line follows the border, and pines stand in the red country" {
  tab = viewer.open()
  piece = borders.of(Lesson.one_border.policy().atlas)[1]
  expect is_painted(tab, piece.from.mix(piece.to, 0.7), 0x33261f)

  pines = scenery.features().filter(feature => feature.kind == :pine and feature.at.x > 110)
  for pine in pines[20..23] { expect tint_at(tab, pine.at.x, pine.at.y - 1.8) == :green }
}

test "a browser that has no GPU is told so" {
  expect open_tab("/").is_visible("This page needs WebGPU.")
}
