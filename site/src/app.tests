// These look in the picture for each kind of thing that the viewer watches.
import test_tabs { open_tab }
import ./viewer { tint_at }

with test_tabs

test "the first screen has two countries in a blue sea" {
  tab = viewer.open()
  expect tint_at(tab, 62, 30) == :green
  expect tint_at(tab, 110, 60) == :red
  expect tint_at(tab, 4, 4) == :blue
}

test "a browser that has no GPU is told so" {
  expect open_tab("/").is_visible("This page needs WebGPU.")
}
