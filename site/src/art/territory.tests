import shading { vec2 }
import test_tabs { wait }
import ../viewer

with test_tabs

test "an island that's united under Rubria is painted red" {
  set_time_limit(12m)
  tab = viewer.open_quietly()
  viewer.draw(tab, [vec2(50, 25), vec2(50, 60)])
  viewer.click_label(tab, "25% between Norwick and Spindle")
  tab.click("Unite Verdany and Rubria")
  viewer.click_label(tab, "25% between Firwood and Millrace")

  // The ground is only painted when a border moves.
  tab.set_gpu_drawing(true)
  tab.click("Unite Azuria and Rubria")
  wait(200ms)
  expect viewer.countries(tab) == ["Rubria"]
  expect viewer.tint_at(tab, 48, 12) == :red
}
