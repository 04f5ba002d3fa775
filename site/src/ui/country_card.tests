import shading { vec2 }
import test_tabs { BrowserTab, css, wait }
import ../map/lessons { Lesson }
import ../viewer { pick_country }
import ./lettering

with test_tabs

fn tariffs(tab: BrowserTab) -> Text { tab.texts(css(".tariff b")).join(" ") }

fn place_of_name(tab: BrowserTab, country: Country) -> shading.Vec2 {
  lettering.country_names(Lesson.one_border.policy().atlas, viewer.em(tab))[country].at
}

test "a tap on a country's name opens its card, and a drag from there still draws a border" {
  set_time_limit(3m)
  tab = viewer.open_quietly()
  expect tab.texts(css(".country-name")) == ["Verdany", "Rubria"]
  viewer.tap(tab, place_of_name(tab, 1))
  expect tab.texts(css(".inspector h2")) == ["Rubria's tariffs"]
  expect tab.texts(css(".tariff > span")) == ["timber", "boards", "legs", "tables"]
  expect Good.all.all(good => tab.is_checked("Charge {good.plural} as the crossing"))

  viewer.draw(tab, [place_of_name(tab, 0), place_of_name(tab, 0) + vec2(0, 30)])
  expect tab.texts(css(".country-name")) == ["Verdany", "Rubria", "Azuria"]
}

test "the keys alone can pick a country with the pen, and set a tariff as one step to undo" {
  set_time_limit(3m)
  tab = viewer.open_quietly()
  viewer.move_pen(tab, place_of_name(tab, 0))
  tab.press("enter")
  expect tab.texts(css(".inspector h2")) == ["Verdany's tariffs"]
  tab.press_in("Charge legs as the crossing", "space")
  expect tariffs(tab) == "– – 25% –"
  for _ in 0..3 { tab.press_in("Tariff on legs", "right") }
  tab.press_in("Tariff on timber", "home")
  expect tariffs(tab) == "0% – 28% –"
  for (key, after) in [
    ("ctrl+z", "– – 28% –"),
    ("ctrl+z", "– – 25% –"),
    ("ctrl+z", "– – – –"),
    ("ctrl+shift+z", "– – 25% –"),
  ] {
    tab.press(key)
    expect tariffs(tab) == after
  }

  tab.press_in("Charge legs as the crossing", "space")
  expect tariffs(tab) == "– – – –"
}

test "tariffs go through a split, a union and a reload, and a card goes with its country" {
  set_time_limit(3m)
  tab = viewer.open_quietly()
  pick_country(tab, "Verdany")
  tab.type("Tariff on tables", "50")
  viewer.ring(tab, :norwick)
  pick_country(tab, "Azuria")
  expect tariffs(tab) == "– – – 50%"
  tab.type("Tariff on tables", "5")
  viewer.click_label(tab, css(`.rate[aria-label$="between Millrace and Norwick"]`))
  tab.click("Unite Verdany and Azuria")
  viewer.ring(tab, :kerf)
  for _ in 0..2 {
    for (name, expected) in [("Verdany", "– – – 50%"), ("Azuria", "– – – –")] {
      pick_country(tab, name)
      expect tariffs(tab) == expected
    }

    tab.reload()
    wait(300ms)
  }

  pick_country(tab, "Azuria")
  tab.click("One border")
  expect tab.count(css(".inspector")) == 0
}

fn bans(tab: BrowserTab) -> List<Good> { Good.all.filter(it => tab.is_checked("Ban {it.plural}")) }

test "the keys can ban a good as one step to undo, and a good has just one of the three choices" {
  set_time_limit(3m)
  tab = viewer.open_quietly()
  pick_country(tab, "Verdany")
  tab.type("Tariff on legs", "60")
  tab.press_in("Ban legs", "space")
  expect bans(tab) == [:legs] and tariffs(tab) == "– – – –"
  expect not tab.is_checked("Charge legs as the crossing")
  tab.press("ctrl+z")
  expect bans(tab) == [] and tariffs(tab) == "– – 60% –"
  tab.press("ctrl+shift+z")

  for (control, key, after) in [
    ("Ban legs", "space", "– – – –"),
    ("Charge legs as the crossing", "space", "– – – –"),
    ("Tariff on legs", "right", "– – 26% –"),
  ] {
    expect bans(tab) == [:legs]
    tab.press_in(control, key)
    expect bans(tab) == [] and tariffs(tab) == after
    expect tab.is_checked("Charge legs as the crossing") == (key == "space")
    tab.press("ctrl+z")
  }
}

test "a ban goes through a split and a reload, and the crossings' slider doesn't lift it" {
  set_time_limit(3m)
  tab = viewer.open_quietly()
  viewer.ban(tab, "Verdany", :legs)
  viewer.ring(tab, :norwick)
  for rate in ["60", "0"] {
    tab.type("Duty at every crossing", rate)
    for name in ["Verdany", "Rubria", "Azuria"] {
      pick_country(tab, name)
      expect bans(tab) == (if name == "Rubria" { [] } else { [:legs] })
    }

    tab.reload()
    wait(300ms)
  }
}
