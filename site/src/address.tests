// How the address and the chimney follow each other.
import test_tabs { BrowserTab, css }
import ./playing { arrive_at, energy, run_out_of_steam, shrink, start_climbing }

with test_tabs

// Ends the climb, to read its chimney off the card.
fn chimney_climbed(tab: BrowserTab) -> Text {
  run_out_of_steam(tab)
  tab.texts(css("a"))[0].replace("Retry chimney ", "")
}

test "New chimney and Retry put their chimney in the address, and add no step to Back" {
  set_time_limit(4m)
  tab = arrive_at("/?chimney=1")
  tab.click("Start climbing")
  run_out_of_steam(tab)
  tab.click("New chimney")
  run_out_of_steam(tab)
  link = tab.attribute(css("a"), "href") else panic("Retry is a link")
  expect link != "?chimney=1" and tab.address() == "/{link}"

  tab.click(css("a"))
  tab.reload()
  tab.click("Start climbing")
  run_out_of_steam(tab)
  expect tab.attribute(css("a"), "href") == link and tab.address() == "/{link}"
  tab.back()
  expect tab.address() == "/?before"
}

test "however a climb begins, the address names its chimney, and Back gains no step" {
  set_time_limit(4m)
  tab = arrive_at(each("/", "/?chimney=2&from=ann"))
  tab.click("Start climbing")
  var chimney = chimney_climbed(tab)
  for way in ["Retry", "New chimney", "Start over"] {
    tab.click(if way == "New chimney" { way } else { css("a") })
    if way == "Start over" {
      tab.press("p")
      tab.click(way)
    }

    address = tab.address()
    before = replace(edit chimney, chimney_climbed(tab))
    expect (way, address, chimney == before) == (way, "/?chimney={chimney}", way != "New chimney")
  }

  tab.back()
  expect tab.address() == "/?before"
}

// An address with a fragment is a step of the same page, so Back to it loads nothing.
test "Back to an address with another chimney brings that chimney" {
  set_time_limit(4m)
  tab = arrive_at("/?chimney=1")
  tab.visit("/?chimney=1#top")
  tab.click("Start climbing")
  run_out_of_steam(tab)
  tab.click("New chimney")
  tab.back()
  if tab.is_visible("Start climbing") { tab.click("Start climbing") }
  expect (tab.address(), chimney_climbed(tab)) == ("/?chimney=1", "1")
}

test "an address with no chimney gets another at each visit" {
  set_time_limit(4m)
  tab = arrive_at("/")
  tab.click("Start climbing")
  first = chimney_climbed(tab)
  tab.reload()
  tab.click("Start climbing")
  expect chimney_climbed(tab) != first and tab.address() == "/"
}

test "an address can give its chimney a minus sign, or leading zeros" {
  set_time_limit(120s)
  (written, chimney) = each(("-3", "-3"), ("007", "7"))
  tab = arrive_at("/?chimney={written}")
  tab.click("Start climbing")
  expect chimney_climbed(tab) == chimney
}

test "an address whose chimney isn't a number gets a random one, and stays as it is until Retry" {
  set_time_limit(4m)
  tab = arrive_at("/?chimney=abc")
  tab.click("Start climbing")
  first = chimney_climbed(tab)
  tab.reload()
  tab.click("Start climbing")
  chimney = chimney_climbed(tab)
  expect chimney.to_int() is not none and chimney != first and tab.address() == "/?chimney=abc"
  tab.click("Retry chimney {chimney}")
  expect tab.address() == "/?chimney={chimney}"
}

test "a click that sends Retry's link elsewhere leaves the result in this tab" {
  set_time_limit(120s)
  tab = start_climbing()
  shrink(tab)
  run_out_of_steam(tab)

  // Command isn't tried, since off a Mac the browser itself follows that click in the same tab.
  for key in ["ctrl", "shift", "alt"] {
    tab.key_down(key)
    tab.click("Retry chimney 1")
    tab.key_up(key)
    expect tab.is_visible("Out of steam")
  }

  tab.click("Retry chimney 1")
  expect not tab.is_visible("Out of steam") and energy(tab) == 50.0
}
