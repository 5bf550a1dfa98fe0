import test_tabs { BrowserTab, css }
import ./helpers { change_setting, figure, open_prairie, slots }

with test_tabs

fn slots_and_strain(tab: BrowserTab) -> (Size, Text) { (slots(tab).size, figure(tab, "strain")) }

test "README.md's example runs as it's shown" {
  set_time_limit(4m)
  tab = open_prairie()
  expect figure(tab, "sensors") == "71" and slots_and_strain(tab) == (12, "129%")
  expect figure(tab, "overload")
    == "Sensor 2 can't keep up. These turns need an interval of 18 s or more."

  tab.hover(css(".strain"))
  expect tab.texts(css("aside h2")) == ["Sensor 2"] and tab.has_text(css("aside"), "relays for")

  tab.click("Turns as needed")
  expect slots_and_strain(tab) == (14, "75%") and figure(tab, "overload") == ""

  tab.click("One turn each")
  change_setting(tab, "Interval", 18)
  expect slots_and_strain(tab) == (12, "100%") and figure(tab, "overload") == ""
}
