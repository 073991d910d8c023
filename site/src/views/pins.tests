import test_tabs { css, open_tab }
import ./playing { go_to, pin_tag }

with test_tabs

test "two finds on one bridge and evening are drawn apart, and as lone pins once they part" {
  tab = open_tab("/")
  go_to(tab, "River", 35)
  finds = ["Amber beads", "Copper wheels"]
  for find in finds { pin_tag(tab, find, ["Toll Bridge", "Thursday 25 July"]) }
  (amber, copper) = (css(".pin.amber"), css(".pin.copper"))
  for find in finds {
    pin_tag(tab, find, [])
    expect not tab.bounding_box(amber).overlaps(tab.bounding_box(copper))
  }

  tab.click("Friday 26 July")
  expect tab.attribute(amber, "transform") == "translate(943 377) scale(0.85)"
  expect tab.attribute(copper, "transform") == "translate(973 377) scale(0.85)"
}
