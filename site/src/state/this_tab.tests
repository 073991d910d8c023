import random
import test_tabs { BrowserTab, css, open_tab }
import ../testing/steps { confirm_start_over, go_to }
import ../testing/targets { site_shown }

with test_tabs

test "each tab keeps its own mystery, and a new one starts at the last that was gone to" {
  (first, second) = (open_tab("/"), open_tab("/"))
  go_to(second, "Stream", 5)
  expect site_shown(first) == "Brook no. 1"
  for tab in [second, first] { tab.reload() }
  expect site_shown(first) == "Brook no. 1" and site_shown(second) == "Stream no. 5"
  expect site_shown(open_tab("/")) == "Stream no. 5"
}

test "a tab goes to another mystery, and stays there, even while the storage is full" {
  (first, second) = (open_tab("/"), open_tab("/"))
  first.set_storage_full(true)
  go_to(first, "Brook", 2)
  first.set_storage_full(false)
  go_to(second, "Stream", 5)
  expect site_shown(first) == "Brook no. 2"
}

type Errand = open | go | reload | unroll | start_over

test "whatever is done in one tab, the others keep their mysteries and share that one's work" {
  set_time_limit(2m)
  var rng = random.new(each(0..6))
  places = [Site {}, Site { number: 2 }, Site { water: :stream }]
  var tabs: List<(BrowserTab, Site)> = [(open_tab("/"), Site {}), (open_tab("/"), Site {})]
  var last_gone_to = Site {}, unrolled = Map.of(places, place => (place, 0))
  for _ in 0..25 {
    which = rng.below(tabs.size)
    (tab, place) = copy tabs[which]
    match Errand.all[rng.below(Errand.all.size)] {
      :open => {
        if tabs.size == 3 { tabs.remove(which).0.close() }
        tabs.push((open_tab("/"), last_gone_to))
      }
      :go => {
        last_gone_to = places[rng.below(places.size)]
        go_to(tab, last_gone_to.water.title, last_gone_to.number)
        tabs[which].1 = last_gone_to
      }
      :reload => tab.reload()
      :unroll => if tab.count("Unroll case B") == 1 {
        tab.click("Unroll case B")
        unrolled[place] = 1
      }
      :start_over => {
        confirm_start_over(tab)
        unrolled[place] = 0
      }
    }

    for (other, its_place) in tabs {
      expect site_shown(other) == its_place.title()
      expect other.count(css(".slider")) == unrolled.get(its_place)
    }
  }
}
