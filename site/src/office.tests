import test_tabs { BrowserTab, css, open_tab }
import ./views/playing { trace_pearls }

with test_tabs

// A tab that's frozen, or in the back/forward cache, doesn't hear of what another one saves.
fn sleep_through(sleeper: BrowserTab, worker: BrowserTab) {
  sleeper.store(:local, "desks", worker.stored(:local, "desks"), is_heard: false)
}

test "a move in a tab that has slept keeps a find that another tab has traced" {
  (sleeper, worker) = (open_tab("/"), open_tab("/", browser: "awake"))
  trace_pearls(worker)
  sleep_through(sleeper, worker)
  sleeper.click("Unroll case B")
  sleeper.reload()
  expect sleeper.texts(css(".traced h3")) == ["The seed-pearl necklace"]
  expect sleeper.count(css(".slider")) == 1
}
