// Saves that are damaged, or that an earlier release wrote.
import test_tabs { css, open_blank_tab, open_tab }
import ../testing/save { desks_in_save, saved_text }
import ../testing/steps { go_to, take_hint, trace_everything }
import ../testing/targets { crossed_out, pinned, site_shown, unrolled_cases }

with test_tabs

test "a damaged save gives a fresh desk" {
  tab = open_tab("/")
  tab.click("Unroll case B")
  saved = saved_text(tab)
  tab.store(:local, "desks", each("silt", saved.replace(`{"start":1}`, `{"start":99}`)))
  tab.reload()
  expect tab.count(css(".rolled")) == 4
}

test "a save that's cut short starts afresh with no notice, and its text is kept" {
  tab = open_tab("/")
  tab.click("Unroll case A")
  whole = saved_text(tab)
  cut_short = whole[..whole.size - 20]
  tab.store(:local, "desks", cut_short)
  tab.reload()
  expect tab.count(css(".rolled")) == 4 and tab.texts(css("[role=alert]")).join("") == ""
  tab.click("Unroll case B")
  tab.reload()
  expect unrolled_cases(tab) == "B" and tab.stored(:local, "desks.unread") == cut_short
}

test "a desk that can't be read doesn't cost the work at another site" {
  tab = open_tab("/")
  tab.click("Col. Brack")
  go_to(tab, "Brook", 2)
  tab.click("Unroll case B")
  go_to(tab, "Brook", 1)
  saved = saved_text(tab)
  tab.store(:local, "desks", saved.replace(`"number":2`, `"number":9999`))
  tab.reload()
  tab.click("Market Bridge")
  tab.reload()
  expect tab.texts(pinned) == ["Col. Brack", "Market Bridge"]
}

// The save is a list, so for one site this gives just that site and its desk.
fn unbracketed(list: Str) -> Text { list[1..list.size - 1] }

test "whichever name or number is damaged in one site's save, another site keeps its work" {
  set_time_limit(2m)
  (tab, other) = (open_tab("/"), open_tab("/", browser: "other"))
  tab.click("Col. Brack")

  // If its water or its number were read as the default, either would become the first brook.
  (water, number) = each(("Stream", 1), ("Brook", 2))
  go_to(other, water, number)
  take_hint(other)
  other.right_click("Friday 5 July")
  (sound, victim) = (unbracketed(saved_text(tab)), unbracketed(saved_text(other)))
  for at, byte in victim.bytes {
    if byte is not 'a'..='z' | '0'..='9' or victim[at - 1] is 'a'..='z' | '0'..='9' { continue }
    damaged = "{victim[..at]}{if byte.is_digit() { "-1" } else { "?" }}{victim[at + 1..]}"
    tab.store(:local, "desks", "[{damaged},{sound},{damaged}]")
    tab.reload()
    expect tab.texts(pinned) == ["Col. Brack"]
  }
}

test "work is saved under the names that earlier releases used" {
  tab = open_tab("/")
  for button in ["Unroll case A", "Col. Brack"] { tab.click(button) }
  tab.right_click("Market Bridge")
  tab.click("Give me a hint")
  expect saved_text(tab)
    == `[[{"water":"brook","number":1},{"pins":[[{"start":0},0],[{"owner":"pearls"},1]],`
      + `"struck":[{"question":{"bridge":"pearls"},"answer":0}],"confirmed":[],"refused":[],`
      + `"misses":0,"hinted":[1],"hinted_rows":[]}]]`
}

test "a save from the first release still opens" {
  tab = open_tab("/")
  saved = `{"pins":[[{"owner":"pearls"},1]],"struck":[],"confirmed":[],"misses":2,"hinted":[1]}`
  tab.store(:local, "desks", `[[{"water":"brook","number":1},` + "{saved}]]")
  tab.reload()
  expect tab.texts(pinned) == ["Col. Brack"]
}

test "a save from before tabs had their own mysteries opens at its site, with its marks and tally" {
  tab = open_blank_tab()
  place = `{"water":"stream","number":5}`
  saved =
    `{"pins":[[{"start":1},0]],"struck":[],"confirmed":[],"refused":[],"misses":2,"hinted":[1]}`
  tab.store(:local, "site", place)
  tab.store(:local, "desks", "[[{place},{saved}]]")
  tab.visit("/")
  expect site_shown(tab) == "Stream no. 5" and tab.count(css("[data-case=B] .slider")) == 1
  tab.click("Unroll case A")
  [kept] = desks_in_save(tab).values() else panic("one was played")
  expect kept.pins.size == 2 and kept.hint_count() == 1 and kept.misses == 2
}

test "a save from before there were spates opens with its marks, its lit case and its tally" {
  tab = open_blank_tab()
  saved = `{"pins":[[{"start":0},6],[{"owner":"pearls"},1]],`
    + `"struck":[{"question":{"bridge":"pearls"},"answer":0}],"confirmed":[],`
    + `"refused":[[{"question":"liar","answer":0}]],"misses":1,"hinted":[1],`
    + `"hinted_rows":[{"owner":"pearls"}]}`
  tab.store(:local, "desks", `[[{"water":"brook","number":1},` + "{saved}]]")
  tab.visit("/")
  expect tab.attribute("Case A", "aria-valuetext") == "Begins on Sunday 7 July, matched"
  expect tab.texts(pinned) == ["Col. Brack"]
  expect tab.texts(crossed_out) == ["Market Bridge"]
  tab.click("Col. Brack")
  trace_everything(tab)
  for button in ["Accuse Col. Brack", "Post it back"] { tab.click(button) }
  expect tab.texts(css(".tally")) == ["Closed with 2 hints and 1 wrong answer."]
}
