import ../making/generator { mystery_at }
import ../making/waters { Site, Water, last_number }

fn explained(reason: Reason) -> Text {
  mystery = mystery_at(Site {})
  step = mystery.steps.first_where(step => step.reason == reason) else panic("no such step")
  explanation(mystery.evidence, step)
}

test "the seed pearls fell before the storm, below the mill, and can't be the widow's" {
  expect explained(:fragment_nights(:pearls))
    == "The dated cases use the seed pearls first on Tuesday 2 July and last on Thursday 4 July. "
      + "A fragment is used on the night that it falls, or one of the next two. "
      + "So they fell on Tuesday 2 July."
  expect explained(:fragment_reaches(:pearls))
    == "Case C has the seed pearls, and is from just below Tanners' Bridge. "
      + "Fragments only travel downstream, and none gets past the mill pond. "
      + "So they fell from Tanners' Bridge."
  expect explained(:days(:pearls))
    == "Only Col. Brack has the day wrong. The seed pearls fell on Tuesday 2 July. "
      + "But Widow Ashby says it was on a Monday. So the seed pearls belong to Col. Brack."
}

test "the liar is caught by every find that could be theirs" {
  expect explained(:caught_out(1))
    == "Col. Brack says it was on the day of the storm (which was on Sunday 7 July), "
      + "and can only own the seed pearls or the crystals. The seed pearls fell on Tuesday 2 July. "
      + "The crystals fell on Monday 8 July or Tuesday 9 July. "
      + "So Col. Brack has the day wrong, and every other letter can be trusted."
}

test "every step at every site rules something out, and is explained in a short paragraph" {
  set_time_limit(5m)
  water = each(Water.all)
  for number in 1..=last_number {
    mystery = mystery_at(Site { water, number })
    for step in mystery.steps {
      expect not step.ruled_out().is_empty()
      expect explanation(mystery.evidence, step).size < 700
    }
  }
}
