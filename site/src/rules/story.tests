import ./evidence { numbers_below }
import ./memories { Timing }
import ./sample { sample_evidence, sample_truth }
import ./sample_spate { july, spate_evidence, spate_truth }

test "what happened fits the evidence, and an empty story doesn't" {
  expect sample_truth().fits(sample_evidence())
  expect not Story {}.fits(sample_evidence())
}

test "changing any one answer spoils the story" {
  evidence = sample_evidence()
  for question in evidence.questions() {
    for answer in 0..=evidence.evenings {
      var story = sample_truth()
      story.answers[question] = answer
      expect story.fits(evidence) == (answer == sample_truth().answer(question))
    }
  }
}

test "the thrower's letter has to get the day wrong" {
  var evidence = sample_evidence()
  evidence.letters[1].day = :by_calendar(:weekday(:thursday))
  expect not sample_truth().fits(evidence)
}

test "nobody else's letter may" {
  var evidence = sample_evidence()
  evidence.letters[2].day = :by_event(:after, :grit)
  expect not sample_truth().fits(evidence)
}

test "in a spate, grit may be from either storm, but no case can be moved by a week" {
  expect spate_truth().fits(spate_evidence())
  (case, date) = each((0, 15), (1, 5), (2, 14))
  var story = spate_truth()
  story.answers[:start(case)] = july(date)
  expect not story.fits(spate_evidence())
}

test "a find that's used below the mill after the overflow can't have fallen above it" {
  var evidence = spate_evidence(), story = spate_truth()
  evidence.letters[1].place = :lamp(false)
  expect story.fits(evidence)
  story.answers[:bridge(:pearls)] = 1
  expect not story.fits(evidence)
}

fn dates_that_are(timing: Timing) -> List<Int> {
  numbers_below(28)
    .filter(
      evening => spate_truth()
        .bears_out(spate_evidence().weather, :by_event(timing, :grit), evening)
    )
    .map(evening => evening + 1)
}

test "a memory of one of the storms is right if it's true of either" {
  expect dates_that_are(:just_before) == [8, 9, 15, 16]
  expect dates_that_are(:same_evening) == [10, 17]
  expect dates_that_are(:just_after) == [11, 12, 18, 19]
  expect dates_that_are(:before) == numbers_below(17)[1..]
  expect dates_that_are(:after) == numbers_below(29)[11..]
}

test "someone who threw their piece between the storms can't lie that it was before one" {
  var evidence = spate_evidence()
  evidence.letters[1].day = :by_event(:before, :grit)
  expect spate_truth().answer(:evening(:pearls)) == july(12) and not spate_truth().fits(evidence)
}
