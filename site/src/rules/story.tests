import ./sample { sample_evidence, sample_truth }

test "what happened fits the evidence, and an empty story doesn't" {
  expect sample_truth().fits(sample_evidence())
  expect not Story {}.fits(sample_evidence())
}

test "changing any one answer spoils the story" {
  evidence = sample_evidence()
  for question in evidence.questions() {
    for answer in 0..=evidence.evenings {
      var story = sample_truth()
      story.answers[question] = answer
      expect story.fits(evidence) == (answer == sample_truth().answer(question))
    }
  }
}

test "the thrower's letter has to get the day wrong" {
  var evidence = sample_evidence()
  evidence.letters[1].day = :by_calendar(:weekday(:thursday))
  expect not sample_truth().fits(evidence)
}

test "nobody else's letter may" {
  var evidence = sample_evidence()
  evidence.letters[2].day = :by_event(:after, :grit)
  expect not sample_truth().fits(evidence)
}
