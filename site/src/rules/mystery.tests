import ./sample { sample_evidence, sample_truth }
import ./solver { solve }

fn certified(evidence: Evidence, truth: Story) -> Mystery? {
  certify(evidence, truth, solve(evidence).reasons)
}

test "the sample is solved, and the widow's day is used only after the curate is caught" {
  mystery = certified(sample_evidence(), sample_truth()) else panic("the sample has one solution")
  reasons = mystery.steps.map(step => step.reason)
  expect reasons.first() == :almanac
  expect reasons.find(:caught_out(1)) is some(caught) and reasons[caught..].has(:letter_day(:coral))
}

test "evidence that leaves two solutions is refused" {
  var evidence = sample_evidence()
  evidence.letters[0].place = :above_mill(false)
  expect sample_truth().fits(evidence)
  expect certified(evidence, sample_truth()) is none
}

test "a story in which fragments swim upstream is refused" {
  var story = sample_truth()
  story.answers[:bridge(:pearls)] = 2
  expect certified(sample_evidence(), story) is none
}

test "reasoning that stops short is refused" {
  reasons = solve(sample_evidence()).reasons
  expect certify(sample_evidence(), sample_truth(), reasons[..reasons.size - 1]) is none
}
