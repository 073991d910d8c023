// What's still possible, partway through the reasoning.
import ./evidence { Evidence, Question }
import ./story { Story }

// Nothing is known about a question that isn't listed.
pub data Options { left: Map<Question, List<Int>> }

pub fn Options.at_first(evidence: Evidence) -> Options {
  claim every question, answers in result.left { answers == evidence.answers(question) }
  claim every story: Story {
    if story.fits(evidence) { result.admit(story) }
  }

  var left = Map<Question, List<Int>>()
  for question in evidence.questions() { left[question] = evidence.answers(question) }

  Options { left }
}

// Whether none of the story's answers has been ruled out.
pub spec fn Options.admit(self, story: Story) -> Bool {
  every question, answers in @left { answers.has(story.answer(question)) }
}

pub fn Options.answers(self, question: Question) -> [Int] {
  @left.get(question) else panic("the evidence doesn't raise this question")
}

pub fn Options.could(self, question: Question, passes: fn(Int) -> Bool) -> Bool {
  answers = @left.get(question) else return true
  answers.any(passes)
}

// The answer, once just one is left.
pub fn Options.settled(self, question: Question) -> Int? {
  [answer] = try @left.get(question) else return none
  answer
}
