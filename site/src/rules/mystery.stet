// The page can only show a Mystery, and only `certify` can make one.
import ./evidence { Evidence, Question }
import ./inference { Reason }
import ./options { Options }
import ./soundness { is_sound }
import ./story { Story }

// One inference: what was known before it, and the answers that it leaves to its question.
pub data Step { reason: Reason, before: Options, left: List<Int> }

pub fn Step.ruled_out(self) -> List<Int> {
  @before.answers(@reason.question()).filter(answer => not @left.has(answer))
}

pub type Mystery {
  pub readonly evidence: Evidence,
  pub readonly truth: Story,
  pub readonly steps: List<Step>,
}
  // There's a solution, and there's no other.
  claim @truth.fits(@evidence)
  claim every other: Story {
    if other.fits(@evidence) {
      every question in @evidence.questions() { other.answer(question) == @truth.answer(question) }
    }
  }
  // No step is a guess or a mistake, and between them the steps answer every question.
  claim is_chain(@evidence, @steps)
  claim every step in @steps { step.is_safe(@evidence) }
  claim every question in @evidence.questions() {
    any step in @steps { step.reason.question() == question and step.left.size == 1 }
  }
  // No step takes an answer to be wrong unless an earlier one has ruled it out.
  claim every position, step in @steps { is_earned(@evidence, @steps[..position], step.before) }
  // A player can mark each answer that a step deals with.
  claim every step in @steps { step.can_be_marked(@evidence) }

// Whether the answers that it rules out are wrong in every story that fits.
pub spec fn Step.is_safe(self, evidence: Evidence) -> Bool {
  every story: Story {
    if story.fits(evidence) { @left.has(story.answer(@reason.question())) }
  }
}

pub spec fn Step.rules_out(self, question: Question, answer: Int) -> Bool {
  @reason.question() == question
    and @before.left.get(question) is some(answers)
    and answers.has(answer)
    and not @left.has(answer)
}

pub spec fn Step.can_be_marked(self, evidence: Evidence) -> Bool {
  question = @reason.question()
  @before.left.get(question) is some(answers)
    and every answer in answers { evidence.offers(question, answer) }
}

// Whether each step applies its reason to just what the steps before it have established.
pub spec fn is_chain(evidence: Evidence, steps: [Step]) -> Bool {
  (every step in steps { step.left == step.reason.leaves(evidence, step.before) })
    and every position in 0..steps.size {
      is_known_after(evidence, steps[..position], steps[position].before)
    }
}

pub spec fn is_known_after(evidence: Evidence, steps: [Step], known: Options) -> Bool {
  every question, answers in known.left {
    match steps.last() {
      none => answers == evidence.answers(question)
      some(last) if last.reason.question() == question => answers == last.left
      some(last) => last.before.left.get(question) == answers
    }
  }
}

// Whether each answer that's no longer open was ruled out by one of these steps.
pub spec fn is_earned(evidence: Evidence, steps: [Step], known: Options) -> Bool {
  every question, answers in known.left {
    every answer in 0..evidence.answer_count(question) {
      answers.has(answer) or any step in steps { step.rules_out(question, answer) }
    }
  }
}

// Returns none unless the story fits, and these reasons lead to it.
pub fn certify(take evidence: Evidence, take truth: Story, reasons: [Reason]) -> Mystery? {
  if not truth.fits(evidence) { return none }
  steps = follow(evidence, reasons)
  is_complete = evidence.questions()
    .all(question => steps.any(step => step.reason.question() == question and step.left.size == 1))
  if not is_complete { return none }
  proof has_no_rival(evidence, truth, steps)
  Mystery { evidence, truth, steps }
}

proof fn has_no_rival(evidence: Evidence, truth: Story, steps: [Step]) {
  require truth.fits(evidence) and every step in steps { step.is_safe(evidence) }
  claim every other: Story {
    if other.fits(evidence) {
      every step in steps {
        question = step.reason.question()
        if step.left.size == 1 { other.answer(question) == truth.answer(question) }
      }
    }
  }
}

fn follow(evidence: Evidence, reasons: [Reason]) -> List<Step> {
  claim is_chain(evidence, result)
  claim every step in result { step.is_safe(evidence) }
  claim every position, step in result { is_earned(evidence, result[..position], step.before) }
  claim every step in result { step.can_be_marked(evidence) }

  var known = Options.at_first(evidence), steps = List<Step>()
  for reason in reasons {
    invariant every story: Story {
      if story.fits(evidence) { known.admit(story) }
    }

    invariant is_chain(evidence, steps) and is_known_after(evidence, steps, known)
    invariant every step in steps { step.is_safe(evidence) }
    invariant every position, step in steps { is_earned(evidence, steps[..position], step.before) }
    invariant is_earned(evidence, steps, known)
    invariant every step in steps { step.can_be_marked(evidence) }
    invariant every asked, answers in known.left {
      every answer in answers { 0 <= answer < evidence.answer_count(asked) }
    }

    question = reason.question()
    if not evidence.asks(question) or not known.left.has(question) { continue }
    left = reason.leaves(evidence, known)
    prove every story: Story {
      if story.fits(evidence) { left.has(story.answer(question)) }
    } by {
      is_sound(reason, evidence, known, story)
    }

    steps.push(Step { reason, before: known, left })
    known.left[question] = left
  }

  steps
}

// The brief's two laws, stated without the helpers that the rules use.
pub proof fn obeys_the_river(mystery: Mystery) {
  spec cases = mystery.evidence.cases
  spec truth = mystery.truth
  claim every deposit in mystery.evidence.deposits {
    if deposit.content is :fragment(piece) {
      cases.get(deposit.case) is some(case)
        and truth.answer(:bridge(piece)) <= case.reach
        and truth.answer(:evening(piece)) <= truth.answer(:start(deposit.case)) + deposit.ring
    }
  }
}

// The two laws that close the other ends, stated in the same way.
pub proof fn obeys_the_silt_and_the_mill(mystery: Mystery) {
  spec evidence = mystery.evidence
  spec truth = mystery.truth
  claim every deposit in evidence.deposits {
    if deposit.content is :fragment(piece) and evidence.cases.get(deposit.case) is some(case) {
      night = truth.answer(:start(deposit.case)) + deposit.ring
      night - truth.answer(:evening(piece)) < 3
        and if truth.answer(:bridge(piece)) < evidence.river.mill <= case.reach {
          evidence.weather.is_spate and night - evidence.weather.storm is 1 | 2 | 8 | 9
        }
    }
  }
}

// One find was thrown, and its owner's letter is the only one that gets the day wrong.
pub proof fn has_one_thrower(mystery: Mystery) {
  spec evidence = mystery.evidence
  spec truth = mystery.truth
  spec liar = truth.answer(:liar)
  claim any thrown in evidence.finds {
    every piece in evidence.finds { (truth.answer(:owner(piece)) == liar) == (piece == thrown) }
  }

  claim every piece in evidence.finds {
    evidence.letters.get(truth.answer(:owner(piece))) is some(letter)
      and truth.bears_out(evidence.weather, letter.day, truth.answer(:evening(piece)))
        != (truth.answer(:owner(piece)) == liar)
  }

  prove evidence.answers(:liar).has(liar)
}
