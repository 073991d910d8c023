// The moves that a player can make.
import ./desk { Choice, Desk, Fate }
import ./evidence { Question }
import ./mystery { Mystery }

pub type Game { pub readonly mystery: Frozen<Mystery>, pub readonly desk: Desk }
  // Nothing wrong is ever confirmed.
  claim every question in @desk.confirmed {
    @desk.pin_on(question) == @mystery.truth.answer(question)
  }
  // No case lies off the sheet, and no pin names a bridge or a letter that isn't there.
  claim every question, answer in @desk.pins { @mystery.evidence.offers(question, answer) }
  // The last decision waits until everything else is known.
  claim @desk.fate is none or @desk.has_confirmed(@mystery.evidence.verdicts())

// Starts afresh if the desk couldn't have come from playing this mystery.
pub fn Game.new(take mystery: Frozen<Mystery>, take desk: Desk) -> Game {
  is_genuine = desk.confirmed.all(
    question => desk.pin_on(question) == mystery.truth.answer(question)
  )
    and desk.pins.all((question, answer) => mystery.evidence.offers(question, answer))
    and (desk.fate is none or desk.has_confirmed(mystery.evidence.verdicts()))
  Game { mystery, desk: if is_genuine { desk } else { Desk {} } }
}

pub fn Game.is_right(self, question: Question) -> Bool {
  @desk.pin_on(question) == @mystery.truth.answer(question)
}

fn Game.can_mark(self, question: Question, answer: Int) -> Bool {
  @mystery.evidence.offers(question, answer) and not @desk.confirmed.has(question)
}

pub fn Game.pin(edit self, question: Question, answer: Int) {
  if not @can_mark(question, answer) { return }
  @desk.pins[question] = answer
  @desk.struck.retain(other => other != Choice { question, answer })
}

pub fn Game.toggle_pin(edit self, question: Question, answer: Int) {
  if @desk.pin_on(question) != answer { return @pin(question, answer) }
  if @can_mark(question, answer) { _ = @desk.pins.swap_remove(question) }
}

pub fn Game.toggle_strike(edit self, question: Question, answer: Int) {
  if not @can_mark(question, answer) { return }
  choice = Choice { question, answer }
  if @desk.struck.has(choice) { return @desk.struck.retain(other => other != choice) }
  @desk.struck.push(choice)
  if @desk.pin_on(question) == answer { _ = @desk.pins.swap_remove(question) }
}

// Confirms all of these answers or none of them, so a miss doesn't say which was wrong.
pub fn Game.check(edit self, questions: [Question]) -> Bool {
  claim result == every question in questions {
    (old @desk).pin_on(question) == @mystery.truth.answer(question)
  }

  claim if result { @desk.has_confirmed(questions) } else { @desk.confirmed == old @desk.confirmed }

  if not questions.all(question => @is_right(question)) {
    @desk.misses += 1
    return false
  }

  if not @desk.has_confirmed(questions) { @desk.confirmed.extend(questions) }
  true
}

// Checks who the liar is, and leaves no doubt on someone who's been cleared.
pub fn Game.accuse(edit self, owner: Int) {
  @pin(:liar, owner)
  if not @check([:liar]) { @toggle_pin(:liar, owner) }
}

pub fn Game.note_hint(edit self, position: Int) {
  if not @desk.hinted.has(position) { @desk.hinted.push(position) }
}

pub fn Game.decide(edit self, fate: Fate) {
  claim if old @desk.fate is not none { @desk.fate == old @desk.fate }

  if @desk.fate is none and @desk.has_confirmed(@mystery.evidence.verdicts()) { @desk.fate = fate }
}
