// The moves that a player can make.
import ./desk { Choice, Desk, Fate, Marks, Reply }
import ./evidence { Question }
import ./mystery { Mystery }

pub type Game { pub readonly mystery: Frozen<Mystery>, pub readonly desk: Desk }
  // Nothing wrong is ever confirmed.
  claim every question in @desk.confirmed {
    @desk.pin_on(question) == @mystery.truth.answer(question)
  }
  // Nothing right is ever refused.
  claim every replies in @desk.refused {
    any reply in replies { reply.answer != @mystery.truth.answer(reply.question) }
  }
  // No case lies off the sheet, and no pin names a bridge or a letter that isn't there.
  claim every question, answer in @desk.pins { @mystery.evidence.offers(question, answer) }
  // The last decision waits until everything else is known.
  claim @desk.fate is none or @desk.has_confirmed(@mystery.evidence.verdicts())
  // This covers moves that are added later, too.
  claim every method { keeps_progress(old self, self) }

// Whether it's the same mystery, and each confirmation, refusal and decision still stands.
spec fn keeps_progress(before: Game, after: Game) -> Bool {
  identical(after.mystery, before.mystery)
    and (every question in before.desk.confirmed { after.desk.confirmed.has(question) })
    and (every replies in before.desk.refused { after.desk.refused.has(replies) })
    and (before.desk.fate is none or after.desk.fate == before.desk.fate)
}

// Starts afresh if the desk couldn't have come from playing this mystery.
pub fn Game.new(take mystery: Frozen<Mystery>, take desk: Desk) -> Game {
  claim identical(result.mystery, mystery)
  claim identical(result.desk, desk) or result.desk == Desk {}

  is_genuine = desk.confirmed.all(
    question => desk.pin_on(question) == mystery.truth.answer(question)
  )
    and desk.refused.all(
      replies => replies.any(reply => reply.answer != mystery.truth.answer(reply.question))
    )
    and desk.pins.all((question, answer) => mystery.evidence.offers(question, answer))
    and (desk.fate is none or desk.has_confirmed(mystery.evidence.verdicts()))
  Game { mystery, desk: if is_genuine { desk } else { Desk {} } }
}

// The page makes its Game anew from the saved desk after every move. That never loses any work.
pub proof fn resumes_any_game(game: Game) { claim identical(Game(game.mystery, game.desk), game) }

pub fn Game.is_right(self, question: Question) -> Bool {
  @desk.pin_on(question) == @mystery.truth.answer(question)
}

fn Game.can_mark(self, question: Question, answer: Int) -> Bool {
  // A player can always give the right answer, and can't touch one that's been confirmed.
  claim if @desk.confirmed.has(question) {
    not result
  } else if @mystery.evidence.asks(question) and answer == @mystery.truth.answer(question) {
    result
  }

  // They can give a wrong answer too, or being refused would give the right one away.
  spec is_open = @mystery.evidence.asks(question) and not @desk.confirmed.has(question)
  claim if is_open and 0 <= answer < @mystery.evidence.answer_count(question) { result }

  @mystery.evidence.offers(question, answer) and not @desk.confirmed.has(question)
}

pub fn Game.pin(edit self, question: Question, answer: Int) {
  claim @desk.differs_only_at(old @desk, question, answer)
  claim if old @can_mark(question, answer) {
    @desk.pin_on(question) == answer and not @desk.is_crossed_out(question, answer)
  } else {
    identical(self, old self)
  }

  if not @can_mark(question, answer) { return }
  @desk.pins[question] = answer
  @desk.crossed_out.retain(other => other != Choice { question, answer })
}

pub fn Game.toggle_pin(edit self, question: Question, answer: Int) {
  claim @desk.differs_only_at(old @desk, question, answer)
  claim if not old @can_mark(question, answer) {
    identical(self, old self)
  } else if (old @desk).pin_on(question) == answer {
    @desk.pin_on(question) is none and @desk.crossed_out == old @desk.crossed_out
  } else {
    @desk.pin_on(question) == answer and not @desk.is_crossed_out(question, answer)
  }

  if @desk.pin_on(question) != answer { return @pin(question, answer) }
  if @can_mark(question, answer) { _ = @desk.pins.swap_remove(question) }
}

pub fn Game.toggle_crossed_out(edit self, question: Question, answer: Int) {
  spec was_crossed_out = (old @desk).is_crossed_out(question, answer)
  spec pinned = (old @desk).pin_on(question)
  claim @desk.differs_only_at(old @desk, question, answer)
  claim if old @can_mark(question, answer) {
    @desk.is_crossed_out(question, answer) != was_crossed_out
      and @desk.pin_on(question)
        == if pinned == answer and not was_crossed_out { none } else { pinned }
  } else {
    identical(self, old self)
  }

  claim if @desk.is_crossed_out(question, answer) and not was_crossed_out {
    only_crosses_out(old self, self, Choice { question, answer })
  }

  if not @can_mark(question, answer) { return }
  choice = Choice { question, answer }
  if @desk.crossed_out.has(choice) { return @desk.crossed_out.retain(other => other != choice) }
  @desk.crossed_out.push(choice)
  if @desk.pin_on(question) == answer { _ = @desk.pins.swap_remove(question) }
}

// Whether all that's happened is that this answer has been crossed out, and has lost any pin.
pub spec fn only_crosses_out(before: Game, after: Game, crossed: Choice) -> Bool {
  (was, now) = (before.desk, after.desk)
  pinned = was.pin_on(crossed.question)
  identical(after.mystery, before.mystery)
    and now.differs_only_at(was, crossed.question, crossed.answer)
    and now.crossed_out.has(crossed)
    and not was.crossed_out.has(crossed)
    and now.pin_on(crossed.question) == if pinned == crossed.answer { none } else { pinned }
}

// Takes back each crossing-out on this question, apart from those of the `spared` answers.
pub fn Game.rub_out(edit self, question: Question, spared: [Int]) {
  claim identical(@desk, Desk { ..old @desk, crossed_out: @desk.crossed_out })
  claim every choice: Choice {
    is_spared = choice.question != question or spared.has(choice.answer)
    @desk.crossed_out.has(choice) == ((old @desk).crossed_out.has(choice) and is_spared)
  }

  @desk.crossed_out.retain(choice => choice.question != question or spared.has(choice.answer))
}

// Gives a question the marks that it once had, unless it's been confirmed since.
pub fn Game.put_back(edit self, marks: Marks) {
  spec is_open = not (old @desk).confirmed.has(marks.question)
  spec is_offered = if marks.pin is some(answer) {
    (old @mystery).evidence.offers(marks.question, answer)
  }

  claim if is_open and is_offered { @desk.shows(marks) } else { identical(self, old self) }
  claim @desk.keeps_other_marks(old @desk, marks.question)
  claim identical(@desk, Desk { ..old @desk, pins: @desk.pins, crossed_out: @desk.crossed_out })

  question = marks.question
  if @desk.confirmed.has(question) { return }
  match marks.pin {
    some(answer) if not @can_mark(question, answer) => return
    some(answer) => @desk.pins[question] = answer
    none => _ = @desk.pins.swap_remove(question)
  }

  @rub_out(question, [])
  @desk.crossed_out.append(marks.crossed_out.map(answer => Choice { question, answer }))
}

// Confirms all of these answers or none of them, so a miss doesn't say which was wrong.
pub fn Game.check(edit self, questions: [Question]) -> Bool {
  claim result == every question in questions {
    (old @desk).pin_on(question) == @mystery.truth.answer(question)
  }

  claim if result { @desk.has_confirmed(questions) } else { @desk.confirmed == old @desk.confirmed }
  claim every question in @desk.confirmed {
    questions.has(question) or (old @desk).confirmed.has(question)
  }

  // A miss is remembered, and only counts the first time.
  spec is_new_miss = not result and not (old @desk).has_refused(questions)
  claim result or @desk.has_refused(questions)
  claim @desk.misses == old @desk.misses + if is_new_miss { 1 } else { 0 }
  claim identical(@desk, Desk {
    ..old @desk,
    confirmed: @desk.confirmed,
    refused: @desk.refused,
    misses: @desk.misses,
  })

  if not questions.all(question => @is_right(question)) {
    @refuse(@desk.replies_to(questions))
    return false
  }

  if not @desk.has_confirmed(questions) { @desk.confirmed.extend(questions) }
  true
}

// The page won't check pins that have been refused, so that must never be said of the right ones.
pub proof fn never_bars_right_pins(game: Game, questions: [Question]) {
  claim if game.desk.has_refused(questions) {
    any question in questions {
      game.desk.pin_on(question) != game.mystery.truth.answer(question)
    }
  }
}

fn Game.refuse(edit self, take replies: List<Reply>) {
  proved require any reply in replies { reply.answer != @mystery.truth.answer(reply.question) }

  if @desk.refused.has(replies) { return }
  @desk.refused.push(replies)
  @desk.misses += 1
}

// Checks who the liar is, and leaves no doubt on someone who's been cleared.
pub fn Game.accuse(edit self, owner: Int) {
  claim @desk.keeps_other_marks(old @desk, :liar)

  // It confirms the thrower just when it names them, and confirms nothing else.
  spec is_thrower = owner == old @mystery.truth.answer(:liar)
  claim every question: Question {
    @desk.confirmed.has(question)
      == ((old @desk).confirmed.has(question) or (question == :liar and is_thrower))
  }

  // A doubt is lifted only from the one who's been cleared.
  spec doubted = (old @desk).pin_on(:liar)
  claim is_thrower or @desk.pin_on(:liar) == if doubted == owner { none } else { doubted }

  // The tally gains a miss just for a wrong name that hasn't been tried.
  spec replies = [Reply { question: :liar, answer: owner }]
  spec is_miss = old @can_mark(:liar, owner) and not is_thrower
  spec is_new_miss = is_miss and not (old @desk).refused.has(replies)
  claim if is_miss { @desk.refused.has(replies) }
  claim @desk.misses == old @desk.misses + if is_new_miss { 1 } else { 0 }
  claim @desk.hinted == old @desk.hinted and @desk.hinted_rows == old @desk.hinted_rows
  claim @desk.fate == old @desk.fate

  if not @can_mark(:liar, owner) { return }
  if owner == @mystery.truth.answer(:liar) {
    @pin(:liar, owner)
    @desk.confirmed.push(:liar)
  } else {
    @refuse([Reply { question: :liar, answer: owner }])
    if @desk.pin_on(:liar) == owner { @toggle_pin(:liar, owner) }
  }
}

pub fn Game.note_hint(edit self, position: Int) {
  claim identical(@desk, Desk { ..old @desk, hinted: @desk.hinted })
  claim @desk.hinted.has(position)
  claim @desk.hint_count()
    == (old @desk).hint_count() + if (old @desk).hinted.has(position) { 0 } else { 1 }

  if not @desk.hinted.has(position) { @desk.hinted.push(position) }
}

pub fn Game.note_slip(edit self, row: Question) {
  claim identical(@desk, Desk { ..old @desk, hinted_rows: @desk.hinted_rows })
  claim every other: Question {
    @desk.hinted_rows.has(other) == (other == row or (old @desk).hinted_rows.has(other))
  }

  claim @desk.hint_count()
    == (old @desk).hint_count() + if (old @desk).hinted_rows.has(row) { 0 } else { 1 }

  if not @desk.hinted_rows.has(row) { @desk.hinted_rows.push(row) }
}

pub fn Game.decide(edit self, fate: Fate) {
  claim if old @desk.fate is not none { @desk.fate == old @desk.fate }
  claim if old @desk.fate is none and @desk.has_confirmed(@mystery.evidence.verdicts()) {
    @desk.fate == fate
  }

  claim identical(@desk, Desk { ..old @desk, fate: @desk.fate })

  if @desk.fate is none and @desk.has_confirmed(@mystery.evidence.verdicts()) { @desk.fate = fate }
}
