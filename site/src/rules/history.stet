// The moves that one tab can take back. Each move is about one question, so only that question's
// marks are put back, and what's been confirmed, counted or done in another tab can stay.
import ./desk { Desk, Marks }
import ./evidence { Question }
import ./game { Game }

pub type History {
  // The marks that each move replaced, oldest first.
  pub readonly replaced: List<Marks>,
  // The desk as this tab last saw it. Any difference is another tab's doing.
  pub readonly seen: Desk,
}
  // Undo is never offered for something that's been confirmed.
  claim every marks in @replaced { not @seen.confirmed.has(marks.question) }

pub fn History.new() -> History { History { replaced: [], seen: Desk {} } }

pub fn History.can_undo(self) -> Bool { not @replaced.is_empty() }

// Forgets the moves on each question that another tab has changed or confirmed.
pub fn History.catch_up(edit self, game: Game) {
  claim identical(@seen, game.desk)
  claim every marks: Marks {
    @replaced.has(marks)
      == ((old @replaced).has(marks) and is_left_alone(marks.question, old @seen, game))
  }

  claim if identical(game.desk, old @seen) { @replaced == old @replaced }

  changed = changed_since(@seen, game)
  @replaced.retain(marks => not changed.has(marks.question))
  @see(game.desk)
}

// Notes what this tab has just done, which is a move only if it changed a mark.
pub fn History.record(edit self, before: Game, after: Game) {
  claim identical(@seen, after.desk)

  // A move goes on top of those before it.
  claim every moved: Question {
    if identical(old @seen, before.desk) and is_move(before, after, moved) {
      @replaced == old @replaced + [before.desk.marks_on(moved)]
    }
  }

  @catch_up(before)
  @see(after.desk)
  question = changed_since(before.desk, after).first() else return
  if not after.desk.confirmed.has(question) { @replaced.push(before.desk.marks_on(question)) }
}

// Returns the question whose marks it has put back.
pub fn History.undo(edit self, edit game: Game) -> Question? {
  // It changes nothing but marks, so no confirmation, refusal, decision or tally.
  claim identical(game.mystery, old game.mystery)
  claim identical(game.desk, Desk {
    ..old game.desk,
    pins: game.desk.pins,
    crossed_out: game.desk.crossed_out,
  })

  // It never touches a question that's confirmed, or that another tab has changed.
  claim if result is some(question) {
    game.desk.keeps_other_marks(old game.desk, question)
      and is_left_alone(question, old @seen, old game)
  } else {
    identical(game, old game)
  }

  // It only gives up when no move is left on any other question.
  claim (result is none)
    == every marks in old @replaced { not is_left_alone(marks.question, old @seen, old game) }

  // Left to itself, it takes the latest move off the history, and only that one.
  claim if identical(old @seen, old game.desk) and result is not none {
    @replaced == (old @replaced)[..(old @replaced).size - 1]
  }

  claim identical(@seen, game.desk)

  @catch_up(game)
  marks = try @replaced.pop()
  game.put_back(marks)
  @see(game.desk)
  marks.question
}

// Straight after a move, Undo puts back every mark. It puts back the history too, so the next press
// takes back the move before.
pub proof fn undoes_a_move(earlier: History, before: Game, after: Game, moved: Question) {
  require identical(earlier.seen, before.desk) and is_move(before, after, moved)

  recorded = after_record(earlier, before, after)
  undone = after_undo(recorded, after)
  claim recorded.can_undo() and undone.question == moved
  claim every question: Question { undone.game.desk.keeps_marks(before.desk, question) }
  claim undone.history.replaced == earlier.replaced
}

// What changes no mark isn't a move.
pub proof fn records_only_moves(earlier: History, before: Game, after: Game) {
  require identical(earlier.seen, before.desk)
  require every question: Question { after.desk.keeps_marks(before.desk, question) }

  claim after_record(earlier, before, after).replaced
    == earlier.replaced.filter(marks => not after.desk.confirmed.has(marks.question))
}

// A claim can't make a call that edits, so these two do it on copies.
fn after_record(earlier: History, before: Game, after: Game) -> History {
  var history = earlier
  history.record(before, after)
  history
}

data Undone { history: History, game: Game, question: Question? }

fn after_undo(earlier: History, before: Game) -> Undone {
  var history = earlier, game = before
  question = history.undo(edit game)
  Undone { history, game, question }
}

// Whether the marks have changed on just this one open question, and nothing's been confirmed.
spec fn is_move(before: Game, after: Game, moved: Question) -> Bool {
  identical(after.mystery, before.mystery)
    and after.mystery.evidence.asks(moved)
    and not after.desk.confirmed.has(moved)
    and not after.desk.keeps_marks(before.desk, moved)
    and after.desk.keeps_other_marks(before.desk, moved)
    and after.desk.confirmed == before.desk.confirmed
}

// Whether this question is still open, and has the marks that were seen on it.
spec fn is_left_alone(question: Question, seen: Desk, game: Game) -> Bool {
  not game.desk.confirmed.has(question)
    and if game.mystery.evidence.asks(question) { game.desk.keeps_marks(seen, question) }
}

fn History.see(edit self, desk: Desk) {
  @replaced.retain(marks => not desk.confirmed.has(marks.question))
  @seen = desk
}

fn changed_since(earlier: Desk, game: Game) -> List<Question> {
  claim every question: Question {
    result.has(question)
      == (game.mystery.evidence.asks(question) and not game.desk.keeps_marks(earlier, question))
  }

  game.mystery.evidence.questions()
    .filter(question => not game.desk.shows(earlier.marks_on(question)))
}
