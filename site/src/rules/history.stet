// The moves that one tab can take back. Each move is about one question, so only that question's
// marks are put back, and what's been confirmed, counted or done in another tab can stay.
import ./desk { Desk, Marks }
import ./evidence { Question }
import ./game { Game }

pub type History {
  // The marks that each move replaced, oldest first.
  pub readonly replaced: List<Marks>,
  // The desk as this tab last saw it. Any difference is another tab's doing.
  pub readonly seen: Desk,
}

pub fn History.new() -> History { History { replaced: [], seen: Desk {} } }

pub fn History.can_undo(self) -> Bool { not @replaced.is_empty() }

// Forgets the moves on each question that another tab has changed or confirmed.
pub fn History.catch_up(edit self, game: Game) {
  changed = changed_since(@seen, game)
  @replaced.retain(marks => not changed.has(marks.question))
  @see(game.desk)
}

// Notes what this tab has just done, which is a move only if it changed a mark.
pub fn History.record(edit self, before: Game, after: Game) {
  @catch_up(before)
  if changed_since(before.desk, after).first() is some(question) {
    @replaced.push(before.desk.marks_on(question))
  }

  @see(after.desk)
}

// Returns the question whose marks it has put back.
pub fn History.undo(edit self, edit game: Game) -> Question? {
  @catch_up(game)
  marks = try @replaced.pop()
  game.put_back(marks)
  @see(game.desk)
  marks.question
}

fn History.see(edit self, desk: Desk) {
  @replaced.retain(marks => not desk.confirmed.has(marks.question))
  @seen = desk
}

fn changed_since(earlier: Desk, game: Game) -> List<Question> {
  game.mystery.evidence.questions()
    .filter(question => not game.desk.shows(earlier.marks_on(question)))
}
