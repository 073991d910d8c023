// All that a player has done to one mystery. This is what's saved.
import json { Json }
import ./evidence { Question }

// What becomes of the piece that was thrown.
pub type Fate = posted | sunk

pub data Choice { question: Question, answer: Int }

// What a check found on one question. A check's replies are refused all together.
pub data Reply { question: Question, answer: Int? }

// The player's marks on one question: its pin, and the answers to it that are crossed out.
pub data Marks { question: Question, pin: Int?, crossed_out: List<Int> }

pub data Desk {
  // A case is unrolled once its start has a pin, which says where it lies.
  pins: Map<Question, Int> = Map(),
  crossed_out: List<Choice> = [],
  confirmed: List<Question> = [],
  refused: List<List<Reply>> = [],
  // An older save may have misses that aren't in `refused`.
  misses: Size = 0,
  // The steps that have been shown as hints, by their positions.
  hinted: List<Int> = [],
  // The rows that have had a hint about a slip.
  hinted_rows: List<Question> = [],
  fate: Fate? = none,
}

pub Fate is Json
pub Choice is Json
pub Reply is Json

// Saves have always called the crossings-out "struck", so that name has to stay.
pub Desk is Json { crossed_out as "struck" }

pub fn Desk.pin_on(self, question: Question) -> Int? { @pins.get(question) }

pub fn Desk.is_crossed_out(self, question: Question, answer: Int) -> Bool {
  @crossed_out.has(Choice { question, answer })
}

pub fn Desk.marks_on(self, question: Question) -> Marks {
  claim result.question == question and @shows(result)

  crossed_out =
    @crossed_out.filter(choice => choice.question == question).map(choice => choice.answer)
  Marks { question, pin: @pin_on(question), crossed_out }
}

// Whether its question has just these marks, in whatever order they were made.
pub fn Desk.shows(self, marks: Marks) -> Bool {
  claim result
    == (@pin_on(marks.question) == marks.pin and every answer: Int {
      @is_crossed_out(marks.question, answer) == marks.crossed_out.has(answer)
    })

  @pin_on(marks.question) == marks.pin
    and marks.crossed_out.all(answer => @is_crossed_out(marks.question, answer))
    and @crossed_out.all(
      choice => choice.question != marks.question or marks.crossed_out.has(choice.answer)
    )
}

pub fn Desk.has_confirmed(self, questions: [Question]) -> Bool {
  claim result == every question in questions { @confirmed.has(question) }

  questions.all(question => @confirmed.has(question))
}

pub fn Desk.hint_count(self) -> Int { @hinted.size + @hinted_rows.size }

pub fn Desk.replies_to(self, questions: [Question]) -> List<Reply> {
  questions.map(question => Reply { question, answer: @pin_on(question) })
}

// Whether the pins that are now on these questions have already been checked, and refused.
pub fn Desk.has_refused(self, questions: [Question]) -> Bool {
  @refused.has(@replies_to(questions))
}

// Whether this question has just the pin and the crossings-out that it had before.
pub spec fn Desk.keeps_marks(self, before: Desk, question: Question) -> Bool {
  @pin_on(question) == before.pin_on(question) and every answer: Int {
    @is_crossed_out(question, answer) == before.is_crossed_out(question, answer)
  }
}

// Whether every other question has just the pin and the crossings-out that it had before.
pub spec fn Desk.keeps_other_marks(self, before: Desk, question: Question) -> Bool {
  (every other: Question { other == question or @pin_on(other) == before.pin_on(other) })
    and every choice: Choice {
      choice.question == question or @crossed_out.has(choice) == before.crossed_out.has(choice)
    }
}

// Whether nothing has changed but this question's pin, and the crossing-out of this one answer.
pub spec fn Desk.differs_only_at(self, before: Desk, question: Question, answer: Int) -> Bool {
  @keeps_other_marks(before, question)
    and (every choice: Choice {
      choice.answer == answer or @crossed_out.has(choice) == before.crossed_out.has(choice)
    })
    and identical(self, Desk { ..before, pins: @pins, crossed_out: @crossed_out })
}
