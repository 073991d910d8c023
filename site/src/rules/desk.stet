// All that a player has done to one mystery. This is what's saved.
import json { Json }
import ./evidence { Question }

// What becomes of the piece that was thrown.
pub type Fate = posted | sunk

pub data Choice { question: Question, answer: Int }

pub data Desk {
  // A case is unrolled once its start has a pin, which says where it lies.
  pins: Map<Question, Int> = Map(),
  struck: List<Choice> = [],
  confirmed: List<Question> = [],
  misses: Size = 0,
  // The steps that have been shown as hints, by their positions.
  hinted: List<Int> = [],
  fate: Fate? = none,
}

pub Fate is Json
pub Choice is Json
pub Desk is Json

pub fn Desk.pin_on(self, question: Question) -> Int? { @pins.get(question) }

pub fn Desk.is_struck(self, question: Question, answer: Int) -> Bool {
  @struck.has(Choice { question, answer })
}

pub fn Desk.has_confirmed(self, questions: [Question]) -> Bool {
  questions.all(question => @confirmed.has(question))
}
