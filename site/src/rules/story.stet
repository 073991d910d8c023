// What it means for an account of the summer to fit the evidence. These are the puzzle's rules.
import ./calendar { weekday_of }
import ./evidence { Deposit, Evidence, Question }
import ./memories { Day }
import ./pieces { Piece }
import ./river { lies_loose }
import ./weather { Weather }

pub data Story { answers: Map<Question, Size> = Map() }

// A story that leaves a question out gives this answer, which never fits.
const unanswered = -1

pub fn Story.answer(self, question: Question) -> Int { @answers.get(question) else unanswered }

pub fn Story.fits(self, evidence: Evidence) -> Bool {
  evidence.questions().all(question => 0 <= @answer(question) < evidence.answer_count(question))
    and @answer(:night(:grit)) == evidence.weather.storm
    and evidence.deposits.all(deposit => @explains(evidence, deposit))
    and evidence.finds.all(piece => @agrees_with_letter(evidence, piece))
    and @gives_one_find_each(evidence)
}

fn Story.explains(self, evidence: Evidence, deposit: Deposit) -> Bool {
  night = @answer(:start(deposit.case)) + deposit.ring
  match deposit.content {
    :band(band) => evidence.weather.brings(band, @answer(:night(band)), night)
    :lint => weekday_of(night) == :monday
    :fragment(piece) => evidence.can_reach(@answer(:bridge(piece)), deposit.case, night)
      and lies_loose(@answer(:evening(piece)), night)
  }
}

// Every letter is right about the thing and the place. Only the liar's is wrong about the day.
fn Story.agrees_with_letter(self, evidence: Evidence, piece: Piece) -> Bool {
  owner = @answer(:owner(piece))
  letter = evidence.letters.get(owner) else return false
  letter.look.describes(piece)
    and letter.place.describes(evidence.river, @answer(:bridge(piece)))
    and @bears_out(evidence.weather, letter.day, @answer(:evening(piece)))
      == (owner != @answer(:liar))
}

pub fn Story.bears_out(self, weather: Weather, day: Day, evening: Int) -> Bool {
  match day {
    :by_calendar(date) => date.describes(evening)
    :by_event(timing, band) => weather.bears_out(timing, band, @answer(:night(band)), evening)
  }
}

fn Story.gives_one_find_each(self, evidence: Evidence) -> Bool {
  finds = evidence.finds
  finds.all(a => finds.all(b => a == b or @answer(:owner(a)) != @answer(:owner(b))))
    and evidence.answers(:liar).all(owner => finds.any(piece => @answer(:owner(piece)) == owner))
}
