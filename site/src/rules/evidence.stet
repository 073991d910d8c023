// All that a player is shown, and the questions that it raises.
import json { Json }
import ./memories { Band, Letter }
import ./pieces { Piece }
import ./river { River }
import ./weather { Weather }

// A larva stays in one reach, and adds one ring each night.
pub data Case { reach: Int, rings: Size }

// Lint comes from the wash, on every Monday.
pub type Content = band(Band) | lint | fragment(Piece)

// What a ring holds, if that's more than sand. Ring 0 is the oldest, at the tail of its case.
pub data Deposit { case: Int, ring: Size, content: Content }

pub data Evidence {
  evenings: Size,
  river: River,
  weather: Weather,
  bands: List<Band>,
  cases: List<Case>,
  deposits: List<Deposit>,
  finds: List<Piece>,
  letters: List<Letter>,
}

// Every answer is a number: that of an evening, a bridge or a letter. `start` asks for the night of
// a case's first ring, `night` for the first on which a band came down, and `liar` for the letter
// of whoever threw their piece in. Elsewhere that's the thrower, but these names are in the saves.
pub type Question =
  | start(case: Int)
  | night(Band)
  | owner(Piece)
  | bridge(Piece)
  | evening(Piece)
  | liar

pub Question is Json

// The three questions on a find's tag.
pub fn tag_questions(piece: Piece) -> List<Question> {
  [:owner(piece), :bridge(piece), :evening(piece)]
}

// The find whose tag has this question.
pub fn Question.find(self) -> Piece? {
  claim every piece: Piece { (result == piece) == tag_questions(piece).has(self) }

  if self is :owner(piece) | :bridge(piece) | :evening(piece) { piece } else { none }
}

pub fn Evidence.asks(self, question: Question) -> Bool {
  match question {
    :start(case) => 0 <= case < @cases.size
    :night(band) => @bands.has(band)
    :owner(piece) | :bridge(piece) | :evening(piece) => @finds.has(piece)
    :liar => true
  }
}

pub fn Evidence.questions(self) -> List<Question> {
  claim every question: Question { result.has(question) == @asks(question) }

  starts = numbers_below(@cases.size).map(case => Question.start(case))
  nights = @bands.map(band => Question.night(band))
  tags = @finds.flat_map(tag_questions)

  // Without these steps, the proof takes a long search.
  prove every case in 0..@cases.size { starts[case] == :start(case) }
  prove every band in @bands { nights.has(:night(band)) }
  prove every piece in @finds {
    every question in tag_questions(piece) { tags.has(question) }
  }

  starts + nights + tags + [Question.liar]
}

// A question's answers run from 0 up to this number, but don't include it.
pub fn Evidence.answer_count(self, question: Question) -> Int {
  match question {
    :start(case) => if @cases.get(case) is some(found) { @evenings - found.rings + 1 } else { 0 }
    :night(_) | :evening(_) => @evenings
    :owner(_) | :liar => @letters.size
    :bridge(_) => @river.bridges.size
  }
}

pub fn Evidence.answers(self, question: Question) -> List<Int> {
  numbers_below(@answer_count(question))
}

pub fn Evidence.offers(self, question: Question, answer: Int) -> Bool {
  @asks(question) and 0 <= answer < @answer_count(question)
}

// The questions that a player has to answer. The others are only a means to these.
pub fn Evidence.verdicts(self) -> List<Question> {
  claim result.has(:liar) and every piece in @finds {
    result.has(:owner(piece)) and result.has(:bridge(piece)) and result.has(:evening(piece))
  }

  claim every question in result { @asks(question) and question is not :start(_) | :night(_) }

  @finds.flat_map(tag_questions) + [Question.liar]
}

// Whether something that fell from this bridge could come to this case on this night.
pub fn Evidence.can_reach(self, bridge: Int, case: Int, night: Int) -> Bool {
  @cases.get(case) is some(found)
    and @river.carries(bridge, found.reach, @weather.overflows_on(night))
}

// This is none for a ring of plain sand.
pub fn Evidence.content_at(self, case: Int, ring: Int) -> Content? {
  @deposits.first_where(deposit => deposit.case == case and deposit.ring == ring)?.content
}

// The first ring of this case that holds this.
pub fn Evidence.ring_with(self, case: Int, content: Content) -> Int? {
  @deposits.first_where(deposit => deposit.case == case and deposit.content == content)?.ring
}

// The bands in this case, from its tail.
pub fn Evidence.bands_in(self, case: Int) -> List<Band> {
  @deposits.filter_map(deposit => if deposit.case == case and deposit.content is :band(band) {
    some(band)
  } else {
    none
  })
}

pub fn numbers_below(count: Int) -> List<Int> {
  claim every number: Int { result.has(number) == (0 <= number < count) }

  List.filled_by(max(count, 0), number => number)
}
