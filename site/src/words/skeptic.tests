// A second opinion on every hint, from a reader who sees only the evidence and the hints' words.
// Each statement has to be true, and each conclusion has to follow from what was stated and what
// earlier hints concluded. It shares no code with rules/inference.stet.
import ../making/generator { mystery_at }
import ../making/plain_reader { is_day, is_look, is_place }
import ../making/waters { Site, Water, last_number }
import ../rules/evidence { Content, Evidence, Question, numbers_below }
import ../rules/memories { Band }
import ../rules/pieces { Piece }
import ./advice { explanation }
import ./names { answer_name, case_name }
import ./phrases { day_phrase, look_phrase, place_phrase }

test "every hint at every site gives true reasons, which lead to its conclusion" {
  set_time_limit(10m)
  water = each(Water.all)
  for number in 1..=last_number {
    mystery = mystery_at(Site { water, number })
    var skeptic = Skeptic { evidence: mystery.evidence }
    for step in mystery.steps {
      hint = explanation(mystery.evidence, step)
      expect (number, skeptic.objection(hint)) == (number, none)
    }

    for question, answer in mystery.truth.answers { expect skeptic.open(question) == [answer] }
  }
}

test "the skeptic objects to a false or missing reason for a true conclusion" {
  (right, wrong) = each(
    ("ring 5 of case A", "ring 4 of case A"),
    ("Case H is dated", "Case E is dated"),
    ("Case G has some", "Case F has some"),
    ("last on Thursday 25 July", "last on Wednesday 24 July"),
    (", and none gets past the mill pond", ""),
    ("are yellow beads", "are red beads"),
    ("Mme. Orlova lost something red", "Mme. Orlova lost something white"),
    ("But Widow Ashby was on a timber bridge", "But Tom Reddle was on an iron bridge"),
    ("Nan Tuckett owns the crystals", "Nan Tuckett owns the topazes"),
    ("(which was on Tuesday 23 July)", "(which was on Monday 22 July)"),
    ("Only Miss Larkin", "Only Mme. Orlova"),
    ("own the silver links or the copper wheels", "own the silver links"),
  )
  mystery = mystery_at(Site { water: :river })
  var skeptic = Skeptic { evidence: mystery.evidence }
  hints = mystery.steps.map(step => explanation(mystery.evidence, step))
  changed = hints.find_where(hint => hint.contains(right)) else panic("no hint says that")
  for hint in hints[..changed] { expect skeptic.objection(hint) is none }
  expect skeptic.objection(hints[changed].replace(right, wrong)) is not none
}

// `notes` has what the hints so far have concluded.
type Skeptic { evidence: Evidence, notes: Map<Question, List<Int>> = Map() }
type Doubt { why: Text }

fn insist(holds: Bool, why: Str) {
  if not holds { fail Doubt { why } }
}

fn Skeptic.objection(edit self, hint: Str) -> Text? {
  @read(hint) catch doubt { return "{doubt.why}: {hint}" }
  none
}

fn Skeptic.read(edit self, hint: Str) {
  [grounds, conclusion] = blanks(hint, "_ So _.") else fail Doubt { why: "no conclusion" }
  (question, answers) = @subject(grounds, conclusion)
  allowed = match question {
    :night(band) => @nights_allowed(grounds, band)
    :start(case) => @starts_allowed(grounds, case)
    :evening(piece) => @evenings_allowed(grounds, piece)
    :bridge(piece) => @bridges_allowed(grounds, piece)
    :owner(piece) => @owners_allowed(grounds, piece)
    :liar => [@liar_shown(grounds)]
  }

  left = @open(question).filter(answer => allowed.has(answer))
  insist(@all_named(question, answers) == left, "it doesn't follow")
  @notes[question] = left
}

// The question that a hint is about, and its words for the answers that are left.
fn Skeptic.subject(self, grounds: Str, conclusion: Str) -> (Question, Text) {
  if blanks(conclusion, "_ has the day wrong, and every other letter can be trusted") is [name] {
    return (:liar, name)
  }

  for band in @evidence.bands {
    if blanks(conclusion, "{band.event} was on _") is [date] { return (:night(band), date) }
  }

  for case in 0..@evidence.cases.size {
    if not grounds.contains("ase {case_name(case)}") { continue }
    if blanks(conclusion, "that case begins on _") is [date] { return (:start(case), date) }
  }

  for piece in @evidence.finds {
    if blanks(conclusion, "the {piece.fragments} belong to _") is [names] {
      return (:owner(piece), names)
    }

    if not grounds.contains(piece.fragments) { continue }
    if blanks(conclusion, "they fell from _") is [names] { return (:bridge(piece), names) }
    if blanks(conclusion, "they fell on _") is [dates] { return (:evening(piece), dates) }
  }

  fail Doubt { why: "an unknown conclusion" }
}

fn Skeptic.nights_allowed(self, grounds: Str, band: Band) -> List<Int> {
  if band == :grit and grounds == "The storm is marked on the calendar." {
    return [@evidence.weather.storm]
  }

  [name] = blanks(grounds, "Case _ is dated, and has a band of {band.stuff}.") else unknown()
  case = @case_named(name)
  start = @settled(:start(case))
  @rings(case, :band(band)).map(ring => start + ring)
}

fn Skeptic.starts_allowed(self, grounds: Str, case: Int) -> List<Int> {
  name = case_name(case)
  by_band = "_ came down only on _, and it's in ring _ of case {name}."
  if blanks(grounds, by_band) is [stuff, date, number] {
    band = Band.all.first_where(band => band.stuff == stuff.lower_ascii()) else unknown()
    ring = (number.to_int() else unknown()) - 1
    insist(@rings(case, :band(band)).has(ring), "the wrong ring")
    return @recalled(:night(band), date).map(night => night - ring)
  }

  by_lint = "The _ fell on _. Case {name} has some, and also lint, which comes on Mondays. "
    + "Only one Monday lets the larva use them while they lay loose."
  [fragments, dates] = blanks(grounds, by_lint) else unknown()
  piece = piece_named(fragments)
  (falls, used) = (@recalled(:evening(piece), dates), @rings(case, :fragment(piece)))
  lint = @rings(case, :lint).first() else fail Doubt { why: "no lint" }
  mondays = numbers_below(@evidence.evenings).filter(
    night => night % 7 == 0
      and falls.any(fell => used.all(ring => night - lint + ring - fell is 0 | 1 | 2))
  )
  insist(mondays.size == 1, "not just one Monday")
  [mondays[0] - lint]
}

fn Skeptic.evenings_allowed(self, grounds: Str, piece: Piece) -> List<Int> {
  by_cases = "The dated cases use the {piece.fragments} _. "
    + "A fragment is used on the night that it falls, or one of the next two."
  if blanks(grounds, by_cases) is [when] {
    var used = List<Int>()
    for case in 0..@evidence.cases.size {
      [start] = @open(:start(case)) else continue
      used.extend(@rings(case, :fragment(piece)).map(ring => start + ring))
    }

    dates = blanks(when, "only on _") + blanks(when, "first on _ and last on _")
    nights = dates.map(date => @named(:evening(piece), date))
    insist(nights.first() == used.min() and nights.last() == used.max(), "the wrong nights")
    return @open(:evening(piece)).filter(fell => nights.all(night => night - fell is 0 | 1 | 2))
  }

  by_letter =
    "Only _ has the day wrong. The {piece.fragments} fell on _. " + "Their owner, _, says it was _."
  [liar, dates, name, day] = blanks(grounds, by_letter) else unknown()
  owner = @certain(:owner(piece), name)
  insist(owner != @certain(:liar, liar), "it trusts the liar")
  @recalled(:evening(piece), dates).filter(evening => @says(owner, day, evening))
}

fn Skeptic.bridges_allowed(self, grounds: Str, piece: Piece) -> List<Int> {
  by_case = "Case _ has the {piece.fragments}, and is from just below _. "
    + "Fragments only travel downstream_."
  if blanks(grounds, by_case) is [name, bridge_name, more] {
    (case, reach) = (@case_named(name), @named(:bridge(piece), bridge_name))
    insist(not @rings(case, :fragment(piece)).is_empty(), "the wrong case")
    insist(@evidence.cases[case].reach == reach, "the wrong reach")
    is_stopped = more == ", and none gets past the mill pond"
    if not is_stopped and not more.is_empty() { unknown() }
    return numbers_below(reach + 1)
      .filter(bridge => not (is_stopped and bridge < @evidence.river.mill <= reach))
  }

  by_letter = "The {piece.fragments} fell from _. Their owner, _, was on _."
  [bridges, name, place] = blanks(grounds, by_letter) else unknown()
  owner = @certain(:owner(piece), name)
  @recalled(:bridge(piece), bridges).filter(bridge => @was_on(owner, place, bridge))
}

fn Skeptic.owners_allowed(self, grounds: Str, piece: Piece) -> List<Int> {
  these = "The {piece.fragments}"
  if blanks(grounds, "{these} are {piece.color.name} {piece.form.name}. But _.") is [excuses] {
    return @unexcused(excuses, "_ lost _", (owner, look) => {
      look == look_phrase(@evidence.letters[owner].look) and not is_look(look, piece)
    })
  }

  if blanks(grounds, "{these} fell from _. But _.") is [bridges, excuses] {
    return @unexcused(excuses, "_ was on _", (owner, place) => {
      not @recalled(:bridge(piece), bridges).any(bridge => @was_on(owner, place, bridge))
    })
  }

  by_days = "Only _ has the day wrong. {these} fell on _. But _."
  if blanks(grounds, by_days) is [liar, dates, excuses] {
    return @unexcused(excuses, "_ says it was _", (owner, day) => {
      owner != @certain(:liar, liar)
        and not @recalled(:evening(piece), dates).any(evening => @says(owner, day, evening))
    })
  }

  if blanks(grounds, "Nobody lost two things. _.") is [excuses] {
    return @unexcused(excuses, "_ owns the _", (owner, fragments) => {
      fragments != piece.fragments and @settled(:owner(piece_named(fragments))) == owner
    })
  }

  [name] =
    blanks(grounds, "Everybody lost one thing, and no other find can belong to _.") else unknown()
  owner = @named(:liar, name)
  insist(@could_own(owner) == [piece], "they could own another")
  [owner]
}

fn Skeptic.liar_shown(self, grounds: Str) -> Int {
  [name, day, finds, falls] =
    blanks(grounds, "_ says it was _, and can only own _. _.") else unknown()
  owner = @named(:liar, name)
  pieces = @could_own(owner)
  insist(items(finds, "or") == pieces.map(piece => "the {piece.fragments}"), "the wrong finds")
  dates = blanks(falls, pieces.map(piece => "The {piece.fragments} fell on _").join(". "))
  insist(dates.size == pieces.size, "a find is left out")
  for index, piece in pieces {
    evenings = @recalled(:evening(piece), dates[index])
    insist(not evenings.any(evening => @says(owner, day, evening)), "their day could be right")
  }

  owner
}

// The writers that a list of excuses leaves. Each excuse has to be a good one.
fn Skeptic.unexcused(
  self,
  excuses: Str,
  form: Str,
  is_good: fn(Int, Str) -> Bool fails Doubt,
) -> List<Int> {
  var owners = @evidence.answers(:liar)
  for excuse in items(excuses, "and") {
    [name, detail] = blanks(excuse, form) else unknown()
    owner = @named(:liar, name)
    insist(is_good(owner, detail), "a poor excuse")
    owners.retain(other => other != owner)
  }

  owners
}

// Whether a place that's quoted from this owner's letter could be this bridge.
fn Skeptic.was_on(self, owner: Int, place: Str, bridge: Int) -> Bool {
  insist(place == place_phrase(@evidence.letters[owner].place), "a misquoted place")
  is_place(@evidence, place, bridge)
}

// Whether a day that's quoted from this owner's letter could be this evening.
fn Skeptic.says(self, owner: Int, quoted: Str, evening: Int) -> Bool {
  day = day_phrase(@evidence.weather, @evidence.letters[owner].day)
  var nights = Map<Band, Int>()
  if @evidence.bands.first_where(band => day.ends_with(band.event)) is some(band) {
    [date] = blanks(quoted, "{day} (which was on _)") else fail Doubt { why: "a misquoted day" }
    nights[band] = @certain(:night(band), date)
  } else {
    insist(quoted == day, "a misquoted day")
  }

  is_day(nights, day, evening)
}

fn Skeptic.open(self, question: Question) -> List<Int> {
  @notes.get(question) else @evidence.answers(question)
}

fn Skeptic.settled(self, question: Question) -> Int {
  [answer] = @open(question) else fail Doubt { why: "that isn't known yet" }
  answer
}

fn Skeptic.could_own(self, owner: Int) -> List<Piece> {
  @evidence.finds.filter(piece => @open(:owner(piece)).has(owner))
}

// Reads a list of answers that a hint takes as given. They have to be just those that are open.
fn Skeptic.recalled(self, question: Question, names: Str) -> List<Int> {
  insist(@all_named(question, names) == @open(question), "that isn't what's known")
  @open(question)
}

fn Skeptic.certain(self, question: Question, name: Str) -> Int {
  [answer] = @recalled(question, name) else fail Doubt { why: "that isn't known yet" }
  answer
}

fn Skeptic.rings(self, case: Int, content: Content) -> List<Int> {
  @evidence.marks
    .filter(mark => mark.case == case and mark.content == content)
    .map(mark => Int(mark.ring))
}

fn Skeptic.all_named(self, question: Question, names: Str) -> List<Int> {
  items(names, "or").map(name => @named(question, name))
}

fn Skeptic.named(self, question: Question, name: Str) -> Int {
  @evidence.answers(question).find_where(answer => answer_name(@evidence, question, answer) == name)
    else unknown()
}

fn Skeptic.case_named(self, name: Str) -> Int {
  numbers_below(@evidence.cases.size).find_where(case => case_name(case) == name) else unknown()
}

fn piece_named(fragments: Str) -> Piece {
  Piece.all.first_where(piece => piece.fragments == fragments) else unknown()
}

fn unknown() -> never { fail Doubt { why: "words that the skeptic doesn't know" } }

fn items(list: Str, joiner: Str) -> List<Text> {
  list.replace(" {joiner} ", ", ").split_text(", ").list().map(item => "{item}")
}

// The words that fill each `_` of a form. It's empty if the text doesn't have that form.
fn blanks(text: Str, form: Str) -> List<Text> {
  fixed = form.split('_').list()
  var rest = text.strip_prefix(fixed[0])?.strip_suffix(fixed[fixed.size - 1]) else return []
  var filled = List<Text>()
  for between in fixed[1..fixed.size - 1] {
    (before, some(after)) = rest.cut_text(between) else return []
    filled.push(before)
    rest = after
  }

  filled.push(rest)
  filled
}

expect blanks("Dr. Quill lost it.", "_ lost _.") == ["Dr. Quill", "it"]
expect blanks("Dr. Quill found it.", "_ lost _.").is_empty()
