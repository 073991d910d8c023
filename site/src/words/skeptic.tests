// A second opinion on every hint, from a reader who sees only the evidence and the hints' words.
// Each statement has to be true, and each conclusion has to follow from what was stated and what
// earlier hints concluded. It shares no code with rules/inference.stet.
import ../making/generator { mystery_at }
import ../making/plain_reader { is_day, is_look, is_overflow, is_place, storm_nights }
import ../making/waters { Site, Water, last_number }
import ../rules/evidence { Content, Evidence, Question, numbers_below }
import ../rules/memories { Band }
import ../rules/mystery { Mystery }
import ../rules/pieces { Piece }
import ../rules/sample_spate { laid_on, spate_game }
import ./advice { explanation }
import ./names { answer_name, case_name, date_name }
import ./phrases { day_phrase, look_phrase, place_phrase }

test "every hint at every site gives true reasons, which lead to its conclusion" {
  set_time_limit(10m)
  water = each(Water.all)
  for number in 1..=last_number {
    expect_no_objection(mystery_at(Site { water, number }), number)
  }
}

test "and so does every hint in the sample spate" {
  expect_no_objection(spate_game(laid_on([])).mystery, 0)
}

fn expect_no_objection(mystery: Mystery, number: Int) {
  var skeptic = Skeptic { evidence: mystery.evidence }
  for step in mystery.steps {
    hint = explanation(mystery.evidence, step)
    expect (number, skeptic.objection(hint)) == (number, none)
  }

  for question, answer in mystery.truth.answers { expect skeptic.open(question) == [answer] }
}

test "the skeptic objects to a false or missing reason for a true conclusion" {
  (right, wrong) = each(
    ("ring 5 of case A", "ring 4 of case A"),
    ("Case H is dated", "Case E is dated"),
    ("Case G has some", "Case F has some"),
    ("last on Thursday 25 July", "last on Wednesday 24 July"),
    (", and none gets past the mill pond", ""),
    ("are yellow beads", "are red beads"),
    ("Mme. Orlova lost something red", "Mme. Orlova lost something white"),
    ("But Widow Ashby was on a timber bridge", "But Tom Reddle was on an iron bridge"),
    ("Nan Tuckett owns the crystals", "Nan Tuckett owns the topazes"),
    ("(which was on Tuesday 23 July)", "(which was on Monday 22 July)"),
    ("Only Miss Larkin", "Only Mme. Orlova"),
    ("own the silver links or the copper wheels", "own the silver links"),
  )
  expect_objection(mystery_at(Site { water: :river }), right, wrong)
}

test "and to a false reason about the storms or the pond" {
  (right, wrong) = each(
    ("after the grit in case A", "before the grit in case A"),
    ("the grit in case B", "the grit in case C"),
    ("case A the first storm", "case A the second storm"),
    ("garnets on Thursday 11 July", "garnets on Friday 12 July"),
    ("on Friday 19 July if", "on Thursday 18 July if"),
    ("leaves it the first", "leaves it the second"),
    ("these on Sunday 14 July", "these on Friday 12 July"),
    ("only on Thursday 11 July and Friday 12 July", "only on Thursday 11 July"),
    ("Wednesday 10 July and Wednesday 17 July", "Wednesday 10 July"),
  )
  expect_objection(spate_game(laid_on([])).mystery, right, wrong)
}

fn expect_objection(mystery: Mystery, right: Str, wrong: Str) {
  var skeptic = Skeptic { evidence: mystery.evidence }
  hints = mystery.steps.map(step => explanation(mystery.evidence, step))
  changed = hints.find_where(hint => hint.contains(right)) else panic("no hint says that")
  for hint in hints[..changed] { expect skeptic.objection(hint) is none }
  expect skeptic.objection(hints[changed].replace(right, wrong)) is not none
}

// `notes` has what the hints so far have concluded.
type Skeptic { evidence: Evidence, notes: Map<Question, List<Int>> = Map() }
type Doubt { why: Text }

fn insist(holds: Bool, why: Str) {
  if not holds { fail Doubt { why } }
}

fn Skeptic.objection(edit self, hint: Str) -> Text? {
  @read(hint) catch doubt { return "{doubt.why}: {hint}" }
  none
}

fn Skeptic.read(edit self, hint: Str) {
  [grounds, conclusion] = blanks(hint, "_ So _.") else fail Doubt { why: "no conclusion" }
  (question, answers) = @subject(grounds, conclusion)
  allowed = match question {
    :night(band) => @nights_allowed(grounds, band)
    :start(case) => @starts_allowed(grounds, case)
    :evening(piece) => @evenings_allowed(grounds, piece)
    :bridge(piece) => @bridges_allowed(grounds, piece)
    :owner(piece) => @owners_allowed(grounds, piece)
    :liar => [@liar_shown(grounds)]
  }

  left = @open(question).filter(answer => allowed.has(answer))
  insist(@all_named(question, answers) == left, "it doesn't follow")
  @notes[question] = left
}

// The question that a hint is about, and its words for the answers that are left.
fn Skeptic.subject(self, grounds: Str, conclusion: Str) -> (Question, Text) {
  if blanks(conclusion, "_ has the day wrong, and every other letter can be trusted") is [name] {
    return (:liar, name)
  }

  for band in @evidence.bands {
    event = if band == :grit and @evidence.weather.is_spate {
      "the first storm"
    } else {
      band.event
    }

    if blanks(conclusion, "{event} was on _") is [date] { return (:night(band), date) }
  }

  // "That case" is the last one to be named.
  if blanks(conclusion, "that case begins on _") is [date] {
    rest = grounds.split_text("ase ").list().last() else unknown()
    return (:start(@case_named(rest[..1])), date)
  }

  for piece in @evidence.finds {
    if blanks(conclusion, "the {piece.fragments} belong to _") is [names] {
      return (:owner(piece), names)
    }

    if not grounds.contains(piece.fragments) { continue }
    if blanks(conclusion, "they fell from _") is [names] { return (:bridge(piece), names) }
    if blanks(conclusion, "they fell on _") is [dates] { return (:evening(piece), dates) }
  }

  fail Doubt { why: "an unknown conclusion" }
}

fn Skeptic.nights_allowed(self, grounds: Str, band: Band) -> List<Int> {
  storms = if @evidence.weather.is_spate { "Both storms are" } else { "The storm is" }
  if band == :grit and grounds == "{storms} marked on the calendar." {
    return [@evidence.weather.storm]
  }

  [name] = blanks(grounds, "Case _ is dated, and has a band of {band.stuff}.") else unknown()
  case = @case_named(name)
  start = @settled(:start(case))
  @rings(case, :band(band)).map(ring => start + ring)
}

fn Skeptic.starts_allowed(self, grounds: Str, case: Int) -> List<Int> {
  name = case_name(case)
  by_band = "_ came down only on _, and it's in ring _ of case {name}._"
  if blanks(grounds, by_band) is [stuff, date, number, more] {
    band = @single_band(stuff)
    ring = (number.to_int() else unknown()) - 1
    insist(@rings(case, :band(band)).has(ring), "the wrong ring")
    start = @certain(:night(band), date) - ring
    if @evidence.weather.is_spate and @rings(case, :band(:grit)) is [grit] {
      [storm] = blanks(more, " That puts its grit on _.") else unknown()
      insist(@storm_named(storm) == start + grit, "the wrong storm")
    } else if not more.is_empty() {
      unknown()
    }

    return [start]
  }

  if @evidence.weather.is_spate {
    return [@storm_shown(grounds, case) - @ring(case, :band(:grit))]
  }

  by_lint = "The _ fell on _. Case {name} has some, and also lint, which comes on Mondays. "
    + "Only one Monday lets the larva use them while they lay loose."
  [fragments, dates] = blanks(grounds, by_lint) else unknown()
  piece = piece_named(fragments)
  (falls, used) = (@recalled(:evening(piece), dates), @rings(case, :fragment(piece)))
  lint = @rings(case, :lint).first() else fail Doubt { why: "no lint" }
  mondays = numbers_below(@evidence.evenings).filter(
    night => night % 7 == 0
      and falls.any(fell => used.all(ring => night - lint + ring - fell is 0 | 1 | 2))
  )
  insist(mondays.size == 1, "not just one Monday")
  [mondays[0] - lint]
}

// The night of the storm that a case in a spate has.
fn Skeptic.storm_shown(self, grounds: Str, case: Int) -> Int {
  (name, grit, storms) = (case_name(case), @ring(case, :band(:grit)), storm_nights(@evidence))
  by_pair = "_ came down only once. It's _ the grit in case {name}, but _ the grit in case _, "
    + "which puts it between the storms. That gives case {name} _, _, in ring {grit + 1}."
  if blanks(grounds, by_pair) is [stuff, here, there, other, storm, date] {
    band = @single_band(stuff)
    insist(@side_of_grit(case, band) == here, "the wrong side")
    insist(@side_of_grit(@case_named(other), band) == there and there != here, "not between")
    night = storms[if here == "after" { 0 } else { 1 }]
    insist(@storm_named(storm) == night and date == date_name(night), "the wrong storm")
    return night
  }

  by_fragment = "Case _ uses the _ on _. Case {name} uses them on _ if it has the first storm, or "
    + "on _ if it has the second storm. They lay loose for only three nights, which leaves it _."
  [other, fragments, date, if_first, if_second, storm] = blanks(grounds, by_fragment) else unknown()
  (dated, content) = (@case_named(other), Content.fragment(piece_named(fragments)))
  used = @settled(:start(dated)) + @ring(dated, content)
  after = @ring(case, content) - grit
  insist(date == date_name(used), "the wrong night")
  insist(storms.map(night => date_name(night + after)) == [if_first, if_second], "the wrong nights")
  near = storms.filter(night => (night + after - used).abs() < 3)
  insist(near == [@storm_named(storm)], "the wrong storm")
  near[0]
}

fn Skeptic.side_of_grit(self, case: Int, band: Band) -> Text {
  if @ring(case, :band(band)) < @ring(case, :band(:grit)) { "before" } else { "after" }
}

fn Skeptic.storm_named(self, name: Str) -> Int {
  storm_nights(@evidence)[["the first storm", "the second storm"].find(name) else unknown()]
}

// A band that a hint says came down just once.
fn Skeptic.single_band(self, stuff: Str) -> Band {
  band = Band.all.first_where(band => band.stuff == stuff.lower_ascii()) else unknown()
  insist(band != :grit or not @evidence.weather.is_spate, "it came down twice")
  band
}

fn Skeptic.evenings_allowed(self, grounds: Str, piece: Piece) -> List<Int> {
  by_cases = "The dated cases use the {piece.fragments} _. "
    + "A fragment is used on the night that it falls, or one of the next two."
  if blanks(grounds, by_cases) is [when] {
    var used = List<Int>()
    for case in 0..@evidence.cases.size {
      [start] = @open(:start(case)) else continue
      used.extend(@rings(case, :fragment(piece)).map(ring => start + ring))
    }

    dates = blanks(when, "only on _") + blanks(when, "first on _ and last on _")
    nights = dates.map(date => @named(:evening(piece), date))
    insist(nights.first() == used.min() and nights.last() == used.max(), "the wrong nights")
    return @open(:evening(piece)).filter(fell => nights.all(night => night - fell is 0 | 1 | 2))
  }

  by_letter =
    "Only _ has the day wrong. The {piece.fragments} fell on _. " + "Their owner, _, says it was _."
  [liar, dates, name, day] = blanks(grounds, by_letter) else unknown()
  owner = @certain(:owner(piece), name)
  insist(owner != @certain(:liar, liar), "it trusts the liar")
  @recalled(:evening(piece), dates).filter(evening => @says(owner, day, evening))
}

fn Skeptic.bridges_allowed(self, grounds: Str, piece: Piece) -> List<Int> {
  by_case = "Case _ has the {piece.fragments}, and is from just below _. "
    + "Fragments only travel downstream_."
  if blanks(grounds, by_case) is [name, bridge_name, more] {
    (case, reach) = (@case_named(name), @named(:bridge(piece), bridge_name))
    insist(not @rings(case, :fragment(piece)).is_empty(), "the wrong case")
    insist(@evidence.cases[case].reach == reach, "the wrong reach")
    is_stopped = @is_stopped_by_pond(more, piece)
    return numbers_below(reach + 1)
      .filter(bridge => not (is_stopped and bridge < @evidence.river.mill <= reach))
  }

  by_letter = "The {piece.fragments} fell from _. Their owner, _, was on _."
  [bridges, name, place] = blanks(grounds, by_letter) else unknown()
  owner = @certain(:owner(piece), name)
  @recalled(:bridge(piece), bridges).filter(bridge => @was_on(owner, place, bridge))
}

fn Skeptic.is_stopped_by_pond(self, words: Str, piece: Piece) -> Bool {
  if not @evidence.weather.is_spate {
    if words != "" and words != ", and none gets past the mill pond" { unknown() }
    return words != ""
  }

  var below = List<(Int, Int)>()
  for case, found in @evidence.cases {
    if found.reach < @evidence.river.mill { continue }
    for ring in @rings(case, :fragment(piece)) { below.push((case, @settled(:start(case)) + ring)) }
  }

  if below.is_empty() and words == "" { return false }
  rule = ", and pass the mill pond only on the two nights after a storm. Below it,"
  stopped = "{rule} case _ uses these on _, when it didn't overflow, so they can't have passed it"
  if blanks(words, stopped) is [name, date] {
    night = @named(:evening(piece), date)
    insist(below.has((@case_named(name), night)), "the wrong night")
    insist(not is_overflow(@evidence, night), "it did overflow")
    return true
  }

  passed = "{rule} these are used only on _, when it overflowed, so they could have passed it"
  [dates] = blanks(words, passed) else unknown()
  nights = items(dates, "and").map(date => @named(:evening(piece), date))
  insist(Set.of(nights) == Set.of(below.map(used => used.1)), "the wrong nights")
  insist(nights.all(night => is_overflow(@evidence, night)), "it didn't overflow")
  false
}

fn Skeptic.owners_allowed(self, grounds: Str, piece: Piece) -> List<Int> {
  these = "The {piece.fragments}"
  if blanks(grounds, "{these} are {piece.color.name} {piece.form.name}. But _.") is [excuses] {
    return @unexcused(excuses, "_ lost _", (owner, look) => {
      look == look_phrase(@evidence.letters[owner].look) and not is_look(look, piece)
    })
  }

  if blanks(grounds, "{these} fell from _. But _.") is [bridges, excuses] {
    return @unexcused(excuses, "_ was on _", (owner, place) => {
      not @recalled(:bridge(piece), bridges).any(bridge => @was_on(owner, place, bridge))
    })
  }

  by_days = "Only _ has the day wrong. {these} fell on _. But _."
  if blanks(grounds, by_days) is [liar, dates, excuses] {
    return @unexcused(excuses, "_ says it was _", (owner, day) => {
      owner != @certain(:liar, liar)
        and not @recalled(:evening(piece), dates).any(evening => @says(owner, day, evening))
    })
  }

  if blanks(grounds, "Nobody lost two things. _.") is [excuses] {
    return @unexcused(excuses, "_ owns the _", (owner, fragments) => {
      fragments != piece.fragments and @settled(:owner(piece_named(fragments))) == owner
    })
  }

  [name] =
    blanks(grounds, "Everybody lost one thing, and no other find can belong to _.") else unknown()
  owner = @named(:liar, name)
  insist(@could_own(owner) == [piece], "they could own another")
  [owner]
}

fn Skeptic.liar_shown(self, grounds: Str) -> Int {
  [name, day, finds, falls] =
    blanks(grounds, "_ says it was _, and can only own _. _.") else unknown()
  owner = @named(:liar, name)
  pieces = @could_own(owner)
  insist(items(finds, "or") == pieces.map(piece => "the {piece.fragments}"), "the wrong finds")
  dates = blanks(falls, pieces.map(piece => "The {piece.fragments} fell on _").join(". "))
  insist(dates.size == pieces.size, "a find is left out")
  for index, piece in pieces {
    evenings = @recalled(:evening(piece), dates[index])
    insist(not evenings.any(evening => @says(owner, day, evening)), "their day could be right")
  }

  owner
}

// The writers that a list of excuses leaves. Each excuse has to be a good one.
fn Skeptic.unexcused(
  self,
  excuses: Str,
  form: Str,
  is_good: fn(Int, Str) -> Bool fails Doubt,
) -> List<Int> {
  var owners = @evidence.answers(:liar)

  // The "and" between two storms' dates doesn't begin another excuse.
  for excuse in items(excuses.replace(@storm_dates(), "*"), "and") {
    [name, detail] = blanks(excuse.replace("*", @storm_dates()), form) else unknown()
    owner = @named(:liar, name)
    insist(is_good(owner, detail), "a poor excuse")
    owners.retain(other => other != owner)
  }

  owners
}

// Whether a place that's quoted from this owner's letter could be this bridge.
fn Skeptic.was_on(self, owner: Int, place: Str, bridge: Int) -> Bool {
  insist(place == place_phrase(@evidence.letters[owner].place), "a misquoted place")
  is_place(@evidence, place, bridge)
}

// Whether a day that's quoted from this owner's letter could be this evening.
fn Skeptic.says(self, owner: Int, quoted: Str, evening: Int) -> Bool {
  day = day_phrase(@evidence.weather, @evidence.letters[owner].day)
  var nights = Map<Band, Int>()
  if day.ends_with("one of the storms") {
    insist(quoted == "{day} (which were on {@storm_dates()})", "a misquoted day")
    nights[:grit] = @settled(:night(:grit))
  } else if @evidence.bands.first_where(band => day.ends_with(band.event)) is some(band) {
    [date] = blanks(quoted, "{day} (which was on _)") else fail Doubt { why: "a misquoted day" }
    nights[band] = @certain(:night(band), date)
  } else {
    insist(quoted == day, "a misquoted day")
  }

  is_day(nights, day, evening)
}

fn Skeptic.storm_dates(self) -> Text { storm_nights(@evidence).map(date_name).join(" and ") }

fn Skeptic.open(self, question: Question) -> List<Int> {
  @notes.get(question) else @evidence.answers(question)
}

fn Skeptic.settled(self, question: Question) -> Int {
  [answer] = @open(question) else fail Doubt { why: "that isn't known yet" }
  answer
}

fn Skeptic.could_own(self, owner: Int) -> List<Piece> {
  @evidence.finds.filter(piece => @open(:owner(piece)).has(owner))
}

// Reads a list of answers that a hint takes as given. They have to be just those that are open.
fn Skeptic.recalled(self, question: Question, names: Str) -> List<Int> {
  insist(@all_named(question, names) == @open(question), "that isn't what's known")
  @open(question)
}

fn Skeptic.certain(self, question: Question, name: Str) -> Int {
  [answer] = @recalled(question, name) else fail Doubt { why: "that isn't known yet" }
  answer
}

fn Skeptic.rings(self, case: Int, content: Content) -> List<Int> {
  @evidence.deposits
    .filter(deposit => deposit.case == case and deposit.content == content)
    .map(deposit => Int(deposit.ring))
}

fn Skeptic.ring(self, case: Int, content: Content) -> Int {
  @rings(case, content).first() else fail Doubt { why: "the wrong case" }
}

fn Skeptic.all_named(self, question: Question, names: Str) -> List<Int> {
  items(names, "or").map(name => @named(question, name))
}

fn Skeptic.named(self, question: Question, name: Str) -> Int {
  @evidence.answers(question).find_where(answer => answer_name(@evidence, question, answer) == name)
    else unknown()
}

fn Skeptic.case_named(self, name: Str) -> Int {
  numbers_below(@evidence.cases.size).find_where(case => case_name(case) == name) else unknown()
}

fn piece_named(fragments: Str) -> Piece {
  Piece.all.first_where(piece => piece.fragments == fragments) else unknown()
}

fn unknown() -> never { fail Doubt { why: "words that the skeptic doesn't know" } }

fn items(list: Str, joiner: Str) -> List<Text> {
  list.replace(" {joiner} ", ", ").split_text(", ").list().map(item => "{item}")
}

// The words that fill each `_` of a form. It's empty if the text doesn't have that form.
fn blanks(text: Str, form: Str) -> List<Text> {
  fixed = form.split('_').list()
  var rest = text.strip_prefix(fixed[0])?.strip_suffix(fixed[fixed.size - 1]) else return []
  var filled = List<Text>()
  for between in fixed[1..fixed.size - 1] {
    (before, some(after)) = rest.cut_text(between) else return []
    filled.push(before)
    rest = after
  }

  filled.push(rest)
  filled
}

expect blanks("Dr. Quill lost it.", "_ lost _.") == ["Dr. Quill", "it"]
expect blanks("Dr. Quill found it.", "_ lost _.").is_empty()
