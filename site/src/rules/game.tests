import json
import ./evidence { tag_questions }
import ./sample { sample_game, sample_truth }

fn pin_rightly(edit game: Game, questions: [Question]) {
  for question in questions { game.pin(question, sample_truth().answer(question)) }
}

test "a tag is confirmed only when all three pins are right, and then it can't be changed" {
  var game = sample_game()
  pin_rightly(edit game, tag_questions(:coral))
  game.pin(:evening(:coral), 7)
  expect not game.check(tag_questions(:coral)) and game.desk.misses == 1
  game.pin(:evening(:coral), 6)
  expect game.check(tag_questions(:coral)) and game.desk.misses == 1

  before = copy game.desk
  game.toggle_pin(:evening(:coral), 6)
  game.toggle_crossed_out(:owner(:coral), 0)
  expect game.check(tag_questions(:coral)) and game.desk == before
}

test "an answer is never both pinned and crossed out" {
  var game = sample_game()
  game.toggle_pin(:liar, 2)
  game.toggle_crossed_out(:liar, 2)
  expect game.desk.pin_on(:liar) is none and game.desk.is_crossed_out(:liar, 2)
  game.toggle_pin(:liar, 2)
  expect game.desk.pin_on(:liar) == 2 and not game.desk.is_crossed_out(:liar, 2)
  game.toggle_pin(:liar, 2)
  expect game.desk == Desk {}
}

test "the last decision comes last, and is made once" {
  var game = sample_game()
  verdicts = game.mystery.evidence.verdicts()
  pin_rightly(edit game, verdicts)
  game.decide(:posted)
  expect game.desk.fate is none and game.check(verdicts)
  game.decide(:sunk)
  game.decide(:posted)
  expect game.desk.fate == :sunk
  expect sample_game(desk: game.desk).desk == game.desk
}

test "a desk that has been tampered with is cleared" {
  var off_the_sheet = Desk {}
  off_the_sheet.pins[:start(0)] = 6
  refuses_the_truth = Desk { refused: [[Reply { question: :liar, answer: 1 }]] }
  for desk in [
    off_the_sheet,
    refuses_the_truth,
    Desk { confirmed: [:liar] },
    Desk { fate: :sunk },
  ] {
    expect sample_game(desk: desk).desk == Desk {}
  }
}

// Each u8 chooses a question, an answer or a step.
type Move =
  | pin(u8, u8)
  | cross_out(u8, u8)
  | check(u8)
  | solve(u8)
  | accuse(u8)
  | hint(u8)
  | slip(u8)
  | finish(Fate)

test "any game comes back the same from its save" (moves: List<Move>) {
  var game = sample_game()
  questions = game.mystery.evidence.questions()
  for move in moves {
    match move {
      :pin(which, answer) => game.toggle_pin(questions[which % questions.size], answer % 10)
      :cross_out(which, answer) =>
        game.toggle_crossed_out(questions[which % questions.size], answer % 10)
      :check(which) => _ = game.check([questions[which % questions.size]])
      :solve(which) => confirm(edit game, [questions[which % questions.size]])
      :accuse(owner) => game.accuse(owner % 3)
      :hint(position) => game.note_hint(position)
      :slip(which) => game.note_slip(questions[which % questions.size])
      :finish(fate) => {
        confirm(edit game, questions)
        game.decide(fate)
      }
    }

    expect sample_game(desk: json.decode<Desk>(json.encode(game.desk))).desk == game.desk
  }
}

fn confirm(edit game: Game, questions: [Question]) {
  pin_rightly(edit game, questions)
  expect game.check(questions)
}

// With so few of them, a try is often repeated.
type Few = Int where 0 <= it < 3
type Try = tag(find: Few, owner: Few) | accusation(Few)

test "the tally is the number of different wrong answers, across reloads" (tries: List<Try>) {
  var game = sample_game(), wrong = Set<Try>()
  for attempt in tries {
    match attempt {
      :tag(find, owner) => {
        piece = game.mystery.evidence.finds[find]
        pin_rightly(edit game, tag_questions(piece))
        game.pin(:owner(piece), owner)
        if not game.check(tag_questions(piece)) { wrong.add(attempt) }
      }
      :accusation(owner) => {
        game.accuse(owner)
        if not game.desk.has_confirmed([:liar]) { wrong.add(attempt) }
      }
    }

    game = sample_game(desk: json.decode<Desk>(json.encode(game.desk)))
    expect game.desk.misses == wrong.size
  }
}
