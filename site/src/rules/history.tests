import ./asking { carry_out, count_hint, hint_for }
import ./desk { Choice }
import ./evidence { tag_questions }
import ./sample { sample_game, sample_truth }

fn play(edit history: History, edit game: Game, move: fn(edit Game)) {
  before = copy game
  move(edit game)
  history.record(before, game)
}

fn has_same_marks(desk: Desk, other: Desk) -> Bool {
  desk.pins == other.pins and Set.of(desk.crossed_out) == Set.of(other.crossed_out)
}

// Each u8 chooses a question or an answer.
type Turn = pin(u8, u8) | cross_out(u8, u8) | ask | take_hint | accuse_wrongly | undo

test "undo goes back through the desks as a pile of copies would" (turns: List<Turn>) {
  var game = sample_game(), history = History(), pile = List<Desk>()
  questions = game.mystery.evidence.questions()
  for turn in turns + List.filled(turns.size, Turn.undo) {
    before = copy game.desk
    match turn {
      :pin(which, answer) =>
        play(edit history, edit game, it => it.toggle_pin(questions[which % 15], answer % 4))
      :cross_out(which, answer) => play(
        edit history,
        edit game,
        it => it.toggle_crossed_out(questions[which % 15], answer % 4),
      )
      :ask => play(edit history, edit game, it => count_hint(edit it))
      :take_hint => play(edit history, edit game, it => carry_out(edit it, hint_for(it)))
      :accuse_wrongly => play(edit history, edit game, it => it.accuse(0))
      :undo => {
        expect (history.undo(edit game) is none) == pile.is_empty()
        expect has_same_marks(game.desk, pile.pop() else before)
        expect game.desk
          == Desk { ..before, pins: game.desk.pins, crossed_out: game.desk.crossed_out }
      }
    }

    if turn != :undo and not has_same_marks(game.desk, before) { pile.push(before) }
    expect history.can_undo() == not pile.is_empty()
  }

  expect has_same_marks(game.desk, Desk {})
}

test "the moves on a traced tag are passed over, and those before them can still be undone" {
  var game = sample_game(), history = History()
  play(edit history, edit game, it => it.pin(:start(0), 3))
  play(edit history, edit game, it => it.toggle_crossed_out(:evening(:coral), 2))
  for row in tag_questions(:coral) {
    play(edit history, edit game, it => it.pin(row, sample_truth().answer(row)))
  }

  play(edit history, edit game, it => _ = it.check(tag_questions(:coral)))
  expect history.undo(edit game) == some(:start(0)) and not history.can_undo()
  expect game.desk.has_confirmed(tag_questions(:coral)) and game.desk.pins.size == 3
  expect game.desk.crossed_out == [Choice { question: :evening(:coral), answer: 2 }]
}

test "naming the thrower can't be undone, and nor can the doubts before it" {
  var game = sample_game(), history = History()
  play(edit history, edit game, it => it.toggle_pin(:liar, 0))
  play(edit history, edit game, it => it.accuse(1))
  expect not history.can_undo() and history.undo(edit game) is none
  expect game.desk.pin_on(:liar) == 1
}

test "a pin that another tab has made is kept, even if this tab once made the same one" {
  var game = sample_game(), history = History()
  play(edit history, edit game, it => it.pin(:start(0), 3))
  for owner in [0, 2] {
    play(edit history, edit game, it => it.pin(:owner(:coral), owner))
  }

  game.pin(:owner(:coral), 0)
  if each(false, true) {
    play(edit history, edit game, it => it.pin(:owner(:coral), 1))
    expect history.undo(edit game) == some(:owner(:coral))
  }

  expect history.undo(edit game) == some(:start(0)) and not history.can_undo()
  expect game.desk.pin_on(:owner(:coral)) == 0
}
