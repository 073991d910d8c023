// What the player does to a mystery, and this tab's history of it for Undo.
import ../making/waters { Site }
import ../rules/desk { Desk }
import ../rules/evidence { Question }
import ../rules/game { Game }
import ../rules/history { History }
import ./office
import ./open_tag
import ./saves
import ./this_tab

var history = History()
pub live can_undo = @history.can_undo()

pub var fresh_starts = 0

// Makes a move, which is saved and can be undone.
pub fn play(move: pure fn(edit Game)) {
  edit_game_and_history((game, so_far) => {
    before = copy game
    move(edit game)
    so_far.record(before, game)
  })
}

// Returns the question whose marks it has put back.
pub fn undo() -> Question? {
  edit_game_and_history((game, so_far) => so_far.undo(edit game))
}

pub fn visit(place: Site) {
  if place != this_tab.site { @history = History() }
  this_tab.switch_to(place)
  open_tag.reset()
}

pub fn start_over(place: Site) {
  saves.edit_and_save(desks => desks.retain((other, _) => other != place))
  catch_up()
  @fresh_starts += 1
}

// Brings the history up to date when the desks have changed other than by this tab's moves.
pub fn catch_up() {
  @history = unless_started_over(@history, saves.desks, this_tab.site)
  @history.catch_up(office.game)
}

// Makes this site's game from the newest save, and saves its desk afterward.
fn edit_game_and_history<R: Owned>(work: pure fn(edit Game, edit History) -> R) -> R {
  (place, mystery, earlier) = (this_tab.site, office.mystery, @history)
  (outcome, later) = saves.edit_and_save(desks => {
    var so_far = unless_started_over(earlier, desks, place)
    var game = Game(mystery, desks.swap_remove(place) else Desk {})
    done = work(edit game, edit so_far)
    desks[place] = game.desk
    (done, so_far)
  })

  @history = later
  outcome
}

// A site's desk is missing once it's been started over, in any tab, and its moves go with it.
fn unless_started_over(take so_far: History, desks: Map<Site, Desk>, place: Site) -> History {
  if desks.has(place) { so_far } else { History() }
}
