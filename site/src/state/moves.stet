// All that the player does that's saved, and this tab's history of it for Undo.
import ../making/waters { Site }
import ../rules/desk { Desk }
import ../rules/evidence { Question }
import ../rules/game { Game }
import ../rules/history { History }
import ./office
import ./open_tag
import ./saves
import ./this_tab

var history = History()
pub live can_undo = @history.can_undo()

// A site's desk is missing once another tab has started it over.
pub fn catch_up() {
  if saves.desks.has(this_tab.site) { @history.catch_up(office.game) } else { @history = History() }
}

pub fn play(move: pure fn(edit Game)) {
  change_newest((newest, moves) => {
    before = copy newest
    move(edit newest)
    moves.record(before, newest)
  })
}

// Returns the question whose marks it has put back.
pub fn undo() -> Question? { change_newest((newest, moves) => moves.undo(edit newest)) }

fn change_newest<R: Owned>(work: pure fn(edit Game, edit History) -> R) -> R {
  (place, played, so_far) = (this_tab.site, office.mystery, @history)
  (outcome, kept) = saves.change_desks(desks => {
    var moves = if desks.has(place) { so_far } else { History() }
    var newest = Game(played, desks.swap_remove(place) else Desk {})
    done = work(edit newest, edit moves)
    desks[place] = newest.desk
    (done, moves)
  })

  @history = kept
  outcome
}

pub fn visit(place: Site) {
  if place != this_tab.site { @history = History() }
  this_tab.switch_to(place)
  open_tag.reset()
}

pub var fresh_starts = 0

pub fn start_over(place: Site) {
  saves.change_desks(desks => desks.retain((other, _) => other != place))
  @history = History()
  @fresh_starts += 1
}
