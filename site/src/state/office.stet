// The mystery that's being played, and how far the player has got. It all follows from this tab's
// site and the saved desks, so to change it, use moves.stet.
import ../drawing/sheet { Sheet }
import ../making/generator { mystery_at }
import ../rules/crossdating { crossdate }
import ../rules/desk { Desk }
import ../rules/evidence { tag_questions }
import ../rules/game { Game }
import ../rules/pieces { Piece }
import ./saves
import ./this_tab

pub live mystery = Frozen.of(mystery_at(this_tab.site))
pub live game = Game(@mystery, saves.desks.get(this_tab.site) else Desk {})

pub live evidence = @mystery.evidence
pub live sheet = Sheet(@evidence)
pub live desk = @game.desk
pub live dating = crossdate(@evidence, @desk)

pub fn is_traced(piece: Piece) -> Bool { @desk.has_confirmed(tag_questions(piece)) }

pub live is_all_traced = @evidence.finds.all(piece => is_traced(piece))
pub live is_liar_caught = @desk.has_confirmed([:liar])
