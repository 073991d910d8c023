// The proof that the reasoning in inference.stet follows from the rules in story.stet.
import ./evidence { Evidence }
import ./inference { Reason, could_own, day_could_be_right }
import ./options { Options }
import ./story { Story }

// No reason rules out the answer of any story that's still possible.
pub proof fn is_sound(reason: Reason, evidence: Evidence, known: Options, story: Story) {
  require story.fits(evidence) and known.admit(story)
  require evidence.asks(reason.question())

  spec survives = reason.allows(evidence, known, story.answer(reason.question()))
  claim survives

  // The prover takes the reasons one at a time.
  prove if reason is :dated_case(_, _) { survives }
  prove if reason is :shared_band(_, _) { survives }
  prove if reason is :wash_day(_, _) { survives }
  prove if reason is :between_storms(_, _, _) { survives }
  prove if reason is :which_storm(_, _, _) { survives }
  prove if reason is :fragment_nights(_) { survives }
  prove if reason is :fragment_reaches(_) { survives }
  prove if reason is :looks(_) { survives }
  prove if reason is :places(_) { survives }
  prove if reason is :days(_) { survives }
  prove if reason is :others_claimed(_) { survives }
  if reason is :only_find(_, owner) { has_a_find(evidence, known, story, owner) }
  prove if reason is :only_find(_, _) { survives }
  prove if reason is :letter_place(_) { survives }
  prove if reason is :letter_day(_) { survives }
  if reason is :caught_out(owner) {
    has_a_find(evidence, known, story, owner)
    honest_days_fit(evidence, known, story)
  }

  prove if reason is :caught_out(_) { survives }
}

proof fn has_a_find(evidence: Evidence, known: Options, story: Story, owner: Int) {
  require story.fits(evidence) and known.admit(story)
  claim if 0 <= owner < evidence.letters.size {
    any piece in evidence.finds {
      story.answer(:owner(piece)) == owner and could_own(known, piece, owner)
    }
  }

  prove if 0 <= owner < evidence.letters.size { evidence.answers(:liar).has(owner) }
}

proof fn honest_days_fit(evidence: Evidence, known: Options, story: Story) {
  require story.fits(evidence) and known.admit(story)
  claim every piece in evidence.finds {
    story.answer(:owner(piece)) == story.answer(:liar)
      or day_could_be_right(evidence, known, piece, story.answer(:owner(piece)))
  }
}
