// What the keeper says unasked. It isn't given the solution, so it can't give any of it away.
import ../rules/crossdating { crossdate }
import ../rules/desk { Desk }
import ../rules/evidence { Evidence, tag_questions }

pub fn guidance(evidence: Evidence, desk: Desk) -> Text {
  dated = crossdate(evidence, desk).cases
  if desk.has_confirmed(evidence.verdicts()) {
    "Every find has an owner, and you know which one was thrown."
  } else if desk.has_confirmed(evidence.finds.flat_map(tag_questions)) {
    "Every find has an owner. Compare the evening on each tag with the day in that owner's letter."
  } else if evidence.questions().all(asked => asked is :night(_) or desk.pins.has(asked)) {
    "Everything has a pin. Check each tag."
  } else if evidence.weather.is_spate {
    spate_guidance(evidence, dated)
  } else if dated.size == 0 {
    "Caddis larvae have built this summer's lost jewelry into their cases, one ring a night. "
      + "To learn who lost what, unroll them. Then slide each band of white flood grit "
      + "under the storm's."
  } else if evidence.deposits.any(
    deposit => deposit.content is :band(_) and not dated.has(deposit.case)
  ) {
    "A matched case lights up. The same band in two cases is the same night, so line up the rest."
  } else if dated.size < evidence.cases.size {
    "One case has no band, and won't light up. Place it by its Monday lint and its fragments, "
      + "which are used on the night that they fall or the next two. Then trace each find."
  } else {
    "Now trace each find. It fell upstream of all its fragments, and they were used that night "
      + "or in the next two. The letters have the rest."
  }
}

fn spate_guidance(evidence: Evidence, dated: Set<Int>) -> Text {
  if dated.size == 0 {
    "Two storms came a week apart, so grit and lint can't date a case. Unroll them, and find two "
      + "that share another band, one with grit before it and one after. Line that band up, with "
      + "grit under each storm."
  } else if evidence.deposits.any(
    deposit => deposit.content is :band(band) and band != :grit and not dated.has(deposit.case)
  ) {
    "Linked cases light up when they have grit on both storms. Any other band came down on just "
      + "one night, so link the rest by those."
  } else {
    "One case has only grit, and won't light up. Its fragments tell which storm it has. Then trace "
      + "each find. Its fragments were used downstream, that night or in the next two, and beyond "
      + "the pond only on the two nights after a storm. “One of the storms” may mean either."
  }
}
