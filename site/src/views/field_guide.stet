// The rules, as a player reads them. They have to say all that rules/story.stet does.
import widgets/dialog
import ../rules/evidence { Content }
import ../state/office
import ./materials { Swatch }

pub view FieldGuide(on.close) {
  live is_spate = office.evidence.weather.is_spate

  <dialog.Dialog class="field-guide" aria-label="How to read a case" on.close={on.close()}>
    <h2 tabindex="-1" autofocus>"How to read a case"</h2>
    <ul>
      <Rule sample={:band(:grit)} title="A case is a diary.">
        "A larva stays just below one bridge, and adds a ring at the front each night. Drag its "
        "case, or use the arrow keys. Nothing happened outside the calendar."
      </Rule>
      if @is_spate { <SpateRules/> } else { <UsualRules/> }
      <Rule sample={:fragment(:garnets)} title="No larva uses a fragment before it fell.">
        "It lies loose on that night and the next two, and then the silt has it. Larvae miss a "
        "good deal, so plain sand proves nothing."
      </Rule>
      <Rule sample={:fragment(:gold)} title="One letter gets the day wrong.">
        "Each writer lost one thing. One of them threw it, and "
        "lies about the day. Everything else in bold is true."
        if @is_spate {
          " A letter that says “one of the storms” has the day right if that's true of either. "
          "The thrower's is true of neither."
        }
      </Rule>
    </ul>
    <footer>
      <p>"Pin each find to an owner, a bridge and an evening. You never need to guess."</p>
      <button class="primary" on.click={on.close()}>"Back to the river"</button>
    </footer>
  </dialog.Dialog>
}

view UsualRules() {
  <Rule sample={:band(:weed)} title="The same band is the same night.">
    "Each kind of band came down only once. The storm's is dated, so start there."
  </Rule>
  <Rule sample={:lint} title="Lint comes every Monday.">
    "A case with no band never lights up, but its lint gives you the weekday and its "
    "fragments give you the week."
  </Rule>
  <Rule sample={:fragment(:pearls)} title="Fragments only travel downstream.">
    "They can pass under other bridges, but they sink in the mill pond."
  </Rule>
}

view SpateRules() {
  <Rule sample={:band(:grit)} title="Flood grit came down twice.">
    "The storms were a week apart, and both are dated. No case holds both. One case has no other "
    "band, and never lights up, but its fragments tell which storm it has."
  </Rule>
  <Rule sample={:band(:weed)} title="Every other band came down once.">
    "Line one up in two cases, and they're linked. A linked group lights up when it has grit on "
    "both storms, and the key then dates its bands."
  </Rule>
  <Rule sample={:lint} title="Lint comes every Monday.">
    "It gives you the weekday, but can't tell the storms apart."
  </Rule>
  <Rule sample={:fragment(:pearls)} title="Fragments only travel downstream.">
    "They can pass under other bridges, but the mill pond holds them back unless it overflows."
  </Rule>
  <Rule sample={:fragment(:coral)} title="The pond overflows after a storm.">
    "On the two nights after each, and no others, a larva below the mill can use a fragment that "
    "fell above it, that night or on one of the two before."
  </Rule>
}

view Rule(sample: Content, title: Str, children: view()) {
  <li><Swatch content={sample}/><p><b>{title}</b>children()</p></li>
}
