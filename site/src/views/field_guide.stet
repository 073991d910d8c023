// The rules, as a player reads them. They have to say all that rules/story.stet does.
import widgets/dialog
import ../rules/evidence { Content }
import ./materials { Swatch }

pub view FieldGuide(on.close) {
  <dialog.Dialog class="field-guide" aria-label="How to read a case" on.close={on.close()}>
    <h2 tabindex="-1" autofocus>"How to read a case"</h2>
    <ul>
      <Rule sample={:band(:grit)} title="A case is a diary.">
        "A larva stays just below one bridge, and adds a ring at the front each night. Drag its "
        "case, or use the arrow keys. Nothing happened outside the calendar."
      </Rule>
      <Rule sample={:band(:weed)} title="The same band is the same night.">
        "Each kind of band came down only once. The storm's is dated, so start there."
      </Rule>
      <Rule sample={:lint} title="Lint comes every Monday.">
        "A case with no band never lights up, but its lint gives you the weekday and its "
        "fragments give you the week."
      </Rule>
      <Rule sample={:fragment(:pearls)} title="Fragments only travel downstream.">
        "They can pass under other bridges, but they sink in the mill pond."
      </Rule>
      <Rule sample={:fragment(:garnets)} title="No larva uses a fragment before it fell.">
        "It lies loose on that night and the next two, and then the silt has it. Larvae miss a "
        "good deal, so plain sand proves nothing."
      </Rule>
      <Rule sample={:fragment(:gold)} title="One letter gets the day wrong.">
        "Each writer lost one thing. One of them threw it, and "
        "lies about the day. Everything else in bold is true."
      </Rule>
    </ul>
    <footer>
      <p>"Pin each find to an owner, a bridge and an evening. You never need to guess."</p>
      <button class="primary" on.click={on.close()}>"Back to the river"</button>
    </footer>
  </dialog.Dialog>
}

view Rule(sample: Content, title: Str, children: view()) {
  <li><Swatch content={sample}/><p><b>{title}</b>children()</p></li>
}
