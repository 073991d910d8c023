import widgets/dialog
import ../making/waters { Number, Site, Water, last_number }
import ../state/moves
import ../state/saves
import ../state/this_tab

pub view Chooser(on.close) {
  var water = this_tab.site.water
  var number: Number? = this_tab.site.number

  fn go() {
    moves.visit(Site { water: @water, number: @number else return })
    on.close()
  }

  <dialog.Dialog aria-label="Other waters" on.close={on.close()}>
    <h2>"Other waters"</h2>
    <p>"Your work on each is kept in this browser."</p>
    <form on.submit={go()}>
      <div class="waters" role="group" aria-label="Size">
        for choice in Water.all {
          <button
            type="button"
            class="plain"
            aria-label={choice.title}
            aria-pressed={choice == @water}
            on.click={@water = choice}
          >
            <b>{choice.title}</b>
            <span>"{choice.finds} finds"</span>
            <span>"{choice.cases} cases"</span>
            <span>"{choice.evenings} evenings"</span>
            <i>"{saves.closed_count(choice)} closed"</i>
          </button>
        }
      </div>
      <label>
        "Number"
        <input inputmode="numeric" value={edit @number}/>
        <small>
          "From 1 to {last_number}. A friend who picks the same one gets the same mystery."
        </small>
      </label>
      <footer>
        <button type="button" on.click={on.close()}>"Cancel"</button>
        <button class="primary" disabled={@number is none}>"Go there"</button>
      </footer>
    </form>
  </dialog.Dialog>
}
