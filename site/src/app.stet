import icons { Icon }
import widgets/dialog
import widgets/shortcuts
import ./state/moves
import ./state/office
import ./state/this_tab
import ./views/blueprint { Blueprint }
import ./views/chooser { Chooser }
import ./views/field_guide { FieldGuide }
import ./views/finale { Finale }
import ./views/keeper { Keeper }
import ./views/letters { Letters }
import ./views/tags { Tags }
import ./views/undo { UndoButton, undo }

// No handler starts a mystery over without asking.
claim before moves.start_over(_) { dialog.confirm returned true }

// Nothing else writes to the save, so nothing can wipe it by going around `start_over`.
claim never uses Storage.set except [
  moves.play,
  moves.undo,
  moves.visit,
  this_tab.keep_site,
  moves.start_over,
]

view Page() {
  var listener = shortcuts.Listener()

  fn hear(event: KeyEvent) {
    command = shortcuts.Command { id: "undo", label: "Undo", keys: "mod+z" }
    if @listener.press(event, [command]) is not none { undo() }
  }

  <div class="page light" on.keydown={hear(event)}>
    <Masthead/>
    // The key makes the views forget one sitting's hints and refusals before the next.
    <Workroom key={(this_tab.site, moves.fresh_starts)}/>
    <dialog.ConfirmDialog/>
  </div>
}

view Masthead() {
  var is_reading_guide = false
  var is_choosing = false

  action start_over() {
    skip if running

    site = this_tab.site
    if await dialog.confirm(
      "Start {site.title()} over?",
      detail: "Its cases will be rolled up, and its tags wiped.",
      accept: "Wipe them",
      is_destructive: true,
    ) {
      moves.start_over(site)
    }
  }

  <header class="masthead">
    <h1>"The River's Lost Property"</h1>
    <p class="site">{this_tab.site.title()}</p>
    <button on.click={@is_reading_guide = true}>
      <Icon name={icons.book_open}/>"How to read a case"
    </button>
    <button on.click={@is_choosing = true}><Icon name={icons.map}/>"Other waters"</button>
    <button on.click={start_over()}><Icon name={icons.rotate_ccw}/>"Start over"</button>
  </header>
  if @is_reading_guide { <FieldGuide on.close={@is_reading_guide = false}/> }
  if @is_choosing { <Chooser on.close={@is_choosing = false}/> }
}

view Workroom() {
  <main>
    <div class="column advice">
      if office.is_all_traced { <Finale/> }
      <Keeper/>
    </div>
    <div class="column bench">
      <Blueprint/>
      <Tags/>
      <UndoButton/>
    </div>
    <Letters/>
  </main>
}
