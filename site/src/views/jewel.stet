// A piece of jewelry, redrawn from its fragments.
import widgets/dialog
import ../drawing/designs { Part, exploded, exploded_height, parts_of }
import ../rules/pieces { Piece }
import ../state/office
import ../words/names { loss_described }

pub view Plate(piece: Piece, on.close, ...dialog) {
  <dialog.Dialog class="plate" aria-label="The {piece.whole}" on.close={on.close()} ...>
    <Exploded piece={piece}/>
    <footer>
      <div>
        <h2>"The {piece.whole}"</h2>
        <p>{loss_described(office.game.mystery, piece)}</p>
      </div>
      <button on.click={on.close()}>"Back to the river"</button>
    </footer>
  </dialog.Dialog>
}

pub view Exploded(piece: Piece) {
  parts = parts_of(piece)
  middles = exploded(parts, exploded_height)

  <svg
    class="exploded"
    viewBox="-330 -225 680 450"
    role="img"
    aria-label="An exploded view: {parts.map(part => part.label).join("; ")}"
  >
    <g class="worn" transform="translate(-232 0) scale(0.72)"><Assembled piece={piece}/></g>
    <text class="caption worn" x="-232" y="125">"As it was worn"</text>
    <path class="axis" d="M0-222V222"/>
    for index, part in reverse parts key index {
      <g transform="translate(0 {middles[index]})">
        <g class="callout">
          <path class="leader" d="M0 0H134"/>
          <circle cx="145" r="11"/>
          <text class="caption" x="145" y="5">"{index + 1}"</text>
          <text class="label" x="164" y="5">{part.label}</text>
        </g>
        <g class="moving" style.--rest="{part.rests_at - middles[index]}px">
          <Drawn part={part} piece={piece}/>
        </g>
      </g>
    }
  </svg>
}

pub view Miniature(piece: Piece) {
  <svg class="miniature" viewBox="-140 -140 280 280" aria-hidden="true">
    <Assembled piece={piece}/>
  </svg>
}

view Assembled(piece: Piece) {
  for index, part in reverse parts_of(piece) key index {
    <g transform="translate(0 {part.rests_at})"><Drawn part={part} piece={piece}/></g>
  }
}

view Drawn(part: Part, piece: Piece) {
  <g class="part {piece.color.name}" class.found={part.is_found}>
    for index, layer in part.shape.layers() key index { <path d={layer}/> }
  </g>
}
