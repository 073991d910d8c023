import ../drawing/grains { fragment_outline, mosaic }
import ../rules/evidence { Content }
import ../rules/pieces { Piece }

// One ring's worth of grains, centered on the origin.
pub view Patch(content: Content?, width: F64, height: F64, seed: Int = 0) {
  live outline = mosaic(content, width, height, seed)

  match content {
    some(:band(band)) => <path class="band {band.name}" d={@outline}/>
    some(:lint) => <path class="lint" d={@outline}/>
    some(:fragment(_)) | none => <path class="sand" d={@outline}/>
  }
}

pub view Fragment(piece: Piece) {
  <path class="fragment {piece.name} {piece.color.name}" d={fragment_outline(piece)}/>
}

// A small sample, to stand beside its name.
pub view Swatch(content: Content) {
  <svg class="swatch" viewBox="-14 -14 28 28" aria-hidden="true">
    if content is :fragment(piece) {
      <Fragment piece={piece}/>
    } else {
      <Patch content={content} width={24.0} height={24.0}/>
    }
  </svg>
}
