// How each piece of jewelry is put together.
import ../rules/pieces { Piece }
import ./shapes { Shape }

// `rests_at` is how far down the part is when the piece is whole. The larvae took the `is_found`
// one.
pub data Part { label: Text, shape: Shape, rests_at: F64, is_found: Bool }

fn plain(label: Str, shape: Shape, rests_at: F64) -> Part {
  Part { label, shape, rests_at, is_found: false }
}

fn found(label: Str, shape: Shape, rests_at: F64) -> Part {
  Part { label, shape, rests_at, is_found: true }
}

// The parts, from the top down.
pub fn parts_of(piece: Piece) -> List<Part> {
  match piece {
    :pearls => [
      plain("Bolt-ring clasp", :upright_ring(11.0), -52.0),
      found("Inner strand of 40 pearls", :circlet(:bead, 40, 88.0), -14.0),
      found("Outer strand of 48 pearls", :circlet(:bead, 48, 112.0), -4.0),
      plain("Knotted silk thread", :hoop(112.0), -4.0),
      plain("Pendant drop", :drop(14.0), 60.0),
    ]
    :coral => [
      plain("Ring clasp", :upright_ring(12.0), -50.0),
      found("18 coral beads", :circlet(:bead, 18, 90.0), -6.0),
      plain("Spring wire", :hoop(92.0), -4.0),
      plain("Safety chain", :circlet(:link, 28, 86.0), 14.0),
      plain("Charm", :drop(11.0), 64.0),
    ]
    :amber => [
      plain("Finial", :drop(8.0), -122.0),
      found("Amber head", :orb(32.0), -82.0),
      found("Collar of 10 beads", :circlet(:bead, 10, 30.0), -48.0),
      plain("Chased cup", :dome(32.0), -32.0),
      plain("Steel pin", :needle(150.0), 48.0),
    ]
    :crystals => [
      found("Center crystal", :gem(26.0), -80.0),
      found("Coronet of 14 crystals", :circlet(:stone, 14, 62.0), -54.0),
      plain("Claw gallery", :claws(68.0), -32.0),
      plain("Horn comb of 9 teeth", :comb(110.0), 34.0),
    ]
    :garnets => [
      found("Center garnet", :gem(26.0), -72.0),
      found("Cluster of 8 garnets", :circlet(:stone, 8, 36.0), -58.0),
      plain("Claw setting", :claws(46.0), -40.0),
      plain("Gallery", :hoop(36.0), -28.0),
      plain("Shank, worn thin", :upright_ring(56.0), 26.0),
    ]
    :topazes => [
      found("Center topaz", :gem(38.0), -34.0),
      found("Border of 16 topazes", :circlet(:stone, 16, 76.0), -12.0),
      plain("Rope edging", :circlet(:link, 32, 96.0), 0.0),
      plain("Back plate", :disc(98.0), 6.0),
      plain("Pin", :needle(64.0), 56.0),
    ]
    :silver => [
      found("Chain of 30 links", :circlet(:link, 30, 104.0), -48.0),
      plain("Bail", :upright_ring(12.0), -6.0),
      plain("Engraved lid", :dome(62.0), 34.0),
      plain("Portrait, washed blank", :disc(50.0), 36.0),
      plain("Back", :disc(62.0), 42.0),
    ]
    :copper => [
      plain("Bezel", :hoop(82.0), -12.0),
      plain("Dial, stopped", :dial(76.0), -8.0),
      found("Escape wheel", :wheel(38.0), -4.0),
      found("Great wheel", :wheel(64.0), 0.0),
      plain("Case", :disc(84.0), 4.0),
      plain("Bow", :upright_ring(17.0), 50.0),
    ]
    :gold => [
      plain("Ear wire", :hook, -76.0),
      plain("Chased cap", :dome(38.0), -26.0),
      found("Upper tier of 9 curls", :circlet(:curl, 9, 40.0), -6.0),
      found("Lower tier of 13 curls", :circlet(:curl, 13, 60.0), 16.0),
      plain("Hollow drop", :drop(20.0), 68.0),
    ]
  }
}

// How far down each part goes, when they're spread evenly over this height about the origin.
pub fn exploded(parts: [Part], height: F64) -> List<F64> {
  gap = (height - parts.sum(part => part.shape.height())) / F64(parts.size - 1)
  var top = -height / 2.0, middles = List<F64>()
  for part in parts {
    middles.push(top + part.shape.height() / 2.0)
    top += part.shape.height() + gap
  }

  middles
}

pub const exploded_height = 400.0

test "no two parts touch in an exploded view" {
  parts = parts_of(each(Piece.all))
  middles = exploded(parts, exploded_height)
  for index in 1..parts.size {
    room = (parts[index - 1].shape.height() + parts[index].shape.height()) / 2.0
    expect middles[index] - middles[index - 1] > room
  }
}
