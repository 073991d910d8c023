// Bridges are counted from upstream. The water just below a bridge is the reach with its number.

pub type Build = stone | timber | iron
pub data Bridge { name: Text, build: Build, has_lamp: Bool }

// `mill` is the number of bridges that stand above the mill.
pub data River { bridges: List<Bridge>, mill: Int }

pub fn River.is_above_mill(self, bridge: Int) -> Bool { bridge < @mill }

// Fragments only travel downstream, and they sink in the mill pond unless it's overflowing.
pub fn River.carries(self, bridge: Int, reach: Int, is_overflowing: Bool) -> Bool {
  claim if result { bridge <= reach }
  claim if bridge < @mill <= reach { result == is_overflowing }
  claim if bridge == reach { result }

  bridge <= reach and (is_overflowing or @is_above_mill(bridge) == @is_above_mill(reach))
}

// A fragment lies loose on the night that it falls and the next two. Then the silt has it.
pub fn lies_loose(fell: Int, night: Int) -> Bool { fell <= night <= fell + 2 }

expect [4, 5, 6, 7, 8].filter(night => lies_loose(5, night)) == [5, 6, 7]
