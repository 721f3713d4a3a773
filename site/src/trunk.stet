// The shape of a trunk: how wide its wood is at each height, and where it's faulty.
import json { Json }

pub const max_height = 300
pub const max_diameter = 200

// A height above the ground, or a length along the trunk, in tenths of a metre.
pub type Height = Int where 0 <= it <= max_height

// The width of the wood under the bark, in whole centimetres.
pub type Diameter = Int where 0 <= it <= max_diameter

// The saw can't go lower than this.
pub const stump_height = 2

// Girth is taken at chest height. The flare below that isn't counted.
pub const chest_height = 13

pub const bark_mm = 20
pub const taper_mm_per_metre = 12

// No log may include a fault that spoils the wood. The others only lower its price.
pub table FaultKind | spoils_wood: Bool {
  rot               | true
  bend              | true
  knots             | false
  holes             | false
}

// A bend is at one height, so its `from` and `to` are the same.
pub data Fault {
  kind: FaultKind,
  from: Height,
  to: Height,
  // This is only for merging two tabs' saves, and fault_ids.stet says how it's given.
  id: Int? = none,
} where from <= to

pub Fault is Json

// Whether the stretch includes any of the fault. Ending right at its edge doesn't count.
pub fn Fault.is_within(self, from: Height, to: Height) -> Bool { from < @to and @from < to }

// A girth in centimetres, with room for what a tree will have grown to.
pub type TrunkGirth = Int where 0 <= it <= 600

// `height` is where the straight, usable part ends.
pub data Trunk { girth: TrunkGirth, height: Height, faults: List<Fault> = [] }

// Rounds down, as a buyer does.
pub fn Trunk.diameter_at(self, height: Height) -> Diameter {
  claim never panics

  // No wood is counted that isn't there, and no whole centimetre is left out.
  claim result == 0 or is_as_wide(self, height, result)
  claim not is_as_wide(self, height, result + 1)

  // These are in tenths of a millimetre, in which the taper is exact.
  over_bark = @girth * 1_000_000 / 31_416
  taper = max(height - chest_height, 0) * taper_mm_per_metre
  max(over_bark - bark_mm * 10 - taper, 0) / 100
}

// The girth goes round this much wood, with 2 cm of bark, and the 1.2 cm a metre that's lost above
// 1.3 m. Nothing is rounded here but pi, which is 3.1416.
spec fn is_as_wide(trunk: Trunk, height: Height, wood_cm: Int) -> Bool {
  hundredths_at_chest = (wood_cm + 2) * 100 + 12 * max(height - 13, 0)
  hundredths_at_chest * 31_416 <= trunk.girth * 1_000_000
}

// This is why a log's narrow end is always its top.
pub proof fn narrows_upward(trunk: Trunk, low: Height, high: Height) {
  require low <= high
  claim trunk.diameter_at(high) <= trunk.diameter_at(low)
}
