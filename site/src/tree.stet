// A tree, as the family has measured it.
import json { Json }
import ./names { Named }
import ./trunk { Fault, Height, Trunk }

pub const min_girth = 20
pub const max_girth = 500

// In centimetres, at chest height.
pub type Girth = Int where min_girth <= it <= max_girth
pub type Years = Int where 0 <= it <= 10

pub table Pace | girth_a_year: Int {
  slow         | 1
  usual        | 3
  fast         | 5
}

pub data Tree {
  key id: Int,
  name: Text,
  girth: Girth,
  height: Height,
  faults: List<Fault> = [],
  pace: Pace = :usual,
  is_kept: Bool = false,
  // It came with the page, and the family has never named or measured it.
  is_example: Bool = false,
}

pub Tree is Json

pub Tree is Named {
  fn id(self) -> Int { @id }
  fn name(self) -> Str { @name }
}

// A trunk only thickens. Its straight part gets no longer, and its faults stay where they are.
pub fn Tree.trunk_after(self, years: Years) -> Trunk {
  claim result.height == @height and result.faults == @faults
  claim result.girth - @girth == match @pace {
    :slow => years
    :usual => 3 * years
    :fast => 5 * years
  }

  Trunk { girth: @girth + years * @pace.girth_a_year, height: @height, faults: @faults }
}
