// A tree, as the family has measured it.
import json { Json }
import ./trunk { Fault, Height, Trunk }

pub const min_girth = 20
pub const max_girth = 500

// In centimetres, at chest height.
pub type Girth = Int where min_girth <= it <= max_girth
pub type Years = Int where 0 <= it <= 10

pub table Pace | girth_a_year: Int {
  slow         | 1
  usual        | 3
  fast         | 5
}

pub data Tree {
  key id: Int,
  name: Text,
  girth: Girth,
  height: Height,
  faults: List<Fault> = [],
  pace: Pace = :usual,
  is_kept: Bool = false,
  // It came with the page, and the family has never named or measured it.
  is_example: Bool = false,
}

pub Tree is Json

// A trunk only thickens. Its straight part gets no longer, and its faults stay where they are.
pub fn Tree.trunk_after(self, years: Years) -> Trunk {
  claim result.height == @height and result.faults == @faults
  claim result.girth - @girth == match @pace {
    :slow => years
    :usual => 3 * years
    :fast => 5 * years
  }

  Trunk { girth: @girth + years * @pace.girth_a_year, height: @height, faults: @faults }
}

// Takes in what was changed in a form, which showed `opened` and now has `typed`. Another tab may
// have changed the tree since the form opened.
pub fn Tree.with_changes(self, opened: Tree, typed: Tree) -> Tree {
  claim result.id == @id
  claim takes_change(result.name, @name, opened.name, typed.name)
  claim takes_change(result.girth, @girth, opened.girth, typed.girth)
  claim takes_change(result.height, @height, opened.height, typed.height)
  claim takes_change(result.pace, @pace, opened.pace, typed.pace)
  claim takes_change(result.is_kept, @is_kept, opened.is_kept, typed.is_kept)
  claim every fault: Fault {
    takes_change(
      result.faults.has(fault),
      @faults.has(fault),
      opened.faults.has(fault),
      typed.faults.has(fault),
    )
  }

  // A made-up tree becomes the family's own just when they name or measure it, and never goes back.
  spec is_described = typed.name != opened.name
    or typed.pace != opened.pace
    or (typed.girth, typed.height, typed.faults) != (opened.girth, opened.height, opened.faults)
  claim result.is_example == (@is_example and not is_described)

  only_marked = Tree {
    ..opened,
    id: typed.id,
    is_kept: typed.is_kept,
    is_example: typed.is_example,
  }

  var tree = Tree { ..self, is_example: @is_example and typed == only_marked }
  if typed.name != opened.name { tree.name = typed.name }
  if typed.girth != opened.girth { tree.girth = typed.girth }
  if typed.height != opened.height { tree.height = typed.height }
  if typed.pace != opened.pace { tree.pace = typed.pace }
  if typed.is_kept != opened.is_kept { tree.is_kept = typed.is_kept }

  // These are the form's faults, less any that were removed elsewhere, and then any that were
  // added.
  tree.faults = typed.faults.filter(fault => @faults.has(fault) or not opened.faults.has(fault))
    + @faults.filter(fault => not opened.faults.has(fault) and not typed.faults.has(fault))
  tree
}

// What the form changed is saved, and what it didn't touch stays as it is now.
spec fn takes_change<T: Equal>(saved: T, now: T, opened: T, typed: T) -> Bool {
  (typed == opened or saved == typed) and (typed != opened or saved == now)
}
