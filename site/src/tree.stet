// A tree, as the family has measured it.
import json { Json }
import ./trunk { Fault, Height, Trunk }

pub const min_girth = 20
pub const max_girth = 500

// In centimetres, at chest height.
pub type Girth = Int where min_girth <= it <= max_girth
pub type Years = Int where 0 <= it <= 10

pub table Pace | girth_a_year: Int {
  slow         | 1
  usual        | 3
  fast         | 5
}

pub data Tree {
  key id: Int,
  name: Text,
  girth: Girth,
  height: Height,
  faults: List<Fault> = [],
  pace: Pace = :usual,
  is_kept: Bool = false,
  // It came with the page, and the family has never named or measured it.
  is_example: Bool = false,
}

pub Tree is Json

// A trunk only thickens. Its straight part gets no longer, and its faults stay where they are.
pub fn Tree.trunk_after(self, years: Years) -> Trunk {
  claim result.height == @height and result.faults == @faults
  claim result.girth - @girth == match @pace {
    :slow => years
    :usual => 3 * years
    :fast => 5 * years
  }

  Trunk { girth: @girth + years * @pace.girth_a_year, height: @height, faults: @faults }
}

// Takes in what was changed in a form, which showed `opened` and now has `typed`. Another tab may
// have changed the tree since the form opened.
pub fn Tree.with_changes(self, opened: Tree, typed: Tree) -> Tree {
  claim result.id == @id
  claim takes_change(result.name, @name, opened.name, typed.name)
  claim takes_change(result.girth, @girth, opened.girth, typed.girth)
  claim takes_change(result.height, @height, opened.height, typed.height)
  claim takes_change(result.pace, @pace, opened.pace, typed.pace)
  claim takes_change(result.is_kept, @is_kept, opened.is_kept, typed.is_kept)
  claim takes_fault_changes(
    result.faults,
    with_ids(@faults),
    with_ids(opened.faults),
    with_ids(typed.faults),
  )

  // A made-up tree becomes the family's own just when they name or measure it, and never goes back.
  spec is_described = typed.name != opened.name
    or typed.pace != opened.pace
    or (typed.girth, typed.height) != (opened.girth, opened.height)
    or typed.faults.map(without_id) != opened.faults.map(without_id)
  claim result.is_example == (@is_example and not is_described)

  only_marked = Tree {
    ..opened,
    id: typed.id,
    faults: typed.faults,
    is_kept: typed.is_kept,
    is_example: typed.is_example,
  }

  has_same_faults = typed.faults.map(without_id) == opened.faults.map(without_id)
  var tree = Tree { ..self, is_example: @is_example and typed == only_marked and has_same_faults }
  if typed.name != opened.name { tree.name = typed.name }
  if typed.girth != opened.girth { tree.girth = typed.girth }
  if typed.height != opened.height { tree.height = typed.height }
  if typed.pace != opened.pace { tree.pace = typed.pace }
  if typed.is_kept != opened.is_kept { tree.is_kept = typed.is_kept }
  tree.faults = merge_faults(with_ids(@faults), with_ids(opened.faults), with_ids(typed.faults))
  tree
}

// What the form changed is saved, and what it didn't touch stays as it is now.
spec fn takes_change<T: Equal>(saved: T, now: T, opened: T, typed: T) -> Bool {
  (typed == opened or saved == typed) and (typed != opened or saved == now)
}

fn with_ids(faults: [Fault]) -> List<Fault> {
  List.filled_by(faults.size, at => Fault { ..faults[at], id: faults[at].id_at(at) })
}

fn without_id(fault: Fault) -> Fault { Fault { ..fault, id: none } }

// The form's faults keep its order, and any others follow them.
fn merge_faults(now: [Fault], opened: [Fault], typed: [Fault]) -> List<Fault> {
  claim takes_fault_changes(result, now, opened, typed)

  untouched = now.filter(fault => not is_touched(fault.id, opened, typed))
  touched = typed.filter(
    fault => is_touched(fault.id, opened, typed) and not is_added_twice(fault, opened, untouched)
  )
  (touched + untouched).sorted_by(
    fault => typed.find_where(row => row.id == fault.id) else typed.size
  )
}

// Whether the form added, changed or removed the fault that has this id.
fn is_touched(id: Int?, opened: [Fault], typed: [Fault]) -> Bool {
  opened.any(fault => fault.id == id and not typed.has(fault))
    or typed.any(fault => fault.id == id and not opened.has(fault))
}

// Whether the form's fault is a new one, and another tab has meanwhile saved just the same.
fn is_added_twice(fault: Fault, opened: [Fault], untouched: [Fault]) -> Bool {
  opened.all(other => other.id != fault.id)
    and untouched.any(other => not opened.has(other) and without_id(other) == without_id(fault))
}

// Each fault is the form's if the form touched it, and otherwise as it is now. It's never both, and
// one that's added is only left out if the tree has the same from another tab.
spec fn takes_fault_changes(saved: [Fault], now: [Fault], opened: [Fault], typed: [Fault]) -> Bool {
  every fault: Fault {
    is_new = every other in opened { other.id != fault.id }
    is_left_alone = every other: Fault {
      if other.id == fault.id { opened.has(other) == typed.has(other) }
    }

    if is_left_alone {
      saved.count_of(fault) == now.count_of(fault)
    } else {
      saved.count_of(fault) == typed.count_of(fault)
        or (is_new and not saved.has(fault) and any other in saved {
          now.has(other)
            and not opened.has(other)
            and (other.kind, other.from, other.to) == (fault.kind, fault.from, fault.to)
        })
    }
  }
}
