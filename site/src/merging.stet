// Saves just what was changed in a tree's form, so that another tab's changes aren't rubbed out.
import ./fault_ids { with_ids, without_id }
import ./tree { Tree }
import ./trunk { Fault }

// The form showed `opened`, and has `typed`. The tree that's saved has meanwhile become `now`.
pub fn merge(now: Tree, opened: Tree, typed: Tree) -> Tree {
  claim result.id == now.id
  claim takes_change(result.name, now.name, opened.name, typed.name)
  claim takes_change(result.girth, now.girth, opened.girth, typed.girth)
  claim takes_change(result.height, now.height, opened.height, typed.height)
  claim takes_change(result.pace, now.pace, opened.pace, typed.pace)
  claim takes_change(result.is_kept, now.is_kept, opened.is_kept, typed.is_kept)
  claim takes_fault_changes(
    result.faults,
    with_ids(now.faults),
    with_ids(opened.faults),
    with_ids(typed.faults),
  )

  // A made-up tree becomes the family's own just when they name or measure it, and never goes back.
  spec is_described = typed.name != opened.name
    or typed.pace != opened.pace
    or (typed.girth, typed.height) != (opened.girth, opened.height)
    or typed.faults.map(without_id) != opened.faults.map(without_id)
  claim result.is_example == (now.is_example and not is_described)

  var tree = Tree { ..now, is_example: now.is_example and not is_named_or_measured(opened, typed) }
  if typed.name != opened.name { tree.name = typed.name }
  if typed.girth != opened.girth { tree.girth = typed.girth }
  if typed.height != opened.height { tree.height = typed.height }
  if typed.pace != opened.pace { tree.pace = typed.pace }
  if typed.is_kept != opened.is_kept { tree.is_kept = typed.is_kept }
  tree.faults = merge_faults(with_ids(now.faults), with_ids(opened.faults), with_ids(typed.faults))
  tree
}

// What the form changed is saved, and what it didn't touch stays as it is now.
spec fn takes_change<T: Equal>(saved: T, now: T, opened: T, typed: T) -> Bool {
  (typed == opened or saved == typed) and (typed != opened or saved == now)
}

// A keep mark doesn't count, since anyone who tries the example may set one.
fn is_named_or_measured(opened: Tree, typed: Tree) -> Bool {
  typed.name != opened.name
    or typed.girth != opened.girth
    or typed.height != opened.height
    or typed.pace != opened.pace
    or typed.faults.map(without_id) != opened.faults.map(without_id)
}

// The form's faults keep its order, and any others follow them.
fn merge_faults(now: [Fault], opened: [Fault], typed: [Fault]) -> List<Fault> {
  claim takes_fault_changes(result, now, opened, typed)

  untouched = now.filter(fault => not is_touched(fault.id, opened, typed))
  touched = typed.filter(
    fault => is_touched(fault.id, opened, typed) and not is_added_twice(fault, opened, untouched)
  )
  (touched + untouched).sorted_by(
    fault => typed.find_where(row => row.id == fault.id) else typed.size
  )
}

// Whether the form added, changed or removed the fault that has this id.
fn is_touched(id: Int?, opened: [Fault], typed: [Fault]) -> Bool {
  opened.any(fault => fault.id == id and not typed.has(fault))
    or typed.any(fault => fault.id == id and not opened.has(fault))
}

// Whether the form's fault is a new one, and another tab has meanwhile saved just the same.
fn is_added_twice(fault: Fault, opened: [Fault], untouched: [Fault]) -> Bool {
  opened.all(other => other.id != fault.id)
    and untouched.any(other => not opened.has(other) and without_id(other) == without_id(fault))
}

// Each fault is the form's if the form touched it, and otherwise as it is now. It's never both, and
// one that's added is only left out if the tree has the same from another tab.
spec fn takes_fault_changes(saved: [Fault], now: [Fault], opened: [Fault], typed: [Fault]) -> Bool {
  every fault: Fault {
    is_new = every other in opened { other.id != fault.id }
    is_left_alone = every other: Fault {
      if other.id == fault.id { opened.has(other) == typed.has(other) }
    }

    if is_left_alone {
      saved.count_of(fault) == now.count_of(fault)
    } else {
      saved.count_of(fault) == typed.count_of(fault)
        or (is_new and not saved.has(fault) and any other in saved {
          now.has(other)
            and not opened.has(other)
            and (other.kind, other.from, other.to) == (fault.kind, fault.from, fault.to)
        })
    }
  }
}
