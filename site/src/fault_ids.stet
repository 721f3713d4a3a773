// How a save tells a tree's faults apart, though their kinds and heights may have changed.
//
// A fault that's added in a form gets a random id, and keeps it when it's measured again. The
// example's faults have none, and nor have those that were saved before faults had ids. Such a
// fault goes by its place among the tree's. Every tab agrees on that, and the first to save the
// tree's form makes it the fault's id for good.
import ./trunk { Fault }

// A random id can't clash with one that another tab gives out.
pub fn new_id() -> Int { Random.below(1 << 50) }

pub fn id_at(place: Size, faults: [Fault]) -> Int { faults[place].id else place }

pub fn with_ids(faults: [Fault]) -> List<Fault> {
  List.filled_by(faults.size, place => Fault { ..faults[place], id: id_at(place, faults) })
}

// Just what was measured. A fault that's entered again, or has only been given its id, is the same.
pub fn without_id(fault: Fault) -> Fault { Fault { ..fault, id: none } }
