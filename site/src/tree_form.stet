// A tree's measurements as they're being typed, and what's wrong with them.
import unicode
import ./entry { read_metres, read_whole }
import ./fault_ids { id_at }
import ./names { NameProblem }
import ./tree { Girth, Pace, Tree }
import ./trunk { Fault, FaultKind, Height, max_height }

pub data FaultForm { key id: Int, kind: FaultKind = :rot, from: Text = "", to: Text = "" }

pub data TreeForm {
  id: Int,
  name: Text,
  girth: Text = "",
  height: Text = "",
  faults: List<FaultForm> = [],
  pace: Pace = :usual,
  is_kept: Bool = false,
}

pub type FaultProblem = unreadable | upside_down | past_top | above_trunk

// It starts with a name such as "Tree 5", where `word` is "Tree" in the reader's language.
pub fn TreeForm.for_new_tree(id: Int, trees: [Tree], word: Str) -> TreeForm {
  free = names.free_number(trees.size + 1, number => numbered(word, number), id, trees)
  TreeForm { id, name: numbered(word, free) }
}

fn numbered(word: Str, number: Int) -> Text { "{word} {number}" }

// `show_metres` writes tenths of a metre in the reader's way.
pub fn TreeForm.of(tree: Tree, show_metres: fn(Int) -> Text) -> TreeForm {
  claim result.id == tree.id and result.is_kept == tree.is_kept and result.pace == tree.pace
  claim result.faults.map(fault => fault.kind) == tree.faults.map(fault => fault.kind)
  claim every at in 0..tree.faults.size { result.faults[at].id == id_at(at, tree.faults) }

  var faults = List<FaultForm>()
  for at, fault in tree.faults {
    to = if fault.kind is :bend { "" } else { show_metres(fault.to) }
    faults.push(FaultForm {
      id: id_at(at, tree.faults),
      kind: fault.kind,
      from: show_metres(fault.from),
      to,
    })
  }

  TreeForm {
    id: tree.id,
    name: tree.name,
    girth: "{tree.girth}",
    height: show_metres(tree.height),
    faults,
    pace: tree.pace,
    is_kept: tree.is_kept,
  }
}

// Two trees with one name could get the wrong one felled.
pub fn TreeForm.name_problem(self, trees: [Tree]) -> NameProblem? {
  names.problem_with(@name, @id, trees)
}

pub fn TreeForm.read_girth(self) -> Girth? { Girth.of(try read_whole(@girth)) }

pub fn TreeForm.read_height(self) -> Height? {
  height = try read_metres(@height)
  if height == 0 { none } else { Height.of(height) }
}

fn FaultForm.read(self, trunk_height: Height?) -> Fault fails FaultProblem {
  from = read_metres(@from) else fail FaultProblem.unreadable
  to = if @kind is :bend { from } else { read_metres(@to) else fail FaultProblem.unreadable }
  if @kind is not :bend and to <= from { fail FaultProblem.upside_down }
  top = trunk_height else max_height
  if from < top < to { fail FaultProblem.past_top }
  if to > top { fail FaultProblem.above_trunk }
  Fault { kind: @kind, from, to, id: @id }
}

pub fn TreeForm.fault_problem(self, fault: FaultForm) -> FaultProblem? {
  // Nobody is told that a fault doesn't matter if a log could have some of it.
  claim if result == :above_trunk and @read_height() is some(height) {
    read_metres(fault.from) is some(from) and from >= height
  }

  _ = fault.read(@read_height()) catch problem { return problem }
  none
}

// Returns none until every measurement can be read. It doesn't mind about the name.
pub fn TreeForm.read(self) -> Tree? {
  claim (result is none)
    == (@read_girth() is none
      or @read_height() is none
      or any fault in @faults { @fault_problem(fault) is not none })
  claim if result is some(tree) {
    tree.id == @id
      and tree.is_kept == @is_kept
      and tree.pace == @pace
      and not tree.is_example
      and read_whole(@girth) == Int(tree.girth)
      and read_metres(@height) == Int(tree.height)
  }

  // No fault is dropped or moved, since its wood would then be counted as sound.
  claim if result is some(tree) {
    tree.faults.size == @faults.size
      and every at, typed in @faults { is_read_as(typed, tree.faults[at]) }
  }

  height = try @read_height()
  var faults = List<Fault>()
  for fault in @faults {
    faults.push(fault.read(height) catch _ { return none })
  }

  Tree {
    id: @id,
    name: unicode.trim(@name),
    girth: try @read_girth(),
    height,
    faults,
    pace: @pace,
    is_kept: @is_kept,
  }
}

spec fn is_read_as(typed: FaultForm, fault: Fault) -> Bool {
  fault.id == typed.id
    and fault.kind == typed.kind
    and read_metres(typed.from) == Int(fault.from)
    and read_metres(if typed.kind is :bend { typed.from } else { typed.to }) == Int(fault.to)
}
