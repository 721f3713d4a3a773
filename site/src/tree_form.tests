import random
import ./example { example_plot }
import ./trees { Trees }

fn filled() -> TreeForm {
  TreeForm { id: 1, name: " Elo ", girth: "110", height: "6,5" }
}

fn problem_with(kind: FaultKind, from: Str, to: Str) -> FaultProblem? {
  filled().fault_problem(FaultForm { id: 0, kind, from, to })
}

test "a filled form is read as a tree" {
  form = TreeForm {
    ..filled(),
    faults: [FaultForm { id: 0, kind: :bend, from: "3", to: "left over" }],
  }

  expect form.read() == Tree {
    id: 1,
    name: "Elo",
    girth: 110,
    height: 65,
    faults: [Fault { kind: :bend, from: 30, to: 30, id: 0 }],
  }
}

test "a tree's form reads back as that tree" {
  for tree in example_plot().trees.all {
    form = TreeForm.of(tree, show_metres)
    faults = tree.faults.map(fault => Fault { ..fault, id: 0 })
    expect form.read() == Tree { ..tree, faults, is_example: false }
  }
}

test "any tree's form reads back with each measurement and each fault where it was" (
  girth: Girth,
  pace: Pace,
  stretches: List<(FaultKind, Height, Height, Int)>,
) {
  var tree = Tree { id: 1, name: "Elo", girth, height: 1, pace }
  for (kind, a, b, id) in stretches {
    fault = Fault { kind: if a == b { :bend } else { kind }, from: min(a, b), to: max(a, b), id }
    tree.faults.push(if kind is :bend { Fault { ..fault, to: fault.from } } else { fault })
    tree.height = max(tree.height, fault.to)
  }

  mark = each(".", ",")
  expect TreeForm.of(tree, tenths => "{tenths / 10}{mark}{tenths % 10}").read() == tree
}

test "a girth in metres, or one that no teak has, isn't read" {
  expect TreeForm { ..filled(), girth: each("", "1.1", "19", "501") }.read() is none
}

test "a height in centimetres, or of nothing, isn't read" {
  expect TreeForm { ..filled(), height: each("", "650", "30.1", "0") }.read() is none
}

test "a fault has to be a stretch of the straight trunk" {
  expect problem_with(:rot, "0", "6.5") is none
  expect problem_with(:rot, "1", "") == :unreadable and problem_with(:bend, "", "2") == :unreadable
  expect problem_with(:knots, "2", "2") == :upside_down
    and problem_with(:rot, "3", "2") == :upside_down
  expect problem_with(:holes, "6", "6.6") == :past_top
  expect problem_with(:holes, "6.5", "6.6") == :above_trunk
    and problem_with(:bend, "350", "") == :above_trunk
}

test "a half-entered fault isn't dropped in silence" {
  expect TreeForm { ..filled(), faults: [FaultForm { id: 0, from: "1" }] }.read() is none
}

test "a tree needs a name that no other has" {
  elo = Tree { id: 1, name: "elo", girth: 50, height: 50 }
  expect filled().name_problem([elo]) is none
  expect filled().name_problem([Tree { ..elo, id: 2 }]) == :taken
  expect TreeForm { ..filled(), name: " " }.name_problem([]) == :blank
}

fn show_metres(tenths: Int) -> Text { "{tenths / 10}.{tenths % 10}" }

// `marks` says which fault on the real trunk each row is. `touched` has those changed or removed.
data OpenDialog { opened: Tree, form: TreeForm, marks: List<Int>, touched: Set<Int> = Set() }

// The model has the top of each fault, by its mark. No two faults are ever given the same top.
fn open_dialog(trees: Trees, model: Map<Int, Int>) -> OpenDialog {
  tree = trees.all[0]
  marks =
    tree.faults.flat_map(fault => model.keys().filter(mark => model.get(mark) == Int(fault.to)))
  OpenDialog { opened: tree, form: TreeForm.of(tree, show_metres), marks }
}

test "however three dialogs overlap, each fault is as the last one to touch it had it" (seed: u32) {
  var rng = random.new(seed)
  faults = [Fault { kind: :rot, from: 0, to: 1 }, Fault { kind: :knots, from: 0, to: 2 }]
  var trees = Trees.of([Tree { id: 1, name: "Elo", girth: 90, height: 300, faults }])
  var model = Map.of([1, 2], top => (top, top))
  var dialogs = List.filled(3, open_dialog(trees, model))
  for top in 10..50 {
    edit dialog = dialogs[rng.below(3)]
    at = rng.below(max(dialog.marks.size, 1))
    match rng.below(5) {
      0 | 1 if at < dialog.marks.size => {
        dialog.form.faults[at].to = show_metres(top)
        _ = dialog.touched.add(dialog.marks[at])
      }
      2 if at < dialog.marks.size => {
        _ = dialog.form.faults.remove(at)
        _ = dialog.touched.add(dialog.marks.remove(at))
      }
      3 => {
        dialog.form.faults.push(FaultForm { id: top, from: "0", to: show_metres(top) })
        dialog.marks.push(top)
        _ = dialog.touched.add(top)
      }
      else => {
        typed = dialog.form.read() else panic("the form has a mistake")
        trees.save(dialog.opened, typed)
        for mark in dialog.touched {
          _ = model.swap_remove(mark)
          if dialog.marks.find(mark) is some(row) { model[mark] = typed.faults[row].to }
        }

        expect trees.all[0].faults.map(fault => Int(fault.to)).sorted() == model.values().sorted()
        dialog = open_dialog(trees, model)
      }
    }
  }
}
