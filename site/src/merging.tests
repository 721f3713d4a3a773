import ./trunk { Height }

fn rot(from: Height) -> Fault { Fault { kind: :rot, from, to: from + 5, id: from } }

test "two forms that change different things both have their way" {
  opened = Tree { id: 1, name: "Elo", girth: 90, height: 50, faults: [rot(0), rot(10)] }
  now = Tree { ..opened, height: 60, faults: [rot(0), rot(20)] }
  typed = Tree { ..opened, girth: 95, faults: [rot(10), rot(30)] }
  expect merge(now, opened, typed)
    == Tree { ..opened, girth: 95, height: 60, faults: [rot(30), rot(20)] }
}

test "where both change one measurement, the one that's saved last wins" {
  opened = Tree { id: 1, name: "Elo", girth: 90, height: 50 }
  expect merge(Tree { ..opened, girth: 91 }, opened, Tree { ..opened, girth: 92 }).girth == 92
}

fn elo(faults: [Fault]) -> Tree { Tree { id: 1, name: "Elo", girth: 90, height: 50, faults } }

test "a fault that's changed comes back if another tab removed it, and stays in its place" {
  longer = Fault { ..rot(0), to: 8 }
  saved = merge(elo([rot(10)]), elo([rot(0), rot(10)]), elo([longer, rot(10)]))
  expect saved == elo([longer, rot(10)])
}

test "a fault that another tab added in place of one isn't taken for that one" {
  longer = Fault { ..rot(0), to: 8 }
  added = Fault { ..rot(0), to: 6, id: 7 }
  expect merge(elo([added]), elo([rot(0)]), elo([longer])) == elo([longer, added])
}

test "a fault that both tabs add is saved once, though one form may have two that are the same" {
  twin = Fault { ..rot(0), id: 7 }
  expect merge(elo([rot(0)]), elo([]), elo([twin])) == elo([rot(0)])
  expect merge(elo([rot(0)]), elo([rot(0)]), elo([rot(0), twin])) == elo([rot(0), twin])
}

test "two faults that were saved the same, with no ids, are changed one at a time" {
  twin = Fault { ..rot(0), id: none }
  (first, second) = (Fault { ..twin, to: 8, id: 0 }, Fault { ..twin, to: 9, id: 1 })
  opened = elo([twin, twin])
  now = merge(opened, opened, elo([first, Fault { ..twin, id: 1 }]))
  expect merge(now, opened, elo([Fault { ..twin, id: 0 }, second])) == elo([first, second])
}

test "a made-up tree stays made up if its faults only get ids" {
  opened = Tree { ..elo([Fault { ..rot(0), id: none }]), is_example: true }
  expect merge(opened, opened, elo([rot(0)])).is_example
  expect not merge(opened, opened, elo([Fault { ..rot(0), to: 8 }])).is_example
}
