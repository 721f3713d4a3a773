fn rot(from: Height) -> Fault { Fault { kind: :rot, from, to: from + 5 } }

test "two forms that change different things both have their way" {
  opened = Tree { id: 1, name: "Elo", girth: 90, height: 50, faults: [rot(0), rot(10)] }
  now = Tree { ..opened, height: 60, faults: [rot(0), rot(20)] }
  typed = Tree { ..opened, girth: 95, faults: [rot(10), rot(30)] }
  expect now.with_changes(opened, typed)
    == Tree { ..opened, girth: 95, height: 60, faults: [rot(30), rot(20)] }
}

test "where both change one measurement, the one that's saved last wins" {
  opened = Tree { id: 1, name: "Elo", girth: 90, height: 50 }
  expect Tree { ..opened, girth: 91 }.with_changes(opened, Tree { ..opened, girth: 92 }).girth == 92
}
