fn small_room() -> Room {
  nodes: List<Node> = [
    Node { name: "A", kind: :feed },
    Node { name: "B", kind: :feed },
    Node { name: "panel", kind: :breaker(rating: 100_000, parent: 1) },
    Node { name: "strip", kind: :breaker(rating: 20_000, parent: 2) },
    Node { name: "ats", kind: :switch(rating: 15_000, preferred: 3, backup: 0) },
  ]
  Room(80, nodes, [])
}

test "a path leads from an outlet up to its feed" {
  expect small_room().path(none, 3) == [3, 2, 1]
  expect small_room().path(none, 0) == [0]
}

test "a path takes a switch's backup only if the preferred input has no power" {
  expect small_room().path(each(none, 0), 4) == [4, 3, 2, 1]
  expect small_room().path(each(1, 2, 3), 4) == [4, 0]
}

test "a breaker has a limit, and a feed has none" {
  expect small_room().limit(3) == 16_000
  expect small_room().limit(1) is none
}

test "a device has one outlet for each cord" {
  single = Device { name: "kvm", draw: :milliamps(1), cords: :single(2) }
  dual = Device { name: "web", draw: :milliamps(1), cords: :dual(2, 3) }
  expect single.outlet(:first) == 2 and single.outlet(:second) is none
  expect dual.outlet(:first) == 2 and dual.outlet(:second) == 3
}
