test "a parent is level with the middle of its daughters, and a second family goes below" {
  parents: List<Int?> = [none, 1, 1, 2, 2, none]
  placed = rows(List.filled_by(6, i => Link { number: i + 1, parent: parents[i] }))
  expect placed.values() == [1.0, 0.5, 2.0, 0.0, 1.0, 3.0]
  expect rows([]).size == 0
}

test "two plates of one generation never overlap" (choices: List<u8>) {
  var links = List<Link>(), depths = List<Int>()
  for number, choice in choices {
    pick = Int(choice) % (number + 1)
    parent = if pick == number { none } else { some(pick) }
    links.push(Link { number, parent })
    depths.push(if pick == number { 0 } else { depths[pick] + 1 })
  }

  placed = rows(links).values()
  for first in 0..links.size {
    for second in 0..first {
      expect depths[first] != depths[second] or (placed[first] - placed[second]).abs() >= 1.0
    }
  }
}
