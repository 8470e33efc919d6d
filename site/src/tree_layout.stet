// Where each plate goes in a family tree. Each generation has a column, and each plate that has no
// daughters has a row of its own. A parent is level with the middle of its daughters.

pub data Link { number: Int, parent: Int? }

// Returns each plate's row. The links have to be in order of number, which puts every parent
// before its daughters. A plate whose parent is left out begins a family.
pub fn rows(links: [Link]) -> Map<Int, F64> {
  heights = heights_of(links)

  // `next_free` has the first row that's left for each plate's daughters.
  var placed = Map<Int, F64>(), next_free = Map<Int, Int>(), next_family = 0
  for link in links {
    height = heights.get(link.number) else panic("every plate has a height")
    var top = next_family
    if link.parent is some(parent) and next_free.get(parent) is some(free) {
      top = free
      next_free[parent] = top + height
    } else {
      next_family += height
    }

    next_free[link.number] = top
    placed[link.number] = F64(top) + F64(height - 1) / 2.0
  }

  placed
}

// How many rows each plate takes, together with its descendants.
fn heights_of(links: [Link]) -> Map<Int, Int> {
  var heights = Map<Int, Int>()
  for link in reverse links {
    height = copy heights.get_or_insert(link.number, 1)
    if link.parent is some(parent) { heights.get_or_insert(parent, 0) += height }
  }

  heights
}
