// Spreads levels, such as sizes, along the edges of a graph that's too large to build.

// Gives each node the highest level of any start that leads to it. A level only passes through the
// nodes whose floor it's above, and the result leaves out the others.
pub fn spread<N: Key + Copy + Owned>(
  starts: [(N, Int)],
  floor: fn(N) -> Int,
  next: fn(N) -> List<N>,
) -> Map<N, Int> {
  var levels = Map<N, Int>()

  // The highest go first, so that no node is raised twice.
  for (start, level) in reverse starts.sorted_by(each => each.1) {
    var pending: List<N> = [start]
    while pending.pop() is some(node) {
      if level <= (levels.get(node) else floor(node)) { continue }

      levels[node] = level
      pending.append(next(node))
    }
  }

  levels
}

test "a level goes round a cycle, and stops at a higher floor" {
  // The nodes 0 to 4 make a ring, and only 3 has a floor.
  levels = spread(
    [(0, 5), (1, 7), (4, 2)],
    node => if node == 3 { 7 } else { 0 },
    node => [(node + 1) % 5],
  )
  expect levels == Map.of_pairs([(0, 5), (1, 7), (2, 7), (4, 2)])
}
