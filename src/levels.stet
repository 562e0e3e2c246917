// Spreads levels, such as sizes, along the edges of a graph that's too large to build.

// A claim can say that a named function returns, but not that a closure does.
fn successors<N: Owned>(node: N, next: fn(N) -> List<N>) -> List<N> { next(node) }

// Gives each node the highest level of any start that leads to it. A level only passes through the
// nodes whose floor it's above, and the result leaves out the others.
pub fn spread<N: Key + Copy + Owned>(
  starts: [(N, Int)],
  floor: fn(N) -> Int,
  next: fn(N) -> List<N>,
) -> Map<N, Int> {
  claim every node, level in result { level > floor(node) and successors(node, next) returns _ }
  claim is_enough(result, starts, floor, next)

  // No level is higher than it has to be.
  claim every other: Map<N, Int> {
    if is_enough(other, starts, floor, next) { is_within(result, other, floor) }
  }

  var levels = Map<N, Int>()

  // The highest go first, so that no node is raised twice.
  ordered = starts.sorted_by(each => each.1)
  for at, (start, level) in reverse ordered {
    invariant every node, known in levels {
      known > floor(node) and successors(node, next) returns _
    }

    invariant is_enough(levels, ordered[at..], floor, next)
    invariant every other: Map<N, Int> {
      if is_enough(other, starts, floor, next) { is_within(levels, other, floor) }
    }

    prove starts.has(ordered[at])
    var pending: List<N> = [start]
    while pending.pop() is some(node) {
      invariant every each, known in levels {
        known > floor(each) and successors(each, next) returns _
      }

      invariant every done in ordered[at + 1..] {
        (levels.get(done.0) else floor(done.0)) >= done.1
      }

      invariant (levels.get(start) else floor(start)) >= level or pending.has(start)
      invariant every each, known in levels {
        every after in successors(each, next) {
          (levels.get(after) else floor(after)) >= known or (known <= level and pending.has(after))
        }
      }

      invariant every other: Map<N, Int> {
        if is_enough(other, starts, floor, next) {
          is_within(levels, other, floor)
            and every each in pending { (other.get(each) else floor(each)) >= level }
        }
      }

      if level <= (levels.get(node) else floor(node)) { continue }

      following = successors(node, next)
      prove every other: Map<N, Int> {
        if is_enough(other, starts, floor, next) { other.get(node) is some(high) and high >= level }
      }

      prove every other: Map<N, Int> {
        if is_enough(other, starts, floor, next) {
          every each in following { (other.get(each) else floor(each)) >= level }
        }
      }

      levels[node] = level
      pending.append(following)
    }
  }

  levels
}

// Whether each start has its level, and each level has been passed on.
pub spec fn is_enough<N: Key + Copy + Owned>(
  levels: Map<N, Int>,
  starts: [(N, Int)],
  floor: fn(N) -> Int,
  next: fn(N) -> List<N>,
) -> Bool {
  every start in starts { (levels.get(start.0) else floor(start.0)) >= start.1 }
    and every node, level in levels {
      if successors(node, next) returns after {
        every other in after { (levels.get(other) else floor(other)) >= level }
      }
    }
}

pub spec fn is_within<N: Key + Copy + Owned>(
  levels: Map<N, Int>,
  other: Map<N, Int>,
  floor: fn(N) -> Int,
) -> Bool {
  every node, level in levels { level <= (other.get(node) else floor(node)) }
}

test "a level goes round a cycle, and stops at a higher floor" {
  // The nodes 0 to 4 make a ring, and only 3 has a floor.
  levels = spread(
    [(0, 5), (1, 7), (4, 2)],
    node => if node == 3 { 7 } else { 0 },
    node => [(node + 1) % 5],
  )
  expect levels == Map.of_pairs([(0, 5), (1, 7), (2, 7), (4, 2)])
}
