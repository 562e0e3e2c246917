// Spreads heights along the edges of a graph that's too large to build. A height is any number that
// only grows as it's passed on, such as the size that a field needs.

// A claim can say that a named function returns, but not that a closure does.
fn successors<N: Owned>(node: N, next: fn(N) -> List<N>) -> List<N> { next(node) }

// Gives each node the highest height of any start that leads to it. A height only passes through
// the nodes whose floor it's above, and the result leaves out the others.
pub fn spread<N: Key + Copy + Owned>(
  starts: [(N, Int)],
  floor: fn(N) -> Int,
  next: fn(N) -> List<N>,
) -> Map<N, Int> {
  claim every node, height in result { height > floor(node) and successors(node, next) returns _ }
  claim is_enough(result, starts, floor, next)

  // No height is higher than it has to be.
  claim every other: Map<N, Int> {
    if is_enough(other, starts, floor, next) { is_at_most(result, other, floor) }
  }

  var heights = Map<N, Int>()

  // The highest go first, so that no node is raised twice.
  ordered = starts.sorted_by(each => each.1)
  for at, (start, height) in reverse ordered {
    invariant every node, known in heights {
      known > floor(node) and successors(node, next) returns _
    }

    invariant is_enough(heights, ordered[at..], floor, next)
    invariant every other: Map<N, Int> {
      if is_enough(other, starts, floor, next) { is_at_most(heights, other, floor) }
    }

    prove starts.has(ordered[at])
    var pending: List<N> = [start]
    while pending.pop() is some(node) {
      invariant every each, known in heights {
        known > floor(each) and successors(each, next) returns _
      }

      invariant every done in ordered[at + 1..] {
        (heights.get(done.0) else floor(done.0)) >= done.1
      }

      invariant (heights.get(start) else floor(start)) >= height or pending.has(start)
      invariant every each, known in heights {
        every after in successors(each, next) {
          (heights.get(after) else floor(after)) >= known
            or (known <= height and pending.has(after))
        }
      }

      invariant every other: Map<N, Int> {
        if is_enough(other, starts, floor, next) {
          is_at_most(heights, other, floor)
            and every each in pending { (other.get(each) else floor(each)) >= height }
        }
      }

      if height <= (heights.get(node) else floor(node)) { continue }

      following = successors(node, next)
      prove every other: Map<N, Int> {
        if is_enough(other, starts, floor, next) {
          other.get(node) is some(high) and high >= height
        }
      }

      prove every other: Map<N, Int> {
        if is_enough(other, starts, floor, next) {
          every each in following { (other.get(each) else floor(each)) >= height }
        }
      }

      heights[node] = height
      pending.append(following)
    }
  }

  heights
}

// Whether each start has its height, and each height has been passed on.
pub spec fn is_enough<N: Key + Copy + Owned>(
  heights: Map<N, Int>,
  starts: [(N, Int)],
  floor: fn(N) -> Int,
  next: fn(N) -> List<N>,
) -> Bool {
  every start in starts { (heights.get(start.0) else floor(start.0)) >= start.1 }
    and every node, height in heights {
      if successors(node, next) returns after {
        every other in after { (heights.get(other) else floor(other)) >= height }
      }
    }
}

// Whether no node is higher than it is in `other`.
pub spec fn is_at_most<N: Key + Copy + Owned>(
  heights: Map<N, Int>,
  other: Map<N, Int>,
  floor: fn(N) -> Int,
) -> Bool {
  every node, height in heights { height <= (other.get(node) else floor(node)) }
}

test "a height goes round a cycle, and stops at a higher floor" {
  // The nodes 0 to 4 make a ring, and only 3 has a floor.
  heights = spread(
    [(0, 5), (1, 7), (4, 2)],
    node => if node == 3 { 7 } else { 0 },
    node => [(node + 1) % 5],
  )
  expect heights == Map.of_pairs([(0, 5), (1, 7), (2, 7), (4, 2)])
}
