// Finds every value that the moves can put anywhere, if they run in any order and any number of
// times.
import ./batch { Batch }
import ./move { Move, Outcome }
import ./value { Value }

// A value that can turn up, and how: the step numbered `step` makes it from the value numbered
// `from`.
pub data Link { from: Size, step: Size }

// A source's own value has no link.
pub data Reached { value: Value, link: Link? }

// Whether the move sends any of the value. A field that holds only a number's padding zeros is a
// harmless overlay if the layout has a field for the whole number. If it hasn't, the layout is out
// of step with the data, and the move sends those zeros in place of the number.
pub fn sends(batch: Batch, move: Move, value: Value) -> Bool {
  move.sender.area == value.area
    and move.sender.bytes.overlaps(value.bytes)
    and (value.has_digits_in(move.sender.bytes)
      or not batch.areas[value.area].fields.has(value.bytes))
}

// What the step numbered `step` does to the value, which is nothing if it doesn't send it.
pub fn outcome(batch: Batch, step: Size, value: Value) -> Outcome {
  move = batch.steps[step].move
  if sends(batch, move, value) { move.carry(value) } else { Outcome { losses: [], arrival: none } }
}

// For each area, the numbers of the steps that send from it.
pub fn steps_by_area(batch: Batch) -> List<List<Size>> {
  var steps = List.filled(batch.areas.size, List<Size>())
  for index, step in batch.steps { steps[step.move.sender.area].push(index) }
  steps
}

// Searches breadth first, so each value's links make a shortest path from a source.
pub fn reach(batch: Batch) -> List<Reached> {
  steps = steps_by_area(batch)
  var reached = batch.sources.map(value => Reached { value, link: none })
  var seen = Set<Value>(), next = 0
  while next < reached.size {
    value = reached[next].value
    for step in steps[value.area] {
      if outcome(batch, step, value).arrival is some(arrival) and seen.add(arrival) {
        reached.push(Reached { value: arrival, link: Link { from: next, step } })
      }
    }

    next += 1
  }

  reached
}

// A step of a path, and the value that it leaves in its receiver.
pub data Hop { step: Size, value: Value }

// The steps from a source to the value numbered `last`.
pub fn path_to(reached: [Reached], last: Size) -> List<Hop> {
  var hops = List<Hop>(), at = last
  while reached[at].link is some(link) {
    hops.push(Hop { step: link.step, value: reached[at].value })
    at = link.from
  }

  hops.reversed()
}
