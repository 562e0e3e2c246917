// Finds every value that the moves can put anywhere, if they run in any order and any number of
// times.
//
// A function `f` is proved to agree with the `f_spec` below it, which states the same rule in its
// own way. Keep the two apart, so that one slip can't change both.
import ./batch { Batch }
import ./layout { Element }
import ./move { Loss, Move, Outcome }
import ./step_index { StepIndex, touches }
import ./value { Value }

// A value that can turn up, and how: the step numbered `step` makes it from the value numbered
// `from`.
pub data Link { from: Size, step: Size }

// A source's own value has no link.
pub data Reached { value: Value, link: Link? }

// Some moves are only losses if the layout is out of step with the data. A field that suits the
// value shows that it isn't, and so excuses them, unless its overlay is unused or only cleared.
fn has_excuse(batch: Batch, value: Value, is_suitable: fn(Element) -> Bool) -> Bool {
  batch.areas[value.area].elements.any(element => element.can_excuse and is_suitable(element))
}

// Whether the layout has a numeric field for all of the number.
fn has_own_field(batch: Batch, value: Value) -> Bool {
  claim result == has_own_field_spec(batch, value)

  has_excuse(batch, value, element => value.is_own_field(element.picture, element.bytes))
}

spec fn has_own_field_spec(batch: Batch, value: Value) -> Bool {
  value.area < batch.areas.size and any element in batch.areas[value.area].elements {
    element.can_excuse and value.is_own_field_spec(element.picture, element.bytes)
  }
}

// Whether the layout has such a field that also reads the number's digits in their right places.
fn has_right_field(batch: Batch, value: Value) -> Bool {
  claim result == has_right_field_spec(batch, value)

  has_excuse(batch, value, element => value.is_right_field(element.picture, element.bytes))
}

spec fn has_right_field_spec(batch: Batch, value: Value) -> Bool {
  value.area < batch.areas.size and any element in batch.areas[value.area].elements {
    element.can_excuse and value.is_right_field_spec(element.picture, element.bytes)
  }
}

// Whether the move sends any of the value. A field that holds only a number's padding zeros is a
// harmless overlay if the number has its own field. If it hasn't, the layout is out of step with
// the data, and the move sends those zeros in place of the number.
pub fn sends(batch: Batch, move: Move, value: Value) -> Bool {
  claim result == sends_spec(batch, move, value)

  move.sender.area == value.area
    and move.sender.bytes.overlaps(value.bytes)
    and not (value.is_padding(move.sender.bytes) and has_own_field(batch, value))
}

// Each move that takes any of a value's bytes is followed, with this one exception.
spec fn sends_spec(batch: Batch, move: Move, value: Value) -> Bool {
  sent = move.sender.bytes
  is_excused = value.is_padding_spec(sent) and has_own_field_spec(batch, value)
  move.sender.area == value.area
    and max(sent.start, value.bytes.start) < min(sent.end, value.bytes.end)
    and not is_excused
}

// A text field that's longer than a number may be a buffer for a whole record, so it doesn't show
// that the program knows where the number is.
fn is_field_for(element: Element, value: Value) -> Bool {
  is_number_in_text = element.picture.usage is :text and value.picture.usage is not :text
  if is_number_in_text { element.bytes == value.bytes } else { value.lies_within(element.bytes) }
}

// Whether the move stores over part of a value that lies across the layout's fields. A program
// that has a field for the value, or replaces all of it, is taken to know what it's doing.
fn overwrites(batch: Batch, move: Move, value: Value) -> Bool {
  claim result == overwrites_spec(batch, move, value)

  move.receiver.area == value.area
    and move.receiver.bytes.overlaps(value.bytes)
    and not value.lies_within(move.receiver.bytes)
    and not has_excuse(batch, value, element => is_field_for(element, value))
}

spec fn overwrites_spec(batch: Batch, move: Move, value: Value) -> Bool {
  stored = move.receiver.bytes
  has_field = value.area < batch.areas.size and any element in batch.areas[value.area].elements {
    element.can_excuse
      and if element.picture.usage is :text and value.picture.usage is not :text {
        element.bytes == value.bytes
      } else {
        value.lies_within_spec(element.bytes.start, element.bytes.end)
      }
  }

  move.receiver.area == value.area
    and max(stored.start, value.bytes.start) < min(stored.end, value.bytes.end)
    and not value.lies_within_spec(stored.start, stored.end)
    and not has_field
}

// The loss if the move reads a number with its point in the wrong place. A program that has a field
// which reads it rightly is taken to mean that, as with cents that overlay an amount.
fn misreading(batch: Batch, move: Move, value: Value) -> Loss? {
  claim (result is not none)
    == (sends_spec(batch, move, value)
      and move.misplacement(value) != 0
      and not has_right_field_spec(batch, value))
  claim if result is some(loss) {
    loss == Loss { kind: :misread, count: move.misplacement(value).abs(), stage: :reading, value }
  }

  if not sends(batch, move, value) { return none }

  shift = move.misplacement(value)
  if shift == 0 or has_right_field(batch, value) { return none }

  Loss { kind: :misread, count: shift.abs(), stage: :reading, value }
}

// What the step numbered `step` does by sending the value, which is nothing if it doesn't send it.
// `outcome` and `arrival` share this, so they can't disagree about where a value goes.
fn carried(batch: Batch, step: Size, value: Value) -> Outcome {
  spec listed = batch.steps[step].move
  claim if sends_spec(batch, listed, value) {
    result == listed.carry(value)
  } else {
    result.losses.is_empty() and result.arrival is none
  }

  // Whatever the layout, a move that takes even one digit delivers them all or reports a loss.
  claim every place: Int {
    if listed.sender.area == value.area
        and value.has_digit_in(place, listed.sender.bytes.start, listed.sender.bytes.end) {
      not result.losses.is_empty()
        or (result.arrival is some(made) and listed.delivers_all(made, value))
    }
  }

  move = batch.steps[step].move
  if sends(batch, move, value) { move.carry(value) } else { Outcome { losses: [], arrival: none } }
}

// All that the step does to the value: what `carried` gives, and any misreading or storing over.
pub fn outcome(batch: Batch, step: Size, value: Value) -> Outcome {
  spec listed = batch.steps[step].move
  claim if not result.losses.is_empty() { step < batch.steps.size and touches(listed, value) }
  claim result.arrival == carried(batch, step, value).arrival
  claim result.losses
    == carried(batch, step, value).losses
      + (if misreading(batch, listed, value) is some(loss) { [loss] } else { [] })
      + if overwrites_spec(batch, listed, value) { listed.overwrite(value) } else { [] }

  // A number that's read as one keeps its size, or has a loss, unless a field reads it rightly.
  claim if sends_spec(batch, listed, value) and listed.reads_as_number(value) {
    (result.arrival is some(made) and made.shape.places == value.shape.places)
      or not result.losses.is_empty()
      or has_right_field_spec(batch, value)
  }

  // A constant, which has no bytes, sends nothing. It only harms a value that it clears part of.
  claim if listed.sender.bytes.is_empty() {
    cleared = listed.receiver.bytes
    result.arrival is none and every loss in result.losses {
      loss.stage is :overwriting
        and loss.value == value
        and listed.receiver.area == value.area
        and cleared.overlaps(value.bytes)
        and not value.lies_within_spec(cleared.start, cleared.end)
    }
  }

  move = batch.steps[step].move
  var all = carried(batch, step, value)
  if misreading(batch, move, value) is some(loss) { all.losses.push(loss) }
  if overwrites(batch, move, value) { all.losses.append(move.overwrite(value)) }
  all
}

// What the step leaves of the value in its receiver. That's all that the search needs of `outcome`,
// so this spares it looking through the layout for a misreading or a storing over.
pub fn arrival(batch: Batch, step: Size, value: Value) -> Value? {
  claim if result is not none {
    step < batch.steps.size and touches(batch.steps[step].move, value)
  }

  spec move = batch.steps[step].move
  claim result == if sends_spec(batch, move, value) { move.carry(value).arrival } else { none }

  carried(batch, step, value).arrival
}

// Whether each value is a source's, or is what a step makes of an earlier one.
pub spec fn is_linked(batch: Batch, reached: [Reached]) -> Bool {
  every index in 0..reached.size {
    match reached[index].link {
      none => index < batch.sources.size and reached[index].value == batch.sources[index]
      some(link) => link.from < index
        and arrival(batch, link.step, reached[link.from].value) == reached[index].value
    }
  }
}

spec fn includes(reached: [Reached], value: Value) -> Bool {
  any each in reached { each.value == value }
}

// Searches breadth first, so each value's links make a shortest path from a source.
pub fn reach(batch: Batch) -> List<Reached> {
  claim is_linked(batch, result)

  // No order of the moves can make a value that's missing.
  claim every source in batch.sources { includes(result, source) }
  claim every each in result {
    every step in 0..batch.steps.size {
      if arrival(batch, step, each.value) is some(value) { includes(result, value) }
    }
  }

  steps = StepIndex(batch)
  var reached = batch.sources.map(value => Reached { value, link: none })
  var seen = Set<Value>(), next = 0
  while next < reached.size {
    // The sources stay at the front, and each step has been tried on the values before `next`.
    invariant reached.size >= batch.sources.size
      and every index in 0..batch.sources.size { reached[index].value == batch.sources[index] }
    invariant every known in seen { includes(reached, known) }
    invariant every index in 0..next {
      every step in 0..batch.steps.size {
        if arrival(batch, step, reached[index].value) is some(made) { seen.has(made) }
      }
    }

    value = reached[next].value
    near = steps.touching(value)
    for at, step in near {
      // The same holds while this value's steps are tried, and each new value is linked to it.
      invariant next < reached.size and reached[next].value == value
      invariant is_linked(batch, reached)
      invariant every known in seen { includes(reached, known) }
      invariant every index in 0..next {
        every other in 0..batch.steps.size {
          if arrival(batch, other, reached[index].value) is some(made) { seen.has(made) }
        }
      }

      invariant every done in near[..at] {
        if arrival(batch, done, value) is some(made) { seen.has(made) }
      }

      if arrival(batch, step, value) is some(made) and seen.add(made) {
        reached.push(Reached { value: made, link: Link { from: next, step } })
      }
    }

    next += 1
  }

  reached
}

// A step of a path, with the value that it sends and the one that it leaves in its receiver.
pub data Hop { step: Size, sent: Value, value: Value }

// The steps from a source to the value numbered `last`.
pub fn path_to(reached: [Reached], last: Size) -> List<Hop> {
  spec start = if result.is_empty() { reached[last].value } else { result[0].sent }
  claim result.is_empty() or result[result.size - 1].value == reached[last].value
  claim every index in 1..result.size { result[index].sent == result[index - 1].value }
  claim every batch: Batch {
    if is_linked(batch, reached) {
      batch.sources.has(start)
        and every hop in result { arrival(batch, hop.step, hop.sent) == hop.value }
    }
  }

  var hops = List<Hop>(), at = last
  while reached[at].link is some(link) {
    invariant if hops.is_empty() {
      at == last
    } else {
      hops[0].value == reached[last].value and hops[hops.size - 1].sent == reached[at].value
    }

    invariant every index in 1..hops.size { hops[index].value == hops[index - 1].sent }
    invariant every batch: Batch {
      if is_linked(batch, reached) {
        every hop in hops { arrival(batch, hop.step, hop.sent) == hop.value }
      }
    }

    hops.push(Hop { step: link.step, sent: reached[link.from].value, value: reached[at].value })
    at = link.from
  }

  hops.reversed()
}
