// Finds the moves that a forgotten source, or a missing program, could hide a loss behind.
part proofs/unchecked

import ./batch { Batch }
import ./flow { Reached }
import ./layout { Element }
import ./move { Move }
import ./span { Span }
import ./step_index { StepIndex, touches }
import ./value { Value }

pub type Reason =
  | unreached_narrowing     // the move narrows, and no source reaches it
  | unwritten_file          // it reads a file that nothing writes, into bytes that have no source
  | rewritten_file          // the same, for a file whose every WRITE only rewrites it
  | forgotten_source(Text)  // it would harm the value of this field, which has no source

pub data Unchecked { step: Size, reason: Reason }

// Whether the move would lose anything of a value that fills its sender.
fn narrows(move: Move) -> Bool {
  sender = move.sender
  picture = sender.picture else return sender.bytes.size() > move.receiver.bytes.size()
  not move.carry(Value.widest(sender.area, sender.bytes.start, picture)).losses.is_empty()
}

// What would happen if the fields that no source reaches had sources after all. `seen` has the
// values that would turn up unharmed. `harmful` has each step that harms one, and names its field.
data Trial { seen: Set<Value> = Set(), harmful: Map<Size, Text> = Map() }

// Follows a field's value only as far as its first loss, which is enough to rule out a clean
// result. Following the pieces too could cost the square of a buffer's length.
fn Trial.follow(edit self, batch: Batch, steps: StepIndex, name: Str, start: Value) {
  proved require steps.is_for(batch), @is_complete(batch, [])
  claim @is_complete(batch, []) and @seen.has(start) and @seen.has_all(old @seen)

  if not @seen.add(start) { return }

  var pending: List<Value> = [start]
  while pending.pop() is some(value) {
    invariant @is_complete(batch, pending) and @seen.has(start) and @seen.has_all(old @seen)

    near = steps.touching(value)
    for at, step in near {
      invariant @is_complete(batch, pending + [value])
        and @seen.has(start)
        and @seen.has_all(old @seen)
      invariant every done in near[..at] { @has_tried(batch, done, value) }

      outcome = flow.outcome(batch, step, value)
      if not outcome.losses.is_empty() {
        if not @harmful.has(step) { @harmful[step] = name }
      } else if outcome.arrival is some(made) and @seen.add(made) {
        pending.push(made)
      }
    }
  }
}

// For each area, the bytes of the values that reach it.
fn bytes_by_area(batch: Batch, reached: [Reached]) -> List<List<Span>> {
  claim result.size == batch.areas.size
  claim every area, spans in result {
    every bytes in spans {
      any each in reached { each.value.area == area and each.value.bytes == bytes }
    }
  }

  var filled = List.filled(batch.areas.size, List<Span>())
  for each in reached { filled[each.value.area].push(each.value.bytes) }
  filled
}

// For each area, the bytes that the steps from the areas `senders` store in.
fn bytes_stored_from(batch: Batch, senders: Set<Size>) -> List<List<Span>> {
  claim result.size == batch.areas.size
  claim every area, spans in result {
    every bytes in spans {
      any step in batch.steps {
        senders.has(step.move.sender.area)
          and step.move.receiver.area == area
          and step.move.receiver.bytes == bytes
      }
    }
  }

  claim every step in batch.steps {
    Move { sender, receiver } = step.move
    if senders.has(sender.area) {
      receiver.area < result.size and result[receiver.area].has(receiver.bytes)
    }
  }

  var stored = List.filled(batch.areas.size, List<Span>())
  for step in batch.steps {
    Move { sender, receiver } = step.move
    if senders.has(sender.area) { stored[receiver.area].push(receiver.bytes) }
  }

  stored
}

// For each area, the bytes that a SOURCE line names.
fn sourced_bytes(batch: Batch) -> List<List<Span>> {
  bytes_stored_from(batch, Set.of(batch.sources.map(source => source.area)))
}

// Each file, with each record that it's read into and that has no source.
fn reads_without_source(
  batch: Batch,
  files: Set<Size>,
  sourced: List<List<Span>>,
) -> Set<(Size, Size)> {
  proved require sourced == sourced_bytes(batch)
  claim every file in files {
    every record: Size {
      result.has((file, record)) == only_rewrites(batch, record, file)
    }
  }

  prove every record in 0..sourced.size {
    sourced[record].is_empty()
      == every source in batch.sources { not has_step(batch, source.area, record) }
  }

  var reads = Set<(Size, Size)>()
  for at, step in batch.steps {
    invariant every pair in reads { only_rewrites(batch, pair.1, pair.0) }
    invariant every done in batch.steps[..at] {
      (from, to) = (done.move.sender.area, done.move.receiver.area)
      if files.has(from) and only_rewrites(batch, to, from) { reads.has((from, to)) }
    }

    (file, record) = (step.move.sender.area, step.move.receiver.area)
    if files.has(file) and sourced[record].is_empty() { reads.add((file, record)) }
  }

  reads
}

// The areas of the files whose contents are unknown, each with the reason: nothing writes it, or
// it's only rewritten. A WRITE only rewrites a file if the file is also read into the WRITE's
// record, and that record has no source.
fn unknown_files(batch: Batch, sourced: List<List<Span>>) -> Map<Size, Reason> {
  proved require sourced == sourced_bytes(batch)
  claim every area: Size { result.has(area) == is_unknown_file(batch, area) }

  var unknown = Map.of(batch.files.values(), file => (file.area, Reason.unwritten_file))
  reads = reads_without_source(batch, Set.of(unknown.keys()), sourced)
  for at, step in batch.steps {
    invariant every area: Size {
      unknown.has(area)
        == (batch.is_file(area) and every done in batch.steps[..at] {
          done.move.receiver.area != area or reads.has((area, done.move.sender.area))
        })
    }

    (record, file) = (step.move.sender.area, step.move.receiver.area)
    if not unknown.has(file) { continue }
    if reads.has((file, record)) {
      unknown[file] = :rewritten_file
    } else {
      _ = unknown.swap_remove(file)
    }
  }

  unknown
}

fn any_overlaps(spans: [Span], bytes: Span) -> Bool { spans.any(span => span.overlaps(bytes)) }

fn try_forgotten_sources(
  batch: Batch,
  reached: [Reached],
  steps: StepIndex,
  sourced: List<List<Span>>,
  unknown: Map<Size, Reason>,
) -> Trial {
  proved require steps.is_for(batch), sourced == sourced_bytes(batch)
  proved require every area: Size { unknown.has(area) == is_unknown_file(batch, area) }
  claim result.is_complete(batch, [])
  claim every start: Value {
    if is_forgotten(batch, reached, start) { result.seen.has(start) }
  }

  filled = bytes_by_area(batch, reached)
  from_unknown = bytes_stored_from(batch, Set.of(unknown.keys()))
  var trial = Trial {}
  for area in 0..batch.areas.size {
    for at, element in batch.areas[area].elements {
      invariant trial.is_complete(batch, []) and trial.has_started(batch, reached, area)
      invariant every done in batch.areas[area].elements[..at] {
        every start: Value {
          if start.area == area and is_forgotten_in(batch, reached, done, start) {
            trial.seen.has(start)
          }
        }
      }

      is_unknown = any_overlaps(from_unknown[area], element.bytes)
        and not any_overlaps(sourced[area], element.bytes)
      if any_overlaps(filled[area], element.bytes) and not is_unknown { continue }

      start = Value.widest(area, element.bytes.start, element.picture)
      trial.follow(batch, steps, element.name, start)
    }
  }

  trial
}

pub fn find(batch: Batch, reached: [Reached]) -> List<Unchecked> {
  // In any order of the moves, the first one to harm a forgotten source is listed.
  claim every start: Value {
    every order: List<Size> {
      if is_forgotten(batch, reached, start) and first_harm(batch, start, order) is some(step) {
        any each in result { each.step == step }
      }
    }
  }

  // So is each read of an unknown file, unless a source is in the bytes that it fills.
  claim every step in 0..batch.steps.size {
    Move { sender, receiver } = batch.steps[step].move
    if is_unknown_file(batch, sender.area)
        and not has_source(batch, receiver.area, receiver.bytes) {
      any each in result { each.step == step }
    }
  }

  steps = StepIndex(batch)
  var is_reached = List.filled(batch.steps.size, false)
  for each in reached {
    for step in steps.touching(each.value) {
      if flow.sends(batch, batch.steps[step].move, each.value) { is_reached[step] = true }
    }
  }

  sourced = sourced_bytes(batch)
  unknown = unknown_files(batch, sourced)
  trial = try_forgotten_sources(batch, reached, steps, sourced, unknown)

  var unchecked = List<Unchecked>()
  for step, each in batch.steps {
    invariant every done in 0..step {
      Move { sender: file, receiver: record } = batch.steps[done].move
      if unknown.has(file.area) and not has_source(batch, record.area, record.bytes) {
        any listed in unchecked { listed.step == done }
      }
    }

    Move { sender, receiver } = each.move
    if unknown.get(sender.area) is some(reason)
        and not any_overlaps(sourced[receiver.area], receiver.bytes) {
      unchecked.push(Unchecked { step, reason })
    } else if not is_reached[step] and narrows(each.move) {
      unchecked.push(Unchecked { step, reason: :unreached_narrowing })
    } else if trial.harmful.get(step) is some(name) {
      unchecked.push(Unchecked { step, reason: :forgotten_source(name) })
    }
  }

  prove every step in 0..batch.steps.size {
    if trial.harmful.has(step) {
      any listed in unchecked { listed.step == step }
    }
  }

  prove every start: Value {
    every order: List<Size> {
      if is_forgotten(batch, reached, start) and first_harm(batch, start, order) is some(step) {
        any each in unchecked { each.step == step }
      }
    }
  } by {
    trial.finds_first_harm(batch, start, order)
  }

  unchecked
}

// Whether the value fills a field that no source reaches, or that's unknown input.
spec fn is_forgotten(batch: Batch, reached: [Reached], value: Value) -> Bool {
  value.area < batch.areas.size and any element in batch.areas[value.area].elements {
    is_forgotten_in(batch, reached, element, value)
  }
}

spec fn is_forgotten_in(batch: Batch, reached: [Reached], element: Element, value: Value) -> Bool {
  Element { bytes, picture, .. } = element
  value.picture == picture
    and value.origin == bytes.start
    and (value.bytes.start, value.bytes.end) == (bytes.start, bytes.start + picture.byte_count())
    and value.shape.places.start == -picture.scale
    and value.shape.places.end == picture.digits - picture.scale
    and value.shape.may_be_negative == picture.is_signed
    and (is_unknown_input(batch, value.area, bytes) or every each in reached {
      each.value.area != value.area or not each.value.bytes.overlaps(bytes)
    })
}

// Whether the area is a file that nothing writes, or that's only rewritten.
spec fn is_unknown_file(batch: Batch, area: Size) -> Bool {
  batch.is_file(area) and every step in batch.steps {
    step.move.receiver.area != area or only_rewrites(batch, step.move.sender.area, area)
  }
}

spec fn only_rewrites(batch: Batch, record: Size, file: Size) -> Bool {
  has_step(batch, file, record)
    and every source in batch.sources { not has_step(batch, source.area, record) }
}

spec fn has_step(batch: Batch, from: Size, to: Size) -> Bool {
  any step in batch.steps {
    step.move.sender.area == from and step.move.receiver.area == to
  }
}

// Whether an unknown file is read into these bytes, and no source says what they hold.
spec fn is_unknown_input(batch: Batch, area: Size, bytes: Span) -> Bool {
  is_read = any step in batch.steps {
    stores_in(step.move, area, bytes) and is_unknown_file(batch, step.move.sender.area)
  }

  is_read and not has_source(batch, area, bytes)
}

spec fn has_source(batch: Batch, area: Size, bytes: Span) -> Bool {
  any step in batch.steps {
    stores_in(step.move, area, bytes)
      and any source in batch.sources { source.area == step.move.sender.area }
  }
}

spec fn stores_in(move: Move, area: Size, bytes: Span) -> Bool {
  move.receiver.area == area and move.receiver.bytes.overlaps(bytes)
}

// The first of these steps that harms the value, as each one passes it to the next.
spec fn first_harm(batch: Batch, value: Value, order: [Size]) -> Size? {
  step = order.first() else return none
  if step >= batch.steps.size { return none }

  outcome = flow.outcome(batch, step, value)
  if not outcome.losses.is_empty() { return step }
  made = outcome.arrival else return none
  first_harm(batch, made, order[1..])
}
