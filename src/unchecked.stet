// Finds the moves that a forgotten source, or a missing program, could hide a loss behind.
import ./batch { Batch }
import ./flow { Reached }
import ./move { Move }
import ./span { Span }
import ./value { Value }

pub type Reason =
  | no_source        // the move narrows, and no source reaches it
  | no_writer        // it reads a file that nothing writes, into a record that has no source
  | unsourced(Text)  // it would harm the value of this field, which no source reaches

pub data Unchecked { step: Size, reason: Reason }

// Whether the move would lose anything of a value that fills its sender.
fn narrows(move: Move) -> Bool {
  sender = move.sender
  picture = sender.picture else return sender.bytes.size() > move.receiver.bytes.size()
  not move.carry(Value.widest(sender.area, sender.bytes.start, picture)).losses.is_empty()
}

// What would happen if the fields that no source reaches had sources after all. `seen` has the
// values that would turn up unharmed. `harmful` has each step that harms one, and names its field.
data Trial { seen: Set<Value> = Set(), harmful: Map<Size, Text> = Map() }

// Follows a field's value only as far as its first loss, which is enough to rule out a clean
// result. Following the pieces too could cost the square of a buffer's length.
fn Trial.follow(edit self, batch: Batch, steps: [List<Size>], name: Str, start: Value) {
  if not @seen.add(start) { return }

  var pending: List<Value> = [start]
  while pending.pop() is some(value) {
    for step in steps[value.area] {
      outcome = flow.outcome(batch, step, value)
      if not outcome.losses.is_empty() {
        if not @harmful.has(step) { @harmful[step] = name }
      } else if outcome.arrival is some(made) and @seen.add(made) {
        pending.push(made)
      }
    }
  }
}

// For each area, the bytes of the values that reach it.
fn bytes_by_area(batch: Batch, reached: [Reached]) -> List<List<Span>> {
  var filled = List.filled(batch.areas.size, List<Span>())
  for each in reached { filled[each.value.area].push(each.value.bytes) }
  filled
}

fn try_unsourced_fields(batch: Batch, reached: [Reached], steps: [List<Size>]) -> Trial {
  filled = bytes_by_area(batch, reached)
  var trial = Trial {}
  for area in 0..batch.areas.size {
    for element in batch.areas[area].elements {
      if filled[area].any(bytes => bytes.overlaps(element.bytes)) { continue }

      start = Value.widest(area, element.bytes.start, element.picture)
      trial.follow(batch, steps, element.name, start)
    }
  }

  trial
}

pub fn find(batch: Batch, reached: [Reached]) -> List<Unchecked> {
  steps = flow.steps_by_area(batch)
  var is_reached = List.filled(batch.steps.size, false)
  for each in reached {
    for step in steps[each.value.area] {
      if flow.sends(batch, batch.steps[step].move, each.value) { is_reached[step] = true }
    }
  }

  source_steps = batch.sources.flat_map(source => steps[source.area])
  areas_with_sources = Set.of(source_steps.map(step => batch.steps[step].move.receiver.area))
  trial = try_unsourced_fields(batch, reached, steps)

  var unchecked = List<Unchecked>()
  for step, each in batch.steps {
    Move { sender, receiver } = each.move
    if batch.unwritten_files.has(sender.area) and not areas_with_sources.has(receiver.area) {
      unchecked.push(Unchecked { step, reason: :no_writer })
    } else if not is_reached[step] and narrows(each.move) {
      unchecked.push(Unchecked { step, reason: :no_source })
    } else if trial.harmful.get(step) is some(name) {
      unchecked.push(Unchecked { step, reason: :unsourced(name) })
    }
  }

  unchecked
}
