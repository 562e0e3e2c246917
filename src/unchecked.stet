// Finds the moves that a forgotten source, or a missing program, could hide a loss behind.
import ./batch { Batch }
import ./flow { Reached }
import ./move { Move }
import ./value { Value }

pub type Reason =
  | no_source  // the move narrows, and no source reaches it
  | no_writer  // it reads a file that nothing writes, into a record that has no source

pub data Unchecked { step: Size, reason: Reason }

// Whether the move would lose anything of a value that fills its sender.
fn narrows(move: Move) -> Bool {
  sender = move.sender
  picture = sender.picture else return sender.bytes.size() > move.receiver.bytes.size()
  not move.carry(Value(sender.area, sender.bytes.start, picture, picture.widest())).losses
    .is_empty()
}

pub fn find(batch: Batch, reached: [Reached]) -> List<Unchecked> {
  steps = flow.steps_by_area(batch)
  var is_reached = List.filled(batch.steps.size, false)
  for each in reached {
    for step in steps[each.value.area] {
      if flow.sends(batch, batch.steps[step].move, each.value) { is_reached[step] = true }
    }
  }

  source_steps = batch.sources.flat_map(source => steps[source.area])
  areas_with_sources = Set.of(source_steps.map(step => batch.steps[step].move.receiver.area))

  var unchecked = List<Unchecked>()
  for step, each in batch.steps {
    Move { sender, receiver } = each.move
    if batch.unwritten_files.has(sender.area) and not areas_with_sources.has(receiver.area) {
      unchecked.push(Unchecked { step, reason: :no_writer })
    } else if not is_reached[step] and narrows(each.move) {
      unchecked.push(Unchecked { step, reason: :no_source })
    }
  }

  unchecked
}
