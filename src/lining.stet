// Finds the runs of bytes that copies line up with one another.
import ./batch { Batch }
import ./layout { Run }
import ./move { Field, Move }
import ./span { Span }

// One side of a copy. Each run within `bytes`, of at most `longest` bytes, lines up with the one
// that's `distance` bytes further on in `other_area`.
data Window { bytes: Span, longest: Int, other_area: Size, distance: Int }

// For each area, the copies that send from it, and those that store in it.
pub type Lining { senders: List<List<Window>>, receivers: List<List<Window>> }

// How many bytes, from the start of each, both the sender and the receiver have.
fn shared_length(batch: Batch, move: Move) -> Int {
  Move { sender, receiver } = move
  if batch.undeclared_files.has(sender.area) { return receiver.bytes.size() }
  if batch.undeclared_files.has(receiver.area) { return sender.bytes.size() }

  min(sender.bytes.size(), receiver.bytes.size())
}

// The length of the longest run that the move could copy, or none if it isn't a copy.
fn longest_run(batch: Batch, move: Move) -> Int? {
  (some(from), some(to)) =
    (move.sender.picture, move.receiver.picture) else return shared_length(batch, move)

  // A move between texts only copies the parts of its sender.
  if from.usage is :text and to.usage is :text { move.sender.bytes.size() - 1 } else { none }
}

fn Window.new(here: Field, there: Field, length: Int, longest: Int) -> Window {
  start = here.bytes.start
  bytes = Span { start, end: start + length }
  Window { bytes, longest, other_area: there.area, distance: there.bytes.start - start }
}

pub fn Lining.new(batch: Batch) -> Lining {
  var senders = List.filled(batch.areas.size, List<Window>())
  var receivers = List.filled(batch.areas.size, List<Window>())
  for step in batch.steps {
    if step.kind is not :transfer { continue }

    Move { sender, receiver } = step.move
    longest = longest_run(batch, step.move) else continue
    length = shared_length(batch, step.move)
    senders[sender.area].push(Window(sender, receiver, length, longest))
    receivers[receiver.area].push(Window(receiver, sender, length, longest))
  }

  Lining { senders, receivers }
}

fn across(windows: [Window], bytes: Span) -> List<Run> {
  windows
    .filter(window => window.bytes.has_all(bytes) and bytes.size() <= window.longest)
    .map(window => Run { area: window.other_area, bytes: bytes.shifted(window.distance) })
}

// The runs that one copy carries this one to.
pub fn Lining.onward(self, run: Run) -> List<Run> { across(@senders[run.area], run.bytes) }

// The runs that one copy lines up with this one, in either direction.
pub fn Lining.either_way(self, run: Run) -> List<Run> {
  @onward(run) + across(@receivers[run.area], run.bytes)
}
