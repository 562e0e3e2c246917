// Finds the runs of bytes that copies line up with one another.
import ./batch { Batch, Step }
import ./layout { Run }
import ./move { Field, Move }
import ./span { Span }

// One side of a copy. Each run within `bytes`, of at most `longest` bytes, lines up with the one
// that's `distance` bytes further on in `other_area`.
data Window { bytes: Span, longest: Int, other_area: Size, distance: Int }

// For each area, the copies that send from it, and those that store in it.
pub type Lining { senders: List<List<Window>>, receivers: List<List<Window>> }
  // Lining up works both ways.
  claim every from: Run {
    every to: Run { @receives(to, from) == @sends(from, to) }
  }

// The areas of the files without a FILE line, which have every position.
fn endless_areas(batch: Batch) -> Set<Size> {
  claim every area: Size { result.has(area) == is_endless(batch, area) }

  Set.of(batch.files.values().filter(file => not file.has_file_line).map(file => file.area))
}

// How many bytes the field has.
fn length_of(endless: Set<Size>, field: Field) -> Int {
  end = if endless.has(field.area) { Int.max_value() } else { field.bytes.end }
  end - field.bytes.start
}

fn shared_length(endless: Set<Size>, move: Move) -> Int {
  min(length_of(endless, move.sender), length_of(endless, move.receiver))
}

// The length of the longest run that the move could copy, or none if it isn't a copy.
fn longest_run(endless: Set<Size>, move: Move) -> Int? {
  (some(from), some(to)) =
    (move.sender.picture, move.receiver.picture) else return shared_length(endless, move)

  // A move between texts only copies the parts of its sender.
  if from.usage is :text and to.usage is :text { move.sender.bytes.size() - 1 } else { none }
}

fn Window.new(here: Field, there: Field, length: Int, longest: Int) -> Window {
  start = here.bytes.start
  bytes = Span { start, end: start + length }
  Window { bytes, longest, other_area: there.area, distance: there.bytes.start - start }
}

pub fn Lining.new(batch: Batch) -> Lining {
  claim every from: Run {
    every to: Run {
      result.sends(from, to) == any step in batch.steps { copies(batch, step, from, to) }
    }
  }

  endless = endless_areas(batch)
  var senders = List.filled(batch.areas.size, List<Window>())
  var receivers = List.filled(batch.areas.size, List<Window>())
  for step in batch.steps {
    if step.kind is not :transfer { continue }

    Move { sender, receiver } = step.move
    longest = longest_run(endless, step.move) else continue
    length = shared_length(endless, step.move)
    senders[sender.area].push(Window(sender, receiver, length, longest))
    receivers[receiver.area].push(Window(receiver, sender, length, longest))
  }

  Lining { senders, receivers }
}

fn across(windows: [Window], bytes: Span) -> List<Run> {
  claim every other: Run {
    result.has(other) == any window in windows { window.shows(bytes, other) }
  }

  windows
    .filter(window => window.bytes.has_all(bytes) and 0 < bytes.size() <= window.longest)
    .map(window => Run { area: window.other_area, bytes: bytes.shifted(window.distance) })
}

// The runs that one copy carries this one to.
pub fn Lining.onward(self, run: Run) -> List<Run> {
  claim every other: Run { result.has(other) == @sends(run, other) }

  across(@senders[run.area], run.bytes)
}

// The runs that one copy lines up with this one, in either direction.
pub fn Lining.either_way(self, run: Run) -> List<Run> {
  claim every other: Run {
    result.has(other) == (@sends(run, other) or @receives(run, other))
  }

  @onward(run) + across(@receivers[run.area], run.bytes)
}

// Whether the step is a copy that lines up the run `from`, in its sender, with `to`.
pub spec fn copies(batch: Batch, step: Step, from: Run, to: Run) -> Bool {
  Move { sender, receiver } = step.move
  is_copy = if sender.picture is some(ours) and receiver.picture is some(theirs) {
    ours.usage is :text
      and theirs.usage is :text
      and from.bytes.end - from.bytes.start < sender.bytes.end - sender.bytes.start
  } else {
    true
  }

  step.kind is :transfer
    and is_copy
    and has_run(batch, sender, from)
    and has_run(batch, receiver, to)
    and from.bytes.start - sender.bytes.start == to.bytes.start - receiver.bytes.start
    and from.bytes.end - sender.bytes.start == to.bytes.end - receiver.bytes.start
}

spec fn has_run(batch: Batch, field: Field, run: Run) -> Bool {
  run.area == field.area
    and field.bytes.start <= run.bytes.start < run.bytes.end
    and (run.bytes.end <= field.bytes.end or is_endless(batch, field.area))
}

spec fn is_endless(batch: Batch, area: Size) -> Bool {
  any _, file in batch.files { file.area == area and not file.has_file_line }
}

pub spec fn Lining.sends(self, from: Run, to: Run) -> Bool {
  from.area < @senders.size and any window in @senders[from.area] { window.shows(from.bytes, to) }
}

pub spec fn Lining.receives(self, to: Run, from: Run) -> Bool {
  to.area < @receivers.size and any window in @receivers[to.area] { window.shows(to.bytes, from) }
}

spec fn Window.shows(self, bytes: Span, other: Run) -> Bool {
  @bytes.start <= bytes.start < bytes.end <= @bytes.end
    and bytes.end - bytes.start <= @longest
    and other.area == @other_area
    and other.bytes.start == bytes.start + @distance
    and other.bytes.end == bytes.end + @distance
}
