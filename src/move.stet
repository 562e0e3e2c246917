// What one move does to one value.
import ./picture { Picture }
import ./span { Span }
import ./value { Fate, Value }

// Some bytes of a record or a file, whose number is `area`. A group or a file has no picture.
pub data Field { area: Size, bytes: Span, picture: Picture? }

pub data Move { sender: Field, receiver: Field }

pub type Kind = leading_digits | decimal_places | trailing_digits | sign | garbled

// A move first reads the sending field, which may hold only part of the value, and then stores
// what it read in the receiving field.
pub type Stage = reading | storing

// `value` is as it was before this stage. `count` is how many digits are lost, or else 1.
pub data Loss { kind: Kind, count: Int, stage: Stage, value: Value }

// `arrival` is what the receiving field gets of the value.
pub data Outcome { losses: List<Loss>, arrival: Value? }

// Adds a loss for each kind of harm in `fate`, and returns what's left of the value.
fn record(edit losses: List<Loss>, stage: Stage, value: Value, fate: Fate) -> Value? {
  :cut(damage, left) = fate else {
    losses.push(Loss { kind: :garbled, count: 1, stage, value })
    return none
  }

  counts: [(Kind, Int); 4] = [
    (:leading_digits, damage.leading),
    (:decimal_places, damage.decimals),
    (:trailing_digits, damage.trailing),
    (:sign, if damage.sign { 1 } else { 0 }),
  ]
  for (kind, count) in counts {
    if count > 0 { losses.push(Loss { kind, count, stage, value }) }
  }

  left
}

// Returns the two fields' pictures if the move converts a number, and none if it copies bytes.
fn Move.conversion(self) -> (Picture, Picture)? {
  from = try @sender.picture
  to = try @receiver.picture
  if from.usage is :text | :edited(_) and to.usage is :text { none } else { (from, to) }
}

fn Move.read(self, value: Value) -> Fate {
  (from, _) = @conversion() else return value.clipped(@sender.bytes)
  value.read_as(from, @sender.bytes)
}

fn Move.store(self, value: Value) -> Fate {
  Field { area, bytes, .. } = @receiver
  (_, to) =
    @conversion() else return value.copied(area, bytes.start - @sender.bytes.start).clipped(bytes)

  if to.usage is :text { return value.spelled_in(area, bytes) }
  value.stored_as(area, bytes.start, to)
}

// Carries a value that overlaps the sending field through the move.
pub fn Move.carry(self, value: Value) -> Outcome {
  var losses = List<Loss>()
  sent = record(edit losses, :reading, value, @read(value))
    else return Outcome { losses, arrival: none }

  arrival = record(edit losses, :storing, sent, @store(sent))
  Outcome { losses, arrival }
}
