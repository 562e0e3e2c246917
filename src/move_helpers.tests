// What the tests of a single move share.
import ./move { Field, Move }
import ./picture { Picture }
import ./span { Span }
import ./spelling { parse }
import ./value { Value }

// A picture such as "S9(5)V99 COMP-3".
pub fn pic(spelling: Str) -> Picture {
  (symbols, usage) = spelling.cut(' ')
  name = usage else return parse(symbols)
  parse(symbols, if name == "COMP-3" { :packed } else { :binary })
}

// The widest value of a picture that begins at the byte `origin` of area 0.
pub fn full(spelling: Str, origin: Int = 0) -> Value {
  Value(0, origin, pic(spelling), pic(spelling).widest())
}

// A value no wider than `source`, in a field at the start of area 0.
pub fn holding(spelling: Str, source: Str) -> Value {
  Value(0, 0, pic(spelling), pic(source).widest())
}

pub fn group(start: Int, end: Int) -> Field {
  Field { area: 0, bytes: Span { start, end }, picture: none }
}

pub fn field(spelling: Str, start: Int = 0) -> Field {
  Field { ..group(start, start + pic(spelling).byte_count()), picture: pic(spelling) }
}

// Moves the value into area 1, and describes each loss and then what arrives, and where.
pub fn moved(value: Value, sender: Field, receiver: Field) -> Text {
  outcome = Move { sender, receiver: Field { ..receiver, area: 1 } }.carry(value)
  var parts = outcome.losses.map(loss => "{loss.stage.name} {loss.kind.name} {loss.count}")
  if outcome.arrival is some(arrival) {
    expect arrival.area == 1
    parts.push("{arrival.shape.notation()} at {arrival.bytes.start}..{arrival.bytes.end}")
  }

  parts.join(", ")
}
