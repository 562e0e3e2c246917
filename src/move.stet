// What one move does to one value.
import ./picture { Picture }
import ./shape { Damage }
import ./span { Span }
import ./value { Fate, Sieve, Value, is_harmless, remainder }

// One side of a move: some bytes of the area numbered `area`, which is a record's, a file's, a
// source's or a constant's. A group or a file has no picture, and a constant has no bytes either.
pub data Field { area: Size, bytes: Span, picture: Picture? }

pub data Move { sender: Field, receiver: Field }

pub type Kind = leading_digits | decimal_places | trailing_digits | sign | garbled | misread

// A move first reads the sending field, which may hold only part of the value, and then stores
// what it read in the receiving field, which overwrites what was there.
pub type Stage = reading | storing | overwriting

// `value` is as it was before this stage. `count` is how many digits are lost, or by how many
// places they're misread, or else 1.
pub data Loss { kind: Kind, count: Int, stage: Stage, value: Value }

// `arrival` is what the receiving field gets of the value.
pub data Outcome { losses: List<Loss>, arrival: Value? }

// Adds a loss for each kind of harm in `fate`, and returns what's left of the value.
fn record(edit losses: List<Loss>, stage: Stage, value: Value, fate: Fate) -> Value? {
  claim result == remainder(fate)
  claim every kind: Kind {
    has_kind(losses, kind) == (has_kind(old losses, kind) or is_harmed(fate, kind))
  }

  claim losses.is_empty()
    == ((old losses).is_empty() and Kind.all.all(kind => not is_harmed(fate, kind)))

  claim every loss in losses {
    (old losses).has(loss)
      or (loss.stage == stage
        and loss.value == value
        and 0 < loss.count == harm_count(fate, loss.kind))
  }

  claim lost_digits(losses)
    == lost_digits(old losses)
      + if fate is :cut(damage, _) {
        max(damage.leading, 0) + max(damage.trailing, 0) + max(damage.decimals, 0)
      } else {
        0
      }

  :cut(damage, left) = fate else {
    losses.push(Loss { kind: :garbled, count: 1, stage, value })
    return none
  }

  counts: [(Kind, Int); 4] = [
    (:leading_digits, damage.leading),
    (:decimal_places, damage.decimals),
    (:trailing_digits, damage.trailing),
    (:sign, if damage.sign { 1 } else { 0 }),
  ]
  for (kind, count) in counts {
    if count > 0 { losses.push(Loss { kind, count, stage, value }) }
  }

  left
}

// Returns the pictures that a number is read and stored by, or none if the move copies bytes. A
// text is read as a display number.
fn Move.conversion(self) -> (Picture, Picture)? {
  from = try @sender.picture
  to = try @receiver.picture
  if from.usage is :text | :edited(_) and to.usage is :text { return none }
  if from.usage is :text { (Picture { ..from, usage: :zoned }, to) } else { (from, to) }
}

fn Move.read(self, value: Value) -> Fate {
  claim accounts_for(result, value, @finds_sign_in(value))
  claim value.is_tally(result, @sieve(:reading))
  claim if @sender.holds(value) and @converts_to_number() {
    result is :cut(Damage { leading: 0, trailing: 0, decimals: 0, sign: false }, some(sent))
      and sent.shape == value.shape
  }

  // A text that's moved to a number reads any value just as a display number in its bytes would.
  claim if @converts_to_number()
      and @sender.picture is some(Picture { usage: :text, digits, scale: 0, is_signed: false }) {
    number = Picture { usage: :zoned, digits }
    if value.read_as(number, @sender.bytes) returns fate { result == fate }
  }

  claim if @copies_bytes() {
    is_harmless(result) == value.lies_within_spec(@sender.bytes.start, @sender.bytes.end)
      and value.is_remainder(remainder(result), @sender.bytes.start, @sender.bytes.end)
  }

  claim if @copies_bytes() and remainder(result) is some(sent) {
    value.is_copied_to(sent, @sender.bytes.start, @sender.bytes.end, 0)
  }

  (from, _) = @conversion() else return value.clipped(@sender.bytes)
  proof value.same_losses(@sieve(:reading), value, :read_by(from, @sender.bytes.start))
  value.read_as(from, @sender.bytes)
}

fn Move.store(self, value: Value) -> Fate {
  claim accounts_for(result, value, false)
  claim value.is_tally(result, @sieve(:storing))
  claim if @converts_to_number() and @receiver.picture is some(to) {
    result is :cut(damage, left)
      and damage.trailing == 0
      and damage.leading == digits_above(value, to)
      and damage.decimals == digits_below(value, to)
      and damage.sign == (value.shape.may_be_negative and not to.is_signed)
      and if left is some(arrival) { is_fitted(arrival, value, to) } else { true }
  }

  spec start = @sender.bytes.start
  spec end = @receiver.bytes.end - (@receiver.bytes.start - start)
  claim if @copies_bytes() {
    is_harmless(result) == value.lies_within_spec(start, end)
      and value.is_remainder(remainder(result), start, end)
  }

  claim if @copies_bytes() and remainder(result) is some(arrival) {
    arrival.area == @receiver.area
      and value.is_copied_to(arrival, start, end, @receiver.bytes.start - start)
  }

  Field { area, bytes, .. } = @receiver
  (_, to) = @conversion() else {
    copied = value.copied(area, bytes.start - @sender.bytes.start)
    proof value.same_losses(@sieve(:storing), copied, :bytes(bytes.start, bytes.end))
    return copied.clipped(bytes)
  }

  if to.usage is :text { return value.spelled_in(area, bytes) }
  value.stored_as(area, bytes.start, to)
}

// Carries a value that overlaps the sending field through the move.
pub fn Move.carry(self, value: Value) -> Outcome {
  // Nothing is reported just when all of the digits arrive, and the sign too.
  claim result.losses.is_empty()
    == (result.arrival is some(arrival) and @delivers_all(arrival, value))

  // A number that loses nothing is out by just as many places as it's misread by.
  claim if @reads_as_number(value) and result.losses.is_empty() {
    result.arrival is some(arrival)
      and arrival.shape.places.start == value.shape.places.start + @misplacement(value)
      and arrival.shape.places.end == value.shape.places.end + @misplacement(value)
  }

  // A move between numbers has each kind of loss just when the value is too large in that way.
  claim if @sender.holds(value) and @receiver.picture is some(to) and to.usage is not :text {
    has_kind(result.losses, :leading_digits) == (value.shape.places.end > to.digits - to.scale)
      and has_kind(result.losses, :decimal_places) == (value.shape.places.start < -to.scale)
      and has_kind(result.losses, :sign) == (value.shape.may_be_negative and not to.is_signed)
      and not has_kind(result.losses, :trailing_digits)
      and not has_kind(result.losses, :garbled)
      and if result.arrival is some(arrival) { is_fitted(arrival, value, to) } else { true }
  }

  // Each loss counts just the digits of its kind that its stage has no room for.
  claim every loss in result.losses { 0 < loss.count == @true_count(loss) }

  // So between numbers, it's how many of the value's digits are above or below the receiver's.
  claim if @sender.holds(value) and @receiver.picture is some(to) and to.usage is not :text {
    every loss in result.losses {
      loss.stage is :storing and match loss.kind {
        :leading_digits => loss.count == digits_above(value, to)
        :decimal_places => loss.count == digits_below(value, to)
        else => true
      }
    }
  }

  // Unless it's garbled, each of the value's digits either arrives or is in one loss's count.
  claim has_kind(result.losses, :garbled)
    or lost_digits(result.losses) + (result.arrival.map(digit_count) else 0) == digit_count(value)

  // The value that a loss names is the one that was sent, or else what the sender read of it.
  claim every loss in result.losses {
    if loss.stage is :reading or (@sender.holds(value) and @converts_to_number()) {
      loss.value.shape == value.shape
    }
  }

  // A whole-record move keeps the bytes that both records have, each at its own position.
  spec distance = @receiver.bytes.start - @sender.bytes.start
  spec shared_end = min(@sender.bytes.end, @receiver.bytes.end - distance)
  claim if @copies_bytes() and result.arrival is some(arrival) {
    arrival.area == @receiver.area
      and value.is_copied_to(arrival, @sender.bytes.start, shared_end, distance)
  }

  // It reports a loss just when a digit or the sign is outside the bytes that both records have.
  claim if @copies_bytes() {
    result.losses.is_empty() == value.lies_within_spec(@sender.bytes.start, shared_end)
  }

  // So a value whose bytes all fit raises no alarm, and arrives as it was.
  claim if @copies_bytes()
      and @sender.bytes.start <= value.bytes.start
      and value.bytes.end <= shared_end {
    result.losses.is_empty() and result.arrival is some(arrival) and arrival.shape == value.shape
  }

  // It delivers each digit that's in those bytes, even if it loses others.
  claim if @copies_bytes() {
    value.is_remainder(result.arrival, @sender.bytes.start, shared_end)
  }

  proof value.lies_within_more(@sender.bytes.start, shared_end)
  var losses = List<Loss>()
  sent = record(edit losses, :reading, value, @read(value))
    else return Outcome { losses, arrival: none }

  proof if @copies_bytes() {
    value.cuts_add_up(sent, @sender.bytes.start, @sender.bytes.end, @receiver.bytes.end - distance)
  }

  arrival = record(edit losses, :storing, sent, @store(sent))
  Outcome { losses, arrival }
}

// How many places too high the move puts the digits of a number that it reads all of. That's
// negative if they're too low, and 0 if it misreads nothing.
pub fn Move.misplacement(self, value: Value) -> Int {
  // A read that loses a digit, or garbles, isn't also a misreading.
  claim if @reads_as_number(value)
      and @read(value) is :cut(Damage { leading: 0, trailing: 0, decimals: 0, .. }, some(sent)) {
    sent.shape.places.start == value.shape.places.start + result
      and sent.shape.places.end == value.shape.places.end + result
  } else {
    result == 0
  }

  (from, _) = @conversion() else return 0
  if value.picture.usage is :text { return 0 }
  value.shift_in(from, @sender.bytes) else 0
}

// What the move destroys of a value that was already in some of its receiver's bytes.
pub fn Move.overwrite(self, value: Value) -> List<Loss> {
  spec sieve = @sieve(:overwriting)
  proved require @receiver.bytes.overlaps(value.bytes)
  claim every loss in result {
    loss.stage is :overwriting and loss.value == value and 0 < loss.count == @true_count(loss)
  }

  claim has_kind(result, :garbled) == (value.picture.usage is :binary)
  claim if value.picture.usage is not :binary {
    has_kind(result, :leading_digits) == (value.lost_leading(sieve) > 0)
      and has_kind(result, :trailing_digits) == (value.lost_trailing(sieve) > 0)
      and has_kind(result, :decimal_places) == (value.lost_decimals(sieve) > 0)
      and has_kind(result, :sign) == value.may_have_minus_stored_in(@receiver.bytes)
  }

  var losses = List<Loss>()
  _ = record(edit losses, :overwriting, value, value.overwritten(@receiver.bytes))
  losses
}

// How many more places a numeric receiver needs to avoid this loss of digits. That's more than the
// loss's count if the value has zeros between its digits and the receiver's, as 9(4)0(8) may.
pub fn Move.shortfall(self, loss: Loss) -> Int? {
  // A receiver that's widened by this much has a place for each digit, and no narrower one has.
  claim if loss.stage is :storing and @converts_to_number() and @receiver.picture is some(to) {
    every extra: Int {
      match loss.kind {
        :leading_digits => result is some(places)
          and (extra >= places) == (loss.value.shape.places.end <= to.digits - to.scale + extra)
        :decimal_places => result is some(places)
          and (extra >= places) == (loss.value.shape.places.start >= -(to.scale + extra))
        else => result is none
      }
    }
  } else {
    result is none
  }

  (_, to) = try @conversion()
  if loss.stage is not :storing or to.usage is :text { return none }

  needed = loss.value.shape.places
  match loss.kind {
    :leading_digits => needed.end - to.room().places.end
    :decimal_places => to.room().places.start - needed.start
    :trailing_digits | :sign | :garbled | :misread => none
  }
}

// The words that the claims above use.

pub spec fn Move.delivers_all(self, arrival: Value, value: Value) -> Bool {
  digit_count(arrival) == digit_count(value)
    and arrival.shape.may_be_negative == (value.shape.may_be_negative or @finds_sign_in(value))
}

// Whether the value is a text, which the move reads as a number that may be negative.
spec fn Move.finds_sign_in(self, value: Value) -> Bool {
  value.picture.usage is :text
    and not @copies_bytes()
    and @sender.picture is some(from)
    and value.may_be_read_as_negative(from, @sender.bytes)
}

// Whether the value lies in the field just as the field would store it.
spec fn Field.holds(self, value: Value) -> Bool {
  @picture == value.picture
    and @bytes == value.bytes
    and @bytes.start == value.origin
    and @bytes.end == value.origin + value.picture.byte_count()
    and value.shape.places.start >= -value.picture.scale
    and value.shape.places.end <= value.picture.digits - value.picture.scale
    and (value.picture.is_signed or not value.shape.may_be_negative)
}

spec fn has_kind(losses: [Loss], kind: Kind) -> Bool {
  any loss in losses { loss.kind == kind }
}

spec fn is_harmed(fate: Fate, kind: Kind) -> Bool { harm_count(fate, kind) > 0 }

spec fn harm_count(fate: Fate, kind: Kind) -> Int {
  :cut(damage, _) = fate else return Int(kind is :garbled)
  match kind {
    :leading_digits => damage.leading
    :decimal_places => damage.decimals
    :trailing_digits => damage.trailing
    :sign => Int(damage.sign)
    :garbled | :misread => 0
  }
}

spec fn lost_digits(losses: [Loss]) -> Int {
  losses.sum(loss => if loss.kind is :sign | :garbled { 0 } else { loss.count })
}

// Which digits this stage of the move has room for.
spec fn Move.sieve(self, stage: Stage) -> Sieve {
  if stage is :overwriting { return :outside(@receiver.bytes.start, @receiver.bytes.end) }

  start = @sender.bytes.start
  length = @receiver.bytes.end - @receiver.bytes.start
  if @sender.picture is some(from) and @receiver.picture is some(to) and not @copies_bytes() {
    if stage is :reading { return :read_by(from, start) }
    return if to.usage is :text { :first(length) } else { :places_of(to) }
  }

  :bytes(start, if stage is :reading { @sender.bytes.end } else { start + length })
}

spec fn Move.true_count(self, loss: Loss) -> Int {
  sieve = @sieve(loss.stage)
  match loss.kind {
    :leading_digits => loss.value.lost_leading(sieve)
    :trailing_digits => loss.value.lost_trailing(sieve)
    :decimal_places => loss.value.lost_decimals(sieve)
    :sign | :garbled => 1
    :misread => 0  // `flow` finds these, since they depend on the layout.
  }
}

spec fn digit_count(value: Value) -> Int { value.shape.places.end - value.shape.places.start }

// Whether each of the value's digits, and its sign, is either left or counted as lost.
spec fn accounts_for(fate: Fate, value: Value, gains_sign: Bool) -> Bool {
  :cut(damage, left) = fate else return true
  lost = damage.leading + damage.trailing + damage.decimals
  damage.leading >= 0 and damage.trailing >= 0 and damage.decimals >= 0 and match left {
    none => lost == digit_count(value)
    some(rest) => lost + digit_count(rest) == digit_count(value)
      and damage.sign == (value.shape.may_be_negative and not rest.shape.may_be_negative)
      and (value.shape.may_be_negative or rest.shape.may_be_negative == gains_sign)
  }
}

// Whether it's a whole-record move, or one of a text or a printed number to a text.
spec fn Move.copies_bytes(self) -> Bool {
  from = @sender.picture else return true
  to = @receiver.picture else return true
  from.usage is :text | :edited(_) and to.usage is :text
}

// Whether the value is a number, and the move reads it as one, through a field of any kind.
pub spec fn Move.reads_as_number(self, value: Value) -> Bool {
  value.picture.usage is not :text and not @copies_bytes()
}

spec fn Move.converts_to_number(self) -> Bool {
  @sender.picture is not none and @receiver.picture is some(to) and to.usage is not :text
}

// The part of the value that has a place in the picture.
spec fn is_fitted(arrival: Value, value: Value, to: Picture) -> Bool {
  arrival.shape.places.start == max(value.shape.places.start, -to.scale)
    and arrival.shape.places.end == min(value.shape.places.end, to.digits - to.scale)
    and arrival.shape.may_be_negative == (value.shape.may_be_negative and to.is_signed)
}

spec fn digits_above(value: Value, to: Picture) -> Int {
  max(value.shape.places.end - max(value.shape.places.start, to.digits - to.scale), 0)
}

spec fn digits_below(value: Value, to: Picture) -> Int {
  max(min(value.shape.places.end, -to.scale) - value.shape.places.start, 0)
}
