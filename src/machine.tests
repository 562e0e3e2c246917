// Runs moves on real numbers in real bytes, as a mainframe would, to see that the checker reports a
// loss just when the number comes out harmed.
import random
import ./move { Field, Move }
import ./picture { Picture, Usage }
import ./shape { Shape }
import ./span { Span }
import ./spelling
import ./value { Value }

const record_size = 24
const minus = 0xD
const plus = 0xF

// Stores a number, given in units of the picture's last digit.
fn encode(number: Int, picture: Picture) -> List<Int> {
  size = picture.byte_count()
  sign = if number < 0 { minus } else { plus }
  digits = number.abs().zero_pad(2 * size).bytes.map(digit => Int(digit - '0'))
  List.filled_by(size, at => match picture.usage {
    :binary => (number >> (8 * (size - 1 - at))) & 0xFF
    :packed => 16 * digits[2 * at + 1] + if at == size - 1 { sign } else { digits[2 * at + 2] }
    else => digits[size + at] + 16 * if at == size - 1 { sign } else { plus }
  })
}

fn decode(bytes: [Int], picture: Picture) -> Int {
  last = bytes[bytes.size - 1]
  var number = 0
  if picture.usage is :binary {
    if picture.is_signed and bytes[0] >= 128 { number = -1 }
    for byte in bytes { number = number *% 256 +% byte }
    return number % 10.pow(picture.digits)
  }

  is_packed = picture.usage is :packed
  halves = bytes.flat_map(byte => [byte / 16, byte % 16])
  digits = if is_packed { copy halves[..halves.size - 1] } else { bytes.map(byte => byte % 16) }
  for digit in digits.last_items(picture.digits) { number = 10 * number + digit }
  sign = if is_packed { last % 16 } else { last / 16 }
  if picture.is_signed and sign == minus { -number } else { number }
}

fn truncated(number: Int, from: Picture, to: Picture) -> Int {
  fitted = (number * 10.pow(to.scale) / 10.pow(from.scale)) % 10.pow(to.digits)
  if to.is_signed { fitted } else { fitted.abs() }
}

// The sign and the digits, without the zeros at the end.
fn significant(number: Int) -> Int {
  var rest = number
  while rest != 0 and rest % 10 == 0 { rest /= 10 }
  rest
}

fn random_picture(edit rng: random.Rng, usage: Usage, max_digits: Int = 12) -> Picture {
  digits = 1 + rng.below(max_digits)
  Picture { usage, digits, scale: rng.below(min(digits, 2) + 1), is_signed: rng.below(4) > 0 }
}

fn field_at(area: Size, start: Int, picture: Picture) -> Field {
  Field { area, bytes: Span { start, end: start + picture.byte_count() }, picture }
}

// Stores a number in a field, copies part of its record to another record, reads that through some
// other field, and moves the result to a last one. Returns whether the number came through whole.
fn try_chain(edit rng: random.Rng) -> Bool {
  usages: [Usage; 3] = [:zoned, :packed, :binary]
  usage = usages[rng.below(3)]
  source = random_picture(edit rng, usage, 1 + rng.below(12))
  stored = random_picture(edit rng, usage)
  reader = random_picture(edit rng, usage)
  target = random_picture(edit rng, :zoned)
  start = rng.below(3)
  length = 4 + rng.below(12)

  // Most misplaced readers lose something, so half of them end where the number does.
  aligned = 1 - start + stored.byte_count() - reader.byte_count()
  reader_start = if aligned >= 0 and rng.below(2) == 0 { aligned } else { rng.below(5) }
  moves = [
    Move { sender: field_at(0, 0, source), receiver: field_at(1, 1, stored) },
    Move {
      sender: Field { area: 1, bytes: Span { start, end: record_size }, picture: none },
      receiver: Field { area: 2, bytes: Span { start: 0, end: length }, picture: none },
    },
    Move { sender: field_at(2, reader_start, reader), receiver: field_at(3, 0, target) },
  ]

  number = (987_654_321_987 % 10.pow(source.digits)) * if source.is_signed { -1 } else { 1 }
  kept = truncated(number, source, stored)
  first = [0] + encode(kept, stored) + List.filled(record_size, 0)
  second = first[start..start + length] + List.filled(record_size, 0)
  read = moves[2].sender.bytes
  last = truncated(decode(second[read.start..read.end], reader), reader, target)
  is_whole = significant(kept) == number and significant(last) == number

  var value = Value(0, 0, source, source.widest()), shift = 0
  for each in moves {
    if not each.sender.bytes.overlaps(value.bytes) { return false }

    // A garbled number may come out right by luck.
    outcome = each.carry(value)
    if outcome.losses.first() is some(loss) {
      expect not is_whole or loss.kind is :garbled
      return false
    }

    shift += each.misplacement(value)
    value = outcome.arrival else panic("a value that loses nothing arrives")
  }

  expect is_whole
  expect last == number * 10.pow(value.shape.places.start + target.scale)

  // The real number is too large or too small by just the factor that it's said to be misread by.
  expect last == number * 10.pow(target.scale - source.scale + shift)
  true
}

test "a loss is reported just when a real number comes out harmed" (seed: u64) {
  var rng = random.new(seed)
  for _ in 0..100 { _ = try_chain(edit rng) }
}

// One of these chains chops -8.7 to -0.7, and then garbles that into -87.
test "a number that's chopped is harmed, even if luck brings its digits back" {
  var rng = random.new(12_442_842_960_441_162)
  for _ in 0..100 { _ = try_chain(edit rng) }
}

test "enough of the random chains lose nothing" {
  var rng = random.new(1)
  expect List.filled_by(2000, _ => try_chain(edit rng)).count(is_whole => is_whole) > 40
}

// Prints minus this many units of the last digit, by a picture that has a - and no counts.
fn printed(units: Int, symbols: Str) -> Text {
  digits = units.zero_pad(symbols.count("9") + symbols.count("-") - 1)
  is_floating = symbols.count("-") > 1
  var line = "", next = 0, is_shown = false
  for at, symbol in symbols.bytes {
    if symbol is '9' | '.' | 'V' { is_shown = true }
    if at == symbols.find('-') {
      line.add(if is_floating { " " } else { "-" })
    } else if symbol is '9' | '-' {
      if digits[next] != '0' { is_shown = true }
      line.add(if is_shown { digits[next..next + 1] } else { " " })
      next += 1
    } else if symbol != 'V' {
      line.add(if is_shown { symbols[at..at + 1] } else { " " })
    }
  }

  if is_floating { "-{line.trim_start()}".pad_start(line.size) } else { line }
}

test printed {
  123, "---------9" => "      -123"
  123, "--,--9"     => "  -123"
  1234, "--,--9"    => "-1,234"
  5, "---.--"       => "  -.05"
  5, "-999"         => "-005"
  5, "9V99-"        => "005-"
}

fn random_symbols(edit rng: random.Rng) -> Text {
  var symbols = "-"
  for _ in 0..rng.below(5) {
    symbols.add(if rng.below(3) == 0 { ",-" } else { "-" })
  }

  for _ in 0..rng.below(3) {
    symbols.add(if rng.below(3) == 0 { ",9" } else { "9" })
  }

  if symbols == "-" { return "9,999-" }

  decimal = if symbols.ends_with("-") and rng.below(2) == 0 { "-" } else { "9" }
  symbols + ["", ".{decimal}{decimal}", "V{decimal}{decimal}"][rng.below(3)]
}

fn group_at(area: Size, start: Int, end: Int) -> Field {
  Field { area, bytes: Span { start, end }, picture: none }
}

fn loses_sign(losses: [move.Loss]) -> Bool { losses.any(loss => loss.kind is :sign) }

test "a printed sign is lost just when a real number's minus is cut off or stored over" (
  seed: u64,
) {
  var rng = random.new(seed)
  for _ in 0..100 {
    symbols = random_symbols(edit rng)
    edited = spelling.parse(symbols.replace("-", if rng.below(2) == 0 { "+" } else { "-" }))
    (size, low) = (edited.byte_count(), rng.below(edited.digits))
    count = 1 + rng.below(edited.digits - low)
    places = Span { start: low, end: low + count }.shifted(-edited.scale)
    value = Value(0, 0, edited, Shape { places, may_be_negative: true })
    lines = List.filled_by(count, more => printed(10.pow(low + more), symbols))

    start = rng.below(size)
    end = start + 1 + rng.below(size - start)
    (part, other) = (group_at(0, start, end), group_at(1, 0, record_size))
    inside = lines.count(line => line[start..end].has('-'))
    expect loses_sign(Move { sender: other, receiver: part }.overwrite(value)) == (inside > 0)
    expect loses_sign(Move { sender: part, receiver: other }.carry(value).losses)
      == (inside < count)
  }
}
