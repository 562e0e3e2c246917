// Compares the checker with a slow model on random batch systems. The model shares no code with it,
// and follows each digit by itself from one half byte to the next.
import random
import ./batch { Batch }
import ./findings
import ./flow
import ./helpers { batch_of }
import ./span { Span }
import ./unchecked
import ./value { Value }

type Format = text | zoned | packed | sign_first | sign_last
data Pic { format: Format, whole: Int, scale: Int, is_signed: Bool }

// A field, or with no picture, a record or the file.
data Slot { name: Text, area: Int, start: Int, size: Int, pic: Pic? }

// A move of a constant has no `from`.
data Transfer { line: Text, from: Slot?, to: Slot }
data World { layout: List<Text>, slots: List<Slot>, transfers: List<Transfer>, sources: List<Slot> }

data Digit { half_byte: Int, place: Int }

// `sign_at` is the half byte that's meant for the sign, if it's still there. `frame` has the bytes
// that the value would take if none had been cut off.
data Held {
  area: Int,
  format: Format,
  frame: List<Int>,
  bytes: List<Int>,
  digits: List<Digit>,
  sign_at: Int?,
  is_negative: Bool,
}

// The name of a kind of loss, and a count.
data Harm { kind: Text, count: Int }

fn Slot.has(self, byte: Int) -> Bool { @start <= byte < @start + @size }

// Whether the field that `view` fills would find digits where this value has them.
fn Held.is_legible_to(self, view: Held) -> Bool {
  match @format {
    :text | :zoned => view.format is :text | :zoned
    :packed => view.format is :packed and not view.digits.any(digit => digit.half_byte == @sign_at)
    :sign_first | :sign_last => {
      takes_sign = @sign_at is some(at) and view.bytes.has(at / 2)
      (view.format, view.frame) == (@format, @frame)
        or (view.format is :text | :zoned and not takes_sign)
    }
  }
}

// A negative number, if the picture allows one, with all of its digits.
fn filled(area: Int, start: Int, pic: Pic) -> Held {
  count = pic.whole + pic.scale
  size = size_of(pic)
  last = 2 * (start + size) - 1
  digits = List.filled_by(count, from_right => {
    half_byte = match pic.format {
      :text | :zoned | :sign_first => last - 2 * from_right
      :packed => last - 1 - from_right
      :sign_last => last - 2 - 2 * from_right
    }

    Digit { half_byte, place: from_right - pic.scale }
  })

  bytes = List.filled_by(size, offset => start + offset)
  sign_at = match pic.format {
    :text | :zoned | :sign_last => last - 1
    :packed => last
    :sign_first => 2 * start
  }

  Held {
    area,
    format: pic.format,
    frame: bytes,
    bytes,
    digits,
    sign_at,
    is_negative: pic.is_signed,
  }
}

fn size_of(pic: Pic) -> Int {
  count = pic.whole + pic.scale
  match pic.format {
    :text | :zoned => count
    :packed => (count + 1).ceil_div(2)
    :sign_first | :sign_last => count + 1
  }
}

// Notes the harm of keeping only some of the digits.
fn note(edit harms: List<Harm>, held: Held, is_kept: fn(Digit) -> Bool, keeps_sign: Bool) {
  lost = held.digits.filter(digit => not is_kept(digit)).map(digit => {
    is_below_kept = held.digits.any(other => is_kept(other) and other.place > digit.place)
    if digit.place < 0 {
      "decimal_places"
    } else if is_below_kept {
      "trailing_digits"
    } else {
      "leading_digits"
    }
  })

  for kind in lost {
    harms.push_unique(Harm { kind, count: lost.count(other => other == kind) })
  }

  if held.is_negative and not keeps_sign { harms.push(Harm { kind: "sign", count: 1 }) }
}

// Keeps the bytes that are in the slot.
fn cut(edit harms: List<Harm>, held: Held, slot: Slot) -> Held {
  keeps_sign = held.sign_at is some(at) and slot.has(at / 2)
  note(edit harms, held, digit => slot.has(digit.half_byte / 2), keeps_sign)
  Held {
    ..held,
    bytes: held.bytes.filter(byte => slot.has(byte)),
    digits: held.digits.filter(digit => slot.has(digit.half_byte / 2)),
    sign_at: if keeps_sign { held.sign_at } else { none },
    is_negative: held.is_negative and keeps_sign,
  }
}

// Puts each digit in the one of `target`'s that it matches.
fn put(
  edit harms: List<Harm>,
  held: Held,
  target: Held,
  matches: fn(Digit, Digit) -> Bool,
  keeps_sign: Bool,
) -> Held {
  note(edit harms, held, digit => target.digits.any(other => matches(digit, other)), keeps_sign)
  digits = target.digits.filter(other => held.digits.any(digit => matches(digit, other)))
  Held { ..target, digits, is_negative: held.is_negative and keeps_sign }
}

fn copy_bytes(edit harms: List<Harm>, held: Held, from: Slot, to: Slot) -> Held {
  sent = cut(edit harms, held, from)
  if sent.digits.is_empty() { return sent }

  distance = to.start - from.start
  copied = Held {
    ..sent,
    area: to.area,
    frame: sent.frame.map(byte => byte + distance),
    bytes: sent.bytes.map(byte => byte + distance),
    digits: sent.digits.map(digit => Digit { ..digit, half_byte: digit.half_byte + 2 * distance }),
    sign_at: sent.sign_at.map(at => at + 2 * distance),
  }

  cut(edit harms, copied, to)
}

fn World.convert(
  self,
  edit harms: List<Harm>,
  held: Held,
  from: Slot,
  from_pic: Pic,
  to: Slot,
  to_pic: Pic,
) -> Held {
  view = filled(from.area, from.start, from_pic)
  if not held.is_legible_to(view) {
    harms.push(Harm { kind: "garbled", count: 1 })
    return Held { ..held, digits: [] }
  }

  @misread(edit harms, held, view)
  sees_sign = from_pic.is_signed and view.sign_at == held.sign_at
  var sent = put(edit harms, held, view, (a, b) => a.half_byte == b.half_byte, sees_sign)
  if sent.digits.is_empty() { return sent }

  if held.format is :text and held.bytes.has(from.start + from.size - 1) {
    sent.is_negative = from_pic.is_signed
  }

  if to_pic.format is not :text {
    target = filled(to.area, to.start, to_pic)
    return put(edit harms, sent, target, (a, b) => a.place == b.place, to_pic.is_signed)
  }

  unsigned = filled(to.area, to.start, Pic { ..from_pic, format: :zoned })
  cut(edit harms, put(edit harms, sent, unsigned, (a, b) => a.place == b.place, false), to)
}

// Only the last record is an overlay.
fn Slot.is_in_overlay(self) -> Bool { @name == "R3" or @name.starts_with("F3-") }

fn World.is_overlay_used(self) -> Bool {
  @transfers.any(each => each.from?.is_in_overlay() == true or each.to.is_in_overlay())
}

// Whether the slot is outside the overlay, or something other than a constant's move names that.
fn World.can_excuse(self, slot: Slot) -> Bool {
  not slot.is_in_overlay() or @transfers.any(each => {
    each.from is some(from) and (from.is_in_overlay() or each.to.is_in_overlay())
  })
}

// Whether a numeric field that can excuse takes just the number's bytes, and has a match for each
// of its digits.
fn World.has_own_field(self, held: Held, matches: fn(Digit, Digit) -> Bool) -> Bool {
  @slots.any(slot => {
    pic = slot.pic else return false
    view = filled(slot.area, slot.start, pic)
    pic.format is not :text
      and @can_excuse(slot)
      and (view.area, view.bytes) == (held.area, held.bytes)
      and held.is_legible_to(view)
      and held.digits.all(digit => view.digits.any(other => matches(digit, other)))
  })
}

// Notes the harm of reading all of a number's digits through `view`, but in other places.
fn World.misread(self, edit harms: List<Harm>, held: Held, view: Held) {
  if held.format is :text { return }
  if @has_own_field(held, (a, b) => a == b) { return }

  distances = held.digits.filter_map(digit => {
    seen = try view.digits.first_where(other => other.half_byte == digit.half_byte)
    (seen.place - digit.place).abs()
  })

  if distances.size == held.digits.size and distances[0] > 0 {
    harms.push(Harm { kind: "misread", count: distances[0] })
  }
}

// The bytes that have a digit, or a sign that matters.
fn Held.needed_bytes(self) -> List<Int> {
  var bytes = @digits.map(digit => digit.half_byte / 2)
  if @is_negative and @sign_at is some(at) { bytes.push(at / 2) }
  bytes
}

fn Slot.has_all(self, held: Held) -> Bool {
  @area == held.area and held.needed_bytes().all(byte => @has(byte))
}

// Notes the harm of storing something in the slot, to a value that lies across the fields there.
fn World.store_over(self, edit harms: List<Harm>, to: Slot, held: Held) {
  if to.area != held.area or to.has_all(held) { return }
  for slot in @slots {
    pic = slot.pic else continue
    is_buffer = pic.format is :text
      and held.format is not :text
      and filled(slot.area, slot.start, pic).bytes != held.bytes
    if @can_excuse(slot) and slot.has_all(held) and not is_buffer { return }
  }

  keeps_sign = held.sign_at is some(at) and not to.has(at / 2)
  note(edit harms, held, digit => not to.has(digit.half_byte / 2), keeps_sign)
}

// What the transfer leaves in its receiver, which has no digits if nothing gets there.
fn World.run(self, edit harms: List<Harm>, transfer: Transfer, held: Held) -> Held {
  to = transfer.to
  @store_over(edit harms, to, held)
  from = transfer.from else return Held { ..held, digits: [] }

  has_own_field = @has_own_field(held, (a, b) => a.half_byte == b.half_byte)
  bytes = if has_own_field { held.digits.map(digit => digit.half_byte / 2) } else { held.bytes }
  if from.area != held.area or not bytes.any(byte => from.has(byte)) {
    return Held { ..held, digits: [] }
  }

  if from.pic is some(from_pic)
      and to.pic is some(to_pic)
      and (from_pic.format is :zoned | :packed or to_pic.format is not :text) {
    return @convert(edit harms, held, from, from_pic, to, to_pic)
  }

  copy_bytes(edit harms, held, from, to)
}

fn start_of(source: Slot) -> Held { filled(source.area, 0, source.pic else panic("it has one")) }

// Runs every transfer on every value until nothing new turns up, and gives each line's losses.
fn World.losses(self) -> Set<(Text, Text)> {
  var all = Set.of(@sources.map(start_of)), losses = Set<(Text, Text)>(), known = 0
  while all.size > known {
    known = all.size
    for held in all.keys() {
      for transfer in @transfers {
        var harms = List<Harm>()
        left = @run(edit harms, transfer, held)
        if not left.digits.is_empty() { all.add(left) }
        for harm in harms { losses.add((transfer.line, harm.kind)) }
      }
    }
  }

  losses
}

fn random_pic(edit rng: random.Rng) -> Pic {
  // Text and display numbers come twice as often as the others.
  format = Format.all[rng.below(7) % 5]
  if format is :text {
    return Pic { format, whole: 1 + rng.below(6), scale: 0, is_signed: false }
  }

  scale = rng.below(3)
  Pic {
    format,
    whole: rng.below(5) + if scale == 0 { 1 } else { 0 },
    scale,
    is_signed: format is :sign_first | :sign_last or rng.below(2) == 0,
  }
}

fn spelling(pic: Pic) -> Text {
  sign = if pic.is_signed { "S" } else { "" }
  digits = "{"9".repeat(pic.whole)}V{"9".repeat(pic.scale)}"
  match pic.format {
    :text => "X".repeat(pic.whole)
    :zoned => "{sign}{digits}"
    :packed => "{sign}{digits} COMP-3"
    :sign_first => "+{digits}"
    :sign_last => "{digits}-"
  }
}

// Four records, of which the last redefines the third, and a file.
fn random_world(seed: u64) -> World {
  var rng = random.new(seed)
  var world = World { layout: [], slots: [], transfers: [], sources: [] }
  for record in 0..4 {
    area = min(record, 2)
    world.layout.push(
      if record == area { "01 R{record}" } else { "01 R{record} REDEFINES R{area}" }
    )
    var start = 0
    for index in 0..1 + rng.below(3) {
      pic = random_pic(edit rng)
      name = "F{record}-{index}"
      world.layout.push("05 {name} PIC {spelling(pic)}")
      world.slots.push(Slot { name, area, start, size: size_of(pic), pic })
      start += size_of(pic)
    }

    world.slots.push(Slot { name: "R{record}", area, start: 0, size: start, pic: none })
  }

  file = Slot { name: "DISK", area: 3, start: 0, size: 1 + rng.below(12), pic: none }
  for index in 0..4 + rng.below(10) {
    from = world.slots[rng.below(world.slots.size)]
    to = world.slots[rng.below(world.slots.size)]
    world.transfers.push(
      if index == 0 {
        Transfer { line: "WRITE {from.name} TO DISK", from, to: file }
      } else if index == 1 {
        Transfer { line: "READ DISK INTO {to.name}", from: file, to }
      } else if index < 4 {
        pic = random_pic(edit rng)
        source = Slot { name: "", area: 4 + index, start: 0, size: size_of(pic), pic }
        world.sources.push(source)
        Transfer { line: "SOURCE {to.name} PIC {spelling(pic)}", from: source, to }
      } else {
        Transfer { line: "MOVE {from.name} TO {to.name}", from, to }
      }
    )
  }

  world.layout.push("FILE DISK LENGTH {file.size}")
  rng.shuffle(edit world.transfers)
  world
}

// What the checker makes of the world, with any further lines. Each transfer is the step with its
// own number.
fn World.batch(self, extra: List<Text> = []) -> Batch {
  batch_of([@transfers.map(transfer => transfer.line).join(";"), (@layout + extra).join(";")])
}

// Checks that the checker finds the model's losses and no others, and that running just the moves
// of each path causes its loss.
fn check_findings(world: World) {
  batch = world.batch()
  reached = flow.reach(batch)
  found = findings.find(batch, reached)
  losses = found.map(each => (world.transfers[each.step].line, Text(each.loss.kind.name)))
  expect Set.of(losses) == world.losses()

  for finding in found {
    path = flow.path_to(reached, finding.sent).map(hop => hop.step) + [finding.step]
    expect world.transfers[path[0]].line.starts_with("SOURCE")

    source = world.transfers[path[0]].from else panic("a source has a slot")
    var held = start_of(source), harms = List<Harm>()
    for step in path {
      harms.clear()
      held = world.run(edit harms, world.transfers[step], held)
    }

    expect harms.has(Harm { kind: finding.loss.kind.name, count: finding.loss.count })
  }
}

test "the findings and their paths are the model's, in any order of the moves" (seed: u64) {
  for offset in 0..5 {
    var world = random_world(seed +% u64(offset))
    check_findings(world)
    world.transfers.reverse()
    check_findings(world)
  }
}

// Overlays named FIT0, FIT1 and so on. Each fits some value exactly, since no other would be taken
// for that value's field.
fn fitting_overlays(reached: [flow.Reached]) -> List<Text> {
  var overlays = List<Text>()
  for each in reached {
    Value { area, bytes, picture, .. } = each.value
    if area > 2 { continue }

    filler = if bytes.start == 0 { "" } else { "05 PIC X({bytes.start})" }
    for spelled in [picture.notation(), "X({bytes.size()})"] {
      overlays.push("01 FIT{overlays.size} REDEFINES R{area}; {filler}; 05 WHOLE PIC {spelled}")
    }
  }

  overlays
}

test "overlays that no statement uses change nothing" (seed: u64) {
  for offset in 0..10 {
    world = random_world(seed +% u64(offset))
    plain = world.batch()
    reached = flow.reach(plain)
    overlaid = world.batch(fitting_overlays(reached))
    expect findings.find(overlaid, flow.reach(overlaid)) == findings.find(plain, reached)
  }
}

// Each buffer is copied to a log, since an unused one would be ignored.
test "a buffer over a record hides no harm to a number" (seed: u64) {
  for offset in 0..10 {
    world = random_world(seed +% u64(offset))
    buffers = List.filled_by(3, area => {
      "01 BUF{area} REDEFINES R{area} PIC X(99); 01 LOG{area} PIC X(99); MOVE BUF{area} TO LOG{area}"
    })

    harms = [[], buffers].map(extra => {
      batch = world.batch(extra)
      findings.find(batch, flow.reach(batch))
        .filter(finding => finding.loss.value.picture.usage is not :text)
        .map(finding => (finding.step, finding.loss.kind, finding.loss.stage, finding.loss.count))
    })

    expect harms[1] == harms[0]
  }
}

fn World.statements(self, verb: Str) -> List<Transfer> {
  @transfers.filter(transfer => transfer.line.starts_with(verb))
}

fn World.is_only_rewritten(self) -> Bool {
  @statements("WRITE").all(write => {
    @statements("READ").any(read => read.to.area == write.from?.area)
      and not @statements("SOURCE").any(source => source.to.area == write.from?.area)
  })
}

// Whether the slot is read from the file, and that's only rewritten.
fn World.is_unknown(self, slot: Slot) -> Bool {
  to = @statements("READ")[0].to
  @is_only_rewritten() and to.area == slot.area and (to.has(slot.start) or slot.has(to.start))
}

// Fills each field that no value reaches, or that's unknown, in turn, and returns how often that
// leads to a loss.
fn check_forgotten_sources(world: World) -> Int {
  batch = world.batch()
  reached = flow.reach(batch)
  listed = Set.of(unchecked.find(batch, reached).map(each => each.step))

  var loss_count = 0
  for slot in world.slots {
    bytes = Span { start: slot.start, end: slot.start + slot.size }
    is_filled =
      reached.any(each => each.value.area == slot.area and each.value.bytes.overlaps(bytes))
    pic = slot.pic else continue
    if is_filled and not world.is_unknown(slot) { continue }
    if slot.is_in_overlay() and not world.is_overlay_used() { continue }

    // The model follows the value until each order of the moves has harmed it.
    var unharmed = Set.of([filled(slot.area, slot.start, pic)]), known = 0
    while unharmed.size > known {
      known = unharmed.size
      for held in unharmed.keys() {
        for step, transfer in world.transfers {
          var harms = List<Harm>()
          left = world.run(edit harms, transfer, held)
          if not harms.is_empty() {
            expect listed.has(step)
            loss_count += 1
          } else if not left.digits.is_empty() {
            unharmed.add(left)
          }
        }
      }
    }
  }

  loss_count
}

test "a move that would harm a forgotten source is listed as not checked" (seed: u64) {
  for offset in 0..5 {
    _ = check_forgotten_sources(random_world(seed +% u64(offset)))
  }
}

test "enough of the random systems have a forgotten source that would be harmed" {
  expect List
      .filled_by(40, seed => check_forgotten_sources(random_world(u64(seed))))
      .count(losses => losses > 0)
    > 20
}

test "the read of a file that's only rewritten is listed, and its fields are tried" {
  worlds = List.filled_by(300, seed => random_world(u64(seed))).filter(it => it.is_only_rewritten())
  expect worlds.size > 20
  for world in worlds {
    batch = world.batch()
    listed = unchecked.find(batch, flow.reach(batch))
    expect listed.any(it => world.transfers[it.step].line.starts_with("READ"))
    _ = check_forgotten_sources(world)
  }
}

test "the random systems have every kind of loss" {
  losses = List.filled_by(40, seed => random_world(u64(seed)).losses().keys()).join([])
  expect Set.of(losses.map(loss => loss.1)).size == 6
}

// Clearing seldom does harm, so most of the fields and records are cleared.
fn cleared_world(seed: u64) -> World {
  var world = random_world(seed), rng = random.new(~seed)
  for to in world.slots {
    if rng.below(3) > 0 {
      world.transfers.push(Transfer { line: "MOVE ZERO TO {to.name}", from: none, to })
    }
  }

  rng.shuffle(edit world.transfers)
  world
}

test "with moves that clear fields, the findings and unchecked moves are the model's" (seed: u64) {
  for offset in 0..5 {
    world = cleared_world(seed +% u64(offset))
    check_findings(world)
    _ = check_forgotten_sources(world)
  }
}

test "enough of the random systems clear part of a value" {
  losses = List.filled_by(100, seed => cleared_world(u64(seed)).losses().keys()).join([])
  expect losses.count(loss => loss.0.starts_with("MOVE ZERO")) > 20
}

// Each finding, and each move that isn't checked, with the number of its step.
fn warnings(batch: Batch) -> Set<Text> {
  reached = flow.reach(batch)
  losses = findings.find(batch, reached).map(it => {
    "{it.step}: {it.loss.stage.name} {it.loss.kind.name} {it.loss.count} at {it.loss.value.bytes}"
  })

  Set.of(losses + unchecked.find(batch, reached).map(it => "{it.step}: not checked"))
}

test "adding moves of constants hides no loss, and no move that isn't checked" (seed: u64) {
  var rng = random.new(~seed)
  for offset in 0..5 {
    world = random_world(seed +% u64(offset))
    overlays = fitting_overlays(flow.reach(world.batch()))
    names = world.slots.map(slot => slot.name) + List.filled_by(overlays.size, at => "FIT{at}")
    clearing = names.filter(_ => rng.below(3) > 0).map(name => "MOVE SPACES TO {name}")

    // Without the sources, many of the losses are moves that aren't checked.
    moves = world.transfers.filter(transfer => not transfer.line.starts_with("SOURCE"))
    for tried in [world, World { ..world, transfers: moves, sources: [] }] {
      hidden =
        warnings(tried.batch(overlays)).difference(warnings(tried.batch(overlays + clearing)))
      expect hidden.keys() == []
    }
  }
}
