// Compares --widen with a slow model on random systems. The model follows README.md's five widening
// rules field by field, and shares no code with the tool.
import random
import server/scenarios { run_command }
import ./helpers { rows_of, with_tool }

type Format = text | zoned | packed | binary | edited
data Pic { format: Format, size: Int, scale: Int = 0, is_signed: Bool = false }
data Bytes { area: Int, start: Int, length: Int }

// A field, or with no picture, a group or a file. `line` declares it, apart from any picture or
// length. A file without a FILE line has no `line`.
data Item { name: Text, line: Text, bytes: Bytes, pic: Pic? = none, is_file: Bool = false }

// Both are positions in the world's items.
data Transfer { from: Int, to: Int }
data Source { item: Int, pic: Pic? }

// `cleared` has the items that a constant is moved to, which the rules take no notice of.
data World {
  items: List<Item> = [],
  transfers: List<Transfer> = [],
  sources: List<Source> = [],
  cleared: List<Int> = [],
}

fn Pic.length(self) -> Int {
  digits = @size + @scale
  match @format {
    :text | :zoned => digits
    :packed => (digits + 1).ceil_div(2)
    :binary => if digits > 9 { 8 } else if digits > 4 { 4 } else { 2 }
    :edited => digits + 1
  }
}

fn repeated(symbol: Str, count: Int) -> Text {
  if count > 2 { "{symbol}({count})" } else { symbol.repeat(count) }
}

fn Pic.spelling(self) -> Text {
  number = (if @is_signed { "S" } else { "" })
    + repeated("9", @size)
    + if @scale > 0 { "V{repeated("9", @scale)}" } else { "" }
  match @format {
    :text => "X({@size})"
    :zoned => number
    :packed => "{number} COMP-3"
    :binary => "{number} COMP"
    :edited => "Z({@size})-"
  }
}

fn Pic.is_text(self) -> Bool { @format is :text }

fn Bytes.contains(self, run: Bytes) -> Bool {
  @area == run.area and @start <= run.start and run.start + run.length <= @start + @length
}

// What a copy from one item to the other lines up with the run.
fn counterpart(run: Bytes, here: Item, there: Item, sender: Item) -> Bytes? {
  start = there.bytes.start + run.start - here.bytes.start
  other = Bytes { ..run, area: there.bytes.area, start }
  if not here.bytes.contains(run) or not there.bytes.contains(other) { return none }

  (some(ours), some(theirs)) = (here.pic, there.pic) else return other
  if ours.is_text() and theirs.is_text() and run.length < sender.bytes.length {
    other
  } else {
    none
  }
}

// The run, and all that any number of copies line up with it.
fn World.lined_up(self, run: Bytes, is_both_ways: Bool) -> Set<Bytes> {
  var runs = Set.of([run]), known = 0
  while runs.size > known {
    known = runs.size
    for found in runs.keys() {
      for Transfer { from, to } in @transfers {
        (sender, receiver) = (@items[from], @items[to])
        if counterpart(found, sender, receiver, sender) is some(other) { runs.add(other) }
        if is_both_ways and counterpart(found, receiver, sender, sender) is some(other) {
          runs.add(other)
        }
      }
    }
  }

  runs
}

fn likeness(pic: Pic) -> Pic {
  Pic { ..pic, format: if pic.is_text() { :zoned } else { pic.format }, is_signed: false }
}

fn World.pic(self, field: Int) -> Pic { @items[field].pic else panic("it's a field") }

fn World.fields(self) -> List<Int> {
  List.filled_by(@items.size, at => at).filter(at => @items[at].pic is not none)
}

// The field and its twins, or only those that copies carry it to.
fn World.twins(self, field: Int, is_both_ways: Bool) -> List<Int> {
  runs = @lined_up(@items[field].bytes, is_both_ways)
  @fields().filter(other => {
    runs.has(@items[other].bytes) and likeness(@pic(other)) == likeness(@pic(field))
  })
}

// Widening rule 1: the fields that the source reaches.
fn World.reached_by(self, source: Source) -> Set<Int> {
  var reached = Set.of([source.item]), known = 0
  while reached.size > known {
    known = reached.size
    for field in reached.keys() {
      reached.extend(@twins(field, false))
      for Transfer { from, to } in @transfers {
        if from == field and @items[to].pic is not none { reached.add(to) }
      }
    }
  }

  reached
}

// Widening rules 2 and 3: the size that each item needs.
fn World.needs(self) -> List<Int> {
  reached = @sources.map(source => @reached_by(source))
  twins = Map.of(@fields(), field => (field, @twins(field, true)))
  var sizes = @items.map(item => item.pic?.size else 0), known = -1
  while sizes.sum() > known {
    known = sizes.sum()
    for field in @fields() {
      for twin in twins[field] { sizes[field] = max(sizes[field], sizes[twin]) }
      for at, source in @sources {
        if reached[at].has(field) {
          sizes[field] = max(sizes[field], source.pic?.size else sizes[source.item])
        }
      }
    }
  }

  sizes
}

// The most that runs within these bytes gain without overlapping.
fn most_gained(gains: [(Bytes, Int)], bytes: Bytes) -> Int {
  var from = List.filled(bytes.length + 1, 0)
  for at in reverse 0..bytes.length {
    from[at] = from[at + 1]
    for (run, gain) in gains {
      if bytes.contains(run) and run.start == bytes.start + at {
        from[at] = max(from[at], gain + from[at + run.length])
      }
    }
  }

  from[0]
}

// Widening rules 4 and 5: the world with its new pictures and FILE lengths.
fn World.widened(self) -> World {
  sizes = @needs()
  var after = copy self, gains = List<(Bytes, Int)>()
  for field in @fields() {
    pic = Pic { ..@pic(field), size: sizes[field] }
    if pic.format is :edited or (pic.format is :binary and pic.size + pic.scale > 18) { continue }

    after.items[field].pic = pic
    for run in @lined_up(@items[field].bytes, true) {
      gains.push((run, pic.length() - @pic(field).length()))
    }
  }

  for edit item in after.items {
    if item.is_file and not item.line.is_empty() {
      item.bytes.length += most_gained(gains, item.bytes)
    } else if item.pic is some(pic) and pic.is_text() {
      item.pic = Pic { ..pic, size: item.bytes.length + most_gained(gains, item.bytes) }
    }
  }

  after
}

// A line for each item, and then one for each source, each transfer and each cleared item.
fn World.extract(self) -> Text {
  layout = @items.map(item => match item.pic {
    some(pic) => "{item.line} PIC {pic.spelling()}"
    none if item.line.starts_with("FILE") => "{item.line} {item.bytes.length}"
    none => item.line
  })

  sources = @sources.map(source => {
    "SOURCE {@items[source.item].name}" + (source.pic.map(pic => " PIC {pic.spelling()}") else "")
  })

  transfers = @transfers.map(transfer => {
    (from, to) = (@items[transfer.from], @items[transfer.to])
    if from.is_file {
      "READ {from.name} INTO {to.name}"
    } else {
      "{if to.is_file { "WRITE" } else { "MOVE" }} {from.name} TO {to.name}"
    }
  })

  clears = @cleared.map(item => "MOVE ZEROS TO {@items[item].name}")
  (layout + sources + transfers + clears).join("\n")
}

fn World.reason(self, field: Int, size: Int) -> Text {
  first = @sources.find_where(source => {
    (source.pic else @pic(source.item)).size == size and @reached_by(source).has(field)
  })

  if first is some(at) { "for -:{@items.size + at + 1}" } else { "to keep in step" }
}

// The rows of the list, with single spaces.
fn World.rows(self, after: World) -> List<Text> {
  var rows = List<Text>()
  for at, item in @items {
    changed = after.items[at]
    if changed == item { continue }

    rows.push(
      "-:{at + 1} "
        + if changed.pic is some(pic) {
          "{item.name} {@pic(at).spelling()} -> {pic.spelling()} {@reason(at, pic.size)}"
        } else {
          "FILE {item.name} {item.bytes.length} -> {changed.bytes.length} to keep in step"
        }
    )
  }

  rows
}

// There are few sizes, so that fields often line up.
fn random_pic(edit rng: random.Rng) -> Pic {
  format = Format.all[rng.below(9) % 7 % 5]
  size = 1 + rng.below(2)
  match format {
    :text => Pic { format, size: size * (1 + rng.below(3)) }
    :edited => Pic { format, size }
    else => Pic { format, size, scale: rng.below(4) / 3, is_signed: rng.below(2) == 0 }
  }
}

// Adds a field or a group, and returns the byte at which it ends.
fn World.add(
  edit self,
  edit rng: random.Rng,
  level: Int,
  area: Int,
  start: Int,
  overlaid: Str,
) -> Int {
  at = @items.size
  is_group = level < 3 and rng.below(4) < if level == 1 { 3 } else { 1 }
  name = if level > 1 and not is_group and rng.below(6) == 0 { "FILLER" } else { "N{at}" }
  line = "0{level} {name}" + if overlaid.is_empty() { "" } else { " REDEFINES {overlaid}" }
  @items.push(Item { name, line, bytes: Bytes { area, start, length: 0 } })

  var end = start
  if is_group {
    for _ in 0..1 + rng.below(3) { end = @add(edit rng, level + 1, area, end, "") }
  } else {
    // Most fields are like an earlier one, so that there are many twins.
    earlier = @fields()
    pic = if rng.below(3) > 0 and rng.choice(earlier) is some(other) {
      @pic(other)
    } else {
      random_pic(edit rng)
    }

    @items[at].pic = pic
    end += pic.length()
  }

  @items[at].bytes.length = end - start
  if name != "FILLER" and rng.below(6) == 0 {
    end = max(end, @add(edit rng, level, area, start, name))
  }

  end
}

// Five records, and two files, of which only the first has a FILE line.
fn random_world(seed: u64) -> World {
  var rng = random.new(seed), world = World {}
  for area in 0..5 { _ = world.add(edit rng, 1, area, 0, "") }

  named = List.filled_by(world.items.size, at => at).filter(at => world.items[at].name != "FILLER")
  for (name, line, length) in [("F", "FILE F LENGTH", 1 + rng.below(10)), ("G", "", 999)] {
    file = world.items.size
    world.items.push(Item {
      name,
      line,
      bytes: Bytes { area: file, start: 0, length },
      is_file: true,
    })

    for _ in 0..1 + rng.below(3) {
      record = named[rng.below(named.size)]
      world.transfers.push(
        if rng.below(2) == 0 {
          Transfer { from: record, to: file }
        } else {
          Transfer { from: file, to: record }
        }
      )
    }
  }

  for _ in 0..2 + rng.below(10) {
    world.transfers.push(Transfer {
      from: named[rng.below(named.size)],
      to: named[rng.below(named.size)],
    })
  }

  fields = world.fields().filter(at => world.items[at].name != "FILLER")
  if fields.is_empty() { return random_world(seed +% 1) }

  for _ in 0..2 + rng.below(10) {
    pic = Pic { ..random_pic(edit rng), size: [1, 3, 3, 4, 5, 18, 19][rng.below(7)] }
    is_declared = rng.below(2) == 0 and pic.format is not :binary
    world.sources.push(Source {
      item: fields[rng.below(fields.size)],
      pic: if is_declared { pic } else { none },
    })
  }

  for _ in 0..rng.below(4) { world.cleared.push(named[rng.below(named.size)]) }

  world
}

test "the changes are the model's, and the report is a plain run's once they're made" (seed: u64)
    with scenarios {
  with_tool(() => {
    for offset in 0..20 {
      world = random_world(seed +% u64(offset))
      after = world.widened()
      run = run_command("--widen --unchecked -", input: world.extract())
      expect rows_of(run.stdout) == world.rows(after)

      plain = run_command("--unchecked -", input: after.extract())
      expect plain.exit_code is 0 | 1 | 4
      if after == world {
        expect run == plain
      } else {
        expect run.stdout.cut_text("\n\nAfter these changes:\n\n").1 == plain.stdout
        expect run.exit_code == 1
      }
    }
  })
}

test "the order of the statements doesn't change the new pictures" (seed: u64) with scenarios {
  var rng = random.new(seed)
  with_tool(() => {
    for offset in 0..5 {
      world = random_world(seed +% u64(offset))
      var lines = world.extract().lines().map(line => Text(line))
      in_order = lines.join("\n")
      rng.shuffle(edit lines[world.items.size..])

      // The source that a row names does depend on the order.
      listed = [in_order, lines.join("\n")].map(input => {
        rows_of(run_command("--widen -", input: input).stdout)
          .map(row => Text(row.cut_text(" for ").0))
      })

      expect listed[1] == listed[0]
    }
  })
}

test "the random systems have every kind of change" {
  rows = List
    .filled_by(200, seed => {
      world = random_world(u64(seed))
      world.rows(world.widened())
    })
    .join([])

  for start in ["FILE", "FILLER X", "FILLER 9"] {
    expect rows.count(row => row.cut(' ').1?.starts_with(start) == true) >= 5
  }

  for end in ["COMP for", "COMP-3 for", ") for", "COMP to keep", "COMP-3 to keep", ") to keep"] {
    expect rows.count(row => row.contains(end)) >= 5
  }
}
