// Reads one line of an extract. README.md describes the format.
import ./picture { Length, Picture, Usage }
import ./spelling { parse }

// `input_number` is the input's place on the command line.
pub data Location { input: Text, line: Int, input_number: Int = 0 }

// A key that sorts locations in the input's order.
pub fn Location.order(self) -> (Int, Int) { (@input_number, @line) }

pub fn Location.notation(self) -> Text { "{@input}:{@line}" }

// A mistake in an extract.
pub data Mistake { location: Location, message: Text }

// A field's name, and then those of some groups that it's in, from the inside out.
pub data Reference { name: Text, groups: List<Text> = [] }

pub fn Reference.notation(self) -> Text { ([@name] + @groups).join(" OF ") }

const constants: List<Text> = [
  "0", "ZERO", "ZEROS", "ZEROES", "SPACE", "SPACES", "LOW-VALUE", "LOW-VALUES", "HIGH-VALUE",
  "HIGH-VALUES",
]

// A program may still have a field of this name.
pub fn Reference.spells_constant(self) -> Bool { @groups.is_empty() and constants.has(@name) }

// A line of a record layout. A record's level is 1, and a group has no picture.
pub data Entry { level: Int, name: Text, redefines: Text? = none, picture: Picture? = none }

// The name of a field that nothing can refer to.
pub const filler = "FILLER"

pub type Statement =
  | source(field: Reference, picture: Picture?)
  | move(sender: Reference, receivers: List<Reference>)
  | write(record: Reference, file: Text)
  | read(file: Text, record: Reference)

pub type Line =
  | blank
  | program(Text)
  | file(name: Text, length: Length)
  | entry(Entry)
  | statement(Statement)

const name_bytes = ascii_set("ABCDEFGHIJKLMNOPQRSTUVWXYZ0123456789-_.$#@")

const keywords: List<Text> = [
  "IN", "INTO", "IS", "OF", "PIC", "PICTURE", "REDEFINES", "TO", "USAGE",
]

// One-word clauses that change a field's bytes, and aren't understood. A field needn't have a name,
// so they could be taken for one.
const unknown_clauses: List<Text> = [
  "COMP-1", "COMP-2", "COMP-5", "COMP-6", "COMP-X", "COMPUTATIONAL-1", "COMPUTATIONAL-2",
  "COMPUTATIONAL-5", "COMPUTATIONAL-6", "COMPUTATIONAL-X", "DISPLAY-1", "JUST", "JUSTIFIED",
  "LEADING", "NATIONAL", "SYNC", "SYNCHRONIZED",
]

table usage_named(word: Str) -> Usage? {
  "DISPLAY" => :zoned
  "COMP-3" or "COMPUTATIONAL-3" or "PACKED-DECIMAL" => :packed
  "COMP" or "COMP-4" or "COMPUTATIONAL" or "COMPUTATIONAL-4" or "BINARY" => :binary
  else      => none
}

fn is_name(word: Str) -> Bool {
  word.bytes.all(byte => name_bytes.has(byte))
    and word.bytes.any(byte => byte.is_letter())
    and not word.ends_with(".")
    and not keywords.any(keyword => keyword == word)
    and usage_named(word) is none
}

// The words of a line, of which the first `at` have been read. If `has_period`, the line's final
// period came straight after the last of them.
type Words { words: List<Text>, at: Size = 0, has_period: Bool, location: Location }

fn Words.is_at_end(self) -> Bool { @at == @words.size }

fn Words.mistake(self, message: Str) -> Mistake { Mistake { location: @location, message } }

fn Words.expected(self, what: Str) -> Mistake {
  word = @words.get(@at) else return @mistake("expected {what}, but the line ends")
  @mistake("expected {what}, but found {word}")
}

// Reads the next word if `convert` accepts it.
fn Words.next_as<T: Owned>(edit self, convert: fn(Str) -> T?) -> T? {
  converted = try convert(try @words.get(@at))
  @at += 1
  converted
}

fn Words.next_if(edit self, accepts: fn(Str) -> Bool) -> Text? {
  @next_as<Text>(word => if accepts(word) { word } else { none })
}

fn Words.eat(edit self, keyword: Str) -> Bool { @next_if(word => word == keyword) is not none }

fn Words.demand(edit self, keyword: Str) {
  if not @eat(keyword) { fail @expected(keyword) }
}

fn Words.name(edit self) -> Text { @next_if(is_name) else fail @expected("a name") }

fn Words.reference(edit self) -> Reference {
  var reference = Reference { name: @name() }
  while @eat("OF") or @eat("IN") { reference.groups.push(@name()) }
  reference
}

fn Words.usage(edit self) -> Usage? {
  if not @eat("USAGE") { return @next_as(usage_named) }
  _ = @eat("IS")
  @next_as(usage_named) else fail @expected("DISPLAY, COMP-3 or COMP")
}

fn Words.picture(edit self) -> Picture? {
  if not (@eat("PIC") or @eat("PICTURE")) { return none }
  _ = @eat("IS")
  spelling = @next_if(_ => true) else fail @expected("a picture")

  // In COBOL, a last comma or point is only part of a picture if the final period follows it.
  if spelling.bytes.last() is some(',' | '.') and not (@is_at_end() and @has_period) {
    fail @mistake("{spelling} ends with a separator, so remove that")
  }

  usage = @usage() else :zoned

  parse(spelling, usage) catch problem { fail @mistake("{spelling} {problem.message}") }
}

fn Words.entry(edit self, level: u64) -> Entry {
  if level is not (1..=49 | 77) { fail @mistake("a level must be from 01 to 49, or 77") }

  name = @next_if(word => is_name(word) and not unknown_clauses.has(word)) else filler
  redefines: Text? = if @eat("REDEFINES") { @name() } else { none }
  Entry { level: if level == 77 { 1 } else { Int(level) }, name, redefines, picture: @picture() }
}

fn Words.file(edit self) -> Line {
  name = @name()
  @demand("LENGTH")
  length = @next_as(word => {
    count = try Length.of(try word.to_u64())
    if count > 0 { count } else { none }
  })

  :file(name, length else fail @expected("a length from 1 to {picture.max_length}"))
}

fn Words.statement(edit self) -> Statement {
  if @eat("SOURCE") {
    field = @reference()
    :source(field, @picture())
  } else if @eat("MOVE") {
    // The other constants are read as names.
    sender = if @eat("0") { Reference { name: "0" } } else { @reference() }
    @demand("TO")
    var receivers: List<Reference> = [@reference()]
    while not @is_at_end() { receivers.push(@reference()) }
    :move(sender, receivers)
  } else if @eat("WRITE") {
    record = @reference()
    @demand("TO")
    :write(record, @name())
  } else if @eat("READ") {
    file = @name()
    @demand("INTO")
    :read(file, @reference())
  } else {
    fail @expected("a level number, PROGRAM, FILE, SOURCE, MOVE, WRITE or READ")
  }
}

fn Words.line(edit self) -> Line {
  if @is_at_end() { return :blank }
  if @eat("PROGRAM") { return :program(@name()) }
  if @eat("FILE") { return @file() }
  if @next_as(word => word.to_u64()) is some(level) { return :entry(@entry(level)) }

  :statement(@statement())
}

pub fn parse_line(text: Str, location: Location) -> Line {
  code = text.cut_text("*>").0.trim()
  if code.starts_with("*") { return :blank }

  upper = code.trim_suffix(".").upper_ascii()
  has_period = code.ends_with(".") and upper == upper.trim_end()
  var words = Words { words: upper.words().map(word => Text(word)), has_period, location }
  line = words.line()
  if not words.is_at_end() { fail words.expected("the end of the line") }

  line
}
