// Gathers the lines of all the input files by program, so that their order doesn't matter.
import ./layout { Declaration }
import ./picture { Length, Picture }
import ./syntax { Location, Mistake, Statement }

pub data Listed { statement: Statement, location: Location }
pub data Program { declarations: List<Declaration> = [], statements: List<Listed> = [] }
pub data FileLength { length: Length, location: Location }

pub type Extract {
  pub readonly programs: Map<Text, Program>,
  pub readonly file_lengths: Map<Text, FileLength>,
  location: Location,  // of the last line that was read
  program: Text,       // empty before an input's first PROGRAM line
  is_in_record: Bool,
}

pub fn Extract.new() -> Extract {
  location = Location { input: "", line: 0 }
  Extract { programs: Map(), file_lengths: Map(), location, program: "", is_in_record: false }
}

pub fn Extract.start_input(edit self, name: Str) {
  @location = Location { input: name, line: 0, input_number: @location.input_number + 1 }
  @program = ""
  @is_in_record = false
}

// NEL is a mainframe's newline. It's this byte in Latin-1, and in UTF-8 it comes after 0xC2. After
// any other byte that isn't ASCII, this is taken for part of a character.
const nel = 0x85

// Whether more text follows a CR or a NEL, which a comment would swallow.
fn has_hidden_line(text: [u8]) -> Bool {
  var previous: u8 = ' ', has_ended = false
  for byte in text.trim() {
    if has_ended { return true }
    has_ended = byte == '\r' or (byte == nel and previous is 0..=0x7F | 0xC2)
    previous = byte
  }

  false
}

pub fn Extract.add_line(edit self, text: [u8]) {
  @location.line += 1
  location = @location
  if has_hidden_line(text) {
    message = "a line ends with CR or NEL (hex 85), so convert the line ends to LF"
    fail Mistake { location, message }
  }

  // Comments may be in any encoding. Anywhere else, a byte that isn't ASCII is refused.
  line = syntax.parse_line(text.utf8_lossy(), location)

  match line {
    :blank => return
    :program(name) => @program = name
    :file(name, length) => @add_file(name, FileLength { length, location })
    :entry(entry) => {
      if entry.level > 1 and not @is_in_record {
        fail Mistake { location, message: "{entry.name} isn't in a record, which begins with 01" }
      }

      @programs.get_or_insert(@program, Program {}).declarations
        .push(Declaration { entry, location })
    }
    :statement(statement) => {
      @programs.get_or_insert(@program, Program {}).statements.push(Listed { statement, location })
    }
  }

  @is_in_record = line is :entry(_)
}

// Changes the picture of a program's declaration numbered `index`.
pub fn Extract.set_picture(edit self, program: Str, index: Size, picture: Picture) {
  edit known = @programs.get(program) else panic("only a program that was read is changed")
  known.declarations[index].entry.picture = picture
}

pub fn Extract.set_file_length(edit self, name: Str, length: Length) {
  edit file = @file_lengths.get(name) else panic("only a file that has a FILE line is changed")
  file.length = length
}

fn Extract.add_file(edit self, name: Str, file: FileLength) {
  first = @file_lengths.get_or_insert(name, file)
  if first.length != file.length {
    message = "{name} has the length {first.length} at {first.location.notation()}"
    fail Mistake { location: file.location, message }
  }
}
