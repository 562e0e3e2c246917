// Gathers the lines of all the input files by program, so that their order doesn't matter.
import ./layout { Declaration }
import ./picture { Length }
import ./syntax { Location, Mistake, Statement }

pub data Listed { statement: Statement, location: Location }
pub data Program { declarations: List<Declaration> = [], statements: List<Listed> = [] }
pub data FileLength { length: Length, location: Location }

pub type Extract {
  pub readonly programs: Map<Text, Program>,
  pub readonly file_lengths: Map<Text, FileLength>,
  location: Location,  // of the last line that was read
  program: Text,       // empty before an input's first PROGRAM line
  is_in_record: Bool,
}

pub fn Extract.new() -> Extract {
  location = Location { input: "", line: 0 }
  Extract { programs: Map(), file_lengths: Map(), location, program: "", is_in_record: false }
}

pub fn Extract.start_input(edit self, name: Str) {
  @location = Location { input: name, line: 0 }
  @program = ""
  @is_in_record = false
}

pub fn Extract.add_line(edit self, text: Str) {
  @location.line += 1
  location = @location
  line = syntax.parse_line(text, location)

  match line {
    :blank => return
    :program(name) => @program = name
    :file(name, length) => @add_file(name, FileLength { length, location })
    :entry(entry) => {
      if entry.level > 1 and not @is_in_record {
        fail Mistake { location, message: "{entry.name} isn't in a record, which begins with 01" }
      }

      @programs.get_or_insert(@program, Program {}).declarations
        .push(Declaration { entry, location })
    }
    :statement(statement) => {
      @programs.get_or_insert(@program, Program {}).statements.push(Listed { statement, location })
    }
  }

  @is_in_record = line is :entry(_)
}

fn Extract.add_file(edit self, name: Str, file: FileLength) {
  first = @file_lengths.get_or_insert(name, file)
  if first.length != file.length {
    message = "{name} has the length {first.length} at {first.location.notation()}"
    fail Mistake { location: file.location, message }
  }
}
