import ./batch { Batch }
import ./extract { Extract }

// Reads inputs named 1, 2 and so on, whose lines end with a newline or a semicolon.
pub fn batch_of(inputs: [Str]) -> Batch {
  var all = Extract.new()
  for index, input in inputs {
    all.start_input("{index + 1}")
    for line in input.replace(";", "\n").lines() { all.add_line(line) }
  }

  batch.resolve(all)
}
