// What the tests share.
import server/scenarios { CommandResult, run_command }
import ./batch { Batch }
import ./extract { Extract }
import ./findings
import ./flow
import ./main

// Reads inputs named 1, 2 and so on, whose lines end with a newline or a semicolon.
pub fn batch_of(inputs: [Str]) -> Batch {
  var all = Extract.new()
  for index, input in inputs {
    all.start_input("{index + 1}")
    for line in input.replace(";", "\n").lines() { all.add_line(line) }
  }

  batch.resolve(all)
}

// Each finding's kind and count, and the statements of its path.
pub fn found(inputs: [Str]) -> List<Text> {
  batch = batch_of(inputs)
  reached = flow.reach(batch)
  findings.find(batch, reached).map(finding => {
    steps = flow.path_to(reached, finding.sent).map(hop => hop.step) + [finding.step]
    path = steps.map(step => batch.steps[step].statement).join(", ")
    "{finding.loss.kind.name} {finding.loss.count}: {path}"
  })
}

// The kind and count of each finding.
pub fn harms(inputs: [Str]) -> List<Text> { found(inputs).map(finding => Text(finding.cut(':').0)) }

// Copies the bytes of a source to the record R, which `rest` lays out and reads.
pub fn harms_in_copy(source: Str, rest: Str) -> List<Text> {
  harms(["01 SRC; 05 N PIC {source}; SOURCE N; MOVE SRC TO R; 01 W PIC S9(9)V9(9); {rest}"])
}

// Gives the scene a simulated machine, on which each command runs the real main.
pub fn with_tool(scene: fn()) { scenarios.run(main.main, autostart: false, scene) }

// Runs the tool with these lines, which are separated by semicolons, as its standard input.
pub fn run_on(arguments: Str, lines: Str) -> CommandResult {
  run_command(arguments, input: lines.replace("; ", "\n"))
}

// The sentence of each finding of a plain run.
pub fn explanations(lines: Str) -> List<Text> {
  run_on("-", lines).stdout
    .lines()
    .filter(line => line.contains("because"))
    .map(line => Text(line.trim()))
}

// Runs the tool with the extract in a.txt. Checks all that it prints, and that a.txt is unchanged.
pub fn expect_report(arguments: Str, extract: Str, exit_code: u8, report: Str) {
  with_tool(() => {
    scenarios.write_file("a.txt", "{extract}\n")
    expect run_command(arguments) == CommandResult { exit_code, stdout: "{report}\n" }
    expect scenarios.read_file("a.txt") == "{extract}\n"
  })
}

pub fn refusal(message: Str) -> CommandResult {
  CommandResult { exit_code: 2, stderr: "truncations: {message}\n" }
}

// The rows of the list that --widen prints, with single spaces.
pub fn rows_of(output: Str) -> List<Text> {
  output.lines().filter(line => line.contains(" -> ")).map(line => line.words().list().join(" "))
}
