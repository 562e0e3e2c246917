// truncations [--unchecked] [--widen] FILE...
//
// Reads extracts of record layouts and moves, and reports where a source's value can be chopped.
import cli
import io
import system
import ./batch { Batch }
import ./extract { Extract }
import ./findings
import ./flow
import ./report
import ./syntax { Mistake }
import ./unchecked
import ./widen { Change }

// Shows where moves between fixed-size fields can lose digits, decimal places or signs.
data Options {
  files: Files,     // extracts of layouts, sources and moves, or - for standard input
  unchecked: Bool,  // also list the moves that no source reaches, but that could lose something
  widen: Bool,      // list every field to widen, and report on what would be left
}

type Files = List<cli.FileOrDash> where it.size > 0

Options is cli.Cli { files as "FILE" }

const command = "truncations"

table Exit    | code: u8 {
  clean       | 0
  losses      | 1
  bad_input   | 2
  output_lost | 3
  not_checked | 4
}

data NoSources {}

// Returns the changes that --widen asks for, and the batch as it is once they're made.
fn read_batch(options: Options) -> (List<Change>, Batch) {
  var all = Extract.new()
  for file in options.files {
    all.start_input(file.text())
    io.reader_or_stdin(file.path()).each_line(line => all.add_line(line))
  }

  changes = if options.widen { widen.changes(all) } else { [] }
  widen.apply(edit all, changes)
  resolved = batch.resolve(all)
  if resolved.sources.is_empty() { fail NoSources {} }
  (changes, resolved)
}

fn complain(exit: Exit, message: Str) -> u8 {
  io.report(exit.code, "{system.unquoted_line("{command}: {message}")}")
}

// Prints the changes and the report, and returns the exit code.
fn report_on(changes: [Change], resolved: Batch, lists_unchecked: Bool) -> u8 {
  spec values = flow.reach(resolved)
  spec has_losses = not findings.find(resolved, values).is_empty()
  spec has_unchecked = not unchecked.find(resolved, values).is_empty()

  // A script can take 0 for a clean run.
  claim if result == 0 { not has_losses and not has_unchecked and changes.is_empty() }
  claim result == 3
    or result
      == if has_losses or not changes.is_empty() { 1 } else if has_unchecked { 4 } else { 0 }

  reached = flow.reach(resolved)
  found = findings.find(resolved, reached)
  unchecked_moves = unchecked.find(resolved, reached)
  io.with_stdout(add => {
    add(report.changes_section(changes))
    report.write_findings(resolved, reached, found, add)
    if lists_unchecked { add(report.unchecked_section(resolved, unchecked_moves)) }
    add(report.summary(found.size, unchecked_moves.size))
  }) catch e {
    return complain(:output_lost, "the report is incomplete: {e.text()}")
  }

  if not found.is_empty() or not changes.is_empty() { return Exit.losses.code }
  if unchecked_moves.is_empty() { Exit.clean.code } else { Exit.not_checked.code }
}

fn main() -> u8 {
  options = cli.read<Options>(command) catch e { return cli.report(e) }
  (changes, resolved) = read_batch(options) catch e {
    return complain(:bad_input, match e {
      Mistake(mistake) => "{mistake.location.notation()}: {mistake.message}"
      NoSources(_) => "there's no SOURCE line, so there's nothing to trace"
      io.Error(cause) => "{cause.unquoted()}"
    })
  }

  report_on(changes, resolved, options.unchecked)
}
