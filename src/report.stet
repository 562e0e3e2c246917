// Writes the findings for an analyst, with a section for each kind of loss.
import io
import unicode
import ./batch { Batch, Step }
import ./findings { Finding }
import ./flow { Reached }
import ./move { Field, Kind, Loss, Move }
import ./span { Span }
import ./unchecked { Reason, Unchecked }
import ./value { Value }
import ./widen { Change }

table heading(kind: Kind) -> Str {
  :leading_digits  => "LEADING DIGITS"
  :decimal_places  => "DECIMAL PLACES"
  :trailing_digits => "TRAILING DIGITS"
  :sign            => "SIGNS"
  :garbled         => "GARBLED VALUES"
  :misread         => "MISREAD VALUES"
}

// Analysts count bytes from 1.
fn bytes_text(bytes: Span) -> Text {
  if bytes.size() == 1 { "byte {bytes.end}" } else { "bytes {bytes.start + 1}-{bytes.end}" }
}

fn value_text(value: Value) -> Text { value.picture.notation_of(value.shape) }

fn whereabouts(batch: Batch, value: Value) -> Text {
  area = batch.areas[value.area]
  position = "{bytes_text(value.bytes)} of {area.name}"
  element = area.elements.first_where(each => each.bytes == value.bytes) else return position
  if element.name == area.name { element.name } else { "{element.name}, {position}" }
}

fn in_program(program: Str, text: Str) -> Text {
  if program.is_empty() { text } else { "{program}: {text}" }
}

fn step_cells(step: Step) -> List<Text> {
  [step.location.notation(), in_program(step.program, step.statement)]
}

fn harm_text(step: Step, loss: Loss) -> Text {
  unit = if loss.value.picture.usage is :text { "character" } else { "digit" }
  counted = match loss.kind {
    :leading_digits => "leading {unit}"
    :trailing_digits => "trailing {unit}"
    :decimal_places => "decimal place"
    :sign => return "Loses the sign of {value_text(loss.value)}"
    :garbled => return "Garbles {value_text(loss.value)}"
    :misread => {
      size = if step.move.misplacement(loss.value) > 0 { "large" } else { "small" }
      return "Reads {value_text(loss.value)} as 1{"0".repeat(loss.count)} times too {size}"
    }
  }

  "Loses {loss.count.with_noun(counted, "{counted}s")} of {value_text(loss.value)}"
}

fn field_text(field: Field) -> Text {
  field.picture?.notation() else "{field.bytes.size().with_noun("byte", "bytes")} long"
}

fn cause_text(step: Step, loss: Loss) -> Text {
  Move { sender, receiver } = step.move
  match loss.stage {
    :reading => "{step.sender_name} is {field_text(sender)}, at {bytes_text(sender.bytes)}"
    :storing => "{step.receiver_name} is {field_text(receiver)}"
    :overwriting => "{step.receiver_name} is stored over it, at {bytes_text(receiver.bytes)}"
  }
}

// An analyst sizes the new field by the count of lost digits, so say when that wouldn't be enough.
fn shortfall_text(step: Step, loss: Loss) -> Text {
  places = step.move.shortfall(loss) else return ""
  if places == loss.count { return "" }

  unit = if loss.kind is :leading_digits { "whole digits" } else { "decimal places" }
  " It needs {places} more {unit}."
}

fn indented_table(rows: [List<Text>]) -> Text {
  unicode.format_table(rows, []).lines().map(line => "    {line}\n").join("")
}

fn finding_text(batch: Batch, reached: [Reached], finding: Finding) -> Text {
  step = batch.steps[finding.step]
  path = flow.path_to(reached, finding.sent).map(hop => {
    arrival = "{value_text(hop.value)} in {whereabouts(batch, hop.value)}"
    step_cells(batch.steps[hop.step]) + [arrival]
  })

  unicode.format_table([step_cells(step)], [])
    + "  {harm_text(step, finding.loss)}, because {cause_text(step, finding.loss)}."
    + "{shortfall_text(step, finding.loss)}\n"
    + indented_table(path + [step_cells(step) + ["<- lost here"]])
}

fn reason_text(reason: Reason) -> Text {
  match reason {
    :unreached_narrowing => "narrows, but no source reaches it"
    :unwritten_file => "nothing writes the file, and the record has no source"
    :rewritten_file => "the file is only rewritten, and the record has no source"
    :forgotten_source(name) => "could lose part of {name}, which has no source"
  }
}

fn change_cells(change: Change) -> List<Text> {
  (subject, growth) = match change.what {
    :field(program, _, before, after) => {
      (in_program(program, change.name), "{before.notation()} -> {after.notation()}")
    }
    :file(before, after) => ("FILE {change.name}", "{before} -> {after}")
  }

  reason = if change.cause is some(source) { "for {source.notation()}" } else { "to keep in step" }
  [change.location.notation(), subject, growth, reason]
}

pub fn changes_section(changes: [Change]) -> Text {
  if changes.is_empty() { return "" }

  rows = unicode.format_table(changes.map(change_cells), [])
  "FIELDS TO WIDEN ({changes.size})\n\n{rows}\nAfter these changes:\n\n"
}

pub fn write_findings(
  batch: Batch,
  reached: [Reached],
  found: [Finding],
  add: fn([u8]) fails io.Error,
) {
  for kind in Kind.all {
    section = found.filter(finding => finding.loss.kind == kind)
    if section.is_empty() { continue }

    add("{heading(kind)} ({section.size})\n\n")
    for finding in section { add("{finding_text(batch, reached, finding)}\n") }
  }
}

pub fn unchecked_section(batch: Batch, moves: [Unchecked]) -> Text {
  if moves.is_empty() { return "" }

  rows = moves.map(each => step_cells(batch.steps[each.step]) + [reason_text(each.reason)])
  "NOT CHECKED ({moves.size})\n\n{unicode.format_table(rows, [])}\n"
}

pub fn summary(loss_count: Int, unchecked_count: Int) -> Text {
  losses = "{loss_count.with_noun("loss", "losses")} found."
  if unchecked_count == 0 { return "{losses}\n" }

  moves = unchecked_count.with_noun("move", "moves")
  "{losses} {moves} not checked, for lack of a source (see --unchecked).\n"
}
