// The whole batch system, with every name resolved to bytes and every statement to moves.
import ./extract { Extract, Listed }
import ./layout { Area, Item, Layout, Purpose, Run }
import ./move { Field, Move }
import ./picture { Picture }
import ./span { Span }
import ./syntax { Location, Mistake, Reference, Statement }
import ./value { Value }

pub type StepKind =
  | transfer        // a MOVE, a READ or a WRITE
  | sized_source    // a SOURCE with a PIC
  | filling_source  // a SOURCE without one

// A move, and how the extract wrote it.
pub data Step {
  move: Move,
  kind: StepKind,
  location: Location,
  program: Text,
  statement: Text,
  sender_name: Text,
  receiver_name: Text,
}

// A file that some program reads or writes. Its length is in the steps that do so.
pub data File { area: Size, has_file_line: Bool = false }

// Each source's value starts in an area of its own, and a step moves it to its field. So a source
// that's too wide for its own field is reported like any other narrowing.
pub data Batch {
  areas: List<Area> = [],
  steps: List<Step> = [],
  sources: List<Value> = [],
  files: Map<Text, File> = Map(),
  declared_runs: Map<Text, List<Run>> = Map(),  // for each program, the bytes of its declarations
}

pub spec fn Batch.is_file(self, area: Size) -> Bool {
  any _, file in @files { file.area == area }
}

type Builder { batch: Batch }
  // No two files share an area.
  claim every name, file in @batch.files {
    file.area < @batch.areas.size
      and every other, its in @batch.files { its.area != file.area or other == name }
  }

// A field, a file or a constant, and what the extract calls it.
data Operand { field: Field, name: Text }

// Where a statement stands, and what kind of steps it makes.
data Context { program: Text, location: Location, kind: StepKind }

table kind_of(statement: Statement) -> StepKind {
  :source(_, some(_))                        => :sized_source
  :source(_, none)                           => :filling_source
  :move(_, _) or :write(_, _) or :read(_, _) => :transfer
}

pub fn resolve(extract: Extract) -> Batch {
  var builder = Builder { batch: Batch {} }
  for name, program in extract.programs {
    var records = Layout(program.declarations, edit builder.batch.areas)
    for listed in program.statements { builder.add_statement(edit records, name, listed) }
    records.list_used_elements(edit builder.batch.areas)
    builder.batch.declared_runs[name] = records.runs()
  }

  builder.size_files(extract)
  var resolved = take builder.batch
  for name, edit file in resolved.files { file.has_file_line = extract.file_lengths.has(name) }
  resolved
}

fn Builder.add_statement(edit self, edit records: Layout, program: Str, listed: Listed) {
  context = Context { program, location: listed.location, kind: kind_of(listed.statement) }
  match listed.statement {
    :source(reference, declared) => {
      item = records.use_item(reference, context.location)
      statement = "SOURCE {reference.notation()}"
      if declared is some(picture) {
        return @add_source(context, "{statement} PIC {picture.notation()}", item, picture)
      }

      fields = records.elementary_items(item)
      if fields.is_empty() {
        message = "{item.name} has only fillers and overlays, so name an overlay as the source"
        fail Mistake { location: context.location, message }
      }

      for each in fields {
        picture = each.field.picture else panic("an elementary field has a picture")
        @add_source(context, statement, each, picture)
      }
    }
    :move(sender, receivers) => {
      (from, purpose) = @sender(edit records, sender, context)
      for receiver in receivers {
        to = operand(edit records, receiver, context, purpose)
        @add_step(context, "MOVE {from.name} TO {to.name}", from, to)
      }
    }
    :write(record, file) => {
      from = operand(edit records, record, context)
      to = @file(file)
      @add_step(context, "WRITE {from.name} TO {file}", from, to)
    }
    :read(file, record) => {
      from = @file(file)
      to = operand(edit records, record, context)
      @add_step(context, "READ {file} INTO {to.name}", from, to)
    }
  }
}

fn operand(
  edit records: Layout,
  reference: Reference,
  context: Context,
  purpose: Purpose = :values,
) -> Operand {
  item = records.use_item(reference, context.location, purpose)
  Operand { field: item.field, name: reference.notation() }
}

// A MOVE's sender, and what the MOVE names its receivers for. A constant has an area of its own,
// and no bytes. So its move sends nothing and lines nothing up, but stores over what's in its
// receiver like any other.
fn Builder.sender(
  edit self,
  edit records: Layout,
  reference: Reference,
  context: Context,
) -> (Operand, Purpose) {
  // A constant is never refused, and is neither a source nor a file.
  claim if reference.spells_constant() and not (old records).has_name(reference.name) {
    succeeds
      and result.0.field.bytes.is_empty()
      and result.0.field.picture is none
      and @batch.sources == (old self).batch.sources
      and not @batch.is_file(result.0.field.area)
  }

  name = reference.name
  is_constant = reference.spells_constant() and not records.has_name(name)
  if not is_constant { return (operand(edit records, reference, context), :values) }

  field = Field { area: @add_area(name), bytes: Span { start: 0, end: 0 }, picture: none }
  (Operand { field, name }, :clearing)
}

fn Builder.add_area(edit self, name: Str) -> Size {
  @batch.areas.push(Area { name })
  @batch.areas.size - 1
}

fn Builder.add_step(edit self, context: Context, statement: Str, from: Operand, to: Operand) {
  @batch.steps.push(Step {
    move: Move { sender: from.field, receiver: to.field },
    kind: context.kind,
    location: context.location,
    program: context.program,
    statement,
    sender_name: from.name,
    receiver_name: to.name,
  })
}

fn Builder.add_source(edit self, context: Context, statement: Str, item: Item, picture: Picture) {
  name = "the source"
  source = Value.widest(@add_area(name), 0, picture)
  from = Operand { field: Field { area: source.area, bytes: source.bytes, picture }, name }
  @add_step(context, statement, from, Operand { field: item.field, name: item.name })
  @batch.sources.push(source)
}

// A file's bytes stay empty until `size_files` has seen all of its writers.
fn Builder.file(edit self, name: Str) -> Operand {
  claim @batch.files.get(name)?.area == result.field.area
  claim result.field.bytes.start == 0 and result.field.picture is none
  claim every known, file in (old self).batch.files { @batch.files.get(known)?.area == file.area }

  area = @batch.files.get(name)?.area else @add_area(name)
  @batch.files[name] = File { area }
  Operand { field: Field { area, bytes: Span { start: 0, end: 0 }, picture: none }, name }
}

// For each file's area, the length of the longest record that's written to it, or else 0.
fn Builder.longest_records(self) -> Map<Size, Int> {
  claim every area: Size { result.has(area) == @batch.is_file(area) }
  claim every area, length in result { is_longest(@batch.steps, area, length) }

  var lengths = Map.of(@batch.files.values(), file => (file.area, 0))
  for at, step in @batch.steps {
    invariant every area: Size { lengths.has(area) == @batch.is_file(area) }
    invariant every area, length in lengths { is_longest(@batch.steps[..at], area, length) }

    if edit lengths.get(step.move.receiver.area) is some(length) {
      length = max(length, step.move.sender.bytes.size())
    }
  }

  lengths
}

// A file's records have the length that was declared, or else that of the longest one written.
fn Builder.size_files(edit self, extract: Extract) {
  spec before = old self
  claim if succeeds {
    @batch.steps.size == before.batch.steps.size and every index in 0..@batch.steps.size {
      unsized = before.batch.steps[index].move
      before.is_sized(extract, unsized.sender, @batch.steps[index].move.sender)
        and before.is_sized(extract, unsized.receiver, @batch.steps[index].move.receiver)
    }
  }

  var lengths = @longest_records()
  for name, declared in extract.file_lengths {
    invariant every area: Size { lengths.has(area) == @batch.is_file(area) }
    invariant every known, file in @batch.files {
      lengths.get(file.area) is some(length)
        and if extract.file_lengths.get(known) is some(given) and not _rest.has(known) {
          length == given.length
        } else {
          is_longest(@batch.steps, file.area, length)
        }
    }

    file = @batch.files.get(name) else fail Mistake {
      location: declared.location,
      message: "no program reads or writes {name}",
    }

    lengths[file.area] = declared.length
  }

  for edit step in @batch.steps {
    if lengths.get(step.move.sender.area) is some(length) { step.move.sender.bytes.end = length }
    if lengths.get(step.move.receiver.area) is some(length) {
      step.move.receiver.bytes.end = length
    }
  }
}

spec fn is_longest(steps: [Step], file: Size, length: Int) -> Bool {
  length >= 0
    and every step in steps {
      step.move.receiver.area != file or bytes_sent(step) <= length
    }
    and (length == 0 or any step in steps {
      step.move.receiver.area == file and bytes_sent(step) == length
    })
}

spec fn bytes_sent(step: Step) -> Int { step.move.sender.bytes.end - step.move.sender.bytes.start }

// Whether a file has been given its length, and any other field has been left alone.
spec fn Builder.is_sized(self, extract: Extract, before: Field, after: Field) -> Bool {
  (after.area, after.picture, after.bytes.start)
      == (before.area, before.picture, before.bytes.start)
    and (@batch.is_file(before.area) or after.bytes.end == before.bytes.end)
    and every name, file in @batch.files {
      file.area != before.area or match extract.file_lengths.get(name) {
        some(declared) => after.bytes.end == declared.length
        none => is_longest(@batch.steps, file.area, after.bytes.end)
      }
    }
}
