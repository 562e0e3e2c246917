// Lists the changes that make room for every source.
import ./batch { Batch }
import ./extract { Extract }
import ./gains { Gains }
import ./layout { Run }
import ./picture { Length, Picture }
import ./sizes { Routes, Sizes, Slot }
import ./span { Span }
import ./syntax { Location }

// A field is its program's declaration numbered `index`.
pub type Edit =
  | field(program: Text, index: Size, before: Picture, after: Picture)
  | file(before: Length, after: Length)

// `cause` is the first source that reaches a field and already has its new size.
pub data Change { location: Location, name: Text, what: Edit, cause: Location? = none }

// The picture that a field needs for its sources and its twins, if it can have that.
fn fitted(needs: Sizes, run: Run, before: Picture) -> Picture {
  before.resized(needs.needed(Slot(run, before))) else before
}

// The bytes of each field whose fitted picture takes more, and how many more.
fn grown_fields(extract: Extract, resolved: Batch, needs: Sizes) -> List<(Run, Int)> {
  var grown = List<(Run, Int)>()
  for program, runs in resolved.declared_runs {
    for index, declaration in extract.programs[program].declarations {
      before = declaration.entry.picture else continue
      count = fitted(needs, runs[index], before).byte_count() - before.byte_count()
      if count > 0 { grown.push((runs[index], count)) }
    }
  }

  grown
}

// A text makes room for the fields inside it, of which it's one itself.
fn new_picture(needs: Sizes, gained: Gains, run: Run, before: Picture) -> Picture {
  if before.usage is not :text { return fitted(needs, run, before) }
  before.resized(before.size() + gained.within(run)) else before
}

// The changes, in the input's order.
pub fn changes(extract: Extract) -> List<Change> {
  resolved = batch.resolve(extract)
  routes = Routes(resolved)
  needs = routes.sizes()
  gained = Gains(routes.lining, grown_fields(extract, resolved, needs))
  causes = routes.causes()

  var found = List<Change>()
  for program, runs in resolved.declared_runs {
    for index, declaration in extract.programs[program].declarations {
      before = declaration.entry.picture else continue
      after = new_picture(needs, gained, runs[index], before)
      if after == before { continue }

      found.push(Change {
        location: declaration.location,
        name: declaration.entry.name,
        what: :field(program, index, before, after),
        cause: causes.first_of_size(Slot(runs[index], before), after.size()),
      })
    }
  }

  for name, file in extract.file_lengths {
    run = Run { area: resolved.file_areas[name], bytes: Span { start: 0, end: file.length } }
    after = Length.of(file.length + gained.within(run)) else continue
    if after == file.length { continue }

    found.push(Change { location: file.location, name, what: :file(file.length, after) })
  }

  found.sorted_by(change => change.location.order())
}

pub fn apply(edit extract: Extract, listed: [Change]) {
  for change in listed {
    match change.what {
      :field(program, index, _, after) => extract.set_picture(program, index, after)
      :file(_, after) => extract.set_file_length(change.name, after)
    }
  }
}
