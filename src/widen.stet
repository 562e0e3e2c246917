// Lists the changes that make room for every source.
import ./batch
import ./extract { Extract }
import ./picture { Picture }
import ./sizes { Routes, Slot }
import ./syntax { Location }

// A new picture for a program's declaration numbered `index`. `cause` is the first source that
// reaches the field and already has its new size.
pub data Change {
  location: Location,
  program: Text,
  index: Size,
  name: Text,
  before: Picture,
  after: Picture,
  cause: Location?,
}

// The changes, in the input's order.
pub fn changes(extract: Extract) -> List<Change> {
  resolved = batch.resolve(extract)
  routes = Routes(resolved)
  needs = routes.sizes()
  causes = routes.causes()

  var found = List<Change>()
  for program, runs in resolved.declared_runs {
    for index, declaration in extract.programs[program].declarations {
      before = declaration.entry.picture else continue
      slot = Slot(runs[index], before)
      after = before.resized(needs.needed(slot)) else continue
      if after == before { continue }

      cause: Location? = if causes.largest(slot) is some(source) and source.size == after.size() {
        source.location
      } else {
        none
      }

      location = declaration.location
      found.push(Change {
        location,
        program,
        index,
        name: declaration.entry.name,
        before,
        after,
        cause,
      })
    }
  }

  found.sorted_by(change => change.location.order())
}

pub fn apply(edit extract: Extract, listed: [Change]) {
  for change in listed {
    extract.set_picture(change.program, change.index, change.after)
  }
}
