// Lists the changes that make room for every source.
import ./batch { Batch }
import ./extract { Extract }
import ./gains { Gains }
import ./layout { Run }
import ./lining { Lining }
import ./picture { Length, Picture }
import ./resizing { resized }
import ./sizes { Causes, Routes, Sizes, Slot }
import ./span { Span }
import ./syntax { Location }

// A field is its program's declaration numbered `index`.
pub type Edit =
  | field(program: Text, index: Size, before: Picture, after: Picture)
  | file(before: Length, after: Length)

// `cause` is the first source that reaches a field and already has its new size.
pub data Change { location: Location, name: Text, what: Edit, cause: Location? = none }

// A field of the input, which is its program's declaration numbered `index`.
type Declared {
  program: Str,
  index: Size,
  name: Str,
  location: read Location,
  slot: Slot,
  picture: read Picture,
}
  claim @slot.form.digits == @picture.digits and @slot.form.scale == @picture.scale

fn declared_fields(extract: Extract, resolved: Batch) -> List<Declared> {
  var fields = List<Declared>()
  for program, runs in resolved.declared_runs {
    for index, declaration in extract.programs[program].declarations {
      picture = declaration.entry.picture else continue
      fields.push(Declared {
        program,
        index,
        name: declaration.entry.name,
        location: declaration.location,
        slot: Slot(runs[index], picture),
        picture,
      })
    }
  }

  fields
}

// The picture that the field needs for its sources and its twins, if it can have that.
fn Declared.fitted(self, needs: Sizes) -> Picture {
  resized(@picture, needs.needed(@slot)) else @picture
}

fn gains_of(fields: [Declared], needs: Sizes, lining: Lining) -> Gains {
  claim every field in fields { field.fitted(needs) returns _ }
  claim every field in fields {
    count = field.fitted(needs).byte_count() - field.picture.byte_count()
    count <= 0 or result.has_gain(field.slot.run, count)
  }

  var grown = List<(Run, Int)>()
  for field in fields {
    grown.push((field.slot.run, field.fitted(needs).byte_count() - field.picture.byte_count()))
  }

  Gains(lining, grown)
}

// A text makes room for the fields inside it, of which it's one itself.
fn Declared.widened(self, needs: Sizes, gained: Gains) -> Picture {
  if @picture.usage is not :text { return @fitted(needs) }
  resized(@picture, @picture.size() + gained.within(@slot.run)) else @picture
}

fn field_changes(fields: [Declared], needs: Sizes, gained: Gains, causes: Causes) -> List<Change> {
  claim every field in fields { field.widened(needs, gained) returns _ }
  claim every field in fields {
    after = field.widened(needs, gained)
    after == field.picture or any change in result { change.is_for(field, after) }
  }

  claim every change in result {
    any field in fields {
      change.is_for(field, field.widened(needs, gained))
        and field.widened(needs, gained) != field.picture
    }
  }

  var found = List<Change>()
  for field in fields {
    after = field.widened(needs, gained)
    if after == field.picture { continue }

    found.push(Change {
      location: field.location,
      name: field.name,
      what: :field(field.program, field.index, field.picture, after),
      cause: causes.first_of_size(field.slot, after.size()),
    })
  }

  found
}

fn file_changes(extract: Extract, resolved: Batch, gained: Gains) -> List<Change> {
  claim every change in result { change.what is :file(before, after) and after > before }

  extract.file_lengths.filter_map((name, file) => {
    run = Run { area: resolved.files[name].area, bytes: Span { start: 0, end: file.length } }
    after = try Length.of(file.length + gained.within(run))
    if after == file.length { return none }

    Change { location: file.location, name, what: :file(file.length, after) }
  })
}

fn plan(extract: Extract, resolved: Batch, fields: [Declared]) -> List<Change> {
  spec sizes = Routes(resolved).sizes()

  // No field is left too small, unless it's edited or would be invalid. A text may also be too long
  // with the fields inside it.
  spec room = gains_of(fields, sizes, Routes(resolved).lining)
  claim every field in fields {
    need = sizes.needed(field.slot)
    need <= field.picture.size()
      or resized(field.picture, need) is none
      or (field.picture.usage is :text
        and (field.slot.run.bytes.is_empty()
          or resized(field.picture, field.picture.size() + room.within(field.slot.run)) is none))
      or any change in result {
        change.what is :field(_, _, _, after)
          and change.is_for(field, after)
          and after.size() >= need
      }
  }

  // Only a field's size changes. It never shrinks, and a number gets just the size that it needs.
  claim every change in result {
    if change.what is :field(_, _, before, after) {
      (after.usage, after.scale, after.is_signed) == (before.usage, before.scale, before.is_signed)
        and before.usage is not :edited(_)
        and after.digits >= before.digits
        and any field in fields {
          change.is_for(field, after)
            and (before.usage is :text or after.size() == sizes.needed(field.slot))
        }
    }
  }

  routes = Routes(resolved)
  needs = routes.sizes()
  gained = gains_of(fields, needs, routes.lining)
  found =
    field_changes(fields, needs, gained, routes.causes()) + file_changes(extract, resolved, gained)

  // Only a field whose picture differs is listed, which rules out the edited ones.
  prove every change in found {
    change.what is :file(_, _) or any field in fields {
      change.is_for(field, field.widened(needs, gained))
        and field.widened(needs, gained) != field.picture
    }
  }

  found.sorted_by(change => change.location.order())
}

// The changes, in the input's order.
pub fn changes(extract: Extract) -> List<Change> {
  resolved = batch.resolve(extract)
  plan(extract, resolved, declared_fields(extract, resolved))
}

pub fn apply(edit extract: Extract, listed: [Change]) {
  for change in listed {
    match change.what {
      :field(program, index, _, after) => extract.set_picture(program, index, after)
      :file(_, after) => extract.set_file_length(change.name, after)
    }
  }
}

spec fn Change.is_for(self, field: Declared, picture: Picture) -> Bool {
  @what is :field(program, index, before, after)
    and program == field.program
    and index == field.index
    and before == field.picture
    and after == picture
}
