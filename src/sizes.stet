// Works out the size that each field needs, for the sources that reach it or its twins.
import ./batch { Batch, Step }
import ./levels
import ./lining { Lining, Run }
import ./move { Field }
import ./picture { Picture }

// Where twins could lie, and the form of their pictures. Twins with the same bytes share a slot. A
// slot that has no field, as in a file, still passes a source on.
pub data Slot { run: Run, form: Picture }

pub fn Slot.new(run: Run, picture: Picture) -> Slot { Slot { run, form: picture.twin_form() } }

fn slot_of(field: Field) -> Slot? {
  Slot(Run { area: field.area, bytes: field.bytes }, try field.picture)
}

// The source that the step numbered `step` puts in a field, with its size in the input.
data Source { slot: Slot, size: Int, step: Size }

// The sources, and the ways in which they go on. `filled` has the fields of those without a PIC.
pub type Routes {
  pub readonly lining: Lining,
  sources: List<Source> = [],
  filled: Set<Slot> = Set(),
  moves: Map<Slot, List<Slot>> = Map(),
}

pub fn Routes.new(batch: Batch) -> Routes {
  var routes = Routes { lining: Lining(batch) }
  for step, each in batch.steps {
    from = slot_of(each.move.sender) else continue
    to = slot_of(each.move.receiver) else continue
    if each.kind is :transfer {
      routes.moves.get_or_insert(from, []).push(to)
    } else {
      routes.sources.push(Source { slot: to, size: from.form.size(), step })
      if each.kind is :filling_source { routes.filled.add(to) }
    }
  }

  routes
}

// The slots that a source goes on to from this one, by one copy or one move.
fn Routes.onward(self, slot: Slot) -> List<Slot> {
  var slots = @lining.onward(slot.run).map(run => Slot { ..slot, run })
  if @moves.get(slot) is some(receivers) { slots.extend(receivers) }
  slots
}

// The two sizes that depend on one another: that of the largest source that reaches a slot, and the
// one that the slot's fields need.
type Measure = largest(Slot) | needed(Slot)

fn Measure.floor(self) -> Int {
  match self {
    :largest(_) => 0
    :needed(slot) => slot.form.size()
  }
}

// The measures that have to be at least as large as this one.
fn Routes.raised_by(self, measure: Measure) -> List<Measure> {
  match measure {
    :largest(slot) => @onward(slot).map(next => Measure.largest(next)) + [:needed(slot)]
    :needed(slot) => {
      twins = @lining.either_way(slot.run).map(run => Measure.needed(Slot { ..slot, run }))
      if @filled.has(slot) { twins + [:largest(slot)] } else { twins }
    }
  }
}

pub type Sizes { levels: Map<Measure, Int> }

pub fn Routes.sizes(self) -> Sizes {
  starts = @sources.map(source => (Measure.largest(source.slot), source.size))
  Sizes {
    levels: levels.spread(starts, measure => measure.floor(), measure => @raised_by(measure)),
  }
}

// The size that a field in this slot needs, whether or not its picture can have it.
pub fn Sizes.needed(self, slot: Slot) -> Int { @levels.get(:needed(slot)) else slot.form.size() }
