// Works out the size that each field needs, for the sources that reach it or its twins.
import ./batch { Batch }
import ./layout { Run }
import ./levels
import ./lining { Lining }
import ./move { Field }
import ./picture { Picture }
import ./syntax { Location }

// Where twins could lie, and the form of their pictures. Twins with the same bytes share a slot. A
// slot that has no field, as in a file, still passes a source on. There may be millions of those,
// so they share their form.
pub data Slot { run: Run, form: Frozen<Picture> }

pub fn Slot.new(run: Run, picture: Picture) -> Slot {
  Slot { run, form: Frozen.of(picture.twin_form()) }
}

fn slot_of(field: Field) -> Slot? {
  Slot(Run { area: field.area, bytes: field.bytes }, try field.picture)
}

// A source, with its own field and its size in the input.
data Source { slot: Slot, size: Int, location: Location }

// The sources, and the ways in which they go on. `filled` has the fields of those without a PIC.
pub type Routes {
  pub readonly lining: Lining,
  sources: List<Source> = [],
  filled: Set<Slot> = Set(),
  moves: Map<Slot, List<Slot>> = Map(),
}

pub fn Routes.new(batch: Batch) -> Routes {
  var routes = Routes { lining: Lining(batch) }
  for step in batch.steps {
    from = slot_of(step.move.sender) else continue
    to = slot_of(step.move.receiver) else continue
    if step.kind is :transfer {
      routes.moves.get_or_insert(from, []).push(to)
    } else {
      routes.sources.push(Source { slot: to, size: from.form.size(), location: step.location })
      if step.kind is :filling_source { routes.filled.add(to) }
    }
  }

  routes
}

// The slots that a source goes on to from this one, by one copy or one move.
fn Routes.onward(self, slot: Slot) -> List<Slot> {
  var slots = @lining.onward(slot.run).map(run => Slot { ..slot, run })
  if @moves.get(slot) is some(receivers) { slots.extend(receivers) }
  slots
}

// The two sizes that depend on one another: that of the largest source that reaches a slot, and the
// one that the slot's fields need.
type Measure = largest(Slot) | needed(Slot)

fn Measure.floor(self) -> Int {
  match self {
    :largest(_) => 0
    :needed(slot) => slot.form.size()
  }
}

// The measures that have to be at least as large as this one.
fn Routes.raised_by(self, measure: Measure) -> List<Measure> {
  match measure {
    :largest(slot) => @onward(slot).map(next => Measure.largest(next)) + [:needed(slot)]
    :needed(slot) => {
      twins = @lining.either_way(slot.run).map(run => Measure.needed(Slot { ..slot, run }))
      if @filled.has(slot) { twins + [:largest(slot)] } else { twins }
    }
  }
}

pub type Sizes { levels: Map<Measure, Int> }

pub fn Routes.sizes(self) -> Sizes {
  starts = @sources.map(source => (Measure.largest(source.slot), source.size))
  Sizes {
    levels: levels.spread(starts, measure => measure.floor(), measure => @raised_by(measure)),
  }
}

// The size that a field in this slot needs, whether or not its picture can have it.
pub fn Sizes.needed(self, slot: Slot) -> Int { @levels.get(:needed(slot)) else slot.form.size() }

// `ranked` has the sources from the smallest to the largest, and from the last to the first if they
// have one size. `ranks` has the highest rank that reaches each slot.
pub type Causes { ranked: List<Source>, ranks: Map<Slot, Int> }

pub fn Routes.causes(self) -> Causes {
  ranked = @sources.sorted_by(source => (-source.size, source.location.order())).reversed()
  starts = List.filled_by(ranked.size, rank => (ranked[rank].slot, rank))
  ranks = levels.spread(starts, _ => -1, slot => @onward(slot))
  Causes { ranked, ranks }
}

// The first source that reaches the slot and has this size in the input, where none is larger.
pub fn Causes.first_of_size(self, slot: Slot, size: Int) -> Location? {
  largest = @ranked[try @ranks.get(slot)]
  if largest.size == size { largest.location } else { none }
}
