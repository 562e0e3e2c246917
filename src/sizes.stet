// Works out the size that each field needs, for the sources that reach it or its twins.
import ./batch { Batch }
import ./layout { Run }
import ./heights
import ./lining { Lining }
import ./move { Field }
import ./picture { Picture }
import ./resizing { twin_form }
import ./syntax { Location }

// Where twins could lie, and the form of their pictures. Twins with the same bytes share a slot. A
// slot that has no field, as in a file, still passes a source on. There may be millions of those,
// so they share their form.
pub data Slot { run: Run, form: Frozen<Picture> }

pub fn Slot.new(run: Run, picture: Picture) -> Slot {
  Slot { run, form: Frozen.of(twin_form(picture)) }
}

fn slot_of(field: Field) -> Slot? {
  Slot(Run { area: field.area, bytes: field.bytes }, try field.picture)
}

// A source, with its own field and its size in the input.
data Source { slot: Slot, size: Int, location: Location }

// The sources, and the ways in which they go on. `filled` has the fields of those without a PIC.
pub type Routes {
  pub readonly lining: Lining,
  sources: List<Source> = [],
  filled: Set<Slot> = Set(),
  moves: Map<Slot, List<Slot>> = Map(),
}
  claim every slot in @filled {
    any source in @sources {
      source.slot == slot and source.size == slot.form.digits - slot.form.scale
    }
  }

pub fn Routes.new(batch: Batch) -> Routes {
  claim identical(result.lining, Lining(batch))

  // Each step from a field or a source to a field is a route, and there are no others.
  claim every step in batch.steps {
    if slot_of(step.move.sender) is some(from) and slot_of(step.move.receiver) is some(to) {
      match step.kind {
        :transfer => result.has_move(from, to)
        :sized_source => any source in result.sources {
          source.slot == to and source.size == from.form.size()
        }
        :filling_source => result.filled.has(to)
      }
    }
  }

  claim every from, receivers in result.moves {
    every to in receivers {
      any step in batch.steps {
        step.kind is :transfer
          and slot_of(step.move.sender) == from
          and slot_of(step.move.receiver) == to
      }
    }
  }

  claim every slot in result.filled {
    any step in batch.steps {
      step.kind is :filling_source and slot_of(step.move.receiver) == slot
    }
  }

  claim every source in result.sources {
    (result.filled.has(source.slot) and source.size == source.slot.form.size())
      or any step in batch.steps {
        step.kind is :sized_source
          and slot_of(step.move.receiver) == source.slot
          and slot_of(step.move.sender) is some(from)
          and source.size == from.form.size()
      }
  }

  var routes = Routes { lining: Lining(batch) }
  for step in batch.steps {
    from = slot_of(step.move.sender) else continue
    to = slot_of(step.move.receiver) else continue
    match step.kind {
      :transfer => routes.moves.get_or_insert(from, []).push(to)
      :sized_source =>
        routes.sources.push(Source { slot: to, size: from.form.size(), location: step.location })
      :filling_source => {
        routes.sources.push(Source { slot: to, size: to.form.size(), location: step.location })
        routes.filled.add(to)
      }
    }
  }

  routes
}

// The slots that a source goes on to from this one, by one copy or one move.
fn Routes.onward(self, slot: Slot) -> List<Slot> {
  claim every other: Slot {
    result.has(other) == (@carries(slot, other) or @has_move(slot, other))
  }

  var slots = @lining.onward(slot.run).map(run => Slot { ..slot, run })
  if @moves.get(slot) is some(receivers) { slots.extend(receivers) }
  slots
}

// The two sizes that depend on one another: that of the largest source that reaches a slot, and the
// one that the slot's fields need.
type Measure = largest(Slot) | needed(Slot)

fn Measure.floor(self) -> Int {
  match self {
    :largest(_) => 0
    :needed(slot) => slot.form.size()
  }
}

// The measures that have to be at least as large as this one.
fn Routes.raised_by(self, measure: Measure) -> List<Measure> {
  claim every other: Measure { result.has(other) == @raises(measure, other) }

  match measure {
    :largest(slot) => @onward(slot).map(next => Measure.largest(next)) + [:needed(slot)]
    :needed(slot) => {
      twins = @lining.either_way(slot.run).map(run => Measure.needed(Slot { ..slot, run }))
      if @filled.has(slot) { twins + [:largest(slot)] } else { twins }
    }
  }
}

pub type Sizes { by_measure: Map<Measure, Int> }

pub fn Routes.sizes(self) -> Sizes {
  claim result.are_enough(self)

  // No field grows more than it or a twin needs.
  claim every other: Sizes {
    every slot: Slot {
      if other.are_enough(self) { result.needed_spec(slot) <= other.needed_spec(slot) }
    }
  }

  starts = @sources.map(source => (Measure.largest(source.slot), source.size))
  Sizes {
    by_measure: heights.spread(starts, measure => measure.floor(), measure => @raised_by(measure)),
  }
}

// The size that a field in this slot needs, whether or not its picture can have it.
pub fn Sizes.needed(self, slot: Slot) -> Int {
  claim result == @needed_spec(slot)

  @by_measure.get(:needed(slot)) else slot.form.size()
}

pub spec fn Sizes.needed_spec(self, slot: Slot) -> Int {
  @by_measure.get(:needed(slot)) else (slot.form.digits - slot.form.scale)
}

// `ranked` has the sources from the smallest to the largest, and from the last to the first if they
// have one size. `ranks` has the highest rank that reaches each slot.
pub type Causes { ranked: List<Source>, ranks: Map<Slot, Int> }

pub fn Routes.causes(self) -> Causes {
  ranked = @sources.sorted_by(source => (-source.size, source.location.order())).reversed()
  starts = List.filled_by(ranked.size, rank => (ranked[rank].slot, rank))
  ranks = heights.spread(starts, _ => -1, slot => @onward(slot))
  Causes { ranked, ranks }
}

// The first source that reaches the slot and has this size in the input, where none is larger.
pub fn Causes.first_of_size(self, slot: Slot, size: Int) -> Location? {
  largest = @ranked[try @ranks.get(slot)]
  if largest.size == size { largest.location } else { none }
}

// The words that the claims above use.

// Whether the sizes leave room for every source, wherever it goes, and keep twins alike.
pub spec fn Sizes.are_enough(self, routes: Routes) -> Bool {
  every source in routes.sources { @largest(source.slot) >= source.size }
    and every slot: Slot {
      @needed_spec(slot) >= slot.form.digits - slot.form.scale
        and @needed_spec(slot) >= @largest(slot)
        and @largest(slot) >= if routes.filled.has(slot) { @needed_spec(slot) } else { 0 }
    }
    and every from: Slot {
      every to: Slot {
        (not routes.has_move(from, to) or @largest(to) >= @largest(from))
          and (not routes.carries(from, to)
            or (@largest(to) >= @largest(from) and @needed_spec(to) == @needed_spec(from)))
      }
    }
}

spec fn Sizes.largest(self, slot: Slot) -> Int { @by_measure.get(:largest(slot)) else 0 }

spec fn Routes.has_move(self, from: Slot, to: Slot) -> Bool {
  @moves.get(from) is some(receivers) and receivers.has(to)
}

spec fn Routes.carries(self, from: Slot, to: Slot) -> Bool {
  from.form == to.form and @lining.sends(from.run, to.run)
}

spec fn Routes.raises(self, measure: Measure, other: Measure) -> Bool {
  match (measure, other) {
    (:largest(from), :largest(to)) => @carries(from, to) or @has_move(from, to)
    (:largest(from), :needed(to)) => from == to
    (:needed(from), :needed(to)) => @carries(from, to) or @carries(to, from)
    (:needed(from), :largest(to)) => from == to and @filled.has(from)
  }
}
