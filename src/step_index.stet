// Finds the steps that could affect a value, without trying each step of a large record on it.
import ./batch { Batch }
import ./move { Field, Move }
import ./span { Span }
import ./value { Value }

// The step numbered `step` sends from these bytes, or stores in them.
data Contact { step: Size, bytes: Span }

pub type StepIndex { by_area: List<List<Contact>> }

pub fn StepIndex.new(batch: Batch) -> StepIndex {
  claim result.is_for(batch)

  var index = StepIndex { by_area: List.filled(batch.areas.size, List<Contact>()) }
  for step, each in batch.steps {
    Move { sender, receiver } = each.move
    index.by_area[sender.area].push(Contact { step, bytes: sender.bytes })
    index.by_area[receiver.area].push(Contact { step, bytes: receiver.bytes })
  }

  index
}

// The steps that touch the value, in order. One that does so on both sides comes twice.
pub fn StepIndex.touching(self, value: Value) -> List<Size> {
  claim every batch: Batch {
    every step in 0..batch.steps.size {
      if @is_for(batch) and touches(batch.steps[step].move, value) { result.has(step) }
    }
  }

  @by_area[value.area].filter(each => each.bytes.overlaps(value.bytes)).map(each => each.step)
}

pub spec fn touches(move: Move, value: Value) -> Bool {
  shares_bytes(move.sender, value) or shares_bytes(move.receiver, value)
}

spec fn shares_bytes(field: Field, value: Value) -> Bool {
  field.area == value.area
    and max(field.bytes.start, value.bytes.start) < min(field.bytes.end, value.bytes.end)
}

pub spec fn StepIndex.is_for(self, batch: Batch) -> Bool {
  every step in 0..batch.steps.size {
    @lists(step, batch.steps[step].move.sender) and @lists(step, batch.steps[step].move.receiver)
  }
}

spec fn StepIndex.lists(self, step: Int, field: Field) -> Bool {
  field.area < @by_area.size
    and any each in @by_area[field.area] { each.step == step and each.bytes == field.bytes }
}
