// A trial that has tried every step on every value that it has seen has found each first harm.
part of unchecked

spec fn Trial.has_tried(self, batch: Batch, step: Size, value: Value) -> Bool {
  if step >= batch.steps.size or not touches(batch.steps[step].move, value) { return true }

  outcome = flow.outcome(batch, step, value)
  if not outcome.losses.is_empty() { return @harmful.has(step) }
  made = outcome.arrival else return true
  @seen.has(made)
}

spec fn Trial.is_complete(self, batch: Batch, pending: [Value]) -> Bool {
  every value in @seen {
    pending.has(value) or every step in 0..batch.steps.size { @has_tried(batch, step, value) }
  }
}

// Whether it has seen the forgotten sources of the first `count` areas.
spec fn Trial.has_started(self, batch: Batch, reached: [Reached], count: Int) -> Bool {
  every start: Value {
    if start.area < count and is_forgotten(batch, reached, start) { @seen.has(start) }
  }
}

proof fn Trial.finds_first_harm(self, batch: Batch, start: Value, order: [Size]) {
  require @is_complete(batch, []), @seen.has(start)
  claim if first_harm(batch, start, order) is some(step) {
    @harmful.has(step) and step < batch.steps.size
  }

  decreases order.size

  if order.first() is some(step) and step < batch.steps.size {
    outcome = flow.outcome(batch, step, start)
    if outcome.losses.is_empty() and outcome.arrival is some(made) {
      @finds_first_harm(batch, made, order[1..])
    }
  }
}
