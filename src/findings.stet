// Picks the losses to report.
import ./batch { Batch }
import ./flow { Reached }
import ./move { Kind, Loss, Move, Stage }
import ./picture { Picture }
import ./step_index { StepIndex }
import ./value { Value }

// The step numbered `step` causes `loss` by sending or storing over the value numbered `sent`.
pub data Finding { step: Size, sent: Size, loss: Loss }

// Losses are the same narrowing if they're of one kind, in the same stage of one step, and the
// values begin at the same byte and have one picture. So each field that a whole-record move harms
// has its own finding. The texts that one field sends are taken together, and have no `picture`.
data Narrowing { kind: Kind, step: Size, stage: Stage, start: Int, picture: Picture? }

fn narrowing(batch: Batch, step: Size, loss: Loss) -> Narrowing {
  Loss { kind, stage, value, .. } = loss
  is_field_text = value.picture.usage is :text
    and stage is not :overwriting
    and batch.steps[step].move.sender.picture is not none
  picture: Picture? = if is_field_text { none } else { value.picture }
  Narrowing { kind, step, stage, start: value.bytes.start, picture }
}

// The worst loss of leading digits is that of the largest value, and of decimal places that of the
// finest, since those say how wide the field has to be.
fn is_worse(loss: Loss, other: Loss) -> Bool {
  ours = loss.value.shape.places
  theirs = other.value.shape.places
  if loss.kind is :leading_digits and ours.end != theirs.end { return ours.end > theirs.end }
  if loss.kind is :decimal_places and ours.start != theirs.start {
    return ours.start < theirs.start
  }

  loss.count > other.count
}

// How far out a loss's value reaches, or else how much of it is lost.
spec fn extent(loss: Loss) -> Int {
  match loss.kind {
    :leading_digits => loss.value.shape.places.end
    :decimal_places => -loss.value.shape.places.start
    :trailing_digits | :sign | :garbled | :misread => loss.count
  }
}

// Whether an analyst who's told of one value would know that the other's field is harmed. Texts of
// different lengths are only sure to be from one field if that field is the sender.
spec fn can_stand_for(told: Value, other: Value, move: Move, stage: Stage) -> Bool {
  are_texts = told.picture.usage is :text and other.picture.usage is :text
  is_sent_by_field = move.sender.picture is not none and stage is not :overwriting
  told.bytes.start == other.bytes.start
    and (told.picture == other.picture or (are_texts and is_sent_by_field))
}

spec fn is_reported(found: [Finding], batch: Batch, step: Size, loss: Loss) -> Bool {
  step < batch.steps.size and any finding in found {
    finding.step == step
      and finding.loss.kind == loss.kind
      and finding.loss.stage == loss.stage
      and can_stand_for(finding.loss.value, loss.value, batch.steps[step].move, loss.stage)
      and extent(finding.loss) >= extent(loss)
  }
}

spec fn covers(worst: Map<Narrowing, Finding>, batch: Batch, step: Size, loss: Loss) -> Bool {
  step < batch.steps.size
    and worst.get(narrowing(batch, step, loss)) is some(kept)
    and extent(kept.loss) >= extent(loss)
}

spec fn is_real(batch: Batch, reached: [Reached], finding: Finding) -> Bool {
  finding.sent < reached.size
    and flow.outcome(batch, finding.step, reached[finding.sent].value).losses.has(finding.loss)
}

spec fn has_losses(worst: Map<Narrowing, Finding>, batch: Batch, step: Size, value: Value) -> Bool {
  every loss in flow.outcome(batch, step, value).losses { covers(worst, batch, step, loss) }
}

spec fn are_real(worst: Map<Narrowing, Finding>, batch: Batch, reached: [Reached]) -> Bool {
  every key, finding in worst {
    is_real(batch, reached, finding) and key == narrowing(batch, finding.step, finding.loss)
  }
}

// Of equal losses, it keeps the earlier one, which has the shorter path.
fn keep_worst(
  edit worst: Map<Narrowing, Finding>,
  batch: Batch,
  step: Size,
  sent: Size,
  losses: [Loss],
) {
  proved require step < batch.steps.size
  proved require every key, finding in worst { key.kind == finding.loss.kind }
  claim every other: Size {
    every loss: Loss {
      if covers(old worst, batch, other, loss) { covers(worst, batch, other, loss) }
    }
  }

  claim every loss in losses { covers(worst, batch, step, loss) }
  claim every key, finding in worst {
    (old worst).get(key) == finding
      or (key == narrowing(batch, finding.step, finding.loss)
        and finding.step == step
        and finding.sent == sent
        and losses.has(finding.loss))
  }

  for loss in losses {
    invariant every key, finding in worst { key.kind == finding.loss.kind }

    key = narrowing(batch, step, loss)
    if worst.get(key) is some(kept) and not is_worse(loss, kept.loss) { continue }
    worst[key] = Finding { step, sent, loss }
  }
}

// The worst loss at each narrowing, in the order of the steps.
pub fn find(batch: Batch, reached: [Reached]) -> List<Finding> {
  claim every finding in result { is_real(batch, reached, finding) }

  // Each loss has a finding, and a field that's widened for that finding is wide enough for it.
  claim every each in reached {
    every step in 0..batch.steps.size {
      every loss in flow.outcome(batch, step, each.value).losses {
        is_reported(result, batch, step, loss)
      }
    }
  }

  steps = StepIndex(batch)
  var worst = Map<Narrowing, Finding>()
  for sent, each in reached {
    invariant are_real(worst, batch, reached)
    invariant every done in 0..sent {
      every step in 0..batch.steps.size { has_losses(worst, batch, step, reached[done].value) }
    }

    near = steps.touching(each.value)
    for at, step in near {
      invariant are_real(worst, batch, reached)
      invariant every done in 0..sent {
        every other in 0..batch.steps.size { has_losses(worst, batch, other, reached[done].value) }
      }

      invariant every done in near[..at] { has_losses(worst, batch, done, each.value) }

      keep_worst(edit worst, batch, step, sent, flow.outcome(batch, step, each.value).losses)
    }
  }

  in_order(batch, worst)
}

fn in_order(batch: Batch, worst: Map<Narrowing, Finding>) -> List<Finding> {
  proved require every key, finding in worst {
    finding.step < batch.steps.size and key == narrowing(batch, finding.step, finding.loss)
  }

  claim every finding in result { worst.values().has(finding) }
  claim every step: Size {
    every loss: Loss {
      if covers(worst, batch, step, loss) { is_reported(result, batch, step, loss) }
    }
  }

  worst.values().sorted_by(finding => (finding.step, finding.loss.value.bytes.start))
}
