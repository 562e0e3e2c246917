// Picks the losses to report.
import ./batch { Batch }
import ./flow { Reached }
import ./move { Kind, Loss, Stage }

// The step numbered `step` causes `loss` when it sends the reached value numbered `sent`.
pub data Finding { step: Size, sent: Size, loss: Loss }

// Losses are the same narrowing if they're of one kind, in the same stage of one step, and the
// values begin at the same byte. So each field that a whole-record move harms has its own finding.
data Narrowing { kind: Kind, step: Size, stage: Stage, start: Int }

fn Finding.narrowing(self) -> Narrowing {
  Narrowing { kind: @loss.kind, step: @step, stage: @loss.stage, start: @loss.value.bytes.start }
}

// The worst loss of leading digits is that of the largest value, since that says how wide the field
// has to be.
fn is_worse(loss: Loss, other: Loss) -> Bool {
  top = loss.value.shape.places.end
  other_top = other.value.shape.places.end
  if loss.kind is :leading_digits and top != other_top { return top > other_top }

  loss.count > other.count
}

// The worst loss at each narrowing, in the order of the steps. Of equal losses, it keeps the one
// with the shortest path.
pub fn find(batch: Batch, reached: [Reached]) -> List<Finding> {
  steps = flow.steps_by_area(batch)
  var worst = Map<Narrowing, Finding>()
  for sent, each in reached {
    for step in steps[each.value.area] {
      for loss in flow.outcome(batch, step, each.value).losses {
        finding = Finding { step, sent, loss }
        edit kept = worst.get_or_insert(finding.narrowing(), finding)
        if is_worse(loss, kept.loss) { kept = finding }
      }
    }
  }

  worst.values().sorted_by(finding => (finding.step, finding.loss.value.bytes.start))
}
