// The wedding, as it's saved in the browser. Every change to it goes through this file.
import json { Json }
import storage
import widgets/toasts
import ./rules/concerns
import ./rules/plan { Refusal }
import ./rules/sample { sample }
import ./rules/wedding { Wedding }
import ./wording

data Saved is Json { wedding: Wedding, is_sample: Bool = false }

const first_visit = Saved { wedding: sample(), is_sample: true }

live slot = storage.slot("wedding", first_visit, area: :unsent)

pub live wedding = @slot.value.wedding
pub live plan = @wedding.plan

// Returns false if the change was refused. Then none of it is made, and the person is told why.
pub fn change(make_change: pure fn(edit Wedding) fails Refusal) -> ignorable Bool {
  @slot.change(saved => {
    var draft = copy saved.wedding
    make_change(edit draft)
    concerns.forget_settled(edit draft)
    saved.wedding = draft
  }) catch refusal {
    toasts.show(wording.refusal(@plan, refusal))
    return false
  }

  true
}
