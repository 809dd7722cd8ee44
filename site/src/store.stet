// The wedding, as it's saved in the browser. Every change to it goes through this file.
import json { Json }
import storage
import ./rules/sample { sample }
import ./rules/wedding { Wedding }

data Saved is Json { wedding: Wedding, is_sample: Bool = false }

const first_visit = Saved { wedding: sample(), is_sample: true }

live slot = storage.slot("wedding", first_visit, area: :unsent)

pub live wedding = @slot.value.wedding
pub live plan = @wedding.plan
