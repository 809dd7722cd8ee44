// Which concerns are listed, and the repairs for the one that's open.
import ../rules/concerns { Concern }
import ../rules/repair { Repair }
import ../rules/suggestions
import ../rules/waving
import ../store

var chosen: Concern? = none

var pointed_at: Repair? = none

pub live outstanding = concerns.outstanding(store.wedding)

pub live listed =
  @outstanding.filter(concern => @chosen == concern or not concerns.is_routine(store.plan, concern))

// The search is too slow to run for every concern after every change, so one is open at a time.
pub live opened = if @chosen is some(concern) and @listed.has(concern) {
  concern
} else {
  @listed.first()
}

pub live offered = if @opened is some(concern) {
  suggestions.for_concern(store.wedding, concern)
} else {
  []
}

pub live previewed = if @offered.any(it => @pointed_at == it.repair) { @pointed_at } else { none }

// While a repair is pointed at, the room is drawn as it would be afterward.
pub live shown_plan = @previewed?.after else store.plan

pub fn open(concern: Concern) {
  (@chosen, @pointed_at) = (concern, none)
  Window.scroll_into_view("open-concern")
}

pub fn point_at(take repair: Repair?) { @pointed_at = repair }

pub fn accept(repair: Repair) {
  store.change(it => it.accept(repair))
  (@chosen, @pointed_at) = (none, none)
}

pub fn wave_away(concern: Concern) { store.change(it => waving.wave_away(edit it, concern)) }

pub fn show_waved_away() { store.change(it => it.waved_away.clear()) }
