// The people who are best kept apart.
import icons { Icon }
import ../rules/concerns
import ../rules/errands
import ../rules/guests { GuestId }
import ../rules/parties
import ../rules/wedding { Feud }
import ../store
import ../wording
import ./guest_picker { GuestPicker }

pub view FeudList() {
  <section>
    <header>
      <hgroup>
        <h2>"Best kept apart"</h2>
        <p><Icon name={icons.lock}/>" Only for your eyes. None of this is ever printed."</p>
      </hgroup>
    </header>
    <ul class="list" tabindex="-1">
      for feud in store.wedding.feuds key (feud.one, feud.other) { <FeudRow feud={feud}/> }
    </ul>
    // The form is always showing, and in another wedding the ids chosen in it would show as other
    // people. The key clears it then.
    <FeudForm key={store.wedding_id}/>
  </section>
}

view FeudRow(feud: Feud) {
  names = wording.pair(store.plan, feud.one, feud.other)

  <li class="feud">
    <div>
      {names}
      if feud.note != "" { <small>{feud.note}</small> }
    </div>
    if parties.whereabouts(store.plan, feud.one) is some(here)
        and parties.whereabouts(store.plan, feud.other) is some(there) {
      match concerns.nearness(store.plan, here, there) {
        some(:same_table) => <span class="badge danger">"Same table"</span>
        some(:adjoining_tables) => <span class="badge danger">"Adjoining"</span>
        none => <span class="badge success">"Well apart"</span>
      }
    }
    <button
      class="ghost icon small"
      aria-label="Stop keeping {names} apart"
      data-tip="They've made up"
      on.click={
        if event.click_count <= 1 { store.change(it => it.feuds.retain(other => other != feud)) }
      }
    >
      <Icon name={icons.x}/>
    </button>
  </li>
}

view FeudForm() {
  var ones = List<GuestId>()
  var others = List<GuestId>()
  var note = ""
  var problem: Text? = none
  var errand = store.begin()

  // This form is always showing, so it's begun only when its first guest is chosen.
  task begin_with_first_guest {
    run while not @ones.is_empty() or not @others.is_empty()

    @errand = store.begin()
  }

  fn add() {
    @problem = problem_with(@ones, @others)
    if @problem is not none { return }
    feuds = @ones.flat_map(one => @others.map(other => Feud { one, other, note: @note.trim() }))
    chosen = errands.for_guests(@ones + @others)
    store.finish(@errand.also_for(chosen), it => for feud in feuds { it.keep_apart(feud) })
    (@ones, @others, @note) = ([], [], "")
  }

  <form class="card" on.submit={add()}>
    <GuestPicker id="ones" label="Keep" chosen={edit @ones}/>
    <GuestPicker id="others" label="Away from" chosen={edit @others}/>
    <label>
      "A note to yourselves" <input maxlength="200" placeholder="Optional" value={edit @note}/>
    </label>
    if @problem is some(message) { <p class="alert danger" role="alert">{message}</p> }
    <button>"Keep them apart"</button>
  </form>
}

fn problem_with(ones: [GuestId], others: [GuestId]) -> Text? {
  if ones.is_empty() or others.is_empty() { return "Choose a guest for each side." }
  both = try ones.first_where(id => others.has(id))
  "{wording.short_name(store.plan, both)} can't be on both sides."
}
