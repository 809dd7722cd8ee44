// The list of what's worth a look, with the repairs that are offered.
import icons { Icon }
import ../rules/concerns { Concern }
import ../rules/parties
import ../rules/suggestions { Suggestion }
import ../store
import ../wording
import ./advice

pub view ConcernList() {
  waved_away = store.wedding.waved_away.size

  <section class="concerns" aria-label="Worth a look">
    <header class="panel-heading">
      <h2>"Worth a look " <span class="badge">"{advice.listed.size}"</span></h2>
    </header>
    if advice.listed.is_empty() { <AllClear/> }
    <ul tabindex="-1">
      for concern in advice.listed key concern { <Card concern={concern}/> }
    </ul>
    if waved_away > 0 {
      <button class="link restore" on.click={advice.show_waved_away()}>
        "Show {wording.said_to_be_fine(waved_away)}"
      </button>
    }
  </section>
}

view AllClear() {
  <div class="clear">
    <Icon name={icons.heart_handshake}/>
    if store.plan.seats.is_empty() {
      <p>
        "As you seat people, this is where you'll hear of lonely guests, children on their own and feuds."
      </p>
    } else if store.plan.unseated().is_empty() {
      <p>"Everyone has a chair, and there's nothing left to look at."</p>
    } else {
      <p>"Nothing to look at so far."</p>
    }
  </div>
}

view Card(concern: Concern) {
  is_open = advice.opened == concern

  <li
    class="concern"
    class.grave={concern is :feud(_, _, _) | :child_alone(_, _) | :no_lap(_)}
    class.open={is_open}
    id={if is_open { "open-concern" } else { none }}
  >
    <button class="plain headline" aria-expanded={is_open} on.click={advice.open(concern)}>
      <span class="sign"><Sign concern={concern}/></span>
      {wording.headline(store.plan, concern)}
    </button>
    if is_open { <Repairs concern={concern}/> }
  </li>
}

view Sign(concern: Concern) {
  match concern {
    :feud(_, _, _) => <Icon name={icons.zap}/>
    :child_alone(_, _) | :no_lap(_) => <Icon name={icons.baby}/>
    :lonely(_, _) => <Icon name={icons.user_round}/>
    :split(_) | :scattered(_) => <Icon name={icons.unlink}/>
    :waiting(_) => <Icon name={icons.user_round_plus}/>
    :empty_chairs(_, _) => <Icon name={icons.armchair}/>
  }
}

view Repairs(concern: Concern) {
  <div class="repairs">
    if concern is :feud(one, other, _) {
      for feud in store.wedding.feuds key (feud.one, feud.other) {
        if feud.is_between(one, other) and feud.note != "" { <q>{feud.note}</q> }
      }
    }
    for place, suggestion in advice.offered key place {
      <Offer suggestion={suggestion}/>
    }
    if concern is :no_lap(_) {
      <p class="note">
        "No adult of the household is coming. Change the baby's reply, or their household."
      </p>
    } else if concern is :lonely(id, _) and parties.acquaintances(store.plan, id).is_empty() {
      <p class="note">
        "They don't share a circle with anyone who's coming. Add one under Friends & feuds, or seat them by someone kind."
      </p>
    } else if advice.offered.is_empty() {
      <p class="note">
        "No small repair was found. Unpinning someone, or adding chairs or a table, may open one up."
      </p>
    }
    if concern is not :waiting(_) {
      <button class="ghost small" on.click={advice.wave_away(concern)}>"It's fine as it is"</button>
    }
  </div>
}

view Offer(suggestion: Suggestion) {
  repair = suggestion.repair

  <button
    class="plain offer"
    on.pointerenter={advice.point_at(repair)}
    on.pointerleave={advice.point_at(none)}
    on.focus={advice.point_at(repair)}
    on.blur={advice.point_at(none)}
    // A double click would otherwise also accept whichever repair appeared here next.
    on.click={if event.click_count <= 1 { advice.accept(repair) }}
  >
    <span class="steps">
      for step in wording.steps(repair) { <span class="step">"{step}."</span> }
      for settled in suggestion.settles key settled {
        <small class="success">"Also settles: {wording.headline(repair.before, settled)}."</small>
      }
      for ids in suggestions.among_strangers(repair) key ids {
        <small class="warning">
          "But then: {wording.short_names(repair.after, ids)} know only each other."
        </small>
      }
      for raised in suggestion.raises key raised {
        <small class="warning">"But then: {wording.headline(repair.after, raised)}."</small>
      }
    </span>
    <Icon name={icons.check}/>
  </button>
}
