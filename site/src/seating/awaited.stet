// The households that haven't replied, with a quick way to record their answer.
import ../guests/replies
import ../rules/parties
import ../store
import ../wording

live awaited = store.plan.guests.keys().filter(id => store.plan.guests[id].reply == :awaited)

pub view Awaited() {
  if @awaited.is_empty() { return }

  <section class="awaited" aria-label="No reply yet">
    <header class="panel-heading">
      <h2>"No reply yet " <span class="badge">"{@awaited.size}"</span></h2>
    </header>
    <ul tabindex="-1">
      for household, ids in parties.by_household(store.plan, @awaited) key household {
        name = wording.capitalized(parties.name(store.plan, ids))
        <li>
          <span>{name}</span>
          <button
            class="small"
            aria-label="{name}: coming"
            on.click={if event.click_count <= 1 { replies.set(ids, :attending) }}
          >
            "Coming"
          </button>
          <button
            class="small ghost"
            aria-label="{name}: can't come"
            on.click={if event.click_count <= 1 { replies.set(ids, :declined) }}
          >
            "Can't come"
          </button>
        </li>
      }
    </ul>
  </section>
}
