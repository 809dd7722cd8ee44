// The menu, and the dialog that adds a dish, or changes one.
import icons { Icon }
import unicode
import widgets/toasts
import ../form_dialog { FormDialog }
import ../rules/dishes { Dish, DishId }
import ../rules/errands { Errand }
import ../rules/guests { Name }
import ../store
import ../wording

// `opened` is none for a new dish.
data Draft {
  errand: Errand,
  opened: (DishId, Dish)? = none,
  name: Text = "",
  is_for_children: Bool = false,
}

var draft: Draft? = none
var problem: Text? = none

fn show(opened: Draft) { (@draft, @problem) = (opened, none) }

fn save(entered: Draft) {
  name = Name.of(unicode.trim(entered.name)) else return complain("Give the dish a name.")

  // A name that wasn't edited isn't saved, since another tab may have changed it.
  is_edited = entered.opened is not some((_, opened)) or opened.name != name

  // If this dish or its wedding has gone, the one with its name may be what took its place. The
  // true reason to refuse is then the one that `finish` gives.
  if is_edited
      and store.allows(entered.errand)
      and store.plan.dish_named(name) is some(other)
      and entered.opened?.0 != other {
    return complain(wording.refusal(store.plan, :dish_name_taken(store.plan.menu[other].name)))
  }

  is_saved = store.finish(entered.errand, it => {
    if entered.opened is some((id, _)) {
      if is_edited { it.plan.rename_dish(id, name) }
    } else {
      _ = it.plan.add_dish(Dish { name, is_for_children: entered.is_for_children })
    }
  })

  if is_saved { @draft = none }
}

fn complain(message: Text) { @problem = message }

fn remove(entered: Draft) {
  (id, _) = entered.opened else return
  losers = store.latest_plan().guests.count((_, guest) => guest.dish == id)
  if store.finish(entered.errand, it => it.plan.remove_dish(id)) {
    toasts.show("{losers.with_noun("guest", "guests")} lost their dish.")
  }
}

pub view Menu() {
  <div class="menu row" role="group" aria-label="Menu">
    <h3>"Menu"</h3>
    for id, dish in store.plan.menu key id {
      <button
        class="small dish"
        aria-label="Change {dish.name}"
        on.click={show(Draft {
          errand: store.begin([:dish(id)]),
          opened: (id, dish),
          name: dish.name,
        })}
      >
        <span>
          {dish.name}
          if dish.is_for_children { <small>" (children only)"</small> }
        </span>
        <Icon name={icons.pencil}/>
      </button>
    }
    <button class="ghost small" on.click={show(Draft { errand: store.begin() })}>
      <Icon name={icons.plus}/>"Add a dish"
    </button>
  </div>
  <DishForm/>
}

view DishForm() {
  if @draft is some(draft) {
    <FormDialog
      title={if draft.opened is none { "Add a dish" } else { "Change this dish" }}
      remove_label={if draft.opened is none { none } else { "Remove" }}
      on.save={save(draft)}
      on.remove={remove(draft)}
      on.close={@draft = none}
    >
      <label>
        "Name of the dish" <input autofocus autocomplete="off" value={edit draft.name}/>
      </label>
      if draft.opened is none {
        <label>
          <input type="checkbox" checked={edit draft.is_for_children}/>"For children only"
        </label>
      }
      if @problem is some(message) { <p class="alert danger" role="alert">{message}</p> }
    </FormDialog>
  }
}
