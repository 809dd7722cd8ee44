// The screen for choosing what to print, and for keeping track of what has been printed.
import icons { Icon }
import ../rules/card_record
import ../rules/catering
import ../rules/checklist
import ../rules/handover
import ../rules/printout { Choice }
import ../rules/seating_list
import ../store
import ../wording
import ./sheet { Sheet }

var choice = Choice.seating_list

// What's on paper has a value of its own, so that a question doesn't have the sheet made again.
live printed = store.cards.printed

pub live chosen = printout.of(store.wedding, @printed, store.caterer.handed, @choice)
live changed = card_record.changed_cards(store.plan, @printed)
live outdated = card_record.outdated_cards(store.plan, @printed)

live is_blank = match @chosen.content {
  :list(_, entries) => entries.is_empty()
  :cards(cards) => cards.is_empty()
  :overview(_, _) | :changes(_, _, _) | :checklist(_, _, _) => false
  :no_changes | :no_flags => true
}

// The browser's own Print command prints the same sheet as the button does.
task notice_printing {
  loop {
    await Window.wait_for(["beforeprint"])
    get_ready()
  }
}

fn get_ready() {
  // Another tab may have settled a flag. And if its change came in only as this printing was noted,
  // the paper would differ from the note.
  store.catch_up()
  if @chosen.content is :cards(cards) { store.send_cards(cards) }
  if @chosen.order() is some(order) { store.send_to_caterer(order) }
}

fn print() {
  get_ready()
  if not @is_blank { Window.print() }
}

pub view Printing() {
  <main class="printing">
    <div class="controls stack">
      <h2>"Print"</h2>
      <div class="choices" role="group" aria-label="What to print">
        for option in Choice.all {
          <button
            class="plain choice"
            aria-label={option.label}
            aria-pressed={@choice == option}
            on.click={@choice = option}
          >
            <b>{option.label}</b>
            <small>{summary(option)}</small>
          </button>
        }
      </div>
      <button class="primary" disabled={@is_blank} on.click={print()}>
        <Icon name={icons.printer}/>"Print this"
      </button>
      <Reminders/>
      <p class="note"><Icon name={icons.lock}/>" Who is kept apart, and why, is never printed."</p>
    </div>
    <div class="preview">
      if @is_blank { <p class="nothing">{why_blank()}</p> } else { <Sheet printout={@chosen}/> }
    </div>
  </main>
}

fn summary(option: Choice) -> Text {
  match option {
    :seating_list => "{seating_list.of(store.plan).size.with_noun("guest", "guests")}, from A to Z"
    :changed_cards => "{@changed.size.with_noun("card", "cards")} not yet printed"
    :all_cards => "{store.plan.seats.size.with_noun("card", "cards")}, to cut and fold"
    :caterers_sheet => "Dishes and dietary notes, table by table"
    :caterers_changes => changes_summary()
    :checklist => wording.things_to_look_at(checklist.of(store.wedding).flags.size)
  }
}

fn changes_summary() -> Text {
  handed = store.caterer.handed else return "Nothing handed over yet"
  changes = handover.changes(handed, catering.order(store.plan))
  "{changes.lines.size.with_noun("guest", "guests")} and {changes.totals.size.with_noun("total", "totals")} changed"
}

fn why_blank() -> Text {
  if @choice == :caterers_changes {
    return if store.caterer.handed is none {
      "Nothing has been handed to the caterer yet. Print the caterer's sheet first."
    } else {
      "Nothing has changed since the caterer's last printout was handed over."
    }
  }

  if @choice == :checklist { return wording.things_to_look_at(0) }
  if @choice == :seating_list { return "Nobody has said that they're coming yet." }
  if store.plan.seats.is_empty() {
    "Nobody has a chair yet."
  } else {
    "Every place card is up to date."
  }
}

view Reminders() {
  unseated = store.plan.unseated().size

  if not store.cards.sent.is_empty() {
    <Question
      yes="Yes, mark as printed"
      no="No"
      printouts_differ={store.cards.printouts_differ}
      on.yes={store.mark_as_printed()}
      on.no={store.mark_as_not_printed()}
    >
      "Did the {store.cards.sent.size.with_noun("card", "cards")} come out properly?"
    </Question>
  }
  if store.caterer.sent is not none {
    <Question
      yes="Yes, handed over"
      no="No, it wasn't"
      printouts_differ={store.caterer.printouts_differ}
      on.yes={store.mark_as_handed_over()}
      on.no={store.mark_as_not_handed_over()}
    >
      "Was the caterer's printout handed over?"
    </Question>
  }
  if unseated > 0 {
    <p class="alert warning">"{unseated.with_noun("guest is", "guests are")} still unseated."</p>
  }
  if not @outdated.is_empty() {
    <div class="card stack">
      <b>"Throw these old cards away"</b>
      <ul class="outdated">
        for i, card in @outdated key i {
          <li>
            "{card.name}, {card.table}"
            if card.dish is some(dish) { ", {dish}" }
          </li>
        }
      </ul>
      <button class="small" on.click={store.throw_away_outdated_cards()}>
        "I've thrown them away"
      </button>
    </div>
  }
}

// Asks whether the latest printing should go on record.
view Question(yes: Str, no: Str, printouts_differ: Bool, on.yes, on.no, children: view()) {
  <div class="card stack" role="status">
    <p>children()</p>
    if printouts_differ {
      <p class="alert warning">
        "You've printed more than once since you last answered, and the printouts differ. Say yes only for the latest."
      </p>
    }
    <div class="row">
      <button class="primary small" on.click={on.yes()}>{yes}</button>
      <button class="ghost small" on.click={on.no()}>{no}</button>
    </div>
  </div>
}
