import test_tabs { BrowserTab, css, open_tab, wait }
import ./helpers {
  as_save, large_wedding, open_backup, open_with, pick, print_out, save_before_meals, save_text,
  saved_text,
}
import ./rules/card_record { Printed }
import ./rules/catering
import ./rules/dishes { Dish }
import ./rules/guests { Guest }
import ./rules/sketch { DrawnDinner, sketch }
import ./rules/tables { Table }
import ./rules/waving

with test_tabs

fn saved_in(tab: BrowserTab) -> Saved {
  json.try_decode<Saved>(saved_text(tab)) else panic("the save can't be read")
}

test "a save from before there were meals opens with an empty menu" {
  saved = read_backup(save_before_meals) else panic("it can't be read")
  expect saved.wedding == sketch(["Ada Bo"]) and saved.wedding.plan.menu.is_empty()
}

test "a file opens just if it has both lists where the page writes them, and else changes nothing" {
  set_time_limit(120s)
  (opening, closing, is_in_place) = each(
    (`{"wedding": {"plan": {`, "}}}", true),
    (`{"wedding": {`, "}}", false),
    (`{"wedding": {"plan": {}}, "plan": {`, "}}", false),
    (`{"wedding": {}, `, "}", false),
  )

  tab = open_with(sketch(["Ada"]))
  saved = saved_text(tab)
  values: List<Text?> = [none, "null", `{}`, `"[]"`, "[]"]
  for guests in values {
    for tables in values {
      lists = [guests.map(it => `"guests": ` + it), tables.map(it => `"tables": ` + it)]
      open_backup(
        tab,
        opening + (lists.filter_map(it => it) + [`"next_id": 1`]).join(", ") + closing,
      )
      if is_in_place and guests == "[]" and tables == "[]" {
        expect saved_in(tab).wedding == Wedding {}
      } else {
        expect saved_text(tab) == saved and tab.is_visible(css("dialog .danger"))
        tab.click("Cancel")
      }
    }
  }
}

test "every backup that the page writes is read back whole" (drawn: DrawnDinner, couple: Text) {
  var named = Wedding { ..drawn.wedding(), couple }
  for flag in concerns.find(named) { waving.wave_away(edit named, flag) }

  // What was waved away is now about an earlier seating.
  if named.plan.seats.keys().first() is some(id) { named.remove_guest(id) }
  (batch, order) = (place_cards.of(named.plan), catering.order(named.plan))
  saved = Saved {
    wedding: named,
    cards: Flat(CardRecord { printed: Printed { latest: batch }, sent: batch }),
    caterer: Handover { handed: order, sent: order },
  }

  expect read_backup(json.encode(saved)) == saved
}

type Step = add_guest | add_table | add_dish | remove_last | join_first | go_back

test "whatever is added has ids that nothing has had before" (steps: List<Step>) {
  var saved = Saved { wedding: Wedding {} }, earlier = List<Wedding>(), given = List<Subject>()
  for step in steps {
    var next = copy saved.wedding
    ids = next.plan.guests.keys()
    match step {
      :add_guest => {
        household = next.plan.unused_household()
        id = next.plan.add_guest(Guest { first_name: "Ann", household })
        given.extend([:guest(id), :household(household)])
      }
      :add_table => {
        table = Table { name: "Oak", shape: :round, chairs: 1, x: 0, y: 0 }
        given.push(:table(next.plan.add_table(table)))
      }
      :add_dish => given.push(:dish(next.plan.add_dish(Dish { name: "Dish {given.size}" })))
      :remove_last => next.remove_guest(ids.last() else continue)
      :join_first => next.change_guest(ids.last() else continue, copy next.plan.guests[ids[0]])
      :go_back => next = earlier.pop() else continue
    }

    was = saved.move_on_to(next)
    if step != :go_back { earlier.push(was) }
  }

  expect Set.of(given).size == given.size
}

// Something that has been begun on the sample, and that holds some of its guests.
type Leftover = printing | move | feud

fn Leftover.begin(self, tab: BrowserTab) {
  match self {
    :printing => {
      print_out(tab, "All place cards")
      tab.click("Seating list")
    }
    :move => tab.click("Seat Iris Novak")
    :feud => {
      tab.click("Friends & feuds")
      pick(tab, "ones", "Iris")
    }
  }
}

// The screen that's open comes first, since leaving it would clear it.
fn every_screen(tab: BrowserTab, first: Str) -> List<List<Text>> {
  [first, "Seating", "Friends & feuds", "Print"].map(screen => {
    if tab.texts(css("[role=tab][aria-selected=true]")) != [Text(screen)] { tab.click(screen) }
    tab.texts(css(".screen"))
  })
}

test "a backup that's opened looks as it would on a fresh page, whatever had been begun" {
  set_time_limit(120s)
  tab = open_tab("/")
  each(Leftover.all).begin(tab)

  // It's as large as the sample, so that the sample's ids mean other people here.
  open_backup(tab, as_save(large_wedding(28)))
  first = copy tab.texts(css("[role=tab][aria-selected=true]"))[0]
  shown = every_screen(tab, first)
  tab.reload()
  expect shown == every_screen(tab, first)
}

// Presses a button of the Print screen a minute later, and returns the record that's then saved.
fn after_pressing(tab: BrowserTab, wedding: Wedding, cards: CardRecord, button: Str) -> CardRecord {
  save_text(tab, json.encode(Saved { wedding, cards: Flat(cards) }))
  wait(1m)
  tab.click("Print")
  tab.click(button)
  saved_in(tab).cards.value
}

// Every kind of record of printed cards, each with its rank by age, where 0 is the oldest.
fn records(tab: BrowserTab) -> List<(Int, CardRecord)> {
  seated = sketch(["Ada Bo"])
  [ada, bo] = place_cards.of(seated.plan) else panic("there are two cards")
  mark = "Yes, mark as printed"
  marked = after_pressing(tab, seated, CardRecord { sent: [ada, bo] }, mark)
  marked_elsewhere = after_pressing(tab, seated, CardRecord { sent: [bo] }, mark)
  emptied = after_pressing(tab, Wedding {}, marked, "I've thrown them away")
  not_marked = after_pressing(tab, seated, CardRecord { ..marked, sent: [ada] }, "No")
  [
    (0, CardRecord {}),
    (0, CardRecord { sent: [ada] }),
    (1, CardRecord { printed: Printed { latest: [ada] } }),
    (1, CardRecord { printed: Printed { latest: [bo] }, sent: [ada] }),
    (2, CardRecord { ..marked, sent: [bo] }),
    (2, not_marked),
    (3, marked_elsewhere),
    (4, emptied),
  ]
}

test "a backup replaces everything but a record of the same couple's cards that's no older" {
  set_time_limit(120s)
  tab = open_tab("/")
  all = records(tab)
  couple = each("Sam & Alex", "SAM & ALEX", "Nora & Theo")
  for (open_rank, open_record) in all {
    for (backup_rank, backup_record) in all {
      open = Saved {
        wedding: Wedding { couple: "Sam & Alex" },
        cards: Flat(open_record),
        is_sample: true,
      }

      backup = Saved { wedding: Wedding { ..sketch(["Cy"]), couple }, cards: Flat(backup_record) }

      // Another tab saved it, and this one hasn't heard.
      save_text(tab, json.encode(open), is_heard: false)
      open_backup(tab, json.encode(backup))
      kept = if couple != "Nora & Theo" and open_rank >= backup_rank { open } else { backup }
      saved = saved_in(tab)
      expect saved == Saved { ..backup, cards: kept.cards, departures: saved.departures }
    }
  }
}

// Every kind of record of what the caterer has, each with its rank by age.
fn handovers() -> List<(Int, Handover)> {
  (first, second) = (catering.order(sketch(["Ada"]).plan), catering.order(sketch(["Bo"]).plan))
  var once = Handover { sent: first }
  once.confirm(Moment.from_seconds(60))

  // This one's clock is behind.
  var twice = Handover { ..once, sent: second }
  twice.confirm(Moment.from_seconds(0))
  [
    (0, Handover {}),
    (0, Handover { sent: first }),
    (1, once),
    (1, Handover { ..once, sent: second }),
    (2, twice),
  ]
}

test "the caterer's record is kept by the same rule, whichever record of cards is newer" {
  couple = each("Sam & Alex", "SAM & ALEX", "Nora & Theo")
  marked = Flat(CardRecord { printed: Printed { changed_at: Moment.from_seconds(30) } })
  blank = Flat(CardRecord {})
  (open_cards, backup_cards) = each((marked, blank), (blank, marked))
  for (open_rank, open) in handovers() {
    for (backup_rank, caterer) in handovers() {
      var saved = Saved {
        wedding: Wedding { couple: "Sam & Alex" },
        cards: open_cards,
        caterer: open,
      }

      backup = Saved { wedding: Wedding { couple }, cards: backup_cards, caterer }
      saved.replace_with(read_backup(json.encode(backup)) else panic("it can't be read"))
      is_same = couple != "Nora & Theo"
      expect saved.caterer == if is_same and open_rank >= backup_rank { open } else { caterer }
      expect saved.cards == if is_same { marked } else { backup_cards }
    }
  }
}
