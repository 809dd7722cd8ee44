// What's begun in one tab, and finished after another tab has changed the wedding.
import json
import test_tabs { BrowserTab, css, open_tab, role }
import ./helpers {
  add_dish, as_save, back_up, chair_of, from_wedding_menu, guests_shown, open_backup, open_with,
  paste, pick, save_text, saved_text, start_wedding, toasts_shown,
}
import ./rules/circles { Circle }
import ./rules/guests { Guest }
import ./rules/sketch { id_of, sketch, table_named }
import ./rules/tables { Table }
import ./rules/wedding { Wedding }

with test_tabs

const refusal = "The plan has changed, so that can't be done any more."

fn new_wedding(guests: Str) -> BrowserTab {
  tab = open_tab("/")
  start_wedding(tab)
  paste(tab, guests)
  tab
}

fn begin_note(tab: BrowserTab, guest: Str) {
  tab.click("Guests")
  tab.click(guest)
  tab.type(css("textarea"), "Nut allergy")
}

test "a note for a guest whom Undo took away isn't given to the next one" {
  set_time_limit(120s)
  (first, second) = (new_wedding("Cy Fox"), open_tab("/"))
  begin_note(second, "Cy Fox")
  first.click("Undo")
  paste(first, "Ann Lee")
  second.click("Save")
  expect guests_shown(first) == ["Ann Lee"] and not first.has_text(css("tbody"), "Nut allergy")
  expect toasts_shown(second).starts_with(refusal)
}

test "Remove in the form of a dish that Undo took away leaves the next one" {
  set_time_limit(120s)
  (first, second) = (new_wedding("Cy Fox"), open_tab("/"))
  add_dish(first, "Beef")
  second.click("Guests")
  second.click("Change Beef")
  first.click("Undo")
  add_dish(first, "Fish")
  second.click("Remove")
  expect first.texts(css(".menu .dish")) == ["Fish"]
  expect toasts_shown(second).starts_with(refusal) and not toasts_shown(second).contains("lost")
}

test "what was begun in one wedding leaves another's backup as it was" {
  set_time_limit(120s)
  first = new_wedding("Ann Lee\nBo Ray")
  backup = back_up(first)
  start_wedding(first)
  paste(first, "Cy Fox\nDi Orr")
  second = open_tab("/")
  (begun, button) =
    each(("guest", "Save"), ("guest", "Remove"), ("feud", "Keep them apart"), ("table", "Save"))
  if begun == "guest" {
    begin_note(second, "Cy Fox")
  } else if begun == "feud" {
    second.click("Friends & feuds")
    pick(second, "ones", "Cy")
    pick(second, "others", "Di")
  } else {
    second.press_in("Table Table 1", "enter")
    second.type("Name", "Oak")
  }

  open_backup(first, backup)
  second.click(button)
  expect back_up(first) == backup
}

test "a partner for a guest who was removed doesn't join the next household" {
  set_time_limit(120s)
  (first, second) = (new_wedding("Cy Fox"), open_tab("/"))
  for target in ["Seat all", chair_of("Cy"), "Add a partner"] { second.click(target) }
  second.type("First name", "Pat")
  first.click("Cy Fox")
  first.click("Remove")
  paste(first, "Di Orr")
  second.click("Save")
  expect guests_shown(first) == ["Di Orr"] and toasts_shown(second).contains(refusal)
}

const steps_to_add = 7

// Adds one of everything that a form can be begun for.
fn add_one_of_each(tab: BrowserTab) {
  for label in ["Seating", "Add a table"] { tab.click(label) }
  tab.type("Name", "Ash")
  tab.click("Save")
  add_dish(tab, "Beef")
  tab.click("Add a guest")
  tab.type("First name", "Al")
  tab.type(role(:field, "Household"), "Ada & Ari")
  tab.click("Save")
  paste(tab, "Cy Fox")
  paste(tab, "Di Orr")
  for label in ["Seating", "Seat Cy Fox", "Table Oak", "Friends & feuds", "Add a circle"] {
    tab.click(label)
  }

  tab.type("Name", "Choir")
  pick(tab, "members", "Ada")
  tab.click("Save")
}

fn remove_one_of_each(tab: BrowserTab) {
  for label in ["Change Choir", "Remove", "Guests"] { tab.click(label) }
  for label in ["Di Orr", "Cy Fox", "Al", "Change Beef"] {
    tab.click(role(:button, label))
    tab.click("Remove")
  }

  tab.click("Seating")
  tab.press_in("Table Ash", "enter")
  tab.click("Remove")
}

// What the other tab does. Whatever takes the place of something has its name too.
type Upset = unrelated | undone | removed | undone_and_redone | backup | new_wedding

// Returns what's saved before it and after it.
fn Upset.carry_out(self) -> (Text, Text) {
  tab = open_with(sketch(["Ada _", "Bo1 _"], unseated: "Ari~"))
  add_one_of_each(tab)
  before = saved_text(tab)
  if self is :undone | :undone_and_redone {
    for _ in 0..steps_to_add { tab.click("Undo") }
  }

  match self {
    :unrelated => {
      paste(tab, "Eve #Band")
      tab.click("Undo")
    }
    :undone => add_one_of_each(tab)
    :removed => {
      remove_one_of_each(tab)
      add_one_of_each(tab)
    }
    :undone_and_redone => for _ in 0..steps_to_add { tab.click("Redo") }
    :backup => open_backup(tab, back_up(tab))
    :new_wedding => {
      start_wedding(tab, tables: 2)
      paste(tab, "Ed\nFlo\nGus #Choir")
      add_dish(tab, "Fish")
      paste(tab, "Hal\nIda\nJo")
    }
  }

  after = saved_text(tab)
  tab.close()
  (before, after)
}

table Unfinished | button: Str {
  guest          | "Save"
  guest_removal  | "Remove"
  partner        | "Save"
  housemate      | "Save, and add a housemate"
  household      | "Save"
  lap            | "Save"
  guests_circle  | "Save"
  dish           | "Save"
  dish_removal   | "Remove"
  table          | "Save"
  table_removal  | "Remove"
  circle         | "Save"
  circle_removal | "Remove"
  member         | "Save"
  feud           | "Keep them apart"
  move           | "Empty, Elm chair 2"
  guest_menu     | "Can't come"
}

fn Unfinished.begin(self, tab: BrowserTab) {
  path: List<Text> = match self {
    :guest | :guest_removal => [chair_of("Cy"), "Change details"]
    :partner => [chair_of("Cy"), "Add a partner"]
    :housemate => ["Guests", "Add a guest"]
    :household | :guests_circle => [chair_of("Bo"), "Change details"]
    :lap => ["Guests", role(:button, "Ari")]
    :dish | :dish_removal => ["Guests", "Change Beef"]
    :table | :table_removal => []
    :circle | :circle_removal => ["Friends & feuds", "Change Choir"]
    :member => ["Friends & feuds", "Change Circle 1"]
    :feud => ["Friends & feuds"]
    :move => [chair_of("Cy"), "Move Cy"]
    :guest_menu => [chair_of("Cy")]
  }

  for target in path { tab.click(target) }
  if self is :table | :table_removal { tab.press_in("Table Ash", "enter") }
  if self is :guest | :partner | :housemate { tab.type("First name", "Pat") }
  match self {
    :housemate | :household => tab.type(role(:field, "Household"), "Di Orr")
    :lap => tab.type("On whose lap", "Al")
    :guests_circle => pick(tab, "guest-circles", "Choir")
    :dish => tab.type("Name of the dish", "BEEF")
    :table => tab.type("Chairs", "5")
    :circle => tab.type("Name", "Band")
    :member => pick(tab, "members", "Cy")
    :feud => for (field, name) in [("ones", "Cy"), ("others", "Bo")] { pick(tab, field, name) }
    else => {}
  }
}

fn Unfinished.is_showing(self, tab: BrowserTab) -> Bool {
  match self {
    :feud => tab.has_text(css("form"), "Cy Fox") or tab.has_text(css("form"), "Someone")
    :move => tab.is_visible(css(".prompt"))
    else => tab.is_visible(@button)
  }
}

test "whatever was begun changes nothing once its subject has gone, and otherwise is saved" {
  set_time_limit(180s)
  (upset, is_heard) = (each(Upset.all), each(true, false))
  (before, after) = upset.carry_out()
  tab = open_tab("/")
  for unfinished in Unfinished.all {
    save_text(tab, before)
    tab.reload()
    unfinished.begin(tab)
    expect (unfinished, unfinished.is_showing(tab)) == (unfinished, true)
    save_text(tab, after, is_heard: is_heard)
    is_showing = unfinished.is_showing(tab)
    if is_showing or (unfinished == :feud) { tab.click(unfinished.button) }
    expect (unfinished, saved_text(tab) != after) == (unfinished, upset == :unrelated)
    expect (unfinished, toasts_shown(tab).contains(refusal))
      == (unfinished, is_showing and upset != :unrelated)
  }
}

test "a click in a frozen tab doesn't act on whatever has taken its subject's place" {
  set_time_limit(180s)
  (before, after) = each(Upset.undone, :removed, :backup, :new_wedding).carry_out()
  tab = open_tab("/")
  for (screen, target, choice) in [
    ("Guests", "Reply from Cy Fox", "Can't come"),
    ("Guests", "Dish for Bo", "Beef"),
    ("Seating", "Table Ash", "left"),
  ] {
    save_text(tab, before)
    tab.reload()
    tab.click(screen)
    save_text(tab, after, is_heard: false)
    if screen == "Guests" { tab.type(target, choice) } else { tab.press_in(target, choice) }
    expect saved_text(tab) == after and toasts_shown(tab).starts_with(refusal)

    // The tab has now caught up, so it isn't refused for ever.
    paste(tab, "Zed")
    expect guests_shown(tab).has("Zed")
  }
}

test "a dish that's chosen in a form is cleared, if another has taken its place" {
  set_time_limit(120s)
  (before, after) = Upset.undone.carry_out()
  tab = open_tab("/")
  save_text(tab, before)
  for target in [chair_of("Bo"), "Change details"] { tab.click(target) }
  tab.type(role(:field, "Dish"), "Beef")
  save_text(tab, after, is_heard: each(true, false))
  tab.click("Save")
  expect toasts_shown(tab).contains("Bo's dish was cleared, since it's no longer on the menu.")
  tab.click("Guests")
  expect tab.count(css("option:checked", text: "Beef")) == 0
}

test "a table that's being dragged moves none in a backup that's opened meanwhile" {
  set_time_limit(120s)
  (tab, other) = (open_with(sketch(["_", "_", "_"])), open_tab("/"))
  backup = back_up(other)
  tab.point_at(css(".plan"), 0.0, 0.0)
  tab.pointer_down()
  tab.point_at(css(".plan"), 520.0, 250.0)
  expect tab.texts(css(".adjoining .name")) == ["Ash"]
  open_backup(other, backup)
  tab.pointer_up()
  expect back_up(other) == backup
}

test "a form for something new is refused in another wedding, and a pasted list is kept" {
  set_time_limit(120s)
  (tab, other) = (new_wedding("Cy Fox"), open_tab("/"))
  (path, field) = each(
    ("Add a guest", "First name"),
    ("Add a dish", "Name of the dish"),
    ("Seating/Add a table", "Name"),
    ("Paste a list", css("textarea")),
    ("More/Change your names", "Your names"),
  )

  for label in path.split('/') { tab.click(label) }
  tab.type(field, "Pat")
  start_wedding(other)
  saved = saved_text(other)
  tab.click(css("dialog .primary"))
  expect saved_text(other) == saved and toasts_shown(tab).contains(refusal)
  if path != "Paste a list" { return }
  for label in ["Cancel", "Paste a list", "Add 1 guest"] { tab.click(label) }
  expect guests_shown(other) == ["Pat"]
}

test "a circle's form doesn't act on one that has been given its name" {
  set_time_limit(120s)
  (tab, other) = (new_wedding("Ann #Choir\nBo #Work"), open_tab("/"))
  for it in [tab, other] { it.click("Friends & feuds") }
  tab.click("Change Choir")
  for (name, to) in [("Choir", "Band"), ("Work", "Choir")] {
    other.click("Change {name}")
    other.type("Name", to)
    other.click("Save")
  }

  tab.click("Remove")
  expect other.texts(css(".circle")) == ["Band 1 Ann", "Choir 1 Bo"]
}

test "a feud can name a guest who came back before it was begun, and one who was added after" {
  set_time_limit(120s)
  (tab, other) = (new_wedding("Cy Fox"), open_tab("/"))
  for label in ["Friends & feuds", "Undo", "Redo"] { tab.click(label) }
  pick(tab, "ones", "Cy")
  paste(other, "Ann Lee")
  other.click("Undo")
  paste(other, "Di Orr")
  pick(tab, "others", "Di")
  tab.click("Keep them apart")
  expect tab.texts(css(".feud > div")) == ["Cy Fox and Di Orr"]
}

// Changes something in every field that a form shows.
fn changed_elsewhere(take wedding: Wedding) -> Wedding {
  (ada, bo, cy) = (id_of(wedding, "Ada"), id_of(wedding, "Bo"), id_of(wedding, "Cy"))
  oak = table_named(wedding, "Oak")
  wedding.couple = "Sam & Alex"
  wedding.change_guest(ada, Guest {
    first_name: "Adah",
    last_name: "Ek",
    household: wedding.plan.guests[bo].household,
    age: :baby,
    reply: :awaited,
    circles: ["Choir"],
    lap: bo,
    dietary_note: "No egg",
  })

  circles.save(edit wedding.plan, Circle { name: "Circle 1", members: [cy] })
  wedding.plan.change_table(oak, Table { name: "Larch", shape: :top, chairs: 6, x: 10, y: 0 })
  _ = wedding.plan.add_guest(Guest {
    first_name: "Eve",
    household: wedding.plan.unused_household(),
  })

  wedding
}

type Form =
  | first_name
  | last_name
  | new_guest
  | table_name
  | chairs
  | circle_name
  | members
  | couple

fn Form.fill_in(self, tab: BrowserTab) {
  match self {
    :first_name | :last_name => {
      tab.click("Guests")
      tab.click(css("tbody .link", showing: "Ada"))
      tab.type(if self == :first_name { "First name" } else { "Last name" }, "Zed")
    }
    :new_guest => {
      tab.click("Guests")
      tab.click("Add a guest")
      tab.type("First name", "Zed")
    }
    :table_name | :chairs => {
      tab.press_in(css(".table"), "enter")
      if self == :chairs { tab.type("Chairs", "7") } else { tab.type("Name", "Elm") }
    }
    :circle_name | :members => {
      tab.click("Friends & feuds")
      tab.click("Change Circle 1")
      if self == :circle_name { return tab.type("Name", "Band") }
      pick(tab, "members", "Di")
    }
    :couple => { from_wedding_menu(tab, "Change your names") }
  }
}

fn saved_wedding(tab: BrowserTab) -> Wedding {
  json.parse(saved_text(tab)).at("wedding").decode<Wedding>()
}

test "a form saves the same whether another tab's change came before it or while it was open" {
  set_time_limit(120s)
  form = each(Form.all)
  before = sketch(["Ada1 Bo1 Cy Di"])
  after = changed_elsewhere(before)

  in_turn = open_with(after)
  form.fill_in(in_turn)
  in_turn.click("Save")
  expected = saved_wedding(in_turn)
  in_turn.close()

  for is_heard in [true, false] {
    tab = open_with(before)
    form.fill_in(tab)
    save_text(tab, as_save(after), is_heard: is_heard)
    tab.click("Save")
    expect saved_wedding(tab) == expected
    tab.close()
  }
}
