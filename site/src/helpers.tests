// What the page tests have in common.
import json
import test_tabs { BrowserTab, css, open_tab, role }
import ./rules/plan { Plan }
import ./rules/room
import ./rules/tables { Table }
import ./rules/typed_list
import ./rules/wedding { Wedding }

pub fn saved_text(tab: BrowserTab) -> Text {
  tab.stored(:unsent, "wedding") else panic("nothing is saved")
}

// Saves as another tab would. A tab that's frozen in the background doesn't hear of it.
pub fn save_text(tab: BrowserTab, text: Str, is_heard: Bool = true) {
  tab.store(:unsent, "wedding", text, is_heard: is_heard)
}

// A save, or a backup, with nothing in it but this wedding.
pub fn as_save(wedding: Wedding) -> Text { "\{\"wedding\": {json.encode(wedding)}}" }

// Opens the page with this wedding already saved.
pub fn open_with(wedding: Wedding) -> BrowserTab {
  tab = open_tab("/")
  save_text(tab, as_save(wedding))
  tab.reload()
  tab
}

pub fn save_unheard(tab: BrowserTab, wedding: Wedding) {
  save_text(tab, as_save(wedding), is_heard: false)
}

pub fn from_wedding_menu(tab: BrowserTab, item: Str) {
  tab.click("More")
  tab.click(item)
}

pub fn start_wedding(tab: BrowserTab, tables: Int = 6) {
  from_wedding_menu(tab, "Start a new wedding")
  tab.type("Round tables", "{tables}")
  tab.click("Start")
}

pub fn paste(tab: BrowserTab, lines: Str) {
  tab.click("Guests")
  tab.click("Paste a list")
  tab.type(css("textarea"), lines)
  tab.click(css("dialog .primary"))
}

pub fn guests_shown(tab: BrowserTab) -> List<Text> {
  tab.click("Guests")
  tab.texts(css("tbody .link"))
}

pub fn add_dish(tab: BrowserTab, name: Str) {
  tab.click("Guests")
  tab.click("Add a dish")
  tab.type("Name of the dish", name)
  tab.click("Save")
}

pub fn rename_dish(tab: BrowserTab, name: Str, to: Str) {
  tab.click("Guests")
  tab.click("Change {name}")
  tab.type("Name of the dish", to)
  tab.click("Save")
}

// Sets one field of a guest's form, and saves it.
pub fn change_detail(tab: BrowserTab, guest: Str, field: Str, to: Str) {
  tab.click("Guests")
  tab.click(guest)
  tab.type(role(:field, field), to)
  tab.click("Save")
}

// Takes the first guest or circle that a picker offers for this name. `field` is the picker's id.
pub fn pick(tab: BrowserTab, field: Str, name: Str) {
  tab.type(css("#{field}"), name)
  tab.press("enter")
}

pub fn from_guest_menu(tab: BrowserTab, name: Str, item: Str) {
  tab.click(chair_of(name))
  tab.click(item)
}

// Moves a seated guest who has no housemate, by clicks.
pub fn move(tab: BrowserTab, name: Str, to: Str) {
  tab.click("Seating")
  from_guest_menu(tab, name, "Move {name}")
  tab.click(to)
}

// Shows one of the printouts on the Print screen.
pub fn preview(tab: BrowserTab, choice: Str) {
  tab.click("Print")
  tab.click(choice)
}

// This leaves the question that follows unanswered.
pub fn print_out(tab: BrowserTab, choice: Str) {
  preview(tab, choice)
  tab.click("Print this")
}

pub fn hand_over(tab: BrowserTab, choice: Str) {
  print_out(tab, choice)
  tab.click("Yes, handed over")
}

pub fn names_on_cards(tab: BrowserTab) -> List<Text> { tab.texts(css(".front .guest")) }

pub fn wave_away(tab: BrowserTab, headline: Str) {
  tab.click(css(".headline", showing: headline))
  tab.click("It's fine as it is")
}

// All the text that the browser would put on paper.
pub fn on_paper(tab: BrowserTab) -> List<Text> {
  tab.set_printing(true)
  text = tab.texts(css("body"))
  tab.set_printing(false)
  text
}

// Downloads a backup, and returns what's in the file.
pub fn back_up(tab: BrowserTab) -> Text {
  from_wedding_menu(tab, "Download a backup")
  tab.downloads().last()?.text() else panic("nothing was downloaded")
}

pub fn open_backup(tab: BrowserTab, backup: Str) {
  tab.add_file("backup.json", "application/json", backup.bytes)
  from_wedding_menu(tab, "Open a backup")
  tab.type(css("input[type=file]"), "backup.json")
}

// The chair that a guest is on.
pub fn chair_of(name: Str) -> Text { css(".chair[aria-label^='{name}']") }

// What the floor plan shows at each table, written as `sketch` takes it.
pub fn rows_shown(tab: BrowserTab) -> List<Text> {
  tab.texts(css(".table .name")).map(table => {
    chairs = tab.count(css(".chair[aria-label*=', {table} chair']"))
    List
      .filled_by(chairs, chair => {
        names = tab.texts(css(".chair[aria-label$=', {table} chair {chair + 1}'] .sitter > text"))
        Text(names.first() else "_")
      })
      .join(" ")
  })
}

pub fn unseated_shown(tab: BrowserTab) -> List<Text> { tab.texts(css(".party .name")) }

pub fn toasts_shown(tab: BrowserTab) -> Text { tab.texts(css(".toast")).join(" ") }

// A pasted name can't hold a digit, so 0 is "A", 1 is "B" and 12 is "BC".
pub fn in_letters(number: Int) -> Text {
  "{number}".bytes.map(digit => "{Char(digit - '0' + 'A')}").join("")
}

// A wedding of couples, singles and families in twelve circles, with ten chairs at each table.
// Every seven households make fourteen guests.
pub fn large_wedding(households: Int) -> Wedding {
  lines = List.filled_by(households, n => {
    members = [
      "Ann & Bo",
      "Cy",
      "Di & Ed",
      "Flo",
      "Gus & Hal",
      "Ida & Jo",
      "Kit & Lu, Mo (child), Ned (child)",
    ]
    family = " Smith{in_letters(n)}"
    "{members[n % 7].replace(" & ", "{family} & ")}{if n % 7 is 1 | 3 { family } else { "" }} #Circle {n % 12}"
  })

  var plan = Plan()
  typed_list.add_households(edit plan, typed_list.read_lines(lines.join("\n"), :attending))
  for number, (x, y) in room.rows_of_tables(households / 5 + 1, 10) {
    _ = plan.add_table(Table { name: "Table {number + 1}", shape: :round, chairs: 10, x, y })
  }

  Wedding { couple: "Sam & Alex", plan }
}

// What the page saved before it had meals, once Ada's and Bo's cards had been printed.
pub const save_before_meals = `{"wedding":{"couple":"","plan":{"guests":[[2,{"first_name":"Ada","last_name":"","household":65,"age":"adult","reply":"attending","circles":[]}],[3,{"first_name":"Bo","last_name":"","household":66,"age":"adult","reply":"attending","circles":[]}]],"tables":[[1,{"name":"Oak","shape":"round","chairs":2,"x":0,"y":0}]],"seats":[[2,{"table":1,"chair":0}],[3,{"table":1,"chair":1}]],"pinned":[],"next_id":4},"feuds":[],"vacancies":[],"dismissed":[],"agreed":[]},"printed":{"latest":[{"guest":2,"name":"Ada","table":"Oak"},{"guest":3,"name":"Bo","table":"Oak"}],"replaced":[],"changed_at":"2027-01-01T09:00:00Z"},"sent":[],"is_sample":false}`

// A backup with something in every record: Bo has moved to Elm since the cards and the caterer's
// sheet were recorded, his flag is waved away, and both questions are waiting with their warnings.
// The page wrote it while it kept the cards' question, and what's waved away, in two fields each.
pub const save_with_open_questions = `{"wedding":{"couple":"Sam & Alex","plan":{"guests":[[3,{"first_name":"Ann","last_name":"Lee","household":1,"age":"adult","reply":"attending","circles":[],"dietary_note":""}],[4,{"first_name":"Bo","last_name":"Ray","household":2,"age":"adult","reply":"attending","circles":[],"dietary_note":""}],[5,{"first_name":"Tom","last_name":"Hill","household":3,"age":"adult","reply":"attending","circles":[],"dietary_note":""}]],"tables":[[1,{"name":"Oak","shape":"round","chairs":4,"x":0,"y":0}],[2,{"name":"Elm","shape":"round","chairs":2,"x":260,"y":0}]],"seats":[[3,{"table":1,"chair":0}],[4,{"table":2,"chair":0}],[5,{"table":1,"chair":2}]],"pinned":[],"menu":[],"next_id":6,"next_household":1},"feuds":[],"vacancies":[],"dismissed":[{"lonely":[4,2]}],"agreed":[[{"lonely":[4,2]},[]]]},"printed":{"latest":[{"guest":3,"name":"Ann Lee","table":"Oak"},{"guest":4,"name":"Bo Ray","table":"Oak"},{"guest":5,"name":"Tom Hill","table":"Oak"}],"replaced":[],"changed_at":"2027-03-01T09:00:00.000252Z"},"sent":[{"guest":4,"name":"Bo Ray","table":"Elm"}],"cards_differ":true,"caterer":{"handed":{"lines":[[5,{"name":"Tom Hill","age":"adult","place":{"table":"Oak","chair":3},"note":"","sort_key":"hill!,!,tom!,"}],[3,{"name":"Ann Lee","age":"adult","place":{"table":"Oak","chair":1},"note":"","sort_key":"lee!,!,ann!,"}],[4,{"name":"Bo Ray","age":"adult","place":{"table":"Oak","chair":2},"note":"","sort_key":"ray!,!,bo!,"}]],"totals":[["not_chosen",3],[{"age":"adult"},3],[{"age":"child"},0],[{"age":"baby"},0]]},"changed_at":"2027-03-01T09:00:00.000252Z","sent":{"lines":[[5,{"name":"Tom Hill","age":"adult","place":{"table":"Oak","chair":3},"note":"","sort_key":"hill!,!,tom!,"}],[3,{"name":"Ann Lee","age":"adult","place":{"table":"Oak","chair":1},"note":"","sort_key":"lee!,!,ann!,"}],[4,{"name":"Bo Ray","age":"adult","place":{"table":"Elm","chair":1},"note":"","sort_key":"ray!,!,bo!,"}]],"totals":[["not_chosen",3],[{"age":"adult"},3],[{"age":"child"},0],[{"age":"baby"},0]]},"printouts_differ":true},"is_sample":false,"departures":{"changes":0,"last_gone_in":[]}}`
