// A search box that picks guests out on the floor plan and in the Unseated list.
import text_search
import ../rules/guests { Guest }

var query = ""

pub fn is_passed_over(guest: Guest) -> Bool {
  sought = @query.trim()
  sought != ""
    and not (guest.circles + [guest.full_name()]).any(it => text_search.contains(it, sought))
}

pub view Finder(...input) {
  <input
    type="search"
    aria-label="Find a guest or a circle"
    placeholder="Find a guest"
    value={edit @query}
    ...
  />
}
