// A field for choosing some guests by typing their names.
import text_search
import widgets/combobox { MultiSelect, Option }
import ../rules/guests { GuestId }
import ../store
import ../wording

pub view GuestPicker(id: HtmlName, label: Str, edit chosen: List<GuestId>) {
  var query = ""
  live matches = store.plan.guests.keys()
    .filter(guest => text_search.contains(wording.full_name(store.plan, guest), @query))

  <div class="field">
    <label for={id}>{label}</label>
    <MultiSelect
      id={id}
      placeholder="Type a name"
      chosen={@chosen.map(as_option)}
      options={@matches.map(as_option)}
      on.search={@query = value}
      on.change={
        @chosen = value.filter_map(option => option.value.to_int()).map(number => GuestId(number))
      }
    />
  </div>
}

fn as_option(id: GuestId) -> Option {
  Option { value: "{Int(id)}", label: wording.full_name(store.plan, id) }
}
