// Starting a wedding, naming it, and keeping a backup of it.
import browser
import icons { Icon }
import unicode
import uploads
import widgets/dialog
import widgets/menus { MenuItem }
import ./navigation
import ./rules/edits
import ./rules/plan { Plan }
import ./rules/room
import ./rules/tables { ChairCount, Table }
import ./rules/wedding { Wedding }
import ./store

type Task = naming | starting | restoring
type TableCount = Int where 0 <= it <= 100, "Choose from 0 to 100 tables."

var under_way: Task? = none

fn close() { @under_way = none }

pub view WeddingMenu() {
  <menus.Menu class="ghost icon" aria-label="More">
    view label() { <Icon name={icons.ellipsis_vertical}/> }
    <MenuItem on.click={@under_way = :naming}>
      <Icon name={icons.pencil}/>"Change your names"
    </MenuItem>
    <MenuItem on.click={download()}><Icon name={icons.download}/>"Download a backup"</MenuItem>
    <MenuItem on.click={@under_way = :restoring}>
      <Icon name={icons.upload}/>"Open a backup"
    </MenuItem>
    <MenuItem on.click={@under_way = :starting}>
      <Icon name={icons.file_plus}/>"Start a new wedding"
    </MenuItem>
  </menus.Menu>
  match @under_way {
    some(:naming) => <NamesForm/>
    some(:starting) => <StartForm/>
    some(:restoring) => <RestoreForm/>
    none => {}
  }
}

pub view SampleNotice() {
  if not store.is_sample { return }

  <aside class="sample">
    if store.is_unreadable {
      <span role="alert">
        "Your saved wedding couldn't be read, so this is the sample. If you have a backup, open it from the menu."
      </span>
    } else {
      <span>
        "This is a sample wedding. "
        <span class="wide-only">"Drag people about, or click a guest and have them cancel."</span>
      </span>
    }
    <button class="small primary" on.click={@under_way = :starting}>"Start your own"</button>
  </aside>
}

fn download() {
  Files.download(File([store.backup()], "wedding-seating.json"))
}

view NamesForm() {
  var errand = store.begin()
  var as_opened = store.wedding.couple
  var couple = store.wedding.couple

  fn save() {
    (opened, entered) = (copy @as_opened, unicode.trim(@couple))
    store.finish(@errand, it => it.couple = edits.field(opened, Text(entered), it.couple))
    close()
  }

  <dialog.Dialog aria-label="Change your names" on.close={close()}>
    <form on.submit={save()}>
      <NamesField couple={edit @couple}/>
      <footer>
        <button type="button" on.click={close()}>"Cancel"</button>
        <button class="primary">"Save"</button>
      </footer>
    </form>
  </dialog.Dialog>
}

view NamesField(edit couple: Text) {
  <label>
    "Your names" <input autofocus maxlength="80" placeholder="Sam & Alex" value={edit @couple}/>
  </label>
}

view StartForm() {
  var couple = ""
  var count: TableCount? = 6
  var chairs: ChairCount? = 8

  fn start() {
    plan = room_of(@count else return, @chairs else return)
    store.start(Wedding { couple: unicode.trim(@couple), plan })
    navigation.go_to(:guests)
    close()
  }

  <dialog.Dialog aria-label="Start a new wedding" on.close={close()}>
    <form on.submit={start()}>
      <h2>"Start a new wedding"</h2>
      <NamesField couple={edit @couple}/>
      <div class="pair">
        <label>"Round tables" <input type="number" required min="0" value={edit @count}/></label>
        <label>"Chairs at each" <input type="number" required min="1" value={edit @chairs}/></label>
      </div>
      <p class="note">
        "You can rename, reshape and move the tables later. It's all kept in this browser, and nothing is sent anywhere."
      </p>
      <ReplacementWarning/>
      <footer>
        <button type="button" on.click={close()}>"Cancel"</button>
        <button class="primary">"Start"</button>
      </footer>
    </form>
  </dialog.Dialog>
}

fn room_of(count: TableCount, chairs: ChairCount) -> Plan {
  var plan = Plan()
  for number, (x, y) in room.rows_of_tables(count, chairs) {
    _ = plan.add_table(Table { name: "Table {number + 1}", shape: :round, chairs, x, y })
  }

  plan
}

view ReplacementWarning() {
  if store.is_untouched { return }

  <div class="alert warning">
    <span>
      "This replaces the wedding that's here now, and can't be undone. "
      <button type="button" class="link" on.click={download()}>"Download a backup first"</button>
    </span>
  </div>
}

view RestoreForm() {
  var has_failed = false

  action restore(file: File) {
    skip if running

    @has_failed = not store.restore((await Files.read_text(file)) else "")
    if @has_failed { return }

    // This lets go of any guests who were chosen, since their ids now mean other people.
    navigation.go_to(:seating)
    close()
  }

  <dialog.Dialog aria-label="Open a backup" on.close={close()}>
    <div class="stack">
      <h2>"Open a backup"</h2>
      <p class="note">
        "A backup has everything, including your notes on who is kept apart, so share one only with each other."
      </p>
      <ReplacementWarning/>
      if @has_failed {
        <p class="alert danger" role="alert">
          "That file isn't a backup from this page. Nothing has changed."
        </p>
      }
      <uploads.DropZone class="empty" on.files={for file in value { restore(file) }}>
        <uploads.FileButton
          accept=".json"
          multiple={false}
          on.files={for file in value { restore(file) }}
        >
          "Choose a file"
        </uploads.FileButton>
        "or drop it here"
      </uploads.DropZone>
      <button on.click={close()}>"Cancel"</button>
    </div>
  </dialog.Dialog>
}
