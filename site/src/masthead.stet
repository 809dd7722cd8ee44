// The bar along the top of the page.
import icons { Icon }
import widgets/tabs
import ./navigation { Screen }
import ./store
import ./wedding_menu { SampleNotice, WeddingMenu }

pub view Masthead() {
  <header class="masthead">
    <h1>
      <Icon name={icons.heart}/>
      <span>
        if store.wedding.couple == "" { "Our wedding" } else { {store.wedding.couple} }
      </span>
    </h1>
    <tabs.Tabs
      id="screens"
      class="screens"
      aria-label="Screens"
      items={Screen.all}
      selected={navigation.screen}
      on.select={navigation.go_to(value)}
    >
      view label(screen) { {screen.label} }
    </tabs.Tabs>
    <div class="tools">
      <button
        class="ghost icon"
        aria-label="Undo"
        data-tip="Undo"
        disabled={not store.can_undo}
        on.click={store.step(:back)}
      >
        <Icon name={icons.undo_2}/>
      </button>
      <button
        class="ghost icon"
        aria-label="Redo"
        data-tip="Redo"
        disabled={not store.can_redo}
        on.click={store.step(:forward)}
      >
        <Icon name={icons.redo_2}/>
      </button>
      <WeddingMenu/>
    </div>
  </header>
  <SampleNotice/>
}
