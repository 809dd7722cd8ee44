// A seating planner for a wedding. The rules are in rules/, and what's saved is in store.stet.
import widgets/toasts
import ./seating/hand
import ./seating/screen { Seating }
import ./store

view Page() {
  <div class="app" on.keydown.escape={hand.let_go()}>
    <header class="masthead"><h1>{store.wedding.couple}</h1></header>
    <main><Seating/></main>
    <toasts.ToastList/>
  </div>
}
