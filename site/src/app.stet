// A seating planner for a wedding. The rules are in rules/, and what's saved is in store.stet.
import ./seating/floor { Floor }
import ./store

view Page() {
  <div class="app">
    <header class="masthead"><h1>{store.wedding.couple}</h1></header>
    <main><Floor/></main>
  </div>
}
