// What goes on paper. It's drawn from a Printout alone, since package.stet lets it read no more.
import ../rules/place_cards { Card }
import ../rules/printout { Printout }
import ../rules/seating_list { Entry }
import ./caterer { CaterersChanges, CaterersSheet }
import ./checklist { ChecklistSheet }

// This is all that the print styles leave showing, whichever screen is open.
pub view OnPaper(printout: Printout) {
  <div class="on-paper"><Sheet printout={printout}/></div>
}

pub view Sheet(printout: Printout) {
  <div class="sheet">
    match printout.content {
      :list(couple, entries) => <SeatingList couple={couple} entries={entries}/>
      :cards(cards) => <div class="cards">
        for card in cards { <PlaceCard card={card}/> }
      </div>
      :overview(couple, overview) => {
        <Header couple={couple} greeting="Caterer's sheet"/>
        <CaterersSheet overview={overview}/>
      }
      :changes(couple, changes, _) => {
        <Header couple={couple} greeting="Changes for the caterer"/>
        <CaterersChanges changes={changes}/>
      }
      :checklist(couple, listed, plan) => {
        <Header couple={couple} greeting="Checklist"/>
        <ChecklistSheet listed={listed} plan={plan}/>
      }
      :no_changes | :no_flags => {}
    }
  </div>
}

view Header(couple: Text, greeting: Str) {
  <header>
    if couple != "" { <p class="couple">{couple}</p> }
    <p class="greeting">{greeting}</p>
  </header>
}

view SeatingList(couple: Text, entries: List<Entry>) {
  <Header couple={couple} greeting="Please find your table"/>
  <div class="letters">
    for at, group in entries.chunks_by(entry => entry.initial()).map(it => it.list()) key at {
      <div class="letter">
        <p class="initial">{group[0].initial()}</p>
        for entry in group {
          <p class="entry">
            <span>
              {entry.name}
              if entry.is_on_lap { <small>" (on a lap)"</small> }
            </span>
            <span class="leader"></span>
            <i>{entry.table else "unseated"}</i>
          </p>
        }
      </div>
    }
  </div>
}

// It's folded along the middle, so the name on the back is printed upside down.
view PlaceCard(card: Card) {
  <div class="place-card" class.long={card.name.char_count() > 22}>
    <div class="back" aria-hidden="true"><p class="guest">{card.name}</p></div>
    <div class="front">
      <p class="guest">{card.name}</p>
      <p class="at">{card.table}</p>
      if card.dish is some(dish) { <p class="dish">{dish}</p> }
    </div>
  </div>
}
