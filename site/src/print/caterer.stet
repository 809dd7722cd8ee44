// The caterer's printouts. Like the rest of the sheet, they can read only what they're handed.
import ../rules/catering { Heading, Line, Order, Overview, Section }
import ../rules/dishes { not_chosen }
import ../rules/handover { Changes }
import ../rules/tables { Table, chair_radius }
import ../table_top { TableTop }

// A drawing's millimeters for each of the room's units, unless it has to shrink to fit.
const drawing_scale = 0.15
const drawing_margin = 5

pub view CaterersSheet(overview: Overview) {
  totals = overview.order.totals

  <div class="caterer">
    <Totals totals={totals.filter((heading, _) => heading is not :age(_))}/>
    <Totals totals={totals.filter((heading, _) => heading is :age(_))}/>
    <p class="awaited">"{overview.awaited.with_noun("guest hasn't", "guests haven't")} replied."</p>
    for section in overview.sections { <TablePart section={section} order={overview.order}/> }
    if not overview.unseated.is_empty() {
      <div class="part unseated">
        <p class="title">"Not yet seated"</p>
        for id in overview.unseated { <GuestLine line={overview.order.lines[id]}/> }
      </div>
    }
  </div>
}

view Totals(totals: Map<Heading, Int>) {
  <div class="totals">
    for heading, total in totals key heading {
      <p class="total">{heading.label()} " " <b>"{total}"</b></p>
    }
  </div>
}

view TablePart(section: Section, order: Order) {
  <div class="part">
    <p class="title">{section.table.name}</p>
    <p class="counts">
      {section.counts.map((heading, count) => "{heading.label()} {count}").join(" · ")}
      if section.guests.is_empty() { "Nobody is seated here." }
    </p>
    <div class="seating" class.lengthwise={section.table.shape is :across | :top}>
      <Drawing table={section.table}/>
      <div class="lines">
        for id in section.guests {
          line = order.lines[id]
          <GuestLine line={line}>
            if line.place is some(place) { <b class="number">"{place.chair}"</b> }
          </GuestLine>
        }
      </div>
    </div>
  </div>
}

view Drawing(table: Table) {
  area = table.footprint()
  reach = area.rounding + drawing_margin
  (across, down) = (area.half_width + reach, area.half_depth + reach)

  <svg
    viewBox="{-across} {-down} {2 * across} {2 * down}"
    style.width="{F64(2 * across) * drawing_scale}mm"
    role="img"
    aria-label="The chairs at {table.name}"
  >
    <TableTop class="outline" table={table}/>
    for chair in 0..table.chairs {
      at = table.chair_offset(chair)
      <g class="seat" transform="translate({at.x} {at.y})">
        <circle class="outline" r={chair_radius - 2}/>
        <text y="10">"{chair + 1}"</text>
      </g>
    }
  </svg>
}

pub view CaterersChanges(changes: Changes) {
  <div class="caterer">
    if not changes.lines.is_empty() { <p class="title">"Guests"</p> }
    for change in changes.lines {
      <div class="change">
        if change.was is some(line) {
          <ChangedLine line={line} state={if change.now is none { "Gone" } else { "Was" }}/>
        }
        if change.now is some(line) {
          <ChangedLine line={line} state={if change.was is none { "New" } else { "Now" }}/>
        }
      </div>
    }
    <div class="part">
      <p class="title">"Totals"</p>
      if changes.totals.is_empty() { <p class="line">"No total has changed."</p> }
      for change in changes.totals {
        <p class="line">
          <span>
            "{change.heading.label()}: was {figure(change.was)}, now " <b>{figure(change.now)}</b>
          </span>
        </p>
      }
    </div>
  </div>
}

fn figure(total: Int?) -> Text { total.map(it => "{it}") else "not on the menu" }

view ChangedLine(line: Line, state: Str) {
  <GuestLine line={line}>
    <b class="state">{state}</b>
    <span class="place">
      {line.place.map(it => "{it.table}, chair {it.chair}") else "Not yet seated"}
    </span>
  </GuestLine>
}

// `children` go before the name, to say where the guest is.
view GuestLine(line: Line, children: view() = view() {}) {
  <div class="line">
    children()
    <p class="details">
      <span class="who">
        {line.name}
        if line.age != :adult { <i>" ({line.age.name})"</i> }
      </span>
      <span class="meal">
        if line.dish is some(dish) { {dish} } else if line.age != :baby { <i>{not_chosen}</i> }
      </span>
      if line.note != "" { <b class="diet">{line.note}</b> }
    </p>
  </div>
}
