// What the page tests have in common.
import json
import test_tabs { BrowserTab, css, open_tab }
import ./rules/wedding { Wedding }

// Opens the page with this wedding already saved.
pub fn open_with(wedding: Wedding) -> BrowserTab {
  tab = open_tab("/")
  tab.store(:unsent, "wedding", "\{\"wedding\": {json.encode(wedding)}}")
  tab.reload()
  tab
}

// The chair that a guest is on.
pub fn chair_of(name: Str) -> Text { css(".chair[aria-label^='{name}']") }

// What the floor plan shows at each table, written as `sketch` takes it.
pub fn rows_shown(tab: BrowserTab) -> List<Text> {
  tab.texts(css(".table .name")).map(table => {
    chairs = tab.count(css(".chair[aria-label*=', {table} chair']"))
    List
      .filled_by(chairs, chair => {
        names = tab.texts(css(".chair[aria-label$=', {table} chair {chair + 1}'] .sitter > text"))
        Text(names.first() else "_")
      })
      .join(" ")
  })
}

pub fn unseated_shown(tab: BrowserTab) -> List<Text> { tab.texts(css(".party .name")) }

pub fn toasts_shown(tab: BrowserTab) -> Text { tab.texts(css(".toast")).join(" ") }
