import test_tabs { BoundingBox, BrowserTab, css, open_tab, wait }
import ../helpers { chair_of }

with test_tabs

fn zoomed_in(width: Int, height: Int, times: Int) -> BrowserTab {
  tab = open_tab("/")
  tab.resize(width, height)
  for _ in 0..times { tab.click("Zoom in") }
  wait(1s)
  tab
}

fn is_within(inner: BoundingBox, outer: BoundingBox) -> Bool {
  outer.x <= inner.x
    and inner.x + inner.width <= outer.x + outer.width
    and outer.y <= inner.y
    and inner.y + inner.height <= outer.y + outer.height
}

fn plan_width(tab: BrowserTab) -> F64 { tab.bounding_box(css(".plan")).width.round() }

test "Tab brings a chair into view when the plan is zoomed in" {
  set_time_limit(120s)
  tab = zoomed_in(1440, 900, 2)
  (width, felix) = (plan_width(tab), chair_of("Felix Grant"))
  tab.focus("Add a table")
  while not tab.is_focused(felix) { tab.press("tab") }
  wait(1s)
  expect is_within(tab.bounding_box(felix), tab.bounding_box(css("#drawing")))
  expect plan_width(tab) == width
}
