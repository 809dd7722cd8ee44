import test_tabs { BoundingBox, BrowserTab, css, open_tab, wait }
import ../helpers { chair_of, large_wedding, open_with }

with test_tabs

fn zoomed_in(width: Int, height: Int, times: Int) -> BrowserTab {
  tab = open_tab("/")
  tab.resize(width, height)
  for _ in 0..times { tab.click("Zoom in") }
  wait(1s)
  tab
}

fn is_within(inner: BoundingBox, outer: BoundingBox) -> Bool {
  outer.x <= inner.x
    and inner.x + inner.width <= outer.x + outer.width
    and outer.y <= inner.y
    and inner.y + inner.height <= outer.y + outer.height
}

fn plan_width(tab: BrowserTab) -> F64 { tab.bounding_box(css(".plan")).width.round() }

test "Tab brings a chair into view when the plan is zoomed in" {
  set_time_limit(120s)
  tab = zoomed_in(1440, 900, 2)
  (width, felix) = (plan_width(tab), chair_of("Felix Grant"))
  tab.focus("Add a table")
  while not tab.is_focused(felix) { tab.press("tab") }
  wait(1s)
  expect is_within(tab.bounding_box(felix), tab.bounding_box(css("#drawing")))
  expect plan_width(tab) == width
}

test "wherever the keys take the focus, it can be seen at the same zoom" {
  set_time_limit(180s)
  (width, height, times, key) =
    each((1440, 900, 1, "tab"), (1024, 600, 2, "shift+tab"), (390, 600, 3, "tab"))
  tab = zoomed_in(width, height, times)
  tab.set_frame_rate(10)
  window = BoundingBox { x: 0.0, y: 0.0, width: F64(width), height: F64(height) }
  (focused, zoomed_width) = (css(".plan :focus"), plan_width(tab))
  tab.focus(if key == "tab" { css(".zoomable-frame") } else { "Zoom in" })
  tab.press(key)

  var stops = 0
  while tab.count(focused) == 1 {
    wait(500ms)
    (place, frame) = (tab.bounding_box(focused), tab.bounding_box(css("#drawing")))

    // A table may be larger than the frame, and then its name is what should show.
    fits = place.width <= frame.width and place.height <= frame.height
    shown = if fits { place } else { tab.bounding_box(css(".plan :focus .name")) }
    expect is_within(shown, frame) and is_within(shown, window)
    expect plan_width(tab) == zoomed_width
    stops += 1
    tab.press(key)
  }

  expect stops == 42 + 7
}

test "a plan that isn't zoomed in never pans, even for a chair by the zoom buttons" {
  set_time_limit(120s)
  tab = open_with(large_wedding(122))
  tab.resize(900, 500)
  tab.click("Seat all")
  before = tab.bounding_box(css(".plan"))
  tab.focus("Zoom in")
  for _ in 0..12 { tab.press("shift+tab") }
  wait(1s)
  expect tab.count(css(".plan :focus")) == 1 and tab.bounding_box(css(".plan")) == before
}

test "the plan stays still for a focus that's in view, and for the pointer" {
  set_time_limit(120s)
  tab = zoomed_in(1440, 900, 1)
  before = tab.bounding_box(css(".plan"))
  tab.press_in("Table Willow", "tab")
  expect tab.is_focused(chair_of("Bisi"))

  // This chair is cut off by the frame's edge.
  tab.point_at(css(".plan"), -195.0, -55.0)
  tab.pointer_down()
  wait(1s)
  expect tab.is_focused(chair_of("Erik")) and tab.bounding_box(css(".plan")) == before
  expect not is_within(tab.bounding_box(chair_of("Erik")), tab.bounding_box(css("#drawing")))
}
