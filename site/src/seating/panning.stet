// Keeps the keyboard's focus in view when the floor plan is zoomed in.
import page
import extra/zoomable/zoom { Extent, Zoom, drawn_at }

// The view that brings the focused chair or table toward the middle, if it isn't wholly in view.
pub fn to_focus(from: Zoom) -> Zoom? {
  // This leaves out what the pointer has pressed, which mustn't move from under it.
  place = try page.rect(".plan :focus-visible")
  (plan, frame) = (try page.rect(".plan"), try page.rect("#drawing"))
  buttons = try page.rect("#drawing button")

  // The plan may still be gliding from the last pan, so the place is measured as a share of it.
  (x, y) = ((place.x - plan.x) / plan.width, (place.y - plan.y) / plan.height)
  (width, height) = (place.width / plan.width, place.height / plan.height)
  (across, down) = (Extent(frame.width, frame.width), Extent(frame.height, frame.height))
  left = drawn_at(x, from.x, from.scale, across)
  right = drawn_at(x + width, from.x, from.scale, across)
  top = drawn_at(y, from.y, from.scale, down)
  bottom = drawn_at(y + height, from.y, from.scale, down)

  is_in_frame = left >= 0.0 and top >= 0.0 and right <= frame.width and bottom <= frame.height
  is_behind_buttons = frame.x + right > buttons.x and frame.y + bottom > buttons.y
  if is_in_frame and not is_behind_buttons { return none }

  // It stops at the plan's edges, as a drag does.
  edge = 0.5 / from.scale
  Zoom(
    scale: from.scale,
    x: (x + width / 2.0).clamp(edge, 1.0 - edge),
    y: (y + height / 2.0).clamp(edge, 1.0 - edge),
  )
}
