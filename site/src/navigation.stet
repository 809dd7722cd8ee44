// Which of the page's screens is showing.
import ./seating/hand

pub table Screen | label: Str {
  seating        | "Seating"
  guests         | "Guests"
  ties           | "Friends & feuds"
  print          | "Print"
}

pub var screen = Screen.seating

pub fn go_to(chosen: Screen) {
  hand.let_go()
  @screen = chosen
}
