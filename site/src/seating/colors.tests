import test_tabs { BrowserTab, css }
import ../helpers { open_with }
import ../rules/circles { Circle }
import ../rules/sketch { sketch }

with test_tabs

const names: List<Text> = [
  "Ada", "Bo", "Cy", "Di", "Ed", "Flo", "Gus", "Hal", "Ida", "Jo", "Kit", "Lu", "Mo", "Ned", "Oz",
  "Pam", "Quin",
]

// Seats this many guests, each in a circle of their own, such as "Ada's".
fn open_with_circles(count: Int) -> BrowserTab {
  rows = names[..count].chunks(6).map(row => row.join(" "))
  var wedding = sketch(rows.map(row => row[..]))
  for id, guest in copy wedding.plan.guests {
    circles.save(edit wedding.plan, Circle { name: "{guest.first_name}'s", members: [id] })
  }

  open_with(wedding)
}

test "the ninth and tenth circles don't wear the colors of the first and second" {
  tab = open_with_circles(10)
  expect tab.texts(css(".legend .tone-1, .legend .tone-2")) == ["Ada's", "Bo's"]
}

// test/circle_colors.py checks that these sixteen tones look different.
test "each of sixteen circles has a tone to itself, wherever it's shown" {
  tab = open_with_circles(16)
  for at, name in names[..16] {
    expect tab.texts(css(".legend .tone-{at + 1}")) == ["{name}'s"]
    expect tab.texts(css(".sitter.tone-{at + 1}")) == [name]
  }

  tab.click("Friends & feuds")
  for at, name in names[..16] {
    expect tab.texts(css(".circle.tone-{at + 1} h3")) == ["{name}'s 1"]
  }
}

test "the colors start over with a seventeenth circle" {
  expect open_with_circles(17).texts(css(".legend .tone-1")) == ["Ada's", "Quin's"]
}
