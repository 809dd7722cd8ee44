import test_tabs { css, open_tab }

with test_tabs

test "a first visit shows the sample wedding" {
  tab = open_tab("/")
  expect tab.texts(css("h1")) == ["Nora & Theo"]
  expect tab.texts(css(".table .name")).join(", ")
    == "Top table, Juniper, Willow, Rowan, Hazel, Maple, Linden"
  expect tab.texts(css(".table .free")).join(", ")
    == "full, 2 free, 1 free, full, 2 free, 3 free, 4 free"
  expect tab.count(css(".sitter")) == 42 and tab.count(css(".pin")) == 7
  expect tab.count(css(".baby")) == 1
}
