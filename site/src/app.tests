import test_tabs { css, open_tab }

with test_tabs

test "the first memo is printed, with the secret penciled beside it" {
  tab = open_tab("/")
  expect tab.texts(css(".guide .wanted")) == ["T", "E", "A"]
  expect tab.texts(css(".reading")) == ["FAI"]
}
