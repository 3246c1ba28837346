import test_tabs { css, open_tab }

with test_tabs

test "the page opens on the first gallery, with a zebra waiting" {
  tab = open_tab("/")
  expect tab.title() == "Hide the Zebra" and tab.is_visible("The Foyer")
  expect tab.attribute(css(".waiting"), "transform") == "translate(600 780) rotate(0)"
  expect tab.attribute(css(".waiting .coat"), "href") == "#coat-0"
}
