import test_tabs { css, open_tab, wait }

with test_tabs

test "the page opens on an owlet at dusk" {
  tab = open_tab("/")
  wait(100ms)
  expect tab.is_visible("The Owl Who Should Leave")
  box = tab.bounding_box(css(".stage"))
  expect tab.color_at(css(".stage"), box.width * 0.408, box.height * 0.5).r > 200
}
