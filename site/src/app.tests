import test_tabs { css }
import ./playing { open_at_tea }

test "a phone gives each line its whole width" with test_tabs {
  tab = open_at_tea()
  tab.resize(390, 800)
  expect tab.bounding_box(css(".desk-0 .room")).width > 350.0
  expect not tab.overflows_horizontally(css("html"))
}
