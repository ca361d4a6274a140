import test_tabs { css, open_tab }

test "the saucer arrives with twelve dark lamps" with test_tabs {
  tab = open_tab("/")
  expect tab.count(css(".lamp")) == 12 and tab.count(css(".lamp.lit")) == 0
}
