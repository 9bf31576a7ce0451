import test_tabs { css, open_tab, wait }

test "the browser's own speaker plays without a complaint" with test_tabs {
  tab = open_tab("/")
  for key in ["f", "r", "u", "h"] { tab.press(key) }
  wait(3s)
  expect tab.count(css(".pulse")) > 0 and tab.browser_messages().is_empty()
}
