import test_tabs { css, open_tab }

with test_tabs

test "a nerve is drawn with a dash for each tick, and an arrow if it's one-way" {
  tab = open_tab("/")
  expect tab.count(css("[data-name='Left sole → Left heel'] .stretch")) == 5
  expect tab.count(css("[data-name='Left sole → Left heel'] .arrow")) == 1
  expect tab.count(css("[data-name='Left shoulder ↔ Right shoulder'] .stretch")) == 8
  expect tab.count(css("[data-name='Left shoulder ↔ Right shoulder'] .arrow")) == 0
}

test "each finger and toe shows its key" {
  expect open_tab("/").texts(css(".junction .key")).join("") == "QWERUIOPASDFHJKL"
}
