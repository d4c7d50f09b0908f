import test_tabs { css, open_tab }

test "the cottage is drawn with its furniture and a whole egg" with test_tabs {
  tab = open_tab("/")
  expect tab.count(css(".stage .furniture")) == 4
  expect tab.count(css(".stage .egg")) == 1 and tab.count(css(".egg.cracked")) == 0
}

test "the showpiece is drawn as forty parts, joined by thirty-nine leads in two halves"
    with test_tabs {
  tab = open_tab("/")
  expect tab.count(css(".machine .part")) == 40 and tab.count(css(".machine .conduit")) == 78
}

test "every device has a drawing" with test_tabs {
  tab = open_tab("/")
  expect tab.count(css(".contraption")) == 40 and tab.count(css(".contraption:empty")) == 0
}
