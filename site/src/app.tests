import test_tabs { css, open_tab }

with test_tabs

test "the kit shows twenty keys, and dims the six that two arms can't reach" {
  tab = open_tab("/")
  expect tab.texts(css(".piece .letter")).join("") == "QWERTYUIOPASDFGHJKL;"
  expect tab.texts(css(".too-far .letter")).join("") == "QTYPA;"
}
