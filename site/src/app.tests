import test_tabs { css, open_tab }

test "a first visit shows the sample desk, with its overloads" with test_tabs {
  tab = open_tab("/")
  expect tab.texts(css(".line h2")) == ["Ledger", "Payroll", "Backup"]
  expect tab.count(css(".agent-row")) == 20
  expect tab.texts(css(".figures dd"))[..3] == ["Overloaded", "Overloaded", "7"]
  expect tab.count(css(".column.is-overloaded")) == 7
}
