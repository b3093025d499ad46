import test_tabs { css, open_tab }
import ../rules/sample_logs { header }

with test_tabs

test "the columns are on the page before a file is chosen" {
  tab = open_tab("/")
  expect tab.attribute("Which columns does a log need?", "href") == "#log-columns"
  expect tab.texts(css("#log-columns code")).join(",") == header
}
