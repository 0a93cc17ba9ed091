import test_tabs { css, open_tab }

test "every choice and every batch has a drawing" with test_tabs {
  expect open_tab("/").count(css("svg")) == 41 + 18
}
