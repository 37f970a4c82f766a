import test_tabs { css, open_tab }

with test_tabs

test "the mouth is drawn as a chain of 44 tubes" { expect open_tab("/").count(css(".tube")) == 44 }
