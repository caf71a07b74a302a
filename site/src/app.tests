import test_tabs { css, open_tab }

test "the map names its stations" with test_tabs {
  expect open_tab("/").texts(css("text.name")) == ["Alder", "Birch", "Cedar"]
}
