import test_tabs { css, open_tab }

with test_tabs

test "the first crossing has its stations, its bunks and its passengers" {
  tab = open_tab("/")
  expect tab.texts(css(".stations li")) == ["Ansk", "Brume", "Cray", "Dunlo", "Ember"]
  expect tab.texts(css(".compartment span")) == ["upper", "lower", "upper", "lower"]
  expect tab.count(css(".cell")) == 16
  expect tab.texts(css(".passenger strong")) == ["Detective", "Magician", "Nurse", "Violinist"]
}
