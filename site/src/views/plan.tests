import test_tabs { css, open_tab }

with test_tabs

test "each vehicle is drawn nose up, with its own lamps" {
  tab = open_tab("/")
  expect tab.count(css("#plan .marker")) == 7
  expect tab.attribute(css("#plan [data-lamp='3']"), "transform") == "translate(65.0 -330.0)"
  tab.click("Leaf truck")
  expect tab.count(css("#plan .marker")) == 5
  expect tab.attribute(css("#plan [data-lamp='4']"), "transform") == "translate(-95.0 300.0)"
}
