// What a drag does to "Tips with the body".
import test_tabs { BrowserTab, css }
import ./pages { drag, open_paused, place }

with test_tabs

fn tips(tab: BrowserTab) -> Bool { tab.is_checked("Tips with the body") }

test "a tailgate lamp that's dragged onto the cab's roof stays put, and leaves the rear blind" {
  tab = open_paused()
  drag(tab, (95.0, 330.0), (60.0, -130.0))
  expect place(tab) == ["130", "60", "260"] and not tips(tab)
  expect tab.texts(css(".alert")) == []
  tab.click("Findings")
  expect tab.texts(css("#findings-raised .blind b")) == ["rear, 159° to 201°"]

  tab.click("Undo")
  tab.click("Lamp")
  expect place(tab) == ["-330", "95", "215"] and tips(tab) and tab.is_disabled("Undo")
}

test "a roof beacon that's dragged over the body tips with it" {
  tab = open_paused()
  drag(tab, (0.0, -110.0), (0.0, 150.0))
  expect place(tab) == ["-150", "0", "290"] and tips(tab)
  expect tab.texts(css(".alert")) == []
}
