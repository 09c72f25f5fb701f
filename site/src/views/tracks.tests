import test_tabs { css, open_blank_tab, wait }
import ../rules/samples { tail_mast }
import ./page_steps { drawn, open_paused, open_with, styled, track_of }

with test_tabs

test "each track is drawn as it plays, after its offset" {
  tab = open_paused()
  expect track_of(tab, 1) == "##..##..##..####................"
  expect track_of(tab, 3) == "................####..######...."
}

test "the viewer's lane has the flashes of just the lamps that are in sight" {
  tab = open_paused()
  tab.type("Viewer's bearing", "55")
  expect tab.texts(css(".sight")) == [
    "in sight", "faces away", "in sight", "faces away", "behind wing plow", "faces away",
    "faces away",
  ]
  expect drawn(tab, "#seen") == "##..##..##..########..######...."
  expect tab.texts(css("#seen .gap span")) == ["2", "2", "2", "2", "4"]
}

// At tick 0 the beacon (3.2), a grille lamp and both doors (1.2 each) and a tailgate lamp (2) are
// lit.
test "the current follows the playhead, and the bars over the limit are marked" {
  tab = open_paused()
  expect tab.texts(css("#current small")) == ["8.80 A"]
  tab.type("Tick", "2")
  expect tab.texts(css("#current small")) == ["5.60 A"]
  expect styled(tab, ".playhead", "left") == 6.25
  expect styled(tab, "#current .bar:nth-child(3)", "height").is_near(5.6 / 8.8 * 100.0, 0.01)
  expect tab.count(css("#current .bar.over")) == 4
}

test "the outline lights the lamps that are lit at the playhead" {
  tab = open_paused()
  expect tab.texts(css("#plan .marker.lit")) == ["1", "2", "4", "5", "6"]
  tab.type("Tick", "16")
  expect tab.texts(css("#plan .marker.lit")) == ["3", "7"]
  expect tab.count(css("#plan .beam.lit")) == 2
}

test "the loop plays at the tick's length, wraps round, and stays put while it's paused" {
  tab = open_paused()
  tab.set_frame_rate(200)
  tab.click("Play")
  wait(1015ms)
  tab.click("Pause")
  wait(300ms)
  expect tab.texts(css("#tick")) == ["Tick 8"]

  tab.click("¼ speed")
  tab.click("Play")
  wait(1050ms)
  expect tab.texts(css("#tick")) == ["Tick 18"]
}

test "another design plays at its own tick's length, round its own loop" {
  tab = open_with(tail_mast(:sweeper))
  tab.set_frame_rate(200)
  tab.click("Play")
  wait(575ms)
  expect tab.texts(css("#tick")) == ["Tick 3"]
}

test "nothing flashes at first for someone who asked for less motion" {
  tab = open_blank_tab()
  tab.set_reduced_motion(true)
  tab.visit("/")
  wait(300ms)
  expect tab.texts(css("#tick")) == ["Tick 0"] and tab.is_visible("Play")
}
