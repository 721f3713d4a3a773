import test_tabs { css }
import ./helpers { small_plot }
import ./page { open_with, read, sum_field }

with test_tabs

test "each tree in the picture is marked with what's to become of it" {
  tab = open_with(small_plot(150_000))
  expect read(tab, ".grove .name") == ["Aren", "Beji", "Cagak", "Duren"]
  expect read(tab, ".grove .fate") == ["Wait", "Leave", "Fell", "Keep"]
  expect tab.count(css(".grove .cloth")) == 1
    and tab.count(css(".grove li:nth-child(4) .cloth")) == 1

  tab.type(sum_field, "50 juta")
  expect read(tab, ".grove .fate") == ["Fell", "Fell", "Fell", "Keep"]
}

test "only a felled tree is drawn as logs, in their grade's color and to the scale" {
  tab = open_with(small_plot(800_000))
  expect tab.count(css(".grove .log")) == 1

  // Six metres are 150 units, so the log from 0.2 m to 2.2 m is 50 of them.
  log = css(".grove li:nth-child(2) .log")
  expect tab.attribute(log, "data-rank") == "2"
  expect (tab.attribute(log, "y"), tab.attribute(log, "height")) == ("-55", "50")
}

test "a crown starts where the straight trunk ends" {
  tab = open_with(small_plot(0))
  crown = tab.attribute(css(".grove li:first-child .whole > g"), "transform") else ""
  expect crown.starts_with("translate(0 -55)")
}
