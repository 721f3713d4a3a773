// The slider under a finger, which may only be there to scroll.
import json
import test_tabs { BrowserTab, css, open_blank_tab }
import ./entry { read_rupiah }
import ./page { plot_of, read, three_trees }
import ./plot { Plot }

with test_tabs

const slider = "Slide to try another sum"

fn open_phone(plot: Plot) -> BrowserTab {
  tab = open_blank_tab()
  tab.add_touch_screen()
  tab.resize(360, 740)
  tab.store(:local, "plot", json.encode(plot))
  tab.visit("/")
  tab
}

fn sum(tab: BrowserTab) -> Int { read_rupiah(tab.value(css("#need"))) else 0 }

// How far along the slider the middle of its knob is, in pixels.
fn knob(tab: BrowserTab) -> F64 {
  most = tab.attribute(slider, "max")?.to_float() else panic("the slider has no end")
  8.0 + (tab.bounding_box(slider).width - 16.0) * F64(sum(tab)) / most
}

// Puts a finger on the slider, and moves it to each of these distances from there.
fn touch(tab: BrowserTab, along: F64, path: [(F64, F64)]) {
  box = tab.bounding_box(slider)
  tab.finger_down(slider, along, box.height / 2.0)
  for (right, down) in path {
    scrolled = box.y - tab.bounding_box(slider).y
    tab.finger_move(slider, along + right, box.height / 2.0 + down + scrolled)
  }
}

test "a swipe up from the slider scrolls the page, and leaves the sum and the advice" {
  set_time_limit(120s)
  need = each(1_000_000, 1_234_567)
  tab = open_phone(plot_of(three_trees, need))
  box = tab.bounding_box(slider)
  (along, drift) = each((box.width * 0.8, 0.0), (box.width * 0.8, 12.0), (knob(tab), 0.0))
  touch(tab, along, [(drift, -200.0)])
  tab.finger_up()
  expect tab.bounding_box(slider).y < box.y - 100.0
  expect sum(tab) == need
  tab.reload()
  expect read(tab, ".verdict p")
    == ["Asem: Rp 1,843,000 after cutting costs, which covers Rp {need.with_commas()}."]
}

test "dragging the knob sideways sets the sum as it goes" {
  set_time_limit(120s)
  tab = open_phone(plot_of(three_trees, 1_000_000))
  touch(tab, knob(tab), [(100.0, 5.0)])
  dragged = sum(tab)
  expect 4_500_000 < dragged < 5_500_000
  tab.finger_up()
  tab.reload()
  expect sum(tab) == dragged
}
