// The slider under a finger, which may only be there to scroll.
import json
import random
import test_tabs { BrowserTab, css, open_blank_tab, wait }
import ./entry { read_rupiah }
import ./example { example_plot }
import ./helpers { plot_of, three_trees }
import ./page { open_in, read, saved_plot }
import ./plot { Plot }

with test_tabs

const slider = "Slide to try another sum"

fn blank_phone() -> BrowserTab {
  tab = open_blank_tab()
  tab.add_touch_screen()
  tab.resize(360, 740)
  tab
}

fn open_phone(plot: Plot) -> BrowserTab { open_in(blank_phone(), json.encode(plot)) }

fn sum(tab: BrowserTab) -> Int { read_rupiah(tab.value(css("#need"))) else 0 }

// How far along the slider the middle of its knob is, in pixels.
fn knob(tab: BrowserTab) -> F64 {
  most = tab.attribute(slider, "max")?.to_float() else panic("the slider has no end")
  8.0 + (tab.bounding_box(slider).width - 16.0) * F64(sum(tab)) / most
}

// Puts a finger on the slider, and moves it to each of these distances from there.
fn touch(tab: BrowserTab, along: F64, path: [(F64, F64)]) {
  box = tab.bounding_box(slider)
  tab.finger_down(slider, along, box.height / 2.0)
  for (right, down) in path {
    scrolled = box.y - tab.bounding_box(slider).y
    tab.finger_move(slider, along + right, box.height / 2.0 + down + scrolled)
  }
}

test "a swipe up from the slider scrolls the page, and leaves the sum and the advice" {
  need = each(1_000_000, 1_234_567)
  tab = open_phone(plot_of(three_trees, need))
  box = tab.bounding_box(slider)
  (along, drift) = each((box.width * 0.8, 0.0), (box.width * 0.8, 12.0), (knob(tab), 0.0))
  touch(tab, along, [(drift, -200.0)])
  tab.finger_up()
  expect tab.bounding_box(slider).y < box.y - 100.0
  expect sum(tab) == need
  tab.reload()
  expect read(tab, ".verdict p")
    == ["Asem: Rp 1,843,000 after cutting costs, which covers Rp {need.with_commas()}."]
}

test "a second finger that lands on the slider while the page scrolls leaves the sum" {
  tab = open_phone(plot_of(three_trees, 1_000_000))
  tab.finger_down(css("html"), 100.0, 650.0, finger: 2)
  tab.finger_move(css("html"), 100.0, 590.0, finger: 2)
  touch(tab, tab.bounding_box(slider).width * 0.8, [(0.0, -60.0)])
  tab.finger_up()
  tab.finger_up(finger: 2)
  expect sum(tab) == 1_000_000
}

test "dragging the knob sideways sets the sum as it goes" {
  tab = open_phone(plot_of(three_trees, 1_000_000))
  touch(tab, knob(tab), [(100.0, 5.0)])
  dragged = sum(tab)
  expect 4_500_000 < dragged < 5_500_000
  tab.finger_up()
  tab.reload()
  expect sum(tab) == dragged
}

test "a drag that the browser takes over puts back the sum, and the example's is the example's" {
  tab = open_phone(example_plot())
  touch(tab, knob(tab), [(60.0, 0.0), (100.0, 0.0)])
  expect sum(tab) > 4_500_000
  tab.cancel_touch()
  expect saved_plot(tab) == example_plot()
}

test "a tap leaves the sum, and the keys and the mouse still set it after a tap or a swipe" {
  tab = open_phone(plot_of(three_trees, 1_000_000))
  box = tab.bounding_box(slider)
  touch(tab, box.width * 0.8, [(0.0, each(0.0, -60.0))])
  tab.finger_up()
  wait(1s)
  expect sum(tab) == 1_000_000
  tab.press_in(slider, "right")
  expect sum(tab) == 1_100_000
  tab.point_at(slider, box.width * 0.8, box.height / 2.0)
  tab.pointer_down()
  tab.pointer_up()
  expect sum(tab) == 9_100_000
}

// Any change to the sum is saved, so while nothing is, the example's sum is still the example's.
test "no swipe, wheel or resting finger changes anything, wherever on the first screen it starts" {
  // Twelve swipes in Chromium can outlast a run's usual 30 s on a slow machine.
  set_time_limit(120s)

  var rng = random.new(each(1, 2))
  tab = blank_phone()
  tab.visit("/")
  for step in 0..12 {
    tab.scroll_by(css("html"), 0.0, -2000.0)
    wait(1s)

    // Most of them start on the slider, and a finger may wander sideways before it sets off.
    box = tab.bounding_box(if step % 4 == 3 { css(".hero") } else { slider })
    x = if step % 4 == 0 { box.x + knob(tab) } else { box.x + box.width * rng.float() }
    y = box.y + min(box.height, 740.0 - box.y) * rng.float()
    wander = F64(rng.below(25) - 12)
    down = F64(40 + rng.below(160)) * if rng.below(4) == 0 { 1.0 } else { -1.0 }
    right = down * (rng.float() - 0.5)

    tab.finger_down(css("html"), x, y)
    tab.finger_move(css("html"), (x + wander).clamp(1.0, 359.0), y)
    expect tab.stored(:unsent, "plot") is none
    tab.finger_move(
      css("html"),
      (x + wander + right).clamp(1.0, 359.0),
      (y + down).clamp(1.0, 739.0),
    )
    tab.finger_up()
    tab.scroll_by(slider, 0.0, down)
    expect tab.stored(:unsent, "plot") is none
    expect sum(tab) == 4_500_000 and tab.value(slider) == "4500000"
  }
}
