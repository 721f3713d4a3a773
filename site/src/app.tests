import test_tabs { css, open_tab, role }
import ./helpers { small_plot }
import ./market { max_rupiah }
import ./page { open_with, read, sum_field }
import ./tree { Tree }

with test_tabs

test "the README's example runs as shown" {
  tab = open_tab("/")
  tab.click("Start with my own trees")
  tab.type(sum_field, "1 juta")
  for (name, girth, height) in [("Asem", "115", "5"), ("Dukuh", "140", "7"), ("Waru", "128", "8")] {
    tab.click("Add a tree")
    tab.type("Name or painted number", name)
    tab.type("Girth", girth)
    tab.type("Straight height", height)
    tab.click("Save")
  }

  tab.click(role(:tab, "Advice"))
  expect read(tab, ".verdict *")
    == ["Fell 1 tree", "Asem: Rp 1,843,000 after cutting costs, which covers Rp 1,000,000."]
  expect read(tab, ".to-fell td") == [
    "0.2–2.6 m", "33 cm", "A3", "0.205", "Rp 1,127,000",
    "2.6–5.0 m", "30 cm", "A3", "0.169", "Rp 929,000",
  ]
  expect read(tab, ".to-fell dd") == ["Rp 2,056,000", "Rp 213,000", "Rp 1,843,000"]
  expect read(tab, ".waiting h3") == ["Waru"] and tab.count(css(".example-prices")) == 1
  expect read(tab, ".opening strong") == ["Rp 2,050,000"]

  tab.click("I cut and haul")
  tab.type("Had an offer? Try it here", "2 juta")
  expect read(tab, ".opening strong, .offer p")
    == ["Rp 2,300,000", "That's Rp 56,000 below the fair price. It covers your sum."]
}

test "the page says what it takes for granted" {
  tab = open_tab("/")
  tab.click("How this is worked out")
  expect read(tab, ".method details p")[0]
    == "Girth gives the trunk's width. The bark takes 2 cm off that, and the trunk narrows by 1.2 cm for each metre above your chest. The stump is 20 cm high."
  expect tab.has_text(css(".method"), "at its top, and its narrow end is measured there")
}

test "a printout has the sawing and the price, and no buttons" {
  tab = open_with(small_plot(150_000))
  expect tab.is_visible("Print") and tab.is_visible("Keep it instead: Cagak")
  tab.set_printing(true)
  expect read(tab, ".to-fell h3, .opening strong") == ["Cagak", "Rp 200,000"]
  expect not tab.is_visible("Print") and not tab.is_visible("Keep it instead: Cagak")
}

test "every step fits a small phone, with no price cut off" {
  tab = open_tab("/")
  tab.resize(360, 740)
  for name in ["Trees", "Prices", "Advice"] {
    tab.click(role(:tab, name))
    expect not tab.overflows_horizontally(css("html"))
  }

  for box in tab.bounding_boxes(css(".log-table td:last-child")) {
    expect box.x + box.width < 345.0
  }
}

test "saved text that can't be read gives the example, marked as such" {
  tab = open_tab("/")
  tab.store(each(:local, :unsent), "plot", `{"need": -1}`)
  tab.reload()
  expect tab.is_visible("Start with my own trees")
}

test "no clicking or typing at random makes the page panic" {
  // 120 steps in Chromium can outlast a run's usual 30 s on a slow machine.
  set_time_limit(120s)

  open_tab("/").run_random_steps(120)
}

test "the same advice is given in Indonesian, with numbers written its way" {
  tab = open_with(small_plot(1_000_000))
  tab.click("Bahasa Indonesia")
  expect read(tab, ".verdict *") == [
    "Tebang 2 pohon",
    "Beji dan Cagak: Rp 1.059.000 setelah biaya tebang dan angkut, cukup untuk Rp 1.000.000.",
  ]
  expect tab.value("Berapa yang Anda butuhkan?") == "1.000.000"
  tab.click("Beji: Tebang")
  expect tab.value("Tinggi lurus") == "2,2"
  tab.click("Simpan")
  tab.click("English")
  expect read(tab, ".to-fell h3") == ["Beji", "Cagak"]
    and read(tab, ".verdict h2") == ["Fell 2 trees"]
}

test "the largest tree, at the highest prices, gets advice" {
  var plot = small_plot(max_rupiah)
  plot.trees.put(Tree { id: 9, name: "Raksasa", girth: 500, height: 300, pace: :fast })
  plot.buyers.change_market(
    1,
    (edit market) => market.grades.change(3, (edit grade) => grade.price = max_rupiah),
  )
  plot.horizon = 10
  tab = open_with(plot)
  expect read(tab, ".to-fell h3") == ["Raksasa"]
  expect tab.count(css(".log-table tbody tr")) == tab.count(css(".trunk .log"))
  expect tab.count(css(".opening strong")) == 1
}

test "both Undos are offered in Indonesian, and say in it why they change nothing" {
  tab = open_tab("/")
  tab.click("Bahasa Indonesia")
  tab.type("Berapa yang Anda butuhkan?", "5.200.000")
  tab.click(css(".near-miss button"))
  expect tab.is_visible("Jumlah yang Anda butuhkan sekarang Rp\u{a0}4.823.000.")
  tab.type("Berapa yang Anda butuhkan?", "4.000.000")
  tab.click("Urungkan")
  expect tab.is_visible("Jumlahnya sudah diubah lagi, jadi tetap seperti sekarang.")

  tab.click(role(:tab, "Harga"))
  tab.click("Hapus A4")
  expect tab.is_visible("A4 dihapus.")
  tab.click("Tambah kelas lebih besar")
  tab.click("Urungkan")
  expect tab.is_visible("A4 tidak bisa dikembalikan, karena sudah ada kelas yang mulai dari 40 cm.")
}
