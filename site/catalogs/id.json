{
  "site/src/advice.Say.to_fell: To fell": "Yang ditebang",
  "site/src/advice.Say.none_to_fell: There's no tree to fell.": "Tidak ada pohon yang ditebang.",
  "site/src/advice.Say.least_growth: These would have gained {growth} in {years} years. No other choice covers your sum and gives up less.": "Kalau dibiarkan, nilainya naik {growth} dalam {years} tahun. Tidak ada pilihan lain yang mencukupi kebutuhan Anda dengan pengorbanan lebih kecil.",
  "site/src/advice.Say.all_there_is: These don't cover your sum, and would have gained {growth} in {years} years.": "Ini belum mencukupi kebutuhan Anda. Kalau dibiarkan, nilainya naik {growth} dalam {years} tahun.",
  "site/src/advice.Say.gives_up: Gives up {growth} of growth": "Mengorbankan pertumbuhan senilai {growth}",
  "site/src/advice.Say.if_it_stood: This one is close to a better price.": "Pohon ini hampir naik harga.",
  "site/src/advice.Say.keep_instead: Keep it instead": "Jaga saja",
  "site/src/advice.Say.keep_instead_of: Keep it instead: {name}": "Jaga saja: {name}",
  "site/src/advice.Say.kept: {name} is marked to keep.": "{name} ditandai untuk dijaga.",
  "site/src/advice.Say.print: Print": "Cetak",
  "site/src/advice.Say.least_for_pick: These would have gained {growth} in {years} years. No other choice covers your sum from this buyer and gives up less.": "Kalau dibiarkan, nilainya naik {growth} dalam {years} tahun. Pada pembeli ini, tidak ada pilihan lain yang mencukupi kebutuhan Anda dengan pengorbanan lebih kecil.",
  "site/src/app.Say.title: Which Teak to Cut": "Jati Mana yang Ditebang",
  "site/src/app.Say.tagline: Raise the money, and keep the trees with the most growing left to do.": "Cukupi kebutuhan, dan sisakan pohon yang nilainya masih akan banyak bertambah.",
  "site/src/app.Say.steps: Steps": "Langkah",
  "site/src/app.Say.trees: Trees": "Pohon",
  "site/src/app.Say.prices: Prices": "Harga",
  "site/src/app.Say.advice: Advice": "Saran",
  "site/src/asking_view.Say.title: Your asking price": "Harga jual Anda",
  "site/src/asking_view.Say.summary: {count, plural, one {For the one tree} other {For the # trees together}}, at the prices that are entered here.": "Untuk {count} pohon, menurut harga yang diisi di sini.",
  "site/src/asking_view.Say.who_cuts: Who fells and hauls": "Siapa yang menebang dan mengangkut",
  "site/src/asking_view.Say.standing: The buyer cuts": "Ditebang pembeli",
  "site/src/asking_view.Say.as_logs: I cut and haul": "Tebang sendiri",
  "site/src/asking_view.Say.open_at: Open at": "Buka harga di",
  "site/src/asking_view.Say.fair: Fair price": "Harga wajar",
  "site/src/asking_view.Say.costs: Your cutting costs": "Biaya tebang dan angkut",
  "site/src/asking_view.Say.left: Left for you": "Bersih untuk Anda",
  "site/src/asking_view.Say.room: The fair price and {percent}% for bargaining, rounded up.": "Harga wajar ditambah {percent}% untuk tawar-menawar, dibulatkan ke atas.",
  "site/src/asking_view.Say.offer: Had an offer? Try it here": "Sudah ditawar? Coba di sini",
  "site/src/asking_view.Say.unreadable: Write the offer in rupiah, such as 4,000,000 or 4 juta.": "Tulis tawarannya dalam rupiah, misalnya 4.000.000 atau 4 juta.",
  "site/src/asking_view.Say.is_fair: That's a fair offer.": "Tawaran itu wajar.",
  "site/src/asking_view.Say.is_low: That's {amount} below the fair price.": "Itu {amount} di bawah harga wajar.",
  "site/src/asking_view.Say.covers: It covers your sum.": "Kebutuhan Anda tercukupi.",
  "site/src/asking_view.Say.falls_short: It leaves you {amount} short.": "Anda masih kurang {amount}.",
  "site/src/buyer_name.Say.numbered: Buyer {number}": "Pembeli {number}",
  "site/src/buyer_name.Say.whose: These figures are for {name}. The gain from standing includes a better price elsewhere.": "Angka ini untuk {name}. Kenaikan nilainya termasuk harga yang lebih baik di pembeli lain.",
  "site/src/buyer_tabs.Say.buyers: Buyers": "Pembeli",
  "site/src/buyer_tabs.Say.add: Add a buyer": "Tambah pembeli",
  "site/src/buyer_tabs.Say.name: Buyer's name": "Nama pembeli",
  "site/src/buyer_tabs.Say.blank: Give the buyer a name. Until then, {kept} is used.": "Beri nama pembeli ini. Sementara itu, yang dipakai {kept}.",
  "site/src/buyer_tabs.Say.taken: Another buyer has this name. Until it's changed, {kept} is used.": "Nama ini sudah dipakai pembeli lain. Sementara itu, yang dipakai {kept}.",
  "site/src/buyer_tabs.Say.remove: Remove this buyer": "Hapus pembeli ini",
  "site/src/buyer_tabs.Say.name_taken: {name} can't come back, since another buyer has that name.": "{name} tidak bisa dikembalikan, karena namanya sudah dipakai pembeli lain.",
  "site/src/buyer_tabs.Say.too_many: {name} can't come back, since there are already {count} buyers.": "{name} tidak bisa dikembalikan, karena sudah ada {count} pembeli.",
  "site/src/comparison_view.Say.title: Whom to sell to": "Dijual ke siapa",
  "site/src/comparison_view.Say.summary: All the felled trees go to one buyer. What's given up is {years} years of growth, and includes a better price elsewhere.": "Semua pohon yang ditebang dijual ke satu pembeli. Yang dikorbankan adalah pertumbuhan selama {years} tahun, termasuk harga yang lebih baik di pembeli lain.",
  "site/src/comparison_view.Say.buyer: Buyer": "Pembeli",
  "site/src/comparison_view.Say.trees: Trees to fell": "Pohon yang ditebang",
  "site/src/comparison_view.Say.no_trees: None": "Tidak ada",
  "site/src/comparison_view.Say.raised: After costs": "Setelah biaya",
  "site/src/comparison_view.Say.growth: Given up": "Dikorbankan",
  "site/src/comparison_view.Say.shortfall: Short by": "Masih kurang",
  "site/src/comparison_view.Say.best: Best": "Terbaik",
  "site/src/comparison_view.Say.picked: Your pick": "Pilihan Anda",
  "site/src/comparison_view.Say.actions: Pick a buyer": "Pilih pembeli",
  "site/src/comparison_view.Say.pick: Pick": "Pilih",
  "site/src/comparison_view.Say.pick_buyer: Pick {name}": "Pilih {name}",
  "site/src/comparison_view.Say.unpick: Back to the best": "Kembali ke yang terbaik",
  "site/src/editor.Say.new_tree: Measure a tree": "Ukur pohon",
  "site/src/editor.Say.before_number: Tree": "Pohon",
  "site/src/editor.Say.name: Name or painted number": "Nama atau nomor cat",
  "site/src/editor.Say.name_missing: Give it a name, so that you can find it again.": "Beri nama, supaya mudah dicari lagi.",
  "site/src/editor.Say.name_taken: Another tree has this name.": "Nama ini sudah dipakai pohon lain.",
  "site/src/editor.Say.girth: Girth": "Keliling",
  "site/src/editor.Say.girth_hint: Round the trunk, at chest height.": "Lingkar batang, setinggi dada.",
  "site/src/editor.Say.girth_problem: Give whole centimetres, from {least} to {most}.": "Isi dalam sentimeter bulat, dari {least} sampai {most}.",
  "site/src/editor.Say.height: Straight height": "Tinggi lurus",
  "site/src/editor.Say.height_hint: From the ground to the first big branch.": "Dari tanah sampai cabang besar pertama.",
  "site/src/editor.Say.height_problem: Give metres, such as 6.5, up to {most}.": "Isi dalam meter, misalnya 6,5, paling tinggi {most}.",
  "site/src/editor.Say.pace: How fast does its girth grow?": "Seberapa cepat kelilingnya bertambah?",
  "site/src/editor.Say.slow: Slowly, {cm} cm a year: old, crowded or on rock": "Lambat, {cm} cm setahun: tua, rapat, atau di batu",
  "site/src/editor.Say.usual: As usual, {cm} cm a year": "Biasa, {cm} cm setahun",
  "site/src/editor.Say.fast: Fast, {cm} cm a year: young, with light and deep soil": "Cepat, {cm} cm setahun: muda, terang, tanah dalam",
  "site/src/editor.Say.keep: Keep this tree, whatever it's worth": "Jaga pohon ini, berapa pun harganya",
  "site/src/editor.Say.preview: If it were felled today": "Kalau ditebang hari ini",
  "site/src/editor.Say.no_preview: Once the measurements are filled in, you'll see here how the trunk divides into logs.": "Setelah ukurannya diisi, pembagian batangnya tampil di sini.",
  "site/src/editor.Say.growth: Left standing, it gains about {amount} in {years} years.": "Kalau dibiarkan, nilainya naik sekitar {amount} dalam {years} tahun.",
  "site/src/editor.Say.cancel: Cancel": "Batal",
  "site/src/editor.Say.save: Save": "Simpan",
  "site/src/editor.Say.save_and_add: Save and add another": "Simpan dan tambah lagi",
  "site/src/editor.Say.discard_question: Throw away what you've typed?": "Buang yang sudah Anda ketik?",
  "site/src/editor.Say.discard: Throw it away": "Buang",
  "site/src/editor.Say.go_back: Go back": "Kembali",
  "site/src/example_view.Say.example_trees: These are a made-up family's trees. Slide the sum, or tap a tree, to see how it works.": "Ini pohon milik keluarga rekaan. Geser jumlahnya, atau ketuk sebuah pohon, untuk mencoba.",
  "site/src/example_view.Say.mixed_trees: {count, plural, one {One made-up tree is} other {# made-up trees are}} still counted along with yours.": "{count} pohon contoh masih ikut dihitung bersama pohon Anda.",
  "site/src/example_view.Say.start: Start with my own trees": "Mulai dengan pohon saya",
  "site/src/example_view.Say.clear: Remove the made-up trees": "Hapus pohon contoh",
  "site/src/fault_fields.Say.unreadable: Give its height in metres, such as 1.5, or remove it.": "Isi tingginya dalam meter, misalnya 1,5, atau hapus.",
  "site/src/fault_fields.Say.faults: Faults": "Cacat",
  "site/src/fault_fields.Say.hint: Logs are cut around rot and at bends. Knots and holes only lower the price. Measure from the ground.": "Bagian lapuk dibuang, dan batang dipotong di bengkokan. Mata kayu dan lubang hanya menurunkan harga. Ukur dari tanah.",
  "site/src/fault_fields.Say.add: Add a fault": "Tambah cacat",
  "site/src/fault_fields.Say.fault: Fault {number}": "Cacat {number}",
  "site/src/fault_fields.Say.remove: Remove fault {number}": "Hapus cacat {number}",
  "site/src/fault_fields.Say.at: At": "Pada",
  "site/src/fault_fields.Say.from: From": "Dari",
  "site/src/fault_fields.Say.to: To": "Sampai",
  "site/src/fault_fields.Say.upside_down: It has to end higher than it starts.": "Ujungnya harus lebih tinggi daripada awalnya.",
  "site/src/fault_fields.Say.past_top: Part of that is in the straight trunk. End it at the trunk's top.": "Sebagian ada di batang lurus. Isi sampai ujung batang lurus saja.",
  "site/src/fault_fields.Say.above_trunk: That's above the straight trunk, where no logs are cut.": "Itu di atas batang lurus, yang tidak dijadikan gelondong.",
  "site/src/grove_view.Say.keep: Keep": "Jaga",
  "site/src/grove_view.Say.label: Your trees, drawn side by side": "Gambar pohon Anda, berjajar",
  "site/src/grove_view.Say.first_tree: Measure your first tree": "Ukur pohon pertama Anda",
  "site/src/grove_view.Say.fell: Fell": "Tebang",
  "site/src/grove_view.Say.wait: Wait": "Tunggu",
  "site/src/grove_view.Say.stand: Leave": "Biarkan",
  "site/src/lengths_field.Say.takes: Lengths bought": "Panjang yang dibeli",
  "site/src/lengths_field.Say.any_length: Any length": "Panjang bebas",
  "site/src/lengths_field.Say.only_listed: Only listed lengths": "Panjang tertentu saja",
  "site/src/lengths_field.Say.add: Add a length, in metres": "Tambah panjang, dalam meter",
  "site/src/lengths_field.Say.none_yet: Until one is listed, any length is used.": "Selama daftarnya kosong, yang dipakai panjang bebas.",
  "site/src/lengths_field.Say.refused: Give one length from {low} to {high} m, in steps of 10 cm.": "Isi satu panjang dari {low} sampai {high} m, per 10 cm.",
  "site/src/lengths_field.Say.not_added: Press Enter to add it to the list.": "Tekan Enter untuk memasukkannya ke daftar.",
  "site/src/lengths_field.Say.too_few: The list needs a length. Add another first, or choose Any length.": "Daftar tidak boleh kosong. Tambah panjang lain dulu, atau pilih Panjang bebas.",
  "site/src/lengths_field.Say.too_many: The list has room for {count} lengths. Remove one first.": "Daftar hanya muat {count} panjang. Hapus satu dulu.",
  "site/src/method.Say.title: How this is worked out": "Cara menghitungnya",
  "site/src/method.Say.growth: A tree's growth is what it would bring after thickening at its pace, less what it brings today. Prices are taken to stay as they are, and rot not to spread.": "Pertumbuhan adalah hasil pohon setelah membesar, dikurangi hasilnya hari ini. Harga dianggap tetap, dan lapuk dianggap tidak meluas.",
  "site/src/method.Say.shape: Girth gives the trunk's width. The bark takes {bark} cm off that, and the trunk narrows by {taper} cm for each metre above your chest. The stump is {stump} cm high.": "Diameter dihitung dari keliling. Kulit menguranginya {bark} cm, dan batang mengecil {taper} cm tiap meter di atas dada. Tinggi tunggak {stump} cm.",
  "site/src/method.Say.logs: Every way of sawing it is weighed, in steps of 10 cm, with logs of up to {longest} m. Each log is graded and measured by its narrow end, and priced down to the thousand rupiah. Branches and firewood are extra.": "Semua cara memotong dibandingkan, per 10 cm, dengan gelondong sampai {longest} m. Kelas dan volume tiap gelondong mengikuti ujung kecilnya, dan harganya dibulatkan ke bawah ke ribuan rupiah. Cabang dan kayu bakar belum dihitung.",
  "site/src/method.Say.spare: If a buyer wants a spare, each log is sawn that much longer, at its top, and its narrow end is measured there. The spare adds nothing to its volume, price or hauling.": "Kalau pembeli minta lebihan, tiap gelondong dipotong lebih panjang di ujung atasnya, dan ujung kecilnya diukur di situ. Lebihan tidak menambah volume, harga, atau ongkos angkutnya.",
  "site/src/method.Say.caution: These are estimates. A tape can't see a hollow heart, so knock on each trunk, and measure the logs again with the buyer. Ask at the village office what papers you need to move them.": "Semua ini taksiran. Meteran tidak bisa melihat batang yang gerowong, jadi ketuk tiap batang, dan ukur lagi gelondongnya bersama pembeli. Tanyakan di kantor desa surat apa yang perlu untuk mengangkutnya.",
  "site/src/method.Say.privacy: What you enter stays in this browser, and is sent to nobody.": "Isian Anda tersimpan di peramban ini, dan tidak dikirim ke siapa pun.",
  "site/src/need.Say.unreadable: Write a sum in rupiah, such as 4,500,000 or 4.5 juta.": "Tulis jumlah dalam rupiah, misalnya 4.500.000 atau 4,5 juta.",
  "site/src/need.Say.fell: {count, plural, one {Fell # tree} other {Fell # trees}}": "Tebang {count} pohon",
  "site/src/need.Say.question: How much do you need?": "Berapa yang Anda butuhkan?",
  "site/src/need.Say.no_sum: Start with the sum": "Mulai dari jumlahnya",
  "site/src/need.Say.no_sum_detail: Say what the fees come to, and measure a few trees that look promising.": "Isi besar biayanya, lalu ukur beberapa pohon yang tampak layak dijual.",
  "site/src/need.Say.no_trees: Now measure your trees": "Sekarang ukur pohon Anda",
  "site/src/need.Say.no_trees_detail: Add each one that you might sell. The more you add, the better the choice.": "Tambahkan tiap pohon yang mungkin dijual. Makin banyak, makin baik pilihannya.",
  "site/src/need.Say.covered: {names}: {raised} after cutting costs, which covers {need}.": "{names}: {raised} setelah biaya tebang dan angkut, cukup untuk {need}.",
  "site/src/need.Say.short: You are {amount} short": "Masih kurang {amount}",
  "site/src/need.Say.short_detail: {count, plural, =0 {None of the trees that you would sell pays for its own cutting.} one {The one tree that can be sold brings {raised} after cutting costs.} other {All # trees that can be sold bring {raised} after cutting costs.}}": "{count, plural, =0 {Tidak ada pohon yang boleh dijual yang menutup biaya tebangnya sendiri.} other {Hasil dari # pohon yang bisa dijual hanya {raised} setelah biaya tebang dan angkut.}}",
  "site/src/need.Say.all_kept: Every tree is marked to keep.": "Semua pohon ditandai untuk dijaga.",
  "site/src/need.Say.to_best: {count, plural, =0 {This is for {name}, and no buyer does better.} other {Sell to {name}, the best buyer.}}": "{count, plural, =0 {Ini untuk {name}, dan tidak ada pembeli yang lebih baik.} other {Jual ke {name}, pembeli terbaik.}}",
  "site/src/need.Say.to_picked: {count, plural, =0 {This is for {name}, whom you picked.} other {Sell to {name}, whom you picked.}}": "{count, plural, =0 {Ini untuk {name}, pilihan Anda.} other {Jual ke {name}, pilihan Anda.}}",
  "site/src/prices.Say.title: Local prices": "Harga setempat",
  "site/src/prices.Say.summary: Ask two or three buyers, or a neighbour who has just sold. The advice is only as good as these.": "Tanyakan kepada dua atau tiga pembeli, atau tetangga yang baru menjual. Sarannya hanya setepat harga ini.",
  "site/src/prices.Say.costs: Cutting costs": "Biaya tebang dan angkut",
  "site/src/prices.Say.logs: Lengths and blemishes": "Panjang dan cacat",
  "site/src/prices.Say.felling: Felling, per tree": "Tebang, per pohon",
  "site/src/prices.Say.hauling: Hauling, per m³": "Angkut, per m³",
  "site/src/prices.Say.shortest: Shortest log bought": "Terpendek yang laku",
  "site/src/prices.Say.full: Full price from": "Harga penuh mulai",
  "site/src/prices.Say.short_discount: Off for a shorter log": "Potongan kayu pendek",
  "site/src/prices.Say.blemish_discount: Off for knots or holes": "Potongan kayu cacat",
  "site/src/prices.Say.checked: We have checked all these figures locally": "Semua angka ini sudah kami periksa di daerah kami",
  "site/src/sawing_view.Say.costs: Cutting costs": "Biaya",
  "site/src/sawing_view.Say.logs: Logs": "Gelondong",
  "site/src/sawing_view.Say.short: {grade}, short": "{grade}, pendek",
  "site/src/sawing_view.Say.logs_of: Logs of {name}": "Gelondong dari {name}",
  "site/src/sawing_view.Say.span: From the ground": "Dari tanah",
  "site/src/sawing_view.Say.paid_as: paid as {length} m": "dibayar {length} m",
  "site/src/sawing_view.Say.spare: This buyer wants {cm} cm spare on each log. The heights to saw at include it.": "Pembeli ini minta lebihan {cm} cm pada tiap gelondong. Titik potongnya sudah termasuk lebihan itu.",
  "site/src/sawing_view.Say.narrow_end: Narrow end": "Ujung kecil",
  "site/src/sawing_view.Say.grade: Grade": "Kelas",
  "site/src/sawing_view.Say.price: Price": "Harga",
  "site/src/sawing_view.Say.blemished: {grade}, blemished": "{grade}, cacat",
  "site/src/sawing_view.Say.no_logs: No part of this trunk makes a log that pays for its hauling.": "Tidak ada bagian batang ini yang menutup ongkos angkutnya.",
  "site/src/sawing_view.Say.net: Left for you": "Bersih",
  "site/src/setting.Say.refused: Give a number from {low} to {high}. Until then, {kept} is used.": "Isi angka dari {low} sampai {high}. Sementara itu, yang dipakai {kept}.",
  "site/src/setting.Say.fits_now: That fits now, so enter it again. Until then, {kept} is used.": "Sekarang angka itu bisa dipakai, jadi isi sekali lagi. Sementara itu, yang dipakai {kept}.",
  "site/src/size_grades.Say.grades: Size grades": "Kelas ukuran",
  "site/src/size_grades.Say.grades_hint: A log's grade goes by its narrow end, under the bark.": "Kelas gelondong mengikuti diameter ujung kecilnya, tanpa kulit.",
  "site/src/size_grades.Say.grade_name: Grade": "Kelas",
  "site/src/size_grades.Say.grade_from: Narrow end from": "Ujung kecil mulai",
  "site/src/size_grades.Say.grade_price: Price per m³": "Harga per m³",
  "site/src/size_grades.Say.pays_less: That's less than the smaller grade pays. Is a zero missing?": "Itu lebih murah daripada kelas di bawahnya. Kurang satu nol?",
  "site/src/size_grades.Say.add_grade: Add a larger grade": "Tambah kelas lebih besar",
  "site/src/size_grades.Say.remove_grade: Remove {name}": "Hapus {name}",
  "site/src/size_grades.Say.width_taken: {name} can't come back, since a grade already starts at {cm} cm.": "{name} tidak bisa dikembalikan, karena sudah ada kelas yang mulai dari {cm} cm.",
  "site/src/size_grades.Say.too_many: {name} can't come back, since there are already {count} grades.": "{name} tidak bisa dikembalikan, karena sudah ada {count} kelas.",
  "site/src/size_grades.Say.buyer_gone: {name} can't come back, since its buyer has gone.": "{name} tidak bisa dikembalikan, karena pembelinya sudah dihapus.",
  "site/src/slider.Say.label: Slide to try another sum": "Geser untuk mencoba jumlah lain",
  "site/src/spare_field.Say.label: Spare on each log": "Lebihan tiap gelondong",
  "site/src/spare_field.Say.no_spare: None": "Tidak ada",
  "site/src/spare_field.Say.hint: Each log is sawn this much longer, for the buyer to trim. It isn't paid for.": "Tiap gelondong dipotong lebih panjang sebanyak ini, untuk dirapikan pembeli. Lebihan itu tidak dibayar.",
  "site/src/tree_list.Say.title: Your trees": "Pohon Anda",
  "site/src/tree_list.Say.summary: Measure the ones that look promising. A tree that you mark to keep is never proposed.": "Ukur yang tampak layak dijual. Pohon yang ditandai untuk dijaga tidak akan pernah diusulkan.",
  "site/src/tree_list.Say.name: Tree": "Pohon",
  "site/src/tree_list.Say.keep: Keep": "Jaga",
  "site/src/tree_list.Say.growth: Gain in {years} years": "Naik dalam {years} tahun",
  "site/src/tree_list.Say.add: Add a tree": "Tambah pohon",
  "site/src/tree_list.Say.remove: Remove {name}": "Hapus {name}",
  "site/src/tree_list.Say.empty: Take a tape and a long bamboo pole out to the trees. You need each one's girth at chest height, and how high its trunk runs straight.": "Bawa meteran dan galah bambu ke kebun. Yang diperlukan adalah keliling tiap pohon setinggi dada, dan tinggi batangnya yang lurus.",
  "site/src/tree_list.Say.fate: Advice": "Saran",
  "site/src/tree_list.Say.worth: Worth now": "Nilai sekarang",
  "site/src/tree_list.Say.keep_tree: Keep {name}": "Jaga {name}",
  "site/src/tree_list.Say.actions: Change or remove": "Ubah atau hapus",
  "site/src/tree_list.Say.edit_tree: Change {name}": "Ubah {name}",
  "site/src/tree_list.Say.total: {count, plural, one {# tree} other {# trees}}, worth {worth} in all after cutting costs.": "{count} pohon, seluruhnya senilai {worth} setelah biaya tebang dan angkut.",
  "site/src/trunk_view.Say.label: A trunk of {length} m, sawn into {count, plural, =0 {no logs} one {# log} other {# logs}}": "Batang {length} m, dipotong menjadi {count} gelondong",
  "site/src/trunk_view.Say.rot: Rot or hollow": "Lapuk atau gerowong",
  "site/src/trunk_view.Say.bend: Bend or fork": "Bengkok atau bercabang",
  "site/src/trunk_view.Say.knots: Big knots": "Mata kayu besar",
  "site/src/trunk_view.Say.holes: Borer holes": "Lubang gerek",
  "site/src/trunk_view.Say.fault_at: {kind} at {at} m": "{kind} pada {at} m",
  "site/src/trunk_view.Say.fault_between: {kind} from {from} to {to} m": "{kind} dari {from} sampai {to} m",
  "site/src/undo.Say.undo: Undo": "Urungkan",
  "site/src/undo.Say.removed: Removed {name}.": "{name} dihapus.",
  "site/src/waiting.Say.title: Worth waiting for": "Layak ditunggu",
  "site/src/waiting.Say.summary: These reach a better size grade within {years} years.": "Pohon ini naik kelas ukuran dalam {years} tahun.",
  "site/src/waiting.Say.nothing: None of the trees that you could still sell reaches a better size grade within {years} years.": "Dari pohon yang masih bisa dijual, tidak ada yang naik kelas ukuran dalam {years} tahun.",
  "site/src/waiting.Say.reaches: Reaches grade {grade} in about {years, plural, one {a year} other {# years}}, at {girth} cm round. That's {more} cm more.": "Masuk kelas {grade} sekitar {years} tahun lagi, pada keliling {girth} cm. Tinggal {more} cm lagi.",
  "site/src/waiting.Say.now: Now": "Kini",
  "site/src/waiting.Say.then: In {years, plural, one {a year} other {# years}}": "{years} tahun lagi",
  "site/src/waiting.Say.for_that_year: The gain and the later amount are for that year, not for that girth.": "Kenaikan dan nilai nanti itu berlaku pada tahun tersebut, bukan pada keliling tersebut.",
  "site/src/warning_view.Say.example_figures: This advice uses the example's made-up figures for {names}. Enter your own before you cut anything. Figures that are right can be ticked off under Prices.": "Saran ini memakai angka contoh untuk {names}. Isi angka setempat sebelum menebang. Angka yang sudah benar bisa dicentang di bagian Harga.",
  "site/src/warning_view.Say.felling: felling": "biaya tebang",
  "site/src/warning_view.Say.hauling: hauling": "biaya angkut",
  "site/src/warning_view.Say.shortest_log: the shortest log": "gelondong terpendek",
  "site/src/warning_view.Say.full_log: the length for full price": "panjang untuk harga penuh",
  "site/src/warning_view.Say.short_discount: the discount for a shorter log": "potongan kayu pendek",
  "site/src/warning_view.Say.blemish_discount: the discount for knots or holes": "potongan kayu cacat",
  "site/src/warning_view.Say.enter_prices: Enter local prices": "Isi harga setempat",
  "site/src/warning_view.Say.buyer_figures: For {buyer}, this advice uses the example's made-up figures for {names}.": "Pada {buyer}, saran ini memakai angka contoh untuk {names}.",
  "site/src/warning_view.Say.what_to_do: Enter your own before you cut anything. Figures that are right can be ticked off under Prices.": "Isi angka setempat sebelum menebang. Angka yang sudah benar bisa dicentang di bagian Harga.",
  "site/src/what_if.Say.near_miss: If you can find {gap} elsewhere, you could fell {names} instead, and save {saved} of growth.": "Kalau {gap} bisa dicari dari tempat lain, cukup tebang {names}, dan pertumbuhan senilai {saved} terselamatkan.",
  "site/src/what_if.Say.try_sum: Try {sum}": "Coba {sum}",
  "site/src/what_if.Say.tried: Your sum is now {sum}.": "Jumlah yang Anda butuhkan sekarang {sum}.",
  "site/src/what_if.Say.changed_since: The sum has been changed since, so it stays as it is.": "Jumlahnya sudah diubah lagi, jadi tetap seperti sekarang.",
  "site/src/what_if.Say.horizon: Count growth over": "Pertumbuhan selama",
  "site/src/what_if.Say.years: {count} years": "{count} tahun",
  "site/src/what_if.Say.near_miss_with: If you can find {gap} elsewhere, you could sell {names} to {buyer} instead, and save {saved} of growth.": "Kalau {gap} bisa dicari dari tempat lain, cukup jual {names} ke {buyer}, dan pertumbuhan senilai {saved} terselamatkan.",
  "deps/extra/data_table/data_table.Say.table_search: Search": "Cari",
  "deps/extra/data_table/data_table.Say.table_filter: Filter by {column}": "Saring menurut {column}",
  "deps/extra/data_table/data_table.Say.table_filter_in_use: Filter by {column} ({count, number})": "Saring menurut {column} ({count, number})",
  "deps/extra/data_table/data_table.Say.table_yes: Yes": "Ya",
  "deps/extra/data_table/data_table.Say.table_no: No": "Tidak",
  "deps/extra/data_table/data_table.Say.table_number: {n, number}": "{n, number}",
  "deps/extra/data_table/data_table.Say.table_reset: Reset": "Atur ulang",
  "deps/extra/data_table/data_table.Say.table_columns: Columns": "Kolom",
  "deps/extra/data_table/data_table.Say.table_resize: Resize {column}": "Ubah lebar {column}",
  "deps/extra/data_table/data_table.Say.table_sort: Sort by": "Urutkan",
  "deps/extra/data_table/data_table.Say.table_unsorted: Default order": "Urutan semula",
  "deps/extra/data_table/data_table.Say.table_ascending: {column}, ascending": "{column}, naik",
  "deps/extra/data_table/data_table.Say.table_descending: {column}, descending": "{column}, turun",
  "deps/extra/data_table/data_table.Say.table_sort_rank: {column}, sort {rank, number}": "{column}, urutan ke-{rank, number}",
  "deps/extra/data_table/data_table.Say.table_blank: (blank)": "(kosong)",
  "deps/extra/data_table/data_table.Say.table_loading: Loading…": "Memuat…",
  "deps/extra/data_table/data_table.Say.table_no_rows: Nothing here yet": "Belum ada isinya",
  "deps/extra/data_table/data_table.Say.table_no_matches: No results": "Tidak ada hasil",
  "deps/extra/data_table/data_table.Say.table_no_matches_hint: Try other words, or fewer filters.": "Coba kata lain, atau kurangi saringan.",
  "deps/extra/data_table/data_table.Say.table_clear_filters: Clear filters": "Hapus saringan",
  "deps/extra/data_table/data_table.Say.table_select_row: Select {row}": "Pilih {row}",
  "deps/extra/data_table/data_table.Say.table_select_page: Select all rows shown": "Pilih semua baris yang tampil",
  "deps/extra/data_table/data_table.Say.table_select_all: Select all {total, number}": "Pilih semua {total, number}",
  "deps/extra/data_table/data_table.Say.table_selected: {count, number} of {total, number} selected": "{count, number} dari {total, number} dipilih",
  "deps/extra/data_table/data_table.Say.table_clear_selection: Clear selection": "Batalkan pilihan",
  "deps/extra/data_table/data_table.Say.table_showing: {first, number}–{last, number} of {total, number}": "{first, number}–{last, number} dari {total, number}",
  "deps/extra/data_table/data_table.Say.table_page_size: Rows per page": "Baris per halaman",
  "document: Which Teak to Cut": "Jati Mana yang Ditebang",
  "document: Finds which teak trees to fell for the sum that you need, while giving up the least future growth.": "Mencari pohon jati mana yang ditebang untuk mencukupi kebutuhan, dengan mengorbankan pertumbuhan sesedikit mungkin.",
  "text: This page changed before you could answer “{text}”": "Halaman ini berubah sebelum Anda menjawab “{text}”",
  "text: Your changes couldn't be saved on this device.": "Perubahan Anda tidak bisa disimpan di perangkat ini.",
  "text: A change wasn't kept, because its item has been closed, replaced or removed.": "Sebuah perubahan tidak disimpan, karena isiannya sudah ditutup, diganti, atau dihapus.",
  "text: Dismiss": "Tutup",
  "text: No matches": "Tidak ada yang cocok",
  "text: Editing": "Sedang diubah",
  "text: Remove": "Hapus",
  "text: Removed": "Dihapus",
  "text: Added": "Ditambahkan",
  "text: Suggestions": "Pilihan",
  "text: This isn't valid.": "Isian ini tidak sah.",
  "text: That could be two numbers. Write {whole} or {decimal}.": "Itu bisa berarti dua angka. Tulis {whole} atau {decimal}.",
  "text: This page has changed, and your text may not have been saved. You had typed: “{text}”": "Halaman ini berubah, dan tulisan Anda mungkin belum tersimpan. Tadi Anda mengetik: “{text}”",
  "text: Something went wrong.": "Terjadi kesalahan.",
  "text: Cancel": "Batal",
  "text: OK": "Oke",
  "text: Notifications": "Pemberitahuan",
  "text: This page did not load fully.": "Halaman ini belum termuat seluruhnya.",
  "text: This browser is too old for this page, so parts of it may not work.": "Peramban ini terlalu lama untuk halaman ini, jadi sebagian mungkin tidak berfungsi.",
  "text: Reload": "Muat ulang",
  "text: (what you haven't saved will be lost)": "(yang belum disimpan akan hilang)",
  "deps/extra/data_table/pagination.Say.pagination_pages: Pages": "Halaman",
  "deps/extra/data_table/pagination.Say.pagination_page: Page {page, number}": "Halaman {page, number}",
  "deps/extra/data_table/pagination.Say.pagination_number: {page, number}": "{page, number}",
  "deps/extra/data_table/pagination.Say.pagination_previous: Previous page": "Halaman sebelumnya",
  "deps/extra/data_table/pagination.Say.pagination_next: Next page": "Halaman berikutnya"
}
