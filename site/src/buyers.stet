// The buyers that the family has asked, and the one that it has picked, if any.
import json { Json }
import unicode
import ./market { Grade, Market, Restored }
import ./names { NameProblem, Named }

pub const max_buyers = 4

pub data Buyer {
  key id: Int,
  name: Text,
  market: Market,
  // A local figure may well be the same as the example's, and only the family can tell.
  has_checked_figures: Bool = false,
}

// The name that a buyer starts with. It's saved in English, and shown in the reader's language.
pub fn numbered(number: Int) -> Text { "Buyer {number}" }

// The key of "Pembeli ", which is how catalogs/id.json starts buyer_name.stet's `numbered`. The two
// have to match, or two buyers could look alike in Indonesian, and buyer_tabs.tests checks that.
const numbered_in_indonesian = "pembeli "

pub Buyer is Named {
  fn id(self) -> Int { @id }
  fn name(self) -> Str { @name }

  // "Pembeli 2" counts as "Buyer 2".
  fn key(name: Str) -> Text {
    plain = names.key_of(name)
    number = plain.strip_prefix(numbered_in_indonesian)?.to_int() else return plain
    "buyer {number}"
  }
}

// The ids rise along the list, and none is given out twice. So an Undo finds its own buyer, and a
// buyer that comes back finds its own place.
pub type Buyers { pub readonly all: List<Buyer>, pub readonly picked: Int?, last_id: Int }
  claim 1 <= @all.size <= max_buyers
  // allow(slow-guard): There are at most four buyers.
  claim every later in 0..@all.size {
    @all[later].id <= @last_id and every earlier in 0..later { @all[earlier].id < @all[later].id }
  }

  claim if @picked is some(id) { @all.any(buyer => buyer.id == id) }

  // A pick outlasts every other change, even one that's added later.
  claim every method except [pick, remove] {
    if (old self).picked is not none { @picked == (old self).picked }
  }

  claim every method { names.has_no_new_namesakes(@all, (old self).all) }

pub Buyers is Json

spec fn have_different_names(buyers: Buyers) -> Bool {
  every a in buyers.all {
    every b in buyers.all { a.id == b.id or Buyer.key(a.name) != Buyer.key(b.name) }
  }
}

pub fn Buyers.only(market: Market, has_checked_figures: Bool = false) -> Buyers {
  claim result.all == [Buyer { id: 1, name: "Buyer 1", market, has_checked_figures }]
  claim result.picked is none

  first = Buyer { id: 1, name: "Buyer 1", market, has_checked_figures }
  Buyers { all: [first], picked: none, last_id: 1 }
}

pub fn Buyers.find(self, id: Int) -> Buyer? { @all.first_where(buyer => buyer.id == id) }

fn Buyers.position_of(self, id: Int) -> Size? { @all.find_where(buyer => buyer.id == id) }

pub fn Buyers.markets(self) -> List<Market> { @all.map(buyer => buyer.market) }

pub fn Buyers.picked_position(self) -> Size? {
  claim (result is none) == (@picked is none)
  claim if result is some(at) { at < @all.size and @all[at].id == @picked }

  @position_of(try @picked)
}

// None goes back to the best. A buyer that another tab has just removed can't be picked.
pub fn Buyers.pick(edit self, id: Int?) {
  spec is_gone = id is some(wanted) and (old self).find(wanted) is none
  claim @all == old @all and @picked == if is_gone { old @picked } else { id }

  if id is some(wanted) and @position_of(wanted) is none { return }
  @picked = id
}

// Returns the copy's id.
pub fn Buyers.add_copy(edit self, of: Int) -> Int? {
  claim (result is none) == (old @all.size == 4 or (old self).find(of) is none)
  claim if result is some(id) and (old self).find(of) is some(original) {
    name = numbered(names.free_number(1, numbered, id, old @all))
    id > old @last_id
      and @all
        == old @all + [Buyer { id, name, market: original.market, has_checked_figures: false }]
      and @picked == old @picked
  } else {
    self == old self
  }

  if @all.size == max_buyers { return none }
  at = try @position_of(of)
  id = @last_id + 1
  number = names.free_number(1, numbered, id, @all)
  @all.push(Buyer { id, name: numbered(number), market: @all[at].market })
  @last_id = id
  id
}

pub fn Buyers.name_problem(self, id: Int, typed: Str) -> NameProblem? {
  names.problem_with(unicode.trim(typed), id, @all)
}

pub fn Buyers.rename(edit self, id: Int, typed: Str) {
  spec name = unicode.trim(typed)
  claim if names.is_blank(name) or names.is_taken(name, id, old @all) {
    self == old self
  } else {
    @all == (old @all).map(buyer => if buyer.id == id { Buyer { ..buyer, name } } else { buyer })
  }

  if @name_problem(id, typed) is not none { return }
  if @position_of(id) is some(at) { @all[at].name = unicode.trim(typed) }
}

pub fn Buyers.set_checked(edit self, id: Int, is_checked: Bool) {
  claim @picked == old @picked
  claim @all == (old @all).map(buyer => if buyer.id == id {
    Buyer { ..buyer, has_checked_figures: is_checked }
  } else {
    buyer
  })

  if @position_of(id) is some(at) { @all[at].has_checked_figures = is_checked }
}

pub fn Buyers.change_market(edit self, id: Int, make_change: fn(edit Market)) {
  claim differ_only_in_figures_of(id, self, old self)

  if @position_of(id) is some(at) { make_change(edit @all[at].market) }
}

spec fn differ_only_in_figures_of(id: Int, now: Buyers, before: Buyers) -> Bool {
  now.picked == before.picked
    and now.all.size == before.all.size
    and every at, buyer in before.all {
      now.all[at]
        == if buyer.id == id { Buyer { ..buyer, market: now.all[at].market } } else { buyer }
    }
}

// Returns the grade as it was, for Undo.
pub fn Buyers.remove_largest_grade(edit self, id: Int) -> Grade? {
  claim differ_only_in_figures_of(id, self, old self)

  @all[try @position_of(id)].market.grades.remove_largest()
}

// Returns none if the grade's buyer has gone.
pub fn Buyers.restore_grade(edit self, id: Int, removed: Grade) -> Restored? {
  claim (result is none) == ((old self).find(id) is none)
  claim differ_only_in_figures_of(id, self, old self)
  claim if (old self).find(id) is some(buyer) {
    (market, restored) = with_grade_back(buyer.market, removed)
    @find(id)?.market == market and result == restored
  }

  @all[try @position_of(id)].market.grades.restore(removed)
}

spec fn with_grade_back(market: Market, removed: Grade) -> (Market, Restored) {
  var changed = market
  restored = changed.grades.restore(removed)
  (changed, restored)
}

pub data Removed { buyer: Buyer, was_picked: Bool }

// Returns the buyer as it was, for Undo. The last one stays.
pub fn Buyers.remove(edit self, id: Int) -> Removed? {
  claim (result is none) == (old @all.size == 1 or (old self).find(id) is none)
  claim if result is some(removed) {
    removed.buyer == (old self).find(id)
      and removed.was_picked == (old @picked == id)
      and @all == (old @all).filter(buyer => buyer.id != id)
      and @picked == if removed.was_picked { none } else { old @picked }
  } else {
    self == old self
  }

  if @all.size == 1 { return none }
  buyer = @all.remove(try @position_of(id))
  was_picked = @picked == id
  if was_picked { @picked = none }
  Removed { buyer, was_picked }
}

pub type Comeback = back | name_taken | too_many

// Undoes a removal. The buyer may be back already, if two tabs' saves have crossed.
pub fn Buyers.restore(edit self, removed: Removed) -> Comeback {
  spec is_gone = (old self).find(removed.buyer.id) is none
  spec is_taken = any buyer in old @all { Buyer.key(buyer.name) == Buyer.key(removed.buyer.name) }
  claim (result is :name_taken) == (is_gone and is_taken)
  claim (result is :too_many) == (is_gone and not is_taken and old @all.size == 4)
  claim if is_gone and result is :back {
    @all.has(removed.buyer)
      and @all.filter(buyer => buyer.id != removed.buyer.id) == old @all
      and @picked
        == if removed.was_picked and old @picked is none {
          some(removed.buyer.id)
        } else {
          old @picked
        }
  } else {
    self == old self
  }

  id = removed.buyer.id
  if @position_of(id) is not none { return :back }
  if names.is_taken(removed.buyer.name, id, @all) { return :name_taken }
  if @all.size == max_buyers { return :too_many }
  @all.insert(@all.find_where(buyer => buyer.id > id) else @all.size, removed.buyer)
  @last_id = max(@last_id, id)
  if removed.was_picked and @picked is none { @picked = id }
  :back
}

pub proof fn undoing_a_removal_at_once_changes_nothing(buyers: Buyers, id: Int) {
  claim if have_different_names(buyers) { removed_and_restored(buyers, id) == buyers }
  claim grade_removed_and_restored(buyers, id) == buyers
}

spec fn removed_and_restored(buyers: Buyers, id: Int) -> Buyers {
  var changed = buyers
  if changed.remove(id) is some(removed) { _ = changed.restore(removed) }
  changed
}

spec fn grade_removed_and_restored(buyers: Buyers, id: Int) -> Buyers {
  var changed = buyers
  if changed.remove_largest_grade(id) is some(removed) { _ = changed.restore_grade(id, removed) }
  changed
}
