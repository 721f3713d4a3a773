// The first question, and the short answer to it.
import locale
import messages
import ./buyer_name { name_of }
import ./entry { read_rupiah }
import ./family
import ./numbers { rupiah, whole }
import ./slider { Slider }

table Say                                        | text: Literal? {
  question                                       | `How much do you need?`
  unreadable                                     | `Write a sum in rupiah, such as 4,500,000 or 4.5 juta.`
  no_sum                                         | `Start with the sum`
  no_sum_detail                                  | `Say what the fees come to, and measure a few trees that look promising.`
  no_trees                                       | `Now measure your trees`
  no_trees_detail                                | `Add each one that you might sell. The more you add, the better the choice.`
  fell(count: Int)                               | `{count, plural, one {Fell # tree} other {Fell # trees}}`
  covered(names: Text, raised: Text, need: Text) | `{names}: {raised} after cutting costs, which covers {need}.`
  short(amount: Text)                            | `You are {amount} short`
  short_detail(count: Int, raised: Text)         | `{count, plural, =0 {None of the trees that you would sell pays for its own cutting.} one {The one tree that can be sold brings {raised} after cutting costs.} other {All # trees that can be sold bring {raised} after cutting costs.}}`
  all_kept                                       | `Every tree is marked to keep.`
  to_best(count: Int, name: Text)                | `{count, plural, =0 {This is for {name}, and no buyer does better.} other {Sell to {name}, the best buyer.}}`
  to_picked(count: Int, name: Text)              | `{count, plural, =0 {This is for {name}, whom you picked.} other {Sell to {name}, whom you picked.}}`
}

Say is translated

pub view Question() {
  // What's in the field while it's being edited, or while it isn't a sum.
  var typed: Text? = none

  live is_unreadable = @typed is some(text) and not text.is_blank() and read_rupiah(text) is none
  live shown = @typed else if family.need == 0 { "" } else { whole(family.need) }

  // Advice for the part that was readable would mislead, so unreadable text counts as no sum.
  fn enter(text: Str) {
    @typed = text
    family.set_need(read_rupiah(text) else 0)
  }

  <div class="question">
    <label for="need">{say(:question)}</label>
    <div class="input">
      <span>"Rp"</span>
      <input
        id="need"
        inputmode="decimal"
        autocomplete="off"
        aria-invalid={@is_unreadable}
        aria-describedby="need-problem"
        value={@shown}
        on.input={enter(value)}
        on.blur={if not @is_unreadable { @typed = none }}
      />
    </div>
    <Slider on.slide={@typed = none}/>
    <small id="need-problem" class="field-error">
      if @is_unreadable { {say(:unreadable)} }
    </small>
  </div>
}

pub view Verdict() {
  live plan = family.plan
  live names = locale.list(@plan.fell.map(found => found.tree.name))

  <div class="verdict" role="status">
    if @plan.need == 0 {
      <h2>{say(:no_sum)}</h2>
      <p>{say(:no_sum_detail)}</p>
    } else if family.trees.is_empty() {
      <h2>{say(:no_trees)}</h2>
      <p>{say(:no_trees_detail)}</p>
    } else if @plan.shortfall > 0 {
      <h2 class="danger">{say(:short(rupiah(@plan.shortfall)))}</h2>
      if family.trees.all(tree => tree.is_kept) {
        <p>{say(:all_kept)}</p>
      } else {
        <p>{say(:short_detail(@plan.fell.size, rupiah(@plan.raised)))}</p>
      }
      <SellTo/>
    } else {
      <h2>{say(:fell(@plan.fell.size))}</h2>
      <p>{say(:covered(@names, rupiah(@plan.raised), rupiah(@plan.need)))}</p>
      <SellTo/>
    }
  </div>
}

view SellTo() {
  live count = family.plan.fell.size
  live name = name_of(family.buyer)

  if family.has_several_buyers {
    <p class="sell-to">
      if family.picked is none {
        {say(:to_best(@count, @name))}
      } else {
        {say(:to_picked(@count, @name))}
      }
    </p>
  }
}
