// Where buyers are added, named and removed, and one of them is put on show.
import icons { Icon }
import messages
import widgets/tabs
import ./buyer_name { name_of }
import ./buyers { Buyer, max_buyers }
import ./family
import ./field { Field }
import ./names { NameProblem }
import ./typing { typing }
import ./undo

table Say                          | text: Literal? {
  buyers                           | `Buyers`
  add                              | `Add a buyer`
  name                             | `Buyer's name`
  blank(kept: Text)                | `Give the buyer a name. Until then, {kept} is used.`
  taken(kept: Text)                | `Another buyer has this name. Until it's changed, {kept} is used.`
  remove                           | `Remove this buyer`
  name_taken(name: Text)           | `{name} can't come back, since another buyer has that name.`
  too_many(name: Text, count: Int) | `{name} can't come back, since there are already {count} buyers.`
}

Say is translated

// This isn't saved, and no advice depends on it.
var shown_id: Int? = none

pub live shown =
  family.buyers.all.first_where(buyer => buyer.id == @shown_id) else family.buyers.all[0]

pub fn show(id: Int) { @shown_id = id }

action add_buyer() {
  restart if running

  show(family.add_buyer(@shown.id) else return)
  await next_draw()
  Window.focus("buyer-name")
}

action remove_buyer(id: Int) {
  overlap if running

  removed = family.remove_buyer(id) else return
  name = name_of(removed.buyer)
  if await undo.offer_for_removal(name) {
    match family.restore_buyer(removed) {
      :back => show(id)
      :name_taken => undo.refuse(say(:name_taken(name)))
      :too_many => undo.refuse(say(:too_many(name, max_buyers)))
    }
  }
}

pub view BuyerTabs(children: view()) {
  <div class="buyers">
    <tabs.Tabs
      id="buyers"
      aria-label={say(:buyers)}
      items={family.buyers.all.map(buyer => buyer.id)}
      selected={@shown.id}
      on.select={show(value)}
    >
      view label(id) {
        if family.buyers.find(id) is some(buyer) { <span class="tab-name">{name_of(buyer)}</span> }
      }
    </tabs.Tabs>
    if family.buyers.all.size < max_buyers {
      <button class="small" on.click={add_buyer()}><Icon name={icons.plus}/>{say(:add)}</button>
    }
  </div>
  <tabs.Panel id="buyers">
    // The key keeps one buyer's refused text out of another's fields.
    <div key={@shown.id} class="part">
      <div class="naming">
        <NameField buyer={@shown}/>
        if family.has_several_buyers {
          <button class="small ghost" on.click={remove_buyer(@shown.id)}>{say(:remove)}</button>
        }
      </div>
      children()
    </div>
  </tabs.Panel>
}

view NameField(buyer: Buyer) {
  var refused: NameProblem? = none

  live field = typing(buyer.name)
  live problem: Text? = match @refused {
    some(:blank) => say(:blank(name_of(buyer)))
    some(:taken) => say(:taken(name_of(buyer)))
    none => none
  }

  fn enter(text: Str) {
    @refused = family.buyers.name_problem(buyer.id, text)
    family.rename_buyer(buyer.id, @field.enter(text, if @refused is none { text } else { none }))
  }

  fn finish() { @field.finish(is_refused: @refused is not none) }

  <Field
    id="buyer-name"
    label={say(:name)}
    problem={@problem}
    value={@field.text else name_of(buyer)}
    on.input={enter(value)}
    on.change={finish()}
    on.blur={finish()}
  />
}
