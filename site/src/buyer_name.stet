// What a buyer is called on the page.
import messages
import ./buyers { Buyer, max_buyers, numbered }
import ./family

// A translation of `numbered` has to be known to buyers.stet, which counts it as the same name.
table Say               | text: Literal? {
  numbered(number: Int) | `Buyer {number}`
  whose(name: Text)     | `These figures are for {name}. The gain from standing includes a better price elsewhere.`
}

Say is translated

pub fn name_of(buyer: Buyer) -> Text {
  for number in 1..=max_buyers {
    if buyer.name == numbered(number) { return say(:numbered(number)) }
  }

  buyer.name
}

// This goes wherever a tree's figures are shown.
pub view WhoseFigures() {
  if family.has_several_buyers {
    <p class="whose muted">{say(:whose(name_of(family.buyer)))}</p>
  }
}
