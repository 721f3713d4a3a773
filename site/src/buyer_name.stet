// What a buyer is called on the page.
import messages
import ./buyers { Buyer, max_buyers, numbered }

table Say | text: Literal? {
  numbered(number: Int) | `Buyer {number}`
}

Say is translated

pub fn name_of(buyer: Buyer) -> Text {
  for number in 1..=max_buyers {
    if buyer.name == numbered(number) { return say(:numbered(number)) }
  }

  buyer.name
}
