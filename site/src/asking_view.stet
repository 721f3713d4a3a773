// The price to ask, with a place to try a buyer's offer.
import messages
import ./asking { Judgement, Sale, quote, room_to_bargain }
import ./entry { read_rupiah }
import ./family
import ./numbers { rupiah }
import ./segmented { Segmented }

table Say                   | text: Literal? {
  title                     | `Your asking price`
  summary(count: Int)       | `{count, plural, one {For the one tree} other {For the # trees together}}, at the prices that are entered here.`
  who_cuts                  | `Who fells and hauls`
  standing                  | `The buyer cuts`
  as_logs                   | `I cut and haul`
  open_at                   | `Open at`
  fair                      | `Fair price`
  costs                     | `Your cutting costs`
  left                      | `Left for you`
  room(percent: Int)        | `The fair price and {percent}% for bargaining, rounded up.`
  offer                     | `Had an offer? Try it here`
  unreadable                | `Write the offer in rupiah, such as 4,000,000 or 4 juta.`
  is_fair                   | `That's a fair offer.`
  is_low(amount: Text)      | `That's {amount} below the fair price.`
  covers                    | `It covers your sum.`
  falls_short(amount: Text) | `It leaves you {amount} short.`
}

Say is translated

table sale_name(sale: Sale) -> Text {
  :standing => say(:standing)
  :as_logs  => say(:as_logs)
}

// These outlast the view, so that a look at the trees or the prices doesn't lose them.
var sale = Sale.standing
var offer = ""

live prices = quote(family.plan, @sale)

pub view Asking() {
  <section class="asking part">
    <hgroup>
      <h2>{say(:title)}</h2>
      <p>{say(:summary(family.plan.fell.size))}</p>
    </hgroup>
    <div class="sheet">
      <Segmented
        aria-label={say(:who_cuts)}
        choices={Sale.all}
        chosen={@sale}
        on.choose={@sale = value}
      >
        view label(choice) { {sale_name(choice)} }
      </Segmented>
      <p class="opening">
        <span>{say(:open_at)}</span>
        <strong>{rupiah(@prices.asking)}</strong>
        <small>{say(:room(room_to_bargain))}</small>
      </p>
      <dl>
        <div><dt>{say(:fair)}</dt><dd>{rupiah(@prices.fair)}</dd></div>
        if @sale is :as_logs {
          <div><dt>{say(:costs)}</dt><dd>{rupiah(@prices.costs)}</dd></div>
          <div><dt>{say(:left)}</dt><dd>{rupiah(family.plan.raised)}</dd></div>
        }
      </dl>
      <Offer/>
    </div>
  </section>
}

view Offer() {
  <div class="offer screen-only">
    <label for="offer">{say(:offer)}</label>
    <div class="input">
      <span>"Rp"</span>
      <input id="offer" inputmode="decimal" autocomplete="off" value={edit @offer}/>
    </div>
    <div role="status">
      if read_rupiah(@offer) is some(amount) {
        <Answer judgement={@prices.judge(amount, family.plan.need)}/>
      } else if not @offer.is_blank() {
        <p class="muted">{say(:unreadable)}</p>
      }
    </div>
  </div>
}

view Answer(judgement: Judgement) {
  live is_fair = judgement.below_fair == 0
  live covers = judgement.shortfall == 0
  live fairness = if @is_fair { say(:is_fair) } else { say(:is_low(rupiah(judgement.below_fair))) }
  live cover = if @covers { say(:covers) } else { say(:falls_short(rupiah(judgement.shortfall))) }

  <p
    class="alert"
    class.success={@is_fair and @covers}
    class.warning={@is_fair != @covers}
    class.danger={not @is_fair and not @covers}
  >
    "{@fairness} {@cover}"
  </p>
}
