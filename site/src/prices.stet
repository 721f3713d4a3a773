// Where the family enters what logs fetch in its village, and what cutting costs.
import messages
import ./buyer_tabs { BuyerTabs }
import ./buyers { Buyer }
import ./family
import ./lengths_field { LengthsField }
import ./market { longest_log, max_rupiah, shortest_allowed }
import ./setting { Setting }
import ./size_grades { SizeGrades }
import ./spare_field { SpareField }

table Say          | text: Literal? {
  title            | `Local prices`
  summary          | `Ask two or three buyers, or a neighbour who has just sold. The advice is only as good as these.`
  costs            | `Cutting costs`
  felling          | `Felling, per tree`
  hauling          | `Hauling, per m³`
  logs             | `Lengths and blemishes`
  shortest         | `Shortest log bought`
  full             | `Full price from`
  short_discount   | `Off for a shorter log`
  blemish_discount | `Off for knots or holes`
  checked          | `We have checked all these figures locally`
}

Say is translated

pub view Prices() {
  <section class="prices part">
    <hgroup>
      <h2>{say(:title)}</h2>
      <p>{say(:summary)}</p>
    </hgroup>
    <BuyerTabs><BuyerSheets buyer={buyer_tabs.shown}/></BuyerTabs>
  </section>
}

view BuyerSheets(buyer: Buyer) {
  <div class="sheets">
    <SizeGrades buyer={buyer}/>
    <Costs buyer={buyer}/>
    <LengthsAndBlemishes buyer={buyer}/>
  </div>
  <label>
    <input
      type="checkbox"
      checked={buyer.has_checked_figures}
      on.change={family.set_checked(buyer.id, checked)}
    />
    {say(:checked)}
  </label>
}

view Costs(buyer: Buyer) {
  <section class="sheet">
    <h3>{say(:costs)}</h3>
    <div class="pairs">
      <Setting
        label={say(:felling)}
        measure={:money}
        amount={buyer.market.felling_per_tree}
        high={max_rupiah}
        on.set={family.change_market(buyer.id, it => it.felling_per_tree = value)}
      />
      <Setting
        label={say(:hauling)}
        measure={:money}
        amount={buyer.market.hauling_per_cubic_metre}
        high={max_rupiah}
        on.set={family.change_market(buyer.id, it => it.hauling_per_cubic_metre = value)}
      />
    </div>
  </section>
}

view LengthsAndBlemishes(buyer: Buyer) {
  <section class="sheet">
    <h3>{say(:logs)}</h3>
    <LengthsField
      lengths={buyer.market.lengths}
      on.set={family.change_market(buyer.id, it => it.lengths = value)}
    />
    <SpareField
      spare={buyer.market.spare}
      on.set={family.change_market(buyer.id, it => it.spare = value)}
    />
    <div class="pairs">
      <LengthLimits buyer={buyer}/>
      <Discounts buyer={buyer}/>
    </div>
  </section>
}

view LengthLimits(buyer: Buyer) {
  if buyer.market.lengths is none {
    <Setting
      label={say(:shortest)}
      measure={:length}
      amount={buyer.market.shortest_log}
      low={shortest_allowed}
      high={longest_log}
      on.set={family.change_market(buyer.id, it => it.shortest_log = value)}
    />
  }
  <Setting
    label={say(:full)}
    measure={:length}
    amount={buyer.market.full_log}
    low={shortest_allowed}
    high={longest_log}
    on.set={family.change_market(buyer.id, it => it.full_log = value)}
  />
}

view Discounts(buyer: Buyer) {
  <Setting
    label={say(:short_discount)}
    measure={:discount}
    amount={buyer.market.short_discount}
    high={100}
    on.set={family.change_market(buyer.id, it => it.short_discount = value)}
  />
  <Setting
    label={say(:blemish_discount)}
    measure={:discount}
    amount={buyer.market.blemish_discount}
    high={100}
    on.set={family.change_market(buyer.id, it => it.blemish_discount = value)}
  />
}
