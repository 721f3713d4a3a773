// The buyers side by side, where the family may pick one.
import fields
import locale
import messages
import extra/data_table
import ./buyer_name { name_of }
import ./buyers { Buyer }
import ./family
import ./numbers { rupiah }
import ./plan { Plan }

table Say                | text: Literal? {
  title                  | `Whom to sell to`
  summary(years: Int)    | `All the felled trees go to one buyer. What's given up is {years} years of growth, and includes a better price elsewhere.`
  buyer                  | `Buyer`
  trees                  | `Trees to fell`
  no_trees               | `None`
  raised                 | `After costs`
  growth                 | `Given up`
  shortfall              | `Short by`
  best                   | `Best`
  picked                 | `Your pick`
  actions                | `Pick a buyer`
  pick                   | `Pick`
  pick_buyer(name: Text) | `Pick {name}`
  unpick                 | `Back to the best`
}

Say is translated

data BuyerRow {
  id: Int,
  buyer: Text,
  trees: Text,
  raised: Text,
  growth: Text,
  shortfall: Text,
  is_best: Bool,
  is_picked: Bool,
}

BuyerRow is fields.Fields

fn BuyerRow.of(buyer: Buyer, plan: Plan, is_best: Bool) -> BuyerRow {
  names = plan.fell.map(found => found.tree.name)
  BuyerRow {
    id: buyer.id,
    buyer: name_of(buyer),
    trees: if names.is_empty() { say(:no_trees) } else { locale.list(names) },
    raised: rupiah(plan.raised),
    growth: rupiah(plan.growth),
    shortfall: if plan.shortfall > 0 { rupiah(plan.shortfall) } else { "–" },
    is_best,
    is_picked: family.buyers.picked == buyer.id,
  }
}

pub view BuyerTable() {
  live plans = family.comparison.plans

  // With nothing to fell, the rows all tie, and the first is only the best by its place.
  live has_best = @plans.any(plan => not plan.fell.is_empty())
  live rows = List.filled_by(
    @plans.size,
    at => BuyerRow.of(
      family.buyers.all[at],
      @plans[at],
      @has_best and at == family.comparison.best,
    ),
  )
  live is_any_short = @plans.any(plan => plan.shortfall > 0)
  live columns = [
    data_table.column("buyer", say(:buyer), sortable: false, cell_class: "wrap"),
    data_table.column("trees", say(:trees), sortable: false, cell_class: "wrap"),
    data_table.column("raised", say(:raised), sortable: false, numeric: true),
    data_table.column("growth", say(:growth), sortable: false, numeric: true),
    data_table.column("shortfall", say(:shortfall), sortable: false, numeric: true),
    data_table.actions_column(say(:actions), width: 180),
  ].filter(column => @is_any_short or column.field != "shortfall")
  live table = data_table.table(@rows, row => "{row.id}", @columns)

  <section class="comparison part">
    <hgroup>
      <h2>{say(:title)}</h2>
      <p>{say(:summary(family.horizon))}</p>
    </hgroup>
    <div class="sheet">
      <data_table.Table table={@table} label={say(:title)}>
        view cell(row, field) {
          match field {
            "buyer" => <Marked row={row}/>
            "actions" => <PickButton row={row}/>
            else => "{@table.cell_text(row, field)}"
          }
        }
      </data_table.Table>
    </div>
  </section>
}

view Marked(row: BuyerRow) {
  <span class="marked">
    <strong>{row.buyer}</strong>
    if row.is_best { <span class="badge success">{say(:best)}</span> }
    if row.is_picked { <span class="badge primary">{say(:picked)}</span> }
  </span>
}

// It's one button either way, so that it keeps the focus.
view PickButton(row: BuyerRow) {
  <button
    class="small screen-only"
    aria-label={if row.is_picked { say(:unpick) } else { say(:pick_buyer(row.buyer)) }}
    on.click={family.pick(if row.is_picked { none } else { row.id })}
  >
    if row.is_picked { {say(:unpick)} } else { {say(:pick)} }
  </button>
}
