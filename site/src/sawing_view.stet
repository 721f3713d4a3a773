// How one tree is sawn, and what that leaves the family with.
import fields
import messages
import extra/data_table { Query }
import ./appraisal { Appraisal }
import ./family
import ./logs { Log }
import ./numbers { cubic_metres, metres, rupiah }
import ./trunk_view { TrunkView }

table Say                | text: Literal? {
  logs_of(name: Text)    | `Logs of {name}`
  span                   | `From the ground`
  paid_as(length: Text)  | `paid as {length} m`
  narrow_end             | `Narrow end`
  grade                  | `Grade`
  price                  | `Price`
  short(grade: Text)     | `{grade}, short`
  blemished(grade: Text) | `{grade}, blemished`
  spare(cm: Int)         | `This buyer wants {cm} cm spare on each log. The heights to saw at include it.`
  no_logs                | `No part of this trunk makes a log that pays for its hauling.`
  logs                   | `Logs`
  costs                  | `Cutting costs`
  net                    | `Left for you`
}

Say is translated

data LogRow { span: Text, paid_as: Text, narrow_end: Text, grade: Text, volume: Text, price: Text }
LogRow is fields.Fields

fn LogRow.of(log: Log) -> LogRow {
  var grade = family.grade_name(log.rank)
  if log.is_short { grade = say(:short(grade)) }
  if log.is_blemished { grade = say(:blemished(grade)) }
  LogRow {
    span: "{metres(log.from)}–{metres(log.to)} m",
    paid_as: say(:paid_as(metres(log.paid_length))),
    narrow_end: "{log.narrow_end} cm",
    grade,
    volume: cubic_metres(log.litres),
    price: rupiah(log.price),
  }
}

pub view Sawing(found: Appraisal) {
  live spare = family.buyer.market.spare
  live columns = [
    data_table.column("span", say(:span), sortable: false),
    data_table.column("narrow_end", say(:narrow_end), sortable: false),
    data_table.column("grade", say(:grade), sortable: false, cell_class: "wrap"),
    data_table.column("volume", "m³", sortable: false, numeric: true),
    data_table.column("price", say(:price), sortable: false, numeric: true),
  ]
  live table =
    data_table.table(found.logs.map(LogRow.of), row => row.span, @columns, Query { page_size: 100 })

  <div class="sawing">
    <TrunkView trunk={found.tree.trunk_after(0)} logs={found.logs}/>
    if @spare > 0 { <p class="spare">{say(:spare(@spare * 10))}</p> }
    if found.logs.is_empty() {
      <p class="muted">{say(:no_logs)}</p>
    } else {
      <data_table.Table
        table={@table}
        label={say(:logs_of(found.tree.name))}
        cards={false}
        class="log-table"
      >
        // A phone has no room for another column.
        view cell(row, field) {
          "{@table.cell_text(row, field)}"
          if field == "span" and @spare > 0 { " " <small class="paid-as">{row.paid_as}</small> }
        }
      </data_table.Table>
      <dl class="sums">
        <div><dt>{say(:logs)}</dt><dd>{rupiah(found.price)}</dd></div>
        <div><dt>{say(:costs)}</dt><dd>{rupiah(found.costs)}</dd></div>
        <div><dt>{say(:net)}</dt><dd>{rupiah(found.net())}</dd></div>
      </dl>
    }
  </div>
}
