// The table of all the family's trees.
import fields
import icons { Icon }
import messages
import extra/data_table
import ./appraisal { Appraisal }
import ./buyer_name { WhoseFigures }
import ./editor { add_tree, edit_tree }
import ./family
import ./grove_view { FateBadge }
import ./numbers { metres, rupiah }
import ./plan { Fate }
import ./undo

table Say                        | text: Literal? {
  title                          | `Your trees`
  summary                        | `Measure the ones that look promising. A tree that you mark to keep is never proposed.`
  add                            | `Add a tree`
  empty                          | `Take a tape and a long bamboo pole out to the trees. You need each one's girth at chest height, and how high its trunk runs straight.`
  name                           | `Tree`
  fate                           | `Advice`
  girth                          | `Girth`
  height                         | `Straight height`
  worth                          | `Worth now`
  growth(years: Int)             | `Gain in {years} years`
  keep                           | `Keep`
  keep_tree(name: Text)          | `Keep {name}`
  actions                        | `Change or remove`
  edit_tree(name: Text)          | `Change {name}`
  remove(name: Text)             | `Remove {name}`
  total(count: Int, worth: Text) | `{count, plural, one {# tree} other {# trees}}, worth {worth} in all after cutting costs.`
}

Say is translated

data TreeRow {
  id: Int,
  name: Text,
  fate: Fate,
  girth: Int,
  height: Int,
  worth: Int,
  growth: Int,
  is_kept: Bool,
}

TreeRow is fields.Fields

fn TreeRow.of(found: Appraisal) -> TreeRow {
  tree = found.tree
  TreeRow {
    id: tree.id,
    name: tree.name,
    fate: family.plan.fate_of(tree.id),
    girth: tree.girth,
    height: tree.height,
    worth: found.worth(),
    growth: found.growth,
    is_kept: tree.is_kept,
  }
}

action remove_tree(id: Int) {
  overlap if running

  tree = family.remove_tree(id) else return
  if await undo.offer_for_removal(tree.name) { family.restore_tree(tree) }
}

pub view TreeList() {
  live rows = family.grove.trees.map(TreeRow.of)
  live columns = [
    data_table.column("name", say(:name)),
    data_table.column("fate", say(:fate), cell_class: "card-top"),
    data_table.column("girth", say(:girth)),
    data_table.column("height", say(:height)),
    data_table.column("worth", say(:worth)),
    data_table.column("growth", say(:growth(family.horizon))),
    data_table.column("is_kept", say(:keep)),
    data_table.actions_column(say(:actions), width: 96),
  ]
  live table = data_table.table(@rows, row => "{row.id}", @columns)

  <section class="tree-list part" tabindex="-1">
    <header>
      <hgroup>
        <h2>{say(:title)}</h2>
        <p>{say(:summary)}</p>
      </hgroup>
      <button class="primary" on.click={add_tree()}><Icon name={icons.plus}/>{say(:add)}</button>
    </header>
    if @rows.is_empty() {
      <div class="empty"><Icon name={icons.ruler}/><p>{say(:empty)}</p></div>
    } else {
      <div class="sheet">
        <data_table.Table table={@table} label={say(:title)}>
          view cell(row, field) { <Cell row={row} field={field}/> }
        </data_table.Table>
        if @table.page_count > 1 { <data_table.Footer table={@table}/> }
        <p class="total muted">{say(:total(@rows.size, rupiah(@rows.sum(row => row.worth))))}</p>
        <WhoseFigures/>
      </div>
    }
  </section>
}

view Cell(row: TreeRow, field: Str) {
  match field {
    "name" => <strong>{row.name}</strong>
    "fate" => <FateBadge fate={row.fate}/>
    "girth" => "{row.girth} cm"
    "height" => "{metres(row.height)} m"
    "worth" => "{rupiah(row.worth)}"
    "growth" => "{rupiah(row.growth)}"
    "is_kept" => <input
      type="checkbox"
      aria-label={say(:keep_tree(row.name))}
      checked={row.is_kept}
      on.change={family.set_kept(row.id, checked)}
    />
    else => <RowButtons row={row}/>
  }
}

view RowButtons(row: TreeRow) {
  <div class="row-buttons">
    <button
      class="ghost icon"
      aria-label={say(:edit_tree(row.name))}
      on.click={if family.find_tree(row.id) is some(tree) { edit_tree(tree) }}
    >
      <Icon name={icons.pencil}/>
    </button>
    <button class="ghost icon" aria-label={say(:remove(row.name))} on.click={remove_tree(row.id)}>
      <Icon name={icons.trash_2}/>
    </button>
  </div>
}
