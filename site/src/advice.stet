// The advice in full: the trees to fell, and those that are better left.
import icons { Icon }
import messages
import ./appraisal { Appraisal }
import ./asking_view { Asking }
import ./buyer_name { WhoseFigures }
import ./comparison_view { BuyerTable }
import ./family
import ./numbers { rupiah }
import ./sawing_view { Sawing }
import ./tree { Tree }
import ./undo
import ./waiting { Waiting, describe_upgrade }
import ./what_if { Horizon, NearMiss }

table Say                                  | text: Literal? {
  to_fell                                  | `To fell`
  none_to_fell                             | `There's no tree to fell.`
  least_growth(growth: Text, years: Int)   | `These would have gained {growth} in {years} years. No other choice covers your sum and gives up less.`
  least_for_pick(growth: Text, years: Int) | `These would have gained {growth} in {years} years. No other choice covers your sum from this buyer and gives up less.`
  all_there_is(growth: Text, years: Int)   | `These don't cover your sum, and would have gained {growth} in {years} years.`
  gives_up(growth: Text)                   | `Gives up {growth} of growth`
  if_it_stood                              | `This one is close to a better price.`
  keep_instead                             | `Keep it instead`
  keep_instead_of(name: Text)              | `Keep it instead: {name}`
  kept(name: Text)                         | `{name} is marked to keep.`
  print                                    | `Print`
}

Say is translated

pub view Advice() {
  <div class="advice">
    if family.has_several_buyers { <BuyerTable/> }
    <ToFell/>
    <div class="beside">
      if not family.plan.fell.is_empty() { <Asking/> }
      <Waiting/>
    </div>
  </div>
}

view ToFell() {
  live plan = family.plan

  <section class="to-fell part" tabindex="-1">
    <hgroup>
      <h2>{say(:to_fell)}</h2>
      <p>
        if @plan.fell.is_empty() {
          {say(:none_to_fell)}
        } else if @plan.shortfall > 0 {
          {say(:all_there_is(rupiah(@plan.growth), family.horizon))}
        } else if family.comparison.advised != family.comparison.best {
          {say(:least_for_pick(rupiah(@plan.growth), family.horizon))}
        } else {
          {say(:least_growth(rupiah(@plan.growth), family.horizon))}
        }
      </p>
      <WhoseFigures/>
    </hgroup>
    if not @plan.fell.is_empty() {
      <div class="row screen-only">
        <Horizon/>
        <button class="small end" on.click={Window.print()}>
          <Icon name={icons.printer}/>{say(:print)}
        </button>
      </div>
    }
    <NearMiss/>
    for found in @plan.fell key found.tree.id { <FelledTree found={found}/> }
  </section>
}

action keep_instead(take tree: Tree) {
  overlap if running

  family.set_kept(tree.id, true)
  if await undo.offer(say(:kept(tree.name))) { family.set_kept(tree.id, false) }
}

view FelledTree(found: Appraisal) {
  <article class="sheet">
    <header>
      <h3>{found.tree.name}</h3>
      <button
        class="small screen-only"
        aria-label={say(:keep_instead_of(found.tree.name))}
        on.click={keep_instead(found.tree)}
      >
        <Icon name={icons.shield_check}/>{say(:keep_instead)}
      </button>
      <p class="muted">{say(:gives_up(rupiah(found.growth)))}</p>
    </header>
    if found.upgrade is some(upgrade) {
      <p class="alert warning">"{say(:if_it_stood)} {describe_upgrade(found, upgrade)}"</p>
    }
    <Sawing found={found}/>
  </article>
}
