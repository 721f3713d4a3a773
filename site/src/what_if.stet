// Ways to try the advice again: with a slightly smaller sum, or looking further ahead.
import locale
import messages
import ./buyer_name { name_of }
import ./family
import ./market { Rupiah }
import ./numbers { rupiah }
import ./segmented { Segmented }
import ./tree { Years }
import ./undo

table Say                                        | text: Literal? {
  near_miss(gap: Text, names: Text, saved: Text) | `If you can find {gap} elsewhere, you could fell {names} instead, and save {saved} of growth.`
  near_miss_with(gap: Text, names: Text, buyer: Text, saved: Text) | `If you can find {gap} elsewhere, you could sell {names} to {buyer} instead, and save {saved} of growth.`
  try_sum(sum: Text)                             | `Try {sum}`
  tried(sum: Text)                               | `Your sum is now {sum}.`
  changed_since                                  | `The sum has been changed since, so it stays as it is.`
  horizon                                        | `Count growth over`
  years(count: Int)                              | `{count} years`
}

Say is translated

const horizons: List<Years> = [3, 5, 10]

action try_sum(sum: Rupiah) {
  overlap if running

  change = family.change_sum(sum)
  if await undo.offer(say(:tried(rupiah(sum)))) {
    if not family.undo_sum(change) { undo.refuse(say(:changed_since)) }
  }
}

pub view NearMiss() {
  live hint = family.survey.near_miss(family.need, family.picked)

  if @hint is some(hint) {
    smaller = hint.plan()
    gap = rupiah(family.plan.need - smaller.need)
    names = locale.list(smaller.fell.map(found => found.tree.name))
    saved = rupiah(family.plan.growth - smaller.growth)
    <div class="notice near-miss">
      <p>
        if hint.advised == family.comparison.advised {
          {say(:near_miss(gap, names, saved))}
        } else {
          {say(:near_miss_with(gap, names, name_of(family.buyers.all[hint.advised]), saved))}
        }
      </p>
      <button class="screen-only" on.click={try_sum(smaller.need)}>
        {say(:try_sum(rupiah(smaller.need)))}
      </button>
    </div>
  }
}

pub view Horizon() {
  <div class="row">
    <span id="horizon" class="muted">{say(:horizon)}</span>
    <Segmented
      aria-labelledby="horizon"
      is_compact={true}
      choices={horizons}
      chosen={family.horizon}
      on.choose={family.set_horizon(value)}
    >
      view label(years) { {say(:years(years))} }
    </Segmented>
  </div>
}
