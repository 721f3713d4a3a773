// Ways to try the advice again: with a slightly smaller sum, or looking further ahead.
import locale
import messages
import ./family
import ./figures { rupiah }
import ./tree { Years }

table Say                                        | text: Literal? {
  near_miss(gap: Text, names: Text, saved: Text) | `If you can find {gap} elsewhere, you could fell {names} instead, and save {saved} of growth.`
  try_sum(sum: Text)                             | `Try {sum}`
  horizon                                        | `Count growth over`
  years(count: Int)                              | `{count} years`
}

Say is translated

const horizons: List<Years> = [3, 5, 10]

pub view NearMiss() {
  live smaller = family.grove.near_miss(family.need)

  if @smaller is some(smaller) {
    gap = rupiah(family.plan.need - smaller.need)
    names = locale.list(smaller.fell.map(found => found.tree.name))
    saved = rupiah(family.plan.growth - smaller.growth)
    <div class="notice near-miss">
      <p>{say(:near_miss(gap, names, saved))}</p>
      <button class="screen-only" on.click={family.set_need(smaller.need)}>
        {say(:try_sum(rupiah(smaller.need)))}
      </button>
    </div>
  }
}

pub view Horizon() {
  <div class="row">
    <span id="horizon" class="muted">{say(:horizon)}</span>
    <div class="segmented" role="group" aria-labelledby="horizon">
      for years in horizons {
        <button aria-pressed={years == family.horizon} on.click={family.set_horizon(years)}>
          {say(:years(years))}
        </button>
      }
    </div>
  </div>
}
