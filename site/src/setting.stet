// A field for one number among the prices, which is saved as it's typed.
import messages
import ./entry { read_metres, read_rupiah, read_whole }
import ./field { Field }
import ./numbers { metres, whole }
import ./typing { typing }

table Say                                    | text: Literal? {
  refused(low: Text, high: Text, kept: Text) | `Give a number from {low} to {high}. Until then, {kept} is used.`
  fits_now(kept: Text)                       | `That fits now, so enter it again. Until then, {kept} is used.`
}

Say is translated

pub table Measure | unit: Str {
  money           | ""
  length          | "m"
  diameter        | "cm"
  discount        | "%"
}

fn Measure.read_between(self, typed: Str, low: Int, high: Int) -> Int? {
  amount = try match self {
    :money => read_rupiah(typed)
    :length => read_metres(typed)
    :diameter | :discount => read_whole(typed)
  }

  if low <= amount <= high { amount } else { none }
}

fn Measure.show(self, amount: Int) -> Text {
  if self is :length { metres(amount) } else { whole(amount) }
}

// `on.set` is given an amount from `low` to `high`, or else the one from before.
pub view Setting(label: Str, measure: Measure, amount: Int, low: Int = 0, high: Int, on.set: Int) {
  live field = typing(amount)

  // A neighbouring grade may since have made room for text that was turned down. That isn't taken
  // unasked, since the neighbour may be only half typed.
  live problem: Text? = match @field.text.map(text => measure.read_between(text, low, high)) {
    some(none) => say(:refused(measure.show(low), measure.show(high), measure.show(amount)))
    some(some(entered)) if entered != amount => say(:fits_now(measure.show(amount)))
    else => none
  }

  fn enter(text: Str) {
    on.set(@field.enter(text, measure.read_between(text, low, high)))
  }

  fn enter_again() {
    entered = measure.read_between(@field.text else return, low, high) else return
    on.set(entered)
    @field.finish()
  }

  fn finish() { @field.finish(is_refused: @problem is not none) }

  <Field
    label={label}
    unit={measure.unit}
    is_money={measure is :money}
    problem={@problem}
    inputmode="decimal"
    value={@field.text else measure.show(amount)}
    on.input={enter(value)}
    on.keydown.enter={enter_again()}
    on.change={finish()}
    on.blur={finish()}
  />
}
