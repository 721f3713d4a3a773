// A field for one number among the prices, which is saved as soon as it's left.
import locale
import messages
import ./entry { read_metres, read_rupiah, read_whole }
import ./field { Field }
import ./figures { metres }

table Say                                    | text: Literal? {
  refused(low: Text, high: Text, kept: Text) | `Give a number from {low} to {high}. Until then, {kept} is used.`
}

Say is translated

pub table Measure | unit: Str {
  money           | ""
  length          | "m"
  diameter        | "cm"
  discount        | "%"
}

fn Measure.read(self, typed: Str) -> Int? {
  match self {
    :money => read_rupiah(typed)
    :length => read_metres(typed)
    :diameter | :discount => read_whole(typed)
  }
}

fn Measure.show(self, amount: Int) -> Text {
  if self is :length { metres(amount) } else { locale.number(amount) }
}

// `on.set` is only given amounts from `low` to `high`.
pub view Setting(
  label: Str,
  measure: Measure,
  amount: Int,
  low: Int = 0,
  high: Int,
  hint: Str = "",
  on.set: Int,
) {
  // Text that was turned down stays in the field, to be mended.
  var refused: Text? = none

  live problem =
    @refused.map(_ => say(:refused(measure.show(low), measure.show(high), measure.show(amount))))

  fn enter(typed: Str) {
    @refused = none
    if measure.read(typed) is some(entered) and low <= entered <= high {
      on.set(entered)
    } else {
      @refused = typed
    }
  }

  <Field
    label={label}
    unit={measure.unit}
    is_money={measure is :money}
    hint={hint}
    problem={@problem}
    inputmode="decimal"
    value={@refused else measure.show(amount)}
    on.change={enter(value)}
  />
}
