// Where the family says how much spare a buyer wants on each log.
import messages
import ./market { Spare, max_spare }
import ./segmented { Segmented }

table Say  | text: Literal? {
  label    | `Spare on each log`
  no_spare | `None`
  hint     | `Each log is sawn this much longer, for the buyer to trim. It isn't paid for.`
}

Say is translated

const spares = List.filled_by(max_spare + 1, at => Spare(at))

pub view SpareField(spare: Spare, on.set: Spare) {
  <div class="spare-field">
    <span id="spare">{say(:label)}</span>
    <Segmented
      aria-labelledby="spare"
      aria-describedby="spare-hint"
      choices={spares}
      chosen={spare}
      on.choose={on.set(value)}
    >
      view label(choice) {
        if choice == 0 { {say(:no_spare)} } else { "{choice * 10} cm" }
      }
    </Segmented>
    <small id="spare-hint" class="muted">{say(:hint)}</small>
  </div>
}
