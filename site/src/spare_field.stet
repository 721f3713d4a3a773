// Where the family says how much spare a buyer wants on each log.
import messages
import ./market { Spare, max_spare }

table Say  | text: Literal? {
  label    | `Spare on each log`
  no_spare | `None`
  hint     | `Each log is sawn this much longer, for the buyer to trim. It isn't paid for.`
}

Say is translated

pub view SpareField(spare: Spare, on.set: Spare) {
  <div class="spare-field">
    <span id="spare">{say(:label)}</span>
    <div class="segmented" role="group" aria-labelledby="spare" aria-describedby="spare-hint">
      for choice in 0..=max_spare {
        <button aria-pressed={choice == spare} on.click={on.set(choice)}>
          if choice == 0 { {say(:no_spare)} } else { "{choice * 10} cm" }
        </button>
      }
    </div>
    <small id="spare-hint" class="muted">{say(:hint)}</small>
  </div>
}
