// A labelled text field, with its unit and a line for a hint or a problem.
import page

pub view Field(
  label: Str,
  unit: Str = "",
  is_money: Bool = false,
  hint: Str = "",
  problem: Text? = none,
  ...input,
) {
  var note_id: HtmlName = "note-{page.uuid()}"

  <label class="field">
    <span>{label}</span>
    <span class="input">
      if is_money { <span>"Rp"</span> }
      <input
        aria-label={label}
        aria-invalid={problem is not none}
        aria-describedby={@note_id}
        autocomplete="off"
        ...
      />
      if not unit.is_empty() { <span>{unit}</span> }
    </span>
    if problem is some(text) {
      <small id={@note_id} class="field-error" role="alert">{text}</small>
    } else if not hint.is_empty() {
      <small id={@note_id}>{hint}</small>
    }
  </label>
}
