// A row of buttons, of which one is chosen.

// The caller names the group, by `aria-label` or `aria-labelledby`.
pub view Segmented<T: Equal + Owned + Copy>(
  choices: [T],
  chosen: T,
  on.choose: T,
  label: view(T),
  is_compact: Bool = false,
  ...div,
) {
  <div class="segmented" class.stretched={not is_compact} role="group" ...>
    for at, choice in choices key at {
      <button aria-pressed={choice == chosen} on.click={on.choose(choice)}>label(choice)</button>
    }
  </div>
}
