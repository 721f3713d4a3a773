// Where the family says which lengths a buyer takes.
import messages
import widgets/combobox { MultiSelect, Option }
import ./entry { read_metres }
import ./market { Lengths, LogLength, longest_log, max_lengths, shortest_allowed }
import ./numbers { metres }
import ./segmented { Segmented }

table Say                        | text: Literal? {
  takes                          | `Lengths bought`
  any_length                     | `Any length`
  only_listed                    | `Only listed lengths`
  add                            | `Add a length, in metres`
  none_yet                       | `Until one is listed, any length is used.`
  refused(low: Text, high: Text) | `Give one length from {low} to {high} m, in steps of 10 cm.`
  not_added                      | `Press Enter to add it to the list.`
  too_few                        | `The list needs a length. Add another first, or choose Any length.`
  too_many(count: Int)           | `The list has room for {count} lengths. Remove one first.`
}

Say is translated

const all_lengths =
  List.filled_by(longest_log - shortest_allowed + 1, at => LogLength(shortest_allowed + at))

fn option_for(length: LogLength) -> Option {
  Option { value: "{length}", label: "{metres(length)} m" }
}

fn length_of(option: Option) -> LogLength? { LogLength.of(try option.value.to_int()) }

fn read_length(typed: Str) -> LogLength? { LogLength.of(try read_metres(typed)) }

pub view LengthsField(lengths: Lengths?, on.set: Lengths?) {
  // No length is made up to start a list with, so it's empty for a while.
  var is_starting = false

  // A slip onto "Any length" doesn't lose the list.
  var earlier: Lengths? = none

  live is_listing = lengths is not none or @is_starting

  fn take_any() {
    if lengths is not none { @earlier = lengths }
    @is_starting = false
    on.set(none)
  }

  fn take_listed() {
    if @is_listing { return }
    @is_starting = true
    on.set(@earlier)
  }

  <Segmented
    aria-label={say(:takes)}
    choices={[false, true]}
    chosen={@is_listing}
    on.choose={if value { take_listed() } else { take_any() }}
  >
    view label(is_listed) {
      if is_listed { {say(:only_listed)} } else { {say(:any_length)} }
    }
  </Segmented>
  if @is_listing {
    <LengthList listed={lengths?.all else []} on.set={on.set(value)}/>
  }
}

view LengthList(listed: [LogLength], on.set: Lengths) {
  var typed = ""
  var has_kept_last = false

  live is_full = listed.size == max_lengths
  live is_waiting = read_length(@typed) is some(length) and not listed.has(length)

  // Only the very length that's typed is offered, so that Enter can't take one that's near it.
  live offered = all_lengths.filter(
    length => not @is_full and (@typed.is_blank() or read_length(@typed) == length)
  )

  live problem: Text? = if not @typed.is_blank() and read_length(@typed) is none {
    say(:refused(metres(shortest_allowed), metres(longest_log)))
  } else if @is_waiting and @is_full {
    say(:too_many(max_lengths))
  } else if @has_kept_last and @typed.is_blank() {
    say(:too_few)
  } else {
    none
  }

  fn change(chosen: [Option]) {
    @has_kept_last = chosen.is_empty()
    on.set(Lengths.of(chosen.filter_map(length_of)) else return)
  }

  <div class="lengths">
    <label for="lengths">{say(:add)}</label>
    <MultiSelect
      id="lengths"
      inputmode="decimal"
      aria-describedby="lengths-note"
      chosen={listed.map(option_for)}
      options={@offered.map(option_for)}
      no_options=""
      on.search={@typed = value}
      on.change={change(value)}
    />
    <small
      id="lengths-note"
      class={if @problem is none { "muted" } else { "field-error" }}
      role="status"
    >
      if @problem is some(text) {
        {text}
      } else if @is_waiting {
        {say(:not_added)}
      } else if listed.is_empty() {
        {say(:none_yet)}
      }
    </small>
  </div>
}
