// The dialog in which a tree is measured.
import messages
import router
import widgets/dialog
import ./appraisal { appraise, most_after }
import ./buyer_name { WhoseFigures }
import ./family
import ./fault_fields { FaultFields }
import ./field { Field }
import ./numbers { metres, rupiah }
import ./sawing_view { Sawing }
import ./tree { Pace, Tree, max_girth, min_girth }
import ./tree_form { TreeForm }
import ./trunk { max_height }

table Say                              | text: Literal? {
  new_tree                             | `Measure a tree`
  before_number                        | `Tree`
  name                                 | `Name or painted number`
  name_missing                         | `Give it a name, so that you can find it again.`
  name_taken                           | `Another tree has this name.`
  girth                                | `Girth`
  girth_hint                           | `Round the trunk, at chest height.`
  girth_problem(least: Int, most: Int) | `Give whole centimetres, from {least} to {most}.`
  height                               | `Straight height`
  height_hint                          | `From the ground to the first big branch.`
  height_problem(most: Int)            | `Give metres, such as 6.5, up to {most}.`
  pace                                 | `How fast does its girth grow?`
  slow(cm: Int)                        | `Slowly, {cm} cm a year: old, crowded or on rock`
  usual(cm: Int)                       | `As usual, {cm} cm a year`
  fast(cm: Int)                        | `Fast, {cm} cm a year: young, with light and deep soil`
  keep                                 | `Keep this tree, whatever it's worth`
  preview                              | `If it were felled today`
  no_preview                           | `Once the measurements are filled in, you'll see here how the trunk divides into logs.`
  growth(amount: Text, years: Int)     | `Left standing, it gains about {amount} in {years} years.`
  cancel                               | `Cancel`
  save                                 | `Save`
  save_and_add                         | `Save and add another`
  discard_question                     | `Throw away what you've typed?`
  discard                              | `Throw it away`
  go_back                              | `Go back`
}

Say is translated

table pace_name(pace: Pace) -> Text {
  :slow  => say(:slow(pace.girth_a_year))
  :usual => say(:usual(pace.girth_a_year))
  :fast  => say(:fast(pace.girth_a_year))
}

// The form as it was when the dialog opened, for as long as that's open.
var opened: TreeForm? = none

pub fn edit_tree(tree: Tree) { @opened = TreeForm.of(tree, metres) }

pub fn add_tree() {
  // A random id can't clash with one that another tab gives out, or that Undo brings back.
  id = Random.below(1 << 50)
  @opened = TreeForm.for_new_tree(id, family.trees, say(:before_number))
}

pub view Editor() {
  if @opened is some(start) { <TreeDialog key={start.id} start={start}/> }
}

view TreeDialog(start: TreeForm) {
  var typed = start
  var has_tried = false
  var original = family.find_tree(start.id)

  live is_new = @original is none
  live title = if @is_new { say(:new_tree) } else { start.name }

  task ask_before_leaving {
    run while @typed != start

    await router.ask_before_leaving(say(:discard_question))
  }

  // On a phone, the first mistake may be far above the button that was pressed.
  action show_problems() {
    restart if running

    @has_tried = true
    await next_draw()
    Window.focus_match(".editor [aria-invalid=true], .editor .fault > .field-error", 0)
  }

  // Returns false, and shows what's wrong, if the tree can't be saved.
  fn save() -> Bool {
    sound = if @typed.name_problem(family.trees) is none { @typed.read() } else { none }
    tree = sound else {
      show_problems()
      return false
    }

    family.save_tree(@original else tree, tree)
    true
  }

  // Escape and a stray tap outside are easy slips, so they ask before measurements are lost.
  action dismiss() {
    skip if running

    if @typed == start
        or await dialog.confirm(
          say(:discard_question),
          accept: say(:discard),
          decline: say(:go_back),
          is_destructive: true,
        ) {
      @opened = none
    }
  }

  <dialog.Dialog class="editor" aria-label={@title} on.close={dismiss()}>
    <form on.submit={if save() { @opened = none }}>
      <h2>{@title}</h2>
      <div class="measurements">
        <Measurements typed={edit @typed} shows_problems={@has_tried} is_new={@is_new}/>
      </div>
      <Preview tree={@typed.read()}/>
      <footer>
        <button type="button" class="ghost" on.click={@opened = none}>{say(:cancel)}</button>
        if @is_new {
          <button type="button" on.click={if save() { add_tree() }}>
            {say(:save_and_add)}
          </button>
        }
        <button class="primary">{say(:save)}</button>
      </footer>
    </form>
  </dialog.Dialog>
}

view Measurements(edit typed: TreeForm, shows_problems: Bool, is_new: Bool) {
  live name_problem: Text? = match @typed.name_problem(family.trees) {
    some(:blank) if shows_problems => say(:name_missing)
    some(:taken) if shows_problems => say(:name_taken)
    else => none
  }

  live girth_problem: Text? = if shows_problems and @typed.read_girth() is none {
    say(:girth_problem(min_girth, max_girth))
  } else {
    none
  }

  live height_problem: Text? = if shows_problems and @typed.read_height() is none {
    say(:height_problem(max_height / 10))
  } else {
    none
  }

  <Field label={say(:name)} problem={@name_problem} maxlength="40" value={edit @typed.name}/>
  <div class="pair">
    <Field
      label={say(:girth)}
      unit="cm"
      hint={say(:girth_hint)}
      problem={@girth_problem}
      inputmode="numeric"
      autofocus={is_new}
      value={edit @typed.girth}
    />
    <Field
      label={say(:height)}
      unit="m"
      hint={say(:height_hint)}
      problem={@height_problem}
      inputmode="decimal"
      value={edit @typed.height}
    />
  </div>
  <FaultFields typed={edit @typed} shows_problems={shows_problems}/>
  <label>
    {say(:pace)}
    <select value={edit @typed.pace}>
      for pace in Pace.all { <option value={pace.name}>{pace_name(pace)}</option> }
    </select>
  </label>
  <label><input type="checkbox" checked={edit @typed.is_kept}/>{say(:keep)}</label>
}

view Preview(tree: Tree?) {
  live found = tree.map(
    measured => appraise(
      measured,
      family.buyer.market,
      most_after(family.horizon, measured, family.markets),
    )
  )

  <aside class="preview">
    <h3>{say(:preview)}</h3>
    if @found is some(found) {
      <Sawing found={found}/>
      <p>{say(:growth(rupiah(found.growth), family.horizon))}</p>
      <WhoseFigures/>
    } else {
      <p class="muted">{say(:no_preview)}</p>
    }
  </aside>
}
