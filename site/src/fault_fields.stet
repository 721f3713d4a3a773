// The part of a tree's form that lists its faults.
import icons { Icon }
import messages
import ./fault_ids
import ./field { Field }
import ./tree_form { FaultForm, FaultProblem, TreeForm }
import ./trunk { FaultKind }
import ./trunk_view { fault_name }

table Say             | text: Literal? {
  faults              | `Faults`
  hint                | `Logs are cut around rot and at bends. Knots and holes only lower the price. Measure from the ground.`
  add                 | `Add a fault`
  fault(number: Int)  | `Fault {number}`
  remove(number: Int) | `Remove fault {number}`
  at                  | `At`
  from                | `From`
  to                  | `To`
  unreadable          | `Give its height in metres, such as 1.5, or remove it.`
  upside_down         | `It has to end higher than it starts.`
  past_top            | `Part of that is in the straight trunk. End it at the trunk's top.`
  above_trunk         | `That's above the straight trunk, where no logs are cut.`
}

Say is translated

table explain(problem: FaultProblem) -> Text {
  :unreadable  => say(:unreadable)
  :upside_down => say(:upside_down)
  :past_top    => say(:past_top)
  :above_trunk => say(:above_trunk)
}

pub view FaultFields(edit typed: TreeForm, shows_problems: Bool) {
  // The id is the row's key, and is never used again, so a double click on Remove takes only one.
  fn add() { @typed.faults.push(FaultForm { id: fault_ids.new_id() }) }

  <fieldset class="faults" tabindex="-1">
    <legend>{say(:faults)}</legend>
    <small>{say(:hint)}</small>
    for i, fault in @typed.faults {
      <div class="fault" role="group" aria-label={say(:fault(i + 1))}>
        <select aria-label={say(:fault(i + 1))} value={edit @typed.faults[i].kind}>
          for kind in FaultKind.all { <option value={kind.name}>{fault_name(kind)}</option> }
        </select>
        <Field
          label={if fault.kind is :bend { say(:at) } else { say(:from) }}
          unit="m"
          inputmode="decimal"
          value={edit @typed.faults[i].from}
        />
        if fault.kind is not :bend {
          <Field label={say(:to)} unit="m" inputmode="decimal" value={edit @typed.faults[i].to}/>
        }
        <button
          type="button"
          class="ghost icon"
          aria-label={say(:remove(i + 1))}
          on.click={@typed.faults.retain(other => other.id != fault.id)}
        >
          <Icon name={icons.x}/>
        </button>
        if shows_problems and @typed.fault_problem(fault) is some(problem) {
          <small class="field-error" role="alert" tabindex="-1">{explain(problem)}</small>
        }
      </div>
    }
    <button type="button" class="small" on.click={add()}>
      <Icon name={icons.plus}/>{say(:add)}
    </button>
  </fieldset>
}
