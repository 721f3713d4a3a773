// A trunk lying on its side, with where to saw it.
import messages
import ./family
import ./logs { Log }
import ./numbers { metres }
import ./trunk { Fault, FaultKind, Height, Trunk }

table Say                         | text: Literal? {
  label(length: Text, count: Int) | `A trunk of {length} m, sawn into {count, plural, =0 {no logs} one {# log} other {# logs}}`
  rot                             | `Rot or hollow`
  bend                            | `Bend or fork`
  knots                           | `Big knots`
  holes                           | `Borer holes`
  fault_at(kind: Text, at: Text)  | `{kind} at {at} m`
  fault_between(kind: Text, from: Text, to: Text) | `{kind} from {from} to {to} m`
}

Say is translated

pub table fault_name(kind: FaultKind) -> Text {
  :rot   => say(:rot)
  :bend  => say(:bend)
  :knots => say(:knots)
  :holes => say(:holes)
}

fn describe(fault: Fault) -> Text {
  kind = fault_name(fault.kind)
  if fault.from == fault.to { return say(:fault_at(kind, metres(fault.from))) }
  say(:fault_between(kind, metres(fault.from), metres(fault.to)))
}

// How far along the drawing a height is, as a percentage.
fn along(trunk: Trunk, height: Int) -> F64 { F64(height * 100) / F64(max(trunk.height, 1)) }

// How much of the drawing's height the wood fills there, as a percentage. The rest is bark.
fn across(trunk: Trunk, height: Height) -> F64 {
  F64(trunk.diameter_at(height) * 88) / F64(max(trunk.diameter_at(0), 30))
}

pub view TrunkView(trunk: Trunk, logs: List<Log>) {
  live foot = across(trunk, 0) / 2.0 + 6.0
  live top = across(trunk, trunk.height) / 2.0 + 6.0
  live metres_a_tick = Int(trunk.height) / 100 + 1

  <figure>
    <div class="trunk" role="img" aria-label={say(:label(metres(trunk.height), logs.size))}>
      <svg viewBox="0 -50 100 100" preserveAspectRatio="none">
        <path d="M0 {-@foot}L100 {-@top}V{@top}L0 {@foot}Z"/>
      </svg>
      // A log is drawn from cut to cut, with any spare, and as wide as its narrow end.
      for log in logs key log.from {
        <div
          class="log"
          data-rank={log.rank}
          style.left="{along(trunk, log.from)}%"
          style.width="{along(trunk, log.to - log.from)}%"
          style.height="{across(trunk, log.to)}%"
        >
          {family.grade_name(log.rank)}
        </div>
      }
      for i, fault in trunk.faults key i {
        <div
          class="fault mark"
          data-kind={fault.kind}
          style.left="{along(trunk, fault.from)}%"
          style.width="{along(trunk, fault.to - fault.from)}%"
        ></div>
      }
    </div>
    <div class="ruler" aria-hidden="true">
      for tick in 0..=Int(trunk.height) / 10 / @metres_a_tick {
        metre = tick * @metres_a_tick
        <span style.left="{along(trunk, metre * 10)}%">
          if tick == 0 { "0 m" } else { "{metre}" }
        </span>
      }
    </div>
    if not trunk.faults.is_empty() {
      <figcaption>
        for i, fault in trunk.faults key i {
          <span><i class="mark" data-kind={fault.kind}></i>{describe(fault)}</span>
        }
      </figcaption>
    }
  </figure>
}
