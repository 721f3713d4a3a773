// The picture of the family's trees, each marked with what's to become of it.
import icons { Icon }
import messages
import ./appraisal { Appraisal }
import ./editor { add_tree, edit_tree }
import ./family
import ./plan { Fate }
import ./trunk { Height, Trunk }

table Say    | text: Literal? {
  label      | `Your trees, drawn side by side`
  first_tree | `Measure your first tree`
  fell       | `Fell`
  wait       | `Wait`
  stand      | `Leave`
  keep       | `Keep`
}

Say is translated

pub table fate_name(fate: Fate) -> Text {
  :fell  => say(:fell)
  :wait  => say(:wait)
  :stand => say(:stand)
  :keep  => say(:keep)
}

pub view FateBadge(fate: Fate) {
  <span class="fate" data-fate={fate}>{fate_name(fate)}</span>
}

// All the trees are drawn to one scale, though wider for their height than they really are.
data Scale { per_tenth: F64, per_cm_of_girth: F64 }

fn Scale.fitting(trees: [Appraisal]) -> Scale {
  tallest = trees.map(found => Int(found.tree.height)).max() else 0
  stoutest = trees.map(found => Int(found.tree.girth)).max() else 0
  Scale {
    per_tenth: 150.0 / F64(max(tallest, 60)),
    per_cm_of_girth: 26.0 / F64(max(stoutest, 140)),
  }
}

// The ground is at 0, and up is negative.
fn Scale.y(self, height: Height) -> F64 { -F64(height) * @per_tenth }

fn Scale.half_width(self, trunk: Trunk, height: Height) -> F64 {
  max(F64(trunk.diameter_at(height)) * 3.14 * @per_cm_of_girth / 2.0, 1.0) + 1.0
}

pub view GroveView() {
  live scale = Scale.fitting(family.grove.trees)

  <div class="scene">
    <svg class="hills" viewBox="0 0 1000 100" preserveAspectRatio="none" aria-hidden="true">
      <path
        class="far"
        d="M0 100V62Q50 18 110 52T230 44Q290 -6 360 46T500 50Q560 8 630 48T770 40Q840 0 900 44T1000 40V100Z"
      />
      <path
        class="near"
        d="M0 100V78Q90 44 180 76T370 72Q470 40 570 76T780 70Q890 42 1000 78V100Z"
      />
    </svg>
    <ul class="grove" aria-label={say(:label)}>
      for found in family.grove.trees key found.tree.id {
        fate = family.plan.fate_of(found.tree.id)
        <li data-fate={fate}>
          <button
            class="standing plain"
            aria-label="{found.tree.name}: {fate_name(fate)}"
            on.click={edit_tree(found.tree)}
          >
            <StandingTree found={found} scale={@scale} fate={fate}/>
            <span class="name">{found.tree.name}</span>
            <FateBadge fate={fate}/>
          </button>
        </li>
      }
    </ul>
    if family.trees.is_empty() {
      <button class="first-tree" on.click={add_tree()}>
        <Icon name={icons.sprout}/>{say(:first_tree)}
      </button>
    }
  </div>
}

view StandingTree(found: Appraisal, scale: Scale, fate: Fate) {
  live trunk = found.tree.trunk_after(0)
  live top = scale.y(@trunk.height)
  live foot = scale.half_width(@trunk, 0)
  live neck = scale.half_width(@trunk, @trunk.height)
  live crown_size = 0.45 + F64(found.tree.girth) * scale.per_cm_of_girth / 36.0

  <svg viewBox="-200 -260 400 260" preserveAspectRatio="xMidYMax slice" aria-hidden="true">
    <ellipse class="shadow" rx={@foot + 20.0} ry="4"/>
    <g class="whole">
      <path
        class="bark"
        d="M{-@foot - 5.0} 1Q{-@foot} -2 {-@foot} -10L{-@neck} {@top}L0 {@top - 14.0}L{@neck} {@top}L{@foot} -10Q{@foot} -2 {@foot + 5.0} 1Z"
      />
      <g transform="translate(0 {@top}) scale({if found.tree.id % 2 == 0 { @crown_size } else { -@crown_size }} {@crown_size})">
        <Crown/>
      </g>
      if fate is :fell {
        for log in found.logs key log.from {
          half = scale.half_width(@trunk, log.from) + 1.0
          <rect
            class="log"
            data-rank={log.rank}
            x={-half}
            y={scale.y(log.to)}
            width={2.0 * half}
            height={scale.y(log.from) - scale.y(log.to)}
            rx="2"
          />
        }
      }
      // A cloth round the trunk is how a tree is marked as not to be touched.
      if fate is :keep {
        <path
          class="cloth"
          transform="translate(0 {max(@top / 2.0, -36.0)})"
          d="M{-@foot - 1.0} -6H{@foot + 1.0}l12 15l-7 2l-5 -10V6H{-@foot - 1.0}Z"
        />
      }
    </g>
  </svg>
}

// Branches and leaves, which rise from the origin.
view Crown() {
  <path class="branches" d="M0 2V-44M0 0Q-6 -18 -26 -32M0 -4Q8 -20 26 -36"/>
  <g class="leaves back">
    <circle cx="-31" cy="-40" r="19"/>
    <circle cx="31" cy="-44" r="20"/>
    <circle cx="0" cy="-54" r="26"/>
  </g>
  <g class="leaves">
    <circle cx="-22" cy="-56" r="20"/>
    <circle cx="20" cy="-60" r="19"/>
    <circle cx="-2" cy="-68" r="19"/>
  </g>
  <g class="leaves lit">
    <circle cx="-24" cy="-62" r="9"/>
    <circle cx="-5" cy="-74" r="10"/>
    <circle cx="24" cy="-54" r="7"/>
  </g>
}
