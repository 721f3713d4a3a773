// A buyer's size grades: their fields, and adding or removing one.
import icons { Icon }
import messages
import unicode
import ./buyer_tabs
import ./buyers { Buyer }
import ./family
import ./field { Field }
import ./market { Grade, max_grades, max_rupiah }
import ./names
import ./setting { Setting }
import ./undo

table Say                          | text: Literal? {
  grades                           | `Size grades`
  grades_hint                      | `A log's grade goes by its narrow end, under the bark.`
  grade_name                       | `Grade`
  grade_from                       | `Narrow end from`
  grade_price                      | `Price per m³`
  pays_less                        | `That's less than the smaller grade pays. Is a zero missing?`
  add_grade                        | `Add a larger grade`
  remove_grade(name: Text)         | `Remove {name}`
  width_taken(name: Text, cm: Int) | `{name} can't come back, since a grade already starts at {cm} cm.`
  too_many(name: Text, count: Int) | `{name} can't come back, since there are already {count} grades.`
  buyer_gone(name: Text)           | `{name} can't come back, since its buyer has gone.`
}

Say is translated

// The key of each place's fields, which hold any text that was refused. It follows a grade that
// Undo moves up.
var row_keys = List.filled_by(max_grades, rank => rank)

action remove_largest_grade(buyer_id: Int) {
  overlap if running

  grade = family.remove_largest_grade(buyer_id) else return
  if await undo.offer_for_removal(grade.name) { restore_grade(buyer_id, grade) }
}

fn restore_grade(buyer_id: Int, grade: Grade) {
  restored = family.restore_grade(buyer_id, grade) else {
    undo.refuse(say(:buyer_gone(grade.name)))
    return
  }

  match restored {
    :back(rank) => {
      if buyer_id != buyer_tabs.shown.id { return }
      unused = @row_keys.remove(max_grades - 1)
      @row_keys.insert(rank, unused)
    }
    :width_taken => undo.refuse(say(:width_taken(grade.name, grade.from)))
    :too_many => undo.refuse(say(:too_many(grade.name, max_grades)))
  }
}

pub view SizeGrades(buyer: Buyer) {
  live grades = buyer.market.grades.all

  <section class="sheet grades" tabindex="-1">
    <hgroup>
      <h3>{say(:grades)}</h3>
      <p>{say(:grades_hint)}</p>
    </hgroup>
    for rank, grade in @grades key @row_keys[rank] {
      <GradeFields buyer={buyer} rank={rank} grade={grade}/>
    }
    <div class="row">
      if @grades.size < max_grades {
        <button
          class="small"
          on.click={family.change_market(buyer.id, it => it.grades.add_larger())}
        >
          <Icon name={icons.plus}/>{say(:add_grade)}
        </button>
      }
      if @grades.size > 1 {
        <button class="small ghost" on.click={remove_largest_grade(buyer.id)}>
          {say(:remove_grade(@grades[@grades.size - 1].name))}
        </button>
      }
    </div>
  </section>
}

view GradeFields(buyer: Buyer, rank: Size, grade: Grade) {
  live room = buyer.market.grades.room_for(rank)

  fn rename(typed: Str) {
    name = unicode.trim(typed)
    if not names.is_blank(name) { family.change_grade(buyer.id, rank, it => it.name = name) }
  }

  <div class="grade" role="group" aria-label={grade.name} data-rank={rank}>
    <Field label={say(:grade_name)} maxlength="8" value={grade.name} on.change={rename(value)}/>
    <Setting
      label={say(:grade_from)}
      measure={:diameter}
      amount={grade.from}
      low={@room.0}
      high={@room.1}
      on.set={family.change_grade(buyer.id, rank, it => it.from = value)}
    />
    <Setting
      label={say(:grade_price)}
      measure={:money}
      amount={grade.price}
      high={max_rupiah}
      on.set={family.change_grade(buyer.id, rank, it => it.price = value)}
    />
    if buyer.market.grades.pays_less_than_smaller(rank) {
      <p class="alert warning">{say(:pays_less)}</p>
    }
  </div>
}
