// A change to the sum that can be taken back: by Undo after the hint, or if a slide is cut short.
import ./market { Rupiah }
import ./plot { Plot }

// The sum that was put in, with what it replaced.
pub data SumChange { sum: Rupiah, earlier_need: Rupiah, had_given_need: Bool }

pub fn change_sum(edit plot: Plot, sum: Rupiah) -> SumChange {
  claim plot == Plot { ..old plot, need: sum, has_given_need: true }
  claim result
    == SumChange { sum, earlier_need: old plot.need, had_given_need: old plot.has_given_need }

  change = SumChange { sum, earlier_need: plot.need, had_given_need: plot.has_given_need }
  plot.set_need(sum)
  change
}

// Joins two changes into one, which is undone all the way to before the first.
pub fn SumChange.followed_by(self, later: SumChange) -> SumChange {
  SumChange { ..self, sum: later.sum }
}

// Returns false if the sum has been changed since, and leaves it alone.
pub fn SumChange.undo(self, edit plot: Plot) -> Bool {
  claim result == (old plot.need == @sum)
  claim plot
    == if result {
      Plot { ..old plot, need: @earlier_need, has_given_need: @had_given_need }
    } else {
      old plot
    }

  if plot.need != @sum { return false }
  plot.need = @earlier_need
  plot.has_given_need = @had_given_need
  true
}

pub proof fn undoing_at_once_changes_nothing(plot: Plot, sum: Rupiah) {
  claim changed_and_undone(plot, sum) == plot
}

spec fn changed_and_undone(plot: Plot, sum: Rupiah) -> Plot? {
  var changed = plot
  change = change_sum(edit changed, sum)
  if change.undo(edit changed) { changed } else { none }
}
