// The technician's corrections. Most go through the mutation that edits the same figure before a
// sign-off, and `melts.save` keeps the old figures.
import server/backend { Tx }
import ../share/figures { Casting, Figures, Finding, Reason, Weighing }
import ./access
import ./account
import ./castings
import ./inspections
import ./melt { Melt }
import ./melts
import ./state { State }

// A missed casting comes with its finding, so its crew can't remove it, and a settled part stays
// complete.
pub data MissedCasting { weighing: Weighing, finding: Finding }

export mutation add_missed(
  edit db: State,
  edit tx: Tx,
  number: Int,
  part: Int,
  missed: MissedCasting,
  reason: Reason,
) {
  permit = access.permit(db, tx, number, :add_missed(part), reason)
  var edited = copy permit.melt
  MissedCasting { weighing, finding } = missed
  inspections.check_flaws(finding)
  id = castings.new_casting_id(edit tx, edited)
  edited.figures.castings[id] = Casting { weighing, finding, part }
  melts.save(edit db, tx, permit, edited, :inspected(weighing.piece), :casting(id, none, weighing))
}

pub data ShownCorrection { author: Text, at: Moment, reason: Text, before: Figures, after: Figures }

// Lists a melt's corrections, oldest first.
pub fn shown(db: State, saved: Melt) -> List<ShownCorrection> {
  saved.corrections.map(correction => ShownCorrection {
    author: account.name_of(db, correction.author_id),
    at: correction.at,
    reason: correction.reason,
    before: correction.old_figures,
    after: correction.new_figures,
  })
}
