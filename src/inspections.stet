// The inspector's job: a finding for each casting, and then the sign-off that settles its part.
import calls { Edit, Seen }
import server/backend { Tx }
import ../share/figures { Casting, Figures, Finding, Reason }
import ./access
import ./melts
import ./state { State }

// A finding locks the crew's weights, so it's refused if they aren't the ones that were seen.
export mutation inspect(
  edit db: State,
  edit tx: Tx,
  number: Int,
  id: Text,
  seen: Seen<Casting>,
  finding: Finding,
) {
  casting = access.casting(db, number, id)
  permit = access.permit(db, tx, number, :inspect(casting.part))
  var edited = copy permit.melt
  if casting.finding is not none {
    fail calls.invalid("Someone has just inspected that casting.")
  }

  seen.check_unchanged(casting)
  check_flaws(finding)

  edited.figures.castings[id] = Casting { ..casting, finding }
  melts.save(edit db, tx, permit, edited, :inspected(casting.weighing.piece))
}

// Repairs take days, so a finding is often brought up to date.
export mutation revise(
  edit db: State,
  edit tx: Tx,
  number: Int,
  id: Text,
  change: Edit<Finding>,
  reason: Reason?,
) -> Finding {
  casting = access.casting(db, number, id)
  permit = access.permit(db, tx, number, :reinspect(casting.part), reason)
  var edited = copy permit.melt
  earlier = casting.finding else fail calls.invalid("That casting hasn't been inspected yet.")
  var finding = change.over(earlier)
  check_flaws(finding)

  // The form lists flaws in the order that they were ticked, which means nothing.
  if Set.of(finding.flaws) == Set.of(earlier.flaws) { finding.flaws = earlier.flaws }
  if finding == earlier { return finding }

  edited.figures.castings[id] = Casting { ..casting, finding }
  melts.save(edit db, tx, permit, edited, :reinspected(casting.weighing.piece))
  finding
}

// What an inspector signs. The figures alone wouldn't show a weight that was changed and put back,
// or a casting that came and went. A logbook only grows, so its entries can go by their count.
pub data Review { figures: Figures, entries_to_review: Int }

export mutation sign_off(edit db: State, edit tx: Tx, number: Int, part: Int, seen: Seen<Review>) {
  permit = access.permit(db, tx, number, :sign_off(part))
  var edited = copy permit.melt
  entries_to_review = edited.log.count(entry => entry.needs_review())
  seen.check_unchanged(Review { figures: edited.figures.bearing_on(part), entries_to_review })
  edited.parts[part].is_settled = true
  melts.save(edit db, tx, permit, edited, :signed_off)
}

pub fn check_flaws(finding: Finding) {
  if finding.flaws.is_empty() and (finding.verdict is :failed or finding.repair_minutes > 0) {
    fail calls.invalid("Tick at least one flaw, so that the crew knows what went wrong.")
  }

  if Set.of(finding.flaws).size < finding.flaws.size {
    fail calls.invalid("A flaw is listed twice.")
  }
}
