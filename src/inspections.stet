// The inspector's part: a finding for each casting, and then the sign-off that settles the melt.
import calls { Edit, Seen }
import server/backend { Tx }
import ../share/figures { Casting, Figures, Finding, Reason }
import ./access
import ./melts
import ./state { State }

// A finding locks the crew's weights, so it's refused if they aren't the ones that were seen.
export mutation inspect(
  edit db: State,
  edit tx: Tx,
  number: Int,
  id: Text,
  seen: Seen<Casting>,
  finding: Finding,
) {
  var edited = access.melt_to_change(db, tx, number, :inspect)
  casting = access.casting(db, number, id)
  if casting.finding is not none {
    fail calls.invalid("Someone has just inspected that casting.")
  }

  seen.check_unchanged(casting)
  check_flaws(finding)

  edited.figures.castings[id] = Casting { ..casting, finding }
  melts.save(edit db, tx, number, edited, :inspected(casting.weighing.piece))
}

// Repairs take days, so a finding is often brought up to date.
export mutation revise(
  edit db: State,
  edit tx: Tx,
  number: Int,
  id: Text,
  change: Edit<Finding>,
  reason: Reason?,
) -> Finding {
  var edited = access.melt_to_change(db, tx, number, :inspect, reason)
  casting = access.casting(db, number, id)
  earlier = casting.finding else fail calls.invalid("That casting hasn't been inspected yet.")
  finding = change.over(earlier)
  if finding == earlier { return finding }

  check_flaws(finding)
  edited.figures.castings[id] = Casting { ..casting, finding }
  melts.save(edit db, tx, number, edited, :reinspected(casting.weighing.piece))
  finding
}

export mutation sign_off(edit db: State, edit tx: Tx, number: Int, seen: Seen<Figures>) {
  var edited = access.melt_to_change(db, tx, number, :sign_off)
  seen.check_unchanged(edited.figures)
  edited.is_settled = true
  melts.save(edit db, tx, number, edited, :signed_off)
}

fn check_flaws(finding: Finding) {
  if finding.flaws.is_empty() and (finding.verdict is :failed or finding.repair_minutes > 0) {
    fail calls.invalid("Tick at least one flaw, so that the crew knows what went wrong.")
  }

  if Set.of(finding.flaws).size < finding.flaws.size {
    fail calls.invalid("A flaw is listed twice.")
  }
}
