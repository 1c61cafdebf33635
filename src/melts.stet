// The furnace lead's job: recording a melt, and later its ingots.
import calls { Edit, Seen }
import time
import server/backend { Tx }
import ../share/figures { Figures, Furnace, Reason }
import ./access { Permit }
import ./melt { Correction, Deed, Entry, FurnaceWeights, Melt, Part, Weights }
import ./state { State }

const max_crews = 8

export mutation record(edit db: State, edit tx: Tx, crew_ids: List<Text>, furnace: Furnace) -> Int {
  access.check_records_melts(tx)
  if not (1 <= crew_ids.size <= max_crews) {
    fail calls.invalid("Pick from 1 to {max_crews} crews.")
  }

  if any i, id in crew_ids { crew_ids[..i].has(id) } {
    fail calls.invalid("A crew is listed twice.")
  }

  parts = crew_ids.map(id => new_part(db, id))
  check_has_begun(furnace.poured_on, tx.now)
  entered = Figures { furnace, finished: List.filled(parts.size, false) }
  check_balance(entered)

  number = db.last_melt_number + 1
  db.last_melt_number = number
  log: List<Entry> = [entry(tx, none, :recorded, :furnace(none, weights_of(furnace)))]
  db.melts.insert(number, Melt { parts, figures: entered, log })
  number
}

// This is for a crew that was left off when the melt was recorded. It can't be taken off again.
export mutation add_crew(edit db: State, edit tx: Tx, number: Int, crew_id: Text) {
  permit = access.permit(db, tx, number, :add_crew)
  var edited = copy permit.melt
  if edited.part_of(crew_id) is not none {
    fail calls.invalid("That crew is already in this melt.")
  }

  count = edited.parts.size
  if count >= max_crews {
    fail calls.invalid("A melt can't have more than {max_crews} crews.")
  }

  edited.parts.push(new_part(db, crew_id))
  edited.figures.finished.push(false)
  save(edit db, tx, permit, edited, :added_crew(count))
}

fn new_part(db: State, crew_id: Str) -> Part {
  crew = access.crew(db, crew_id)
  if crew.is_retired { fail calls.invalid("That crew has retired.") }

  Part { crew_id, hand_ids: crew.member_ids }
}

export mutation update(
  edit db: State,
  edit tx: Tx,
  number: Int,
  change: Edit<Furnace>,
  reason: Reason?,
) -> Furnace {
  permit = access.permit(db, tx, number, :change_furnace, reason)
  var edited = copy permit.melt
  furnace = change.over(edited.figures.furnace)
  if furnace == edited.figures.furnace { return furnace }

  check_has_begun(furnace.poured_on, tx.now)
  (was, now) = (weights_of(edited.figures.furnace), weights_of(furnace))
  if now.replaces(was) {
    access.check_also_allowed(db, tx, permit, :replace_furnace_weights)
  }

  edited.figures.furnace = furnace
  save(edit db, tx, permit, edited, :changed_furnace, :furnace(was, now))
  furnace
}

fn weights_of(furnace: Furnace) -> FurnaceWeights {
  FurnaceWeights { melted: furnace.melted, ingots: furnace.ingots }
}

// This is for a melt that was recorded twice, or under the wrong crew. It stays, as void.
export mutation discard(
  edit db: State,
  edit tx: Tx,
  number: Int,
  seen: Seen<Figures>,
  reason: Reason,
) {
  permit = access.permit(db, tx, number, :discard)
  var edited = copy permit.melt
  if edited.figures.castings.size > 0 or not edited.corrections.is_empty() {
    fail calls.invalid("Castings have been weighed from this melt, so it has to stay.")
  }

  seen.check_unchanged(edited.figures)
  edited.is_void = true
  save(edit db, tx, permit, edited, :discarded(reason))
}

// Each casting has to be inspected, and a sign-off sends them all back in one request.
const max_castings = 200

// Every change to a melt is saved through this, so each is held to the melt's weight and is logged,
// and each correction keeps the old figures.
pub fn save(
  edit db: State,
  tx: Tx,
  permit: Permit,
  take edited: Melt,
  deed: Deed,
  weights: Weights? = none,
) {
  check_balance(edited.figures)
  if edited.is_locked() and edited.figures.is_shared() and not edited.figures.all_have_finished() {
    fail calls.invalid("No part can be signed off until every crew has finished weighing.")
  }

  if not edited.settled_parts_are_complete() {
    fail calls.invalid("A settled melt needs its ingots weighed, and every casting inspected.")
  }

  if edited.figures.castings.size > max(permit.melt.figures.castings.size, max_castings) {
    fail calls.invalid("A melt can have {max_castings} castings. Weigh small pieces together.")
  }

  if permit.reason is some(reason) {
    edited.corrections.push(Correction {
      author_id: tx.user_id,
      at: tx.now,
      reason,
      old_figures: permit.melt.figures,
      new_figures: edited.figures,
    })
  }

  edited.log.push(entry(tx, permit.part, deed, weights))
  db.melts.put(permit.number, edited)
}

fn entry(tx: Tx, part: Int?, deed: Deed, weights: Weights?) -> Entry {
  Entry { author_id: tx.user_id, at: tx.now, deed, weights, part }
}

fn check_balance(entered: Figures) {
  // Figures that use up the melt exactly are accepted.
  claim succeeds == entered.is_balanced()

  (total, melted) = (entered.accounted_for(), entered.furnace.melted)
  if total > melted {
    fail calls.invalid(
      "Castings, sprues and ingots would come to {total} kg, which is {total - melted} kg more than the {melted} kg that was melted."
    )
  }
}

// The server doesn't know the foundry's time zone, so it goes by the one that's furthest ahead.
fn check_has_begun(day: time.Date, now: Moment) {
  if day > time.date(now + 14h) {
    fail calls.invalid("That day hasn't come yet.", field: "poured_on")
  }
}
