// The furnace lead's part: recording a melt, and later its ingots.
import calls { Edit, Seen }
import time
import server/backend { Tx }
import ../share/figures { Figures, Furnace, Reason }
import ./access
import ./melt { Deed, Entry, Melt }
import ./state { State }

export mutation record(edit db: State, edit tx: Tx, crew_id: Text, furnace: Furnace) -> Int {
  access.check_records_melts(tx)
  crew = access.crew(db, crew_id)
  if crew.is_retired {
    fail calls.invalid("That crew has retired.", field: "crew_id")
  }

  check_has_begun(furnace.poured_on, tx.now)

  number = db.last_melt_number + 1
  if db.melts.has(number) { panic("melts are numbered in order") }
  db.last_melt_number = number
  fresh = Melt { crew_id, hand_ids: crew.member_ids, figures: Figures { furnace } }
  save(edit db, tx, number, fresh, :recorded)
  number
}

export mutation update(
  edit db: State,
  edit tx: Tx,
  number: Int,
  change: Edit<Furnace>,
  reason: Reason?,
) -> Furnace {
  var edited = access.melt_to_change(db, tx, number, :furnace, reason)
  furnace = change.over(edited.figures.furnace)
  if furnace == edited.figures.furnace { return furnace }

  check_has_begun(furnace.poured_on, tx.now)
  edited.figures.furnace = furnace
  save(edit db, tx, number, edited, :changed_furnace)
  furnace
}

// This is for a melt that was recorded twice, or under the wrong crew.
export mutation discard(edit db: State, edit tx: Tx, number: Int, seen: Seen<Figures>) {
  saved = access.melt_to_change(db, tx, number, :discard)
  if saved.figures.castings.size > 0 or not saved.corrections.is_empty() {
    fail calls.invalid("Castings have been weighed from this melt, so it has to stay.")
  }

  seen.check_unchanged(saved.figures)
  db.melts.remove(number)
}

// Every mutation saves its melt through this, so each is held to the melt's weight, and is logged.
pub fn save(edit db: State, tx: Tx, number: Int, take edited: Melt, deed: Deed) {
  check_balance(edited.figures)
  if edited.is_settled and not edited.figures.is_complete() {
    fail calls.invalid("A settled melt needs its ingots weighed, and every casting inspected.")
  }

  edited.log.push(Entry { author_id: tx.user_id, at: tx.now, deed })
  db.melts.put(number, edited)
}

fn check_balance(entered: Figures) {
  // Figures that use up the melt exactly are accepted.
  claim succeeds == entered.is_balanced()

  (total, melted) = (entered.accounted_for(), entered.furnace.melted)
  if total > melted {
    fail calls.invalid(
      "Castings, sprues and ingots would come to {total} kg, which is {total - melted} kg more than the {melted} kg that was melted."
    )
  }
}

// The server doesn't know the foundry's time zone, so it goes by the one that's furthest ahead.
fn check_has_begun(day: time.Date, now: Moment) {
  if day > time.date(now + 14h) {
    fail calls.invalid("That day hasn't come yet.", field: "poured_on")
  }
}
