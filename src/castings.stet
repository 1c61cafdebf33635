// The crew's job: weighing each casting and its cut-off sprues.
import calls { Edit, Seen }
import server/backend { Tx }
import ../share/figures { Casting, Kg, Reason, Weighing }
import ./access
import ./melt { Melt, Part, Weights }
import ./melts
import ./state { State }

export mutation weigh(
  edit db: State,
  edit tx: Tx,
  number: Int,
  part: Int,
  weighing: Weighing,
) -> Text {
  permit = access.permit(db, tx, number, :weigh(part))
  var edited = copy permit.melt
  id = new_casting_id(edit tx, edited)
  edited.figures.castings[id] = Casting { weighing, part }
  add_hand(edit edited.parts[part], tx.user_id)
  melts.save(edit db, tx, permit, edited, :weighed(weighing.piece), :casting(id, none, weighing))
  id
}

export mutation reweigh(
  edit db: State,
  edit tx: Tx,
  number: Int,
  id: Text,
  change: Edit<Weighing>,
  reason: Reason?,
) -> Weighing {
  casting = access.casting(db, number, id)
  permit = access.permit(db, tx, number, :reweigh(casting), reason)
  var edited = copy permit.melt
  weighing = change.over(casting.weighing)
  if weighing == casting.weighing { return weighing }

  edited.figures.castings[id] = Casting { ..casting, weighing }
  if permit.reason is none { add_hand(edit edited.parts[casting.part], tx.user_id) }
  weights = Weights.casting(id, casting.weighing, weighing)
  melts.save(edit db, tx, permit, edited, :reweighed(weighing.piece), weights)
  weighing
}

// This is for a casting that was entered by mistake.
export mutation remove(edit db: State, edit tx: Tx, number: Int, id: Text, seen: Seen<Casting>) {
  casting = access.casting(db, number, id)
  permit = access.permit(db, tx, number, :weigh(casting.part))
  var edited = copy permit.melt
  if casting.finding is not none {
    fail calls.forbidden("That casting has been inspected, so it stays on the record.")
  }

  seen.check_unchanged(casting)
  edited.figures.castings.retain((other_id, _) => other_id != id)
  add_hand(edit edited.parts[casting.part], tx.user_id)
  weights = Weights.casting(id, casting.weighing, none)
  melts.save(edit db, tx, permit, edited, :removed(casting.weighing.piece), weights)
}

// A crew's share of the loss goes by its metal, so this is refused if that isn't what was seen.
export mutation finish(edit db: State, edit tx: Tx, number: Int, part: Int, metal: Seen<Kg>) {
  permit = access.permit(db, tx, number, :finish(part))
  var edited = copy permit.melt
  metal.check_unchanged(edited.figures.metal_of(part))
  edited.figures.finished[part] = true
  melts.save(edit db, tx, permit, edited, :finished)
}

export mutation reopen(edit db: State, edit tx: Tx, number: Int, part: Int) {
  permit = access.permit(db, tx, number, :reopen(part))
  var edited = copy permit.melt
  edited.figures.finished[part] = false
  melts.save(edit db, tx, permit, edited, :reopened)
}

pub fn new_casting_id(edit tx: Tx, saved: Melt) -> Text {
  id = tx.new_id()
  if saved.figures.castings.has(id) { panic("a new id is never in use") }
  id
}

// Someone who joined the crew after the pour mustn't inspect their own weights if they leave again.
fn add_hand(edit edited: Part, user_id: Str) {
  if not edited.hand_ids.has(user_id) { edited.hand_ids.push(user_id) }
}
