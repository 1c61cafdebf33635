// Who may do what. Everyone who is signed in may read the whole board, so this is about changes.
import calls
import server/backend { Tx, User }
import ../share/figures { Casting, Reason }
import ./melt { Melt, Part }
import ./roles { Role }
import ./state { Crew, State }

// The person who is asking.
pub data Actor { id: Text, role: Role }

pub fn reader(user: User) -> Actor { Actor { id: user.id, role: roles.with_rank(user.role) } }

// A mutation goes by its transaction's user, since that's who `State.rules` judges.
fn writer(tx: Tx) -> Actor { Actor { id: tx.user_id, role: roles.with_rank(tx.role) } }

// ## Crews

pub fn Actor.may_manage_crews(self) -> Bool { @role is :technician }

pub fn check_manages_crews(tx: Tx) {
  if not writer(tx).may_manage_crews() {
    fail calls.forbidden("Only the technician can make or change a crew.")
  }
}

pub fn crew(db: State, id: Str) -> Crew {
  db.crews.get(id) else fail calls.not_found("There's no such crew.")
}

// ## Melts

pub fn Actor.may_record_melts(self) -> Bool { @role is :furnace_lead | :technician }

pub fn Actor.may_inspect(self) -> Bool { @role is :inspector | :technician }

pub fn check_records_melts(tx: Tx) {
  if not writer(tx).may_record_melts() { fail calls.forbidden(only_lead) }
}

// `weigh` covers adding a casting, and changing or removing one that hasn't been inspected.
// `reweigh_melt` is replacing the melted weight or the ingots of a melt that has had a casting.
// `add_crew_late` is adding a crew to such a melt.
// `reweigh_locked` is changing a casting once it has been inspected, or any part is signed off.
// `sign_off_early` is settling a lone crew's melt as all loss while it still has time to weigh.
pub type Job =
  | furnace
  | reweigh_melt
  | add_crew
  | add_crew_late
  | discard
  | discard_emptied
  | weigh
  | finish
  | finish_overdue
  | reopen
  | reweigh_locked
  | inspect
  | reinspect
  | sign_off
  | sign_off_early
  | add_missed

pub fn discarding(saved: Melt) -> Job {
  if has_lost_a_casting(saved) { :discard_emptied } else { :discard }
}

pub fn replacing_furnace_weights(saved: Melt) -> Job {
  if has_had_a_casting(saved) { :reweigh_melt } else { :furnace }
}

pub fn adding_a_crew(saved: Melt) -> Job {
  if has_had_a_casting(saved) { :add_crew_late } else { :add_crew }
}

pub fn reweighing_uninspected(saved: Melt) -> Job {
  if saved.is_locked() { :reweigh_locked } else { :weigh }
}

pub fn finishing(saved: Melt, now: Moment) -> Job {
  if saved.is_overdue(now) { :finish_overdue } else { :finish }
}

pub fn signing_off(saved: Melt, now: Moment) -> Job {
  is_lone_and_empty = saved.parts.size == 1 and saved.figures.castings.size == 0
  if is_lone_and_empty and not saved.is_overdue(now) { :sign_off_early } else { :sign_off }
}

fn has_had_a_casting(saved: Melt) -> Bool {
  saved.figures.castings.size > 0 or has_lost_a_casting(saved)
}

fn has_lost_a_casting(saved: Melt) -> Bool { saved.log.any(entry => entry.deed is :removed(_)) }

// Someone who may only `correct` has to give a reason, and the old figures are kept.
pub type Permission = enter | correct | refused(Text)

// How a person stands to one of a melt's crews.
type Tie = member | former_member | outsider

const only_lead = "Only a furnace lead or the technician can do that."
const only_crew = "Only this crew can enter its weights."
const only_crew_finishes = "Only this crew can finish its weighing, or an outside inspector or technician once the pour is over seven days old."
const only_crew_reopens = "Only this crew can reopen its weighing."
const only_inspector = "Only an inspector or the technician can inspect."
const only_technician = "Only the technician can add a missed casting."
const own_crew = "That has to be done by someone from outside your crew."
const own_melt = "Your crew's melt has had a casting. Ask an outside lead or the technician to change its melted weight, or ingots already entered."

const own_melt_adding =
  "Your crew's melt has had a casting. Ask an outside lead or the technician to add a crew to it."

const too_late_to_add =
  "No crew can be added after a sign-off, since that would change a settled score."

const too_early = "This crew has no casting yet, so its melt can't be signed off until the pour is over seven days old."
const inspected = "That casting has been inspected, so only the technician can correct it."
const emptied = "A casting has been removed from this melt, so only the technician can discard it."
const finished = "Your crew has finished weighing. Reopen its weighing to change its castings."
const not_shared = "A crew that pours alone doesn't finish or reopen its weighing."
const void = "This melt is void, so it can't be changed. Record it afresh if that was a mistake."
const settled = "This melt is settled. It can only be changed by the technician's correction."

const part_settled =
  "This crew's part is settled. It can only be changed by the technician's correction."

const locked = "A part of this melt has been signed off, so only the technician's correction can change its figures."

// The first row that matches wins.
table while_provisional(job: Job, role: Role, tie: Tie) -> Permission {
  :discard                    | :furnace_lead                | :member or :former_member => :refused(own_crew)
  :furnace or :discard        | :furnace_lead or :technician | _                         => :enter
  :furnace or :discard        | _                            | _                         => :refused(only_lead)
  :reweigh_melt               | :furnace_lead                | :member or :former_member => :refused(own_melt)
  :reweigh_melt               | :furnace_lead or :technician | _                         => :enter
  :reweigh_melt               | _                            | _                         => :refused(only_lead)
  :add_crew_late              | :furnace_lead                | :member or :former_member => :refused(own_melt_adding)
  :add_crew or :add_crew_late | :furnace_lead or :technician | _                         => :enter
  :add_crew or :add_crew_late | _                            | _                         => :refused(only_lead)
  :discard_emptied            | :technician                  | _                         => :enter
  :discard_emptied            | _                            | _                         => :refused(emptied)
  :weigh                      | _                            | :member                   => :enter
  :weigh                      | _                            | _                         => :refused(only_crew)
  :finish or :finish_overdue  | _                            | :member                   => :enter
  :finish_overdue             | :inspector or :technician    | :outsider                 => :enter
  :finish or :finish_overdue  | _                            | _                         => :refused(only_crew_finishes)
  :reopen                     | _                            | :member                   => :enter
  :reopen                     | _                            | _                         => :refused(only_crew_reopens)
  :add_missed                 | :technician                  | :outsider                 => :correct
  :add_missed                 | :technician                  | _                         => :refused(own_crew)
  :add_missed                 | _                            | _                         => :refused(only_technician)
  :reweigh_locked             | :technician                  | _                         => :correct
  :reweigh_locked             | _                            | _                         => :refused(inspected)
  _                           | :student or :furnace_lead    | _                         => :refused(only_inspector)
  :inspect or :reinspect      | _                            | :outsider                 => :enter
  :sign_off                   | _                            | :outsider                 => :enter
  :sign_off_early             | _                            | :outsider                 => :refused(too_early)
  _                           | _                            | _                         => :refused(own_crew)
}

// This is none for what nobody but the technician may do by now, or nobody at all.
table once_locked(job: Job, role: Role, tie: Tie) -> Permission? {
  :furnace or :reweigh_locked | :technician | _         => Permission.correct
  :reweigh_melt               | :technician | _         => Permission.correct
  :reinspect or :add_missed   | :technician | :outsider => Permission.correct
  :reinspect or :add_missed   | :technician | _         => Permission.refused(own_crew)
  :add_crew or :add_crew_late | _           | _         => Permission.refused(too_late_to_add)
  _                           | _           | _         => none
}

// Whether a part is ready for a job that the person may otherwise do.
table in_its_turn(job: Job, is_shared: Bool, is_finished: Bool) -> Permission {
  :weigh                                | _     | true  => :refused(finished)
  :finish or :finish_overdue or :reopen | false | _     => :refused(not_shared)
  :finish or :finish_overdue            | _     | true  => :refused("That crew has already finished.")
  :reopen                               | _     | false => :refused("That crew is still weighing.")
  _                                     | _     | _     => :enter
}

// Queries ask this too, so the page offers only what the server would allow. `part` is none for a
// job that's done to the whole melt.
pub fn permission(db: State, actor: Actor, saved: Melt, part: Int?, job: Job) -> Permission {
  if saved.is_void { return :refused(void) }
  (tie, is_settled) = match part {
    some(i) => (tie_to(db, actor, saved.parts[i]), saved.parts[i].is_settled)
    none => (closest_tie(db, actor, saved), saved.is_settled())
  }

  // The first sign-off locks everything but the inspection of the other parts.
  if is_settled or (saved.is_locked() and job is not :inspect | :reinspect | :sign_off) {
    why: Str = if saved.is_settled() { settled } else if is_settled { part_settled } else { locked }
    return once_locked(job, actor.role, tie) else :refused(why)
  }

  granted = while_provisional(job, actor.role, tie)
  if granted is :enter and part is some(i) {
    return in_its_turn(job, saved.figures.is_shared(), saved.figures.finished[i])
  }

  granted
}

fn tie_to(db: State, actor: Actor, part: Part) -> Tie {
  if db.crews.get(part.crew_id) is some(owners) and owners.member_ids.has(actor.id) {
    return :member
  }

  if part.hand_ids.has(actor.id) { :former_member } else { :outsider }
}

fn closest_tie(db: State, actor: Actor, saved: Melt) -> Tie {
  if saved.parts.all(part => tie_to(db, actor, part) is :outsider) { return :outsider }
  if saved.parts.any(part => tie_to(db, actor, part) is :member) { :member } else { :former_member }
}

pub fn melt_to_read(db: State, number: Int) -> Melt {
  db.melts.get(number)
    else fail calls.not_found("There's no such melt. It may have been discarded.")
}

pub fn casting(db: State, number: Int, id: Str) -> Casting {
  saved = melt_to_read(db, number)
  saved.figures.castings.get(id) else fail calls.not_found("That casting has been removed.")
}

// Leave to change one melt, or one part. Only this module can make one, and saving a change takes
// one, so no mutation can skip the check. It has a `reason` just when the change has to be a
// correction.
pub check Permit {
  pub readonly number: Int,
  pub readonly part: Int?,
  pub readonly melt: Melt,
  pub readonly reason: Reason?,
}

pub fn permit(
  db: State,
  tx: Tx,
  number: Int,
  part: Int?,
  job: Job,
  reason: Reason? = none,
) -> Permit {
  saved = melt_to_read(db, number)
  if part is some(i) and not (0 <= i < saved.parts.size) {
    fail calls.not_found("That crew has no part in this melt.")
  }

  check_has_entries_left(writer(tx), saved)
  match permission(db, writer(tx), saved, part, job) {
    :refused(why) => fail calls.forbidden(why)
    :enter => Permit { number, part, melt: saved, reason: none }
    :correct if reason is none =>
      fail calls.invalid("Say why you're correcting this.", field: "reason")
    :correct => Permit { number, part, melt: saved, reason }
  }
}

// For a change that turns out to include a second job.
pub fn check_also_allowed(db: State, tx: Tx, granted: Permit, job: Job) {
  if permission(db, writer(tx), granted.melt, granted.part, job) is :refused(why) {
    fail calls.forbidden(why)
  }
}

// This is for each person, so that one who floods a logbook can't shut out the inspector.
const max_entries = 1_000

fn check_has_entries_left(actor: Actor, saved: Melt) {
  if actor.role is :technician { return }
  if saved.log.count(entry => entry.author_id == actor.id) >= max_entries {
    fail calls.forbidden("You've changed this melt too many times. Someone else has to take over.")
  }
}
