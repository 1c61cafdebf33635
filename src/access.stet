// Who may do what. Everyone who is signed in may read the whole board, so this is about changes.
import calls
import server/backend { Tx, User }
import ../share/figures { Casting, Reason }
import ./melt { Melt, Part }
import ./roles { Role }
import ./state { Crew, State }

// The person who is asking.
pub data Actor { id: Text, role: Role }

pub fn reader(user: User) -> Actor { Actor { id: user.id, role: roles.with_rank(user.role) } }

// A mutation goes by its transaction's user, since that's who `State.rules` judges.
fn writer(tx: Tx) -> Actor { Actor { id: tx.user_id, role: roles.with_rank(tx.role) } }

// ## Crews

pub fn Actor.may_manage_crews(self) -> Bool { @role is :technician }

pub fn check_manages_crews(tx: Tx) {
  if not writer(tx).may_manage_crews() {
    fail calls.forbidden("Only the technician can make or change a crew.")
  }
}

pub fn crew(db: State, id: Str) -> Crew {
  db.crews.get(id) else fail calls.not_found("There's no such crew.")
}

// ## Melts

fn records_melts(role: Role) -> Bool { role is :furnace_lead | :technician }
fn inspects(role: Role) -> Bool { role is :inspector | :technician }

pub fn Actor.may_record_melts(self) -> Bool { records_melts(@role) }
pub fn Actor.may_inspect(self) -> Bool { inspects(@role) }

pub fn check_records_melts(tx: Tx) {
  if not writer(tx).may_record_melts() { fail calls.forbidden(only_lead) }
}

// What someone asks to do to a melt, whatever state that's in.
pub type Job =
  | change_furnace
  | replace_furnace_weights  // the melted weight, or ingots that were already entered
  | add_crew
  | discard
  | weigh(part: Int)  // adding a casting, or removing one
  | reweigh(read Casting)
  | finish(part: Int)
  | reopen(part: Int)
  | inspect(part: Int)
  | reinspect(part: Int)
  | sign_off(part: Int)
  | add_missed(part: Int)

// This is none for a job that's done to the whole melt.
fn Job.part(self) -> Int? {
  match self {
    :change_furnace | :replace_furnace_weights | :add_crew | :discard => none
    :reweigh(reweighed) => reweighed.part
    :weigh(part) | :finish(part) | :reopen(part) => part
    :inspect(part) | :reinspect(part) | :sign_off(part) | :add_missed(part) => part
  }
}

// Someone who may only `correct` has to give a reason, and the old figures are kept.
pub type Permission = enter | correct | refused(Text)

// Queries ask this too, so the page offers only what the server would allow.
pub fn permission(db: State, actor: Actor, now: Moment, saved: Melt, job: Job) -> Permission {
  permission_for(asker_for(db, actor, saved, job.part()), now, saved, job)
}

// Asks about each of a part's castings, and keeps the answers that aren't refusals, by its id.
pub fn open_to_reweighing(
  db: State,
  actor: Actor,
  now: Moment,
  saved: Melt,
  part: Int,
) -> Map<Text, Permission> {
  asker = asker_for(db, actor, saved, part)
  var open = Map<Text, Permission>()
  for id, weighed in saved.figures.castings {
    if weighed.part != part { continue }
    granted = permission_for(asker, now, saved, :reweigh(weighed))
    if granted is not :refused(_) { open[id] = granted }
  }

  open
}

fn permission_for(asker: Asker, now: Moment, saved: Melt, job: Job) -> Permission {
  if saved.is_void { return :refused(void) }
  match job {
    :change_furnace => to_change_furnace(asker, saved)
    :replace_furnace_weights => to_replace_furnace_weights(asker, saved)
    :add_crew => to_add_crew(asker, saved)
    :discard => to_discard(asker, saved)
    :weigh(part) => to_weigh(asker, saved, part)
    :reweigh(reweighed) => to_reweigh(asker, saved, reweighed)
    :finish(part) => to_finish(asker, saved, part, now)
    :reopen(part) => to_reopen(asker, saved, part)
    :inspect(part) => to_inspect(asker, saved, part)
    :reinspect(part) => to_reinspect(asker, saved, part)
    :sign_off(part) => to_sign_off(asker, saved, part, now)
    :add_missed(part) => to_add_missed(asker, saved, part)
  }
}

// ## Who is asking

// How a person stands to one of a melt's crews.
type Tie = member | former_member | outsider

// For a job that's done to the whole melt, `tie` is their closest to any of its crews.
type Asker { role: Role, tie: Tie }

fn asker_for(db: State, actor: Actor, saved: Melt, part: Int?) -> Asker {
  tie = match part {
    some(i) => tie_to(db, actor, saved.parts[i])
    none => closest_tie(db, actor, saved)
  }

  Asker { role: actor.role, tie }
}

fn tie_to(db: State, actor: Actor, part: Part) -> Tie {
  if db.crews.get(part.crew_id) is some(owners) and owners.member_ids.has(actor.id) {
    return :member
  }

  if part.hand_ids.has(actor.id) { :former_member } else { :outsider }
}

fn closest_tie(db: State, actor: Actor, saved: Melt) -> Tie {
  if saved.parts.all(part => tie_to(db, actor, part) is :outsider) { return :outsider }
  if saved.parts.any(part => tie_to(db, actor, part) is :member) { :member } else { :former_member }
}

fn Asker.is_own_lead(self) -> Bool { @role is :furnace_lead and @tie is not :outsider }

fn Asker.is_outside_inspector(self) -> Bool { inspects(@role) and @tie is :outsider }

pub fn is_outside_inspector(db: State, actor: Actor, saved: Melt, part: Int) -> Bool {
  asker_for(db, actor, saved, part).is_outside_inspector()
}

// ## Each job's rule
// The order within each decides which refusal someone is given.

fn to_change_furnace(asker: Asker, saved: Melt) -> Permission {
  if saved.is_locked() { return technician_corrects(asker, why_locked(saved, none)) }
  if records_melts(asker.role) { :enter } else { :refused(only_lead) }
}

fn to_replace_furnace_weights(asker: Asker, saved: Melt) -> Permission {
  granted = to_change_furnace(asker, saved)
  if granted is not :enter { return granted }
  if asker.is_own_lead() and has_had_a_casting(saved) { :refused(own_melt) } else { :enter }
}

fn to_add_crew(asker: Asker, saved: Melt) -> Permission {
  if saved.is_locked() { return :refused(too_late_to_add) }
  if not records_melts(asker.role) { return :refused(only_lead) }
  if asker.is_own_lead() and has_had_a_casting(saved) { :refused(own_melt_adding) } else { :enter }
}

fn to_discard(asker: Asker, saved: Melt) -> Permission {
  if saved.is_locked() { return :refused(why_locked(saved, none)) }
  if asker.role is not :technician and has_lost_a_casting(saved) { return :refused(emptied) }
  if not records_melts(asker.role) { return :refused(only_lead) }
  if asker.is_own_lead() { :refused(own_crew) } else { :enter }
}

fn to_weigh(asker: Asker, saved: Melt, part: Int) -> Permission {
  if saved.is_locked() { return :refused(why_locked(saved, part)) }
  if asker.tie is not :member { return :refused(only_crew) }
  if saved.figures.finished[part] { :refused(finished) } else { :enter }
}

fn to_reweigh(asker: Asker, saved: Melt, reweighed: Casting) -> Permission {
  if saved.is_locked() {
    return technician_corrects(asker, why_locked(saved, reweighed.part))
  }

  if reweighed.finding is not none { return technician_corrects(asker, inspected) }
  to_weigh(asker, saved, reweighed.part)
}

fn to_finish(asker: Asker, saved: Melt, part: Int, now: Moment) -> Permission {
  if saved.is_locked() { return :refused(why_locked(saved, part)) }
  may_step_in = asker.is_outside_inspector() and saved.is_overdue(now)
  if asker.tie is not :member and not may_step_in { return :refused(only_crew_finishes) }
  if not saved.figures.is_shared() { return :refused(not_shared) }
  if saved.figures.finished[part] { :refused("That crew has already finished.") } else { :enter }
}

fn to_reopen(asker: Asker, saved: Melt, part: Int) -> Permission {
  if saved.is_locked() { return :refused(why_locked(saved, part)) }
  if asker.tie is not :member { return :refused(only_crew_reopens) }
  if not saved.figures.is_shared() { return :refused(not_shared) }
  if saved.figures.finished[part] { :enter } else { :refused("That crew is still weighing.") }
}

// Another part's sign-off doesn't stop this.
fn to_inspect(asker: Asker, saved: Melt, part: Int) -> Permission {
  if saved.parts[part].is_settled { return :refused(why_locked(saved, part)) }
  if not inspects(asker.role) { return :refused(only_inspector) }
  if asker.tie is :outsider { :enter } else { :refused(own_crew) }
}

fn to_reinspect(asker: Asker, saved: Melt, part: Int) -> Permission {
  if not saved.parts[part].is_settled { return to_inspect(asker, saved, part) }
  outside_technician_corrects(asker, why_locked(saved, part))
}

// Whoever may inspect a part may sign it off, unless its crew still has time to weigh.
fn to_sign_off(asker: Asker, saved: Melt, part: Int, now: Moment) -> Permission {
  granted = to_inspect(asker, saved, part)
  if granted is not :enter { return granted }
  if saved.is_too_early_to_sign_off(now) { :refused(too_early) } else { :enter }
}

fn to_add_missed(asker: Asker, saved: Melt, part: Int) -> Permission {
  why: Str = if saved.is_locked() { why_locked(saved, part) } else { only_technician }
  outside_technician_corrects(asker, why)
}

// Anyone else is told `why_not`.
fn technician_corrects(asker: Asker, why_not: Str) -> Permission {
  if asker.role is :technician { :correct } else { :refused(why_not) }
}

fn outside_technician_corrects(asker: Asker, why_not: Str) -> Permission {
  if asker.role is not :technician { return :refused(why_not) }
  if asker.tie is :outsider { :correct } else { :refused(own_crew) }
}

fn has_had_a_casting(saved: Melt) -> Bool {
  saved.figures.castings.size > 0 or has_lost_a_casting(saved)
}

fn has_lost_a_casting(saved: Melt) -> Bool { saved.log.any(entry => entry.deed is :removed(_)) }

// ## What someone who is refused is told

const only_lead = "Only a furnace lead or the technician can do that."
const only_crew = "Only this crew can enter its weights."
const only_crew_finishes = "Only this crew can finish its weighing, or an outside inspector or technician once the pour is over seven days old."
const only_crew_reopens = "Only this crew can reopen its weighing."
const only_inspector = "Only an inspector or the technician can inspect."
const only_technician = "Only the technician can add a missed casting."
const own_crew = "That has to be done by someone from outside your crew."
const own_melt = "Your crew's melt has had a casting. Ask an outside lead or the technician to change its melted weight, or ingots already entered."

const own_melt_adding =
  "Your crew's melt has had a casting. Ask an outside lead or the technician to add a crew to it."

const too_late_to_add =
  "No crew can be added after a sign-off, since that would change a settled score."

const too_early = "This crew has no casting yet, so its melt can't be signed off until the pour is over seven days old."
const inspected = "That casting has been inspected, so only the technician can correct it."
const emptied = "A casting has been removed from this melt, so only the technician can discard it."
const finished = "Your crew has finished weighing. Reopen its weighing to change its castings."
const not_shared = "A crew that pours alone doesn't finish or reopen its weighing."
const void = "This melt is void, so it can't be changed. Record it afresh if that was a mistake."
const settled = "This melt is settled. It can only be changed by the technician's correction."

const part_settled =
  "This crew's part is settled. It can only be changed by the technician's correction."

const locked = "A part of this melt has been signed off, so only the technician's correction can change its figures."

fn why_locked(saved: Melt, part: Int?) -> Str {
  if saved.is_settled() { return settled }
  if part is some(i) and saved.parts[i].is_settled { part_settled } else { locked }
}

// ## Reading and changing a melt

pub fn melt_to_read(db: State, number: Int) -> Melt {
  db.melts.get(number)
    else fail calls.not_found("There's no such melt. It may have been discarded.")
}

pub fn casting(db: State, number: Int, id: Str) -> Casting {
  saved = melt_to_read(db, number)
  saved.figures.castings.get(id) else fail calls.not_found("That casting has been removed.")
}

// Leave to change one melt, or one part. Only this module can make one, and saving a change takes
// one, so no mutation can skip the check. It has a `reason` just when the change has to be a
// correction.
pub check Permit {
  pub readonly number: Int,
  pub readonly part: Int?,
  pub readonly melt: Melt,
  pub readonly reason: Reason?,
}

pub fn permit(db: State, tx: Tx, number: Int, job: Job, reason: Reason? = none) -> Permit {
  saved = melt_to_read(db, number)
  part = job.part()
  if part is some(i) and not (0 <= i < saved.parts.size) {
    fail calls.not_found("That crew has no part in this melt.")
  }

  check_has_entries_left(writer(tx), saved)
  match permission(db, writer(tx), tx.now, saved, job) {
    :refused(why) => fail calls.forbidden(why)
    :enter => Permit { number, part, melt: saved, reason: none }
    :correct if reason is none =>
      fail calls.invalid("Say why you're correcting this.", field: "reason")
    :correct => Permit { number, part, melt: saved, reason }
  }
}

// For a change that turns out to include a second job.
pub fn check_also_allowed(db: State, tx: Tx, granted: Permit, job: Job) {
  if permission(db, writer(tx), tx.now, granted.melt, job) is :refused(why) {
    fail calls.forbidden(why)
  }
}

// This is for each person, so that one who floods a logbook can't shut out the inspector.
const max_entries = 1_000

fn check_has_entries_left(actor: Actor, saved: Melt) {
  if actor.role is :technician { return }
  if saved.log.count(entry => entry.author_id == actor.id) >= max_entries {
    fail calls.forbidden("You've changed this melt too many times. Someone else has to take over.")
  }
}
