// How a saved melt may change. `State.rules` holds every mutation to these. They share no code with
// access.stet, so a slip in one is caught by the other.
import time
import ../share/tally { tally_of_part }
import ./melt { Deed, Entry, FurnaceWeights, Melt, Weights }
import ./roles { Role }

// The person who made a change, and when. `is_member` says whether they're on each part's crew.
pub data Author { id: Text, role: Role, is_member: List<Bool>, at: Moment }

// ## Recording and discarding

pub fn is_recorded_blank(saved: Melt, role: Role) -> Bool {
  is_blank_and_by_lead(saved, role) and not saved.is_void and not saved.figures.finished.has(true)
}

pub fn is_discarded_blank(before: Melt, after: Melt, author: Author) -> Bool {
  not is_discard(before, after)
    or (is_blank_and_by_lead(after, author.role) and after.figures == before.figures)
}

// Otherwise a crew could void a bad pour, by removing its castings and then discarding the melt.
pub fn is_discarded_by_outsider(before: Melt, after: Melt, author: Author) -> Bool {
  not is_discard(before, after) or author.role is :technician or is_outsider_to_all(before, author)
}

// A crew could also ask another crew's lead.
pub fn discard_hides_no_casting(before: Melt, after: Melt, author: Author) -> Bool {
  not is_discard(before, after) or author.role is :technician or never_had_a_casting(before)
}

pub fn void_melt_stays(before: Melt, after: Melt, _author: Author) -> Bool {
  not before.is_void or after == before
}

fn is_blank_and_by_lead(saved: Melt, role: Role) -> Bool {
  role is :furnace_lead | :technician
    and saved.figures.castings.size == 0
    and saved.corrections.is_empty()
    and not has_a_sign_off(saved)
}

// ## A melt's crews

pub fn parts_keep_their_crews(before: Melt, after: Melt, _author: Author) -> Bool {
  after.parts.size >= before.parts.size and every i, was in before.parts {
    now = after.parts[i]
    now.crew_id == was.crew_id and was.hand_ids.all(id => now.hand_ids.has(id))
  }
}

// Otherwise a crew's own lead could hand its loss to a crew that poured nothing.
pub fn crew_is_added_by_lead(before: Melt, after: Melt, author: Author) -> Bool {
  is_impartial = never_had_a_casting(before) or is_outsider_to_all(before, author)
  not gains_a_crew(before, after)
    or author.role is :technician
    or (author.role is :furnace_lead and is_impartial)
}

// The new crew is unfinished, which would take the loss off a settled score.
pub fn crew_is_added_before_sign_off(before: Melt, after: Melt, _author: Author) -> Bool {
  not gains_a_crew(before, after) or not has_a_sign_off(after)
}

pub fn adding_changes_no_figure(before: Melt, after: Melt, _author: Author) -> Bool {
  (was, now) = (before.figures, after.figures)
  not gains_a_crew(before, after)
    or (now.furnace == was.furnace
      and now.castings == was.castings
      and now.finished == was.finished + [false])
}

// ## The furnace

pub fn furnace_is_by_lead(before: Melt, after: Melt, author: Author) -> Bool {
  after.figures.furnace == before.figures.furnace or author.role is :furnace_lead | :technician
}

// Otherwise a crew's own lead could shrink its melt, to hide the loss.
pub fn melt_is_reweighed_by_outsider(before: Melt, after: Melt, author: Author) -> Bool {
  (was, now) = (before.figures.furnace, after.figures.furnace)
  is_unchanged = now.melted == was.melted and (was.ingots is none or now.ingots == was.ingots)
  is_unchanged
    or never_had_a_casting(before)
    or author.role is :technician
    or is_outsider_to_all(before, author)
}

// ## Weighing and finishing

pub fn castings_keep_their_crew(before: Melt, after: Melt, _author: Author) -> Bool {
  every id, now in after.figures.castings {
    (before.figures.castings.get(id)?.part else now.part) == now.part
  }
}

// Whoever enters a weight is remembered, so that they can never inspect it.
pub fn weights_are_by_crew(before: Melt, after: Melt, author: Author) -> Bool {
  is_correction(before, after, author) or all_reweighed(before, after, part => {
    author.is_member.get(part) == true and after.parts.get(part)?.hand_ids.has(author.id) == true
  })
}

pub fn finishing_is_by_crew(before: Melt, after: Melt, author: Author) -> Bool {
  is_overdue = is_over_a_week_old(before, author)
  every part, is_finished in after.figures.finished {
    is_by_outsider = is_finished and is_overdue and is_outside_inspector(before, part, author)
    is_allowed = author.is_member.get(part) == true or is_by_outsider
    is_finished == has_finished(before, part) or (before.figures.finished.size > 1 and is_allowed)
  }
}

pub fn finished_weights_stay(before: Melt, after: Melt, author: Author) -> Bool {
  is_correction(before, after, author)
    or all_reweighed(before, after, part => not has_finished(before, part))
}

// Whether `test` is true of each part in which a casting was added, reweighed or removed.
fn all_reweighed(before: Melt, after: Melt, test: fn(Int) -> Bool) -> Bool {
  was = before.figures.castings
  now = after.figures.castings
  was.all((id, casting) => now.has(id) or test(casting.part))
    and now.all((id, casting) => was.get(id)?.weighing == casting.weighing or test(casting.part))
}

// ## Inspecting and signing off

pub fn inspection_is_by_outsider(before: Melt, after: Melt, author: Author) -> Bool {
  findings_are_fair = every id, casting in after.figures.castings {
    casting.finding == before.figures.castings.get(id)?.finding
      or is_outside_inspector(before, casting.part, author)
  }

  findings_are_fair and every part in 0..after.parts.size {
    not is_signed_off(before, after, part) or is_outside_inspector(before, part, author)
  }
}

pub fn inspected_castings_stay(before: Melt, after: Melt, author: Author) -> Bool {
  is_corrected = is_correction(before, after, author)
  before.figures.castings.all((id, was) => {
    if was.finding is none { return true }
    now = after.figures.castings.get(id) else return false
    now.finding is not none and (now.weighing == was.weighing or is_corrected)
  })
}

// Otherwise a rival could settle a crew's melt as all loss while its molds were still cooling.
pub fn lone_crew_has_its_week(before: Melt, after: Melt, author: Author) -> Bool {
  is_lone_and_empty = after.parts.size == 1 and after.figures.castings.size == 0
  not (is_lone_and_empty and is_signed_off(before, after, 0)) or is_over_a_week_old(after, author)
}

// ## Settled parts and corrections

pub fn settled_figures_stay(before: Melt, after: Melt, author: Author) -> Bool {
  is_corrected = is_correction(before, after, author)
  every part in 0..before.parts.size {
    not is_settled(before, part)
      or (is_settled(after, part) and (is_corrected or keeps_figures_of(before, after, part)))
  }
}

// Only the other parts' findings may differ.
fn keeps_figures_of(before: Melt, after: Melt, part: Int) -> Bool {
  after.figures.furnace == before.figures.furnace
    and after.figures.finished == before.figures.finished
    and weighings_are_same(before, after, except: none)
    and after.figures.castings.all(
      (id, now) => now.part != part or before.figures.castings.get(id) == now
    )
}

// This goes by what a crew is scored on, in case that rests on more than the rule above holds
// still.
pub fn settled_scores_stay(before: Melt, after: Melt, author: Author) -> Bool {
  is_correction(before, after, author) or every part in 0..before.parts.size {
    not is_settled(before, part)
      or tally_of_part(after.figures, part) == tally_of_part(before.figures, part)
  }
}

pub fn corrections_stay(before: Melt, after: Melt, author: Author) -> Bool {
  after.corrections == before.corrections or is_correction(before, after, author)
}

// ## The logbook

pub fn logbook_begins_with_recording(saved: Melt, author: Author) -> Bool {
  weights = Weights.furnace(none, at_the_furnace(saved))
  saved.log == [Entry { author_id: author.id, at: author.at, deed: :recorded, weights }]
}

// A change adds at most one entry, which has the right name and time.
pub fn logbook_only_grows(before: Melt, after: Melt, author: Author) -> Bool {
  count = before.log.size
  if after.log.size != count + 1 { return after.log == before.log }
  entry = after.log[count]
  after.log[..count] == before.log and entry.author_id == author.id and entry.at == author.at
}

pub fn logbook_is_true(before: Melt, after: Melt, _author: Author) -> Bool {
  is_sign_off = any part in 0..after.parts.size { is_signed_off(before, after, part) }
  entry = after.log.get(before.log.size)
    else return after.figures == before.figures
      and not is_sign_off
      and not is_discard(before, after)

  findings_are_logged = after.figures.castings.all((id, _) => {
    deed = inspection_of(before, after, id) else return true
    entry.deed == deed
  })

  is_made_up = entry.deed is :inspected(_) | :reinspected(_)
    and not after.figures.castings.any((id, _) => inspection_of(before, after, id) == entry.deed)
  removals_are_logged = before.figures.castings.all(
    (id, was) => after.figures.castings.has(id) or entry.deed == :removed(was.weighing.piece)
  )
  (entry.deed is :signed_off) == is_sign_off
    and (entry.deed is :discarded(_)) == is_discard(before, after)
    and findings_are_logged
    and removals_are_logged
    and not is_made_up
}

// What a change did to one casting's finding, if anything.
fn inspection_of(before: Melt, after: Melt, id: Str) -> Deed? {
  now = try after.figures.castings.get(id)
  earlier = copy before.figures.castings.get(id)?.finding
  if now.finding == earlier { return none }
  if earlier is none { :inspected(now.weighing.piece) } else { :reinspected(now.weighing.piece) }
}

// A new entry's weights are the saved ones, and no weight changes that isn't among them.
pub fn logbook_has_the_weights(before: Melt, after: Melt, _author: Author) -> Bool {
  furnace_is_same = at_the_furnace(after) == at_the_furnace(before)
  match after.log.get(before.log.size)?.weights {
    none => furnace_is_same and weighings_are_same(before, after, except: none)
    some(:furnace(was, now)) => was == at_the_furnace(before)
      and now == at_the_furnace(after)
      and weighings_are_same(before, after, except: none)
    some(:casting(id, was, now)) => was == before.figures.castings.get(id)?.weighing
      and now == after.figures.castings.get(id)?.weighing
      and furnace_is_same
      and weighings_are_same(before, after, except: id)
  }
}

fn at_the_furnace(saved: Melt) -> FurnaceWeights {
  FurnaceWeights { melted: saved.figures.furnace.melted, ingots: saved.figures.furnace.ingots }
}

// A change is to one part at most, and its entry says which.
pub fn logbook_names_the_part(before: Melt, after: Melt, _author: Author) -> Bool {
  named = after.log.get(before.log.size)?.part
  was = before.figures.castings
  now = after.figures.castings
  was.all((id, casting) => casting.part == named or now.has(id))
    and now.all((id, casting) => casting.part == named or was.get(id) == casting)
    and every part in 0..after.parts.size {
      part == named or not is_signed_off(before, after, part)
    }
}

pub fn logbook_has_each_finish(before: Melt, after: Melt, _author: Author) -> Bool {
  entry =
    after.log.get(before.log.size) else return after.figures.finished == before.figures.finished
  every part, is_finished in after.figures.finished {
    (was_finished, is_named) = (has_finished(before, part), entry.part == part)
    (is_named and entry.deed is :finished) == (is_finished and not was_finished)
      and (is_named and entry.deed is :reopened) == (was_finished and not is_finished)
  }
}

// `logbook_only_grows` has the entry in its author's name.
pub fn logbook_has_each_added_crew(before: Melt, after: Melt, _author: Author) -> Bool {
  count = before.parts.size
  if after.log.get(before.log.size)?.deed is some(:added_crew(part)) {
    part == count and after.parts.size == count + 1
  } else {
    not gains_a_crew(before, after)
  }
}

// Otherwise a crew could hide a bad casting, and pass its metal to the other crews as loss.
pub fn logbook_marks_changed_weights(before: Melt, after: Melt, _author: Author) -> Bool {
  after.log.get(before.log.size)?.needs_review() == true
    or before.figures.castings.all((id, was) => {
      now = after.figures.castings.get(id) else return false
      now.weighing.weight == was.weighing.weight and now.weighing.sprues == was.weighing.sprues
    })
}

// ## A melt's size

// A melt that an earlier release let past these limits can still be worked on.
pub fn melt_stays_small(before: Melt, after: Melt, author: Author) -> Bool {
  has_room =
    author.role is :technician or before.log.count(entry => entry.author_id == author.id) < 1_000
  after.figures.castings.size <= max(before.figures.castings.size, 200)
    and (after.log.size == before.log.size or has_room)
}

// ## What's true of every saved melt

// Whether a melt has one to eight different crews, and its figures are about just those.
pub fn has_whole_parts(saved: Melt) -> Bool {
  count = saved.parts.size
  crews_differ = every i in 0..count {
    every j in 0..i { saved.parts[j].crew_id != saved.parts[i].crew_id }
  }

  1 <= count <= 8
    and crews_differ
    and saved.figures.finished.size == count
    and saved.figures.castings.all((_, casting) => 0 <= casting.part < count)
}

// ## Helpers: who made the change

fn is_outsider(saved: Melt, part: Int, author: Author) -> Bool {
  author.is_member.get(part) == false and saved.parts.get(part)?.hand_ids.has(author.id) == false
}

fn is_outsider_to_all(saved: Melt, author: Author) -> Bool {
  every part in 0..saved.parts.size { is_outsider(saved, part, author) }
}

fn is_outside_inspector(saved: Melt, part: Int, author: Author) -> Bool {
  author.role is :inspector | :technician and is_outsider(saved, part, author)
}

// ## Helpers: the state of a melt

// `logbook_is_true` has every removal logged.
fn never_had_a_casting(saved: Melt) -> Bool {
  saved.figures.castings.size == 0 and saved.log.all(entry => entry.deed is not :removed(_))
}

fn has_finished(saved: Melt, part: Int) -> Bool { saved.figures.finished.get(part) == true }

fn is_over_a_week_old(saved: Melt, author: Author) -> Bool {
  time.days_between(saved.figures.furnace.poured_on, time.date(author.at)) > 7
}

fn is_settled(saved: Melt, part: Int) -> Bool { saved.parts.get(part)?.is_settled == true }

fn has_a_sign_off(saved: Melt) -> Bool { saved.parts.any(part => part.is_settled) }

// ## Helpers: what the change did

fn is_discard(before: Melt, after: Melt) -> Bool { after.is_void and not before.is_void }

fn gains_a_crew(before: Melt, after: Melt) -> Bool { after.parts.size > before.parts.size }

fn is_signed_off(before: Melt, after: Melt, part: Int) -> Bool {
  is_settled(after, part) and not is_settled(before, part)
}

fn weighings_are_same(before: Melt, after: Melt, except: Text?) -> Bool {
  was = before.figures.castings
  now = after.figures.castings
  was.all((id, _) => id == except or now.has(id))
    and now.all((id, casting) => id == except or was.get(id)?.weighing == casting.weighing)
}

// Whether the technician has added one correction in their own name, with the figures from just
// before it and just after. The page shows an old figure where those two differ, and goes by the
// later castings, so none may be dropped.
fn is_correction(before: Melt, after: Melt, author: Author) -> Bool {
  count = before.corrections.size
  author.role is :technician
    and after.corrections.size == count + 1
    and after.corrections[..count] == before.corrections
    and after.corrections[count].author_id == author.id
    and after.corrections[count].at == author.at
    and after.corrections[count].old_figures == before.figures
    and after.corrections[count].new_figures == after.figures
    and before.figures.castings.all((id, _) => after.figures.castings.has(id))
}
