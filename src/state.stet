// What the server saves, and the rules that it follows. Rows are held in memory, and each change is
// synced to a log on disk before the reply is sent.
import unicode
import server/members
import server/saved_state
import server/store
import ./melt { Melt, Part }
import ./melt_rules
import ./roles { Role }

// A form shows the message that follows each `where`.
pub type UserName = Text
  where not it.is_blank() and it.char_count() <= 100, "Enter a name of up to 100 characters."

pub type CrewName = Text
  where not it.is_blank() and it.char_count() <= 40, "Enter a name of up to 40 characters."

pub data Crew { name: CrewName, member_ids: List<Text> = [], is_retired: Bool = false }

// crews.stet refuses more new names than this does, but an earlier release's have to fit here.
pub data CrewIndexes { name: store.Index<Text> }

pub CrewIndexes is store.Indexes<Text, Crew> {
  fn add_keys(edit self, _id: Text, crew: Crew) { @name.add_unique(unicode.name_key(crew.name)) }
}

pub data MeltIndexes { crew: store.Index<Text> }

pub MeltIndexes is store.Indexes<Int, Melt> {
  fn add_keys(edit self, _number: Int, saved: Melt) {
    claim every id: Text {
      @crew.has(id) == ((old @crew).has(id) or any part in saved.parts { part.crew_id == id })
    }

    for part in saved.parts { @crew.add(part.crew_id) }
  }
}

// Everyone who is signed in may see all of these rows, so no table is private.
pub type State {
  // By user id. Show these to others, and not email addresses.
  pub names: store.Table<Text, UserName> = store.Table(),
  pub crews: store.Table<Text, Crew, store.InMemory, CrewIndexes> = store.Table(),  // by id
  pub melts: store.Table<Int, Melt, store.InMemory, MeltIndexes> = store.Table(),   // by number
  // People chalk a melt's number on its molds, so one is never used again.
  pub last_melt_number: Int = 0,
}

pub State is store.Tables

pub const database = saved_state.Database<State>.new()

// Users sign in with an email address that they've shown is theirs. Their session is in a cookie.
pub const store_options: saved_state.Options = saved_state.Options {
  members: members.Options {
    token_transport: :cookie,
    names: :confirmed_emails,
    // So that a technician who leaves can be removed by another.
    top_role: Role.technician.rank(),
  },
}

pub State is saved_state.Stored {
  keeps_members = true
  keeps_jobs = true
  staff_role = Role.technician.rank()  // The lowest rank for an export that takes `Staff`.

  // This runs after every change, whichever mutation, job or sign-up made it. If a rule is broken,
  // nothing is saved. melt_rules.stet has the functions in this order, under the same headings, and
  // so does state.tests, where each rule's text is the title of its test.
  fn rules(before: State, after: State, edit tx: saved_state.Tx) {
    State { names, crews, melts, last_melt_number } = after

    // ## People and crews

    only_own_name = names.all_changes(before.names, (member_id, _, _) => member_id == tx.user_id)
    renaming_is_by_technician = tx.keeps_rule(
      "only the technician can set someone else's name",
      only_own_name or tx.role >= Role.technician.rank(),
    )
    proved require renaming_is_by_technician

    crews_are_unchanged = crews.all_changes(before.crews, (_, _, _) => false)
    crews_are_by_technician = tx.keeps_rule(
      "only the technician makes or changes a crew",
      crews_are_unchanged or tx.role >= Role.technician.rank(),
    )
    proved require crews_are_by_technician

    // ## Recording and discarding

    melt_is_never_removed = tx.keeps_rule(
      "a melt is never removed",
      melts.all_changes(before.melts, (_, _, now) => now is not none),
    )
    proved require melt_is_never_removed

    new_numbers_are_later = melts.all_changes(
      before.melts,
      (number, was, _) => was is not none or number > before.last_melt_number,
    )
    number_is_never_reused = tx.keeps_rule(
      "a melt's number is never used again",
      last_melt_number >= before.last_melt_number and new_numbers_are_later,
    )
    proved require number_is_never_reused

    is_recorded_blank = all_new_melts(
      before,
      after,
      saved => melt_rules.is_recorded_blank(saved, roles.with_rank(tx.role)),
    )
    is_recorded_or_discarded_blank = tx.keeps_rule(
      "only a lead adds or discards a melt, and only a blank one",
      is_recorded_blank and all_edits(before, after, tx, melt_rules.is_discarded_blank),
    )
    proved require is_recorded_or_discarded_blank

    is_discarded_by_outsider = tx.keeps_rule(
      "a lead never discards their own crew's melt",
      all_edits(before, after, tx, melt_rules.is_discarded_by_outsider),
    )
    proved require is_discarded_by_outsider

    discard_hides_no_casting = tx.keeps_rule(
      "only the technician discards a melt that has had a casting",
      all_edits(before, after, tx, melt_rules.discard_hides_no_casting),
    )
    proved require discard_hides_no_casting

    void_melt_stays = tx.keeps_rule(
      "a void melt never changes",
      all_edits(before, after, tx, melt_rules.void_melt_stays),
    )
    proved require void_melt_stays

    // ## A melt's crews

    new_part_lists_its_crew = tx.keeps_rule(
      "a new part lists who is on its crew",
      all_new_parts(before, after, part => crews.get(part.crew_id)?.member_ids == part.hand_ids),
    )
    proved require new_part_lists_its_crew

    new_part_is_for_active_crew = tx.keeps_rule(
      "a retired crew gets no new melts",
      all_new_parts(before, after, part => crews.get(part.crew_id)?.is_retired == false),
    )
    proved require new_part_is_for_active_crew

    parts_keep_their_crews = tx.keeps_rule(
      "each part keeps its place, its crew and everyone who had a hand in it",
      all_edits(before, after, tx, melt_rules.parts_keep_their_crews),
    )
    proved require parts_keep_their_crews

    crew_is_added_by_lead = tx.keeps_rule(
      "only a lead adds a crew, and not to their own crew's melt once it has had a casting",
      all_edits(before, after, tx, melt_rules.crew_is_added_by_lead),
    )
    proved require crew_is_added_by_lead

    crew_is_added_before_sign_off = tx.keeps_rule(
      "no crew is added after a sign-off",
      all_edits(before, after, tx, melt_rules.crew_is_added_before_sign_off),
    )
    proved require crew_is_added_before_sign_off

    adding_changes_no_figure = tx.keeps_rule(
      "an added crew is unfinished, and changes no figure",
      all_edits(before, after, tx, melt_rules.adding_changes_no_figure),
    )
    proved require adding_changes_no_figure

    // ## The furnace

    furnace_is_by_lead = tx.keeps_rule(
      "only a lead enters the furnace's figures",
      all_edits(before, after, tx, melt_rules.furnace_is_by_lead),
    )
    proved require furnace_is_by_lead

    melt_is_reweighed_by_outsider = tx.keeps_rule(
      "a crew's own lead can't reweigh a melt that has had a casting",
      all_edits(before, after, tx, melt_rules.melt_is_reweighed_by_outsider),
    )
    proved require melt_is_reweighed_by_outsider

    // ## Weighing and finishing

    castings_keep_their_crew = tx.keeps_rule(
      "a casting never moves to another crew",
      all_edits(before, after, tx, melt_rules.castings_keep_their_crew),
    )
    proved require castings_keep_their_crew

    weights_are_by_crew = tx.keeps_rule(
      "crews enter only their own weights",
      all_edits(before, after, tx, melt_rules.weights_are_by_crew),
    )
    proved require weights_are_by_crew

    finishing_is_by_crew = tx.keeps_rule(
      "only a crew finishes or reopens its weighing, unless an outsider finishes it late",
      all_edits(before, after, tx, melt_rules.finishing_is_by_crew),
    )
    proved require finishing_is_by_crew

    finished_weights_stay = tx.keeps_rule(
      "a crew that has finished can't change its castings",
      all_edits(before, after, tx, melt_rules.finished_weights_stay),
    )
    proved require finished_weights_stay

    // ## Inspecting and signing off

    inspection_is_by_outsider = tx.keeps_rule(
      "only an inspector from outside the crew inspects",
      all_edits(before, after, tx, melt_rules.inspection_is_by_outsider),
    )
    proved require inspection_is_by_outsider

    inspected_castings_stay = tx.keeps_rule(
      "an inspected casting stays on the record",
      all_edits(before, after, tx, melt_rules.inspected_castings_stay),
    )
    proved require inspected_castings_stay

    lone_crew_has_its_week = tx.keeps_rule(
      "a lone crew with no casting isn't signed off for seven days",
      all_edits(before, after, tx, melt_rules.lone_crew_has_its_week),
    )
    proved require lone_crew_has_its_week

    // ## Settled parts and corrections

    settled_figures_stay = tx.keeps_rule(
      "only the technician corrects a settled result",
      all_edits(before, after, tx, melt_rules.settled_figures_stay),
    )
    proved require settled_figures_stay

    // That the figures behind the score stay is proved above. This is checked on every save.
    tx.guard_rule(
      "nothing but a correction moves a settled score",
      all_edits(before, after, tx, melt_rules.settled_scores_stay),
    )

    corrections_stay = tx.keeps_rule(
      "old figures are kept for good",
      all_edits(before, after, tx, melt_rules.corrections_stay),
    )
    proved require corrections_stay

    // ## The logbook

    logbook_begins_with_recording = tx.keeps_rule(
      "a logbook begins with who recorded the melt",
      all_new_melts(
        before,
        after,
        saved => melt_rules.logbook_begins_with_recording(saved, author_for(before, tx, saved)),
      ),
    )
    proved require logbook_begins_with_recording

    logbook_only_grows = tx.keeps_rule(
      "a logbook is only added to, in one's own name",
      all_edits(before, after, tx, melt_rules.logbook_only_grows),
    )
    proved require logbook_only_grows

    logbook_is_true = tx.keeps_rule(
      "a logbook has every change, and says who inspected and signed off",
      all_edits(before, after, tx, melt_rules.logbook_is_true),
    )
    proved require logbook_is_true

    logbook_has_the_weights = tx.keeps_rule(
      "a logbook has each weight as it was saved",
      all_edits(before, after, tx, melt_rules.logbook_has_the_weights),
    )
    proved require logbook_has_the_weights

    logbook_names_the_part = tx.keeps_rule(
      "a logbook says whose part was changed",
      all_edits(before, after, tx, melt_rules.logbook_names_the_part),
    )
    proved require logbook_names_the_part

    logbook_has_each_finish = tx.keeps_rule(
      "a logbook says who finished and reopened",
      all_edits(before, after, tx, melt_rules.logbook_has_each_finish),
    )
    proved require logbook_has_each_finish

    logbook_has_each_added_crew = tx.keeps_rule(
      "a logbook says who added each crew",
      all_edits(before, after, tx, melt_rules.logbook_has_each_added_crew),
    )
    proved require logbook_has_each_added_crew

    logbook_marks_changed_weights = tx.keeps_rule(
      "every change to a casting's weights is marked for the inspector",
      all_edits(before, after, tx, melt_rules.logbook_marks_changed_weights),
    )
    proved require logbook_marks_changed_weights

    // ## A melt's size

    melt_stays_small = tx.keeps_rule(
      "nobody but the technician can make a melt grow without end",
      all_edits(before, after, tx, melt_rules.melt_stays_small),
    )
    proved require melt_stays_small
  }

  // A release also tests these on the rows that it starts with.
  fn invariants(before: State, after: State, edit checks: saved_state.Checks) {
    State { crews, melts, last_melt_number, .. } = after

    are_balanced =
      melts.all_changes(before.melts, (_, _, now) => now?.figures.is_balanced() else true)
    metal_is_balanced =
      checks.keeps_rule("castings, sprues and ingots never outweigh their melt", are_balanced)
    proved require metal_is_balanced

    have_whole_parts = melts.all_changes(before.melts, (_, was, now) => {
      saved = now else return true
      melt_rules.has_whole_parts(saved)
        or (was is some(earlier) and not melt_rules.has_whole_parts(earlier))
    })

    parts_are_whole = checks.keeps_rule(
      "a melt has one to eight crews, and each casting is one's",
      have_whole_parts,
    )
    proved require parts_are_whole

    are_complete =
      melts.all_changes(before.melts, (_, _, now) => now?.settled_parts_are_complete() else true)
    settled_parts_are_complete =
      checks.keeps_rule("a settled part has all its figures and findings", are_complete)
    proved require settled_parts_are_complete

    are_counted = melts.all_changes(
      before.melts,
      (number, was, _) => was is not none or number <= last_melt_number,
    )
    numbers_are_given_out =
      checks.keeps_rule("no melt's number is past the last one given out", are_counted)
    proved require numbers_are_given_out

    crews_stay = crews.all_changes(before.crews, (_, _, now) => now is not none)
    crew_is_never_removed = checks.keeps_rule("a crew is never removed", crews_stay)
    proved require crew_is_never_removed
  }
}

// Whether `rule` is true of each melt that this change has edited.
fn all_edits(
  before: State,
  after: State,
  tx: saved_state.Tx,
  rule: fn(Melt, Melt, melt_rules.Author) -> Bool,
) -> Bool {
  after.melts.all_changes(before.melts, (_, old_row, new_row) => {
    (some(was), some(now)) = (old_row, new_row) else return true
    rule(was, now, author_for(before, tx, was))
  })
}

// Whether `test` is true of each melt that this change has recorded.
fn all_new_melts(before: State, after: State, test: fn(Melt) -> Bool) -> Bool {
  after.melts.all_changes(before.melts, (_, was, now) => {
    (none, some(saved)) = (was, now) else return true
    test(saved)
  })
}

// Whether `test` is true of each part of a new melt, and each that this change has added to one.
fn all_new_parts(before: State, after: State, test: fn(Part) -> Bool) -> Bool {
  after.melts.all_changes(before.melts, (_, was, now) => {
    saved = now else return true
    count = was?.parts.size else 0
    every i, part in saved.parts { i < count or test(part) }
  })
}

fn author_for(before: State, tx: saved_state.Tx, saved: Melt) -> melt_rules.Author {
  is_member =
    saved.parts.map(part => before.crews.get(part.crew_id)?.member_ids.has(tx.user_id) == true)
  melt_rules.Author { id: tx.user_id, role: roles.with_rank(tx.role), is_member, at: tx.now }
}
