// What the server saves, and the rules that it follows. Rows are held in memory, and each change is
// synced to a log on disk before the reply is sent.
import unicode
import server/members
import server/saved_state
import server/store
import ./melt { Melt, Part }
import ./melt_rules
import ./roles { Role }

// A form shows the message that follows each `where`.
pub type UserName = Text
  where not it.is_blank() and it.char_count() <= 100, "Enter a name of up to 100 characters."

pub type CrewName = Text
  where not it.is_blank() and it.char_count() <= 40, "Enter a name of up to 40 characters."

pub data Crew { name: CrewName, member_ids: List<Text> = [], is_retired: Bool = false }

// crews.stet refuses more new names than this does, but an earlier release's have to fit here.
pub data CrewIndexes { name: store.Index<Text> }

pub CrewIndexes is store.Indexes<Text, Crew> {
  fn add_keys(edit self, _id: Text, crew: Crew) { @name.add_unique(unicode.name_key(crew.name)) }
}

pub data MeltIndexes { crew: store.Index<Text> }

pub MeltIndexes is store.Indexes<Int, Melt> {
  fn add_keys(edit self, _number: Int, saved: Melt) {
    claim every id: Text {
      @crew.has(id) == ((old @crew).has(id) or any part in saved.parts { part.crew_id == id })
    }

    for part in saved.parts { @crew.add(part.crew_id) }
  }
}

// Everyone who is signed in may see all of these rows, so no table is private.
pub type State {
  // By user id. Show these to others, and not email addresses.
  pub names: store.Table<Text, UserName> = store.Table(),
  pub crews: store.Table<Text, Crew, store.InMemory, CrewIndexes> = store.Table(),  // by id
  pub melts: store.Table<Int, Melt, store.InMemory, MeltIndexes> = store.Table(),   // by number
  // People chalk a melt's number on its molds, so one is never used again.
  pub last_melt_number: Int = 0,
}

pub State is store.Tables

pub const database = saved_state.Database<State>.new()

// Users sign in with an email address that they've shown is theirs. Their session is in a cookie.
pub const store_options: saved_state.Options = saved_state.Options {
  members: members.Options {
    token_transport: :cookie,
    names: :confirmed_emails,
    // So that a technician who leaves can be removed by another.
    top_role: Role.technician.rank(),
  },
}

pub State is saved_state.Stored {
  keeps_members = true
  keeps_jobs = true
  staff_role = Role.technician.rank()  // The lowest rank for an export that takes `Staff`.

  // This runs after every change, whichever mutation, job or sign-up made it. If a rule is broken,
  // nothing is saved.
  fn rules(before: State, after: State, edit tx: saved_state.Tx) {
    State { names, crews, melts, last_melt_number } = after

    only_own_name = names.all_changes(before.names, (member_id, _, _) => member_id == tx.user_id)
    kept_names = tx.keeps_rule(
      "only the technician can set someone else's name",
      only_own_name or tx.role >= Role.technician.rank(),
    )
    proved require kept_names

    crews_are_unchanged = crews.all_changes(before.crews, (_, _, _) => false)
    kept_crews = tx.keeps_rule(
      "only the technician makes or changes a crew",
      crews_are_unchanged or tx.role >= Role.technician.rank(),
    )
    proved require kept_crews

    melts_stay = melts.all_changes(before.melts, (_, _, now) => now is not none)
    kept_rows = tx.keeps_rule("a melt is never removed", melts_stay)
    proved require kept_rows

    kept_void = tx.keeps_rule(
      "a void melt never changes",
      all_edits(before, after, tx, melt_rules.void_melt_stays),
    )
    proved require kept_void

    starts_blank = melts.all_changes(before.melts, (_, was, now) => {
      (none, some(saved)) = (was, now) else return true
      melt_rules.is_recorded_blank(saved, roles.with_rank(tx.role))
    })

    kept_melts = tx.keeps_rule(
      "only a lead adds or discards a melt, and only a blank one",
      starts_blank and all_edits(before, after, tx, melt_rules.is_discarded_blank),
    )
    proved require kept_melts

    kept_discards = tx.keeps_rule(
      "a lead never discards their own crew's melt",
      all_edits(before, after, tx, melt_rules.is_discarded_by_outsider),
    )
    proved require kept_discards

    kept_pours = tx.keeps_rule(
      "only the technician discards a melt that has had a casting",
      all_edits(before, after, tx, melt_rules.hides_no_casting),
    )
    proved require kept_pours

    numbers_are_fresh = last_melt_number >= before.last_melt_number
      and melts.all_changes(
        before.melts,
        (number, was, _) => was is not none or number > before.last_melt_number,
      )
    kept_numbers = tx.keeps_rule("a melt's number is never used again", numbers_are_fresh)
    proved require kept_numbers

    starts_with_its_crew =
      all_new_parts(before, after, part => crews.get(part.crew_id)?.member_ids == part.hand_ids)
    kept_hands = tx.keeps_rule("a new part lists who is on its crew", starts_with_its_crew)
    proved require kept_hands

    kept_crew = tx.keeps_rule(
      "a melt keeps its crew",
      all_edits(before, after, tx, melt_rules.keeps_its_crews),
    )
    proved require kept_crew

    kept_owners = tx.keeps_rule(
      "a casting never moves to another crew",
      all_edits(before, after, tx, melt_rules.castings_keep_their_crew),
    )
    proved require kept_owners

    is_for_active_crew =
      all_new_parts(before, after, part => crews.get(part.crew_id)?.is_retired == false)
    kept_retired = tx.keeps_rule("a retired crew gets no new melts", is_for_active_crew)
    proved require kept_retired

    kept_furnace = tx.keeps_rule(
      "only a lead enters the furnace's figures",
      all_edits(before, after, tx, melt_rules.furnace_is_by_lead),
    )
    proved require kept_furnace

    kept_weights = tx.keeps_rule(
      "crews enter only their own weights",
      all_edits(before, after, tx, melt_rules.weights_are_by_crew),
    )
    proved require kept_weights

    kept_inspection = tx.keeps_rule(
      "only an inspector from outside the crew inspects",
      all_edits(before, after, tx, melt_rules.inspection_is_by_outsider),
    )
    proved require kept_inspection

    kept_castings = tx.keeps_rule(
      "an inspected casting stays on the record",
      all_edits(before, after, tx, melt_rules.inspected_castings_stay),
    )
    proved require kept_castings

    kept_settled = tx.keeps_rule(
      "only the technician corrects a settled result",
      all_edits(before, after, tx, melt_rules.settled_figures_stay),
    )
    proved require kept_settled

    kept_melted = tx.keeps_rule(
      "a crew's own lead can't reweigh a melt that has had a casting",
      all_edits(before, after, tx, melt_rules.furnace_weights_stay),
    )
    proved require kept_melted

    kept_corrections = tx.keeps_rule(
      "old figures are kept for good",
      all_edits(before, after, tx, melt_rules.corrections_stay),
    )
    proved require kept_corrections

    starts_with_one_entry = melts.all_changes(before.melts, (_, was, now) => {
      (none, some(saved)) = (was, now) else return true
      melt_rules.opens_its_logbook(saved, author_for(before, tx, saved))
    })

    kept_first_entry =
      tx.keeps_rule("a logbook begins with who recorded the melt", starts_with_one_entry)
    proved require kept_first_entry

    kept_entries = tx.keeps_rule(
      "a logbook is only added to, in one's own name",
      all_edits(before, after, tx, melt_rules.logbook_only_grows),
    )
    proved require kept_entries

    kept_deeds = tx.keeps_rule(
      "a logbook has every change, and says who inspected and signed off",
      all_edits(before, after, tx, melt_rules.logbook_is_true),
    )
    proved require kept_deeds

    kept_size = tx.keeps_rule(
      "nobody but the technician can make a melt grow without end",
      all_edits(before, after, tx, melt_rules.stays_small),
    )
    proved require kept_size

    kept_old_weights = tx.keeps_rule(
      "a logbook has each weight as it was saved",
      all_edits(before, after, tx, melt_rules.logbook_has_the_weights),
    )
    proved require kept_old_weights

    kept_part_names = tx.keeps_rule(
      "a logbook says whose part was changed",
      all_edits(before, after, tx, melt_rules.logbook_names_the_part),
    )
    proved require kept_part_names

    kept_finishers = tx.keeps_rule(
      "only a crew finishes or reopens its weighing, unless an outsider finishes it late",
      all_edits(before, after, tx, melt_rules.finishing_is_by_crew),
    )
    proved require kept_finishers

    kept_finished = tx.keeps_rule(
      "a crew that has finished can't change its castings",
      all_edits(before, after, tx, melt_rules.finished_weights_stay),
    )
    proved require kept_finished

    kept_finishes = tx.keeps_rule(
      "a logbook says who finished and reopened",
      all_edits(before, after, tx, melt_rules.logbook_has_each_finish),
    )
    proved require kept_finishes

    kept_adders = tx.keeps_rule(
      "only a lead adds a crew, and not to their own crew's melt once it has had a casting",
      all_edits(before, after, tx, melt_rules.crew_is_added_by_lead),
    )
    proved require kept_adders

    kept_sign_offs = tx.keeps_rule(
      "no crew is added after a sign-off",
      all_edits(before, after, tx, melt_rules.crew_is_added_before_sign_off),
    )
    proved require kept_sign_offs

    kept_figures = tx.keeps_rule(
      "an added crew is unfinished, and changes no figure",
      all_edits(before, after, tx, melt_rules.adding_changes_no_figure),
    )
    proved require kept_figures

    kept_additions = tx.keeps_rule(
      "a logbook says who added each crew",
      all_edits(before, after, tx, melt_rules.logbook_has_each_added_crew),
    )
    proved require kept_additions

    kept_week = tx.keeps_rule(
      "a lone crew with no casting isn't signed off for seven days",
      all_edits(before, after, tx, melt_rules.lone_crew_has_its_week),
    )
    proved require kept_week

    kept_marks = tx.keeps_rule(
      "every change to a casting's weights is marked for the inspector",
      all_edits(before, after, tx, melt_rules.changed_weights_are_marked),
    )
    proved require kept_marks

    // That the figures behind the score stay is proved above. This is checked on every save.
    tx.guard_rule(
      "nothing but a correction moves a settled score",
      all_edits(before, after, tx, melt_rules.settled_scores_stay),
    )
  }

  // A release also tests these on the rows that it starts with.
  fn invariants(before: State, after: State, edit checks: saved_state.Checks) {
    State { crews, melts, last_melt_number, .. } = after

    are_balanced =
      melts.all_changes(before.melts, (_, _, now) => now?.figures.is_balanced() else true)
    kept_balance =
      checks.keeps_rule("castings, sprues and ingots never outweigh their melt", are_balanced)
    proved require kept_balance

    have_whole_parts = melts.all_changes(before.melts, (_, was, now) => {
      saved = now else return true
      melt_rules.has_whole_parts(saved)
        or (was is some(earlier) and not melt_rules.has_whole_parts(earlier))
    })

    kept_parts = checks.keeps_rule(
      "a melt has one to eight crews, and each casting is one's",
      have_whole_parts,
    )
    proved require kept_parts

    are_complete =
      melts.all_changes(before.melts, (_, _, now) => now?.settled_parts_are_complete() else true)
    kept_complete =
      checks.keeps_rule("a settled melt has all its figures and findings", are_complete)
    proved require kept_complete

    are_counted = melts.all_changes(
      before.melts,
      (number, was, _) => was is not none or number <= last_melt_number,
    )
    kept_count = checks.keeps_rule("no melt's number is past the last one given out", are_counted)
    proved require kept_count

    crews_stay = crews.all_changes(before.crews, (_, _, now) => now is not none)
    kept_crews = checks.keeps_rule("a crew is never removed", crews_stay)
    proved require kept_crews
  }
}

// Whether `rule` is true of each melt that this change has edited.
fn all_edits(
  before: State,
  after: State,
  tx: saved_state.Tx,
  rule: fn(Melt, Melt, melt_rules.Author) -> Bool,
) -> Bool {
  after.melts.all_changes(before.melts, (_, old_row, new_row) => {
    (some(was), some(now)) = (old_row, new_row) else return true
    rule(was, now, author_for(before, tx, was))
  })
}

// Whether `test` is true of each part of a new melt, and each that this change has added to one.
fn all_new_parts(before: State, after: State, test: fn(Part) -> Bool) -> Bool {
  after.melts.all_changes(before.melts, (_, was, now) => {
    saved = now else return true
    count = was?.parts.size else 0
    every i, part in saved.parts { i < count or test(part) }
  })
}

fn author_for(before: State, tx: saved_state.Tx, saved: Melt) -> melt_rules.Author {
  is_member =
    saved.parts.map(part => before.crews.get(part.crew_id)?.member_ids.has(tx.user_id) == true)
  melt_rules.Author { id: tx.user_id, role: roles.with_rank(tx.role), is_member, at: tx.now }
}
