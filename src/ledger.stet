// The melts as the page shows them.
import fields
import time
import server/backend { Now, User }
import ../share/figures { Casting, Figures, Kg }
import ../share/score { Points }
import ../share/sharing { share_of }
import ../share/stage { Stage }
import ../share/tally { tally_of }
import ./access { Actor }
import ./account
import ./corrections { ShownCorrection }
import ./melt { Correction, Melt, Part }
import ./repours
import ./state { State }

pub type Deed = melt.Deed
pub type FurnaceWeights = melt.FurnaceWeights
pub type Weights = melt.Weights
pub type Permission = access.Permission

// One line in a table of melts. `points` is none until there's something to score.
pub data MeltRow {
  key number: Int,
  crews: List<Text>,
  poured_on: time.Date,
  pieces: Text,
  poured: Kg,
  points: Points?,
  stage: Stage,
  is_corrected: Bool,
}

pub MeltRow is fields.Fields

// The line for one part, or for the whole melt if `part` is none.
pub fn row_of(db: State, number: Int, saved: Melt, part: Int?) -> MeltRow {
  if part is none and saved.figures.is_shared() { return shared_row(db, number, saved) }
  index = part else 0
  pour = saved.pour(index)
  outcome = pour.outcome()
  MeltRow {
    number,
    crews: [crew_name(db, saved.parts[index])],
    poured_on: saved.figures.furnace.poured_on,
    pieces: names_of(saved.figures.castings_of(index)),
    poured: (outcome?.metal else pour.metal()).poured(),
    points: outcome?.points,
    stage: pour.stage(),
    is_corrected: saved.corrections.any(correction => touches(correction, index)),
  }
}

fn shared_row(db: State, number: Int, saved: Melt) -> MeltRow {
  stages = List.filled_by(saved.parts.size, part => saved.pour(part).stage())
  MeltRow {
    number,
    crews: saved.parts.map(part => crew_name(db, part)),
    poured_on: saved.figures.furnace.poured_on,
    pieces: names_of(saved.figures.castings.values()),
    poured: tally_of(saved.figures).poured(),
    points: none,
    stage: stages.min_by(it => Int(it)) else panic("a melt has at least one part"),
    is_corrected: not saved.corrections.is_empty(),
  }
}

fn names_of(castings: [Casting]) -> Text { castings.map(it => it.weighing.piece).join(", ") }

fn touches(correction: Correction, part: Int) -> Bool {
  was = correction.old_figures
  now = correction.new_figures
  if not now.has_part(part) { return false }
  not now.is_shared()
    or share_of(was, part) != share_of(now, part)
    or was.castings_of(part) != now.castings_of(part)
}

pub data Book { melts: List<MeltRow>, may_record: Bool }

export query book(user: User, db: State) -> Book {
  Book {
    melts: db.melts.all().map(row => row_of(db, row.key(), row.value(), none)),
    may_record: access.reader(user).may_record_melts(),
  }
}

// What the person who is looking at a melt may do to it.
pub data Permissions {
  furnace: Permission,
  replace_furnace_weights: Permission,
  discard: Permission,
  add_crew: Permission?,  // none for anyone but a furnace lead or the technician
  // The day that a sign-off has to wait for, if any. It's none for anyone who can't inspect.
  sign_off_from: time.Date?,
}

// What they may do to one part of it.
pub data PartPermissions {
  weigh: Permission,
  finish: Permission,
  reopen: Permission,
  reweigh: Map<Text, Permission>,  // by a casting's id, leaving out any that's refused
  inspect: Permission,
  reinspect: Permission,
  sign_off: Permission,
  add_missed: Permission,
}

// `index` is the position that a casting's or an entry's `part` gives.
pub data ShownPart {
  key index: Int,
  crew_id: Text,
  crew_name: Text,
  is_settled: Bool,
  may: PartPermissions,
}

pub data ShownEntry {
  author: Text,
  at: Moment,
  deed: Deed,
  weights: Weights?,
  part: Int?,
  needs_review: Bool,
}

// All that there is to see about one melt.
pub data Sheet {
  number: Int,
  parts: List<ShownPart>,
  figures: Figures,
  is_settled: Bool,
  is_void: Bool,
  repours: Map<Text, Int>,
  log: List<ShownEntry>,
  corrections: List<ShownCorrection>,
  may: Permissions,
}

export query sheet(user: User, now: Now, db: State, number: Int) -> Sheet {
  // Anyone who is signed in is sent the whole record of any melt.
  claim if db.melts.row(number) is some(row) { succeeds and is_whole_record(db, result, row) }

  saved = access.melt_to_read(db, number)
  Sheet {
    number,
    parts: List.filled_by(
      saved.parts.size,
      i => shown_part(db, access.reader(user), now, saved, i),
    ),
    figures: saved.figures,
    is_settled: saved.is_settled(),
    is_void: saved.is_void,
    repours: repours.find(db, number, saved),
    log: saved.log.map(entry => ShownEntry {
      author: account.name_of(db, entry.author_id),
      at: entry.at,
      deed: entry.deed,
      weights: entry.weights,
      part: entry.part,
      needs_review: entry.needs_review(),
    }),
    corrections: corrections.shown(db, saved),
    may: permissions(db, access.reader(user), now, saved),
  }
}

spec fn is_whole_record(db: State, shown: Sheet, saved: Melt) -> Bool {
  corrections_shown = shown.corrections.size == saved.corrections.size
    and every i in 0..saved.corrections.size {
      (kept, sent) = (saved.corrections[i], shown.corrections[i])
      identical(sent.before, kept.old_figures)
        and identical(sent.after, kept.new_figures)
        and sent.reason == kept.reason
        and sent.at == kept.at
        and sent.author == (db.names.row(kept.author_id) else "")
    }

  log_shown = shown.log.size == saved.log.size and every i in 0..saved.log.size {
    (kept, sent) = (saved.log[i], shown.log[i])
    sent.deed == kept.deed
      and sent.weights == kept.weights
      and sent.part == kept.part
      and sent.needs_review == could_hide_a_bad_pour(kept)
      and sent.at == kept.at
      and sent.author == (db.names.row(kept.author_id) else "")
  }

  parts_shown = shown.parts.size == saved.parts.size and every i in 0..saved.parts.size {
    (kept, sent) = (saved.parts[i], shown.parts[i])
    sent.index == i and sent.crew_id == kept.crew_id and sent.is_settled == kept.is_settled
  }

  identical(shown.figures, saved.figures)
    and shown.is_settled == (every part in saved.parts { part.is_settled })
    and parts_shown
    and shown.is_void == saved.is_void
    and corrections_shown
    and log_shown
}

// A removal, or what may have been a change to a weight that was already entered.
spec fn could_hide_a_bad_pour(entry: melt.Entry) -> Bool {
  if entry.deed is :removed(_) { return true }
  weights = entry.weights else return entry.deed is :changed_furnace | :reweighed(_)
  if weights is :casting(_, some(first), some(second)) {
    return first.weight != second.weight or first.sprues != second.sprues
  }

  :furnace(some(was), now) = weights else return false
  was.melted != now.melted or (was.ingots is some(ingots) and now.ingots != ingots)
}

fn permissions(db: State, actor: Actor, now: Moment, saved: Melt) -> Permissions {
  adding = access.permission(db, actor, now, saved, :add_crew)
  has_to_wait = actor.may_inspect() and saved.is_too_early_to_sign_off(now)
  Permissions {
    furnace: access.permission(db, actor, now, saved, :change_furnace),
    replace_furnace_weights: access.permission(db, actor, now, saved, :replace_furnace_weights),
    discard: access.permission(db, actor, now, saved, :discard),
    add_crew: if actor.may_record_melts() { adding } else { none },
    sign_off_from: if has_to_wait { saved.first_overdue_day() } else { none },
  }
}

fn shown_part(db: State, actor: Actor, now: Moment, saved: Melt, index: Int) -> ShownPart {
  part = saved.parts[index]
  ShownPart {
    index,
    crew_id: part.crew_id,
    crew_name: crew_name(db, part),
    is_settled: part.is_settled,
    may: PartPermissions {
      weigh: access.permission(db, actor, now, saved, :weigh(index)),
      finish: access.permission(db, actor, now, saved, :finish(index)),
      reopen: access.permission(db, actor, now, saved, :reopen(index)),
      reweigh: access.open_to_reweighing(db, actor, now, saved, index),
      inspect: access.permission(db, actor, now, saved, :inspect(index)),
      reinspect: access.permission(db, actor, now, saved, :reinspect(index)),
      sign_off: access.permission(db, actor, now, saved, :sign_off(index)),
      add_missed: access.permission(db, actor, now, saved, :add_missed(index)),
    },
  }
}

pub fn crew_name(db: State, part: Part) -> Text {
  db.crews.get(part.crew_id)?.name else panic("a crew is never removed")
}
