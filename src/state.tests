// These tests break each rule on purpose. The mutations never do, so nothing else would notice if a
// rule were weakened or removed. They name the rule, since another might refuse the same edit.
import time
import ../share/figures { Casting, Figures, Finding, Furnace, MeltWeight, Weighing, Weight }
import ./melt { Correction, Deed, Entry, FurnaceWeights, Part, Weights }

const failure = Finding { verdict: :failed, flaws: [:misrun] }

fn casting(weight: Weight, finding: Finding? = none) -> Casting {
  Casting { weighing: Weighing { piece: "Heron", weight, sprues: 1 }, finding }
}

fn entry(author_id: Str, deed: Deed) -> Entry {
  Entry { author_id, at: Moment.epoch(), deed, part: if deed is :recorded { none } else { 0 } }
}

fn on_the_scale(melted: MeltWeight, ingots: Weight?) -> FurnaceWeights {
  FurnaceWeights { melted, ingots }
}

// Gives the latest entry the weights that have changed since `was`.
fn log_weights(edit saved: Melt, was: Figures) {
  (now, latest) = (copy saved.figures, saved.log.size - 1)
  if now.furnace != was.furnace {
    saved.log[latest].weights = :furnace(
      on_the_scale(was.furnace.melted, was.furnace.ingots),
      on_the_scale(now.furnace.melted, now.furnace.ingots),
    )
  }

  for id in was.castings.keys() + now.castings.keys() {
    (first, second) = (was.castings.get(id)?.weighing, now.castings.get(id)?.weighing)
    if first != second { saved.log[latest].weights = :casting(id, first, second) }
  }
}

// Ann and Hal poured the melt. Hal has since left the crew, and Cy has joined it. Of the melt's 20
// kg, 3 kg are unaccounted for. Melt 2 was discarded.
fn sample_state(is_settled: Bool = false) -> State {
  var entered = Figures {
    furnace: Furnace { poured_on: time.date(Moment.epoch()), melted: 20, ingots: 5 },
  }

  entered.castings["failed"] = casting(5, failure)
  entered.castings["fresh"] =
    casting(5, if is_settled { Finding { verdict: :passed } } else { none })

  var sample = State { last_melt_number: 2 }
  sample.crews.put("tongs", Crew { name: "Tongs", member_ids: ["ann", "cy"] })
  sample.melts.put(1, Melt {
    parts: [Part { crew_id: "tongs", hand_ids: ["ann", "hal"], is_settled }],
    figures: entered,
    log: [entry("lee", :recorded), entry("ivy", :inspected("Heron"))],
  })

  sample
}

fn blank_melt(user_id: Str, hand_ids: List<Text> = ["ann", "cy"]) -> Melt {
  Melt {
    parts: [Part { crew_id: "tongs", hand_ids }],
    figures: Figures { furnace: Furnace { poured_on: time.date(Moment.epoch()), melted: 20 } },
    log: [Entry { ..entry(user_id, :recorded), weights: :furnace(none, on_the_scale(20, none)) }],
  }
}

// Returns the name of the rule that the edit breaks, or "".
fn broken_by(
  user_id: Str,
  role: Role,
  is_settled: Bool = false,
  make_edit: fn(edit State),
) -> Text {
  broken_from(sample_state(is_settled), user_id, role, make_edit)
}

fn broken_from(before: State, user_id: Str, role: Role, make_edit: fn(edit State)) -> Text {
  var after = copy before, tx = saved_state.fake_tx(user_id, Moment.epoch(), role.rank())
  make_edit(edit after)
  saved_state.run_rules(before, after, edit tx)
  if tx.broken_rule is some(rule) { "{rule.text()}" } else { "" }
}

// The same for an edit of the melt. It's logged first, so that it breaks only the rule it's meant
// to.
fn broken_by_edit(
  user_id: Str,
  role: Role,
  is_settled: Bool = false,
  deed: Deed? = Deed.changed_furnace,
  make_edit: fn(edit Melt),
) -> Text {
  broken_by(user_id, role, is_settled, current => {
    _ = current.melts.update(1, saved => {
      if deed is some(logged) { saved.log.push(entry(user_id, logged)) }
      was = copy saved.figures
      make_edit(edit saved)
      if deed is not none { log_weights(edit saved, was) }
    })
  })
}

// The same for a new melt, which is fair until it's edited.
fn broken_by_new(user_id: Str, role: Role, number: Int = 3, make_edit: fn(edit Melt)) -> Text {
  var blank = blank_melt(user_id)
  make_edit(edit blank)
  broken_by(user_id, role, current => {
    current.melts.put(number, blank)
    current.last_melt_number = 3
  })
}

fn put(edit saved: Melt, id: Str, weight: Weight, finding: Finding? = none) {
  saved.figures.castings[id] = casting(weight, finding)
}

fn drop_casting(edit saved: Melt, id: Str) {
  saved.figures.castings.retain((other, _) => other != id)
}

fn fail_fresh(edit saved: Melt) { put(edit saved, "fresh", 5, failure) }
fn melt_more(edit saved: Melt) { saved.figures.furnace.melted = 21 }
fn settle(edit saved: Melt) { saved.parts[0].is_settled = true }

// Makes an edit, and records it as an honest correction.
fn correct(edit saved: Melt, author_id: Str, make_edit: fn(edit Melt)) {
  old_figures = copy saved.figures
  make_edit(edit saved)
  saved.corrections.push(Correction {
    author_id,
    at: Moment.epoch(),
    reason: "Misread",
    old_figures,
    new_figures: saved.figures,
  })
}

fn note_correction(edit saved: Melt, author_id: Str) {
  correct(edit saved, author_id, _ => {})
}

fn correct_weight(edit saved: Melt, author_id: Str) {
  correct(edit saved, author_id, edited => put(edit edited, "failed", 4, failure))
}

test "only the technician can set someone else's name" {
  expect broken_by("ann", :student, current => current.names.put("ann", "Ann")) == ""
  expect broken_by("bo", :furnace_lead, current => current.names.put("ann", "Ann"))
    == "only the technician can set someone else's name"
  expect broken_by("tess", :technician, current => current.names.put("ann", "Ann")) == ""
}

test "only the technician makes or changes a crew, and nobody removes one" {
  (crew, role) = (Crew { name: "Embers" }, each(Role.all))
  expect (broken_by("ann", role, current => current.crews.put("tongs", crew)) == "")
    == (role is :technician)
  expect broken_by("ann", role, current => current.crews.remove("tongs")) != ""
}

test "only a lead adds or discards a melt, and only a blank one" {
  rule = "only a lead adds or discards a melt, and only a blank one"
  expect broken_by_new("lee", :furnace_lead, _ => {}) == ""
  expect broken_by_new("ivy", :inspector, _ => {}) == rule
  expect broken_by_new("lee", :furnace_lead, saved => put(edit saved, "new", 1)) == rule
  expect broken_by_new("lee", :furnace_lead, saved => { saved.parts[0].is_settled = true }) == rule
  expect broken_by_new("tess", :technician, saved => note_correction(edit saved, "tess")) == rule
  expect broken_by_new("lee", :furnace_lead, saved => { saved.is_void = true }) == rule
  expect broken_by_discard(sample_state().melts.get(1) else never, "tess", :technician) == rule
  expect broken_by_discard(blank_melt("lee"), "ivy", :inspector) == rule
  expect broken_by_new("lee", :furnace_lead, saved => saved.parts[0].hand_ids.clear())
    == "a new part lists who is on its crew"
}

// The same as `broken_by_edit`, for a melt that starts as `saved`.
fn broken_on(saved: Melt, user_id: Str, role: Role, make_edit: fn(edit Melt)) -> Text {
  var before = sample_state()
  before.melts.put(1, saved)
  broken_from(before, user_id, role, current => { _ = current.melts.update(1, make_edit) })
}

fn broken_by_discard(saved: Melt, user_id: Str, role: Role) -> Text {
  broken_on(saved, user_id, role, edited => {
    edited.is_void = true
    edited.log.push(entry(user_id, :discarded("Twice")))
  })
}

test "a lead never discards their own crew's melt" {
  blank = blank_melt("lee", ["ann", "hal"])
  expect broken_by_discard(blank, "lee", :furnace_lead) == ""
  expect broken_by_discard(blank, "ann", :technician) == ""
  expect broken_by_discard(blank, each("hal", "cy"), :furnace_lead)
    == "a lead never discards their own crew's melt"
}

test "not even the technician removes a melt, or changes a void one" {
  var before = sample_state()
  before.melts.put(1, Melt { ..blank_melt("lee"), is_void: each(false, true) })
  expect broken_from(before, "tess", :technician, current => current.melts.remove(1))
    == "a melt is never removed"

  (rule, void) = ("a void melt never changes", Melt { ..blank_melt("lee"), is_void: true })
  expect broken_on(void, "tess", :technician, melt_more) == rule
  expect broken_on(void, "tess", :technician, saved => { saved.is_void = false }) == rule
  expect broken_by_discard(void, "tess", :technician) == rule
}

test "a logbook has a discard just if there was one" {
  (rule, blank) =
    ("a logbook has every change, and says who inspected and signed off", blank_melt("lee"))
  expect broken_on(blank, "tess", :technician, saved => { saved.is_void = true }) == rule
  made_up = entry("tess", :discarded("Twice"))
  expect broken_on(blank, "tess", :technician, saved => saved.log.push(made_up)) == rule
}

test "only the technician discards a melt that has had a casting, whose removal is always logged" {
  var emptied = blank_melt("lee")
  emptied.log.extend([entry("ann", :weighed("Heron")), entry("ann", :removed("Heron"))])
  expect broken_by_discard(emptied, "tess", :technician) == ""
  expect broken_by_discard(emptied, "lee", :furnace_lead)
    == "only the technician discards a melt that has had a casting"

  deed = each(Deed.removed("Heron"), Deed.removed("Hare"), Deed.reweighed("Heron"))
  expect broken_by_edit("ann", :student, deed: deed, saved => drop_casting(edit saved, "fresh"))
    == if deed == :removed("Heron") {
      ""
    } else {
      "a logbook has every change, and says who inspected and signed off"
    }
}

test "a retired crew gets no new melts" {
  var before = sample_state()
  _ = before.crews.update("tongs", crew => { crew.is_retired = true })
  expect broken_from(before, "lee", :furnace_lead, current => {
    current.melts.put(3, blank_melt("lee"))
    current.last_melt_number = 3
  }) == "a retired crew gets no new melts"
}

test "a melt's number is never used again, even after a discard" {
  rule = "a melt's number is never used again"
  expect broken_by_new("lee", :furnace_lead, number: 2, _ => {}) == rule
  expect broken_by("tess", :technician, current => { current.last_melt_number = 1 }) == rule
  expect broken_by_new("lee", :furnace_lead, number: 4, _ => {})
    == "no melt's number is past the last one given out"
}

test "a melt keeps its crew, and only a lead changes its furnace figures" {
  rule = "each part keeps its place, its crew and everyone who had a hand in it"
  expect broken_by_edit("tess", :technician, saved => { saved.parts[0].crew_id = "embers" }) == rule
  expect broken_by_edit("tess", :technician, saved => saved.parts[0].hand_ids.clear()) == rule
  expect broken_by_edit("lee", :furnace_lead, saved => { saved.figures.furnace.ingots = 6 }) == ""
  expect broken_by_edit("ann", :inspector, saved => { saved.figures.furnace.ingots = 6 })
    == "only a lead enters the furnace's figures"
}

test "a crew's own lead can't reweigh a melt that has had a casting, even one that's gone" {
  rule = "a crew's own lead can't reweigh a melt that has had a casting"
  lead = each("hal", "cy")
  expect broken_by_edit(lead, :furnace_lead, melt_more) == rule
  expect broken_by_edit(lead, :technician, melt_more) == ""
  expect broken_by_edit(lead, :furnace_lead, saved => { saved.figures.furnace.ingots = 6 }) == rule
  expect broken_by_edit(lead, :furnace_lead, saved => { saved.figures.furnace.ingots = none })
    == rule
  expect broken_by_edit(lead, :furnace_lead, saved => { saved.figures.furnace.note = "Hot" }) == ""

  var empty = blank_melt("lee", ["hal"])
  had_a_casting = each(false, true)
  if had_a_casting { empty.log.push(entry("ann", :removed("Heron"))) }
  expect broken_on(empty, lead, :furnace_lead, saved => {
    saved.log.push(entry(lead, :changed_furnace))
    melt_more(edit saved)
    log_weights(edit saved, empty.figures)
  }) == if had_a_casting { rule } else { "" }
}

test "nothing outweighs its melt" {
  rule = "castings, sprues and ingots never outweigh their melt"
  expect broken_by_edit("ann", :student, saved => put(edit saved, "fresh", 8)) == ""
  expect broken_by_edit("ann", :student, saved => put(edit saved, "fresh", 8.01)) == rule
  expect broken_by_edit("lee", :furnace_lead, saved => { saved.figures.furnace.ingots = 8.01 })
    == rule
  expect broken_by_edit("lee", :furnace_lead, saved => { saved.figures.furnace.melted = 16.99 })
    == rule
}

test "crews enter only their own weights" {
  (rule, role) = ("crews enter only their own weights", each(Role.all))
  expect broken_by_edit("hal", role, saved => put(edit saved, "fresh", 1)) == rule
  expect broken_by_edit("hal", role, saved => put(edit saved, "new", 1)) == rule
  expect broken_by_edit("hal", role, saved => drop_casting(edit saved, "fresh")) == rule

  // This leaves Cy unlisted.
  expect broken_by_edit("cy", role, saved => put(edit saved, "new", 1)) == rule
}

test "only an inspector from outside the crew inspects" {
  (rule, deed) = ("only an inspector from outside the crew inspects", Deed.inspected("Heron"))
  expect broken_by_edit("ivy", :inspector, deed: deed, fail_fresh) == ""

  (user_id, role) = each(
    ("ann", Role.inspector),
    ("hal", Role.inspector),
    ("cy", Role.inspector),
    ("cy", Role.technician),
    ("lee", Role.furnace_lead),
  )
  expect broken_by_edit(user_id, role, deed: deed, fail_fresh) == rule
  expect broken_by_edit(user_id, role, deed: :signed_off, settle) == rule
}

test "a melt isn't settled with a casting uninspected" {
  expect broken_by_edit("ivy", :inspector, deed: :signed_off, settle)
    == "a settled part has all its figures and findings"
}

test "an inspected casting stays" {
  rule = "an inspected casting stays on the record"
  expect broken_by_edit("ann", :student, saved => drop_casting(edit saved, "failed")) == rule
  expect broken_by_edit("ann", :student, saved => put(edit saved, "failed", 1, failure)) == rule
  expect broken_by_edit("ivy", :inspector, saved => put(edit saved, "failed", 5)) == rule
}

test "only the technician corrects a settled result, and keeps the old figures" {
  rule = "only the technician corrects a settled result"
  expect broken_by_edit("tess", :technician, true, saved => correct_weight(edit saved, "tess"))
    == ""
  for (user_id, role) in [("lee", Role.furnace_lead), ("tess", Role.technician)] {
    expect broken_by_edit(user_id, role, true, saved => correct(edit saved, "lee", melt_more))
      == rule
  }

  expect broken_by_edit("ann", :furnace_lead, true, saved => correct(edit saved, "ann", melt_more))
    == "a crew's own lead can't reweigh a melt that has had a casting"
  expect broken_by_edit("ann", :furnace_lead, true, saved => correct_weight(edit saved, "ann"))
    == "an inspected casting stays on the record"
  expect broken_by_edit("tess", :technician, true, saved => correct_weight(edit saved, "ann"))
    == "crews enter only their own weights"
  expect broken_by_edit("tess", :technician, true, melt_more) == rule
  expect broken_by_edit("tess", :technician, true, saved => { saved.parts[0].is_settled = false })
    == rule
  expect broken_by_edit("tess", :technician, true, saved => {
    melt_more(edit saved)
    note_correction(edit saved, "tess")
  }) == rule
}

test "a correction is never removed or reworded" {
  var before = sample_state(true).melts.get(1) else never
  correct_weight(edit before, "tess")
  tess = melt_rules.Author { id: "tess", role: :technician, is_member: [false], at: Moment.epoch() }
  expect not melt_rules.corrections_stay(before, Melt { ..before, corrections: [] }, tess)

  var reworded = copy before
  reworded.corrections[0].reason = "Nothing to see"
  note_correction(edit reworded, "tess")
  expect not melt_rules.corrections_stay(before, reworded, tess)
  expect broken_by_edit("ann", :student, saved => note_correction(edit saved, "ann"))
    == "old figures are kept for good"
}

test "a correction can't hide the figure that it replaced" {
  expect broken_by_edit("tess", :technician, true, saved => {
    correct(edit saved, "tess", melt_more)
    saved.corrections[0].new_figures = saved.corrections[0].old_figures
  }) == "only the technician corrects a settled result"

  expect broken_by_edit("tess", :technician, saved => {
    correct(edit saved, "tess", edited => put(edit edited, "fresh", 0))
  }) == ""

  expect broken_by_edit("tess", :technician, saved => {
    correct(edit saved, "tess", edited => drop_casting(edit edited, "fresh"))
  }) == "crews enter only their own weights"
}

test "a correction can't be given another date" {
  expect broken_by_edit("tess", :technician, true, saved => {
    correct(edit saved, "tess", melt_more)
    saved.corrections[0].at += 24h
  }) == "only the technician corrects a settled result"
}

test "a logbook begins with who recorded the melt" {
  rule = "a logbook begins with who recorded the melt"
  expect broken_by_new("lee", :furnace_lead, saved => saved.log.clear()) == rule
  expect broken_by_new("lee", :furnace_lead, saved => { saved.log[0].author_id = "tess" }) == rule
  expect broken_by_new("lee", :furnace_lead, saved => saved.log.push(entry("ivy", :signed_off)))
    == rule
}

test "not even the technician rewrites a logbook, or writes in it as someone else" {
  rule = "a logbook is only added to, in one's own name"
  expect broken_by_edit("tess", :technician, saved => { saved.log[2].author_id = "ivy" }) == rule
  expect broken_by_edit("tess", :technician, saved => { saved.log[2].at += 24h }) == rule
  expect broken_by_edit("tess", :technician, saved => saved.log.push(entry("ivy", :signed_off)))
    == rule

  deed = each(none, some(Deed.changed_furnace))
  expect broken_by_edit("tess", :technician, deed: deed, saved => saved.log.truncate(1)) == rule
  expect broken_by_edit("tess", :technician, deed: deed, saved => {
    saved.log[1].author_id = "hal"
  }) == rule
}

test "a logbook leaves out no change, and makes up no inspection or sign-off" {
  rule = "a logbook has every change, and says who inspected and signed off"
  expect broken_by_edit("lee", :furnace_lead, deed: none, melt_more) == rule
  expect broken_by_edit("ann", :student, deed: :signed_off, _ => {}) == rule
  expect broken_by_edit("ann", :student, deed: :inspected("Heron"), _ => {}) == rule

  deed = each(
    none,
    some(Deed.weighed("Heron")),
    some(Deed.inspected("Hare")),
    some(Deed.reinspected("Heron")),
  )
  expect broken_by_edit("ivy", :inspector, deed: deed, fail_fresh) == rule
  expect broken_by_edit("ivy", :inspector, deed: deed, settle) == rule
}

// The same as `broken_by_edit`, for an entry that has these weights, whatever the edit does.
fn broken_by_weights(user_id: Str, weights: Weights?, make_edit: fn(edit Melt)) -> Text {
  broken_by(user_id, :technician, current => {
    _ = current.melts.update(1, saved => {
      saved.log.push(Entry { ..entry(user_id, :changed_furnace), weights })
      make_edit(edit saved)
    })
  })
}

test "an entry can't leave out a weight, or show one that wasn't saved" {
  rule = "a logbook has each weight as it was saved"
  (was, now, other) = (on_the_scale(20, 5), on_the_scale(21, 5), on_the_scale(21, 6))
  expect broken_by_weights("tess", :furnace(was, now), melt_more) == ""
  for untrue in [none, some(Weights.furnace(none, now)), :furnace(now, now), :furnace(was, other)] {
    expect broken_by_weights("tess", untrue, melt_more) == rule
  }

  (heavy, light) = (casting(5).weighing, casting(4).weighing)
  honest = Weights.casting("fresh", heavy, light)
  expect broken_by_weights("ann", honest, saved => put(edit saved, "fresh", 4)) == ""
  for untrue in [
    none,
    some(Weights.furnace(was, was)),
    :casting("fresh", light, light),
    :casting("fresh", heavy, heavy),
    :casting("failed", heavy, heavy),
  ] {
    expect broken_by_weights("ann", untrue, saved => put(edit saved, "fresh", 4)) == rule
  }

  expect broken_by_weights("ann", honest, saved => {
    put(edit saved, "fresh", 4)
    melt_more(edit saved)
  }) == rule

  expect broken_by_new("lee", :furnace_lead, melt_more)
    == "a logbook begins with who recorded the melt"
}

test "a change to a casting's weight or sprues has to be marked for the inspector" {
  before = shared_melt([false, false])
  var after = copy before
  match each(0..3) {
    0 => lighten_ours(edit after)
    1 => after.figures.castings["theirs"].weighing.sprues = 0
    else => drop_casting(edit after, "ours")
  }

  // Other rules refuse this first.
  after.log.push(entry("ann", :finished))
  ann = melt_rules.Author { id: "ann", role: :student, is_member: [true], at: Moment.epoch() }
  expect not melt_rules.logbook_marks_changed_weights(before, after, ann)
}

test "a melt that's over its limits can be worked on, but not made to grow" {
  rule = "nobody but the technician can make a melt grow without end"
  var before = sample_state()
  _ = before.melts.update(1, saved => {
    saved.figures.furnace.melted = 300
    for i in 0..199 { put(edit saved, "{i}", 0) }
    for _ in 1..1_000 { saved.log.push(entry("lee", :changed_furnace)) }
  })

  (user_id, role, deed, broken) = each(
    ("ann", Role.student, Deed.weighed("Heron"), rule),
    ("lee", Role.furnace_lead, Deed.changed_furnace, rule),
    ("lee", Role.technician, Deed.changed_furnace, ""),
    ("bo", Role.furnace_lead, Deed.changed_furnace, ""),
  )
  expect broken == broken_from(before, user_id, role, current => {
    _ = current.melts.update(1, saved => {
      saved.log.push(entry(user_id, deed))
      was = copy saved.figures
      if deed is :weighed(_) { put(edit saved, "new", 0) } else { saved.figures.furnace.ingots = 6 }
      log_weights(edit saved, was)
    })
  })
}

// Tongs, which is part 0, shares this melt with Embers, which Bo was on. Each has one casting.
fn shared_melt(finished: List<Bool>, is_settled: Bool = false) -> Melt {
  var saved = blank_melt("lee")
  saved.parts[0].is_settled = is_settled
  saved.parts.push(Part { crew_id: "embers", hand_ids: ["bo"] })
  saved.figures.finished = finished
  saved.figures.furnace.ingots = 5
  put(edit saved, "ours", 5, if is_settled { failure } else { none })
  saved.figures.castings["theirs"] = Casting { ..casting(5), part: 1 }
  saved
}

// The same as `broken_on`, for an edit that's logged as a deed to one part.
fn broken_in_part(
  start: Melt,
  user_id: Str,
  role: Role,
  deed: Deed,
  part: Int,
  make_edit: fn(edit Melt),
) -> Text {
  broken_on(start, user_id, role, saved => {
    saved.log.push(Entry { ..entry(user_id, deed), part })
    make_edit(edit saved)
    log_weights(edit saved, start.figures)
  })
}

fn lighten_ours(edit saved: Melt) { saved.figures.castings["ours"].weighing.weight = 4 }
fn lighten_theirs(edit saved: Melt) { saved.figures.castings["theirs"].weighing.weight = 4 }
fn fail_theirs(edit saved: Melt) { saved.figures.castings["theirs"].finding = failure }
fn toggle_ours(edit saved: Melt) { saved.figures.finished[0] = not saved.figures.finished[0] }

test "no crew changes or takes another's casting, or changes its own once it has finished" {
  (open, deed) = (shared_melt([false, false]), Deed.reweighed("Heron"))
  expect broken_in_part(open, "ann", :student, deed, 0, lighten_ours) == ""
  expect broken_in_part(open, "ann", :student, deed, 1, lighten_ours)
    == "a logbook says whose part was changed"
  expect broken_in_part(open, "ann", :student, deed, 1, lighten_theirs)
    == "crews enter only their own weights"
  expect broken_in_part(open, "ann", :student, deed, 0, saved => {
    saved.figures.castings["theirs"].part = 0
  }) == "a casting never moves to another crew"

  expect broken_in_part(shared_melt([true, false]), "ann", :student, deed, 0, lighten_ours)
    == "a crew that has finished can't change its castings"
}

test "a settled part holds every weight still, but not another part's findings" {
  (locked, deed) = (shared_melt([true, true], is_settled: true), Deed.inspected("Heron"))
  expect broken_in_part(locked, "ann", :inspector, deed, 1, fail_theirs) == ""
  expect broken_in_part(locked, "bo", :inspector, deed, 1, fail_theirs)
    == "only an inspector from outside the crew inspects"

  var theirs_settled = shared_melt([true, true])
  fail_theirs(edit theirs_settled)
  theirs_settled.parts[1].is_settled = true
  rule = "only the technician corrects a settled result"
  expect broken_in_part(theirs_settled, "ann", :student, :reopened, 0, toggle_ours) == rule

  expect broken_in_part(theirs_settled, "ann", :student, :reweighed("Heron"), 0, lighten_ours)
    == "a crew that has finished can't change its castings"

  // Its crew is left unfinished here, or the rule about that would refuse this first.
  theirs_settled.figures.finished[0] = false
  expect broken_in_part(theirs_settled, "ann", :student, :reweighed("Heron"), 0, lighten_ours)
    == rule

  var moved = copy locked
  lighten_theirs(edit moved)
  bo = melt_rules.Author { id: "bo", role: :student, is_member: [false, true], at: Moment.epoch() }
  expect not melt_rules.settled_scores_stay(locked, moved, bo)
}

test "an outside inspector finishes for a crew only after seven days, and never reopens" {
  rule = "only a crew finishes or reopens its weighing, unless an outsider finishes it late"
  var open = shared_melt([false, false])
  open.figures.furnace.poured_on = time.date(Moment.epoch() - 24h * 7)
  expect broken_in_part(open, "ann", :student, :finished, 0, toggle_ours) == ""
  expect broken_in_part(open, "ann", :student, :finished, 1, toggle_ours)
    == "a logbook says who finished and reopened"
  expect broken_in_part(open, "ivy", :inspector, :finished, 0, toggle_ours) == rule
  expect broken_in_part(blank_melt("lee"), "ann", :student, :finished, 0, toggle_ours) == rule

  open.figures.furnace.poured_on = time.date(Moment.epoch() - 24h * 8)
  expect broken_in_part(open, "ivy", :inspector, :finished, 0, toggle_ours) == ""
  expect broken_in_part(open, "lee", :furnace_lead, :finished, 0, toggle_ours) == rule
  toggle_ours(edit open)
  expect broken_in_part(open, "tess", :technician, :reopened, 0, toggle_ours) == rule
}

test "a lone crew with no casting is signed off only after seven days, even by the technician" {
  rule = "a lone crew with no casting isn't signed off for seven days"
  role = each(Role.inspector, Role.technician)
  var start = blank_melt("lee")
  start.figures.furnace.ingots = 5
  for days in [-1, 0, 7, 8] {
    start.figures.furnace.poured_on = time.date(Moment.epoch() - 24h * days)
    expect broken_in_part(start, "ivy", role, :signed_off, 0, settle)
      == if days < 8 { rule } else { "" }
  }

  start.figures.furnace.poured_on = time.date(Moment.epoch())
  put(edit start, "ours", 5, failure)
  expect broken_in_part(start, "ivy", role, :signed_off, 0, settle) == ""
}

test "a melt has one to eight different crews, and no casting is nobody's" {
  rule = "a melt has one to eight crews, and each casting is one's"
  count = each(0, 2)
  expect broken_by_new("lee", :furnace_lead, saved => {
    saved.parts = saved.parts.repeat(count)
    saved.figures.finished = List.filled(count, false)
  }) == rule

  var saved = shared_melt(List.filled(9, false))
  saved.parts = List.filled_by(9, i => Part { crew_id: "{i}", hand_ids: [] })
  expect not melt_rules.has_whole_parts(saved)
  saved = shared_melt([false, false])
  saved.figures.castings["theirs"].part = 2
  expect not melt_rules.has_whole_parts(saved)
}

// The same as `broken_on`, for adding Wax, which Di is on. That's done fairly, and then edited.
fn broken_by_adding(
  start: Melt,
  user_id: Str,
  role: Role,
  has_retired: Bool = false,
  make_edit: fn(edit Melt),
) -> Text {
  var before = sample_state()
  before.crews.put("wax", Crew { name: "Wax", member_ids: ["di"], is_retired: has_retired })
  before.melts.put(1, start)
  broken_from(before, user_id, role, current => {
    _ = current.melts.update(1, saved => {
      saved.log.push(Entry { ..entry(user_id, :added_crew(saved.parts.size)), part: none })
      saved.parts.push(Part { crew_id: "wax", hand_ids: ["di"] })
      saved.figures.finished.push(false)
      make_edit(edit saved)
    })
  })
}

test "only a lead adds a crew, and not to their own crew's melt once it has had a casting" {
  rule = "only a lead adds a crew, and not to their own crew's melt once it has had a casting"
  var start = blank_melt("lee", ["hal"])
  insider = each("hal", "cy")
  expect broken_by_adding(start, insider, :furnace_lead, _ => {}) == ""
  expect broken_by_adding(start, "ivy", each(Role.student, Role.inspector), _ => {}) == rule

  if each(false, true) {
    put(edit start, "ours", 5)
  } else {
    start.log.push(entry("ann", :removed("Heron")))
  }

  expect broken_by_adding(start, insider, :furnace_lead, _ => {}) == rule
  expect broken_by_adding(start, insider, :technician, _ => {}) == ""
  expect broken_by_adding(start, "di", :furnace_lead, _ => {}) == ""
}

test "an added crew is active, lists who is on it, and comes last" {
  start = blank_melt("lee")
  expect broken_by_adding(start, "tess", :technician, has_retired: true, _ => {})
    == "a retired crew gets no new melts"
  expect broken_by_adding(start, "tess", :technician, saved => saved.parts[1].hand_ids.clear())
    == "a new part lists who is on its crew"

  rule = "each part keeps its place, its crew and everyone who had a hand in it"
  shared = shared_melt([false, false])
  expect broken_by_adding(shared, "tess", :technician, saved => saved.parts.swap(0, 1)) == rule
  expect broken_on(shared, "tess", :technician, saved => saved.parts.truncate(1)) == rule
}

test "not even the technician's correction adds a crew after a sign-off" {
  locked = shared_melt([true, true], is_settled: true)
  expect broken_by_adding(locked, "tess", :technician, saved => {
    note_correction(edit saved, "tess")
    saved.corrections[0].old_figures = locked.figures
  }) == "no crew is added after a sign-off"
}

test "adding a crew changes no weight or finding, and finishes or reopens nothing" {
  start = shared_melt([true, false])
  change = each(0..4)
  expect broken_by_adding(start, "ann", :technician, saved => {
    latest = saved.log.size - 1
    match change {
      0 => melt_more(edit saved)
      1 => lighten_ours(edit saved)
      2 => saved.figures.furnace.ingots = none
      else => saved.figures.finished.truncate(2)
    }

    log_weights(edit saved, start.figures)
    saved.log[latest].part = 0
    note_correction(edit saved, "ann")
    saved.corrections[0].old_figures = start.figures
  }) == "an added crew is unfinished, and changes no figure"

  // Other rules refuse these first.
  tess = melt_rules.Author { id: "tess", role: :technician, is_member: [], at: Moment.epoch() }
  var grown = shared_melt([true, false, false])
  grown.parts.push(Part { crew_id: "wax", hand_ids: [] })
  expect melt_rules.adding_changes_no_figure(start, grown, tess)
  if change == 3 { fail_theirs(edit grown) } else { grown.figures.finished[change] = change > 0 }
  expect not melt_rules.adding_changes_no_figure(start, grown, tess)
}

test "a logbook says who added which crew, and makes none up" {
  (rule, start) = ("a logbook says who added each crew", blank_melt("lee"))
  deed = each(Deed.changed_furnace, Deed.added_crew(0), Deed.added_crew(2))
  expect broken_by_adding(start, "tess", :technician, saved => { saved.log[1].deed = deed }) == rule
  expect broken_by_adding(start, "tess", :technician, saved => { saved.log[1].author_id = "lee" })
    == "a logbook is only added to, in one's own name"
  expect broken_by_adding(start, "tess", :technician, saved => saved.log.truncate(1))
    == "a logbook has every change, and says who inspected and signed off"
  expect broken_by_edit("tess", :technician, deed: :added_crew(1), _ => {}) == rule
}
