// These tests break each rule on purpose. The mutations never do, so nothing else would notice if a
// rule were weakened or removed.
import time
import ../share/figures { Casting, Figures, Finding, Furnace, Weighing, Weight }
import ./melt { Correction }

const failure = Finding { verdict: :failed, flaws: [:misrun] }

fn casting(weight: Weight, finding: Finding? = none) -> Casting {
  Casting { weighing: Weighing { piece: "Heron", weight, sprues: 1 }, finding }
}

// Ann and Hal poured the melt. Hal has since left the crew, and Cy has joined it. Of the melt's 20
// kg, 3 kg are unaccounted for.
fn sample_state(is_settled: Bool = false) -> State {
  var entered = Figures {
    furnace: Furnace { poured_on: time.date(Moment.epoch()), melted: 20, ingots: 5 },
  }

  entered.castings["failed"] = casting(5, failure)
  entered.castings["fresh"] =
    casting(5, if is_settled { Finding { verdict: :passed } } else { none })

  var sample = State {}
  sample.crews.put("tongs", Crew { name: "Tongs", member_ids: ["ann", "cy"] })
  sample.melts.put(1, Melt {
    crew_id: "tongs",
    hand_ids: ["ann", "hal"],
    figures: entered,
    is_settled,
  })

  sample
}

// Returns the name of the rule that the edit breaks, or "".
fn broken_by(
  user_id: Str,
  role: Role,
  is_settled: Bool = false,
  make_edit: fn(edit State),
) -> Text {
  before = sample_state(is_settled)
  var after = copy before, tx = saved_state.fake_tx(user_id, Moment.epoch(), role.rank())
  make_edit(edit after)
  saved_state.run_rules(before, after, edit tx)
  if tx.broken_rule is some(rule) { "{rule.text()}" } else { "" }
}

fn may_edit(user_id: Str, role: Role, is_settled: Bool = false, make_edit: fn(edit Melt)) -> Bool {
  broken_by(user_id, role, is_settled, current => {
    _ = current.melts.update(1, saved => make_edit(edit saved))
  }) == ""
}

fn put(edit saved: Melt, id: Str, weight: Weight, finding: Finding? = none) {
  saved.figures.castings[id] = casting(weight, finding)
}

// Makes an edit, and records it as an honest correction.
fn correct(edit saved: Melt, author_id: Str, make_edit: fn(edit Melt)) {
  old_figures = copy saved.figures
  make_edit(edit saved)
  saved.corrections.push(Correction {
    author_id,
    at: Moment.epoch(),
    reason: "Misread",
    old_figures,
    new_figures: saved.figures,
  })
}

fn note_correction(edit saved: Melt, author_id: Str) {
  correct(edit saved, author_id, _ => {})
}

fn correct_weight(edit saved: Melt, author_id: Str) {
  correct(edit saved, author_id, edited => put(edit edited, "failed", 4, failure))
}

test "only the technician can set someone else's name" {
  expect broken_by("ann", :student, current => current.names.put("ann", "Ann")) == ""
  expect broken_by("bo", :furnace_lead, current => current.names.put("ann", "Ann")) != ""
  expect broken_by("tess", :technician, current => current.names.put("ann", "Ann")) == ""
}

test "only the technician makes or changes a crew, and nobody removes one" {
  (crew, role) = (Crew { name: "Embers" }, each(Role.all))
  expect (broken_by("ann", role, current => current.crews.put("tongs", crew)) == "")
    == (role is :technician)
  expect broken_by("ann", role, current => current.crews.remove("tongs")) != ""
}

test "only a lead adds or removes a melt, and only a blank one" {
  full = sample_state().melts.get(1) else never
  blank = Melt {
    ..full,
    hand_ids: ["ann", "cy"],
    figures: Figures { furnace: full.figures.furnace },
  }

  expect broken_by("lee", :furnace_lead, current => current.melts.put(2, blank)) == ""
  expect broken_by("ivy", :inspector, current => current.melts.put(2, blank)) != ""
  expect broken_by("lee", :furnace_lead, current => current.melts.put(2, Melt {
    ..blank,
    figures: full.figures,
  })) != ""

  expect broken_by("lee", :furnace_lead, current => current.melts.put(2, Melt {
    ..blank,
    hand_ids: [],
  })) == "a new melt lists who is on its crew"

  expect broken_by("tess", :technician, current => current.melts.remove(1)) != ""
}

test "a melt keeps its crew, and only a lead changes its furnace figures" {
  expect not may_edit("tess", :technician, saved => { saved.crew_id = "embers" })
  expect not may_edit("tess", :technician, saved => saved.hand_ids.clear())
  expect may_edit("lee", :furnace_lead, saved => { saved.figures.furnace.ingots = 6 })
  expect not may_edit("ann", :inspector, saved => { saved.figures.furnace.ingots = 6 })
}

test "nothing outweighs its melt" {
  expect may_edit("ann", :student, saved => put(edit saved, "fresh", 8))
  expect not may_edit("ann", :student, saved => put(edit saved, "fresh", 8.01))
  expect not may_edit("lee", :furnace_lead, saved => { saved.figures.furnace.ingots = 8.01 })
  expect not may_edit("lee", :furnace_lead, saved => { saved.figures.furnace.melted = 16.99 })
}

test "crews enter only their own weights" {
  role = each(Role.all)
  expect not may_edit("hal", role, saved => put(edit saved, "fresh", 1))
  expect not may_edit("hal", role, saved => put(edit saved, "new", 1))
  expect not may_edit("cy", role, saved => put(edit saved, "new", 1))  // This leaves Cy unlisted.
  expect not may_edit("hal", role, saved => saved.figures.castings.retain((id, _) => id != "fresh"))
}

test "only an inspector from outside the crew inspects" {
  expect may_edit("ivy", :inspector, saved => put(edit saved, "fresh", 5, failure))
  expect not may_edit(
    each("ann", "hal", "cy"),
    :inspector,
    saved => put(edit saved, "fresh", 5, failure),
  )
  expect not may_edit("lee", :furnace_lead, saved => put(edit saved, "fresh", 5, failure))
}

test "a melt isn't settled with a casting uninspected" {
  expect not may_edit("ivy", :inspector, saved => { saved.is_settled = true })
}

test "an inspected casting stays" {
  expect not may_edit(
    "ann",
    :student,
    saved => saved.figures.castings.retain((id, _) => id != "failed"),
  )
  expect not may_edit("ann", :student, saved => put(edit saved, "failed", 1, failure))
  expect not may_edit("ivy", :inspector, saved => put(edit saved, "failed", 5))
}

test "only the technician corrects a settled result, and keeps the old figures" {
  expect may_edit("tess", :technician, true, saved => correct_weight(edit saved, "tess"))
  expect not may_edit("ann", :furnace_lead, true, saved => correct_weight(edit saved, "ann"))
  expect not may_edit("tess", :technician, true, saved => correct_weight(edit saved, "ann"))
  expect not may_edit("tess", :technician, true, saved => { saved.figures.furnace.melted = 21 })
  expect not may_edit("tess", :technician, true, saved => { saved.is_settled = false })
  expect not may_edit("tess", :technician, true, saved => {
    saved.figures.furnace.melted = 21
    note_correction(edit saved, "tess")
  })
}

test "a correction is never removed or reworded" {
  var before = sample_state(true).melts.get(1) else never
  correct_weight(edit before, "tess")
  tess = melt_rules.Author { id: "tess", role: :technician, is_member: false, at: Moment.epoch() }
  expect not melt_rules.corrections_stay(before, Melt { ..before, corrections: [] }, tess)

  var reworded = copy before
  reworded.corrections[0].reason = "Nothing to see"
  note_correction(edit reworded, "tess")
  expect not melt_rules.corrections_stay(before, reworded, tess)
  expect not may_edit("ann", :student, saved => note_correction(edit saved, "ann"))
}

test "a correction can't hide the figure that it replaced" {
  expect not may_edit("tess", :technician, true, saved => {
    correct_weight(edit saved, "tess")
    saved.corrections[0].new_figures = saved.corrections[0].old_figures
  })

  expect may_edit("tess", :technician, saved => {
    correct(edit saved, "tess", edited => put(edit edited, "fresh", 0))
  })

  expect not may_edit("tess", :technician, saved => {
    correct(edit saved, "tess", edited => edited.figures.castings.retain((id, _) => id != "fresh"))
  })
}

test "a correction can't be given another date" {
  expect not may_edit("tess", :technician, true, saved => {
    correct_weight(edit saved, "tess")
    saved.corrections[0].at += 24h
  })
}
