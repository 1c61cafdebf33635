// Each test breaks the rule that it's named for, in the order of state.stet. The mutations never
// do, so nothing else would notice if a rule were weakened or removed. A test compares the broken
// rule's text, since another rule might refuse the same edit.
import time
import ../share/figures { Casting, Figures, Finding, Furnace, MeltWeight, Weighing, Weight }
import ./melt { Correction, Deed, Entry, FurnaceWeights, Part, Weights }

// ## Trying a change
// Each of these returns the text of the first rule that's broken, or "".

fn broken_by(
  user_id: Str,
  role: Role,
  before: State = sample_state(lone_melt()),
  make_edit: fn(edit State),
) -> Text {
  var after = copy before, tx = saved_state.fake_tx(user_id, Moment.epoch(), role.rank())
  make_edit(edit after)
  saved_state.run_rules(before, after, edit tx)
  if tx.broken_rule is some(rule) { "{rule.text()}" } else { "" }
}

// Records a melt, which is fair until it's edited.
fn broken_by_new_melt(user_id: Str, role: Role, number: Int = 3, make_edit: fn(edit Melt)) -> Text {
  var blank = blank_melt(user_id)
  make_edit(edit blank)
  broken_by(user_id, role, current => {
    current.melts.put(number, blank)
    current.last_melt_number = 3
  })
}

// Edits a melt. Unless `deed` is none, that's logged with its true weights, so that the edit breaks
// only the rule that it's meant to.
fn broken_by_edit(
  user_id: Str,
  role: Role,
  start: Melt = lone_melt(),
  deed: Deed? = Deed.changed_furnace,
  part: Int = 0,
  make_edit: fn(edit Melt),
) -> Text {
  broken_by(user_id, role, sample_state(start), current => {
    _ = current.melts.update(1, saved => {
      if deed is some(logged) { saved.log.push(entry(user_id, logged, part)) }
      make_edit(edit saved)
      if deed is not none { log_weights(edit saved, start.figures) }
    })
  })
}

// For calling a rule's function directly, where other rules would refuse the edit first.
fn author(id: Str, role: Role, is_member: List<Bool>) -> melt_rules.Author {
  melt_rules.Author { id, role, is_member, at: Moment.epoch() }
}

// ## What a change starts from

// Ann and Cy are on Tongs, and Di is on Wax and on the retired Soot. Melt 2 has gone.
fn sample_state(first: Melt) -> State {
  var sample = State { last_melt_number: 2 }
  sample.crews.put("tongs", Crew { name: "Tongs", member_ids: ["ann", "cy"] })
  sample.crews.put("wax", Crew { name: "Wax", member_ids: ["di"] })
  sample.crews.put("soot", Crew { name: "Soot", member_ids: ["di"], is_retired: true })
  sample.melts.put(1, first)
  sample
}

// Ann and Hal poured this for Tongs. Hal has since left the crew, and Cy has joined it. Of its 20
// kg, 3 kg are unaccounted for.
fn lone_melt(is_settled: Bool = false) -> Melt {
  var entered = Figures { furnace: Furnace { poured_on: days_ago(0), melted: 20, ingots: 5 } }
  entered.castings["failed"] = casting(5, failure)
  entered.castings["fresh"] =
    casting(5, if is_settled { Finding { verdict: :passed } } else { none })

  Melt {
    parts: [Part { crew_id: "tongs", hand_ids: ["ann", "hal"], is_settled }],
    figures: entered,
    log: [entry("lee", :recorded), entry("ivy", :inspected("Heron"))],
  }
}

fn blank_melt(user_id: Str, hand_ids: List<Text> = ["ann", "cy"]) -> Melt {
  Melt {
    parts: [Part { crew_id: "tongs", hand_ids }],
    figures: Figures { furnace: Furnace { poured_on: days_ago(0), melted: 20 } },
    log: [Entry { ..entry(user_id, :recorded), weights: :furnace(none, on_the_scale(20, none)) }],
  }
}

// Tongs, which is part 0, shares this melt with Embers, which Bo was on. Each has one casting.
fn shared_melt(finished: List<Bool>, is_settled: Bool = false) -> Melt {
  var saved = blank_melt("lee")
  saved.parts[0].is_settled = is_settled
  saved.parts.push(Part { crew_id: "embers", hand_ids: ["bo"] })
  saved.figures.finished = finished
  saved.figures.furnace.ingots = 5
  put(edit saved, "ours", 5, if is_settled { failure } else { none })
  saved.figures.castings["theirs"] = Casting { ..casting(5), part: 1 }
  saved
}

fn theirs_settled(finished: List<Bool>) -> Melt {
  var saved = shared_melt(finished)
  fail_theirs(edit saved)
  saved.parts[1].is_settled = true
  saved
}

fn days_ago(days: Int) -> time.Date { time.date(Moment.epoch() - 24h * days) }

const failure = Finding { verdict: :failed, flaws: [:misrun] }

fn casting(weight: Weight, finding: Finding? = none) -> Casting {
  Casting { weighing: Weighing { piece: "Heron", weight, sprues: 1 }, finding }
}

fn entry(author_id: Str, deed: Deed, part: Int = 0) -> Entry {
  is_for_a_part = deed is not :recorded | :added_crew(_)
  Entry { author_id, at: Moment.epoch(), deed, part: if is_for_a_part { part } else { none } }
}

fn on_the_scale(melted: MeltWeight, ingots: Weight?) -> FurnaceWeights {
  FurnaceWeights { melted, ingots }
}

// ## Edits

fn put(edit saved: Melt, id: Str, weight: Weight, finding: Finding? = none) {
  saved.figures.castings[id] = casting(weight, finding)
}

fn drop_casting(edit saved: Melt, id: Str) {
  saved.figures.castings.retain((other, _) => other != id)
}

fn fail_fresh(edit saved: Melt) { put(edit saved, "fresh", 5, failure) }
fn melt_more(edit saved: Melt) { saved.figures.furnace.melted = 21 }
fn settle(edit saved: Melt) { saved.parts[0].is_settled = true }
fn make_void(edit saved: Melt) { saved.is_void = true }
fn lighten_ours(edit saved: Melt) { saved.figures.castings["ours"].weighing.weight = 4 }
fn lighten_theirs(edit saved: Melt) { saved.figures.castings["theirs"].weighing.weight = 4 }
fn fail_theirs(edit saved: Melt) { saved.figures.castings["theirs"].finding = failure }
fn toggle_ours(edit saved: Melt) { saved.figures.finished[0] = not saved.figures.finished[0] }

fn add_wax(edit saved: Melt) {
  saved.parts.push(Part { crew_id: "wax", hand_ids: ["di"] })
  saved.figures.finished.push(false)
}

// Makes an edit, and records it as an honest correction.
fn correct(edit saved: Melt, author_id: Str, make_edit: fn(edit Melt)) {
  old_figures = copy saved.figures
  make_edit(edit saved)
  saved.corrections.push(Correction {
    author_id,
    at: Moment.epoch(),
    reason: "Misread",
    old_figures,
    new_figures: saved.figures,
  })
}

fn note_correction(edit saved: Melt, author_id: Str) {
  correct(edit saved, author_id, _ => {})
}

fn correct_weight(edit saved: Melt, author_id: Str) {
  correct(edit saved, author_id, edited => put(edit edited, "failed", 4, failure))
}

// Gives the latest entry the weights that have changed since `was`.
fn log_weights(edit saved: Melt, was: Figures) {
  (now, latest) = (copy saved.figures, saved.log.size - 1)
  if now.furnace != was.furnace {
    saved.log[latest].weights = :furnace(
      on_the_scale(was.furnace.melted, was.furnace.ingots),
      on_the_scale(now.furnace.melted, now.furnace.ingots),
    )
  }

  for id in was.castings.keys() + now.castings.keys() {
    (first, second) = (was.castings.get(id)?.weighing, now.castings.get(id)?.weighing)
    if first != second { saved.log[latest].weights = :casting(id, first, second) }
  }
}

// Adds an entry that has these weights, whatever was saved.
fn report_weights(edit saved: Melt, author_id: Str, weights: Weights?) {
  saved.log.push(Entry { ..entry(author_id, :changed_furnace), weights })
}

const discarded = Deed.discarded("Twice")
const reweighed = Deed.reweighed("Heron")
const inspected = Deed.inspected("Heron")

// ## People and crews

test "only the technician can set someone else's name" {
  rule = "only the technician can set someone else's name"
  expect broken_by("ann", :student, current => current.names.put("ann", "Ann")) == ""
  expect broken_by("bo", :furnace_lead, current => current.names.put("ann", "Ann")) == rule
  expect broken_by("tess", :technician, current => current.names.put("ann", "Ann")) == ""
}

test "only the technician makes or changes a crew" {
  rule = "only the technician makes or changes a crew"
  (crew, role) = (Crew { name: "Embers" }, each(Role.all))
  expect broken_by("ann", role, current => current.crews.put("tongs", crew))
    == if role is :technician { "" } else { rule }
}

// ## Recording and discarding

test "a melt is never removed" {
  rule = "a melt is never removed"
  before = sample_state(Melt { ..blank_melt("lee"), is_void: each(false, true) })
  expect broken_by("tess", :technician, before, current => current.melts.remove(1)) == rule
}

test "a melt's number is never used again" {
  rule = "a melt's number is never used again"
  expect broken_by_new_melt("lee", :furnace_lead, number: 2, _ => {}) == rule
  expect broken_by("tess", :technician, current => { current.last_melt_number = 1 }) == rule
}

test "only a lead adds or discards a melt, and only a blank one" {
  rule = "only a lead adds or discards a melt, and only a blank one"
  expect broken_by_new_melt("lee", :furnace_lead, _ => {}) == ""
  expect broken_by_new_melt("ivy", :inspector, _ => {}) == rule
  expect broken_by_new_melt("lee", :furnace_lead, saved => put(edit saved, "new", 1)) == rule
  expect broken_by_new_melt("lee", :furnace_lead, settle) == rule
  expect broken_by_new_melt("tess", :technician, saved => note_correction(edit saved, "tess"))
    == rule
  expect broken_by_new_melt("lee", :furnace_lead, make_void) == rule
  expect broken_by_edit("tess", :technician, deed: discarded, make_void) == rule
  expect broken_by_edit("ivy", :inspector, blank_melt("lee"), discarded, make_void) == rule
}

test "a lead never discards their own crew's melt" {
  rule = "a lead never discards their own crew's melt"
  blank = blank_melt("lee", ["ann", "hal"])
  expect broken_by_edit("lee", :furnace_lead, blank, discarded, make_void) == ""
  expect broken_by_edit("ann", :technician, blank, discarded, make_void) == ""
  expect broken_by_edit(each("hal", "cy"), :furnace_lead, blank, discarded, make_void) == rule
}

test "only the technician discards a melt that has had a casting" {
  rule = "only the technician discards a melt that has had a casting"
  var emptied = blank_melt("lee")
  emptied.log.extend([entry("ann", :weighed("Heron")), entry("ann", :removed("Heron"))])
  expect broken_by_edit("tess", :technician, emptied, discarded, make_void) == ""
  expect broken_by_edit("lee", :furnace_lead, emptied, discarded, make_void) == rule
}

test "a void melt never changes" {
  rule = "a void melt never changes"
  void = Melt { ..blank_melt("lee"), is_void: true }
  expect broken_by_edit("tess", :technician, void, deed: none, melt_more) == rule
  expect broken_by_edit("tess", :technician, void, deed: none, saved => { saved.is_void = false })
    == rule
  expect broken_by_edit("tess", :technician, void, discarded, make_void) == rule
}

// ## A melt's crews

test "a new part lists who is on its crew" {
  rule = "a new part lists who is on its crew"
  expect broken_by_new_melt("lee", :furnace_lead, saved => saved.parts[0].hand_ids.clear()) == rule
  expect broken_by_edit("tess", :technician, blank_melt("lee"), :added_crew(1), saved => {
    add_wax(edit saved)
    saved.parts[1].hand_ids.clear()
  }) == rule
}

test "a retired crew gets no new melts" {
  rule = "a retired crew gets no new melts"
  soot = Part { crew_id: "soot", hand_ids: ["di"] }
  expect broken_by_new_melt("lee", :furnace_lead, saved => { saved.parts[0] = soot }) == rule
  expect broken_by_edit("tess", :technician, blank_melt("lee"), :added_crew(1), saved => {
    add_wax(edit saved)
    saved.parts[1] = soot
  }) == rule
}

test "each part keeps its place, its crew and everyone who had a hand in it" {
  rule = "each part keeps its place, its crew and everyone who had a hand in it"
  expect broken_by_edit("tess", :technician, saved => { saved.parts[0].crew_id = "embers" }) == rule
  expect broken_by_edit("tess", :technician, saved => saved.parts[0].hand_ids.clear()) == rule

  shared = shared_melt([false, false])
  expect broken_by_edit("tess", :technician, shared, deed: none, saved => saved.parts.truncate(1))
    == rule
  expect broken_by_edit("tess", :technician, shared, :added_crew(2), saved => {
    add_wax(edit saved)
    saved.parts.swap(0, 1)
  }) == rule
}

test "only a lead adds a crew, and not to their own crew's melt once it has had a casting" {
  rule = "only a lead adds a crew, and not to their own crew's melt once it has had a casting"
  var start = blank_melt("lee", ["hal"])
  (insider, deed) = (each("hal", "cy"), Deed.added_crew(1))
  expect broken_by_edit(insider, :furnace_lead, start, deed, add_wax) == ""
  expect broken_by_edit("ivy", each(Role.student, Role.inspector), start, deed, add_wax) == rule

  if each(false, true) {
    put(edit start, "ours", 5)
  } else {
    start.log.push(entry("ann", :removed("Heron")))
  }

  expect broken_by_edit(insider, :furnace_lead, start, deed, add_wax) == rule
  expect broken_by_edit(insider, :technician, start, deed, add_wax) == ""
  expect broken_by_edit("di", :furnace_lead, start, deed, add_wax) == ""
}

test "no crew is added after a sign-off" {
  rule = "no crew is added after a sign-off"
  locked = shared_melt([true, true], is_settled: true)
  expect broken_by_edit("tess", :technician, locked, :added_crew(2), saved => {
    correct(edit saved, "tess", add_wax)
  }) == rule
}

test "an added crew is unfinished, and changes no figure" {
  rule = "an added crew is unfinished, and changes no figure"
  (start, change) = (shared_melt([true, false]), each(0..4))
  expect broken_by_edit("ann", :technician, start, :added_crew(2), saved => {
    saved.log[1].part = 0
    correct(edit saved, "ann", edited => {
      add_wax(edit edited)
      match change {
        0 => melt_more(edit edited)
        1 => lighten_ours(edit edited)
        2 => edited.figures.furnace.ingots = none
        else => edited.figures.finished.truncate(2)
      }
    })
  }) == rule

  tess = author("tess", :technician, [])
  var grown = copy start
  add_wax(edit grown)
  expect melt_rules.adding_changes_no_figure(start, grown, tess)
  if change == 3 { fail_theirs(edit grown) } else { grown.figures.finished[change] = change > 0 }
  expect not melt_rules.adding_changes_no_figure(start, grown, tess)
}

// ## The furnace

test "only a lead enters the furnace's figures" {
  rule = "only a lead enters the furnace's figures"
  expect broken_by_edit("lee", :furnace_lead, saved => { saved.figures.furnace.ingots = 6 }) == ""
  expect broken_by_edit("ann", :inspector, saved => { saved.figures.furnace.ingots = 6 }) == rule
}

test "a crew's own lead can't reweigh a melt that has had a casting" {
  rule = "a crew's own lead can't reweigh a melt that has had a casting"
  lead = each("hal", "cy")
  expect broken_by_edit(lead, :furnace_lead, melt_more) == rule
  expect broken_by_edit(lead, :technician, melt_more) == ""
  expect broken_by_edit(lead, :furnace_lead, saved => { saved.figures.furnace.ingots = 6 }) == rule
  expect broken_by_edit(lead, :furnace_lead, saved => { saved.figures.furnace.ingots = none })
    == rule
  expect broken_by_edit(lead, :furnace_lead, saved => { saved.figures.furnace.note = "Hot" }) == ""
  expect broken_by_edit("ann", :furnace_lead, lone_melt(is_settled: true), saved => {
    correct(edit saved, "ann", melt_more)
  }) == rule

  var empty = blank_melt("lee", ["hal"])
  had_a_casting = each(false, true)
  if had_a_casting { empty.log.push(entry("ann", :removed("Heron"))) }
  expect broken_by_edit(lead, :furnace_lead, empty, melt_more)
    == if had_a_casting { rule } else { "" }
}

// ## Weighing and finishing

test "a casting never moves to another crew" {
  rule = "a casting never moves to another crew"
  expect broken_by_edit("ann", :student, shared_melt([false, false]), reweighed, saved => {
    saved.figures.castings["theirs"].part = 0
  }) == rule
}

test "crews enter only their own weights" {
  rule = "crews enter only their own weights"
  role = each(Role.all)
  expect broken_by_edit("hal", role, saved => put(edit saved, "fresh", 1)) == rule
  expect broken_by_edit("hal", role, saved => put(edit saved, "new", 1)) == rule
  expect broken_by_edit("hal", role, saved => drop_casting(edit saved, "fresh")) == rule

  // This leaves Cy unlisted.
  expect broken_by_edit("cy", role, saved => put(edit saved, "new", 1)) == rule

  open = shared_melt([false, false])
  expect broken_by_edit("ann", :student, open, reweighed, lighten_ours) == ""
  expect broken_by_edit("ann", :student, open, reweighed, part: 1, lighten_theirs) == rule

  // A correction is an exception only if it's in the technician's own name, and drops no casting.
  expect broken_by_edit("tess", :technician, saved => {
    correct(edit saved, "tess", edited => put(edit edited, "fresh", 0))
  }) == ""

  expect broken_by_edit("tess", :technician, lone_melt(is_settled: true), saved => {
    correct_weight(edit saved, "ann")
  }) == rule

  expect broken_by_edit("tess", :technician, saved => {
    correct(edit saved, "tess", edited => drop_casting(edit edited, "fresh"))
  }) == rule
}

test "only a crew finishes or reopens its weighing, unless an outsider finishes it late" {
  rule = "only a crew finishes or reopens its weighing, unless an outsider finishes it late"
  var open = shared_melt([false, false])
  open.figures.furnace.poured_on = days_ago(7)
  expect broken_by_edit("ann", :student, open, :finished, toggle_ours) == ""
  expect broken_by_edit("ivy", :inspector, open, :finished, toggle_ours) == rule
  expect broken_by_edit("ann", :student, blank_melt("lee"), :finished, toggle_ours) == rule

  open.figures.furnace.poured_on = days_ago(8)
  expect broken_by_edit("ivy", :inspector, open, :finished, toggle_ours) == ""
  expect broken_by_edit("lee", :furnace_lead, open, :finished, toggle_ours) == rule
  toggle_ours(edit open)
  expect broken_by_edit("tess", :technician, open, :reopened, toggle_ours) == rule
}

test "a crew that has finished can't change its castings" {
  rule = "a crew that has finished can't change its castings"
  expect broken_by_edit("ann", :student, shared_melt([true, false]), reweighed, lighten_ours)
    == rule
  expect broken_by_edit("ann", :student, theirs_settled([true, true]), reweighed, lighten_ours)
    == rule
}

// ## Inspecting and signing off

test "only an inspector from outside the crew inspects" {
  rule = "only an inspector from outside the crew inspects"
  expect broken_by_edit("ivy", :inspector, deed: inspected, fail_fresh) == ""

  (user_id, role) = each(
    ("ann", Role.inspector),
    ("hal", Role.inspector),
    ("cy", Role.inspector),
    ("cy", Role.technician),
    ("lee", Role.furnace_lead),
  )
  expect broken_by_edit(user_id, role, deed: inspected, fail_fresh) == rule
  expect broken_by_edit(user_id, role, deed: :signed_off, settle) == rule

  // Ann is an outsider to the other part, whose findings stay open once her own is settled.
  locked = shared_melt([true, true], is_settled: true)
  expect broken_by_edit("ann", :inspector, locked, inspected, part: 1, fail_theirs) == ""
  expect broken_by_edit("bo", :inspector, locked, inspected, part: 1, fail_theirs) == rule
}

test "an inspected casting stays on the record" {
  rule = "an inspected casting stays on the record"
  expect broken_by_edit("ann", :student, saved => drop_casting(edit saved, "failed")) == rule
  expect broken_by_edit("ann", :student, saved => put(edit saved, "failed", 1, failure)) == rule
  expect broken_by_edit("ivy", :inspector, saved => put(edit saved, "failed", 5)) == rule
  expect broken_by_edit("ann", :furnace_lead, lone_melt(is_settled: true), saved => {
    correct_weight(edit saved, "ann")
  }) == rule
}

test "a lone crew with no casting isn't signed off for seven days" {
  rule = "a lone crew with no casting isn't signed off for seven days"
  role = each(Role.inspector, Role.technician)
  var start = blank_melt("lee")
  start.figures.furnace.ingots = 5
  for days in [-1, 0, 7, 8] {
    start.figures.furnace.poured_on = days_ago(days)
    expect broken_by_edit("ivy", role, start, :signed_off, settle)
      == if days < 8 { rule } else { "" }
  }

  start.figures.furnace.poured_on = days_ago(0)
  put(edit start, "ours", 5, failure)
  expect broken_by_edit("ivy", role, start, :signed_off, settle) == ""
}

// ## Settled parts and corrections

test "only the technician corrects a settled result" {
  rule = "only the technician corrects a settled result"
  settled = lone_melt(is_settled: true)
  expect broken_by_edit("tess", :technician, settled, saved => correct_weight(edit saved, "tess"))
    == ""
  expect broken_by_edit("tess", :technician, settled, melt_more) == rule
  expect broken_by_edit("tess", :technician, settled, saved => {
    saved.parts[0].is_settled = false
  }) == rule

  for (user_id, role) in [("lee", Role.furnace_lead), ("tess", Role.technician)] {
    expect broken_by_edit(user_id, role, settled, saved => correct(edit saved, "lee", melt_more))
      == rule
  }

  // A correction can't hide the figure that it replaced, or be given another date.
  expect broken_by_edit("tess", :technician, settled, saved => {
    melt_more(edit saved)
    note_correction(edit saved, "tess")
  }) == rule

  expect broken_by_edit("tess", :technician, settled, saved => {
    correct(edit saved, "tess", melt_more)
    saved.corrections[0].new_figures = saved.corrections[0].old_figures
  }) == rule

  expect broken_by_edit("tess", :technician, settled, saved => {
    correct(edit saved, "tess", melt_more)
    saved.corrections[0].at += 24h
  }) == rule

  // Another crew is held still too. It's left unfinished to reweigh, or that would be refused
  // first.
  expect broken_by_edit("ann", :student, theirs_settled([true, true]), :reopened, toggle_ours)
    == rule
  expect broken_by_edit("ann", :student, theirs_settled([false, true]), reweighed, lighten_ours)
    == rule
}

test "nothing but a correction moves a settled score" {
  locked = shared_melt([true, true], is_settled: true)
  var moved = copy locked
  lighten_theirs(edit moved)
  expect not melt_rules.settled_scores_stay(locked, moved, author("bo", :student, [false, true]))
}

test "old figures are kept for good" {
  rule = "old figures are kept for good"
  expect broken_by_edit("ann", :student, saved => note_correction(edit saved, "ann")) == rule

  var before = lone_melt(is_settled: true)
  correct_weight(edit before, "tess")
  tess = author("tess", :technician, [false])
  expect not melt_rules.corrections_stay(before, Melt { ..before, corrections: [] }, tess)

  var reworded = copy before
  reworded.corrections[0].reason = "Nothing to see"
  note_correction(edit reworded, "tess")
  expect not melt_rules.corrections_stay(before, reworded, tess)
}

// ## The logbook

test "a logbook begins with who recorded the melt" {
  rule = "a logbook begins with who recorded the melt"
  expect broken_by_new_melt("lee", :furnace_lead, saved => saved.log.clear()) == rule
  expect broken_by_new_melt("lee", :furnace_lead, saved => { saved.log[0].author_id = "tess" })
    == rule
  expect broken_by_new_melt(
    "lee",
    :furnace_lead,
    saved => saved.log.push(entry("ivy", :signed_off)),
  ) == rule
  expect broken_by_new_melt("lee", :furnace_lead, melt_more) == rule
}

test "a logbook is only added to, in one's own name" {
  rule = "a logbook is only added to, in one's own name"
  expect broken_by_edit("tess", :technician, saved => { saved.log[2].author_id = "ivy" }) == rule
  expect broken_by_edit("tess", :technician, saved => { saved.log[2].at += 24h }) == rule
  expect broken_by_edit("tess", :technician, saved => saved.log.push(entry("ivy", :signed_off)))
    == rule

  deed = each(none, some(Deed.changed_furnace))
  expect broken_by_edit("tess", :technician, deed: deed, saved => saved.log.truncate(1)) == rule
  expect broken_by_edit("tess", :technician, deed: deed, saved => {
    saved.log[1].author_id = "hal"
  }) == rule

  expect broken_by_edit("tess", :technician, blank_melt("lee"), :added_crew(1), saved => {
    add_wax(edit saved)
    saved.log[1].author_id = "lee"
  }) == rule
}

test "a logbook has every change, and says who inspected and signed off" {
  rule = "a logbook has every change, and says who inspected and signed off"
  blank = blank_melt("lee")
  expect broken_by_edit("lee", :furnace_lead, deed: none, melt_more) == rule
  expect broken_by_edit("tess", :technician, blank, deed: none, make_void) == rule
  expect broken_by_edit("tess", :technician, blank, deed: none, add_wax) == rule

  // These entries are made up.
  expect broken_by_edit("ann", :student, deed: :signed_off, _ => {}) == rule
  expect broken_by_edit("ann", :student, deed: inspected, _ => {}) == rule
  expect broken_by_edit("tess", :technician, blank, discarded, _ => {}) == rule

  for deed in [none, some(Deed.weighed("Heron")), :inspected("Hare"), :reinspected("Heron")] {
    expect broken_by_edit("ivy", :inspector, deed: deed, fail_fresh) == rule
    expect broken_by_edit("ivy", :inspector, deed: deed, settle) == rule
  }

  for deed in [Deed.removed("Heron"), :removed("Hare"), reweighed] {
    expect broken_by_edit("ann", :student, deed: deed, saved => drop_casting(edit saved, "fresh"))
      == if deed == :removed("Heron") { "" } else { rule }
  }
}

test "a logbook has each weight as it was saved" {
  rule = "a logbook has each weight as it was saved"
  (was, now, other) = (on_the_scale(20, 5), on_the_scale(21, 5), on_the_scale(21, 6))
  honest = Weights.furnace(was, now)
  for weights in [
    some(honest),
    none,
    :furnace(none, now),
    :furnace(now, now),
    :furnace(was, other),
  ] {
    expect broken_by_edit("tess", :technician, deed: none, saved => {
      melt_more(edit saved)
      report_weights(edit saved, "tess", weights)
    }) == if weights == honest { "" } else { rule }
  }

  (heavy, light) = (casting(5).weighing, casting(4).weighing)
  lightened = Weights.casting("fresh", heavy, light)
  for weights in [
    some(lightened),
    none,
    :furnace(was, was),
    :casting("fresh", light, light),
    :casting("fresh", heavy, heavy),
    :casting("failed", heavy, heavy),
  ] {
    expect broken_by_edit("ann", :technician, deed: none, saved => {
      put(edit saved, "fresh", 4)
      report_weights(edit saved, "ann", weights)
    }) == if weights == lightened { "" } else { rule }
  }

  expect broken_by_edit("ann", :technician, deed: none, saved => {
    put(edit saved, "fresh", 4)
    melt_more(edit saved)
    report_weights(edit saved, "ann", lightened)
  }) == rule
}

test "a logbook says whose part was changed" {
  rule = "a logbook says whose part was changed"
  open = shared_melt([false, false])
  expect broken_by_edit("ann", :student, open, reweighed, part: 1, lighten_ours) == rule
}

test "a logbook says who finished and reopened" {
  rule = "a logbook says who finished and reopened"
  open = shared_melt([false, false])
  expect broken_by_edit("ann", :student, open, :finished, part: 1, toggle_ours) == rule
}

test "a logbook says who added each crew" {
  rule = "a logbook says who added each crew"
  deed = each(Deed.changed_furnace, Deed.added_crew(0), Deed.added_crew(2))
  expect broken_by_edit("tess", :technician, blank_melt("lee"), deed, add_wax) == rule
  expect broken_by_edit("tess", :technician, deed: :added_crew(1), _ => {}) == rule
}

test "every change to a casting's weights is marked for the inspector" {
  before = shared_melt([false, false])
  var after = copy before
  match each(0..3) {
    0 => lighten_ours(edit after)
    1 => after.figures.castings["theirs"].weighing.sprues = 0
    else => drop_casting(edit after, "ours")
  }

  after.log.push(entry("ann", :finished))
  expect not melt_rules.logbook_marks_changed_weights(before, after, author("ann", :student, [
    true,
  ]))
}

// ## A melt's size

test "nobody but the technician can make a melt grow without end" {
  rule = "nobody but the technician can make a melt grow without end"

  // A melt that's already over its limits can still be worked on.
  var full = lone_melt()
  full.figures.furnace.melted = 300
  for i in 0..199 { put(edit full, "{i}", 0) }
  for _ in 1..1_000 { full.log.push(entry("lee", :changed_furnace)) }

  (user_id, role, deed, broken) = each(
    ("ann", Role.student, Deed.weighed("Heron"), rule),
    ("lee", Role.furnace_lead, Deed.changed_furnace, rule),
    ("lee", Role.technician, Deed.changed_furnace, ""),
    ("bo", Role.furnace_lead, Deed.changed_furnace, ""),
  )
  expect broken == broken_by_edit(user_id, role, full, deed, saved => {
    if deed is :weighed(_) { put(edit saved, "new", 0) } else { saved.figures.furnace.ingots = 6 }
  })
}

// ## What's true of every saved melt and crew, in `State.invariants`

test "castings, sprues and ingots never outweigh their melt" {
  rule = "castings, sprues and ingots never outweigh their melt"
  expect broken_by_edit("ann", :student, saved => put(edit saved, "fresh", 8)) == ""
  expect broken_by_edit("ann", :student, saved => put(edit saved, "fresh", 8.01)) == rule
  expect broken_by_edit("lee", :furnace_lead, saved => { saved.figures.furnace.ingots = 8.01 })
    == rule
  expect broken_by_edit("lee", :furnace_lead, saved => { saved.figures.furnace.melted = 16.99 })
    == rule
}

test "a melt has one to eight crews, and each casting is one's" {
  rule = "a melt has one to eight crews, and each casting is one's"
  count = each(0, 2)
  expect broken_by_new_melt("lee", :furnace_lead, saved => {
    saved.parts = saved.parts.repeat(count)
    saved.figures.finished = List.filled(count, false)
  }) == rule

  var saved = shared_melt(List.filled(9, false))
  saved.parts = List.filled_by(9, i => Part { crew_id: "{i}", hand_ids: [] })
  expect not melt_rules.has_whole_parts(saved)
  saved = shared_melt([false, false])
  saved.figures.castings["theirs"].part = 2
  expect not melt_rules.has_whole_parts(saved)
}

test "a settled part has all its figures and findings" {
  rule = "a settled part has all its figures and findings"
  expect broken_by_edit("ivy", :inspector, deed: :signed_off, settle) == rule
}

test "no melt's number is past the last one given out" {
  rule = "no melt's number is past the last one given out"
  expect broken_by_new_melt("lee", :furnace_lead, number: 4, _ => {}) == rule
}

test "a crew is never removed" {
  rule = "a crew is never removed"
  role = each(Role.all)
  expect broken_by("ann", role, current => current.crews.remove("tongs"))
    == if role is :technician { rule } else { "only the technician makes or changes a crew" }
}
