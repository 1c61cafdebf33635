// Plays generated terms on both the server and plain_melt.tests, and compares them after each step.
import calls { Edit, Seen }
import random
import sim
import tasks
import server/scenarios { TestClient, kill, start }
import ../share/figures { Casting, Figures, Finding, Furnace, Kg, Weighing, Weight }
import ./castings
import ./corrections { MissedCasting }
import ./inspections
import ./ledger { Sheet, ShownEntry }
import ./main { play }
import ./melts
import ./people { id_of }
import ./plain_melt { Person, PlainMelt, Work }
import ./scenes/foundry {
  Foundry, eight_days_ago, failed, furnace, open_foundry, repaired, review_of, seven_days_ago,
  sound,
}
import ./standings

with scenarios

test "the server agrees with a plain model, whoever does what" (seed: sim.Seed) {
  set_time_limit(120s)
  shares_melts = each(false, true)
  play(() => {
    var term = new_term(shares_melts), rng = random.new(seed)
    for step in 0..100 {
      term.take_step(edit rng, "Piece {step}")
      term.check_board()
    }

    kill()
    start([])
    for number in 1..=term.melts.size { term.check_sheet(number) }
  })
}

test "people who work on a melt at once get the results of taking turns" (seed: sim.Seed) {
  set_time_limit(120s)
  shares_melts = each(false, true)
  play(() => {
    var term = new_term(shares_melts), rng = random.new(seed)
    for round in 0..20 {
      term.take_step(edit rng, "Piece {round}")
      if term.melts.last()?.is_discarded == false { term.race(edit rng, "Racer {round}") }
      term.check_board()
    }
  })
}

// Crew 0 is Ash, 1 is Birch and 2 is Cedar. A melt's number is one more than its position.
data Term {
  shop: Foundry,
  shares_melts: Bool,
  crew_ids: List<Text>,
  members: List<List<Person>>,
  melts: List<PlainMelt> = [],
}

// A term has one person in each role, and keeps moving them between crews. Its first moves put the
// lead and the inspector on one crew, and the student on two.
fn new_term(shares_melts: Bool) -> Term {
  shop = open_foundry()
  crew_ids: List<Text> = [shop.ash, shop.birch, shop.cedar]
  term = Term { shop, shares_melts, crew_ids, members: [[:lee, :ivy], [:ann], [:ann]] }
  for crew in 0..3 { term.save_members(crew) }
  term
}

// A melt starts at 12 kg, so these often use it up exactly, or outweigh it.
const weights: List<Weight> = [0, 2, 3.01, 5]

const findings: List<Finding> = [
  sound,
  failed,
  repaired(45),
  Finding { ..failed, repair_minutes: 7 },
]

fn Term.take_step(edit self, edit rng: random.Rng, new_piece: Str) {
  steps_per_melt = if @shares_melts { 30 } else { 12 }
  (who, crew, dice) = (Person.all[rng.below(4)], rng.below(3), rng.below(steps_per_melt))
  if dice == 0 or @melts.last()?.is_discarded != false { return @record(edit rng) }
  if dice == 1 { return @join_or_leave(who, crew) }

  number = @melts.size - rng.below(min(2, @melts.size))
  @have_everyone_try(number, some_work(edit rng, @melts[number - 1], new_piece), who)
}

fn some_work(edit rng: random.Rng, plain: PlainMelt, new_piece: Str) -> Work {
  pieces = plain.figures.castings.keys()
  piece = Text(pieces.get(rng.below(max(1, pieces.size))) else "")
  (weight, finding) = (weights[rng.below(4)], findings[rng.below(4)])
  weighing = Weighing { piece: new_piece, weight, sprues: 1 }
  part = rng.below(plain.crews.size)
  var choices: List<Work> = [
    :set_melted(weight + 10),
    :set_ingots(none),
    :set_ingots(weight),
    :set_ingots(6),
    :weigh(Casting { weighing, part }),
    :weigh(Casting { weighing, part }),
    :sign_off(part),
    :discard,
    :add_missed(Casting { weighing, finding, part }),
    :finish(part),
    :reopen(part),
  ]

  if plain.crews.size > 1 and plain.figures.finished.find(false) is some(next) {
    choices.extend([:finish(next), :finish(next), :finish(next)])
  }

  // This is rarer, so that most one-crew melts stay so.
  if rng.below(2) == 0 { choices.push(:add_crew(rng.below(3))) }

  if not pieces.is_empty() {
    choices.extend([
      :reweigh(piece, weight),
      :remove(piece),
      :inspect(piece, finding),
      :inspect(piece, finding),
      :revise(piece, finding),
      :sign_off(part),
    ])
  }

  choices[rng.below(choices.size)]
}

// A shared melt may start with its ingots, or few would get as far as a sign-off.
fn Term.record(edit self, edit rng: random.Rng) {
  var crews: List<Int> = [0, 1, 2]
  rng.shuffle(edit crews)
  crews.truncate(if @shares_melts { 2 + rng.below(2) } else { 1 })
  ingots: Weight? = if @shares_melts and rng.below(3) > 0 { some(1) } else { none }
  is_overdue = rng.below(2) == 0
  poured = furnace(12, ingots, if is_overdue { eight_days_ago } else { seven_days_ago })
  recording = Server.melts.record(crews.map(crew => copy @crew_ids[crew]), poured)
  expect @shop.lee.send(recording) == @melts.size + 1
  @melts.push(PlainMelt {
    crews,
    hands: crews.map(crew => copy @members[crew]),
    is_overdue,
    figures: Figures { furnace: poured, finished: crews.map(_ => false) },
    authors: [:lee],
    weights_logged: if ingots is none { [(none, 12)] } else { [(none, 12), (none, 1)] },
  })
}

fn Term.join_or_leave(edit self, who: Person, crew: Int) {
  @members[crew] = Person.all.filter(person => @members[crew].has(person) != (person == who))
  @save_members(crew)
}

fn Term.save_members(self, crew: Int) {
  ids = @members[crew].map(
    person => id_of(@shop.tess, if person is :tess { "admin" } else { person.name })
  )
  @shop.change_crew(@crew_ids[crew], details => { details.member_ids = ids })
}

// All who have to be refused go first. Then one of the others does the work, `preferred` if they
// may.
fn Term.have_everyone_try(edit self, number: Int, work: Work, preferred: Person) {
  before = copy @melts[number - 1]
  seen = @shop.tess.send(Server.ledger.sheet(number))
  var chosen: (Person, PlainMelt)? = none
  for who in Person.all {
    if before.after(who, @members, work) is some(after) {
      if chosen is none or who == preferred { chosen = (who, after) }
    } else {
      expect not is_accepted(client(@shop, who), @crew_ids, number, seen, work)
    }
  }

  if chosen is some((who, after)) {
    expect is_accepted(client(@shop, who), @crew_ids, number, seen, work)
    @melts[number - 1] = after
  }

  @check_sheet(number)
}

// Sends up to three requests about the latest melt together. Each would be accepted by itself.
fn Term.race(edit self, edit rng: random.Rng, new_piece: Str) {
  number = @melts.size
  (before, seen) = (copy @melts[number - 1], @shop.tess.send(Server.ledger.sheet(number)))
  (shop, crew_ids, members) = (copy @shop, copy @crew_ids, copy @members)
  var requests = List.filled_by(
    40,
    i => (Person.all[rng.below(4)], some_work(edit rng, before, "{new_piece}.{i}")),
  )
  requests.retain(((who, work)) => before.after(who, members, work) is not none)
  requests.truncate(3)

  replies = tasks.map(
    requests,
    ((who, work)) => is_accepted(client(shop, who), crew_ids, number, seen, work),
  )

  for order in orders {
    var plain = copy before, expected = copy replies
    for turn in order.filter(it => it < requests.size) {
      (who, work) = requests[turn]
      next = plain.after(who, members, work)
      expected[turn] = next is not none and not plain.has_moved_on(before, work)
      if expected[turn] { plain = next else never }
    }

    if replies == expected and @shown_record(number) == @record_of(plain) {
      @melts[number - 1] = plain
      return
    }
  }

  panic("no order of the requests explains their replies and what was saved")
}

const orders = [[0, 1, 2], [0, 2, 1], [1, 0, 2], [1, 2, 0], [2, 0, 1], [2, 1, 0]]

fn client(shop: Foundry, who: Person) -> TestClient {
  match who {
    :tess => shop.tess
    :lee => shop.lee
    :ivy => shop.ivy
    :ann => shop.ann
  }
}

// Sends the work from a screen that shows `sheet`.
fn is_accepted(
  sender: TestClient,
  crew_ids: [Text],
  number: Int,
  sheet: Sheet,
  work: Work,
) -> Bool {
  seen = sheet.figures
  reply = match work {
    :set_melted(melted) => {
      change = Edit.of(seen.furnace, Furnace { ..seen.furnace, melted })
      sender.post_call(Server.melts.update(number, change, "Misread"))
    }
    :set_ingots(ingots) => {
      change = Edit.of(seen.furnace, Furnace { ..seen.furnace, ingots })
      sender.post_call(Server.melts.update(number, change, "Misread"))
    }
    :weigh(casting) =>
      sender.post_call(Server.castings.weigh(number, casting.part, casting.weighing))
    :reweigh(piece, weight) => {
      (id, casting) = named(seen, piece)
      change = Edit.of(casting.weighing, Weighing { ..casting.weighing, weight })
      sender.post_call(Server.castings.reweigh(number, id, change, "Misread"))
    }
    :remove(piece) => {
      (id, casting) = named(seen, piece)
      sender.post_call(Server.castings.remove(number, id, Seen.of(casting)))
    }
    :inspect(piece, finding) => {
      (id, casting) = named(seen, piece)
      sender.post_call(Server.inspections.inspect(number, id, Seen.of(casting), finding))
    }
    :revise(piece, finding) => {
      (id, casting) = named(seen, piece)
      change = Edit.of(casting.finding else plain_melt.unseen_finding, finding)
      sender.post_call(Server.inspections.revise(number, id, change, "Misread"))
    }
    :finish(part) =>
      sender.post_call(Server.castings.finish(number, part, Seen.of(seen.metal_of(part))))
    :reopen(part) => sender.post_call(Server.castings.reopen(number, part))
    :sign_off(part) =>
      sender.post_call(Server.inspections.sign_off(number, part, Seen.of(review_of(sheet, part))))
    :add_missed(casting) => {
      missed = MissedCasting { weighing: casting.weighing, finding: casting.finding else never }
      sender.post_call(Server.corrections.add_missed(number, casting.part, missed, "Found"))
    }
    :add_crew(crew) => sender.post_call(Server.melts.add_crew(number, crew_ids[crew]))
    :discard => sender.post_call(Server.melts.discard(number, Seen.of(seen), "Twice"))
  }

  expect reply.status() is 200 | 400 | 403 | 404
  reply.status() == 200
}

fn named(seen: Figures, piece: Str) -> (Text, Casting) {
  for id, casting in seen.castings {
    if casting.weighing.piece == piece { return (id, casting) }
  }

  panic("there's no such piece")
}

// The server chooses the castings' ids, so this keys them by name.
fn by_piece(entered: Figures) -> Figures {
  Figures {
    ..entered,
    castings: Map.of(entered.castings.values(), it => (Text(it.weighing.piece), copy it)),
  }
}

// What's compared of a melt.
data Record {
  crew_ids: List<Text>,
  figures: Figures,
  settled_parts: List<Int>,
  is_void: Bool,
  old_figures: List<Figures>,
  authors: List<Text>,
  changes_to_review: Int,
  weights_logged: List<(Kg?, Kg?)>,
}

fn Term.check_sheet(self, number: Int) {
  expect @shown_record(number) == @record_of(@melts[number - 1])
}

fn Term.shown_record(self, number: Int) -> Record {
  sheet = @shop.ann.send(Server.ledger.sheet(number))
  Record {
    crew_ids: sheet.parts.map(part => part.crew_id),
    figures: by_piece(sheet.figures),
    settled_parts: sheet.parts.filter(part => part.is_settled).map(part => part.index),
    is_void: sheet.is_void,
    old_figures: sheet.corrections.map(it => by_piece(it.before)),
    authors: sheet.log.map(entry => entry.author),
    changes_to_review: sheet.log.count(entry => entry.needs_review),
    weights_logged: sheet.log.flat_map(weights_in).filter(((was, now)) => was != now),
  }
}

fn weights_in(entry: ShownEntry) -> List<(Kg?, Kg?)> {
  match entry.weights {
    none => []
    some(:furnace(was, now)) => [(was?.melted, now.melted), (was?.ingots, now.ingots)]
    some(:casting(_, was, now)) => [(was?.weight, now?.weight), (was?.sprues, now?.sprues)]
  }
}

fn Term.record_of(self, plain: PlainMelt) -> Record {
  Record {
    crew_ids: plain.crews.map(crew => copy @crew_ids[crew]),
    figures: plain.figures,
    settled_parts: plain.settled_parts.sorted(),
    is_void: plain.is_discarded,
    old_figures: plain.old_figures,
    changes_to_review: plain.changes_to_review,
    weights_logged: plain.weights_logged,
    authors: plain.authors.map(who => Text(if who is :tess { "Technician" } else { who.name })),
  }
}

// One crew's line on the board. Its score is in tenths of a point.
data Line { crew_id: Text, poured: Kg, tenths: Int, is_provisional: Bool, rank: Int = 1 }

fn Term.check_board(self) {
  var lines = [0, 1, 2].filter_map(crew => @line_for(crew)).sorted_by(line => -line.tenths)
  for i in 1..lines.size {
    lines[i].rank = if lines[i].tenths < lines[i - 1].tenths { i + 1 } else { lines[i - 1].rank }
  }

  expect lines == @shop.ann.send(Server.standings.board()).places.map(place => Line {
    crew_id: place.crew_id,
    poured: place.total.metal.poured(),
    tenths: place.score.points().units,
    is_provisional: place.total.is_provisional,
    rank: place.rank,
  })
}

fn Term.line_for(self, crew: Int) -> Line? {
  var poured = Kg(0), sculpture = Kg(0), minutes = 0, is_provisional = false
  for plain in @melts {
    part = plain.crews.find(crew) else continue
    if plain.is_discarded { continue }
    (own, is_settled) = (plain.castings(part), plain.settled_parts.has(part))
    if not is_settled { is_provisional = true }
    if is_settled or own.size > 0 or not plain.figures.finished.has(false) {
      poured += plain.poured(part)
    }

    for casting in own {
      finding = casting.finding else sound
      if finding.verdict is :passed { sculpture += casting.weighing.weight }
      minutes += finding.repair_minutes
    }
  }

  if poured == 0 { return none }

  // Weights are in units of 10 g, which is what a minute of repair forfeits.
  tenths = per_thousand(sculpture.units - minutes, poured.units)
  Line { crew_id: @crew_ids[crew], poured, tenths, is_provisional }
}

fn per_thousand(part: Int, whole: Int) -> Int {
  (F64(part * 1_000) / F64(whole) + 0.5).floor().to_int() else never
}
