// A melt as NOTES.md describes it, for model.tests to compare the server with. It borrows the
// server's records, but none of its code.
import ../share/figures { Casting, Figures, Finding, Kg, MeltWeight, Weight }

// They have the roles that scenes/foundry.tests gives them.
pub type Person = tess | lee | ivy | ann

// A text is a casting's name, which is also its key here. A number is a part, except that
// `add_crew` has one of the foundry's crews.
pub type Work =
  | set_melted(MeltWeight)
  | set_ingots(Weight?)
  | weigh(Casting)
  | reweigh(Text, Weight)
  | remove(Text)
  | inspect(Text, Finding)
  | revise(Text, Finding)
  | finish(Int)
  | reopen(Int)
  | sign_off(Int)
  | add_missed(Casting)
  | add_crew(Int)
  | discard

pub data PlainMelt {
  crews: List<Int>,
  hands: List<List<Person>>,  // by part
  is_overdue: Bool,
  figures: Figures,
  authors: List<Person>,
  weights_logged: List<(Kg?, Kg?)>,  // each one's old figure and its new one
  old_figures: List<Figures> = [],
  changes_to_review: Int = 0,
  has_lost_a_casting: Bool = false,
  settled_parts: List<Int> = [],
  is_discarded: Bool = false,
}

// Returns the melt as it is after the work, or none if that has to be refused. `members` has
// who is on each of the foundry's crews.
pub fn PlainMelt.after(self, who: Person, members: [List<Person>], work: Work) -> PlainMelt? {
  if @is_discarded or not @allows(who, members, work) { return none }
  var next = copy self
  next.do(members, work)
  if next.loss() < 0 or next.settled_parts.any(part => next.lacks_a_figure(part)) { return none }
  if next == self { return next }

  next.authors.push(who)
  if work is :remove(_) | :reweigh(_, _) or @alters_furnace_weight(work) {
    next.changes_to_review += 1
  }

  (was, now) = (@weights_for(work), next.weights_for(work))
  for i in 0..2 {
    if was[i] != now[i] { next.weights_logged.push((was[i], now[i])) }
  }

  is_inspection = work is :inspect(_, _) | :revise(_, _) | :sign_off(_)
  if @settled_parts.any(part => part == @part_for(work) or not is_inspection)
      or work is :add_missed(_)
      or (work is :reweigh(piece, _) and @is_inspected(piece)) {
    next.old_figures.push(@figures)
  } else if work is :weigh(_) | :reweigh(_, _) | :remove(_) {
    next.hands[@part_for(work)].push(who)
  }

  next
}

// This is 0 for work on the whole melt, or on a casting that has gone.
fn PlainMelt.part_for(self, work: Work) -> Int {
  match work {
    :weigh(casting) | :add_missed(casting) => casting.part
    :finish(part) | :reopen(part) | :sign_off(part) => part
    :reweigh(piece, _) | :remove(piece) | :inspect(piece, _) | :revise(piece, _) =>
      @figures.castings.get(piece)?.part else 0
    else => 0
  }
}

fn PlainMelt.alters_furnace_weight(self, work: Work) -> Bool {
  match work {
    :set_melted(melted) => melted != @figures.furnace.melted
    :set_ingots(ingots) => @figures.furnace.ingots is some(entered) and ingots != entered
    else => false
  }
}

// The two weights that some work could change.
fn PlainMelt.weights_for(self, work: Work) -> List<Kg?> {
  piece: Text = match work {
    :weigh(casting) | :add_missed(casting) => casting.weighing.piece
    :reweigh(name, _) | :remove(name) => name
    else => return [@figures.furnace.melted, @figures.furnace.ingots]
  }

  [@figures.castings.get(piece)?.weighing.weight, @figures.castings.get(piece)?.weighing.sprues]
}

// Whether what the work depends on has changed since `earlier`, so that it has to be refused.
pub fn PlainMelt.has_moved_on(self, earlier: PlainMelt, work: Work) -> Bool {
  seen = earlier.figures
  (was, now) = (seen.castings, @figures.castings)
  match work {
    :weigh(_) | :add_missed(_) | :reopen(_) | :add_crew(_) => false
    :finish(part) => @metal(part) != earlier.metal(part)
    :set_melted(_) | :set_ingots(_) => @figures.furnace != seen.furnace
    :reweigh(piece, _) => now.get(piece)?.weighing != was.get(piece)?.weighing
    :revise(piece, _) => now.get(piece)?.finding != (was.get(piece)?.finding else unseen_finding)
    :remove(piece) | :inspect(piece, _) => now.get(piece) != was.get(piece)
    :sign_off(part) => @figures.furnace != seen.furnace
      or now.keys() != was.keys()
      or now.any(
        (piece, it) => it.weighing != was[piece].weighing or (it.part == part and it != was[piece])
      )
      or @changes_to_review != earlier.changes_to_review
    :discard => @figures != seen
  }
}

// Someone who revises a finding that isn't there yet says that they saw this one.
pub const unseen_finding = Finding { verdict: :passed, note: "Nobody entered this." }

fn PlainMelt.allows(self, who: Person, members: [List<Person>], work: Work) -> Bool {
  part = @part_for(work)
  is_member = members[@crews[part]].has(who)
  is_outsider = not is_member and not @hands[part].has(who)
  is_outsider_to_all =
    not @crews.any(crew => members[crew].has(who)) and not @hands.flatten().has(who)
  (is_open, part_is_open) = (@settled_parts.is_empty(), not @settled_parts.has(part))
  is_weighing = is_open and not @figures.finished[part]
  may_inspect = is_outsider and (who is :tess or (who is :ivy and part_is_open))
  has_had_a_casting = @figures.castings.size > 0 or @has_lost_a_casting
  if has_had_a_casting and not is_outsider_to_all and @alters_furnace_weight(work) {
    return who is :tess
  }

  match work {
    :set_melted(_) | :set_ingots(_) => who is :tess or (who is :lee and is_open)
    :weigh(_) => is_member and is_weighing
    :reweigh(piece, _) if @is_inspected(piece) or not is_open =>
      who is :tess and @figures.castings.has(piece)
    :reweigh(piece, _) | :remove(piece) => is_member and is_weighing and @awaits_inspection(piece)
    :inspect(piece, _) => may_inspect and @awaits_inspection(piece)
    :revise(piece, _) => may_inspect and @is_inspected(piece)
    :finish(_) => @crews.size > 1 and is_weighing and (is_member or (may_inspect and @is_overdue))
    :reopen(_) => is_member and is_open and not is_weighing
    :sign_off(_) => may_inspect
      and part_is_open
      and (@crews.size > 1 or @figures.castings.size > 0 or @is_overdue)
    :add_missed(_) => who is :tess and is_outsider
    :add_crew(crew) => is_open
      and not @crews.has(crew)
      and (who is :tess or (who is :lee and (is_outsider_to_all or not has_had_a_casting)))
    :discard => is_open
      and @figures.castings.size == 0
      and (who is :tess or (who is :lee and is_outsider_to_all and not @has_lost_a_casting))
  }
}

fn PlainMelt.do(edit self, members: [List<Person>], work: Work) {
  match work {
    :set_melted(melted) => @figures.furnace.melted = melted
    :set_ingots(ingots) => @figures.furnace.ingots = ingots
    :weigh(casting) | :add_missed(casting) => @figures.castings[casting.weighing.piece] = casting
    :reweigh(piece, weight) => @figures.castings[piece].weighing.weight = weight
    :remove(piece) => {
      @figures.castings.retain((other, _) => other != piece)
      @has_lost_a_casting = true
    }
    :inspect(piece, finding) | :revise(piece, finding) => @figures.castings[piece].finding = finding
    :finish(part) => @figures.finished[part] = true
    :reopen(part) => @figures.finished[part] = false
    :sign_off(part) => @settled_parts.push(part)
    :add_crew(crew) => {
      @crews.push(crew)
      @hands.push(members[crew])
      @figures.finished.push(false)
    }
    :discard => @is_discarded = true
  }
}

fn PlainMelt.is_inspected(self, piece: Str) -> Bool {
  @figures.castings.get(piece)?.finding is not none
}

fn PlainMelt.awaits_inspection(self, piece: Str) -> Bool {
  @figures.castings.has(piece) and not @is_inspected(piece)
}

fn PlainMelt.lacks_a_figure(self, part: Int) -> Bool {
  @figures.furnace.ingots is none
    or (@crews.size > 1 and @figures.finished.has(false))
    or @castings(part).any(casting => casting.finding is none)
}

pub fn PlainMelt.castings(self, part: Int) -> List<Casting> {
  @figures.castings.values().filter(casting => casting.part == part)
}

fn PlainMelt.metal(self, part: Int) -> Kg {
  @castings(part).sum(casting => casting.weighing.weight + casting.weighing.sprues)
}

pub fn PlainMelt.poured(self, part: Int) -> Kg {
  if @crews.size > 1 and @figures.finished.has(false) { return @metal(part) }
  var stakes = List.filled_by(@crews.size, i => @metal(i).units)
  if stakes.has(0) { stakes = stakes.map(stake => Int(stake == 0)) }
  (loss, whole) = (@loss().units, stakes.sum())
  spare = loss - stakes.sum(stake => loss * stake / whole)
  queue = List.filled_by(stakes.size, i => i).sorted_by(i => -(loss * stakes[i] % whole))
  @metal(part) + Kg.units(loss * stakes[part] / whole + Int(queue[..spare].has(part)))
}

fn PlainMelt.loss(self) -> Kg {
  var left: Kg = @figures.furnace.melted - (@figures.furnace.ingots else 0)
  for _, casting in @figures.castings { left -= casting.weighing.weight + casting.weighing.sprues }

  left
}
