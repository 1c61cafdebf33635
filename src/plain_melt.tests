// A melt as NOTES.md describes it, for model.tests to compare the server with. It borrows the
// server's records, but none of its code.
import ../share/figures { Casting, Figures, Finding, Kg, MeltWeight, Weight }

// They have the roles that foundry.tests gives them.
pub type Person = tess | lee | ivy | ann

// A text is a casting's name, which is also its key here.
pub type Work =
  | set_melted(MeltWeight)
  | set_ingots(Weight?)
  | weigh(Casting)
  | reweigh(Text, Weight)
  | remove(Text)
  | inspect(Text, Finding)
  | revise(Text, Finding)
  | sign_off
  | add_missed(Casting)
  | discard

pub data PlainMelt {
  crew: Int,
  hands: List<Person>,
  figures: Figures,
  authors: List<Person>,
  weights_logged: List<(Kg?, Kg?)>,  // each one's old figure and its new one
  old_figures: List<Figures> = [],
  changes_to_review: Int = 0,
  has_lost_a_casting: Bool = false,
  is_settled: Bool = false,
  is_discarded: Bool = false,
}

// Returns the melt as it is after the work, or none if that has to be refused.
pub fn PlainMelt.after(self, who: Person, is_member: Bool, work: Work) -> PlainMelt? {
  if @is_discarded or not @allows(who, is_member, work) { return none }
  var next = copy self
  next.do(work)
  if next.loss() < 0 or (next.is_settled and next.lacks_a_figure()) { return none }
  if next == self { return next }

  next.authors.push(who)
  if work is :remove(_) or @alters_furnace_weight(work) { next.changes_to_review += 1 }
  (was, now) = (@weights_for(work), next.weights_for(work))
  for i in 0..2 {
    if was[i] != now[i] { next.weights_logged.push((was[i], now[i])) }
  }

  if @is_settled
      or work is :add_missed(_)
      or (work is :reweigh(piece, _) and @is_inspected(piece)) {
    next.old_figures.push(@figures)
  } else if work is :weigh(_) | :reweigh(_, _) | :remove(_) {
    next.hands.push(who)
  }

  next
}

fn PlainMelt.alters_furnace_weight(self, work: Work) -> Bool {
  match work {
    :set_melted(melted) => melted != @figures.furnace.melted
    :set_ingots(ingots) => @figures.furnace.ingots is some(entered) and ingots != entered
    else => false
  }
}

// The two weights that some work could change.
fn PlainMelt.weights_for(self, work: Work) -> List<Kg?> {
  piece: Text = match work {
    :weigh(casting) | :add_missed(casting) => casting.weighing.piece
    :reweigh(name, _) | :remove(name) => name
    else => return [@figures.furnace.melted, @figures.furnace.ingots]
  }

  [@figures.castings.get(piece)?.weighing.weight, @figures.castings.get(piece)?.weighing.sprues]
}

// Whether what the work depends on has changed since `earlier`, so that it has to be refused.
pub fn PlainMelt.has_moved_on(self, earlier: PlainMelt, work: Work) -> Bool {
  seen = earlier.figures
  (was, now) = (seen.castings, @figures.castings)
  match work {
    :weigh(_) | :add_missed(_) => false
    :set_melted(_) | :set_ingots(_) => @figures.furnace != seen.furnace
    :reweigh(piece, _) => now.get(piece)?.weighing != was.get(piece)?.weighing
    :revise(piece, _) => now.get(piece)?.finding != (was.get(piece)?.finding else unseen_finding)
    :remove(piece) | :inspect(piece, _) => now.get(piece) != was.get(piece)
    :sign_off => @figures != seen or @changes_to_review != earlier.changes_to_review
    :discard => @figures != seen
  }
}

// Someone who revises a finding that isn't there yet says that they saw this one.
pub const unseen_finding = Finding { verdict: :passed, note: "Nobody entered this." }

fn PlainMelt.allows(self, who: Person, is_member: Bool, work: Work) -> Bool {
  is_outsider = not is_member and not @hands.has(who)
  is_open = not @is_settled
  may_inspect = is_outsider and (who is :tess or (who is :ivy and is_open))
  has_had_a_casting = @figures.castings.size > 0 or @has_lost_a_casting
  if has_had_a_casting and not is_outsider and @alters_furnace_weight(work) { return who is :tess }
  match work {
    :set_melted(_) | :set_ingots(_) => who is :tess or (who is :lee and is_open)
    :weigh(_) => is_member and is_open
    :reweigh(piece, _) if @is_inspected(piece) => who is :tess
    :reweigh(piece, _) | :remove(piece) => is_member and @awaits_inspection(piece)
    :inspect(piece, _) => may_inspect and @awaits_inspection(piece)
    :revise(piece, _) => may_inspect and @is_inspected(piece)
    :sign_off => may_inspect and is_open
    :add_missed(_) => who is :tess and is_outsider
    :discard => is_open
      and @figures.castings.size == 0
      and (who is :tess or (who is :lee and is_outsider and not @has_lost_a_casting))
  }
}

fn PlainMelt.do(edit self, work: Work) {
  match work {
    :set_melted(melted) => @figures.furnace.melted = melted
    :set_ingots(ingots) => @figures.furnace.ingots = ingots
    :weigh(casting) | :add_missed(casting) => @figures.castings[casting.weighing.piece] = casting
    :reweigh(piece, weight) => @figures.castings[piece].weighing.weight = weight
    :remove(piece) => {
      @figures.castings.retain((other, _) => other != piece)
      @has_lost_a_casting = true
    }
    :inspect(piece, finding) | :revise(piece, finding) => @figures.castings[piece].finding = finding
    :sign_off => @is_settled = true
    :discard => @is_discarded = true
  }
}

fn PlainMelt.is_inspected(self, piece: Str) -> Bool {
  @figures.castings.get(piece)?.finding is not none
}

fn PlainMelt.awaits_inspection(self, piece: Str) -> Bool {
  @figures.castings.has(piece) and not @is_inspected(piece)
}

fn PlainMelt.lacks_a_figure(self) -> Bool {
  @figures.furnace.ingots is none or @figures.castings.any((piece, _) => @awaits_inspection(piece))
}

pub fn PlainMelt.poured(self) -> Kg { @figures.furnace.melted - (@figures.furnace.ingots else 0) }

fn PlainMelt.loss(self) -> Kg {
  var left = @poured()
  for _, casting in @figures.castings { left -= casting.weighing.weight + casting.weighing.sprues }

  left
}
