// One crew's part of a melt: what it's waiting for, and its score.
import ./figures { Figures }
import ./score { Points, score_of }
import ./stage { Stage }
import ./tally { Tally, tally_of_part }

// This borrows the whole melt's figures, since a part's share of the loss rests on all of them.
pub data Pour { figures: read Figures, part: Int, is_settled: Bool, is_void: Bool }

pub fn Pour.stage(self) -> Stage {
  claim (result is :void) == @is_void
  claim (result is :settled) == (@is_settled and not @is_void)

  if @is_void { return :void }
  if @is_settled { return :settled }
  is_shared = @figures.is_shared()
  has_weighed = if is_shared { @figures.finished[@part] } else { @figures.has_casting(@part) }
  if not has_weighed { return :weighing }
  if @figures.awaits_inspection(@part) { return :inspection }
  if is_shared and not @figures.all_have_finished() { return :other_crews }
  if @figures.furnace.ingots is none { :ingots } else { :sign_off }
}

// A part whose molds are still cooling would look like all loss, so it isn't scored yet.
pub fn Pour.is_scored(self) -> Bool {
  // A part counts as soon as it has a casting, whatever became of that.
  spec has_casting = any _, casting in @figures.castings { casting.part == @part }
  spec all_have_finished = every is_finished in @figures.finished { is_finished }
  claim result == (not @is_void and (@is_settled or has_casting or all_have_finished))

  not @is_void and (@is_settled or @figures.has_casting(@part) or @figures.all_have_finished())
}

pub fn Pour.metal(self) -> Tally { tally_of_part(@figures, @part) }

// A part's score, and the metal that it comes from. `points` is none if no bronze was poured.
pub data Outcome { metal: Tally, points: Points? }

// This is none until the part is scored.
pub fn Pour.outcome(self) -> Outcome? {
  if not @is_scored() { return none }
  metal = @metal()
  Outcome { metal, points: score_of(metal)?.points() }
}
