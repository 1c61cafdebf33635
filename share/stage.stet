// What a melt is waiting for.
import ./figures { Figures }

pub table Stage | label: Str {
  weighing      | "Awaiting weights"
  inspection    | "Awaiting inspection"
  ingots        | "Awaiting ingots"
  sign_off      | "Awaiting sign-off"
  settled       | "Settled"
  void          | "Void"
}

pub fn stage_of(entered: Figures, is_settled: Bool, is_void: Bool) -> Stage {
  claim (result is :void) == is_void
  claim (result is :settled) == (is_settled and not is_void)

  // A melt counts as soon as it has a casting, whatever became of that.
  claim result.counts() == (not is_void and (is_settled or entered.castings.size > 0))

  if is_void { return :void }
  if is_settled { return :settled }
  if entered.castings.size == 0 { return :weighing }
  if entered.castings.any((_, casting) => casting.finding is none) { return :inspection }
  if entered.furnace.ingots is none { :ingots } else { :sign_off }
}

// A melt whose molds are still cooling would look like all loss, so it isn't scored yet.
pub fn Stage.counts(self) -> Bool { self is not :weighing | :void }
