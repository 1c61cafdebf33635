// What a part of a melt is waiting for.
import ./figures { Figures }

// These are in order, from the furthest behind.
pub table Stage | label: Str {
  weighing      | "Awaiting weights"
  inspection    | "Awaiting inspection"
  other_crews   | "Awaiting other crews"
  ingots        | "Awaiting ingots"
  sign_off      | "Awaiting sign-off"
  settled       | "Settled"
  void          | "Void"
}

pub fn stage_of(entered: Figures, part: Int, is_settled: Bool, is_void: Bool) -> Stage {
  claim (result is :void) == is_void
  claim (result is :settled) == (is_settled and not is_void)

  if is_void { return :void }
  if is_settled { return :settled }
  has_weighed = if entered.is_shared() { entered.finished[part] } else { entered.has_casting(part) }
  if not has_weighed { return :weighing }
  if entered.awaits_inspection(part) { return :inspection }
  if entered.is_shared() and not entered.all_have_finished() { return :other_crews }
  if entered.furnace.ingots is none { :ingots } else { :sign_off }
}

// A part whose molds are still cooling would look like all loss, so it isn't scored yet.
pub fn is_scored(entered: Figures, part: Int, is_settled: Bool, is_void: Bool) -> Bool {
  // A part counts as soon as it has a casting, whatever became of that.
  spec has_casting = any _, casting in entered.castings { casting.part == part }
  spec all_have_finished = every is_finished in entered.finished { is_finished }
  claim result == (not is_void and (is_settled or has_casting or all_have_finished))

  not is_void and (is_settled or entered.has_casting(part) or entered.all_have_finished())
}
