// What a part of a melt is waiting for.

// These are in order, from the furthest behind.
pub table Stage | label: Str {
  weighing      | "Awaiting weights"
  inspection    | "Awaiting inspection"
  other_crews   | "Awaiting other crews"
  ingots        | "Awaiting ingots"
  sign_off      | "Awaiting sign-off"
  settled       | "Settled"
  void          | "Void"
}
