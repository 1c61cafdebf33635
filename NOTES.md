# Notes

## Open questions
The first four let a crew tilt its own score, so they need the owner's answer before a release.
- **May a furnace lead record and change their own crew's melt?** We allow it, since a small class may have one lead. But until the sign-off they can shrink the melt to hide its loss: changing 30 kg to 10 takes a score of 30 to 90. The inspector sees the new figures and that they changed, but not the old ones. We could keep the old figures in view, or leave such changes to an outsider.
- **May a crew leave out a casting that took long repairs?** It can today, by not weighing it or by removing it before inspection. Its metal counts as loss, but its repairs go uncharged unless the technician adds it after the sign-off. We could let an inspector add one, or have removals approved.
- **Should a discarded melt leave a trace?** It leaves only a gap in the numbers. So a failed pour that was never weighed vanishes if another crew's lead agrees to discard it. We could keep it in the book as void, or leave all discards to the technician.
- **Is someone an outsider if they left the crew before its melt was recorded?** We say yes, even if they were on it on pour day, since a crew's past members aren't kept. So is someone who joined later, weighed nothing and left. We could bar everyone who has ever been on the crew.
- **Can two crews share a melt?** We assume not. If they share a crucible, the furnace lead records each crew's part as a melt of its own.
- **Is lost metal "poured"?** We say yes: poured bronze is the melt less its ingots. Once a melt counts, leaving sprues or a failed casting off the scale doesn't raise its share.
- **Who may inspect?** The brief says "someone outside that crew". We also ask that they are an inspector or a technician.
- **May anyone join?** Anyone who confirms an email address can, and then sees the board. They can change nothing until the technician gives them a crew or a role.
- **May two people have the same name?** They may, even "Technician", and a name can't be changed once its owner has joined. A logbook shows only names. We could refuse a name that's taken, or let the technician change one.

## Rules that always hold
Who may see and do what:
- Everyone who is signed in sees the standings, and every crew, melt and correction. A visitor sees none of them.
- Only the technician sees email addresses, gives out roles, and makes or changes crews.
- Only a furnace lead or the technician records a melt and its ingots.
- Crews enter only their own weights.
- Only an inspector or the technician marks flaws and repairs or signs a melt off, and never for their own crew.

The figures:
- Castings, sprues and ingots never outweigh the melt that they came from. The remainder shows as loss.
- A score is provisional until someone outside the crew has signed it off, which takes weighed ingots and a finding for every casting.
- An inspected casting is never removed, so a failed one counts even when the piece is poured again.
- A crew can't change a casting's weights once it has been inspected.
- Only the technician corrects a settled result. The old figures stay visible for good, with who corrected them and why.
- A melt never moves to another crew, and a sign-off is never undone.
- A melt's logbook says who made each change, including who inspected and who signed off. Nobody can rewrite it.
- A melt's number is never used again, even if it was discarded.

## Other rules
- Each person has one role, and may be on any number of crews whatever their role is.
- Leaving a crew doesn't make someone an outsider to a melt that was recorded while they were on it, or that they weighed.
- A melt counts toward the standings from its first weighed casting. If the crew weighs nothing, an inspector can sign it off as all loss, and is reminded of it after a week.
- A crew's score is provisional while any of its melts is unsettled, even one that doesn't count yet.
- Until its ingots are weighed, all of a melt counts as poured.
- Until a melt is signed off, the furnace lead can change its figures and an inspector can change a finding. The crew can change or remove a casting until it's inspected.
- The technician can also correct an inspected casting's weights before the sign-off, and add a casting that was missed after it. The logbook has that as an inspection, and the correction has its weights. A casting that was entered twice is corrected to 0 kg.
- A technician who is on a crew can correct its weights, but not its findings.
- A melt with no castings that isn't signed off can be discarded, by the technician or by a furnace lead from outside its crew. Once a casting has been removed from it, only the technician can. Its logbook goes with it.
- A failed casting is shown as poured again when a later melt of the same crew has a piece with the same name.
- A failed or repaired casting needs at least one flaw named.
- Weights are in kilograms, to 10 g, up to 1,000 kg. A casting's repairs are in whole minutes, up to 200 hours.
- A melt has at most 200 castings, and each person but the technician can change it 1,000 times.
- A melt can be dated any day that has begun somewhere in the world.
- No two crews have the same name, whatever its capitals. A retired crew leaves the standings and gets no new melts, but keeps its record.
