# Notes

## Open questions
- **Should the inspector be warned of ingots that a crew's own lead was first to enter?** They aren't, since that changes no earlier figure. But overstated ingots hide loss just as a smaller melt does: 18 kg in place of 3 takes a score of 36 to 90. The logbook has the figure and who entered it. We could list it at the sign-off too.
- **Is a technician who is on a crew held to the rule for its leads?** We say no, since they may be the only one left to ask. Their changes are logged and shown to the inspector like anyone's.

## Rules that always hold
Who may see and do what:
- Everyone who is signed in sees the standings, and every crew, melt and correction. A visitor sees none of them.
- Only the technician sees email addresses, gives out roles, and makes or changes crews.
- Only a furnace lead or the technician records a melt and its ingots.
- Once a melt has had a casting, even one since removed, no furnace lead but an outsider can change its melted weight, or change or clear ingots already entered.
- Crews enter only their own weights.
- Only an inspector or the technician marks flaws and repairs or signs a melt off, and never for their own crew.

The figures:
- Castings, sprues and ingots never outweigh the melt that they came from. The remainder shows as loss.
- A score is provisional until someone outside the crew has signed it off, which takes weighed ingots and a finding for every casting.
- An inspected casting is never removed, so a failed one counts even when the piece is poured again.
- A crew can't change a casting's weights once it has been inspected.
- Only the technician corrects a settled result. The old figures stay visible for good, with who corrected them and why.
- A melt never moves to another crew, and a sign-off is never undone.
- A melt's logbook says who made each change, including who inspected and who signed off. Nobody can rewrite it.
- No melt, and no weight once entered, disappears. An entry that enters, changes or removes a weight shows the saved figures, old and new, to everyone who is signed in.
- A void melt never changes, and never affects the standings.
- A melt's number is never used again, even if it was discarded.

## Other rules
- Anyone who confirms an email address may join and read. They can change nothing until the technician gives them a crew or a role.
- Two people may have the same name. The technician can change anyone's, their own included, to any that could be given on joining. The new name shows everywhere, also on earlier entries.
- Each person has one role, and may be on any number of crews whatever their role is.
- An outsider to a melt isn't on its crew, wasn't on it when the melt was recorded, and hasn't weighed the melt for it. So someone who left before it was recorded is one, and so is someone who joined later and left without weighing.
- A melt has one crew. If two share a crucible, the furnace lead records each crew's part as a melt of its own.
- Poured bronze is the melt less its ingots, so lost metal is poured.
- A score is rounded once, to a tenth, after its repairs are taken off.
- A melt counts toward the standings from its first weighed casting. If the crew weighs nothing, an inspector can sign it off as all loss, and is reminded of it after a week.
- A crew's score is provisional while any of its melts is unsettled, even one that doesn't count yet, unless that melt is void.
- Until its ingots are weighed, all of a melt counts as poured.
- Until a melt is signed off, an outside lead or the technician can change its furnace figures, and an inspector can change a finding. The crew can change or remove a casting until it's inspected.
- A lead may record their own crew's melt, and change it until its first casting. After that they can still enter unweighed ingots and change the date and note. For the rest they're told to ask an outside lead or the technician.
- Before confirming a sign-off, the inspector is shown each removed casting, and each change to the melted weight or to ingots already entered, with the figures and who did it. If another is made meanwhile, they have to confirm again.
- Entries from before the logbook kept weights show none. The inspector is shown such a removal by name, and every such change at the furnace, since it may have been to a weight.
- The technician can also correct an inspected casting's weights before the sign-off. A casting that was entered twice is corrected to 0 kg.
- A technician who is an outsider can add a missed casting, before the sign-off or after it, as a correction with its finding and a reason. That settles nothing. The logbook has it as an inspection, with its weights. An inspector can't add one.
- A technician who is on a crew can correct its weights, but not its findings.
- A melt with no castings that isn't signed off can be discarded, by the technician or by a furnace lead from outside its crew. Once a casting has been removed from it, only the technician can. Discarding takes a reason.
- A discarded melt stays in the book and on its crew's screen, marked void. Its page keeps its figures and logbook, says who discarded it, when and why, and has no score. It adds to no total, count or reminder, and can't be brought back, so a mistake is put right by recording it afresh. Melts discarded before they were kept as void stay gone.
- A cutaway's layers are numbered from 1 at the top, without gaps.
- A failed casting is shown as poured again when a later melt of the same crew has a piece with the same name.
- A failed or repaired casting needs at least one flaw named.
- Weights are in kilograms, to 10 g, up to 1,000 kg. A casting's repairs are in whole minutes, up to 200 hours.
- A melt has at most 200 castings, and each person but the technician can change it 1,000 times.
- A melt can be dated any day that has begun somewhere in the world.
- No two crews have the same name, whatever its capitals. A retired crew leaves the standings and gets no new melts, but keeps its record.
