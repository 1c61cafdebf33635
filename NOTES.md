# Notes

## Open questions
None.

## Rules that always hold
Who may see and do what:
- Everyone who is signed in sees the standings, and every crew, melt and correction. A visitor sees none of them.
- Only the technician sees email addresses, gives out roles, and makes or changes crews.
- Only a furnace lead or the technician records a melt and its ingots.
- Once a melt has had a casting, even one since removed, no furnace lead but an outsider to all of its crews can change its melted weight, or change or clear ingots already entered.
- Only a furnace lead or the technician adds a crew to a melt. Once it has had a casting, even one since removed, a lead has to be an outsider to the crews already in it.
- Crews enter only their own weights, and no crew changes another's castings.
- Only an inspector or the technician marks flaws and repairs or signs a part off, and never their own crew's part.

The figures:
- Castings, sprues and ingots never outweigh the melt that they came from. The remainder shows as loss.
- Once every crew of a shared melt has finished, its parts and ingots add up to exactly the melt, and no share of the loss is negative.
- A part's score is provisional until someone outside its crew has signed it off. That takes weighed ingots, a finding for each of its castings and, in a shared melt, every crew finished.
- A one-crew melt with no casting is never signed off until the pour's date is over seven days past, even by the technician.
- An inspected casting is never removed, so a failed one counts even when the piece is poured again.
- A crew can't change a casting's weights once it has been inspected.
- No casting's weights change before a sign-off without the inspector being shown it.
- A settled part's figures and score change only by the technician's correction, whatever other crews do. The old figures stay visible for good, with who corrected them and why.
- No crew leaves a melt or loses its place in the order, a casting never moves to another crew, and a sign-off is never undone.
- Adding a crew changes no weight or finding already entered.
- A melt's logbook says who made each change, including who finished, reopened, inspected and signed off, and for which crew. It says who added which crew, and when. Nobody can rewrite it.
- No melt, and no weight once entered, disappears. An entry that enters, changes or removes a weight shows the saved figures, old and new, to everyone who is signed in.
- A void melt never changes, and never affects the standings.
- A melt's number is never used again, even if it was discarded.

The page:
- A form never saves fewer crews or members than it shows.

## Other rules
- Anyone who confirms an email address may join and read. They can change nothing until the technician gives them a crew or a role.
- Two people may have the same name. The technician can change anyone's, their own included, to any that could be given on joining. The new name shows everywhere, also on earlier entries.
- Each person has one role, and may be on any number of crews whatever their role is.
- An outsider to one of a melt's crews isn't on it, wasn't on it when it was recorded for the melt or added to it, and hasn't weighed the melt for it. So someone who left before then is one, and so is someone who joined later and left without weighing. Finishing or reopening isn't weighing. They may be on another of the melt's crews.
- A melt has one to eight different active crews, and each has a part. The next section has the rules for two or more.
- While “Poured by” or “Members” holds text that hasn't been picked, saving is refused with a message beside it, and the form stays as it is. Spaces alone aren't text.
- A lone crew's poured bronze is the melt less its ingots, so lost metal is poured. It has no finishing or reopening.
- A score is rounded once, to a tenth, after its repairs are taken off.
- A one-crew melt counts toward the standings from its first weighed casting. While it has none, an inspector can sign it off as all loss from the eighth day after the pour, by the date in UTC, and is then reminded of it. Until then its page gives that day to inspectors and technicians. A removed casting doesn't count, and one of 0 kg does.
- A crew's score is provisional while any of its own parts is unsettled, even one that doesn't count yet, unless that melt is void.
- Ingots are loss until they're weighed.
- Until a melt's first sign-off, an outside lead or the technician can change its furnace figures, even a technician who is on one of its crews. An inspector can change a finding until its part is signed off. A crew that's still weighing can change or remove a casting until it's inspected.
- A lead may record their own crew's melt, and change it until its first casting. After that they can still enter unweighed ingots and change the date and note. For the rest they're told to ask an outside lead or the technician.
- Before confirming a sign-off, the inspector is shown the melted weight and the ingots, with who entered each as it now stands. They're also shown each removed casting with any earlier weights, and each change to the melted weight, to ingots already entered, or to the weight or sprues of any crew's casting, with the old and new figures and who did it. That includes the technician's corrections. A new name alone isn't listed. If another is made meanwhile, they have to confirm again.
- Entries from before the logbook kept weights show none. The inspector is shown such a removal by name, and every such change to a casting or at the furnace, since it may have been to a weight. If such entries leave it open who entered a weight, all who may have are named.
- The technician can also correct an inspected casting's weights before the sign-off. A casting that was entered twice is corrected to 0 kg.
- A technician can add a missed casting to the part of a crew that they're an outsider to, before the sign-off or after it, as a correction with its finding and a reason. That settles nothing. The logbook has it as an inspection, with its weights. An inspector can't add one.
- A technician who is on a crew can correct its weights, but not its findings.
- A melt with no castings and no sign-off can be discarded, by the technician or by a furnace lead from outside all of its crews. Once a casting has been removed from it, only the technician can. Discarding takes a reason.
- A discarded melt stays in the book and on its crews' screens, marked void. Its page keeps its figures and logbook, says who discarded it, when and why, and has no score. It adds to no total, count or reminder, and can't be brought back, so a mistake is put right by recording it afresh. Melts discarded before they were kept as void stay gone.
- A cutaway's layers are numbered from 1 at the top, without gaps.
- A failed casting is shown as poured again when the same crew's part of a later melt has a piece with the same name.
- A failed or repaired casting needs at least one flaw named.
- Weights are in kilograms, to 10 g, up to 1,000 kg. A casting's repairs are in whole minutes, up to 200 hours.
- A melt has at most 200 castings, among all of its crews, and each person but the technician can change it 1,000 times.
- A melt can be dated any day that has begun somewhere in the world.
- A new or changed crew's name is refused if it differs from another's, even a retired crew's, only in capitals, in repeated or outer spaces, in the kind of space, or in invisible characters. Either of such a pair that's already saved can still be changed, so long as its name stays just as it is or becomes a free one.
- A retired crew leaves the standings and is put in no more melts, but keeps its record.
- In “Who held their lead”, a line runs from rank to rank, so it rises or falls just when the board has an arrow. Tied crews' lines meet, and a bracket joins their names.
- Text is shown whole, on a phone too. It wraps between words, and within one only if that's wider than its line.

## Other rules, for a shared melt
- A crew's metal is its castings and sprues, failed ones included. Its poured bronze is its metal plus its share of the loss. The ingots belong to no crew.
- Someone who can weigh for several of its crews is asked which, with none chosen for them.
- Any member can finish their crew's weighing, even with nothing weighed. The crew then can't add, change or remove castings. Only a member can reopen it, until the melt's first sign-off. A finish has to be confirmed again if the crew's metal changed meanwhile.
- From the eighth day after the pour, by the date in UTC, an inspector or technician from outside an unfinished crew is reminded, and can finish for it. Its members are reminded from the start.
- While any crew is unfinished, nobody bears the loss. Then it's shared in proportion to metal, or equally among just the crews with no metal, if there are any. Castings that weigh nothing are no metal.
- Each share is rounded down to 10 g. The rest goes out 10 g each by largest remainder, and a tie goes to the crew that was picked first.
- A part counts, as one melt, once it has a casting or every crew has finished. Its castings can be inspected before its crew has finished.
- A sign-off shows every crew's metal, share and removals. A finding on another part doesn't make the inspector confirm again.
- The first sign-off locks every crew's weights and all of the furnace's figures, the date and note too. The technician can then correct even an uninspected casting.
- A correction shares the loss afresh, and each part that it moves keeps its old share and score visible. It finishes and reopens nothing.
- The book lists the melt once, with all that was poured and no score. Its status is that of the part that's furthest behind.
- Once every crew has finished and the ingots are weighed, the melt's notice says which crews await a sign-off, and which inspection.
- A crew's screen has only its own part's pieces, bronze, score, status and flaws. There it's marked as corrected if a correction changed its castings or its share.

## Other rules, for a crew that was left off
- One active crew that isn't in the melt is added at a time, up to eight in all, until the first sign-off. A void melt takes none. A refusal says why.
- A lead may add a crew that they're on. A technician may add one even if they're on one of the melt's crews.
- The new crew comes last in the order, also for ties, and is unfinished, with nothing weighed. The seven days still run from the pour, so it may be overdue at once.
- A form that's open on a casting stays as it was left, and still saves.
- Crews that had finished stay finished. A one-crew melt becomes a shared one, in which both crews have yet to finish, and its earlier entries are shown as the first crew's.
- Adding a crew isn't a correction, and strikes out no score. An earlier correction keeps the figures that it had, and shows nothing for a crew that was added after it.
