# Notes

## Open questions
None.

## Rules that always hold
A *part* is one crew's castings and its share of a melt's loss. An *outsider* to a crew isn't on it, wasn't on it when it was put in the melt, and hasn't weighed the melt for it. They may be on another of the melt's crews, and finishing or reopening isn't weighing.

Who may see and do what:
- Everyone who is signed in sees the standings, and every crew, melt, logbook and correction. A visitor sees none of them.
- Only the technician sees email addresses, gives out roles, and makes or changes crews.
- Only a furnace lead or the technician records a melt, changes its furnace figures or adds a crew to it.
- Once a melt has had a casting, even one since removed, a lead has to be an outsider to all of its crews to add another, to change its melted weight, or to change or clear ingots already entered. A crew's own lead can still enter unweighed ingots and change the date and note, and for the rest is told to ask an outside lead or the technician.
- Crews enter only their own weights. They change or remove a casting only until it's inspected, and only while they're still weighing.
- Only an inspector or the technician marks flaws and repairs or signs a part off, and only as an outsider to its crew.

The figures:
- Castings, sprues and ingots never outweigh their melt, and the remainder shows as loss. Once every crew of a shared melt has finished, its parts and ingots add up to exactly the melt, and no share of the loss is negative.
- A part's score is provisional until it's signed off. That takes weighed ingots, a finding for each of its castings and, in a shared melt, every crew finished.
- A crew has seven days from the pour's date, in UTC, even if it was added later. Only from the eighth day can an outside inspector or technician finish a shared melt's weighing for it, or sign off a lone crew's melt that has no casting, as all loss. They're reminded from then on. A removed casting doesn't count as one here, and one of 0 kg does.
- An inspected casting is never removed, so a failed one counts even when the piece is poured again.
- A sign-off is never undone, and a settled part's figures and score change only by the technician's correction, whatever other crews do. The old figures stay visible for good, with who corrected them and why.
- No crew leaves a melt or loses its place in the order, and a casting never moves to another crew. Adding a crew changes no weight or finding, and finishes or reopens no crew.
- A melt is never removed, and its number is never used again. A void one never changes, and never affects the standings.

What people are shown:
- A melt's logbook says who made each change, when, and for which crew. It has the old and new figure of each weight that's entered, changed or removed. Nobody can rewrite it.
- No weight changes before a sign-off without the inspector being shown it, with the old and new figures and who did it. That covers the melted weight, ingots already entered, and any crew's castings and sprues, even in a correction. They also see each removed casting with its earlier weights, who entered the melted weight and the ingots as they now stand, and each crew's metal and share. If a change is made meanwhile, they have to confirm again, unless it's a finding on another part. A new name alone isn't listed.
- A form never saves fewer crews or members than it shows. While “Poured by” or “Members” holds unpicked text, other than spaces, the form stays as it is, with a message beside the field.

## Other rules
People and crews:
- Someone who has just joined can change nothing until the technician gives them a crew or a role. Each person has one role, and may be on any number of crews.
- Two people may have the same name. The technician can change anyone's, her own included, to any that could be given on joining. The new name also shows on earlier entries.
- A new or changed crew's name is refused if it differs from another's, even a retired crew's, only in capitals, in repeated or outer spaces, in the kind of space, or in invisible characters. Either of such a pair that's already saved can keep its exact name or take a free one.
- A retired crew leaves the standings and is put in no more melts, but keeps its record.

Recording and discarding a melt:
- A melt can be dated any day that has begun somewhere in the world. Its ingots are loss until they're weighed.
- Weights are in kilograms, to 10 g, up to 1,000 kg. A casting's repairs are in whole minutes, up to 200 hours.
- A melt with no castings and no sign-off can be discarded, with a reason, by the technician or by a lead from outside all of its crews. Once a casting has been removed from it, only the technician can.
- A discarded melt is void, and can't be brought back. It's marked so in the book and on its crews' screens, and adds to no total, count or reminder. Its page has its figures and logbook but no score, and says who discarded it, when and why.

Adding a crew that was left off:
- One active crew is added at a time, until the melt's first sign-off, and a refusal says why. A lead may add a crew that they're on.
- The new crew comes last in the order, and is unfinished, with nothing weighed. A one-crew melt becomes a shared one, in which both crews have yet to finish, and its earlier entries are shown as the first crew's.
- It isn't a correction, so it strikes out no score, and an earlier correction shows nothing for the new crew. A form that's open on a casting keeps what was typed, and still saves.

Weighing and finishing:
- Someone who can weigh for several of a melt's crews is asked which, with none chosen for them.
- In a shared melt, any member can finish their crew's weighing, even with nothing weighed, and is reminded until one does. A finish has to be confirmed again if the crew's metal changed meanwhile. Only a member can reopen it. A lone crew does neither.
- A crew's metal includes its failed castings, and a casting that weighs nothing is no metal. Shared ingots belong to no crew.
- Each share of the loss is rounded down to 10 g. The rest goes out 10 g each by largest remainder, and a tie goes to the crew that's first in the order.

Inspecting and correcting:
- A casting can be inspected before its crew has finished, and an inspector can change a finding until its part is signed off. A failed or repaired casting needs at least one flaw named.
- A melt's first sign-off locks every crew's weights, who has finished, and all of the furnace's figures, the date and note too.
- The technician can correct a casting's weights once it's inspected or locked, even her own crew's, but not her own crew's findings. Being on a crew doesn't stop her changing the furnace's figures or adding a crew.
- Only the technician adds a missed casting, and only as an outsider to its crew. It's a correction with its finding and a reason, before the sign-off or after it, and the logbook has it as an inspection, with its weights.
- A correction shares the loss afresh, and each part that it moves keeps its old share and score visible. It settles, finishes and reopens nothing.
- The first release's entries have no weights. The inspector is shown each such removal by name, and each such change to a casting or at the furnace. If they leave it open who entered a weight, all who may have are named.

The standings and the screens:
- A part counts, as one melt, once it has a casting, is settled, or every crew of a shared melt has finished. A crew's score is provisional while any of its parts is unsettled, even one that doesn't count yet, unless that melt is void.
- While a lone crew has no casting and its seven days are running, the melt's page gives inspectors and technicians the first day for a sign-off.
- Once every crew of a shared melt has finished and the ingots are weighed, its notice says which crews await a sign-off, and which inspection.
- The book lists a shared melt once, with all that was poured and no score. Its status is that of the part that's furthest behind.
- A crew's screen has only its own part's pieces, bronze, score, status and flaws. There a part of a shared melt is marked as corrected only if a correction changed its castings or its share.
- A failed casting is shown as poured again when the same crew's part of a later melt has a piece with the same name.
- A cutaway's layers are numbered from 1 at the top, without gaps.
- In “Who held their lead”, a line runs from rank to rank, so it rises or falls just when the board has an arrow. Tied crews' lines meet, and a bracket joins their names.
- Text is shown whole, on a phone too. It wraps between words, and within one only if that's wider than its line.
