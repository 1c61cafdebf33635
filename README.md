# Foundry Pour Standings

A shared scoreboard for a teaching foundry. A furnace lead records each melt and its ingots, the crew weighs its castings and sprues, and an inspector from outside the crew marks flaws and settles the result. Each score opens into a cutaway of the crucible that shows where the metal went.

    ADMIN_EMAIL=you@example.com ADMIN_PASSWORD=… stet run --watch

That needs Node 22.15 or later. Open http://127.0.0.1:8081 and sign in with those details, which are the technician's. Students join with a code that's mailed to them, and `stet run` prints the mail. Then choose furnace leads and inspectors under People, where you can also rename anyone, and make crews under Crews. Technicians can demote or disable each other.

## The score

    poured = melt − ingots, or in a shared melt, the crew's metal + its share of the loss
    score  = 100 × (sound sculpture − 0.6 kg for each hour of repair) / poured

So an hour of repair on a 20 kg pour costs three points. A casting counts as sound if it passes, with or without repair, and also until it's inspected. Time spent on one that fails is charged too. A crew is scored on all of its melts together. A score is rounded to a tenth, and so is the share, and the penalty that's shown is their difference. A score can go below zero, and crews that tie share a rank. NOTES.md has the other rules.

## Pouring alone

A one-crew melt with no casting can be signed off as all loss only from the eighth day after the pour, by the date in UTC. That has limits:
- Once the crew has one casting, the melt can be inspected and signed off at once, though it may have more to weigh. Only the technician can then add the rest.
- A lead can move the pour's date earlier, and so take the seven days away.

## Sharing a crucible

Up to eight crews can pour from one melt. Each has a part: its castings and sprues, which are its metal, and its share of the loss. Nobody bears the loss until every crew has finished weighing. It's then shared in proportion to their metal, unless some crews have none, in which case those bear it all, equally. Each part is inspected and signed off by itself, and the first sign-off locks everyone's weights.

That has limits:
- Metal that one crew leaves unweighed can become the others' loss, until the technician corrects it.
- A scrap of metal counts as metal. So a crew whose mold bursts can weigh 10 g of sprue, and nearly all of the loss falls on the others. The sign-off shows each crew's metal and share.
- Until the first sign-off, a crew can reopen after an outsider has finished for it. That holds up the other crews, and is logged.
- Until then any lead can also move the pour's date. A later date holds up the other crews, and an earlier one lets an outsider finish for a crew at once. The logbook says who updated the furnace's figures, but not that the date moved.

## A crew that was left off

A furnace lead or the technician can choose “Add a crew” on the melt's page. Once the melt has had a casting, the lead has to be an outsider to the crews already in it. The new crew comes last and has yet to finish, so nobody bears the loss until it has. The seven days in which to finish still run from the pour.

That has limits too:
- A crew can't be taken off again. One that was added by mistake has no metal, so it bears the loss once everyone has finished. Before the first casting, a lead can pass on their own crew's loss in that way.
- A crew that's added after the seventh day is overdue at once, so an outsider can finish for it before it has weighed.
- “Corrected from” can show a score from before a crew was added, so the correction seems to have done what the new crew did.
- No crew can be added after the melt's first sign-off, even by the technician, since that would move a settled score.

## What a crew can't hide

The logbook shows each weight that's entered, changed or removed, and a discarded melt stays in the book as void. Once a melt has had a casting, a lead from any of its crews can't change its melted weight or ingots already entered. Before a sign-off, the inspector is shown each such change, each change to the weight or sprues of any crew's casting, each removed casting with its earlier weights, and who entered the melted weight and the ingots.

An outsider to one of a melt's crews isn't on it, wasn't on it when it was recorded for the melt or added to it, and hasn't weighed the melt for it. That has a limit: someone who left the crew before then is an outsider, even if they helped pour it, and so is someone who joined later and left without weighing, even if they finished its weighing. Only the technician moves people, so that's left to her.

## Other limits
- A crew's own lead can enter unweighed ingots as all that's left, which hides its loss. A lead whose crew was left off can change the melted weight, and then add that crew. The sign-off names who entered each.
- Until the sign-off, an inspector can overturn anyone's finding with no reason, and the old one isn't kept.
- A casting that was entered twice still costs its repairs once it's corrected to 0 kg, until its finding is corrected too.
- One crew's entries can use up a melt's bronze or its 200 castings, and so keep another crew from weighing.
- Crews' names that differ only in capitals, repeated spaces or invisible characters count as one. Lookalike letters from other alphabets, such as a Cyrillic “А” in “Аsh”, still make a different name.
- In “Poured by”, Enter picks the first crew that contains what was typed, even if another has just that name.
- Searching the melts finds one by its number, as in “2”, but not by “Melt 2”.
- Anyone with an email address can join under any name, and read the students' names and crews.
- Each correction keeps all of its melt's figures. Correcting every one of 200 castings can make a save take about 2 s, during which nobody else can save.

## What's proved

These hold for every change that the server can make, and are also checked on every save (src/state.stet and src/melt_rules.stet). They go by the melt as it stands at the time. So a lead can change a melt as an outsider, and add their own crew to it afterward.
- Castings, sprues and ingots never outweigh their melt, because each save checks that and is refused if they would.
- Only the technician changes a crew or someone else's name, and only a furnace lead or the technician enters the furnace's figures.
- Once a melt has had a casting, even one since removed, only the technician or a lead from outside all of its crews changes its melted weight, or ingots already entered.
- Apart from the technician's corrections, only a crew's members add, change or remove its castings, and only while it's still weighing. A casting never moves to another crew.
- Only a member finishes or reopens a crew's weighing, except that an outside inspector or technician can finish it over seven days after the pour's date. A lead can move that date, so a crew isn't sure of seven days.
- Findings and sign-offs come only from an inspector or a technician who is an outsider to that part's crew.
- A one-crew melt with no casting is signed off only when the pour's date is over seven days past, in UTC. That goes for the technician too.
- A settled part stays settled. Each save checks that its castings are inspected, the ingots are weighed and, in a shared melt, every crew has finished.
- An inspected casting is never removed. Its weights change only by a technician's correction.
- Once a part is settled, nothing but a technician's correction changes its findings, the furnace's figures, any crew's weights or who has finished. That its score then stays the same is checked on every save, and not proved.
- A correction keeps the figures from just before it and just after it for good, with its true author and time. It drops no casting.
- A melt's logbook is only added to, in the writer's own name and at the true time. Every change of figures gets an entry, which says whose part it was, if any.
- Every finding, sign-off, finish and reopening is logged. No entry for a finding or a sign-off is made up.
- The logbook has the true old and new figure of each weight that's entered, changed or removed, except in the first release's entries. It doesn't keep an old date, note or finding.
- Whenever a casting is removed, or its weight or sprues change, the logbook gets an entry that's marked for the inspector.
- A melt is never removed, and its number is never used again. No crew leaves a melt or loses its place in the order, and a retired crew is put in no more melts.
- Only a furnace lead or the technician adds a crew to a melt, and never after a sign-off. Once the melt has had a casting, the lead is an outsider to the crews already in it.
- Adding a crew changes no weight or finding, and finishes or reopens no crew. The new crew is last and unfinished, with nothing weighed, and whoever is on it then is never an outsider to its part.
- The logbook has an entry for each added crew, with who added it and when, and none for a crew that wasn't added.
- A melt has one to eight different crews. It never grows past 200 castings, and nobody but the technician adds more than 1,000 entries to its logbook.
- Only a melt with no castings and no sign-off is ever discarded, and never by a furnace lead from any of its crews. Every removal of a casting is logged, and after one only the technician can discard the melt.
- A discard is logged with its reason, and leaves the figures as they were. The melt is then void, and never changes again.

These hold for the scores (share/sharing.stet, share/tally.stet, share/score.stet and src/ranking.stet):
- Each layer of a melt's cutaway has the right weight, and none is negative. Only a casting that an inspector has passed counts as passed. Metal that nobody has weighed is loss, so leaving a casting out doesn't shrink the melt's poured bronze. In a shared melt it can move bronze from one crew to the others.
- Nobody bears a shared melt's loss while a crew is unfinished. Then each share is its exact figure rounded down or up to 10 g, and those that go up have the largest remainders, or were picked first in a tie. A crew with metal bears nothing if another has none.
- A part's poured bronze is its metal plus its share, and it has no shared ingots. Once all have finished, the parts and ingots add up to exactly the melt, and no share is negative.
- A score follows the formula above, with its rounding and its 0.6 kg an hour. It's never above its pour-day figure, or above 100.
- Rounding can tie two pours, but never puts the worse one ahead, whatever their sizes.
- Of two equal pours, the one with less sculpture and more repair never scores higher. It scores lower if either difference is worth a tenth of a point.
- A part counts once it has a casting, is settled, or every crew in its melt has finished. A crew's total has all the metal and repairs of every part that counts, so pouring a piece again erases no failure.
- A crew's total is provisional just when one of its own parts is neither settled nor void.
- A void melt makes no difference to its crew's total or count of melts, and so none to the board.

These hold for what the page is given (src/standings.stet, src/ledger.stet, share/differences.stet and site/src/old_figures.stet):
- The board lists each active crew that has some poured bronze, once, and no other. A crew is scored on its own parts of all of its melts and nothing else, and its own screen gets the same total.
- The best score comes first. A rank is one more than the number of places with a higher score, and likewise for pour day.
- Anyone who is signed in and asks for a melt gets its figures, its crews in order, which parts are settled, whether it's void, its whole logbook with its weights, and all of its corrections, with their authors and times.
- Every removal, and every change to a casting's weight or sprues, to the melted weight or to ingots already entered, is marked for the inspector. So is any change to a casting's entry or at the furnace from the first release, and nothing else is. Listing them at the sign-off is only tested.
- The list of what a correction changed has the old and new value of each weight, verdict and repair time that it replaced. No value that a correction replaced is missed when a figure's old values are looked up. Showing them beside the right figure is only tested.

The proofs trust Stet's store, and its sign-in to say who is calling. They stop at the values that the page is given, and say nothing of a call that panics. Melts that an earlier release saved aren't proved to have followed these rules. At a start, the server checks just their weights, numbers and crews, and that settled parts are complete.

## What's only tested

- That each person can do what they should, that what's saved is what they sent, and what they're told when they can't. src/model.tests compares the server with a plain model over generated terms.
- The crews' names on a melt's page, the order of tied crews, the rank on a crew's screen, the tables of melts, the counts of flaws, the reminders and the links to a repour. So it's only tested that a void melt is in the tables, and in no reminder.
- That a failure or a repair names a flaw, that a melt isn't dated ahead, and that a new name doesn't read the same as another crew's.
- That a form saves just the crews or members that it shows, and that a form on a casting outlives other people's changes.
- That text is shown whole at 390 px, and the day that a melt's page gives for its sign-off.
- Everything that the page draws, including the cutaway's shapes and the struck-out figures, shares and scores with their labels, who is named at a sign-off, and how the logbook words an entry and its weights.
- That a correction shows nothing for a crew that was added after it.
- That a sign-off is refused if there's a change that the inspector wasn't shown.
- That earlier releases' data opens with the same standings, logbooks and corrections. The folders in test/ have a sample from each of the four.
- That a visitor sees nothing, and that only the technician gives out roles and sees email addresses. No table is private, since everyone who is signed in may read them all.
- Screens that are out of date, people acting at once, lost replies and restarts.

To check it all, run `stet prove --thorough` and `stet test --thorough --scripts`. Some of the tests need Chromium. After changing a saved type, run `stet accept`.

## The code

src/ is the server. Start with state.stet for the data, and access.stet for who may do what. site/src/ is the page, and share/ has the figures and the scoring, which both sides use.

The page uses Stet's look, data tables, dialogs, menus, toasts, tooltips, MultiSelect and SearchableSelect. It leaves out extra/diff_view, which compares texts and not figures, and extra/zoomable, since the cutaway and its key fit a phone. Stet has no chart part here, so the drawings are plain SVG.

## Putting it online
Stet's pages are experimental, and `stet doc KNOWN.pages` lists their known bugs.

For a hosting service, run `stet release --verify --target x86_64-linux-gnu` and then `stet deploy docker`, which adds a Dockerfile and out/backup. Ship everything in out/, and give it these settings. `stet doc DEPLOY BACKUPS` has the rest.
- HOST=0.0.0.0 serves other machines, and PORT is 8080 by default. HOSTS lists the names that people call it by, separated by commas, such as notes.example.com or a router's nas.lan or nas.fritz.box. The server refuses any other, apart from an address or a local name such as localhost.
- STET_BEHIND_PROXY=https says that a proxy in front of it handles TLS. With no proxy, as on a local network, set it to `none`. Passwords and cookies then travel unencrypted.
- DATA is the folder that it saves in, which has to be on a disk that lasts. After the first start, set DATA_THERE=1, so that it won't start empty if that disk is missing. Back it up with `out/backup --from FOLDER --to NEW_FOLDER`, and never with cp. Do that before you upgrade from an earlier release, which won't start on data that this one has added to.
- ADMIN_EMAIL and ADMIN_PASSWORD add the first technician. Use an address that's yours, since its mail can reset the password. If no technician can sign in, a new address adds another.
- SMTP is the mail relay's HOST:PORT, and SMTP_LOGIN is user:password@HOST if it needs a login. MAIL_FROM is the sender's address, and SITE_URL is where a mail's links lead.
