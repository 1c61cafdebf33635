# Foundry Pour Standings

This web app is a shared scoreboard for a teaching foundry. It ranks crews of students by how much of the bronze they pour ends up as sound sculpture, less a penalty for repairs.

A furnace lead records each melt and its leftover ingots, and the crew weighs its castings and their cut-off sprues. An inspector from outside the crew then marks any flaws and signs the result off, which settles it. The technician runs the board, and only she can correct a settled result. Each score opens into a cutaway of the crucible that shows where the metal went.

## Try it

You need Stet, and Node 22.15 or later. Start the app from this folder:

    ADMIN_EMAIL=tess@example.com ADMIN_PASSWORD=bronze-and-sand stet run

It saves its data in data/, and prints its mail instead of sending it. These steps take one melt to a settled score. They need only two people, since the technician can also record and inspect.

1. Open http://127.0.0.1:8080 in a private window, and choose **Create an account**. Enter `ann@example.com`, the name `Ann` and the password `wax-and-plaster`, and press **Join**. Enter the code that's printed in the terminal, and press **Join** again.
2. Open the same address in an ordinary window, and sign in as the technician, with the email and password from the command.
3. Under **Crews**, choose **New crew**. Name it `Ash`, pick Ann under **Members**, and save.
4. Under **Melts**, choose **Record a melt**. Pick Ash under **Poured by**, enter `30` kg of bronze melted and `4` kg of leftover ingots, and save. Ash has poured 26 kg.
5. In Ann's window, open **Melts** and then **Melt 1**, and choose **Weigh a casting**. Name it `Mask`, enter `12` kg for the casting and `3` kg for its sprues, and save. The cutaway shows 11 kg of loss, and Ash has a provisional score of **46.2**.
6. In the technician's window, open **Standings** and follow the reminder **Inspect melt 1 (Ash)**. Choose **Inspect** on Mask, tick **Shrinkage**, enter `60` minutes of repair, and save. The score falls to **43.8**.
7. Choose **Sign off** and then **Settle it**. Under **Standings**, Ash is now first, with 43.8, and is marked **Settled**.

For a real class, the technician also chooses furnace leads and inspectors under **People**, where she can invite, rename or disable anyone, even another technician.

## The score

    score = 100 × (sound sculpture − 0.6 kg for each hour of repair) / bronze poured

In the example, that's 100 × (12 − 0.6) / 26. A casting counts as sound until it's inspected, and afterward if it passes, with or without repair. Time spent on one that fails is charged too. A crew is scored on all of its melts together. A score is rounded once, to a tenth, and the penalty that's shown is its difference from the rounded share of sculpture. A score can go below zero, and crews that tie share a rank.

A crew that pours alone has poured the melt less its ingots. Up to eight crews can also share a melt. Each then has a *part*, which is inspected and signed off by itself. It has poured its own metal, which is its castings and sprues, plus its share of the loss. Nobody bears the loss until every crew has finished weighing. It's then shared in proportion to their metal, unless some crews have none, in which case those bear it all, equally.

NOTES.md has the other rules, and says who counts as an *outsider* to a crew.

## What's proved, and what's only tested

These are proved of every change that the server can make, and are checked again on every save (src/state.stet):
- Only the technician changes a crew or someone else's name. Only she or a furnace lead records a melt, changes its furnace figures, adds a crew to it or discards it.
- Once a melt has had a casting, only the technician discards it, and a lead has to be an outsider to add a crew or to replace a furnace weight. No lead discards their own crew's melt, and nobody discards one that has a casting or a sign-off.
- Apart from the technician's corrections, only a crew's members change its castings, and only while it's still weighing. An inspected casting is never removed, and only a correction changes its weights.
- Only an outside inspector or technician enters a finding or signs off. Until the pour's date is over seven days past, nobody finishes for another crew, or signs off a lone crew that has no casting. Only a member reopens a crew's weighing.
- A settled part stays settled, and only the technician's correction changes the figures that it rests on. A correction keeps the old figures for good.
- A logbook is only added to, with true names and times. It has an entry for every change of figures, sign-off, added crew and discard, with each old and new weight. A casting's removal or changed weight is marked for the inspector.
- A melt is never removed, its number is never used again, no crew leaves it, and no casting changes crew. A void melt never changes, and a retired crew gets no new ones. Adding a crew changes no weight or finding, and never follows a sign-off.
- A melt has one to eight crews, and never grows past the limits on castings and entries below.

Three more rules hold because every save checks them, and is refused otherwise. Castings, sprues and ingots never outweigh their melt, a settled part has all of its figures and findings, and nothing but a correction moves a settled score.

These are proved of the scores, and of what the page is given (share/, src/ranking.stet, src/standings.stet and src/ledger.stet):
- Each layer of a cutaway has the right weight, and none is negative. A shared melt's loss is split as described above, to 10 g, and once every crew has finished, its parts and ingots add up to exactly the melt.
- A score follows the formula, and is never above 100 or above its pour-day figure. Rounding never puts the worse pour ahead.
- A crew's total has all of its parts that count and no others, so pouring again erases no failure, and a void melt changes nothing. It's provisional just when one of its parts is neither settled nor void.
- The board lists each active crew that has some poured bronze, once, with the best score first and the right rank.
- Anyone who is signed in is sent a melt's whole record, in which every removal and every replaced weight is marked for the inspector. A correction's list of changes misses no weight, verdict or repair time that it replaced, and nor does the lookup of a figure's old values.

The proofs trust Stet's store and its sign-in, and say nothing of a call that panics. They don't cover melts that an earlier release saved, of which a start checks just the weights, numbers and crews, and that settled parts are complete.

Everything else is only tested:
- Each person can do what they should, what's saved is what they sent, and a refusal says why. src/model.tests compares the server with a plain model.
- The page draws the right things, also on a phone. That includes the changes that a sign-off lists, and the old figure beside each corrected one.
- The tables of melts, the reminders, the counts of flaws, the links to a repour and the order of tied crews are right.
- A sign-off is refused if the inspector hasn't seen a change, and so is a bad date, finding or crew's name.
- A visitor sees nothing, and only the technician gives out roles and sees email addresses.
- The app copes with stale screens, people acting at once, lost replies, restarts and each earlier release's data.

To check it all, run `stet prove --thorough` and then `stet test --thorough --scripts`. Some of the tests need Chromium.

## Limits

A crew can be settled before it has weighed everything:
- Once a lone crew has one casting, it can be signed off at once. Only the technician can then add the rest.
- Until the first sign-off, any lead can move the pour's date. An earlier date takes away a crew's seven days, and a later one holds up the other crews. The logbook says who updated the furnace's figures, but not that the date moved.
- A crew that's added after the seventh day is overdue at once, so an outsider can finish for it.

Loss can be hidden, or passed to another crew:
- Metal that one crew leaves unweighed can become the others' loss, until the technician corrects it. A crew whose mold bursts can weigh 10 g of sprue, and so pass on nearly all of its loss.
- A crew can't be taken off a melt. One that was added by mistake has no metal, so it bears the loss. Before the first casting, a lead can pass on their own crew's loss in that way.
- A crew's own lead can enter unweighed ingots as all that's left. A lead whose crew was left off can change the melted weight, and then add that crew. The sign-off names who entered each weight.
- Someone who left a crew before it was put in the melt is an outsider, even if they helped to pour. So is someone who joined later and left without weighing, even if they finished its weighing. Only the technician moves people, so that's left to her.

One person can hold up or overrule another:
- Until the first sign-off, a crew can reopen its weighing after an outsider has finished for it.
- One crew's entries can use up a melt's bronze or its castings, and so keep another crew from weighing.
- If someone changes a melt's figures while an inspector has its page open, the sign-off can ask to be confirmed twice, even though its dialog was opened afterward.
- Until the sign-off, an inspector can overturn anyone's finding with no reason. The logbook keeps no old finding or note.

Corrections don't mend everything:
- No crew can be added after a melt's first sign-off, even by the technician.
- A casting that was entered twice is corrected to 0 kg, and still costs its repairs until its finding is corrected too.
- “Corrected from” can show a score from before a crew was added, so the correction seems to have done what the new crew did.

Names and searches have gaps:
- Anyone who confirms an email address can join under any name, and read the students' names and crews.
- Lookalike letters from other alphabets, such as a Cyrillic “А” in “Аsh”, make a different crew's name.
- In “Poured by”, Enter picks the first crew that contains what was typed, even if another has just that name.
- Searching the melts finds one by “2”, but not by “Melt 2”.

A melt can only grow so far:
- It has at most 200 castings among all of its crews, and each person but the technician can change it 1,000 times.
- Each correction keeps all of its melt's figures. Correcting every one of 200 castings can make a save take about 2 s, during which nobody else can save.

## The code

The server is in src/, where state.stet has the data and its rules, and access.stet says who may do what. The page is in site/src/, and share/ has the figures and the scoring, which both sides use. AGENTS.md says where each kind of change and test belongs.

The page uses Stet's look, data tables, dialogs, menus, toasts, tooltips, MultiSelect and SearchableSelect. It leaves out extra/diff_view, which compares texts and not figures, and extra/zoomable, since the cutaway and its key fit a phone. Stet has no chart part here, so the drawings are plain SVG.

## Putting it online
Stet's pages are experimental, and `stet doc KNOWN.pages` lists their known bugs.

For a hosting service, run `stet release --verify --target x86_64-linux-gnu` and then `stet deploy docker`, which adds a Dockerfile and out/backup. Ship everything in out/, and give it these settings. `stet doc DEPLOY BACKUPS` has the rest.
- HOST=0.0.0.0 serves other machines, and PORT is 8080 by default. HOSTS lists the names that people call it by, separated by commas, such as notes.example.com or a router's nas.lan or nas.fritz.box. The server refuses any other, apart from an address or a local name such as localhost.
- STET_BEHIND_PROXY=https says that a proxy in front of it handles TLS. With no proxy, as on a local network, set it to `none`. Passwords and cookies then travel unencrypted.
- DATA is the folder that it saves in, which has to be on a disk that lasts. After the first start, set DATA_THERE=1, so that it won't start empty if that disk is missing. Back it up with `out/backup --from FOLDER --to NEW_FOLDER`, and never with cp. Do that before you upgrade from an earlier release, which won't start on data that this one has added to.
- ADMIN_EMAIL and ADMIN_PASSWORD add the first technician. Use an address that's yours, since its mail can reset the password. If no technician can sign in, a new address adds another.
- SMTP is the mail relay's HOST:PORT, and SMTP_LOGIN is user:password@HOST if it needs a login. MAIL_FROM is the sender's address, and SITE_URL is where a mail's links lead.
