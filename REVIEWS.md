# Reviews

## 2027-01-08, of commit 549e0c1

I found three bugs, all in the page, and none in the scores, the permissions or the saved data. The people are those of src/class.tests: Ann and Lee, a lead, are on Ash. Bo and Ivy, an inspector, are on Birch. Cy is on Cedar, and Olga is a lead on no crew. "16 + 4" is a casting of 16 kg with 4 kg of sprues.

### What I tried
- On the built server: 300 random melts of one to eight crews, many with crews added late, whose board matched a model in exact fractions. Then 22 additions racing for seven places, a sign-off of eight crews and 200 castings with the longest names and notes, a visitor on the lists, and a restart after a kill.
- In the page: odd weights, dates and names, lost, late and repeated saves, reloads with a form open, and a crew that's added, renamed or retired under an open form or sign-off. Also two corrections at once, a correction followed by an added crew, the tables' sorting and search, bad addresses, a demoted lead, an invited person who tries to join, and a phone.
- Each limit that README.md and NOTES.md name, apart from two: someone who joins a crew and leaves it without weighing, and earlier releases' data. Those have only the project's own tests.

### Bugs, worst first
1. **A crew that's typed in "Poured by" is left off the melt, with no warning.**
   - Input: Olga chooses "Record a melt", picks Ash, types "Birch" in the same field and presses Tab. She enters 50 kg with 6 kg of ingots. The field still shows Ash and Birch when she presses Save.
   - Right answer: a melt for both crews, or a message that Birch hasn't been picked. The form shouldn't save less than it shows. "Add a crew" does accept a name that's typed in full, and refuses one that's typed in part.
   - What it did: saved the melt for Ash alone. Bo gets no reminder and can't weigh. Ann's 16 + 4 scores 36.4, as Birch's bronze is now Ash's loss. If nobody notices before the sign-off, Birch can never be added.
   - A crew's "Members" does the same. The technician types "ivy" there for Ash, presses Tab and saves. The form closes with nothing changed, and Ivy can still inspect Ash's castings.
2. **Adding a crew throws away a finding that an inspector is entering.**
   - Input: Ann weighs Mask in a melt of Ash alone. Ivy opens "Inspect Mask", chooses "Beyond repair", ticks Misrun and types 95 minutes. Before she saves, Olga adds Birch.
   - Right answer: the form stays as she left it, as the form for a new casting does. Nothing about Mask has changed.
   - What it did: the form closed by itself. A notice quotes what she typed, "95", but not the verdict or the flaw. Opened again, the form is back at its defaults.
3. **Searching the book for a melt by its name finds nothing.**
   - Input: under Melts, search for "Melt 2" while that row is in the table.
   - Right answer: that row, since "Melt 2" is what it shows and what every screen calls it.
   - What it did: "No results". The number alone does work.

### For the owner to decide
These follow the rules as written, but each can hurt a crew. I saw each one.
1. **A lead can move the pour's date earlier, and so take away another crew's seven days.** Lee records today's melt for Ash, Birch and Cedar, and later backdates it a month. Ivy finishes for Cedar and signs off Ash, all on pour day. Cy's weights are refused, and Cedar scores 0.0, while Ash and Birch bear no loss. The logbook says only "lee updated the furnace figures". The old date is shown nowhere, and the sign-off doesn't list the change. The last ticket accepted that the date can move, but README.md spoke only of moving it later. Should a changed date be shown, or the seven days be kept?
2. **A crew can hide a bad casting by changing it to 0 kg, which the sign-off doesn't list as it does a removal.** From 40 kg with no ingots, Ash weighs 8 + 2 and a failed 16 + 4, and Cedar weighs 8 + 2. That scores 26.7 and 80.0. If Ann changes the bad one to 0 + 0 before it's inspected, both score 40.0. The logbook has the old weights, but Cedar's sign-off lists no change. Should it?
3. **A lead can pass their own crew's loss to a crew that poured nothing.** Before any casting, Lee adds Cedar to Ash's melt of 30 kg with 4 kg of ingots. Ann weighs 12 + 3. Once both are finished Ash scores 80.0, up from 46.2, and Cedar 0.0 on 11 kg. An honest slip by Olga does the same. Cedar can't be taken off, and not even the technician can discard the melt while it has a casting. Should she be able to take off a crew that has weighed nothing?
4. **A crew that's added after the seventh day can be shut out at once.** Ivy is reminded to finish for Cedar as soon as it's added, though her own crew gains by that. She does, and signs off Ash. Cedar scores 0.0, with no chance to weigh. Should it get a few days?
5. **A lead whose crew was left off can change the melted weight as an outsider, and then add that crew.** Lee cuts Cedar's melt from 50 to 34 kg after its first casting, and adds Ash. Nobody then bears any loss. The change is of the kind that a sign-off lists.
6. **A crew that's missed until after a sign-off never gets its pour.** Even the technician is refused. This is NOTES.md's first open question. Correcting the melted weight does mend the others' scores.
7. **"Corrected from" can credit the technician with what an added crew did.** She corrects Ash from 46.2 down to 42.3, and Birch is then added. Ash's part ends up reading "72.5, Corrected from 46.2". The correction's own card is right.
8. **Someone who leaves a crew before it's added can inspect its castings,** even if they were on it when the melt was recorded. This is NOTES.md's second open question.
9. **A crew's own lead can enter the ingots as all that's left.** That took Ash from 40.0 to 80.0. The sign-off names who entered them.

The limits that the last ticket settled work as README.md says: a scrap of metal counts, and a crew can reopen after an outsider has finished for it.

## 2027-01-08, second review, of commit 4a7af4d

I looked where the review above didn't, and found three small bugs, all in how the page reads on a phone. I found none in the scores, the permissions or the saved data. The code hasn't changed since that review, so its bugs are still open. The people are the same.

### What I tried
- Upgrades: I built each of the three earlier releases, made about 180 random changes to 24 melts in it, and opened its data with today's server. The board, the book, the crews and every melt read the same, apart from new wording and the cutaway's numbering. A form left open through the upgrade either saved or asked for a reload. The first two releases refuse data that today's has added to.
- Storage: a data file that's cut short, damaged or missing is refused, and so is a missing folder with DATA_THERE. A second server on the same folder waits.
- Size: with 3,000 melts and 60 crews, the board, the book and the reminders each came in under 0.1 s. I also tried a second page of standings, and 200 corrections to one melt.
- Accounts: two technicians demoting each other at once, 200 times, which always left one. Also inviting or withdrawing someone who has an account, ADMIN_EMAIL set to a student's, and a session that ends under an open form.
- In the page: German and French decimals, a time zone far from UTC, Back with a form or a confirmation open, a sign-off under an open finding, a board left open as a melt falls overdue, and random clicks and keys as three people. In Chromium, I looked at the main screens at a phone's width, with long names and notes.
- I didn't try `stet release`, out/backup or a real mail relay.

### Bugs, worst first
Each is in Chromium, 390 px wide.
1. **The advice on how to sprue against a flaw is cut off.**
   - Input: pass a casting with Shrinkage ticked. Open the standings, or "What to sprue against next time" on the crew's screen.
   - Right answer: the whole sentence, as at 768 px. It's what teaches a student to sprue better, and no other screen has it.
   - What it did: "Feed each thick section with a gate or a riser that will freez…". Pressing it shows no more. Gas porosity, Cold shut, Inclusions and Hot tear are cut off too.
2. **"Who held their lead" drops the end of a crew's name, with no sign that it has.**
   - Input: "Wednesday Evening Crew 1" and "Wednesday Evening Crew 2" each have a score.
   - Right answer: names that tell the two apart, as in the table above the chart. These have 24 of the 40 characters allowed.
   - What it did: both are "Wednesday Evening Crew", on both sides of the chart.
3. **A label beside a long value is broken into scraps.**
   - Input: Mask is settled with the note "The gate to the chin was too thin, so it froze before the face did." The technician corrects that to another note of about the same length.
   - Right answer: the correction's label reads "Mask, note", since that's what says which figure was corrected.
   - What it did: "Ma", "sk,", "not" and "e", on four lines. A casting with six flaws likewise has "Fla" and "ws". With a web address in the note it's about a letter to a line, and the old and new figures run out of the card.

### For the owner to decide
These follow the rules as written. I saw each one.
1. **A crew that pours alone can be signed off as all loss on pour day.** Olga records today's melt for Cedar, 30 kg with 4 kg of ingots. Ivy, of a rival crew, signs it off at once. Cedar is settled at 0.0 and Cy's weights are refused, so only the technician can add its castings. A crew in a shared melt gets seven days. Should a lone one too?
2. **An inspector can overturn someone else's finding and settle it, and the first finding is kept nowhere.** The technician passes Ash's Mask, 20 + 3 of 26 kg poured, for 76.9. Ivy changes that to failed and signs off, for 0.0. She needs no reason. The logbook says "ivy changed the finding for Mask", but not from what, and the technician's note is gone. Should it keep old findings, as it does old weights?
3. **Someone can finish a crew's weighing as a member, and then inspect and settle it as an outsider.** Ivy joins Cedar after the melt is recorded, finishes its weighing while Cy enters the weights, and is taken off. She then passes its casting and signs it off. README.md names this limit, and the review above hadn't tried it. Should finishing count as weighing does?
4. **A casting that was entered twice still costs its repairs once it's corrected to 0 kg,** which is the cure that NOTES.md gives. From 40 kg with no ingots, Mask, 16 + 4, is entered twice, and each is passed with 2 hours of repair. After the correction Ash scores 34.0 and not 37.0, and the flaw is still "in 2 castings". The technician has to know to correct the finding too.
5. **One crew's entries can keep another from weighing.** From 50 kg with 6 kg of ingots, Ann types 16 + 24 for 16 + 2.4. Bo's 9 + 3 is then refused, and the technician can't correct Ann's slip until that casting has a finding. Or Ash uses all 200 of the melt's castings. Birch can then weigh nothing, and the technician can't add its missed casting either.
6. **Anyone with an email address can join and read the students' names and crews,** and may call themselves "Technician". Should joining take an invitation once the app is online?
7. **In "Poured by", Enter picks the first crew that contains what was typed, even if another has just that name.** "Crew 1" picked "Alpha Crew 1". The form does show it, but once saved it can't be taken off. "Add a crew" picks the exact name.
8. **Each correction makes a melt with many castings slower.** Correcting every casting of 200 made the melt's data 18 MB, or 55 MB with the longest notes. With those, each save took about 2 s, during which nobody else could save. With 20 castings it's 0.2 MB and no delay.
