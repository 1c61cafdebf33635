# Foundry Pour Standings

A shared scoreboard for a teaching foundry. A furnace lead records each melt and its ingots, the crew weighs its castings and sprues, and an inspector from outside the crew marks flaws and settles the result. Each score opens into a cutaway of the crucible that shows where the metal went.

    ADMIN_EMAIL=you@example.com ADMIN_PASSWORD=… stet run --watch

That needs Node 22.15 or later. Open http://127.0.0.1:8081 and sign in with those details, which are the technician's. Students join with a code that's mailed to them, and `stet run` prints the mail. Then choose furnace leads and inspectors under People, and make crews under Crews. Technicians can demote or disable each other.

## The score

    poured = melt − ingots
    score  = 100 × (sound sculpture − 0.6 kg for each hour of repair) / poured

So an hour of repair on a 20 kg pour costs three points. A casting counts as sound if it passes, with or without repair, and also until it's inspected. Time spent on one that fails is charged too. A crew is scored on all of its melts together. The share and the penalty are each rounded to a tenth, a score can go below zero, and crews that tie share a rank. NOTES.md has the other rules.

## What's proved

Of every change that the server can make (src/state.stet and src/melt_rules.stet):
- Castings, sprues and ingots never outweigh their melt. That holds because it's checked on every save.
- Only the technician changes a crew, and only a furnace lead or the technician enters the furnace's figures.
- Only a crew's members change its weights, apart from the technician's corrections.
- Findings and sign-offs come only from an inspector or a technician who isn't on the crew, wasn't on it when the melt was recorded, and hasn't weighed the melt for it.
- A settled melt has its ingots weighed and every casting inspected, and stays settled.
- An inspected casting is never removed. Its weights, and all of a settled melt's figures, change only by a technician's correction, which keeps the old figures for good.

Of the arithmetic (share/ and src/ranking.stet):
- A melt's parts add up to its weight, with the remainder as loss. What the crew enters makes no difference to how much of that melt was poured.
- In a melt's tally, a failed casting is never sound sculpture, and every minute of repair is included.
- Of two equal pours, less sculpture or more repair never makes for a higher score. A higher score gets a better rank.
- A total over melts is provisional just when one of them is unsettled.

## What's only tested

- That each person can do what they should, and what they're told when they can't.
- The size of the penalty, finding a crew's melts and adding them up, and the board's order.
- Everything on the page, including the cutaway and the old figures.
- That a visitor sees nothing, and that only the technician sees email addresses. No table is private, since everyone who is signed in may read them all.
- Screens that are out of date, people acting at once, lost replies and restarts.

To check it all, run `stet prove --thorough` and `stet test --thorough --scripts`. After changing a saved type, run `stet accept`.

## The code

src/ is the server. Start with state.stet for the data, and access.stet for who may do what. site/src/ is the page, and share/ has the figures and the scoring, which both sides use.

The page uses Stet's look, data tables, dialogs, menus, toasts, tooltips and MultiSelect. It leaves out extra/diff_view, which compares texts and not figures, and extra/zoomable, since the cutaway and its key fit a phone. Stet has no chart part here, so the drawings are plain SVG.

## Putting it online
Stet's pages are experimental, and `stet doc KNOWN.pages` lists their known bugs.

For a hosting service, run `stet release --verify --target x86_64-linux-gnu` and then `stet deploy docker`, which adds a Dockerfile and out/backup. Ship everything in out/, and give it these settings. `stet doc DEPLOY BACKUPS` has the rest.
- HOST=0.0.0.0 serves other machines, and PORT is 8080 by default. HOSTS lists the names that people call it by, separated by commas, such as notes.example.com or a router's nas.lan or nas.fritz.box. The server refuses any other, apart from an address or a local name such as localhost.
- STET_BEHIND_PROXY=https says that a proxy in front of it handles TLS. With no proxy, as on a local network, set it to `none`. Passwords and cookies then travel unencrypted.
- DATA is the folder that it saves in, which has to be on a disk that lasts. After the first start, set DATA_THERE=1, so that it won't start empty if that disk is missing. Back it up with `out/backup --from FOLDER --to NEW_FOLDER`, and never with cp.
- ADMIN_EMAIL and ADMIN_PASSWORD add the first technician. Use an address that's yours, since its mail can reset the password. If no technician can sign in, a new address adds another.
- SMTP is the mail relay's HOST:PORT, and SMTP_LOGIN is user:password@HOST if it needs a login. MAIL_FROM is the sender's address, and SITE_URL is where a mail's links lead.
