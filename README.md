# When the Lot Fills

A web app for truckers on one highway. Drivers and attendants report whether a lot had space, and the app draws how each lot fills through the evening. A driver enters a starting lot, a departure time and the driving minutes they have left, and sees the farthest lot that usually has space when they'd arrive, and the last good fallback before it.

SPEC.md is the brief. NOTES.md has the rules, who may do what, and the open questions.

## Starting it
It's written in Stet, and needs Node 22.15 or later.

    ADMIN_EMAIL=you@example.com ADMIN_PASSWORD=a-password stet run --watch
    stet prove && stet test

Open http://127.0.0.1:8081 and sign in as that admin. Under Highway, list your lots and their attendants, or load the sample, and plan a trip that leaves in the evening. Anyone can join as a driver, with a code that's mailed to them, and `stet run` prints that mail. Admins make operators under People, and can demote or disable each other. With no settings the server still starts, but has no admin.

To read the code, begin with share/verdicts.stet (whose word settles an hour), src/planner.stet (where to stop) and src/state.stet (what's saved, and its rules). The screens are in site/src/. After a change to the saved types, run `stet accept`.

## How sure each rule is
**Proved,** taking Stet's store on trust:
- A suggested lot or fallback is open, ahead of the driver and within their minutes, by the lots as they're saved.
- It had space on more than half of the nights that are saved for the arrival hour that it shows, and each night is counted once. Working out that hour, across time zones, is only tested.
- Of the lots that the planner is given, it picks the farthest such lot and the last one before that, whenever there are any. That it's given every lot ahead is only tested.
- Given an hour's votes, the attendants' settle it, whatever the drivers say. Among equals the majority wins, and a tie is full.
- No mutation lets anyone but an operator change the highway, post attendants or remove someone else's report. None saves a report in another's name, for a time that hasn't come, or with the wrong rank for its lot.

**Checked on every change,** which is refused if it fails:
- An hour's votes are just the reports that stand, and nobody has two reports for one lot and hour.
- A report is made at an open lot, and filed under the hour that its clock showed.
- No two lots are in the same place, and a removed lot leaves no reports or attendants behind.

**Only tested:**
- Other drivers and attendants can't tell who made a report. Reports are private rows, and the compiler checks that only two functions in src/access.stet and the rules can open one. A test compares every reply when one driver or another reported.
- Editing the highway keeps the other drives as they were.
- Everything on the page, including each figure, chart and warning.
- People acting at once, lost replies, old screens and restarts.

Nothing can tell whether a report is true. An operator can find and remove a person's reports under Review, and disable them. Measured once by hand, with 80 lots and 52,000 reports, the server took 75 MB and made a plan in 12 ms.

## Stet's parts
The page uses the starter's look, extra/data_table, icons, avatar, and the dialog, toasts, tooltips and combobox widgets. It leaves these:
- extra/sortable, for the lots. Their order comes from the minutes between them, which a drag would leave wrong.
- combobox, for picking a lot. A plain select keeps them in highway order, and opens no keyboard on a phone.
- tabs and menus. The screens are links, and the two-way choices are the look's segmented buttons.
- extra/data_table, for the night-by-night grid, which is a drawing. There's no part for charts.

## Putting it online
Stet's pages are experimental.

For a hosting service, run `stet release --verify --target x86_64-linux-gnu` and then `stet deploy docker`, which adds a Dockerfile and out/backup. Ship everything in out/, and give it these settings. `stet doc DEPLOY BACKUPS` has the rest.
- HOST=0.0.0.0 serves other machines, and PORT is 8080 by default. HOSTS lists the names that people call it by, separated by commas, such as notes.example.com or a router's nas.lan or nas.fritz.box. The server refuses any other, apart from an address or a local name such as localhost.
- STET_BEHIND_PROXY=https says that a proxy in front of it handles TLS. With no proxy, as on a local network, set it to `none`. Passwords and cookies then travel unencrypted.
- DATA is the folder that it saves in, which has to be on a disk that lasts. After the first start, set DATA_THERE=1, so that it won't start empty if that disk is missing. Back it up with `out/backup --from FOLDER --to NEW_FOLDER`, and never with cp.
- ADMIN_EMAIL and ADMIN_PASSWORD add an admin. Use an address that's yours, since its mail can reset the password. If no admin can sign in, a new address adds another.
- SMTP is the mail relay's HOST:PORT, and SMTP_LOGIN is user:password@HOST if it needs a login. MAIL_FROM is the sender's address, and SITE_URL is where a mail's links lead.
