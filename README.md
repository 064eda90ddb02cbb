# When the Lot Fills

A web app for truckers on one highway. Drivers and attendants report whether a lot had space, at one time or for a stretch of hours, and the app draws how each lot fills through the evening. A driver enters a starting lot, a departure time and the driving minutes they have left, and sees the farthest lot that usually has space when they'd arrive, and the last good fallback before it. A plan tells weeknights from weekends, and can allow for one break.

SPEC.md is the brief. NOTES.md has the rules, who may do what, and the open questions.

## Starting it
It's written in Stet, and needs Node 22.15 or later.

    ADMIN_EMAIL=you@example.com ADMIN_PASSWORD=a-password stet run --watch
    stet prove && stet test

Open http://127.0.0.1:8081 and sign in as that admin. Under Highway, list your lots and their attendants, or load the sample, and plan a trip that leaves in the evening. Anyone can join as a driver, with a code that's mailed to them, and `stet run` prints that mail. Admins make operators under People, and can demote or disable each other. With no settings the server still starts, but has no admin.

To read the code, begin with share/verdicts.stet (whose word settles an hour), src/planner.stet (where to stop) and src/state.stet (what's saved, and its rules). The screens are in site/src/. After a change to the saved types, run `stet accept`.

## How sure each rule is
**Proved,** of the server's answers and what it saves, and not of the page. The proofs cover calls that don't panic, and take Stet's store, sign-in and time zone data on trust.

Plans:
- A lot can be suggested if it's open, ahead of the driver, within their minutes, and had space on more than half of the nights reported for the arrival hour. If some of those are like nights, it needs more than half of them too. Like nights are weeknights for an arrival from Monday noon until Friday noon by the lot's clock, and otherwise weekend nights.
- The plan aims for the farthest such lot, and its fallback is the last one before that. It gives each whenever there is one.
- An arrival is the departure plus the drive, plus the break if the lot is beyond it, by that lot's clock. The lot is judged by the arrival that's shown. A break uses no driving minutes.
- The departure is the time of day that was entered, by the starting lot's clock, and the plan says if it's over ten minutes past. The plan gives its date just when that isn't today at the starting lot. Which day an entered time falls on is only tested, and so is a time that's entered around a change of the clocks.
- A plan lists every lot ahead, with the right figures for its arrival hour. Its figures for other hours are only tested. They give a suggestion its chart and its warning not to run late.

Counting:
- A lot's figures come from just its reports that stand. Each night counts once per hour, as a weeknight or a weekend night, and the two kinds add up to all nights.
- Attendants' reports settle an hour, whatever the drivers say. Among equals the majority wins, and a tie is full.
- The counting goes through anonymous votes, which no change can put out of step with the reports. The server also checks the votes that another release saved, and that check misses nothing.
- From noon until 6 AM by its own clock, a lot's latest word is the night's last reported hour, if that counts as full. Otherwise it's the newest reported hour out of this one and the three before it, if any.

Reports:
- A report is saved as it was sent, in its sender's name, with their rank at that lot, and under the hour that the lot's clock showed. It replaces their own for that lot and hour, and no other.
- A lot's attendants and the operators can go back 30 days, and anyone else 24 hours. Within that, an open lot refuses a report only if the clocks skipped its time, or its sender has one from a later minute of that hour.
- A stretch runs from its start to the next time that the lot's clock shows its Until, which is at most 16 hours on. Each hour that it touches gets one report, at the stretch's last minute there, unless its sender has one from a later minute of that hour, which stands. The new reports replace their own for that lot and those hours, and no others. The reply says how many were replaced, how many later ones stand, and how many of the saved hours count the other way.
- Once its two times are accepted, an open lot refuses a stretch only if it starts too far back, has a minute that hasn't begun, or has no hour without a later report of its sender's. That valid times are accepted is only tested.
- People can withdraw or undo only their own reports. Withdrawing, undoing or removing takes away just the reports that were named.

The highway:
- Adding a lot or editing a drive saves the minutes that were entered, and changes no drive that doesn't cross that spot. That the spot is between two neighbors, and that a valid change is accepted, are only tested.
- Editing or removing a lot moves no other. Removing one takes its own reports and no others, and leaves no attendant posted there.

What nobody can do, which is also checked on every change:
- Nobody but an operator can change the highway, post attendants, set someone else's name or remove their report.
- Nobody can make or alter a report in another's name, or save one for a time that hasn't come, at a closed lot, under the wrong hour or with the wrong rank.
- Nobody but a lot's attendants and the operators can report on it over 24 hours back.
- No report is replaced by one that its sender saw in an earlier minute.

Privacy:
- Plans, the list of lots, their charts and their nights don't show who reported, apart from whether it was an attendant or a driver. At a lot with one attendant, that does tell who it was. src/privacy.stet lists the queries that this covers.
- The reply to a report or a stretch has nothing from other people's reports but what its hours count as. For a single report, that includes whether it's an attendant's word.
- An attendant is told of just their own posts.

**Checked on every change,** which is refused if it fails:
- No two lots are in the same place, and each has a time zone that exists.
- Nobody has two reports for one lot and hour. That's only proved of sending one or a stretch.

**Only tested:**
- Other drivers and attendants can't tell who made a report from their own list, or from a mutation's refusal. Reports are private rows, and the compiler checks that only two functions in src/access.stet and the rules can open one. Their authors and indexes aren't hidden by that, so a test compares every reply when one driver or another reported. Nothing compares how long a reply takes.
- Someone who is signed out is refused everything but joining, signing in and resetting a password. Only operators can list people, their addresses and everyone's reports, and only admins give roles.
- Posting an attendant, or taking one off, changes the right person at the right lot. The proofs about attendants go by whoever is posted.
- The list of lots has every lot.
- In a report or a stretch, a time that came twice when the clocks went back means the first.
- A lot's name, zone and closing are saved as they were entered. No two lots share a name, and a new lot is 1 to 1,440 minutes from its neighbors.
- A driver's role ranks below an operator's, which the proofs about operators rely on.
- The server refuses a break that's out of range or has a part missing.
- A stretch that's refused, or cut short by a crash, leaves nothing half saved. It's one change to the store, and so is its Undo.
- The sample's lots fill later at weekends.
- The night-by-night grid, the lists of reports, and the wording of each refusal.
- Everything on the page, including each figure, chart and warning, that a plan is for the departure that was last entered, that a report is sent for the time in its form, that nobody who has been thanked is warned as they leave, and that a trip lasts in its tab until its driver signs out. A few tests need Chromium, as to see what fits on a phone.
- People acting at once, crashes, lost replies, old screens and restarts. Each race runs for about 200 timings and orders.
- All of it together: src/model.tests plays random edits, reports, stretches and restarts on the server and on a plain model, and compares the charts, the plans and the latest words.

Measured by hand, with 60 lots and 40,000 reports, a plan takes 9 ms and the list of lots 8 ms. With as many reports, the longest stretch, which is 17 of them, is saved in 3 ms. With 500,000 reports, before the kinds of night were counted apart, the server took 400 MB, started in 6 s and made a plan in 17 ms. Review goes through every report, which took 0.1 to 0.4 s, and an open Review screen asks again every two seconds.

## Limits
- Each account has its own say, so someone with several can outvote other drivers about the last 24 hours, wherever no attendant reported.
- Nothing can tell whether a report is true. An operator can find a person's reports under Review, by name or address, remove them a page at a time, and disable that person.
- The page notices a departure when the time changes, or when a digit, A or P is typed in it. A browser doesn't say when the time that's already there is chosen again in its picker, as on a phone, so that keeps the old departure. So does choosing the same starting lot again. The plan then says that it has passed, and on which day. To enter the time afresh, press Now and then pick it.
- A trip is in the page's address, so the browser's own history keeps it after its driver signs out. So does a tab that's still on the plan when the session ends some other way. Whoever next signs in at that address sees the trip, and it's then that tab's plan, as any link's would be. On a shared browser, close the other tabs and clear the history.
- If the browser lets the page store nothing, a reload on another screen loses the trip.

## Stet's parts
The page uses the starter's look, extra/data_table, icons, avatar, and the dialog, toasts, tooltips and combobox widgets. It leaves these:
- extra/sortable, for the lots. Their order comes from the minutes between them, which a drag would leave wrong.
- combobox, for picking a lot. A plain select keeps them in highway order, and opens no keyboard on a phone.
- tabs and menus. The screens are links, and the two-way and three-way choices are the look's segmented buttons.
- extra/data_table, for the night-by-night grid, which is a drawing. There's no part for charts.

## Putting it online
Stet's pages are experimental.

For a hosting service, run `stet release --verify --target x86_64-linux-gnu` and then `stet deploy docker`, which adds a Dockerfile and out/backup. Ship everything in out/, and give it these settings. `stet doc DEPLOY BACKUPS` has the rest.
- HOST=0.0.0.0 serves other machines, and PORT is 8080 by default. HOSTS lists the names that people call it by, separated by commas, such as notes.example.com or a router's nas.lan or nas.fritz.box. The server refuses any other, apart from an address or a local name such as localhost.
- STET_BEHIND_PROXY=https says that a proxy in front of it handles TLS. With no proxy, as on a local network, set it to `none`. Passwords and cookies then travel unencrypted.
- DATA is the folder that it saves in, which has to be on a disk that lasts. After the first start, set DATA_THERE=1, so that it won't start empty if that disk is missing. Back it up with `out/backup --from FOLDER --to NEW_FOLDER`, and never with cp.
- ADMIN_EMAIL and ADMIN_PASSWORD add an admin. Use an address that's yours, since its mail can reset the password. If no admin can sign in, a new address adds another.
- SMTP is the mail relay's HOST:PORT, and SMTP_LOGIN is user:password@HOST if it needs a login. MAIL_FROM is the sender's address, and SITE_URL is where a mail's links lead.
