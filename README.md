# When the Lot Fills

This web app helps a truck driver decide where to park for the night, on one highway. Drivers and attendants report whether a lot had space, and the app draws how each lot fills through the evening. A driver enters a starting lot, a departure time and the driving minutes that they have left. The app then shows the farthest lot that usually has space when they'd arrive, and the last good fallback before it.

SPEC.md is the brief. NOTES.md has the rules that must always hold, and the smaller ones that aren't given here.

## Try it
You need Stet, the language that it's written in, and Node 22.15 or later. Start the server from this folder.

    ADMIN_EMAIL=you@example.com ADMIN_PASSWORD=a-password stet run --watch

1. Wait until it prints `Open http://127.0.0.1:8081`, and open that address.
2. Sign in as `you@example.com`, with the password `a-password`.
3. Press **Set up the highway**, and then **Load a sample highway**. That adds nine lots in Nebraska, with made-up reports for the last two weeks. It's only offered while there are no lots.
4. Press **Plan**, and choose Gretna Gateway as the **Starting lot**.
5. Enter 7:00 PM under **Leaving at**, and 180 under **Driving minutes left**.

The plan appears as two road signs, which say the same on any day.

| Sign | Lot | Arrive | Drive | To spare |
|-|-|-|-|-|
| Aim for | Sandhill Truck Haven | 9:40 PM | 2 h 40 min | 20 min |
| Fallback | York Water Tower | 8:15 PM | 1 h 15 min | 1 h 45 min |

So drive to Sandhill Truck Haven, and keep York Water Tower in mind as the last good place to stop before it. Under each sign, you can read how many of the reported nights had space at that hour, and any warnings. Those depend on the day. **The road ahead** then shows why the other lots were passed over. If it's between 7:10 PM and 1 AM in Gretna, which is on Central time, a notice also says that the departure has passed.

Press Ctrl-C to stop the server. It saves in the folder data/, so delete that to start afresh.

## Using it
- A **driver** plans a trip under Plan, where they can add one break. They see how each lot fills under Lots, and say whether it had space under Report. Anyone can join as a driver, with a code that's mailed to them. `stet run` prints that mail instead of sending it.
- An **attendant** works at a lot, and their reports there outrank the drivers'.
- An **operator** lists the lots, the minutes between them and their attendants under Highway, and removes false reports under Review.
- An **admin** makes operators under People. Admins can demote or disable each other. With no settings the server still starts, but has no admin.

A report is about one time, or about a **stretch** of hours that ends at a time called Until. Monday to Thursday nights are **weeknights**, and the rest are **weekend nights**. A plan also judges a lot by its **like nights**, which are those of the same kind as the night when the driver would arrive, by that lot's clock. A lot's **latest word** is the last news of it, such as "7 PM: Full, says an attendant".

## Limits
### Trusting the reports
- Nothing can tell whether a report is true. An operator can find a person's reports under Review, by name or address, remove them a page at a time, and disable that person.
- Each account has its own say, so someone with several can outvote other drivers about the last 24 hours, wherever no attendant reported.
- A few minutes settle a whole hour. An attendant's "space" until 9:05 PM outranks the drivers who saw the lot full at 9:20.
- The warning that a lot is full tonight ends once a later hour counts as having space, even on one driver's word. It also ends at noon, when a new night begins.
- A lot's headline, such as "Often full from 9 PM", can rest on one night, and can span hours that nobody reported. Check the chart beside it.

### Planning
- Choosing a lot at either end of the highway sets the direction, and choosing another lot doesn't set it back. Check the direction after you correct a slip.
- Now goes by the phone's clock. If that's wrong, so is every arrival.
- The page can't notice the same time being chosen again in a picker, as on a phone, or the same starting lot. It keeps the old departure, and says so once that has passed. To enter the time afresh, press Now and then pick it.
- On the night that the clocks go forward, an arrival just before 2 AM gets no warning about a lot that's often full at 3 AM.
- A trip is in the page's address, so the browser's history keeps it after its driver signs out. So does a tab that's still on the plan when the session ends some other way. Whoever next signs in at that address sees the trip, and it becomes that tab's. On a shared browser, close the other tabs and clear the history.
- If the browser lets the page store nothing, a reload on another screen loses the trip.
- A phone hides the figures of a chart that has over 12 hours, and on a slightly wider screen they can run together.

### Reporting and setting up
- Until stays filled in after a stretch is sent. Clear it before a single report, or you'll send another stretch, which can replace the first with no Undo.
- Under Highway, Backspace in an empty "Add an attendant" box takes the last attendant off that lot at once, with no question or Undo.
- Two lots' names can look alike, if they differ only by an extra space between words.
- If a lot's time zone is corrected during the evening, a report from before that can stay its latest word, ahead of a newer one.

## What's proved, and what's only tested
A proof covers every input, while a test covers the cases that it tries. These commands check both, and take about ten minutes.

    stet prove --thorough
    stet test --thorough --scripts

### Proved
The proofs are about the server's answers and what it saves, and not about the page. They cover calls that don't panic, and take Stet's store, sign-in and time zone data on trust.

#### Plans
- A lot can be suggested if it's open, ahead of the driver, within their minutes, and had space on more than half of the nights reported for the arrival hour. If some of those are like nights, it needs more than half of them too. Like nights are weeknights for an arrival from Monday noon until Friday noon by the lot's clock, and otherwise weekend nights.
- The plan aims for the farthest such lot, and its fallback is the last one before that. It gives each whenever there is one.
- An arrival is the departure plus the drive, plus the break if the lot is beyond it, by that lot's clock. The lot is judged by the arrival that's shown. A break uses no driving minutes.
- The departure is the time of day that was entered, by the starting lot's clock, and the plan says if it's over ten minutes past. The plan gives its date just when that isn't today at the starting lot. Which day an entered time falls on is only tested, and so is a time that's entered around a change of the clocks.
- A plan lists every lot ahead, with the right figures for its arrival hour. Its figures for other hours are only tested. They give a suggestion its chart and its warning not to run late.

#### Counting
- A lot's figures come from just its reports that stand. Each night counts once per hour, as a weeknight or a weekend night, and the two kinds add up to all nights.
- Attendants' reports settle an hour, whatever the drivers say. Among equals the majority wins, and a tie is full.
- The counting goes through anonymous votes, which no change can put out of step with the reports. The server also checks the votes that another release saved, and that check misses nothing.
- From noon until 6 AM by its own clock, a lot's latest word is the night's last reported hour, if that counts as full. Otherwise it's the newest reported hour out of this one and the three before it, if any.

#### Reports
- A report is saved as it was sent, in its sender's name, with their rank at that lot, and under the hour that the lot's clock showed. It replaces their own for that lot and hour, and no other.
- A lot's attendants and the operators can go back 30 days, and anyone else 24 hours. Within that, an open lot refuses a report only if the clocks skipped its time, or its sender has one from a later minute of that hour.
- A stretch runs from its start to the next time that the lot's clock shows its Until, which is at most 16 hours on. Each hour that it touches gets one report, at the stretch's last minute there, unless its sender has one from a later minute of that hour, which is kept. The new reports replace their own for that lot and those hours, and no others. The reply says how many were replaced, how many later ones were kept, and how many of the saved hours count the other way.
- Once its two times are accepted, an open lot refuses a stretch only if it starts too far back, has a minute that hasn't begun, or has no hour without a later report of its sender's. That valid times are accepted is only tested.
- People can withdraw or undo only their own reports. Withdrawing, undoing or removing takes away just the reports that were named.

#### The highway
- Adding a lot or editing a drive saves the minutes that were entered, and changes no drive that doesn't cross that spot. That the spot is between two neighbors, and that a valid change is accepted, are only tested.
- Editing or removing a lot moves no other. Removing one takes its own reports and no others, and leaves no attendant posted there.

#### What nobody can do
The server also checks these on every change.
- Nobody but an operator can change the highway, post attendants, set someone else's name or remove their report.
- Nobody can make or alter a report in another's name, or save one for a time that hasn't come, at a closed lot, under the wrong hour or with the wrong rank.
- Nobody but a lot's attendants and the operators can report on it over 24 hours back.
- No report is replaced by one that its sender saw in an earlier minute.

#### Privacy
- Plans, the list of lots, their charts and their nights don't show who reported, apart from whether it was an attendant or a driver. At a lot with one attendant, that does tell who it was. src/privacy.stet lists the queries that this covers.
- The reply to a report or a stretch has nothing from other people's reports but what its hours count as. For a single report, that includes whether it's an attendant's word.
- An attendant is told of just their own posts.

### Checked on every change
The server refuses a change that would break one of these.
- No two lots are in the same place, and each has a time zone that exists.
- Nobody has two reports for one lot and hour. That's only proved of sending one or a stretch.

### Only tested
- Other drivers and attendants can't tell who made a report from their own list, or from a refusal. The compiler checks that only two functions in src/access.stet and the rules can open a report, but that doesn't hide its author. So a test compares every reply when one driver or another reported. Nothing compares how long a reply takes.
- Someone who is signed out is refused everything but joining, signing in and resetting a password. Only operators can list people, their addresses and everyone's reports, and only admins give roles.
- A driver's role ranks below an operator's, which the proofs about operators rely on.
- Posting an attendant, or taking one off, changes the right person at the right lot. The proofs about attendants go by whoever is posted.
- The list of lots has every lot.
- A lot's name, zone and closing are saved as they were entered. No two lots share a name, and a new lot's drives are within their limits.
- The server refuses a break that's out of range or has a part missing.
- In a report or a stretch, a time that came twice when the clocks went back is read as NOTES.md says.
- A stretch that's refused, or cut short by a crash, leaves nothing half saved. It's one change to the store, and so is its Undo.
- The sample's lots fill later at weekends, and it gives the plan that's shown above.
- The night-by-night grid and the lists of reports are right, and each refusal gives the right reason.
- The page shows the right figures, charts and warnings. A plan is for the departure that was last entered, and a trip lasts in its tab until its driver signs out. A report is sent for the time in its fields, and nobody who has been thanked is warned as they leave. A few of these tests need Chromium, as to see what fits on a phone.
- The rules hold when people act at once, and through crashes, lost replies, old screens and restarts. Each race runs for about 200 timings and orders.
- The server agrees with a plain model of the rules. src/model.tests plays random edits, reports, stretches and restarts on both, and compares the charts, the plans and the latest words.

## Speed
These are typical times for today's build, measured by hand on January 9, 2027, with 60 lots and one caller on the same machine.

| | 40,000 reports | 520,000 reports |
|-|-|-|
| Planning past every lot | 6 ms | 6 ms |
| Listing the lots | 6 ms | 6 ms |
| Saving the longest stretch, which touches 17 hours | 2 ms | 2 ms |
| Listing a page of Review | 3 ms | 40 ms |
| Searching under Review | 12 ms | 180 ms |
| Starting the server | 0.2 s | 1.5 s |
| The server's memory | 50 MB | 240 MB |

Review goes through every report, and an open Review screen asks again every two seconds.

## Reading the code
Begin with share/verdicts.stet, which says whose word settles an hour, and src/planner.stet, which chooses where to stop. Then read src/state.stet for what's saved and its rules. The screens are in site/src/. AGENTS.md says where the rest is, including each feature's tests.

## Stet's parts
The page uses the starter's look, extra/data_table, icons, avatar, and the dialog, toasts, tooltips and combobox widgets. It leaves out these parts.
- The lots don't use extra/sortable. Their order comes from the minutes between them, which a drag would leave wrong.
- Picking a lot doesn't use the combobox. A plain select keeps them in highway order, and opens no keyboard on a phone.
- There are no tabs or menus. The screens are links, and the two-way and three-way choices are the look's segmented buttons.
- The night-by-night grid doesn't use extra/data_table, since it's a drawing. There's no part for charts.

## Putting it online
Stet's pages are experimental. Nobody has yet tried `stet release --verify`, `stet deploy docker` or out/backup on this app, so try a backup before you rely on one.

For a hosting service, run `stet release --verify --target x86_64-linux-gnu` and then `stet deploy docker`, which adds a Dockerfile and out/backup. Ship everything in out/, and give it these settings. `stet doc DEPLOY BACKUPS` has the rest.
- HOST=0.0.0.0 serves other machines, and PORT is 8080 by default. HOSTS lists the names that people call it by, separated by commas, such as notes.example.com or a router's nas.lan or nas.fritz.box. The server refuses any other, apart from an address or a local name such as localhost.
- STET_BEHIND_PROXY=https says that a proxy in front of it handles TLS. With no proxy, as on a local network, set it to `none`. Passwords and cookies then travel unencrypted.
- DATA is the folder that it saves in, which has to be on a disk that lasts. After the first start, set DATA_THERE=1, so that it won't start empty if that disk is missing. Back it up with `out/backup --from FOLDER --to NEW_FOLDER`, and never with cp.
- ADMIN_EMAIL and ADMIN_PASSWORD add an admin. Use an address that's yours, since its mail can reset the password. If no admin can sign in, a new address adds another.
- SMTP is the mail relay's HOST:PORT, and SMTP_LOGIN is user:password@HOST if it needs a login. MAIL_FROM is the sender's address, and SITE_URL is where a mail's links lead.
