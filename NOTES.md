# Notes

## Open questions
None.

## Rules that must always hold
### Who may do what
- Nobody sees or changes anything without signing in. Anyone can join, as a driver, with any number of accounts.
- A **driver** can plan a stop, see how every lot fills, report on any open lot, and see and withdraw their own reports.
- An **attendant** is someone whom an operator has posted at a lot. Their reports are an attendant's at that lot, and a driver's anywhere else.
- Only an **operator** can change the highway, its lots and the minutes between them, post attendants, or remove someone else's report. Operators also invite and disable drivers.
- An **admin** is an operator who also gives out roles.
- Nobody can find out where a driver has been, apart from that driver and the operators. The limit is a shared browser, as README.md explains.

### Reports
- Nobody reports in someone else's name, or alters someone else's report.
- A report is for the time that its sender entered.
- Nobody reports on a time that hasn't come yet.
- Nobody but a lot's attendants and the operators can report on it more than 24 hours back, and they can go back 30 days. Both limits are inclusive, and a stretch is judged by its start. The refusal gives the sender's limit, and so does the Report screen under Earlier.
- Nobody has more than one say about a lot in one hour of one night.
- Nobody's report is replaced by one that they saw in an earlier minute. Their **later report is kept**: a single report is refused, with a message that gives the later one's time and says to withdraw it. A stretch saves just its other hours, and is refused in the same way if it has none.
- Nobody who has been thanked for a report is told that it may not be saved. They can reload, close the tab or sign out at once, which ends the offer of Undo. Leaving while a report or an Undo is still on its way does bring a warning.
- A stretch changes nothing but its sender's reports, at that lot, for hours that it touches.
- A stretch that's refused, or cut short by a crash, leaves nothing half saved.

### Counting
- An attendant's report outranks any number of drivers' for the same lot and hour, whatever their minutes. So an attendant's 7:05 "space" hides a driver's 7:55 "full", in a warning too.
- Each night counts once per hour, however many people reported.
- At every lot and hour, each night that counts is of exactly one kind, so the figures for weeknights and weekend nights add up to those for all nights.
- What's drawn and suggested comes from just the reports that stand: one that's withdrawn or removed stops counting.

### Suggestions
- A plan is for the departure that the driver last entered.
- A driver is never sent to a lot that's beyond their remaining minutes, behind them, or closed. A lot that takes exactly those minutes to reach is within them.
- A suggested lot had space on more than half of the nights reported for the hour when the driver would arrive, and on more than half of the like nights among them if there are any. A lot that has no reports for that hour is never suggested.
- The suggestion is the farthest such lot, and the fallback is the last such lot before it.
- A lot is judged by the very arrival that the driver is shown, with the break included.

## Other rules
These are the ones that neither SPEC.md nor README.md gives.

### Nights and clocks
- A night runs from noon to noon, so 1 AM on Saturday belongs to Friday night. An hour is an hour on the clock: 8:00 to 8:59.
- Each lot has a time zone, and every time is shown and entered as the clock reads at that lot. Changing a lot's zone doesn't move its reports.
- When the clocks go back, a time that comes twice means the nearer one in a departure, and the first in a report or a stretch. The later of two reports is the one that was really seen later. A stretch gives the repeated hour one report, at the last minute that it really spent there.
- When the clocks go forward, a skipped 2:30 means 3:30 in a departure, and is refused in a report or at either end of a stretch. A stretch gives the skipped hour no report.

### Entering a trip
- Drivers can go either way along the highway, and the minutes between two lots are the same in both directions.
- A departure time means the one from six hours before it's entered up to 18 hours after. The plan then stays about that departure, however old it grows.
- Typing any part of a time enters it afresh, even if the field already showed it. Tabbing through the field, changing the driving minutes or reloading doesn't.
- Choosing a starting lot sets the departure to now, unless the driver typed a time.
- A driver may add one break, of 1 to 600 minutes, after 1 to 1,440 minutes of driving. Its fields are hidden until they're asked for. While either is missing or out of range, the screen says what to enter and suggests nothing.

### Keeping a trip
- In one tab, the whole trip, with any break, lasts through any mix of reloads and screens. Plan, the logo and "Back to the start" all lead to it. It ends when its driver signs out, and Plan never brings it up for someone else.
- Opening an address that has a trip makes that the tab's trip. One that has none shows a blank form, and leaves the tab's trip alone until something is entered.

### What a plan shows
- The starting lot is never suggested. If no lot ahead is promising, the app says to think about staying, unless the starting lot is closed. It names the kind of night if that alone ruled out an open lot.
- One night is enough for a suggestion. One that rests on one or two like nights, or on none, says so.
- A suggestion that leaves under 15 minutes to spare says so.
- A suggestion warns not to run late if that night's next hour was full on half or more of all its nights, or of its like nights. An arrival in the 11 AM hour gets no warning about noon, since that begins another night.
- A lot that's full tonight is suggested if its nights say so, with a warning while that's its latest word.
- Both suggestions, and each lot on the road ahead, give the like nights beside the figure for all nights, if there are any. A lot that fails only on like nights names their kind, as in "Usually full on weeknights", and isn't green.
- A suggestion's chart draws like nights, or all nights if the arrival hour has no like ones, and says which.
- The road ahead shows a break in its place, if it begins before the driving minutes run out. A lot at exactly that much driving is reached before the break.

### The Report screen
- It starts at an attendant's lot only if they're posted at just one. It opens on Right now from the menu, and on Earlier from a lot's "Report an earlier time".
- Changing the lot keeps Earlier, the date and both times, which then go by the new lot's clock and limit. A reload or Back stays on Earlier, with that day's date and both times blank.
- Under Earlier, anyone may add an **Until** time to send a stretch. It's blank each time that Earlier is opened. One that's half typed sends nothing, and the screen says to finish or clear it.
- A stretch runs up to but not including its Until, in whole minutes. Its 16 hours are counted on the lot's clock, and the refusal of a longer one gives that limit.
- The thanks for a stretch give its start and its Until, and then how many reports it replaced, how many later ones were kept, and how many hours count the other way.
- A report or a stretch that replaced nothing offers Undo. For a stretch, that withdraws together those of its reports that still stand.

### Ranks and history
- An attendant has their rank for the 30 days before they were posted, too. An operator has a driver's rank wherever they aren't posted.
- A report keeps the rank that it was made with, even if its author is later posted or taken off. A disabled person's reports stand until an operator removes them.
- Old nights never stop counting, and tonight counts for the hours that have been reported.
- The list of lots and each lot's screen offer All nights, Weeknights and Weekends, and each starts on All nights. Only the charts' figures and their headlines follow the choice.

### Running the highway
- People choose their own names, so operators see each one's address too. Under Review, a whole address finds just that person's reports.
- A closed lot keeps its history, and takes no reports.
- A drive between neighbors is entered as 1 to 1,440 minutes.
- The sample only loads on an empty highway, and replaces the highway's name and direction. Its reports are in the name of the operator who loads it, who becomes the attendant at five of its lots.
