# Notes

## Open questions
None.

## Rules that must always hold
Who may do what:
- Nobody sees or changes anything without signing in. Anyone can join, as a driver, with any number of accounts.
- A **driver** can plan a stop, see how every lot fills, report on any open lot, and see and withdraw their own reports.
- An **attendant** is someone whom an operator has posted at a lot. Their reports are an attendant's at that lot, and a driver's anywhere else.
- Only an **operator** can change the highway, its lots and the minutes between them, post attendants, or remove someone else's report. Operators also invite and disable drivers.
- An **admin** is an operator who also gives out roles.
- Nobody can find out where a driver has been, apart from that driver and the operators. The limit is a shared browser: a trip is in the page's address, so the browser's own history keeps it, and so does a tab that's left on it.

Reports:
- Nobody reports in someone else's name, or alters someone else's report.
- A report is for the time that its sender entered.
- Nobody reports on a time that hasn't come yet.
- Nobody but a lot's attendants and the operators can report on it more than 24 hours back.
- Nobody has more than one say about a lot in one hour of one night.
- Nobody's report is replaced by one that they saw in an earlier minute.
- Nobody who has been thanked for a report is told that it may not be saved.
- A stretch changes nothing but its sender's reports, at that lot, for hours that it touches.
- A stretch that's refused, or cut short by a crash, leaves nothing half saved.
- An attendant's report outranks any number of drivers' for the same lot and hour.
- Each night counts once per hour, however many people reported.
- At every lot and hour, each night that counts is of exactly one kind, so the figures for weeknights and weekend nights add up to those for all nights.
- What's drawn and suggested comes from just the reports that stand: one that's withdrawn or removed stops counting.

Suggestions:
- A plan is for the departure that the driver last entered.
- A driver is never sent to a lot that's beyond their remaining minutes, behind them, or closed.
- A suggested lot had space on more than half of the nights reported for the hour when the driver would arrive, and on more than half of the like nights among them if there are any. A lot that has no reports for that hour is never suggested.
- The suggestion is the farthest such lot, and the fallback is the last such lot before it.
- A lot is judged by the very arrival that the driver is shown, with the break included.

## Other rules
- A night runs from noon to noon, so 1 AM on Saturday belongs to Friday night. An hour is an hour on the clock: 8:00 to 8:59.
- Monday to Thursday nights are **weeknights**, and Friday to Sunday nights are **weekend nights**. A lot's **like nights** are those of the same kind as the night when the driver would reach it, by its own clock.
- Each lot has a time zone, and every time is shown and entered as the clock reads at that lot. Changing a lot's zone doesn't move its reports.
- Drivers can go either way along the highway, and the minutes between two lots are the same in both directions.
- A lot that takes exactly the remaining minutes to reach is within them. A suggestion that leaves under 15 minutes to spare says so.
- A departure time means the one from six hours before it's entered up to 18 hours after. The plan then stays about that departure, however old it grows, and says so once it has passed, with its day if that wasn't today at the starting lot. When the clocks go back, a time that comes twice means the nearer one, and when they go forward, a skipped 2:30 means 3:30.
- Typing any part of a time enters it afresh, even if the field already showed it. Tabbing through the field, changing the driving minutes or reloading doesn't.
- A driver may add one break, of 1 to 600 minutes, after 1 to 1,440 minutes of driving. While either is missing or out of range, the screen says what to enter and suggests nothing, and the server refuses such a break.
- Every lot beyond that much driving is reached later by the break's length, and one at exactly that drive is reached before it. A break uses no driving minutes. The road ahead shows it in its place, if it begins before the driving minutes run out.
- A break's fields are hidden until they're asked for. It lasts as the rest of the trip does, until it's taken off. A link that doesn't mention a break has none.
- In one tab, the whole trip lasts through any mix of reloads and screens, and Plan, the logo and "Back to the start" all lead to it. It ends when its driver signs out, and Plan never brings it up for someone else.
- Opening an address that has a trip makes that the tab's trip. One that has none shows a blank form, and leaves the tab's trip alone until something is entered.
- Choosing a starting lot sets the departure to now, unless the driver typed a time.
- The Report screen starts at an attendant's lot only if they're posted at just one. It opens on Right now from the menu, and on Earlier from a lot's "Report an earlier time".
- Changing the lot keeps Earlier, the date and both times, which then go by the new lot's clock and limit. A reload or Back stays on Earlier, with that day's date and both times blank.
- A lot's attendants and the operators may report on it up to 30 days back, and anyone else up to 24 hours, inclusive. An older report is refused with a message that gives the limit, which the Report screen also gives under Earlier. A report that's saved stands, however old it was.
- A second report by the same person, for the same lot and hour, replaces their first if it was seen in the same minute or later. Otherwise it's refused, with a message that gives the first one's time and says to withdraw it. When the clocks go back, that goes by which was really seen later, and a typed time that came twice means the first.
- Under Earlier, anyone may add an **Until** time, which is blank each time Earlier is opened. The **stretch** runs from the date and time entered up to but not including Until, in whole minutes by the lot's clock. An Until that's no later in the day than the start is on the next day. One that's half typed sends nothing, and the screen says to finish or clear it.
- A stretch saves a report for each hour that it touches, in place of the sender's own for that lot and hour. Each is timed at the stretch's last minute in its hour, and is then listed, counted and withdrawn like any other. But if the sender has a report from a later minute of an hour, that stands, and the stretch saves just its other hours.
- A stretch is refused if it's over 16 hours on the clock, with a message that gives the limit. It's also refused if the clocks skipped its start or its Until, if its last minute hasn't begun, or if it starts further back than its sender may go, even if its first report wouldn't be. One that their later reports leave with no hour to save is refused as a single report would be.
- An hour that the clocks skip gets no report from a stretch. One that they repeat gets one, at the last minute that the stretch really spent in it. A start or an Until that came twice means the first.
- The reply to a stretch gives its start and its Until, and then how many of the sender's reports it replaced, for how many hours their later report stands, and how many of the hours that it saved count the other way. If it replaced none it offers Undo, which withdraws together those of its reports that still stand.
- Once someone has been thanked, they can reload, close the tab or sign out at once, which ends the offer of Undo. Leaving while a report or an Undo is still on its way brings a warning.
- A lot's latest word is its newest reported hour, out of this one and the three before it. But if the last hour reported in the current night counts as full, that stays the latest word until at least 6 AM by the lot's clock. Once a "Had space" lapses, an earlier full doesn't come back.
- An attendant has their rank for the 30 days before they were posted, too. An operator has a driver's rank wherever they aren't posted.
- A report keeps the rank that it was made with, even if its author is later posted or taken off. A disabled person's reports stand until an operator removes them.
- Within one hour, an attendant outranks a driver whatever the minutes, for the warning too: an attendant's 7:05 "space" hides a driver's 7:55 "full".
- Among reports of the same rank the majority wins, and a tie counts as full.
- Each account has its own say, so someone with several can outvote other drivers about the last 24 hours, wherever no attendant reported.
- Old nights never stop counting, and tonight counts for the hours that have been reported.
- One night is enough for a suggestion. One that rests on one or two like nights, or on none, says so.
- Both suggestions, and each lot on the road ahead, give the like nights beside the figure for all nights, if there are any. A lot that fails only on like nights names their kind, as in "Usually full on weeknights", and isn't green.
- A suggestion's chart draws like nights, or all nights if the arrival hour has no like ones, and says which.
- A suggestion warns not to run late if that night's next hour was full on half or more of all its nights, or of its like nights. An arrival in the 11 AM hour gets no warning about noon, since that begins another night.
- The list of lots and each lot's screen offer All nights, Weeknights and Weekends, and each starts on All nights. The charts and their headlines follow the choice. The hours that are drawn, the latest word and the night-by-night grid don't.
- A lot that's full tonight is still suggested if its nights say so, with a warning while that's its latest word.
- The starting lot is never suggested. If no lot ahead is promising, the app says to think about staying, and names the kind of night if that alone ruled a lot out.
- People choose their own names, so operators see each one's address too. Under Review, a whole address finds just that person's reports.
- A closed lot keeps its history, and takes no reports.
- No two lots have the same name, and a drive between neighbors is entered as 1 to 1,440 minutes.
- The sample only loads on an empty highway, and replaces the highway's name and direction. Its reports are in the name of the operator who loads it, who becomes the attendant at five of its lots. Its lots fill later at weekends.
- Removing a lot removes its reports and its attendants' posts. The minutes between the other lots stay as they were.
