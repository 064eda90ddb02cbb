# Reviews

## 2027-01-09, at 9249d44
In the cases below, Ash, Birch and Cedar are 60 minutes apart on Central time. Pat attends all three, Ann is a driver, and the year is 2027.

### Bug
**Typing yesterday's departure time again gives yesterday's plan.** Seen in Chromium, with real keys.
- Input: in the 10 PM hour, Cedar had space on February 20 and 21 (weekend nights) and was full on February 22 (a weeknight). Birch had space at 9:10 PM on February 22. At 6 PM on Sunday, March 7, Ann plans from Ash with 150 minutes, and types `8` `0` `0` `P` in Leaving at. At 6 PM on Monday, in the same tab, she chooses Ash again, types the same four keys, and enters 140 minutes.
- Right answer: aim for Birch, with Cedar "Usually full on weeknights". NOTES.md says that a departure time means the one from six hours before it's entered up to 18 hours after, which is Monday at 8 PM. She does get that if she types `0` `8` `0` `0` `P`.
- What it did: it aims for Cedar, with "Space on 2 of 2 weekend nights". It also says "This plan is for leaving at 8:00 PM, which has passed. If you're still there, press Now.", though it's two hours before 8 PM. It names no day, and Now would plan for 6 PM. It does the same after a reload.

### For the owner to decide
These follow the rules in NOTES.md, but each could hurt someone. All were tried.
1. **An attendant can't log the night once they've reported that it's over** (the first open question). Pat presses Has space at 5:10 AM, then sends full from 8:20 PM until 5:10 AM. It's refused with "Withdraw it first", though the two don't overlap. If Pat does withdraw it and sends again, the true report is gone, and the latest word is "5 AM: Full, says an attendant".
2. **Until stays filled in after a stretch is sent.** Pat sends full from 8:20 PM until 5:00 AM, then changes just the time to 7:30 PM and presses Has space. All nine reports become "space". The reply says that it replaced nine, but there's no Undo.
3. **A few minutes of a stretch settle a whole hour.** Pat reports space at Cedar from 5:00 PM until 9:05 PM, and two drivers saw it full at 9:20. The next night a driver is sent there for 9:45 PM, with no warning that it fills.
4. **One driver can silence an attendant's warning.** Pat reports Cedar full at 7:59 PM, and a driver reports space at 8:00. A plan made at 8:02 aims for Cedar, and says nothing of its being full tonight.
5. **Two extra accounts can turn a night with two presses.** Ann reports Cedar full from 8 PM until 5 AM, and two new accounts send the same stretch as space. With no other nights reported, Cedar is then suggested.
6. **"Says an attendant" gives away who reported** at a lot that has only one. The rule about privacy covers just drivers, but README.md said that the replies are the same whoever reported.
7. **Two lots can look as if they have one name.** "Pilot Exit 9" is accepted again with two spaces after "Pilot", and the list to pick from shows both alike.

### What else was tried, with nothing found
- The built server: a stranger, a driver calling operators' exports, one stretch repeated eight times at once, undoing another's stretch, odd times, and an ADMIN_EMAIL that's already a driver's. It was killed while twelve people saved stretches, and afterward each stretch was whole and none that it had answered was lost.
- With 60 lots and 149,000 reports, a plan took 9 ms and a search under Review 45 ms. Removing a lot with 40,000 reports took 0.4 s.
- The page on a bad network: correcting a report while the first is in flight, leaving the screen meanwhile, outages from 20 seconds to 3 hours, a lost reply and then the same press hours later, and Undo while offline or after a restart.
- The page otherwise: double presses, half-typed times and dates, odd numbers and links, dialogs left open while another operator edits, a selection under Review across a search, joining with an invited address, Now in twelve time zones, and a long name with markup on a phone.
- Changes of the clocks were only read through, in the code and its tests.

## 2027-01-09, at 5fb582e
This looked where the review above didn't, with the same lots and people. The code hasn't changed since, so that review's bug and cases still stand.

### Bugs
Both were seen in Chromium, against the built server, and again in a scene.

1. **A report that's been saved is said to be unsaved, for as long as Undo is offered.**
   - Input: Ann presses Lot is full at Birch, and reads "Thanks. Birch was full in the 6 PM hour." Two seconds later she reloads the page, closes the tab or presses Sign out. A stretch does the same on a reload.
   - Right answer: she leaves at once with no warning, since the report is saved and she's been thanked. She does if she waits 12 seconds first, or if the report replaced another and so has no Undo.
   - What it did: the browser asks "Leave site?". The next page then says "Your last change may not have been saved before you left. Please check.", and doesn't take that back. After a closed tab, she's told so on her next visit, two hours later. Sign out shows "Signing out. Please keep this page open while your changes are sent." for eight seconds, with nothing to send. So a driver who reports and closes the page gets the same warning as for a report that may really be lost.
2. **A reload on any other screen loses the trip and its break.**
   - Input: Ann plans from Ash with 150 minutes, and a break of 30 minutes after 90. She presses Report, reloads the page, and presses Plan.
   - Right answer: the same trip. NOTES.md says that a break "lasts as the rest of the trip does, through a reload or a visit to another screen, until it's taken off". It does last through either one alone.
   - What it did: the form is blank, with "Choose your starting lot". The lot, the departure, the minutes and the break are all gone.

### For the owner to decide
Each was tried, and could hurt someone.
1. **One driver's press can take a lot's evening out of its headline.** Pat reports Birch full from 9 PM until midnight on 12 nights, with space before and after. The headline is "Often full from 9 PM until 12 AM". Ann reports it full from 6 AM until 10 AM on one day, and it becomes "Often full from 6 AM". A headline also spans hours that nobody reported: full at 1:10 PM and 11:10 PM, and space at 12:10 AM, give "Often full from 1 PM until 12 AM".
2. **A report about earlier is easily sent as one about now.** Under Earlier, Ann enters last night from 9 PM until 11 PM, and then corrects the lot to Cedar. The form goes back to Right now, and Lot is full marks Cedar as full tonight. A lot's "Report an earlier time" link also opens on Right now.
3. **A slip in choosing the starting lot turns the driver round.** Ann is Eastbound, picks Cedar by mistake, and then picks Birch. The direction is now Westbound, and she's told to aim for Ash, which is behind her. NOTES.md doesn't say that a lot at either end sets the direction.
4. **On a shared browser, the next person sees where a driver was.** Ann plans a trip and signs out. Bo presses Back and signs in, and has her starting lot and departure on his screen. It comes from the browser's history, but NOTES.md says that nobody can find that out.
5. **One Backspace too many takes an attendant off their lot.** Under Highway, Backspace in an empty "Add an attendant" box removes Pat at once, with no question or Undo.
6. **A lot that filled just before noon gets no warning just after.** Pat reports Birch full at 11:58 AM. A plan made at 12:02 PM aims for it at 1:02 PM, and says nothing of that.
7. **Now goes by the phone's clock.** If that's an hour fast, every arrival is judged an hour late. If it's an hour slow, the plan says to press Now, which changes nothing.
8. **A lot's figures can't always be read.** On a phone 390 wide, one stretch from 8:20 PM until 5:00 AM hides them all, under words that explain "each figure". At 660 wide, with 12 nights reported round the clock, they run into each other.
9. **Two rare cases of the clock.** On the night that the clocks go forward, an arrival at 1:55 AM gets no warning about a lot that's usually full at 3 AM, five minutes later. And if Birch is reported full at 8:10 PM and then corrected to Mountain time, Pat's Has space 20 minutes later leaves its latest word as "8 PM: Full".

### What else was tried, with nothing found
- Both changes of the clocks, with plans, Now, reports and stretches before, in and after the odd hour, and a lot in Arizona.
- Starting this build on data saved by the build before eddeda8. The kinds of night added up to the old figures at every lot and hour.
- A full disk, and a failing one, while a report was replaced, and then a power cut. The first report stood, and the page said that the second wasn't or mightn't be saved.
- Accounts: inviting again, an invitation that has expired or is disabled, two admins removing each other at once, a restart after the first admin is demoted or disabled, a changed password, and a press after the session has ended.
- 10,000 people and 57 lots, with which People and Highway each opened in half a second or less.
- Review's selection as new reports arrive and across pages, odd page numbers, withdrawing the last row of a page, and a time zone that's typed but not picked.
- Presses before the page's script has come, the slider and Now across a reload or Back, random steps from each screen, and `stet test --browser`.
- Not tried: `stet deploy docker`, and so out/backup, and the verifying in `stet release --verify`. They need extra tools that this toolchain doesn't have.
