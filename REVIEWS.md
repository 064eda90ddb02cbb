# Reviews

## 2027-01-09, at 9249d44
In the cases below, Ash, Birch and Cedar are 60 minutes apart on Central time. Pat attends all three, Ann is a driver, and the year is 2027.

### Bug
**Typing yesterday's departure time again gives yesterday's plan.** Seen in Chromium, with real keys.
- Input: in the 10 PM hour, Cedar had space on February 20 and 21 (weekend nights) and was full on February 22 (a weeknight). Birch had space at 9:10 PM on February 22. At 6 PM on Sunday, March 7, Ann plans from Ash with 150 minutes, and types `8` `0` `0` `P` in Leaving at. At 6 PM on Monday, in the same tab, she chooses Ash again, types the same four keys, and enters 140 minutes.
- Right answer: aim for Birch, with Cedar "Usually full on weeknights". NOTES.md says that a departure time means the one from six hours before it's entered up to 18 hours after, which is Monday at 8 PM. She does get that if she types `0` `8` `0` `0` `P`.
- What it did: it aims for Cedar, with "Space on 2 of 2 weekend nights". It also says "This plan is for leaving at 8:00 PM, which has passed. If you're still there, press Now.", though it's two hours before 8 PM. It names no day, and Now would plan for 6 PM. It does the same after a reload.

### For the owner to decide
These follow the rules in NOTES.md, but each could hurt someone. All were tried.
1. **An attendant can't log the night once they've reported that it's over** (the first open question). Pat presses Has space at 5:10 AM, then sends full from 8:20 PM until 5:10 AM. It's refused with "Withdraw it first", though the two don't overlap. If Pat does withdraw it and sends again, the true report is gone, and the latest word is "5 AM: Full, says an attendant".
2. **Until stays filled in after a stretch is sent.** Pat sends full from 8:20 PM until 5:00 AM, then changes just the time to 7:30 PM and presses Has space. All nine reports become "space". The reply says that it replaced nine, but there's no Undo.
3. **A few minutes of a stretch settle a whole hour.** Pat reports space at Cedar from 5:00 PM until 9:05 PM, and two drivers saw it full at 9:20. The next night a driver is sent there for 9:45 PM, with no warning that it fills.
4. **One driver can silence an attendant's warning.** Pat reports Cedar full at 7:59 PM, and a driver reports space at 8:00. A plan made at 8:02 aims for Cedar, and says nothing of its being full tonight.
5. **Two extra accounts can turn a night with two presses.** Ann reports Cedar full from 8 PM until 5 AM, and two new accounts send the same stretch as space. With no other nights reported, Cedar is then suggested.
6. **"Says an attendant" gives away who reported** at a lot that has only one. The rule about privacy covers just drivers, but README.md said that the replies are the same whoever reported.
7. **Two lots can look as if they have one name.** "Pilot Exit 9" is accepted again with two spaces after "Pilot", and the list to pick from shows both alike.

### What else was tried, with nothing found
- The built server: a stranger, a driver calling operators' exports, one stretch repeated eight times at once, undoing another's stretch, odd times, and an ADMIN_EMAIL that's already a driver's. It was killed while twelve people saved stretches, and afterward each stretch was whole and none that it had answered was lost.
- With 60 lots and 149,000 reports, a plan took 9 ms and a search under Review 45 ms. Removing a lot with 40,000 reports took 0.4 s.
- The page on a bad network: correcting a report while the first is in flight, leaving the screen meanwhile, outages from 20 seconds to 3 hours, a lost reply and then the same press hours later, and Undo while offline or after a restart.
- The page otherwise: double presses, half-typed times and dates, odd numbers and links, dialogs left open while another operator edits, a selection under Review across a search, joining with an invited address, Now in twelve time zones, and a long name with markup on a phone.
- Changes of the clocks were only read through, in the code and its tests.
