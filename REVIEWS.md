# Reviews

## 2027-01-09, at c4d82af
Two bugs, both on the page. I found no wrong score, lost signature or leak in the server's replies.

I ran the built server, and Chromium at 320 to 1,440 pixels wide. I tried:
- Strangers and each role, odd text, the limits of 100 builds and 200 entries, and a closed event.
- Results, rulings, fixes, proposals and sent vehicles that are overtaken while on screen, a double click on Accept, a reload, and being taken off a team while reading.
- Eight callers signing, publishing and sending at random, with two `kill -9`s. All 1,524 accepted signatures were kept, the scores matched a separate count, and no notes reached an outsider.
- Yards of up to 100 by 100 with 51 rounds, where the slowest query took under 0.2 seconds, and a printed record of six pages.

### Bugs, worst first
**1. On a phone, an organizer can't read the address of someone who asks to join a team.**
- Input: two people make accounts with the name "Ines Okafor", one as ines.okafor@northwind-motors.net and one as ines.okafor@northwind-motors.com. Both ask to join V1's team. An organizer opens To do or People at 390 pixels wide.
- Right answer: each request shows its whole address. Anyone can join under any name, so the address is the only thing that says who is asking. Accepting lets them sign for the team and read its failures, which SPEC.md keeps to the two teams and the officials.
- What it did: the two requests look the same, and both read "ines.okafor@northwind-mo…". I accepted the first, and the .net account then read the notes of V1's failure. The table under People has both addresses whole, but doesn't say which request is whose. At 800 pixels and up, the requests are whole.

**2. On a laptop, a round cuts each bay's name to about nine characters.**
- Input: give C1, C2 and C3 the bays "North yard, bay 1", "North yard, bay 2" and "Hall B, bay 12", which are well within the 40 characters allowed. Publish V1–C1, V2–C2 and V3–C3, and open Rounds at 800, 1,024 or 1,440 pixels wide.
- Right answer: each bay's name is whole, since that column tells a driver where to go.
- What it did: the bays read "North yar…", "North yar…" and "Hall B, ba…", though the rows have room to spare, and hovering shows no more. To do and the proposal cut them too. At 768 pixels and below, those three screens show them whole.

### For the owner to decide
I saw each of these. None breaks a stated rule.
- **A vehicle whose charger breaks down sits out the round.** With V2–C2 published and C2 not ready, V2 can't be sent to the empty C3. This is the open question in NOTES.md.
- **A canceled retest strands both machines.** V4–C3 was published as a retest, and V4's team canceled the request. Nothing had been run, but C3 could take no other vehicle, and V4 could go to no other bay, until the next round.
- **Trying the sample erases the event's name, venue and dates, with no warning.** I saved a heading, loaded the sample and cleared it, and the heading was gone. NOTES.md says so, but the page doesn't.
- **A person's name can't be corrected once they have an account,** though NOTES.md says that names can be. A slip is printed on every record that they sign. The first organizer is always "Organizer", so their rulings name nobody.
- **An organizer can rule for their own team,** by leaving it, ruling and rejoining. You've decided to trust organizers because the history names whoever signed, but the partner's record read only "Organizer, referee".
- **A reload loses a half-written sheet's five marks.** Only its notes are shown again, to copy.
- **A side that has signed 200 entries in a pairing can only confirm the other's version.** With no version of its own, it can't call the referee. It takes that side's own 200 signatures to get there.
- **The officials' alert has no limit.** With 20 vehicles, 14 chargers and a quarter of 210 tests failing at random steps, it ran 23 faults together, and pushed the grid off a phone's first screen.

## 2027-01-09, at 87bbc14
Two more small bugs, both on the page. I found no wrong score, lost signature or leak. The code is the same as in the review above, so I looked where that didn't.

I ran the built server and Chromium. I tried:
- Accounts: joining with an invited or a taken address, a referee acting on higher ranks, a reset link used twice, a new ADMIN_EMAIL, and restarting after the first organizer was disabled.
- A shared tablet: signing out with a half-written sheet, Back as the next person, and a second tab. Also a referee demoted while reading, and the HTML that the server draws for outsiders.
- Signing through 40 seconds offline, a `kill -9` and an ended session, and over plain HTTP on a local name. Each sheet was kept, and saved once.
- A yard of 41 by 30 with 80 people and 150 callers polling the board, where no signature took over 0.01 seconds. Also six histories of 190 longest notes, and a record of 14 pages printed from dark mode.

### Bugs, worst first
**1. On a phone, a long word in a machine's name pushes the charger and the navigation off a pairing's screen.**
- Input: enter a vehicle "eTruck_Prototype_B2_1250kW", which is 26 of the 40 characters allowed, and a charger "HyperCharger 400" in "Bay 9". Open their pairing in Chromium as a phone of 390 by 667 pixels.
- Right answer: both machines fit, as they do on Rounds. This is where an engineer checks whose charger it is before signing.
- What it did: the page was 450 pixels wide. The charger read "HyperC", and its code, team and bay were off the right edge. The bar with Scoreboard and To do was below the screen's bottom edge. "Elektrosattelzugmaschine" with "Hochleistungsladesäule" does the same, and so, by less, does "Prototype_B2_1250kW" with "HYC400_Series2". The button to record a result stays in view.

**2. The proposal says that no machine is waiting for a test when some are.**
- Input: with V1, V2 and C1 to C3 all ready, settle every pairing but V2–C1. Publish V2–C1, don't run it, and open the next round's proposal. Or, in a yard of one by one, press Leave out on the only pair.
- Right answer: nothing is proposed, as NOTES.md says, and the reason given is true: the remaining pairs are in the current round, or were left out. An organizer who is deciding whether to close the event could take this message to mean that every test has been run.
- What it did: both times it read "There's nothing to pair: no ready machines are waiting for a first test or a retest." V2 and C1 were ready and untried, and To do had them under "Your tests this round".

### For the owner to decide
I saw each of these. None breaks a stated rule.
- **A fault that a new build brought in points at the partners.** V1 passed with C1 on build 1, logged a fix, and then failed to authorize with C2 and C3 on build 2. Both of those pass with V2. The card read "V1 passed this step with C1, so look at what the partners below have in common", and didn't say that the pass was outdated. Only failures are marked so.
- **Two chargers in one bay are booked together.** With C1 and C4 both in "Bay 1", the proposal sent V2 and V1 there in the same round, with no warning.
- **With no mail relay, nobody but an organizer from ADMIN_EMAIL can get an account.** On a yard's own network, inviting is refused with "This site can't send email yet", and the log says that joining is off too. README.md describes running on a local network, but doesn't say that it still needs mail.
- **Faults cuts each failure's notes to one line.** At 390 pixels, the sample's read "TLS handshake ended with an …", so partners can't be compared without opening each pairing.
- **Leaving a half-written sheet loses its five marks,** as a reload does. One tap on Scoreboard and then Back is enough, and nothing asks first.
- **A company that brings both vehicles and chargers can't use its name for both teams.** The second is refused with "Another team has that name."
