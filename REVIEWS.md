# Reviews

## 2027-01-09, at c4d82af
Two bugs, both on the page. I found no wrong score, lost signature or leak in the server's replies.

I ran the built server, and Chromium at 320 to 1,440 pixels wide. I tried:
- Strangers and each role, odd text, the limits of 100 builds and 200 entries, and a closed event.
- Results, rulings, fixes, proposals and sent vehicles that are overtaken while on screen, a double click on Accept, a reload, and being taken off a team while reading.
- Eight callers signing, publishing and sending at random, with two `kill -9`s. All 1,524 accepted signatures were kept, the scores matched a separate count, and no notes reached an outsider.
- Yards of up to 100 by 100 with 51 rounds, where the slowest query took under 0.2 seconds, and a printed record of six pages.

### Bugs, worst first
**1. On a phone, an organizer can't read the address of someone who asks to join a team.**
- Input: two people make accounts with the name "Ines Okafor", one as ines.okafor@northwind-motors.net and one as ines.okafor@northwind-motors.com. Both ask to join V1's team. An organizer opens To do or People at 390 pixels wide.
- Right answer: each request shows its whole address. Anyone can join under any name, so the address is the only thing that says who is asking. Accepting lets them sign for the team and read its failures, which SPEC.md keeps to the two teams and the officials.
- What it did: the two requests look the same, and both read "ines.okafor@northwind-mo…". I accepted the first, and the .net account then read the notes of V1's failure. The table under People has both addresses whole, but doesn't say which request is whose. At 800 pixels and up, the requests are whole.

**2. On a laptop, a round cuts each bay's name to about nine characters.**
- Input: give C1, C2 and C3 the bays "North yard, bay 1", "North yard, bay 2" and "Hall B, bay 12", which are well within the 40 characters allowed. Publish V1–C1, V2–C2 and V3–C3, and open Rounds at 800, 1,024 or 1,440 pixels wide.
- Right answer: each bay's name is whole, since that column tells a driver where to go.
- What it did: the bays read "North yar…", "North yar…" and "Hall B, ba…", though the rows have room to spare, and hovering shows no more. To do and the proposal cut them too. At 768 pixels and below, those three screens show them whole.

### For the owner to decide
I saw each of these. None breaks a stated rule.
- **A vehicle whose charger breaks down sits out the round.** With V2–C2 published and C2 not ready, V2 can't be sent to the empty C3. This is the open question in NOTES.md.
- **A canceled retest strands both machines.** V4–C3 was published as a retest, and V4's team canceled the request. Nothing had been run, but C3 could take no other vehicle, and V4 could go to no other bay, until the next round.
- **Trying the sample erases the event's name, venue and dates, with no warning.** I saved a heading, loaded the sample and cleared it, and the heading was gone. NOTES.md says so, but the page doesn't.
- **A person's name can't be corrected once they have an account,** though NOTES.md says that names can be. A slip is printed on every record that they sign. The first organizer is always "Organizer", so their rulings name nobody.
- **An organizer can rule for their own team,** by leaving it, ruling and rejoining. You've decided to trust organizers because the history names whoever signed, but the partner's record read only "Organizer, referee".
- **A reload loses a half-written sheet's five marks.** Only its notes are shown again, to copy.
- **A side that has signed 200 entries in a pairing can only confirm the other's version.** With no version of its own, it can't call the referee. It takes that side's own 200 signatures to get there.
- **The officials' alert has no limit.** With 20 vehicles, 14 chargers and a quarter of 210 tests failing at random steps, it ran 23 faults together, and pushed the grid off a phone's first screen.
