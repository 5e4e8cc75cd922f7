# Notes

## Open questions
There are none.

## Rules that must always hold
| Who | Sees | Does |
|-|-|-|
| An observer, who is on no team | The grid, the counts, the standings, the teams and the rounds | Asks to join a team |
| An engineer, who is on one team | Also everything about their team's pairings, the faults that follow its machines, and its record | Submits, confirms and disputes results, calls the referee, asks for retests, and says whether a machine is ready |
| A referee | Everything | Rules on results, and invites or disables participants |
| An organizer | Everything | All that a referee does. Also enters teams and machines, puts people on teams, gives roles, publishes rounds and closes the event |

1. A result scores only when both sides have signed the same version, or a referee has ruled.
2. Nobody signs in someone else's name, or for a team that they aren't on.
3. Nobody signs for both sides of a result, even after changing teams.
4. A referee rules only on a result that's disputed or that they've been called to, and never on a pairing of the team that they're on or one that they've signed for a team.
5. A confirmed retest replaces the pairing's score. Until then the earlier score stands.
6. Nothing in a pairing's history is ever changed or removed.
7. Failure details reach only the two teams involved and the officials. Those are the steps, the notes, disputes, rulings and fixes.
8. A fault that follows a machine is shown only to its own team and the officials, since it tells of several partners' failures.
9. Only an organizer enters teams and machines, decides who is on a team, publishes a round or closes the event.
10. A machine never changes teams, and a team never changes sides.
11. No machine is in two places in one round.
12. Nothing is signed while the event is closed, and nothing on a team's record changes.
13. Two events that look the same to an observer get the same proposed pairs, given the same choices by the organizer.
14. No team or machine can be entered into the sample.

The sample event is the one exception to 2 and 6. It comes with the signatures of made-up people, can only be loaded while there are no teams, and can be cleared as a whole while the event is open. An event that didn't begin as the sample can't be cleared.

## Other rules
- Anyone with an account may observe, and anyone can make one unless `anyone_may_join` is false in share/joining.stet. Visitors see nothing.
- Passed or No pass isn't a failure detail. How many steps passed is one, since "2 of 5" would name the step that failed.
- Officials may be on teams, and then still see every rival's failures and rule on rivals' pairings. Organizers are trusted not to abuse changing teams, and the history names whoever signed.
- A team brings vehicles or chargers. A company that brings both enters two teams.
- Names can be corrected whenever the event is open.
- While the event is closed, no team or machine is added, changed or removed, its name, venue and dates stay, and the sample is neither loaded nor cleared. The page says so before there's a form to fill in, and a form that was already open is refused. Both say to reopen the event first. Accounts, roles, who is on which team and readiness can still change.
- Accept and Decline apply only to the request that the organizer was shown. If it has changed or been answered, nothing is saved.
- Each step is passed, failed or not reached. A step can only be not reached after a failure, a pair that didn't connect can't have delivered power, and a failure needs notes.
- A dispute is the other side's own version, with a reason. Until it's settled, either side may correct or withdraw its version, or accept the other's.
- A form stays open whatever is signed meanwhile. If the other side submits or withdraws first, its writer can turn a result into a dispute, or a dispute into a result, without entering it again.
- A side can call the referee only while its version is unanswered and no call is open. A ruling, a voiding and a request for a retest each need a reason, and a dispute has to differ from the version that it disputes. A correction needs neither.
- A call to the referee lasts until the test is settled or voided, or the side that called withdraws its version. The other side can't end it by withdrawing a dispute.
- A referee who has been called may rule on a result that the other side hasn't answered.
- A referee may rule any outcome, or void the test. Voiding leaves any earlier score as it was.
- A settled pairing takes a new result only after either team has asked for a retest. The team that asked can cancel that while no result is waiting to be settled. The retest replaces the score even if it's worse.
- Once a side has signed 200 entries in one pairing, it can't submit, dispute or ask for a retest there. It can still confirm, withdraw, cancel and call the referee, so an open test can always be settled.
- A person has one part in a pairing for good: its vehicle's side, its charger's, or referee.
- A fault follows a machine once the same step has failed with two partners, in results that score now.
- The standings, the grid and the rounds wrap a long machine's or team's name, and never cut it short. The standings don't scroll sideways. On a phone, the grid has only the codes.
- Rounds are advice. Any pair may record a result at any time.
- The reason for a cross-check names the machine, its partner in the failure and the first step that failed. Only the officials read it.
- The order of preference is strict. Among rounds that fill as many bays, a cross-check and a retest beat two untried pairs.
- The next round leaves out machines that aren't ready, pairs whose result is being signed, and pairs that the current round is still waiting for. A booking that was never run can come back a round later.
- A machine that has a history or has been in a round can't be removed, and its code is never given to another.
- Loading or clearing the sample resets the event's name, venue and dates, and starts the machines' codes again. Clearing keeps accounts, but takes everyone off their teams.
- While the sample is loaded, the page and the refusal to add a team or a machine both say to clear the sample first. A sample that was saved with additions keeps them until it's cleared, and the warning on clearing says that they go too.
