# Notes

## Open questions
- Does "the fault could still be theirs" count as pointing at the partners? A card says it when the machine has no pass of the step, and none of those partners has a pass at all. The ticket keeps everything else about faults, so it's taken not to.

## Rules that must always hold
| Who | Sees | Does |
|-|-|-|
| An observer, who is on no team | The grid, the counts, the standings, the teams, the rounds, every build's number and name, and the builds of each result that scores | Asks to join a team |
| An engineer, who is on one team | Also everything about their team's pairings, the faults that follow its machines, its fixes, and its record | Submits, confirms and disputes results, calls the referee, asks for retests, logs fixes, and says whether a machine is ready |
| A referee | Everything | Rules on results, and invites or disables participants |
| An organizer | Everything | All that a referee does. Also enters teams and machines, puts people on teams, gives roles, publishes rounds, sends vehicles to bays and closes the event |

1. A result scores only when both sides have signed the same version, or a referee has ruled.
2. Nobody signs in someone else's name, or for a team that they aren't on.
3. Nobody signs for both sides of a result, even after changing teams.
4. A referee rules only on a result that's disputed or that they've been called to, and never on a pairing of the team that they're on or one that they've signed for a team.
5. A confirmed retest replaces the pairing's score. Until then the earlier score stands.
6. Nothing in a pairing's history is ever changed or removed.
7. Failure details reach only the two teams involved and the officials. Those are the steps, the notes, disputes, rulings and the reasons for retests.
8. A fault that follows a machine is shown only to its own team and the officials, since it tells of several partners' failures.
9. Only an organizer enters teams and machines, decides who is on a team, publishes a round, sends a vehicle to a bay or closes the event.
10. A machine never changes teams, and a team never changes sides.
11. No machine is in two places in one round.
12. Nothing is signed and no fix is logged while the event is closed, and nothing on a team's record changes.
13. Two events that look the same to an observer get the same proposed pairs, given the same choices by the organizer.
14. No team or machine can be entered into the sample.
15. A result is credited only to the builds that both sides signed for, or that the referee ruled, whatever is logged afterwards.
16. A fix's notes reach only its own team and the officials. Even partners don't get them.
17. Only someone on a machine's team logs a fix to it, in their own name. A fix is never changed or removed.
18. Every version and ruling names a build of each machine that exists when it's signed.
19. Sending a vehicle changes no result, no other bay and no earlier round.
20. From 320 pixels wide up, the address on a request to join, a bay's name and the names on a pairing's screen are whole.
21. What a fault's card says is true of the event. It only points at the partners if the machine both passed and failed that step on one build of its own, in results that score now.
22. What an empty proposal says is true of the event. It only says that no test remains if no pairing is untried, due a retest or being signed.

The sample event is the one exception to 2, 6 and 17. It comes with the signatures and a fix of made-up people, can only be loaded while there are no teams, and can be cleared as a whole while the event is open. An event that didn't begin as the sample can't be cleared.

## Other rules
- Anyone with an account may observe, and anyone can make one unless `anyone_may_join` is false in share/joining.stet. Visitors see nothing.
- Passed or No pass isn't a failure detail. How many steps passed is one, since "2 of 5" would name the step that failed.
- Officials may be on teams, and then still see every rival's failures and rule on rivals' pairings. Organizers are trusted not to abuse changing teams, and the history names whoever signed.
- A team brings vehicles or chargers. A company that brings both enters two teams.
- The event's, the teams' and the machines' names can be corrected whenever the event is open. A person's name can't be.
- While the event is closed, no team or machine is added, changed or removed, its name, venue and dates stay, and the sample is neither loaded nor cleared. The page says so before there's a form to fill in, and a form that was already open is refused. Both say to reopen the event first. Accounts, roles, who is on which team and readiness can still change.
- Accept and Decline apply only to the request that the organizer was shown. If it has changed or been answered, nothing is saved.
- Each step is passed, failed or not reached. A step can only be not reached after a failure, a pair that didn't connect can't have delivered power, and a failure needs notes.
- A dispute is the other side's own version, with a reason. Until it's settled, either side may correct or withdraw its version, or accept the other's.
- A form stays open whatever is signed meanwhile. If the other side submits or withdraws first, its writer can turn a result into a dispute, or a dispute into a result, without entering it again.
- A side can call the referee only while its version is unanswered and no call is open. A ruling, a voiding and a request for a retest each need a reason, and a dispute has to differ from the version that it disputes. A correction needs neither.
- A call to the referee lasts until the test is settled or voided, or the side that called withdraws its version. The other side can't end it by withdrawing a dispute.
- A referee who has been called may rule on a result that the other side hasn't answered.
- A referee may rule any outcome, or void the test. Voiding leaves any earlier score as it was.
- A settled pairing takes a new result only after either team has asked for a retest. The team that asked can cancel that while no result is waiting to be settled. The retest replaces the score even if it's worse.
- Once a side has signed 200 entries in one pairing, it can't submit, dispute or ask for a retest there. It can still confirm, withdraw, cancel and call the referee, so an open test can always be settled.
- A person has one part in a pairing for good: its vehicle's side, its charger's, or referee.
- A machine starts on build 1, "As entered", and each fix adds the next, up to build 100. A fix needs a name of up to 40 characters and notes of up to 2,000, and neither may be blank. Names may repeat. It leaves readiness as it was.
- Who logged a fix, and when, is as private as its notes. They're all read on the team's record.
- The form for a fix lists the machine's pairings that have a score, with the No passes ticked. One where this person couldn't ask for a retest can't be ticked, and says why. Saving signs an ordinary request in each ticked pairing, with a reason such as "Build 2: Firmware 2.4".
- If a ticked pairing has changed since it was shown, or the machine has had another fix, nothing is saved and the form keeps what was typed. A change to a pairing that isn't ticked stops nothing.
- A version may name an earlier build, and versions that differ only in a build are different. A new test's form starts on the latest builds, a correction on the side's own version, a dispute on the other side's, and a ruling on the older of the versions that stand. A fix that's logged meanwhile doesn't move an open form's choice.
- A result is outdated once either machine has a later build than it names. It still scores.
- A fault follows a machine once the same step has failed with two partners, in results that score now.
- If a machine has passed a fault's step, but on no build that failed it, the card names the builds that passed and those that failed, and says that the change of build may be the cause. The partners' builds play no part. A card that points at the partners names every one with which the step passed, on whichever build.
- A fault is marked "Awaiting retests", comes after the others, and is left out of the scoreboard's alert only while each of its failures is outdated, and is also due a retest or has one being signed. That's so whichever side logged the fixes or asked. Any other fault still has its outdated failures marked.
- On a record, each machine's part opens with a table of its scores, in the order of the partners' codes. Its fixes follow, oldest first, and then each pairing in full.
- The standings, the grid and the rounds wrap a long machine's or team's name, and never cut it short. The standings don't scroll sideways. On a phone, the grid has only the codes.
- No name makes a screen scroll sideways, or pushes the navigation out of view. If someone's name or team doesn't fit in the top bar, it goes below the navigation.
- Rounds are advice. Any pair may record a result at any time.
- The current round marks each of its machines that isn't ready, for everyone, even one that has finished. Earlier rounds have no such marks.
- The reason for a cross-check names the machine, its partner in the failure and the first step that failed. Only the officials read it.
- A fix check is a retest that's due for an outdated No pass, whoever asked for it, where the pair has been in fewer than three published rounds, run or not. Its reason names each machine that has a later build, and its latest.
- The order of preference is strict, and fix checks and cross-checks count alike. Among rounds that fill as many bays, one of those and a plain retest beat two untried pairs.
- The next round leaves out machines that aren't ready, pairs whose result is being signed, and pairs that the current round is still waiting for. A booking that was never run can come back a round later.
- An empty proposal counts each pairing that remains under the first of these that applies, and omits zeros: its result is being signed, one of its machines isn't ready, the current round is still waiting for it, or it was left out.
- While the event is open, an organizer can send a vehicle to a charger's bay in the current round, if the bay has no pair or one that the grid still marks "This round". Both machines have to be ready, and the vehicle in no bay of that round. Their pairing has to be untried or due a retest, with no result being signed, and none settled since the round was published. The vehicles on offer are in the order of their codes.
- A vehicle that has a bay in the round is never sent to another, even if it has finished or its charger has broken down.
- The new pair takes the place of any old one. The round keeps its number and its time, and lists its bays in the order of the chargers' codes. The old pair counts as never having been in it, whether for the next round, for a fix check's three rounds or for removing a machine.
- Nothing is sent, and the organizer is told why, if the bay's pair isn't the one that was shown, the pick no longer qualifies, a later round has been published or the event has closed. The form stays open on its own round, and keeps the pick. A change to another bay stops nothing, and nor does a pair that was replaced and then put back.
- A machine that has a history or a fix, or has been in a round, can't be removed, and its code is never given to another.
- In an event that was saved before there were builds, every machine and result is on build 1.
- Loading or clearing the sample resets the event's name, venue and dates, and starts the machines' codes again. Clearing keeps accounts, but takes everyone off their teams.
- While the sample is loaded, the page and the refusal to add a team or a machine both say to clear the sample first. A sample that was saved with additions keeps them until it's cleared, and the warning on clearing says that they go too.
