# Notes

## Rules that must always hold
| Who | Sees | Does |
|-|-|-|
| An observer, who is on no team | The grid, the counts, the standings, the teams, the rounds, every build's number and name, and the builds of each result that scores | Asks to join a team |
| An engineer, who is on one team | Also everything about their team's pairings, the faults that follow its machines, its fixes, and its record | Submits, confirms and disputes results, calls the referee, asks for retests, logs fixes, and says whether a machine is ready |
| A referee | Everything | Rules on results, and invites or disables participants |
| An organizer | Everything | All that a referee does. Also enters teams and machines, puts people on teams, gives roles, publishes rounds, sends vehicles to bays and closes the event |

**Signatures**
- A result scores only when both sides have signed the same version, or a referee has ruled.
- Nobody signs in someone else's name, or for a team that they aren't on.
- A person has one part in a pairing for good, even after changing teams: its vehicle's side, its charger's, or referee.
- A referee rules only on a result that's disputed or that they've been called to, and never on a pairing of the team that they're on.
- A confirmed retest replaces the pairing's score, even if it's worse. Until then the earlier score stands.
- Nothing in a pairing's history is ever changed or removed.

**Builds and fixes**
- Every version and ruling names a build of each machine that exists when it's signed. A result is credited only to those builds, whatever is logged afterwards.
- Only someone on a machine's team logs a fix to it, in their own name. A fix is never changed or removed.

**Secrets**
- Failure details reach only the two teams involved and the officials. Those are the steps, the notes, disputes, rulings and the reasons for retests. Passed or No pass isn't one, but how many steps passed is, since "2 of 5" would name the step that failed.
- A fix's notes, who logged it and when reach only its own team and the officials. Even partners don't get them.

**Teams and machines**
- Only an organizer enters teams and machines, or decides who is on a team.
- A machine never changes teams, and a team never changes sides.

**Rounds**
- Only an organizer publishes a round or sends a vehicle to a bay.
- No machine is in two places in one round. So a vehicle that has a bay is never sent to another, even if it has finished or its charger has broken down.
- Sending a vehicle changes no result, no other bay and no earlier round.
- Two events that look the same to an observer get the same proposed pairs, given the same choices by the organizer.
- What an empty proposal says is true of the event. It only says that no test remains if no pairing is untried, due a retest or being signed.

**Faults**
- A fault is shown only to its machine's team and the officials, since it tells of several partners' failures.
- What a fault's card says is true of the event. It only points at the partners if the machine both passed and failed that step on one build of its own, in results that score now. "The fault could still be theirs" doesn't count as pointing at them.

**Closing**
- Only an organizer closes or reopens the event.
- While it's closed, nothing on a team's record changes. Nothing is signed, no fix is logged, and no team or machine is added, changed or removed. The event's name, venue and dates stay, no round is published or changed, and the sample is neither loaded nor cleared. Accounts, roles, who is on which team and readiness can still change.

**The sample**
- The sample never mixes with a real event. It can only be loaded while there are no teams, no team or machine can be entered into it, and no other event can be cleared.
- It's the one exception to the rules on signatures and fixes, in that it comes with those of made-up people, and is cleared as a whole.

**Long text**
- From 320 pixels wide up, no name makes a screen or the standings scroll sideways, or pushes the navigation out of view. These are always whole: the address on a request to join, a bay's name, the names on a pairing's screen, and the machines' and teams' names in the standings, the grid and the rounds. On a phone, the grid has only the codes.

## Other rules

### People
- Anyone with an account may observe, and anyone can make one unless `anyone_may_join` is false in share/joining.stet. Visitors see nothing.
- Organizers appoint referees, and can demote or disable each other.
- Officials may be on teams, and then still see every rival's failures and rule on rivals' pairings. Organizers are trusted not to abuse changing teams, and the history names whoever signed.
- Someone who is on a team can't ask to join another. Accept and Decline apply only to the request that the organizer was shown. If it has changed or been answered, nothing is saved.
- A person's name can't be corrected. If it or their team's doesn't fit in the top bar, it goes below the navigation.

### Teams, machines and the event
- A team brings vehicles or chargers. A company that brings both enters two teams.
- The event's, the teams' and the machines' names can be corrected.
- A machine that has a history or a fix, or has been in a round, can't be removed. A machine's code is never given to another.
- If the event is closed or is the sample, the page says so before an organizer has a form to fill in, and a form that was already open is refused. Both say to reopen the event, or to clear the sample, first.
- Loading or clearing the sample resets the event's name, venue and dates, and starts the machines' codes again. Clearing keeps accounts, but takes everyone off their teams. It also removes anything that an earlier release added to the sample, and its warning says so.

### Signing a result
- Each step is passed, failed or not reached. A step can only be not reached after a failure, a pair that didn't connect can't have delivered power, and a failure needs notes.
- A dispute is the other side's own version, and has to differ from the one that it disputes. Until it's settled, either side may correct or withdraw its version, or accept the other's.
- A dispute, a ruling, a voiding and a request for a retest each need a reason. A correction needs none, and needn't differ.
- A side can call the referee only while its version is unanswered and no call is open. The call lasts until the test is settled or voided, or that side withdraws its version. The other side can't end it by withdrawing a dispute.
- A referee may rule any outcome, or void the test, and if they were called they needn't wait for the other side's answer. Voiding leaves any earlier score as it was.
- A settled pairing takes a new result only after either team has asked for a retest. The team that asked can cancel that while no result is waiting to be settled.
- Once a side has signed 200 entries in one pairing, it can't submit, dispute or ask for a retest there. It can still confirm, withdraw, cancel and call the referee, so an open test can always be settled.
- A form stays open whatever is signed meanwhile. If the other side submits or withdraws first, its writer can turn a result into a dispute, or a dispute into a result, without entering it again. After a reload, only its notes are shown again, to copy.

### Builds and fixes
- A machine starts on build 1, "As entered", and each fix adds the next, up to build 100. In an event that was saved before there were builds, every machine and result is on build 1.
- A fix needs a name of up to 40 characters and notes of up to 2,000, and neither may be blank. Names may repeat.
- The form for a fix lists the machine's pairings that have a score, with the No passes ticked. One where this person couldn't ask for a retest can't be ticked, and says why. Saving signs an ordinary request in each ticked pairing, with a reason such as "Build 2: Firmware 2.4".
- If a ticked pairing has changed since it was shown, or the machine has had another fix, nothing is saved and the form keeps what was typed. A change to a pairing that isn't ticked stops nothing.
- A version may name an earlier build, and versions that differ only in a build are different. A new test's form starts on the latest builds, a correction on the side's own version, a dispute on the other side's, and a ruling on the older of the versions that stand. A fix that's logged meanwhile doesn't move an open form's choice.
- A result is *outdated* once either machine has a later build than it names. It still scores.

### Faults
- A fault follows a machine once the same step has failed with two partners, in results that score now.
- Its card gives one of four kinds of advice, in which the partners' builds play no part:
  - If one build both passed and failed the step, it points at the partners, and names every one with which the step passed, on whichever build.
  - If the step passed only on other builds, it names the builds that passed and those that failed, and says that the change of build may be the cause.
  - If the step never passed, and a partner in one of the failures has a pass, it says that the fault is probably the machine's own.
  - If the step never passed, and none of those partners has a pass, it says that the fault could still be theirs.
- A card marks each failure that's outdated. While every one is outdated, and is also due a retest or has one being signed, the fault is marked "Awaiting retests", comes after the others, and is left out of the scoreboard's alert. That's so whichever side logged the fixes or asked.

### Rounds
- Rounds are advice. Any pair may record a result at any time.
- The next round leaves out machines that aren't ready, pairs whose result is being signed, pairs that have a score and aren't due a retest, and pairs that the current round is still waiting for. A booking that was never run can come back a round later.
- A *fix check* is a retest that's due for an outdated No pass, whoever asked for it, where the pair has been in fewer than three published rounds, run or not. Its reason names each machine that has a later build, and its latest.
- A machine's *recent failures* are its No passes that were settled strictly after its latest pass, or all of them if it has no pass, among the results that score now. It's due a cross-check when it has exactly one, and its partner in that failure has fewer than two. A *cross-check* is an untried pair of such a machine with one that has a pass and no recent failure. Its reason names the machine, its partner in the failure and the first step that failed. Only the officials read the reasons.
- The order of preference is strict, so no number of lesser gains outweighs one greater. Among rounds that fill as many bays, a fix check or a cross-check with a plain retest beats two untried pairs. Beyond some 200 machines a side, the highest counts of turns are no longer told apart.
- An empty proposal counts each pairing that remains under the first of these that applies, and omits zeros: its result is being signed, one of its machines isn't ready, the current round is still waiting for it, or it was left out.
- The current round marks each of its machines that isn't ready, for everyone, even one that has finished. Earlier rounds have no such marks.

### Sending a vehicle
- A vehicle can be sent to a charger's bay in the current round, if the bay has no pair or one that the grid still marks "This round". Both machines have to be ready. Their pairing has to be untried or due a retest, with no result being signed, and none settled since the round was published. The vehicles on offer are in the order of their codes.
- The new pair takes the place of any old one. The round keeps its number and its time, and lists its bays in the order of the chargers' codes. The old pair counts as never having been in it, whether for the next round, for a fix check's three rounds or for removing a machine.
- If any of those conditions has lapsed, or the bay's pair isn't the one that was shown, nothing is sent and the organizer is told why. The form stays open on its own round, and keeps the pick. A change to another bay stops nothing, and nor does a pair that was replaced and then put back.

### Records
- Each machine's part opens with a table of its scores, in the order of the partners' codes. Its fixes follow, oldest first, with their notes and who logged them when. Then comes each pairing in full.
