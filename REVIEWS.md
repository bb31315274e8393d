# Reviews

The bugs in both reviews below have since been fixed, and the owner has settled their questions. README.md and NOTES.md say what holds now.

## 2027-01-07, of 8b04681

### What was tried
All of it went through the released C library, from callers that aren't committed.

- About 1,300 random shifts against a new model, with gives, closes, starts, faults and scrap. They had styles of 1 to 7 parts, the extreme counts, paces, numbers and due times, and garbage in C's padding and unused optionals. Small recuts were compared with a search of every way to share them out. Each shift's recuts were then sewn, and its calls replayed on a new floor. Nothing differed.
- Up to 200,000 bundles, 16,000 orders, a lot for each set, and tags that differ only in their high bits. No `dispatch` or question took over 0.3 s.
- Four floors on four threads, and the C tests under valgrind. Both were clean.
- The gaps that README.md and NOTES.md name, and the places where two rules meet.

### Bug: `suggest_move` sends an operator to help with a job in hand, which they can never get
**Input.** Styles 1 and 2 each have one 60-second operation, with skills 1 and 2. Stations 1 and 4 do skill 1, stations 2 and 3 do skill 2, and each holds 4. Operator 1 has skill 1, operator 2 has skill 2, and operator 3 has both, all at pace 100. Each sits at the station with their number. Add bundle 1 of style 1 and 24 bundles of style 2, each of 10. Dispatch, scan them in, and `start` bundle 1 at station 1. Operator 1 goes on a break. Ask `suggest_move(1200)`.

**Right answer.** No suggestion. The only work of skill 1 is in hand, and so is never recalled (rule 8). No move can shorten its wait, and operator 3 is needed on a queue of two hours.

**What it did.** It said to move operator 3 to station 4, for skill 1, with `seconds_before` infinite and `seconds_after` 600. After that move, with the recalls taken back, `dispatch` sends nothing and `next_job(4)` is empty. Operator 3 sits idle, and the skill 2 queue goes from 7,200 to 14,400 seconds. `stalled` is empty, and no move back is suggested until the break ends. A break in mid-job is an ordinary report, by README.md. The numbers do follow NOTES.md, where a job in hand counts in queues, but the advice only does harm and the 600 seconds never come true.

**It also withholds a move that's needed.** Take TICKET.md's style and stations, with 60-second operations, and add station 3 for skill 1. Operator 1 has skill 1 and is at station 1, and operator 2 has both skills and is at station 3. Add collars 1 and 2 and bodies 3, dispatch, and scan them in. Finish 2 at station 3, start 1 at station 1, and send operator 1 off shift. Operator 2 is idle, and a join is ready for the empty station 2, so that move should be suggested. `suggest_move(0)` gives none until bundle 1's job is ended. Here `stalled` does list all three bundles.

### For the owner to decide
Each of these was seen, follows README.md or NOTES.md, and could hurt a user.

1. **Should a whole join in hand be giveable?** This is NOTES.md's open question. The ticket says that any bundle can be given, but both bundles of a started join are refused as `job_in_hand`. In the ticket's own style the last operation is a join. Finishing it counted 10 shirts toward the cancelled order, and the new order's recuts listed all 30 pieces. Closing the order first doesn't help. Withdrawing a bundle does, but `finish` is then refused as `not_at_station` until the set is dispatched and scanned again. `explain` says only "the station has a job in hand already".
2. **Should work that's already at a station count toward a suggestion?** With four 600-second bundles at one station and none on the loop, `suggest_move(1200)` moved a second operator, promising 1,200 seconds in place of 2,400. Nothing was recalled or sent to them, so that only helps if the caller withdraws bundles unasked.
3. **Should `recalls` list a bundle whose fault was cleared at a station?** `clear_fault` frees its place at once, and nothing tells the conveyor to fetch it. At a station that holds 1, the next `dispatch` sent a second bundle. Clearing one fault also ends a repair of another that's in hand, whose `finish` is then refused as `not_at_station`.
4. **Should a station with a job left unfinished be kept for a join that can't fit?** One that holds 2 had an unfinished bundle, a new operator and a free place. It was sent no single bundle, because a more urgent join was waiting for both places. NOTES.md says both that such a station is still sent work and that it takes nothing less urgent. `stalled` lists only the unfinished bundle.
5. **Should `stalled` list parts that have no match?** Bodies for order 1 and collars for order 2, as after a wrong ticket, wait on the loop for good. `stalled` is empty, and order 1's recuts ask for new collars.
6. **Should a closed order's bundles be told from others with no order?** `status` shows no difference, so closing before giving, as in the ticket's own story, leaves the caller to remember the tags.
7. **Is `suggest_move` quick enough where operators can each do many kinds of work at their own station?** hosts/c/shapes.c gives each just one. Take 300 stations, 5,000 bundles, and long queues that no move helps. With 30 skills, 10 to a machine and 10 to an operator, half of them in common, a call took 0.1 s. With 100, 50 and 50 it took 3 s, and with a random half of 200 skills for each, 15 s.

The other named gaps behave as they're described: a remnant splits the next bundle, scrapping leaves the repair due, an operator counts in full toward each skill, and a `finish` with no `start` is refused once the operator has gone home.

## 2027-01-07, of 4f2e6d7

The code is as it was for the review above, so that bug and those questions still stand. This one looked at what happens over time.

### What was tried
All of it went through the released C library, from callers that aren't committed.

- A conveyor with a clock, on which moves and recalls take time, with joins of 2 and 3 parts, capacities of 2 to 8, and five ways of handling a recall. The demo always withdraws a recalled bundle at once. This found the bug below.
- About 5,000 random timed shifts with too few operators or just enough, in which recalls were instant and suggestions were followed between jobs. Every garment was finished, and nobody was moved back and forth without end.
- 300,000 orders, each opened, sewn and closed on one floor. Neither memory nor the time for each grew.
- The demo as C99, and under the address and undefined-behavior sanitizers. Both were clean.

### Bug: one broken set can jam a station for good, if recalled bundles take time to get back
**Input.** Style 1 has one 60-second operation, which joins parts 1, 2 and 3. Station 1 holds 5, and has a working operator with the skill at pace 100. Add bundles 1 to 9, as parts 1, 2, 3, 1, 2, 3, 1, 2, 3, each of 10 in one size and lot. Do as README.md says: after each report, ask for `recalls`, `withdraw` each bundle as it's back, and `dispatch`. A move takes 40 s, and so does a recall. Withdrawals that fall in the same second as scans are reported first. `dispatch` sends 1, 2 and 3. At 5 s, scrap all of bundle 2.

**Right answer.** Bundles 1 and 3 are recalled once, and the two whole sets are sewn, for 20 garments in about 22 minutes. Rule 7 says that the floor doesn't jam, and that parts which wait for a match never keep a station from other work.

**What it did.** In eight hours it recalled a bundle 1,080 times, and nothing was sewn. At the end, `stalled` was empty and there was no suggestion. It recalls part of each whole set that it has just sent:

| At | Report | `recalls` newly lists | `dispatch` sends |
|-|-|-|-|
| 5 s | scrap 2 | 1, 3 | 4, 5, 6 |
| 45 s | withdraw 1 | 6 | |
| 45 s | withdraw 3, and scan 4 and 5 | | |
| 85 s | withdraw 6 | 4, 5 | 1, 8, 3 |
| 125 s | withdraw 4 | 8 | |
| 125 s | withdraw 5, and scan 1 and 3 | | |
| 165 s | withdraw 8 | 1, 3 | 4, 5, 6 |

That repeats every 160 s. Nothing was sewn with recalls of 1, 10, 30 or 60 s either, or with 20 sets. With each trip's time drawn within 10% of 40 s, 35 of 100 shifts sewed nothing, and within 25%, 25 did. This floor cleared with times within 50%. It also cleared if the caller held `dispatch` until all recalls were back, withdrew at once a bundle that hadn't arrived, or turned such a bundle round when it was no longer listed. README.md asks for none of those.

**`next_job` also gives a bundle that the conveyor was told to take away.** Make the operation a join of parts 1 and 2, and the capacity 3. Add bundles 1 to 4, as parts 1, 2, 1, 2. Dispatch, scan in 1 and 2, and scrap all of 2. `recalls` lists 1. While it's on its way back, `dispatch` sends 3 and 4. Scan them in. The job should be 3 and 4, which are both there. Instead `recalls` lists just 3, `next_job` gives 1 and 4, and a `start` of those is accepted. On a shirt like TICKET.md's, with stations that hold 5, five failed inspections and times within 25%, `next_job` named a bundle that had left in 21 of 40 shifts. Those shifts did finish, but with up to 57 recalls, where instant withdrawals needed at most 5.

### For the owner to decide
Each of these was seen, and could hurt a user, but an owner could have wanted it. Operations take 60 seconds, and bundles hold 10 and paces are 100 unless it says otherwise.

1. **Should a rushed bundle go where it would really be done soonest?** README.md says that each bundle does, but a station's whole backlog is counted, even the work that this bundle would go ahead of. Station 1 had just started a bundle of 25. Station 2 had just started one of 10, and had two more waiting, all with no order. A bundle with an order went to station 1, to be done in 2,100 s. Station 2 would have sewn it next, and been done in 1,200 s.
2. **Should a bundle wait for a fast station that's full?** Only stations with room are compared, which README.md doesn't say. A station that holds 2 had two bundles, so a rushed one went to a trainee at pace 10, for 6,000 s. Waiting would have taken at most 1,800 s. It wasn't recalled when the fast station went idle.
3. **Should a suggestion avoid a station that's blocked by an unfinished job?** Stations 1 and 2 are alike, each holds 2, and neither has an operator. Station 1 is full with a join whose starter went home, and nine more sets are on the loop. `suggest_move(1200)` sent the free operator to station 1, where they got no moves and no next job, and it suggested nothing more. They have to finish or withdraw that join, which `stalled` does list. Station 2 could have taken work at once.
4. **Should a suggestion prefer an idle operator to one in mid-job?** Operators 1 and 2 have the same skills and machines. Operator 1 has a job in hand, and operator 2 has nothing. It moved operator 1 to another skill's queue. Doing so at once left that job unfinished, and operator 2 still idle.
