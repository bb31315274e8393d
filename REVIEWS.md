# Reviews

## 2027-01-07, of 8b04681

### What was tried
All of it went through the released C library, from callers that aren't committed.

- About 1,300 random shifts against a new model, with gives, closes, starts, faults and scrap. They had styles of 1 to 7 parts, the extreme counts, paces, numbers and due times, and garbage in C's padding and unused optionals. Small recuts were compared with a search of every way to share them out. Each shift's recuts were then sewn, and its calls replayed on a new floor. Nothing differed.
- Up to 200,000 bundles, 16,000 orders, a lot for each set, and tags that differ only in their high bits. No `dispatch` or question took over 0.3 s.
- Four floors on four threads, and the C tests under valgrind. Both were clean.
- The gaps that README.md and NOTES.md name, and the places where two rules meet.

### Bug: `suggest_move` sends an operator to help with a job in hand, which they can never get
**Input.** Styles 1 and 2 each have one 60-second operation, with skills 1 and 2. Stations 1 and 4 do skill 1, stations 2 and 3 do skill 2, and each holds 4. Operator 1 has skill 1, operator 2 has skill 2, and operator 3 has both, all at pace 100. Each sits at the station with their number. Add bundle 1 of style 1 and 24 bundles of style 2, each of 10. Dispatch, scan them in, and `start` bundle 1 at station 1. Operator 1 goes on a break. Ask `suggest_move(1200)`.

**Right answer.** No suggestion. The only work of skill 1 is in hand, and so is never recalled (rule 8). No move can shorten its wait, and operator 3 is needed on a queue of two hours.

**What it did.** It said to move operator 3 to station 4, for skill 1, with `seconds_before` infinite and `seconds_after` 600. After that move, with the recalls taken back, `dispatch` sends nothing and `next_job(4)` is empty. Operator 3 sits idle, and the skill 2 queue goes from 7,200 to 14,400 seconds. `stalled` is empty, and no move back is suggested until the break ends. A break in mid-job is an ordinary report, by README.md. The numbers do follow NOTES.md, where a job in hand counts in queues, but the advice only does harm and the 600 seconds never come true.

**It also withholds a move that's needed.** Take TICKET.md's style and stations, with 60-second operations, and add station 3 for skill 1. Operator 1 has skill 1 and is at station 1, and operator 2 has both skills and is at station 3. Add collars 1 and 2 and bodies 3, dispatch, and scan them in. Finish 2 at station 3, start 1 at station 1, and send operator 1 off shift. Operator 2 is idle, and a join is ready for the empty station 2, so that move should be suggested. `suggest_move(0)` gives none until bundle 1's job is ended. Here `stalled` does list all three bundles.

### For the owner to decide
Each of these was seen, follows README.md or NOTES.md, and could hurt a user.

1. **Should a whole join in hand be giveable?** This is NOTES.md's open question. The ticket says that any bundle can be given, but both bundles of a started join are refused as `job_in_hand`. In the ticket's own style the last operation is a join. Finishing it counted 10 shirts toward the cancelled order, and the new order's recuts listed all 30 pieces. Closing the order first doesn't help. Withdrawing a bundle does, but `finish` is then refused as `not_at_station` until the set is dispatched and scanned again. `explain` says only "the station has a job in hand already".
2. **Should work that's already at a station count toward a suggestion?** With four 600-second bundles at one station and none on the loop, `suggest_move(1200)` moved a second operator, promising 1,200 seconds in place of 2,400. Nothing was recalled or sent to them, so that only helps if the caller withdraws bundles unasked.
3. **Should `recalls` list a bundle whose fault was cleared at a station?** `clear_fault` frees its place at once, and nothing tells the conveyor to fetch it. At a station that holds 1, the next `dispatch` sent a second bundle. Clearing one fault also ends a repair of another that's in hand, whose `finish` is then refused as `not_at_station`.
4. **Should a station with a job left unfinished be kept for a join that can't fit?** One that holds 2 had an unfinished bundle, a new operator and a free place. It was sent no single bundle, because a more urgent join was waiting for both places. NOTES.md says both that such a station is still sent work and that it takes nothing less urgent. `stalled` lists only the unfinished bundle.
5. **Should `stalled` list parts that have no match?** Bodies for order 1 and collars for order 2, as after a wrong ticket, wait on the loop for good. `stalled` is empty, and order 1's recuts ask for new collars.
6. **Should a closed order's bundles be told from others with no order?** `status` shows no difference, so closing before giving, as in the ticket's own story, leaves the caller to remember the tags.
7. **Is `suggest_move` quick enough where operators can each do many kinds of work at their own station?** hosts/c/shapes.c gives each just one. Take 300 stations, 5,000 bundles, and long queues that no move helps. With 30 skills, 10 to a machine and 10 to an operator, half of them in common, a call took 0.1 s. With 100, 50 and 50 it took 3 s, and with a random half of 200 skills for each, 15 s.

The other named gaps behave as they're described: a remnant splits the next bundle, scrapping leaves the repair due, an operator counts in full toward each skill, and a `finish` with no `start` is refused once the operator has gone home.
