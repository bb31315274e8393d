# Notes

## Rules that must always hold
1. Parts are joined only with parts of the same style, size and cloth lot, and of the same order or else of none.
2. A station's waiting and incoming bundles never exceed its capacity.
3. No operation is skipped, and no garment is finished with a reported fault that was neither repaired nor cleared.
4. Every piece is accounted for as in progress, finished or scrapped.
5. Work is only sent to a station, or started there, if its machine and a working operator can do it.
6. A report that's refused changes nothing.
7. The floor doesn't jam, however long moves and recalls take. Parts that wait for a match never keep a station from other work, and a whole set isn't recalled from a station that can sew it on account of bundles that are already leaving.
8. A job in hand is never recalled. Any other bundle that `recalls` has named stays listed until it leaves its station or is started, and meanwhile no next job names it.
9. A bundle's order is always open, is for its style and lists its size. Each finished garment counts toward the order that it was finished for, and never toward another.
10. Giving a bundle changes nothing but that bundle's order, so the tally stays as it was. A bundle of a join in hand can't change its order, except that closing the order takes it from all of that job's bundles at once.
11. Cutting just what `recuts` lists leaves the order short of nothing, and no list of fewer pieces would.
12. A suggested operator always has work that they could get.

## Other rules
These add to what SPEC.md and README.md say.

### Orders
- An order may list no sizes. A quantity may be 0, and that size is still listed. More may be cut for an order, or given to it, than it wants.
- Reporting an order is refused for an unknown style, a change of style or a size named twice, in that order.
- A start or finish that mixes orders, or work with an order and work with none, is refused as `mismatched`.
- An order can be closed whether or not it's finished. Its bundles then match any others that have no order. It's unknown from then on, so asking about it or closing it is refused, and its number can be used afresh.

### Giving a bundle
- It's refused for the first of these that applies: the bundle is unknown, the order is unknown, is for another style or doesn't list that size, or the bundle is in hand with others for a join.
- Giving a bundle the order that it has, or none when it has none, is accepted and changes nothing, even in a join in hand.
- Giving may leave the old order short, or break up a set that's at a station or on its way. `recalls` then lists the bundles that are left without a match there.

### Progress and recuts
- Finished garments count even beyond those wanted, and what's short is never below 0. A piece counts toward what's coming wherever it is, whether it's joined to others, faulty or stalled.
- Each garment that's short is recut from the lot in which one more needs the fewest new pieces, and in a tie the lowest lot. Once a size has no spare pieces left, whole garments are listed with no lot.
- There's one line of recuts for each size, lot and part as the cutting room cuts it, sorted that way, with no lot last. Each count is above 0.

### Jobs in hand and recalls
- A start names its bundles in any order. It's refused for whatever reason `finish` of them would be, and otherwise as `job_in_hand` if the station has a job in hand, even that same one.
- A `finish` that names only some of a job in hand, or mixes it with other bundles, is refused as `job_in_hand`. One that names none of it is treated as usual, and leaves the job in hand.
- A recall stands from when `recalls` first lists the bundle, so a reason that comes and goes between two calls recalls nothing. Work stays at a station through a break only if no other working station could sew it.
- Withdrawing a bundle, finishing it, failing its inspection, clearing a fault in it or scrapping all of it ends its recall, and any job that has it in hand. That job's other bundles are then waiting as usual. Scanning it again, scrapping part of it or changing its order ends neither.
- A job in hand counts in its station's backlog like any other job. Once the station can't sew it, it's timed at the pace that its starter had when they started.
- A station whose job is left unfinished is still sent work, if it has room and a new operator. They can't report a start until that job is ended. If they finish it, the work is on record as the starter's, so withdraw it to have it count as theirs.

### Faults
- Any bundle on the floor can fail an inspection, wherever it is. A finished one has left, so a style's final inspection should be its last operation.
- A repair doesn't undo the operations that came after the faulty one. The whole bundle goes back for just the faulty operations, and then returns to the one at which it was stopped.
- A second report of a fault in the same operation replaces the first one's count.
- A repair is timed by the items that were reported faulty, or by all that the bundle has left if that's fewer. If it fails too, it goes back to whoever made the repair.

### Joins and routing
- The conveyor's loop is taken to have room for every bundle.
- If the bundles of a join hold different counts, as many are joined as the smallest holds. The joined work goes on under that bundle's tag, and the rest wait under their own tags for another match.
- A remnant isn't held back for a recut. If 2 spare bodies are waiting and 10 collars are ready before their own bodies, they're joined as 2 and then 8. That leaves 2 bodies again, so one scrap can split every later bundle of that size and lot.
- A set's moves come one after another, in the order of the operation's parts.
- A garment lacks a part when its join has fewer of that part ready than of another, in that order, style, size and lot. A part that awaits repair isn't ready, but one that's in hand or recalled is. Every bundle that will become that part is then favored, even if fewer would do.
- Among bundles that could be joined, the largest go together first, and then those that have arrived, and then the oldest. At a station, that includes the bundles on their way, but a set doesn't wait for one if another of the same part and count has arrived.
- An operator waits so that the largest bundles go together, even if it saves no remnant. With bundles of 10 and 9 in front of them and a 9 and a 10 on the way, they have no job until one of those arrives.
- When a job has to wait for room, the stations that could sew it take nothing less urgent. That includes one whose job is left unfinished, even if the set can't fit until that's ended.

### Stalled work
- A bundle on the loop is stalled, matched or not, for the first of these reasons that applies: no station has the machine, each that has it is too small for the job's bundles even when empty, or none that's large enough has an operator seated who has the skill. One on a break counts as seated. A repair is a job of one bundle.

### Suggestions
- A queue's time is all the work that's ready for its skill, including recalled bundles, at the pace of everyone who can sew it now. An operator on a break counts toward no queue. Joins that are too large for some of those stations are also timed by themselves, at the pace of the stations that can hold them.
- The longest queue that's over the limit and can be helped is the one that's helped, and the job that the helper could get has to be one of that queue's. A bundle on its way to a station counts as there. One that `recalls` would list isn't staying, whether or not it has been asked yet.
- A move is for an operator and a station that aren't sewing that queue now, and never leaves behind a queue as long as the one that it helps.
- Of those moves, it prefers an empty station, then a station with no job in hand, and then an operator who isn't seated at a station with one. Next come the move that leaves the shortest queues, an operator who has no seat, and the lowest numbers for the operator and the station.
