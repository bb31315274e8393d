# Notes

## Rules that must always hold
1. Parts are joined only with parts of the same style, size and cloth lot, and of the same order or else of none.
2. A station's waiting and incoming bundles never exceed its capacity.
3. No operation is skipped, and no garment is finished with a reported fault that was neither repaired nor cleared.
4. Every piece is accounted for as in progress, finished or scrapped.
5. Work goes only to a station whose machine and operator can do it.
6. A report that's refused changes nothing.
7. The floor doesn't jam, however long moves and recalls take. Parts that wait for a match never keep a station from other work, and a whole set isn't recalled from a station that can sew it on account of bundles that are already leaving.
8. A job is only started where the machine and a working operator can do it, and once in hand it's never recalled.
9. Each finished garment counts toward the order that it was finished for, and never toward another.
10. Cutting just what `recuts` lists leaves the order short of nothing, and no list of fewer pieces would.
11. A program that reports no order gets the answers that it got before there were orders, with two exceptions. `explain`'s text for `mismatched` names the order, and the rules here for standing recalls and for suggestions apply to every program.
12. A bundle's order is always open, is for its style and lists its size.
13. Giving a bundle changes nothing but that bundle's order, so the tally stays as it was.
14. Once `recalls` has named a bundle, it stays listed until it leaves its station or is started, and meanwhile no next job names it.
15. A suggested operator always has work that they could get.
16. A bundle of a join in hand can't change its order. Only closing the order takes it from them, and then from all of them at once.

## Other rules

### Orders
- An order has a number, a style, a due time and a quantity for each of some sizes, or of none. A quantity may be 0, and that size is still listed.
- A due time is a signed 64-bit number, as `time_t` is, so a negative one is sooner than 0, and `INT64_MAX` is the latest.
- Reporting it again replaces the due time and the quantities of the sizes named, and keeps its other sizes and its progress. It's refused for an unknown style, a change of style or a size named twice, in that order.
- A bundle that names an order is refused if the order is unknown, is for another style, or doesn't list that size. Cutting more than is wanted is allowed. Joined work and remnants keep their order.
- A start or finish that mixes orders, or work with an order and work with none, is refused as `mismatched`.
- Closing an order, finished or not, leaves its bundles where they are, with no order, and a job in hand stays in hand. They then match any others that have none. The order is then unknown, and its number can be used afresh.
- Asking about an unknown order, or closing one, is refused.
- On the loop and at a station, repairs go first. Within repairs, and within other work, the sooner due time goes first, and work with no order goes last. Then come parts that a waiting garment lacks, and then the oldest, even between two orders that are due together. Urgency never causes a recall.

### Giving a bundle
- A whole bundle can be given to an order or to none, whether it's loose or joined, faulty or not, and with an order or without. It stays where it is, and keeps its tag, count, age, faults and the work done on it.
- From then on it's treated as if it had been cut for that order. The new order may get more than it wants, and the old one may be left short.
- Giving a bundle to the order that it has, or to none when it has none, is accepted and changes nothing, even in a join in hand.
- It's refused for the first of these that applies: the bundle is unknown, the order is unknown, is for another style or doesn't list that size, or the bundle is in hand with others for a join. One that's in hand by itself can be given, and stays in hand.
- Giving away part of a set that's at a station or on its way, and isn't in hand, breaks up that set. Its bundles keep their places, and `recalls` lists those that are left without a match there.

### Progress and recuts
- Progress is given for each of an order's sizes, in ascending order. Finished garments count even beyond those wanted. Short is wanted less finished and coming, and never below 0.
- Coming is the garments that the order's bundles on the floor can still make, lot by lot. A piece counts wherever it is, whether it's joined to others, faulty or stalled.
- Recuts use up spare pieces first. Each garment that's short comes from the lot in which one more needs the fewest new pieces, and in a tie the lowest lot. Once a size has no spare pieces left, whole garments are listed with no lot, and all of those have to be cut from one lot.
- There's one line for each size, lot and part as the cutting room cuts it, sorted that way, with no lot last. Each count is above 0.
- Neither question takes longer for larger quantities.

### Jobs in hand
- A start names its bundles in any order. It's refused for whatever reason `finish` of them would be, and otherwise as `job_in_hand` if the station has a job in hand, even that same one.
- Bundles in hand keep their places and match no others, and `recalls` and `next_job` leave them out. Their job counts in its station's backlog, and in a queue only while that station can sew it now. They still count as ready when working out what a garment lacks.
- `finish` of just those bundles is accepted whatever has since been reported about operators, skills or the machine, and is on record as the starter's work. One that names only some of them, or mixes them with others, is refused as `job_in_hand`. One that names none of them is treated as usual, and leaves the job in hand.
- A job stops being in hand when it's finished, or when any of its bundles leaves the station or is wholly scrapped. Its other bundles are then waiting as usual. Scrapping part of a bundle, or scanning it again, leaves it in hand.
- A station whose job is left unfinished is still sent work, if it has room and a new operator. They can't report a start until that job is finished or one of its bundles is withdrawn. If they finish it, the work is on record as the starter's, so withdraw it to have it count as theirs.
- Once a station can't sew its job in hand, its backlog times that job at the pace that its starter had when they started. Until then it's timed like any other job there.

### Faults
- Any bundle on the floor can fail an inspection, wherever it is, which frees its place at once. A finished one has left, so a style's final inspection should be its last operation.
- A repair doesn't undo the operations that came after the faulty one. The whole bundle goes back for just the faulty operations, and then returns to the one at which it was stopped.
- A second report of a fault in the same operation replaces the first one's count.
- A repair is timed by the items that were reported faulty, or by all that the bundle has left if that's fewer. If it fails too, it goes back to whoever made the repair.
- Clearing a fault leaves the bundle's other faults, its count and the record of who sewed it as they were, and puts it on the loop, as a failed inspection does. It's refused if that operation has no fault outstanding. `scrap` clears nothing, since it doesn't say which items went.

### Joins and routing
- A bundle that no station can take waits on the conveyor's loop, which is taken to have room for all of them.
- If the bundles of a join hold different counts, as many are joined as the smallest holds. The joined work goes on under that bundle's tag, and the rest wait under their own tags for another match.
- A remnant isn't held back for a recut. If 2 spare bodies are waiting and 10 collars are ready before their own bodies, they're joined as 2 and then 8. That leaves 2 bodies again, so one scrap can split every later bundle of that size and lot.
- A set's moves come one after another, in the order of the operation's parts.
- A garment lacks a part when its join has fewer of that part ready than of another, in that order, style, size and lot. A part that awaits repair isn't ready. Every bundle that will become that part is then favored, even if fewer would do.
- Among bundles that could be joined, the largest go together first, and then those that have arrived, and then the oldest. At a station, that includes the bundles on their way, but a set doesn't wait for one if another of the same part and count has arrived.
- An operator waits so that the largest bundles go together, even if it saves no remnant. With bundles of 10 and 9 in front of them and a 9 and a 10 on the way, they have no job until one of those arrives.
- When a job has to wait for room, the stations that could sew it take nothing less urgent. That includes one whose job is left unfinished, even if the set can't fit until that's ended.
- Work at a station stays there through a break only if no other working station could sew it.

### Recalls
- A recall stands from when `recalls` first lists the bundle. A reason that comes and goes between two calls recalls nothing.
- Scanning a recalled bundle, scrapping part of it or changing its order leaves it recalled. Withdrawing it, finishing it, failing its inspection, clearing a fault in it or scrapping all of it ends the recall, as starting it does.
- A recalled bundle is only left out at its own station. It still counts in its skill's queue, and as ready when working out what a garment lacks.

### Stalled work
- A bundle on the loop is stalled, matched or not, if no station could take its next operation or repair. The reason is the first that applies: no station has the machine, each that has it is too small for the job's bundles even when empty, or none that's large enough has an operator seated who has the skill. One on a break counts as seated. A repair is a job of one bundle.
- The bundles of a job in hand are stalled, as left unfinished, for as long as its starter isn't seated at that station.

### Suggestions
- A queue's time is all the work that's ready for its skill, at the pace of everyone who can sew it now. Joins that are too large for some of those stations are also timed by themselves, at the pace of the stations that can hold them. An operator whose station does several kinds of work counts in full toward each, and one on a break counts toward none.
- A job that a helper could get is one of that queue's, fits their new station when it's empty, and is made of bundles that are neither in hand nor staying at a station that can sew them now. A bundle on its way to a station counts as there. One that `recalls` would list isn't staying, whether or not it has been asked yet.
- A suggested move never leaves behind a queue as long as the one that it helps. It's to an empty station if one will do, and otherwise to one whose operator can't sew that queue now. Next it prefers a station with no job in hand, then an operator who isn't seated at a station with one, and then the move that leaves the shortest queues.
