# Sewing bundle router

A library for a garment floor's conveyor program, which is written in C. The program keeps the scanners, the conveyor and the clock, and reports orders, scans, skills, breaks and failed inspections. The library picks each bundle's next station by skill and backlog, brings matching parts together, sends faulty work back for repair, and suggests moving an operator when a queue grows. It puts the soonest order first, and says how each order stands and what to recut for it.

## Build it and run the demo

    stet release sewing.stet --lib c -o dist/c
    cc -O2 -Idist/c hosts/c/conveyor.c dist/c/libsewing.a -pthread -lm -o dist/conveyor
    dist/conveyor

The demo, hosts/c/conveyor.c, simulates a morning on a shirt line, and is the place to start your own program from. It sews four orders, rushes one, recuts a torn shirt and prints their progress. It ends with:

    10:02  Order 4, size 42: 20 wanted, 20 finished, 0 coming, 0 short.
    10:02  Of 723 pieces, 720 are finished, 3 scrapped and 0 in progress.

## Calling it

dist/c/sewing.h documents each call. They all begin with `sewing_Floor_`.

| When | Call |
|-|-|
| Setting up, or at any time after | `new`, `add_style`, `set_station`, `set_skill` |
| An operator moves, takes a break or goes home | `seat`, `unseat`, `set_presence` |
| An order comes in, changes or is over | `set_order`, `close_order` |
| A bundle comes from the cutting room | `add_bundle` |
| A bundle is wanted for another order, or has the wrong one | `give_bundle` |
| After any report | `recalls` for the bundles to take back, `withdraw` as each is back, and `dispatch` for the moves to make |
| A bundle is scanned at a station | `arrive` |
| An operator is free, begins, and is done | `next_job`, `start`, `finish` |
| Work is faulty, or a repair is called off | `fail_inspection`, `scrap`, `clear_fault` |
| A supervisor asks | `progress`, `recuts`, `suggest_move`, `stalled`, `tally`, `status`, `tags` |

- **A style** is a list of operations, each with a skill, a standard time and its parts. One that lists several parts joins the others to the first. An inspection is an operation like any other. Tags, orders, parts, skills, sizes and lots are numbers of your choosing.
- **An order** has a style, a due time on your own clock, which is signed, and a quantity for each of its sizes. To rush it, report it again with a sooner time and no sizes. A bundle's ticket may name an order, and its parts then match only that order's. Closing the order leaves its bundles on the floor with none. If you have no orders, leave the ticket's `order` zeroed.
- **`give_bundle` gives a whole bundle to an order, or to none,** as if it had been cut for that. The order has to be open, be for its style and list its size. The bundle stays where it is, and keeps its tag, count, age, faults and the work done on it. While it's in hand with others for a join, a change of order is refused as `job_in_hand`.
- **Bundles wait on the conveyor's loop** until a station has room. The parts for a join wait there until there's a matching set, and then go to one station together, so that station needs a capacity of at least the number of parts.
- **Repairs go first,** to the operator who did the work if they can take it. Within repairs, and within other work, the sooner due time goes first, and work with no order last. Then come parts that a waiting garment lacks, and then the oldest bundles. Nothing is recalled to make way. Each goes to the station that would be done with it soonest.
- **Report each `start`,** as the demo does. The job is then in hand, so it's never recalled, and its `finish` is accepted even if the operator's break, move or going home is reported first. This is optional, but without it `recalls` may list a bundle that's being sewn, and `finish` has to come before that break or move.
- **Scrapping faulty items doesn't call off their repair.** Report `clear_fault` for that, or for a fault that was a mistake.
- **Spare parts,** such as a body whose collar was scrapped, stay in progress until you add a recut or scrap them.
- **Ask `recuts` what an order still needs cut.** It uses up spare parts first, and lists all that's short, including what was never cut. Cut a size's lines that have no lot from any one lot. `progress` gives each size's garments: wanted, finished, coming from what's on the floor, and short.
- **Ask `stalled` for work that won't move by itself.** It lists each bundle on the loop that no station could take, for lack of a machine, of a large enough station or of an operator, and each bundle in hand whose starter has left that station. To free the station, finish that job or withdraw its bundles.
- **An operator counts in full toward each of their skills,** when `suggest_move` times the queues. So one who has 1,000 seconds of each of three kinds of work gets no help at a limit of 1,200.
- **A report that doesn't fit is refused,** and `sewing_explain` says why.
- **Free** the floor and each list that you're given, with its `sewing_drop_` function. Use a floor from one thread at a time. It's only in memory, so to survive a restart, log your calls and make them again, which gives the same answers.

## Passing a cancelled order's work on to another

1. Report the new order with `set_order`, for the same style and with each size that it's to take over.
2. Go through `tags`, and call `give_bundle` with the new order for each bundle whose `status` has the cancelled one. Give them all before you next ask for `recalls` or `dispatch`, since the parts of a half-given set don't match, and would be recalled.
3. If one is refused as `job_in_hand`, it's being joined. Report that job's `finish`, or `withdraw` one of its bundles, and then give what's left of them. If that join is the style's last operation, finishing it counts those garments toward the cancelled order.
4. Call `close_order` for the cancelled order. Garments that were finished for it aren't passed on, so lower the new order's quantities if you'll use them for it.
5. Ask `recuts` for what the new order still needs.

If you've closed the order already, its bundles have none and can be given in the same way, but `status` no longer tells them from other bundles that have none. If you don't report starts, don't give a bundle that's being joined without the others, or their `finish` will be refused as `mismatched`.

## What's proved

For any sequence of calls that return:

- Bundles are joined only if they have the same style, size and cloth lot, and the same order or none. A bundle's size and lot never change, and it keeps its order until that's closed or the bundle is given to another, or to none. A join takes every part that its operation lists.
- A station's waiting and incoming bundles never exceed the capacity that you set, and every move that `dispatch` returns counts toward it until you report that the bundle has left.
- `dispatch` sends a bundle only to a station whose machine can do its next operation or repair, and whose operator has the skill and is working. A job is only started at such a station, and only finished at one unless it's in hand.
- `dispatch` sends a join's parts as a whole matching set, to one station, and every bundle that it makes incoming is in the moves that it returns.
- A bundle only gets a place at a station from `dispatch`, and only counts as arrived after its own scan.
- Styles, skills, machines, seats and breaks are on record as you reported them. An operator is at one station at most, and at none when off shift.
- Each bundle at a station or on its way is in hand, is listed by `recalls`, or has all the parts for its operation assigned there too, with a machine and an operator that can do it, at least after a break.
- If `next_job` gives a job, it's whole, has arrived and isn't in hand, and `finish` accepts it if nothing has changed since.
- `finish` accepts a station's job in hand, whatever has been reported about the crew or the machine, and refuses part of it or a mix with other bundles. Other work is accepted just if it's a whole job that has arrived where it can be sewn now. The tags may be in any order. `start` is accepted just when `finish` would be and the station has nothing in hand.
- A job is in hand from its `start` until one of its bundles leaves the station or the floor, and is never recalled in that time.
- A garment is finished only after every operation of its style was reported for it, each after those that it builds on.
- A bundle with a reported fault isn't joined, taken further or finished until that operation is redone or the fault is cleared. A report records each fault's count, and `finish` records who did the operation or the repair, which for a job in hand is whoever started it.
- `clear_fault` is accepted just for a fault that's outstanding. It drops that fault and puts the bundle on the loop, and changes nothing else in the bundle.
- `stalled` lists every bundle on the loop that no station could take, every bundle in hand whose starter isn't seated there, and no others, each with the right skill and reason.
- The pieces cut equal those in progress, finished and scrapped. A call changes the counts of just the bundles that it names, by just what was cut, joined, finished or scrapped, and `status` gives a bundle as it's on record.
- An order's style, due time and quantities are on record as you reported them, and another report keeps its other sizes and its progress. A bundle's order is open, is for its style and lists its size.
- Closing an order takes it from its bundles, and changes nothing else about them, their places or the jobs in hand.
- `give_bundle` is accepted just for a bundle on the floor and an order that it could have been cut for, or none, unless that would change the order of a bundle that's in hand with others. The bundle then has that order, and nothing else changes, including its place, the jobs in hand, the tally and each order's finished garments.
- Each finished garment counts toward the order that it had when it was finished, in its own size, and no other.
- `progress` has a line for each of the order's sizes, in ascending order. What's coming is the count of the scarcest part in each lot, among that order's bundles, and what's short is the rest of what's wanted and not finished. A bundle counts as holding every part of the operations that it has had.
- `recuts` shares out each size's short garments among its lots and whole new garments, and lists just the pieces that those lack. No other way of sharing them out needs fewer pieces.
- Every valid order, ticket, scan at a station, inspection report, withdrawal and scrap is accepted.
- A refused call changes nothing.

sewing.h lists the floor's `every method` claims, such as the last of those, as "not proved". They are proved. Stet's header says that of any claim of that form, which is proved for each call and not for the type. `stet prove --list-claims -v` shows their verdicts, and a release fails if a call breaks one.

## What's only tested or checked

The proofs say that the library's advice is safe, and not that there's any, or that it's the best. So these are only tested:

- That `dispatch` sends all that it can, and `next_job` finds a job if there is one, unless matching the largest bundles first calls for a count that's still on its way.
- The order of work, including by due time, which bundles make up each set, the times, including those of jobs in hand, and the choice of station, including that a repair goes back to whoever did the work.
- That `recalls` lists a spare second bundle of a part, follows the rule for breaks, and lists nothing else.
- That `stalled` is in order of tag, with each bundle once.
- Which lot `recuts` takes in a tie, and that its lines are sorted, with one for each size, lot and part.
- That the parts which a bundle counts as holding are those that were sewn into it, and that once the recuts are added and sewn, the order has all that it wants.
- Suggestions, and that the floor never jams.
- That valid styles and reports about the crew and stations are accepted, and which reason a refusal gives.

Besides examples, random shifts of up to three styles and three orders are compared with a plain model, in tests/. It checks each dispatch, next job, recall, stall, suggestion, progress and list of recuts. Each shift must finish every garment that has all its parts, and then fill its orders from the recuts. test/hosts.sh runs the C tests, the demo and large floors.

That the planned moves fit, and take each bundle from the loop just once, is checked on every `dispatch`. A failure of that or another internal check aborts the process, as does running out of memory, a total of over 2^56 pieces, or a value that isn't one of its enum's. `sewing_TRY` can catch those. The library only knows what you report, so the conveyor has to do as it's told.

With 300 stations of one skill each and 5,000 bundles of a 49-operation style, `dispatch` took at most 7 ms, `suggest_move` 2 ms, and `recalls`, `next_job` and `stalled` about 0.5 ms or less. With all of those bundles in one order, `progress` and `recuts` took about 2 ms, whatever its quantities. Those times grow in step with the number of bundles, and hosts/c/load.c measures them. They also depend on the floor. `dispatch` took about 20 ms to fill every station at once, and so did `recalls` with everyone on a break. `suggest_move` may try every operator at every station for each skill, and took up to 70 ms on the floors in hosts/c/shapes.c, whose machines do many kinds of work. `give_bundle` looks at just its own bundle and job, and giving all 5,000 took under 1 ms.
