# Sewing bundle router

This library decides where bundles of cut cloth go next on a garment floor. It's written in Stet, and is called from the floor's conveyor program, which is written in C. That program keeps the scanners, the conveyor and the clock, and reports orders, scans, skills, breaks and failed inspections. The library picks each bundle's next station by skill and backlog, brings matching parts together, sends faulty work back for repair, and suggests moving an operator when a queue grows. It puts the soonest order first, and says how each order stands and what to recut for it.

## A first program

This is hosts/c/example.c. It sets up one station, and takes one bundle from the cutting room to finished.

```c
// Takes one bundle from the cutting room to finished.
#include <stdio.h>
#include <stdlib.h>
#include "sewing.h"

enum { STYLE = 1, STATION = 1, OPERATOR = 1, BODY = 1, HEMMING = 1, TAG = 101 };

static void refused(sewing_Refusal refusal) {
  sewing_Str why = sewing_explain(refusal);
  fprintf(stderr, "Refused: %.*s\n", (int)why.size, why.data);
  exit(1);
}

static void report(sewing_NothingOrRefusal answer) {
  if (answer.kind == sewing_NothingOrRefusal_failed) refused(answer.failed);
}

int main(void) {
  sewing_Floor floor;
  sewing_Floor_new(&floor);

  // The style has one operation, which is to hem the body.
  uint32_t part = BODY, skill = HEMMING;
  sewing_Operation hem = {.skill = HEMMING, .seconds = 30, .parts = {.data = &part, .size = 1}};
  report(sewing_Floor_add_style(&floor, STYLE, (sewing_OperationSlice){&hem, 1}));

  // The station holds four bundles, and its operator hems at the standard pace of 100.
  report(sewing_Floor_set_station(&floor, STATION, 4, (sewing_U32Slice){&skill, 1}));
  sewing_Floor_set_skill(&floor, OPERATOR, HEMMING, 100);
  report(sewing_Floor_seat(&floor, OPERATOR, STATION));

  // Ten bodies come from the cutting room.
  sewing_Ticket ticket = {
    .tag = TAG, .style = STYLE, .part = BODY, .cloth = {.size = 40, .lot = 7}, .count = 10,
  };
  report(sewing_Floor_add_bundle(&floor, &ticket));

  // The library picks a station, and the bundle is scanned when it gets there.
  sewing_MoveList moves = sewing_Floor_dispatch(&floor);
  for (size_t i = 0; i < moves.size; i++) {
    sewing_Move move = moves.data[i];
    printf("Bundle %d goes to station %u.\n", (int)move.tag, move.station);
    report(sewing_Floor_arrive(&floor, move.tag, move.station));
  }
  sewing_drop_MoveList(&moves);

  // The operator asks what to sew, starts it and finishes it.
  sewing_U64ListOrRefusal job = sewing_Floor_next_job(&floor, STATION);
  if (job.kind == sewing_U64ListOrRefusal_failed) refused(job.failed);
  sewing_U64Slice tags = {job.ok.data, job.ok.size};
  report(sewing_Floor_start(&floor, STATION, tags));
  sewing_SewnOrRefusal sewn = sewing_Floor_finish(&floor, STATION, tags);
  if (sewn.kind == sewing_SewnOrRefusal_failed) refused(sewn.failed);
  if (sewn.ok.is_finished) printf("%u garments are finished.\n", sewn.ok.count);
  sewing_drop_U64List(&job.ok);

  sewing_drop_Floor(&floor);
}
```

Run these commands in the project's folder. The first builds the library and its header in dist/c.

```sh
stet build --lib c sewing.stet -o dist/c
cc -O2 -Idist/c hosts/c/example.c dist/c/libsewing.a -pthread -lm -o dist/example
dist/example
```

The program prints:

```text
Bundle 101 goes to station 1.
10 garments are finished.
```

For a library that you'll ship, build it with `stet release sewing.stet --lib c -o dist/c`. That proves the claims and runs the tests first, which takes a few minutes.

## A whole morning

The demo, hosts/c/conveyor.c, simulates a morning on a shirt line, and is the place to start your own program from. It sews four orders, rushes one, recuts a torn shirt and prints their progress. Once the library is built, run:

    cc -O2 -Idist/c hosts/c/conveyor.c dist/c/libsewing.a -pthread -lm -o dist/conveyor
    dist/conveyor

It ends with:

    10:02  Order 4, size 42: 20 wanted, 20 finished, 0 coming, 0 short.
    10:02  Of 723 pieces, 720 are finished, 3 scrapped and 0 in progress.

## Calling it

Describe your styles, stations and operators, and add each bundle as it's cut. Bundles wait on the conveyor's loop until a station has room. Then repeat these steps for as long as the floor runs:

1. After any report, ask `recalls` which bundles to take back to the loop, and report `withdraw` as each one is back.
2. Ask `dispatch` which moves to make, and report `arrive` as each bundle is scanned at its station.
3. When an operator is free, ask `next_job` what they should sew. Report `start` when they begin, and `finish` when they're done. The work then goes back on the loop, or leaves the floor if that was its last operation.

A report that doesn't fit is refused, and `sewing_explain` says why. Free the floor and each list that you're given, with its `sewing_drop_` function. Use a floor from one thread at a time. It's only in memory, so to survive a restart, log your calls, including `recalls` and `dispatch`, and make them again, which gives the same answers.

dist/c/sewing.h documents each call. Those below all begin with `sewing_Floor_`.

| When | Call |
|-|-|
| Setting up, or at any time after | `new`, `add_style`, `set_station`, `set_skill` |
| An operator moves, takes a break or goes home | `seat`, `unseat`, `set_presence` |
| An order comes in, changes or is over | `set_order`, `close_order` |
| A bundle comes from the cutting room | `add_bundle` |
| A bundle is wanted for another order, or has the wrong one | `give_bundle` |
| After any report | `recalls` for the bundles to take back, `withdraw` as each is back, and `dispatch` for the moves to make |
| A bundle is scanned at a station | `arrive` |
| An operator is free, begins, and is done | `next_job`, `start`, `finish` |
| Work is faulty, or a repair is called off | `fail_inspection`, `scrap`, `clear_fault` |
| A supervisor asks | `progress`, `recuts`, `suggest_move`, `stalled`, `tally`, `status`, `tags` |

### Styles and joins

A style is a list of operations, each with a skill, a standard time and its parts. An operation that lists several parts joins the others to the first. An inspection is an operation like any other. Tags, orders, parts, skills, sizes and lots are numbers of your choosing.

A job is what an operator takes up at once, which is one bundle or a matching set for a join. The parts for a join wait on the loop until there's such a set. They then go to one station together, so that station needs a capacity of at least the number of parts. Spare parts, such as a body whose collar was scrapped, stay in progress until you add a recut or scrap them.

### Starts and recalls

Once you report a job's `start`, it's *in hand*. It's then never recalled, and its `finish` is accepted even if the operator's break, move or going home is reported first. Reporting starts is optional. But without them, `recalls` may list a bundle that's being sewn, and `finish` has to come before that break or move.

A recall stands, so the conveyor can take its time. Once `recalls` has listed a bundle, it stays listed until it leaves its station or is started, even if the reason passes or it's scanned in. So `recalls` changes the floor, and you should only call it if the conveyor will act on the list.

Meanwhile the bundle keeps its place, but there it matches nothing, adds nothing to the backlog and is in no next job. A `start` or `finish` that names it is accepted or refused as for any other, since it may be under the needle already.

### What goes first, and where

On the loop and at a station, repairs go first. Within repairs, and within other work, the sooner due time goes first, and work with no order goes last. Then come parts that a waiting garment lacks, and then the oldest bundles, even between two orders that are due together. Nothing is recalled to make way.

A repair goes to the operator who did the work, if they can take it. Any other job goes to the station with room that would be done with it soonest, after its whole backlog. A full station isn't compared, however fast it is. The whole backlog counts even for a rushed bundle, which would really go ahead of some of it.

### Faults

Report `fail_inspection` to send a bundle back for repair, and `scrap` for items that are thrown out. Scrapping faulty items doesn't call off their repair. Report `clear_fault` for that, or for a fault that was a mistake.

### Orders

An order has a style, a due time and a quantity for each of its sizes. The due time is a signed 64-bit number on your own clock, and a smaller one is sooner. To rush an order, report it again with a sooner time and no sizes. Closing it leaves its bundles on the floor with no order.

A bundle's ticket may name an order. Its parts then match only that order's, and joined work and remnants keep that order. If you have no orders, leave the ticket's `order` zeroed.

`progress` gives each size's garments: wanted, finished, coming from what's on the floor, and short. Ask `recuts` what an order still needs cut. It uses up spare parts first, and lists all that's short, including what was never cut. Cut a size's lines that have no lot from any one lot.

`give_bundle` gives a whole bundle to an order, or to none, as if it had been cut for that. The order has to be open, be for its style and list its size. The bundle stays where it is, and keeps its tag, count, age, faults and the work done on it. While it's in hand with others for a join, a change of order is refused as `job_in_hand`.

### Passing a cancelled order's work on to another

1. Report the new order with `set_order`, for the same style and with each size that it's to take over.
2. Go through `tags`, and call `give_bundle` with the new order for each bundle whose `status` has the cancelled one. Give them all before you next ask for `recalls` or `dispatch`, since the parts of a half-given set don't match, and would be recalled.
3. If one is refused as `job_in_hand`, it's being joined. Report that job's `finish`, or `withdraw` one of its bundles, and then give what's left of them. If that join is the style's last operation, finishing it counts those garments toward the cancelled order.
4. Call `close_order` for the cancelled order. Garments that were finished for it aren't passed on, so lower the new order's quantities if you'll use them for it.
5. Ask `recuts` for what the new order still needs.

If you've closed the order already, its bundles have none and can be given in the same way, but `status` no longer tells them from other bundles that have none. If you don't report starts, don't give a bundle that's being joined without the others, or their `finish` will be refused as `mismatched`.

### Stalled work

Ask `stalled` for work that won't move by itself. It lists each bundle on the loop that no station could take, for lack of a machine, of a large enough station or of an operator. It also lists each bundle in hand whose starter has left that station. To free the station, finish that job or withdraw its bundles.

### Moving operators

Give `suggest_move` a limit in seconds. If the queue for some skill would take longer than that, it may name an operator and a station to move them to. A move is only suggested if the helper could get a job, and not for work that's in hand or staying at a station that can sew it. Suggestions have three limits:

- **The times are estimates.** Work that the helper can't get still counts in the queue's time, as if it could be shared out. A job in hand only counts while its own station can sew it.
- **An operator counts in full toward each of their skills.** So one who has 1,000 seconds of each of three kinds of work gets no help at a limit of 1,200.
- **Suggestions can go round in a circle while a job is left unfinished,** so finish or withdraw the jobs that `stalled` lists.

## What's proved

These hold after any sequence of calls. They're about what you've reported, so the conveyor has to do as it's told. It isn't proved that every call returns, and "When a call aborts" says when one doesn't.

**Reports**
- A refused call changes nothing.
- Every valid order, ticket, scan at a station, inspection report, withdrawal and scrap is accepted.
- Styles, skills, machines, seats and breaks are on record as you reported them. An operator is at one station at most, and at none when off shift.
- The pieces cut equal those in progress, finished and scrapped. A call changes the counts of only the bundles that it names, and only by what was cut, joined, finished or scrapped.
- `status` gives a bundle as it's on record.

**Stations**
- A station's waiting and incoming bundles never exceed its capacity. That `dispatch`'s moves fit, and take each bundle from the loop just once, is checked on every call.
- A bundle gets a place at a station only from a move that `dispatch` returns, and has arrived only after its own scan.
- It keeps that place until you report `finish`, `withdraw`, `fail_inspection` or `clear_fault` for it, or scrap all of it. `fail_inspection` and `clear_fault` free the place at once, so take the bundle off the station when you report them.
- `dispatch` sends a bundle only where the machine can do its next operation or repair, and the operator has the skill and is working. It sends a join's parts to one station, as a whole matching set.
- `recalls` lists each bundle, at a station or on its way, that lacks a matching part there, or the machine, or an operator with the skill. It never lists one that's in hand. A bundle that's in hand or recalled already doesn't count as a match.
- Once `recalls` has listed a bundle, it lists it every time until that bundle leaves its station or is started. Either of those ends the recall.
- `stalled` lists just the bundles on the loop that lack a machine, a large enough station or a seated operator with the skill, and those in hand whose starter is no longer seated there. Each has the right skill and reason. A break, or the lack of a matching part, doesn't make a bundle stalled.

**Sewing**
- Bundles are joined only if they have the same style, size and cloth lot, and either all have the same order or all have none. A join takes every part that its operation lists. A bundle's size and lot never change.
- A garment is finished only after every operation of its style was reported for it, each after those that it builds on.
- `finish` accepts the station's job in hand, whatever has since been reported about the crew or the machine. It refuses part of that job, or a mix of it with other bundles.
- `finish` accepts other work just when it's a whole job that has arrived, and the machine and a working operator can do it. The tags may be in any order.
- `start` is accepted just when `finish` would be and the station has nothing in hand. The job is then in hand until one of its bundles leaves the station or the floor.
- A job that `next_job` gives isn't in hand, has no bundle whose recall stands, and `finish` accepts it if nothing has changed since.
- `finish` records the work as that of whoever started it, or else of the station's operator.

**Suggestions**
- A suggested operator is working and has the skill, and their new station has the machine.
- There's a whole job of that skill which fits that station when it's empty, and which they could get. None of its bundles is in hand, and each is on the loop, or would be listed by `recalls`, or has its place at a station that can't sew it now.

**Faults**
- Each fault is on record with its count. The bundle isn't joined, taken further or finished until that operation is redone or the fault is cleared.
- `clear_fault` is accepted just for an outstanding fault. It drops that fault and puts the bundle on the loop, and changes nothing else in the bundle.

**Orders**
- An order's style, due time and quantities are on record as you reported them. Reporting it again keeps its other sizes and its progress.
- A bundle's order is open, is for its style and lists its size. Only `close_order` and `give_bundle` change it.
- Closing an order takes it from its bundles, and changes nothing else about them, their places or the jobs in hand.
- `give_bundle` accepts any bundle on the floor, for an order that it could have been cut for, or for none. The one exception is that a bundle in a join in hand can't change its order.
- Giving changes that bundle's order and nothing else, so places, jobs in hand, the tally and finished garments all stay.
- A garment counts only toward the order that it had when it was finished, in its own size.
- `progress` has a line for each of the order's sizes, in ascending order. What's coming is the count of the order's scarcest part in each lot, added up over the lots. What's short is what's wanted beyond the finished and the coming.
- `recuts` lists just the pieces that would make up what's short, and no other choice of lots needs fewer.
- Those last two take a joined bundle to hold every part that's named in the operations it has had. That these are the parts which were sewn into it is only tested.

sewing.h lists some of these, such as that a refused call changes nothing, as "not proved". They are proved, but for each call separately (as `every method` claims), which Stet's header doesn't count. `stet prove --list-claims -v` shows their verdicts, and a release fails if a call breaks one.

## What's only tested or checked

The proofs say that the moves, jobs and suggestions which the library picks are allowed, and not that it picks any, or the best. So these are only tested:

- That `dispatch` sends all that it can, and `next_job` finds a job if there is one, unless matching the largest bundles first calls for a count that's still on its way.
- The order of work, including by due time, which bundles make up each set, the times, including those of jobs in hand and that a recalled bundle adds none, and the choice of station, including that a repair goes back to whoever did the work.
- That `recalls` lists a bundle whose only match is taken by another bundle, that it follows the rule for breaks, and that it lists nothing else, such as part of a whole set on account of a bundle that's leaving.
- That `stalled` is in order of tag, with each bundle once.
- Which lot `recuts` takes in a tie, and that its lines are sorted, with one for each size, lot and part.
- That once the recuts are added and sewn, the order has all that it wants.
- That a move is suggested when one would help, which one it is, and its times.
- That the floor never jams, however long moves and recalls take.
- That valid styles and reports about the crew and stations are accepted, and which reason a refusal gives.

Besides examples, random shifts of up to three styles and three orders are compared with a plain model, in tests/. It checks each dispatch, next job, recall, stall, suggestion, progress and list of recuts. Each shift must finish every garment that has all its parts, and then fill its orders from the recuts. Other random floors run on a clock, with slow moves and recalls, and must sew every whole set with no recall but for a scrap or a break. test/hosts.sh runs the C tests, the first program, the demo and large floors. To run it all, use `stet test --thorough --scripts`, and to check the proofs, use `stet prove --thorough`.

## When a call aborts

A failure of `dispatch`'s check or another internal one aborts the process, as does running out of memory, a total of over 2^56 pieces, or a value that isn't one of its enum's. `sewing_TRY` can catch those, but the floor may then be lost.

## How long the calls take

These times are for a floor with 300 stations of one skill each, and 5,000 bundles of a 49-operation style. They grow in step with the number of bundles, and hosts/c/load.c measures them on your own computer.

| Call | Its slowest time |
|-|-|
| `dispatch` | 7 ms, or about 20 ms to fill every station at once |
| `suggest_move` | 4 ms, or about 20 ms with everyone on a break |
| `recalls` | Under 1 ms, or about 20 ms with everyone on a break |
| `next_job` and `stalled` | Under 1 ms |
| `progress` and `recuts` | About 2 ms with all of the bundles in one order, whatever its quantities |
| `give_bundle` | Under 1 ms to give all 5,000 |

`suggest_move` may try every operator at every station for each skill, so it's slower where machines do many kinds of work. It took up to 70 ms on the floors in hosts/c/shapes.c. Where each operator can also do many of their own machine's kinds, it took 0.1 s with 5 each, and 3 s with 25.
