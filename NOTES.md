# Notes

## Open questions
SPEC.md is a short brief. These are the guesses that its owner should look at first.

- **What if the bundles of a join hold different counts?** As many are joined as the smallest holds. The joined work goes on under that bundle's tag, and the rest wait under their own tags for another match.
- **Does a repair undo the operations that came after the faulty one?** No. The whole bundle goes back for just the faulty operations, and then returns to the one at which it was stopped.
- **Where does a bundle wait when no station can take it?** On the conveyor's loop, which is taken to have room for all of them.
- **Should a remnant be held back for a recut?** It isn't. If 2 spare bodies are waiting and 10 collars are ready before their own bodies, they're joined as 2 and then 8. That leaves 2 bodies again, so one scrap can split every later bundle of that size and lot. Holding it would keep bundles whole, and finish those garments later.
- **Should the program report that a job has started?** It can't, so the library may recall a bundle that's being sewn. If sets of 8 and 10 are at a station and one bundle of 10 is scrapped, it recalls an 8. And `finish` is refused if the operator's break or move was reported first, so that work may be sent to be sewn again.
- **Should an operator wait so that the largest bundles go together?** They do, even if it saves no remnant. With bundles of 10 and 9 in front of them and a 9 and a 10 on the way, they have no job until one of those arrives. Starting at once would save the wait, but here would leave two remnants.
- **Should scrapping the faulty items cancel their repair?** It doesn't, since `scrap` doesn't say which items went. The good ones still go back, and a mistaken fault report can't be taken back either.
- **Should an operator's time be shared among their skills?** It isn't. One who has 1,000 seconds of each of three kinds of work gets no help at a limit of 1,200.
- **Should a join that no station can hold be reported?** It isn't. Its parts stay on the loop, with no refusal and no suggestion, as does work that nobody has the skill or machine for.

## Rules that must always hold
1. Parts are joined only with parts of the same style, size and cloth lot.
2. A station's waiting and incoming bundles never exceed its capacity.
3. No operation is skipped, and no garment is finished with a reported fault unrepaired.
4. Every piece is accounted for as in progress, finished or scrapped.
5. Work goes only to a station whose machine and operator can do it.
6. A report that's refused changes nothing.
7. The floor doesn't jam: parts that wait for a match never keep a station from other work.

## Other rules
- Any bundle on the floor can fail an inspection, wherever it is, which frees its place at once. A finished one has left, so a style's final inspection should be its last operation.
- A second report of a fault in the same operation replaces the first one's count.
- A repair is timed by the items that were reported faulty, or by all that the bundle has left if that's fewer. If it fails too, it goes back to whoever made the repair.
- A set's moves come one after another, in the order of the operation's parts.
- A garment lacks a part when its join has fewer of that part ready than of another, in that style, size and lot. A part that awaits repair isn't ready. Every bundle that will become that part is then favored, even if fewer would do.
- Among bundles that could be joined, the largest go together first, and then those that have arrived, and then the oldest. At a station, that includes the bundles on their way, but a set doesn't wait for one if another of the same part and count has arrived.
- When a job has to wait for room, the stations that could sew it take nothing less urgent.
- Work at a station stays there through a break only if no other working station could sew it.
- A queue's time is all the work that's ready for its skill, at the pace of everyone who can sew it now. Joins that are too large for some of those stations are also timed by themselves, at the pace of the stations that can hold them. An operator whose station does several kinds of work counts in full toward each, and one on a break counts toward none.
- A suggested move never leaves behind a queue as long as the one that it helps. It's to an empty station if one will do, and otherwise to one whose operator can't sew that queue now.
