# Notes

## Rules that must always hold
1. Items appear or vanish only through sources, recipes and sinks.
2. A belt or a machine that I dismantle gives me back everything in it. A belt that I shorten gives me back just the items that no longer fit, and the rest stay where they are.
3. Two backed-up belts entering a junction take strict turns for its free places, except that one whose first item can't take any belt just now is passed over, and keeps its place. A full circle that goes round takes none.
4. A full circular belt keeps moving, unless one of its belts refuses the item that would come to it. While a circle stays full, refuses none and shares no junction with another, none of its belts stands for more than 32 times its slowest pace, however many belts join it or leave it. Full circles that share a junction have no limit, but their exits are never shut off.
5. Items on a belt never overlap or overtake, and never stand still with room ahead.
6. When I'm told that a machine is stopped for good, it is, and the chain leads from it to the reason. Once nothing in a factory can move or work again, I'm told that of every machine.
7. A game that I save and load goes on exactly as it would have.
8. While items keep leaving a loop, no backed-up belt that joins it waits for ever, so long as the loop's belts allow all those items.
9. A blocked machine whose wait is called not lasting either works again, or is in time called stopped for good, unless it's waiting on items that could come or go, but that overflow, turns or a tangle's shortest ways round keep sending another way.
10. The idle time that I'm told is exactly the number of ticks since the machine last worked, was built or was given a recipe.
11. No item ever enters a belt whose filter refuses it.
12. Unless a full circle is going round, an overflow belt gets an item only when every ordinary belt that could have had it is full.
13. A wait isn't lasting just because overflow or turns keep sending the items another way.
14. A full figure of eight that could only move by crossing one junction twice at once stands still, unless it's in a tangle, where it may go round. README.md says what a tangle is.
15. A belt with a new length carries items just as one that was laid at that length does.
16. Changing a belt's length moves nothing on any other belt, and resets no place in a queue and no idle time.
17. I'm sent to a deadlock only when no loose belt or filter explains the stop.
18. Nothing that I can build from a few hundred belts freezes the game. No tick or trace of it takes over a tenth of a second, with up to about a hundred kinds of item and some tens of millions of items.

## Other rules
- A filter is read back with each kind once, in the order that they were first listed.
- Turns at a junction are among the belts that have an item waiting, so a junction doesn't wait for a slow belt. The only exceptions are the next rule, and a circle that's overdue.
- A junction keeps a free place for a belt whose turn it is, while its next item comes to the end, if the belt has gone round since it last took one, or been on a full circle whose belts all have one pace. That takes at most the belt's pace in ticks. Full circles that share a junction must all have that one pace. A belt whose circle has just been broken may still have that one place kept. Otherwise none is kept for a belt that's on no circle. None is kept if that item couldn't take any belt just now, but while one is, the belts behind it wait even if they want another output.
- Turns for free places are strict, so shares halve at each junction where one belt joins, on a loop as on a straight line. A furnace that's far back may make nothing for hours, though its wait isn't lasting.
- For the same reason, a slow full circle may hold up a fast line that crosses it. If the circle has one pace, a line that joins and leaves at one of its junctions, and whose way out allows the circle's items, gets one item for each of the circle's.
- Where a fast belt feeds a slow one, an item can run into the back of the one that has just crossed the junction.
- A junction passes at most one item a tick, however many belts it has, unless a figure of eight goes round. A belt that runs at capacity can't make up a tick that it loses there, so belts may be slowed though they bring less than one a tick between them. Those of pace 2 and 3 may merge at 2,000 items each in 6,000 ticks.
- A junction's item goes to the output that was served longest ago, among those that it can take, unless a full circle is making the room by its own movement. Sources' and machines' belts take turns in the same way, and a newly connected belt goes last.
- A belt that's full no longer counts as full in the tick that its first item leaves. On a full circle, which has no first junction, an item may still overflow in that tick.
- A circle crosses each of its junctions once, but a tangle's figure of eight counts as a circle too. While one of its belts refuses the item that would come to it, it doesn't count as a full circle in any of these rules. No rule orders the turns of belts that crossed one junction in the same tick.
- A full circle that nothing leaves or crosses moves at the speed of its slowest belt. Unless it's overdue, it only goes round in a tick when none of its junctions passes an item into free room. So a line that keeps one of them busy may leave it moving only when it's overdue.
- A full circle is overdue once one of its belts has stood for 30 times its slowest pace, even if it wasn't full all that time. Its junctions then pass nothing until its belts have closed up, which takes at most that pace, and it goes round by one item, even if its exits have room. A belt stands in a tick if none of its items changes position.
- Full circles that share junctions are overdue together, by the slowest pace of them all. All their junctions wait for all their belts, and the circles whose turn it is go round. A belt that was left standing then counts its 30 paces afresh, unless its circle comes to share no junction.
- Full circles that share a junction take turns there to go round, apart from their turns for free places. So two may be served A, A, B, B. Where a filter refuses an item between the belts whose turn it is, the shortest circle of the belt that has stood longest goes instead. A loop through a machine isn't a circle, and can deadlock.
- A source that has no room supplies in the first tick that it has some, and counts its next interval from then. It doesn't make up for the lost time.
- A machine stocks up to two batches of each ingredient, including the batch that it's working on. It takes only the first item of a belt, so an item that it can't take holds up those behind.
- A machine starts no batch while more items are waiting to leave than one batch makes, whatever their kinds. Within a batch, the recipe's first product counts as the oldest.
- A recipe may have no ingredients or no products, but can't list an ingredient twice. Setting a recipe always empties the machine, even if it's the same one.
- A belt only grows or shrinks at its end. It can't be cut in two, and the game can't put items on one. A game that lets players remove the middle of a line lays it as several belts.
- A new length doesn't reset how long a belt has stood. If a lengthened belt isn't full when the next tick begins, its junction stops keeping a free place for it, though it stays where it was in the queue.
- Where several faults each stop a machine for good, `why_idle` names one. Only rule 17 and the lines below fix which.
- Before a deadlock is named, every stopped machine that's being waited for is looked at, for all that it lacks or can't unload. What the loop waits for comes first, and then the machines between it and the one that was asked. A loose belt that's clogged wouldn't let the item in, so it doesn't count, but a clog with a supply behind it does.
- A belt that ends at a machine in the chain, has a loose start and allows an item which that machine lacks is named ahead of any filter that keeps that same item out or holds it up. It doesn't come ahead of a filter on a different item further up the chain, and no other loose belt hides a wrong filter that's in the same item's way.
- A filter is only blamed if something behind it has the item or makes it, and no open way leads there. That may be a machine which is itself stopped, though a deadlock may be named instead if that machine has an open way to another that's waiting in it. Of several filters in a row, the one that the item would come to first is named.
- A filter that keeps a stuck item from leaving is only named in place of a deadlock, and only if its belt allows no kind that comes to its station. So an exit that has lost just one of its kinds isn't blamed. The belt has to have room, and lead out of the deadlock to a sink, a junction or a machine that uses the item.
- A jam is only blamed if the needed item could come behind it. Otherwise the chain goes on upstream.
- A wait that isn't lasting may become so, as when the last items of a cut line are still arriving, or a dead end is still filling up.
- Rebuilding the belts around a machine doesn't reset its idle time, and nor does saving and loading. In a save from before those times were kept, idle machines and standing belts are counted from the loading.
- A belt's or station's id is never used again. An id means something only in its own factory and that factory's saves.
- A save that's damaged, or whose items don't add up, is refused.
