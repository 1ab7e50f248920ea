# Notes
README.md explains the words that are used here, and has the rules that a game has to allow for.

## Rules that must always hold
1. Items appear or vanish only through sources, recipes and sinks.
2. A belt or a machine that I dismantle gives me back everything in it.
3. A belt that I give a new length gives me back just the items that no longer fit, and then carries items as one that was laid at that length does. No other item moves, and no place in a queue or idle time is reset.
4. Items on a belt never overlap or overtake, and never stand still with room ahead.
5. No item ever enters a belt whose filter refuses it.
6. Unless a full circle is going round, an overflow belt gets an item only when every ordinary belt that could have had it is full.
7. Two backed-up belts entering a junction take strict turns for its free places, except that one whose first item can't take any belt just now is passed over, and keeps its place. A full circle that goes round takes none.
8. A full circle keeps moving, unless one of its belts refuses the item that would come to it. While it stays full, refuses none and shares no junction with another, none of its belts stands for more than 32 times its slowest pace. Full circles that share a junction have no limit, but their exits are never shut off.
9. While items keep leaving a loop, no backed-up belt that joins it waits for ever, so long as the loop's belts allow all those items.
10. A full figure of eight stands still, unless it's within a tangle and a filter keeps the belts whose turn it is from making a circle. The belt that has stood longest then goes by its shortest way round, and a figure of eight counts as a circle in all these rules.
11. When I'm told that a machine is stopped for good, it is, and the chain leads from it to the reason. Once nothing in a factory can move or work again, I'm told that of every machine.
12. A blocked machine whose wait isn't lasting either works again, or is in time called stopped for good. The exception is a wait on items that could come or go, but that overflow, turns or a tangle's shortest ways round keep sending another way. No wait is called lasting just for that.
13. I'm sent to a deadlock only when no loose belt or filter explains the stop.
14. The idle time that I'm told is exactly the number of ticks since the machine last worked, was built or was given a recipe.
15. A game that I save and load goes on exactly as it would have.
16. No tick or trace of a few hundred belts takes over a tenth of a second, with up to about a hundred kinds of item and some tens of millions of items.

## Other rules

### Junctions
- Turns are among the belts that have an item waiting, so a junction doesn't wait for a slow belt, except by the next rule or for an overdue circle.
- A junction keeps a free place for a belt whose turn it is, while its next item comes to the end, if the belt has gone round since it last took one, or been on a full circle whose belts all have one pace. Full circles that share a junction must all have that pace. A belt whose circle has just been broken may still have that one place kept, but not if it was lengthened and isn't full when the next tick begins.
- A place is kept for at most the belt's pace in ticks, and not at all if its item couldn't take any belt just now. Meanwhile the belts behind it wait, even if they want another output.
- An item goes to the output that was served longest ago, among those that it can take, unless a full circle is making the room by its own movement. Sources' and machines' belts take turns in the same way, and a newly connected belt goes last.
- A belt that's full no longer counts as full in the tick that its first item leaves. On a full circle, which has no first junction, an item may still overflow in that tick.

### Circles
- A circle doesn't count as full in any of these rules while one of its belts refuses the item that would come to it. A loop through a machine isn't a circle, and can deadlock.
- A full circle that isn't overdue only goes round in a tick when none of its junctions passes an item into free room.
- A full circle's belt takes turns for free places with those that join it, and a place that it takes is then free for the junction before. So a slow circle may hold up a fast line that crosses it. If the circle has one pace, a line that joins and leaves at one of its junctions, and whose way out allows the circle's items, gets one item for each of the circle's.
- A belt stands in a tick if none of its items changes position, whether or not its circle is full. A new length doesn't reset how long it has stood. In a save from before that was kept, it's counted from the loading.
- An overdue circle's junctions pass nothing until its belts have closed up, which takes at most its slowest pace.
- Full circles that share junctions are overdue together, by the slowest pace of them all. All their junctions wait for all their belts, and the circles whose turn it is go round. A belt that was left standing then counts its 30 paces afresh, unless its circle comes to share no junction.
- Turns to go round are separate from turns for free places, so two circles may be served A, A, B, B. No rule orders the turns of belts that crossed one junction in the same tick.

### Sources and machines
- A source that has no room supplies in the first tick that it has some, and counts its next interval from then. It doesn't make up for the lost time.
- A machine stocks up to two batches of each ingredient, including the batch that it's working on. It takes only the first item of a belt, so an item that it can't take holds up those behind.
- Each of a machine's belts, ordinary ones first, gets the oldest product that can take it, so a stuck product holds up no other. Within a batch, the recipe's first product counts as the oldest.
- A machine starts no batch while more items are waiting to leave than one batch makes, whatever their kinds.
- A recipe may have no ingredients or no products, but can't list an ingredient twice. Setting a recipe always empties the machine, even if it's the same one.

### Which cause is named
- Where several faults each stop a machine for good, `why_idle` names one. Only rule 13 and the lines below fix which.
- Before a deadlock is named, every stopped machine that's being waited for is looked at, for all that it lacks or can't unload. What the loop waits for comes first, and then the machines between it and the one that was asked. A loose belt that's clogged wouldn't let the item in, so it doesn't count, but a clog with a supply behind it does.
- A belt that ends at a machine in the chain, has a loose start and allows an item which that machine lacks is named ahead of any filter that keeps that same item out or holds it up. It doesn't come ahead of a filter on a different item further up the chain, and no other loose belt hides a wrong filter.
- A filter that keeps an item out is only blamed if something behind it has the item or makes it, and no open way leads there. That may be a machine which is itself stopped, though a deadlock may be named instead if that machine has an open way to another that's waiting in it. Of several filters in a row, the one that the item would come to first is named.
- An exit that still allows some kind which comes to it isn't blamed for a deadlock. One that allows none is blamed if it has room, and leads out of the deadlock to a sink, a junction or a machine that uses the stuck item. It's only ever named in place of a deadlock.
- A jam is only blamed if the needed item could come behind it. Otherwise the chain goes on upstream.
- A wait that isn't lasting may become so, as when the last items of a cut line are still arriving, or a dead end is still filling up.

### Ids and filters
- A belt's or station's id is never used again. An id means something only in its own factory and that factory's saves.
- A filter is read back with each kind once, in the order that they were first listed.
