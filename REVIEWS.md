# Reviews

## 2027-01-07, at eb70829
I called the built crate from Rust. In the inputs below, every belt has length 5 and pace 2, and things are built in the order given, before the first tick.

### Bugs

**1. One tick of a ring of 40 junctions takes a minute and a half.**
- Input: n junctions, numbered from 0, and counted round the ring. From each junction i in turn, lay four belts: a plain one to i + 1, and then three to i + 2, which are only ore, plain, and only ore. Lay a belt for only coal from n - 2 to 0, and one for only ore from n - 1 to 0. Give each junction a source of ore, and then each a source of coal, all with an interval of 2 and a plain belt. Call `advance(1)` 100 times.
- Right answer: a tick of 242 belts takes milliseconds at most. Most of this factory's take under 0.1 ms, and README.md gives 12 to 30 ms for 100,000 belts.
- What it did: two ticks, about the 80th, each took the time below. The game can't interrupt them.

  | n | 24 | 28 | 32 | 36 | 40 |
  |-|-|-|-|-|-|
  | Slowest tick | 0.2 s | 1 s | 4.5 s | 21 s | 88 s |

- It can also last. Take 24 pairs of junctions in a ring, with A and B in one pair, and C and D in the next. For each pair lay A to A, B to A (coal), A to B (ore), A to C (coal), B to A, A to C (ore), B to C and A to D (coal). Add the sources as before, with an interval of 1. Run 300 ticks with no filters, and then set those in brackets to `Only`. The next 733 ticks took 150 s, and 263 of them were over 0.1 s.
- README.md warns of tenths of a second at 2,100 junctions, and of longer in a mesh that's "built to be a puzzle". Neither of these was designed: they came from repeating a random blueprint round a ring, with a few extra belts at most. Of 72,000 such rings, with belts of length 1, 16 had a call of over 0.25 s by 24 copies.

**2. Machines that are blocked for ever are told that their wait will pass.**
- Input: junctions A, B and C, a machine that makes one ore from nothing in 3 ticks, one that makes coal likewise, and a sink. Lay A to B, B to C (only ore), C to A, B to A, C to B, the ore machine to B, the coal machine to C, and A to the sink (only coal). Run 1,000,000 ticks, and ask `why_idle` of the coal machine.
- Right answer: `is_lasting` is true, by rule 9 of NOTES.md. The other belts among the junctions are full of circling ore, and coal is first on C to B. It could only reach the exit by a figure of eight that crosses B twice at once, which rule 14 says stands still. So rule 13 doesn't excuse it: there's no overflow belt, and no order of turns would free it. A search of every order, on belts of length 1, confirmed that.
- What it did: `is_lasting: false` with `idle_ticks: 999890`, and the cause `Draining`, on the belt to the sink. That belt is empty, and will never get another item. Lengths 1 and 8 do the same. 9 of 55,000 small random factories had a blocked machine that no order of turns could free, and that was never called stopped.

### For the owner to decide
These are as README.md or NOTES.md says, but could hurt a player.
- **A drag that overshoots empties the belt.** A full belt of 20 that's given length 1 and then 20 again, with no tick between, hands back 19 items. The game can't put them back on. The ticket says that items stay put, and NOTES.md has this as its open question.
- **An item that's exactly at the new end may be handed back too.** At pace 2, with items at 10, 8, 6, 4, 2 and 0, length 5 returns the one at 10, which the sink would have taken in the next tick.
- **A machine can starve while its wait isn't lasting.** The farthest of 20 furnaces on a line was idle for 215,974 of 216,000 ticks. A machine on an overflow belt that never gets an item is told `SlowSource`, though its source isn't slow. Only `idle_ticks` warns of either.

### What held
- 160,000 random factories with loops, filters, overflow and new lengths. None panicked, took back "stopped for good", called a wait passing once nothing moved, or played differently after loading. No full circle that refused nothing stood for ever, and no lone one for over 32 paces. In 108,000 of them I also checked that no belt was shut out of a loop that items were leaving.
- 100,000 belts that were given a length before their items reached the end. Each left the same save as one that was laid at that length.
- 2,500 sorting loops with an overflow belt before each filter, as README.md advises. None stopped or clogged.
- Saves cut short at every byte were all refused. Of 180,000 with a byte changed and the checksum mended, those that loaded ran on without a panic.
- Saves of 2 million belts, 2 million junctions and 30 million items. The largest lengths, counts and item numbers, a filter of a million kinds, and made-up ids.

## 2027-01-07, at b037e01
The code hasn't changed since the review above, so its bugs stand. I called the released crate from Rust, and looked at whether `why_idle` names the right cause, at rates of flow, at the cost of traces, and at older versions. Belts have length 5 and pace 2 unless I say otherwise, and are laid in the order given.

### Bugs

**1. A machine whose own supply belt is cut is told that it's a deadlock.**
- Input: a source of ore with an interval of 4, a furnace that makes 1 iron from 2 ore, a press that makes 1 gear and 1 ore from 2 iron, and a sink. Both recipes take 4 ticks. Lay source to furnace, furnace to press, press to furnace (only ore), and press to sink (only gears). Run 1,000 ticks, in which 79 gears are delivered. Make the first belt's start loose, run 1,000 more, and ask `why_idle` of the furnace.
- Right answer: `LooseStart` of the first belt, by rule 6 of NOTES.md. That's the only fault, and reconnecting it delivers 79 gears in the next 1,000 ticks. The loop uses four ore for each that it returns, so it could never run by itself. The press is given that answer, by a chain that goes through the furnace.
- What it did: `Deadlock(furnace)`, by a chain through the press that never mentions the cut belt. It says the same if the source is dismantled, or if the belt's filter is set to refuse ore.

**2. A slow belt holds a faster one to its own speed, at a junction that has room for both.**
- Input: a source of ore with an interval of 2 and a belt of pace 2, and a source of coal with an interval of 3 and a belt of pace 3. Both belts end at a junction, and a belt of pace 1 leads from that to a sink. Run 6,000 ticks, and count what the sink takes in the next 6,000.
- Right answer: 3,000 ore and 2,000 coal. They bring five items in six ticks, and NOTES.md says that a junction "limits them only if they bring more than" one a tick, and that "a slow belt doesn't hold up a fast one".
- What it did: 2,000 of each, and the junction passed nothing in 2,000 of the ticks. Without the coal, it's 3,000 ore. Paces and intervals of 4 and 5 give 1,200 of each, where the ore should be 1,500. The first case is the same with belts of length 200, with coal on a belt of pace 2, and with a filtered belt out for each kind.

**3. A line that crosses a full circle slows it to a thirtieth of its speed.**
- Input: junctions A and B, with belts from A to B and from B to A. Fill them from a source of coal at A, run 200 ticks, and dismantle the source's belt. Then lay two belts of pace 1: from a source of ore with an interval of 1 to A, and from A to a sink (only ore). Run 1,000 ticks, and watch the next 6,000.
- Right answer: the circle goes round by about 3,000 items. README.md says that it moves "at the speed of its slowest belt while nothing leaves", and no coal leaves. NOTES.md says that such a line "gets one item for each of the circle's".
- What it did: the circle went round by 96 items, and 5,905 ore crossed. Another line of NOTES.md allows this ("it only goes round in a tick when none of its junctions passes an item"), so the owner may choose to correct the two promises instead.

**4. One trace of a line of 20,000 machines takes 22 seconds.**
- Input: a junction, and n machines that each make 1 ore from 1 ore in 4 ticks, with a belt from each to the next. Give the first machine, and every second one after it, a belt from the junction and a belt back. There's no source, filter or item. Ask `why_idle` of the last machine.
- Right answer: about a tenth of a second. README.md says that a trace's cost goes by belts times kinds, except among full circles with filters. Without the junction's belts, it takes 54 ms.
- What it did: 0.17 s for 2,000 machines, 1.1 s for 5,000, 5 s for 10,000 and 22 s for 20,000. Such shapes are rare: a search of 434,000 rows of random cells turned up 15 slow ones.

### For the owner to decide
- **A sound filter can be blamed for a cut belt.** A refinery sends gas and oil to a plant, by a belt for only gas and one for only oil. Make the gas belt's start loose, and the plant is told `FilteredOut`, for gas on the *oil* belt. NOTES.md allows that, but it sends the player to the wrong belt.
- **Two costs go by the recipe, which README.md doesn't say.** One trace of a machine with 200 ingredients, each on its own belt, takes 0.18 s, and with 800 it takes 9 s. A machine that makes 1,000 of one kind and 1 of another, which is stuck, takes 25 µs a tick by itself. Few games would have such recipes.

### What held
- 53,000 working factories, each given one cut belt or one wrong filter. Of 69,000 lasting answers in those that ran again once it was mended, over 98% named that belt or a station that it had been joined to. The rest said `Deadlock` or `FilteredOut`.
- Saves of 6,000 random factories from each of four earlier commits (2e073b0, 016d859, 5605238 and cfaf521). All loaded with the same items and counts, and gave out no id twice. The 6,000 games at cfaf521, the last commit before `set_length`, ran and answered exactly as they do now.
- 6,000 lines and full circles of mixed paces, with nothing crossing them. All ran at the speed of their slowest belt, past an exit that refuses their items too. In 30,000 meshes of circles, no exit was shut off.
- 1.5 million rounds of laying, tracing and dismantling, with refused calls and reloads among them. Memory and the save didn't grow. A save with 2 million dismantled belts and stations loaded.
- Four threads at once, each with a 64 KB stack and a loop of 100,000 junctions. All left the same save and the same trace.
