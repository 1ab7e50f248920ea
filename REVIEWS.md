# Reviews

## 2027-01-07, at eb70829
I called the built crate from Rust. In the inputs below, every belt has length 5 and pace 2, and things are built in the order given, before the first tick.

### Bugs

**1. One tick of a ring of 40 junctions takes a minute and a half.**
- Input: n junctions, numbered from 0, and counted round the ring. From each junction i in turn, lay four belts: a plain one to i + 1, and then three to i + 2, which are only ore, plain, and only ore. Lay a belt for only coal from n - 2 to 0, and one for only ore from n - 1 to 0. Give each junction a source of ore, and then each a source of coal, all with an interval of 2 and a plain belt. Call `advance(1)` 100 times.
- Right answer: a tick of 242 belts takes milliseconds at most. Most of this factory's take under 0.1 ms, and README.md gives 12 to 30 ms for 100,000 belts.
- What it did: two ticks, about the 80th, each took the time below. The game can't interrupt them.

  | n | 24 | 28 | 32 | 36 | 40 |
  |-|-|-|-|-|-|
  | Slowest tick | 0.2 s | 1 s | 4.5 s | 21 s | 88 s |

- It can also last. Take 24 pairs of junctions in a ring, with A and B in one pair, and C and D in the next. For each pair lay A to A, B to A (coal), A to B (ore), A to C (coal), B to A, A to C (ore), B to C and A to D (coal). Add the sources as before, with an interval of 1. Run 300 ticks with no filters, and then set those in brackets to `Only`. The next 733 ticks took 150 s, and 263 of them were over 0.1 s.
- README.md warns of tenths of a second at 2,100 junctions, and of longer in a mesh that's "built to be a puzzle". Neither of these was designed: they came from repeating a random blueprint round a ring, with a few extra belts at most. Of 72,000 such rings, with belts of length 1, 16 had a call of over 0.25 s by 24 copies.

**2. Machines that are blocked for ever are told that their wait will pass.**
- Input: junctions A, B and C, a machine that makes one ore from nothing in 3 ticks, one that makes coal likewise, and a sink. Lay A to B, B to C (only ore), C to A, B to A, C to B, the ore machine to B, the coal machine to C, and A to the sink (only coal). Run 1,000,000 ticks, and ask `why_idle` of the coal machine.
- Right answer: `is_lasting` is true, by rule 9 of NOTES.md. The other belts among the junctions are full of circling ore, and coal is first on C to B. It could only reach the exit by a figure of eight that crosses B twice at once, which rule 14 says stands still. So rule 13 doesn't excuse it: there's no overflow belt, and no order of turns would free it. A search of every order, on belts of length 1, confirmed that.
- What it did: `is_lasting: false` with `idle_ticks: 999890`, and the cause `Draining`, on the belt to the sink. That belt is empty, and will never get another item. Lengths 1 and 8 do the same. 9 of 55,000 small random factories had a blocked machine that no order of turns could free, and that was never called stopped.

### For the owner to decide
These are as README.md or NOTES.md says, but could hurt a player.
- **A drag that overshoots empties the belt.** A full belt of 20 that's given length 1 and then 20 again, with no tick between, hands back 19 items. The game can't put them back on. The ticket says that items stay put, and NOTES.md has this as its open question.
- **An item that's exactly at the new end may be handed back too.** At pace 2, with items at 10, 8, 6, 4, 2 and 0, length 5 returns the one at 10, which the sink would have taken in the next tick.
- **A machine can starve while its wait isn't lasting.** The farthest of 20 furnaces on a line was idle for 215,974 of 216,000 ticks. A machine on an overflow belt that never gets an item is told `SlowSource`, though its source isn't slow. Only `idle_ticks` warns of either.

### What held
- 160,000 random factories with loops, filters, overflow and new lengths. None panicked, took back "stopped for good", called a wait passing once nothing moved, or played differently after loading. No full circle that refused nothing stood for ever, and no lone one for over 32 paces. In 108,000 of them I also checked that no belt was shut out of a loop that items were leaving.
- 100,000 belts that were given a length before their items reached the end. Each left the same save as one that was laid at that length.
- 2,500 sorting loops with an overflow belt before each filter, as README.md advises. None stopped or clogged.
- Saves cut short at every byte were all refused. Of 180,000 with a byte changed and the checksum mended, those that loaded ran on without a panic.
- Saves of 2 million belts, 2 million junctions and 30 million items. The largest lengths, counts and item numbers, a filter of a million kinds, and made-up ids.
