# Notes

## Open questions
- **Strict turns or a moving circle?** When a backed-up belt joins a circle that's full, the two rules collide: it's that belt's turn, but its item has nowhere to go. The circle keeps moving, and the joining belt keeps its turn for the first free place that reaches its junction.
- **How do the products of one recipe get sorted?** The spec has no filters, so a machine puts any of its products on any of its belts.

## Rules that must always hold
1. Items appear or vanish only through sources, recipes and sinks.
2. A belt or a machine that I dismantle gives me back everything in it.
3. Two backed-up belts entering a junction take strict turns.
4. A full circular belt keeps moving.
5. Items on a belt never overlap or overtake, and never stand still with room ahead.
6. When I'm told that a machine is stopped for good, it is, and the chain leads from it to the reason.
7. A game that I save and load goes on exactly as it would have.
