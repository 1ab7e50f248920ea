// Watches random factories through the calls that the game has, and holds each tick to the rules.
// It shares no logic with the library: it moves every item itself, and keeps turns by the clock.

import ../belts { MachineState }
import ../src/items { Item, Stack }
import ../src/layout { BeltId }
import ../src/line { Rider }
import ../src/machine { Recipe }
import ./support/helpers { count_at }
import ./support/player { Player, Track, kinds }

// What was seen of one belt in one tick.
data Move {
  id: BeltId,
  track: Track,
  // The item that's nearest the end, and the same if it's there.
  first: Item?,
  waiting: Item?,
  was_full: Bool,
  // Whether no item took a step. One that leaves or enters keeps its place as it crosses.
  has_stood: Bool,
  // Whether all its items were against the end or the one ahead, when they had taken their step.
  was_closed_up: Bool,
  left: Item?,
  // Whether an item could have entered, given what left.
  had_room: Bool,
  entered: Item?,
  is_full: Bool,
}

test "random factories keep the rules on every tick" (seed: u64) {
  set_time_limit(120s)
  watch_changes(Player.new(seed))
}

test "random factories that sort keep the rules on every tick" (seed: u64) {
  set_time_limit(120s)
  watch_changes(Player.new(seed).sorting())
}

fn watch_changes(take player: Player) {
  var last_moved = Map<BeltId, Int>()
  for tick in 0..200 {
    if tick < 120 and player.rng.below(12) == 0 { player.change() }
    moves = watch_tick(edit player)
    check_totals(player)

    // Circles that cross slow each other down by taking turns, but none is ever left out.
    for move in moves {
      if move.left is not none or not is_on_full_circle(player, moves, move) {
        last_moved[move.id] = tick
      }

      expect tick - last_moved.get_or_insert(move.id, tick) < 60
    }
  }
}

// A belt's share halves at each junction that it's behind, so it may stand for longer here.
// forecasts.tests checks that it always moves again.
test "random loops keep the rules on every tick" (seed: u64) {
  set_time_limit(120s)
  var player = Player.with_loop(seed)
  for tick in 0..200 {
    if tick >= 120 and player.rng.below(12) == 0 { player.change() }
    _ = watch_tick(edit player)
    check_totals(player)
  }
}

test "random crowded loops keep the rules on every tick" (seed: u64) {
  set_time_limit(120s)
  var player = Player.with_crowded_loop(seed)
  for tick in 0..300 {
    if tick >= 200 and player.rng.below(20) == 0 { player.change() }
    _ = watch_tick(edit player)
  }
}

// Filters that are set once a loop has filled stop some of its circles, and leave others.
test "random loops that sort keep the rules on every tick" (seed: u64) {
  set_time_limit(120s)
  var player = Player.with_mixed_loop(seed)
  for tick in 0..250 {
    if tick == 40 { player = player.sorting() }
    if tick > 40 and player.rng.below(30) == 0 { player.change_setting() }
    _ = watch_tick(edit player)
  }

  // Circles that share junctions have no limit on a stand, but none that can go round is left out.
  var standing = Set.of(player.belts.keys())
  while not standing.is_empty() {
    expect player.tick < 5000
    moves = watch_tick(edit player)
    for move in moves {
      if move.left is not none or not is_on_full_circle(player, moves, move) {
        _ = standing.swap_remove(move.id)
      }
    }
  }
}

test "random crowded loops that sort keep the rules on every tick" (seed: u64) {
  set_time_limit(120s)
  var player = Player.with_crowded_loop(seed)
  for tick in 0..250 {
    if tick >= 30 and player.rng.below(20) == 0 { player.change_setting() }
    _ = watch_tick(edit player)
  }
}

test "random tangles keep the rules on every tick" (seed: u64) {
  set_time_limit(120s)
  var player = Player.with_mesh(seed)
  for tick in 0..100 {
    if tick == 40 { player.tangle() }
    _ = watch_tick(edit player)
  }

  check_totals(player)
}

// A new length can fill a circle or break one, while its belts are standing or keeping their turns.
test "random loops whose lengths change keep the rules on every tick" (seed: u64) {
  set_time_limit(120s)
  watch_lengths(seed)
}

test "a belt that's shortened just as its first item has left goes on counting its stand" {
  watch_lengths(1855)
}

fn watch_lengths(seed: u64) {
  var player = match seed % 3 {
    0 => Player.with_loop(seed)
    1 => Player.with_crowded_loop(seed)
    else => Player.with_mixed_loop(seed)
  }

  for tick in 0..250 {
    if tick == 100 and player.rng.below(2) == 0 { player = player.sorting() }
    if player.rng.below(5) == 0 { player.change_length() }
    _ = watch_tick(edit player)
  }

  check_totals(player)
}

fn watch_tick(edit player: Player) -> List<Move> {
  before = copy player.factory
  player.factory.advance(1)
  player.tick += 1
  moves = player.belts.map(
    (id, track) => watch_belt(id, track, before.items_on(id), player.factory.items_on(id))
  )

  if has_eight(player, moves) { player.has_had_eight = true }
  for move in moves {
    if not move.was_full { player.belts[move.id].keeps_turn = false }
    if is_on_even_circle(player, moves, move) { player.belts[move.id].keeps_turn = true }
  }

  overdue = moves
    .filter(move => not player.has_had_eight and is_overdue(player, moves, move))
    .map(move => joined_circles(player, moves, move))
  for circles in overdue { check_overdue(edit player, moves, circles) }

  for id, plan in player.stations {
    inputs = moves.filter(move => move.track.end == id).sorted_by(move => move.track.end_since)
    outputs = moves.filter(move => move.track.start == id).sorted_by(move => move.track.start_since)
    var counted = List<Stack>()
    match plan {
      :source(item, interval) => {
        is_due = player.supplied_at.get(id).map(last => player.tick - last >= interval) else true
        counted = check_source(item, is_due, outputs)
        if not counted.is_empty() { player.supplied_at[id] = player.tick }
      }
      :sink => {
        expect inputs.all(move => move.left == move.waiting)
        counted = singles(inputs.filter_map(move => move.left))
      }
      :junction => {
        is_held = overdue.any(circles => circles.any(move => move.track.end == id))
        check_junction(player, moves, inputs, outputs, is_held)
      }
      :machine(recipe) => {
        after = player.factory.machine_state(id)
        counted = check_machine(recipe, before.machine_state(id), after, inputs, outputs)
        if before.machine_state(id).is_working { player.idle_since[id] = player.tick }
        if player.factory.why_idle(id) is some(stall) {
          expect stall.idle_ticks == player.tick - player.idle_since[id]
        }
      }
    }

    for item in kinds {
      expect count_at(player.factory, id, item) == count_at(before, id, item) + total(counted, item)
    }
  }

  // No rule orders the belts that a figure of eight uses at one junction, so they get the same
  // time.
  crossed_at = player.now()
  for move in moves.sorted_by(move => move.track.end_since) {
    now = player.now()
    if move.left is none { continue }
    has_gone_round = went_round(player, moves, move)
    edit track = player.belts[move.id]
    track.keeps_turn = has_gone_round
    if has_gone_round { track.round_since = crossed_at } else { track.end_since = now }
  }

  // A machine serves its ordinary belts first.
  for move in moves.sorted_by(move => (move.track.is_overflow, move.track.start_since)) {
    now = player.now()
    if move.entered is not none and move.track.start is some(start) {
      player.belts[move.id].start_since = if player.stations[start] is :junction {
        crossed_at
      } else {
        now
      }
    }

    if not move.has_stood { player.belts[move.id].moved_at = player.tick }
  }

  moves
}

fn watch_belt(id: BeltId, track: Track, take riders: List<Rider>, after: [Rider]) -> Move {
  end = track.length * track.pace
  var limit = end, has_stood = true
  for edit rider in riders {
    if rider.position < limit { has_stood = false }
    rider.position = min(rider.position + 1, limit)
    limit = rider.position - track.pace
  }

  first = riders.first()?.item
  waiting = riders.first_where(rider => rider.position == end)?.item
  was_full = riders.size == track.length
  was_closed_up = every at, rider in riders { rider.position == end - at * track.pace }
  entered = after.first_where(rider => rider.position == 0)?.item
  has_left = after.size - Int(entered is not none) < riders.size
  if has_left {
    expect waiting is not none and track.end is not none
    _ = riders.remove(0)
  }

  had_room = riders.size < track.length and riders.all(rider => rider.position >= track.pace)
  if entered is some(item) {
    expect had_room and track.start is not none and track.allows(item)
    riders.push(Rider { item, position: 0 })
  }

  expect after == riders
  Move {
    id,
    track,
    first,
    waiting,
    was_full,
    has_stood,
    was_closed_up,
    left: if has_left { waiting } else { none },
    had_room,
    entered,
    is_full: after.size == track.length,
  }
}

// Whether an item could take one of a station's belts, once the others' first items had left.
fn can_take(item: Item, to: Move, outputs: [Move]) -> Bool {
  to.had_room
    and to.track.allows(item)
    and (not to.track.is_overflow or outputs.all(other => {
      other.track.is_overflow or not other.track.allows(item) or other.stayed_full()
    }))
}

fn Move.stayed_full(self) -> Bool { @was_full and @left is none }

// The move as it was before its first item left.
fn Move.still_full(self) -> Move { Move { ..self, left: none, had_room: false } }

// A source that's due gives one item to the first belt that it can take. This returns what it gave.
fn check_source(item: Item, is_due: Bool, outputs: [Move]) -> List<Stack> {
  served = outputs.first_where(move => is_due and can_take(item, move, outputs))?.id
  for move in outputs {
    expect move.entered == if move.id == served { item } else { none }
  }

  singles(outputs.filter_map(move => move.entered))
}

// Whether this belt had stood for so long that its circles had to go round.
fn is_overdue(player: Player, moves: [Move], move: Move) -> Bool {
  if not move.has_stood or player.tick - 1 - move.track.moved_at < 30 * move.track.pace {
    return false
  }

  circles = joined_circles(player, moves, move)
  slowest = circles.map(other => other.track.pace).max() else return false
  is_shared = circles.any(a => circles.any(b => a.id != b.id and a.track.end == b.track.end))
  since = max(move.track.moved_at, if is_shared { move.track.excused_at } else { 0 })
  player.tick - 1 - since >= 30 * slowest
}

// Nothing crosses the junctions until all the belts have closed up, and then a circle goes round.
fn check_overdue(edit player: Player, moves: [Move], circles: [Move]) {
  is_ready = circles.all(move => move.was_closed_up)
  crossed = moves.filter(
    move => move.left is not none and circles.any(other => other.track.end == move.track.end)
  )
  expect crossed.is_empty() != is_ready and crossed.all(move => went_round(player, moves, move))
  if is_ready {
    for move in circles { player.belts[move.id].excused_at = player.tick }
  }
}

// The belts are in the order of their turns. A junction that's held may leave its room unfilled.
fn check_junction(player: Player, moves: [Move], inputs: [Move], outputs: [Move], is_held: Bool) {
  passed = inputs.filter_map(move => move.left)
  expect passed.sorted() == outputs.filter_map(move => move.entered).sorted()
  if passed.size > 1 { return check_eight(player, moves, inputs, outputs) }

  queue = inputs.filter(move => move.waiting is not none or player.belts[move.id].keeps_turn)
  from = inputs.first_where(move => move.left is not none) else {
    expect player.has_had_eight or is_held or due_in(queue, outputs)?.waiting is none
    return
  }

  to = outputs.first_where(move => move.entered is not none) else panic("an item passed")
  if went_round(player, moves, from) {
    if player.has_had_eight { return }

    // A turn is only passed over where the room is made by a full circle's own movement.
    before = outputs.map(move => if move.id == to.id { move.still_full() } else { move })
    expect is_held or due_in(queue, before)?.waiting is none

    // No other circle that's waiting here has gone longer without going round, unless a filter
    // keeps the belts whose turn it is from making one.
    last = from.track.round_since else return
    if has_refusal(joined_circles(player, moves, from)) { return }
    for other in inputs {
      if other.waiting is none or not is_on_full_circle(player, moves, other) { continue }
      expect (other.track.round_since else other.track.end_since) >= last
    }

    return
  }

  // A loop of full belts has no first junction, so this one may have chosen before they had room.
  early = outputs.map(move => {
    is_late = move.id != to.id and is_on_full_loop(player, moves, move)
    if is_late { move.still_full() } else { move }
  })

  item = passed[0]
  expect early.first_where(move => can_take(item, move, early))?.track.start_since
    == to.track.start_since
  for ahead in queue {
    if ahead.id == from.id { break }
    if player.has_had_eight and ahead.waiting is none { continue }

    // Room that this one saw on an ordinary belt can only have kept an item from overflowing.
    other = ahead.first else panic("it's waiting, or is full")
    expect not early.any(move => can_take(other, move, outputs))
  }
}

// Several items only cross a junction at once by going round a figure of eight, which a filter
// there has made of them. Each is of a different kind.
fn check_eight(player: Player, moves: [Move], inputs: [Move], outputs: [Move]) {
  givers = inputs.filter(move => move.left is not none)
  expect givers.all(move => went_round(player, moves, move))
  expect Set.of(givers.map(move => move.left)).size == givers.size
  expect outputs.any(to => to.entered is not none and givers.any(from => refuses(to, from)))
}

// Returns the first belt in a junction's queue whose item could take one of its outputs.
fn due_in(queue: [Move], outputs: [Move]) -> Move? {
  queue.first_where(move => {
    move.first is some(item) and outputs.any(to => can_take(item, to, outputs))
  })
}

// Whether a belt's item left as one of a circle of full belts that all passed an item on together.
fn went_round(player: Player, moves: [Move], first: Move) -> Bool {
  var move = first
  for _ in moves {
    end = move.track.end else return false
    if not move.was_full or move.left is none or player.stations[end] is not :junction {
      return false
    }

    move = moves.first_where(next => next.track.start == end and next.entered == move.left)
      else return false
    if move.id == first.id { return true }
  }

  false
}

// Whether full belts lead from a belt back to it, whatever their filters are.
fn is_on_full_loop(player: Player, moves: [Move], first: Move) -> Bool {
  leads_to(player, moves, first, first)
}

// Whether they do so by a circle that crosses each junction once, and refuses none of its items.
fn is_on_full_circle(player: Player, moves: [Move], first: Move) -> Bool {
  is_on_full_loop(player, moves, first) and closes(player, moves, [first])
}

fn closes(player: Player, moves: [Move], path: [Move]) -> Bool {
  last = path[path.size - 1]
  if not (last.track.end is some(end) and player.stations[end] is :junction) { return false }
  if last.track.end == path[0].track.start { return not refuses(path[0], last) }
  not path.any(move => move.track.start == last.track.end) and moves.any(next => {
    next.track.start == last.track.end
      and next.was_full
      and not refuses(next, last)
      and closes(player, moves, path + [next])
  })
}

// Whether a belt is on no circle, but items could come round to it by crossing a junction twice.
fn has_eight(player: Player, moves: [Move]) -> Bool {
  if moves.all(move => move.track.filter == :all_but([])) { return false }
  full = moves.filter(move => is_on_full_loop(player, moves, move))
  full.any(first => not is_on_full_circle(player, moves, first) and comes_back(full, first))
}

fn comes_back(full: [Move], first: Move) -> Bool {
  var reached: List<Move> = [first], at = 0
  while at < reached.size {
    for next in full {
      if next.track.start != reached[at].track.end or refuses(next, reached[at]) { continue }
      if next.id == first.id { return true }
      if not reached.any(move => move.id == next.id) { reached.push(next) }
    }

    at += 1
  }

  false
}

fn refuses(next: Move, last: Move) -> Bool {
  next.track.start == last.track.end and last.first is some(item) and not next.track.allows(item)
}

fn has_refusal(moves: [Move]) -> Bool { moves.any(next => moves.any(last => refuses(next, last))) }

// Whether a belt is on a full circle, and all the full circles that are joined to it have its pace.
fn is_on_even_circle(player: Player, moves: [Move], first: Move) -> Bool {
  is_on_full_circle(player, moves, first)
    and joined_circles(player, moves, first).all(other => other.track.pace == first.track.pace)
}

// Returns the belts of the full circles that a belt is on, and of those that are joined to them.
fn joined_circles(player: Player, moves: [Move], first: Move) -> List<Move> {
  if not is_on_full_circle(player, moves, first) { return [] }
  open = moves.filter(move => is_on_full_circle(player, moves, move))
  open.filter(
    other => leads_to(player, open, first, other) and leads_to(player, open, other, first)
  )
}

// Whether full belts lead from one to another through junctions.
fn leads_to(player: Player, moves: [Move], first: Move, last: Move) -> Bool {
  if not first.was_full { return false }
  var reached = [first.track.end].filter_map(end => end), at = 0
  while at < reached.size {
    station = reached[at]
    at += 1
    if player.stations[station] is not :junction { continue }
    if last.track.start == station { return true }
    for move in moves {
      if move.was_full and move.track.start == station and move.track.end is some(end) {
        _ = reached.push_unique(end)
      }
    }
  }

  false
}

// Works out the machine's tick from its recipe, and returns what it made.
fn check_machine(
  recipe: Recipe,
  before: MachineState,
  after: MachineState,
  inputs: [Move],
  outputs: [Move],
) -> List<Stack> {
  var stock = one_by_one(before.stock), unsent = one_by_one(before.unsent), made = List<Stack>()
  products = recipe.products.map(amount => Stack { item: amount.item, count: amount.count })
  has_all = recipe.ingredients.all(amount => total(before.stock, amount.item) >= amount.count)
  expect before.is_working == (has_all and unsent.size <= one_by_one(products).size)

  var progress = before.progress + u32(before.is_working)
  if progress == recipe.ticks {
    progress = 0
    for amount in recipe.ingredients {
      for _ in 0..amount.count {
        _ = stock.remove(stock.find(amount.item) else panic("has_all"))
      }
    }

    unsent.append(one_by_one(products))
    made = products
  }

  for move in inputs {
    item = move.waiting else continue
    held = stock.count(other => other == item)
    is_wanted = recipe.ingredients.any(amount => amount.item == item and held < 2 * amount.count)
    expect (move.left is not none) == is_wanted
    if is_wanted { stock.push(item) }
  }

  var seen = outputs.sorted_by(move => move.track.is_overflow)
  for at in 0..seen.size {
    move = copy seen[at]
    oldest = unsent.find_where(item => can_take(item, move, seen))
    expect move.entered == oldest.map(place => unsent.remove(place))
    if move.is_full { (seen[at].was_full, seen[at].left) = (true, none) }
  }

  expect after.progress == progress and one_by_one(after.unsent) == unsent
  expect one_by_one(after.stock).sorted() == stock.sorted()
  made
}

fn check_totals(player: Player) {
  var held = player.stations.keys().flat_map(id => player.contents(id))
  for id, _ in player.belts {
    held.append(singles(player.factory.items_on(id).map(rider => rider.item)))
  }

  for item in kinds {
    totals = player.factory.totals(item)
    expect totals.returned == total(player.pocket, item)
    expect total(held, item)
      == totals.supplied + totals.made - totals.used - totals.sunk - totals.returned
  }
}

fn total(stacks: [Stack], item: Item) -> Int {
  stacks.filter(stack => stack.item == item).sum(stack => stack.count)
}

fn singles(items: [Item]) -> List<Stack> { items.map(item => Stack { item, count: 1 }) }

fn one_by_one(stacks: [Stack]) -> List<Item> {
  stacks.flat_map(stack => List.filled(stack.count, stack.item))
}
