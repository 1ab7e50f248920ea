// A machine that turns ingredients into products, a batch at a time.
//
// A batch's ingredients stay in stock until the tick when it's finished. So there's never a
// half-made item to account for, and a machine that's emptied gives back all that it was given.

import bytes { Bytes }
import ./items { Item, Stack, count_in }
import ./layout { Ticks }
import ./ledger { Ledger }

// How many of an item one batch needs or makes.
pub data Amount { item: Item, count: u32 } where count >= 1

// Either list may be empty, as for a mine or a laboratory.
pub data Recipe { ingredients: List<Amount>, products: List<Amount>, ticks: Ticks }

// Room for a second batch lets a machine load while it works.
const batches_in_stock = 2

// The stock of one ingredient.
pub data Bin { item: Item, per_batch: u32, count: Size = 0 }

pub type Machine {
  pub readonly bins: List<Bin>,
  pub readonly products: List<Amount>,
  ticks: Ticks,
  // The ticks of work that the current batch has had.
  pub readonly progress: u32 = 0,
  // Products that haven't left yet, oldest first.
  pub readonly tray: List<Amount> = [],
  // The ticks since the last one in which it worked, or since it was given its recipe.
  pub readonly idle_ticks: Int = 0,
}

pub Machine is Bytes

// Returns an ingredient that's listed twice, if there is one.
pub fn Recipe.repeated_ingredient(self) -> Item? {
  var seen = Set<Item>()
  for amount in @ingredients {
    if seen.has(amount.item) { return amount.item }
    seen.add(amount.item)
  }

  none
}

pub fn Bin.is_short(self) -> Bool { @count < @per_batch }
pub fn Bin.room(self) -> Int { batches_in_stock * Int(@per_batch) - @count }

pub spec fn Machine.held(self, kind: Item) -> Int {
  @bins.sum(bin => if bin.item == kind { bin.count } else { 0 })
    + @tray.sum(amount => if amount.item == kind { amount.count } else { 0 })
}

spec fn Machine.gain_per_batch(self, kind: Item) -> Int {
  @products.sum(amount => if amount.item == kind { amount.count } else { 0 })
    - @bins.sum(bin => if bin.item == kind { bin.per_batch } else { 0 })
}

pub fn Machine.new(recipe: Recipe) -> Machine {
  claim every kind: Item { result.held(kind) == 0 }
  claim result.idle_ticks == 0

  bins = recipe.ingredients.map(amount => Bin { item: amount.item, per_batch: amount.count })
  Machine { bins, products: recipe.products, ticks: recipe.ticks }
}

// Whether more items are waiting to leave than one batch makes.
pub fn Machine.is_blocked(self) -> Bool { total(@tray) > total(@products) }

fn total(amounts: [Amount]) -> Int { amounts.sum(amount => Int(amount.count)) }

fn Machine.can_start(self) -> Bool { not @is_blocked() and not @bins.any(bin => bin.is_short()) }

// Only finishing a batch empties a bin or fills the tray, so nothing can interrupt one.
pub fn Machine.is_working(self) -> Bool { @progress > 0 or @can_start() }

// What its idle time has to be after one more tick.
pub spec fn Machine.next_idle_ticks(self) -> Int {
  if @is_working() { 0 } else { @idle_ticks + 1 }
}

// Does a tick's work, and returns whether that finished a batch.
pub fn Machine.work(edit self, edit ledger: Ledger) -> Bool {
  // A batch swaps its ingredients for its products, and nothing changes until it's finished.
  claim every kind: Item {
    @held(kind) == old @held(kind) + if result { (old self).gain_per_batch(kind) } else { 0 }
  }

  claim every kind: Item {
    @held(kind) - ledger.expected(kind) == old (@held(kind) - ledger.expected(kind))
  }

  // A tick is idle just if it did nothing toward a batch.
  claim (result or @progress > old @progress) == (old self).is_working()
  claim @idle_ticks == (old self).next_idle_ticks()

  if not @is_working() {
    @idle_ticks += 1
    return false
  }

  @idle_ticks = 0
  @progress += 1
  if @progress < @ticks { return false }

  @progress = 0
  for edit bin in @bins {
    bin.count -= bin.per_batch
    ledger.of(bin.item).used += bin.per_batch
  }

  for product in @products {
    @tray.push(product)
    ledger.of(product.item).made += product.count
  }

  true
}

// Adds an item to the stock, if it's an ingredient that there's room for.
pub fn Machine.accept(edit self, item: Item) -> Bool {
  claim every kind: Item {
    @held(kind) == old @held(kind) + Int(result and item == kind)
  }

  edit bin = @bins.first_where(bin => bin.item == item) else return false
  if bin.room() <= 0 { return false }
  bin.count += 1
  true
}

// Takes one product from this place in the tray.
pub fn Machine.remove_product(edit self, place: Int) -> Item {
  require 0 <= place < @tray.size
  claim every kind: Item { @held(kind) == old @held(kind) - Int(result == kind) }

  amount = @tray[place]
  if amount.count == 1 { @tray.remove(place) } else { @tray[place].count -= 1 }
  amount.item
}

pub fn Machine.stock(self) -> List<Stack> {
  @bins.filter(bin => bin.count > 0).map(bin => Stack { item: bin.item, count: bin.count })
}

pub fn Machine.unsent(self) -> List<Stack> {
  @tray.map(amount => Stack { item: amount.item, count: amount.count })
}

pub fn Machine.contents(self) -> List<Stack> {
  claim every kind: Item { count_in(result, kind) == @held(kind) }

  @stock() + @unsent()
}

// Whether a machine that was loaded from a save is in a state that the rest of this module allows.
pub fn Machine.is_sound(self) -> Bool {
  Set.of(@bins.map(bin => bin.item)).size == @bins.size
    and @bins.all(bin => bin.per_batch >= 1 and bin.room() >= 0)
    and @progress < @ticks
    and (@progress == 0 or @can_start())
}
