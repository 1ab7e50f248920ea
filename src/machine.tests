// A furnace that has all it can stock, and is one tick from finishing a batch.
fn at_its_limits() -> Machine {
  Machine {
    bins: [
      Bin { item: Item(1), per_batch: 2, count: 4 },
      Bin { item: Item(2), per_batch: 1, count: 2 },
    ],
    products: [Amount { item: Item(3), count: 1 }],
    ticks: 10,
    progress: 9,
    tray: [Amount { item: Item(3), count: 1 }],
  }
}

test "a loaded machine is refused if it's in a state that play can't reach" {
  var machine = at_its_limits()
  expect machine.is_sound()
  match each(0..6) {
    0 => machine.bins[1].item = machine.bins[0].item
    1 => machine.bins[0].count += 1
    2 => machine.bins[0] = Bin { item: Item(1), per_batch: 0 }
    3 => machine.progress += 1
    4 => machine.bins[0].count = 1
    else => machine.tray.push(machine.tray[0])
  }

  expect not machine.is_sound()
}
