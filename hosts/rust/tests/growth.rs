//! Checks that a call's time grows in step with the factory, whatever its shape.
//!
//! The yardstick is a save and a load of the same factory, which visit everything once. So these
//! tests don't depend on the machine's speed.

mod kit;

use kit::{allow_only, bulk_recipe, lay, recipe, Dice, Outcome, IRON, ORE, SHORT, TINY};
use std::time::Instant;
use stet_belts::{Cause, Factory, Filter, Item, Recipe, StationId};

/// Fails if `work` takes more than `most` yardsticks. A busy machine can slow down any one run, so
/// it has several tries.
fn expect_cost(
    what: &str,
    most: u32,
    factory: &mut Factory,
    work: impl Fn(&mut Factory) -> Outcome,
) -> Outcome {
    let mut cost = 0.0;
    for _ in 0..5 {
        let start = Instant::now();
        Factory::load(&factory.save()?)?;
        let yardstick = start.elapsed();
        work(factory)?;
        cost = (start.elapsed() - yardstick).as_secs_f64() / yardstick.as_secs_f64();
        if cost <= f64::from(most) {
            return Ok(());
        }
    }

    Err(format!("{what} took as long as {cost:.0} saves and loads").into())
}

fn expect_trace_in_step(what: &str, factory: &mut Factory, machine: StationId) -> Outcome {
    expect_cost(what, 10, factory, |factory| Ok(factory.why_idle(machine).map(drop)?))
}

#[test]
fn a_trace_of_an_assembly_line_that_takes_ore_from_one_bus() -> Outcome {
    let mut factory = Factory::new()?;
    let dead_end = factory.add_junction()?;
    let (mut bus, mut last) = (factory.add_source(ORE, 1)?, dead_end);
    for _ in 0..3000 {
        let tap = factory.add_junction()?;
        let machine = factory.add_machine(&recipe(&[IRON, ORE], &[IRON], 1))?;
        for (start, end) in [(bus, tap), (tap, machine), (last, machine)] {
            lay(&mut factory, start, end, TINY)?;
        }
        (bus, last) = (tap, machine);
    }

    expect_trace_in_step("a trace with the bus empty", &mut factory, last)?;
    factory.advance(15_000)?;
    expect_trace_in_step("a trace with the bus backed up", &mut factory, last)?;

    let stall = factory.why_idle(last)?.ok_or("it's idle")?;
    assert_eq!((stall.chain.len(), stall.cause), (6000, Cause::NoInput(dead_end)));
    Ok(())
}

#[test]
fn a_trace_of_machines_that_take_from_one_bus_and_unload_onto_it() -> Outcome {
    let mut factory = Factory::new()?;
    let furnace = factory.add_machine(&recipe(&[ORE], &[IRON], 1))?;
    let (mut bus, mut last) = (furnace, furnace);
    for _ in 0..2000 {
        let (split, merge) = (factory.add_junction()?, factory.add_junction()?);
        last = factory.add_machine(&recipe(&[IRON], &[IRON], 1))?;
        for (start, end) in [(bus, split), (split, last), (split, merge), (last, merge)] {
            lay(&mut factory, start, end, TINY)?;
        }
        bus = merge;
    }

    expect_trace_in_step("a trace", &mut factory, last)?;
    let stall = factory.why_idle(last)?.ok_or("it's idle")?;
    assert_eq!(stall.cause, Cause::NoSupplier { machine: furnace, item: ORE });
    Ok(())
}

#[test]
fn a_trace_of_a_line_of_machines_that_share_a_junction() -> Outcome {
    let mut factory = Factory::new()?;
    let hub = factory.add_junction()?;
    let work = recipe(&[ORE], &[ORE], 4);
    let machines =
        (0..20_000).map(|_| factory.add_machine(&work)).collect::<Result<Vec<_>, _>>()?;
    let line = machines.windows(2).map(|pair| (pair[0], pair[1]));
    let spurs = machines.iter().step_by(2).flat_map(|&machine| [(hub, machine), (machine, hub)]);
    for (start, end) in line.chain(spurs) {
        lay(&mut factory, start, end, SHORT)?;
    }

    expect_trace_in_step("a trace", &mut factory, machines[19_999])?;
    let stall = factory.why_idle(machines[19_999])?.ok_or("it's idle")?;
    assert!(stall.is_lasting && matches!(stall.cause, Cause::Deadlock(_)));
    Ok(())
}

fn expect_ticks_in_step(what: &str, factory: &mut Factory) -> Outcome {
    expect_cost(what, 3, factory, |factory| Ok(factory.advance(2)?))
}

/// Takes and makes so much at once that all its belts can be busy in every tick.
fn warehouse() -> Recipe {
    bulk_recipe(1_000_000, &[ORE], &[ORE], 1)
}

#[test]
fn a_tick_of_a_machine_that_many_belts_feed() -> Outcome {
    let mut factory = Factory::new()?;
    let machine = factory.add_machine(&warehouse())?;
    for _ in 0..20_000 {
        let mine = factory.add_source(ORE, 1)?;
        lay(&mut factory, mine, machine, TINY)?;
    }

    factory.advance(2)?;
    assert_eq!(factory.machine_state(machine)?.stock[0].count, 20_000);
    expect_ticks_in_step("two ticks", &mut factory)
}

#[test]
fn a_tick_of_any_station_with_many_belts() -> Outcome {
    let mut slow = vec![];
    for kind in ["source", "sink", "junction", "machine"] {
        for (has_inputs, has_outputs) in [(true, false), (false, true), (true, true)] {
            let mut factory = Factory::new()?;
            let hub = match kind {
                "source" if !has_inputs => factory.add_source(ORE, 1)?,
                "sink" if !has_outputs => factory.add_sink()?,
                "junction" => factory.add_junction()?,
                "machine" if has_inputs => factory.add_machine(&warehouse())?,
                "machine" => factory.add_machine(&Recipe { ingredients: vec![], ..warehouse() })?,
                _ => continue,
            };

            // The loose belts soon have nothing to do, so the station has to pass over them.
            for _ in 0..20_000 {
                if has_inputs {
                    let mine = factory.add_source(ORE, 1)?;
                    lay(&mut factory, mine, hub, TINY)?;
                    factory.add_belt(None, Some(hub), 1, 1)?;
                }
                if has_outputs {
                    let depot = factory.add_sink()?;
                    lay(&mut factory, hub, depot, TINY)?;
                    factory.add_belt(Some(hub), None, 1, 1)?;
                }
            }

            factory.advance(2)?;
            let what = format!("a {kind} (inputs: {has_inputs}, outputs: {has_outputs})");
            slow.extend(expect_ticks_in_step(&what, &mut factory).err());
        }
    }

    assert!(slow.is_empty(), "{slow:#?}");
    Ok(())
}

#[test]
fn a_tick_of_a_station_that_sorts_onto_many_belts() -> Outcome {
    for is_machine in [false, true] {
        let mut factory = Factory::new()?;
        let hub =
            if is_machine { factory.add_machine(&warehouse())? } else { factory.add_junction()? };
        for _ in 0..20_000 {
            let (mine, depot) = (factory.add_source(ORE, 1)?, factory.add_sink()?);
            lay(&mut factory, mine, hub, TINY)?;
            let main = lay(&mut factory, hub, depot, TINY)?;
            allow_only(&mut factory, main, &[IRON])?;
            let spare = lay(&mut factory, hub, depot, TINY)?;
            allow_only(&mut factory, spare, &[if is_machine { ORE } else { IRON }])?;
            factory.set_overflow(spare, true)?;
        }

        // A junction has to pass over every input, and a machine's products all overflow.
        factory.advance(60)?;
        assert_eq!(factory.totals(ORE)?.sunk > 0, is_machine);
        expect_ticks_in_step("two ticks", &mut factory)?;
    }

    Ok(())
}

/// Returns a filter, and whether the belt is for overflow.
fn any_settings(dice: &mut Dice) -> (Filter, bool) {
    let lists: [&[Item]; 4] = [&[], &[], &[IRON], &[ORE]];
    let kinds = lists[dice.below(4)].to_vec();
    let is_only = !kinds.is_empty() && dice.below(2) == 0;
    (if is_only { Filter::Only(kinds) } else { Filter::AllBut(kinds) }, dice.below(5) == 0)
}

fn any_recipe(dice: &mut Dice) -> Recipe {
    let lists: [&[Item]; 4] = [&[IRON], &[IRON, ORE], &[ORE], &[]];
    recipe(lists[dice.below(3)], lists[dice.below(4)], 1)
}

/// Builds a row of copies of one random cell, as a player does with a blueprint. A cell's belts
/// lead among its own stations, the last cell's, and a few that all the cells share. Also returns
/// the shared machine, and those at the row's ends.
fn row_of_cells(seed: u64) -> Outcome<(Factory, [StationId; 3])> {
    let mut dice = Dice(seed);
    let mut factory = Factory::new()?;
    let shared = [factory.add_machine(&any_recipe(&mut dice))?, factory.add_junction()?];
    let (work, has_mine) = (any_recipe(&mut dice), dice.below(3) == 0);
    let add_cell = |factory: &mut Factory| -> Outcome<[StationId; 3]> {
        let cell = [factory.add_machine(&work)?, factory.add_junction()?, factory.add_junction()?];
        if has_mine {
            let mine = factory.add_source(ORE, 1)?;
            lay(factory, mine, cell[1], TINY)?;
        }
        Ok(cell)
    };

    let belts: Vec<_> = (0..3 + dice.below(6)).map(|_| (dice.below(8), dice.below(8))).collect();
    let first = add_cell(&mut factory)?;
    let mut last = first;
    for _ in 0..1500 {
        let cell = add_cell(&mut factory)?;
        let stations = [&cell[..], &last, &shared].concat();
        for &(start, end) in &belts {
            lay(&mut factory, stations[start], stations[end], TINY)?;
        }
        last = cell;
    }

    factory.advance(dice.below(2) as u32 * 12)?;
    Ok((factory, [shared[0], first[0], last[0]]))
}

#[test]
fn a_trace_of_any_row_of_cells() -> Outcome {
    for seed in 0..300 {
        let (mut factory, machines) = row_of_cells(seed)?;
        for machine in machines {
            expect_trace_in_step(&format!("a trace with seed {seed}"), &mut factory, machine)?;
        }
    }

    Ok(())
}

/// Builds a line of machines that each wait for the one before, and may close it into a ring. Every
/// few machines repeat the same belts, to and from two hubs and the taps of a long bus. Also returns
/// the last machines.
fn line_with_hubs(seed: u64) -> Outcome<(Factory, Vec<StationId>)> {
    let mut dice = Dice(seed);
    let mut factory = Factory::new()?;
    let hubs = [factory.add_junction()?, factory.add_junction()?];
    let (period, sorts) = (2 + dice.below(3), dice.below(2) == 0);
    let plan: Vec<_> = (0..2 + dice.below(7))
        .map(|_| (dice.below(period), dice.below(3), dice.below(2) == 0, any_settings(&mut dice).0))
        .collect();

    // A bus that begins at a source of something else has no dead end to stop a search.
    let mut bus = if dice.below(2) == 0 { factory.add_source(Item(9), 1)? } else { hubs[0] };
    let mut machines = vec![];
    for number in 0..2400 {
        let (machine, tap) =
            (factory.add_machine(&recipe(&[ORE], &[ORE], 1))?, factory.add_junction()?);
        lay(&mut factory, bus, tap, TINY)?;
        if let Some(&last) = machines.last() {
            lay(&mut factory, last, machine, TINY)?;
        }
        for (_, shared, is_input, filter) in plan.iter().filter(|belt| belt.0 == number % period) {
            let other = [hubs[0], hubs[1], tap][*shared];
            let (start, end) = if *is_input { (other, machine) } else { (machine, other) };
            let belt = lay(&mut factory, start, end, TINY)?;
            if sorts {
                factory.set_filter(belt, filter)?;
            }
        }
        machines.push(machine);
        bus = tap;
    }

    if dice.below(2) == 0 {
        lay(&mut factory, bus, hubs[1], TINY)?;
    }
    if dice.below(2) == 0 {
        lay(&mut factory, machines[machines.len() - 1], machines[0], TINY)?;
    }
    Ok((factory, machines.split_off(machines.len() - 2)))
}

#[test]
fn a_trace_of_any_line_of_machines_with_hubs() -> Outcome {
    for seed in 0..300 {
        let (mut factory, machines) = line_with_hubs(seed)?;
        for machine in machines {
            expect_trace_in_step(&format!("a trace with seed {seed}"), &mut factory, machine)?;
        }
    }

    Ok(())
}

/// Builds a row of cells that are mostly junctions, lets it fill with two kinds, and then gives each
/// cell's belts the same settings. Also returns the machines at the row's ends.
fn sorting_row(seed: u64) -> Outcome<(Factory, [StationId; 2])> {
    let mut dice = Dice(seed);
    let mut factory = Factory::new()?;
    let work = any_recipe(&mut dice);
    let plan: Vec<_> = (0..4 + dice.below(8))
        .map(|_| (dice.below(8), dice.below(8), any_settings(&mut dice)))
        .collect();
    let (mut cells, mut belts) = (Vec::<[StationId; 4]>::new(), vec![]);
    for _ in 0..700 {
        let machine = factory.add_machine(&work)?;
        let cell =
            [machine, factory.add_junction()?, factory.add_junction()?, factory.add_junction()?];
        for (item, junction) in [(ORE, cell[1]), (IRON, cell[2])] {
            let mine = factory.add_source(item, 1)?;
            lay(&mut factory, mine, junction, TINY)?;
        }

        let stations = [cell, *cells.last().unwrap_or(&cell)].concat();
        for (start, end, settings) in &plan {
            let belt = lay(&mut factory, stations[*start], stations[*end], TINY)?;
            belts.push((belt, settings));
        }
        cells.push(cell);
    }

    factory.advance(dice.below(2) as u32 * 20)?;
    for (belt, (filter, is_overflow)) in belts {
        factory.set_filter(belt, filter)?;
        factory.set_overflow(belt, *is_overflow)?;
    }

    factory.advance(12)?;
    Ok((factory, [cells[0][0], cells[cells.len() - 1][0]]))
}

#[test]
fn ticks_and_traces_of_any_row_of_cells_that_sort() -> Outcome {
    for seed in 0..300 {
        let (mut factory, machines) = sorting_row(seed)?;
        expect_cost(&format!("a tick with seed {seed}"), 5, &mut factory, |factory| {
            Ok(factory.advance(1)?)
        })?;
        for machine in machines {
            expect_trace_in_step(&format!("a trace with seed {seed}"), &mut factory, machine)?;
        }
    }

    Ok(())
}
