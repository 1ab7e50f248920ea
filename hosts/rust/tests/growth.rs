//! Checks that a call's time grows in step with the factory, whatever its shape.
//!
//! The yardstick is a save and a load of the same factory, which visit everything once. So these
//! tests don't depend on the machine's speed.

use std::time::Instant;
use stet_belts::{Amount, Cause, Factory, Item, Recipe, StationId};

type Outcome<T = ()> = Result<T, Box<dyn std::error::Error>>;

const ORE: Item = Item(1);
const IRON: Item = Item(2);

/// Fails if `work` takes more than `most` yardsticks. A busy machine can slow down any one run, so
/// it has several tries.
fn expect_cost(
    what: &str,
    most: u32,
    factory: &mut Factory,
    work: impl Fn(&mut Factory) -> Outcome,
) -> Outcome {
    let mut cost = 0.0;
    for _ in 0..5 {
        let start = Instant::now();
        Factory::load(&factory.save()?)?;
        let yardstick = start.elapsed();
        work(factory)?;
        cost = (start.elapsed() - yardstick).as_secs_f64() / yardstick.as_secs_f64();
        if cost <= f64::from(most) {
            return Ok(());
        }
    }

    Err(format!("{what} took as long as {cost:.0} saves and loads").into())
}

fn expect_quick_trace(what: &str, factory: &mut Factory, machine: StationId) -> Outcome {
    expect_cost(what, 10, factory, |factory| Ok(factory.why_idle(machine).map(drop)?))
}

fn recipe(ingredients: &[Item], products: &[Item]) -> Recipe {
    let one_each = |items: &[Item]| items.iter().map(|&item| Amount { item, count: 1 }).collect();
    Recipe { ingredients: one_each(ingredients), products: one_each(products), ticks: 1 }
}

fn join(factory: &mut Factory, start: StationId, end: StationId) -> Outcome {
    factory.add_belt(Some(start), Some(end), 1, 1)?;
    Ok(())
}

#[test]
fn a_trace_of_an_assembly_line_that_takes_ore_from_one_bus() -> Outcome {
    let mut factory = Factory::new()?;
    let dead_end = factory.add_junction()?;
    let (mut bus, mut last) = (factory.add_source(ORE, 1)?, dead_end);
    for _ in 0..3000 {
        let tap = factory.add_junction()?;
        let machine = factory.add_machine(&recipe(&[IRON, ORE], &[IRON]))?;
        for (start, end) in [(bus, tap), (tap, machine), (last, machine)] {
            join(&mut factory, start, end)?;
        }
        (bus, last) = (tap, machine);
    }

    expect_quick_trace("a trace with the bus empty", &mut factory, last)?;
    factory.advance(15_000)?;
    expect_quick_trace("a trace with the bus backed up", &mut factory, last)?;

    let stall = factory.why_idle(last)?.ok_or("it's idle")?;
    assert_eq!((stall.chain.len(), stall.cause), (6000, Cause::NoInput(dead_end)));
    Ok(())
}

#[test]
fn a_trace_of_machines_that_take_from_one_bus_and_unload_onto_it() -> Outcome {
    let mut factory = Factory::new()?;
    let furnace = factory.add_machine(&recipe(&[ORE], &[IRON]))?;
    let (mut bus, mut last) = (furnace, furnace);
    for _ in 0..2000 {
        let (split, merge) = (factory.add_junction()?, factory.add_junction()?);
        last = factory.add_machine(&recipe(&[IRON], &[IRON]))?;
        for (start, end) in [(bus, split), (split, last), (split, merge), (last, merge)] {
            join(&mut factory, start, end)?;
        }
        bus = merge;
    }

    expect_quick_trace("a trace", &mut factory, last)?;
    let stall = factory.why_idle(last)?.ok_or("it's idle")?;
    assert_eq!(stall.cause, Cause::NoSupplier { machine: furnace, item: ORE });
    Ok(())
}
