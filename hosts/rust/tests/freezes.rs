//! Checks that no factory of a few hundred belts takes a tenth of a second for a tick or a trace.

use std::time::{Duration, Instant};
use stet_belts::{BeltId, Factory, Filter, Item, StationId};

type Outcome<T = ()> = Result<T, Box<dyn std::error::Error>>;

const ORE: Item = Item(1);
const COAL: Item = Item(2);
const LIMIT: Duration = Duration::from_millis(100);

/// Fails if `work` takes longer than the limit. A busy machine can slow down any one run, so it's
/// tried again on a copy of the factory as it was.
fn expect_quick(
    what: &str,
    factory: &mut Factory,
    work: impl Fn(&mut Factory) -> Outcome,
) -> Outcome {
    let (save, mut time) = (factory.save()?, Duration::ZERO);
    for _ in 0..3 {
        let start = Instant::now();
        work(factory)?;
        time = start.elapsed();
        if time < LIMIT {
            return Ok(());
        }
        *factory = Factory::load(&save)?;
    }

    Err(format!("{what} took {time:.1?}").into())
}

fn expect_quick_ticks(factory: &mut Factory, ticks: u32) -> Outcome {
    for tick in 1..=ticks {
        expect_quick(&format!("tick {tick}"), factory, |factory| Ok(factory.advance(1)?))?;
    }

    Ok(())
}

fn add_junctions(factory: &mut Factory, count: usize) -> Outcome<Vec<StationId>> {
    (0..count).map(|_| Ok(factory.add_junction()?)).collect()
}

fn lay(factory: &mut Factory, start: StationId, end: StationId) -> Outcome<BeltId> {
    Ok(factory.add_belt(Some(start), Some(end), 5, 2)?)
}

fn allow_only(factory: &mut Factory, belts: &[(BeltId, Option<Item>)]) -> Outcome {
    for &(belt, only) in belts {
        if let Some(item) = only {
            factory.set_filter(belt, &Filter::Only(vec![item]))?;
        }
    }

    Ok(())
}

/// Gives each junction a source of ore, and then each a source of coal. Returns their belts.
fn feed(factory: &mut Factory, junctions: &[StationId], interval: u32) -> Outcome<Vec<BeltId>> {
    let mut belts = vec![];
    for item in [ORE, COAL] {
        for &junction in junctions {
            let mine = factory.add_source(item, interval)?;
            belts.push(lay(factory, mine, junction)?);
        }
    }

    Ok(belts)
}

#[test]
fn a_ring_of_junctions_with_three_shortcuts_from_each() -> Outcome {
    for size in [40, 80] {
        let mut factory = Factory::new()?;
        let ring = add_junctions(&mut factory, size)?;
        let steps = [(1, None), (2, Some(ORE)), (2, None), (2, Some(ORE))];
        let plan = (0..size)
            .flat_map(|at| steps.map(|(step, only)| (at, (at + step) % size, only)))
            .chain([(size - 2, 0, Some(COAL)), (size - 1, 0, Some(ORE))]);
        let mut belts = vec![];
        for (start, end, only) in plan {
            belts.push((lay(&mut factory, ring[start], ring[end])?, only));
        }

        allow_only(&mut factory, &belts)?;
        let ramps = feed(&mut factory, &ring, 2)?;
        expect_quick_ticks(&mut factory, 1000)?;

        let mut riders = vec![];
        for belt in belts.iter().map(|belt| belt.0).chain(ramps) {
            riders.extend(factory.items_on(belt)?);
        }
        for item in [ORE, COAL] {
            let count = riders.iter().filter(|rider| rider.item == item).count();
            assert_eq!(count as i64, factory.totals(item)?.supplied);
        }
    }

    Ok(())
}

#[test]
fn a_ring_of_pairs_that_is_given_filters_once_it_has_filled() -> Outcome {
    let mut factory = Factory::new()?;
    let ring = add_junctions(&mut factory, 48)?;
    let (a, b, c, d, ore, coal) = (0, 1, 2, 3, Some(ORE), Some(COAL));
    let plan = [
        (a, a, None),
        (b, a, coal),
        (a, b, ore),
        (a, c, coal),
        (b, a, None),
        (a, c, ore),
        (b, c, None),
        (a, d, coal),
    ];
    let mut belts = vec![];
    for pair in (0..48).step_by(2) {
        for (start, end, only) in plan {
            belts.push((lay(&mut factory, ring[pair + start], ring[(pair + end) % 48])?, only));
        }
    }

    feed(&mut factory, &ring, 1)?;
    factory.advance(300)?;
    allow_only(&mut factory, &belts)?;
    let mut twin = Factory::load(&factory.save()?)?;
    expect_quick_ticks(&mut factory, 1000)?;

    for _ in 0..100 {
        twin.advance(10)?;
        twin = Factory::load(&twin.save()?)?;
    }
    assert!(twin.save()? == factory.save()?);
    Ok(())
}
