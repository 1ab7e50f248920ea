//! Checks that no factory of a few hundred belts takes a tenth of a second for a tick or a trace.

mod kit;

use kit::{
    add_junctions, allow_only, bulk_recipe, lay, recipe, BeltSize, Dice, Outcome, IRON, ORE, SHORT,
    TINY,
};
use std::ops::Range;
use std::time::{Duration, Instant};
use stet_belts::{BeltId, Factory, Filter, Item, StationId};

const LIMIT: Duration = Duration::from_millis(100);

/// Fails if `work` takes longer than the limit. A busy machine can slow down any one run, so it's
/// tried again on a copy of the factory as it was.
fn expect_in_time(
    what: &str,
    factory: &mut Factory,
    work: impl Fn(&mut Factory) -> Outcome,
) -> Outcome {
    let (save, mut time) = (factory.save()?, Duration::ZERO);
    for _ in 0..5 {
        let start = Instant::now();
        work(factory)?;
        time = start.elapsed();
        if time < LIMIT {
            return Ok(());
        }
        *factory = Factory::load(&save)?;
    }

    Err(format!("{what} took {time:.1?}").into())
}

fn expect_ticks_in_time(factory: &mut Factory, ticks: u32) -> Outcome {
    for tick in 1..=ticks {
        expect_in_time(&format!("tick {tick}"), factory, |factory| Ok(factory.advance(1)?))?;
    }

    Ok(())
}

/// Makes each belt that is listed with a kind allow only that kind.
fn set_filters(factory: &mut Factory, belts: &[(BeltId, Option<Item>)]) -> Outcome {
    for &(belt, only) in belts {
        if let Some(item) = only {
            allow_only(factory, belt, &[item])?;
        }
    }

    Ok(())
}

/// Gives each junction a source of ore, and then each a source of iron. Returns their belts.
fn feed(factory: &mut Factory, junctions: &[StationId], interval: u32) -> Outcome<Vec<BeltId>> {
    let mut belts = vec![];
    for item in [ORE, IRON] {
        for &junction in junctions {
            let mine = factory.add_source(item, interval)?;
            belts.push(lay(factory, mine, junction, SHORT)?);
        }
    }

    Ok(belts)
}

#[test]
fn a_ring_of_junctions_with_three_shortcuts_from_each() -> Outcome {
    for size in [40, 80] {
        let mut factory = Factory::new()?;
        let ring = add_junctions(&mut factory, size)?;
        let steps = [(1, None), (2, Some(ORE)), (2, None), (2, Some(ORE))];
        let plan = (0..size)
            .flat_map(|at| steps.map(|(step, only)| (at, (at + step) % size, only)))
            .chain([(size - 2, 0, Some(IRON)), (size - 1, 0, Some(ORE))]);
        let mut belts = vec![];
        for (start, end, only) in plan {
            belts.push((lay(&mut factory, ring[start], ring[end], SHORT)?, only));
        }

        set_filters(&mut factory, &belts)?;
        let ramps = feed(&mut factory, &ring, 2)?;
        expect_ticks_in_time(&mut factory, 1000)?;

        let mut riders = vec![];
        for belt in belts.iter().map(|belt| belt.0).chain(ramps) {
            riders.extend(factory.items_on(belt)?);
        }
        for item in [ORE, IRON] {
            let count = riders.iter().filter(|rider| rider.item == item).count();
            assert_eq!(count as i64, factory.totals(item)?.supplied);
        }
    }

    Ok(())
}

#[test]
fn a_ring_of_pairs_that_is_given_filters_once_it_has_filled() -> Outcome {
    let mut factory = Factory::new()?;
    let ring = add_junctions(&mut factory, 48)?;
    let (a, b, c, d, ore, iron) = (0, 1, 2, 3, Some(ORE), Some(IRON));
    let plan = [
        (a, a, None),
        (b, a, iron),
        (a, b, ore),
        (a, c, iron),
        (b, a, None),
        (a, c, ore),
        (b, c, None),
        (a, d, iron),
    ];
    let mut belts = vec![];
    for pair in (0..48).step_by(2) {
        for (start, end, only) in plan {
            belts.push((
                lay(&mut factory, ring[pair + start], ring[(pair + end) % 48], SHORT)?,
                only,
            ));
        }
    }

    feed(&mut factory, &ring, 1)?;
    factory.advance(300)?;
    set_filters(&mut factory, &belts)?;
    let mut twin = Factory::load(&factory.save()?)?;
    expect_ticks_in_time(&mut factory, 1000)?;

    for _ in 0..100 {
        twin.advance(10)?;
        twin = Factory::load(&twin.save()?)?;
    }
    assert!(twin.save()? == factory.save()?);
    Ok(())
}

/// Returns a belt from one of so many junctions to one that's a little way on, with its filter.
fn any_belt(dice: &mut Dice, junctions: usize) -> (usize, usize, Option<Item>) {
    let start = dice.below(junctions);
    (start, start + dice.below(4), [None, Some(ORE), Some(IRON)][dice.below(3)])
}

/// Repeats a random blueprint round a ring, with a few extra belts, and may let it fill before it has
/// filters. Also returns a machine that's waiting for what the ring carries.
fn ring_of_blueprints(seed: u64) -> Outcome<(Factory, StationId)> {
    let mut dice = Dice(seed);
    let mut factory = Factory::new()?;
    let ring = add_junctions(&mut factory, 60)?;
    let width = 1 + dice.below(3);
    let blueprint: Vec<_> =
        (0..width * (3 + dice.below(3))).map(|_| any_belt(&mut dice, width)).collect();
    let mut plan: Vec<_> = (0..dice.below(4)).map(|_| any_belt(&mut dice, 60)).collect();
    for at in (0..60).step_by(width) {
        plan.extend(blueprint.iter().map(|&(start, end, only)| (at + start, at + end, only)));
    }

    let mut belts = vec![];
    for (start, end, only) in plan {
        belts.push((lay(&mut factory, ring[start], ring[end % 60], TINY)?, only));
    }

    feed(&mut factory, &ring, 1)?;
    factory.advance(dice.below(2) as u32 * 40)?;
    set_filters(&mut factory, &belts)?;
    let press = add_press(&mut factory, ring[0])?;
    Ok((factory, press))
}

/// Builds a ring of full lanes, each for its own kind, which share all their junctions. Where the ring
/// closes, each lane holds the next one's kind, so a way round has to go by all of them.
fn twisted_ring(seed: u64, size: usize) -> Outcome<(Factory, StationId)> {
    let mut dice = Dice(seed);
    let mut factory = Factory::new()?;
    let (ring, lanes) = (add_junctions(&mut factory, size)?, 2 + dice.below(2) as u32);
    let mut belts = vec![];
    for (start, lane) in (0..size).flat_map(|at| (0..lanes).map(move |lane| (at, lane))) {
        for extra in 0..1 + dice.below(3) {
            let end = start + 1 + extra * dice.below(2);
            let load = Item(if end < size { lane } else { (lane + 1) % lanes });
            let mine = factory.add_source(load, 1)?;
            let belt = factory.add_belt(Some(mine), None, 1 + dice.below(8) as u32, 1)?;
            belts.push((belt, ring[start], ring[end % size], Item(lane)));
        }
    }

    factory.advance(dice.below(3) as u32 + 9)?;
    for (belt, start, end, item) in belts {
        factory.reconnect(belt, Some(start), Some(end))?;
        allow_only(&mut factory, belt, &[item])?;
    }

    let press = add_press(&mut factory, ring[0])?;
    Ok((factory, press))
}

/// Builds a machine that wants far more iron than a junction will ever bring it.
fn add_press(factory: &mut Factory, junction: StationId) -> Outcome<StationId> {
    let press = factory.add_machine(&bulk_recipe(1000, &[IRON], &[], 1))?;
    let belt = lay(factory, junction, press, BeltSize { length: 1, pace: 8 })?;
    allow_only(factory, belt, &[IRON])?;
    Ok(press)
}

fn expect_trace_in_time(factory: &mut Factory, machine: StationId) -> Outcome {
    expect_in_time("a trace", factory, |factory| Ok(factory.why_idle(machine).map(drop)?))
}

fn expect_play_in_time(what: &str, (mut factory, machine): (Factory, StationId)) -> Outcome {
    for _ in 0..3 {
        expect_trace_in_time(&mut factory, machine)
            .and_then(|()| expect_ticks_in_time(&mut factory, 10))
            .map_err(|error| format!("{what}: {error}"))?;
    }

    Ok(())
}

#[test]
fn any_ring_of_blueprints() -> Outcome {
    (0..200).try_for_each(|seed| {
        expect_play_in_time(&format!("seed {seed}"), ring_of_blueprints(seed)?)
    })
}

/// The sizes grow slowly, so that a cost which multiplies is caught before it takes hours.
#[test]
fn any_twisted_ring() -> Outcome {
    for size in 2..80 {
        for seed in 0..3 {
            let ring = twisted_ring(seed * 100 + size as u64, size)?;
            expect_play_in_time(&format!("{size} junctions and seed {seed}"), ring)?;
        }
    }

    Ok(())
}

fn kinds(numbers: Range<u32>) -> Vec<Item> {
    numbers.map(Item).collect()
}

#[test]
fn a_machine_with_a_belt_for_each_of_hundreds_of_ingredients() -> Outcome {
    let mut factory = Factory::new()?;
    let machine = factory.add_machine(&recipe(&kinds(0..300), &[], 1))?;
    for kind in 0..300 {
        let mine = factory.add_source(Item(kind), 1)?;
        lay(&mut factory, mine, machine, SHORT)?;
    }

    expect_trace_in_time(&mut factory, machine)
}

/// Builds a full loop of 200 belts that each carry so many kinds, and have a filter. Also returns a
/// machine that needs so many others, which are waiting to join the loop.
fn loaded_loop(length: u32, carried: u32, needed: u32) -> Outcome<(Factory, StationId)> {
    let mut factory = Factory::new()?;
    let ring = add_junctions(&mut factory, 200)?;
    let mut belts = vec![];
    for _ in &ring {
        let maker = factory.add_machine(&recipe(&[], &kinds(0..carried), 1))?;
        belts.push(factory.add_belt(Some(maker), None, length, 1)?);
    }

    factory.advance(length + 2)?;
    for (at, &belt) in belts.iter().enumerate() {
        factory.reconnect(belt, Some(ring[at]), Some(ring[(at + 1) % 200]))?;
        factory.set_filter(belt, &Filter::AllBut(vec![Item(u32::MAX)]))?;
    }

    let others = kinds(carried..carried + needed);
    let maker = factory.add_machine(&recipe(&[], &others, 1))?;
    lay(&mut factory, maker, ring[1], SHORT)?;
    let user = factory.add_machine(&recipe(&others, &[], 1))?;
    let exit = lay(&mut factory, ring[0], user, SHORT)?;
    allow_only(&mut factory, exit, &others)?;
    Ok((factory, user))
}

#[test]
fn a_loop_of_long_belts() -> Outcome {
    let (mut factory, user) = loaded_loop(50_000, 2, 1)?;
    expect_trace_in_time(&mut factory, user)
}

#[test]
fn a_loop_with_any_mix_of_kinds() -> Outcome {
    for length in [1, 100, 5000] {
        for (carried, needed) in [(1, 1), (1, 100), (100, 1), (20, 20), (100, 100)] {
            let what = format!("length {length}, with {carried} kinds carried and {needed} needed");
            expect_play_in_time(&what, loaded_loop(length, carried, needed)?)?;
        }
    }

    Ok(())
}
