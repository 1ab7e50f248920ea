//! Checks that no factory of a few hundred belts takes a tenth of a second for a tick or a trace.

use std::time::{Duration, Instant};
use stet_belts::{Amount, BeltId, Factory, Filter, Item, Recipe, StationId};

type Outcome<T = ()> = Result<T, Box<dyn std::error::Error>>;

const ORE: Item = Item(1);
const COAL: Item = Item(2);
const LIMIT: Duration = Duration::from_millis(100);

/// Fails if `work` takes longer than the limit. A busy machine can slow down any one run, so it's
/// tried again on a copy of the factory as it was.
fn expect_quick(
    what: &str,
    factory: &mut Factory,
    work: impl Fn(&mut Factory) -> Outcome,
) -> Outcome {
    let (save, mut time) = (factory.save()?, Duration::ZERO);
    for _ in 0..5 {
        let start = Instant::now();
        work(factory)?;
        time = start.elapsed();
        if time < LIMIT {
            return Ok(());
        }
        *factory = Factory::load(&save)?;
    }

    Err(format!("{what} took {time:.1?}").into())
}

fn expect_quick_ticks(factory: &mut Factory, ticks: u32) -> Outcome {
    for tick in 1..=ticks {
        expect_quick(&format!("tick {tick}"), factory, |factory| Ok(factory.advance(1)?))?;
    }

    Ok(())
}

fn add_junctions(factory: &mut Factory, count: usize) -> Outcome<Vec<StationId>> {
    (0..count).map(|_| Ok(factory.add_junction()?)).collect()
}

fn lay(factory: &mut Factory, start: StationId, end: StationId) -> Outcome<BeltId> {
    Ok(factory.add_belt(Some(start), Some(end), 5, 2)?)
}

fn allow_only(factory: &mut Factory, belts: &[(BeltId, Option<Item>)]) -> Outcome {
    for &(belt, only) in belts {
        if let Some(item) = only {
            factory.set_filter(belt, &Filter::Only(vec![item]))?;
        }
    }

    Ok(())
}

/// Gives each junction a source of ore, and then each a source of coal. Returns their belts.
fn feed(factory: &mut Factory, junctions: &[StationId], interval: u32) -> Outcome<Vec<BeltId>> {
    let mut belts = vec![];
    for item in [ORE, COAL] {
        for &junction in junctions {
            let mine = factory.add_source(item, interval)?;
            belts.push(lay(factory, mine, junction)?);
        }
    }

    Ok(belts)
}

#[test]
fn a_ring_of_junctions_with_three_shortcuts_from_each() -> Outcome {
    for size in [40, 80] {
        let mut factory = Factory::new()?;
        let ring = add_junctions(&mut factory, size)?;
        let steps = [(1, None), (2, Some(ORE)), (2, None), (2, Some(ORE))];
        let plan = (0..size)
            .flat_map(|at| steps.map(|(step, only)| (at, (at + step) % size, only)))
            .chain([(size - 2, 0, Some(COAL)), (size - 1, 0, Some(ORE))]);
        let mut belts = vec![];
        for (start, end, only) in plan {
            belts.push((lay(&mut factory, ring[start], ring[end])?, only));
        }

        allow_only(&mut factory, &belts)?;
        let ramps = feed(&mut factory, &ring, 2)?;
        expect_quick_ticks(&mut factory, 1000)?;

        let mut riders = vec![];
        for belt in belts.iter().map(|belt| belt.0).chain(ramps) {
            riders.extend(factory.items_on(belt)?);
        }
        for item in [ORE, COAL] {
            let count = riders.iter().filter(|rider| rider.item == item).count();
            assert_eq!(count as i64, factory.totals(item)?.supplied);
        }
    }

    Ok(())
}

#[test]
fn a_ring_of_pairs_that_is_given_filters_once_it_has_filled() -> Outcome {
    let mut factory = Factory::new()?;
    let ring = add_junctions(&mut factory, 48)?;
    let (a, b, c, d, ore, coal) = (0, 1, 2, 3, Some(ORE), Some(COAL));
    let plan = [
        (a, a, None),
        (b, a, coal),
        (a, b, ore),
        (a, c, coal),
        (b, a, None),
        (a, c, ore),
        (b, c, None),
        (a, d, coal),
    ];
    let mut belts = vec![];
    for pair in (0..48).step_by(2) {
        for (start, end, only) in plan {
            belts.push((lay(&mut factory, ring[pair + start], ring[(pair + end) % 48])?, only));
        }
    }

    feed(&mut factory, &ring, 1)?;
    factory.advance(300)?;
    allow_only(&mut factory, &belts)?;
    let mut twin = Factory::load(&factory.save()?)?;
    expect_quick_ticks(&mut factory, 1000)?;

    for _ in 0..100 {
        twin.advance(10)?;
        twin = Factory::load(&twin.save()?)?;
    }
    assert!(twin.save()? == factory.save()?);
    Ok(())
}

struct Dice(u64);

impl Dice {
    fn below(&mut self, limit: usize) -> usize {
        self.0 = self.0.wrapping_mul(6364136223846793005).wrapping_add(1442695040888963407);
        (self.0 >> 33) as usize % limit
    }

    /// Returns a belt from one of so many junctions to one that's a little way on, with its filter.
    fn belt(&mut self, junctions: usize) -> (usize, usize, Option<Item>) {
        let start = self.below(junctions);
        (start, start + self.below(4), [None, Some(ORE), Some(COAL)][self.below(3)])
    }
}

/// Repeats a random blueprint round a ring, with a few extra belts, and may let it fill before it has
/// filters. Also returns a machine that's waiting for what the ring carries.
fn ring_of_blueprints(seed: u64) -> Outcome<(Factory, StationId)> {
    let mut dice = Dice(seed);
    let mut factory = Factory::new()?;
    let ring = add_junctions(&mut factory, 60)?;
    let width = 1 + dice.below(3);
    let blueprint: Vec<_> = (0..width * (3 + dice.below(3))).map(|_| dice.belt(width)).collect();
    let mut plan: Vec<_> = (0..dice.below(4)).map(|_| dice.belt(60)).collect();
    for at in (0..60).step_by(width) {
        plan.extend(blueprint.iter().map(|&(start, end, only)| (at + start, at + end, only)));
    }

    let mut belts = vec![];
    for (start, end, only) in plan {
        belts.push((factory.add_belt(Some(ring[start]), Some(ring[end % 60]), 1, 1)?, only));
    }

    feed(&mut factory, &ring, 1)?;
    factory.advance(dice.below(2) as u32 * 40)?;
    allow_only(&mut factory, &belts)?;
    let stove = add_stove(&mut factory, ring[0])?;
    Ok((factory, stove))
}

/// Builds a ring of full lanes, each for its own kind, which share all their junctions. Where the ring
/// closes, each lane holds the next one's kind, so a way round has to go by all of them.
fn twisted_ring(seed: u64, size: usize) -> Outcome<(Factory, StationId)> {
    let mut dice = Dice(seed);
    let mut factory = Factory::new()?;
    let (ring, lanes) = (add_junctions(&mut factory, size)?, 2 + dice.below(2) as u32);
    let mut belts = vec![];
    for (start, lane) in (0..size).flat_map(|at| (0..lanes).map(move |lane| (at, lane))) {
        for extra in 0..1 + dice.below(3) {
            let end = start + 1 + extra * dice.below(2);
            let load = Item(if end < size { lane } else { (lane + 1) % lanes });
            let mine = factory.add_source(load, 1)?;
            let belt = factory.add_belt(Some(mine), None, 1 + dice.below(8) as u32, 1)?;
            belts.push((belt, ring[start], ring[end % size], Item(lane)));
        }
    }

    factory.advance(dice.below(3) as u32 + 9)?;
    for (belt, start, end, item) in belts {
        factory.reconnect(belt, Some(start), Some(end))?;
        factory.set_filter(belt, &Filter::Only(vec![item]))?;
    }

    let stove = add_stove(&mut factory, ring[0])?;
    Ok((factory, stove))
}

/// Builds a machine that wants far more coal than a junction will ever bring it.
fn add_stove(factory: &mut Factory, junction: StationId) -> Outcome<StationId> {
    let ingredients = vec![Amount { item: COAL, count: 1000 }];
    let stove = factory.add_machine(&Recipe { ingredients, products: vec![], ticks: 1 })?;
    let belt = factory.add_belt(Some(junction), Some(stove), 1, 8)?;
    factory.set_filter(belt, &Filter::Only(vec![COAL]))?;
    Ok(stove)
}

fn expect_quick_trace(factory: &mut Factory, machine: StationId) -> Outcome {
    expect_quick("a trace", factory, |factory| Ok(factory.why_idle(machine).map(drop)?))
}

fn expect_quick_play(what: &str, (mut factory, machine): (Factory, StationId)) -> Outcome {
    for _ in 0..3 {
        expect_quick_trace(&mut factory, machine)
            .and_then(|()| expect_quick_ticks(&mut factory, 10))
            .map_err(|error| format!("{what}: {error}"))?;
    }

    Ok(())
}

#[test]
fn any_ring_of_blueprints() -> Outcome {
    (0..200)
        .try_for_each(|seed| expect_quick_play(&format!("seed {seed}"), ring_of_blueprints(seed)?))
}

/// The sizes grow slowly, so that a cost which multiplies is caught before it takes hours.
#[test]
fn any_twisted_ring() -> Outcome {
    for size in 2..80 {
        for seed in 0..3 {
            let ring = twisted_ring(seed * 100 + size as u64, size)?;
            expect_quick_play(&format!("{size} junctions and seed {seed}"), ring)?;
        }
    }

    Ok(())
}

fn one_each(kinds: impl Iterator<Item = u32>) -> Vec<Amount> {
    kinds.map(|kind| Amount { item: Item(kind), count: 1 }).collect()
}

#[test]
fn a_machine_with_a_belt_for_each_of_hundreds_of_ingredients() -> Outcome {
    let mut factory = Factory::new()?;
    let recipe = Recipe { ingredients: one_each(0..300), products: vec![], ticks: 1 };
    let machine = factory.add_machine(&recipe)?;
    for kind in 0..300 {
        let mine = factory.add_source(Item(kind), 1)?;
        lay(&mut factory, mine, machine)?;
    }

    expect_quick_trace(&mut factory, machine)
}

/// Builds a full loop of 200 belts that each carry so many kinds, and have a filter. Also returns a
/// machine that needs so many others, which are waiting to join the loop.
fn loaded_loop(length: u32, carried: u32, needed: u32) -> Outcome<(Factory, StationId)> {
    let mut factory = Factory::new()?;
    let ring = add_junctions(&mut factory, 200)?;
    let mut belts = vec![];
    for _ in &ring {
        let products = one_each(0..carried);
        let maker = factory.add_machine(&Recipe { ingredients: vec![], products, ticks: 1 })?;
        belts.push(factory.add_belt(Some(maker), None, length, 1)?);
    }

    factory.advance(length + 2)?;
    for (at, &belt) in belts.iter().enumerate() {
        factory.reconnect(belt, Some(ring[at]), Some(ring[(at + 1) % 200]))?;
        factory.set_filter(belt, &Filter::AllBut(vec![Item(u32::MAX)]))?;
    }

    let others = one_each(carried..carried + needed);
    let maker =
        factory.add_machine(&Recipe { ingredients: vec![], products: others.clone(), ticks: 1 })?;
    lay(&mut factory, maker, ring[1])?;
    let filter = Filter::Only(others.iter().map(|amount| amount.item).collect());
    let user = factory.add_machine(&Recipe { ingredients: others, products: vec![], ticks: 1 })?;
    let exit = lay(&mut factory, ring[0], user)?;
    factory.set_filter(exit, &filter)?;
    Ok((factory, user))
}

#[test]
fn a_loop_of_long_belts() -> Outcome {
    let (mut factory, user) = loaded_loop(50_000, 2, 1)?;
    expect_quick_trace(&mut factory, user)
}

#[test]
fn a_loop_with_any_mix_of_kinds() -> Outcome {
    for length in [1, 100, 5000] {
        for (carried, needed) in [(1, 1), (1, 100), (100, 1), (20, 20), (100, 100)] {
            let what = format!("length {length}, with {carried} kinds carried and {needed} needed");
            expect_quick_play(&what, loaded_loop(length, carried, needed)?)?;
        }
    }

    Ok(())
}
