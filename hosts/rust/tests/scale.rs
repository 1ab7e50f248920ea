//! Runs large factories, and checks their results. With `--nocapture`, it prints the timings.

mod kit;

use kit::{add_junctions, allow_only, lay, recipe, BeltSize, Outcome, IRON, LONG, ORE, TINY};
use std::time::Instant;
use stet_belts::{BeltId, Cause, Factory, Filter, Item, StationId};

const HUGE: BeltSize = BeltSize { length: 1_000_000, pace: 1 };

fn timed<T>(what: &str, times: u32, work: impl FnOnce() -> T) -> T {
    let start = Instant::now();
    let result = work();
    println!("{what}: {:.1?}", start.elapsed() / times);
    result
}

/// Lays belts of 20 items from `start` to `end`, with junctions between them.
fn lay_line(factory: &mut Factory, ends: [StationId; 2], belts: usize) -> Outcome<Vec<BeltId>> {
    let stops = [vec![ends[0]], add_junctions(factory, belts - 1)?, vec![ends[1]]].concat();
    stops.windows(2).map(|pair| lay(factory, pair[0], pair[1], LONG)).collect()
}

#[test]
fn twenty_thousand_belts() -> Outcome {
    lines_through_furnaces(2000)
}

#[test]
#[ignore = "it takes about a minute, so slow/scale.sh runs it"]
fn a_hundred_thousand_belts() -> Outcome {
    lines_through_furnaces(10_000)
}

/// Each line has ten belts, and the furnaces have five speeds.
fn lines_through_furnaces(lines: u32) -> Outcome {
    let mut factory = Factory::new()?;
    let depot = factory.add_sink()?;
    let mut belts = vec![];
    for line in 0..lines {
        let mine = factory.add_source(ORE, 1)?;
        let furnace = factory.add_machine(&recipe(&[ORE], &[IRON], 4 + line % 5))?;
        belts.extend(lay_line(&mut factory, [mine, furnace], 5)?);
        belts.extend(lay_line(&mut factory, [furnace, depot], 5)?);
    }

    factory.advance(1000)?;
    let before = factory.totals(IRON)?.sunk;
    timed(&format!("a tick of {} belts", belts.len()), 840, || factory.advance(840))?;
    let sunk = factory.totals(IRON)?.sunk - before;
    assert_eq!(sunk, i64::from(lines / 5) * (210 + 168 + 140 + 120 + 105));

    let mut items = 0;
    timed("listing their items", 1, || -> Outcome {
        for &belt in &belts {
            items += factory.items_on(belt)?.len();
        }
        Ok(())
    })?;
    let save = timed("saving them", 1, || factory.save())?;
    let loaded = timed("loading them", 1, || Factory::load(&save))?;
    println!("{items} items, in a save of {} bytes", save.len());
    assert!(loaded.save()? == save);
    Ok(())
}

#[test]
fn a_belt_of_a_million_items_that_stops_and_starts() -> Outcome {
    let mut factory = Factory::new()?;
    let mine = factory.add_source(ORE, 1)?;
    let furnace = factory.add_machine(&recipe(&[ORE], &[], 5))?;
    let belt = lay(&mut factory, mine, furnace, HUGE)?;

    factory.advance(2_000_001)?;
    timed("a tick of a million items", 1_000_000, || factory.advance(1_000_000))?;
    assert_eq!(factory.totals(ORE)?.used, 400_000);
    assert_eq!(factory.dismantle_belt(belt)?.len(), 1_000_000);
    Ok(())
}

#[test]
fn a_save_of_a_belt_with_a_million_gaps() -> Outcome {
    let mut factory = Factory::new()?;
    let mine = factory.add_source(ORE, 3)?;
    let belt = factory.add_belt(Some(mine), None, 3_000_000, 1)?;
    factory.advance(3_000_000)?;

    let save = factory.save()?;
    let loaded = timed("loading a million gaps", 1, || Factory::load(&save))?;
    assert_eq!(loaded.items_on(belt)?.len(), 1_000_000);
    assert!(loaded.items_on(belt)? == factory.items_on(belt)?);
    Ok(())
}

#[test]
fn a_belt_of_a_million_items_that_is_dragged() -> Outcome {
    let mut factory = Factory::new()?;
    let mine = factory.add_source(ORE, 2)?;
    let belt = factory.add_belt(Some(mine), None, 2_000_000, 1)?;
    factory.advance(2_000_000)?;

    timed("a new length for a million items", 100_000, || -> Outcome {
        for length in (2_000_000..2_100_000).rev() {
            assert!(factory.set_length(belt, length)?.is_empty());
        }
        Ok(())
    })?;
    let cut = timed("cutting them off", 1, || factory.set_length(belt, 1))?;
    assert_eq!((cut.len(), factory.items_on(belt)?.len()), (999_999, 1));
    Ok(())
}

#[test]
fn a_full_circle_of_fifty_thousand_belts() -> Outcome {
    let mut factory = Factory::new()?;
    let junctions = add_junctions(&mut factory, 50_000)?;
    let mut belts = vec![];
    for number in 0..50_000 {
        let mine = factory.add_source(Item(number), 1)?;
        belts.push((factory.add_belt(Some(mine), None, 1, 1)?, mine));
    }

    factory.advance(1)?;
    for (at, &(belt, mine)) in belts.iter().enumerate() {
        factory.dismantle_station(mine)?;
        factory.reconnect(belt, Some(junctions[at]), Some(junctions[(at + 1) % 50_000]))?;
    }

    timed("a tick of a circle of 50,000 belts", 100, || factory.advance(100))?;
    assert_eq!(factory.items_on(belts[100].0)?[0].item, Item(0));
    Ok(())
}

#[test]
fn a_loop_of_fifty_thousand_belts_with_a_busy_exit() -> Outcome {
    let mut factory = Factory::new()?;
    let junctions = add_junctions(&mut factory, 50_000)?;
    let mut belts = vec![];
    for (at, &junction) in junctions.iter().enumerate() {
        let mine = factory.add_source(ORE, 1)?;
        lay(&mut factory, mine, junction, TINY)?;
        belts.push(lay(&mut factory, junction, junctions[(at + 1) % 50_000], TINY)?);
    }

    factory.advance(5)?;
    let depot = factory.add_sink()?;
    lay(&mut factory, junctions[0], depot, TINY)?;

    // The first free place goes all the way back to the farthest belt, which then moves every 32
    // ticks. It has just moved if it has an item at its start.
    let mut moves = 0;
    timed("a tick of a loop of 50,000 belts and as many sources", 128, || -> Outcome {
        for _ in 0..128 {
            factory.advance(1)?;
            moves += i32::from(factory.items_on(belts[0])?.iter().any(|rider| rider.position == 0));
        }
        Ok(())
    })?;
    assert_eq!((moves, factory.totals(ORE)?.sunk), (4, 123));
    Ok(())
}

#[test]
fn a_full_loop_of_fifty_thousand_belts_with_a_shortcut_that_refuses() -> Outcome {
    let mut factory = Factory::new()?;
    let junctions = add_junctions(&mut factory, 50_000)?;
    let mut belts = vec![];
    for at in 0..=50_000 {
        let mine = factory.add_source(ORE, 1)?;
        let end = if at < 50_000 { (at + 1) % 50_000 } else { 25_000 };
        belts.push((factory.add_belt(Some(mine), None, 1, 1)?, junctions[end]));
    }

    factory.advance(1)?;
    for (at, &(belt, end)) in belts.iter().enumerate() {
        factory.reconnect(belt, Some(junctions[at % 50_000]), Some(end))?;
    }

    let furnace = factory.add_machine(&recipe(&[IRON], &[ORE], 1))?;
    let iron_mine = factory.add_source(IRON, 1)?;
    lay(&mut factory, iron_mine, junctions[1], LONG)?;
    let exit = lay(&mut factory, junctions[0], furnace, TINY)?;
    for belt in [exit, belts[50_000].0] {
        allow_only(&mut factory, belt, &[IRON])?;
    }

    timed("a tick of a loop of 50,000 belts that filters split", 50, || factory.advance(50))?;
    assert_eq!(factory.items_on(belts[0].0)?[0].position, 0);
    let stall = timed("a trace round it", 1, || factory.why_idle(furnace))?.ok_or("it's idle")?;
    assert!(matches!(stall.cause, Cause::FullCircle(_)));
    Ok(())
}

#[test]
fn a_sorter_behind_a_belt_of_a_million_items() -> Outcome {
    let mut factory = Factory::new()?;
    let (mine, split) = (factory.add_source(ORE, 1)?, factory.add_junction()?);
    lay(&mut factory, mine, split, HUGE)?;
    let furnace = factory.add_machine(&recipe(&[ORE], &[], 5))?;
    let size = BeltSize { length: 5, pace: 1 };
    let (main, depot) = (lay(&mut factory, split, furnace, size)?, factory.add_sink()?);
    let spare = lay(&mut factory, split, depot, size)?;
    factory.set_filter(main, &Filter::AllBut((2..1_000_000).map(Item).collect()))?;
    factory.set_overflow(spare, true)?;

    factory.advance(1_000_100)?;
    let before = factory.totals(ORE)?;
    timed("a tick of a sorter", 1_000_000, || factory.advance(1_000_000))?;
    let after = factory.totals(ORE)?;
    assert_eq!((after.used - before.used, after.sunk - before.sunk), (200_000, 800_000));
    Ok(())
}

#[test]
fn a_trace_of_two_thousand_machines_beside_one_bus() -> Outcome {
    for kinds in [1, 2000] {
        let mut factory = Factory::new()?;
        let dead_end = factory.add_junction()?;
        let (mut bus, mut last) = (dead_end, dead_end);
        for number in 0..2000 {
            let tap = factory.add_junction()?;
            let work = recipe(&[Item(number % kinds)], &[Item((number + 1) % kinds)], 1);
            let machine = factory.add_machine(&work)?;
            for (start, end) in [(bus, tap), (tap, machine), (last, machine)] {
                lay(&mut factory, start, end, LONG)?;
            }
            (bus, last) = (tap, machine);
        }

        let what = format!("a trace beside a bus, with {kinds} kinds");
        assert!(timed(&what, 1, || factory.why_idle(last))?.ok_or("it's idle")?.is_lasting);
    }

    Ok(())
}

#[test]
fn a_trace_through_twenty_thousand_machines() -> Outcome {
    let mut factory = Factory::new()?;
    let dead_end = factory.add_junction()?;
    let mut last = dead_end;
    for _ in 0..20_000 {
        let machine = factory.add_machine(&recipe(&[ORE], &[ORE], 1))?;
        lay_line(&mut factory, [last, machine], 5)?;
        last = machine;
    }

    let stall =
        timed("a trace of 100,000 belts", 1, || factory.why_idle(last))?.ok_or("it's idle")?;
    assert_eq!((stall.chain.len(), stall.cause), (120_000, Cause::NoInput(dead_end)));
    Ok(())
}

#[test]
fn a_trace_of_two_thousand_machines_that_share_one_junction() -> Outcome {
    let mut factory = Factory::new()?;
    let hub = factory.add_junction()?;
    let mut last = hub;
    for _ in 0..2000 {
        last = factory.add_machine(&recipe(&[ORE], &[ORE], 1))?;
        lay(&mut factory, hub, last, LONG)?;
        lay(&mut factory, last, hub, LONG)?;
    }

    let stall =
        timed("a trace of a shared deadlock", 1, || factory.why_idle(last))?.ok_or("it's idle")?;
    assert!(matches!(stall.cause, Cause::Deadlock(_)));
    assert_eq!(stall.chain.len(), 6);
    Ok(())
}
