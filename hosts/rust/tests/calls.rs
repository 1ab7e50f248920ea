//! What only shows from Rust: how values, failures and bad arguments cross over.

mod kit;

use kit::{recipe, Outcome, IRON, ORE};
use stet_belts::{stet, Cause, Factory, Filter, Problem, Rider, Stack};

#[test]
fn items_ride_to_a_sink_and_come_back_from_a_dismantled_belt() -> Outcome {
    let mut factory = Factory::new()?;
    let mine = factory.add_source(ORE, 5)?;
    let depot = factory.add_sink()?;
    let belt = factory.add_belt(Some(mine), Some(depot), 4, 3)?;
    factory.advance(13)?;

    assert_eq!(factory.items_on(belt)?, [7, 2].map(|position| Rider { item: ORE, position }));
    assert_eq!(factory.output_counts(depot)?, [Stack { item: ORE, count: 1 }]);
    assert_eq!(factory.dismantle_belt(belt)?, [ORE, ORE]);
    Ok(())
}

#[test]
fn a_refused_call_leaves_the_factory_usable() -> Outcome {
    let mut factory = Factory::new()?;
    let depot = factory.add_sink()?;

    let backwards = factory.add_belt(Some(depot), None, 4, 3);
    assert!(
        matches!(backwards, Err(stet::Error::Failed(Problem::GivesNoItems(id))) if id == depot)
    );
    assert!(matches!(factory.add_belt(None, None, 0, 3), Err(stet::Error::Call(_))));
    assert!(matches!(factory.add_belt(None, None, 4, 0), Err(stet::Error::Call(_))));
    assert!(factory.add_source(ORE, 0).is_err());

    factory.advance(1)?;
    Ok(())
}

#[test]
fn the_longest_and_slowest_belt_works() -> Outcome {
    let mut factory = Factory::new()?;
    let mine = factory.add_source(ORE, 1)?;
    let belt = factory.add_belt(Some(mine), None, u32::MAX, u16::MAX)?;
    factory.advance(65_536)?;

    assert_eq!(factory.items_on(belt)?, [65_535, 0].map(|position| Rider { item: ORE, position }));
    Ok(())
}

#[test]
fn a_slow_belt_is_dragged_to_the_longest_length_and_the_shortest() -> Outcome {
    let mut factory = Factory::new()?;
    let mine = factory.add_source(ORE, 1)?;
    let belt = factory.add_belt(Some(mine), None, 1, u16::MAX)?;
    factory.advance(65_536)?;
    assert_eq!(factory.set_length(belt, u32::MAX)?, []);
    factory.advance(1)?;
    assert_eq!(factory.items_on(belt)?, [65_536, 0].map(|position| Rider { item: ORE, position }));

    assert_eq!(factory.set_length(belt, 1)?, [ORE]);
    assert_eq!(factory.items_on(belt)?, [Rider { item: ORE, position: 0 }]);
    assert_eq!(factory.totals(ORE)?.returned, 1);
    Ok(())
}

#[test]
fn the_same_length_and_a_refused_one_change_nothing() -> Outcome {
    let mut factory = Factory::new()?;
    let (merge, depot) = (factory.add_junction()?, factory.add_sink()?);
    let kinds = [ORE, IRON];
    let mut belts = vec![];
    for item in kinds {
        let mine = factory.add_source(item, 1)?;
        belts.push(factory.add_belt(Some(mine), Some(merge), 5, 2)?);
    }
    belts.push(factory.add_belt(Some(merge), Some(depot), 5, 2)?);

    let mut twin = Factory::load(&factory.save()?)?;
    for _ in 0..1000 {
        for &belt in &belts {
            assert_eq!(factory.set_length(belt, 5)?, []);
        }
        assert!(matches!(factory.set_length(belts[0], 0), Err(stet::Error::Call(_))));
        factory.advance(1)?;
    }

    twin.advance(1000)?;
    assert_eq!(factory.output_counts(depot)?, kinds.map(|item| Stack { item, count: 245 }));
    assert_eq!(factory.save()?, twin.save()?);

    factory.dismantle_belt(belts[0])?;
    let gone = factory.set_length(belts[0], 5);
    assert!(matches!(gone, Err(stet::Error::Failed(Problem::UnknownBelt(id))) if id == belts[0]));
    Ok(())
}

#[test]
fn settings_are_read_back_and_a_filter_is_named_as_a_cause() -> Outcome {
    let mut factory = Factory::new()?;
    let mine = factory.add_source(ORE, 1)?;
    let furnace = factory.add_machine(&recipe(&[ORE], &[], 1))?;
    let belt = factory.add_belt(Some(mine), Some(furnace), 4, 3)?;
    assert_eq!(
        (factory.filter_of(belt)?, factory.is_overflow(belt)?),
        (Filter::AllBut(vec![]), false)
    );

    factory.set_filter(belt, &Filter::AllBut(vec![ORE, ORE]))?;
    factory.set_overflow(belt, true)?;
    assert_eq!(
        (factory.filter_of(belt)?, factory.is_overflow(belt)?),
        (Filter::AllBut(vec![ORE]), true)
    );
    let stall = factory.why_idle(furnace)?.ok_or("it's idle")?;
    assert_eq!(stall.cause, Cause::FilteredOut { belt, item: ORE });
    Ok(())
}
