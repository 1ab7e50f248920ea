//! What only shows from Rust: how values, failures and bad arguments cross over.

use stet_belts::{stet, Amount, Cause, Factory, Filter, Item, Problem, Recipe, Rider, Stack};

type Outcome = Result<(), Box<dyn std::error::Error>>;

const ORE: Item = Item(1);

#[test]
fn items_ride_to_a_sink_and_come_back_from_a_dismantled_belt() -> Outcome {
    let mut factory = Factory::new()?;
    let mine = factory.add_source(ORE, 5)?;
    let depot = factory.add_sink()?;
    let belt = factory.add_belt(Some(mine), Some(depot), 4, 3)?;
    factory.advance(13)?;

    assert_eq!(factory.items_on(belt)?, [7, 2].map(|position| Rider { item: ORE, position }));
    assert_eq!(factory.output_counts(depot)?, [Stack { item: ORE, count: 1 }]);
    assert_eq!(factory.dismantle_belt(belt)?, [ORE, ORE]);
    Ok(())
}

#[test]
fn a_refused_call_leaves_the_factory_usable() -> Outcome {
    let mut factory = Factory::new()?;
    let depot = factory.add_sink()?;

    let backwards = factory.add_belt(Some(depot), None, 4, 3);
    assert!(
        matches!(backwards, Err(stet::Error::Failed(Problem::GivesNoItems(id))) if id == depot)
    );
    assert!(matches!(factory.add_belt(None, None, 0, 3), Err(stet::Error::Call(_))));
    assert!(matches!(factory.add_belt(None, None, 4, 0), Err(stet::Error::Call(_))));
    assert!(factory.add_source(ORE, 0).is_err());

    factory.advance(1)?;
    Ok(())
}

#[test]
fn the_longest_and_slowest_belt_works() -> Outcome {
    let mut factory = Factory::new()?;
    let mine = factory.add_source(ORE, 1)?;
    let belt = factory.add_belt(Some(mine), None, u32::MAX, u16::MAX)?;
    factory.advance(65_536)?;

    assert_eq!(factory.items_on(belt)?, [65_535, 0].map(|position| Rider { item: ORE, position }));
    Ok(())
}

#[test]
fn settings_are_read_back_and_a_filter_is_named_as_a_cause() -> Outcome {
    let mut factory = Factory::new()?;
    let mine = factory.add_source(ORE, 1)?;
    let ingredients = vec![Amount { item: ORE, count: 1 }];
    let furnace = factory.add_machine(&Recipe { ingredients, products: vec![], ticks: 1 })?;
    let belt = factory.add_belt(Some(mine), Some(furnace), 4, 3)?;
    assert_eq!(
        (factory.filter_of(belt)?, factory.is_overflow(belt)?),
        (Filter::AllBut(vec![]), false)
    );

    factory.set_filter(belt, &Filter::AllBut(vec![ORE, ORE]))?;
    factory.set_overflow(belt, true)?;
    assert_eq!(
        (factory.filter_of(belt)?, factory.is_overflow(belt)?),
        (Filter::AllBut(vec![ORE]), true)
    );
    let stall = factory.why_idle(furnace)?.ok_or("it's idle")?;
    assert_eq!(stall.cause, Cause::FilteredOut { belt, item: ORE });
    Ok(())
}
