//! A small gear works. The player cuts its coal line, asks why the gears stopped, and mends it.

use std::collections::HashMap;
use stet_belts::{Amount, BeltId, Cause, Factory, Holdup, Item, Recipe, StationId};

type Outcome<T = ()> = Result<T, Box<dyn std::error::Error>>;

const ORE: Item = Item(0);
const COAL: Item = Item(1);
const IRON: Item = Item(2);
const GEAR: Item = Item(3);
const ITEM_NAMES: [&str; 4] = ["ore", "coal", "iron", "gears"];

/// Every belt here moves by one item in this many ticks.
const PACE: u16 = 4;

/// The library only knows ids. Names and pictures are the game's.
struct Game {
    factory: Factory,
    stations: HashMap<StationId, &'static str>,
    belts: Vec<Belt>,
}

struct Belt {
    id: BeltId,
    name: &'static str,
    length: u32,
}

impl Game {
    fn lay(&mut self, name: &'static str, ends: [StationId; 2], length: u32) -> Outcome<BeltId> {
        let id = self.factory.add_belt(Some(ends[0]), Some(ends[1]), length, PACE)?;
        self.belts.push(Belt { id, name, length });
        Ok(id)
    }

    fn add_machine(&mut self, name: &'static str, recipe: Recipe) -> Outcome<StationId> {
        let id = self.factory.add_machine(&recipe)?;
        self.stations.insert(id, name);
        Ok(id)
    }

    fn belt_name(&self, id: BeltId) -> &str {
        self.belts.iter().find(|belt| belt.id == id).expect("every belt has a name").name
    }

    fn run_and_draw(&mut self, title: &str, ticks: u32) -> Outcome {
        self.factory.advance(ticks)?;
        println!("\n{title}");
        for belt in &self.belts {
            // The first cell is for an item that has only just come on.
            let mut cells = vec!['.'; belt.length as usize + 1];
            for rider in self.factory.items_on(belt.id)? {
                cells[rider.position as usize / usize::from(PACE)] =
                    char::from(item_name(rider.item).as_bytes()[0]);
            }
            println!("  {:>9} >{}>", belt.name, String::from_iter(cells));
        }
        println!("  {} gears delivered", self.factory.totals(GEAR)?.sunk);
        Ok(())
    }

    fn explain(&self, machine: StationId) -> Outcome {
        let name = self.stations[&machine];
        let Some(stall) = self.factory.why_idle(machine)? else {
            println!("  The {name} is working.");
            return Ok(());
        };

        let state = if stall.is_lasting { "stopped" } else { "waiting" };
        println!("  The {name} is {state}, and has been idle for {} ticks:", stall.idle_ticks);
        for link in stall.chain {
            let words = match link {
                Holdup::Short { machine, item } => {
                    format!("the {} is short of {}", self.stations[&machine], item_name(item))
                }
                Holdup::Blocked(machine) => format!("the {} can't unload", self.stations[&machine]),
                Holdup::Upstream(belt) => format!("  by the {}", self.belt_name(belt)),
                Holdup::Downstream(belt) => format!("  onto the {}", self.belt_name(belt)),
            };
            println!("    {words}");
        }

        match stall.cause {
            Cause::LooseStart(belt) => println!("    nothing feeds the {}", self.belt_name(belt)),
            Cause::LooseEnd(belt) => println!("    the {} leads nowhere", self.belt_name(belt)),
            Cause::OnItsWay { item, .. } => println!("    the {} is on its way", item_name(item)),
            other => println!("    {other:?}"),
        }
        Ok(())
    }
}

fn item_name(item: Item) -> &'static str {
    ITEM_NAMES[item.0 as usize]
}

fn recipe(ingredients: &[(Item, u32)], product: Item, ticks: u32) -> Recipe {
    Recipe {
        ingredients: ingredients.iter().map(|&(item, count)| Amount { item, count }).collect(),
        products: vec![Amount { item: product, count: 1 }],
        ticks,
    }
}

fn main() -> Outcome {
    let mut game = Game { factory: Factory::new()?, stations: HashMap::new(), belts: vec![] };
    let north_mine = game.factory.add_source(ORE, 12)?;
    let south_mine = game.factory.add_source(ORE, 20)?;
    let coal_mine = game.factory.add_source(COAL, 16)?;
    let merge = game.factory.add_junction()?;
    let furnace = game.add_machine("furnace", recipe(&[(ORE, 2), (COAL, 1)], IRON, 12))?;
    let press = game.add_machine("press", recipe(&[(IRON, 2)], GEAR, 20))?;
    let depot = game.factory.add_sink()?;

    game.lay("north ore", [north_mine, merge], 12)?;
    game.lay("south ore", [south_mine, merge], 12)?;
    game.lay("ore main", [merge, furnace], 24)?;
    let coal_belt = game.lay("coal belt", [coal_mine, furnace], 24)?;
    game.lay("iron belt", [furnace, press], 24)?;
    let gear_belt = game.lay("gear belt", [press, depot], 24)?;
    game.run_and_draw("The works are running.", 900)?;

    game.factory.reconnect(coal_belt, None, Some(furnace))?;
    game.run_and_draw("The coal belt is cut off from its mine.", 900)?;
    game.explain(press)?;

    game.factory = Factory::load(&game.factory.save()?)?;
    game.factory.reconnect(coal_belt, Some(coal_mine), Some(furnace))?;
    game.run_and_draw("The game is saved and loaded, and the belt is mended.", 60)?;
    game.explain(press)?;

    game.factory.reconnect(gear_belt, Some(press), None)?;
    game.run_and_draw("The gear belt is cut off from the depot.", 3000)?;
    game.explain(furnace)?;

    let returned = game.factory.dismantle_belt(gear_belt)?;
    println!("\nThe gear belt is dismantled, and returns {} gears.", returned.len());
    Ok(())
}
