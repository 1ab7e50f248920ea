//! What the Rust tests share.

// Each test file is a crate of its own, and uses only some of this.
#![allow(dead_code)]

use stet_belts::{Amount, BeltId, Factory, Filter, Item, Recipe, StationId};

pub type Outcome<T = ()> = Result<T, Box<dyn std::error::Error>>;

pub const ORE: Item = Item(1);
pub const IRON: Item = Item(2);

/// Random numbers that a seed repeats.
pub struct Dice(pub u64);

impl Dice {
    pub fn below(&mut self, limit: usize) -> usize {
        self.0 = self.0.wrapping_mul(6364136223846793005).wrapping_add(1442695040888963407);
        (self.0 >> 33) as usize % limit
    }
}

#[derive(Clone, Copy)]
pub struct BeltSize {
    pub length: u32,
    pub pace: u16,
}

pub const TINY: BeltSize = BeltSize { length: 1, pace: 1 };
pub const SHORT: BeltSize = BeltSize { length: 5, pace: 2 };
pub const LONG: BeltSize = BeltSize { length: 20, pace: 4 };

pub fn lay(
    factory: &mut Factory,
    start: StationId,
    end: StationId,
    size: BeltSize,
) -> Outcome<BeltId> {
    Ok(factory.add_belt(Some(start), Some(end), size.length, size.pace)?)
}

pub fn allow_only(factory: &mut Factory, belt: BeltId, kinds: &[Item]) -> Outcome {
    Ok(factory.set_filter(belt, &Filter::Only(kinds.to_vec()))?)
}

pub fn add_junctions(factory: &mut Factory, count: usize) -> Outcome<Vec<StationId>> {
    (0..count).map(|_| Ok(factory.add_junction()?)).collect()
}

/// Returns a recipe that uses one of each ingredient, and makes one of each product.
pub fn recipe(ingredients: &[Item], products: &[Item], ticks: u32) -> Recipe {
    bulk_recipe(1, ingredients, products, ticks)
}

/// Does the same with `count` of each.
pub fn bulk_recipe(count: u32, ingredients: &[Item], products: &[Item], ticks: u32) -> Recipe {
    let amounts = |kinds: &[Item]| kinds.iter().map(|&item| Amount { item, count }).collect();
    Recipe { ingredients: amounts(ingredients), products: amounts(products), ticks }
}
