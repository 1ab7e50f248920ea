//! Lets `cargo test --doc` run the example in README.md.

#[cfg(doctest)]
#[doc = include_str!("../../../README.md")]
struct Readme;
