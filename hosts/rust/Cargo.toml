[package]
name = "workshop"
version = "0.1.0"
edition = "2021"

[dependencies]
stet_belts = { path = "../../dist/rust" }
