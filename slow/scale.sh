#!/bin/sh
# Runs every large factory, including the one that's too slow for test/hosts.sh, and prints the
# timings. It runs in the package's folder.
set -e

stet build --lib rust belts.stet -o dist/rust
cargo test --offline --release --manifest-path hosts/rust/Cargo.toml --test scale -- \
  --include-ignored --nocapture --test-threads 1
