#!/bin/sh
# Builds the crate, and runs the Rust caller's tests. It runs in the package's folder.
set -e

cargo_test() {
  cargo test --offline --quiet --release --manifest-path hosts/rust/Cargo.toml "$@"
}

stet build --lib rust belts.stet -o dist/rust
cargo_test --no-run

# The largest factories take as long as all the rest, so they run beside them.
cargo_test --test scale &
scale=$!
status=0
cargo_test --test calls --test demo --test growth || status=$?
cargo_test --doc || status=$?
wait $scale

# These go by the clock, so they have the machine to themselves.
cargo_test --test freezes -- --test-threads 1
exit $status
