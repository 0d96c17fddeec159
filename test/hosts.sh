#!/bin/sh
# Builds the library for Rust, and runs the trainer and its tests. It runs in the package's folder.
set -e

stet build --lib rust outdrop.stet -o dist/rust
cargo test --offline --quiet --manifest-path hosts/rust/Cargo.toml
cargo run --offline --quiet --manifest-path hosts/rust/Cargo.toml > dist/exercise.log
for word in recovered RECALLED PARACHUTE; do grep -q $word dist/exercise.log; done
