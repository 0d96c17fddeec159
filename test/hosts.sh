#!/bin/sh
# Builds the library for Rust, and runs the trainer, its tests and README.md's example. It runs in
# the package's folder.
set -e

stet build --lib rust outdrop.stet -o dist/rust
cargo test --offline --quiet --manifest-path hosts/rust/Cargo.toml
cargo run --offline --quiet --manifest-path hosts/rust/Cargo.toml > dist/exercise.log
for word in recovered RECALLED PARACHUTE; do grep -q $word dist/exercise.log; done

# Prints README.md's code block of this kind.
readme_block() { sed -n "/^\`\`\`$1\$/,/^\`\`\`\$/p" README.md | sed '1d;$d'; }

# The demo prints the lines that README.md quotes, and its example prints just what it shows.
readme_block log > dist/quoted.log
grep -Fx -f dist/quoted.log dist/exercise.log | diff dist/quoted.log -

mkdir -p dist/example/src
sed 's|\.\./\.\./dist/rust|../rust|' hosts/rust/Cargo.toml > dist/example/Cargo.toml
readme_block rust > dist/example/src/main.rs
cargo run --offline --quiet --manifest-path dist/example/Cargo.toml > dist/example.log
readme_block output | diff - dist/example.log
