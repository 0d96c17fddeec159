# Out, Drop and Home

A library that flies winged delivery drones for a trainer written in Rust. See SPEC.md.
