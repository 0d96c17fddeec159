[package]
name = "trainer"
version = "0.1.0"
edition = "2021"

[dependencies]
stet_outdrop = { path = "../../dist/rust" }
