[package]
name = "proxy"
version = "0.1.0"
edition = "2021"

[dependencies]
stet_stitcher = { path = "../../dist/rust" }
