// Runs the benchmark's loads, which check their answers. One that took quadratic time or recursed
// down a chain wouldn't finish.

import ../bench/main as bench

fn main() { bench.run_loads() }
