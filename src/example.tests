// The files in example/, which README.md shows.
pub const netlist: Str = embed "../example/netlist.csv"
pub const pads: Str = embed "../example/pads.csv"
pub const keep_outs: Str = embed "../example/keep-outs.csv"
pub const drill_file: Str = embed "../example/expected-drill.txt"
pub const report: Str = embed "../example/expected-report.txt"
