// README.md, and the files in example/ that it shows.
pub const netlist: Str = embed "../example/netlist.csv"
pub const pads: Str = embed "../example/pads.csv"
pub const keep_outs: Str = embed "../example/keep-outs.csv"
pub const drill_file: Str = embed "../example/expected-drill.txt"
pub const report: Str = embed "../example/expected-report.txt"
pub const readme: Str = embed "../README.md"
