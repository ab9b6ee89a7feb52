// The command: reads the three files, makes a plan and saves it in a new folder.
import cli
import cores
import file_trees
import io
import system
import ./geometry { PositiveLength, Step }
import ./input { Source }
import ./output
import ./panel { Panel }
import ./plan { Plan }
import ./probes { ProbeSize }
import ./room
import ./survey { SiteRules }
import ./tiles { Layout }

// Chooses the probe sites for a panel's test fixture. Lengths are in whole micrometres.
data Options {
  netlist: cli.File,
  pads: cli.File,
  keep_outs: cli.File,
  out: cli.File,                  // the folder to create, for drill.txt and report.txt
  clearance: PositiveLength,      // the least distance from a site to another, or to a keep-out
  reach: PositiveLength = 2500,   // how far a via may be from its test point
  tile: PositiveLength = 50_000,  // the side of a tile
  down_to: ProbeSize?,            // the smallest size that a crowded probe may step down to
  step: Step?,                    // round each hole's x and y to a multiple of this
  workers: WorkerCount?,          // the most tiles to work on at once, up to one for each core
}
  where tile >= room.widest_gap(clearance) + 2 * reach,
    "--tile must be at least twice --reach plus the larger of --clearance and 2540"

type WorkerCount = Int where it >= 1

Options is cli.Cli {
  netlist as "NETLIST",
  pads as "PADS",
  keep_outs as "KEEP-OUTS",
  out as "-o --out FOLDER",
  clearance as "--clearance LENGTH",
  reach as "--reach LENGTH",
  tile as "--tile LENGTH",
  down_to as "--down-to SIZE",
  step as "--step LENGTH"
}

table Exit    | code: u8 {
  all_probed  | 0
  some_missed | 1
  bad_input   | 2
  not_saved   | 3
}

data Failure { exit: Exit, message: Text }

fn Options.file(self, source: Source) -> read cli.File {
  match source {
    :netlist => @netlist
    :pads => @pads
    :keep_outs => @keep_outs
  }
}

fn read_input(file: cli.File) -> Text {
  io.read_text(file.path()) catch e { fail Failure { exit: :bad_input, message: "{e.unquoted()}" } }
}

fn load(options: Options) -> Panel {
  netlist = read_input(options.netlist)
  pads = read_input(options.pads)
  keep_outs = read_input(options.keep_outs)
  input.parse(netlist, pads, keep_outs) catch e {
    fail Failure { exit: :bad_input, message: "{options.file(e.source).text()}: {e.message}" }
  }
}

// The folder appears whole or not at all. It never replaces another, since a fixture may have been
// drilled from that one, and a later run needn't give the same plan.
fn save(folder: cli.File, drill_file: Str, report: Str) {
  tree_options = system.TreeOptions { max_total_bytes: Size.largest(), mode: 0o666 }
  file_trees.save_tree_with(folder.path(), tree_options, tree => {
    tree.add_file("drill.txt", add => add(drill_file))
    tree.add_file("report.txt", add => add(report))
  }) catch e {
    fail Failure { exit: :not_saved, message: "can't create {folder.text()}: {e}" }
  }
}

fn run(options: Options) -> Exit {
  // The drill file is that of the plan for the loaded panel, under the rules that were asked for.
  claim before save(_, drill_file, _) {
    last load returned loaded and any plan.make(planned, layout) returned made {
      planned == loaded
        and layout.rules.clearance == options.clearance
        and layout.rules.reach == options.reach
        and layout.rules.down_to == options.down_to
        and layout.rules.step == options.step
        and drill_file.bytes == output.drill_text(loaded, made, options.clearance, options.step)
    }
  }

  claim never uses files except [files.read, save]

  if options.workers is some(count) { cores.at_most(count) }
  loaded = load(options)
  rules = SiteRules {
    clearance: options.clearance,
    reach: options.reach,
    down_to: options.down_to,
    step: options.step,
  }

  made = plan.make(loaded, Layout { rules, tile_side: options.tile })
  save(options.out, output.drill_file(loaded, made), output.report(loaded, made))
  Console.print(output.summary(loaded, made))
  if made.probes_every_test_point() { :all_probed } else { :some_missed }
}

fn main() -> u8 {
  options = cli.read<Options>("probeplan") catch e { return cli.report(e) }
  exit = run(options) catch failure {
    return io.report(failure.exit.code, "probeplan: {system.unquoted_line(failure.message)}")
  }

  exit.code
}
