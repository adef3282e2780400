// impose [--json] PAPER PHOTOS ORDERS
//
// Reads the three files, plans the sheets, and prints the plan.
import cli
import io
import json { Json }
import system
import ./job { Order }
import ./paper { Paper }
import ./photo { Photo }
import ./planner
import ./report { Report }
import ./text_report

// Arranges ordered prints on photo paper. Exits with 1 if any print is held back.
data Options {
  paper: cli.File,   // JSON with the paper's size and the cutting margins
  photos: cli.File,  // JSON with each photo's size and faces
  orders: cli.File,  // JSON with each order's prints
  json: Bool,        // print the plan as JSON, for another program
}

Options is cli.Cli { paper as "PAPER", photos as "PHOTOS", orders as "ORDERS" }

const some_held_back: u8 = 1
const bad_input: u8 = 2
const output_lost: u8 = 3

data BadInput { messages: List<Text> }

// The reading is strict, so that a misspelled field isn't taken for a missing one.
fn load<T: Json + Owned>(file: cli.File) -> T {
  contents = io.read(file.path()) catch e { fail BadInput { messages: [e.unquoted()] } }
  json.decode_strict<T>(contents) catch e { fail BadInput { messages: ["{file.text()}: {e}"] } }
}

fn make_report(options: Options) -> Report {
  paper = load<Paper>(options.paper)
  photos = load<List<Photo>>(options.photos)
  orders = load<List<Order>>(options.orders)
  planner.run(paper, photos, orders) catch mistakes {
    fail BadInput { messages: mistakes.all.map(mistake => mistake.message()) }
  }
}

fn complain(message: Str) { Log.line("impose: {system.unquoted_line(message)}") }

fn main() -> u8 {
  options = cli.read<Options>("impose") catch e { return cli.report(e) }
  summary = make_report(options) catch problem {
    for message in problem.messages { complain(message) }
    return bad_input
  }

  output = if options.json { json.encode(summary) + "\n" } else { text_report.render(summary) }
  io.write_stdout(output) catch e {
    complain("the plan is incomplete: {e.unquoted()}")
    return output_lost
  }

  if summary.held_back.is_empty() { return 0 }
  complain("{summary.totals.held_back.with_noun("print is", "prints are")} held back")
  some_held_back
}
