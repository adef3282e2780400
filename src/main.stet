// impose [--json] [--packing-list] PAPER PHOTOS ORDERS
//
// Reads the three files, plans the sheets, and prints the plan.
import cli
import io
import json { Json }
import system
import ./order { Order }
import ./paper { Paper }
import ./photo { Photo }
import ./planner
import ./report { Report }
import ./text_report

// Arranges ordered prints on photo paper. Exits with 1 if any print is held back.
data Options {
  paper: cli.File,     // JSON with the paper's size and the cutting margins
  photos: cli.File,    // JSON with each photo's size and faces
  orders: cli.File,    // JSON with each order's prints
  json: Bool,          // print the plan as JSON, for another program
  packing_list: Bool,  // add each order's sheets and bin, for whoever fills the envelopes
}

Options is cli.Cli { paper as "PAPER", photos as "PHOTOS", orders as "ORDERS" }

const some_held_back: u8 = 1
const bad_input: u8 = 2
const output_lost: u8 = 3

data BadInput { messages: List<Text> }

// The reading is strict, so that a misspelled field isn't taken for a missing one.
fn load<T: Json + Owned>(file: cli.File) -> T {
  claim if succeeds {
    any io.read(path, _) returned contents {
      path == file.path() and json.decode_strict<T>(contents) == result
    }
  }

  claim if fails {
    io.read(file.path()) failed _ or any io.read(path, _) returned contents {
      path == file.path() and json.decode_strict<T>(contents) fails
    }
  }

  contents = io.read(file.path()) catch e { fail BadInput { messages: [e.unquoted()] } }
  json.decode_strict<T>(contents) catch e { fail BadInput { messages: ["{file.text()}: {e}"] } }
}

spec fn are_loaded(options: Options, paper: Paper, photos: [Photo], orders: [Order]) -> Bool {
  any load<Paper>(file) returned loaded { file == options.paper and loaded == paper }
    and any load<List<Photo>>(file) returned loaded { file == options.photos and loaded == photos }
    and any load<List<Order>>(file) returned loaded { file == options.orders and loaded == orders }
}

fn make_report(options: Options) -> Report {
  // The planner is given all that the three files say, and its report is passed on unchanged.
  claim if succeeds {
    any planner.run(paper, photos, orders, with_list) returned summary {
      summary == result
        and are_loaded(options, paper, photos, orders)
        and with_list == options.packing_list
    }
  }

  // A job is refused only for a file that can't be read, or by the planner.
  claim if fails {
    load<Paper>(options.paper) failed _
      or load<List<Photo>>(options.photos) failed _
      or load<List<Order>>(options.orders) failed _
      or any planner.run(paper, photos, orders, _) failed _ {
        are_loaded(options, paper, photos, orders)
      }
  }

  paper = load<Paper>(options.paper)
  photos = load<List<Photo>>(options.photos)
  orders = load<List<Order>>(options.orders)
  planner.run(paper, photos, orders, options.packing_list) catch mistakes {
    fail BadInput { messages: mistakes.all.map(mistake => mistake.message()) }
  }
}

fn complain(message: Str) { Log.line("impose: {system.unquoted_line(message)}") }

fn main() -> u8 {
  // No plan is written but the planner's, for the files that were named.
  claim io.write_stdout.calls.size <= 1
  claim never uses Console except [io.write_stdout, cli.read, cli.report]
  claim before io.write_stdout(output) {
    any cli.read<Options>(_, _, _, _, _) returned options {
      any make_report(given) returned summary {
        given == options
          and if options.json {
            output == json.encode(summary) + "\n"
          } else {
            output == text_report.render(summary)
          }
      }
    }
  }

  // Once the command line is read, 0 means that the whole plan was written and nothing is held.
  claim cli.read<Options> called
  claim after cli.read<Options>(_, _, _, _, _) returned _ { make_report called }
  claim if make_report failed _ { result == 2 }
  claim every make_report(_) returned summary {
    if io.write_stdout returned _ {
      result == if summary.held_back.is_empty() { 0 } else { 1 }
    } else {
      result == 3
    }
  }

  options = cli.read<Options>("impose") catch e { return cli.report(e) }
  summary = make_report(options) catch problem {
    for message in problem.messages { complain(message) }
    return bad_input
  }

  output = if options.json { json.encode(summary) + "\n" } else { text_report.render(summary) }
  io.write_stdout(output) catch e {
    complain("the plan is incomplete: {e.unquoted()}")
    return output_lost
  }

  for warning in summary.warnings { complain("warning: {warning.message()}") }
  if summary.held_back.is_empty() { return 0 }
  complain("{summary.totals.held_back.with_noun("print is", "prints are")} held back")
  some_held_back
}
