// funnel FILE --as-of DATE --out FOLDER
//
// Only this module touches files. The others turn text into a report, and the report into text.
import cli
import file_trees
import io
import system
import time
import ./file_names
import ./input
import ./ledger { Window }
import ./luck { Odds }
import ./margins { Margin }
import ./overview
import ./private_copy { Crowd }
import ./standings { Report }
import ./summary

// Compares sellers' returns fairly. FILE is a CSV with the columns seller_id, seller_name
// (optional), category, date (when the return window began), orders and returns.
data Options {
  file: cli.File,
  as_of: time.Date,     // the day that the returns were exported, such as 2026-12-31
  out: cli.File,        // a new or empty folder for the report
  window: Size = 14,    // how many days a buyer has to return an order
  one_in: Odds = 1000,  // flag a count that luck reaches less than 1 time in N
  margin: Margin = 0,   // how far over other sellers' return rates anyone may be
  since: time.Date?,    // judge the orders from this day on, and compare them with earlier ones
}

Options is cli.Cli {
  file as "FILE",
  as_of as "--as-of DATE",
  out as "-o --out FOLDER",
  window as "--window DAYS",
  one_in as "--one-in N",
  margin as "--margin PERCENT",
  since as "--since DATE"
}

type Failure { exit_code: u8, message: Text }

fn read_report(options: Options) -> Report {
  text = io.read_text(options.file.path()) catch e { fail Failure { exit_code: 2, message: "{e}" } }
  window = Window { as_of: options.as_of, days: options.window, since: options.since }
  ledger = input.read_ledger(text, window) catch e {
    fail Failure { exit_code: 1, message: "line {e.line}: {e.message}" }
  }

  report = standings.compare(ledger, options.one_in, options.margin)
  if report.count(:no_settled_orders) == report.sellers.size {
    scope = if window.since is some(since) { " with --since {since}" } else { "" }
    order = if window.since is none { "order" } else { "recent order" }
    message =
      "there's nothing to compare{scope}: no {order}'s return window had closed by {window.as_of}"
    fail Failure { exit_code: 1, message }
  }

  report
}

// The folder appears whole or not at all, so it never mixes the files of two reports.
fn save(report: Report, folder: Path) {
  // Apart from the staff's two files, each is one seller's copy of this report, under their
  // identifier.
  claim before add_file(_, name, text) {
    (name == "overview.svg" and text == overview.draw(report))
      or (name == "sellers.csv" and text == summary.to_csv(report))
      or any index, seller in report.sellers {
        name == "private/{copy_names(report)[index]}"
          and text == private_copy.draw(seller, report.terms, Crowd.of(report))
      }
  }

  claim if succeeds {
    file_trees.save_tree_with returned _ and add_report returned _
  }

  claim never uses files except [
    file_trees.save_tree_with,
    file_trees.TreeWriter.add_folder,
    add_file,
  ]

  options = system.TreeOptions {
    max_total_bytes: Size.largest(),
    max_entries: Size.largest(),
    allow_empty_target: true,
  }

  file_trees.save_tree_with(folder, options, (edit tree) => add_report(edit tree, report))
}

fn add_report(edit tree: file_trees.TreeWriter, report: Report) {
  // No file is left out.
  claim if succeeds {
    add_file(name: "overview.svg") returned _
      and add_file(name: "sellers.csv") returned _
      and every name in copy_names(report) { add_file(name: "private/{name}") returned _ }
  }

  crowd = Crowd.of(report)
  names = copy_names(report)
  add_file(edit tree, "overview.svg", overview.draw(report))
  add_file(edit tree, "sellers.csv", summary.to_csv(report))
  tree.add_folder("private")
  for index, seller in report.sellers {
    svg = private_copy.draw(seller, report.terms, crowd)
    add_file(edit tree, "private/{names[index]}", svg)
  }
}

fn copy_names(report: Report) -> List<Text> {
  claim result.size == report.sellers.size
  claim every index, seller in report.sellers { file_names.is_for(result[index], seller.id) }

  file_names.for_ids(report.sellers.map(seller => seller.id))
}

fn add_file(edit tree: file_trees.TreeWriter, name: Str, text: Str) {
  tree.add_file(name, add => add(text))
}

fn run(options: Options) {
  // What's saved is the report on the whole of the file, on the terms that were asked for.
  claim before input.read_ledger(text, window) {
    window == Window { as_of: options.as_of, days: options.window, since: options.since }
      and last io.read_text returned contents
      and contents == text
  }

  claim before standings.compare(ledger, odds, margin) {
    odds == options.one_in
      and margin == options.margin
      and last input.read_ledger returned whole
      and identical(whole, ledger)
  }

  claim before save(saved, _) {
    last standings.compare returned compared and identical(compared, saved)
  }

  claim if succeeds { save returned _ }
  claim never uses files except [files.read, save]

  report = read_report(options)
  save(report, options.out.path()) catch e {
    fail Failure { exit_code: 3, message: "can't save the report in {options.out}: {e}" }
  }

  for line in summary.to_lines(report) { Console.print(line) }
}

fn main() -> u8 {
  options = cli.read<Options>("funnel") catch e { return cli.report(e) }
  run(options) catch failure {
    return io.report(failure.exit_code, "funnel: {system.unquoted_line(failure.message)}")
  }

  0
}
