// The command, which loads a network from CSV files and prints what's upstream as CSV.
import cli
import csv
import io
import system
import ./numbers { GivenDistance }
import ./river { Address, BadAddress, Index, Name }
import ./tables { found_cells, found_columns, inflow_cells, inflow_columns }

// Finds the gauges that are upstream of a point in a river network.
data Options {
  reaches: cli.File,   // CSV with the columns reach, from, to and length
  gauges: cli.File,    // CSV with the columns gauge, reach and offset
  mouths: cli.File?,   // CSV with the column junction, which has to list exactly the dead ends
  offline: cli.File?,  // CSV with the column gauge, which lists those that have no reading
  command: Command,
}

Options is cli.Cli {
  reaches as "--reaches FILE",
  gauges as "--gauges FILE",
  mouths as "--mouths FILE",
  offline as "--offline FILE",
  command as "COMMAND"
}

type Command =
  // list the gauges above a point, nearest first
  | upstream(reach: Name, offset: GivenDistance, Limit)
  // list the gauges above a point whose flows can be added up
  | inflow(reach: Name, offset: GivenDistance, Limit)
  // answer a CSV with the columns query, reach, offset and within
  | batch(queries: cli.File, Batch)
  // list what to subtract from each gauge's flow, to get what the river gains above it
  | balance(Limit)

data Limit {
  within: GivenDistance?,  // leave out gauges that are further than this along the water
}

Limit is cli.Cli { within as "--within N" }

data Batch {
  inflow: Bool,  // list only the gauges whose flows can be added up
}

Batch is cli.Cli

// The index refused a file. Each message is printed on a line of its own.
data Refused { messages: List<Text> }

fn load(options: Options) -> Index {
  var index = Index.new()
  read_table(options.reaches, text => tables.add_reaches(edit index, text))
  if options.mouths is some(file) { check_mouths(index, file) }
  read_table(options.gauges, text => tables.add_gauges(edit index, text))
  if options.offline is some(file) {
    read_table(file, text => tables.mark_offline(edit index, text))
  }

  index
}

fn check_mouths(index: Index, file: cli.File) {
  mouths = read_table(file, text => tables.read_mouths(index, text))
  messages = index.unlisted_dead_ends(mouths).map(
    end => "{file.text()}: junction {end.junction} is a dead end that isn't listed, and reach {end.reach} flows to it"
  )
  if not messages.is_empty() { fail Refused { messages } }
}

fn read_table<T: Owned>(file: cli.File, parse: fn(Str) -> T fails tables.BadTable) -> T {
  text = io.read_text(file.path())
  parse(text) catch e { fail Refused { messages: ["{file.text()}: {e}"] } }
}

// Prints a table as CSV. `fill` gets a function that prints one answer, with a row for each item.
// If the answer has a label, that's the first cell of each row.
fn print_table<Item, E>(
  columns: [Text],
  cells_of: fn(Item) -> List<Text>,
  fill: fn(fn(Name?, [Item]) fails io.Error) fails E | io.Error,
) {
  var writer = csv.Writer.for_programs(',', line_ending: :lf)
  io.with_stdout(add => {
    writer.write_row(columns)
    add(writer.take_text())
    fill((label, items) => {
      for item in items {
        cells = cells_of(item)
        writer.write_row(if label is some(name) { [Text(name)] + cells } else { cells })
      }

      add(writer.take_text())
    })
  })
}

fn print_batch(index: Index, file: cli.File, batch: Batch) {
  rows = read_table(file, text => tables.read_queries(index, text))
  if batch.inflow {
    queries = rows.map(row => (row.query.point, row.query.within))
    print_table(["query"] + inflow_columns, inflow_cells, print => {
      index.inflows(queries, (n, found) => print(rows[n].label, found))
    })
  } else {
    print_table(["query"] + found_columns, found_cells, print => {
      for row in rows {
        print(row.label, index.upstream(row.query.point, row.query.within))
      }
    })
  }
}

// A point is checked before the header is printed, so a refusal prints nothing.
fn run(options: Options) {
  index = load(options)
  match options.command {
    :upstream(reach, offset, limit) => {
      found = index.upstream(Address { reach, offset: offset.value }, limit.within?.value)
      print_table(found_columns, found_cells, print => print(none, found))
    }
    :inflow(reach, offset, limit) => {
      found = index.inflow(Address { reach, offset: offset.value }, limit.within?.value)
      print_table(inflow_columns, inflow_cells, print => print(none, found))
    }
    :batch(file, batch) => print_batch(index, file, batch)
    :balance(limit) => print_table(["query"] + inflow_columns, inflow_cells, print => {
      index.balances(limit.within?.value, (name, found) => print(name, found))
    })
  }
}

fn report_refusal(messages: [Text]) -> u8 {
  for message in messages { Log.line("river: {system.unquoted_line(message)}") }
  1
}

fn read_options() -> Options {
  options = cli.read<Options>("river", reject_repeats: true)

  // That covers only the options that take a value.
  words = Env.args()
  operands_from = words.find_where(word => word == "--") else words.size
  if words[..operands_from].count(word => word == "--inflow") > 1 {
    fail cli.invalid("river", "--inflow was given twice")
  }

  options
}

fn main() -> u8 {
  options = read_options() catch e { return cli.report(e) }
  run(options) catch failure {
    return match failure {
      Refused(refused) => report_refusal(refused.messages)
      BadAddress(fault) => report_refusal(["{fault}"])
      io.Error(e) => io.report(2, "river: {system.unquoted_line(e.unquoted())}")
    }
  }

  0
}
