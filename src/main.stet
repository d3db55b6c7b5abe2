// The command, which loads a network from CSV files and prints what's upstream as CSV.
import cli
import csv
import io
import system
import ./numbers { GivenDistance }
import ./river { Address, Distance, Index, Name }
import ./tables

// Finds the gauges that are upstream of a point in a river network.
data Options {
  reaches: cli.File,   // CSV with the columns reach, from, to and length
  gauges: cli.File,    // CSV with the columns gauge, reach and offset
  mouths: cli.File?,   // CSV with the column junction, which has to list exactly the dead ends
  offline: cli.File?,  // CSV with the column gauge, which lists those that have no reading
  command: Command,
}

Options is cli.Cli {
  reaches as "--reaches FILE",
  gauges as "--gauges FILE",
  mouths as "--mouths FILE",
  offline as "--offline FILE",
  command as "COMMAND"
}

type Command =
  // list the gauges above a point, nearest first
  | upstream(reach: Name, offset: GivenDistance, Limit)
  // list the gauges above a point whose flows can be added up
  | inflow(reach: Name, offset: GivenDistance, Limit)
  // answer a CSV with the columns query, reach, offset and within
  | batch(queries: cli.File, Batch)
  // list what to subtract from each gauge's flow, to get what the river gains above it
  | balance(Limit)

data Limit {
  within: GivenDistance?,  // leave out gauges that are further than this along the water
}

Limit is cli.Cli { within as "--within N" }

data Batch {
  inflow: Bool,  // list only the gauges whose flows can be added up
}

Batch is cli.Cli

// The two things that can be asked about a point.
type Question = upstream | inflow

fn Question.columns(self) -> List<Text> {
  match self {
    :upstream => tables.found_columns
    :inflow => tables.inflow_columns
  }
}

// Passes the cells of each row of the answer to `write`.
fn Question.answer(
  self,
  index: Index,
  point: Address,
  within: Distance?,
  write: fn(take List<Text>),
) {
  match self {
    :upstream => for item in index.upstream(point, within) { write(tables.found_cells(item)) }
    :inflow => for item in index.inflow(point, within) { write(tables.inflow_cells(item)) }
  }
}

// The index refused a file or a query. Each message is printed on a line of its own.
data Refused { messages: List<Text> }

fn load(options: Options) -> Index {
  var index = Index.new()
  read_table(options.reaches, text => tables.add_reaches(edit index, text))
  if options.mouths is some(file) { check_mouths(index, file) }
  read_table(options.gauges, text => tables.add_gauges(edit index, text))
  if options.offline is some(file) {
    read_table(file, text => tables.mark_offline(edit index, text))
  }

  index
}

fn check_mouths(index: Index, file: cli.File) {
  mouths = read_table(file, text => tables.read_mouths(index, text))
  messages = index.unlisted_dead_ends(mouths).map(
    end => "{file.text()}: junction {end.junction} is a dead end that isn't listed, and reach {end.reach} flows to it"
  )
  if not messages.is_empty() { fail Refused { messages } }
}

fn read_table<T: Owned>(file: cli.File, parse: fn(Str) -> T fails tables.BadTable) -> T {
  text = io.read_text(file.path())
  parse(text) catch e { fail Refused { messages: ["{file.text()}: {e}"] } }
}

fn print_answer(index: Index, question: Question, point: Address, within: Distance?) {
  var writer = csv.Writer.for_programs(',', line_ending: :lf)
  writer.write_row(question.columns())
  question.answer(index, point, within, cells => writer.write_row(cells)) catch e {
    fail Refused { messages: ["{e}"] }
  }

  io.with_stdout(add => add(writer.take_text()))
}

fn print_batch(index: Index, question: Question, file: cli.File) {
  rows = read_table(file, text => tables.read_queries(index, text))
  var writer = csv.Writer.for_programs(',', line_ending: :lf)
  io.with_stdout(add => {
    writer.write_row(["query"] + question.columns())
    add(writer.take_text())
    match question {
      :upstream => for row in rows {
        found = index.upstream(row.query.point, row.query.within) catch _ {
          panic("its point was checked")
        }

        for item in found {
          writer.write_row([Text(row.label)] + tables.found_cells(item))
        }

        add(writer.take_text())
      }
      :inflow => index.inflows(rows.map(row => (row.query.point, row.query.within)), (n, found) => {
        for item in found {
          writer.write_row([Text(rows[n].label)] + tables.inflow_cells(item))
        }

        add(writer.take_text())
      }) catch river.BadAddress(_) {
        panic("their points were checked")
      }
    }
  })
}

fn print_balance(index: Index, within: Distance?) {
  var writer = csv.Writer.for_programs(',', line_ending: :lf)
  io.with_stdout(add => {
    writer.write_row(["query"] + tables.inflow_columns)
    add(writer.take_text())
    index.balances(within, (name, found) => {
      for item in found { writer.write_row([Text(name)] + tables.inflow_cells(item)) }
      add(writer.take_text())
    })
  })
}

fn run(options: Options) {
  index = load(options)
  match options.command {
    :upstream(reach, offset, limit) =>
      print_answer(index, :upstream, Address { reach, offset: offset.value }, limit.within?.value)
    :inflow(reach, offset, limit) =>
      print_answer(index, :inflow, Address { reach, offset: offset.value }, limit.within?.value)
    :batch(queries, batch) =>
      print_batch(index, if batch.inflow { :inflow } else { :upstream }, queries)
    :balance(limit) => print_balance(index, limit.within?.value)
  }
}

fn read_options() -> Options {
  options = cli.read<Options>("river", reject_repeats: true)

  // That covers only the options that take a value.
  words = Env.args()
  operands_from = words.find_where(word => word == "--") else words.size
  if words[..operands_from].count(word => word == "--inflow") > 1 {
    fail cli.invalid("river", "--inflow was given twice")
  }

  options
}

fn main() -> u8 {
  options = read_options() catch e { return cli.report(e) }
  run(options) catch failure {
    return match failure {
      Refused(refused) => {
        for message in refused.messages { Log.line("river: {system.unquoted_line(message)}") }
        1
      }
      io.Error(e) => io.report(2, "river: {system.unquoted_line(e.unquoted())}")
    }
  }

  0
}
