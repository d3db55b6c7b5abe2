// The command's CSV tables. On reading, columns are found by name, and any others are ignored.
import csv
import ./numbers { GivenDistance, GivenLength }
import ./river { Address, Found, Gauge, Index, Inflow, Name, Reach }
import ./terms { Query, shown }

data ReachRow is csv.Csv { reach: Name, from: Name, to: Name, length: GivenLength }
data GaugeRow is csv.Csv { gauge: Name, reach: Name, offset: GivenDistance }
data MouthRow is csv.Csv { junction: Name }
data OfflineRow is csv.Csv { gauge: Name }
data QueryRow is csv.Csv { query: Name, reach: Name, offset: GivenDistance, within: GivenDistance? }

pub data BatchRow { label: Name, query: Query }
pub data BadTable { line: Int, message: Text }

pub BadTable is Shown {
  fn text(self) -> Text { "line {@line}: {@message}" }
}

// These three stop at the first row that's wrong, and leave the rows above it in the index.
pub fn add_reaches(edit index: Index, text: Str) {
  each_row<ReachRow>(text, row => {
    index.add_reach(Reach { name: row.reach, from: row.from, to: row.to, length: row.length.value })
  })
}

pub fn add_gauges(edit index: Index, text: Str) {
  each_row<GaugeRow>(text, row => {
    index.add_gauge(Gauge {
      name: row.gauge,
      address: Address { reach: row.reach, offset: row.offset.value },
    })
  })
}

pub fn mark_offline(edit index: Index, text: Str) {
  each_row<OfflineRow>(text, row => index.mark_offline(row.gauge))
}

// Stops at the first row that isn't a dead end.
pub fn read_mouths(index: Index, text: Str) -> Set<Name> {
  var mouths = Set<Name>()
  each_row<MouthRow>(text, row => {
    index.check_mouth(row.junction)
    _ = mouths.add(row.junction)
  })

  mouths
}

// Checks each query's point, so that a bad one is reported before any answer is printed.
pub fn read_queries(index: Index, text: Str) -> List<BatchRow> {
  var rows = List<BatchRow>()
  each_row<QueryRow>(text, row => {
    point = Address { reach: row.reach, offset: row.offset.value }
    index.check_address(point)
    rows.push(BatchRow { label: row.query, query: Query { point, within: row.within?.value } })
  })

  rows
}

pub const found_columns: List<Text> = ["gauge", "reach", "offset", "distance"]

pub fn found_cells(found: Found) -> List<Text> {
  address = found.gauge.address
  [found.gauge.name, address.reach, shown(address.offset), shown(found.distance)]
}

pub const inflow_columns: List<Text> = found_columns + ["share"]

pub fn inflow_cells(inflow: Inflow) -> List<Text> {
  found_cells(Found { gauge: inflow.gauge, distance: inflow.distance }) + [Text(inflow.share.name)]
}

fn each_row<Row: csv.Csv + Owned, E: Shown>(text: Str, handle: fn(Row) fails E) fails BadTable {
  // Spaces are dropped around quotes, column names and cells. Otherwise one after a comma would
  // silently make a separate junction.
  strict = csv.repair(text, ',', csv.Leniency { trim_around_quotes: true })
  var reader = csv.named_reader(strict, ',') catch e { fail malformed(e) }
  reader.rename_columns(name => name.trim()) catch e { fail malformed(e) }

  // Without this, a table whose only row was taken for its header would pass as an empty one.
  for column in csv.column_names<Row>() {
    if not reader.names.has(column) {
      fail BadTable { line: reader.line, message: "the header has no column named {column}" }
    }
  }

  loop {
    has_row = reader.next() catch e { fail malformed(e) }
    if not has_row { return }

    row = reader.decode<Row>(csv.RecordOptions { trim_cells: true }) catch e {
      fail BadTable { line: e.line, message: "{e.column} {e.message}" }
    }

    handle(row) catch e { fail BadTable { line: reader.line, message: "{e}" } }
  }
}

fn malformed(e: csv.ParseError) -> BadTable {
  BadTable { line: e.line, message: "{e.kind.message()}" }
}
