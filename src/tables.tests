import random

const bad_number = "must be a number from 0 to 9223372036854.775807"
const too_small = "rounds to 0, since it's less than 0.0000005"

fn loaded(reaches: Str, gauges: Str) -> Index {
  var index = Index.new()
  add_reaches(edit index, reaches)
  add_gauges(edit index, gauges)
  index
}

fn complaint(reach_rows: Str, gauge_rows: Str = "") -> Text {
  _ = loaded("reach,from,to,length\n{reach_rows}", "gauge,reach,offset\n{gauge_rows}") catch e {
    return "{e}"
  }

  "no complaint"
}

test "columns can be in any order, with others among them, spaces, quotes and CR LF" {
  index = loaded(
    "\u{feff}length, note, to, from, reach\r\n2.5, x, b, a, up\r\n\r\n1,,c,b,\"down, lower\"\r\n",
    "gauge,reach,offset\ng,up,0.25",
  )
  found = index.upstream(Address { reach: "down, lower", offset: 0 })
  expect found.map(item => (item.gauge.name, item.distance)) == [("g", 1.25)]
}

test "a table needs its header, even if it has no rows" {
  expect complaint("", "") == "no complaint"
  expect loaded("r,a,b,1\n", "") fails BadTable {
    line: 1,
    message: "the header has no column named reach",
  }

  expect loaded("reach,from,to,length\n", "") fails BadTable {
    line: 1,
    message: "the header has no column named gauge",
  }
}

test "a header that's malformed, or has a column twice, is refused" {
  expect loaded("\"reach,from,to,length\n", "") fails BadTable {
    line: 1,
    message: "a quote isn't closed",
  }

  expect loaded("reach,from,to,length,length\nr,a,b,1,5\n", "") fails BadTable {
    line: 1,
    message: "two columns have the same name",
  }
}

test "spaces around a quoted cell are dropped" {
  index = loaded("reach,from,to,length\nup,a,b,2\n", "reach, gauge, offset\nup, \"mill, old\", 1\n")
  expect index.locate("mill, old") == Address { reach: "up", offset: 1 }
}

test "a space doesn't hide a column that's there twice" {
  expect loaded("reach,from,to,length\n", "gauge,reach,offset, offset\n") fails BadTable {
    line: 1,
    message: "two columns have the same name",
  }
}

// Returns the gauges that a table puts on one reach, or the complaint about it.
fn outcome(gauges: Str) -> Text {
  index = loaded("reach,from,to,length\nr,a,b,5\n", gauges) catch e { return "{e}" }
  "{index.upstream(Address { reach: "r", offset: 0 })}"
}

test "spaces around cells never change what's loaded, or why it's refused" (seed: u64) {
  var rng = random.new(seed)
  extra = ["note", "note", "note", "", "offset"][rng.below(5)]
  var rows: List<List<Text>> = [["gauge", "reach", "offset", extra]]
  for _ in 0..rng.below(4) {
    name = ["g", "mill, old", "the \"gut\"", "two\nlines", "a b", ""][rng.below(6)]
    rows.push([name, "r", "{rng.below(7)}", ["", "x, y"][rng.below(2)]])
  }

  spaces = ["", " ", "  ", "\t"]
  var tight = "", spaced = ""
  for row in rows {
    for column, cell in row {
      is_quoted = cell.has(',') or cell.has('"') or cell.has('\n') or rng.below(3) == 0
      written = if is_quoted { "\"{cell.replace("\"", "\"\"")}\"" } else { cell }
      end = if column == row.size - 1 { "\n" } else { "," }
      tight.add("{written}{end}")
      spaced.add("{spaces[rng.below(4)]}{written}{spaces[rng.below(4)]}{end}")
    }
  }

  expect outcome(spaced) == outcome(tight)
}

test "the mouths are read like the other tables" {
  index =
    loaded("reach,from,to,length\nr,a, sea ,1\ns,a,\"bay, north\",1\n", "gauge,reach,offset\n")
  expect read_mouths(index, "\u{feff} junction \r\nsea \r\n\r\n \"bay, north\"\r\nsea")
    == Set<Name>.of(["sea", "bay, north"])
  expect read_mouths(index, each("", "sea\n")) fails BadTable {
    line: 1,
    message: "the header has no column named junction",
  }

  expect read_mouths(
    index,
    each("junction\nsea\n\"\"\n", "junction,note\nsea,\n,x\n"),
  ) fails BadTable { line: 3, message: "junction can't be blank" }
}

test "a refusal gives its line" {
  expect complaint("r,a,b,1\ns,b,c,1\nt,c,a,1\n")
    == "line 4: water would flow in a circle through t -> r -> s"
  expect complaint("r,a,b,1\nr,b,c,1\n") == "line 3: there's already a reach named r"
  expect complaint("r,a,b,9223372036854\ns,b,c,1\n")
    == "line 3: reach s would make the network's total length too large"
  expect complaint("r,a,b,1\n", "g,s,0\n") == "line 2: there's no reach named s"
  expect complaint("r,a,b,1\n", "g,r,0\ng,r,1\n") == "line 3: there's already a gauge named g"
  expect complaint("r,a,b,1\n", "g,r,1.5\n")
    == "line 2: offset 1.5 is past the end of reach r, whose length is 1"
}

test "a bad cell gives its line and column" {
  expect complaint("r,a,,1\n") == "line 2: to can't be blank"
  expect complaint("r,a,b,0\n") == "line 2: length has to be more than 0"
  expect complaint("r,a,b,{each("1e30", "far")}\n") == "line 2: length {bad_number}"
  expect complaint("r,a,b\n") == "line 2: a row has a different number of cells than the header"
  expect complaint("r,a,b,1\n", "g,r,-1\n") == "line 2: offset can't be negative"
}

test "a length that rounds to 0 is told what's true of it as it was written" {
  expect complaint("r,a,b,{each("0.0000001", "0.00000049999", "+1e-9999")}\n")
    == "line 2: length {too_small}"
  expect complaint("r,a,b,{each("0.00000000", "0e-12", "-1e-12", "-1")}\n")
    == "line 2: length has to be more than 0"
  expect complaint("r,a,b,0.0000005\n") == "no complaint"
}

test "an offset is checked once it's rounded" {
  expect complaint("r,a,b,1.0000004\n", "g,r,{each("1.0000004", "1.00000049", "-4e-7")}\n")
    == "no complaint"
  expect complaint("r,a,b,1\n", "g,r,-5e-7\n") == "line 2: offset can't be negative"
  expect complaint("r,a,b,1.0000004\n", "g,r,1.0000005\n")
    == "line 2: offset 1.000001 is past the end of reach r, whose length is 1"
}

test "a distance can have an exponent, as when R writes 100000" {
  index = loaded("reach,from,to,length\nr,a,b,1e+05\n", "gauge,reach,offset\ng,r,1e+05\n")
  expect index.locate("g") == Address { reach: "r", offset: 100_000 }
}

test "a distance that's too large is told the largest" {
  expect complaint("r,a,b,9223372036855\n").contains("9223372036854.775807")
}

// Some ways to write `digits` times a power of ten.
fn spellings(digits: Int, power: Int) -> List<Text> {
  padded = digits.zero_pad(max(1 - power, 0)) + "0".repeat(max(power, 0))
  point = padded.size + min(power, 0)
  plain = "{padded[..point]}.{padded[point..]}"
  signed = "{if power < 0 { "-" } else { "+" }}{power.abs().zero_pad(2)}"
  [plain.trim_suffix("."), "+{plain}00", "{digits}e{power}", "{digits}.0E{signed}"]
}

test "each column takes a distance however it's written, or says what's wrong with it" (
  drawn: u16,
  scale: u8,
) {
  digits = 1 + Int(drawn)
  power = Int(scale) % 24 - 9
  var billionths = i128(digits)
  for _ in -9..power { billionths *= 10 }
  units = Int.of((billionths + 500) / 1000)

  longest = "r,a,b,9223372036854.775807\n"
  index = loaded("reach,from,to,length\n{longest}", "gauge,reach,offset\n")
  for text in spellings(digits, power) {
    queries = "query,reach,offset,within\nq,r,0,{text}\nq,r,{text},\n"
    if units is some(nearest) {
      distance = river.Distance(river.Span.units(nearest))
      if distance == 0 {
        expect complaint("r,a,b,{text}\n") == "line 2: length {too_small}"
        expect complaint("r,a,b,1\n", "g,r,{text}\n") == "no complaint"
      } else {
        short = loaded("reach,from,to,length\nr,a,b,{text}\n", "gauge,reach,offset\ng,r,{text}\n")
        expect short.locate("g")?.offset == distance
        expect short.check_address(Address { reach: "r", offset: distance + 0.000001 }) fails _
      }

      expect read_queries(index, queries).map(row => (row.query.point.offset, row.query.within))
        == [(0, distance), (distance, none)]
    } else {
      expect complaint("r,a,b,{text}\n") == "line 2: length {bad_number}"
      expect complaint(longest, "g,r,{text}\n") == "line 2: offset {bad_number}"
      expect read_queries(index, queries) fails BadTable { line: 2, message: "within {bad_number}" }
    }
  }
}

test "a damaged table is loaded or refused, and never panics" (position: u16, new_byte: u8?) {
  var bytes = copy "r,a,b,1.5\n\"s\",b,c,2\nt,a,c,3\n".bytes
  at = Int(position) % bytes.size
  if new_byte is some(byte) { bytes[at] = byte } else { bytes.truncate(at) }
  _ = complaint(bytes.utf8_lossy(), "g,r,1\n")
}
