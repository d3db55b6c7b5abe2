fn loaded(reaches: Str, gauges: Str) -> Index {
  var index = Index.new()
  add_reaches(edit index, reaches)
  add_gauges(edit index, gauges)
  index
}

fn complaint(reach_rows: Str, gauge_rows: Str = "") -> Text {
  _ = loaded("reach,from,to,length\n{reach_rows}", "gauge,reach,offset\n{gauge_rows}") catch e {
    return "{e}"
  }

  "no complaint"
}

test "columns can be in any order, with others among them, spaces, quotes and CR LF" {
  index = loaded(
    "\u{feff}length, note, to, from, reach\r\n2.5, x, b, a, up\r\n\r\n1,,c,b,\"down, lower\"\r\n",
    "gauge,reach,offset\ng,up,0.25",
  )
  found = index.upstream(Address { reach: "down, lower", offset: 0 })
  expect found.map(item => (item.gauge.name, item.distance)) == [("g", 1.25)]
}

test "a table needs its header, even if it has no rows" {
  expect complaint("", "") == "no complaint"
  expect loaded("r,a,b,1\n", "") fails BadTable {
    line: 1,
    message: "the header has no column named reach",
  }

  expect loaded("reach,from,to,length\n", "") fails BadTable {
    line: 1,
    message: "the header has no column named gauge",
  }
}

test "a header that's malformed, or has a column twice, is refused" {
  expect loaded("\"reach,from,to,length\n", "") fails BadTable {
    line: 1,
    message: "a quote isn't closed",
  }

  expect loaded("reach,from,to,length,length\nr,a,b,1,5\n", "") fails BadTable {
    line: 1,
    message: "two columns have the same name",
  }
}

test "a refusal gives its line" {
  expect complaint("r,a,b,1\ns,b,c,1\nt,c,a,1\n")
    == "line 4: water would flow in a circle through t -> r -> s"
  expect complaint("r,a,b,1\nr,b,c,1\n") == "line 3: there's already a reach named r"
  expect complaint("r,a,b,9223372036854\ns,b,c,1\n")
    == "line 3: reach s would make the network's total length too large"
  expect complaint("r,a,b,1\n", "g,s,0\n") == "line 2: there's no reach named s"
  expect complaint("r,a,b,1\n", "g,r,0\ng,r,1\n") == "line 3: there's already a gauge named g"
  expect complaint("r,a,b,1\n", "g,r,1.5\n")
    == "line 2: offset 1.5 is past the end of reach r, whose length is 1"
}

test "a bad cell gives its line and column" {
  expect complaint("r,a,,1\n") == "line 2: to can't be blank"
  expect complaint("r,a,b,0\n") == "line 2: length has to be more than 0"
  expect complaint("r,a,b,{each("0.0000001", "1e30", "far")}\n")
    == "line 2: length must be a number with at most 6 decimal places"
  expect complaint("r,a,b\n") == "line 2: a row has a different number of cells than the header"
  expect complaint("r,a,b,1\n", "g,r,-1\n") == "line 2: offset can't be negative"
}

test "a distance can have an exponent, as when R writes 100000" {
  index = loaded("reach,from,to,length\nr,a,b,1e+05\n", "gauge,reach,offset\ng,r,1e+05\n")
  expect index.locate("g") == Address { reach: "r", offset: 100_000 }
}

test "a distance that's too large is told the largest" {
  expect complaint("r,a,b,9223372036855\n").contains("9223372036854.775807")
}

test "a damaged table is loaded or refused, and never panics" (position: u16, new_byte: u8?) {
  var bytes = copy "r,a,b,1.5\n\"s\",b,c,2\nt,a,c,3\n".bytes
  at = Int(position) % bytes.size
  if new_byte is some(byte) { bytes[at] = byte } else { bytes.truncate(at) }
  _ = complaint(bytes.utf8_lossy(), "g,r,1\n")
}
