// These tests run the real main on a simulated machine.
import random
import server/scenarios { CommandResult, run_command, start_command }

const reaches = """
  reach,from,to,length
  head,spring,split,10
  long,split,join,7
  short,split,join,3
  mouth,join,sea,5
  """

const gauges = """
  gauge,reach,offset
  weir,head,1
  "mill, old",long,6
  bridge,mouth,2.5
  """

const both_files = "--reaches reaches.csv --gauges gauges.csv"
const with_mouths = "--reaches reaches.csv --gauges gauges.csv --mouths m.csv"
const with_offline = "--reaches reaches.csv --gauges gauges.csv --offline o.csv"

const upstream_header = "gauge,reach,offset,distance\n"
const inflow_header = "gauge,reach,offset,distance,share\n"

fn with_tool(scene: fn()) {
  files = [("reaches.csv", reaches), ("gauges.csv", gauges)]
  scenarios.run(main, autostart: false, files: files.map(x => (x.0, x.1.bytes)), scene)
}

// Writes a table: its first lines, and then rows that are given with spaces between them.
fn write_table(file: Str, head: Str, rows: Str) {
  scenarios.write_file(file, "{head}\n{rows.replace(" ", "\n")}\n")
}

fn write_reaches(rows: Str) { write_table("reaches.csv", "reach,from,to,length", rows) }
fn write_gauges(rows: Str) { write_table("gauges.csv", "gauge,reach,offset", rows) }
fn write_queries(rows: Str) { write_table("q.csv", "query,reach,offset,within", rows) }
fn write_mouths(rows: Str) { write_table("m.csv", "junction", rows) }
fn write_offline(rows: Str) { write_table("o.csv", "gauge", rows) }

// These two write the rows that `with_tool` starts with, and then some more.
fn write_more_reaches(rows: Str) { write_table("reaches.csv", reaches, rows) }
fn write_more_gauges(rows: Str) { write_table("gauges.csv", gauges, rows) }

const valley_gauges =
  "top,upper,8 dam,upper,2 ford,brook,1 town,middle,1 pool,creek,7.5 quay,lower,1"

// A river with two tributaries, on which `town` is offline.
fn with_valley(scene: fn()) {
  with_tool(() => {
    write_reaches(
      "upper,spring,fork,10 brook,bog,fork,4 middle,fork,bend,6 creek,tarn,bend,9 lower,bend,sea,5"
    )
    write_gauges(valley_gauges)
    write_offline("town")
    scene()
  })
}

fn refused(message: Str) -> CommandResult {
  CommandResult { exit_code: 1, stderr: "river: {message}\n" }
}

// The complaint about these dead ends, each of which is a junction and a reach.
fn unlisted(ends: [(Text, Text)]) -> CommandResult {
  lines = ends.map(
    ((
      junction,
      reach,
    )) => "river: m.csv: junction {junction} is a dead end that isn't listed, and reach {reach} flows to it\n"
  )
  CommandResult { exit_code: 1, stderr: lines.join("") }
}

fn expect_repeat_refused(arguments: Str, option: Str) {
  result = run_command(arguments)
  expect result.exit_code == 2 and result.stdout == "" and result.stderr.contains(option)
}

// ---- `upstream` and `batch` print the gauges above a point.

test "upstream prints the gauges as CSV" with scenarios {
  with_tool(() => {
    expect run_command("{both_files} upstream mouth 0") == CommandResult {
      stdout: upstream_header + "bridge,mouth,2.5,2.5\nweir,head,1,9\n\"mill, old\",long,6,11\n",
    }

    expect run_command("{both_files} upstream mouth 3 --within 6")
      == CommandResult { stdout: upstream_header + "weir,head,1,6\n" }
    expect run_command("{both_files} upstream head 2") == CommandResult { stdout: upstream_header }
  })
}

test "batch answers its queries in order, and a blank limit is no limit" with scenarios {
  with_tool(() => {
    write_queries("z,mouth,0,3 dry,head,2, a,long,0,")
    expect run_command("{both_files} batch q.csv") == CommandResult {
      stdout: """
        query,gauge,reach,offset,distance
        z,bridge,mouth,2.5,2.5
        a,"mill, old",long,6,6
        a,weir,head,1,8

        """,
    }
  })
}

test "a gauge at a junction belongs to its own reach, and ties go by name" with scenarios {
  with_tool(() => {
    write_reaches("east,e,fork,4 west,w,fork,4 main,fork,sea,4")
    write_gauges("weir,west,0 top,main,4 Zed,east,0 low,main,3.999999")
    write_queries("below,main,4,0 side,east,0,")
    expect run_command("{both_files} batch q.csv") == CommandResult {
      stdout: """
        query,gauge,reach,offset,distance
        below,Zed,east,0,0
        below,top,main,4,0
        below,weir,west,0,0
        side,Zed,east,0,0

        """,
    }
  })
}

test "names with commas and quotes are read from an export, and quoted again" with scenarios {
  with_tool(() => {
    scenarios.write_file(
      "reaches.csv",
      "\u{feff}length, note, to, from, reach\r\n2.5, x, b, a, up\r\n1e+01,,c,b,\"down, lower\"\r\n",
    )
    scenarios.write_file(
      "gauges.csv",
      "offset,gauge,reach\n0.25, \"the \"\"gut\"\"\" ,up\n7,\"mill, old\", \"down, lower\"\n",
    )
    expect run_command("{both_files} upstream 'down, lower' 4") == CommandResult {
      stdout: upstream_header
        + "\"mill, old\",\"down, lower\",7,3\n\"the \"\"gut\"\"\",up,0.25,6.25\n",
    }
  })
}

test "a label is printed as it was given, and only quoted if CSV needs that" with scenarios {
  with_tool(() => {
    label = each(`\.`, "=1+1", `"a,b"`)
    write_queries("{label},mouth,0,3")
    expect run_command("{both_files} batch q.csv")
      == CommandResult { stdout: "query,{upstream_header}{label},bridge,mouth,2.5,2.5\n" }
  })
}

test "a reader that goes away ends the tool with 141" with scenarios {
  with_tool(() => {
    process = start_command("{both_files} upstream mouth 0")
    process.close_output()
    expect process.wait_for_exit(1m) == 141
  })
}

// ---- A bad argument, or a file that can't be read, exits with 2.

test "a missing file or a bad argument exits with 2" with scenarios {
  with_tool(() => {
    expect run_command("--reaches x --gauges gauges.csv upstream mouth 0")
      == CommandResult { exit_code: 2, stderr: "river: x: no such file or folder\n" }
    for query in ["mouth", "mouth -1", "mouth far", "mouth 0 --within -1"] {
      result = run_command("{both_files} upstream {query}")
      expect result.exit_code == 2 and result.stdout == ""
    }
  })
}

test "a file that isn't UTF-8 exits with 2" with scenarios {
  with_tool(() => {
    scenarios.write_file("gauges.csv", concat([gauges, "\nm", [0xfc], "hle,long,1\n"]))
    expect run_command("{both_files} upstream mouth 0")
      == CommandResult { exit_code: 2, stderr: "river: gauges.csv: it isn't UTF-8 text\n" }
  })
}

test "a second file or limit is refused, and doesn't replace the first" with scenarios {
  with_tool(() => {
    write_table("a.csv", "gauge", "bridge")
    write_table("b.csv", "gauge", "weir")
    write_table("h.csv", "gauge,reach,offset", "quay,mouth,1")
    expect_repeat_refused(
      "{both_files} --offline a.csv --offline b.csv inflow mouth 0",
      "--offline",
    )
    expect_repeat_refused("{both_files} balance --gauges h.csv", "--gauges")
    expect_repeat_refused("{both_files} upstream mouth 0 --within 9 --within=9", "--within")
  })
}

test "every option of every command is refused twice, even with the same value" with scenarios {
  with_tool(() => {
    write_mouths("sea")
    write_offline("bridge")
    write_queries("sea,mouth,0,")
    files = "{with_offline} --mouths m.csv"
    (command, own) = each(
      ("upstream mouth 0", "--within 9"),
      ("inflow mouth 0", "--within 9"),
      ("balance", "--within 9"),
      ("batch q.csv", "--inflow"),
    )
    expect run_command("{files} {command} {own}").exit_code == 0
    expect_repeat_refused("{files} {command} {own} {own}", own.cut(' ').0)
    for again in [
      "--reaches reaches.csv",
      "--gauges gauges.csv",
      "--mouths m.csv",
      "--offline o.csv",
    ] {
      expect_repeat_refused("{again} {files} {command}", again.cut(' ').0)
      expect_repeat_refused("{files} {command} {again.replace(" ", "=")}", again.cut(' ').0)
    }
  })
}

test "an operand that's spelled like an option isn't a repeat of it" with scenarios {
  with_tool(() => {
    write_table("--inflow", "query,reach,offset,within", "sea,mouth,0,")
    expect run_command("{both_files} batch --inflow -- --inflow")
      == CommandResult { stdout: "query," + inflow_header + "sea,bridge,mouth,2.5,2.5,all\n" }
  })
}

// ---- A bad row, or a point that's off the network, exits with 1 and prints no answers.

test "a circle or a point that's off the network exits with 1" with scenarios {
  with_tool(() => {
    expect run_command("{both_files} upstream nile 0") == refused("there's no reach named nile")
    write_more_reaches("pump,sea,join,1")
    expect run_command("{both_files} upstream mouth 0")
      == refused("reaches.csv: line 6: water would flow in a circle through pump -> mouth")
  })
}

test "a circle's reaches are named in the order of flow, without a spur's" with scenarios {
  with_tool(() => {
    write_reaches("mouth,fork,sea,5 spur,fork,bay,2 head,spring,fork,10 pump,sea,spring,1")
    expect run_command("{both_files} upstream mouth 0")
      == refused("reaches.csv: line 5: water would flow in a circle through pump -> head -> mouth")
  })
}

test "a bad gauge is reported in its own file, and no answer is printed" with scenarios {
  with_tool(() => {
    write_more_gauges("weir,mouth,1 lost,nile,0")
    write_queries("a,mouth,0,")
    expect run_command("{both_files} {each("upstream mouth 0", "batch q.csv")}")
      == refused("gauges.csv: line 5: there's already a gauge named weir")
  })
}

test "batch prints nothing if a query is bad, or the limits' column is misspelled" with scenarios {
  with_tool(() => {
    write_queries("a,mouth,0, b,nile,0,")
    expect run_command("{both_files} batch q.csv")
      == refused("q.csv: line 3: there's no reach named nile")
    write_table("q.csv", "query,reach,offset,withn", "a,mouth,0,1")
    expect run_command("{both_files} batch q.csv")
      == refused("q.csv: line 1: the header has no column named within")
  })
}

test "inflow queries are refused as upstream ones are" with scenarios {
  with_tool(() => {
    for point in ["nile 0", "mouth 5.1"] {
      result = run_command("{both_files} inflow {point}")
      expect result.exit_code == 1 and result == run_command("{both_files} upstream {point}")
    }

    for query in ["mouth", "mouth -1", "mouth 0 --within -1", "mouth 0 --inflow"] {
      result = run_command("{both_files} inflow {query}")
      expect result.exit_code == 2 and result.stdout == ""
    }

    write_queries("a,mouth,0, b,nile,0,")
    expect run_command("{both_files} batch q.csv --inflow")
      == refused("q.csv: line 3: there's no reach named nile")
  })
}

test "balance prints just its header with no gauges, and nothing if it's refused" with scenarios {
  with_tool(() => {
    write_gauges("")
    expect run_command("{both_files} balance") == CommandResult { stdout: "query,{inflow_header}" }
    write_gauges("weir,head,1 lost,nile,0")
    expect run_command("{both_files} balance")
      == refused("gauges.csv: line 3: there's no reach named nile")
    write_mouths("")
    expect run_command("{with_mouths} balance") == unlisted([("sea", "mouth")])
    result = run_command("{both_files} balance --within -1")
    expect result.exit_code == 2 and result.stdout == ""
  })
}

test "a bad offline file is refused by every command" with scenarios {
  with_valley(() => {
    write_queries("bend,lower,2,")
    command =
      "{with_offline} {each("inflow lower 2", "upstream lower 2", "batch q.csv", "balance")}"
    write_offline("town Dam")
    expect run_command(command) == refused("o.csv: line 3: there's no gauge named Dam")
    write_table("o.csv", "gauge,note", "town, ,ice")
    expect run_command(command) == refused("o.csv: line 3: gauge can't be blank")
    scenarios.write_file("o.csv", "town\n")
    expect run_command(command) == refused("o.csv: line 1: the header has no column named gauge")
  })
}

test "the mouths are checked after the reaches, and before the gauges" with scenarios {
  with_tool(() => {
    scenarios.write_file("reaches.csv", reaches.replace("mouth,join", "mouth,joyn"))
    write_more_gauges("lost,nowhere,1")
    write_queries("estuary,mouth,0,")
    expect run_command("{with_mouths} batch q.csv")
      == CommandResult { exit_code: 2, stderr: "river: m.csv: no such file or folder\n" }
    write_mouths("sea")
    expect run_command("{with_mouths} batch q.csv") == unlisted([("join", "long")])
    write_more_reaches("head,sea,ocean,1")
    expect run_command("{with_mouths} batch q.csv")
      == refused("reaches.csv: line 6: there's already a reach named head")
  })
}

test "the offline file is read after the gauges, and before the queries" with scenarios {
  with_tool(() => {
    write_queries("lost,nile,0,")
    expect run_command("{with_offline} batch q.csv")
      == CommandResult { exit_code: 2, stderr: "river: o.csv: no such file or folder\n" }
    write_gauges("lost,nile,0")
    expect run_command("{with_offline} batch q.csv")
      == refused("gauges.csv: line 2: there's no reach named nile")
  })
}

// ---- Every number is rounded before it's used.

test "an argument's number is read as a file's is" with scenarios {
  with_tool(() => {
    expect run_command("{both_files} upstream mouth 0.1e+01 --within 15e-1")
      == CommandResult { stdout: upstream_header + "bridge,mouth,2.5,1.5\n" }
    for number in ["1e18", "9223372036854.7758075"] {
      for query in ["mouth {number}", "mouth 0 --within {number}"] {
        result = run_command("{both_files} upstream {query}")
        expect result.exit_code == 2
        expect result.stderr.contains("from 0 to 9223372036854.775807 (see --help)")
      }
    }
  })
}

test "a GIS's long decimals are rounded, and then summed and printed" with scenarios {
  with_tool(() => {
    write_reaches("head,spring,fork,10.123456789012 mouth,fork,sea,5.0000005")
    write_gauges("top,head,10.123456789012 weir,head,1.00000049999999999999")
    expect run_command("{both_files} upstream mouth 0") == CommandResult {
      stdout: upstream_header + "weir,head,1,6.000001\ntop,head,10.123457,15.123458\n",
    }
  })
}

test "a query's offset and limit are rounded, in arguments and in a batch" with scenarios {
  with_tool(() => {
    expect run_command("{both_files} upstream mouth 0.99999951 --within 7.9999996")
      == CommandResult { stdout: upstream_header + "bridge,mouth,2.5,1.5\nweir,head,1,8\n" }
    for number in ["1e-7", "-1e-12"] {
      expect run_command("{both_files} upstream mouth {number} --within 2.5")
        == CommandResult { stdout: upstream_header + "bridge,mouth,2.5,2.5\n" }
      expect run_command("{both_files} upstream mouth 2.5 --within {number}")
        == CommandResult { stdout: upstream_header + "bridge,mouth,2.5,0\n" }
    }

    write_queries(
      "noise,mouth,-1e-12,24999995e-7 shy,mouth,0,2.4999994 same,mouth,2.5000004,0 "
        + "past,mouth,2.5000005,0"
    )
    expect run_command("{both_files} batch q.csv") == CommandResult {
      stdout: "query,{upstream_header}noise,bridge,mouth,2.5,2.5\nsame,bridge,mouth,2.5,0\n",
    }
  })
}

test "a point that rounds past the end of its reach exits with 1" with scenarios {
  with_tool(() => {
    expect run_command("{both_files} inflow mouth 5.0000005")
      == refused("offset 5.000001 is past the end of reach mouth, whose length is 5")
  })
}

test "a length that rounds to 0 exits with 1" with scenarios {
  with_tool(() => {
    write_more_reaches("sliver,sea,bay,0.0000004")
    expect run_command("{both_files} upstream mouth 0")
      == refused("reaches.csv: line 6: length rounds to 0, since it's less than 0.0000005")
  })
}

// ---- The mouths have to be exactly the dead ends.

test "a list of the mouths changes no answer, even if it has one twice" with scenarios {
  with_tool(() => {
    write_more_reaches("creek,bog,lake,4 arm,join,bay,2")
    write_table("m.csv", "note,junction", "coast,sea inland,lake coast,bay again,sea")
    write_queries("estuary,mouth,0,")
    query = each("upstream mouth 0", "batch q.csv")
    answer = run_command("{both_files} {query}")
    expect answer.exit_code == 0 and answer.stdout.lines().size == 4
    expect run_command("{with_mouths} {query}") == answer
  })
}

test "every misspelled junction is reported in one run, but only with --mouths" with scenarios {
  with_tool(() => {
    scenarios.write_file(
      "reaches.csv",
      reaches.replace("join,7", "Join,7").replace("join,3", "jion,3"),
    )
    write_mouths("sea")
    expect run_command("{with_mouths} upstream mouth 0")
      == unlisted([("Join", "long"), ("jion", "short")])
    expect run_command("{both_files} upstream mouth 0")
      == CommandResult { stdout: upstream_header + "bridge,mouth,2.5,2.5\n" }
  })
}

test "a mouth that isn't a dead end is a bad row, and is reported alone" with scenarios {
  with_tool(() => {
    write_mouths("sea join")
    expect run_command("{with_mouths} upstream mouth 0")
      == refused("m.csv: line 3: junction join isn't a mouth, since reach mouth flows from it")
    write_mouths("see join")
    expect run_command("{with_mouths} upstream mouth 0")
      == refused("m.csv: line 2: there's no junction named see")
  })
}

test "a dead end takes one line, even if its name has a line break" with scenarios {
  with_tool(() => {
    scenarios.write_file("reaches.csv", "{reaches}\narm,join,\"the\nbay\",2\n")
    scenarios.write_file("m.csv", "junction\n")
    expect run_command("{with_mouths} upstream mouth 0")
      == unlisted([("sea", "mouth"), (`the\x0abay`, "arm")])
  })
}

test "a list is accepted exactly when it has every dead end" (seed: u64) with scenarios {
  var rng = random.new(seed), rows = List<(Text, Text, Text)>()
  for n in 0..rng.below(10) {
    from = rng.below(7)
    rows.push(("r{n}", "j{from}", "j{from + 1 + rng.below(7 - from)}"))
  }

  var listed = "", missing = List<(Text, Text)>()
  for junction in List.filled_by(8, n => "j{n}") {
    first = rows.first_where(row => row.2 == junction) else continue
    if rows.any(row => row.1 == junction) { continue }
    if rng.below(3) == 0 { missing.push((junction, first.0)) } else { listed.add("{junction} ") }
  }

  lines = rows.map(((name, from, to)) => "{name},{from},{to},1")
  with_tool(() => {
    write_more_reaches(lines.join(" "))
    write_mouths("{listed}sea")
    expected = if missing.is_empty() {
      run_command("{both_files} upstream mouth 0")
    } else {
      unlisted(missing)
    }

    expect run_command("{with_mouths} upstream mouth 0") == expected
  })
}

// ---- The inflow gauges of a point count no water twice, and each has its share.

test "inflow lists the first gauge up each tributary, once its offset is rounded" with scenarios {
  with_tool(() => {
    write_reaches("upper,spring,fork,10 brook,bog,fork,4 lower,fork,sea,5")
    write_gauges("top,upper,8 spare,upper,2 ford,brook,2 dam,upper,2.0000004 quay,lower,0.5")
    expect run_command("{both_files} inflow lower 1")
      == CommandResult { stdout: inflow_header + "dam,upper,2,6,all\nford,brook,2,6,all\n" }
    expect run_command("{both_files} inflow lower 1 --within 5.9999994")
      == CommandResult { stdout: inflow_header }
  })
}

test "batch --inflow answers each row as inflow would" with scenarios {
  with_tool(() => {
    write_gauges("weir,head,1 mill,long,6 bridge,mouth,2.5")
    write_queries("sea,mouth,0, at,mouth,2.5, town,mouth,3, dry,head,2, ford,long,5, cut,short,3,")
    expect run_command("{both_files} batch q.csv --inflow") == CommandResult {
      stdout: """
        query,gauge,reach,offset,distance,share
        sea,bridge,mouth,2.5,2.5,all
        at,bridge,mouth,2.5,0,all
        town,weir,head,1,6,all
        ford,mill,long,6,1,all
        cut,weir,head,1,1,part

        """,
    }
  })
}

test "inflow lists the gauges in a braid if every channel has one" with scenarios {
  with_tool(() => {
    write_gauges("weir,head,1 mill,long,6 race,short,1")
    expect run_command("{both_files} inflow mouth 0")
      == CommandResult { stdout: inflow_header + "race,short,1,6,all\nmill,long,6,11,all\n" }
  })
}

test "setting one gauge aside can expose another, which sets a third aside" with scenarios {
  with_tool(() => {
    write_reaches(
      "head,spring,split,10 short,split,join,3 long1,split,mid,3 long2,mid,join,4 "
        + "creek,tarn,gap,2 feed,gap,mid,1 ditch1,gap,bend,2 ditch2,bend,join,4 "
        + "rill,moor,bend,3 mouth,join,sea,5"
    )
    write_gauges("weir,head,1 mill,long2,2 pool,creek,1 sluice,ditch2,1 peat,rill,2")
    expect run_command("{both_files} inflow mouth 0") == CommandResult {
      stdout: inflow_header + "weir,head,1,9,all\npeat,rill,2,11,all\npool,creek,1,11,all\n",
    }
  })
}

test "a gauge within the limit sets others aside by a way that strays beyond it" with scenarios {
  with_tool(() => {
    write_reaches(
      "head,spring,split,10 short,split,join,3 long1,split,mid,3 long2,mid,join,40 mouth,join,sea,5"
    )
    write_gauges("weir,head,1 mill,long2,1")
    write_queries("wide,mouth,0,9 tight,mouth,0,8.999999 none,mouth,0,5")
    expect run_command("{both_files} batch q.csv --inflow") == CommandResult {
      stdout: "query,{inflow_header}wide,weir,head,1,9,all\ntight,mill,long2,1,6,all\n",
    }
  })
}

test "a gauge's share is part if its water can leave by another mouth" with scenarios {
  with_tool(() => {
    write_reaches(
      "head,spring,split,10 long,split,join,7 short,split,join,3 mouth,join,bar,5 "
        + "arm,join,bay,2 creek,bog,bar,4 outlet,bar,sea,1"
    )
    write_gauges("weir,head,1 pool,creek,3 lock,arm,1")
    write_mouths("sea bay")
    expect run_command("{with_mouths} inflow outlet 0 --within 10")
      == CommandResult { stdout: inflow_header + "pool,creek,3,4,all\nweir,head,1,10,part\n" }
    write_mouths("sea")
    expect run_command("{with_mouths} inflow outlet 0") == unlisted([("bay", "arm")])
  })
}

// ---- A balance lists the inflow gauges above each gauge.

const balanced_gauges =
  "weir,head,1 mill,long,6 bridge,mouth,2.5 backup,mouth,2.5 lip,long,0 quay,mouth,0"

test "balance lists the inflow gauges above each gauge, in order of name" with scenarios {
  with_tool(() => {
    write_gauges(balanced_gauges)
    expect run_command("{both_files} balance") == CommandResult {
      stdout: """
        query,gauge,reach,offset,distance,share
        backup,weir,head,1,6.5,all
        bridge,weir,head,1,6.5,all
        lip,mill,long,6,6,all
        mill,weir,head,1,2,part
        quay,backup,mouth,2.5,2.5,all

        """,
    }
  })
}

test "a balance's limit is rounded, and measured from each gauge" with scenarios {
  with_tool(() => {
    write_gauges(balanced_gauges)
    limit = each("5", "2.4999995")
    expect run_command("{both_files} balance --within {limit}") == CommandResult {
      stdout: """
        query,gauge,reach,offset,distance,share
        backup,lip,long,0,2.5,all
        bridge,lip,long,0,2.5,all
        mill,weir,head,1,2,part
        quay,backup,mouth,2.5,2.5,all

        """,
    }
  })
}

test "a creek's ditch makes its gauge's share part" with scenarios {
  with_tool(() => {
    write_reaches(
      "main0,j0,j1,10 head0,s0,f0,10 creek0,f0,j0,10 ditch0,f0,field0,10 main1,j1,j2,10 "
        + "head1,s1,f1,10 creek1,f1,j1,10 ditch1,f1,field1,10 main2,j2,j3,10 head2,s2,f2,10 "
        + "creek2,f2,j2,10 ditch2,f2,field2,10"
    )
    write_gauges(
      "main0,main0,5 head0,head0,5 main1,main1,5 head1,head1,5 main2,main2,5 head2,head2,5"
    )
    expect run_command("{both_files} balance --within 20") == CommandResult {
      stdout: """
        query,gauge,reach,offset,distance,share
        main0,head0,head0,5,20,part
        main1,main0,main0,5,10,all
        main1,head1,head1,5,20,part
        main2,main1,main1,5,10,all
        main2,head2,head2,5,20,part

        """,
    }
  })
}

test "a cut between two channels adds the other's gauge" with scenarios {
  with_tool(() => {
    write_reaches(
      "a1,a1,a2,10 a2,a2,a3,10 b1,b1,b2,10 cut1,a1,b1,10 b2,b2,b3,10 cut0,a0,b0,10 "
        + "cut2,a2,b2,10 b0,b0,b1,10 a0,a0,a1,10"
    )
    write_gauges("a0,a0,5 b0,b0,5 a1,a1,5 b1,b1,5 a2,a2,5 b2,b2,5")
    expect run_command("{both_files} balance") == CommandResult {
      stdout: """
        query,gauge,reach,offset,distance,share
        a1,a0,a0,5,10,part
        a2,a1,a1,5,10,part
        b1,b0,b0,5,10,all
        b1,a0,a0,5,20,part
        b2,b1,b1,5,10,all
        b2,a1,a1,5,20,part

        """,
    }
  })
}

// ---- An offline gauge is replaced by its stand-ins.

test "inflow lists an offline gauge's stand-ins among the other rows" with scenarios {
  with_valley(() => {
    expect run_command("{with_offline} inflow lower 2") == CommandResult {
      stdout: inflow_header + "ford,brook,1,10,all\npool,creek,7.5,10.5,all\ndam,upper,2,11,all\n",
    }
  })
}

test "an offline stand-in is replaced in turn, and one with none above it goes" with scenarios {
  with_valley(() => {
    scenarios.write_file("o.csv", "note,gauge\nice,town\n, dam\nice,pool\nflood,town\n")
    expect run_command("{with_offline} inflow lower 2")
      == CommandResult { stdout: inflow_header + "ford,brook,1,10,all\ntop,upper,8,17,all\n" }
  })
}

test "the first working gauge at the same address stands in" with scenarios {
  with_valley(() => {
    write_gauges("{valley_gauges} spare,middle,1 annex,middle,1")
    write_offline("annex")
    expect run_command("{with_offline} inflow lower 2")
      == CommandResult { stdout: inflow_header + "spare,middle,1,4,all\npool,creek,7.5,10.5,all\n" }
  })
}

test "batch --inflow leaves out a stand-in that's beyond the limit" with scenarios {
  with_valley(() => {
    write_queries("at,middle,1, edge,lower,2,10 tight,lower,2,9.999999 sea,lower,0,")
    expect run_command("{with_offline} batch q.csv --inflow") == CommandResult {
      stdout: """
        query,gauge,reach,offset,distance,share
        at,ford,brook,1,6,all
        at,dam,upper,2,7,all
        edge,ford,brook,1,10,all
        sea,quay,lower,1,1,all

        """,
    }
  })
}

test "a gauge that an offline one's balance sets aside doesn't stand in" with scenarios {
  with_tool(() => {
    write_gauges("weir,head,1 mill,long,6 bridge,mouth,2.5")
    write_offline("bridge")
    expect run_command("{with_offline} inflow mouth 0")
      == CommandResult { stdout: inflow_header + "weir,head,1,9,all\n" }
  })
}

test "stand-ins are chosen with no limit, and then left out if they're beyond it" with scenarios {
  with_tool(() => {
    write_reaches(
      "head,spring,split,10 short,split,join,3 long1,split,mid,3 long2,mid,join,2 "
        + "creek,bog,mid,2 mouth,join,sea,5"
    )
    write_gauges("weir,head,9 mill,long2,1 pool,creek,1 quay,mouth,1")
    write_offline("quay")
    write_queries("wide,mouth,0, tight,mouth,0,10")
    expect run_command("{with_offline} batch q.csv --inflow") == CommandResult {
      stdout: """
        query,gauge,reach,offset,distance,share
        wide,pool,creek,1,8,all
        wide,weir,head,9,17,all
        tight,pool,creek,1,8,all

        """,
    }
  })
}

test "a stand-in above a braid displaces the other channel's gauge" with scenarios {
  with_tool(() => {
    write_gauges("weir,head,1 mill,long,6 bridge,mouth,2.5 race,short,1")
    write_offline("mill")
    expect run_command("{with_offline} inflow mouth 3")
      == CommandResult { stdout: inflow_header + "weir,head,1,6,all\n" }
  })
}

test "a gauge comes back if the one that set it aside is offline" with scenarios {
  with_tool(() => {
    write_gauges("weir,head,1 mill,long,6 bridge,mouth,2.5")
    write_offline("weir")
    expect run_command("{with_offline} balance")
      == CommandResult { stdout: "query,{inflow_header}bridge,mill,long,6,8.5,all\n" }
  })
}

test "balance lists stand-ins, and gives an offline gauge no rows" with scenarios {
  with_valley(() => {
    expect run_command("{with_offline} balance") == CommandResult {
      stdout: """
        query,gauge,reach,offset,distance,share
        dam,top,upper,8,6,all
        quay,ford,brook,1,11,all
        quay,pool,creek,7.5,11.5,all
        quay,dam,upper,2,12,all

        """,
    }
  })
}

test "the gauge above a split stands in for one arm's" with scenarios {
  with_tool(() => {
    write_reaches(
      "main0,j0,j1,10 head0,s0,f0,10 creek0,f0,j0,10 ditch0,f0,j1,10 main1,j1,j2,10 "
        + "head1,s1,f1,10 creek1,f1,j1,10 ditch1,f1,j2,10 main2,j2,j3,10 head2,s2,f2,10 "
        + "creek2,f2,j2,10 ditch2,f2,j3,10"
    )
    write_gauges(
      "main0,main0,5 head0,head0,5 creek0,creek0,5 ditch0,ditch0,5 main1,main1,5 "
        + "head1,head1,5 creek1,creek1,5 ditch1,ditch1,5 main2,main2,5 head2,head2,5 "
        + "creek2,creek2,5 ditch2,ditch2,5"
    )
    write_offline("creek1")
    expect run_command("{with_offline} balance") == CommandResult {
      stdout: """
        query,gauge,reach,offset,distance,share
        creek0,head0,head0,5,10,part
        creek2,head2,head2,5,10,part
        ditch0,head0,head0,5,10,part
        ditch1,head1,head1,5,10,part
        ditch2,head2,head2,5,10,part
        main0,creek0,creek0,5,10,all
        main1,ditch0,ditch0,5,10,all
        main1,main0,main0,5,10,all
        main1,head1,head1,5,20,part
        main2,creek2,creek2,5,10,all
        main2,ditch1,ditch1,5,10,all
        main2,main1,main1,5,10,all

        """,
    }
  })
}

test "an offline pipe from a lake has no stand-in" with scenarios {
  with_tool(() => {
    write_reaches(
      "pipe2,lake,j2,10 main2,j2,j3,10 pipe1,lake,j1,10 main1,j1,j2,10 pipe0,lake,j0,10 "
        + "main0,j0,j1,10"
    )
    write_gauges(
      "main0,main0,5 pipe0,pipe0,5 main1,main1,5 pipe1,pipe1,5 main2,main2,5 pipe2,pipe2,5"
    )
    write_offline("pipe1")
    expect run_command("{with_offline} balance") == CommandResult {
      stdout: """
        query,gauge,reach,offset,distance,share
        main0,pipe0,pipe0,5,10,all
        main1,main0,main0,5,10,all
        main2,main1,main1,5,10,all
        main2,pipe2,pipe2,5,10,all

        """,
    }
  })
}

// ---- Nothing else changes when a gauge is offline.

test "upstream and plain batch still list offline gauges" with scenarios {
  with_valley(() => {
    write_offline("town ford")
    expect run_command("{with_offline} upstream lower 2 --within 11") == CommandResult {
      stdout: """
        gauge,reach,offset,distance
        town,middle,1,4
        ford,brook,1,10
        pool,creek,7.5,10.5
        dam,upper,2,11

        """,
    }

    write_queries("sea,lower,0,")
    answer = run_command("{with_offline} batch q.csv")
    expect answer.stdout.contains("sea,town,") and answer == run_command("{both_files} batch q.csv")
  })
}

test "an offline file with just its header changes no answer" with scenarios {
  with_valley(() => {
    scenarios.write_file("o.csv", "gauge\n")
    write_queries("bend,lower,2,")
    command = each("inflow lower 2", "batch q.csv --inflow", "balance")
    answer = run_command("{with_offline} {command}")
    expect answer.stdout.contains("town,middle") and answer == run_command("{both_files} {command}")
  })
}

test "an offline gauge on another river changes no balance" with scenarios {
  with_tool(() => {
    write_reaches(
      "main0,j0,j1,10 left0,s0,j0,10 right0,s0,j1,10 main1,j1,j2,10 left1,s1,j1,10 "
        + "right1,s1,j2,10 main2,j2,j3,10 left2,s2,j2,10 right2,s2,j3,10 far,a,b,10"
    )
    write_gauges(
      "main0,main0,5 left0,left0,5 main1,main1,5 left1,left1,5 main2,main2,5 left2,left2,5 "
        + "far,far,5"
    )
    write_offline("far")
    expect run_command("{with_offline} balance") == CommandResult {
      stdout: """
        query,gauge,reach,offset,distance,share
        main0,left0,left0,5,10,all
        main1,left1,left1,5,10,all
        main1,main0,main0,5,10,all
        main2,left2,left2,5,10,all
        main2,main1,main1,5,10,all

        """,
    }
  })
}
