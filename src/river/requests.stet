// Turns the calls for inflow gauges into queries, and answers them alone or in a run that shares a
// chart.
part of river

// One query of a run. `key` goes to the caller with its answer, and `link` is its point's.
data Request<Key> { key: Key, query: Query, link: Size }

// Returns the request for a gauge's balance, or none if it's offline.
fn Index.balance_request(self, gauge: Gauge, within: Distance?) -> Request<Name>? {
  if @offline.has(gauge.name) { return none }

  query = Query { point: gauge.address, within, skips_point: true }
  Request { key: gauge.name, query, link: @network.link_numbers[gauge.address.reach] }
}

// Returns a request for each working gauge's balance, in order of name.
fn Index.balance_requests(self, within: Distance?) -> List<Request<Name>> {
  claim terminates
  claim never panics
  claim result.map(request => request.key) == @working_names()
  claim every request in result {
    @locate(request.key) is some(point)
      and request.query == Query { point, within, skips_point: true }
      and @is_on(request.query, request.link)
  }

  @gauge_names().filter_map(name => @balance_request(@gauges[@gauge_numbers[name]], within))
}

// Returns a request for each point and its limit, whose key is its position.
fn Index.inflow_requests(self, queries: [(Address, Distance?)]) -> List<Request<Int>> {
  claim terminates
  claim never panics
  claim succeeds == @has_points(queries)
  claim if fails fault {
    any (point, _) in queries { @network.is_fault_of(point, fault) }
  }

  claim if succeeds {
    result.size == queries.size and every n, request in result {
      request.key == n
        and request.query == Query { point: queries[n].0, within: queries[n].1 }
        and @is_on(request.query, request.link)
    }
  }

  var requests = List<Request<Int>>()
  for n, (point, within) in queries {
    requests.push(Request { key: n, query: Query { point, within }, link: @network.link_at(point) })
  }

  requests
}

// One query has no others to share a chart with, so its chart never makes a pass.
fn Index.answer_alone(self, query: Query, link: Size) -> List<Inflow> {
  proved require @is_on(query, link)

  var chart = Chart.new(proof_only(@network))
  @answer(query, link, edit chart)
}

// Answers the requests in turn with one chart. This can't claim that it ends or never panics, since
// `each` might not, so every other step is in a function that does.
fn Index.answer_each<Key, E>(self, requests: [Request<Key>], each: fn(Key, List<Inflow>) fails E) {
  proved require every request in requests { @is_on(request.query, request.link) }

  var chart = @chart_for(requests.map(request => request.link))
  for n, request in requests {
    invariant chart.is_of(@network) and hand_over.calls.size == n

    chart.start_query(n)
    hand_over(request.key, @answer(request.query, request.link, edit chart), each)
  }
}

// Returns a chart for a run of queries, whose points are on these links.
fn Index.chart_for(self, links: [Size]) -> Chart {
  proved require every link in links { link < @network.links.size }
  claim terminates
  claim never panics
  claim result.is_of(@network)

  Chart.new(proof_only(@network), links.map(link => @network.links[link].from))
}

// A claim can't name the calls of a caller's function, so it names this instead.
fn hand_over<Key, E>(key: Key, found: List<Inflow>, each: fn(Key, List<Inflow>) fails E) {
  each(key, found)
}
