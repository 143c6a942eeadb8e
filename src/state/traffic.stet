// What each link has carried, and what sharing has spared it.
part of state

// `spared_bytes` would have crossed the link had they come from the server, and didn't.
// `added_bytes` is the part of `carried_bytes` that only crossed it because a neighbor supplied it.
pub data Traffic {
  carried_bytes: Size = 0,
  spared_bytes: Size = 0,
  added_bytes: Size = 0,
  failures: Size = 0,
}

pub fn State.traffic_on(self, id: LinkId) -> Traffic { @traffic.get(id) else Traffic {} }

type Figure = carried | spared | added

spec fn State.figure_on(self, link: LinkId, figure: Figure) -> Int {
  traffic = @traffic.row(link) else return 0
  match figure {
    :carried => traffic.carried_bytes
    :spared => traffic.spared_bytes
    :added => traffic.added_bytes
  }
}

// What this assignment adds to one of a link's figures, when its piece arrives.
spec fn Assignment.adds_to(self, link: LinkId, figure: Figure) -> Int {
  does_count = match figure {
    :carried => @route.has(link)
    :spared => @server_route.has(link) and not @route.has(link)
    :added => @route.has(link) and not @server_route.has(link)
  }

  if does_count { @bytes } else { 0 }
}

// The same, for all of these assignments whose pieces have arrived.
spec fn total_added(
  rows: [(Text, Assignment)],
  arrived: BitSet,
  link: LinkId,
  figure: Figure,
) -> Int {
  rows.sum(((_, it)) => if arrived.has(it.piece) { it.adds_to(link, figure) } else { 0 })
}

// What the link would have carried if nobody shared, according to its figures.
spec fn State.without_sharing(self, link: LinkId) -> Int {
  @figure_on(link, :carried) + @figure_on(link, :spared) - @figure_on(link, :added)
}

fn State.count_delivery(edit self, assignment: Assignment) {
  claim every link: LinkId {
    every figure: Figure {
      if @links.row(link) is not none {
        @figure_on(link, figure)
          == (old self).figure_on(link, figure) + assignment.adds_to(link, figure)
      }
    }
  }

  // Sharing never gets credit for more or less than the server would have sent.
  claim every link: LinkId {
    if @links.row(link) is not none {
      @without_sharing(link) - (old self).without_sharing(link)
        == if assignment.server_route.has(link) { assignment.bytes } else { 0 }
    }
  }

  Assignment { bytes, route, server_route, .. } = assignment
  for id in route.union(server_route) {
    // An assignment outlives a link that's only on its route to the server.
    if not @links.has(id) { continue }
    var traffic = @traffic_on(id)
    if route.has(id) { traffic.carried_bytes += bytes } else { traffic.spared_bytes += bytes }
    if not server_route.has(id) { traffic.added_bytes += bytes }
    @traffic.put(id, traffic)
  }
}

fn State.count_failure(edit self, assignment: Assignment) {
  for id in assignment.route {
    // A link may have been removed between an expiry and its report.
    if not @links.has(id) { continue }
    traffic = @traffic_on(id)
    @traffic.put(id, Traffic { ..traffic, failures: traffic.failures + 1 })
  }
}
