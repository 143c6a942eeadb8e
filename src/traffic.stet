// What each link has carried, and what sharing has spared it.
part of state

// `spared_bytes` would have crossed the link had they come from the server, and didn't.
// `added_bytes` is the part of `carried_bytes` that only crossed it because a neighbor supplied it.
pub data Traffic {
  carried_bytes: Size = 0,
  spared_bytes: Size = 0,
  added_bytes: Size = 0,
  failures: Size = 0,
}

pub fn State.traffic_on(self, id: LinkId) -> Traffic { @traffic.get(id) else Traffic {} }

fn State.count_delivery(edit self, assignment: Assignment) {
  Assignment { bytes, route, server_route, .. } = assignment
  for id in route.union(server_route) {
    // An assignment outlives a link that's only on its route to the server.
    if not @links.has(id) { continue }
    var traffic = @traffic_on(id)
    if route.has(id) { traffic.carried_bytes += bytes } else { traffic.spared_bytes += bytes }
    if not server_route.has(id) { traffic.added_bytes += bytes }
    @traffic.put(id, traffic)
  }
}

fn State.count_failure(edit self, assignment: Assignment) {
  for id in assignment.route {
    traffic = @traffic_on(id)
    @traffic.put(id, Traffic { ..traffic, failures: traffic.failures + 1 })
  }
}
