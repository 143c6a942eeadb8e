// The village's network: named nodes, and the radio links between them.

import addr
import error
import graph
import json
import url

// The node where this service runs.
pub const server_node = "server"

pub type Node = Text where is_node_name(it), "must be 1 to 40 lower-case letters, digits and dashes"

// For a name in a path, where the router would answer a bad Node with 404 and no reason. It's
// read as a body's would be, since only a reader can give the sentence in Node's `where`.
pub fn check_node(field: Str, name: Str) -> Node {
  json.decode<Node>(json.quote(name)) catch e {
    fail error.with_field(error.new_with_cause(400, e.reason_as_sentence(), :invalid), field)
  }
}

fn is_node_name(name: Str) -> Bool {
  1 <= name.size <= 40 and name.bytes.all(c => c is 'a'..='z' | '0'..='9' | '-')
}

// Where a household serves its pieces. Its neighbors add a piece's path to this.
pub type Address = Text
  where is_address(it), "must be an http or https URL with no path, such as http://10.0.0.7:8000"

fn is_address(text: Str) -> Bool {
  host = text.strip_prefix("http://") else text.strip_prefix("https://") else ""
  1 <= host.size <= 260
    and host.bytes.all(c => c.is_letter() or c.is_digit() or c is '.' | '-' | ':' | '[' | ']')
    and url.parse(text)?.normalized_host() is some(name)
    and not name.is_empty()
}

// Returns the host and port that an Address leads to, which are the same however it's spelled.
pub fn endpoint_of(address: Str) -> Text {
  parts = url.parse(address) else panic("an address is a URL")
  host = parts.normalized_host() else panic("an address has a host")
  port = parts.port else if address.starts_with("https:") { 443 } else { 80 }
  ip = addr.parse(host.trim_prefix("[").trim_suffix("]")) else return "{host}:{port}"
  addr.join_host_port("{ip.unmapped()}", port)
}

// A link works in both directions, so it's known by its two ends in alphabetical order.
pub type LinkId = (Text, Text)

pub fn link_between(a: Str, b: Str) -> LinkId {
  if a <= b { (a, b) } else { (b, a) }
}

pub type Kbps = Int where 1 <= it <= 100_000_000
pub type Allowance = Int where 0 <= it <= 1 << 40

// `outstanding_bytes` is the total of the assignments whose routes cross the link.
pub data Link { kbps: Kbps, allowance_bytes: Allowance, outstanding_bytes: Size = 0 }
  where outstanding_bytes <= allowance_bytes

// The microseconds that the link takes to carry a megabit.
fn Link.cost(self) -> u32 { u32(1_000_000_000.ceil_div(@kbps)) }

// The way between two nodes. Within one node it has no links, costs nothing and has no limits.
pub data Route {
  links: Set<LinkId> = Set(),
  cost: Int = 0,
  slowest_kbps: Int = Int.max_value(),
  least_allowance: Int = Int.max_value(),
}

// Where these links lead, if each begins where the one before it ended.
spec fn end_of(start: Text, chain: [LinkId]) -> Text? {
  (a, b) = chain.last() else return start
  at = try end_of(start, chain[..chain.size - 1])
  if at == a { b } else if at == b { a } else { none }
}

// Whether these are exactly the links of an unbroken chain between the two nodes.
pub spec fn joins(links: Set<LinkId>, from: Text, to: Text) -> Bool {
  opaque
  any chain: List<LinkId> {
    end_of(from, chain) == to and every id: LinkId { links.has(id) == chain.has(id) }
  }
}

// The fastest routes between one node and all the others. They ignore how busy a link is, since the
// mesh's own routers choose the way, and know nothing of allowances.
pub type Routes {
  pub readonly start: Text,
  pub readonly links: List<(LinkId, Link)>,
  numbers: Map<Text, Int>,  // each node's number in `paths`
  paths: graph.ShortestPaths,
}

pub fn routes_from(start: Str, take links: List<(LinkId, Link)>) -> Routes {
  claim result.start == start and result.links == old links

  var numbers = Map<Text, Int>(), edges = List<(Int, Int)>()
  numbers[start] = 0
  for ((a, b), _) in links {
    for node in [a, b] {
      if not numbers.has(node) { numbers[node] = numbers.size }
    }

    edges.push((numbers[a], numbers[b]))
  }

  network = graph.Network.undirected(numbers.size, edges) else panic("every node has a number")
  paths = network.shortest_paths([0], links.map(((_, link)) => link.cost()))
  Routes { start, links, numbers, paths }
}

pub spec fn Routes.has_least_allowance(self, route: Route) -> Bool {
  every id in route.links {
    any (other, link) in @links {
      other == id and route.least_allowance <= link.allowance_bytes
    }
  }
    and (route.least_allowance == Int.max_value() or any (id, link) in @links {
      route.links.has(id) and route.least_allowance == link.allowance_bytes
    })
}

// Returns none if no chain of links leads there.
pub fn Routes.to(self, node: Str) -> Route? {
  claim if result is some(found) { joins(found.links, @start, node) }
  claim if result is some(found) { @has_least_allowance(found) }

  path = try @paths.path(try @numbers.get(node))
  var route = Route { cost: path.cost }, at = copy @start
  spec var chain: List<LinkId> = []
  for done, edge in path.edges {
    invariant chain.size == done
    invariant end_of(@start, chain) == at
    invariant every other: LinkId { route.links.has(other) == chain.has(other) }

    (id, link) = @links[edge]
    (a, b) = id
    at = if at == a { b } else if at == b { a } else { panic("a path has no gaps") }
    spec chain = chain + [id]
    route.links.add(id)
    route.slowest_kbps = min(route.slowest_kbps, link.kbps)
    route.least_allowance = min(route.least_allowance, link.allowance_bytes)
  }

  // The library doesn't claim where its paths lead, and every allowance depends on that.
  if at != node { panic("a path ends at its node") }
  route
}
