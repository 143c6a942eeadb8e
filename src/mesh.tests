test is_address {
  "http://10.0.0.7:8000"     => true
  "https://ann.mesh"         => true
  "http://[fd00::7]:80"      => true
  "http://"                  => false
  "http://:80"               => false
  "http://ann.mesh/admin?x=" => false
  "http://me@ann.mesh"       => false
  "file://ann"               => false
}

test endpoint_of {
  "http://10.0.0.7:8000"          => "10.0.0.7:8000"
  "https://10.0.0.7:08000"        => "10.0.0.7:8000"
  "http://[::ffff:10.0.0.7]:8000" => "10.0.0.7:8000"
  "http://Ann.Mesh."              => "ann.mesh:80"
  "http://ann.mesh:"              => "ann.mesh:80"
  "https://ann.mesh"              => "ann.mesh:443"
  "http://[FD00:0::07]"           => "[fd00::7]:80"
}

fn link(a: Str, b: Str, kbps: Kbps, allowance_bytes: Allowance = 0) -> (LinkId, Link) {
  (link_between(a, b), Link { kbps, allowance_bytes })
}

test "two fast hops are better than one slow one, even if one of them is closed" {
  links = [
    link("a", "c", 100, 9),
    link("a", "b", 1000, 0),
    link("b", "c", 500, 9),
    link("x", "y", 1),
  ]
  routes = routes_from("a", copy links)
  route = routes.to("c") else panic("there's a route")
  expect route.links.keys() == [("a", "b"), ("b", "c")]
  expect route.slowest_kbps == 500 and route.least_allowance == 0
  expect routes.to("a") == Route {}
  expect routes.to("x") is none and routes.to("nowhere") is none
}

type Spot = Int where 0 <= it < 5
type Speed = Int where 1 <= it <= 4

test "a route takes as little time as any chain of links" (given: List<(Spot, Spot, Speed)>) {
  var links = Map<LinkId, Link>()
  for (a, b, speed) in given {
    if a != b {
      links[link_between("{a}", "{b}")] = Link { kbps: 1 << speed, allowance_bytes: 0 }
    }
  }

  var least = Map<Text, Int>.of_pairs([("0", 0)])
  for _ in 0..5 {
    for (a, b), each_link in links {
      for (from, to) in [(a, b), (b, a)] {
        time = (least.get(from) else continue) + 1_000_000_000 / each_link.kbps
        least[to] = min(time, least.get(to) else time)
      }
    }
  }

  routes = routes_from("0", links.map((id, each_link) => (id, each_link)))
  for spot in 0..5 {
    route = routes.to("{spot}")
    expect route?.cost == least.get("{spot}")
    if route is some(found) {
      expect found.links.keys().sum(id => 1_000_000_000 / links[id].kbps) == found.cost
    }
  }
}
