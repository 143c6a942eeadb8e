// A source that holds piece 0 and has room for it, one hop away.
fn holder(neighbor: Text?, kbps: Int) -> Source {
  route = Route { cost: 1_000_000 / kbps, slowest_kbps: kbps, least_allowance: 100 }
  Source { neighbor, route, held: BitSet.of([0]), room_bytes: 100 }
}

// Says who is asked for piece 0, which has 10 bytes.
fn asked(take sources: List<Source>) -> Text {
  rank(edit sources)
  match choose(sources, 0, 10) {
    :ask(at) => sources[at].neighbor else "server"
    :wait => "nobody yet"
    :blocked => "nobody"
  }
}

test "the cheapest holder is asked, even if that's the server" {
  expect asked([holder(none, 10), holder("ann", 50), holder("bo", 100)]) == "bo"
  expect asked([holder(none, 100), holder("ann", 50)]) == "server"
  expect asked([holder(none, 10), Source { ..holder("ann", 50), held: BitSet.of([1]) }]) == "server"
}

test "a tie goes to a neighbor, and then to the least busy one" {
  expect asked([holder(none, 10), holder("ann", 10)]) == "ann"
  expect asked([Source { ..holder("ann", 10), serving: 1 }, holder("bo", 10)]) == "bo"
}

test "a piece waits for a busy neighbor rather than cross a slower link" {
  busy = Source { ..holder("ann", 100), room_bytes: 9 }
  fetching = Source { ..holder("ann", 100), held: BitSet(), coming: BitSet.of([0]) }
  ann = each(busy, fetching)
  expect asked([holder(none, 99), ann]) == "nobody yet"

  var farther = holder("bo", 100)
  farther.route.cost *= 2
  expect asked([holder(none, 99), ann, farther]) == "bo"
}

test "nobody waits for a route whose allowance is smaller than the piece" {
  var ann = Source { ..each(holder("ann", 100), keeper("ann", 100)), room_bytes: 9 }
  ann.route.least_allowance = 9
  expect asked([holder(none, 10), ann]) == "server"
  expect asked([ann]) == "nobody"
}

test "complaints make a neighbor dearer" {
  ann = Source { ..holder("ann", 100), complaints: 1 }
  expect asked([ann, holder("bo", 60)]) == "bo"
  expect asked([ann, holder("bo", 40)]) == "ann"
}

// A keeper at work that lacks piece 0.
fn keeper(name: Str, kbps: Int) -> Source {
  Source { ..holder(name, kbps), held: BitSet(), stocking: BitSet.of([0]) }
}

test "a piece that a keeper lacks only comes from a cheaper source, or as cheap a neighbor" {
  kay = Source { ..keeper("kay", 100), coming: each(BitSet(), BitSet.of([0])) }
  expect asked([kay]) == "nobody yet"
  expect asked([kay, holder(none, 101)]) == "server"
  expect asked([kay, holder(none, 100)]) == "nobody yet"
  expect asked([kay, holder(none, 100), holder("bo", 100)]) == "bo"
  expect asked([kay, holder("bo", 100), keeper("lee", 101)]) == "nobody yet"
  expect asked([Source { ..kay, complaints: 1 }, holder("bo", 60)]) == "bo"

  var dear_but_fast = holder("bo", 1000), cheap_but_slow = holder("cy", 50)
  dear_but_fast.route.cost = kay.route.cost + 1
  cheap_but_slow.route.cost = kay.route.cost
  expect asked([kay, dear_but_fast]) == "nobody yet"
  expect asked([kay, dear_but_fast, cheap_but_slow]) == "cy"
}

type Stock = lacks | holds | stocks
type Distance = Int where 1 <= it <= 3

test "the pieces that are left to keepers are just those that would be waited for" (
  server: Distance,
  neighbors: List<(Stock, Distance, Bool)>,
) {
  var sources: List<Source> = [holder(none, server)]
  for (stock, distance, is_open) in neighbors {
    var source = if stock is :stocks { keeper("kay", distance) } else { holder("bo", distance) }
    if stock is :lacks or not is_open { source.held.clear() }
    if not is_open { source.route.least_allowance = 9 }
    sources.push(source)
  }

  rank(edit sources)
  expect left_to_keepers(sources, 10).has(0) == (choose(sources, 0, 10) is :wait)
}

test "rare pieces come first, counting those that are on their way" {
  sources = [
    Source { ..holder("ann", 1), held: BitSet.of([0, 1]), coming: BitSet.of([2]) },
    Source { ..holder("bo", 1), held: BitSet.of([0]) },
  ]

  copies = count_copies(sources, 5)
  expect copies == [2, 1, 1, 0, 0]
  expect rarest_first(copies, BitSet.of([3])) == [4, 1, 2, 0]
}
