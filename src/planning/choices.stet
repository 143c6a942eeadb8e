// Which piece a household should fetch next, and from whom. This only decides, and saves nothing.
import bitset { BitSet }
import ../mesh { Route }

// The server or a sharing neighbor, as one household sees it for one file.
pub data Source {
  neighbor: Text?,  // none for the server
  route: Route,
  held: BitSet,
  coming: BitSet = BitSet(),    // the pieces that are on their way to it
  dropped: BitSet = BitSet(),   // those that it has lost before
  stocking: BitSet = BitSet(),  // those that it's waited for to fetch, as a keeper at work
  is_stalled: Bool = false,     // whether its own downloads have been expiring or failing
  complaints: Size = 0,         // how many households have lately failed to fetch from it
  serving: Size = 0,            // how many outstanding assignments name it
  room_bytes: Int = 0,          // what may still be assigned on the fullest link of its route
}

// Complaints only make a neighbor dearer, so that no one household can shut it out for the rest.
// The 1 lets them count against a neighbor whose route is free.
pub fn Source.cost(self) -> Int { (@route.cost + 1) * (@complaints + 1) }

// Nobody waits for a neighbor that's stalled or has dropped the piece before, which could otherwise
// keep it from everyone by asking for it again and again.
fn Source.is_awaited(self, piece: Int) -> Bool {
  @coming.has(piece) and not @is_stalled and not @dropped.has(piece)
}

// Whether it can supply the piece, if not now then after a wait.
fn Source.will_offer(self, piece: Int, bytes: Int) -> Bool {
  bytes <= @route.least_allowance
    and (@held.has(piece) or @is_awaited(piece) or @stocking.has(piece))
}

fn Source.is_stocking(self, piece: Int, bytes: Int) -> Bool {
  bytes <= @route.least_allowance and @stocking.has(piece)
}

// Whether it may be asked for a piece that this keeper is stocking.
fn Source.is_as_near_as(self, keeper: Source) -> Bool {
  if @neighbor is none { @cost() < keeper.cost() } else { @cost() <= keeper.cost() }
}

// Whether it holds the piece, and its route has room for that when it's idle.
pub fn Source.can_send(self, piece: Int, bytes: Int) -> Bool {
  bytes <= @route.least_allowance and @held.has(piece)
}

fn Source.offers_now(self, piece: Int, bytes: Int) -> Bool {
  bytes <= @room_bytes and @held.has(piece)
}

// Whether it has the piece or is getting it, by a route whose allowance is large enough.
pub spec fn is_candidate(source: Source, piece: Int, bytes: Int) -> Bool {
  (source.held.has(piece)
      or (source.coming.has(piece) and not source.is_stalled and not source.dropped.has(piece)))
    and bytes <= source.route.least_allowance
}

// Whether it's a keeper that's waited for to fetch the piece, by a route whose allowance is large
// enough.
pub spec fn is_keeper_for(source: Source, piece: Int, bytes: Int) -> Bool {
  source.stocking.has(piece) and bytes <= source.route.least_allowance
}

pub spec fn has_keeper_for(sources: [Source], piece: Int, bytes: Int) -> Bool {
  any source in sources { is_keeper_for(source, piece, bytes) }
}

pub spec fn is_ranked(sources: [Source]) -> Bool {
  every i in 0..sources.size {
    every j in i..sources.size { cost_of(sources[i]) <= cost_of(sources[j]) }
  }
}

spec fn cost_of(source: Source) -> Int { (source.route.cost + 1) * (source.complaints + 1) }

// Puts the cheapest first. Among equals, neighbors come before the server, and idle ones before
// busy ones.
pub fn rank(edit sources: List<Source>) {
  claim is_permutation(sources, old sources)
  claim is_ranked(sources)

  sources.sort_by(source => (source.cost(), source.neighbor is none, source.serving))
}

// `ask` has the source's position. `blocked` means that each of these sources is behind a link
// whose whole allowance is smaller than the piece.
pub type Choice = ask(Size) | wait | blocked

// Chooses among sources that have been ranked.
//
// If the cheapest source is busy, or is still fetching the piece itself, the next one will do, but
// not across a slower link. That's what keeps a piece from crossing the weakest link twice.
//
// A piece that a keeper is stocking only comes from a source that's as near, whatever its speed.
pub fn choose(sources: [Source], piece: Int, bytes: Int) -> Choice {
  proved require is_ranked(sources)
  claim if result is :ask(at) {
    at < sources.size and sources[at].held.has(piece) and bytes <= sources[at].room_bytes
  }

  // A cheaper holder with room is only passed over for one whose slowest link is faster.
  claim if result is :ask(at) {
    every other in sources {
      if other.held.has(piece)
          and bytes <= other.room_bytes
          and cost_of(other) < cost_of(sources[at]) {
        other.route.slowest_kbps < sources[at].route.slowest_kbps
      }
    }
  }

  // A piece that a keeper is stocking comes from a cheaper source, or as cheap a neighbor.
  claim if result is :ask(at) {
    every keeper in sources {
      if is_keeper_for(keeper, piece, bytes) {
        cost_of(sources[at]) < cost_of(keeper)
          or (cost_of(sources[at]) == cost_of(keeper) and sources[at].neighbor is not none)
      }
    }
  }

  // The first source that has the piece or is getting it is asked, if it's ready, and no keeper
  // that's stocking it is nearer.
  claim every at in 0..sources.size {
    if sources[at].held.has(piece)
        and bytes <= sources[at].room_bytes <= sources[at].route.least_allowance
        and every other in sources[..at] {
          not other.held.has(piece) and not other.coming.has(piece)
        }
        and not sources[at].stocking.has(piece)
        and every keeper in sources {
          not is_keeper_for(keeper, piece, bytes)
            or cost_of(sources[at]) < cost_of(keeper)
            or (cost_of(sources[at]) == cost_of(keeper) and sources[at].neighbor is not none)
        } {
      result == :ask(at)
    }
  }

  // It only waits for a keeper, or for a source that's faster than all those that are ready.
  claim if result is :wait and not has_keeper_for(sources, piece, bytes) {
    any awaited in sources {
      is_candidate(awaited, piece, bytes) and every other in sources {
        if other.held.has(piece) and bytes <= other.room_bytes {
          other.route.slowest_kbps < awaited.route.slowest_kbps
        }
      }
    }
  }

  claim (result is :blocked) == every other in sources {
    not is_candidate(other, piece, bytes) and not is_keeper_for(other, piece, bytes)
  }

  first = sources.find_where(source => source.will_offer(piece, bytes)) else return :blocked
  best = sources[first..].first_where(source => {
    source.will_offer(piece, bytes) and not source.stocking.has(piece)
  }) else return :wait

  at = sources.find_where(source => {
    source.offers_now(piece, bytes) and source.route.slowest_kbps >= best.route.slowest_kbps
  }) else return :wait

  keeper = sources.first_where(source => source.is_stocking(piece, bytes)) else return :ask(at)
  if sources[at].is_as_near_as(keeper) { :ask(at) } else { :wait }
}

// Returns pieces that `choose` would only wait for, since no holder is as near as their keeper.
// It's far quicker than asking about each piece. The sources have been ranked.
pub fn left_to_keepers(sources: [Source], piece_bytes: Int) -> BitSet {
  var left = BitSet(), held_nearby = BitSet()
  for equals in sources.chunks_by(source => (source.cost(), source.neighbor is none)) {
    for source in equals { held_nearby.add_all(source.held) }
    for keeper in equals {
      if piece_bytes > keeper.route.least_allowance { continue }
      var pieces = copy keeper.stocking
      pieces.remove_all(held_nearby)
      left.add_all(pieces)
    }
  }

  left
}

// Returns how many of the sources hold or are fetching each piece.
pub fn count_copies(sources: [Source], piece_count: Size) -> List<Int> {
  claim result.size == piece_count

  var copies = List.filled(piece_count, 0)
  for source in sources {
    var pieces = copy source.held
    pieces.add_all(source.coming)
    for piece in pieces.iter() { copies[piece] += 1 }
  }

  copies
}

// Returns the pieces that aren't `covered`, from the rarest to the commonest.
pub fn rarest_first(copies: [Int], covered: BitSet) -> List<Size> {
  claim every piece in result { piece < copies.size and not covered.has(piece) }
  claim every piece in 0..copies.size { covered.has(piece) or result.has(piece) }
  claim every i in 1..result.size { copies[result[i - 1]] <= copies[result[i]] }

  var wanted = List<Size>()
  for piece in 0..copies.size {
    if not covered.has(piece) { wanted.push(piece) }
  }

  wanted.sort_by(piece => copies[piece])
  wanted
}
