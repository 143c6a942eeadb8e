// A slow, plain model of the service, written from SPEC.md and NOTES.md. It calls none of the
// service's code, so that one slip can't be in both. histories.tests compares the two.

pub type Who = ann | bo | cy | di
pub fn Who.address(self) -> Text { "http://{@name}.mesh" }

pub type Site = hill | farm | mill | wood | server

// The links that may exist: two rings that share a side, and a spur to the wood. NOTES.md leaves a
// tie between two routes open, so each speed on the rings is a different power of two.
pub table Hop | a: Site | b: Site | kbps: Int | other_kbps: Int {
  server_hill | :server | :hill   | 4         | 512
  server_mill | :server | :mill   | 2         | 16
  hill_farm   | :hill   | :farm   | 256       | 8
  farm_mill   | :farm   | :mill   | 128       | 1
  hill_mill   | :hill   | :mill   | 64        | 32
  farm_wood   | :farm   | :wood   | 256       | 1
}

// Each has pieces of 1,024 bytes, and a last one of 100. The songs are too long for one plan.
pub table Title | piece_count: Int {
  atlas         | 3
  songs         | 10
}

pub fn Title.pieces(self) -> List<Int> { List.filled_by(@piece_count, piece => piece) }

pub fn Title.bytes_of(self, piece: Int) -> Int {
  if piece == @piece_count - 1 { 100 } else { 1024 }
}

pub fn Title.bytes(self) -> Int { @pieces().sum(piece => @bytes_of(piece)) }

pub data Radio {
  kbps: Int,
  allowance: Int,
  carried: Int = 0,
  spared: Int = 0,
  added: Int = 0,
  failures: Int = 0,
}

// It's recent until the household gets a new piece.
pub data Outage { count: Int, avoid_until: Moment, is_recent: Bool = true }

// An appointment, and when its keeper last got a new piece or a plan that counts as work.
// `asked_for` is the time at work that its plans have earned since that piece.
pub data Duty { title: Title, worked_at: Moment? = none, asked_for: Duration = 0s }

pub data House {
  site: Site? = none,
  shares: Bool = false,
  holds: List<(Title, Int)> = [],
  has_dropped: List<(Title, Int)> = [],
  is_stalled: Bool = false,
  outages: Map<Who, Outage> = Map(),
  bad_copies: List<(Who?, Title, Int)> = [],
  space: Int = 0,
  duties: List<Duty> = [],                               // oldest first
  overtime: Map<Title, List<(Moment, Moment)>> = Map(),  // the spells in which errands ran late
  got_piece_at: Map<Title, Moment> = Map(),
}

// An assignment. `source` is none for the server.
pub data Errand {
  who: Who,
  title: Title,
  piece: Int,
  source: Who?,
  route: List<Hop>,
  server_route: List<Hop>,
  expires_at: Moment,
  id: Text? = none,        // as the server gave it
  due_at: Moment? = none,  // its first expiry, once it has been renewed
  has_had_hour: Bool = false,
}

pub fn Errand.bytes(self) -> Int { @title.bytes_of(@piece) }

// A place in line, and the piece and route that room is kept for.
pub data Waiter {
  who: Who,
  title: Title,
  piece: Int,
  route: List<Hop>,
  asked_at: Moment,
  has_had_hour: Bool = false,
}

// The houses are in the order that they joined, and the errands and the line are oldest first.
pub data Model {
  now: Moment,
  houses: Map<Who, House> = Map(),
  radios: Map<Hop, Radio> = Map(),
  errands: List<Errand> = [],
  expired: List<Errand> = [],  // those whose failure may still be reported
  line: List<Waiter> = [],
}

// ## Routes

fn Model.time_of(self, route: [Hop]) -> Int { route.sum(hop => 512 / @radios[hop].kbps) }

fn Model.slowest_of(self, route: [Hop]) -> Int {
  route.map(hop => @radios[hop].kbps).min() else Int.max_value()
}

// Tries every chain of links that doesn't use one twice.
fn Model.fastest(self, from: Site, to: Site, so_far: [Hop]) -> List<Hop>? {
  if from == to { return copy so_far }
  var routes = List<List<Hop>>()
  for hop, _ in @radios {
    if so_far.has(hop) or (hop.a != from and hop.b != from) { continue }
    next = if hop.a == from { hop.b } else { hop.a }
    routes.push(@fastest(next, to, so_far + [hop]) else continue)
  }

  routes.min_by(route => @time_of(route))
}

pub fn Model.route(self, who: Who, source: Who?) -> List<Hop>? {
  end = if source is some(neighbor) { try @houses[neighbor].site } else { Site.server }
  @fastest(try @houses[who].site, end, [])
}

pub fn Model.load_on(self, hop: Hop) -> Int {
  @errands.filter(errand => errand.route.has(hop)).sum(errand => errand.bytes())
}

// ## Plans

data Supplier { source: Who?, route: List<Hop> }

fn Model.avoids(self, who: Who, neighbor: Who) -> Bool {
  @houses[who].outages.get(neighbor) is some(outage) and @now < outage.avoid_until
}

// Returns those whom this household may ask, from its first choice to its last. NOTES.md leaves a
// tie between equally busy neighbors open, and here it goes to `favorite`.
fn Model.suppliers(self, who: Who, title: Title, favorite: Who? = none) -> List<Supplier> {
  var suppliers = List<Supplier>()
  for neighbor, house in @houses {
    if neighbor == who or not house.shares or @avoids(who, neighbor) { continue }
    suppliers.push(Supplier { source: neighbor, route: @route(who, neighbor) else continue })
  }

  if @route(who, none) is some(route) { suppliers.push(Supplier { source: none, route }) }
  suppliers.sorted_by(it => {
    serving = @errands.count(errand => errand.source == it.source and errand.title == title)
    (@cost_of(it), it.source is none, serving, it.source != favorite)
  })
}

fn Model.cost_of(self, it: Supplier) -> (Int, Int) {
  avoiders = @houses.count((other, _) => it.source is some(neighbor) and @avoids(other, neighbor))
  (@time_of(it.route) * (avoiders + 1), avoiders)
}

fn Model.holds(self, source: Who?, title: Title, piece: Int) -> Bool {
  @houses[source else return true].holds.has((title, piece))
}

fn Model.has_or_is_fetching(self, who: Who, title: Title, piece: Int) -> Bool {
  @holds(who, title, piece)
    or @errands.any(errand => errand.who == who and errand.title == title and errand.piece == piece)
}

// Whether the source has a copy that this household could use, or is fetching one.
fn Model.has_copy_for(self, who: Who, source: Who?, title: Title, piece: Int) -> Bool {
  is_bad = @houses[who].bad_copies.has((source, title, piece))
  if source is some(neighbor) {
    return @has_or_is_fetching(neighbor, title, piece) and not is_bad
  }

  not is_bad or not @suppliers(who, title).any(it => {
    it.source is not none
      and @has_copy_for(who, it.source, title, piece)
      and @holds(it.source, title, piece)
      and it.route.all(hop => title.bytes_of(piece) <= @radios[hop].allowance)
  })
}

fn Model.is_waited_for(self, who: Who, title: Title, piece: Int) -> Bool {
  not @houses[who].is_stalled and not @houses[who].has_dropped.has((title, piece))
}

pub fn Model.errands_of(self, who: Who, title: Title) -> List<Errand> {
  @errands.filter(errand => errand.who == who and errand.title == title)
}

pub fn Model.held_by(self, who: Who, title: Title) -> List<Int> {
  title.pieces().filter(piece => @holds(who, title, piece))
}

// The pieces that the household neither holds nor is fetching, rarest first.
fn Model.wanted(self, who: Who, title: Title) -> List<Int> {
  suppliers = @suppliers(who, title)
  title.pieces()
    .filter(piece => not @has_or_is_fetching(who, title, piece))
    .sorted_by(piece => suppliers.count(it => @has_copy_for(who, it.source, title, piece)))
}

// Those who could supply the piece, now or after a wait, from the first choice to the last.
fn Model.hopes(self, who: Who, title: Title, piece: Int, favorite: Who? = none) -> List<Supplier> {
  keepers = @awaited_keepers(who, title, piece)
  @suppliers(who, title, favorite).filter(it => {
    @has_copy_for(who, it.source, title, piece)
      and keepers.all(keeper => {
        @cost_of(it) < @cost_of(keeper)
          or (@cost_of(it) == @cost_of(keeper) and it.source is not none and it != keeper)
      })
      and it.route.all(hop => title.bytes_of(piece) <= @radios[hop].allowance)
      and (@holds(it.source, title, piece)
        or (it.source is some(neighbor) and @is_waited_for(neighbor, title, piece)))
  })
}

// Tops up the household's errands. Returns the plan's status, or else the code of its refusal.
// `named` is whom the server named for each piece, which only settles an open tie.
pub fn Model.plan(edit self, who: Who, title: Title, named: Map<Int, Who>) -> Text {
  status = @top_up(who, title, named)
  if status is "fetch" | "wait" { @work(who, title, has_new_piece: false) }
  status
}

fn Model.top_up(edit self, who: Who, title: Title, named: Map<Int, Who>) -> Text {
  if @houses[who].site is none { return "not_placed" }
  server_route = @route(who, none) else return "no_route"
  @review_line()
  wanted = @wanted(who, title)
  var is_worth_waiting = false
  for piece in wanted {
    if @errands_of(who, title).size == 8 { break }
    bytes = title.bytes_of(piece)
    hopes = @hopes(who, title, piece, named.get(piece))
    if not @awaited_keepers(who, title, piece).is_empty() { is_worth_waiting = true }
    best = hopes.first() else continue
    is_worth_waiting = true
    Supplier { source, route } = hopes.first_where(it => {
      @holds(it.source, title, piece)
        and it.route.all(
          hop => @load_on(hop) + @kept_on(hop, who, title) + bytes <= @radios[hop].allowance
        )
        and @slowest_of(it.route) >= @slowest_of(best.route)
    }) else continue

    busiest_ms = route.map(hop => (@load_on(hop) + bytes) * 8 / @radios[hop].kbps).max() else 0
    expires_at = @now + 5m + 2ms * busiest_ms
    has_had_hour = @line.any(it => it.who == who and it.title == title and it.has_had_hour)
    @errands.push(Errand {
      who,
      title,
      piece,
      source,
      route,
      server_route,
      expires_at,
      has_had_hour,
    })

    @line.retain(it => it.who != who or it.title != title)
  }

  if not @errands_of(who, title).is_empty() { return "fetch" }
  if wanted.is_empty() { return "complete" }
  @wait_in_line(who, title)
  if is_worth_waiting or wanted.any(piece => @avoids_a_holder(who, title, piece)) {
    "wait"
  } else {
    "blocked"
  }
}

// Whether someone could send the piece, if only this household weren't avoiding them.
fn Model.avoids_a_holder(self, who: Who, title: Title, piece: Int) -> Bool {
  @houses.any((neighbor, house) => {
    @avoids(who, neighbor)
      and house.shares
      and @holds(neighbor, title, piece)
      and @has_copy_for(who, neighbor, title, piece)
      and @route(who, neighbor) is some(route)
      and route.all(hop => title.bytes_of(piece) <= @radios[hop].allowance)
  })
}

// ## Keepers

pub fn Model.keeps(self, who: Who, title: Title) -> Bool {
  @houses[who].duties.any(duty => duty.title == title)
}

pub fn Model.used_by(self, who: Who) -> Int { @houses[who].duties.sum(duty => duty.title.bytes()) }

// Returns false if it's refused.
pub fn Model.offer(edit self, who: Who, bytes: Int) -> Bool {
  if bytes > 0 and not @houses[who].shares { return false }
  @houses[who].space = bytes
  while @used_by(who) > bytes { _ = @houses[who].duties.pop() }
  true
}

// Returns false if it's refused.
pub fn Model.appoint(edit self, who: Who, title: Title) -> Bool {
  if not @keeps(who, title) and @used_by(who) + title.bytes() <= @houses[who].space {
    @houses[who].duties.push(Duty { title })
  }

  @keeps(who, title)
}

pub fn Model.dismiss(edit self, who: Who, title: Title) {
  @houses[who].duties.retain(duty => duty.title != title)
}

fn Model.work(edit self, who: Who, title: Title, has_new_piece: Bool) {
  at = @houses[who].duties.find_where(duty => duty.title == title) else return
  was = @houses[who].duties[at]
  earned = if was.worked_at is some(time) { min(@now - time, 60s) } else { 60s }
  var asked_for = if has_new_piece { 0s } else { was.asked_for + earned }
  if asked_for > 1h {
    asked_for = 0s
    @houses[who].is_stalled = true
  }

  @houses[who].duties[at] = Duty { title, worked_at: @now, asked_for }
}

pub fn Model.is_at_work(self, who: Who, title: Title) -> Bool {
  duty = @houses[who].duties.first_where(it => it.title == title) else return false
  is_recent = duty.worked_at is some(time) and @now - time < 60s
  not @houses[who].is_stalled and (is_recent or not @errands_of(who, title).is_empty())
}

fn Model.awaited_keepers(self, who: Who, title: Title, piece: Int) -> List<Supplier> {
  if @keeps(who, title) { return [] }
  @suppliers(who, title).filter(it => {
    it.source is some(keeper)
      and @is_at_work(keeper, title)
      and not @holds(keeper, title, piece)
      and not @houses[keeper].has_dropped.has((title, piece))
      and not @houses[who].bad_copies.has((it.source, title, piece))
      and it.route.all(hop => title.bytes_of(piece) <= @radios[hop].allowance)
  })
}

// ## The line

fn Model.kept_on(self, hop: Hop, who: Who, title: Title) -> Int {
  ahead = @line.find_where(it => it.who == who and it.title == title) else @line.size
  @line[..ahead].filter(it => it.route.has(hop)).sum(it => it.title.bytes_of(it.piece))
}

// Gives the waiter the first of these pieces that it would have if just these hops had room.
fn Model.with_room(self, waiter: Waiter, pieces: [Int], hops: [Hop]) -> Waiter? {
  for piece in pieces {
    hopes = @hopes(waiter.who, waiter.title, piece)
    supplier = hopes.first_where(it => {
      @holds(it.source, waiter.title, piece)
        and it.route.all(hop => hops.has(hop))
        and @slowest_of(it.route) >= @slowest_of(hopes[0].route)
    }) else continue

    return Waiter { ..waiter, piece, route: supplier.route }
  }

  none
}

fn Model.wait_in_line(edit self, who: Who, title: Title) {
  if @line.find_where(it => it.who == who and it.title == title) is some(at) {
    @line[at].asked_at = @now
    return
  }

  waiter = Waiter { who, title, piece: 0, route: [], asked_at: @now }
  @line.push(@with_room(waiter, @wanted(who, title), Hop.all) else return)
}

fn Model.review_line(edit self) {
  @line = @line.filter_map(waiter => {
    _ = try @route(waiter.who, none)
    wanted = @wanted(waiter.who, waiter.title)
    own_first = wanted.sorted_by(piece => (piece != waiter.piece, piece))
    @with_room(waiter, own_first, waiter.route) else @with_room(waiter, wanted, Hop.all)
  })
}

// ## Renewals

fn Model.lacks_room(self, waiter: Waiter, hop: Hop) -> Bool {
  needed = @kept_on(hop, waiter.who, waiter.title) + waiter.title.bytes_of(waiter.piece)
  @radios.get(hop) is some(radio) and @load_on(hop) + needed > radio.allowance
}

// Whether the errand holds up the waiter at this position, directly or through one that's ahead.
fn Model.holds_up(self, errand: Errand, at: Int) -> Bool {
  @line[at].route.any(hop => {
    is_kept = List.filled_by(at, ahead => ahead).any(ahead => {
      @line[ahead].who == errand.who and @line[ahead].route.has(hop) and @holds_up(errand, ahead)
    })

    @lacks_room(@line[at], hop) and (errand.route.has(hop) or is_kept)
  })
}

// Notes how long each errand has been late, and returns the time that all such spells cover.
fn Model.add_overtime(edit self, who: Who, title: Title) -> Duration {
  spells = @errands_of(who, title).filter_map(errand => (try errand.due_at, @now))
  edit house = @houses[who]
  house.overtime.get_or_insert(title, []).append(spells)
  var total = 0s, reached = house.got_piece_at.get(title) else Moment.epoch()
  for (from, until) in house.overtime[title].sorted() {
    if until <= max(from, reached) { continue }
    total += until - max(from, reached)
    reached = until
  }

  total
}

// Renews the errand at this position.
pub fn Model.renew(edit self, at: Int) {
  errand = @errands[at]
  due_at = errand.due_at else errand.expires_at
  held_up = List.filled_by(@line.size, n => n).filter(n => @holds_up(errand, n))
  last_other = held_up.last_where(n => @line[n].who != errand.who)
  is_stuck = @add_overtime(errand.who, errand.title) > 1h
  if is_stuck { @houses[errand.who].is_stalled = true }
  if last_other is some(last) and (is_stuck or errand.has_had_hour or @now > due_at + 1h) {
    for n in 0..last {
      if @line[n].who == errand.who { @line[n].has_had_hour = true }
    }

    return
  }

  @errands[at].due_at = due_at
  busiest_ms = errand.route.map(hop => @load_on(hop) * 8 / @radios[hop].kbps).max() else 0
  @errands[at].expires_at = max(errand.expires_at, @now + 5m + 2ms * busiest_ms)
}

// ## How errands end

// The times at which an errand expires, is an hour late or can't be reported, a place ends, a
// neighbor stops being avoided, or a keeper stops being at work.
pub fn Model.deadlines(self) -> List<Moment> {
  outages = @houses.values().flat_map(house => house.outages.values())
  duties = @houses.values().flat_map(house => house.duties)
  @errands.map(errand => errand.expires_at)
    + duties.filter_map(duty => duty.worked_at.map(time => time + 60s))
    + @errands.filter_map(errand => errand.due_at.map(time => time + 1h))
    + @expired.map(errand => errand.expires_at + 1h)
    + outages.map(outage => outage.avoid_until)
    + @line.map(waiter => waiter.asked_at + 60s)
}

pub fn Model.set_time(edit self, now: Moment) {
  @now = now
  @line.retain(waiter => now < waiter.asked_at + 60s)
  for errand in @errands {
    if errand.expires_at <= now { @houses[errand.who].is_stalled = true }
  }

  @expired += @errands.filter(errand => errand.expires_at <= now)
  @expired.retain(errand => now < errand.expires_at + 1h)
  @errands.retain(errand => now < errand.expires_at)
}

// The household says that it holds exactly these pieces.
pub fn Model.report(edit self, who: Who, title: Title, pieces: [Int]) {
  has_new_piece = pieces.any(piece => {
    not @holds(who, title, piece) and not @houses[who].has_dropped.has((title, piece))
  })

  if has_new_piece {
    @houses[who].is_stalled = false
    @houses[who].got_piece_at[title] = @now
    @work(who, title, has_new_piece: true)
    for neighbor in @houses[who].outages.keys() { @houses[who].outages[neighbor].is_recent = false }
  }

  for piece in @held_by(who, title) {
    if pieces.has(piece) { continue }
    @houses[who].has_dropped.push((title, piece))
    if @keeps(who, title) { @houses[who].is_stalled = true }
  }

  @houses[who].holds.retain(((of, _)) => of != title)
  for piece in pieces { @houses[who].holds.push((title, piece)) }
  for errand in @errands_of(who, title) {
    if pieces.has(errand.piece) { @deliver(errand) }
  }

  @errands.retain(it => it.source != who or it.title != title or pieces.has(it.piece))
}

fn Model.deliver(edit self, errand: Errand) {
  @errands.retain(other => other != errand)
  @houses[errand.who].outages.retain((neighbor, _) => errand.source != neighbor)
  for hop in @radios.keys() {
    (did_cross, would_cross) = (errand.route.has(hop), errand.server_route.has(hop))
    if did_cross { @radios[hop].carried += errand.bytes() }
    if did_cross and not would_cross { @radios[hop].added += errand.bytes() }
    if would_cross and not did_cross { @radios[hop].spared += errand.bytes() }
  }
}

pub fn Model.report_failure(edit self, errand: Errand, is_bad_piece: Bool) {
  @errands.retain(other => other != errand)
  @expired.retain(other => other != errand)
  for hop in errand.route {
    if @radios.has(hop) { @radios[hop].failures += 1 }
  }

  @houses[errand.who].is_stalled = true
  if is_bad_piece {
    @houses[errand.who].bad_copies.push((errand.source, errand.title, errand.piece))
  } else if errand.source is some(neighbor) {
    @report_outage(errand.who, neighbor)
  }
}

fn Model.report_outage(edit self, who: Who, neighbor: Who) {
  if not @avoids(who, neighbor) {
    earlier = @houses[who].outages.get(neighbor)?.count else 0
    @houses[who].outages[neighbor] = Outage { count: earlier + 1, avoid_until: @now + 1m }
  }

  for other in @houses[who].outages.keys() {
    Outage { count, is_recent, .. } = @houses[who].outages[other]
    if is_recent and @avoids(who, other) {
      minutes = [5, 10, 20, 40, 80].get(count - 1) else 160
      @houses[who].outages[other].avoid_until = @now + 1m * minutes
    }
  }
}

// ## Changes under way

pub fn Model.set_sharing(edit self, who: Who, shares: Bool) {
  @houses[who].shares = shares
  if shares { return }
  @errands.retain(errand => errand.source != who)
  _ = @offer(who, 0)
}

pub fn Model.move(edit self, who: Who, site: Site?) {
  if @houses[who].site == site { return }
  @houses[who].site = site
  @errands.retain(errand => errand.who != who and errand.source != who)
}

pub fn Model.leave(edit self, who: Who) {
  @move(who, none)
  @houses.retain((other, _) => other != who)
  @line.retain(waiter => waiter.who != who)
  @expired.retain(errand => errand.who != who and errand.source != who)
  for other in @houses.keys() {
    @houses[other].outages.retain((neighbor, _) => neighbor != who)
    @houses[other].bad_copies.retain(((source, _, _)) => source != who)
  }
}

pub fn Model.set_link(edit self, hop: Hop, kbps: Int, allowance: Int) {
  @radios[hop] = Radio { ..@radios.get(hop) else Radio { kbps, allowance }, kbps, allowance }
  while @load_on(hop) > allowance {
    newest = @errands.find_last_where(errand => errand.route.has(hop)) else panic("it has a load")
    _ = @errands.remove(newest)
  }
}

pub fn Model.remove_link(edit self, hop: Hop) {
  @radios.retain((other, _) => other != hop)
  @errands.retain(errand => not errand.route.has(hop))
}

pub fn Model.remove_file(edit self, title: Title) {
  @errands.retain(errand => errand.title != title)
  @expired.retain(errand => errand.title != title)
  @line.retain(waiter => waiter.title != title)
  for who in @houses.keys() {
    @dismiss(who, title)
    @houses[who].overtime[title] = []
    @houses[who].holds.retain(((of, _)) => of != title)
    @houses[who].has_dropped.retain(((of, _)) => of != title)
    @houses[who].bad_copies.retain(((_, of, _)) => of != title)
  }
}
