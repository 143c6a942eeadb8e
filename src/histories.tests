// Plays long, random histories on the real server and on the model in model.tests. Every plan has
// to be the model's, piece for piece, and so do all the links' figures and the keepers' files
// after every step.
import codec
import json
import random { Rng }
import sha256
import server/scenarios { TestClient, kill, move_clock, start }
import ./chance { pick }
import ./routes/keepers { Keeping, KeptFile }
import ./routes/links { LinkList }
import ./model { Errand, Hop, House, Model, Site, Title, Who }
import ./routes/plans { Plan, Renewal, Step }
import ./village {
  contents, keeping, leave, log_in, offer_space, outcome, place, post_file, put_keeper, put_link,
  renew, replace_holdings, report, report_failure, share, sign_up, with_server,
}

// Each of its methods takes one step on both the server and the model.
type Game {
  model: Model,
  olga: TestClient,
  clients: Map<Who, TestClient> = Map(),
  files: Map<Title, Text> = Map(),
  given: List<Errand> = [],  // every errand that has been in a plan, as it last was
}

fn Game.join(edit self, who: Who, home: Site) {
  @clients[who] = sign_up(who.name)
  @model.houses[who] = House {}
  @move(who, home)
  @set_sharing(who, true)
}

// Being removed by an operator has every effect of leaving.
fn Game.leave(edit self, who: Who, is_removed: Bool) {
  reply = if is_removed { @olga.delete("/members/{who.name}") } else { leave(@clients[who]) }

  expect reply.status() == 204 and @clients[who].get("/me").status() == 401
  @model.leave(who)
}

fn Game.move(edit self, who: Who, home: Site?) {
  reply = match home {
    some(node) => place(@olga, who.name, node.name)
    none => @olga.delete("/members/{who.name}/node")
  }

  expect reply.status() == 204
  @model.move(who, home)
}

fn Game.set_sharing(edit self, who: Who, shares: Bool) {
  reply = if shares { share(@clients[who]) } else { @clients[who].delete("/me/sharing") }
  expect reply.status() == if shares and @model.houses[who].site is none { 403 } else { 204 }
  if reply.status() == 204 { @model.set_sharing(who, shares) }
}

fn Game.set_link(edit self, hop: Hop, kbps: Int, allowance: Int) {
  status = put_link(@olga, "{hop.a.name}/{hop.b.name}", kbps, allowance).status()
  expect status == if @model.radios.has(hop) { 200 } else { 201 }
  @model.set_link(hop, kbps, allowance)
}

fn Game.remove_link(edit self, hop: Hop) {
  status = @olga.delete("/links/{hop.b.name}/{hop.a.name}").status()
  expect status == if @model.radios.has(hop) { 204 } else { 404 }
  @model.remove_link(hop)
}

// Uploads the file, in place of any earlier one with its name.
fn Game.upload(edit self, title: Title) {
  if @files.get(title) is some(id) { expect @olga.delete("/files/{id}").status() == 204 }
  @model.remove_file(title)
  @files[title] = post_file(@olga, title.name, title.bytes()).text_at("id")
}

fn Game.offer(edit self, who: Who, bytes: Int) {
  expected = if @model.offer(who, bytes) { "204" } else { "409 not_sharing" }
  expect outcome(offer_space(@clients[who], bytes)) == expected
}

fn Game.appoint(edit self, who: Who, title: Title) {
  expected = if @model.appoint(who, title) { "204" } else { "409 no_space" }
  expect outcome(put_keeper(@olga, @files[title], who.name)) == expected
}

fn Game.dismiss(edit self, who: Who, title: Title) {
  status = @olga.delete("/files/{@files[title]}/keepers/{who.name}").status()
  expect status == if @model.keeps(who, title) { 204 } else { 404 }
  @model.dismiss(who, title)
}

// The household is made a keeper and asks first, and then everyone else asks.
fn Game.stock(edit self, who: Who, title: Title) {
  @offer(who, 12_000)
  @appoint(who, title)
  @ask_first(who, title)
}

fn hash_of(title: Title, piece: Int) -> Text {
  codec.hex(sha256.sha256(contents(piece * 1024 + title.bytes_of(piece))[piece * 1024..]))
}

const hashes: List<List<Text>> =
  Title.all.map(title => title.pieces().map(piece => hash_of(title, piece)))

fn Game.plan(edit self, who: Who, title: Title) {
  reply = @clients[who].post("/files/{@files[title]}/plan", "")
  request_time = Clock.now() - @model.now
  if reply.status() != 200 {
    expect reply.text_at("error") == @model.plan(who, title, Map())
    return
  }

  plan = json.try_decode<Plan>(reply.body) else panic("there's no plan: {reply.body}")
  named = plan.assignments.filter_map(step => {
    (step.piece, try Who.all.first_where(neighbor => step.neighbor == neighbor.address()))
  })

  expect plan.status.name == @model.plan(who, title, Map.of_pairs(named))
  expect plan.missing == title.piece_count - @model.held_by(who, title).size
  expect plan.assignments.map(step => step.piece)
    == @model.errands_of(who, title).map(it => it.piece)
  for edit errand in @model.errands {
    if errand.who != who or errand.title != title { continue }
    step = plan.assignments.first_where(it => it.piece == errand.piece) else panic("it's listed")
    id = errand.id else step.id
    expect step == Step {
      id,
      piece: errand.piece,
      bytes: errand.bytes(),
      sha256: hashes[Int(title)][errand.piece],
      neighbor: errand.source.map(neighbor => neighbor.address()),
      path: "/files/{@files[title]}/pieces/{errand.piece}",
      expires_at: step.expires_at,
    }

    // The server read its clock during the request that made the errand, and sends whole ms.
    lag = if errand.id is none { request_time } else { 0s }
    expect errand.expires_at.ms() <= step.expires_at.ms() <= (errand.expires_at + lag).ms()
    errand.expires_at = step.expires_at
    errand.id = step.id
    @given.push_unique(errand)
  }
}

// Reports the arrival of the first few pieces in the household's plan.
fn Game.fetch(edit self, who: Who, title: Title, count: Size) {
  pieces = @model.errands_of(who, title).first_items(count).map(errand => errand.piece)
  if pieces.is_empty() { return }
  expect report(@clients[who], @files[title], pieces).status() == 204
  @model.report(who, title, @model.held_by(who, title) + pieces)
  @check_holdings(who, title)
}

fn Game.replace_holdings(edit self, who: Who, title: Title, pieces: [Int]) {
  status = replace_holdings(@clients[who], @files[title], pieces).status()
  expect status == if @model.houses[who].site is none { 403 } else { 204 }
  if status == 204 { @model.report(who, title, pieces) }
  @check_holdings(who, title)
}

// The household drops all that it has fetched and starts again, and then everyone else asks.
fn Game.lose_pieces(edit self, who: Who, title: Title) {
  @fetch(who, title, 8)
  @replace_holdings(who, title, [])
  @ask_first(who, title)
}

fn Game.ask_first(edit self, who: Who, title: Title) {
  for asker in [who] + Who.all.filter(other => other != who) {
    @read_clock()
    @plan(asker, title)
  }
}

// Everyone asks for everything, which fills the links and makes a line.
fn Game.crowd_in(edit self, edit rng: Rng) {
  var askers = Who.all.flat_map(who => Title.all.map(title => (who, title)))
  rng.shuffle(edit askers)
  for (who, title) in askers {
    @read_clock()
    @plan(who, title)
  }
}

fn Game.fail_one(edit self, edit rng: Rng, take errands: List<Errand>) {
  errand = rng.choice(errands) else return
  reason = pick(edit rng, ["unreachable", "bad_piece"])
  id = errand.id else panic("it was in a plan")
  is_heard = @model.errands.has(errand) or @model.expired.has(errand)
  expect report_failure(@clients[errand.who], id, reason).status()
    == if is_heard { 204 } else { 404 }
  if is_heard { @model.report_failure(errand, reason == "bad_piece") }
}

// One renewal in five is asked for by anyone at all.
fn Game.renew_one(edit self, edit rng: Rng, take errands: List<Errand>) {
  errand = rng.choice(errands) else return
  @renew(if rng.below(5) == 0 { pick(edit rng, Who.all) } else { errand.who }, errand)
}

fn Game.renew(edit self, who: Who, errand: Errand) {
  reply = renew(@clients[who], errand.id else panic("it was in a plan"))
  request_time = Clock.now() - @model.now
  found = @model.errands.find_where(it => it.id == errand.id and it.who == who)
  expect reply.status() == if found is none { 404 } else { 200 }
  at = found else return
  was = @model.errands[at].expires_at
  @model.renew(at)
  expected = @model.errands[at].expires_at
  told = json.try_decode<Renewal>(reply.body) else panic("there's no time: {reply.body}")
  expect expected.ms() <= told.expires_at.ms() <= (expected + request_time).ms()
  expect told.expires_at >= was
  @model.errands[at].expires_at = told.expires_at
  @given.retain(it => it.id != errand.id)
  @given.push(@model.errands[at])
}

// The household renews its first few errands for up to 80 minutes, and then again in a crowd. One
// of them may arrive on the way.
fn Game.run_late(edit self, edit rng: Rng, who: Who, title: Title) {
  @plan(who, title)
  (count, rounds) = (1 + rng.below(2), pick(edit rng, [8, 17, 20]))
  arrival = rng.below(2 * rounds)
  for round in 0..=rounds {
    if round < rounds { move_clock(4m) } else { @crowd_in(edit rng) }
    for errand in @model.errands_of(who, title).first_items(count) {
      @read_clock()
      @renew(who, errand)
    }

    if round == arrival {
      @read_clock()
      @fetch(who, title, 1)
    }
  }
}

fn Game.check_holdings(self, who: Who, title: Title) {
  expect @clients[who].get("/files/{@files[title]}/holdings").json_at("pieces")
    == json.encode(@model.held_by(who, title))
}

fn Game.check_links(self) {
  shown = json.try_decode<LinkList>(@olga.get("/links").body) else panic("there's no list of links")
  expect shown.links.size == @model.radios.size
  for hop, radio in @model.radios {
    ends = [hop.a.name, hop.b.name]
    link = shown.links.first_where(it => ends.has(it.a) and ends.has(it.b))
      else panic("{hop.name} isn't listed")
    expect (link.kbps, link.allowance_bytes) == (radio.kbps, radio.allowance)
    expect link.outstanding_bytes == @model.load_on(hop)
    expect link.outstanding_bytes <= radio.allowance
    expect (link.carried_bytes, link.spared_bytes, link.added_bytes, link.failures)
      == (radio.carried, radio.spared, radio.added, radio.failures)
  }
}

fn Game.check_keeping(self, who: Who) {
  house = @model.houses[who]
  files = house.duties.map(duty => {
    title = duty.title
    missing = title.piece_count - @model.held_by(who, title).size
    KeptFile {
      id: @files[title],
      name: title.name,
      missing,
      state: if missing == 0 {
        :stocked
      } else if @model.is_at_work(who, title) {
        :working
      } else {
        :idle
      },
    }
  })

  expect keeping(@clients[who])
    == Keeping { space_bytes: house.space, used_bytes: @model.used_by(who), files }
}

// A request takes a few ms, and the model can't know on which side of a deadline the server would
// read its clock. So this also moves past any deadline that's about to fall.
fn Game.read_clock(edit self) {
  deadlines = @model.deadlines().sorted()
  for deadline in deadlines {
    if Clock.now() - 1ms < deadline < Clock.now() + 1s { move_clock(1s + 1ms) }
  }

  @model.set_time(Clock.now())
}

// Most steps get on with a download, so that the rarer ones find assignments to disturb.
fn Game.take_random_step(edit self, edit rng: Rng) {
  (who, title, hop) = (pick(edit rng, Who.all), pick(edit rng, Title.all), pick(edit rng, Hop.all))
  allowance = pick(edit rng, [0, 100, 1023, 1024, 2148, 4096, 12_000, 12_000])
  match rng.below(153) {
    0..=39 => @plan(who, title)
    40..=54 => @fetch(who, title, 1 + rng.below(3))
    55..=64 => @fail_one(edit rng, @model.errands)
    65..=72 =>
      @replace_holdings(who, title, List.filled_by(rng.below(6), _ => rng.below(title.piece_count)))
    73..=78 => move_clock(pick(edit rng, [20s, 45s, 1m, 4m, 5m, 10m, 55m]))
    79..=83 => @set_sharing(who, rng.below(3) > 0)
    84..=89 => @set_link(hop, pick(edit rng, [hop.kbps, hop.other_kbps]), allowance)
    90..=92 => @remove_link(hop)
    93..=96 => @move(who, Site.all.get(rng.below(6)))
    97 => @upload(title)
    98 => {
      @leave(who, rng.below(2) == 0)
      @join(who, pick(edit rng, Site.all))
    }
    99..=103 => @lose_pieces(who, title)
    104..=107 => @fail_one(edit rng, @model.expired)
    108..=111 => @fail_one(edit rng, @given)
    112..=117 => @crowd_in(edit rng)
    118..=124 => @stock(who, title)
    125..=128 => @offer(who, pick(edit rng, [0, 2147, 2148, 9316, 11_463, 11_464]))
    129..=132 => @appoint(who, title)
    133 => @dismiss(who, title)
    134..=144 => @renew_one(edit rng, @model.errands)
    145..=148 => @renew_one(edit rng, @given)
    149..=151 => @run_late(edit rng, who, title)
    else => {
      kill()
      start([])
    }
  }
}

// With room for one piece on each link, they all download at once. Nobody waits for an
// expiry, and yet someone has to be given a piece in every round.
fn Game.finish_together(edit self) {
  for hop in Hop.all {
    @set_link(hop, hop.kbps, max(1024, @model.radios.get(hop)?.allowance else 0))
  }

  for who in Who.all { @move(who, @model.houses[who].site else :wood) }

  // An idle keeper's first plan can end the place that its room was being kept for.
  for who in Who.all {
    for title in Title.all.filter(it => @model.keeps(who, it)) {
      @read_clock()
      @plan(who, title)
    }
  }

  all_pieces = Who.all.size * Title.all.sum(title => title.piece_count)
  while @count_held() < all_pieces {
    for who in Who.all {
      for title in Title.all {
        @read_clock()
        @plan(who, title)
      }
    }

    expect not @model.errands.is_empty()
    for who in Who.all {
      for title in Title.all {
        @read_clock()
        @fetch(who, title, 8)
      }
    }
  }

  @check_links()
}

fn Game.count_held(self) -> Int {
  Who.all.sum(who => Title.all.sum(title => @model.held_by(who, title).size))
}

test "the server agrees with a plain model, whatever the village does" (seed: u64) with scenarios {
  set_time_limit(5m)
  with_server(() => {
    var rng = random.new(seed)
    var game = Game { model: Model { now: Clock.now() }, olga: log_in("olga") }
    for hop in Hop.all {
      game.set_link(hop, hop.kbps, pick(edit rng, [2148, 4096, 12_000]))
    }

    for who in Who.all { game.join(who, pick(edit rng, Site.all)) }
    for title in Title.all { game.upload(title) }
    for _ in 0..154 {
      game.take_random_step(edit rng)
      game.read_clock()
      game.check_links()
      for who in Who.all { game.check_keeping(who) }
    }

    game.finish_together()
  })
}
