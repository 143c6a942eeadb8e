// The places in line, and the room that's kept for them. planning/line_upkeep.stet decides who has
// one.
part of state

// A household that's asking for a plan of a file.
pub type Asker = FileAndMember

spec fn household_of(asker: Asker) -> Text {
  (_, household) = asker
  household
}

// The piece that a household would be given if the links had room, and the links that it would
// cross.
pub data Need { piece: Size, bytes: Size, route: Set<LinkId> }

// A place ends if its household doesn't ask again within this time.
const time_to_ask = 60s

// An older place has a lower `turn`. It passes `gives_way` on to the assignment that ends it.
pub data Place { turn: Int, ends_at: Moment, need: Need, gives_way: Bool = false }

pub data PlaceIndexes { turn: store.Index<Int>, ends_at: store.Index<Moment> }

pub PlaceIndexes is store.Indexes<Asker, Place> {
  fn add_keys(edit self, _asker: Asker, place: Place) {
    @turn.add_unique(place.turn)
    @ends_at.add(place.ends_at)
  }
}

fn State.last_turn(self) -> Int {
  @line.all_by(it => it.turn).reversed().limit(1).values().first()?.turn else 0
}

pub fn State.take_place(edit self, asker: Asker, take need: Need, now: Moment) {
  @line.insert(asker, Place { turn: @last_turn() + 1, ends_at: now + time_to_ask, need })
}

pub fn State.extend_place(edit self, asker: Asker, now: Moment) {
  _ = @line.update(asker, place => { place.ends_at = now + time_to_ask })
}

// A need of none ends the place.
pub fn State.set_need(edit self, asker: Asker, take need: Need?) {
  place = @line.get(asker) else panic("only a place has a need")
  changed = need else return @line.remove(asker)
  if changed != place.need { @line.put(asker, Place { ..place, need: changed }) }
}

pub fn State.end_silent_places(edit self, now: Moment) {
  for asker in @line.all_by(it => it.ends_at).through(now).keys() { @line.remove(asker) }
}

fn State.leave_line(edit self, asker: Asker) {
  claim @line.row(asker) is none and @line.differs_only_at(old @line, asker)
  claim every link: LinkId { @kept_from(asker, link) >= (old self).kept_from(asker, link) }

  spec turn = @line.row(asker)?.turn
  @line.remove(asker)
  prove every link: LinkId { @kept_from(asker, link) >= (old self).kept_from(asker, link) } by {
    prove @line.sum(place => place.keeps(link, turn))
      == (old @line).sum(place => place.keeps(link, turn))
    sum_le(
      @line.entries(),
      ((_, place)) => place.keeps(link, turn),
      ((_, place)) => place.keeps(link, none),
    )
  }
}

// Returns the bytes on each link that are kept for those who are ahead of this asker.
pub fn State.kept_room(self, asker: Asker) -> Map<LinkId, Int> {
  claim every link: LinkId { (result.get(link) else 0) == @kept_from(asker, link) }

  turn = @line.get(asker)?.turn
  var kept = Map<LinkId, Int>()
  rows = @line.all().to_list()
  for done, (_, place) in rows {
    invariant every link: LinkId {
      (kept.get(link) else 0) == rows[..done].sum(((_, it)) => it.keeps(link, turn))
    }

    if turn is some(own) and own <= place.turn { continue }
    keep(edit kept, place.need)
  }

  kept
}

fn keep(edit kept: Map<LinkId, Int>, need: Need) {
  claim every link: LinkId {
    (kept.get(link) else 0)
      == ((old kept).get(link) else 0) + if need.route.has(link) { need.bytes } else { 0 }
  }

  for link in need.route { kept[link] = (kept.get(link) else 0) + need.bytes }
}

// Every place is ahead of an asker who has none.
pub spec fn State.kept_from(self, asker: Asker, link: LinkId) -> Int {
  @line.entries().sum(((_, place)) => place.keeps(link, @line.row(asker)?.turn))
}

spec fn Place.keeps(self, link: LinkId, from_turn: Int?) -> Int {
  is_ahead = if from_turn is some(turn) { @turn < turn } else { true }
  if is_ahead and @need.route.has(link) { @need.bytes } else { 0 }
}

// However many line up behind a household, no room is kept from it on a link where it's first.
pub proof fn first_in_line_has_all_the_room(state: State, asker: Asker, link: LinkId) {
  require state.line.row(asker) is some(own) and every other: Asker {
    if state.line.row(other) is some(place) and place.need.route.has(link) {
      own.turn <= place.turn
    }
  }

  claim state.kept_from(asker, link) == 0
}

// Whatever a household is given, it leaves room for the piece of anyone who's ahead of it.
pub proof fn nobody_takes_kept_room(
  state: State,
  asker: Asker,
  other: Asker,
  route: Set<LinkId>,
  bytes: Int,
) {
  require state.has_room(asker, route, bytes)

  claim if state.line.row(other) is some(place)
      and place.turn < (state.line.row(asker)?.turn else place.turn + 1) {
    every link in route {
      if place.need.route.has(link) { place.need.bytes <= state.free_on(link) - bytes }
    }
  }
}
