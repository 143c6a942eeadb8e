// The places in line, and the room that's kept for them. line.stet decides who has one.
part of state

// A file and a household.
pub type Asker = (Text, Text)

// The piece that a household would be given if the links had room, and the links that it would
// cross.
pub data Need { piece: Size, bytes: Size, route: Set<LinkId> }

// A place ends if its household doesn't ask again within this time.
const time_to_ask = 60s

// An older place has a lower `turn`.
pub data Place { turn: Int, ends_at: Moment, need: Need }

pub data PlaceIndexes { turn: store.Index<Int>, ends_at: store.Index<Moment> }

pub PlaceIndexes is store.Indexes<Asker, Place> {
  fn add_keys(edit self, _asker: Asker, place: Place) {
    @turn.add_unique(place.turn)
    @ends_at.add(place.ends_at)
  }
}

fn State.last_turn(self) -> Int {
  @line.all_by(it => it.turn).reversed().limit(1).values().first()?.turn else 0
}

pub fn State.take_place(edit self, asker: Asker, take need: Need, now: Moment) {
  @line.insert(asker, Place { turn: @last_turn() + 1, ends_at: now + time_to_ask, need })
}

pub fn State.renew_place(edit self, asker: Asker, now: Moment) {
  _ = @line.update(asker, place => { place.ends_at = now + time_to_ask })
}

// A need of none ends the place.
pub fn State.set_need(edit self, asker: Asker, take need: Need?) {
  place = @line.get(asker) else panic("only a place has a need")
  changed = need else return @line.remove(asker)
  if changed != place.need { @line.put(asker, Place { ..place, need: changed }) }
}

pub fn State.end_silent_places(edit self, now: Moment) {
  for asker in @line.all_by(it => it.ends_at).through(now).keys() { @line.remove(asker) }
}

// Returns the bytes on each link that are kept for those who are ahead of this asker.
pub fn State.kept_room(self, asker: Asker) -> Map<LinkId, Int> {
  claim every link: LinkId { (result.get(link) else 0) == @kept_from(asker, link) }

  turn = @line.get(asker)?.turn
  var kept = Map<LinkId, Int>()
  for (_, place) in @line.all().to_list() {
    if turn is some(own) and own <= place.turn { continue }
    for link in place.need.route { kept.get_or_insert(link, 0) += place.need.bytes }
  }

  kept
}

// Every place is ahead of an asker who has none.
pub spec fn State.kept_from(self, asker: Asker, link: LinkId) -> Int {
  @line.entries().sum(((_, place)) => place.keeps(link, @line.row(asker)?.turn))
}

spec fn Place.keeps(self, link: LinkId, from_turn: Int?) -> Int {
  is_ahead = if from_turn is some(turn) { @turn < turn } else { true }
  if is_ahead and @need.route.has(link) { @need.bytes } else { 0 }
}
