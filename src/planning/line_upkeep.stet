// Who has a place in line: a household whose plan is empty, and would have a piece if the links had
// room.
import ../catalog { File, FileId }
import ./download { Activities, Download, are_activities, activities_of }
import ../mesh { LinkId }
import ./choices { Source }
import ../state { Asker, Need, State }

// Ends the places that are silent or no longer lack only room, and moves the rest to the links that
// they now need. Almost any change can affect a place, so this is worked out as each plan begins.
pub fn review(edit state: State, asker: Asker, now: Moment) {
  state.end_silent_places(now)
  var askers = state.line.all_by(it => it.turn).limit(places_to_review(state)).keys()
  if state.line.has(asker) { askers.push_unique(asker) }
  for file, group in askers.group_by(((file, _)) => file) {
    activities = activities_of(state, file, now)
    for (_, household) in group {
      state.set_need((file, household), current_need(state, household, file, activities, now))
    }
  }
}

// Reviewing a place takes a step for each link and sharer, and about 16 more, while all other
// writers wait. So a place far back in a long line is only reviewed when its own household asks.
fn places_to_review(state: State) -> Int {
  4096.ceil_div(16 + state.links.size() + state.sharers.size())
}

// A household with an empty plan gets in line before its pieces are assigned, and `State.assign`
// takes it out again. So it only stays there if it has to wait.
pub fn join(edit state: State, download: Download, sources: [Source], wanted: [Size], now: Moment) {
  asker = download.asker()
  if state.line.has(asker) { return state.extend_place(asker, now) }
  if not state.assignments_of(download.household, download.file_id).is_empty() { return }
  need = first_need(download.file, copy sources, wanted, _ => true) else return
  state.take_place(asker, need, now)
}

// A place stays on its links for as long as some piece could come by them. If it followed the
// rarest piece or the least busy neighbor, others could keep moving it away from the room that came
// free.
fn current_need(
  state: State,
  household: Str,
  file_id: FileId,
  activities: Activities,
  now: Moment,
) -> Need? {
  proved require are_activities(state, file_id, activities)

  was = state.line.get((file_id, household))?.need else panic("only a place is reviewed")

  // A household that would be refused a plan lacks more than room.
  download = Download.of(state, household, file_id) catch _ { return none }
  file = download.file
  sources = download.sources_given(state, now, activities)
  held = state.held_by(household, file_id)
  var missing = held.complement(file.piece_count()).list()
  if not held.has(was.piece) { missing.insert(0, was.piece) }
  if first_need(file, sources, missing, route => was.route.has_all(route)) is some(need) {
    return need
  }

  wanted = choices.rarest_first(choices.count_copies(sources, file.piece_count()), held)
  first_need(file, sources, wanted, _ => true)
}

// Returns the first of these pieces that would be assigned, if some routes were idle and the rest
// full.
fn first_need(
  file: File,
  take sources: List<Source>,
  pieces: [Size],
  is_idle: fn(Set<LinkId>) -> Bool,
) -> Need? {
  for edit source in sources {
    source.room_bytes = if is_idle(source.route.links) { source.route.least_allowance } else { 0 }
  }

  choices.rank(edit sources)
  left = choices.left_to_keepers(sources, file.piece_bytes)
  for piece in pieces {
    if left.has(piece) { continue }
    bytes = file.size_of(piece)
    :ask(at) = choices.choose(sources, piece, bytes) else continue
    return Need { piece, bytes, route: sources[at].route.links }
  }

  none
}
