// The terms and lemmas that prove the claims of `top_up`. Its loop is described in terms of the
// list of sources, which is then tied back to the State.
part of top_up

// Whether a source's route leads to it, and a neighbor really offers all that it's said to hold.
spec fn is_backed(state: State, download: Download, source: Source) -> Bool {
  state.leads(source.route.links, download.household, source.neighbor) and every piece: Int {
    if source.neighbor is some(member) and source.held.has(piece) {
      state.offers(member, download.file_id, piece)
    }
  }
}

spec fn is_measured(state: State, asker: Asker, sources: [Source]) -> Bool {
  choices.is_ranked(sources) and every source in sources {
    every bytes: Int {
      state.has_room(asker, source.route.links, bytes) == (bytes <= source.room_bytes)
    }
  }
}

// Whether they only differ in how busy they are.
spec fn is_same_offer(a: Source, b: Source) -> Bool {
  identical(a, Source { ..b, room_bytes: a.room_bytes, serving: a.serving })
}

spec fn are_same_offers(sources: [Source], earlier: [Source]) -> Bool {
  every source in sources {
    any was in earlier { is_same_offer(source, was) }
  }
    and every was in earlier {
      any source in sources { is_same_offer(source, was) }
    }
}

// Whether all that has happened is that the household was given some assignments.
spec fn only_added(download: Download, before: State, after: State, now: Moment) -> Bool {
  after.has_same_mesh(before)
    and every link: LinkId { after.counted_on(link) >= before.counted_on(link) }
    and every link: LinkId {
      after.kept_from(download.asker(), link) >= before.kept_from(download.asker(), link)
    }
    and every id: Text {
      identical(after.assignments.row(id), before.assignments.row(id))
        or (before.assignments.row(id) is none
          and after.assignments.row(id) is some(row)
          and row.household == download.household
          and now < row.expires_at)
    }
}

spec fn has_candidate(sources: [Source], piece: Int, bytes: Int) -> Bool {
  opaque
  choices.has_keeper_for(sources, piece, bytes)
    or any source in sources { choices.is_candidate(source, piece, bytes) }
}

spec fn can_send(state: State, asker: Asker, source: Source, piece: Int, bytes: Int) -> Bool {
  source.held.has(piece) and state.has_room(asker, source.route.links, bytes)
}

spec fn is_passed_over(
  state: State,
  asker: Asker,
  sources: [Source],
  piece: Int,
  bytes: Int,
) -> Bool {
  opaque
  choices.has_keeper_for(sources, piece, bytes) or every source in sources {
    if choices.is_candidate(source, piece, bytes) and can_send(state, asker, source, piece, bytes) {
      any better in sources {
        choices.is_candidate(better, piece, bytes)
          and not can_send(state, asker, better, piece, bytes)
          and better.route.slowest_kbps > source.route.slowest_kbps
      }
    }
  }
}

spec fn is_settled(state: State, download: Download, sources: [Source], piece: Int) -> Bool {
  state.is_fetching(download.household, download.file_id, piece)
    or is_passed_over(state, download.asker(), sources, piece, download.bytes_of(piece))
}

proof fn choice_is_fair(
  state: State,
  asker: Asker,
  ranked: [Source],
  sources: [Source],
  piece: Size,
  bytes: Size,
) {
  require is_measured(state, asker, ranked), are_same_offers(ranked, sources)

  claim if choices.choose(ranked, piece, bytes) is not :ask(_) {
    is_passed_over(state, asker, sources, piece, bytes)
  }

  claim (choices.choose(ranked, piece, bytes) is :blocked) != has_candidate(sources, piece, bytes)
}

proof fn stays_settled(
  download: Download,
  before: State,
  after: State,
  now: Moment,
  sources: [Source],
  piece: Size,
) {
  require only_added(download, before, after, now), is_settled(before, download, sources, piece)

  claim is_settled(after, download, sources, piece)
}

// Whether what the list of sources says of this piece is true of the State.
spec fn is_told_truly(
  download: Download,
  state: State,
  now: Moment,
  sources: [Source],
  piece: Int,
) -> Bool {
  bytes = download.bytes_of(piece)
  (has_candidate(sources, piece, bytes) or download.is_blocked(state, now, piece))
    and if is_passed_over(state, download.asker(), sources, piece, bytes) {
      download.awaits_keeper(state, now, piece)
        or (download.has_to_wait(state, now, piece)
          and if has_candidate(sources, piece, bytes) {
            download.has_busy_source(state, now, piece)
          })
    }
}

proof fn sources_tell_truly(
  download: Download,
  state: State,
  now: Moment,
  sources: [Source],
  piece: Size,
) {
  require download.are_sources(state, now, sources)

  claim is_told_truly(download, state, now, sources, piece)

  prove every source in sources { is_seen_truly(download, state, now, source, piece) } by {
    true_source_is_seen_truly(download, state, now, source, piece)
  }
}

spec fn is_seen_truly(
  download: Download,
  state: State,
  now: Moment,
  source: Source,
  piece: Int,
) -> Bool {
  bytes = download.bytes_of(piece)
  is_ready = download.is_ready(state, now, source.neighbor, piece)
  can_send(state, download.asker(), source, piece, bytes) == is_ready
    and choices.is_candidate(source, piece, bytes)
      == (is_ready or download.is_busy(state, now, source.neighbor, piece))
    and (if choices.is_keeper_for(source, piece, bytes) {
      download.awaits_keeper(state, now, piece)
    })
    and source.route.slowest_kbps == download.speed_of(state, source.neighbor)
}

proof fn true_source_is_seen_truly(
  download: Download,
  state: State,
  now: Moment,
  source: Source,
  piece: Size,
) {
  require download.is_true_source(state, now, source)

  claim is_seen_truly(download, state, now, source, piece)

  bytes = download.bytes_of(piece)
  prove (bytes <= source.route.least_allowance) == state.allows(source.route.links, bytes)
}
