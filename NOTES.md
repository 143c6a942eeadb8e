# Notes

## Rules that must always hold
1. I'm only sent to a neighbor, keeper or not, for a piece that the neighbor has reported holding.
2. Nobody is sent to my house unless I've agreed to share.
3. The assignments that are outstanding on a link never add up to more than its allowance.
4. When my assignment expires or fails, its piece can be planned again, and its room on the links is
   free again, however many expire together. A late report never frees room twice.
5. Only I can say what I hold, whether I share and how much space I offer, except that all three end if
   an operator removes me. Only I can renew my assignments.
6. Only an operator describes the mesh, and only a librarian or an operator adds or removes a file.
7. A piece from the server is exactly the bytes that the librarian uploaded.
8. A village that has an operator always keeps one.
9. If I keep asking and lack only room, I get my turn, however much others ask or renew.
10. The files that I'm appointed to keep never add up to more than the space that I've offered.
11. A keeper that's switched off, or gets no further, never stops me from finishing.
12. A renewal never shortens my time, and never brings back an assignment that has ended.
13. I can stop sharing at any time, and a librarian can remove a file, even when the server's memory is
    full. README.md's known limits say where the machine stands in the way.

## Other rules
**Members**
- Nothing checks a name, even one that looks like an e-mail address. A login lasts 30 days.
- An operator may demote or remove any member, including another operator and themselves. Leaving,
  removal or demotion of the last operator gets 409 `last_operator`. Of two who dismiss each other at
  once, the second is no longer an operator, and is refused as such.
- Once a member has left or been removed, the name may join again, unplaced.

**Addresses**
- An address belongs to the first placed member who gives it, and anyone else gets 409 `address_taken`.
  Two addresses are the same if they have one host and port, however those are spelled.
- It stays mine if I stop sharing or am taken off the mesh, until I give another or leave. After I stop,
  no plan names it until I share again or leave.
- Giving an address needs a placement, or gets 403 `not_placed`. Stopping needs none.
- Older data may have an address for an unplaced member, or one address for two households. They keep
  it, but when either of the two stops sharing, no plan names it for the other.

**Choosing a source**
- The mesh is taken to send traffic by its fastest route, so no plan has a detour around a full link.
- A route costs the time that its links take to carry a piece. The server is a source like any other,
  so it's asked where it's cheaper than every neighbor. A tie goes to the least busy neighbor.
- If the cheapest source's route is full, or it's a neighbor who is still fetching the piece, the next
  cheapest is asked, unless its slowest link is slower. Then the piece waits, and a household may be
  told to.
- A piece's rarity counts the copies that the household may ask for, and those that such neighbors have
  been assigned, whether or not they're waited for. A tie goes to the lower number.
- A household with no chain of links to the server gets no plan, but 409 `no_route`.

**Whom nobody waits for**
- Nobody waits for a *stalled* household, keeper or not, until it reports a new piece of any file. A piece
  is new only if that household has never reported it before. A household is stalled when:
  - one of its assignments expires or fails;
  - it drops a piece of a file that it keeps, even if the same report has a new piece;
  - its plans for a file that it keeps have earned it over an hour at work with no new piece of that
    file. Time in which it doesn't ask isn't counted, and the hour then starts again;
  - it renews an assignment for a file that it's stuck on (see Renewals).
- Nobody waits for a household to fetch a piece that it has ever dropped after reporting it.
- I don't wait for a neighbor that I'm avoiding or can't reach, for a copy that I've reported bad, or for
  a piece that's larger than an allowance between us.

**Taking turns**
- A plan that says `wait`, but would have had a piece if the links had room, takes a place in line for
  that household and file. Waiting for a keeper or a neighbor who's still fetching takes none, and nor
  does a piece that's larger than a link's whole allowance.
- Room for that piece on its route is kept for each place, oldest first, as it comes free. Nobody
  behind it, or not in line, is assigned that room. Any other room goes to whoever asks first, and
  nothing is withdrawn to make room. Kept room isn't outstanding, and never makes a plan `blocked`.
- A place ends when it's given a piece, when it no longer lacks only room, or after 60 seconds without
  asking. Asking again doesn't move it back, and it outlasts a restart.
- A place stays on its links, or some of them, while its piece or else another could come that way.
  Otherwise it moves to the route of the piece that it would now be given, and keeps its turn.
- What a place lacks is worked out afresh as anyone's plan begins. That's done for the asker's own
  place and for the oldest ones: about 80 with 30 sharers, and 5 with 500 sharers and 500 links. One
  further back may keep its old room until it next asks, or its minute is up.

**Keepers**
- Everyone's offer starts at 0, and may be up to 2^50 bytes. More than 0 from a member who isn't
  sharing gets 409 `not_sharing`.
- A file may have several keepers. Its whole size counts against each one's offer, whatever is already
  held, or the answer is 409 `no_space`. Appointing a keeper again changes nothing.
- An appointment only ends when a librarian ends it, its file is removed, or its keeper's offer is
  lowered or ends. Lowering an offer ends the newest appointments until the rest fit. An offer ends when
  its member stops sharing, leaves or is removed.
- A keeper that isn't stalled is at work on a file while it has an outstanding assignment for it, and for
  60 seconds after, as its keeper, it reports a new piece of it or gets a plan for it that says `fetch` or
  `wait`.
- A kept file is `stocked` if nothing is missing, else `working` if its keeper is at work, else `idle`.
- Other households wait for a keeper at work for every piece that it lacks, assigned to it yet or not.
  For such a piece they're only sent to a source that's cheaper than the keeper, or to a neighbor that
  costs the same, however fast the other routes are. A file's own keepers wait for each other only as
  any neighbors do.
- Those costs include complaints. With several keepers the cheapest sets the limit, and among the
  sources within it the choice is the usual one, in which the keeper's own route plays no part.
- `GET /keepers` compares names byte by byte, and shows a `node` of null for a keeper that's off the
  mesh.

**Expiry and failures**
- An assignment lasts five minutes, and twice the time that its busiest link needs for all that was then
  assigned on it. A piece that's reported after it expires is held, but isn't counted as traffic.
- What expired while the server was off is ended as it starts, before it answers anyone.
- For an hour after its latest `expires_at`, that household's first report of the failure gets 204, and
  teaches and counts as a timely one does, on the links that still exist. It ends no newer assignment.
  A repeat, a later report, or one about a withdrawn assignment or a removed file or member gets 404.
- After `unreachable`, that household avoids the neighbor for 5 minutes, doubling with each outage up
  to 160, until the neighbor delivers. For the others, its cost is multiplied by one more than the
  number of households avoiding it.
- Each `unreachable` from a neighbor starts that time again for those that have failed the household
  since its last new piece, if it's still avoiding them. So it gets to the server though many are off.
- After `bad_piece`, that household never asks that neighbor for that piece again. Only that copy is
  ruled out, and only for that household, so if a neighbor has lost a file and doesn't say so, everyone
  fails once for each piece.
- After `bad_piece` from the server, that household only asks it for that piece again if no neighbor
  that it may ask holds the piece, by a route whose allowance is large enough.
- `unreachable` isn't held against the server, and an expiry isn't held against a source.

**Renewals**
- A renewed assignment lasts as a new one would from that moment, by its links' present speeds and all
  that's now assigned on them, unless it already ran later. Nothing else about it changes, not even its
  age among the others. A renewal ignores an idempotency key.
- An assignment is in *overtime* after the `expires_at` that its plan first gave it. Past an hour of that,
  a renewal *gives way* if it holds up another household's place: it gets 200 with its time unchanged.
- An assignment *holds up* a place that lacks room on one of its links, counting the room that's kept for
  those ahead. If that place is its own household's, the same goes for that place's links and those
  behind it.
- A household that gives way keeps its own places, but gets no second hour for those that are ahead of
  one that it held up. The piece that each of them is given gives way from the start.
- A household is *stuck* on a file once its assignments for it have been in overtime for over an hour in
  all, counted at each renewal, with no new piece of that file. Until it reports one, each renewal for
  that file gives way as if it were an hour late.

**Changes under way**
- An outstanding assignment is withdrawn if its neighbor stops sharing or drops the piece, either
  household moves or leaves, or its file or one of its links is removed. One that has already expired
  isn't, so its failure can still be reported.
- Lowering an allowance withdraws the newest assignments on the link until the rest fit.
- Adding a link only affects later assignments, and changing a speed only those and later renewals.
  Removing a link erases its figures.
- Stopping sharing, leaving, moving, changing a link, and removing a link, a file or a member may be saved
  in several steps. The reply waits for the last, and so do other changes, except to accounts and
  uploads. A list may show it half done. One that's cut off is finished at the next start or change.
- Leaving and removing a member work when memory is full, as stopping sharing and removing a file do.

**Files**
- A file can't be empty or be changed, and no two have one name. An upload ignores idempotency keys,
  so a repeat of one that was saved gets 409 `name_taken`.
- A removed file is gone at once, and its room comes back within moments. The room of its expired
  assignments comes back when their hour is up.
- An upload is dropped after a day, or an hour without a new batch of pieces (64 of them, or 4 MiB if
  that's less).
