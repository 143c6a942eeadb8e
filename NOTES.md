# Notes

## Open questions for the owner
- **Should a household get a second hour of overtime while the same neighbor is still in line?** It
  doesn't (see Renewals). Otherwise each file that it has ahead in line could take the room for an hour
  of its own, and that neighbor's turn wouldn't come "soon after" the first.
- **Should a new link still get 201?** It does, and a changed one gets 200. The ticket's last case has
  200 for `PUT /links/hill/farm`, which is taken to be a link that's already there.

## Rules that must always hold
1. I'm only sent to a neighbor for a piece that the neighbor has reported holding.
2. Nobody is sent to my house unless I've agreed to share, and I can take that back at any time, even
   when the server's memory is full.
3. The assignments that are outstanding on a link never add up to more than its allowance.
4. When my assignment expires or fails, its piece can be planned again, and its room on the links is
   free again, however many expire together. A late report never frees room twice.
5. Only I can say what I hold and whether I share, except that both end if an operator removes me.
   Only an operator describes the mesh, and only a librarian or an operator adds or removes a file.
6. A piece from the server is exactly the bytes that the librarian uploaded.
7. A village that has an operator always keeps one.
8. If I keep asking and lack only room, I get my turn, however much others ask or renew.
9. The files that I'm appointed to keep never add up to more than the space that I've offered, and
   only I can offer it.
10. A keeper that's switched off, or gets no further, never stops me from finishing.
11. Nobody is sent to a keeper for a piece until it has reported holding it.
12. Only I can renew my assignments.
13. A renewal never shortens my time, and never brings back an assignment that has ended.
14. A librarian can remove a file, even when the server's memory is full.

## Other rules
**Members**
- Nothing checks a name, even one that looks like an e-mail address. A login lasts 30 days.
- An operator may change the role of any member, or remove any, including another operator and
  themselves. Leaving, removal or demotion of the last operator gets 409 `last_operator`. Of two who
  dismiss each other at once, the second is no longer an operator, and is refused as such.
- Nobody checks a household's reports. False ones are believed, and add to the traffic figures.
- Leaving and removing a member work when memory is full, like stopping sharing and removing a file. A
  full server with under 112 MB in all has too little to check a password, so leaving gets 503 there. At
  32 MB or less, the others sometimes do too.
- Being removed by an operator has every effect of leaving, so the name may join again, unplaced.

**Addresses**
- An address is one member's, and anyone else who gives it gets 409 `address_taken`. Two addresses are
  the same if they have one host and port, however those are spelled.
- Nobody vouches for an address, so it belongs to the first placed member who gives it. A member could
  still give another port or name of my machine.
- It stays mine after I stop sharing, and no plan names it, until I share again or leave.
- Giving an address needs a placement, or gets 403 `not_placed`. Stopping needs none, and being taken
  off the mesh leaves my address mine. A stranger who gave one before this rule keeps it until removed.
- Households that gave one address before this rule may keep it, but when either stops sharing, no
  plan names it for the other.

**Choosing a source**
- The mesh is taken to send traffic by its fastest route, so no plan has a detour around a full link.
- An allowance limits the bytes that are assigned across a link at one time, in both directions
  together. It isn't a budget for a day.
- A route costs the time that its links take to carry a piece. The server is a source like any other,
  so it's asked where it's cheaper than every neighbor. A tie goes to the least busy neighbor.
- If the cheapest source's route is full, or it's a neighbor who is still fetching the piece, the next
  cheapest is asked, unless its slowest link is slower. Then the piece waits, and a household may be
  told to.
- A piece's rarity counts the copies that the household may ask for, including those that neighbors
  are still fetching. A tie goes to the lower number.
- A household with no chain of links to the server gets no plan, but 409 `no_route`.

**Taking turns**
- A plan that says `wait`, but would have had a piece if the links had room, takes a place in line for
  that household and file. Waiting for a neighbor who's still fetching takes none, and nor does a
  piece that's larger than a link's whole allowance.
- Room for that piece on its route is kept for each place, oldest first, as it comes free. Nobody
  behind it, or not in line, is assigned that room. Any other room goes to whoever asks first, and
  nothing is withdrawn to make room.
- A place ends when it's given a piece, when it no longer lacks only room, or after 60 seconds without
  asking. Asking again doesn't move it back, and it outlasts a restart.
- A place stays on its links, or some of them, while its piece or else another could come that way.
  Otherwise it moves to the route of the piece that it would now be given, and keeps its turn.
- What a place lacks is worked out afresh as anyone's plan begins. That's done for the asker's own
  place and for the oldest ones: about 80 with 30 sharers, and 5 with 500 sharers and 500 links. One
  further back may keep its old room until it next asks, or its minute is up.
- Kept room isn't outstanding, and never makes a plan `blocked`.

**Keepers**
- Everyone's offer starts at 0, and may be up to 2^50 bytes. More than 0 from a member who isn't
  sharing gets 409 `not_sharing`.
- Lowering an offer ends the newest appointments until the rest fit. Stopping sharing, leaving or being
  removed ends the offer and them all. Moving, or being taken off the mesh, ends none.
- Only a librarian or an operator appoints a keeper, and a file may have several. Its whole size
  counts against the offer, whatever is already held, or the answer is 409 `no_space`. A repeat
  changes nothing.
- Removing a file ends its appointments. Starting or ending one changes nobody's holdings or
  assignments.
- A keeper is at work on a file while it has an outstanding assignment for it, and for 60 seconds after,
  as its keeper, it reports a new piece of it or gets a plan for it that says `fetch` or `wait`.
- After an expiry or a failure, or dropping a piece of a file that it keeps, it's at work on nothing
  and nobody waits for it, until it reports a new piece of any file. One in the report that drops
  doesn't count.
- If the time at work that its plans for a file have earned it passes an hour, with no new piece of that
  file, that counts as an expiry, and the hour starts again. Time in which it doesn't ask isn't counted.
- A kept file is `stocked` if nothing is missing, else `working` if its keeper is at work, else `idle`.
- `GET /keepers` compares names byte by byte, and shows a `node` of null for a keeper that's off the
  mesh.

**Waiting for a keeper**
- Other households wait for a keeper at work for every piece that it lacks, assigned to it yet or not.
  For such a piece they're only sent to a source that's cheaper than the keeper, or to a neighbor that
  costs the same, however fast the other routes are. Waiting for a keeper takes no place in line.
- Those costs include complaints. With several keepers the cheapest sets the limit, and among the
  sources within it the choice is the usual one, in which the keeper's own route plays no part.
- Nobody waits for a keeper that they're avoiding or can't reach, or for a piece that it has dropped,
  that they've reported bad from it, or that's larger than an allowance between them.
- A file's keepers, at work or not, wait for each other only as any neighbors do. A piece that a keeper
  lacks counts toward rarity only once it's assigned.

**Expiry and failures**
- Unless it's renewed, an assignment lasts five minutes, and twice the time that its busiest link needs
  for all that was then assigned on it. A piece that's reported later is held, but isn't counted as
  traffic.
- What expired while the server was off is ended as it starts, before it answers anyone.
- For an hour after `expires_at`, that household's first report of the failure gets 204, and teaches
  and counts as a timely one does. It ends no newer assignment. A repeat, a later report, or one about
  a withdrawn assignment or a removed file or member gets 404.
- Only an outstanding assignment is withdrawn. So one that has expired can still be reported after its
  neighbor stops sharing, a household moves or a link is removed. It counts on the links that exist.
- After `unreachable`, that household avoids the neighbor for 5 minutes, doubling with each outage up
  to 160, until the neighbor delivers. For the others, its cost is multiplied by one more than the
  number of households avoiding it.
- Each `unreachable` from a neighbor starts that time again for those that have failed the household
  since its last new piece, if it's still avoiding them. So it gets to the server though many are off.
- After `bad_piece`, that household never asks that neighbor for that piece again, nor waits for it
  to fetch a new copy. Only that copy is ruled out, and only for that household, so if a neighbor has
  lost a file and doesn't say so, everyone fails once for each piece.
- After `bad_piece` from the server, that household only asks it for that piece again if no neighbor
  that it may ask holds the piece, by a route whose allowance is large enough.
- `unreachable` isn't held against the server, and an expiry isn't held against anyone.
- Nobody waits for a household whose assignment expired or failed, until it reports a new piece.
- A piece is new only if that household has never reported it before.
- Once a household has dropped a piece that it had reported, nobody waits for it to fetch that piece
  again. That copy still counts toward rarity, and it's a source whenever it holds the piece.

**Renewals**
- A renewed assignment lasts as a new one would from that moment, by its links' present speeds and all
  that's now assigned on them, unless it already ran later. It can be renewed again.
- It keeps its id, piece, source and room, and its age among the others. The hour for reporting its
  failure runs from its new time.
- Renewing anything but the caller's own outstanding assignment gets 404. An idempotency key is ignored.
- A renewal adds to no traffic figure, isn't a new piece, and doesn't start a keeper's 60 seconds.
- An assignment is in *overtime* after the `expires_at` that its plan first gave it. Past an hour of that,
  a renewal *gives way* if it holds up another household's place: it gets 200 with its time unchanged.
- An assignment *holds up* a place that lacks room on one of its links, counting the room that's kept for
  those ahead. If that place is its own household's, the same goes for that place's links and those
  behind it.
- A household that gives way keeps its own places. But for each that's ahead of one that it held up, the
  piece that it's given gives way from the start, as if it were already an hour late.
- A household is *stuck* on a file once its assignments for it have been in overtime for over an hour in
  all, counted at each renewal, with no new piece of that file. Until it reports one, each renewal for
  that file gives way to the line as above, and counts as an expiry in that nobody waits for it.

**Changes under way**
- An assignment is withdrawn if its neighbor stops sharing or drops the piece, either household moves
  or leaves, or its file or one of its links is removed. Reporting its failure then gets 404.
- Stopping sharing, leaving, moving, changing a link, and removing a link, a file or a member may be saved
  in several steps. The reply waits for the last, and so do other changes, except to accounts and
  uploads. A list may show it half done. One that's cut off is finished at the next start or change.
- Lowering an allowance withdraws the newest assignments on the link until the rest fit.
- Adding a link only affects later assignments, and changing a speed only those and later renewals.
  Removing a link erases its figures.

**Files**
- A file can't be empty or be changed, and no two have one name. An upload ignores idempotency keys,
  so a repeat of one that was saved gets 409 `name_taken`.
- A removed file is gone at once, even when the server is full, and its room comes back within moments.
  The room of its expired assignments comes back when their hour is up.
- An upload can't be resumed. It's dropped after a day, or an hour without a new batch of pieces (64
  of them, or 4 MiB if that's less).
