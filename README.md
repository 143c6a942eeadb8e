# Sharing downloads across a mesh

An HTTP file server for a village network. It sends each household to its neighbors for the pieces
of a file, so that the slowest radio links are spared. In its test, thirty households behind one
slow link fetch a 10 MB file at once, and that link carries 10 MB in place of 300.

## Running it

    stet build
    OPERATOR_NAME=olga OPERATOR_PASSWORD='a long password' tmp/main

It listens on `HOST` (127.0.0.1) and `PORT` (8080), and keeps its data in `DATA` (data/). The other
two settings make the first operator. It speaks plain HTTP, so put a TLS proxy in front of it if the
radios can be overheard, and set `STET_BEHIND_PROXY=https`. In another shell:

```sh
url=http://127.0.0.1:8080
field() { python3 -c 'import json, sys; print(json.load(sys.stdin)[sys.argv[1]])' "$1"; }
token() { curl -s $url/$1 --json "{\"name\":\"$2\",\"password\":\"a long password\"}" | field token; }
call() { curl -s -w '\n' -H "Authorization: Bearer $1" -X "$2" "$url$3" "${@:4}"; }
olga=$(token login olga) ann=$(token join ann) bo=$(token join bo)

# The operator describes the mesh, in which this service is the node "server", and uploads a file.
call $olga PUT /links/server/hill --json '{"kbps": 256, "allowance_bytes": 3000000}'
call $olga PUT /links/hill/farm --json '{"kbps": 20000, "allowance_bytes": 8000000}'
call $olga PUT /members/ann/node --json '{"node": "hill"}'
call $olga PUT /members/bo/node --json '{"node": "farm"}'
file=$(call $olga POST '/files?name=spec.md' --data-binary @SPEC.md | field id)

# Ann agrees to share, and gets the file's one piece from the server.
call $ann PUT /me/sharing --json '{"address": "http://10.0.0.7:8000"}'
call $ann POST /files/$file/plan
call $ann GET /files/$file/pieces/0
call $ann POST /files/$file/holdings --json '{"pieces": [0]}'

# Bo is sent to Ann, and the slow link is spared.
call $bo POST /files/$file/plan
call $bo POST /files/$file/holdings --json '{"pieces": [0]}'
call $bo GET /links
```

## Stocking a file

Where few households share, a librarian can have a machine that's always on fetch a file once, for
everyone behind the slow link. That member is the file's *keeper*. In the same shell:

```sh
# The school shares, and offers space. Olga appoints it to keep a file.
school=$(token join school)
call $olga PUT /members/school/node --json '{"node": "hill"}'
call $school PUT /me/sharing --json '{"address": "http://10.0.0.9:8000"}'
call $school PUT /me/keeping --json '{"space_bytes": 50000000000}'
notes=$(call $olga POST '/files?name=notes.md' --data-binary @NOTES.md | field id)
call $olga PUT /files/$notes/keepers/school

# The school learns what to fetch, and plans it. Bo is told to wait.
call $school GET /me/keeping
call $school POST /files/$notes/plan
call $bo POST /files/$notes/plan

# Once the school has reported the piece, Bo is sent there, and the file is stocked.
call $school GET /files/$notes/pieces/0
call $school POST /files/$notes/holdings --json '{"pieces": [0]}'
call $bo POST /files/$notes/plan
call $olga GET /keepers
```

An appointment fetches nothing by itself. The keeper's machine reads `GET /me/keeping` now and then,
and fetches each file that isn't `stocked` as any household does. Others only wait for it while it's
`working`, so if it's switched off, they go on once its assignments expire, or in a minute if it has
none. If it keeps renewing them and gets no new piece, they go on after about an hour.

## What a household does

1. Ask for a plan. It has up to eight assignments, each with a `piece`, its `sha256`, a `neighbor`, a
   `path` and an `expires_at`.
2. Fetch `path` from the `neighbor`'s address, **without your token**. If `neighbor` is null, fetch it
   from this server, with your token. If it's slow, renew the assignment (see below).
3. If the hash matches, add the piece to your holdings, which completes the assignment. Otherwise
   report the failure: `unreachable`, or `bad_piece` if the piece was missing or damaged. The server
   answers 503 for a piece that's missing or damaged on its disk. Report within an hour after
   `expires_at`, or nothing is learned. It's quickest to give up on a silent neighbor after some
   seconds, and report the rest of its assignments without trying them.
4. Ask again, until the `status` is `complete`. At `wait`, pause a few seconds first, but less than
   a minute, or you lose your place in line. At `blocked`, a link's whole allowance is smaller than a
   piece, and the operator has to raise it.

A household that shares serves the same paths at its own address. That program isn't part of this
one, but test/thirty_households.py has a small one.

## When a piece is slow

In heavy rain, a piece may still be arriving when its assignment expires. Its room is then handed out
again, and it isn't counted as traffic. So about a minute before `expires_at`, ask for more time with
`POST /assignments/:id/renewal`, which has no body. Do that for each assignment that you're still
fetching, or that's waiting behind one that you are. Don't renew for a source that has gone silent, but
report its failure.

- **200** has the `expires_at` to go by now, which is never earlier than before. It's usually what a new
  assignment would get: five minutes, and twice the time that the busiest link needs for all that's
  assigned on it. Renew again as that time comes near.
- **404** means that the assignment has ended, or isn't yours. Still report the piece if it arrives, and
  ask for a plan.

Once an assignment is an hour past its first time, it gets no more while another household is in line
for its room, or for room that's kept for you while you wait for it. Nor do the pieces that you were in
line for ahead of that household. If you run an hour late in all with no new piece of a file, that goes
for all your assignments for it, and your neighbors stop waiting for you.

## Routes

| Who | Route | |
|-|-|-|
| Anyone | `POST /join`, `POST /login` | `{name, password}` gives a bearer `token` |
| Any member | `GET /me`, `POST /logout`, `DELETE /me` | Leaving takes `{password}` |
| | `DELETE /me/sharing` | Also ends your offer of space, and your appointments |
| | `PUT /me/keeping` | `{space_bytes}`. More than 0 needs you to be sharing |
| | `GET /me/keeping` | `{space_bytes, used_bytes, files}`, each with `id`, `name`, `missing` and `state` |
| | `GET /files`, `GET /files/:id` | Pass a page's `next` as `?from=` |
| | `GET /links` | Slowest first, with the traffic of each |
| A placed household | `PUT /me/sharing` | `{address}`, which can't be another member's |
| | `GET`, `PUT`, `POST /files/:id/holdings` | `{pieces}`. PUT replaces, and POST adds |
| | `POST /files/:id/plan` | Keeps what's outstanding, and adds the rarest pieces next |
| | `GET /files/:id/pieces/:piece` | Only while the plan names the server for it |
| | `POST /assignments/:id/failure` | `{reason}` |
| | `POST /assignments/:id/renewal` | Gives `{expires_at}`, the time to go by now |
| Librarian | `POST /files?name=&piece_bytes=` | The body is the file |
| | `DELETE /files/:id` | |
| | `PUT`, `DELETE /files/:id/keepers/:name` | The whole file has to fit in that member's offer |
| | `GET /keepers` | Everyone who offers space, with their `name`, `node` and files |
| Operator | `PUT`, `DELETE /links/:a/:b` | `{kbps, allowance_bytes}`. A new link gets 201, and a changed one 200 |
| | `GET /members` | In pages, like the files |
| | `DELETE /members/:name` | As if the member had left |
| | `PUT`, `DELETE /members/:name/node` | `{node}` lets a household in |
| | `PUT /members/:name/role` | `{role}`: `household`, `librarian` or `operator` |

An operator may do all that a librarian may, and may demote or remove anyone but the last operator.
A piece is 256 KiB unless `piece_bytes` says otherwise, from 1 KiB to 1 MiB. A file has at most
16,384 pieces, so the largest is 16 GiB.

A link's allowance is the most that may be assigned across it at one time, in both directions together.
Make it more than eight
pieces, so that one plan can't fill it, but no more than it carries in a few minutes. A household has
a plan for each file that it's fetching, and those that find a link full take turns, a piece at a time.
A link's `spared_bytes` would have crossed it had they come from the server, and didn't. Its
`added_bytes` are the part of its `carried_bytes` that only crossed it because a neighbor sent them.

## What's proved, and what isn't

**Proved,** for requests that don't panic and that the server has room to save, and taking the store
library's word for how its tables behave. That a full server still has room to stop sharing or remove a
file or a member, and that no backlog is too much for a request, are only tested. So is that each route
acts for its caller at the right time, and really goes on to stop the sharing or record the failure that
it's told of, to the last of its steps. Each item ends with where else its proof stops.

- **Consent and holdings.** After any request, an outstanding assignment only names a neighbor, keeper
  or not, who agrees to share and whose holdings include that piece. A placed household's report is
  saved as it was sent, unless it names a file or a piece that doesn't exist. A plan's reply has just
  that household's assignments for the file, each with its own piece, hash, path and neighbor's
  address. Signing in, and reading and writing the JSON, are only tested.
- **Addresses.** Stopping sharing ends by closing the member's address, and no plan names a closed
  address. That other spellings count as the same address, and that it only reopens when its member
  shares again or leaves, are only tested.
- **Allowances.** After any request, the assignments whose routes cross a link add up to no more than
  its allowance. Each is charged its piece's real size, on an unbroken chain of links from its
  household's node to its source's. That the path which was found is such a chain is checked on every
  call. That a route is found wherever there is one, and is the fastest, is only tested.
- **Planning again.** Making a plan ends every expired assignment and no other. A reported failure ends
  its assignment. Either frees its room. How long a new assignment lasts is only tested.
- **What a plan has.** It has every piece that the household lacks, unless:
  - it has eight already,
  - the household is waiting for a keeper to fetch that piece,
  - no holder that it may ask has room, or
  - the holders with room are behind a slower link than a *busy* source is. That's one who's fetching
    the piece and has never dropped it, or whose route is filled by assignments and by room kept for
    those ahead in line.

  Whom a failure rules out, that a drop is remembered for good, finding a route's slowest link, and that
  a whole download finishes, are only tested.
- **An empty plan** says `complete` just when nothing is missing. It only says `wait` if a missing piece
  has a keeper to wait for, or a source that's busy or being avoided. It only says `blocked` if every
  copy that the household may ask for, now or later, is behind too small an allowance.
- **Keepers' space.** After any request, the whole sizes of a member's kept files add up to no more
  than its offer. A file that fits is never refused for lack of space. Which appointments end, and what
  `GET /me/keeping` and `GET /keepers` show, are only tested.
- **Waiting for a keeper.** A household only waits for a keeper if it isn't one of that file's keepers
  itself, and the keeper isn't stalled, has an assignment for the file or some of its minute left, may
  be asked for the piece, and is behind a large enough allowance. For such a piece the planner only
  chooses a cheaper source, or a neighbor that costs the same. What stalls a keeper or starts its
  minute, that no keeper at work is overlooked, that a nearer source is still used, and that one which
  gets no further never stops a download, are only tested.
- **Late reports.** Reporting the failure of an assignment that has ended frees no room, and no report
  of a failure ends another assignment. That it's heard for an hour, and once, is only tested.
- **Renewals.** A household can renew its own outstanding assignments, and no others. A renewal never
  shortens the time, changes no other outstanding assignment, brings none back, and leaves the traffic
  and holdings alone. What the reply shows is only tested.
- **A renewal's time** is at least five minutes, and twice what its busiest link needs. It only falls
  short if another household is in line for one of its links or for one that its own household is, and
  then only if the assignment or its household's total for the file is over an hour late, or it's marked
  as having had its hour. An assignment that's itself over an hour late gets no more time while another
  household is in line for one of its links and needs more than is free there. Nor does it while its own
  household is, and another is behind that place on a link without room for both. Longer chains of
  places, which assignments are marked and that those give way, that a renewal gives no extra time,
  adding up a household's total, and that the total makes it give way or stops others waiting for it,
  are only tested.
- **Taking turns.** A new assignment leaves room on its links for the piece of every place that's ahead
  of that household, and no room is kept from the first in line on a link. Who gets a place, on which
  route, when it ends, and that a household which keeps asking gets its turn, however much others ask
  or renew, are only tested.
- **Order and choice.** The planner sorts the wanted pieces from rarest to commonest, with none left
  out. It only passes over a cheaper holder with room for one whose slowest link is faster. Counting
  the copies, costing the routes and that a plan follows those answers are only tested.
- **Traffic.** A report ends the assignments of its pieces. Completing one counts it once: as carried
  on its route, as spared on the links that only the server's route has, and as added on those that
  only its own has. A failure adds to none of those. That a report in time completes and doesn't just
  end them, that nothing else adds to the figures, and what `GET /links` shows, are only tested.

**Checked on every change:**

- Only a household sets its own consent and holdings, or closes or reopens its address, except that an
  operator who removes it ends them all. None gives another's address, or any before it's placed.
- Only a household's own report makes it avoid a neighbor or a copy. That nobody else can report its
  assignment as failed is only tested.
- Only an operator changes the mesh, and an operator's change always leaves the village an operator.
- Only a librarian or an operator changes the catalog. A listed file's pieces never change, and no
  change removes more than 256 pieces.
- A place in line is only taken by its own household, at the back, and keeps its turn while it lasts.
- Only a member offers its space, and only while it shares. Only a librarian or an operator appoints a
  keeper or ends another's appointment, and only a keeper's own requests start its minute at work.
- An assignment only changes by getting more time, from its own household and before it expires.
- No change expires more than 512 assignments, or removes more than 2,048 and eight for each household.
- An edit that takes several changes has the rights of whoever asked for it, and nothing is assigned or
  renewed until it's finished.

**Only tested:** everything else, including that the pieces make up the uploaded file, that a damaged
one gets 503, what's learned from failures, who may read what, and surviving crashes.
src/histories.tests plays random histories through the real routes, on a mesh with rings whose links
come and go, and compares every plan, traffic figure and kept file with a plain model's.
test/full_library.py empties a server whose memory is full. test/full_server.py stops sharing and removes
files and members on one that's full of assignments, and slow/full_and_expired.py once they've expired.
slow/largest_file.py uploads the largest file.

**Measured** on four cores. Plans are made one at a time, so those that come at once wait for each other.

| Village | Time | Script |
|-|-|-|
| 250 households in line for a film that 250 others are fetching, each asking every 3 s for 100 s | The median plan took 7 ms, and the longest 120 ms | test/busy_line.py |
| 500 households sharing a file of 16,384 pieces | A plan took about 25 ms | test/most_pieces.py |
| The same, with all of them in line | A plan took about 30 ms, and a renewal 7 ms | slow/long_line.py |
| 250 keepers of that file, and 250 households waiting | A plan took about 15 ms | test/many_keepers.py |
| 120,000 assignments that expired while the server was off | It started in 1.2 s, and then no request took over 10 ms. With 480,000 it started in 5.4 s | slow/power_cut.py |

A request that withdraws very many assignments takes longer: 2 s to stop sharing with 120,000 outstanding.
So does the first after the clock jumps past as many. With over about half a million, it may run out of
time and get an error, but its work is kept, and the next goes on from there.

A full server with under 112 MB in all has too little to check a password, so leaving gets 503 there. At
32 MB or less, stopping sharing and removing a file or a member sometimes do too. An upload can't be resumed.

To answer 503 for a damaged piece, src/routes/plans.stet makes one call to `server/blobs`, which this copy of
Stet compiles but doesn't document. The documented modules can't read a stored piece without sending it.

**Not checked at all:** that a household's reports are true, or that the address it gives is its own.
False reports add to the traffic figures.
A member can still have others sent to a house that doesn't share, by giving a port or a name of its
machine that no other member has.
