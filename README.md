# Sharing downloads across a mesh

This is an HTTP file server for a village whose houses are joined by radio links. When many households
fetch the same large file, the slowest link has to carry it again for each of them. This server cuts
each file into pieces, and sends a household to its neighbors for the pieces that they already have.
In its test, thirty households behind one slow link fetch a 10 MB file at once, and that link carries
10 MB in place of 300.

An *operator* describes the links and says where each household lives. A *librarian* uploads files.
A *household* asks for a *plan*, which is a short list of pieces and whom to ask for each.

## Running it

    stet build
    OPERATOR_NAME=olga OPERATOR_PASSWORD='a long password' tmp/main

The server listens on `HOST` (127.0.0.1) and `PORT` (8080), and keeps its data in `DATA` (data/). The
other two settings make the first operator. It speaks plain HTTP, so put a TLS proxy in front of it if
the radios can be overheard, and set `STET_BEHIND_PROXY=https`.

## An example

Start the server with no data, and paste this into another bash shell. It needs Python 3, and curl 7.82
or later. Each `# prints` comment says what to expect, and the other lines print nothing.

```sh
url=http://127.0.0.1:8080
show() { python3 -c "import json, sys; reply = json.load(sys.stdin); print(reply$1)"; }
call() { curl -s -H "Authorization: Bearer $1" -X "$2" "$url$3" "${@:4}"; }
token() { curl -s $url/$1 --json "{\"name\":\"$2\",\"password\":\"a long password\"}" | show '["token"]'; }
olga=$(token login olga) ann=$(token join ann) bo=$(token join bo)

# A slow link leads from this server to the hill, where Ann lives. A fast one goes on to Bo's farm.
call $olga PUT /links/server/hill --json '{"kbps": 256, "allowance_bytes": 3000000}' > /dev/null
call $olga PUT /links/hill/farm --json '{"kbps": 20000, "allowance_bytes": 80000000}' > /dev/null
call $olga PUT /members/ann/node --json '{"node": "hill"}'
call $olga PUT /members/bo/node --json '{"node": "farm"}'
news=$(echo 'Market day is Friday.' | call $olga POST '/files?name=news.txt' --data-binary @- | show '["id"]')

# Ann agrees to share. No neighbor has the file's one piece, so she gets it from the server.
call $ann PUT /me/sharing --json '{"address": "http://10.0.0.7:8000"}'
call $ann POST /files/$news/plan | show '["assignments"][0]["neighbor"]'  # prints None
call $ann GET /files/$news/pieces/0  # prints Market day is Friday.
call $ann POST /files/$news/holdings --json '{"pieces": [0]}'

# Bo is sent to Ann. Once he reports the piece, the slow link has been spared its 22 bytes.
call $bo POST /files/$news/plan | show '["assignments"][0]["neighbor"]'  # prints http://10.0.0.7:8000
call $bo POST /files/$news/holdings --json '{"pieces": [0]}'
call $bo GET /links | show '["links"][0]["spared_bytes"]'  # prints 22
```

Where few households share, a librarian can have a machine that's always on fetch a file once, for
everyone behind the slow link. That member is the file's *keeper*. Go on in the same shell:

```sh
# The school shares and offers space, and Olga appoints it to keep a file.
school=$(token join school)
call $olga PUT /members/school/node --json '{"node": "hill"}'
call $school PUT /me/sharing --json '{"address": "http://10.0.0.9:8000"}'
call $school PUT /me/keeping --json '{"space_bytes": 50000000000}'
menu=$(echo 'Lunch is soup.' | call $olga POST '/files?name=menu.txt' --data-binary @- | show '["id"]')
call $olga PUT /files/$menu/keepers/school

# While the school is fetching it, Bo is told to wait.
call $school POST /files/$menu/plan | show '["status"]'  # prints fetch
call $bo POST /files/$menu/plan | show '["status"]'  # prints wait

# Once the school has reported the piece, Bo is sent there.
call $school GET /files/$menu/pieces/0  # prints Lunch is soup.
call $school POST /files/$menu/holdings --json '{"pieces": [0]}'
call $bo POST /files/$menu/plan | show '["assignments"][0]["neighbor"]'  # prints http://10.0.0.9:8000
call $olga GET /keepers | show '["keepers"][0]["files"][0]["state"]'  # prints stocked
```

## What a household's program does

That program isn't part of this one, but test/thirty_households.py has a small one.

1. It asks for a plan. That has up to eight *assignments*, each with an `id`, a `piece`, its `sha256`, a
   `neighbor`, a `path` and an `expires_at`. Asking again keeps those that are outstanding.
2. It fetches `path` from the `neighbor`'s address, **without its token**. If `neighbor` is null, it
   fetches from this server, with its token. A household that shares serves the same paths.
3. If a piece is still on its way about a minute before `expires_at`, it renews the assignment, and any
   that are waiting behind that one. The reply has the time to go by. A 404 means that the assignment
   has ended, but the piece should still be reported if it arrives.
4. If the hash matches, it adds the piece to its holdings, which completes the assignment. Otherwise it
   reports `unreachable`, or `bad_piece` if the piece was missing or damaged, which is what a 503 from
   this server means. It's quickest to give up on a silent neighbor after some seconds, and report the
   rest of that neighbor's assignments without trying them.
5. It asks again, until the `status` is `complete`. At `wait` it pauses a few seconds first, but less
   than a minute, or it loses its place in line. At `blocked`, a link's whole allowance is smaller than
   a piece, and the operator has to raise it.

An appointment fetches nothing by itself. A keeper's program reads `GET /me/keeping` now and then, and
fetches each file that isn't `stocked` in the same way.

## Choosing allowances

A link's *allowance* is the most that may be assigned across it at one time, in both directions together.
Households that find a link full wait in line, and take turns a piece at a time.

Give a slow link more than eight pieces, so that one plan can't fill it, but no more than it carries in
a few minutes. Be generous with a fast link that leads to a slow one. Each household in line has room for
a piece kept along its whole route, for each file that it's waiting for. So the fast link needs room for
all of those, for the slow link's allowance, and for what neighbors send each other.

`GET /links` shows how it's going. A link's `spared_bytes` would have crossed it had they come from the
server, and didn't. Its `added_bytes` are the part of its `carried_bytes` that only crossed it because a
neighbor sent them.

## Routes

| Who | Route | |
|-|-|-|
| Anyone | `GET /healthz` | 200 while the server is up |
| | `POST /join`, `POST /login` | `{name, password}` gives a bearer `token` |
| Any member | `GET /me`, `POST /logout`, `DELETE /me` | Leaving takes `{password}` |
| | `DELETE /me/sharing` | |
| | `PUT /me/keeping` | `{space_bytes}` |
| | `GET /me/keeping` | `{space_bytes, used_bytes, files}`, each with `id`, `name`, `missing` and `state` |
| | `GET /files`, `GET /files/:id` | By name, 100 to a page. Pass a page's `next` as `?from=` |
| | `GET /links` | Slowest first, with the traffic of each |
| A placed household | `PUT /me/sharing` | `{address}` |
| | `GET`, `PUT`, `POST /files/:id/holdings` | `{pieces}`. PUT replaces, and POST adds |
| | `POST /files/:id/plan` | |
| | `GET /files/:id/pieces/:piece` | Only while the plan names the server for it |
| | `POST /assignments/:id/failure` | `{reason}` |
| | `POST /assignments/:id/renewal` | Has no body, and gives `{expires_at}` |
| Librarian | `POST /files?name=&piece_bytes=` | The body is the file |
| | `DELETE /files/:id` | |
| | `PUT`, `DELETE /files/:id/keepers/:name` | Starts or ends an appointment |
| | `GET /keepers` | Everyone who offers space, with their `name`, `node` and files |
| Operator | `PUT`, `DELETE /links/:a/:b` | `{kbps, allowance_bytes}`. A new link gets 201, and a changed one 200 |
| | `GET /members` | 200 to a page, in pages like the files' |
| | `DELETE /members/:name` | As if the member had left |
| | `PUT`, `DELETE /members/:name/node` | `{node}` places a household, which lets it in |
| | `PUT /members/:name/role` | `{role}`: `household`, `librarian` or `operator` |

An operator may do all that a librarian may. This server's own node is called `server`. A piece is
256 KiB unless `piece_bytes` says otherwise, from 1 KiB to 1 MiB. NOTES.md has the finer rules.

## Known limits

**Holding others up**
- Room that's kept for a slow link's line can starve a fast link. With the example's links but only 8 MB
  allowed on the fast one, thirty households at the farm fetched two files each. Another got 13 pieces of
  100 from its neighbor while the slow link carried an hour's worth. With 80 MB, it got all at once.
- Neighbors stop waiting for a keeper that's switched off once its assignments expire, and for one that
  gets no new piece at all after about an hour. But a keeper that's stuck on one file holds it up for as
  long as it gets pieces of another.
- A keeper that gets a piece every 56 minutes holds its neighbors to 25 pieces a day.
- A piece that's over an hour late loses its room if another household is in line for that, and then
  isn't counted as traffic when it arrives.
- If the server's clock is set back three hours, a silent keeper, place in line or assignment holds
  others up for three hours more.

**Trust**
- Nothing checks a household's reports. False ones are believed, and add to the traffic figures.
- Nothing checks that an address is its household's own. A member can have others sent to a house that
  doesn't share, by giving a port or a name of its machine that no other member has.

**Uploads**
- A file has at most 16,384 pieces, so the largest is 16 GiB.
- An upload ends with 408 after 60 seconds of silence, and can't be resumed.

**A full or busy server**
- With memory full, dropping very many pieces or lowering an offer may be refused. If the server has under
  112 MB in all, it then can't check a password, so leaving gets 503. At 32 MB or less, stopping sharing
  and removing a file or a member sometimes do too.
- A full disk refuses even stopping sharing.
- A request that withdraws very many assignments takes longer: 2 s to stop sharing with 120,000
  outstanding. So does the first after the clock jumps past as many. With over about half a million, it
  may run out of time and get an error, but its work is kept, and the next goes on from there.

**Building it**
- src/routes/plans.stet makes one call to `server/blobs`, which this copy of Stet compiles but says that
  it leaves out. The documented modules only read a stored piece as they send it, so without that call a
  piece that's damaged past its first 64 KiB would get a broken 200 in place of 503.

## What's proved, and what's only tested

`stet prove --thorough` checks the proofs, and `stet test --thorough --scripts` runs the tests.

**These are proved,** for requests that don't panic and that the server has room to save. The proofs take
the store library's word for how its tables behave.

- A plan only names a neighbor who agrees to share and has reported holding the piece.
- The assignments on a link never add up to more than its allowance. That each one's route really joins
  its household to its source is checked whenever a route is found.
- Making a plan ends every expired assignment and no other. Recording a failure ends that assignment
  and no other, and frees no room if it had already ended.
- A plan leaves out a missing piece only if it has eight already, the household is waiting for a keeper,
  no holder that it may ask has room, or those with room are behind a slower link than a busy source is.
- An empty plan says `complete` just when nothing is missing. It only says `blocked` if every copy that
  the household may ask for is behind too small an allowance.
- A new assignment leaves room on its links for everyone who's ahead in line.
- A keeper's files never add up to more than its offer, and one that fits is never refused for space.
- A household can renew only its own outstanding assignments, and that never shortens one or brings one
  back. One that's over an hour late gets no more time while another household is in line for more than
  is free on one of its links.
- Completing an assignment counts its piece once in the links' figures, and a failure isn't counted as
  carried or spared.

**Who may change what is checked on every change,** by src/state/rules.stet, and a change that breaks one
of those rules isn't saved. For example, only an operator changes the mesh, and only a household gives
its own consent.

**Everything else is only tested.** That includes:

- signing in, who may read what, and that each route acts for its caller and does what it's asked;
- that the fastest route is found, and that a plan has the rarest pieces from the cheapest sources;
- what's learned from failures, and when nobody waits for a keeper any longer;
- that a household which keeps asking gets its turn, and finishes its download;
- that the pieces make up the uploaded file, and that a damaged one gets 503;
- surviving crashes, a full memory, and very many assignments that end together.

src/histories.tests plays random histories through the real routes, and compares every plan, traffic
figure and kept file with a plain model's. The scripts in test/ run the built server, and so do the
longer ones in slow/, which are run by hand.

## How fast it is

These were measured on four cores. Plans are made one at a time, so those that come at once wait for
each other.

| Village | Time | Script |
|-|-|-|
| 250 households in line for a film that 250 others are fetching, each asking every 3 s for 100 s | The median plan took 7 ms, and the longest 120 ms | test/busy_line.py |
| 500 households sharing a file of 16,384 pieces | A plan took about 25 ms | test/most_pieces.py |
| The same, with all of them in line | A plan took about 30 ms, and a renewal 7 ms | slow/long_line.py |
| 250 keepers of that file, and 250 households waiting | A plan took about 15 ms | test/many_keepers.py |
| 120,000 assignments that expired while the server was off | It started in 1.2 s, and then no request took over 10 ms. With 480,000 it started in 5.4 s | slow/power_cut.py |
