# Reviews

## 2027-01-09, at 0714b9d

**Tried** on the built server: strangers and other members' assignments, 64 renewals at once and then a
kill, ten households fetching through three kills, odd names and spellings of an address, uploads that
are cut short or end at a batch's edge, the same content twice, 345 files in pages, twelve 1 kbps links
in a row, pieces damaged on disk, and a full memory. Hours of renewing were played through the real
routes on the simulated clock, with the helpers in src/village.tests. Three things went wrong.

### Bugs, worst first

**1. A full server won't remove a file or let anyone stop sharing, once many assignments have expired.**
- *Input:* Start with `STET_MEMORY=128M`, and links server–hill and hill–farm that each allow 1 GiB.
  Kay and Kim share at hill, and Kay holds ten files of 20 pieces (`piece_bytes=1024`). Thirty households
  at farm each plan all ten, which makes 2,400 assignments, and go quiet. Before those expire, a
  librarian uploads 1 MiB files with `piece_bytes=1024` until one gets 507 (about 250). Wait 310 seconds.
  Then send `DELETE /files/:id` for one of those uploads, and `DELETE /me/sharing` as Kay and as Kim.
- *Right answer:* 204 to each. NOTES.md says "A removed file is gone at once, even when the server is
  full", and rule 2 says that I can take my consent back at any time.
- *What it did:* 507 `memory` to all of them, the removal as librarian and as operator. That lasted for
  ten tries over a minute, and ten more after a restart, in three runs out of three. Kay still shared.
  With no assignments, all got 204.
- *Milder cases:* Before the 2,400 had expired, the file was removed, but Kay's stop got 507 until then.
  With 240 expired (one file), one run in three refused both stops and the librarian's removal.

**2. A household that keeps renewing can keep another from an idle link without end.**
- *Input:* Links server–hill (256 kbps) and hill–farm (1,000 kbps) each allow nine pieces (9,216 bytes,
  with `piece_bytes=1024`). Ann is at farm, and Bo and Cyd are at hill. Bo shares, and holds two files of
  eight pieces. Ann plans both, which gives her nine assignments from Bo, and renews those every 225
  seconds. Every 45 seconds she also plans nine one-piece files that only the server has. After her, Cyd
  plans a one-piece note from the server, every 45 seconds. It also happens with allowances of one piece,
  one assignment and one other file.
- *Right answer:* Cyd gets the note, by about an hour after Ann's assignments were first due. She keeps
  asking and lacks only room, so rule 8 gives her a turn "however much others ask". NOTES.md says that
  the limits on renewals are there to keep that rule.
- *What it did:* Cyd was told to `wait` for all six hours of the run, and Ann's assignments stayed
  outstanding. At the end server–hill showed nothing outstanding and nothing carried. If Ann doesn't
  renew, Cyd gets the note after 315 seconds.

**3. A piece that's damaged on the server's disk past its first 64 KiB gets 200, and not 503.**
- *Input:* Upload a file of one piece, of the default 256 KiB. In its file under the data folder's blobs/,
  flip a bit of the piece's last byte. Ann plans it and fetches it from the server. Bo shares a good
  copy, by a dearer route.
- *Right answer:* 503, as README.md says of "a piece that's missing or damaged on its disk". Ann would
  report `bad_piece`, and be sent to Bo. That's what happens if the first byte is flipped.
- *What it did:* 200, and the connection closed after 196,608 bytes, which to Ann looks like a radio
  dropout. She reported `unreachable`, and was sent to the server again, three times out of three. No
  whole piece with wrong bytes was sent.

### For the owner to decide

README.md or NOTES.md names each of these, so they aren't counted as bugs. Each was tried, and could hurt.

- **A keeper that's stuck on one file holds it up while it gets pieces of another.** Kay kept renewing the
  note's one piece, and reported a piece of the film every 45 seconds. Cyd was still waiting for the note
  after six hours, with the link nearly idle. Without the film, she waited 68 minutes. NOTES.md allows
  this ("a new piece of any file"), but README.md says that neighbors stop waiting after an hour with no
  new piece of that file.
- **A keeper that crawls sets everyone's pace.** It renewed, and reported one piece every 56 minutes. Its
  neighbor got 25 pieces in a day, behind a link that had room for the whole file.
- **A piece that's really over an hour late still loses its room,** if someone is in line. It went to Cyd
  after 70 minutes, and when Ann's piece then arrived it wasn't counted. That's the ticket's complaint, in
  long rain. It's the first open question in NOTES.md.
- **A placed member can send others to a house that has stopped sharing.** Ann stopped sharing at
  10.0.0.7:8000. Bo gave 10.0.0.7:22 and claimed a whole file, and Cyd was sent there for all 100 pieces,
  though she reported each as `bad_piece`.
