# Reviews

## 2027-01-09, at 0714b9d

**Tried** on the built server: strangers and other members' assignments, 64 renewals at once and then a
kill, ten households fetching through three kills, odd names and spellings of an address, uploads that
are cut short or end at a batch's edge, the same content twice, 345 files in pages, twelve 1 kbps links
in a row, pieces damaged on disk, and a full memory. Hours of renewing were played through the real
routes on the simulated clock, with the helpers in src/village.tests. Three things went wrong.

### Bugs, worst first

**1. A full server won't remove a file or let anyone stop sharing, once many assignments have expired.**
- *Input:* Start with `STET_MEMORY=128M`, and links server–hill and hill–farm that each allow 1 GiB.
  Kay and Kim share at hill, and Kay holds ten files of 20 pieces (`piece_bytes=1024`). Thirty households
  at farm each plan all ten, which makes 2,400 assignments, and go quiet. Before those expire, a
  librarian uploads 1 MiB files with `piece_bytes=1024` until one gets 507 (about 250). Wait 310 seconds.
  Then send `DELETE /files/:id` for one of those uploads, and `DELETE /me/sharing` as Kay and as Kim.
- *Right answer:* 204 to each. NOTES.md says "A removed file is gone at once, even when the server is
  full", and rule 2 says that I can take my consent back at any time.
- *What it did:* 507 `memory` to all of them, the removal as librarian and as operator. That lasted for
  ten tries over a minute, and ten more after a restart, in three runs out of three. Kay still shared.
  With no assignments, all got 204.
- *Milder cases:* Before the 2,400 had expired, the file was removed, but Kay's stop got 507 until then.
  With 240 expired (one file), one run in three refused both stops and the librarian's removal.

**2. A household that keeps renewing can keep another from an idle link without end.**
- *Input:* Links server–hill (256 kbps) and hill–farm (1,000 kbps) each allow nine pieces (9,216 bytes,
  with `piece_bytes=1024`). Ann is at farm, and Bo and Cyd are at hill. Bo shares, and holds two files of
  eight pieces. Ann plans both, which gives her nine assignments from Bo, and renews those every 225
  seconds. Every 45 seconds she also plans nine one-piece files that only the server has. After her, Cyd
  plans a one-piece note from the server, every 45 seconds. It also happens with allowances of one piece,
  one assignment and one other file.
- *Right answer:* Cyd gets the note, by about an hour after Ann's assignments were first due. She keeps
  asking and lacks only room, so rule 8 gives her a turn "however much others ask". NOTES.md says that
  the limits on renewals are there to keep that rule.
- *What it did:* Cyd was told to `wait` for all six hours of the run, and Ann's assignments stayed
  outstanding. At the end server–hill showed nothing outstanding and nothing carried. If Ann doesn't
  renew, Cyd gets the note after 315 seconds.

**3. A piece that's damaged on the server's disk past its first 64 KiB gets 200, and not 503.**
- *Input:* Upload a file of one piece, of the default 256 KiB. In its file under the data folder's blobs/,
  flip a bit of the piece's last byte. Ann plans it and fetches it from the server. Bo shares a good
  copy, by a dearer route.
- *Right answer:* 503, as README.md says of "a piece that's missing or damaged on its disk". Ann would
  report `bad_piece`, and be sent to Bo. That's what happens if the first byte is flipped.
- *What it did:* 200, and the connection closed after 196,608 bytes, which to Ann looks like a radio
  dropout. She reported `unreachable`, and was sent to the server again, three times out of three. No
  whole piece with wrong bytes was sent.

### For the owner to decide

README.md or NOTES.md names each of these, so they aren't counted as bugs. Each was tried, and could hurt.

- **A keeper that's stuck on one file holds it up while it gets pieces of another.** Kay kept renewing the
  note's one piece, and reported a piece of the film every 45 seconds. Cyd was still waiting for the note
  after six hours, with the link nearly idle. Without the film, she waited 68 minutes. NOTES.md allows
  this ("a new piece of any file"), but README.md says that neighbors stop waiting after an hour with no
  new piece of that file.
- **A keeper that crawls sets everyone's pace.** It renewed, and reported one piece every 56 minutes. Its
  neighbor got 25 pieces in a day, behind a link that had room for the whole file.
- **A piece that's really over an hour late still loses its room,** if someone is in line. It went to Cyd
  after 70 minutes, and when Ann's piece then arrived it wasn't counted. That's the ticket's complaint, in
  long rain. It's the first open question in NOTES.md.
- **A placed member can send others to a house that has stopped sharing.** Ann stopped sharing at
  10.0.0.7:8000. Bo gave 10.0.0.7:22 and claimed a whole file, and Cyd was sent there for all 100 pieces,
  though she reported each as `bad_piece`.

## 2027-01-09, at dc1760c

The code is the same as in the review above, whose bugs are still open and weren't tried again.

**Tried** on the built server, on four cores: very many assignments expiring together, 500 households
asking at once, a crowd and a neighbor on one fast link, pieces read at 1 to 32 kbps for up to five
minutes, slow and paused uploads, resuming a damaged piece, uploading its file again, the 16 GiB upload
(111 s), disk space after a removal, odd member names, 451 members in pages, removing a file's librarian,
taking a removed operator's name, and data saved by the builds of c454210 and 9ac237d. A full disk and a
clock that's set back were played through the real routes in simulation. On the full disk, changes got
507, even stopping sharing, and nothing was lost. Three things went wrong.

### Bugs, worst first

**1. If enough assignments expire together, nobody can get a plan again, even after a restart.**
- *Input:* Default settings, with plenty of memory. Upload 50 files of eight pieces (`piece_bytes=1024`).
  Kay shares at hill, and holds them all. 300 households at hill each plan all 50, which makes 120,000
  assignments from Kay that no allowance limits. Stop the server for 305 seconds, as a power cut would,
  and start it again. Then Zed, at hill, plans a file.
- *Right answer:* A plan. SPEC.md says that expired assignments "always make their pieces available for
  planning again", and so does rule 4.
- *What it did:* 422 `over_cpu`, after a second. So did a report of holdings, Kay's stopping sharing
  (rule 2), and the operator's removing a file, removing a member and changing a link. All six failed
  again after another restart, and I found no request that gets the server out of it.
- *Other sizes:* It also happened with thirty households and 500, 700 or 1,000 files, when the server
  stayed up and nobody asked for 305 seconds. In the largest, one stop got 413 `over_memory`. With 72,000
  assignments the first plan took 1.3 s, and worked. A slower machine is likely to fail with fewer.

**2. A long line makes everyone wait 30 seconds, if many households elsewhere are fetching the same file.**
- *Input:* Links server–hill (256 kbps, allowing 3,000,000 bytes) and server–town (100,000 kbps, allowing
  1 GiB). The film has 100 pieces of the default size, and nobody shares. 250 households at town plan it,
  which makes 2,000 assignments. Then 250 households at hill plan it for 100 seconds, each pausing three
  seconds between plans, as README.md tells them to.
- *Right answer:* Prompt plans. README.md says that with 500 households and a far longer file a plan took
  about 40 ms, "and no longer with all of them in line". Without town's assignments, this run's median
  was 6 ms.
- *What it did:* The median was 29 seconds. 47 of 1,103 plans got 503, and in a second run 345 of 1,097.
  A household at town waited 30 seconds for its plan of another file, and 27 or more for
  `DELETE /me/sharing`. One plan by itself then took 130 to 150 ms. With 100 households on each side the
  median was 21 ms, and with thirty of town's 250 sharing it was 11 ms.

**3. If the server's clock is set back, those who are switched off hold the others up for that long.**
- *Input:* In `school_village`, Kay keeps the book. She plans it, reports pieces 0 to 7, and is switched
  off with no assignment. Ann reports those pieces too. The clock is put back three hours, as when a wrong
  one is corrected. Ann plans the book every minute.
- *Right answer:* Ann is sent to the server after a minute. README.md says that others go on "in a minute"
  when a keeper that has no assignments is switched off.
- *What it did:* Ann got nothing for 181 minutes. Two hours in, Kay still showed as `working`.
- *The line does it too:* In `hill_village`, with an allowance of one piece, Ann plans the note, Dee gets
  in line for the film and goes quiet, and Ann reports her piece. After the same step, Cyd asked for the
  note every 30 seconds, and got nothing for 181 minutes, with nothing outstanding on the link. NOTES.md
  says that Dee's place ends "after 60 seconds without asking".

### For the owner to decide

NOTES.md or the server library has a rule for each of these, so they aren't counted as bugs.

- **A line for the slow link can keep neighbors off a fast one.** Take README.md's own links, server–hill
  and hill–farm. Thirty households at farm each fetch two files from the server, and don't share. Zed, at
  farm, wants a third, of 100 pieces, that Kay shares at hill. While the slow link carried 440 pieces,
  which is an hour's worth, Zed got 13. Hill–farm could carry his whole file in 11 seconds, and had 2.9 of
  its 8 MB assigned, but the rest was kept for the line. With ten times the allowance there, he got all
  100 at once. README.md's advice on allowances doesn't warn of this.
- **A radio dropout of 70 seconds ends an upload,** with 408, and an upload can't be resumed. NOTES.md
  only gives the limits of a day, and of an hour without a new batch. The library allows 60 s of silence.
