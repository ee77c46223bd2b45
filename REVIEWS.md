# Reviews

## 2027-01-06, at fc3fdf9
One bug was found. The examples start from this committed map: west is `0 0 10 0 10 10 0 10`, east is `10 0 20 0 20 10 10 10`, and the addresses are `bakery 1 5`, `school 12 5` and `mill 17 5`.

### Bug: a stray key and a minute's pause lose the draft
- **Input:** Send BEGIN, `CUT east strip 14 0 14 10`, `MERGE west strip` and PREVIEW. Send an arrow key (the bytes 1B 5B 41) with no newline, and wait 65 s. Then send a newline and `SHAPE west DRAFT`.
- **Right answer:** `ERR unknown`, and `OK 0 0 14 0 14 10 0 10`. NOTES.md's rule 12 says that an unknown command never costs the draft, and the ticket names a stray arrow key. README.md allows 30 idle minutes, and gives no time limit for a line.
- **What it did:** It closed the connection 60 s after the key, with no reply, and the draft was gone. A valid DRAW typed at a key a second was cut off after a minute too. The draft survives a wait of 55 s, or of 10 minutes after a finished line.
- **Who meets it:** anyone whose client sends each key as it's typed, or whose link stalls in the middle of a line. Typing into a client that sends whole lines, as `nc` does in an ordinary terminal, is safe.

### For the owner to decide
Each was seen, and README.md or NOTES.md allows it, but it could hurt a user.
1. **The OVERLOOK that a typo calls for also settles a real refusal.** Send BEGIN, `DRAW west 0 0 6 0 6 10 0 10`, `DRAW east 6 0 20 10 20 0 6 10` (`ERR crossing`) and `PREVEIW`. COMMIT gets `ERR incomplete -`, which doesn't mention east. After OVERLOOK, as README.md advises, half of the redraw commits, and `LOCATE 8 5` gets `OK -`. This bears on NOTES.md's open question.
2. **A BEND leaves a gap beside a zone that's committed after it.** A sends BEGIN, `BEND 0 10 5 8 10 10` and PREVIEW. B commits `DRAW north 0 10 10 10 10 20 0 20`, which shares that stretch with west. A's COMMIT PREVIEWED gets `OK`, and `LOCATE 5 9` gets `OK -`. Rule 10 holds at the BEND, and not at the commit.
3. **In a file of requests, later writes go ahead after some slips.** In a session, `REGSITER mill2 17 5` and `UNREGISTER mill` leave neither address. And BEGIN, `DROP west`, `ABORT now` (`ERR syntax`), BEGIN (`ERR in_session`), a DRAW and COMMIT commit the drop that was to be discarded.
4. **A shortage of memory can still cost a draft.** With 200 MB, 56 idle previews of 20,000 addresses got another client's DRAW refused. When 20 sessions then sent a 4 MiB unknown word at once, two were reset. Rule 12 says "never".
5. **A BEND right round a zone gives up all of its ground.** `DRAW isle 30 0 40 0 40 10 30 10`, `BEND 40 0 45 -5 25 -5 25 15 45 15 40 10` and COMMIT each get `OK`. Then `35 5` is in no zone, and `27 5` is in isle.

The owner has already accepted these two, which still hold:
- A plain COMMIT strands an address that was registered after the preview.
- A log that's cut in half after a crash starts with half of its writes, and only logs a torn line. After a clean stop, the same damage exits with 4, which is safer than README.md says.

### Tried, with no bug found
- **Geometry:** 550,000 random DRAWs, CUTs, MERGEs, BENDs and previews against the reviewer's own exact model, with pinched and filled holes, on tiny grids and at the coordinates' limits. About 130,000 edits were accepted, and 16,000 previews were compared line by line, committed, and followed by LOCATE and NEAREST.
- **Odd lines:** every line of one or two bytes in a session, odd spaces and numbers, 4 MiB lines, a last line cut short, and five million typos in a row. Also HTTP, TLS and PROXY openings, and a typo just after COMMIT or ABORT.
- **Several callers:** 16 editors moving one border through 12 kills and stops, with none of about 44,000 commits lost or torn, and 500 sessions at once.
- **The data folder:** through a link, opened twice, replaced while in use, with a flipped bit, and with writes failing at a file size limit.
- **The largest input:** 100,000 slanted slivers with 2,000,000 corners, a million addresses and 64-letter names, and 20 zones of 33,332 holes, each with a restart. The slowest request took 7 s by itself.

## 2027-01-07, at ca3a537
This looked where the review above didn't, and found one more bug. No code has changed since, so that review's bug and questions are still open.

### Bug: after a restart, the server can't serve a map that it accepted
- **Input:** Start it on a new folder with `STET_MEMORY=64M`. For each n from 0 to 469, send BEGIN, a DRAW of `z<n>` and COMMIT, where the corners are (10,000n + j, j²) for j from 0 to 4,199. Every reply is `OK`, and `LOCATE 1 1` gets `OK z0`. Stop it with SIGTERM, start it again with the same settings, and send STATUS.
- **Right answer:** `OK zones 470 addresses 0`, as before the restart. The map is within every quota, and rule 7 says that what was confirmed is kept. If there wasn't room for it, README.md says that a write gets `ERR unavailable`.
- **What it did:** It printed `listening`, accepted the connection and gave no reply in two minutes, so nobody could even drop a zone. Its log said that 61 MB were in use, though it refuses new data at 48 MB. A second restart did the same. Nothing was lost on disk, and with `128M` it answered.
- **Other sizes:** With `100M`, those zones and a million addresses with 7-digit names were all accepted, and it was silent after a restart too. With `200M`, 6,600 such zones of 300 corners and 800,000 addresses with 64-digit names, a small DRAW and PREVIEW got `OK` before a restart, and `ERR unavailable` after it. With `48M`, 450 zones of 4,096 corners restarted well, and 400 of 4,200 didn't.
- **Who meets it:** anyone with detailed zones and a memory limit of up to about 200 MB that their data comes near. Nothing is refused beforehand, so they find out at the next restart.

### For the owner to decide
1. **A file with no final newline loses its last request.** Send BEGIN, a DROP and COMMIT, with no newline after COMMIT, and close the sending side. The replies are `OK` twice, with no `ERR`, and nothing is committed. That's safer than running a line that may have been cut short, but README.md doesn't mention it.
2. **PREVIEW passes a draft that's over the server's quota.** With 100,000 zones, drop one and draw two. PREVIEW gets `OK`, and only COMMIT gets `ERR limit zones 100000`. The draft is kept.

### Tried, with no bug found
- **Upgrades and backups:** data from builds of 0f2fa9e and 06614fe, after a kill and after a clean stop, gave the same 7,000 replies in this build, and opened in the old one again. All 141 copies made by `cp -r` during constant writes started, with the last write that had been confirmed.
- **Larger geometry with known answers:** about 100,000 MERGEs on meshes of thousands of triangles, which left up to 351 holes in a zone. Areas, addresses and 145 previews were exact. Also 8,600 rings of 602 corners with one moved, against a check of its edges with all the others.
- **Awkward layouts:** 100,000 wedges that meet at a point, 100,000 nested frames, 10,000 new zones beside 90,000 long strips, 24,000 holes that touch at their corners, and a million addresses at one point. The slowest request took 5 s.
- **Connections:** a draft and its preview outlast 29 idle minutes, a full listener and two minutes of queued lookups. Also half-closed clients, SIGTERM, SIGINT and SIGHUP during a stream of writes, and 300 clients that hung up around a PREVIEW, which leaked no memory.
- **Several callers:** 35,000 COMMIT PREVIEWEDs while addresses moved, each `OK` or `stale`, and a commit that's refused at a quota, which put nobody in conflict. Twelve of the heaviest commits at once all went through, though a REGISTER waited 40 s behind them.
- **A full memory:** DROP and UNREGISTER still work, and so does a restart with only addresses or small zones.
