# Reviews

## 2027-01-06, at fc3fdf9
One bug was found. The examples start from this committed map: west is `0 0 10 0 10 10 0 10`, east is `10 0 20 0 20 10 10 10`, and the addresses are `bakery 1 5`, `school 12 5` and `mill 17 5`.

### Bug: a stray key and a minute's pause lose the draft
- **Input:** Send BEGIN, `CUT east strip 14 0 14 10`, `MERGE west strip` and PREVIEW. Send an arrow key (the bytes 1B 5B 41) with no newline, and wait 65 s. Then send a newline and `SHAPE west DRAFT`.
- **Right answer:** `ERR unknown`, and `OK 0 0 14 0 14 10 0 10`. NOTES.md's rule 12 says that an unknown command never costs the draft, and the ticket names a stray arrow key. README.md allows 30 idle minutes, and gives no time limit for a line.
- **What it did:** It closed the connection 60 s after the key, with no reply, and the draft was gone. A valid DRAW typed at a key a second was cut off after a minute too. The draft survives a wait of 55 s, or of 10 minutes after a finished line.
- **Who meets it:** anyone whose client sends each key as it's typed, or whose link stalls in the middle of a line. Typing into a client that sends whole lines, as `nc` does in an ordinary terminal, is safe.

### For the owner to decide
Each was seen, and README.md or NOTES.md allows it, but it could hurt a user.
1. **The OVERLOOK that a typo calls for also settles a real refusal.** Send BEGIN, `DRAW west 0 0 6 0 6 10 0 10`, `DRAW east 6 0 20 10 20 0 6 10` (`ERR crossing`) and `PREVEIW`. COMMIT gets `ERR incomplete -`, which doesn't mention east. After OVERLOOK, as README.md advises, half of the redraw commits, and `LOCATE 8 5` gets `OK -`. This bears on NOTES.md's open question.
2. **A BEND leaves a gap beside a zone that's committed after it.** A sends BEGIN, `BEND 0 10 5 8 10 10` and PREVIEW. B commits `DRAW north 0 10 10 10 10 20 0 20`, which shares that stretch with west. A's COMMIT PREVIEWED gets `OK`, and `LOCATE 5 9` gets `OK -`. Rule 10 holds at the BEND, and not at the commit.
3. **In a file of requests, later writes go ahead after some slips.** In a session, `REGSITER mill2 17 5` and `UNREGISTER mill` leave neither address. And BEGIN, `DROP west`, `ABORT now` (`ERR syntax`), BEGIN (`ERR in_session`), a DRAW and COMMIT commit the drop that was to be discarded.
4. **A shortage of memory can still cost a draft.** With 200 MB, 56 idle previews of 20,000 addresses got another client's DRAW refused. When 20 sessions then sent a 4 MiB unknown word at once, two were reset. Rule 12 says "never".
5. **A BEND right round a zone gives up all of its ground.** `DRAW isle 30 0 40 0 40 10 30 10`, `BEND 40 0 45 -5 25 -5 25 15 45 15 40 10` and COMMIT each get `OK`. Then `35 5` is in no zone, and `27 5` is in isle.

The owner has already accepted these two, which still hold:
- A plain COMMIT strands an address that was registered after the preview.
- A log that's cut in half after a crash starts with half of its writes, and only logs a torn line. After a clean stop, the same damage exits with 4, which is safer than README.md says.

### Tried, with no bug found
- **Geometry:** 550,000 random DRAWs, CUTs, MERGEs, BENDs and previews against the reviewer's own exact model, with pinched and filled holes, on tiny grids and at the coordinates' limits. About 130,000 edits were accepted, and 16,000 previews were compared line by line, committed, and followed by LOCATE and NEAREST.
- **Odd lines:** every line of one or two bytes in a session, odd spaces and numbers, 4 MiB lines, a last line cut short, and five million typos in a row. Also HTTP, TLS and PROXY openings, and a typo just after COMMIT or ABORT.
- **Several callers:** 16 editors moving one border through 12 kills and stops, with none of about 44,000 commits lost or torn, and 500 sessions at once.
- **The data folder:** through a link, opened twice, replaced while in use, with a flipped bit, and with writes failing at a file size limit.
- **The largest input:** 100,000 slanted slivers with 2,000,000 corners, a million addresses and 64-letter names, and 20 zones of 33,332 holes, each with a restart. The slowest request took 7 s by itself.
