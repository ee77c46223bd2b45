# Notes

## Open questions
- **Should a nearly full server accept exactly the same requests after a restart?** Today it serves all of its data. But addresses and long names can take up to a sixth more memory once they're loaded again, so a DRAW, PREVIEW or REGISTER that just fitted before can get `unavailable` after. So can a request that needs megabytes to work in, such as committing a drop beside zones of 17,000 corners. A higher `STET_MEMORY` cures both.

## Rules that must always hold
1. **One zone for a point.** A point inside a zone belongs to it, and a point on a border that zones share belongs to exactly one of them.
2. **No two zones overlap.** Zones whose interiors overlap never commit, whoever commits first. Zones that only touch may.
3. **No outline crosses itself.** Such a zone never commits, and nor does one with a hole that isn't inside it.
4. **The preview is exact.** It lists every address whose zone would change, once, and no other.
5. **My draft is private, and commits whole or not at all.** It never undoes what someone else did to a zone after my BEGIN, whether they drew it or dropped it.
6. **The nearest border really is the nearest,** however close the runner-up is.
7. **What was confirmed is kept,** even through a crash or a power failure. A server that accepted my data serves it again after a restart with the same settings.
8. **A commit never goes ahead past a refused edit, ABORT or BEGIN, or an unknown command, until I've settled it.** A refused DRAW or DROP is settled once I've drawn, dropped or overlooked that zone. Every unknown command in a session owes `-`, since it may be a mistyped edit, and so does a refused CUT, MERGE, BEND, ABORT or BEGIN. Only OVERLOOK settles that. Overlooking one name, or `-`, settles no other.
9. **CUT and MERGE keep the ground.** They neither add ground to the draft's map nor take any away, and change only the zones that they name.
10. **BEND opens no gap.** It changes every zone that has the stretch. It goes by the draft's map at that moment, so a neighbor that someone commits later isn't bent.
11. **A CUT, MERGE or BEND happens whole or not at all.**
12. **An unknown command never costs me my draft or its preview,** and the server never carries out a guess at what was meant. But any line of megabytes can close a connection when memory is full.
13. **After an unknown command outside a session, nothing more from that connection is carried out.**
14. **An unfinished line is never carried out,** and a pause of under 30 minutes within one never costs me my draft.

## Other rules
- A shared border goes to the zone whose name comes first in byte order. A zone includes all of its own border.
- An address is *gained* if it goes from no zone into one, *lost* if its zone loses it to another, and *stranded* if it's left in no zone. Stranding an address doesn't stop a commit.
- If two sessions redraw the same zone, the second commit is refused, even if its shapes would fit.
- A preview's pages describe the moment that it was made. A plain COMMIT doesn't recheck it, and goes ahead if the shapes fit.
- There's no sign-in, so anyone who can connect may edit.
- A client has no quota of memory. So idle sessions that hold large previews can get everyone's DRAW, PREVIEW, REGISTER and commits refused as `unavailable`, until they end.
- When the server has no room for another connection, it may close one that hasn't finished its first line.
- When memory is full, a REGISTER that only moves addresses can be refused as `unavailable` too.
- A ring may go either way round, and may repeat a corner straight away or at its end. SHAPE gives outlines counterclockwise and holes clockwise, without the repeats.
- A hole may touch the outline or another hole at single points, even if that cuts the zone in two. Its rim belongs to the zone.
- Two zones' borders, whether outlines or rims, may cross at a point where both zones are pinched to nothing, since the zones then share no ground.
- A zone has one outline, so a territory in separate parts needs a zone for each.
- Zones in a draft may overlap until PREVIEW or COMMIT, so that a border can be moved one side at a time.
- A refused DRAW or DROP owes the word after its command, if that's a valid name, whatever else is wrong with the line. So `DROP west east` owes just west.
- To DROP or merge away a zone that the draft added takes that back, so it's no longer in conflict, and isn't a drop to anyone else. A zone of that name that someone has since committed then shows on the draft's map. Their commit added that ground, and the MERGE didn't.
- A path's points count toward the limit on corners as they're sent, with any repeats. A new shape's count once its straight corners are gone.
- Among the refusals that follow `exists`, a path's length comes first, then `path`, `overlap` or `apart`, then each new shape, and then the draft's quotas. But a BEND stops with `limit draft_corners` as soon as its new shapes alone are over that quota.
- A cut may start or end where a hole touches the outline.
- A corner that DRAW left on a straight side is still a corner, so a BEND can't span it.
- A BEND whose path goes right round a zone turns it inside out. That's accepted if DRAW would take the new shape.
- A BEND along a straight path moves nothing, but still counts as a DRAW of each zone that has the stretch, and tidies their rings.
- Lookups, ZONES and plain SHAPE show the committed map, even during a session. REGISTER and UNREGISTER take effect at once, and aren't part of a draft.
- A tie for the nearest border goes to the zone whose name sorts first. The distance is rounded to three places only in the reply.
- Several addresses may share a point. If a batch names an address twice, the last counts.
- Commands and keywords ignore case, and names don't. Zones and addresses have separate names.
