# Notes

## Rules that must always hold
1. **One zone for a point.** A point inside a zone belongs to it, and a point on a border that zones share belongs to exactly one of them.
2. **No two zones overlap.** Zones whose interiors overlap never commit, whoever commits first. Zones that only touch may.
3. **No outline crosses itself.** Such a zone never commits, and nor does one with a hole that isn't inside it.
4. **The preview is exact.** It lists every address whose zone would change, once, and no other.
5. **My draft is private, and commits whole or not at all.** It never undoes what someone else did to a zone after my BEGIN, whether they drew it or dropped it.
6. **The nearest border really is the nearest,** however close the runner-up is.
7. **What was confirmed is kept,** even through a crash or a power failure. A server that accepted my data serves it again after a restart with the same settings, though it may then refuse a request that only just fitted before.
8. **A commit never goes ahead past a refused edit, ABORT or BEGIN, or an unknown command, until I've settled it.** A refused DRAW or DROP is settled once I've drawn, dropped or overlooked that zone. The others owe `-`, which only OVERLOOK settles. Overlooking one name, or `-`, settles no other.
9. **CUT and MERGE keep the ground.** They neither add ground to the draft's map nor take any away, and change only the zones that they name.
10. **BEND opens no gap.** It changes every zone that has the stretch on the draft's map at that moment.
11. **A CUT, MERGE or BEND happens whole or not at all.**
12. **The server never guesses what an unknown command meant.** In a session, it never costs me my draft or its preview, though any line of megabytes can close a connection when memory is full. Outside a session, nothing more from that connection is carried out.
13. **An unfinished line is never carried out,** and a pause of under 30 minutes within one never costs me my draft.

## Other rules
Names and addresses:
- Commands and keywords ignore case, and names don't. Names sort in byte order, so `Zed` comes before `east`. Zones and addresses have separate names.
- Several addresses may share a point. If a batch names an address twice, the last counts.

Shapes:
- A ring may go either way round, and may repeat a corner straight away or at its end. SHAPE gives outlines counterclockwise and holes clockwise, without the repeats.
- A hole may touch the outline or another hole at single points, even if that cuts the zone in two. Its rim belongs to the zone.
- Two zones' borders, whether outlines or rims, may cross at a point where both zones are pinched to nothing, since the zones then share no ground.
- A zone has one outline, so a territory in separate parts needs a zone for each.

Sessions:
- Lookups, ZONES and plain SHAPE show the committed map, even during a session. REGISTER and UNREGISTER take effect at once, and aren't part of a draft.
- A preview's pages describe the moment that it was made. A plain COMMIT doesn't recheck it, and goes ahead if the shapes fit, even if that strands an address.
- A refused DRAW or DROP owes the word after its command, if that's a valid name, whatever else is wrong with the line. So `DROP west east` owes just west.
- To DROP or merge away a zone that the draft added takes that back, so it's no longer in conflict, and isn't a drop to anyone else. A zone of that name that someone has since committed then shows on the draft's map. Their commit added that ground, and the MERGE didn't.

CUT, MERGE and BEND:
- A path's points count toward the limit on corners as they're sent, with any repeats. A new shape's count once its straight corners are gone.
- Among the refusals that follow `exists`, a path's length comes first, then `path`, `overlap` or `apart`, then each new shape, and then the draft's quotas. But a BEND stops with `limit draft_corners` as soon as its new shapes alone are over that quota.
- A cut may start or end where a hole touches the outline.
- A corner that DRAW left on a straight side is still a corner, so a BEND can't span it.
- A BEND along a straight path moves nothing, but still counts as a DRAW of each zone that has the stretch, and tidies their rings.
- A BEND whose path goes right round a zone turns it inside out. That's accepted if DRAW would take the new shape.

A full server:
- A client has no quota of memory. So idle sessions that hold large previews can get everyone's DRAW, PREVIEW, REGISTER and commits refused as `unavailable`, until they end. That goes for a REGISTER that only moves addresses too.
- When the server has no room for another connection, it may close one that hasn't finished its first line.
