# Notes

## Open questions about the spec
1. **What is a dock count?** It may be the bikes that someone counted in a station's docks, or the
   number of its docks. The counts file takes either, or both.
2. **Is stock "by hour" on the hour or through it?** It's through it: the bounds hold at every moment
   of the hour, so they hold on the hour too.
3. **Is a false start evidence of where a bike was?** The spec says to set it aside, so it never makes
   a move or narrows a window. One at a station where the bike shouldn't have been is reported, and
   the bike isn't counted as certain anywhere between the trips on either side.
4. **How short is a false start?** Under 60 seconds, back to the same station, unless the user gives
   another length.

## Rules that must always hold
1. A station that only changed its number never creates a move.
2. No bike is counted as certainly present in two places at once, or while someone is riding it.
3. If a bike ends one trip at one station and starts its next at another, that move is written, and
   its window has every moment at which it could have happened.
4. Every trip that overlaps another trip of the same bike is reported.
5. A station's real stock is never below its lowest or above its highest, as long as bikes only made
   the moves that the records imply.
6. No row of a trip file is dropped in silence.
