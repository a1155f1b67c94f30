# Notes

## Open questions
- **What do the two services speak?** SPEC.md gives no API. This program takes them to be "depots"
  and "deliveries", each an append-only log that's searched by when its records were *recorded*,
  with no credentials. Searching by when facts *happened* would miss a correction that moves a fact
  out of the range, unless another example chanced to fetch it.
- **Are stale and empty cells one count or two?** Both are given. An empty cell is *stale* if a
  record too old for its column had arrived by the row's moment, even one that was withdrawn since.
  Otherwise it's *missing*.
- **Should an example dated in the future be refused?** It gets a row like any other, so its values
  may change in a later run, as more facts arrive.

## Rules that always hold
1. No cell uses a fact or a correction that was recorded after its row's moment.
2. A cell uses each fact as it stood at that moment: once, as last corrected, and not if withdrawn.
3. A value that's older than its column allows is left empty, and every empty cell is counted.
4. Every example yields exactly one row, in the order given.
5. A row is the same whichever other examples were requested alongside it.
6. I get the whole table or none of it. A service's failure never shows up as an empty cell.
