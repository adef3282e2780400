# Notes

## Open questions about the spec
None.

## Rules that must always hold
1. No face is cut and no picture is stretched: every crop lies inside its photo, has its print's
   shape, and keeps every face inside the safe box.
2. A print is held back just when the paper can't hold it, no crop keeps its faces safe, or no safe
   crop reaches the paper file's `min_resolution`. So none is made below that floor. The technician
   is always told.
3. A sealed order's sheets never carry another family's picture: every picture on them is marked as
   that family's or as a class picture.
4. Every print that isn't held back appears exactly as many times as it was ordered, at the size
   ordered.
5. No two prints overlap, and each keeps the cutting margins from its neighbors and the sheet's edge.
6. A sealed sheet is marked incomplete just when its order has prints held back, and gives their
   true number.
7. No sheet carries two batches' prints. A sheet marked rush carries only rush orders' prints, and
   no other sheet carries any. Every rush sheet comes before every other sheet. Among the rush
   sheets, and again among the others, each batch's are consecutive.
8. Making an order rush changes no crop, and nothing in what's held back.
9. With bins, all of an open order's prints go to one bin that exists, and no other order's go there
   from its first sheet to its last.
10. The packing list names exactly the sheets that carry an order's prints, and its `placed` and
    `held` are true and add up to what was ordered.
11. A warning is given just when a placed print calls for it.

## Other rules that a user would notice
- An 8 x 10 is never made as a 10 x 8: a size is the picture's width and then its height, as
  ordered. A print may lie sideways on the sheet, but its crop is never turned.
- Only `min_resolution` limits how far a crop zooms in to save a face.
- A crop sits in the middle of the positions that are safe. So it's centered if every position is,
  and otherwise shifts toward the faces.
- Toward the limit of three sizes for the fewest sheets, an 8 x 10 and a 10 x 8 count as one. A
  straight cut runs down a strip that's a whole `gap` wide.
- White space is what Unicode calls so. That takes in tabs and line breaks, but not zero-width
  characters, which some scripts need at the end of a word. A name that's all white space is refused
  as blank.
- Ids, families and batches are compared exactly as they're written.
- A `batch` of `null` is no batch, but a `rush` of `null` is refused. `bins` is written without a
  point, so `24.0` is refused.
- A photo with no faces listed gets its warning even if its crop trims nothing.
- If the plan couldn't be written, that's the only message: no warnings and no held count follow.
- A line with a quantity of 0 prints nothing and isn't reported, but a mistake in it still
  refuses the job.
- The same files always give the same plan.
