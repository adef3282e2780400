# Notes

## Open questions about the spec
- **May an 8 x 10 be made as a 10 x 8?** No: a size is the picture's width and then its height, as
  ordered. A print may lie sideways on the sheet, but its crop is never turned.
- **What is "another family's picture"?** Any print of another order, even one from the same
  family. If the photos file says whose a photo is, it's also a photo that isn't the ordering
  family's, and a sealed order that asks for one is refused as a mistake in the input.
- **Should one bad line stop the day?** It does: a mistake refuses the whole job. The alternative is
  to hold back just the order that it touches.
- **What if a print is larger than the paper?** The spec doesn't say. It's reported and held back,
  so that the other prints can go ahead.

## Rules that must always hold
1. No face is cut: every face on every print is inside the safe box.
2. A print is held back only if the paper can't hold it, no crop keeps its faces safe, or no safe
   crop reaches the paper file's `min_resolution`. The technician is always told.
3. A sealed order's sheets never carry another family's picture: every picture on them is marked as
   that family's or as a class picture.
4. Every other print appears exactly as many times as it was ordered, at the size ordered.
5. No two prints overlap, and each keeps the cutting margins from its neighbors and the sheet's edge.
6. No picture is stretched, and no crop reaches outside its photo.
7. No print is made below `min_resolution`.
8. A sealed sheet is marked incomplete just when its order has prints held back, and gives their
   true number.

## Other rules that a user would notice
- Holding a print back doesn't hold back the rest of its order, even a sealed one.
- A crop zooms in to save a face near the photo's edge, as little as it can. Only `min_resolution`
  limits how far.
- A crop sits in the middle of the positions that are safe. So it's centered if every position is,
  and otherwise shifts toward the faces.
- Sealed orders come first, in the order of the file and each on consecutive sheets. The shared
  sheets follow, and an open order may be spread over many of them.
- A mistake in the input refuses the whole job: an unknown field, a face outside its photo, a name
  that's blank or has control characters, a repeated id, or an order for a photo that isn't listed.
- Ids and families are compared exactly as they're written.
- An open order may ask for any photo, marked or not, since its prints are sorted by hand.
- A line with a quantity of 0 prints nothing and isn't reported, but a mistake in it still
  refuses the job.
- The same files always give the same plan.
