# Reviews

## 2027-01-06, at 5b48ffa
**No bug found.** The first question for the owner, below, matters on any ordinary day with rush orders.

### What I tried
- 6,000 generated jobs that mix rush, seals, batches, bins, held prints and empty orders, a third of
  them with extreme lengths. The order of the sheets and rows, the rounds and the bins matched my own
  model of NOTES.md. The text's positions, crops and sheet ranges matched the JSON's. No sheet was
  blank, all suited straight cuts, swapping the paper's sides changed no count, and nothing panicked.
- 960 common packages on each of 16 papers. A smaller package never took more sheets than one that
  contains it. A hundred times a package took at worst 7% more than repeating its own layout would.
- Odd names and numbers, repeated keys, wrong types, and files that are cut short, doubled, nested,
  swapped or not UTF-8. A link, pipes, the plan piped back in, and a full or closed output.
- 3,000,000 prints (4 s), 100,000 orders (2 s) and 3,000 prints of random sizes (1 s).

### For the owner to decide
README.md or NOTES.md allows each of these, but each could hurt a user. Worst first:

1. **Rush orders can come almost last, with no warning** (the open question in NOTES.md). With 600
   orders in 24 classes, 24 bins and one rush order in each class, the rush sheets were 1-2, 41-42,
   and so on to 906-907, of 944. The exit code was 0, with no message. That's the wait that the rush
   ticket set out to end. The smallest case is batches A and B, each with a rush order and an
   ordinary one: sheets 1 and 3 are rush. The ticket puts every rush sheet first, an earlier one keeps
   each batch consecutive, and no plan can do both. I'd let rush split a batch. README.md's way round,
   a batch called `Rush`, moved them to sheets 1-37, but then neither the sheets nor the packing list
   says which class they go to.
2. **One rush order moves its whole class up.** With an ordinary order in batch A, and then a rush
   and an ordinary one in B, B's ordinary sheet comes before A's. The ticket has the rest keep
   today's order. The answer to 1 settles this too.
3. **Two families with one name are one family.** Two sealed orders from `Smith` both get a photo
   marked `Smith`. Likewise, any photo that's marked as a class picture goes in any envelope.
4. **There's no floor unless the paper file sets one.** With a small face 3 pixels from the photo's
   edge, an 8 x 10 is made from 192 x 240 pixels, and is only marked "zoomed in".
5. **A stray space makes a new name.** Orders `"1001"` and `"1001 "` are both printed, and batches
   `"3B"` and `"3B "` can have another class between them. In the packing list they look the same.
6. **A short open order isn't marked on its sheets,** and a sealed or rush order with every print
   held has no sheet. Whoever fills the envelopes needs the held list or `--packing-list` to know.

### Also noticed
README.md's "under a second" for 900 orders of up to four sizes isn't always so. On 13 x 19 paper
with the example's margins, 900 sealed orders took 7 s, each for eight 3.5 x 5s, sixteen 2.5 x 3.5s,
sixteen 2 x 3s and two 4 x 6s.

## 2027-01-06, at 008d776
**No bug found.** This review looked where the one above didn't. Its six questions are still open.

### What I tried
- 4,000 small orders of up to three sizes, against an exhaustive search of straight-cut layouts.
  The program found the fewest sheets for all but three, which each took one more.
- 600 whole days of up to six sizes, against plans from a linear program. The totals were about
  equal, and the worst day took 217 sheets where 208 would do.
- 2,000 jobs with faces at and near the edges, against exact fractions. Crop sizes, their positions
  around the faces, and the reasons for holding prints all matched. In centimeters and millimeters,
  each job got the same crops, held list and number of sheets as in inches.
- Paper from 12 x 18 to a roll of 30 x 3600 and a square of 10,000, from 1 to 24 bins, a photo with
  2,000 faces, and 1,000,000 prints on one sheet. None took over 9 s.
- Persian, Sinhala, Hebrew and Japanese names, invisible characters, a byte-order mark, null fields,
  exponents and numbers past 64 bits. Each was read exactly or refused. The 23 given cases pass.

### For the owner to decide
README.md or NOTES.md allows each of these, but each could hurt a user. Worst first:

1. **A photo with `"faces": []` is cropped with no warning.** An 8 x 10 from one of 6000 x 4000 loses
   1,400 pixels on each side, with exit code 0. If a portrait's face was missed when the file was made,
   nothing in the plan shows it. I'd mark such prints.
2. **An open order gets another family's portrait with no warning.** The Ames' open order names a
   photo marked `Berg`. It's printed under Ames, with exit code 0, and the plan never shows the
   photo's family. You allowed this, but a mistyped id looks just the same. I'd mark these too.
3. **A plain sealed package can take twice the paper.** On 13 x 19 with the example's margins, four
   5 x 7s and eight 2.5 x 3.5s take two sheets. One is enough: on the left, six small prints two
   across above a 5 x 7, all upright, and on the right, two small ones side by side above three
   5 x 7s, all turned. Such misses are rare, but a lab that sells that package pays on every order.
4. **Two more cases for the open question on rush and batches.** With a rush order in batch A and then
   one in B, adding an ordinary order to A puts B's rush sheet ahead of A's. And a rush order with
   nothing placed, which "moves nothing", still moves its batch up if it's the first to name it, as
   an ordinary one would.

### Also noticed
- A face outside its photo is reported by the photo's place in the file, counted from 0, and not by
  its id: `"[1]": has a face that reaches outside the photo`. Among hundreds, that's hard to find.
- 900 sealed orders for one and the same package of six sizes took 13 s, and all got the same layout.
  With eight sizes on 12 x 36 paper they took 23 s, where README.md says about 13.
