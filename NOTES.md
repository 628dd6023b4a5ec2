# Notes

## Open questions about the spec
None.

## Rules that must always hold
1. The donor that's named for a tree is another tree that's close enough, can fertilize it, and
   blooms with it for long enough. A tree beyond the farthest useful distance is never named, even in
   its own row with `prefer_own_row`.
2. A pairing is never used in reverse, and a variety with sterile pollen is never a donor.
3. No cropping tree is overlooked: each has a donor named, or is listed as unserved.
4. A tree is called unserved only if nothing in the layout serves it, and the reason is true.
5. A plan changes my map only by turning cropping spots into pollinizers. Nothing is planted on an
   unusable spot.
6. No spot is given up for nothing: each new pollinizer is the only donor of some cropping tree,
   which the crop that it replaced wouldn't have served.
7. A plan never plants more of a variety than my stock has, and none that I left out.
8. The order, the planting list and the saved stock agree exactly with what changed in my map.
9. When stock is short, I'm not sent for extra trees merely to shorten the list of unserved ones,
   whether a count ran out or a variety was left out.
10. Turning on `prefer_own_row` never changes what I order or where I plant it.
11. The numbers in the `Donor in another row` line agree with the list of donors.
12. A plan never takes out all of a variety's cropping trees without saying so.

## Other rules
- The table decides whether a variety fertilizes itself: one that lists itself is served by another
  tree of that variety. A tree is never its own donor.
- A cropping tree counts as a donor, on the same terms as a pollinizer.
- A pollinizer needs no donor, since its spot is given up.
- The grower decides which crop goes where, in the map. The planner only chooses which of those
  spots to give up, and to which variety.
- A donor at exactly the farthest useful distance is close enough. Unusable spots don't block pollen.
- A bloom includes its first and last days. Dates have years, so blooms in different years share none.
- The fewest days of shared bloom is at least 1.
- The nearest donor is named. With `prefer_own_row`, any donor in the tree's own row comes before
  those in other rows. Of two that are then equally near, the first in the map's order is named.
- With `prefer_own_row`, the `Donor in another row` line is always printed, even for `0 of 0`. As in
  the `Pollinizers` line, only its second number has commas: `1200 of 3,800 served trees`.
- Any variety in stock that suits a tree may be planted as a pollinizer, even one that crops
  elsewhere. One that suits no tree may be in stock, and is never planted.
- Each new pollinizer takes one tree from stock. Trees that are already in the map take none, and are
  donors whether they're in stock or not. What suits a tree doesn't depend on stock.
- Pollinizers that are already in the map stay where they are, needed or not.
- Any cropping spot may be given up, even a variety's last. The plan's report then ends with a line
  for each such variety, in the order of `varieties`, after every other closing line. Pollinizers
  don't count as cropping, and unserved trees do. The exit code is the same, and `check` has no such
  line. Its number is written as in an order: `1 tree`, `1,200 trees`.
- With enough stock: of the trees that some variety suits, the planner first leaves as few unserved
  as it can, then gives up as few as it can. Only then does it save the spots of trees that no
  variety suits. So a scarce variety goes where no other will do.
- Stock is short if it can't supply a donor for every tree that could otherwise have one. That's so
  if a tree is left unserved, or its spot goes to another's donor, for want of stock. A variety
  that's missing makes it short where trees that were served would lose their spots or donors for
  want of it. It doesn't if its trees stay served, or had neither a donor nor room for one.
- README.md has the rule for when a tree that's taken out makes the stock short. It doesn't count a
  tree that goes for a variety that suits it, one that only new pollinizers would have served, or
  one that an equally good layout spares. Nor do served trees count, if as many go either way.
- Stock is short even if a full layout can be had by giving up the trees whose donors it lacks. With
  a reach of two spots and only the Gs' donor in stock, `R G G G G G` becomes `R G G *M G G`, which
  exits with 1. `*M G G G *M G` is full and has the same crop, but takes one more tree.
- With short stock, the planner serves as many trees as it can, and then plants as few pollinizers as
  it can, in the whole orchard. Giving up a tree's spot isn't serving it. In a tie, it gives up a
  tree that no variety suits, and spares one whose donor is only out of stock.
- Short stock still leaves no tree unserved that a tree left in stock could serve, even if that adds
  no crop: `G G R G` becomes `G *M *M G`. But that has to serve more trees than it takes the only
  donor from, and rule 6 comes first.
- The grower's preference comes last, and never costs a spot or a served tree. But no variety is
  planted where a more wanted one, with trees left, would do as well on that spot. To do as well is
  to leave no more trees unserved, though they may be other trees.
- A more wanted variety doesn't do as well if it would leave another pollinizer with no work, and
  that pollinizer's crop would then be unserved. With short stock it does, if that saves a pollinizer.
- With short stock, nor does it do as well if the tree that it frees would then have to be planted
  for no more crop.
- One served tree is worth more than several that nothing can pollinate. With a reach of two spots,
  `R G G G R` becomes `*C G G G *C`, which is full, and not `R G *C G R`.
- A plan may take a served tree's only donor away, if the layout is better in all. That tree is
  then reported like any other, with no word that it was served before.
- The planner doesn't give up a spot just to be rid of a tree that it can't serve. It reports the tree.
  Nor does it give up several, for pollinizers that only stand in for each other's crops. In
  `R G J`, where the Rome serves the Gala and has no room for a donor of its own, the Rome stays and
  is reported, though `*R G J` would pass `check`.
- A tree with no donor in reach is told "None that suits it is left in stock" if that's so. `plan`
  goes by what's left after planting, and `check` by the file's stock. A plan's closing line, "Where
  a donor is missing…", is printed only if some such tree does have a suitable variety left.
- A plan that isn't full is still printed and saved.
- A saved stock keeps its entries in their order, even at 0. An unlimited entry stays unlimited, `[]`
  stays `[]`, and a file without `stock` gets none.
- A saved orchard has `prefer_own_row` only if it's `true`. A `false` is left out, and means the same.
- `--out` refuses to overwrite the input, even when that's standard input. A pipe, named or not,
  doesn't say which file it came from, so there `--out` refuses any file that has exactly the bytes
  that were piped, and no other. So `sed … a.json | pollinizer plan - --out a.json` replaces a.json.
- `--out` also refuses the ordinary file that standard output goes to, under any spelling or link,
  and exits with 2 before it writes anything. `/dev/stdout`, `/dev/fd/1`, `/proc/self/fd/1` and a
  link straight to one of those print the saved orchard and then the report, wherever output goes.
- A file is refused for an unknown field, code or variety name, a repeated name or code, rows of
  different lengths, or an empty map. Names and codes are case-sensitive.
- A code can't begin with `*`, `!` or a period, even in a file that was saved earlier. `G!` is fine.
- A line feed, carriage return or form feed between two words of a row is refused as a line break.
  Tabs are fine, and so is any of these before or after the row's words.
- A file is also refused for a bad count, or an unknown or repeated variety in its stock. A `null`
  for `stock` or for `count` is refused, and isn't taken for unlimited.
- `prefer_own_row` is `true` or `false`. Any other value is refused, including `null`.
- An order has commas in its number of trees, and none in what's left: `1,200 trees, 3800 left in stock`.
- Reports count rows and spots from 1, and round distances up to a thousandth. The library counts from 0.
- Other projects can't `stet add` the library, since this is a program and not a package. A caller
  has to be in this project, or have a copy of src/.
