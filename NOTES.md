# Notes

## Open questions about the spec
None.

## Rules that must always hold
1. The donor that's named for a tree is another tree that's close enough, can fertilize it, and
   blooms with it for long enough. A tree beyond the farthest useful distance is never named, even in
   its own row with `prefer_own_row`.
2. A pairing is never used in reverse, and a variety with sterile pollen is never a donor.
3. No cropping tree is overlooked: each has a donor named, or is listed as unserved.
4. A tree is called unserved only if nothing in the layout serves it, and the reason is true.
5. A plan changes my map only by turning cropping spots into pollinizers. Nothing is planted on an
   unusable spot.
6. No spot is given up for nothing: each new pollinizer is the only donor of some cropping tree,
   which the crop that it replaced wouldn't have served.
7. A plan never plants more of a variety than my stock has, and none that I left out.
8. The order, the planting list and the saved stock agree exactly with what changed in my map.
9. When stock is short, I'm not sent for extra trees merely to shorten the list of unserved ones,
   whether a count ran out or a variety was left out.
10. Turning on `prefer_own_row` never changes what I order or where I plant it.
11. The numbers in the `Donor in another row` line agree with the list of donors.
12. A plan never takes out all of a variety's cropping trees without saying so.

## Other rules
These are the ones that neither SPEC.md nor README.md gives.

### Donors
- A variety that lists itself in `fertilizes` is served by another tree of that variety.
- A donor at exactly the farthest useful distance is close enough. Unusable spots don't block pollen.
- A bloom includes its first and last days. Dates have years, so blooms in different years share none.
- Trees that are already in the map take nothing from stock, and are donors whether they're in stock
  or not. Any variety in stock that suits a tree may be planted, even one that crops elsewhere. One
  that suits no tree may be in stock, and is never planted.

### Which layout is planned
- With enough stock, the planner first leaves as few unserved as it can of the trees that some
  variety suits, and then gives up as few of those as it can. Only then does it save the spots of
  trees that no variety suits: with a reach of two spots, `R G G G R` becomes `*C G G G *C`, and not
  `R G *C G R`. It may take a served tree's only donor away, if the layout is better in all. That
  tree is then reported like any other, with no word that it was served before.
- The planner reports a tree that it can't serve, and doesn't give up its spot just to be rid of it.
  In `R G J`, where the Rome serves the Gala and has no room for a donor of its own, the Rome stays,
  though `*R G J` would pass `check`.
- A tree goes without for want of stock if it's left unserved, or its spot goes to another's donor.
  So a missing variety makes the stock short if served trees would lose their spots or donors, and
  not if its trees stay served, or had neither a donor nor room for one. README.md's rule doesn't
  count a tree that goes for a variety that suits it, one that only new pollinizers would have
  served, one that an equally good layout spares, or served trees if as many go either way.
- In a tie, short stock gives up a tree that no variety suits, and spares one whose donor is only out
  of stock. A pollinizer that adds no crop, as when `G G R G` becomes `G *M *M G`, has to serve more
  trees than it takes the only donor from, and rule 6 comes first.
- The grower's preference comes last, and never costs a spot or a served tree. A more wanted variety
  does as well on a spot if it leaves no more trees unserved, though they may be other trees. It
  doesn't if it would leave another pollinizer with no work, whose crop would then be unserved,
  unless stock is short and that saves a pollinizer. With short stock, nor does it if the tree that
  it frees would then have to be planted for no more crop.

### The report
- A tree with no donor in reach is told "None that suits it is left in stock" if that's so. `plan`
  goes by what's left after planting, and `check` by the file's stock. A plan's closing line, "Where
  a donor is missing…", is printed only if some such tree does have a suitable variety left.
- The "No … is left to crop" lines come after every other closing line. Pollinizers don't count as
  cropping, and unserved trees do. The lines don't affect the exit code, and `check` has none.
- With `prefer_own_row`, the `Donor in another row` line is always printed, even for `0 of 0`.
- A number has commas only where a noun follows it: `1200 of 3,800 served trees`,
  `1,200 trees, 3800 left in stock`. Distances are rounded up to a thousandth.

### Files
- Beyond what README.md lists, a file is refused for an unknown field, a `prefer_own_row` that isn't
  `true` or `false`, or a `null` for `stock` or `count`, which isn't taken for unlimited. Names and
  codes are case-sensitive. A code that begins with `!` is refused even in a file that was saved
  earlier, and `G!` is fine. A line break is a line feed, carriage return or form feed. Tabs are
  fine, and so is a line break before or after a row's words.
- A saved orchard keeps a count of 0 and a stock of `[]`. It has `prefer_own_row` only if it's `true`.
- `--out` knows the input, even as standard input, and the ordinary file that standard output goes
  to, under any spelling or link. It refuses them with 2, before it writes anything. A pipe, named or
  not, doesn't say which file it came from, so there `--out` refuses any file that has exactly the
  bytes that were piped, and no other: `sed … a.json | pollinizer plan - --out a.json` replaces
  a.json. `/dev/fd/1`, `/proc/self/fd/1` and a link straight to either or to `/dev/stdout` act as
  `/dev/stdout` does, wherever output goes.
