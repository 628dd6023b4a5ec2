# Notes

## Open questions about the spec
- **May a variety fertilize itself?** The spec speaks of "a different variety", but leaves
  compatibility to the table. For now the table decides: a variety that lists itself is served by
  another tree of that variety. A tree is never its own donor.
- **Does a cropping tree count as a donor?** For now it does, on the same terms as a pollinizer.
- **Does a pollinizer need a donor?** For now it doesn't, since its spot is given up.
- **Who decides which crop goes where?** For now the grower does, in the map. The planner only
  chooses which of those spots to give up, and to which variety.
- **Is a layout full if its unserved trees were just made into pollinizers?** For now it isn't. In
  `R G J`, where the Rome serves the Gala and has no room for a donor of its own, the Rome stays and
  is reported, though `*R G J` would pass `check`.
- **Is a served tree worth more than several that nothing can pollinate?** For now it is. With a
  reach of two spots, `R G G G R` becomes `*C G G G *C`, which is full. The alternative is
  `R G *C G R`, which has one pollinizer fewer, serves one Gala fewer, and reports both Romes.
- **May a plan take a served tree's only donor away?** For now it may, if fewer trees are unserved
  in all. That tree is then reported like any other, with no word that it was served before.
- **Should `--out` refuse every existing file, when the input is piped?** For now it doesn't. So
  `sed … a.json | pollinizer plan - --out a.json` replaces a.json, whose bytes differ from the pipe's.
- **Should other projects be able to `stet add` the library?** For now they can't, since this is a
  program and not a package. A caller has to be in this project, or have a copy of src/.

## Rules that must always hold
1. The donor that's named for a tree is another tree that's close enough, can fertilize it, and
   blooms with it for long enough.
2. A pairing is never used in reverse, and a variety with sterile pollen is never a donor.
3. No cropping tree is overlooked: each has a donor named, or is listed as unserved.
4. A tree is called unserved only if nothing in the layout serves it, and the reason is true.
5. A plan changes my map only by turning cropping spots into pollinizers. Nothing is planted on an
   unusable spot.
6. No spot is given up for nothing: each new pollinizer is the only donor of some cropping tree,
   which the crop that it replaced wouldn't have served.

## Other rules
- A donor at exactly the farthest useful distance is close enough. Unusable spots don't block pollen.
- A bloom includes its first and last days. Dates have years, so blooms in different years share none.
- The fewest days of shared bloom is at least 1.
- Of two donors that are equally near, the first in the map's order is named.
- Any listed variety that suits a tree may be planted as a pollinizer, even one that crops elsewhere.
- Pollinizers that are already in the map stay where they are, needed or not.
- Of the trees that some variety suits, the planner first leaves as few unserved as it can, then
  gives up as few as it can. Only then does it save the spots of trees that no variety suits. Any
  cropping spot may be given up, even a variety's last.
- The planner doesn't give up a spot just to be rid of a tree that it can't serve. It reports the tree.
  Nor does it give up several, for pollinizers that only stand in for each other's crops.
- A plan that isn't full is still printed and saved.
- `--out` refuses to overwrite the input, even when that's standard input. A pipe, named or not,
  doesn't say which file it came from, so there `--out` refuses any file that has exactly the bytes
  that were piped.
- A file is refused for an unknown field, code or variety name, a repeated name or code, rows of
  different lengths, or an empty map. Names and codes are case-sensitive.
- Reports count rows and spots from 1, and round distances up to a thousandth. The library counts from 0.
