# Pollinizer layout planner

A library, with a small command, that places pollen donor trees (pollinizers) in an orchard grid.
It gives up few spots, and names a donor for each cropping tree. A donor has to be close enough,
compatible, not sterile, and in bloom with the tree for long enough. If it finds no full layout, it
says which trees are unserved and why. It plans from the nursery's stock, and says what to order.

## The command

    stet release -o out/pollinizer
    out/pollinizer plan examples/apples.json --out out/planned.json
    out/pollinizer check out/planned.json

`plan` turns some cropping spots into pollinizers, and `check` takes an orchard as it stands. Both
print each tree's donor, a map, and any unserved trees. A plan that plants anything also prints what
to order and where to plant it. A file of `-` is standard input.

    Gala at row 1, spot 1: Snowdrift at row 2, spot 2 (5.409 away, 9 days of shared bloom)
    ...
    Layout (* pollinizer, . unusable, ! unserved)
        1   2   3   4   5   6   7   8   9  10
    1   G   G   G   G   G   G   G   G   G   G
    2   G  *S   G  *S   G   G  *S   G  *S   G
    3   G   G   G   .   .   G   G   G   G   G
    4   J   J   J   .   .   J   J   J  *G   J
    5   J  *G   J   J   J   J   J   J   J   J
    6   J   J   J   J   J  *G   J   J   .   .
    ...
    Order
    Gala: 3 trees
    Snowdrift: 4 trees

    Planting
    Row 2, spot 2: Snowdrift in place of Gala
    ...
    Pollinizers: 7 of 54 usable spots.
    Every cropping tree has a donor.

A plan may take out every cropping tree of a variety, if their spots suit other trees' donors best.
Its report then ends with a line for each such variety. `check` never prints one.

    No Rome is left to crop: the plan takes out 24 trees.

The exit code is 0 if every cropping tree has a donor, 1 if some don't, 2 for bad input, and 3 if
output was lost. `--out` can't name the input, or the file that the report is going to. To get both
the saved orchard and the report on standard output, write `--out /dev/stdout`.

A plan takes a few seconds for up to a million spots. A plan or a check takes longer if thousands of
them are in one tree's reach: checking 100,000 that all reach each other takes most of a minute.
Short stock can make a large plan take up to twice as long, and more if dozens of varieties all run
out.
`--effort 1000` searches ten times as long as the default of 100, and `--effort 0` takes the first
layout that's found. The same input and effort always give the same plan.

## An orchard's file

It's JSON, as in [examples/apples.json](examples/apples.json).

| Field | Meaning |
|-|-|
| `row_spacing`, `tree_spacing` | The distance from one row to the next, and between spots along a row |
| `max_distance` | The farthest useful distance, in a straight line |
| `min_shared_days` | The fewest days of shared bloom |
| `prefer_own_row` | Optional. If it's `true`, a donor in a tree's own row is named first |
| `varieties` | Each has a `name`, a one-word `code` that doesn't begin with `*`, `!` or `.`, and a `bloom` with its `first` and `last` dates. `fertilizes` names the varieties that **its pollen** can fertilize. `"has_sterile_pollen": true` overrides that list |
| `stock` | Optional. What the nursery can supply, most wanted first |
| `map` | A line for each row, and a word for each spot: `G` is a cropping tree with the code G, `*G` is a pollinizer, and `.` is unusable |

Use one unit for all three lengths. Each has at most three decimal places, and is at most 1,000,000.

    "stock": [{"variety": "Snowdrift", "count": 40}, {"variety": "Gala"}]

A `count` is a whole number, 0 or more, and without one the variety is unlimited. A variety that's
left out can't be planted, so `[]` plants nothing. Without `stock`, every variety is unlimited, and
wanted in the order of `varieties`. An order says what's left of each count, and `--out` saves that,
so planning again never spends a tree twice.

If the stock can't supply a donor for every tree that could otherwise have one, it's short. A plan
then serves as many trees as it can, with as few pollinizers as it can, and reports the rest. It
doesn't give up their spots to shorten that list. But it does serve any tree that the stock can,
even where that takes another tree's spot and so adds no crop.

A layout can be made full by taking out the trees whose donors are lacking, and the input doesn't
always settle whether they'd have gone anyway. The rule is that **stock is short if the fullest
layout takes out a tree with no donor left in stock, and sparing such trees would serve more or order
fewer.** That holds whether a count ran out or a variety was left out, and even if the tree was
served. Its limit is that it compares the layouts that the search finds, so a close call can go
either way. And a stock of exactly what a plan without `stock` orders can be short, if that plan
takes out such trees.

The report names each tree's nearest donor. In hedgerows, where bees seldom cross to the next row,
set `"prefer_own_row": true`. It then names the nearest donor in the tree's own row, if there's one
within `max_distance`, and otherwise the nearest in another row. A line after `Pollinizers:` says
how many trees depend on bees crossing. The setting doesn't change what a plan orders or plants.

    Donor in another row: 3 of 8 served trees.

## The library

The library is everything in src/ but main.stet, and it does no input or output.
[examples/one_row.stet](examples/one_row.stet) is a whole program that uses it.

| Call | What it does |
|-|-|
| `orchard.Orchard.new(description)` | Makes an orchard from the fields above, or fails with a `Problem` |
| `planner.plan(orchard)` | Returns a `Plan`, which has the new `layout` with the stock that's left, its `survey`, the `order`, the `plantings` and the `lost_crops` |
| `survey.check(orchard)` | Returns a `Survey`: the `served` trees with their donors, and the `unserved` ones with reasons |
| `Survey.count_crossings()` | Counts the served trees whose named donor is in another row |
| `orchard_file.decode`, `orchard_file.encode` | Read and write the JSON |
| `report.describe`, `report.describe_plan` | Word what the command prints |

The search, in src/search/, keeps the best of a greedy layout and some repeating patterns, and then
reworks it a patch at a time. If that takes more than the stock has, it swaps and gives back the
pollinizers that cost least, and reworks it again. If it took out trees whose donors are gone, it
tries sparing them, to see whether the stock is short. Once it knows that it is, it ranks layouts by
their crop, and tries placing the varieties that are left afresh. Last, it puts in more wanted
varieties where they do as well. It only proposes pollinizers: src/proposals.stet plants them while
the stock lasts, and gives back any that no tree needs.

## What's proved, and what's tested

Proved, for every call that returns:
- `Orchard.new` refuses a description exactly when a name, a code or a variety in stock is repeated,
  a pairing, the stock or the map names no listed variety, the map is empty or uneven, or a row has a
  line break between two words. Otherwise the orchard has the grower's own lengths, days, varieties,
  stock and `prefer_own_row`, and each spot is what its word in the map says.
- Each named donor is another tree within the farthest useful distance. Its variety is listed as
  fertilizing the tree's, in that direction, its pollen isn't sterile, and the two bloom together
  for long enough.
- Of the trees that could be its donor, the nearest is named, and the first in the map's order if
  some tie. With `prefer_own_row`, those in the tree's own row come before all others.
- In a given layout, `prefer_own_row` doesn't change which trees are served.
- Every cropping tree is listed just once, as served or as unserved, so a layout that's called full
  leaves none out.
- A tree is listed as unserved only if no tree in that layout serves it. Its `Reason` is true. A
  reason that lists varieties has every one in the tree's reach or, if no variety suits the tree,
  every one that's listed as fertilizing it. It says truly why each is no donor.
- A plan changes the orchard only by turning cropping spots into pollinizers, and lowering its stock.
- A plan plants no more of a variety than the stock has, and none that's left out.
- The layout's stock has the same entries in the same order, with each count lowered by just what
  was planted. An unlimited entry stays unlimited, and an orchard with no stock gets none.
- The plantings are exactly the spots that changed, in the map's order, each with its pollinizer and
  the crop that it replaced. The order has one line for each variety that's planted, most wanted
  first, with how many were planted and what's left.
- A plan's `lost_crops` has just the varieties that had a cropping tree and are left with none, in the
  order of `varieties`, each with how many are taken out. Printing them is only tested.
- Each new pollinizer is the only donor of some cropping tree. The crop that it replaced wouldn't
  have served that tree.

The proofs begin at a `Description`, and end at a `Survey` or a `Plan`. They hold whatever the search
proposes, so they'd also hold of a search that planted nothing, or that left more trees unserved
than there were before. They don't say that a call ends or never panics.

Checked on every call: the search proposes only varieties that are in `varieties`.

Only tested:
- The search does well. It matches an exhaustive search on some 300 orchards of up to six spots, and
  reaches or comes close to the known minimum on plain blocks. It can still give up more crops or
  spots than needed, or miss a full layout that exists.
- Short stock serves the most trees with the fewest pollinizers, and a scarce variety goes where no
  other will do. That matches an exhaustive search on 700 orchards of up to eight spots, and is tried
  on a few large ones. Here too the search can miss the best layout. If it misses the only full one,
  it treats the stock as short.
- With short stock, no tree is ordered merely to shorten the list of unserved ones, whether a count
  ran out or a variety was left out. The same orchards test that, and the rule for when stock is
  short. Where the search misses the best layout, the order can still be larger than it need be.
- Short stock leaves no tree unserved that one more tree from stock could serve at no cost in crop,
  unless that would take the only donor from as many trees as it served.
- No variety is planted where a more wanted one, with trees left, would do as well on that spot.
  [NOTES.md](NOTES.md) says what counts as doing as well.
- A plan leaves no more trees unserved than there were before, though they may be other trees. It
  may still serve fewer than before, since it gives up spots.
- No group of new pollinizers only stands in for each other's crops, as when two unserved trees
  trade places. On small orchards, every group is tried. The search gives up after 64 steps from
  each pollinizer, so it could miss a long or tangled group.
- `prefer_own_row` doesn't change what a plan orders or where it plants it.
- The `Donor in another row` line agrees with the printed list of donors.
- Which `Problem` a bad description gets.
- Reading and writing the JSON, including the saved stock and `prefer_own_row`, and the refusal of a
  bad count or setting.
- The report's words, the exit codes, and that `--out` overwrites neither the input nor the report.

The tests also compare surveys and plans with a slow model on random orchards, and test/needed.sh
audits plans of up to 40,000 spots at the default effort. test/stock.sh audits the order, the
planting list and the saved stock for 100,000, and test/short.sh and test/spared.sh the size of an
order from short stock for 120,000. test/large.sh compares plans of 100,000 with and without
`prefer_own_row`.
