# Pollinizer layout planner

Many fruit trees bear a crop only when a different variety flowers nearby. This program takes a map
of your orchard, works out where to plant such varieties so that you give up few spots, and tells
you what to order. It can also check an orchard as it stands. It's a library with a small command.

It uses these words:
- A **cropping tree** is one that you grow for its fruit.
- A **pollinizer** is a tree that's planted only for its pollen. Its spot is given up, so it needs
  no pollen itself.
- One variety **suits** another if it can fertilize it, its pollen isn't sterile, and the two bloom
  together for long enough. That runs one way, so the reverse may not hold.
- A tree's **donor** is another tree that suits it, and is close enough to be in its **reach**. A
  donor may be a pollinizer or a cropping tree.
- A cropping tree is **served** if it has a donor, and **unserved** if it doesn't. A layout is
  **full** if every cropping tree is served.

## Planning an orchard

You describe the orchard in a JSON file. This one, [examples/small.json](examples/small.json), has
five Galas in two rows, and a nursery with five Snowdrifts.

```json
{
  "row_spacing": 4,
  "tree_spacing": 3,
  "max_distance": 5,
  "min_shared_days": 3,
  "varieties": [
    {"name": "Gala", "code": "G", "bloom": {"first": "2027-04-13", "last": "2027-04-23"}},
    {"name": "Snowdrift", "code": "S", "bloom": {"first": "2027-04-16", "last": "2027-04-28"},
     "fertilizes": ["Gala"]}
  ],
  "stock": [{"variety": "Snowdrift", "count": 5}],
  "map": [
    "G G G",
    "G . G"
  ]
}
```

From the top of this project, build the command and then plan the orchard:

```sh
stet release -o out/pollinizer
out/pollinizer plan examples/small.json
```

The plan puts one Snowdrift in place of a Gala, and it serves the other four:

```text
Donors
Gala at row 1, spot 1: Snowdrift at row 1, spot 2 (3 away, 8 days of shared bloom)
Gala at row 1, spot 3: Snowdrift at row 1, spot 2 (3 away, 8 days of shared bloom)
Gala at row 2, spot 1: Snowdrift at row 1, spot 2 (5 away, 8 days of shared bloom)
Gala at row 2, spot 3: Snowdrift at row 1, spot 2 (5 away, 8 days of shared bloom)

Layout (* pollinizer, . unusable, ! unserved)
    1   2   3
1   G  *S   G
2   G   .   G

Variety    Code  Cropping  Pollinizers
Gala       G            4            0
Snowdrift  S            0            1

Order
Snowdrift: 1 tree, 4 left in stock

Planting
Row 1, spot 2: Snowdrift in place of Gala

Pollinizers: 1 of 5 usable spots.
Every cropping tree has a donor.
```

You decide which crop goes where. The planner only chooses which cropping spots to give up, and to
which variety. If it finds no full layout, it still gives the best that it found, and says which
trees are unserved and why.

A plan may take out every cropping tree of a variety, if their spots are the best ones for other
trees' donors. Its report then ends with a line for each such variety, such as
`No Rome is left to crop: the plan takes out 24 trees.`

## The command

| Command | What it does |
|-|-|
| `pollinizer plan FILE` | It turns some cropping spots into pollinizers, and reports on that layout. |
| `pollinizer plan FILE --out NEW` | It also saves the planned orchard, full or not, in the same form as FILE. |
| `pollinizer plan FILE --effort 1000` | It searches ten times as long as at the default of 100. At 0, it takes the first layout that it finds. |
| `pollinizer check FILE` | It reports on the orchard as it stands, with no order and no planting list. |

A FILE of `-` is standard input. The same input and effort always give the same plan.

`--out` can't name the input, or the file that the report is going to. To get the saved orchard and
then the report on standard output, write `--out /dev/stdout`.

The exit code is 0 if every cropping tree has a donor, 1 if some don't, 2 for bad input, and 3 if
output was lost.

A plan takes a few seconds for up to a million spots. A plan or a check takes longer if thousands of
them are in one tree's reach: checking 100,000 that all reach each other takes most of a minute.

## An orchard's file

[examples/apples.json](examples/apples.json) is a larger example.

| Field | Meaning |
|-|-|
| `row_spacing`, `tree_spacing` | These are the distances from one row to the next, and between spots along a row. |
| `max_distance` | This is the farthest that a donor is of use, in a straight line. |
| `min_shared_days` | This is the fewest days of shared bloom, and is at least 1. |
| `varieties` | Each has a `name`, a one-word `code` that doesn't begin with `*`, `!` or `.`, and a `bloom` with its `first` and `last` dates. `fertilizes` names the varieties that **its pollen** can fertilize. `"has_sterile_pollen": true` overrides that list. |
| `map` | This has a line for each row, and a word for each spot. `G` is a cropping tree with the code G, `*G` is a pollinizer, and `.` is unusable. |
| `stock` | This is optional, and lists what the nursery can supply, with the most wanted first. |
| `prefer_own_row` | This is optional. If it's `true`, a donor in a tree's own row is named first. |

Use one unit for all three lengths. Each has at most three decimal places, and is at most 1,000,000.

### The nursery's stock

    "stock": [{"variety": "Snowdrift", "count": 40}, {"variety": "Gala"}]

A `count` is a whole number, 0 or more, and without one the variety is unlimited. A variety that's
left out can't be planted, so `[]` plants nothing. Without `stock`, every variety is unlimited, and
wanted in the order of `varieties`. An order says what's left of each count, and `--out` saves that,
so planning again never spends a tree twice.

### When stock is short

Stock is **short** if it can't supply a donor for every tree that could otherwise have one, whether
a count ran out or a variety was left out. A plan then serves as many trees as it can in the whole
orchard, with as few pollinizers as it can, and reports the rest. It doesn't give up their spots to
shorten that list. But it does serve any tree that the stock can, even where that takes another
tree's spot and so adds no crop.

Taking out the trees whose donors are lacking can make a layout look full. Say that a tree reaches
two spots, and that only the Gs' donor, M, is in stock. The row `R G G G G G` could become
`*M G G G *M G`, which is full. The plan is `R G G *M G G`, which has the same crop for one tree
fewer, and reports the R.

The input doesn't always settle whether such trees would have gone anyway. The rule is that **stock
is short if the fullest layout takes out a tree with no donor left in stock, and sparing such trees
would serve more or order fewer.** That holds even if the tree was served. So a stock of exactly what
a plan without `stock` orders can be short, if that plan takes out such trees.

The rule's limit is that it compares the layouts that the search finds, so a close call can go
either way. If the search misses the only full layout, it treats the stock as short, and if it
misses the best one, the order can be larger than it need be. Short stock can also make a large plan
take up to twice as long, and more if dozens of varieties all run out.

### Hedgerows

The report names each tree's nearest donor. In hedgerows, where bees seldom cross to the next row,
set `"prefer_own_row": true`. It then names the nearest donor in the tree's own row, if there's one
in reach, and otherwise the nearest in another row. A line after `Pollinizers:` says how many trees
depend on bees crossing, as in `Donor in another row: 3 of 8 served trees.` The setting doesn't
change what a plan orders or plants.

## What's proved, and what's only tested

What's proved holds for every orchard, whenever the program gives an answer. It isn't proved that
the program always finishes, or never crashes. The proofs begin after the JSON is read, and end
before anything is printed. So reading and saving the file, the report's words and numbers, the exit
codes, and that `--out` overwrites neither the input nor the report, are all only tested.

**Your orchard is taken as you described it.**
- It's proved that, once its values are read, an orchard is refused exactly when a name, a code or a
  variety in stock is repeated, a pairing, the stock or the map names no listed variety, the map is
  empty or uneven, or a row has a line break between two words. Otherwise it has your own lengths,
  days, varieties, stock and `prefer_own_row`, and each spot is what its word in the map says.
- Which fault is named is only tested, and so is reading the values, which refuses a count below 0
  or a bad date, for example.

**A donor that's named really serves its tree.**
- It's proved that the donor is another tree, in reach, whose variety suits the tree's.
- It's proved to be the nearest such tree, and the first in the map's order if some tie. With
  `prefer_own_row`, those in the tree's own row come before all others, and a given layout still
  has the same trees served.
- It's only tested that `prefer_own_row` doesn't change what a plan orders or where it plants it, and
  that the `Donor in another row` line agrees with the list of donors.

**No tree is overlooked.**
- It's proved that every cropping tree is listed just once, as served or as unserved, and as
  unserved only if no tree in that layout serves it.
- The reason is proved to be true. If it lists varieties, it has every one in the tree's reach or,
  if no variety suits the tree, every one that's listed as fertilizing it. It says truly why each is
  no donor.

**A plan gives up no spot for nothing.**
- It's proved that a plan changes the orchard only by turning cropping spots into pollinizers, and
  lowering its stock.
- It's proved that each new pollinizer is the only donor of some cropping tree, which the crop that
  it replaced wouldn't have served.
- It's proved that a plan lists just the varieties that it leaves with no cropping tree, in the order
  of `varieties`, each with how many are taken out.
- It's only tested that no group of new pollinizers merely stands in for each other's crops, as when
  two unserved trees trade places. The search could miss a long or tangled group.

**The order matches the map and the stock.**
- It's proved that a plan plants no more of a variety than the stock has, and none that's left out.
- It's proved that the planting list has exactly the spots that changed, in the map's order, each
  with its pollinizer and the crop that it replaced. The order has one line for each variety that's
  planted, most wanted first, with how many were planted and what's left.
- It's proved that the stock afterward has the same entries in the same order, with each count
  lowered by just what was planted. An unlimited entry stays unlimited, and an orchard with no stock
  gets none.

**How good a plan is, is only tested.** The proofs would also hold of a plan that planted nothing, or
that left more trees unserved than before. The tests check these things:
- A plan matches the best of all layouts on some 300 orchards of up to six spots, and reaches or
  comes close to the known minimum on plain blocks. Elsewhere it can give up more crops or spots
  than needed, or miss a full layout that exists.
- A plan follows [the rules for short stock](#when-stock-is-short), and puts a scarce variety where
  no other will do. That's compared with all layouts on 700 orchards of up to eight spots, and tried
  on a few large ones.
- A plan leaves no more trees unserved than there were before, though they may be other trees. It
  may still serve fewer than before, since it gives up spots.
- No variety is planted where a more wanted one, with trees left, would do as well on that spot.
  [NOTES.md](NOTES.md) says what counts as doing as well, and has the program's other fine points.

## For programmers

### The library

The library is everything in src/ but main.stet and command/, and it does no input or output. It
isn't a package that `stet add` can fetch, so a caller has to be in this project or have a copy of
src/. [examples/one_row.stet](examples/one_row.stet) is a whole program that uses it. The library
counts rows and spots from 0, where a report counts from 1.

| Call | What it does |
|-|-|
| `orchard.Orchard.new(description)` | It makes an orchard from the fields above, or fails with a `Problem`. |
| `planner.plan(orchard)` | It returns a `Plan`, which has the new `layout` with the stock that's left, its `survey`, the `order`, the `plantings` and the `lost_crops`. |
| `survey.check(orchard)` | It returns a `Survey`, which has the `served` trees with their donors, and the `unserved` ones with reasons. |
| `Survey.count_crossings()` | It counts the served trees whose named donor is in another row. |
| `orchard_file.decode`, `orchard_file.encode` | They read and write the JSON. |
| `report.describe`, `report.describe_plan` | They word what the command prints. |

The proofs begin at a `Description`, and end at a `Survey` or a `Plan`.

### The search

[src/search/stages.stet](src/search/stages.stet) has the stages in order:
1. It counts the trees in need, in case that alone shows the stock to be short.
2. Ignoring the stock's counts, it keeps the best of a greedy layout and some repeating patterns,
   and reworks that a patch at a time.
3. If that takes more than the stock has, it swaps and gives back the pollinizers that cost least.
4. Unless it knows already, it looks for a shortage in that layout.
   [src/search/shortage.stet](src/search/shortage.stet) explains the signs.
5. If the stock is short, it places the varieties that are left afresh, and reworks the result.
6. It puts in more wanted varieties where they do as well.

The search only proposes pollinizers, and needs no proof. src/proposals.stet plants them while the
stock lasts, and gives back any that no tree needs. That each proposal is one of the orchard's
varieties is checked on every call.

### The tests

`stet prove` proves the claims, and `stet test --scripts` runs the tests. Most tests are beside their
module. Those of whole plans are in src/planner/, and those of the command are in src/command/, with
a file for each subject. Many compare the program with the slow model in src/model.tests, on random
orchards. The scripts in test/ run the built command, on real files and pipes and on farms of up to
120,000 spots.
