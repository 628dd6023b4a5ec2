# Reviews

## 2027-01-06, of 335d638
One bug was found, in plans from short stock. None was found in `prefer_own_row`.

### Bug: when a count runs out, a plan can order extra trees just to be rid of unserved ones
Run `plan` on this. Only Snowdrift suits Rome, and the one in stock can't reach both ends of the row.

    {"row_spacing": 5, "tree_spacing": 1, "max_distance": 2, "min_shared_days": 3,
     "varieties": [
      {"name": "Gravenstein", "code": "G", "bloom": {"first": "2027-04-14", "last": "2027-04-24"}},
      {"name": "Rome", "code": "R", "bloom": {"first": "2027-04-14", "last": "2027-04-24"}},
      {"name": "Snowdrift", "code": "S", "bloom": {"first": "2027-04-14", "last": "2027-04-24"},
       "fertilizes": ["Rome"]},
      {"name": "Manchurian", "code": "M", "bloom": {"first": "2027-04-14", "last": "2027-04-24"},
       "fertilizes": ["Gravenstein"]}],
     "stock": [{"variety": "Snowdrift", "count": 1}, {"variety": "Manchurian"}],
     "map": ["R G G G G G . . R R R"]}

**The right answer** is `R G G *M G G . . R R *S`, or one like it. It orders two trees, serves six,
reports the first Rome and exits with 1. NOTES.md says so in rule 9, and in "Stock is short even if
a full layout can be had by giving up the trees whose donors it lacks", whose example is this row's
first six spots. That Rome could otherwise have a donor: with a count of 2, the plan serves it.

**The program** plans `*M G G G G *M . . R R *S`. It orders three trees to serve the same six, takes
out the first Rome, says "Every cropping tree has a donor" and exits with 0. Nothing says that the
stock fell short. Efforts of 0 and 10,000 also order three.

It grows with the orchard. Here the map is 100 rows of `R G G G G G`, and each plan serves 400 trees.
A twentieth Snowdrift in stock adds 80 Manchurians to the order, where 100 would still do.

| Snowdrift's count | Order | Exit code |
|-|-|-|
| 19 | 19 Snowdrifts and 100 Manchurians | 1 |
| 20 | 20 Snowdrifts and 180 Manchurians | 0 |

### For the owner to decide
NOTES.md allows each of these, but they could hurt a grower.
- **A plan can buy trees and lower the crop, without saying so.** Take a reach of one spot and no
  `stock`, where A fertilizes B and C, B fertilizes A, and C fertilizes A and B. `A B B C A A B C`
  has seven trees served. The plan, `A B *A C *B A *A C`, is full, but orders three and serves five.
- **A plan can take out every tree of a variety, though its donor is unlimited.** Take the bug's
  varieties and 12 rows of 30, with rows 5 apart, trees 3 apart and a reach of 10. Put a Rome on
  every fifth spot of every third row, from the first of each, and Gravensteins elsewhere. All 24
  Romes become Manchurians.
- **A changed pipe overwrites the file that it came from.** `sed … a.json | pollinizer plan - --out
  a.json` replaces a.json, which then no longer says what crop each pollinizer's spot had.
- **A less wanted variety can be ordered where a more wanted one does as well.** Take a reach of one
  spot, where A fertilizes C, C fertilizes D and E fertilizes F, and a stock of four Es and then two
  Cs. `C D D D F` becomes `C D D *C F`. `C D D *E F` also serves two trees with one pollinizer.

### What was tried
- The 24 given cases: each has the right output and exit code.
- 12,000 random orchards of up to 45 spots, with and without stock and `prefer_own_row`, against a
  separate model. With the setting, the donors, distances and the `Donor in another row` line all
  agreed, and it never changed a plan. No plan panicked or left more trees unserved than before.
- About 1,100 blocks, each planned again with more stock and with just what it had ordered. None
  lost a full layout. Two served one tree fewer from just their own order, a miss that the README
  allows. On 650 repeating rows of 300, with up to three trees unserved, no plan planted over four.
- 400 orchards of 2,000 to 30,000 spots, each in under 10 s. A million spots, as a block, a row or a
  column, took at most 12 s. 20,000 that all reach each other took 8 s, and 100,000 with 300
  varieties and short stock took 7 s.
- Files that are cut short, doubled or empty, a byte order mark, CR LF, repeated fields, odd names
  and codes, and the edges of lengths, dates, counts and shared bloom. A code may begin with `!`,
  and its trees then look unserved in the map, though the lists are right.
- `--out` through symbolic and hard links, standard input and pipes, and output that's full or closed.

## 2027-01-07, of b9132e4
One more bug was found, again against rule 9, but with no count in the stock. The bug above is still
open, since the code hasn't changed.

### Bug: with a variety left out of stock, a plan can order many extra trees and serve fewer
Run `plan` on this. The Galas serve all 14 Jonagolds, each from straight across the alley, and have
no donor themselves. Only Manchurian is in stock, and it doesn't suit Jonagold.

    {"row_spacing": 5, "tree_spacing": 2, "max_distance": 5, "min_shared_days": 3,
     "varieties": [
      {"name": "Gala", "code": "G", "bloom": {"first": "2027-04-14", "last": "2027-04-24"},
       "fertilizes": ["Jonagold"]},
      {"name": "Jonagold", "code": "J", "bloom": {"first": "2027-04-14", "last": "2027-04-24"}},
      {"name": "Manchurian", "code": "M", "bloom": {"first": "2027-04-14", "last": "2027-04-24"},
       "fertilizes": ["Gala"]}],
     "stock": [{"variety": "Manchurian"}],
     "map": ["J J J J J J J", "G G G G G G G", "J J J J J J J"]}

**The right answer** orders three trees, serves 16, reports two Jonagolds and exits with 1. The
program gives just that if Manchurian has a count of 6. The stock is short as NOTES.md defines it,
since Jonagolds' spots go "to another's donor, for want of stock": with Gala in stock too, four trees
make a full layout that serves 17. So rule 9 applies.

**The program** takes out seven served Jonagolds and orders seven Manchurians, to serve 14, as many
as before. It says "Every cropping tree has a donor" and exits with 0. Nothing says that the stock
fell short. An effort of 10,000 does the same.

It grows with the orchard. Here the map is those three rows four times over, each 30 spots long, and
240 trees are served before any plan.

| Stock | Order | Served | Exit code |
|-|-|-|-|
| 119 Manchurians | 24 trees | 288 | 1 |
| 120 Manchurians, or unlimited | 120 trees | 240 | 0 |
| Unlimited Manchurians and Galas | 52 trees | 308 | 0 |

With trees 1 apart, it orders 120 to serve 240, where 12 serve 324. The large cases that I saw all
had a reach that takes in just one tree of the next row.

NOTES.md also says that a missing variety doesn't make the stock short "if its trees are already
served", which can be read as allowing this. I count it as a bug all the same: those trees don't stay
served, and no grower would want five times the order for a smaller crop. The README says only that
rule 9 can fail when a count runs out.

### For the owner to decide
- **A line break inside a row of the map is taken for a space.** With the varieties above, rows 5
  apart, trees 1 apart and a reach of 1, `check` calls `["G *M\nG ."]` one row of four, and full.
  As two rows, the second Gala is unserved. Only the printed map shows the slip.
- **A stock that's just enough can be treated as short on a very large orchard,** as the README
  allows. On 300 separate rows of 1,001 with a reach of 100 spots, 1,500 donors can serve every
  tree. With that count, the plan leaves 858 unserved and says that none is left in stock.

### What was tried
- 8,000 orchards of up to 288 spots, at efforts of 0, 1 and 100, against a separate model. None
  panicked, left more unserved than before, or ordered more when its saved plan was planned again.
- 20,000 small orchards with stock, each also planned without it, and with a far-off pair of trees
  that makes it short. That found the bug. In none would one more tree have added crop. Three had a
  more wanted variety that fit a spot, and each looks like an exception that NOTES.md gives. Four
  saved plans ordered more when they were planned again.
- 8,000 orchards with the stock's order reversed: that never changed how many were served or planted.
- Known answers: 200 blocks repeated up to 5,000 times with just enough stock, and 90 sets of separate
  rows. Five of the 146 full blocks lost their full layout, and the worst served 2% fewer.
- Speed: 500 orchards of up to 100,000 spots with up to about 2,000 in reach, and 260 of 500,000
  spots, each took under 10 s. Filling two gaps in a million spots with 300 varieties took 11 s.
- Numbers as text or with exponents, the largest count, years 0 and 9999, and codes with quotes,
  accents or emoji. Each was refused, or was saved and checked again with the same donors.
- `--out` to a folder, a missing folder, a device and other spellings of the input's path, and the
  command piped into itself. None lost the input.
