# Reviews

## 2027-01-08, of 91cebe5
Two bugs, neither of which breaks the brief's three rules. Columns and rows count from 0.

### Bugs
**1. A brush that's held just off the slope reaches up to two rows too far, so Wipe takes off painting that's outside its ring.**
- Input: on a fresh page at 940 by 665, paused, wind the painting to column 15. Give ten dabs of late snow to each of rows 0, 2 and 4 of column 7. Choose Wipe, and click once on the wooded hills above the drift, at column 7, row −2. The ring only takes in the drift's top edge.
- Right: row 0 is wiped, and rows 1 and 2 keep their drift. The ticket says that a wipe reaches two rows from its center and "changes nothing beyond its reach", and README.md says the same.
- Seen: rows 0, 1 and 2 are all bare, up to four rows from the brush's center and well below its ring. A wall that's trimmed from above loses three rows for one.
- Late snow does it too, on each edge that I tried, read from the world's patches. One dab at column 8, row −2 adds 100, 86 and 44 to rows 0, 1 and 2, where it should add 44 to row 0 alone. One at row 13 reaches row 9. One at column −2 covers columns 0 and 1, though it's in reach of neither.

**2. In a window over 408 pixels wide, the narrator loses lines when it has more than three to say at once.**
- Input: at 940 by 665, hurry the days, and keep a deep wall of late snow across column 30 from mid-April to late July of years 1 and 2. Open the almanac in July of year 2, and close it on February 5. Every herd then has a mean of 2 kg of fat or less.
- Right: five lines, since README.md says that afterward "it says whatever is still true". They're "The aspens turn…", "Some of … are close to starving." for each herd, and the August line.
- Seen: only Indigo's, Saffron's and the August line. The aspens' line and Madder's warning never show that year, even for a frame.
- It happens with no almanac too. Go on to March 1, and the three warnings show, but "Year 3 brings a sudden spring." never does.

### For the owner to decide
- **Should Wipe undo sunshine's aging of grass?** The ticket says that it wholly takes the painting off, and the brief that grass never grows younger. The program keeps to the brief, as README.md says. After 120 dabs of sunshine (two seconds' worth) and a wipe, column 40, row 7 has its 1000 of snow again and looks untouched, but the grass beneath is aged 1210, past its best, and not 0. Sixty dabs on rows 2, 6 and 10 of columns 30 to 59, all wiped in the same tick, still give scores of 90, 76 and 54, for 92, 73 and 51.
- **Should the view keep still while the brush is in use?** It follows Madder from the start, so the ticket's case 6 depends on timing. On a fresh paused page, I pressed L and four B's after one second, and W and B a second and a half later. A strip of snow was left beside the ring, up to 585 deep. Begun at half a second, a drift of 948 is left, and begun 15 seconds into running days, one of 612. Paused and begun at two seconds, it's all wiped. I saw the first on the page, and read the depths and the other three from the world's patches.
- **Should tapping an elk paint?** A touch screen has no other way to open its card. One tap with the opening brush gives sunshine and makes the year painted, which can't be undone. Choosing Wipe first avoids that, but wipes there.
- **Should the narrator's lines take turns on a phone that's held sideways?** At 667 by 375, three of them hide most of the slope, and the strip is off the screen.
- **Should a line be dropped once it's stale?** At 320 wide, with the days hurried, year 4's "The aspens turn, and the herds start for home." was showing on March 14 of year 5. README.md allows it.

### Tried, and found right
- Three runs of 43 years of random strokes with all three brushes, cranking and resizing, on the world without its drawing. There was no panic, no grass grew younger, fat added up, no elk stood on a crag or a lake, no request changed an elk or the valley left alone, and the almanac kept 40 years. No elk starved in these.
- The project's own audit.tests and valleys.tests, which have the ticket's cases 1 to 5, pass.
- On the page: 150 random steps, B behind the guide and the almanac, opening the almanac in mid-stroke, the keys with the ribbon focused and at both its ends, four hurried years at 320 wide, and pictures of a painted second year at 320, 412, 667 and 844 wide.
- Not tried: a real GPU, a real phone, or any browser but Chromium.
