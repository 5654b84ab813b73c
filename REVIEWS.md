# Reviews

## 2027-01-08, of 91cebe5
Two bugs, neither of which breaks the brief's three rules. Columns and rows count from 0.

### Bugs
**1. A brush that's held just off the slope reaches up to two rows too far, so Wipe takes off painting that's outside its ring.**
- Input: on a fresh page at 940 by 665, paused, wind the painting to column 15. Give ten dabs of late snow to each of rows 0, 2 and 4 of column 7. Choose Wipe, and click once on the wooded hills above the drift, at column 7, row −2. The ring only takes in the drift's top edge.
- Right: row 0 is wiped, and rows 1 and 2 keep their drift. The ticket says that a wipe reaches two rows from its center and "changes nothing beyond its reach", and README.md says the same.
- Seen: rows 0, 1 and 2 are all bare, up to four rows from the brush's center and well below its ring. A wall that's trimmed from above loses three rows for one.
- Late snow does it too, on each edge that I tried, read from the world's patches. One dab at column 8, row −2 adds 100, 86 and 44 to rows 0, 1 and 2, where it should add 44 to row 0 alone. One at row 13 reaches row 9. One at column −2 covers columns 0 and 1, though it's in reach of neither.

**2. In a window over 408 pixels wide, the narrator loses lines when it has more than three to say at once.**
- Input: at 940 by 665, hurry the days, and keep a deep wall of late snow across column 30 from mid-April to late July of years 1 and 2. Open the almanac in July of year 2, and close it on February 5. Every herd then has a mean of 2 kg of fat or less.
- Right: five lines, since README.md says that afterward "it says whatever is still true". They're "The aspens turn…", "Some of … are close to starving." for each herd, and the August line.
- Seen: only Indigo's, Saffron's and the August line. The aspens' line and Madder's warning never show that year, even for a frame.
- It happens with no almanac too. Go on to March 1, and the three warnings show, but "Year 3 brings a sudden spring." never does.

### For the owner to decide
- **Should Wipe undo sunshine's aging of grass?** The ticket says that it wholly takes the painting off, and the brief that grass never grows younger. The program keeps to the brief, as README.md says. After 120 dabs of sunshine (two seconds' worth) and a wipe, column 40, row 7 has its 1000 of snow again and looks untouched, but the grass beneath is aged 1210, past its best, and not 0. Sixty dabs on rows 2, 6 and 10 of columns 30 to 59, all wiped in the same tick, still give scores of 90, 76 and 54, for 92, 73 and 51.
- **Should the view keep still while the brush is in use?** It follows Madder from the start, so the ticket's case 6 depends on timing. On a fresh paused page, I pressed L and four B's after one second, and W and B a second and a half later. A strip of snow was left beside the ring, up to 585 deep. Begun at half a second, a drift of 948 is left, and begun 15 seconds into running days, one of 612. Paused and begun at two seconds, it's all wiped. I saw the first on the page, and read the depths and the other three from the world's patches.
- **Should tapping an elk paint?** A touch screen has no other way to open its card. One tap with the opening brush gives sunshine and makes the year painted, which can't be undone. Choosing Wipe first avoids that, but wipes there.
- **Should the narrator's lines take turns on a phone that's held sideways?** At 667 by 375, three of them hide most of the slope, and the strip is off the screen.
- **Should a line be dropped once it's stale?** At 320 wide, with the days hurried, year 4's "The aspens turn, and the herds start for home." was showing on March 14 of year 5. README.md allows it.

### Tried, and found right
- Three runs of 43 years of random strokes with all three brushes, cranking and resizing, on the world without its drawing. There was no panic, no grass grew younger, fat added up, no elk stood on a crag or a lake, no request changed an elk or the valley left alone, and the almanac kept 40 years. No elk starved in these.
- The project's own audit.tests and valleys.tests, which have the ticket's cases 1 to 5, pass.
- On the page: 150 random steps, B behind the guide and the almanac, opening the almanac in mid-stroke, the keys with the ribbon focused and at both its ends, four hurried years at 320 wide, and pictures of a painted second year at 320, 412, 667 and 844 wide.
- Not tried: a real GPU, a real phone, or any browser but Chromium.

## 2027-01-08, of d8f3d63
A second look at the same code, where the review above didn't look. Four more bugs, none of which breaks the brief's three rules. The two above are still open.

### Bugs
**1. A stroke goes on painting after the pointer has left the painting, on slope that's out of view.**
- Input: on a fresh page in a window of 940 by 665, paused, wind the painting to column 30, so that it shows from about column 15 up. Choose late snow, press at (60, 380), drag left to 280 pixels past the window's edge, and let go after half a second.
- Right: the stroke stops at the painting's edge, give or take the brush's reach. The viewer can't see the ring or the slope beyond it. A stroke that runs off the top or the bottom does stop.
- Seen: a drift runs on down to column 4, eleven columns past the edge, and buries Indigo's elder at column 10, which was never on the screen. The narrator says "Indigo's elder is snowed in." It takes a window with room beside it, or a second screen.

**2. Following a herd that snow has split shows an empty slope, with none of its elk.**
- Input: on a fresh page at 1280 by 760, following Madder, pause as September 1 of year 1 begins. Hold late snow on column 94, row 10 for two seconds, and let the days go on. Two of Madder's nine are snowed in there, and the other seven go home.
- Right: some of Madder is in view. README.md says "Choose a herd to follow it", and the guide says that a herd goes on without its buried elk.
- Seen: on November 24 the view is near column 27, with no elk in it at all, though Madder's label shows as followed. The seven are below its left edge. Choosing Madder again doesn't help.
- Read from the world's puppets, none of Madder is in view for 82 seconds, most of the time from November 5 to April 4. With a phone's painting of 370 by 240 it's 187 seconds, from October 12 to May 17.

**3. On a touch screen from 705 to 760 pixels wide, the narrator's line covers the toolbar.**
- Input: open the page at 744 by 1026 with a touch screen, as on a small tablet held upright.
- Right: the line hangs in the painting's sky and the buttons are whole, as at 700 wide.
- Seen: the toolbar takes a second row, and the opening line lies across the lower half of seven of its eight buttons, cutting through "Late snow" and "Wipe". They can still be pressed. At 740 by 360, a phone held sideways, it covers their lower third.

**4. The narrator tells of a leap that isn't happening.**
- Input: paint nothing, and wait for June 1 of year 4. I read this from the narrator and the valley, without the page.
- Right: no line, since Indigo's elder has finished its leap to Long Lake, which was told on May 28, and is standing at column 55.
- Seen: "Indigo's elder remembers Split Rock, and leaps ahead." Its next leap begins 175 ticks later, nine seconds after the line has gone. It's the only such line in 24 unpainted years.

### For the owner to decide
- **Should a buried herd get the warning that it's starving?** I kept all three herds under late snow until all 21 elk had starved, in June and July of year 2. The narrator said that each elder was snowed in, once a year, and then "… has starved." It never said "Some of … are close to starving."
- **Should a line that the guide hides come back in a wide window?** At 940 wide, paused, I buried the three elders, opened the guide half a second after their lines showed, and closed it ten seconds later. None came back, though all were still true. README.md says "Afterward it says whatever is still true", but only promises to say such lines again up to 408 wide.
- **Should an elk's card be smaller on a short phone?** At 375 by 548 it covers the whole herd, including the elk that it tells of. With one line from the narrator, little of the painting is left.
- **Should the header name Summer Basin on a laptop?** It names the middle of the view, which can't get that far. Wound to the top at 940, 1280, 1366, 1440 or 1920 wide, it says "Timberline", though the herds summer in the basin and the narrator names it. At the last four it never says "Sage Flats" either.

### Tried, and found right
- A hundred unpainted years, on the valley alone. No elk starved, every herd was home each winter, and Saffron learned the route. In year 1, a followed herd that's unpainted never leaves the view, on a phone or a laptop, hurried or not.
- The built page in Chromium, on the real clock, mostly with its drawing turned off: all three herds starving, their "Gone" labels, E with no elk, the strangers, and those years in the almanac, at 940 and 320 wide. Three hurried years gave no error, and the heap went from 5.1 to 6.5 MB.
- Every sixth width from 320 to 1400, with and without a touch screen, for sideways scrolling. Windows of 1 by 1, 4000 by 200 and 200 by 3000. Clicks on the ribbon, which land within a column. Caps Lock, Ctrl+S, and the wheel with Ctrl.
- Not tried: a real GPU, a real phone, a pen, or any browser but Chromium.
