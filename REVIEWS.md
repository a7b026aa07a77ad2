# Reviews

## 2027-01-09, at fc23ece

I read the rules and the views, and tried the page in Chromium and in the simulated browser: double
taps, keys behind a dialog, two tabs, a full storage, odd numbers and names, both downloads, deleting
days and undoing that, and a line of 600. I drew 150,000 short runs of arrivals, taps, marks, calls,
Edit and recounts against the rules, and 12 longer ones against the page. Nothing panicked. On the
page, no bag broke a restriction, exceeded the stock or had extras too early. I found no fault in
Give first, or in the totals of what was given out.

Each case starts on a new day with the line open, the starting guess, and no restriction unless one
is given.

### Bugs, worst first

**1. A portion is cut to save food that nobody behind can eat, if several of them need one scarce food.**

- Input: Bread 4 and Rice 1. Tap in two households of 4, and then six of 4 with No gluten. Turn on
  Nobody else is coming, and serve them all.
- Right: #1 and #2 get 2 Bread each, since nobody else can eat it. They do if only one household with
  No gluten is behind them. The README says "A portion isn't cut to save food that nobody behind can
  take."
- Seen: #1 gets 1 Bread. #2 gets nothing, with "There may not be one for everyone, and it's another's
  turn." Three of the four Bread go back on the truck.
- Likewise with Bread 8, Rice 2, two households of 8, and four of 4 with No gluten: #1 and #2 get 2
  Bread each in place of 4, and 4 go back.
- The program does follow the count that the README gives after that sentence, which came from the
  owner's ticket. So that count has to change too.

**2. If a portion comes down after a minus, the household can lose the food that it kept.**

- Input: Bread 40, Pasta 60 and a household of 4, whose bag is 1 of each. Tap minus on Pasta, and then
  Edit it to 2 people.
- Right: 1 Bread. Its portion is one item, it kept the Bread, and nobody else is waiting. The README
  says that from the first minus, the part "keeps its foods as far as it can". With the minus on Bread
  instead, it does keep its Pasta.
- Seen: the bag has only "0 × Pasta", and gives no reason. Served gives it nothing.
- It's the same without Edit: Bread 50, Pasta 70, a household of 4, minus on Pasta, and then
  Households expected changed to 100.
- With Bread 60, Pasta 60 and a household of 8, tap minus on Bread and Decline Bread, which leaves 3
  Pasta. After Edit to 2 people, the part has no food, no plus and no reason.

**3. After such an Edit, a recount makes up what was handed back, and Declined loses it.**

- Input: Bread 40, Pasta 40, Rice 40, Cereal 60 and a household of 9. Tap minus on Pasta, and Edit it
  to 6 people. The bag is 1 Bread, 0 Pasta and 1 Cereal. Recount Rice as 43, and tap Served.
- Right: the same bag, since the portion hasn't changed, and 1 Pasta declined. The README says "What's
  handed back with minus isn't made up", and that Declined counts each such item.
- Seen: the bag becomes 1 Bread, 1 Rice and 1 Cereal, and Totals has 0 Pasta declined.

**4. A restriction from the practice day goes to the first real household.**

- Input: before opening, list Bread 160 and press Try a practice day. Tap in a household of 3 with No
  gluten, Undo, and End practice. Open the line, and tap in a household of 4.
- Right: it has no restriction, and gets 2 Bread. The practice bar says "Nothing here touches your real
  day."
- Seen: it has No gluten, and gets nothing. The only sign beforehand is that the button is still on.

### For the owner to decide

These follow the README, but each could hurt someone.

- **Only an arrival says "This bag has changed".** With Bread 60, Rice 60 and Apples 90, a household
  of 4 had 1 Bread, 1 Rice and 2 Apples. After 95 quiet minutes, a second tab recounted Apples as 89.
  The bag became 3 Bread, 3 Rice and 4 Apples with no such notice, so Served could record food that
  wasn't packed. Should steps under Stock give the notice too?
- **A restriction isn't warned of until a household with it has come.** With Bread 110 and Rice 10,
  marked Give first, five households of 4 took all the Rice, and no warning showed. The sixth had No
  gluten and got nothing. With no mark it got 2 Rice. Should marking such a food warn?
- **One household that can't be helped stops everyone's extras.** With Bread 40, Rice 1 and Nobody else
  is coming, a household of 2 had one of 4 with No gluten behind it. It got 1 Bread, and 39 went back.
  The spec asks for this, though no Bread could have helped the second.
- **Naming the site late replaces today's Minutes open.** At minute 70 of 180, choosing a site whose
  last day was 60 minutes put the day past closing time, and likely to come went from 13 to 0.
- **Undoing two arrivals leaves both households' restrictions marked.** Tap in a household of 2, and one
  of 3 with No gluten. Undo both, and tap 4 and 3. Now #1 has No gluten, and #2 doesn't. Before opening,
  that's the only way to correct an earlier ticket.
- **A food that runs out loses its corrected ingredients.** Corn tortillas were marked as containing
  gluten, and all given out. Added again the next day, they came with "None of these" already ticked.

## 2027-01-09, at 00900ca

A second review of the same code, looking where the first didn't. I drew 100,000 short runs that mix
taps on the bag with adding, removing and relabeling foods, and served 90,000 drawn lines to the end,
many of them by turns in two to five groups. Each case below was seen in Chromium.

I also tried these there, and found no fault: killing the browser just after Served, a new day and
Undo; double taps by touch at three widths; sorting, paging and deleting past days; food names that
look like formulas in the download; and other languages. Nothing panicked. With 400 in line, a tap
took 0.1 seconds with 50 foods, and about 1 with 150.

Each case starts on a new day with the line open and the starting guess. Households are of 4, with no
restriction, unless the case says otherwise.

### Bugs, worst first

**1. A food that's added after a minus replaces what the household kept, and makes up what it handed back.**

- Input: Bread 60 and Pasta 60. Tap in and serve 20 households, one at a time. Tap in #21, whose bag is
  1 of each, and tap minus on Pasta. Under Stock, add Rice 20, and then tap Served.
- Right: 1 Bread, and 1 Pasta declined. The portion is still 1 per 2 people. The README says "What's
  handed back with minus isn't made up", and that the part "keeps its foods as far as it can".
- Seen: the bag becomes 2 Rice. Totals has 2 Rice given out, no Bread for #21, and 0 Pasta declined.
- It needs no Edit and no change of portion, unlike bugs 2 and 3 of the first review. As the day's first
  household, one of 8 that hands back 1 Pasta likewise gets 1 Rice for it.
- Lifting a restriction also makes it up. With Bread 60 and Rice 60, a household with No gluten hands
  back 1 of its 2 Rice. Once Edit has taken off No gluten, it has 1 Rice and 1 Bread, and Totals has 0
  Rice declined.

**2. When several groups go by turns, a portion goes up and down though nothing new has happened.**

- Input: Chicken 3 and Bread 4. Tap in eight households, turn on Nobody else is coming, and serve them
  in order.
- Right: Grains is never lowered. It starts at 1 for every 2nd household, which is just 4 Bread for 8,
  and nobody comes, leaves or declines. The spec says that portions change "as seldom as it can". With
  no Chicken listed, Grains is never lowered, and changes once.
- Seen: Grains changes at five Serveds in a row, from #3 to #7. It's lowered, raised, raised, lowered
  and raised. The bag flags each one, and Totals lists them all.
- With Chicken 16, Bread 16, Carrots 11 and 24 households, Vegetables goes back and forth between every
  4th and every 2nd household at four Serveds in a row, and the day has 14 changes. A portion was
  lowered in 45% of 30,000 drawn lines of this kind, with two to five groups by turns.

### For the owner to decide

The README allows each of these, but each could hurt someone.

- **A line that's opened too early gives the food away, and its clock can't be restarted.** With Bread
  120, I opened the line and reloaded 15 hours later, as if it had been set up the evening before. Each
  of the first 20 households got 6 Bread, and the next got none. Will it last? showed Extras and no
  warning, and the only sign was "Past closing time". Undo had gone with the reload. Should the page
  ask when a household arrives long after closing time?
- **Adding minutes, as the README advises for staying late, makes a site expect its rush again.** Elm's
  one past day had 10 tickets at minute 0 and 30 at minute 100, and so had today. At minute 120, 29 were
  in line with just their 58 Bread. Changing Minutes open to 150 took likely to come from 0 to 53.
  Nobody came, three households got no Bread, and 9 were left over.
- **Turns can give some households an empty bag while others get from every group.** With Chicken 7,
  Bread 13, 20 households and Nobody else is coming, #4 and #8 got nothing, and #13 and #17 got both.
  Turns ignore restrictions too. With Bread 30 and Milk 30, #2 had No dairy, and got nothing, since its
  only turn was for Milk. An empty bag still counts under People served.
- **With less than one item for every four households, none reaches the end of the line.** With Milk 5,
  60 in line and Nobody else is coming, the last Milk went to #17.
- **Late in the day, Households expected hardly moves the forecast.** With no site, at minute 90 with 45
  tickets, raising it from 60 to 100 took likely to come from 16 to 18. So a volunteer who hears that a
  bus is coming can't usefully say so.
- **Past days is real during practice.** I deleted a real day there, under a bar that said "Nothing here
  touches your real day". End practice then cleared Undo, so the day was gone for good. Should Delete
  be hidden during practice?
- **With no signal, a reload loses the page.** It goes on working offline, but a reload gave Chromium's
  error page, so the saved day can't be reached until the signal is back. That was with a plain file
  server. The README doesn't warn of it.
