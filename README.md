# Pantry Line Portions

A counter for a mobile food pantry. It suggests what to put in each bag, and adjusts the portions so
that the end of the line gets a fair share. It runs in the browser, with no server. It's written in
Stet, whose pages are experimental, and it has been tried only in Chromium.

1. Enter what came on the truck, and mark what won't keep **Give first.** Choose the site or guess how
   many households will come, and open the line.
2. As each household arrives, even before opening, mark any dietary restrictions and tap its size.
3. Pack the bag that's shown, tap anything that's declined, and tap **Served**.
4. Watch **Will it last?** for shortages. At the end, close the day under **Totals**, which you can
   print or download. It's then listed under **Past days**.

To see it all in a minute, press **Try a practice day**. `?` opens the help and lists the keys.

    stet run --watch    # serves the page, and needs Node 22.15 or later
    stet test           # runs the tests
    stet prove          # proves the claims
    stet release        # writes the site to site/dist

## Signing in early

- Households can be tapped in at the **Counter** before **Open the line,** even before any food is
  listed. They get tickets, and count as arriving at minute 0.
- **Nobody is served before opening,** and those signed in early have their basic share set aside
  before any extras.
- Until opening there's no bag, and each arrival sets the portions afresh, with no change listed.
  Undo takes back a wrong tap. Edit, Left the line and calling out of turn wait for the opening.

## Sites and past days

- A day may have a site, which can be changed under **Stock** until the day closes. A new day has
  none, and nor does a practice day.
- A site has at most 40 characters, and case and outer spaces don't tell sites apart. Earlier sites
  are offered, and one that's typed takes its latest spelling. Typing today's site again in another
  case changes the spelling, and leaves the guess alone.
- **Each real day that closes with a ticket issued is listed once under Past days, with the totals
  that it closed with,** until it's reopened, deleted or undone. A practice day is never listed.
- The list is newest first, by when each day opened. Each calendar month has totals of all but the
  items left, and the download has both the days and the months.
- An earlier day can be deleted, after a question, and Undo brings it back. Today can't be deleted
  until a new day has been started.
- **Nothing done during practice changes the real day, its next household or the past days.** They're
  still listed then, but none can be deleted.

## Planning from a site's past days

- **A site is planned from its latest three past days,** or as many as it has. No other site's day
  affects its plan, and no practice day does.
- Choosing it sets Households expected to their mean number of tickets, rounded up, and Minutes open
  to the latest one's. Both can still be changed. A site with no past day leaves them as they were.
- The *later share* is the fraction of all those days' households that arrived after the present
  minute, with each day's times scaled, unrounded, to today's Minutes open. Before opening, it's
  minute 0. **Likely to come** is the largest of these, rounded up:
  - later share × (tickets so far + later share × Households expected)
  - (Households expected − tickets so far) × the fraction of Minutes open that's left
  - 1
- It's 0 from closing time, or with **Nobody else is coming.**
- Changing the site, or deleting one of its days, reconsiders the portions as a new guess does. A
  deletion leaves the guess alone, and if today is closed, the portions wait for **Reopen.**
- **A day unlike the site's last three is planned poorly.**

## Sharing the food

- **A waiting household that can take nothing that's left in a group doesn't hold up that group's
  extras.** If it can take even one item, extras wait until its whole basic share is set aside.
- **A portion isn't cut to save food that nobody behind can take.** In judging whether the basic
  share or a smaller portion will last, each waiting household counts for no more items than are left
  of the foods that it would take. Those are the ones that it can eat, hasn't declined and hasn't
  handed all back. Households that can take only some of what's left count, together, for no more than
  is left of those foods. Extras and the warnings count each one's whole portion, if anything that's
  left suits it and hasn't been declined.
- **A shortage of the whole group still cuts the portion.** That includes one where every household in
  line has a restriction, and between them they're short of every food.
- **Nothing is set aside for households that haven't come.** The page warns when too little suits a
  restriction, but anyone may be given that food. On practice days, about one in ten of the later
  households with No gluten gets no grains, since the Rice has run out.
- **With no past day to plan from, the forecast expects the pace so far to go on, so busloads and a
  late rush are its limit.** On such days a group's portion changes about seven times. After a late
  rush the end of the line takes about two thirds of the basic share, though the front had extras.
- **With less than one item each, households take turns by ticket,** as in every second household,
  so that some reaches the end of the line. A household can therefore go without a group while
  there's still some on the table, and the bag says why. If several groups go by turns, each takes
  up where the last left off, so that it isn't the same households that miss them all.
- **No portion comes down because another group's changed or ran out.** A group's turns stay where
  they are for as long as moving them would lower its portion. With nobody else coming and no
  restrictions, just serving the line in order never lowers one.
- **What changes as seldom as it can is the portion,** which is how many items of a group a household
  of each size gets. The foods that make it up may vary from bag to bag, so that they run down
  together and the end of the line has about the same choice as the front, unless some are marked
  Give first.

## Giving out first what won't keep

- Under **Stock,** one tap marks a food **Give first** and another unmarks it, until the day closes.
  Undo takes either back.
- **Each group's part of a bag is filled from its marked foods, as far as it can be,** and only then
  from the others. That goes for extras and substitutes too. The marked foods run down together, and
  so do the others once they're reached.
- **The end of the line may get none of a marked food.** What a waiting household needs is still set
  aside, but nothing is kept for one that hasn't come, even if it can eat nothing else.
- A mark applies at once, even to the bag at the table. A part that has had a minus keeps its foods,
  substitutes and all, even if plus has put everything back. What's added to it later follows the marks.
- An arrival still changes the bag only for the line's sake. If dividing a scarce food again frees a
  marked item, a full bag isn't rearranged to take it, since those in line will have it all anyway.
  That lasts until the group's marks change, or some of that food is spare.
- **Marking or unmarking changes no portion, nobody's turn, no count in stock, and nothing in another
  group.** It isn't a change to the stock, so the portions aren't reconsidered.
- **A group with every food marked gives the same bags as one with none.**
- A food starts unmarked, as does each in a day that an earlier version saved. It keeps its mark when
  it's edited, recounted or carried into a new day.

## While a bag is being packed

- **The portion holds still.** While a household is at the table, no arrival, minus, plus, Decline or
  Offer again changes any portion, or whose turn it is. Nor does the clock. A tap on the bag changes
  only that food's group.
- Portions are reconsidered at an arrival to an empty line, **Served,** **Left the line,** **Edit,**
  **Nobody else is coming,** and a change to the stock, the guess, the site or a basic share.
  **Will it last?** compares needs with stock at every arrival.
- **An arrival changes the bag only so that those in line have their share set aside.** It takes out
  what they need, and any extras if someone is short, starting with extras that were handed back.
  Other foods make that up if they can. Dividing a scarce food again can also free an item for a bag
  that was short after a decline or a minus, and the bag then gets it.
- **If an arrival changes the bag, it says "This bag has changed",** and gives each such food as "Rice
  was 2, now 0". After several arrivals, "was" is the count before the first that changed that food.
  Every tab shows this until the counts are back, the bag is tapped, or another household is at the
  table. Edit and the steps under Stock aren't taps on the bag.

## Declining and handing back

- What's declined is made up, item for item, from the group's other foods that the household can eat,
  hasn't declined and hasn't handed any back of. That goes as far as the stock allows, after what's
  set aside for others in line. If an item can't be made up, the bag says why.
- **No substitute takes what would be set aside for another household had nothing been declined.**
  That holds for one that arrives after the decline, and for one that's called up out of turn.
- What's handed back with minus isn't made up, and the household is given no more of that food than
  it kept. If it then declines that food, only what it kept is made up.
- **Decline on a food that was all handed back gets a substitute,** since with none kept, the tap can
  only be asking for one.
- If another household is called up meanwhile, nothing is set aside for what was handed back. Extras
  count as handed back first.
- **Offer again** takes back a decline, and its substitutes, even one that was handed back. Plus puts
  back what was handed back, and leaves a substitute in the bag, unless the line can spare only one of
  the two.
- **After a minus, Offer again puts the food back and takes out just its substitutes.** Those are the
  items that went in at its Decline, or whatever has replaced them since. Serving another household,
  a mark or a recount doesn't change which they are, or which rows the bag calls substitutes for it.
  All else that was kept stays, and all else that was handed back stays handed back. With no minus,
  the part is packed afresh.
- A substitute stays if the food can't come back in its place. If only some can, it replaces those
  that were handed back first. If a substitute has come off the portion, the food doesn't come back
  for it. Where a row has both, a minus hands back the substitute first.
- While a decline stands that an earlier version saved, Offer again in that part still goes by what's
  marked and plentiful, so check the bag.
- **After a minus, a household keeps what it kept,** as far as its portion, its restrictions, the stock
  and what's set aside allow. A new food, a recount or a lifted restriction doesn't rearrange that part.
- **If the portion comes down, what was handed back comes off it first.** That goes by the bag at its
  last tap, so a portion that's changed and changed back gives the same bag again. An arrival that
  would disturb the bag for nothing counts as a tap here.
- A handed-back food that's then removed, or ruled out by a restriction, is made up.
- **Declined,** under Totals, counts each item that was handed back. For a declined food, even a
  substitute, it counts all that was on offer at the tap. It's counted at **Served,** and not for a
  household that leaves, or for anything handed back that has since come off the portion.

## Limits, and ways round them

- **A line that's opened hours early** is past closing time when people come, so it gives the largest
  extras with no warning. Sign households in early instead, and open when serving starts. If it's
  already open, use Undo, or close the day and start a new one, which keeps the food.
- **Naming the site late** replaces Households expected and Minutes open, which can put the day past
  closing time. Name it first, or enter both again afterwards.
- **Adding minutes at a site with a late rush** makes the page expect that rush again. Leave the
  minutes alone, since you can still serve after closing time, or turn on Nobody else is coming.
- **Raising Households expected late in the day** hardly moves the forecast. If a bus is coming, tap
  its households in as soon as you know of them, or set smaller basic shares.
- **Turns can leave a bag empty** while others get from every group, and they ignore restrictions. You
  can add an item by hand and recount that food, though Totals won't count it as given out.
- **Turns don't reach the end of the line** with less than one item for every four households. To save
  some, list only part of that food, and recount it later.
- **A food that's listed again has its usual ingredients,** and not those that you corrected before it
  was removed, or ran out on an earlier day. Check the packet, and mark them again.
- **A signed-in line whose truck never comes** stays in line, since a day with no food can't be opened
  or closed. Undo the arrivals, or list one item, open, close and start a new day. Then remove that
  item, and delete the day under Past days if it shouldn't count.
- **Reloading with no signal** loses the page until the signal is back, though the day is still saved.
  A page that's already open goes on working, so don't reload or close it.

## What's proved and what's tested

The rules below are proved of the code in site/src/rules, for every call that returns. Three things
that they rest on are only tested.

- **The page:** what it draws, what each button sends, and what it saves.
- **That enough is set aside for the line.** The proofs show that no bag takes what's set aside, and
  that extras wait for the line's whole basic share. They don't show that a bag with no extras leaves
  the Rice for a household behind that can eat nothing else.
- **How much food is needed:** the forecast, and the count of what those in line could take.

### Proved of the bag

- **Portions are whole items, and never exceed what remains** of any food.
- **Extras come only after the line's basic share.** If a bag has more of a group than the basic
  share, every other waiting household has its whole basic share of that group set aside, in foods
  that it can eat and hasn't declined or handed back, with no item counted twice. The exceptions are
  a household that can take nothing that's left, and any of its basic share that one has handed back.
- **Served takes from the stock just the bag that's worked out for the screen,** and that bag allows
  for everyone else in line.
- **Declined food stays in stock.** A declined food is never in the bag, and only Served and the
  steps under Stock change the stock.
- **Nothing that the household at the table declines or hands back changes how much is set aside
  for any other,** whenever that one came.
- **Nothing in a bag breaks a restriction,** whether it's a substitute or not. That goes by the
  ingredients marked for each food, so someone still has to read the packets. Which ingredients each
  restriction rules out is only tested.
- **A bag is as full as it can be.** Counting what was handed back, it has the whole portion, or as
  many items as the household could get without someone else losing one that's set aside. Nobody has
  more than a basic share set aside, and extras are withheld only while someone has less.
- **A short bag gives a reason, and the reason is true.** With none shown, a bag has the group's
  whole portion, less what was handed back.

  | The bag says | Only if |
  |-|-|
  | All gone | Nothing is left of the group. |
  | It's another's turn | The portion in force goes by turns, and this ticket's is nothing. |
  | There's nothing else here for them | Nothing more is there that the household would take. |
  | What's left is set aside | There's more that it would take, and all of that is set aside. |
  | No extras | It was offered its basic share, and another's isn't all set aside. |
  | What was handed back isn't made up | It has handed something back, and there's more it would take. |

- **What was handed back never crowds out what was kept.** A bag counts an item as handed back only
  if its portion also has room for as many as are on record as kept. That it then has those very foods,
  and that what was handed back isn't made up, are only tested.
- **Marked foods come first,** even as extras or substitutes. A bag has an unmarked food only once it
  has all of that group's marked food that the household would take and the line can spare. It's only
  tested for a household that was already in line when a mark changed, was at the table when another
  arrived, or has had a minus in that group.
- **Marking a food changes no portion, turn, count in stock or other food.** It's refused only for a
  closed day or a food that isn't listed. Serving, editing and recounting keep the mark.
- **A tap on a bag is recorded for that household alone, and for that group alone.** After a minus,
  the household is given no more of that food than it kept, and the page remembers what that part of
  the bag held. Decline and Offer again add or remove just that one decline.
- **Offer again can't undo a minus.** Afterwards, a household may have no more of a food that it handed
  back than it could before. Offer again changes no portion, and takes nothing that's set aside. That
  it takes out just the substitutes, and makes up nothing else, is only tested.
- **No tap on the bag changes a portion or whose turn it is,** and nor does an arrival while a
  household is at the table.
- **An arrival never changes the bag without saying so.** Each food whose count it changes is listed,
  with the count before the first such change, unless it's back to that. The list is emptied when
  another household comes to the table. Edit and the steps under Stock can change the bag with no
  such notice, even from another tab.

### Proved of the portions

These hold once the line has opened. The *margin* is a quarter of the households likely to come, plus
three, or none if nobody is expected. A *busy day* brings the forecast plus the margin, and a *quiet
day* the forecast less half of it.

- **A portion isn't changed without cause,** unless its basic share is set. It's lowered only if it
  wouldn't last a quiet day, and raised only to one that would last a busy day. After a change to the
  stock, the guess or the site, it may also rise as far as the basic share if that would last the
  forecast.
- **When it's reconsidered, a portion is lowered only if it wouldn't last with the turns that it
  already had,** and so not because another group has just moved them. Its turns take up where the last
  group's left off, unless it wouldn't last a quiet day that way.
- **The portions are reconsidered** when a household comes to an empty line, goes or is edited, and
  when the stock, the guess or the site changes. Each then would last through the line and a quiet
  day, unless it's already the lowest or the group is all gone. If a busy day could have one item
  each, households don't take turns, and if it could have the basic share, the portion is no less.

### Proved of the line, the totals and the past days

- **A household keeps its ticket, and only Edit changes its size or restrictions.** No two in line
  have the same ticket.
- **Nobody is served before opening.** A household that signs in early joins the same line, at minute
  0, so the rule about extras covers it too.
- **The books balance, and the totals agree with them.** For each group, the households received
  just as many items as the stock gave out. The households waiting, served and gone add up to the
  tickets issued. People served is the sum of those households' sizes. Each food has one row, and the
  rows add up to the totals.
- **Declined rises at Served by what the bag then counts as handed back.** For a declined food, it
  rises by all that the bag was offering of it at the tap, counting any that had been handed back
  and that the bag still counts.
- **A new day has just the food that was left,** with its names, ingredients and marks, and the same
  guess and basic shares, and no site. Every other count starts at zero.
- **A day has a row for Past days just if it's closed and issued a ticket,** and the row has its site
  and its totals. The list is newest first, and has no day twice. Adding or deleting one leaves the
  others as they were. That the page adds each day when it should is only tested.
- **Each listed day is in one month's row,** whose counts are the sums of that month's days.
- **The days picked to plan a site are its own latest three,** or as many as it has. That holds after
  choosing it, opening or reopening the line, and deleting one of its days before today has closed.
  Deleting any other day leaves today as it was. Which names are the same site is only tested, and so
  is that the forecast uses the days that were picked.
- **The guess that's worked out for a site** is those days' mean number of tickets, rounded up and at
  most 9,999, and the latest one's minutes. The forecast that's worked out from them is 0 just from
  closing time, or with Nobody else is coming.

### Checked or tested

A saved day is checked each time that it's read. It's refused if its books don't balance, or if two
households in line have one ticket, or two foods one id. The past days are refused if they're out of
order, or one is there twice.

These are only tested.

- That as much is set aside for the line as could be, which is compared with a brute-force answer on
  generated lines.
- That a declined item is made up item for item, that one that was handed back isn't, and that a bag
  keeps its other foods after a minus. Drawn runs of minus, plus, Decline and Offer again are held
  to a plain count, while households arrive or are edited, and the stock, foods and portions change.
- That after a minus, Offer again takes out just the food's substitutes. On drawn runs with every kind
  of step between the taps, it's held to the items that were seen to go in at the Decline.
- That a household that declines nothing has no less because of the declines of others in line.
- That a tap or a mark changes nothing that the bag shows of another group.
- That a mark changes neither the size of the bag nor how much is set aside for anyone, that a part
  keeps its foods through a mark after a minus, and that marked foods come first in one that an arrival
  would have rearranged. These are held to a plain count on drawn runs.
- That marked foods run down together, and that marking every food gives the same bags as marking
  none. Once, by hand, 40,000 drawn runs of each gave the same bags as the version before marks.
- That an arrival takes no more out of the bag than the line needs.
- That "This bag has changed" stays until the counts are back or the bag is tapped, and then goes.
- That just serving a line never lowers a portion, on drawn lines with nobody else coming.
- That when several groups go by turns, the households miss them about evenly. On drawn lines, under 3
  in 100 are more than one group from their line's mean.
- That the page draws the bag and the totals that were worked out, that each button sends what it
  should, and what's in the download.
- That the households in line are counted for no more than they could take, alone or together, which
  is compared with a plain count over every set of foods on drawn lines.
- That each arrival before opening sets the portions afresh.
- That each household gets just its own restrictions, over drawn runs of marks, arrivals and Undos, and
  that none is carried into or out of practice, or into a new day.
- That each closed day stays listed, once and with the totals that it closed with. Drawn runs of
  opening, closing, Reopen, new days, deleting, Undo and reloading are held to a plain diary.
- That a practice day has no site, is never listed, and affects no plan, and that the buttons on its
  screens leave the real day and the past days as they were.
- That choosing a site puts its guess in the fields, and that deleting one of its days reconsiders the
  portions.
- The planned forecast, which is compared with the rule above, in floating point, on drawn days.
- That a tap doesn't write the past days, and saves no more with 300 of them than with 30. Timed by
  hand in Chromium, taps took as long with 300 or 5,000 as with none.
- The forecast, the warnings, the chart and the list of portion changes, which are compared with
  answers worked out by hand. On drawn lines, a warning about restrictions shows just if someone
  waiting would have to go short.
- How well it all works, on made-up days with the practice truck, no site and a guess of 60.
  These are averages over 40 days for the first row, and 10 for each other. The tests fail if they get much
  worse. It hasn't been used at a real pantry.

  | The day | The last quarter's take, of its basic share | Changes to a group's portion |
  |-|-|-|
  | About 75 at a steady pace | at least 90%, and never under 60% | 2 or 3 |
  | 75, all there at opening | 116%, though the first quarter gets 83% | 2 or 3 |
  | 75, tapering off | 93% | 4 |
  | 75, in three busloads | 125%, though the first quarter gets 81% | 7 |
  | 75, most in the last half hour | 67%, and at worst 52% | 7 |
  | 60, with the large households last | 101% | 4 |
  | 120 at a steady pace | 63%, and at worst 53% | 5 |
  | 30 at a steady pace | 178% | 1 |

- How well planning works, on the same days at a site with three like days behind it, whose opening
  line is signed in early. Changes here are a day's, over all five groups, and the worst is the least
  that any day's first or last quarter took. The figures with no site are in brackets.

  | The day | First quarter | Last quarter | At worst | Changes | The owner's bound |
  |-|-|-|-|-|-|
  | 75, all there at opening | 94% (83%) | 109% (116%) | 86% (73%) | 3.5 (13.2) | 9 changes |
  | 75, tapering off | 93% (108%) | 118% (93%) | 88% (82%) | 7.9 (18.9) | |
  | 75, in three busloads | 95% (81%) | 116% (125%) | 89% (67%) | 14.0 (35.9) | 34 changes |
  | 75, most in the last half hour | 93% (119%) | 137% (67%) | 88% (52%) | 9.9 (35.8) | 55% at worst |
  | 60, with the large households last | 111% (114%) | 104% (101%) | 75% (77%) | 17.1 (18.9) | |
  | 120 at a steady pace | 63% (97%) | 82% (63%) | 57% (53%) | 12.0 (25.0) | |
  | 30 at a steady pace | 191% (115%) | 209% (178%) | 177% (115%) | 2.0 (6.1) | |

  A plan goes by when households came, and not by their sizes. On one of the days with the large
  households last, five came in the last five minutes, and two of them got nothing.

- That each food's name, Given out, Declined and Left can be read in full under **Totals**, with no
  sideways scrolling, at widths from 360 to 1920 pixels and with the print styles. So can **Past
  days,** on the screen.
- Saving, opening a day that an earlier version saved, Undo, double taps, and two tabs on one day.

## Other things you might notice

- With no site, or no past day there, the forecast starts from your guess. After the first 15 minutes
  it blends in the real pace.
- Any forecast is zero after closing time, so if you expect more households after that, add minutes
  under **Stock**, unless the site has a late rush.
- A rise waits until 12 households have been served at the old portion, with 12 still to serve,
  unless it ends the turns or restores the basic share. A recount, a new food, a new guess or
  **Nobody else is coming** can raise it at once. Extras stop three steps above the basic share.
- With one household left and nobody else expected, a stretched portion goes back up to the basic
  share, even if there's too little left for the bag to be any larger.
- A change of portion is flagged and listed only once some of that group has been given out.
- Tap a household in line to bring it to the table out of turn.
- The days are saved in this browser only, and hold no household's name. Tabs share them, but devices
  don't. A form saves only what was changed in it, so it doesn't erase another tab's change.
- A past day of 100 households takes about 400 bytes, of the 5 MB or so that a browser allows.
- Undo goes back 100 steps, and is cleared by a reload, by another tab's change and by ending
  practice.
- An undone arrival's restrictions are marked again just when its ticket is the next to be issued.
  What's marked by hand stays through an Undo. Entering or leaving practice, or starting a new day,
  clears and forgets both kinds, in every tab.
- A new day erases the last one's rows for each food, its chart and its portion changes. It keeps the
  guess, the basic shares and the food that was left.

## The code

site/src/rules has the rules, with no vars or views. Start at shelf.stet, which makes a bag,
reserve.stet, which sets food aside, and steady.stet, which chooses the portions. choosy.stet counts
what households with restrictions could take, places.stet follows which items are substitutes, and
packed.stet compares a bag with the one before an arrival. The lemmas about setting aside are in
proofs/reserve.stet there. past.stet keeps the closed days, site.stet forecasts from them, and
months.stet adds them up. pantry.stet and steps.stet hold the state, and site/src/views draws it.

The page uses Stet's look, icons, dialogs, toasts, tabs, tooltips, shortcuts, combobox, undo and data
table. It leaves out two parts that might have fit. Restrictions and ingredients are toggle buttons
and not combobox's MultiSelect, since there are only eight of each, and one tap beats typing at a busy
table. The line isn't extra/sortable, since it should stay in ticket order but for the one called up.
