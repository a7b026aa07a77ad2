# Pantry Line Portions

A counter for a mobile food pantry. It suggests what to put in each bag, and adjusts the portions so
that the end of the line gets a fair share. It runs in the browser, with no server. It's written in
Stet, whose pages are experimental, and it has been tried only in Chromium.

1. Enter what came on the truck, guess how many households will come, and open the line.
2. As each household arrives, mark any dietary restrictions and tap its size.
3. Pack the bag that's shown, tap anything that's declined, and tap **Served**.
4. Watch **Will it last?** for shortages. At the end, close the day under **Totals**, which you can
   print or download.

To see it all in a minute, press **Try a practice day**. `?` opens the help and lists the keys.

    stet run --watch    # serves the page, and needs Node 22.15 or later
    stet test           # runs the tests
    stet prove          # proves the claims
    stet release        # writes the site to site/dist

## Open questions

- **Should Decline make up a food that was all handed back?** It does. With none kept, the tap can
  only be asking for a substitute, and a household that declines a food must get one.
- **Should a decline with no minus before it leave the set-aside as it was?** It doesn't. If the
  household and another in line then both depend on one scarce food, they share it an item at a time.
  With 120 Bread and 2 Rice, a household of 4 that declines bread gets 1 Rice, and so does a household
  of 4 behind it with No gluten, which had 2 set aside.

## Sharing the food

- **A waiting household that can take nothing that's left in a group doesn't hold up that group's
  extras.** If it can take even one item, extras wait until its whole basic share is set aside.
- **With less than one item each, households take turns by ticket,** as in every second household,
  so that some reaches the end of the line. A household can therefore go without a group while
  there's still some on the table, and the bag says why.
- **What changes as seldom as it can is the portion,** which is how many items of a group a household
  of each size gets. The foods that make it up may vary from bag to bag, so that they run down
  together and the end of the line has about the same choice as the front.

## Declining and handing back

- What's declined is made up, item for item, from the group's other foods that the household can eat,
  hasn't declined and hasn't handed any back of. That goes as far as the stock allows, after what's
  set aside for others in line. If an item can't be made up, the bag says why.
- What's handed back with minus isn't made up, and the household is given no more of that food than
  it kept. If it then declines that food, only what it kept is made up.
- **Offer again** takes back a decline. Plus puts back what was handed back, and leaves a substitute
  in the bag, unless the line can spare only one of the two.
- From the first minus in a group, that part of the bag keeps its foods as far as it can, and no
  decline changes how much is set aside for others.

## What's proved and what's tested

These are proved of the code in site/src/rules, for every call that returns.

- **Portions are whole items, and never exceed what remains** of any food.
- **Extras come only after the line's basic share.** If a bag has more of a group than the basic
  share, every other waiting household has its whole basic share of that group set aside, in foods
  that it can eat and hasn't declined, with no item counted twice. The one exception is a household
  that can take nothing that's left.
- **Declined food stays in stock.** Handing out a bag takes just what's in it, and a declined food
  is never in it.
- **A household is given no more of a food than it's on record as keeping** after a minus.
- **A short bag gives a reason.** With no reason shown, a bag has the group's whole portion, less
  what's on record as handed back. Keeping both records, and which reason is given, are only tested.
- **Nothing in a bag breaks a restriction,** whether it's a substitute or not. That goes by the
  ingredients marked for each food, so someone still has to read the packets.
- **The books balance.** For each group, the households received just as many items as the stock
  gave out. The households waiting, served and gone add up to the tickets issued.
- **A portion isn't changed without cause.** As households come and go, it's lowered only if it
  wouldn't last even with fewer arrivals than forecast, and raised only to one that would last with
  the forecast's margin added. By count, the portion chosen covers everyone in line, unless it's
  already the lowest or the group is all gone.

These are only tested.

- That a bag is as full as it can be. The proofs set limits, which an empty bag with a reason would
  meet. What's set aside is compared with a brute-force answer on generated lines.
- That a declined item is made up whenever the line can spare a substitute, and that one that was
  handed back isn't. Drawn runs of minus, plus, Decline and Offer again are held to a plain count.
- That the bag on the screen is the one that's handed out, that it's planned against the rest of the
  line, and that each step of the day reconsiders the portions.
- Which ingredients each restriction rules out.
- The forecast, the warnings, the totals and the chart, which are read back from the page and
  compared with answers worked out by hand.
- How well it all works. Over 40 made-up days on which about a quarter more came than were expected,
  a group's portion changed two or three times a day on average, and the last quarter of the line
  took at least 90% of the basic share on average, and never under 60%. It hasn't been used at a
  real pantry.
- That each food's name, Given out, Declined and Left can be read in full under **Totals**, with no
  sideways scrolling, at widths from 360 to 1920 pixels and with the print styles.
- Saving, Undo, double taps, and two tabs on one day.

## Other things you might notice

- The forecast starts from your guess. After the first 15 minutes it blends in the real pace. It's
  zero after closing time, so if you stay open late, add minutes under **Stock**.
- Portions change only when you tap something, and never by the clock while you're packing.
- A rise to extras waits until 12 households have been served at the old portion, with 12 still to
  serve. A recount, a new food, a new guess or **Nobody else is coming** can raise it at once.
  Extras stop three steps above the basic share.
- Tap a household in line to bring it to the table out of turn.
- The day is saved in this browser only, and holds no names. Tabs share it, but devices don't. Undo
  goes back 100 steps, and is cleared by a reload, by another tab's change and by ending practice.
- A new day erases the totals, and keeps the settings and the food that was left.

## The code

site/src/rules has the rules, with no vars or views. Start at shelf.stet, which makes a bag,
reserve.stet, which sets food aside, and steady.stet, which chooses the portions. pantry.stet and
steps.stet hold the state, and site/src/views draws it.

The page uses Stet's look, icons, dialogs, toasts, tabs, tooltips, shortcuts, undo and data table. It
leaves out two parts that might have fit. Restrictions and ingredients are toggle buttons and not
combobox's MultiSelect, since there are only eight of each, and one tap beats typing at a busy
table. The line isn't extra/sortable, since it should stay in ticket order but for the one called up.
