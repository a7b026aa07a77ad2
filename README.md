# Pantry Line Portions

This page is a counter for a mobile food pantry. A truck brings whatever it has, and the line keeps
growing, so it's easy to give too much at the start and have nothing at the end. The page tells a
volunteer what to put in each bag, and adjusts the amounts so that the end of the line gets a fair
share. It warns of shortages early, and adds up the people served and the food given out.

It runs in the browser, with no server, and saves the day there after every tap. It's written in
Stet, whose pages are experimental. It has been tried only in Chromium, and not yet at a real
pantry.

A volunteer needs only the next four sections. [The rules](#the-rules) and [the
limits](#limits-and-ways-round-them) are for looking things up, and [the code](#the-code) tells a
programmer how to start the page.

## The words that the page uses

- An **item** is whatever is handed over in one piece, such as a can, a loaf or a bag of apples.
- Each food belongs to one of five **groups:** protein, grains, vegetables, fruit and dairy.
- A group's **basic share** is what every household should get of it, if the truck allows. It starts
  as one item for two people, or for three in fruit and dairy, and is rounded up.
- A group's **portion** is how many items a household of each size is getting now. It's less than
  the basic share when food is short, and more when there's plenty.
- **Extras** are the items in a bag beyond the basic share.
- Food is **set aside** when the page keeps it out of a bag because a household that's waiting needs
  it. This happens only in the page's count, so nobody has to move anything.
- A **part** of a bag is what it has from one group.
- A **substitute** is an item that stands in for a food that a household declines or can't eat.
- The household **at the table** is the one whose bag is on the screen.
- The **guess** is how many households you expect, and how many minutes you'll be open. The
  **forecast** is how many the page thinks are still to come.

## Running a day

To see all of this in a minute, press **Try a practice day.** The `?` key opens the help, which
lists the other keys. **Undo** takes back a wrong tap.

1. **List what came on the truck.** Under **Stock,** tap each food, enter how many came, and check
   its ingredients against the packet. Mark anything that won't keep **Give first.**
2. **Say what you expect.** Name the site, which fills in the guess if the page has past days there.
   Otherwise enter a rough guess yourself. Then press **Open the line** when serving starts.
3. **Tap in each household as it arrives.** At the **Counter,** mark any dietary restrictions, and
   then tap the household's size. It gets the next ticket number. You can do this before opening,
   too.
4. **Pack the bag that's shown, and tap Served.** If the household wants something else in place of
   a food, tap **Decline** for a substitute, and **Offer again** if it changes its mind. If it just
   wants fewer, tap minus to hand one back, and plus to put it in again. **Edit** corrects its size
   or restrictions, and tapping another household in line calls that one to the table out of turn.
5. **Keep an eye on Will it last?** It warns when a group is running short. Turn on **Nobody else is
   coming** when you know that the line is complete, so that no food is saved for latecomers.
6. **Close the day under Totals,** which you can print or download. The day is then listed under
   **Past days,** and **Start a new day** carries over the food that's left.

## An example

List 2 Bread, 2 Pasta, 2 Rice and 7 Apples, and open the line. Tap in a household of 4, one of 3
with No gluten, and one of 2. Then turn on Nobody else is coming.

Their basic shares come to 5 grains and 4 fruit. Six grains are too few for a larger portion, but
seven Apples are enough for everyone to have an extra one. Serve the three in order, like this.

| Household | The bag that's shown | What you tap | What it takes home |
|-|-|-|-|
| #1, 4 people | 1 Bread, 1 Pasta, 3 Apples | Decline on Bread, then Served | 2 Pasta, 3 Apples |
| #2, 3 people, No gluten | 2 Rice, 2 Apples | Minus on Apples, then Served | 2 Rice, 1 Apple |
| #3, 2 people | 1 Bread, 2 Apples | Served | 1 Bread, 2 Apples |

The first household's substitute is Pasta, because the Rice is set aside for the second, which can
eat no other grain. The Apple that's handed back gets no substitute, and stays in stock. The last
household gets no more than its portion, which changes as seldom as it can, so a little is left
over.

Totals then shows 9 people and 3 households served, with 11 items given out and 2 left.

| Food | Given out | Declined | Left |
|-|-|-|-|
| Bread | 1 | 1 | 1 |
| Pasta | 2 | 0 | 0 |
| Rice | 2 | 0 | 0 |
| Apples | 6 | 1 | 1 |

## What's proved and what's only tested

A rule is *proved* when Stet has checked that it holds for every possible stock, line and run of
taps, whenever the code gives an answer. A rule is *only tested* when it has been tried on examples,
many of them drawn at random and compared with a plain count.

These are the main things that are proved.

- A bag has whole items, and never more of a food than is left.
- Nothing in a bag breaks a household's restriction, going by the ingredients that you marked.
  Someone still has to read the packets.
- A bag has extras only once the basic share is set aside for everyone waiting who could use it.
- Declined food stays in stock, and the totals agree with what the households received.

The proofs rest on three things that are only tested.

- **The page itself** is only tested: what it draws, what each button sends, and what it saves and
  downloads.
- **That enough is set aside** is only tested, against a brute-force answer. The proofs show that no
  bag takes what's set aside. They don't show that a bag with no extras leaves the Rice for a
  household behind that can eat nothing else.
- **How much food is needed** is only tested. That covers the forecast, the warnings, and the count
  of what those in line could take.

Each section of the rules says which of its own are proved.

## The rules

### What goes in a bag

These are proved.

- Portions are whole items, and never exceed what remains of any food.
- Nothing in a bag breaks a restriction or has been declined, whether it's a substitute or not.
- If a bag has extras of a group, every other waiting household has its whole basic share of that
  group set aside. That's in foods that it can eat and hasn't declined or handed back, with no item
  counted twice. The exceptions are a household that can take nothing that's left, and any of its
  basic share that one has handed back.
- Nobody has more than a basic share set aside, and extras are withheld only while someone has less.
  So a household that can take nothing that's left in a group doesn't hold up its extras.
- A bag is as full as it can be. Counting what was handed back, it has the whole portion, or as many
  items as the household could get without someone else losing one that's set aside.
- Served takes from the stock just the bag that's worked out for the screen, which allows for
  everyone else in line. Only Served and the steps under Stock change the stock.
- A part has the group's whole portion, less what was handed back, or else it gives a true reason.

  | The bag says | Only if |
  |-|-|
  | All gone | Nothing is left of the group. |
  | It's another's turn | The portion in force goes by turns, and this ticket's is nothing. |
  | There's nothing else here for them | Nothing more is there that the household would take. |
  | What's left is set aside | There's more that it would take, and all of that is set aside. |
  | No extras | It was offered its basic share, and another's isn't all set aside. |
  | What was handed back isn't made up | It has handed something back, and there's more it would take. |

These are only tested.

- Each restriction rules out just the ingredients that its name says.
- The foods that make up a portion may vary from bag to bag, so that they run down together, and the
  end of the line has about the same choice as the front. Give first is the exception.
- As much is set aside for the line as could be, but nothing is for households that haven't come.
  The page warns when too little suits a restriction, but anyone may be given that food. With nobody
  else coming, that warning shows just if someone waiting would have to go short.

### When the portions change

A portion changes as seldom as it can. The *margin* here is a quarter of the households likely to
come, plus three, or none if nobody is expected. A *busy day* brings the forecast plus the margin,
and a *quiet day* the forecast less half of it.

These are proved, once the line has opened.

- The portions are reconsidered at an arrival to an empty line, at Served, Left the line and Edit,
  and when the stock, the guess, the site or Nobody else is coming changes. Setting a basic share
  chooses just that group's portion afresh. Either way, a portion then would last through the line
  and a quiet day, unless it's already the lowest or the group is all gone.
- While a household is at the table, no arrival, minus, plus, Decline or Offer again changes any
  portion, or whose turn it is.
- Unless its basic share is set, a portion is lowered only if it wouldn't last a quiet day, and
  raised only to one that would last a busy day. After a change to the stock, the guess or the site,
  it may also rise as far as the basic share if that would last the forecast.
- Once the portions have been reconsidered, households don't take turns if a busy day could have one
  item each. If it could have the basic share, the portion is no less.
- When they're reconsidered and several groups go by turns, each takes up where the last left off,
  unless it wouldn't last a quiet day that way. A portion is then lowered only if it wouldn't last
  with the turns that it already had, so none comes down because another group's changed or ran out.

These are only tested.

- The clock changes no portion. Will it last? compares needs with stock at every arrival.
- A rise waits until 12 households have been served at the old portion, with 12 still to serve,
  unless it ends the turns or restores the basic share. A recount, a new food, a new guess or Nobody
  else is coming can raise it at once. Extras stop three steps above the basic share.
- With nobody else coming and no restrictions, just serving the line in order never lowers a
  portion. For the last household, a stretched portion goes back up to the basic share, even if
  there's too little left for the bag to be any larger.
- With less than one item each, households take turns by ticket, as in every second household, so
  that some reaches the end of the line. A household can therefore go without a group while there's
  still some on the table. Households miss such groups about evenly: on drawn lines, under 3 in 100
  are more than one group from their line's mean.
- A portion isn't cut to save food that nobody behind can take. In judging whether the basic share
  or a smaller portion will last, each waiting household counts for no more items than are left of
  the foods that it would take. Those are the ones that it can eat, hasn't declined and hasn't
  handed all back. Households that can take only some of what's left count, together, for no more
  than is left of those foods. Extras and the warnings count each one's whole portion, if anything
  that's left suits it and hasn't been declined.
- A shortage of the whole group still cuts the portion. That includes one where every household in
  line has a restriction, and between them they're short of every food.
- A change of portion is flagged and listed only once some of that group has been given out.

### Declining and handing back

These are proved.

- Declined food stays in stock. After a minus, the household is given no more of that food than it
  kept.
- A tap on a bag is recorded for that household and that group alone. Decline and Offer again add or
  remove just that one decline, and after a minus the page remembers what that part held.
- Nothing that the household at the table declines or hands back changes how much is set aside for
  any other, whenever that one came.
- What was handed back never crowds out what was kept. A bag counts an item as handed back only if
  its portion also has room for as many as are on record as kept.
- Declined, under Totals, rises at Served by each item that the bag then counts as handed back. For
  a declined food, even a substitute, it rises by all that was on offer at the tap, less any that
  was handed back and has since come off the portion.

These are only tested.

- What's declined is made up, item for item, from the group's other foods that the household can
  eat, hasn't declined and hasn't handed any back of. That goes as far as the stock allows, after
  what's set aside for others.
- No substitute takes what would be set aside for another household had nothing been declined, even
  if that one is called up out of turn. So a household that declines nothing has no less because
  others have.
- What's handed back with minus isn't made up, unless that food is then removed, or ruled out by a
  restriction. If the household then declines the food, only what it kept is made up. But if it kept
  none, Decline gets a substitute, since the tap can only be asking for one.
- Plus puts back what was handed back. It leaves a substitute in the bag, unless the line can spare
  only one of the two.
- After a minus, a household keeps what it kept, as far as its portion, its restrictions, the stock
  and what's set aside allow. A new food, a recount or a lifted restriction doesn't rearrange that
  part.
- If the portion comes down, what was handed back comes off it first. That goes by the bag at its
  last tap, so a portion that's changed and changed back gives the same bag again. An arrival that
  would disturb the bag for nothing counts as a tap here.
- If another household is called up meanwhile, nothing is set aside for what was handed back. Extras
  count as handed back first.
- A tap changes nothing that the bag shows of another group.
- Nothing counts under Declined for a household that leaves.

### Offer again

It's proved that Offer again can't undo a minus: afterwards, a household may have no more of a food
that it handed back than it could before. It also takes nothing that's set aside. The rest is only
tested.

- Offer again takes back a decline and its substitutes, even one that was handed back. With no
  minus, the part is packed afresh.
- After a minus, it puts the food back and takes out just its substitutes. Those are the items that
  went in at its Decline, or whatever has replaced them since. Serving another household, a mark or
  a recount doesn't change which they are, or which rows the bag calls substitutes for it. All else
  that was kept stays, and all else that was handed back stays handed back.
- A substitute stays if the food can't come back in its place. If only some can, it replaces those
  that were handed back first. If a substitute has come off the portion, the food doesn't come back
  for it. Where a row has both, a minus hands back the substitute first.
- While a decline stands that an earlier version saved, Offer again in that part still goes by
  what's marked and plentiful, so check the bag.

### An arrival while a bag is being packed

It's proved that an arrival never changes the bag without recording each food whose count it
changed, with the count before the first such change, unless it's back to that. The record is
emptied when another household comes to the table. The rest is only tested.

- The bag then says "This bag has changed", and gives each such food as "Rice was 2, now 0". Every
  tab shows this until the counts are back, the bag is tapped, or another household is at the table.
- Edit and the steps under Stock aren't taps on the bag. They can change it with no such notice,
  even from another tab.
- An arrival changes the bag only so that those in line have their share set aside. It takes out
  what they need, and any extras if someone is short, starting with extras that were handed back.
  Other foods make that up if they can.
- Dividing a scarce food again can free an item for a bag that was short after a decline or a minus,
  and the bag then gets it. A full bag isn't rearranged to take a marked item that's freed in this
  way, since those in line will have it all anyway. That lasts until the group's marks change, or
  some of that food is spare.

### Giving out first what won't keep

These are proved.

- Marked foods come first, even as extras or substitutes. A bag has an unmarked food only once it
  has all of that group's marked food that the household would take and the line can spare. This is
  only tested for a household that was already in line when a mark changed, was at the table when
  another arrived, or has had a minus in that group.
- Any listed food can be marked or unmarked until the day closes. That changes no portion, turn,
  count in stock or other food, so the portions aren't reconsidered.
- A food keeps its mark when it's served, edited, recounted or carried into a new day.

These are only tested.

- One tap under Stock marks a food, another unmarks it, and Undo takes either back. A food starts
  unmarked, as does each in a day that an earlier version saved.
- A mark applies at once, even to the bag at the table. It changes neither the size of the bag, nor
  how much is set aside for anyone, nor anything in another group.
- A part that has had a minus keeps its foods through a mark, substitutes and all, even if plus has
  put everything back. What's added to it later follows the marks.
- The marked foods run down together, and so do the others once they're reached. A group with every
  food marked gives the same bags as one with none.

### The line and the totals

These are proved.

- A household keeps its ticket, and only Edit changes its size or restrictions. No two in line have
  the same ticket.
- Nobody is served before opening. A household that signs in early gets a ticket and joins the same
  line, at minute 0, so its basic share is set aside before any extras. Edit, Left the line and
  calling out of turn wait for the opening.
- For each group, the households received just as many items as the stock gave out. The households
  waiting, served and gone add up to the tickets issued. People served is the sum of those
  households' sizes. Each food has one row under Totals, and the rows add up to the totals.
- A new day has just the food that was left, with its names and ingredients, and the same guess and
  basic shares. It has no site, and every other count starts at zero, so the last day's rows for
  each food, its chart and its portion changes are erased.

These are only tested.

- Households can sign in even before any food is listed. Until opening there's no bag, and each
  arrival sets the portions afresh, with no change listed.
- Each household gets just its own restrictions. An undone arrival's are marked again just when its
  ticket is the next to be issued, and what's marked by hand stays through an Undo. Entering or
  leaving practice, or starting a new day, clears and forgets both kinds, in every tab.
- The chart and the list of portion changes match answers that were worked out by hand.
- Each food's name, Given out, Declined and Left can be read in full under Totals, with no sideways
  scrolling, at widths from 360 to 1920 pixels and in print. So can Past days, on the screen.

### Sites and past days

These are proved.

- A day has a row for Past days just if it's closed and issued a ticket, and the row has its site
  and its totals. The list is newest first, by when each day opened, and has no day twice. Adding or
  deleting one leaves the others as they were.
- Each listed day is in one calendar month's row, whose counts are the sums of that month's days.

These are only tested.

- Each real day that closes stays listed, with the totals that it closed with, until it's reopened,
  deleted or undone. A month has totals of all but the items left, and the download has both the
  days and the months.
- An earlier day can be deleted, after a question, and Undo brings it back. Today can't be deleted
  until a new day has been started.
- A day may have a site, which can be changed under Stock until the day closes. A site has at most
  40 characters, and case and outer spaces don't tell sites apart. Earlier sites are offered, and
  one that's typed takes its latest spelling. Typing today's site again in another case changes the
  spelling, and leaves the guess alone.
- A practice day has no site, is never listed and affects no plan. Nothing done during practice
  changes the real day, its next household or the past days. They're still listed then, but none can
  be deleted.

### The forecast

These are proved.

- The days that are picked to plan a site are its own latest three, or as many as it has. That holds
  after choosing it, opening or reopening the line, and deleting one of its days before today has
  closed. Deleting any other day leaves today as it was, and no deletion changes the guess.
- The guess that's worked out for a site is those days' mean number of tickets, rounded up and at
  most 9,999, and the latest one's minutes. A site with no past day leaves the guess as it was.
- Any forecast is 0 from closing time, or with Nobody else is coming. One from a site's past days is
  never 0 otherwise.

These are only tested.

- Choosing a site puts its guess in Households expected and Minutes open, and both can still be
  changed.
- Deleting one of the site's days reconsiders the portions, as a new guess does. If today is closed,
  they wait for Reopen.
- With no site, or no past day there, the forecast starts from your guess. After the first 15
  minutes it blends in the real pace, and expects that to go on.
- Otherwise it goes by the days that were picked. The *later share* is the fraction of all their
  households that arrived after the present minute, with each day's times scaled, unrounded, to
  today's Minutes open. Before opening, it's minute 0. Likely to come is the largest of these,
  rounded up:
  - later share × (tickets so far + later share × Households expected)
  - (Households expected − tickets so far) × the fraction of Minutes open that's left
  - 1

### Saving and Undo

None of this is proved. The tests cover saving, opening a day that an earlier version saved, Undo,
double taps, and two tabs on one day.

- The days are saved in this browser only, and hold no household's name. Tabs share them, but
  devices don't. A form saves only what was changed in it, so it doesn't erase another tab's change.
- A saved day is checked each time that it's read. It's refused if its books don't balance, or if
  two households in line have one ticket, or two foods one id. The past days are refused if they're
  out of order, or one is there twice.
- A tap doesn't write the past days, and saves no more with 300 of them than with 30. A past day of
  100 households takes about 400 bytes, of the 5 MB or so that a browser allows.
- Undo goes back 100 steps. It's cleared by a reload, by another tab's change and by ending
  practice.

## Limits, and ways round them

- **Busloads and a late rush upset the forecast,** if there's no past day to plan from. On such days
  a group's portion changes about seven times. After a late rush the end of the line takes about two
  thirds of the basic share, though the front had extras.
- **A day unlike the site's last three is planned poorly.** A plan also goes by when households
  came, and not by their sizes. On one made-up day with the large households last, five came in the
  last five minutes, and two of them got nothing.
- **A latecomer may find nothing that it can eat,** or none of a marked food, since nothing is kept
  for a household that hasn't come. On practice days, about one in ten of the later households with
  No gluten gets no grains, since the Rice has run out.
- **A line that's opened hours early** is past closing time when people come, so it gives the
  largest extras with no warning. Sign households in early instead, and open when serving starts. If
  it's already open, use Undo, or close the day and start a new one, which keeps the food.
- **Naming the site late** replaces Households expected and Minutes open, which can put the day past
  closing time. Name it first, or enter both again afterwards.
- **Nobody is expected after closing time,** so add minutes under Stock if more will come. But at a
  site with a late rush, that makes the page expect the rush again. Leave the minutes alone there,
  since you can still serve after closing time, or turn on Nobody else is coming.
- **Raising Households expected late in the day** hardly moves the forecast. If a bus is coming, tap
  its households in as soon as you know of them, or set smaller basic shares.
- **Turns can leave a bag empty** while others get from every group, and they ignore restrictions.
  You can add an item by hand and recount that food, though Totals won't count it as given out.
- **Turns don't reach the end of the line** with less than one item for every four households. To
  save some, list only some of that food, and recount it later.
- **A food that's listed again has its usual ingredients,** and not those that you corrected before
  it was removed, or ran out on an earlier day. Check the packet, and mark them again.
- **A signed-in line whose truck never comes** stays in line, since a day with no food can't be
  opened or closed. Undo the arrivals, or list one item, open, close and start a new day. Then
  remove that item, and delete the day under Past days if it shouldn't count.
- **Reloading with no signal** loses the page until the signal is back, though the day is still
  saved. A page that's already open goes on working, so don't reload or close it.

## How well it shares the food

The tests run made-up days with the practice truck and a guess of 60, and fail if the results get
much worse than these. Over 40 days on which about 75 households come at a steady pace, with no
site, the last quarter of the line takes at least 90% of its basic share on average, and never under
60%. A group's portion changes two or three times.

Each row below is the average of 10 days at a site with three like days behind it, whose opening
line is signed in early. The figures with no site are in brackets. The percentages are of the basic
share, and the worst is the least that any day's first or last quarter took. The changes of portion
are a day's, over all five groups.

| The day | First quarter | Last quarter | At worst | Changes |
|-|-|-|-|-|
| 75, all there at opening | 94% (83%) | 109% (116%) | 86% (73%) | 3.5 (13.2) |
| 75, tapering off | 93% (108%) | 118% (93%) | 88% (82%) | 7.9 (18.9) |
| 75, in three busloads | 95% (81%) | 116% (125%) | 89% (67%) | 14.0 (35.9) |
| 75, most in the last half hour | 93% (119%) | 137% (67%) | 88% (52%) | 9.9 (35.8) |
| 60, with the large households last | 111% (114%) | 104% (101%) | 75% (77%) | 17.1 (18.9) |
| 120 at a steady pace | 63% (97%) | 82% (63%) | 57% (53%) | 12.0 (25.0) |
| 30 at a steady pace | 191% (115%) | 209% (178%) | 177% (115%) | 2.0 (6.1) |

## The code

    stet run --watch    # serves the page, and needs Node 22.15 or later
    stet test           # runs the tests
    stet prove          # proves the claims
    stet release        # writes the site to site/dist

site/src/rules has the rules and their claims, with no vars or views. A portion is a `Rate` there.
Start at shelf.stet, which makes one part of a bag, and then find the rest by subject.

| Subject | Files |
|-|-|
| A day, and each step that changes it | day.stet, and its five files in day/ |
| Setting food aside | reserve.stet, with its lemmas in proofs/reserve.stet |
| The bag as it's shown, and its notice of changes | plan.stet, bag.stet, packed.stet |
| What's on record of a bag, and how that's saved | bag_record.stet, saved_household.stet |
| Holding a part still after a minus or an arrival | noting.stet, keeping.stet |
| Which items are substitutes, and Offer again | pockets.stet, offer_again.stet |
| Choosing the portions | rate.stet, steady.stet, forecast.stet, choosy.stet |
| The warnings and the totals | supply.stet, totals.stet |
| Past days, and planning from them | past.stet, months.stet, site.stet |

In site/src, pantry.stet holds the saved state, next_arrival.stet the restrictions that are marked
for the next household, and steps.stet what a volunteer can do. site/src/views draws the page.

The tests are beside the code, by subject. The drawn tests of a bag take their steps from
bag_steps.tests and their plain counts from bag_model.tests. example.tests runs the example above.

The page uses Stet's look, icons, dialogs, toasts, tabs, tooltips, shortcuts, combobox, undo and
data table. It leaves out two of Stet's parts that might have fit. Restrictions and ingredients are
toggle buttons and not combobox's MultiSelect, since there are only eight of each, and one tap beats
typing at a busy table. The line isn't extra/sortable, since it should stay in ticket order but for
the one called up.
