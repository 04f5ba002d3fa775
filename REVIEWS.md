# Reviews

## 2027-01-09, a second look (edc1913)
This one looked at drawing, picking, touch, the challenges, and *Who gains?* over long runs. No code has changed since the review below, so its bug is still open. Places are in the map's units.

### Bugs
**1. After a press of Space, the map can show borders that aren't the ones in force.**
- **Input.** On the first screen, click Norwick, and press Space once, as someone might who wants to pause. Then click "Patchwork".
- **Right answer.** The map shows Patchwork's six countries and their borders, since that's the policy that wagons pay under and that *Who gains?* reports.
- **What it did.** The land and the border stayed those of "One border", in green and red, under Patchwork's names, roofs and customs houses. Most of those houses stood on no border. With "Open roads" in place of "Patchwork", a border still ran from coast to coast and wagons crossed it free, while the panel listed one country.
- Space had begun a border, but no line, pen or hint shows that once the focus has left the map. Playing on doesn't put the map right. Escape does, and so does a click on the map.

**2. A pinch draws a border if one finger lands on a rate.**
- **Input.** On a touch screen of 390 by 844, on "One border", put one finger on the "25%" between Lathebury and Sawley, and another 45 pixels to its left. Spread them by 60 pixels each. Either finger may land first.
- **Right answer.** The map zooms, and the policy stays as it was. README.md says "Scroll or pinch to zoom", and the same pinch does that when it begins just beside the label.
- **What it did.** It didn't zoom. It split the map and made a new country, Azuria, with no message. Undo takes that back.
- **A mouse meets this too.** The wheel doesn't zoom over a rate, and a drag that begins on one draws nothing. A ring round Norwick that began and ended at (93, 21) opened a customs house's card, and made no country. The same ring begun from the west made one.

**3. On a phone, picking a town or a customs house can open its card out of sight.**
- **Input.** At 390 by 844, scroll the panel down to "Start from", and tap "A club". Then tap Westhaven, or a rate.
- **Right answer.** The card comes into view, as a country's does from the same place. README.md says to pick a town "to see the offers that it's choosing among".
- **What it did.** The panel went on showing *Who gains?* and the starting maps. The whole card was 250 pixels above the part that showed, and nothing said to scroll up.

### For the owner to decide
- **Should *Who gains?* say that a tariff sells more tables?** On "A club", just as it opens, the island buys 79 a minute, ▲1 from free trade. Over an hour it buys 75.7 against 78.4, which is ▼3, and three other sets of shoppers agree. The three minutes that README.md says are counted happen to be that hour's best. Small duties are lost in such chance too: at 2%, "A club" shows ▲3 tables where the hour has no rise, and at 1%, "One border" shows Verdany adding ▲$197 where the hour has ▼$4.
- **Should a ban read as a saving?** On "Patchwork" at 0%, ban tables in Rubria. The sentence says that a table "is $5.36 cheaper than under free trade", all of it "saved on making and carrying". That's the mean for those who can still buy. Only the table above it shows that a quarter of the sales are gone.
- **Should a town's name pick the town?** A country's name and a rate both pick what they label. A click or a tap on the middle of a town's name picked the town for none of the 19. With a mouse, four opened a passing wagon's papers, and the rest did nothing.
- **How far is "just overshoots", when a slash does it at both ends?** On "Open roads", draw a ring of radius 16 round (90, 82), which holds Mortise and Kerf. Slash it from (70, 82) to (111, 82), which is about 25 pixels too far at each end in a window of 1280 by 800. That also cuts Verdany from coast to coast, though 39 pixels at one end alone leaves it whole.
- **Should these win a challenge?** Pausing the first screen and clicking "Patchwork" ticks "Sell a table that four countries worked on", by a table that was sold when there were two. Ringing Oakham on "Open roads" at 1% ticks "Tax the borders until crossings fall below 12 a minute", though that border is about as quiet at 0%.

### What was tried, and held
- The built page in Chromium, with mouse, key and touch events and a software GPU: a stroke that ends over the panel or a label; Undo by key after a union or a slider; Redo still offered after a refused stroke; the sheet of keys; tight rings round five towns; 25 quick steps of a slider, after which *Who gains?* had the right figures; no WebGPU; and storage that's blocked. On a phone that's 360 wide or on its side, the "Supply lines" button is cut short.
- By `stet eval`: 19,376 rings of 0.9 to 2 turns round every town, some through the sea, each held just the towns that it went round. 2,557 random slashes each parted the towns along their line. After ten minutes of "Patchwork" at 100%, free trade came back, and held for three hours. "Open roads" and "One border" met no challenge in 15 minutes at 0%, 1% or 25%.

## 2027-01-09, after bans were added (0566c56)

### Bug
**A reload sends new loads through bans, and can win a challenge with them.**
- **Input.** On "One border", ban all four goods in both countries, and hurry for 40 seconds, by when "Duty a minute" is $0. Then tick both countries into the club, and hurry for 20 more. Every label reads "Closed", and "Get a table through customs under the club's rule" stays open, as it should. Reload.
- **Right answer.** Nothing crosses, the tills are empty, and the challenge stays open. The ticket says that no town orders goods that would have to enter a ban, and that a ban outlasts a reload. No load was on its way across, and README.md says that a reload keeps no wagons or coins.
- **What it did.** It showed "Done: Get a table through customs under the club's rule", and ticked the challenge, which nothing in that tab unticks. The "Closed" houses' cards reported $53.78 taken from 9 wagons, and 3 club tables let through.
- **The figures go wrong too.** On "Patchwork" with every good banned everywhere and the crossings at 100%, the panel settles at 0 sold and $0 of duty a minute. Just after a reload it showed 44 sold and $2,320, though *Who gains?* has 0 and $0 for that policy.
- README.md's first open question admits that a wagon can pass a closed house after a reload, but puts that down to loads that were already on the road. It doesn't mention the challenge.

### For the owner to decide
Each of these follows from a rule or a gap that README.md names.
- **Should a ban cut a country off from its own towns?** On "Open roads", slash from (26, 90) to (129, 86) in the map's units, just north of Oakham, Southgate and Kerf. The road from Oakham to Southgate bows over the line and back. Ban timber in Rubria, and Oakham drops out of Kerf's offers, though both are Rubria's, and nothing says why. The ticket asks both that no order enters a ban and that the good may still be sold inside. About 1 in 200 random straight slashes can part a buyer from such a supplier.
- **Should a shopper pay more than $200?** Budgets are only tested against the quote. On "Patchwork" at 0% with Norwick and Whittle ringed, moving every crossing to 100% sold a table that was on the road for $366.98. Such sales count toward "A table costs".
- **Is six minutes enough to settle?** It was for every starting map with one ban, and for "Patchwork" with any two. But on 12 of 700 random maps with many bans, minutes 9 to 12 differed from the counted ones by over $4 a table or a fifth of the sales. The worst would show 31 tables a minute at $98.35, where the island goes on to hold about 38 at $83.10.
- **Should a ban meet "Tax the borders until crossings fall below 12 a minute"?** Closing "One border" from the first screen meets it, with no rate changed. README.md already asks this.

### What was tried, and held
- The built page in Chromium, with a real worker and a software GPU: the ticket's five cases, which gave its figures; a save from the build before bans; the three choices of a tariff by mouse, with Undo and Redo; each customs house's card under mixed tariffs and bans; Undo in the middle of a stroke; replacing a map and getting it back; a save that was cut short, which opens the first screen; eight countries, also at a phone's size; and 87 customs houses with bans, where *Who gains?* took under a second.
- The proved rules, by `stet eval`: on 450 random policies, swapped in while wagons were on the road, every town's offers matched a separate search that worked from the map's shapes. Nothing panicked, and each policy came back from its save.
- The other named gaps did little harm. When Verdany banned everything, three loads still came in. On 11 of 300 random maps a road clipped a sliver of a country, which is under 2 pixels wide while the whole island shows.
