# Reviews

## 2027-01-09, after bans were added (0566c56)

### Bug
**A reload sends new loads through bans, and can win a challenge with them.**
- **Input.** On "One border", ban all four goods in both countries, and hurry for 40 seconds, by when "Duty a minute" is $0. Then tick both countries into the club, and hurry for 20 more. Every label reads "Closed", and "Get a table through customs under the club's rule" stays open, as it should. Reload.
- **Right answer.** Nothing crosses, the tills are empty, and the challenge stays open. The ticket says that no town orders goods that would have to enter a ban, and that a ban outlasts a reload. No load was on its way across, and README.md says that a reload keeps no wagons or coins.
- **What it did.** It showed "Done: Get a table through customs under the club's rule", and ticked the challenge, which nothing in that tab unticks. The "Closed" houses' cards reported $53.78 taken from 9 wagons, and 3 club tables let through.
- **The figures go wrong too.** On "Patchwork" with every good banned everywhere and the crossings at 100%, the panel settles at 0 sold and $0 of duty a minute. Just after a reload it showed 44 sold and $2,320, though *Who gains?* has 0 and $0 for that policy.
- README.md's first open question admits that a wagon can pass a closed house after a reload, but puts that down to loads that were already on the road. It doesn't mention the challenge.

### For the owner to decide
Each of these follows from a rule or a gap that README.md names.
- **Should a ban cut a country off from its own towns?** On "Open roads", slash from (26, 90) to (129, 86) in the map's units, just north of Oakham, Southgate and Kerf. The road from Oakham to Southgate bows over the line and back. Ban timber in Rubria, and Oakham drops out of Kerf's offers, though both are Rubria's, and nothing says why. The ticket asks both that no order enters a ban and that the good may still be sold inside. About 1 in 200 random straight slashes can part a buyer from such a supplier.
- **Should a shopper pay more than $200?** Budgets are only tested against the quote. On "Patchwork" at 0% with Norwick and Whittle ringed, moving every crossing to 100% sold a table that was on the road for $366.98. Such sales count toward "A table costs".
- **Is six minutes enough to settle?** It was for every starting map with one ban, and for "Patchwork" with any two. But on 12 of 700 random maps with many bans, minutes 9 to 12 differed from the counted ones by over $4 a table or a fifth of the sales. The worst would show 31 tables a minute at $98.35, where the island goes on to hold about 38 at $83.10.
- **Should a ban meet "Tax the borders until crossings fall below 12 a minute"?** Closing "One border" from the first screen meets it, with no rate changed. README.md already asks this.

### What was tried, and held
- The built page in Chromium, with a real worker and a software GPU: the ticket's five cases, which gave its figures; a save from the build before bans; the three choices of a tariff by mouse, with Undo and Redo; each customs house's card under mixed tariffs and bans; Undo in the middle of a stroke; replacing a map and getting it back; a save that was cut short, which opens the first screen; eight countries, also at a phone's size; and 87 customs houses with bans, where *Who gains?* took under a second.
- The proved rules, by `stet eval`: on 450 random policies, swapped in while wagons were on the road, every town's offers matched a separate search that worked from the map's shapes. Nothing panicked, and each policy came back from its save.
- The other named gaps did little harm. When Verdany banned everything, three loads still came in. On 11 of 300 random maps a road clipped a sliver of a country, which is under 2 pixels wide while the whole island shows.
