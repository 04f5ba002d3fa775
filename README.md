# Draw a Border Anywhere

This page lets a student of trade see what a tariff does. On an island of nineteen towns, timber becomes boards, boards become legs and legs become tables. You draw borders and set duties, and the trade rearranges itself. Each load is striped by the countries that added its value, customs houses pile up coins, and towns thrive or go dark.

To start it, run `stet run`, and open http://127.0.0.1:8080 in a browser that has WebGPU.

## How to play
The first screen has two countries, Verdany and Rubria, with a duty of 25% between them. Try this:

1. Find the table *Who gains?* in the panel. Verdany adds $4,214 of value a minute, Rubria adds $1,613, and the island collects $538 of duty.
2. Set "Duty at every crossing" to 60%.
3. About a second later, Verdany adds $5,259 and Rubria $744, and the duty has fallen to $276. The sentence below reads "On the whole island, a table is $13.34 dearer than under free trade: $3.65 of duty, and $9.69 of making and carrying."

Then make a map of your own, or start from one of the four in the panel and try its six challenges.
- **Drag** across the island to draw a border, or ring a town to make an enclave.
- **Pick a country,** by its name or its row in *Who gains?*, to set a tariff on a good or to ban it.
- **Pick a customs house** to set its own rate, to see what each good pays, or to unite its two countries.
- **Pick a town** to see its offers, or **a wagon** to read its papers. *Supply lines* shows who buys from whom.
- **Form a club** by ticking its members, and choose how much of a table's value they must add for it to go duty-free.
- **Scroll or pinch** to zoom, and then Shift-drag to pan. The toolbar pauses, hurries, undoes and redoes, and ? lists the keys.
- **With only a keyboard,** Tab to the map. The arrow keys move a pen, which the view follows. Space begins or ends a border, and Enter picks what's under the pen.

## The rules
### Borders
- A border needs a town on each side, and there's room for eight countries.
- A slash that ends on land runs straight on to the sea, and an end that's at sea goes no further. It divides only the countries that it was drawn in, and cuts those wherever it meets them again. Just overshooting into a neighbor leaves that one whole, though overshoots at both ends add up.
- A stroke that comes back near its start is a ring, and holds all that it goes round, however many times.
- In a split, the side with more towns keeps the name, or either side if they're equal. The other is a new country, with the same tariffs and bans, and it begins outside the club.
- In a union, the country with more towns keeps its name, tariffs, bans and standing in the club. If they're equal, the one that the button names first does. The name that's freed keeps nothing.
- Neither a split nor a union asks first, or moves the club's threshold.
- A road has a customs house wherever the country changes from one pace to the next. A new one charges the rate that was last set for all, and one that stays keeps its own. A sliver of a country between two paces gets none, so wagons cross it free, whatever it bans.

### Value and duty
- An item's value is its makers' wages plus its carriage, which counts as the seller's work once the item arrives, even on foreign roads. Work is recorded by town, so moving a border restripes goods that already exist.
- Duty is a share of the value before duty, rounded down to a cent. It's paid at every crossing, under the law that the wagon meets there, and is passed on in the price. It goes to the country that's entered, even if the wagon is only passing through.
- For each good, a country sets a tariff from 0 to 100%, bans it, or leaves it "as the crossing", which charges the customs house's rate. Moving the good's slider gives it a tariff, and unticking "banned" leaves it "as the crossing". The crossings' sliders change no tariff or ban, and the starting maps have none.
- A table is exempt as it enters a member of the club, if the members added at least the threshold's share of its value. Nothing else is exempt.

### Buying and carrying
- A town buys the stock that's cheapest to deliver, counting carriage and every duty. A tie goes to the town that's listed first in map/towns.stet.
- Shoppers have from $75 to $200, and leave if a table is quoted at more. If the duty rises while it's on the road, they can pay more.
- Stock that's unsold after 30 seconds is used up in its own town.
- A wagon chooses its road again at each town. Wagons keep their distance, so they may queue for a busy road, and the one that has waited longest goes first.

### Bans
- No order is routed into a country that bans its good, even to pass through, and even if it's the club's table. Routes go round, however far that is. The good may still be made and sold inside that country, and may leave it, though not by a road that comes back in.
- A load passes a ban only if it was ordered before that ban came. A ban that's lifted and brought back is a new one, and so is one that a change of borders brings to a road.
- Such a load still arrives. It finishes the road that it's on, and then goes round if it can. If it can't, it takes the cheapest route that's clear of the bans that it set out under. Where it passes a ban, it's charged "as the crossing".

### The map and its cards
- The map shows the borders in force, plus a preview of the line that's being drawn, which follows any change of policy at once. A line that Space began is dropped when the focus leaves the map.
- A customs house's label has the range of the rates that unbanned goods meet there, both ways, leaving out the club's exemption. It has a red mark if anything is banned, and reads "Closed" if everything is. Its card says "Banned" for each such good and direction.
- Each country's name is on its land, clear of the towns' names. If the country is too small for it, the name's middle is. A rate that would cover another label moves aside, and a line leads to its customs house.
- A click, a tap or the pen's Enter on a label picks what it labels, even if a wagon is passing. Any other gesture does there what it does on the bare map. Tab reaches every label.
- Every pick brings its card into view, even if it's already open. After that, the panel stays wherever it's scrolled.
- A town's card leaves out the suppliers that a ban cuts off. If that leaves none while some have stock, it says that a ban keeps the good out.

### Running figures and challenges
- The figures at the top of the panel are the last 30 seconds, doubled, and the challenges go by the same figures.
- A customs house doesn't count a wagon that owed nothing as charged. Once twelve have been charged, any quiet border meets "Tax the borders until crossings fall below 12 a minute", whatever its rate, and even if a ban made it quiet.
- A table's countries are counted by the borders on screen, even if it was sold just before they came.

### Who gains?
- The table runs a fresh island, with empty shelves, for six minutes under the policy on screen. It counts the tables sold in the last three, with all the work and duty that went into them. The shoppers are always the same, so a policy always gives the same figures.
- It follows a change even while the world is paused, and is marked as out of date until it has. A line that's still being drawn doesn't count.
- Each change is from free trade, which is the same borders with no duty or ban. A price has no change if no table was bought in one of the two.
- Prices are shown to the nearest cent, and the rest to the nearest dollar or table. A change is worked out before rounding, so it can look one off. In the sentence, making and carrying is what's left after the duty.
- Only three minutes are counted, so a small change can be chance, and some maps with many bans haven't settled by then. The price is the mean for those who still buy, so a ban can lower it.

### Undo and reloads
- Undo goes back through the last 100 changes of policy.
- A reload keeps the borders, rates, tariffs, bans and club, even from an earlier version of the page, and every finished challenge, however it was met. It doesn't keep the wagons, the coins or what could be undone.
- Each tab has its own map, which goes when the tab is closed. A new visit begins at the first screen.
- A page opens on an island that has traded unseen for 100 seconds with the policy's bans and no duty, and then for 30 under the whole policy. So none of its wagons, stock, coins or figures comes of a load that passed those bans.

## What's proved and what's tested
`stet prove` proves the claims. `stet test` runs the tests, which takes about a quarter of an hour, since many of them use Chromium.

### Proved
Most proofs are about one step, such as a purchase, a wagon's pace or a change of policy. Each holds whenever its step finishes, and says nothing of one that panics or never ends.
- **Value.** The countries' shares of an item are the work recorded in their towns, and sum exactly to its value before duty. Making it adds just the wage, and delivering it adds just the carriage. A workshop that has a part doesn't idle in its turn.
- **Duty.** A wagon is inspected just when it passes a customs house, and pays the country that it's entering just what the rules ask, which is never more than the item is worth. It's exempt exactly when it brings a table into a member and the recorded shares qualify. Under an unchanged policy, each road charges what it was priced with.
- **Buying.** When a town orders, no stock could be delivered for less by a route that's clear of bans, and ties go as the rule says. Its offers are in order of cost, and the first is the best. No shopper turns down a quote of $75 or less, or takes one over $200.
- **Routes and bans.** No order's route passes a customs house into a ban, so the banning country's towns can only order that good from each other. A ban closes no other road or direction. At each town, a wagon takes the cheapest way that the rules allow. It's never on a road that was closed to its load when it was ordered and at each town since. The unseen trade that a page opens with has the policy's bans throughout.
- **Queues.** No wagon leaves a town ahead of one that has waited longer for that road, or stands still unless another is beside it or just ahead.
- **Borders.** A road has a customs house wherever the country changes from one pace to the next, and nowhere else. A refused stroke changes nothing.
- **The policy.** Setting one crossing's rate, or one tariff, ban or membership, changes no other. Drawing or removing a border leaves alone the threshold, the rate at each customs house that stays, and the tariffs, bans and membership of each name that stays. A new country has its parent's tariffs and bans, and is outside the club. A union moves just the two countries' towns, to the name that had more.
- ***Who gains?*** What shoppers paid for the counted tables equals all the value added plus all the duty, to the cent, and each table is credited to the countries that bought it, worked on it and took its duties. The figures are kept with the policy that they're for.

No proof covers what the page shows, what its controls do, or that the policy which trade is given is the one on screen. Undo, Redo, a reload and the starting maps replace the policy whole, so the proofs about changing it don't cover them.

### Checked as it runs
A step panics if a country that isn't on the map is given a membership, a tariff or a ban, if an economy begins with stock, or if a wagon has no route that's clear of the bans that it set out under.

### Only tested
- **That the steps fit together.** audit.tests follows every wagon for a minute, on the starting maps and under random policies, to its buyer's yard at the quoted price. It also follows loads while bans and borders change. Other tests check that every cent of duty is in a price and in the right till, that loads caught by a ban arrive, and that nothing a page opens with has passed one.
- **The pace of trade.** Tests cover when towns shop, how budgets are spread, that stock goes after 30 seconds, that trade moves and recovers, and that each challenge can be met. On three busy maps, no wagon waits over 30 seconds in ten minutes.
- **Geography.** Tests cover how strokes become countries, which country a place is in, which side of a split keeps its name, and where customs houses and labels stand.
- **What's reported.** Tests cover a town's offers after the first, which tables *Who gains?* counts, what free trade is, how totals become the figures shown, and the mark for out of date.
- **The page.** Tests use its controls, read its cards, reload it, and check after every event that the land is that of the policy in force, plus at most the pen's line. They look in its picture for land, sea, borders, roads, towns, striped loads, coins, stars, bubbles and marks.

No test looks for the smoke, machinery, horses, gates, flying coins or a priced-out shopper's bubble. The page has only been run on Chromium's software GPU. Tests have no real worker, so *Who gains?* was timed by hand: 0.7 seconds on the starting maps, and 2.3 with over 300 customs houses.

## The code
It's all in site/src, and app.stet is the page.

| Where | What's there |
|-|-|
| rules/ | The economy, in whole numbers, with its claims. transport.stet prices the roads and closes those that meet a ban, and market.stet chooses a supplier. economy.stet runs a tick, with its parts shopping.stet and traffic.stet. |
| map/ | The island and its borders. policy.stet has all that the student decides, with its claims. |
| game/ | The page's state, a file for each part: the policy and Undo (decisions), the pen's line (drawing), the running world (clock), what's picked (inspector), the worker (settling), the challenges, and saving. |
| ui/ | The controls. map_view.stet takes the pointer and the keys, and picking.stet decides what they pick. |
| art/ | The picture. There are no images: one shader paints the ground, and another cuts out the shapes of everything else. |
| The rest | world.stet runs the economy in real time, and gains.stet settles it for *Who gains?*. goals.stet judges the challenges, and saved.stet is the form that a reload keeps. |

A file's tests are beside it, under the same name. audit.tests, bans.tests and queues.tests run the whole island. The shared helpers are in viewer.tests for the page, map/scribbles.tests for borders and rules/samples.tests for the rules.

The page uses Stet's look, icons, data_table, gestures, undo, toasts, tooltips, dialog, shortcuts and zoom buttons. It leaves out `Zoomable` itself, since there a drag pans and here it has to draw, and tabs, since the panel fits in one column.
