# Draw a Border Anywhere

An island of nineteen towns, where timber becomes boards, boards become legs and legs become tables. Slash a tariff border through it, and watch the trade rearrange itself. Each load is striped by the countries that added its value. Customs houses pile up coins, busy roads widen, and towns build cottages or go dark.

    stet run     # serves it at http://127.0.0.1:8080, for a browser that has WebGPU
    stet prove   # proves the claims
    stet test    # runs the tests, some of them in Chromium

## What you can do
- **Drag** across the island to draw a border, or ring a town to make an enclave. A slash that ends on land runs straight on to the sea, but divides only the countries that it was drawn in. A hand that just overshoots into a neighbor leaves that one whole, though overshoots at both ends add up. A border needs a town on each side, and there's room for eight countries.
- **Set the duty** at every crossing at once. Or pick a customs house to set its own rate, to see what each good pays there, or to unite its two countries.
- **Pick a country,** by its name on the map or its row in *Who gains?*, to set its tariff on each good. Move a good's slider to give it one, and tick "as the crossing" to take that away. Tick "banned" to keep the good out altogether.
- **See who gains.** The panel's table has each country's settled figures, each with its change from free trade under it. It follows a change in about a second, even while paused.
- **Form a club,** and choose how much of a table's value its members must add.
- **Pick a town** to see the offers that it's choosing among, or **a wagon** to read its papers. *Supply lines* shows who buys from whom.
- Start from one of four maps, try the six challenges, undo, pause or hurry. Scroll or pinch to zoom, and then Shift-drag to pan. Press ? for the keys.
- **With only a keyboard,** Tab to the map. The arrow keys move a pen, which the view follows. Space begins or ends a border, and Enter picks what's under the pen. A border that Space began is dropped when the focus leaves the map.

A reload keeps your borders, rates, tariffs, bans, club and finished challenges, though not the wagons, the coins or what could be undone. Each tab has its own map, which goes when the tab is closed.

## The rules
These go beyond the brief.
- An item's value is its makers' wages plus its carriage, which counts as the seller's work once the item arrives. That goes for foreign roads too, so a part's long trip abroad can help a table reach the club's threshold. Work is recorded by town, so moving a border restripes goods that already exist.
- Duty is a share of the value before duty, rounded down to a cent. It's paid at every crossing, in either direction, and passed on in the price.
- For each good, a country has a tariff from 0 to 100%, leaves it "as the crossing", or bans it. A wagon pays the tariff of the country that it's entering, even if it's only passing through, and otherwise the crossing's rate. The duty belongs to that country. Offers, purchases and routes all count it.
  - The crossings' sliders change no tariff, and the starting maps have none.
  - Both sides of a split keep the tariffs. A union has those of the country that keeps its name, and a name that's freed keeps none.
  - A customs house's label has the range of the rates that the four goods meet there, both ways. It leaves out the club's exemption.
- No order's quoted route enters a country that bans its good, even to pass through, and even if it's one of the club's tables. Routes go round, however far that is. The good may still be made and sold inside that country, and may leave it, though not by a road that comes back in.
  - With no ban, every price, route and figure is as it was before there were bans.
  - A ban is one of a country's tariffs, so it follows their rules for splits, unions, Undo, Redo and a reload. Unticking "banned" leaves the good "as the crossing", and moving its slider gives it a rate.
  - Loads that are on the road when a ban comes still arrive, so for a short while a wagon can pass a customs house that reads "Closed". Such a wagon finishes the road that it's on, and then goes round if it can. If it can't, it takes the cheapest route that's clear of the bans that it set out under. Where it passes a ban, it's charged as if the good were "as the crossing".
  - A load passes a ban only if it set out before that ban came. It has set out once it's ordered. A ban that's lifted and brought back is a new one, and so is one that a change of borders brings to a road.
  - A town's offers leave out the suppliers that a ban cuts off. If that leaves none while some have stock, its card says that a ban keeps the good out.
  - A customs house's card says "Banned" for that good and direction. Its label has the range of the rates that remain, and a red mark if anything is banned there. It reads "Closed" if everything is, both ways.
- A slash runs on to the sea, and cuts a country that it has divided wherever it meets that country again. The map shows this before the pen lifts.
- The map shows the borders that wagons pay at, changed only by the preview of a line that's being drawn. If the policy changes under the pen, as by Undo, the preview follows at once.
- A stroke that comes back near its start is a ring, and holds all that it goes round, however many times. A stroke's end that's at sea goes no further.
- A road has a customs house wherever the country changes from one pace to the next. A new one charges the rate that was last set for all, and one that stays where it was keeps its own. A sliver of a country that lies between two paces gets none, so wagons cross it free, whatever it bans.
- Only a table can be exempt, and only as it enters a member of the club. Exactly the threshold is enough.
- Membership of the club goes with a country's name, and no change of borders moves the threshold. Neither a split nor a union asks first.
  - When a country is split, the side with more towns keeps its name, or either side if they're equal. The other is a new country, and begins outside the club.
  - When two unite, the one with more towns keeps its name, or the one that the button names first if they're equal. The union is a member only if that one was.
- A wagon pays under the law that it meets, and chooses its road again at each town.
- Wagons keep their distance, so they may queue at a town for a busy road. They take it one at a time, and the one that has waited longest goes first.
- A tie between suppliers goes to the town that's listed first in map/towns.stet.
- The panel's running figures are rates: the last 30 seconds, doubled. The challenges go by the same figures. A till doesn't count a wagon that owed nothing as charged.
  - A ban counts toward "Tax the borders until crossings fall below 12 a minute", once the customs houses have charged twelve wagons. So does a border that's quiet at any rate.
  - A table's countries are counted by the borders on screen, even if it was sold just before they came.
- Shoppers have from $75 to $200, and leave if a table costs more. Stock that's unsold after 30 seconds is used up in its own town.
- Picking anything brings its card into view, even if that card is already open. After that, the panel stays wherever it's scrolled.
- A map outlasts a reload, but not its tab. A new visit begins at the first screen.
- A reload keeps every finished challenge, however it was met.
- A page opens on an island that has already traded unseen: for 100 seconds with the policy's bans and no duty, and then for 30 under the whole policy. So no wagon, stock, coin or figure that it opens with comes of a load that passed one of its bans.
- *Who gains?* has settled figures: those of a fresh island, with empty shelves, that runs for six minutes under the policy on screen. It counts the tables sold in the last three, with all the work and duty that went into them and their parts.
  - The shoppers are always the same, so the same policy always gives the same figures. What they paid equals all the value added plus all the duty, to the cent.
  - It counts only three minutes, so a small change can be chance, and some maps with many bans haven't settled by then.
  - Its price is the mean for those who still buy, so a ban can lower it.
  - Each change is from free trade, which is the same borders with no duty or ban anywhere. A price has no change if no table was bought in one of the two.
  - Prices are shown to the nearest cent, and the rest to the nearest dollar or table. A change is worked out before rounding, so it can be one off the difference of two figures as they're shown. In the sentence, making and carrying is what's left after the duty, so the parts add up.
  - Figures that aren't marked as out of date belong to the policy on screen. A border that's still being drawn isn't yet part of it.
- A click or a tap on a name or a rate picks what it labels, even if a wagon is passing, and so does Enter with the pen on it. A drag, a pinch or the wheel does there what it does on the bare map. Tab reaches every label.
- Each country's name is on its land, clear of the towns' names. In a country that's too small for it, the name's middle is. A rate that would cover another label moves aside, and a line leads to its customs house.

### Proved
Most of these are about one step, such as a wagon's pace, a purchase or a change of policy. Each holds whenever its step finishes, and says nothing of one that panics or never ends.
- **The shares add up.** Each country's share of an item is the work recorded in its towns, and the shares sum exactly to the item's value before duty. Paying duty changes neither.
- **Work is credited to the town that did it.** Making an item adds just the workshop's wage, and a workshop that has a part never idles in its turn. Delivering an item adds the carriage of the roads that it took, as the seller's work. That a delivered part reaches its buyer's yard is only tested.
- **An exemption is earned.** Customs exempts an item exactly when it's a table that's entering a member, and the members' recorded work reaches the threshold. Otherwise it charges the tariff of the country that's entered, or the crossing's rate if that country has set no rate or bans the good. No customs house takes more than the item is worth.
- **Nobody buys dearer.** When a town orders, no item of that kind on any shelf could be delivered for less by a route that's clear of bans, counting carriage and every duty on the way. A tie goes to the town that's listed first. The chosen item leaves its shelf, and sets out by the first road of its quoted route. When a town goes shopping is only tested.
- **A town's first offer is its best,** and there is one if any stock can get round the bans. The offers are in order of cost. That the rest of the list has just the suppliers that can reach the town, at the right prices, is only tested.
- **Shoppers go by the quote.** None turns down a table that's quoted at $75 or less, or orders one that's quoted at more than $200. If the duty rises while it's on the road, they can pay more than that.
- **No new order is routed through a ban.** Its quoted route passes no customs house into a country that bans the good, whatever the club says. So that country's towns can only order the good from each other. A ban closes no other road or direction.
- **No load passes a ban that it set out under.** A wagon is never on a road that was closed to its load when it was ordered, and at each town since. Loads that set out before a ban can still pass it.
- **A reload lifts no ban.** All through the unseen trade that a page opens with, just those roads are closed to each good that its policy closes. That nothing it then shows has passed a ban is only tested.
- **With no ban on a good, no road is closed to it.** Its routes are chosen from all the roads, at the same costs and in the same order. That the figures are then what they were before there were bans is only tested.
- **Every border on a road has a customs house.** Whatever is drawn or removed, there's one wherever the country changes from one pace to the next, and nowhere else. So a road's crossings lead from its first town's country to its last town's. A sliver that lies between two paces has none, and so no duty or ban. Which country a place is in is only tested.
- **Every duty is paid once.** A wagon is inspected just when it passes a customs house, and pays just what's assessed, to the country that it's entering. While the policy stays the same, it pays along each road the duty that the road was priced with. At each town on the way, it takes the first road of a cheapest route that's clear of bans, or if there's no such route, of the cheapest that's clear of those that it set out under.
- **Wagons keep their turn.** None leaves a town while one that has waited longer for that road stays behind, and none stands still unless another is beside it or a little way ahead. How long the waits are is only tested: under 30 seconds, in ten minutes on each of three busy maps.
- **Only you change the club.** Drawing or removing a border admits no country, expels none whose name is still on the map, and leaves the threshold alone. A town that a new border moves goes to a new country, which begins outside the club. A union moves just the two countries' towns, which all take the name and the membership of the one that had more. Which side of a split keeps its name is only tested.
- **Rates stay put.** A crossing's slider changes no other rate, and a new border changes no rate at a customs house that stays. A stroke that's refused changes nothing.
- **Tariffs and bans stay with their country.** Setting one changes no other, and nothing else changes those of a country whose name stays on the map. After a split, every town is under the tariffs and bans that it had. A name that's free has none.
- **The settled books balance.** What shoppers paid for the counted tables equals all the countries' value added plus all their duty, to the cent. Each of those tables is credited to the country where it was sold, to those whose towns worked on it, and to those that took its duties. The figures are kept with the policy that they were worked out for. Which tables are counted, what free trade is, and turning the totals into the figures that are shown are only tested.

The proofs stop short in three places.
- **The policy in force.** Each tick buys, charges and chooses roads by the policy that it's given, but nothing proves that this is the one on screen.
- **Replacing the policy.** Undo, Redo, a reload and the starting maps replace it whole, so the rules about the club, rates, tariffs and bans don't cover them.
- **The page.** No proof covers what it shows, or what its controls do.

### Checked as it runs
- Only a country that's on the map can join or leave the club or set a tariff or a ban, and an economy begins with empty shelves.
- A wagon always has a route to its buyer that's clear of the bans that it set out under.

### Only tested
- That the ticks put those steps together. audit.tests follows every wagon for a minute, on each starting map and under random borders, rates, tariffs, bans and clubs. Each must be inspected at every crossing, keep out of any country that bans its load, and reach its buyer with the right record, at the quoted price. No stock may outstay its 30 seconds. While bans and borders change, each must pass only the bans that came after it was ordered.
- That the loads that are on the road when a ban comes all arrive, and that a town's card tells a ban from being sold out.
- Turning strokes into countries, which side of a split keeps its name, that the land goes with its towns, and that a customs house stands on the line that was drawn.
- That every cent that customs takes is in some item's price and in the right till, and how the shoppers' budgets are spread.
- That a reload brings back the same policy, and that a map from before there were tariffs or bans still opens.
- That the land is that of the policy in force, with at most the pen's line added. Page tests check this after every event.
- That the settled figures are marked as out of date whenever their law isn't the one on screen. The page compares the two at every change.
- Where the countries' names and the rates go, that no label covers another, and what a pointer does on one.
- That trade moves and recovers, and that each challenge can be met.
- The page: its controls, its figures, and its picture, in which the tests look for land, sea, borders, roads, towns, striped loads, coins, stars, bubbles and marks. No test looks for the smoke, machinery, horses, gates, flying coins or a priced-out shopper's bubble. The page has only been run on Chromium's software GPU. Tests have no real worker, so the table's speed was measured by hand: 0.7 seconds on the starting maps, and 2.3 with over 300 customs houses.

## The code
It's all in site/src. rules/ has the economy, in whole numbers, with its claims. map/ has the island and its borders, and its policy.stet has the claims about crossings and the club. art/ draws it all, and ui/ has the controls. world.stet runs the economy in real time, gains.stet settles it in a worker, game.stet holds the page's state, and saved.stet is what a reload keeps. There are no images: one shader paints the ground, and another cuts out the boxes, ovals and wedges that everything else is made of.

The page uses Stet's look, icons, data_table, gestures, undo, toasts, tooltips, dialog, shortcuts and zoom buttons. It leaves out `Zoomable` itself, since there a drag pans and here it has to draw, and tabs, since the panel fits in one column.
