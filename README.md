# Draw a Border Anywhere

An island of nineteen towns, where timber becomes boards, boards become legs and legs become tables. Slash a tariff border through it, and watch the trade rearrange itself. Each load is striped by the countries that added its value. Customs houses pile up coins, busy roads widen, and towns build cottages or go dark.

    stet run     # serves it at http://127.0.0.1:8080, for a browser that has WebGPU
    stet prove   # proves the claims
    stet test    # runs the tests, some of them in Chromium

## What you can do
- **Drag** across the island to draw a border, or ring a town to make an enclave. A short slash runs straight on to the edges of the countries that it passes through. A border needs a town on each side, and there's room for eight countries.
- **Set the duty** at every crossing at once. Or pick a customs house to set its own rate, or to unite its two countries.
- **Form a club,** and choose how much of a table's value its members must add.
- **Pick a town** to see the offers that it's choosing among, or **a wagon** to read its papers. *Supply lines* shows who buys from whom.
- Start from one of four maps, try the six challenges, undo, pause or hurry. Scroll or pinch to zoom, and then Shift-drag to pan. Press ? for the keys.

## The rules
The brief leaves these open, so they were decided here.
- An item's value is its makers' wages plus its carriage, which counts as the seller's work once the item arrives. Work is recorded by town, so moving a border restripes goods that already exist.
- Duty is a share of the value before duty, rounded down to a cent. It's paid at every crossing, in either direction, and passed on in the price.
- A road has a customs house wherever the country changes from one pace to the next. A new one charges the rate that was last set for all, and one that stays where it was keeps its own. A sliver of a country that lies between two paces gets none.
- Only a table can be exempt, and only as it enters a member of the club. Exactly the threshold is enough.
- Membership of the club goes with a country's name, and no change of borders moves the threshold.
  - When a country is split, the side with more towns keeps its name, or either side if they're equal. The other is a new country, and begins outside the club.
  - When two unite, the one with more towns keeps its name, or the one that the button names first if they're equal. The union is a member only if that one was.
  - When the last border goes, the island is Verdany again whichever was larger, and is a member only if Verdany was.
- A wagon pays under the law that it meets, and chooses its road again at each town.
- A tie between suppliers goes to the town that's listed first in map/towns.stet.
- Shoppers have from $75 to $200, and leave if a table costs more. Stock that's unsold after 30 seconds is used up in its own town.

### Proved
- **The shares add up.** Each country's share of an item is the work recorded in its towns, and the shares sum exactly to the item's value before duty. Paying duty changes neither.
- **An exemption is earned.** Customs exempts an item exactly when it's a table that's entering a member, and the members' recorded work reaches the threshold. Otherwise it charges the rate, and never more than the item is worth. A wagon that's inspected pays just what was assessed.
- **Nobody buys dearer.** At each purchase, no item of that kind on any shelf could be delivered for less, by any chain of roads, counting carriage and the duty at every crossing on the way. The item that's sent is the one that was chosen.

These say nothing of a call that panics or never ends.

### Only tested
- That a wagon is inspected at each crossing, and that it arrives at the quoted price if the law stands still.
- Turning strokes into countries and crossings.
- That every cent that customs takes is in some item's price, that trade moves and recovers, and that each challenge can be met.
- The page: its controls, its figures, and its picture, in which the tests look for land, sea, borders, roads, towns, striped loads, coins, stars, bubbles and marks. No test looks for the smoke, machinery, horses, gates, flying coins or a priced-out shopper's bubble. The page has only been run on Chromium's software GPU.

## The code
It's all in site/src. rules/ has the economy, in whole numbers, and all the claims. map/ has the island and its borders, art/ draws them, and ui/ has the controls. world.stet runs the economy in real time, and game.stet holds the page's state. There are no images: one shader paints the ground, and another cuts out the boxes, ovals and wedges that everything else is made of.

The page uses Stet's look, icons, data_table, gestures, undo, toasts, tooltips, dialog, shortcuts and zoom buttons. It leaves out `Zoomable` itself, since there a drag pans and here it has to draw, and tabs, since the panel fits in one column.
