# Reviews

## 2027-01-08, of e19617c

I drove the built page in Chromium, with real mouse and key events. I tried odd numbers in English and German, pasting on a cell and as a whole table, Undo, two tabs with open dialogs, old, cut and repeated backups, damaged saves, full storage, long names on a phone, and the print layout.

I found no wrong arrangement or sum. For 300 random shops, 204 of which had a plan, a separate script rebuilt the first plan from what the page drew. It agreed on fit, uprightness, counts, lines, cautions, services, postage and profit. The slowest order, 40 different items with 20 sizes of box, took 4 seconds.

### Bugs, worst first

Each starts from the example shop.

1. **A refused rate is dropped without a word if he leaves by a tab.**
   - Input: under Postage, click the 8 lb Midway cell ($13.40), type `15,40` or `15.405`, and click Order. Clicking another service does the same.
   - Right: he's told. README.md says "A number that's refused changes nothing, and the page says what's allowed." A good number is saved by the same click, so he has every reason to think that this one was.
   - Seen: no message, then or on going back to Postage. Both parcels are still priced at $13.40.
2. **The plan that he chose changes back by itself, and the wrong boxes leave the shelf.**
   - Input: order just 10 jars of honey, 8 candlesticks, 4 mugs and 2 cookbooks, and open the list of all plans. Press + on the honey and at once −, and straight away choose Large + Large. Wait a second, and press Mark as shipped.
   - Right: Large + Large stays, and two Larges are taken. README.md says that a reload or a change goes back to the cheapest plan, and neither came after the choice.
   - Seen: nothing says "Trying your boxes…", and Large + Large is shown. About 0.4 s later it's Large + Flat, and shipping takes a Large and a Flat. The gap grows with the order: it was 1.6 s for 40 pieces of 20 items.
3. **A paste on a cell that's one column too wide is taken in part.**
   - Input: click the 8 lb Near cell ($10.30), and paste two whole rows, `8|$11.00|$14.00|$20.00` and `12|$13.00|$18.50|$26.00`, where | is a tab.
   - Right: nothing changes, as when it's two columns too wide. README.md says "A pasted table is taken whole, with every weight and price as written, or nothing changes."
   - Seen: the rows become $8.00, $11.00, $14.00 and $12.00, $13.00, $18.50, and both Far prices are dropped. A line under the table says "Changed 6 cells. 2 cells can't be edited."
4. **Made-up rates can lose their warning.**
   - Input: in Standard, use Paste a whole table for `70|1|2|3`, and then again for the example's own eleven rows.
   - Right: the warning is back. README.md says that it's there while a row of any service has all three of the example's prices.
   - Seen: no warning, and the order is priced at the made-up $30.48. It also goes if the example's prices are pasted once, each with another weight.
5. **A paste that's refused is reported as made.**
   - Input: click the "8 lb" cell, and paste `5|1|2|3`.
   - Right: it says only that two rates can't have the same weight, since nothing changed.
   - Seen: that toast, and "Changed 4 cells" under the table, which stays after the toast has gone.

### For the owner to decide

These follow README.md, or it doesn't say, but they could hurt.

- **A missed fit can refuse an order.** You accepted a dearer plan above five pieces, if you're told. But with one Large as the only box, one each of everything but the skillet gets "No way was found…", with advice to send it in parts or add a larger box. By your earlier ticket, a Large takes it. The sentence about more than five pieces isn't shown there.
- **A first row with spaces for tabs is skipped as a heading.** Pasting `8 10.30 13.40 19.20` and then `30|19.40|36.20|56.90` as a whole table loses the 8 lb rate. The only sign is "Replaced the table with 1 rate", and the opening order goes from $30.48 to $40.06.
- **A delicate item gets no caution, whatever is on it.** A mug, a jar of honey, a lampshade and three skillets put a 5 lb 2 oz skillet on the 9 oz lampshade.
- **A thin piece's number can't be read.** Four 7 × 5 × 0.05 in cards with two mugs stand on edge, and their numbers in the layer's drawing are under 3 pixels tall.
- **The browser's own Print mixes two orders during a search.** Just after a large order's zone is changed, the print layout is headed "Far zone" over the Midway postage. The page's Print button is off then.
- **A second damaged save erases the first,** with no question, even if the first held the real shop and was never downloaded.

## 2027-01-08, second review, of 5a8bcf6

The code is the same as above, so I looked elsewhere, and didn't try those bugs again. I drove the built page in Chromium. I tried the rate table's keys, blocks and clipboard, touch, double clicks, 105 changes and Undo, the Back button, a frozen tab, blocked storage, a worker that can't load, backups edited by hand, and a PDF printed in dark mode.

For 1,425 random orders from the example shop, a script checked the cutaway against the layers, and measured what each piece rests on. In 344 orders of one item that fits a box in plain rows and stacks, the fit was always found. Of about 2,700 orders of five to ten different pieces, the slowest took 5 seconds, with 20 sizes of box. With 3,000 items in the shop, a press of + takes about 1.5 seconds.

### Bugs, worst first

Each starts from the example shop. None gives a wrong plan or price.

1. **The cutaway can paint a far piece over a near one, so that it seems to be somewhere else.**
   - Input: order just a mug, a jar of honey, a lampshade, a cactus, a skillet and a blanket. Move the slider to 3 of 6.
   - Right: the blanket hides part of the jar, which stands on the floor behind it, as layer 1 shows. README.md says that "the cutaway paints near pieces over far ones".
   - Seen: the jar is painted over the blanket's corner, and seems to be perched on it or sunk into it. It's so at 6 of 6 too.
   - Also: with two cookbooks, a lampshade, two candlesticks, a cactus and a blanket, the blanket is painted over candlestick 3, which lies in front of it. In all, 32 different orders of the random ones had a pair in the wrong order, counting their padding. The smallest had six pieces.
2. **A weight that's refused in a cell doesn't say what's allowed.**
   - Input: under Postage, click the cell that reads "8 lb", type `9 lb` or `8.125`, and press Enter. Or paste the row `8 lb|$11|$14|$20` on it, where | is a tab.
   - Right: `9 lb` is taken, as in a whole table, or he's told what to enter. For `8.125` he's told of the two decimal places. README.md says "A number that's refused changes nothing, and the page says what's allowed."
   - Seen: only "Up to: This isn't in the right format.", though `9 lb` is the format that the cell shows. A price's cell does give its rule.
3. **A rate of one keystroke is lost on a reload, with no question.**
   - Input: click the 8 lb Near cell ($10.30), type `9`, and reload.
   - Right: the browser asks first, as it does after `11` there, or after `9` in the shipping charge. README.md says "The browser asks before a reload or a closed tab loses an entry that isn't saved yet."
   - Seen: it reloads at once, and the cell is $10.30.

### For the owner to decide

These follow README.md, or it doesn't say, but they could hurt.

- **A chosen plan is forgotten after changes that don't affect the order.** Choose the one Large for the opening order, change the price of the blanket, which isn't ordered, and press Mark as shipped. A Small and a Medium leave the shelf. Undoing a shipment also brings the order back with the cheapest plan, and not the one that was shipped.
- **A piece that needn't stay upright gets no caution, however little holds it up.** With a lampshade, a candlestick, a cactus and a skillet, 2% of the lampshade's base rests on the candlestick's wrap, and the rest is in the air. In another order, a skillet is 10 inches up, with 5% of its base on a candlestick.
- **Taking a piece off an order can make it dearer, or get it refused.** Two each of the mug, honey, cookbook and lampshade, six candlesticks, a cactus and a blanket go in two Larges, for $80.19. Take off a cookbook, and "No way was found…". This is the missed fit of the first review, but with the example's own shelf. It was rare: three of the random orders got over $2 dearer or were refused.
- **A heading's units and order are ignored.** A whole table headed `Ounces|Near|Midway|Far` is taken as pounds, and one headed `Weight|Far|Midway|Near` has its Near and Far prices swapped, with no warning. The dialog does say what it expects.
- **A slip in mending a save can lay an upright item down.** Backup invites him to mend a damaged save by hand. If the honey's `is_upright` and `fragility` are misspelled, the shop opens with no warning, and two jars are packed "Lying down, 3 in tall, 0.1 in of wrap".
- **Correcting a refused table is awkward.** The Tab key leaves the field, so a missing tab can't be typed. Escape closes the dialog and drops the text and its corrections, without asking.
