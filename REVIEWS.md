# Reviews
Each review describes the commit that it names. README.md lists what remains, under "Limits", and the rest has been fixed.

## 2027-01-09, of dee66ff

I ran the built server, with a local mail relay, and its page in Chromium on a desktop and a phone. I found two bugs.

### Bugs
1. **A shipper can swap the price just before a dispatcher presses Accept, and the press goes through.**
   - Input: Ann offers Milk at $900, and a dispatcher has the trip open with the pointer on its Accept. Ann withdraws it, and half a second later offers it again at $100. The row comes back in the same place. The dispatcher presses a tenth of a second after that.
   - Right: the press is stopped, since a load is only accepted on the terms that the dispatcher saw (NOTES.md, rule 10). It is stopped, with "this has changed since you opened it", when Ann goes from $900 to $100 with Change and the same timing.
   - Seen: Milk is accepted at $100, with no warning. The same happens among other offers, and with "Accept this mix" when there's one other. The new price was on the screen for that tenth of a second. Ann's two calls were sent by a script.
2. **An unseen mark in the goods' name still changes how the price reads.**
   - Input: a shipper offers goods named `Milk `, U+200F, `000` at $109, which the offer form takes. Another offer is waiting too.
   - Right: "Milk 000, $109". NOTES.md says that unseen marks that turn text around are left out of the goods that dispatchers are shown.
   - Seen: the mix and the "Shuts out" lists draw it as "Milk $109 ,000". `Ham` and then U+061C is drawn as "Ham109$ ,". The offer's own row and the mix's total have the right price.

### For the owner to decide
Each of these was seen, and is either in the notes or not ruled out by them.
- **"Find room for a load" says that no trip has room when a name differs in a way that's hard to see.** A trip to "Salt Lake City" that was typed with two spaces, or pasted with a no-break space, looks the same on the board, but "Salt Lake City" doesn't find it. Nor does "canon" find Cañon City, "izmir" İzmir, or "Coeur d’Alene" with a phone's curly apostrophe the straight one. "Search by place", on the same screen, finds them all.
- **A shipper is reassured about a load that clashes with their own.** With Ann's Onions on board, her waiting Butter says "If it's accepted now, the trailer will be kept at 0 to 4 °C", though it can't be accepted. No secret needs that, and her search does count her own odors.
- **Other shippers' odors are hidden at a price.** With those Onions on board, Bo's search for butter lists the trip, and his offer gets the same sentence. That's the open question in NOTES.md.
- **The range and the spaces say a lot.** When the first load went on, a shipper with no offer on the trip could read its 4 pallets, its two places and its −25 to −18 °C.
- **A much earlier time can leave no chance to withdraw.** A trip seven weeks off was moved to three seconds from now. Its accepted load then counted as shipped, and couldn't be withdrawn.

### What held
- 1,200 searches and 160 accepts on 40 random trips, against a model of my own. The list's keeping up, on its second page too, and as a trip leaves.
- 30 races between two dispatchers over space, odor and temperature. A repeated offer, a double click on Accept, and a row that slides under the pointer.
- A visitor's and another shipper's calls, a dispatcher's inviting an admin again, and two shippers on one device.
- The ticket's mail, and `kill -9` with mail queued while the relay was down. A mail that the relay deferred held up no other, though I didn't wait for its retry.
- Two dispatchers editing the same stops, a reload in the middle of a form, the hours when clocks change, a stop in the year 9999, and odd ways to write a price.
- 330 loads with full notes, accepted in one press and then canceled. A mix of 200 offers and a board of 2,000 trips each showed in under half a second.

## 2027-01-09, a second review, of c896d50

The code is as it was above, so those two bugs are still open. I ran the built server, with a local mail relay, and its page in Chromium, and looked where that review didn't. I found three more bugs.

### Bugs
1. **A temperature that's pasted with a true minus sign is saved as above zero.**
   - Input: Bo's Wine (10 to 15 °C) is on board. Ann offers Ice cream, presses "Frozen", and pastes `−20` into Highest. That's U+2212, the minus that the page itself writes, and README.md expects a range to be copied from a product sheet.
   - Right: −25 to −20 °C, which can't ride with the wine, or else a message at the field. `2,5` in the same field is stopped, with "You typed 2,5, which this field would take for 25."
   - Seen: the field shows 20, and the offer is saved as −25 to 20 °C with no warning. A dispatcher accepts it, and the ice cream rides at 10 to 15 °C. An en dash (`–20`) does the same, and `−18` in both fields is saved as 18 °C. In "Post a trip", `−18` as the highest posts −30 to 18 °C. `−25` and `−18` together are refused, but only because 25 is above 18.
2. **When two people disable the same account at once, it ends up enabled.**
   - Input: two admins have People open, and both go to press Disable for the same shipper. One presses first. The other presses a twentieth or a fifth of a second after their own screen has caught up.
   - Right: the account stays disabled, as both meant. With the same timing on "Make shipper" or "Make dispatcher", the second press is stopped, with "That changed just as you pressed it, so nothing was done."
   - Seen: the button turns into Enable under the pointer, and the press enables the account, with no message to either of them. The same happens to a dispatcher's account, which can see every price.
3. **A route between places with Hebrew names is drawn backward.**
   - Input: post a trip from `חיפה` (Haifa) to `אילת` (Eilat).
   - Right: the arrow points from Haifa to Eilat.
   - Seen: Eilat is on the left, and the arrow points from it to Haifa, in the trip's title, each offer's row and the mix. "Legs", on the same screen, has the right order.

### For the owner to decide
- **A shipper can't tell which load a mail is about.** Hal offered Milk and Cream on one trip, 2 pallets each. One was accepted and one declined, and he got "Accepted: 2 pallets from Fresno to Denver" and "Declined: 2 pallets from Fresno to Denver", with the same link. NOTES.md keeps the goods out of mail, and nothing else tells the two apart.
- **No dispatcher is mailed when an accepted load is withdrawn,** which NOTES.md allows until the trip leaves.
- **A shipper may never be mailed that their accepted load's trip is canceled.** That's so if they were disabled for those few seconds, as NOTES.md says. It's also so if the relay is down for over three days, which the notes don't say. On a simulated clock, the mail came after an outage of 60 hours, and not after one of 80.

### What held
- An upgrade from the release before stops, with loads on board and a dispatcher's old tab open, which was told to reload. A mail that the relay had deferred came through that upgrade, five minutes later.
- The live data file cut short or removed, and a second server on the same data. Each was refused at the start.
- Joining with an invited, a taken or a disabled address, and probing for who is disabled. A disabled invitation's link, eight races between admins who demote or disable each other, a dispatcher demoted with a trip open, and Back after signing out.
- Two gaps that README.md names: another shipper's waiting offers caused no refresh of an open screen, and didn't reorder trips that leave together.
- Prices typed in seven languages' settings, a place pasted with a tab or a line break, and sorting My loads.
- A form or a confirmation that's open as its offer is changed, accepted or taken off, or its trip canceled. A tap on a row that has just slid, and Enter held down on Accept.
- 1,000 offers on a trip, with and without stops, showed their mix in 1.3 seconds. Searching 15,000 past trips, and a shipper's list of 5,000 loads, each took under a quarter of a second.
