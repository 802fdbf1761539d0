# Reviews

## 2027-01-09, of dee66ff

I ran the built server, with a local mail relay, and its page in Chromium on a desktop and a phone. I found two bugs.

### Bugs
1. **A shipper can swap the price just before a dispatcher presses Accept, and the press goes through.**
   - Input: Ann offers Milk at $900, and a dispatcher has the trip open with the pointer on its Accept. Ann withdraws it, and half a second later offers it again at $100. The row comes back in the same place. The dispatcher presses a tenth of a second after that.
   - Right: the press is stopped, since a load is only accepted on the terms that the dispatcher saw (NOTES.md, rule 10). It is stopped, with "this has changed since you opened it", when Ann goes from $900 to $100 with Change and the same timing.
   - Seen: Milk is accepted at $100, with no warning. The same happens among other offers, and with "Accept this mix" when there's one other. The new price was on the screen for that tenth of a second. Ann's two calls were sent by a script.
2. **An unseen mark in the goods' name still changes how the price reads.**
   - Input: a shipper offers goods named `Milk `, U+200F, `000` at $109, which the offer form takes. Another offer is waiting too.
   - Right: "Milk 000, $109". NOTES.md says that unseen marks that turn text around are left out of the goods that dispatchers are shown.
   - Seen: the mix and the "Shuts out" lists draw it as "Milk $109 ,000". `Ham` and then U+061C is drawn as "Ham109$ ,". The offer's own row and the mix's total have the right price.

### For the owner to decide
Each of these was seen, and is either in the notes or not ruled out by them.
- **"Find room for a load" says that no trip has room when a name differs in a way that's hard to see.** A trip to "Salt Lake City" that was typed with two spaces, or pasted with a no-break space, looks the same on the board, but "Salt Lake City" doesn't find it. Nor does "canon" find Cañon City, "izmir" İzmir, or "Coeur d’Alene" with a phone's curly apostrophe the straight one. "Search by place", on the same screen, finds them all.
- **A shipper is reassured about a load that clashes with their own.** With Ann's Onions on board, her waiting Butter says "If it's accepted now, the trailer will be kept at 0 to 4 °C", though it can't be accepted. No secret needs that, and her search does count her own odors.
- **Other shippers' odors are hidden at a price.** With those Onions on board, Bo's search for butter lists the trip, and his offer gets the same sentence. That's the open question in NOTES.md.
- **The range and the spaces say a lot.** When the first load went on, a shipper with no offer on the trip could read its 4 pallets, its two places and its −25 to −18 °C.
- **A much earlier time can leave no chance to withdraw.** A trip seven weeks off was moved to three seconds from now. Its accepted load then counted as shipped, and couldn't be withdrawn.

### What held
- 1,200 searches and 160 accepts on 40 random trips, against a model of my own. The list's keeping up, on its second page too, and as a trip leaves.
- 30 races between two dispatchers over space, odor and temperature. A repeated offer, a double click on Accept, and a row that slides under the pointer.
- A visitor's and another shipper's calls, a dispatcher's inviting an admin again, and two shippers on one device.
- The ticket's mail, and `kill -9` with mail queued while the relay was down. A mail that the relay deferred held up no other, though I didn't wait for its retry.
- Two dispatchers editing the same stops, a reload in the middle of a form, the hours when clocks change, a stop in the year 9999, and odd ways to write a price.
- 330 loads with full notes, accepted in one press and then canceled. A mix of 200 offers and a board of 2,000 trips each showed in under half a second.
