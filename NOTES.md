# Notes

## Rules that must always hold
What rides together, even when dispatchers accept at once or a trip is edited:

1. A trip's accepted loads share at least one whole degree with each other and with its trailer. That includes loads that never meet.
2. On no leg do they take more pallet spaces than the trip has. A load gets on at one of its trip's places and off at a later one, and at a stop loads get off before others get on.
3. Odors linger until the trip ends. Goods that absorb them get off before, or at, the place where other goods that give them off get on. Goods marked Both count as each, though never toward themselves, so two such loads are never on one trip, even from one shipper. The carrier's own freight counts like a load that rides the whole way.

Who sees what:

4. A shipper sees their own offers, and every trip, with its stops, its trailer, its range and each leg's spaces left. They learn nothing else of another shipper's loads, nor whether that shipper is disabled. So their search, their offer form and their rows count only the odors of the carrier's freight and of their own accepted loads.
5. Dispatchers see every trip and every offer. Only they see which odors a leg can still take, and what gets off and on at each place. A visitor who isn't signed in sees nothing.

Who does what:

6. Only a dispatcher posts, edits or cancels a trip, and accepts, declines or takes off a load. Only its shipper makes, changes or withdraws an offer, so dispatchers don't make offers.
7. An offer is only accepted, declined, taken off or withdrawn as the caller saw it. It's only accepted while it's waiting, on terms that the dispatcher had time to see. Those include where it gets on and off, and can't change while it's on board.
8. No load goes on board while its shipper is disabled, even when one dispatcher accepts as another disables.
9. A trip's route, which includes its stops, can't change once it has had an offer. Its times, its trailer and its note can.
10. Nothing about a trip or its offers changes once it has left its origin or been canceled.

What's asked for and typed:

11. A search for room never leaves out a trip that could accept the load now. It changes no trip or offer, and mails nobody.
12. A temperature is saved as its user gave it, or is refused.

## Other rules

### Numbers, odors and names
- Temperatures are whole degrees Celsius from −30 to 30, and prices are in dollars, for the whole load.
- A hyphen, a true minus or an en dash right before a temperature's digits means below zero, and a plus means above. Spaces around the number, and "°C" after it, are ignored. Anything else, such as "2.0", "0 °F" or "− 20", gets a message at its field. So does a count of pallets that isn't one whole number.
- Goods give off odors, absorb them, do both or do neither. A list shows Both as "Gives off and absorbs odors".
- A name in Hebrew or Arabic reads from right to left within itself, and the line around it from left to right. So a price comes after its goods, an arrow points to the later place, and stops are listed in order. Unseen marks that turn text around are saved, but aren't shown in goods, places or people's names.

### Trips
- A trip's trailer is posted with a range and an odor of its own, for the carrier's other freight.
- A trip has to leave its origin within a year of being posted or last edited. A screen shows times in its reader's own time zone.
- Each stop has a place that isn't another of the trip's, and a time that's later than the one before. That's when the truck leaves it, and it needn't be within the year. The destination has no time, and may be the same place as the origin. Two names are the same place if they differ only in capitals, or in spaces around them.
- A trip without stops shows no legs, and a canceled trip lists no loads getting off or on.
- Where legs differ, a list of trips gives the fewest and the most spaces left, and sorts by the fewest. Its search finds stops, among past trips too.
- Canceling a trip is stopped with a message if its plan or any load on board has changed since the dispatcher saw it.

### Offers
- A shipper can make up to 20 offers on a trip, on any number of trips. One that's withdrawn still counts, and can be changed and offered again.
- An offer's form starts with the whole way, and asks for no places on a trip without stops. If any of the trip's places or times, or the offer's status, changes while it's open, the first press is stopped. If the places changed, a stop that was chosen has to be chosen again.
- An offer that doesn't fit can still be made, and waits in case a load comes off. Its form and its row say why it can't be accepted as things stand.
- Until its trip leaves, an accepted load can be withdrawn by its shipper, or taken off by a dispatcher, which puts it back to waiting.
- My loads gives a load's own two places and their times. Every accepted load counts as shipped once the trip has left its origin.

### Deciding
- Dispatchers see a shipper's name and email address beside each offer, and in the mix.
- Accepting one load declines no others. To decline, a dispatcher picks one of three reasons, and can't write one, since that might name another shipper's goods. A declined offer can't be accepted until it's offered again.
- A refusal for space, of a load or of an edit to the trailer, names the first leg that's short. One for odor says that it would linger if the load meets none of the goods that it clashes with.
- The two-second wait also covers an offer that a shipper's change has brought into "Offers that fit", one of that shipper's that it has moved up or down that list, and a mix that has any offer under a wait. When a dispatcher returns to the trip that they last had open, what changed meanwhile counts from then. What dispatchers do starts no wait, and nor does opening another trip or reloading.
- Where the mix goes by the dearest offer, it takes the oldest on a tie.

### Finding room
- "Find room for a load" lists the open trips that go that way and could take the load. Waiting offers take no room. A dispatcher's search counts every odor on board, and a shipper's board says that theirs doesn't.
- From and To each match any place whose name contains what's typed. They ignore capitals, accents, whether an apostrophe is straight or curly, spaces around the name, and the kind and number of spaces between words. One pair of places is enough, if From comes before To and the load fits between them. A blank From is the origin, and a blank To the destination.
- The pallets, the range and the odors are all needed. A form that's refused or canceled leaves the list as it was.
- The load is remembered while its user opens trips and comes back, until "Clear", a reload or signing out. "Clear" also empties the search by place.

### Mail
- A shipper is mailed when their load is accepted, declined or taken off, and when its trip is canceled.
- A new time at the origin is mailed for every waiting or accepted load, and one at a stop only for those that get on or off there. One edit sends one mail for each load. If the origin's time has moved and the load gets on at a stop, the mail gives that time as the last chance to withdraw.
- A mail has the load's own two places, with their times in UTC where they have them, and no goods or price.
- A mail that's held up says how things stand when it's sent, so it gives no last chance for a load that can no longer be withdrawn.

### People
- A shipper who is made a dispatcher may decide on their own earlier offers. They can't change them or offer them again, and their screen has no button to withdraw one.
- Disabling or enabling a shipper changes no offer's status. While they're disabled:
  - Each of their waiting or accepted offers on an open trip is marked "Shipper disabled" on a dispatcher's screen. An accepted one stays on board, and takes its room, until it's taken off.
  - A waiting one is listed under "On hold", whether or not it would fit, with no Accept button. It's left out of the mix, and of what other offers are said to shut out. It still counts as waiting, and can be declined.
  - Accepting it from an older screen is refused, with a message that its shipper is disabled. A mix that has it is refused whole.
  - Mail about their loads is dropped, and isn't sent when they're enabled.
