# Notes

## Open questions
None.

## Rules that must always hold
What rides together:
1. The accepted loads of a trip share at least one whole degree, which is also in the range that the trip was posted with. That includes loads that never meet.
2. On no leg do they take more pallet spaces than the trip has. At a stop, loads get off before others get on.
3. Odors linger until the trip ends. Goods that absorb them get off before, or at, the place where other goods that give them off get on. Goods marked Both count as each, though never toward themselves. So they ride only with goods that do neither, and two such loads are never on one trip, even from one shipper. The carrier's own freight counts like a load that rides the whole way.
4. All of that holds when dispatchers accept at once, and when a trip is edited.

Who sees what:

5. A shipper never sees another shipper's goods or prices, or whether they're disabled, and learns nothing of their loads beyond the trip's range and each leg's spaces left.
6. A shipper sees the trips, with their stops, their range and the spaces that are left on each leg, and their own offers. Only dispatchers see which odors a leg can still take, and what gets off and on at each place.
7. Dispatchers see every trip and every offer. A visitor who isn't signed in sees nothing.

Who does what:

8. Only a dispatcher posts, edits or cancels a trip, and accepts, declines or takes off a load.
9. Only its shipper makes, changes or withdraws an offer.
10. A load is only accepted while it's on offer, and on terms that the dispatcher had time to see, which include where it gets on and off. Those can't change while it's on board.
11. Nothing about a trip or its offers changes once it has left its origin or been canceled.
12. A trip's route, which includes its stops, can't change once it has had an offer. Its times, its trailer and its note can.
13. Dispatchers don't make offers.
14. No load goes on board while its shipper is disabled, even when one dispatcher accepts as another disables.
15. An offer is only declined, taken off or withdrawn as the caller saw it.
16. A load gets on at one of its trip's places, and off at a later one.

Looking for room:

17. A trip that could accept the load now is never left out.
18. Looking changes no trip or offer, and mails nobody.

What's typed:

19. A temperature is saved as its user gave it, or is refused.

## Other rules
- Temperatures are whole degrees Celsius from −30 to 30, and prices are in dollars, for the whole load.
- In every form, a hyphen, a true minus or an en dash right before a temperature's digits means below zero, and a plus means above. Spaces around the number, and "°C" after it, are ignored. Anything else, such as "2.0", "0 °F" or "− 20", gets a message at its field, and nothing is saved. So does a count of pallets that isn't one whole number.
- Every signed-in shipper sees a trip's range and spaces left, whether or not they have a load on it. Someone who watches those learns each accepted load's pallets and legs, and as much of its range as narrows the trip's.
- An accepted load can be withdrawn by its shipper, or taken off by a dispatcher, until its trip leaves.
- An accepted load stays accepted when its trip gets a new time, even a much earlier one.
- A shipper who is made a dispatcher may decide on their own earlier offers. They can't change them or offer them again, and their screen has no button to withdraw one.
- Everyone who joins is a shipper. An admin is a dispatcher who can also give out roles.
- A shipper can make up to 20 offers on a trip. One that's withdrawn still counts, and can be changed and offered again. An account's use has no further limit.
- If any of a trip's places or times, or an offer's status, changes while its shipper is filling in the form, their first press is stopped, and they can press again. If the places changed, a stop that they had chosen has to be chosen again.
- For two seconds after a shipper's change reaches a dispatcher's screen, every press that would accept one of these is stopped with a message:
  - an offer that's new, changed or offered again;
  - one that the change has brought into "Offers that fit", or one of that shipper's that it has moved up or down that list;
  - the mix, if the change has altered it or it has one of those.

  When they return to the trip that they last had open, what changed meanwhile counts from then. What dispatchers do starts no such wait, and nor does opening another trip or reloading.
- Canceling a trip is stopped in the same way if its plan or any load on board has changed since the dispatcher saw it.
- A trip has to leave its origin within a year of being posted or last edited. Times are shown in each reader's own time zone.
- An offer that doesn't fit can still be made, and waits in case a load comes off. Accepting one load declines no others.
- A load that's taken off goes back to waiting. One that's declined can't be accepted until its shipper offers it again.
- A dispatcher declines by picking one of three reasons, and can't write one, since that might name another shipper's goods.
- The offer form, and a shipper's waiting row, say when a load can't be accepted as things stand, and why. They count the odors of the carrier's freight and of that shipper's own accepted loads. Other shippers' odors never change what they're told, there or in their search, so an offer can clash without their being warned.
- A shipper is mailed when their load is accepted, declined or taken off, and when its trip is canceled. A new time at the origin is mailed for every waiting or accepted load, and one at a stop only for those that get on or off there. One edit sends one mail for each load. The mail has the load's own two places, with their times where they have them, in UTC, and no goods or price. If the origin's time has moved and the load gets on at a stop, it also gives that time as the last chance to withdraw. One that's held up says how things stand when it's sent, so it gives no last chance for a load that can no longer be withdrawn.
- On every screen, a name in Hebrew or Arabic reads from right to left within itself, and the line around it from left to right. So a price comes after its goods, an arrow points from the earlier place to the later, and stops are listed in order. Unseen marks that turn text around are left out of the goods, places and people's names that are shown, though they're saved.
- Dispatchers see a shipper's name and email address beside each offer, and in the suggested mix.
- Disabling or enabling a shipper changes no offer's status. While they're disabled:
  - Each of their waiting or accepted offers on an open trip is marked "Shipper disabled" on a dispatcher's screen.
  - A waiting one is listed under "On hold", whether or not it would fit, with no Accept button. It's left out of the suggested mix, and of what other offers are said to shut out. It still counts as waiting, and can be declined.
  - Accepting it from an older screen is refused, with a message that its shipper is disabled. A mix that has it is refused whole.
  - A load that's on board stays, and counts as before, until a dispatcher takes it off.
  - Mail about their loads is dropped, and isn't sent when they're enabled.
- An odor is one of four: gives off, absorbs, Both or neither. A list shows Both as "Gives off and absorbs odors".
- A trip is posted with a range and an odor of its own, for the carrier's other freight. Every shipper sees those.
- Stops:
  - A trip has up to four. Each has a place that isn't another of the trip's, and a time that's later than the one before. That's when the truck leaves it, and it needn't be within the year. The destination has no time.
  - Two names are the same place if they differ only in capitals, or in spaces around them. The origin and the destination may be the same.
  - An offer's form starts with the whole way. A trip without stops doesn't ask, and shows no legs.
  - A refusal for space, of a load or of an edit to the trailer, names the first leg that's short. One for odor says that it would linger if the load meets none of the goods that it clashes with.
  - A canceled trip lists no loads getting off or on.
  - Where legs differ, a list of trips gives the fewest and the most spaces left, and sorts by the fewest. Its search finds stops, among past trips too.
  - My loads gives a load's own two places and their times. Every accepted load counts as shipped once the trip has left its origin.
- The mix is titled "Best-paying mix", and pays the most, on a trip without stops or where up to 15 offers fit. Otherwise it's always titled "Suggested mix". It then pays at least what accepting the dearest offer that fits, again and again, would, taking the oldest on a tie.
- "Find room for a load":
  - It lists the open trips that go that way, have the spaces on each of the load's legs, share a degree with it and suit its odors. Waiting offers take no room.
  - A dispatcher's search counts every odor on board. A shipper's counts only the carrier's own freight and their own accepted loads, and the board says so.
  - From and To each match any place whose name contains what's typed, ignoring capitals, accents, whether an apostrophe is straight or curly, spaces around it, and the kind and number of spaces between words. That's looser than what makes two stops the same place. One pair is enough, if From comes before To and the load fits between them. A blank From is the origin, and a blank To the destination.
  - The pallets, the range and the odors are all needed, as in an offer. A form that's refused or canceled leaves the list as it was.
  - The load is remembered while its user opens trips and comes back, until "Clear", a reload or signing out. "Clear" also empties the search by place, so that every trip is back.
