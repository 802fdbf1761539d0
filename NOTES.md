# Notes

## Open questions
- **Which units?** The brief names none. Temperatures are whole degrees Celsius from −30 to 30, and prices are in dollars, for the whole load.
- **Who may see a trip's range?** The brief shows it to the trip's shippers. Every signed-in shipper sees it here, along with the spaces that are left, so that they can tell where to offer. Someone who watches those two figures learns each accepted load's pallets, and as much of its range as narrows the trip's, though never whose it is, what it is or what it pays. The alternative is to show them only to shippers with a load on board.
- **Is an accepted load binding?** The brief doesn't say. Until the trip leaves, its shipper can withdraw it and a dispatcher can take it off.
- **May a shipper who is made a dispatcher decide on their own earlier offers?** The brief doesn't say. They can, with every rival's price in view. They can't change them or offer them again. The server would let them withdraw one, but a dispatcher's screen has no button for it. The alternative is to have another dispatcher decide on those.
- **May a disabled shipper's offer be accepted?** The brief doesn't say. It can, and it's still in the suggested mix, with nothing to mark it. Its shipper isn't mailed, and can't sign in to see. The alternative is to decline their waiting offers as they're disabled.
- **Does an accepted load stay accepted when its trip gets a new time?** The brief doesn't say. It does, even if the time is much earlier, and its shipper is mailed and can withdraw it. The alternative is to have them confirm.
- **Can goods both give off odors and absorb them,** as apples do? The brief reads as one or the other, so their shipper has to pick, and is only protected one way. The alternative is a fourth choice, which rides only with goods that do neither.
- **Should one account's use be limited?** The brief gives no sizes. Anyone can join, and nothing limits their calls, or their offers beyond 20 on each trip. The alternative is a limit on calls, or joining by invitation.

## Rules that must always hold
What rides together:
1. The accepted loads of a trip share at least one whole degree, which is also in the range that the trip was posted with.
2. They never take more pallet spaces than the trip has.
3. Goods that give off odors never ride with goods that absorb them.
4. All of that holds when dispatchers accept at once, and when a trip is edited.

Who sees what:

5. A shipper never sees another shipper's goods or prices.
6. A shipper sees the trips, with the range and the spaces that are left on each, and their own offers.
7. Dispatchers see every trip and every offer. A visitor who isn't signed in sees nothing.

Who does what:

8. Only a dispatcher posts, edits or cancels a trip, and accepts, declines or takes off a load.
9. Only its shipper makes, changes or withdraws an offer.
10. A load is only accepted while it's on offer, and on the terms that the dispatcher saw. Those can't change while it's on board.
11. Nothing about a trip or its offers changes once it has left or been canceled.
12. A trip's route can't change once it has had an offer. Its time, its trailer and its note can.
13. Dispatchers don't make offers.

## Other rules
- Everyone who joins is a shipper. An admin is a dispatcher who can also give out roles.
- A shipper can make up to 20 offers on a trip. One that's withdrawn still counts, and can be changed and offered again.
- If a trip's time or an offer's status changes while its shipper is filling in the form, their first press is stopped, and they can press again.
- Canceling a trip is stopped in the same way if its plan or any load on board has changed since the dispatcher saw it.
- A trip has to leave within a year of being posted or last edited. Times are shown in each reader's own time zone.
- An offer that doesn't fit can still be made, and waits in case a load comes off. Accepting one load declines no others.
- A load that's taken off goes back to waiting. One that's declined can't be accepted until its shipper offers it again.
- A dispatcher declines by picking one of three reasons, and can't write one, since that might name another shipper's goods.
- Shippers aren't told whether other shippers' loads give off or absorb odors, so an offer can clash without their being warned.
- A shipper is mailed when their load is accepted, declined or taken off, and when its trip is canceled or gets a new time. The mail has no goods or price, and its times are in UTC. One that's held up says how things stand when it's sent.
- Unseen marks that turn text around are left out of the goods and the names that dispatchers are shown.
- Dispatchers see a shipper's name and email address beside each offer, and in the suggested mix. Disabling a shipper leaves their offers as they are, for a dispatcher to decline or take off.
- A trip is posted with a range and an odor of its own, for the carrier's other freight. Every shipper sees those.
