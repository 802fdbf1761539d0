# Cold Enough for Everyone

A refrigerated carrier's spare space board. It accepts part loads only while one trailer temperature still suits everything on board.

- **Dispatchers** post trips with spare pallet spaces and up to four stops, so a space can be sold again once it's empty. Beside each offer they see what it would leave and which other offers it would shut out, and the page suggests a mix to accept. A disabled shipper's offers are marked, and can't be accepted.
- **Shippers** offer loads with a price, a pallet count, a safe range, the places where they get on and off, and whether the goods give off odors, absorb them, do both or do neither. They see the range that their trip will be kept in, are mailed each decision, and never see each other's goods or prices.
- **Both** can press "Find room for a load", and the board lists only the trips that go that way and could take it. A shipper's search leaves other shippers' odors aside, since it would give them away, so it can list a trip that a dispatcher's doesn't.

A shipper can't swap their terms under a dispatcher's pointer. **For two seconds** after an offer appears, changes or comes back, pressing its Accept, or "Accept this mix" if it alters the mix, is stopped with a message. After that, an offer or a mix that changed while it stayed on the screen still stops one press, unless one was stopped already.

The mix pays the most on a trip without stops, and on any trip where up to 15 offers fit. Beyond that it may fall short, and is titled "Suggested mix", but it pays at least what accepting the dearest offer that fits, again and again, would. It's kept under a second for up to four stops, 66 spaces and 200 offers. More offers are allowed, and take longer.

SPEC.md is the brief, NOTES.md has the rules, and REVIEWS.md has what reviews have found.

## Limits
Reviews found these, and they remain:
- **Two people who disable one account at nearly the same time can leave it enabled.** The first press turns the other's Disable into Enable, and neither is told. Look at the button afterward.
- **A shipper isn't warned of a clash with another shipper's odors,** in their search, the offer form or their row, since that would give those odors away.
- **The range and the spaces left say a lot** about the loads on board, as "Where the proofs stop" explains.
- **A much earlier time can leave no chance to withdraw.** A trip can be moved to a few seconds from now, and its accepted loads then count as shipped.
- **A mail doesn't name the goods,** so those about two loads with the same pallets and places can't be told apart. The trip's screen says which is which.
- **No dispatcher is mailed when an accepted load is withdrawn.**
- **A mail can be lost, even a cancellation's.** It's never sent if its shipper is disabled just then, or if the relay is down for over three days.

## Starting it
It's written in Stet, and its tests and `stet run --watch` need Node 22.15 or later.

    ADMIN_EMAIL=you@example.com ADMIN_PASSWORD=a-long-password stet run --watch

Open http://127.0.0.1:8081 and sign in as that admin, who can post trips and, under People, invite dispatchers. Anyone else who joins is a shipper. `stet run` prints their code to join, and all other mail. A built server needs the mail settings below, or SMTP=log. Admins can demote or disable each other.

    stet prove --thorough
    stet test --thorough --scripts

## What's proved
The proofs trust Stet's store and sign-in, and say nothing of a call that panics.

| In a user's words | Where |
|-|-|
| **What rides together** | |
| Loads can ride together exactly when three things hold. They share a whole degree with each other and the trailer. They fit its spaces on every leg. And goods that absorb odors get off before, or at, the place where any that give them off get on. Goods marked Both count as each toward all others, and the carrier's own freight rides the whole way. | share/reefer.stet |
| A trip's range has exactly the degrees that suit the trailer and every load on board. | share/reefer.stet |
| Accepting a load or taking one off leaves loads that can ride together, and an edited trailer only passes its check if they still can. | src/state.stet, src/trips.stet |
| The spaces left on a leg are the trailer's, less the pallets that ride that leg, and are never below zero. | src/state.stet, src/trips.stet |
| A trip's loads are exactly its accepted offers. So every degree of its range is safe for each of those, and none that absorbs odors rides with or after other goods that give them off. That covers Both, and the carrier's own freight. | src/rules.stet |
| **What holds for every change to the data, even one that's added later** | |
| Every offer has goods and a price, which are its own shipper's. | src/rules.stet |
| Only a dispatcher posts, edits or cancels a trip, or decides on an offer. Only its shipper sets an offer's terms or withdraws it, and a dispatcher never makes an offer or sets its terms. | src/rules.stet |
| Only a waiting offer is accepted, and its terms don't change while it's on board. A load gets on and off at its trip's own places. A trip's route, with its stops, doesn't change once it has had an offer. No trip or offer changes once the trip has left its origin or been canceled. | src/rules.stet, share/plans.stet |
| No load goes on board while its shipper is disabled. | src/rules.stet, src/decisions.stet |
| An offer is only accepted, declined, taken off or withdrawn if it's still just as the caller's page had it, and no other offer changes. That's proved of today's code, and the compiler refuses new code that changes an offer by another way. | src/decisions.stet, src/offers.stet, src/main.stet |
| **Offering and accepting** | |
| A new offer is saved with the terms that were sent. An offer is only made, changed or offered again if the trip's route and times, and the offer's status, are still as its shipper's page had them. | src/decisions.stet, src/offers.stet |
| A dispatcher who accepts one waiting load, as it's saved, isn't refused if it fits, its trip is open and its shipper isn't disabled. | src/decisions.stet |
| **Who sees what** | |
| A trip's screen is sent all of its offers for a dispatcher, and just their own for a shipper, each with its saved terms and status. | src/trips.stet, src/offers.stet, src/access.stet |
| That screen is told exactly which of those offers have a disabled shipper. It tells a shipper nothing of who else is disabled. | src/offers.stet, src/secrecy.stet |
| All that a shipper is sent of other shippers' offers is each trip's range and each leg's spaces left. They're never sent the others' goods, prices, notes, names, addresses or odors, or anything of an offer that isn't on board. That covers the board, a trip's screen, My loads, Past trips, and the reply or refusal to making, changing, withdrawing, accepting, declining or taking off an offer. | src/secrecy.stet |
| The same goes for a mail about a shipper's offer, which doesn't even have their own goods, price or note. | src/secrecy.stet, src/notices.stet |
| The same goes for a shipper's search for room, so trying each odor tells them nothing of the others' odors. | src/secrecy.stet |
| **Finding room** | |
| Whoever looks, the server never leaves out an open trip on which the load could ride with what's on board, between two places that match From and To. | src/room_search.stet |
| A dispatcher gets only those trips. A shipper also gets those that nothing but another shipper's odors rules out, and no more. | src/room_search.stet |
| **What a shipper is told** | |
| Counting a shipper's own loads rules out exactly the loads that would clash with one of them. That the form and the row count the right ones, and give the right reason, is only tested. | share/reefer.stet |
| **What a dispatcher is told** | |
| On an open trip, a waiting offer is listed as fitting exactly when its shipper isn't disabled and it can ride with what's on board. Beside it are all the offers in that list that it would shut out, and no others. A disabled shipper's offer is listed as on hold. | site/src/weighing.stet, share/reefer.stet |
| The suggested mix is taken from the offers that are listed as fitting. It can ride with what's on board, has no offer twice, and its total is their prices added up. That it pays the most is only tested. | site/src/weighing.stet, site/src/best_mix.stet |

Where the proofs stop:
- **The range and the spaces left do give something away.** A shipper who watches them change learns each accepted load's pallets and places, and as much of its safe range as narrows the trip's.
- **The other secrets are proved one reply at a time.** That doesn't cover when a screen refreshes, the order of trips that leave at the same moment, what a dispatcher writes in a trip's note, or what a shipper can work out from a decision.
- **The server knows what a page had, and not what its user had read.** Stopping a press when an offer has only just changed is the page's job, which is only tested, in src/swaps_page.tests. The two seconds run whether or not the dispatcher is looking. If a row that was already listed is only pushed under the pointer, by a rival's row or by the mix above it, that's left to Stet, which drops a click for 0.7 seconds and misses some taps. A shipper who keeps altering the mix can keep its button stopped, but not the Accept of a rival's load that was already listed.
- **A place matches From or To if its name contains what's typed.** Ignoring capitals, accents, the shape of an apostrophe and the kind and number of spaces is only tested, and so is looking up a place's name. Other spellings don't match, so "St." doesn't find "Saint", nor "SaltLake" "Salt Lake", and that trip is left out.
- **Nothing is proved about what the page draws.** The proofs end at the trips that a search finds and the lists that are worked out for a dispatcher.

If you change the code:
- A new export has no proof of secrecy until you add one to src/secrecy.stet. Those proofs leave out other people's accounts, apart from who is disabled. The compiler checks that only the staff's list of people lists the accounts.
- Only src/state.stet can change an offer's status or a trip's loads, and src/main.stet lists who may call each method that does. A new one needs a line in that list.

## What's checked at run time
- A trip's type tests that its loads can ride together whenever one is built.
- Each rule in src/rules.stet is tested as a change is saved. That only staff set someone else's name is only checked that way.
- Rows that another release saved are tested at a start, for whether trips, offers and deals agree. It's proved that those tests are enough.

## What's only tested
- That dispatchers who accept at once get one winner, even through a crash or a bad disk, and that so does an accept against a changed offer or trailer, or against disabling its shipper. It rests on the store's saving one change at a time.
- That each stop has a place of its own and a later time, which leg or odor a refusal names, and the spaces that an offer or a mix is said to leave on each leg.
- That any other call which should work does, including accepting several loads in one press, and that an edit saves what was typed. src/model.tests compares random steps with a plain model, on trips with up to four stops.
- That a trip's edit or cancellation, or a change to an offer's terms, is refused from an out-of-date screen, and that the page passes on what was seen. src/old_screens.tests tries offering, deciding and canceling against what can happen meanwhile.
- That a temperature or a count of pallets is taken as it was typed or pasted, or else refused. src/numbers_page.tests tries ways of writing one in every form. A temperature's field asks a phone for its ordinary keyboard, which has a minus, but no real phone has been tried.
- That no name can reorder a price, an arrow or the rest of its line. src/directions_page.tests measures that on each screen, in Chromium.
- That a lost reply or a restart saves nothing twice.
- That a visitor sees nothing, and that no other route, and no new id, gives away another shipper's offer. src/access.tests plays each scene in two worlds.
- That nothing else tells a shipper whether another is disabled, that disabling changes no offer's status, and where the "Shipper disabled" mark is drawn. An open screen shows it within about two seconds.
- That the compiler does refuse a mutation that goes by an id alone. test/unseen_changes.sh plants six.
- That no other mix pays more, which is compared with trying every subset, and that a "Suggested mix" pays at least what taking the dearest would. Its speed was only measured by hand: in Chromium, a screen with four stops, 66 spaces and 200 offers showed its mix in under half a second.
- That the board lists and counts the trips that were found, keeps up, and can be searched, sorted and cleared, and which names match what's typed. src/model.tests compares searches with its plain model. By hand, a search of 2,000 trips with four stops each, whose places all matched, took under 60 ms on the server.
- That looking for room mails nobody and changes nothing. It's a query, so the compiler doesn't let it edit the data.
- The limit of 20 offers, and the year's notice.
- That the board, a shipper's list of loads and a mail give the right range, places and times, including the last chance to withdraw.
- Who is mailed and when, that a late mail is still true, the accounts, and everything that the page draws and sends. src/model.tests reads back a dispatcher's lists, and what a shipper is told of each waiting load, on random trips.

## Reading the code
Start with share/reefer.stet, which says what can ride together. share/plans.stet has a trip's places and times, src/state.stet the saved data, src/rules.stet its rules, src/access.stet who may see what, and src/room_search.stet which trips have room for a load. The page starts in site/src/app.stet, and site/src/weighing.stet works out what it tells a dispatcher. site/src/accepting.stet says when their press is stopped.

The page uses Stet's look, data tables, dialogs, menus, toasts and icons. It leaves two parts that might have fit:
- widgets/range_slider, since a safe range is copied from a product sheet, and a slider makes it easy to be a degree off.
- extra/data_table for a trip's loads, since they're a chart, with one band that runs unbroken through the rows of several lists. Nor is it used for the legs, which are a route with one order, and have lists at each place.

## Putting it online
Stet's pages are experimental.

Once an odor has been saved as Both, or a trip with stops, a release from before that choice can't read the data, so going back to one takes a backup. Nor can a release from before "Find room for a load" read a queued mail about an origin's new time, so let those go out before going back.

For a hosting service, run `stet release --verify --target x86_64-linux-gnu` and then `stet deploy docker`, which adds a Dockerfile and out/backup. Ship everything in out/, and give it these settings. `stet doc DEPLOY BACKUPS` has the rest.
- HOST=0.0.0.0 serves other machines, and PORT is 8080 by default. HOSTS lists the names that people call it by, separated by commas, such as notes.example.com or a router's nas.lan or nas.fritz.box. The server refuses any other, apart from an address or a local name such as localhost.
- STET_BEHIND_PROXY=https says that a proxy in front of it handles TLS. With no proxy, as on a local network, set it to `none`. Passwords and cookies then travel unencrypted.
- DATA is the folder that it saves in, which has to be on a disk that lasts. After the first start, set DATA_THERE=1, so that it won't start empty if that disk is missing. Back it up with `out/backup --from FOLDER --to NEW_FOLDER`, and never with cp.
- ADMIN_EMAIL and ADMIN_PASSWORD add an admin. Use an address that's yours, since its mail can reset the password. If no admin can sign in, a new address adds another.
- SMTP is the mail relay's HOST:PORT, and SMTP_LOGIN is user:password@HOST if it needs a login. MAIL_FROM is the sender's address, and SITE_URL is where a mail's links lead.
