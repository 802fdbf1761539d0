# Cold Enough for Everyone

A refrigerated carrier's spare space board. It accepts part loads only while one trailer temperature still suits everything on board.

- **Dispatchers** post trips with spare pallet spaces and up to four stops, so a space can be sold again once it's empty. Beside each offer they see what it would leave and which other offers it would shut out, and the page suggests a mix to accept. A disabled shipper's offers are marked, and can't be accepted.
- **Shippers** offer loads with a price, a pallet count, a safe range, the places where they get on and off, and whether the goods give off odors, absorb them, do both or do neither. They see the range that their trip will be kept in, are mailed each decision, and never see each other's goods or prices.
- **Both** can press "Find room for a load", and the board lists only the trips that go that way and could take it. A shipper's search leaves other shippers' odors aside, since it would give them away, so it can list a trip that a dispatcher's doesn't.

The mix pays the most on a trip without stops, and on any trip where up to 15 offers fit. Beyond that it may fall short, and is titled "Suggested mix", but it pays at least what accepting the dearest offer that fits, again and again, would. It's kept under a second for up to four stops, 66 spaces and 200 offers. More offers are allowed, and take longer.

SPEC.md is the brief, and NOTES.md has the rules.

## Starting it
It's written in Stet, and its tests and `stet run --watch` need Node 22.15 or later.

    ADMIN_EMAIL=you@example.com ADMIN_PASSWORD=a-long-password stet run --watch

Open http://127.0.0.1:8081 and sign in as that admin, who can post trips and, under People, invite dispatchers. Anyone else who joins is a shipper. `stet run` prints their code to join, and all other mail. A built server needs the mail settings below, or SMTP=log. Admins can demote or disable each other.

    stet prove --thorough
    stet test --thorough --scripts

## What's proved
The proofs trust Stet's store and sign-in, and say nothing of a call that panics.

| In a user's words | Where |
|-|-|
| **What rides together** | |
| A set of loads is let on just when they share a whole degree with each other and the trailer, fit its spaces on every leg, and all goods that absorb odors get off by the place where any others that give them off get on. Goods marked Both count as each toward everything else, and the carrier's own freight rides the whole way. The range that's worked out has exactly the degrees that suit them all. | share/reefer.stet |
| Accepting a load or taking one off leaves loads that can ride together, and an edited trailer only passes its check if they still can. | src/state.stet, src/trips.stet |
| The spaces left on a leg are the trailer's, less the pallets that ride that leg, and are never below zero. | src/state.stet, src/trips.stet |
| A trip's loads are exactly its accepted offers. So every degree of its range is safe for each of those, and none that absorbs odors rides with or after other goods that give them off. That covers Both, and the carrier's own freight. | src/rules.stet |
| **What every mutation keeps, even one that's added later** | |
| Every offer has goods and a price, which are its own shipper's. | src/rules.stet |
| Only a dispatcher posts, edits or cancels a trip, or decides on an offer. Only its shipper sets an offer's terms or withdraws it, and a dispatcher never makes an offer or sets its terms. | src/rules.stet |
| Only a waiting offer is accepted, and its terms don't change while it's on board. A load gets on and off at its trip's own places. A trip's route, with its stops, doesn't change once it has had an offer. No trip or offer changes once the trip has left its origin or been canceled. | src/rules.stet, share/plans.stet |
| No load goes on board while its shipper is disabled. | src/rules.stet, src/decisions.stet |
| An offer is only accepted, declined, taken off or withdrawn if it's saved just as the caller says that they saw it. Today's mutations are proved to check that, and to change no other offer. The compiler refuses a new one that changes an offer by itself, or makes up what was seen with `Seen.of`. | src/decisions.stet, src/offers.stet, src/main.stet |
| **What today's mutations do** | |
| A new offer is saved with the terms that were sent. An offer is only made, changed or offered again for the route and the times that its shipper says that they saw, and from the status that they saw. | src/decisions.stet, src/offers.stet |
| A dispatcher who accepts one waiting load, as it's saved, isn't refused if it fits, its trip is open and its shipper isn't disabled. | src/decisions.stet |
| **Who sees what** | |
| A trip's screen is sent all of its offers for a dispatcher, and just their own for a shipper, each with its saved terms and status. | src/trips.stet, src/offers.stet, src/access.stet |
| Of those offers, it's told just which have a disabled shipper. A shipper's answer is the same whoever else is disabled. | src/offers.stet, src/secrecy.stet |
| What a shipper is sent depends on other shippers' offers only through each trip's range and each leg's spaces left. So it has nothing of their goods, prices, notes, names, addresses, odors or statuses, or of how many there are. That covers the board, a trip's screen, the two history lists, and the reply or refusal to making, changing, withdrawing, accepting, declining or taking off an offer. | src/secrecy.stet |
| The same goes for what a mail says about a shipper's offer. Its writing can't read anyone's goods, price or note. | src/secrecy.stet, src/notices.stet |
| The trips that a shipper's search for room finds are the same whatever the odors of other shippers' loads, or anything else of theirs but each trip's range and each leg's spaces left. | src/secrecy.stet |
| **Finding room** | |
| Whoever looks, the server never leaves out an open trip on which the load could ride with what's on board, between two places that match From and To. | src/room_search.stet |
| A dispatcher gets just those trips. A shipper gets just the open trips on which, between two such places, the load has the spaces, shares a degree, and suits the odors of the carrier's freight and of their own accepted loads. | src/room_search.stet |
| **What a dispatcher is told** | |
| On an open trip, a waiting offer is listed as fitting just when its shipper isn't disabled and it can ride with what's on board. Beside it are just the other offers in that list that can't ride along with it. A disabled shipper's is listed as on hold. | site/src/weighing.stet, share/reefer.stet |
| The suggested mix is taken from the offers that are listed as fitting. It can ride with what's on board, has no offer twice, and pays what it says. | site/src/weighing.stet, site/src/best_mix.stet |

Where they stop:
- The secrecy proofs name each export, so a new one has none until it's added. Each is about one call. They don't cover timing, such as when a screen refreshes, what a dispatcher writes in a trip's note, or what a shipper can work out from a decision.
- If the loads on board differ, the board is proved to have the same trips with the same figures, but not in the same order among those that leave at the same moment.
- Apart from the query for disabled shippers, they take the accounts to be the same in both states. The compiler checks that the staff's list of people is the only export that lists those.
- Only the module src/state.stet can change an offer's status or a trip's loads, and src/main.stet lists who may call each of its methods that do. A new method there needs a line of its own in that list.
- The search's proofs end at the ids that the server sends. They trust Stet's `unicode.name_key` to ignore capitals and spaces, and share with the code the function that gives a place's name.
- The page's proofs end at the lists. They take it that the views pass on the server's reply, and draw the answers.

## What's checked at run time
- A trip's type tests that its loads can ride together whenever one is built.
- Each rule in src/rules.stet is tested as a change is saved. That only staff set someone else's name is only checked that way.
- Rows that another release saved are tested at a start, for whether trips, offers and deals agree. It's proved that those tests are enough.

## What's only tested
- That dispatchers who accept at once get one winner, even through a crash or a bad disk, and that so does an accept against a changed offer or trailer, or against disabling its shipper. It rests on the store's saving one change at a time.
- That each stop has a place of its own and a later time, which leg or odor a refusal names, and the spaces that an offer or a mix is said to leave on each leg.
- That any other call which should work does, including accepting several loads in one press, and that an edit saves what was typed. src/model.tests compares random steps with a plain model, on trips with up to four stops.
- That a trip's edit or cancellation, or a change to an offer's terms, is refused from an out-of-date screen, and that the page passes on what was seen. src/old_screens.tests tries offering, deciding and canceling against what can happen meanwhile.
- That a lost reply or a restart saves nothing twice.
- That a visitor sees nothing, and that no other route, and no new id, gives away another shipper's offer. src/access.tests plays each scene in two worlds.
- That nothing else tells a shipper whether another is disabled, that disabling changes no offer's status, and where the "Shipper disabled" mark is drawn. An open screen shows it within about two seconds.
- That the compiler does refuse a mutation that goes by an id alone. test/unseen_changes.sh plants six.
- That no other mix pays more, which is compared with trying every subset, and that a "Suggested mix" pays at least what taking the dearest would. Its speed was only measured by hand: in Chromium, a screen with four stops, 66 spaces and 200 offers showed its mix in about a quarter of a second.
- That the board lists and counts the trips that were found, keeps up, and can be searched, sorted and cleared, and which names match what's typed. src/model.tests compares searches with its plain model. By hand, a search of 2,000 trips with four stops each, whose places all matched, took under 60 ms on the server.
- That looking for room mails nobody and changes nothing. It's a query, so the compiler doesn't let it edit the data.
- The limit of 20 offers, and the year's notice.
- That the board, a shipper's list of loads and a mail give the right range, places and times, including the last chance to withdraw.
- Who is mailed and when, that a late mail is still true, the accounts, and everything that the page draws and sends. src/model.tests reads back a dispatcher's lists on random trips.

## Reading the code
Start with share/reefer.stet, which says what can ride together. share/plans.stet has a trip's places and times, src/state.stet the saved data, src/rules.stet its rules, src/access.stet who may see what, and src/room_search.stet which trips have room for a load. The page starts in site/src/app.stet, and site/src/weighing.stet works out what it tells a dispatcher.

The page uses Stet's look, data tables, dialogs, menus, toasts and icons. It leaves two parts that might have fit:
- widgets/range_slider, since a safe range is copied from a product sheet, and a slider makes it easy to be a degree off.
- extra/data_table for a trip's loads, since they're a chart, with one band that runs unbroken through the rows of several lists. Nor is it used for the legs, which are a route with one order, and have lists at each place.

## Putting it online
Stet's pages are experimental.

Once an odor has been saved as Both, or a trip with stops, a release from before that choice can't read the data, so going back to one takes a backup. Nor can a release from before "Find room for a load" read a queued mail about an origin's new time, so let those go out before going back.

For a hosting service, run `stet release --verify --target x86_64-linux-gnu` and then `stet deploy docker`, which adds a Dockerfile and out/backup. Ship everything in out/, and give it these settings. `stet doc DEPLOY BACKUPS` has the rest.
- HOST=0.0.0.0 serves other machines, and PORT is 8080 by default. HOSTS lists the names that people call it by, separated by commas, such as notes.example.com or a router's nas.lan or nas.fritz.box. The server refuses any other, apart from an address or a local name such as localhost.
- STET_BEHIND_PROXY=https says that a proxy in front of it handles TLS. With no proxy, as on a local network, set it to `none`. Passwords and cookies then travel unencrypted.
- DATA is the folder that it saves in, which has to be on a disk that lasts. After the first start, set DATA_THERE=1, so that it won't start empty if that disk is missing. Back it up with `out/backup --from FOLDER --to NEW_FOLDER`, and never with cp.
- ADMIN_EMAIL and ADMIN_PASSWORD add an admin. Use an address that's yours, since its mail can reset the password. If no admin can sign in, a new address adds another.
- SMTP is the mail relay's HOST:PORT, and SMTP_LOGIN is user:password@HOST if it needs a login. MAIL_FROM is the sender's address, and SITE_URL is where a mail's links lead.
