# Cold Enough for Everyone

This is a web app on which a refrigerated carrier sells the spare pallet spaces on its trips. A trailer is kept at one temperature, so the app only accepts a load while some temperature still suits everything on board. It also keeps goods that give off odors, such as onions, away from goods that absorb them, such as butter.

Dispatchers post trips, with up to four stops, and shippers offer loads for them at their own price. Beside each offer, a dispatcher sees which others it would shut out, and the page suggests a mix to accept. Shippers see the range that their trip will be kept in, and never see each other's goods or prices. Both can press "Find room for a load" to list the trips that could take one.

## Try it
You need Stet, and Node 22.15 or later. Start the app from this folder:

    ADMIN_EMAIL=you@example.com ADMIN_PASSWORD=a-long-password stet run --watch

1. Open http://127.0.0.1:8081, and sign in with that email and password. You're an admin, which is a dispatcher who can also give out roles, under People. Admins can demote or disable each other.
2. Press **Post a trip**. Make it from Fresno to Denver, leaving tomorrow, with 10 spare pallet spaces, and press **Post trip**.
3. Open the same address in a private window, and press **Create an account**. Enter ann@example.com, a name and a password, and press **Join**. The terminal prints a mail headed "Your code to join", so enter its code and press **Join** again. Everyone who joins is a shipper.
4. As Ann, open **Fresno → Denver**. For each of these loads, press **Offer a load**, fill it in and press **Send offer**.

   | Goods | Pallets | Price | Safe temperature range | Odors |
   |-|-|-|-|-|
   | Milk | 4 | 600 | Press **Chilled**, for 0 to 4 °C | Neither |
   | Ice cream | 3 | 900 | Press **Frozen**, for −25 to −18 °C | Neither |

5. Go back to the first window, where both are under "Offers that fit". Milk's row says "Shuts out 1 offer: Ice cream, $900 (temperature)". Press its **Accept**.
6. Both windows now show a shared range of **0 to 4 °C**, with **6 of 10** spaces left. Ice cream has moved to "Shut out", since "It needs −25 to −18 °C, and the trailer has to stay at 0 to 4 °C."

**Accept has a two-second wait,** so that a shipper can't swap their terms under a dispatcher's pointer. For two seconds after an offer appears, changes or comes back, pressing its Accept is stopped with a message, and so is "Accept this mix" if the mix was altered. After that, an offer or a mix that changed while it stayed on the screen still stops one press, unless one was stopped already.

## What's proved
Stet's compiler proves these for every input. The proofs trust Stet's store and sign-in, and say nothing of a call that panics.

- **Accepted loads can always ride together.** They share a whole degree with each other and the trailer, and they fit on every leg. Goods that absorb odors never ride with or after other goods that give them off. A trip's range and spaces left are exactly what its accepted offers leave. (share/reefer.stet, src/state.stet)
- **Only the right person changes anything.** Only a dispatcher changes a trip's plan or decides on an offer, and only its shipper sets an offer's terms or withdraws it. A dispatcher makes no offers. (src/rules.stet)
- **What's agreed stays as it was.** An accepted load's terms don't change, a route doesn't change once it has had an offer, and nothing changes once a trip has left or been canceled. (src/rules.stet)
- **Nobody acts from an out-of-date page.** An offer is only accepted, declined, taken off or withdrawn if it's still as the caller's page had it. It's only made or changed for the route and times that the page had, and a new one is saved with the terms that were sent. (src/decisions.stet, src/offers.stet)
- **One waiting load that fits an open trip is never refused** to a dispatcher whose page is up to date, unless its shipper is disabled. A disabled shipper's load never goes on board. (src/decisions.stet)
- **Shippers are sent nothing of each other's offers,** beyond each trip's range and each leg's spaces left. That covers their lists of trips and loads, a trip's screen, their searches, the replies to their calls about offers, and their mail. A trip's screen doesn't tell them who else is disabled. (src/secrecy.stet)
- **A search for room misses no open trip that could take the load.** A dispatcher gets only those trips. A shipper also gets those that only another shipper's odors rule out. (src/room_search.stet)
- **A dispatcher's lists are right.** They get all of a trip's offers. On an open trip, a waiting one is on hold if its shipper is disabled, and is otherwise listed as fitting just when it fits, beside exactly those that it would shut out. The suggested mix can ride with what's on board, and its total is right. (site/src/weighing.stet)

The rules in src/rules.stet are also checked as each change is saved. That only dispatchers set someone else's name is only checked that way. Data that another release saved is checked at a start, for whether its trips and offers agree.

## What's only tested
- Dispatchers who accept at once get one winner, even through a crash or a bad disk. That rests on the store's saving one change at a time. A lost reply or a restart saves nothing twice.
- Every other call that should work does, and an edit saves what was typed. src/model.tests compares random steps and searches with a plain model.
- A trip's edit or cancellation, or a change to an offer's terms, is refused if someone else has changed it meanwhile.
- A visitor sees nothing, and no other route or new id gives away a shipper's offer, or that they're disabled.
- No other mix pays more than the "Best-paying mix".
- Everything that the page draws and sends is only tested. That includes the two-second wait, reading a typed temperature, what a shipper is told of a waiting load, and right-to-left names. No real phone has been tried.
- So are the accounts, who is mailed and what a mail says, which names match a search, the reason that a refusal gives, the checks on a trip's stops and times, and the limit of 20 offers.

These two commands run the proofs and the tests:

    stet prove --thorough
    stet test --thorough --scripts

## Limits
- **Two people who disable one account at nearly the same time can leave it enabled.** The first press turns the other's Disable into Enable, and neither is told. Look at the button afterward.
- **A shipper isn't warned of a clash with another shipper's odors,** since that would give those odors away.
- **The range and the spaces left say a lot.** A shipper who watches them learns each accepted load's pallets and places, and as much of its safe range as narrows the trip's.
- **Secrets are proved one reply at a time.** That doesn't cover when a screen refreshes, the order of trips that leave together, what a dispatcher writes in a trip's note, or what a shipper can work out from a decision.
- **A much earlier time can leave no chance to withdraw.** A trip can be moved to a few seconds from now. Its accepted loads stay accepted, and then count as shipped.
- **A mail doesn't name the goods,** so those about two loads with the same pallets and places can't be told apart. The trip's screen says which is which.
- **No dispatcher is mailed when an accepted load is withdrawn.**
- **A mail can be lost, even a cancellation's.** It's never sent if its shipper is disabled just then, or if the relay is down for over three days.
- **The two seconds run whether or not the dispatcher is looking.** A listed row that's only pushed under the pointer, by a rival's row or by the mix, is left to Stet, which drops a click for 0.7 seconds and misses some taps. A shipper who keeps altering the mix can keep its button stopped, but not the Accept of a rival's listed load.
- **A search doesn't know other spellings.** "St." doesn't find "Saint", nor "SaltLake" "Salt Lake".
- **The mix may not pay the most if a trip has stops and over 15 offers fit.** It's then titled "Suggested mix", in place of "Best-paying mix", and pays at least what accepting the dearest offer that fits, again and again, would. Measured by hand, it takes under a second for four stops, 66 spaces and 200 offers. More offers are allowed, and take longer.

## Reading the code
SPEC.md is the brief, NOTES.md has the rules, and AGENTS.md says what to keep in mind as you change the code.

Start with share/reefer.stet, which says what can ride together. The server's saved data is in src/state.stet, its rules are in src/rules.stet, and src/access.stet says who may see what. The page starts in site/src/app.stet, and site/src/weighing.stet works out what it tells a dispatcher.

The page uses Stet's own parts, but for two that might have fit. It leaves widgets/range_slider, since a slider makes it easy to be a degree off. It leaves extra/data_table for a trip's loads and legs, since the loads are a chart with one band through several lists, and the legs are a route with one order.

## Putting it online
Stet's pages are experimental.

Once an odor has been saved as Both, or a trip with stops, a release from before that choice can't read the data, so going back to one takes a backup. Nor can a release from before "Find room for a load" read a queued mail about an origin's new time, so let those go out before going back.

For a hosting service, run `stet release --verify --target x86_64-linux-gnu` and then `stet deploy docker`, which adds a Dockerfile and out/backup. Ship everything in out/, and give it these settings. `stet doc DEPLOY BACKUPS` has the rest.
- HOST=0.0.0.0 serves other machines, and PORT is 8080 by default. HOSTS lists the names that people call it by, separated by commas, such as notes.example.com or a router's nas.lan or nas.fritz.box. The server refuses any other, apart from an address or a local name such as localhost.
- STET_BEHIND_PROXY=https says that a proxy in front of it handles TLS. With no proxy, as on a local network, set it to `none`. Passwords and cookies then travel unencrypted.
- DATA is the folder that it saves in, which has to be on a disk that lasts. After the first start, set DATA_THERE=1, so that it won't start empty if that disk is missing. Back it up with `out/backup --from FOLDER --to NEW_FOLDER`, and never with cp.
- ADMIN_EMAIL and ADMIN_PASSWORD add an admin. Use an address that's yours, since its mail can reset the password. If no admin can sign in, a new address adds another.
- SMTP is the mail relay's HOST:PORT, and SMTP_LOGIN is user:password@HOST if it needs a login. MAIL_FROM is the sender's address, and SITE_URL is where a mail's links lead. A built server needs these, or SMTP=log to print its mail.
