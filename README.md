# Cold Enough for Everyone

A refrigerated carrier's spare space board. It accepts part loads only while one trailer temperature still suits everything on board.

- **Dispatchers** post trips with spare pallet spaces. Beside each offer they see what it would leave and which other offers it would shut out, and the page suggests the mix that would pay the most.
- **Shippers** offer loads with a price, a pallet count, a safe range and an odor. They see the range that their trip will be kept in, are mailed each decision, and never see each other's goods or prices.

SPEC.md is the brief, and NOTES.md has the open questions and the rules.

## Starting it
It's written in Stet, and its tests and `stet run --watch` need Node 22.15 or later.

    ADMIN_EMAIL=you@example.com ADMIN_PASSWORD=a-long-password stet run --watch

Open http://127.0.0.1:8081 and sign in as that admin, who can post trips and, under People, invite dispatchers. Anyone else who joins is a shipper. `stet run` prints their code to join, and all other mail. A built server needs the mail settings below, or SMTP=log. Admins can demote or disable each other.

    stet prove --thorough
    stet test --thorough --scripts

## What's proved
These are proved of the server. The proofs trust Stet's store and sign-in.

| In a user's words | Where |
|-|-|
| A set of loads is let on just when they share a whole degree with each other and the trailer, fit its spaces, and don't mix odor givers with absorbers. The range that's worked out has exactly the degrees that suit them all. | share/reefer.stet |
| One offer is said to shut out another just when either could go on board, but not both. | share/reefer.stet |
| Accepting a load or taking one off leaves loads that can ride together, and an edited trailer only passes its check if they still can. A trip's type also tests that whenever one is built. | src/state.stet, src/trips.stet |
| No mutation puts a load on board or takes it off without its offer's status changing to match. | src/rules.stet |
| Only a dispatcher posts, edits or cancels a trip, or decides on an offer. Only its shipper sets an offer's terms or withdraws it. | src/rules.stet |
| Only a waiting offer is accepted, and its terms don't change while it's on board. No trip or offer changes once the trip has left or been canceled. | src/rules.stet |
| What the board, a trip's screen and the two history lists send a shipper is the same whatever another shipper's goods, price and note are. | src/secrecy.stet |

## What's only tested
- That dispatchers who accept at once get one winner. It rests on the store's saving one change at a time.
- That a call which should work does, and saves what was sent. src/model.tests compares random steps with a plain model.
- That a decision from an out-of-date screen is refused, and that a lost reply or a restart saves nothing twice.
- That a mutation's reply gives away nothing of another shipper's offer, and that nothing gives away its odor, or a waiting offer's range and pallets. src/access.tests plays each scene in two worlds.
- The best-paying mix, which is compared with trying every subset.
- The mail, the accounts, and everything that the page shows.

## Reading the code
Start with share/reefer.stet, which says what can ride together. src/state.stet has the saved data, src/rules.stet its rules, and src/access.stet who may see what. The page starts in site/src/app.stet.

The page uses Stet's look, data tables, dialogs, menus, toasts and icons. It leaves two parts that might have fit:
- widgets/range_slider, since a safe range is copied from a product sheet, and a slider makes it easy to be a degree off.
- extra/data_table for a trip's loads, since they're a chart, with one band that runs unbroken through the rows of several lists.

## Putting it online
Stet's pages are experimental.

For a hosting service, run `stet release --verify --target x86_64-linux-gnu` and then `stet deploy docker`, which adds a Dockerfile and out/backup. Ship everything in out/, and give it these settings. `stet doc DEPLOY BACKUPS` has the rest.
- HOST=0.0.0.0 serves other machines, and PORT is 8080 by default. HOSTS lists the names that people call it by, separated by commas, such as notes.example.com or a router's nas.lan or nas.fritz.box. The server refuses any other, apart from an address or a local name such as localhost.
- STET_BEHIND_PROXY=https says that a proxy in front of it handles TLS. With no proxy, as on a local network, set it to `none`. Passwords and cookies then travel unencrypted.
- DATA is the folder that it saves in, which has to be on a disk that lasts. After the first start, set DATA_THERE=1, so that it won't start empty if that disk is missing. Back it up with `out/backup --from FOLDER --to NEW_FOLDER`, and never with cp.
- ADMIN_EMAIL and ADMIN_PASSWORD add an admin. Use an address that's yours, since its mail can reset the password. If no admin can sign in, a new address adds another.
- SMTP is the mail relay's HOST:PORT, and SMTP_LOGIN is user:password@HOST if it needs a login. MAIL_FROM is the sender's address, and SITE_URL is where a mail's links lead.
