#!/bin/sh
# An offer is only declined, taken off or withdrawn as the caller saw it. This adds mutations that go
# by an id alone to a copy of the project, one at a time, and fails unless the compiler refuses each.
set -eu
project=$(cd "$(dirname "$0")/.." && pwd)
copy=$(mktemp -d)
trap 'rm -rf "$copy"' EXIT
cd "$project"
mkdir "$copy/site"
cp -R package.stet saved share src "$copy"
cp -R site/index.html site/style.css site/src "$copy/site"
cd "$copy"

# Takes the words that the refusal has to have, a file in src/, and the mutation's body.
expect_refused() {
  printf '\nexport mutation by_id(user: User, edit db: State, edit tx: Tx, id: Text) {%s\n}\n' "$3" \
    >> "src/$2"
  if stet check > said 2>&1 || ! grep -q "$1" said; then
    printf 'This should have been refused for %s:\n%s\n' "$1" "$3"
    cat said
    exit 1
  fi
  cp "$project/src/$2" "src/$2"
}

# Each action, in the same way as its own mutation.
expect_refused 'never uses State.set_status' decisions.stet '
  _ = current(db, user, tx.now, id, expected: :accepted)
  db.set_status(id, :waiting)'
expect_refused 'never uses State.set_status' decisions.stet '
  _ = current(db, user, tx.now, id, expected: :waiting)
  db.set_status(id, :declined(:other))'
expect_refused 'never uses State.set_status' offers.stet '
  _ = access.open_trip(db, access.own_offer(db, user, id).trip_id, tx.now)
  db.set_status(id, :withdrawn)'

# The ways around that.
expect_refused 'never uses State.put_offer' decisions.stet '
  _ = current(db, user, tx.now, id, expected: :accepted)
  db.put_offer(id, state.Offer { ..access.offer_to_decide(db, user, id), status: :waiting })'
expect_refused 'error: private-field' decisions.stet '
  _ = current(db, user, tx.now, id, expected: :waiting)
  _ = db.offers.update(id, offer => { offer.status = :declined(:other) })'
expect_refused 'never uses Seen.of' decisions.stet '
  saved = current(db, user, tx.now, id, expected: :accepted)
  take_off(user, edit db, edit tx, Seen.of(saved))'
