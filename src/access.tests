import calls { Seen }
import server/access_test { Customer }
import server/scenarios { TestClient, anonymous }
import server/two_worlds
import ../share/reefer { Odor }
import ./account { joined, signed_in }
import ./fixtures {
  accept, denver, dispatcher, fresno, journey, offer, offers_seen_by, plan, plan_with_stops, post,
  reno, revise, revising, riding, salt_lake, terms, wanted, with_room,
}
import ./main { play }
import ./people { invited }
import ./state { Goods }
import ./decisions
import ./offers { Offer }
import ./trips { Commitment }

// This fails if a user can see or change what's another's, or use what's only for staff. It finds
// each export by itself. What the app is meant to share is listed here.
test "each route keeps users apart" with scenarios {
  set_time_limit(5m)
  access_test.run(play, set_up_users, [
    :shared("/_calls/account/join"),
    :shared("/_calls/reset/*"),
    :shared("/_calls/trips/upcoming"),
    :shared("/_calls/room_search/find"),
    :shared_input("/_calls/trips/one", "id"),
    :shared_input("/_calls/offers/make", "trip_id"),
  ])
}

// The test above lets a `:shared` route send anything. This one plays a scene twice, changing only
// a secret, and fails if any route then sends an outsider something different.
test "only staff can tell what a member's email address is" with scenarios {
  set_time_limit(5m)
  two_worlds.run(play, worlds => {
    (admin, (bo, _)) = (signed_in("admin"), invited("bo"))
    _ = worlds.secretly_either(
      owner: admin,
      outsiders: [bo, anonymous()],
      () => admin.post_call(Server.people.invite("Ann", "ann@example.com", :shipper)),
      () => admin.post_call(Server.people.invite("Ann", "amy@example.com", :shipper)),
    )
    pry(bo, post(admin))
  })
}

test "a shipper can't tell the goods, price or odor of another's load on board" with scenarios {
  set_time_limit(5m)
  two_worlds.run(play, worlds => {
    (dana, ann, bo) = (dispatcher(), joined("ann"), joined("bo"))
    trip = post(dana)
    accept(dana, [offer(bo, trip, terms("Juice"))])
    seen = journey(ann, trip)
    _ = worlds.secretly_either(
      owner: ann,
      outsiders: [bo, anonymous()],
      () => ann.post_call(Server.offers.make(seen, terms("Leeks", odor: :gives, price: 310))),
      () => ann.post_call(Server.offers.make(seen, terms("Butter", odor: :absorbs, price: 9_000))),
    )
    accept(dana, offers_seen_by(ann, trip))
    pry(bo, trip)
  })
}

test "a shipper can't tell whether another's load on board does both or neither" with scenarios {
  set_time_limit(5m)
  two_worlds.run(play, worlds => {
    (dana, ann, bo) = (dispatcher(), joined("ann"), joined("bo"))
    trip = post(dana)
    seen = journey(ann, trip)
    _ = worlds.secretly_either(
      owner: ann,
      outsiders: [bo, anonymous()],
      () => ann.post_call(Server.offers.make(seen, terms("Apples", odor: :both))),
      () => ann.post_call(Server.offers.make(seen, terms("Apples"))),
    )
    accept(dana, offers_seen_by(ann, trip))
    _ = offer(bo, trip, terms("Butter", odor: :absorbs))
    pry(bo, trip)
  })
}

test "a shipper can't tell whether the odor of another's load would linger" with scenarios {
  set_time_limit(5m)
  two_worlds.run(play, worlds => {
    (dana, ann, bo) = (dispatcher(), joined("ann"), joined("bo"))
    trip = post(dana, plan_with_stops())
    seen = journey(ann, trip)
    _ = worlds.secretly_either(
      owner: ann,
      outsiders: [bo, anonymous()],
      () => ann.post_call(
        Server.offers.make(seen, riding(reno, salt_lake, terms("Leeks", odor: :gives)))
      ),
      () => ann.post_call(Server.offers.make(seen, riding(reno, salt_lake, terms("Leeks")))),
    )
    accept(dana, offers_seen_by(ann, trip))
    _ = offer(bo, trip, riding(salt_lake, denver, terms("Butter", odor: :absorbs)))
    expect bo.send(Server.trips.one(trip)).trip.spaces_by_leg == [10, 8, 10]
    pry(bo, trip)
  })
}

test "a shipper can't tell where another's waiting offer gets on and off" with scenarios {
  set_time_limit(5m)
  two_worlds.run(play, worlds => {
    (trip, ann, bo) = (post(dispatcher(), plan_with_stops()), joined("ann"), joined("bo"))
    seen = journey(ann, trip)
    _ = worlds.secretly_either(
      owner: ann,
      outsiders: [bo, anonymous()],
      () => ann.post_call(Server.offers.make(seen, riding(fresno, reno, terms("Peas")))),
      () => ann.post_call(Server.offers.make(seen, riding(salt_lake, denver, terms("Peas")))),
    )
    pry(bo, trip, target: offers_seen_by(ann, trip)[0].id)
  })
}

test "a shipper can't tell anything that's in another's waiting offer" with scenarios {
  set_time_limit(5m)
  two_worlds.run(play, worlds => {
    (trip, ann, bo) = (post(dispatcher()), joined("ann"), joined("bo"))
    seen = journey(ann, trip)
    _ = worlds.secretly_either(
      owner: ann,
      outsiders: [bo, anonymous()],
      () => ann.post_call(Server.offers.make(seen, terms("Peas", pallets: 9, low: -25, high: -18))),
      () => ann.post_call(Server.offers.make(seen, terms("Wine", pallets: 1, price: 75))),
    )
    pry(bo, trip, target: offers_seen_by(ann, trip)[0].id)
  })
}

// The outsiders know every password here, and Ann's own is meant to tell her that she's disabled.
// So the scene tries signing in with a wrong one.
test "a shipper can't tell whether another is disabled" with scenarios {
  set_time_limit(5m)
  two_worlds.run(
    play,
    worlds => {
      (dana, (ann, ann_id), bo) = (dispatcher(), invited("ann"), joined("bo"))
      trip = post(dana)
      accept(dana, [offer(ann, trip, terms("Juice"))])
      peas = offer(ann, trip, terms("Peas", pallets: 9, low: -25, high: -18))
      _ = worlds.secretly(
        owner: dana,
        outsiders: [bo, anonymous()],
        () => dana.post_call(Server.people.set_disabled(ann_id, true)),
      )
      pry(bo, trip, target: peas.id)
      expect anonymous().send(Server.account.sign_in("ann@example.com", "a-bad-guess")) fails e
        and e.message == "Those details don't match an account."
    },
    except: ["POST /_calls/account/sign_in"],
  )
}

// The proofs in secrecy.stet give both states the same new ids, so only this would see one that
// counts the offers.
test "a shipper can't tell whether another has made an offer" with scenarios {
  set_time_limit(5m)
  two_worlds.run(play, worlds => {
    (trip, ann, bo) = (post(dispatcher()), joined("ann"), joined("bo"))
    seen = journey(ann, trip)
    _ = worlds.secretly(
      owner: ann,
      outsiders: [bo, anonymous()],
      () => ann.post_call(Server.offers.make(seen, terms("Peas"))),
    )
    pry(bo, trip)
  })
}

// Looks for room with each odor, and makes an offer that gives off odors, any of which may clash
// with a secret. Then it guesses the terms of `target`, or else of its own offer, in each call that
// compares them. Last, it changes its own.
fn pry(outsider: TestClient, trip: Str, target: Str? = none) {
  for odor in Odor.all {
    expect with_room(outsider, wanted("", "", odor: odor)) == [trip]
  }

  guessed = terms("Peas", pallets: 9, low: -25, high: -18)
  own = offer(outsider, trip, terms("Onions", odor: :gives))
  guess = Offer { id: target else own.id, terms: guessed, status: :waiting }
  _ = outsider.post_call(revising(outsider, trip, guess, own.terms))
  _ = outsider.post_call(Server.offers.withdraw(Seen.of(guess)))
  _ = outsider.post_call(Server.decisions.accept(Seen.of([copy guess])))
  _ = outsider.post_call(Server.decisions.decline(Seen.of(guess), :fit))
  _ = outsider.post_call(Server.decisions.take_off(Seen.of(guess)))
  commitment = Commitment { id: trip, plan: plan(), aboard: [Offer { ..guess, status: :accepted }] }
  _ = outsider.post_call(Server.trips.cancel(Seen.of(commitment)))
  revise(outsider, trip, own, terms("Garlic", odor: :gives))
}

// List what a lower role may use after `except`, so that a route that's added later is refused too.
const only_for_admins = """
  /_calls/people/* except /_calls/people/list /_calls/people/invite /_calls/people/withdraw
  /_calls/people/set_disabled
  """

// This is called for each of two users, on one server. If the test can't make an export work, it
// prints a line to add here, and a release waits for that.
fn set_up_users(name: Str) -> Customer {
  (user, signed_out, admin) = (joined(name), joined("old-{name}"), signed_in("admin"))
  expect signed_out.post("/_calls/sign_out", "").status() == 204
  ((clerk, _), (leaver, leaver_id)) =
    (invited("clerk-{name}", :dispatcher), invited("left-{name}", :dispatcher))
  trip = post(clerk, plan_with_stops())
  milk = offer(user, trip, terms("Milk"))
  cream = terms(Goods.of("Cream of {name}") else panic("that's short enough"))
  revise(user, trip, milk, cream)
  for odor in [Odor.gives, Odor.absorbs, Odor.both] {
    revise(user, trip, offer(user, trip, cream), terms("Leeks", odor: odor))
    _ = offer(user, trip, riding(reno, denver, terms("Leeks", odor: odor)))
  }

  accept(clerk, [offer(user, trip, cream)])
  _ = offer(user, trip, cream)
  Customer {
    people: [user],
    staff: [copy admin, copy clerk],  // They may see every user's data.
    staff_only: [
      "/_calls/people/*", "/_calls/trips/post", "/_calls/trips/update", "/_calls/trips/cancel",
      "/_calls/decisions/*", "/_calls/history/past_trips",
    ],
    refused: [(signed_out, "/_calls/account/my_name"), (clerk, only_for_admins)],
    leavers: [(leaver, admin.new_call(Server.people.set_disabled(leaver_id, true)))],
  }
}
