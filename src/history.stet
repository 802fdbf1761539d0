// Lists that go beyond the open trips.
import text_search
import extra/data_table { Query, ServerPage }
import server/backend { Now, User }
import ../share/reefer { Range }
import ./access
import ./offers { Offer }
import ./state { State }
import ./trips { Plan, Stage, TripCard }

// `range` is what everything on board that trip shares.
pub data OwnLoad { offer: Offer, trip_id: Text, plan: Plan, stage: Stage, range: Range }

// Every offer that this user has made, oldest first.
export query my_loads(user: User, db: State, now: Now) -> List<OwnLoad> {
  access.own_offers(db, user).map(((id, saved)) => {
    trip = db.trips.get(saved.trip_id) else panic("a trip is never removed")
    OwnLoad {
      offer: offers.shown(db, user, id, saved),
      trip_id: saved.trip_id,
      plan: trip.plan,
      stage: trips.stage(trip, now),
      range: trip.room().range,
    }
  })
}

// One page of the trips that have left or been canceled, latest first.
export query past_trips(user: User, db: State, now: Now, query: Query) -> ServerPage<TripCard> {
  words = query.search_words()
  var found = access.closed_trips(db, user, now)
  found.retain(((_, trip)) => {
    places = "{trip.plan.origin} {trip.plan.via()} {trip.plan.destination}"
    words.all(word => text_search.contains(places, word))
  })

  found.sort_by(((_, trip)) => trip.plan.departs)
  found.reverse()

  page = query.page_of(found)
  rows = page.rows.map(((id, trip)) => trips.card(db, user, now, id, trip))
  ServerPage { rows, total: page.total, query: page.query }
}
