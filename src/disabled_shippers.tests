// What becomes of a shipper's offers while they're disabled.
import calls { Seen }
import tasks
import server/scenarios { checkpoint, power_loss, start, wait }
import ../share/reefer { Range }
import ./account { joined }
import ./decisions
import ./fixtures {
  accept, disable, dispatcher, enable, goes_through, offer, post, revise, statuses, take_off, terms,
}
import ./main { play }
import ./people { invited }
import ./trips

const milk = terms("Milk", pallets: 4, low: 1, high: 4, price: 600)
const cheese = terms("Cheese", pallets: 2, low: 2, high: 6, price: 250)
const ice_cream = terms("Ice cream", pallets: 6, low: -25, high: -20, price: 5_000)

fn refusal_of(goods: Str) -> Text { "“{goods}” can't go on board. Its shipper is disabled." }

test "a mix with a disabled shipper's offer is refused whole, until they're enabled"
    with scenarios {
  play(() => {
    (dana, ann, (bo, bo_id)) = (dispatcher(), joined("ann"), invited("bo"))
    trip = post(dana)
    (mix, since) = ([offer(ann, trip, milk), offer(bo, trip, cheese)], checkpoint())
    disable(dana, bo_id)
    power_loss()
    start([])
    expect accept(dana, mix) fails e and e.message == refusal_of("Cheese")
    card = dana.send(Server.trips.one(trip)).trip
    expect statuses(dana, trip) == [:waiting, :waiting]
    expect card.waiting == 2 and card.spaces_left == 10
    wait(1m)
    expect since.outgoing_calls("MAIL").is_empty()

    enable(dana, bo_id)
    accept(dana, mix)
    wait(1m)
    expect since.outgoing_calls("MAIL").size == 2
  })
}

test "the refusal says that the shipper is disabled, even if the terms changed first"
    with scenarios {
  play(() => {
    (dana, (bo, bo_id)) = (dispatcher(), invited("bo"))
    trip = post(dana)
    seen = offer(bo, trip, cheese)
    revise(bo, trip, seen, terms("Cheese"))
    disable(dana, bo_id)
    expect accept(dana, [seen]) fails e and e.message == refusal_of("Cheese")
  })
}

test "a disabled shipper's load stays on board, and once it's off can only be declined"
    with scenarios {
  play(() => {
    (dana, ann, (bo, bo_id)) = (dispatcher(), joined("ann"), invited("bo"))
    trip = post(dana)
    made = offer(bo, trip, ice_cream)
    accept(dana, [made])
    disable(dana, bo_id)
    card = dana.send(Server.trips.one(trip)).trip
    expect card.range == Range { low: -25, high: -20 }
    expect card.spaces_left == 4 and card.booked == 5_000
    expect not goes_through(() => accept(dana, [offer(ann, trip, milk)]))
    accept(dana, [offer(ann, trip, terms("Peas", low: -25, high: -18))])

    take_off(dana, made)
    expect accept(dana, [made]) fails e and e.message == refusal_of("Ice cream")
    dana.send(Server.decisions.decline(Seen.of(made), :other))
    expect statuses(dana, trip) == [:declined(:other), :waiting, :accepted]
  })
}

test "a load that's accepted as its shipper is disabled only goes on if that came first"
    with scenarios {
  set_time_limit(2m)
  play(() => {
    (dana, dev, (bo, bo_id)) = (dispatcher("dana"), dispatcher("dev"), invited("bo"))
    trip = post(dana)
    made = offer(bo, trip, cheese)
    (is_accepted, once_disabled) = simulate(
      only: [],
      () => tasks.all(
        () => goes_through(() => accept(dana, [made])),
        () => {
          disable(dev, bo_id)
          statuses(dev, trip)
        },
      ),
    )

    // Nothing goes on board after the disabling has been answered.
    if is_accepted {
      expect once_disabled == [:accepted] and statuses(dev, trip) == [:accepted]
    } else {
      expect once_disabled == [:waiting] and statuses(dev, trip) == [:waiting]
    }
  })
}
