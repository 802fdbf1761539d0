// The first screen, which lists the trips that haven't left.
import locale
import ../../src/trips
import ./layout { Shell }

view Board() at "/" in Shell {
  live upcoming = await Server.trips.upcoming()

  <h1>"Spare space"</h1>
  <ul class="list">
    for trip in @upcoming {
      <li>"{trip.plan.origin} → {trip.plan.destination}, {locale.date_time(trip.plan.departs)}"</li>
    }
  </ul>
}
