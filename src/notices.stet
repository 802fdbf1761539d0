// Mail that tells a shipper when a dispatcher has changed where their load stands. It leaves out
// the goods and the price, which stay behind the sign-in.
import error
import json { Json }
import smtp
import time
import server/backend { Tx }
import server/jobs
import server/mail
import server/private_rows
import ../share/plans { Plan }
import ../share/reefer { Stretch }
import ../share/wording
import ./mail_settings { Mailer }
import ./state { database, Offer, State, Trip }
import ./trips

// `stop_moved` is a new time at a stop where the load gets on or off. `origin_moved` is one at the
// origin, whether or not the stops have new ones too.
pub type Cause = decided | canceled | stop_moved | origin_moved
Cause is Json { stop_moved as "rescheduled" }  // That's its name in mail that's already queued.

// Mails may go out late or out of order, so each is written as it's sent, from the offer and its
// trip as they are by then.
data Notice { offer_id: Text, cause: Cause }
Notice is Json { is_saved = true }

data Notices {}

Notices is jobs.Queue {
  name = "notices"
  Value = Notice
}

// ## Who is mailed

pub fn tell_shipper(db: State, edit tx: Tx, offer_id: Str, cause: Cause) {
  offer = db.offers.get(offer_id) else panic("the caller has found it")
  Notices {}.add(edit tx, offer.shipper_id, Notice { offer_id, cause })
}

pub fn tell_of_cancellation(db: State, edit tx: Tx, trip_id: Str) {
  tell_trip(db, edit tx, trip_id, :canceled, _ => true)
}

// Sends at most one mail for each load, however many of the trip's times an edit has changed.
pub fn tell_of_new_times(db: State, edit tx: Tx, trip_id: Str, before: Plan, after: Plan) {
  moved = after.places().filter(place => after.time_at(place) != before.time_at(place))
  if moved.has(reefer.origin) {
    // That's the last chance to withdraw any load, wherever it gets on.
    tell_trip(db, edit tx, trip_id, :origin_moved, _ => true)
  } else if not moved.is_empty() {
    tell_trip(db, edit tx, trip_id, :stop_moved, stretch => {
      moved.has(stretch.gets_on) or moved.has(stretch.gets_off)
    })
  }
}

// Tells each shipper whose load is waiting or on board, if the news concerns its two places.
fn tell_trip(db: State, edit tx: Tx, trip_id: Str, cause: Cause, concerns: fn(Stretch) -> Bool) {
  for row in db.offers.all_with_key(it => it.trip, trip_id) {
    if row.value().status is :waiting | :accepted and concerns(row.value().load.stretch) {
      tell_shipper(db, edit tx, row.key(), cause)
    }
  }
}

// ## Sending

// Sends the notices until the server stops. account_mail logs what's wrong with the settings.
pub fn send_all() {
  (mailer, site_url) = (mail_settings.mailer(), mail_settings.site_url()) catch _ { return }
  Notices {}.run_calls(database, :one_peer, job => send(mailer, site_url, job.value))
}

fn send(mailer: Mailer, site_url: Href, notice: Notice) {
  claim never uses private_rows.read_as  // So no mail has anyone's goods, price or note.

  Letter { shipper_id, subject, text } =
    write(database.state(), Clock.now(), site_url, notice.offer_id, notice.cause)
  shipper = database.members().get(shipper_id) else return
  if shipper.disabled { return }

  address = smtp.Address.parse_international(shipper.name)
    else fail jobs.give_up(error.other("the shipper's address can't be mailed"))
  message = smtp.Mail {
    sender: smtp.Mailbox { name: "Cold Enough", address: mailer.sender },
    to: [smtp.Mailbox { name: "", address }],
    subject,
    text,
  }

  with mail.Transport = mailer.relay { jobs.require_sent(mail.try_send("", message)) }
}

// ## What a mail says

// `shipper_id` is whom it's for.
pub data Letter { shipper_id: Text, subject: Text, text: Text }

pub fn write(db: State, now: Moment, site_url: Href, offer_id: Str, cause: Cause) -> Letter {
  claim db.offers.row(offer_id)?.shipper_id == result.shipper_id

  offer = db.offers.get(offer_id) else panic("an offer is never removed")
  trip = db.trips.get(offer.trip_id) else panic("a trip is never removed")
  (headline, news) = news_of(cause, offer, trip, now)
  link: Href = "{site_url}/trips/{offer.trip_id}"
  Stretch { gets_on, gets_off } = offer.load.stretch
  load: Text = "{offer.load.pallets.with_noun("pallet", "pallets")} from {trip.plan.name_of(gets_on)} to {trip.plan.name_of(gets_off)}"
  Letter {
    shipper_id: offer.shipper_id,
    subject: "{headline}: {load}",
    text: "Your offer of {load}, {times_of(offer.load.stretch, trip.plan)}:\n\n{news}\n\n{link}\n",
  }
}

// Returns a mail's headline and its news. A new time is only news while the load may still go, so
// a mail that's held up past that just says where the load stands.
fn news_of(cause: Cause, offer: Offer, trip: Trip, now: Moment) -> (Str, Text) {
  (headline, standing) = standing_of(offer, trip, now)
  may_still_go = trip.is_open(now) and offer.status is :waiting | :accepted
  stretch = offer.load.stretch
  match cause {
    :stop_moved if may_still_go => (new_time_headline(stretch), standing)
    :origin_moved if may_still_go =>
      (new_time_headline(stretch), standing + last_chance(stretch, trip.plan))
    else => (headline, standing)
  }
}

// The destination has no time, so a load that rides there only has a departure. One that gets off
// at a stop also has a time to be off by, and either may be the one that's new.
fn new_time_headline(stretch: Stretch) -> Str {
  if stretch.gets_off == reefer.destination { "New departure time" } else { "New time" }
}

// It's empty for a load that gets on at the origin, since its mail already opens with that time.
fn last_chance(stretch: Stretch, plan: Plan) -> Text {
  if stretch.gets_on == reefer.origin { return "" }
  " The trip now leaves {plan.origin} on {utc_time(plan.departs)}, which is your last chance to withdraw."
}

// Returns where the load stands, as a headline and in a sentence or two.
fn standing_of(offer: Offer, trip: Trip, now: Moment) -> (Str, Text) {
  range = wording.range(trip.room().range)
  match (offer.status, trips.stage(trip, now)) {
    (_, :canceled) => ("Trip canceled", "The trip has been canceled, so this load won't go.")
    (:accepted, :open) =>
      ("Accepted", "It's accepted. For now, the trailer will be kept at {range}.")
    (:accepted, :departed) =>
      ("Shipped", "The trip has left with it on board, to be kept at {range}.")
    (:waiting, :open) => ("Not on board", "It isn't on board, and is waiting for a decision.")
    (:waiting, :departed) => ("Not taken", "The trip has left without it.")
    (:declined(reason), _) => ("Declined", "It's declined. {reason.label()}.")
    (:withdrawn, _) => ("Withdrawn", "You've withdrawn it.")
  }
}

fn times_of(stretch: Stretch, plan: Plan) -> Text {
  leaves = plan.time_at(stretch.gets_on) else panic("a load gets on at one of its trip's places")
  match plan.time_at(stretch.gets_off) {
    some(at_stop) => "leaving {utc_time(leaves)} and off by {utc_time(at_stop)}"
    none => "leaving {utc_time(leaves)}"
  }
}

// The server doesn't know the shipper's time zone. The trip's screen does.
fn utc_time(at: Moment) -> Text {
  clock = time.time_of_day(at)
  "{time.date(at)} at {clock.hour.zero_pad(2)}:{clock.minute.zero_pad(2)} UTC"
}
