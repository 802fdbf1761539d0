// What the server saves, and the rules that it follows. Rows are held in memory, and each change is
// synced to a log on disk before the reply is sent.
import server/members
import server/saved_state
import server/store
import ../share/reefer { Trailer }
import ./roles { Role }

// A form shows the message that follows each `where`.
pub type UserName = Text
  where not it.is_blank() and it.char_count() <= 100, "Enter a name of up to 100 characters."

pub type Place = Text
  where not it.is_blank() and it.char_count() <= 60, "Enter a place of up to 60 characters."

pub type Note = Text where it.char_count() <= 500, "Keep the note to 500 characters."

// What a dispatcher posts. Every shipper may see all of it.
pub data Plan { origin: Place, destination: Place, departs: Moment, trailer: Trailer, note: Note }

pub data Trip { plan: Plan }

pub data TripIndexes { departs: store.Index<Moment> }

pub TripIndexes is store.Indexes<Text, Trip> {
  fn add_keys(edit self, _id: Text, trip: Trip) { @departs.add(trip.plan.departs) }
}

pub type State {
  // By user id.
  pub names: store.Table<Text, UserName> = store.Table(),
  pub trips: store.Table<Text, Trip, store.InMemory, TripIndexes> = store.Table(),
}

pub State is store.Tables

pub const database = saved_state.Database<State>.new()

// Users sign in with an email address that they've shown is theirs. Their session is in a cookie.
pub const store_options: saved_state.Options = saved_state.Options {
  members: members.Options {
    token_transport: :cookie,
    names: :confirmed_emails,
    // So that an admin who leaves can be removed by another. Any admin can then demote or disable
    // the rest.
    top_role: Role.admin.rank(),
  },
}

pub State is saved_state.Stored {
  keeps_members = true
  keeps_jobs = true
  staff_role = Role.dispatcher.rank()  // The lowest rank for an export that takes `Staff`.

  // This runs after every change, whichever mutation, job or sign-up made it. If a rule is broken,
  // nothing is saved. state.tests breaks each one on purpose.
  fn rules(before: State, after: State, edit tx: saved_state.Tx) {
    // A new table won't compile until it's listed here. Give it a rule, or write `name: _`.
    State { names, trips } = after

    only_own_name = names.all_changes(before.names, (member_id, _, _) => member_id == tx.user_id)
    tx.guard_rule(
      "only staff can set someone else's name",
      only_own_name or tx.role >= Role.dispatcher.rank(),
    )

    is_dispatcher = tx.role >= Role.dispatcher.rank()
    keeps_plans = trips.all_changes(before.trips, (_, old_trip, new_trip) => {
      old_trip?.plan == new_trip?.plan
    })

    tx.guard_rule("only a dispatcher posts or edits a trip", is_dispatcher or keeps_plans)
  }
}
