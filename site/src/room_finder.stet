// The board's "Find room for a load".
import editing { Draft }
import widgets/dialog
import ../../share/wording
import ../../src/room_search { Wanted }
import ./form_parts { FormButtons, OdorChoice, RangeFields }
import ./formats
import ./layout { Field }

// The form starts from `current`, if the board is already narrowed to a load.
pub view FindRoomDialog(current: Wanted?, on.find: Wanted, on.close) {
  var draft = Draft<Wanted>.blank().preset((edit new) => {
    if current is some(wanted) { new.set(wanted) }
  })

  <dialog.Dialog class="form-dialog" aria-label="Find room" on.close={on.close()}>
    <form
      edits={edit @draft}
      key={1}
      on.submit={
        await on.find(form)
        on.close()
      }
    >
      <h2>"Find room for a load"</h2>
      <div class="fields">
        <Field label="From" placeholder="Blank for the origin" value={edit @draft.from} autofocus/>
        <Field label="To" placeholder="Blank for the destination" value={edit @draft.to}/>
        <Field label="Pallets" inputmode="numeric" value={edit @draft.pallets} required/>
      </div>
      <RangeFields legend="Safe temperature range" range={edit @draft.range}/>
      <OdorChoice legend="Odors" odor={edit @draft.odor}/>
      <FormButtons submit="Find room" on.cancel={on.close()}/>
    </form>
  </dialog.Dialog>
}

// Says what the board is narrowed to, under the headline that it is given.
pub view RoomSummary(wanted: Wanted, is_dispatcher: Bool, children: view(), on.clear) {
  <div class="room-summary">
    <div>
      <h2 aria-live="polite">children()</h2>
      <p>{describe(wanted)}</p>
      <small class="muted">
        if is_dispatcher {
          "Waiting offers take no room."
        } else {
          "A dispatcher still decides. Other shippers' odors aren't counted here, and may rule a trip out."
        }
      </small>
    </div>
    <button on.click={on.clear()}>"Clear"</button>
  </div>
}

// `listed` is how many of those with room are left by the search by place.
pub fn headline(with_room: Int, listed: Int) -> Text {
  if with_room == 0 { return "No trip has room" }
  trips = with_room.with_noun("trip", "trips")
  if listed == with_room {
    "Listing {trips} with room"
  } else {
    "Listing {listed} of {trips} with room"
  }
}

fn describe(wanted: Wanted) -> Text {
  (from, to) = (quoted(wanted.from) else "the origin", quoted(wanted.to) else "the destination")
  odor = if wanted.odor is :neutral { "No odor" } else { formats.odor(wanted.odor) }
  "{wanted.pallets.with_noun("pallet", "pallets")} at {wording.range(wanted.range)}, from {from} to {to}. {odor}."
}

fn quoted(typed: Str) -> Text? {
  if typed.is_blank() { none } else { "“{wording.inline(typed.trim())}”" }
}
