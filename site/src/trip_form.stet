// The dialogs in which a dispatcher posts a trip and edits one.
import editing { Draft }
import icons { Icon }
import router
import widgets/dialog
import ../../share/reefer
import ../../src/trips { Plan }
import ./form_parts { FormButtons, OdorChoice, RangeFields }
import ./gauges
import ./layout { Field }

pub view NewTripDialog(on.close) {
  var draft = Draft<Plan>.blank().preset((edit new) => {
    new.trailer.range.set(gauges.full_scale)
    new.trailer.odor.set(:neutral)
  })

  <dialog.Dialog class="form-dialog" aria-label="Post a trip" on.close={on.close()}>
    <form
      edits={edit @draft}
      key={1}
      on.submit={
        id = await Server.trips.post(form)
        router.push("/trips/{id}")
      }
    >
      <h2>"Post a trip"</h2>
      <PlanFields plan={edit @draft}/>
      <FormButtons submit="Post trip" on.cancel={on.close()}/>
    </form>
  </dialog.Dialog>
}

pub view EditTripDialog(id: Text, plan: Plan, on.close) {
  var draft = Draft.of(plan)

  <dialog.Dialog class="form-dialog" aria-label="Edit this trip" on.close={on.close()}>
    <form
      edits={edit @draft}
      key={id}
      on.submit={
        await Server.trips.update(id, form)
        on.close()
      }
    >
      <h2>"Edit this trip"</h2>
      <PlanFields plan={edit @draft}/>
      <FormButtons submit="Save" on.cancel={on.close()}/>
    </form>
  </dialog.Dialog>
}

view PlanFields(edit plan: Draft<Plan>) {
  <div class="fields">
    <Field label="From" value={edit @plan.origin} required autofocus/>
    <Field label="To" value={edit @plan.destination} required/>
    <Field label="Leaves" type="datetime-local" value={edit @plan.departs} required/>
    <Field
      label="Spare pallet spaces"
      inputmode="numeric"
      value={edit @plan.trailer.spaces}
      required
    />
  </div>
  <StopFields plan={edit @plan}/>
  <RangeFields
    legend="What the trailer and your own freight allow"
    range={edit @plan.trailer.range}
  />
  <OdorChoice legend="Your own freight on this trip" odor={edit @plan.trailer.odor}/>
  <label>"Note for shippers" <textarea value={edit @plan.note}></textarea></label>
}

view StopFields(edit plan: Draft<Plan>) {
  <fieldset>
    <legend>"Stops on the way"</legend>
    for i, _ in @plan.stops key i {
      <div class="stop">
        <Field label="Stop {i + 1}" value={edit @plan.stops[i].place} required/>
        <Field
          label="Leaves stop {i + 1}"
          type="datetime-local"
          value={edit @plan.stops[i].departs}
          required
        />

        // The next row moves up under the pointer, and a double click mustn't take that too.
        <button
          type="button"
          class="ghost icon"
          aria-label="Remove stop {i + 1}"
          on.click={if event.click_count < 2 { _ = @plan.stops.remove(i) }}
        >
          <Icon name={icons.x}/>
        </button>
      </div>
    }
    if @plan.stops.size < reefer.max_stops {
      <div class="row">
        <button type="button" class="small" on.click={_ = @plan.stops.add()}>
          <Icon name={icons.plus}/>"Add a stop"
        </button>
      </div>
    }
  </fieldset>
}
