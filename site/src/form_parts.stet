// The fields that a trip's form and an offer's form have in common.
import editing { Draft }
import ../../share/reefer { Odor, Range }
import ./formats
import ./layout { Field }

table Preset | label: Str | range: Range {
  frozen     | "Frozen"   | Range { low: -25, high: -18 }
  chilled    | "Chilled"  | Range { low: 0, high: 4 }
  cool       | "Cool"     | Range { low: 10, high: 15 }
}

pub view RangeFields(legend: Str, edit range: Draft<Range>) {
  <fieldset form-part={edit @range}>
    <legend>{legend}</legend>
    <div class="fields">
      <Field label="Lowest (°C)" type="number" value={edit @range.low} required/>
      <Field label="Highest (°C)" type="number" value={edit @range.high} required/>
    </div>
    <div class="row presets">
      for preset in Preset.all {
        <button
          type="button"
          class="small"
          aria-pressed={@range.value() == preset.range}
          on.click={@range.set(preset.range)}
        >
          {preset.label}
        </button>
      }
    </div>
  </fieldset>
}

pub view OdorChoice(legend: Str, edit odor: Draft<Odor>) {
  <fieldset>
    <legend>{legend}</legend>
    <div class="row choices">
      for choice in [Odor.gives, Odor.absorbs, Odor.both, Odor.neutral] {
        <label>
          <input type="radio" value={choice.name} checked={edit @odor}/>
          {if choice is :both { "Both" } else { formats.odor(choice) }}
        </label>
      }
    </div>
    <small class="muted">
      "Onions and fish give them off. Butter and eggs absorb them. Apples do both."
    </small>
  </fieldset>
}

pub view FormButtons(submit: Str, on.cancel) {
  <footer>
    <button class="primary">{submit}</button>
    <button type="button" on.click={on.cancel()}>"Cancel"</button>
  </footer>
}
