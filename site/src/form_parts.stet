// The fields that the forms for a trip, an offer and a search for room have in common.
import editing { Draft }
import ../../share/reefer { Degrees, Odor, Range }
import ../../share/wording
import ./formats
import ./layout { Field }

table Preset | label: Str | range: Range {
  frozen     | "Frozen"   | Range { low: -25, high: -18 }
  chilled    | "Chilled"  | Range { low: 0, high: 4 }
  cool       | "Cool"     | Range { low: 10, high: 15 }
}

pub view RangeFields(legend: Str, edit range: Draft<Range>) {
  <fieldset form-part={edit @range}>
    <legend>{legend}</legend>
    <div class="fields">
      <DegreesField label="Lowest (°C)" degrees={edit @range.low}/>
      <DegreesField label="Highest (°C)" degrees={edit @range.high}/>
    </div>
    <div class="row presets">
      for preset in Preset.all {
        <button
          type="button"
          class="small"
          aria-pressed={@range.value() == preset.range}
          on.click={@range.set(preset.range)}
        >
          {preset.label}
        </button>
      }
    </div>
  </fieldset>
}

// This stands in for text that can't be read as a temperature. The form then refuses it with the
// message of `Degrees`, and not its own "Enter a whole number."
const out_of_range = reefer.warmest + 1

// This is a plain text field. One of type "number" drops what it doesn't know, such as a true
// minus, and an `inputmode` would give some phones a keypad that has no minus.
view DegreesField(label: Str, edit degrees: Draft<Degrees>) {
  <Field
    label={label}
    form-part={edit @degrees}
    value={@degrees.text()}
    required
    on.input={match wording.read_degrees(value) {
      some(degree) => editing.enter(edit @degrees, "{degree}", shown: value)
      none if value.is_empty() => editing.enter(edit @degrees, "")
      none => editing.enter(edit @degrees, "{out_of_range}", shown: value)
    }}
  />
}

pub view OdorChoice(legend: Str, edit odor: Draft<Odor>) {
  <fieldset>
    <legend>{legend}</legend>
    <div class="row choices">
      for choice in [Odor.gives, Odor.absorbs, Odor.both, Odor.neutral] {
        <label>
          <input type="radio" value={choice.name} checked={edit @odor}/>
          {if choice is :both { "Both" } else { formats.odor(choice) }}
        </label>
      }
    </div>
    <small class="muted">
      "Onions and fish give them off. Butter and eggs absorb them. Apples do both."
    </small>
  </fieldset>
}

pub view FormButtons(submit: Str, on.cancel) {
  <footer>
    <button class="primary">{submit}</button>
    <button type="button" on.click={on.cancel()}>"Cancel"</button>
  </footer>
}
