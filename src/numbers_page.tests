// What the forms make of a temperature, or another number, that's typed or pasted.
import random
import test_tabs { BrowserTab, css }
import server/scenarios { TestClient }
import ../share/reefer { Degrees, Range }
import ../share/wording
import ./account { joined }
import ./fixtures { accept, dispatcher, offer, offers_seen_by, plan, post, terms }
import ./main { play }
import ./page_fixtures { fill_in_offer, fill_in_search, fill_in_trip }
import ./trips

type Entry = typed | pasted

fn enter(tab: BrowserTab, label: Str, text: Str, entry: Entry = :pasted) {
  tab.type(label, if entry is :typed { text } else { "" })
  if entry is :pasted { tab.paste(label, text) }
}

test "ice cream stays below zero, however its minus is written" with scenarios, test_tabs {
  set_time_limit(2m)
  (highest, entry) = (each("−20", "–20", "-20", " −20 °C"), each(Entry.pasted, :typed))
  play(() => {
    (dana, ann) = (dispatcher(), joined("ann"))
    trip = post(dana)
    accept(dana, [offer(joined("bo"), trip, terms("Wine", low: 10, high: 15))])
    tab = ann.open_tab("/trips/{trip}")
    fill_in_offer(tab, "Ice cream", range: :preset("Frozen"))
    enter(tab, "Highest (°C)", highest, entry: entry)
    tab.click("Send offer")
    expect offers_seen_by(ann, trip).map(made => made.terms.load.range)
      == [Range { low: -25, high: -20 }]
    expect tab.has_text(css(".verdict"), "It can't be accepted as things stand.")

    desk = dana.open_tab("/trips/{trip}")
    expect desk.texts(css("#blocked h3")) == ["Ice cream"]
    expect not desk.is_visible("Accept: Ice cream")
  })
}

test "what isn't a whole degree Celsius gets a message at its field, and makes no offer"
    with scenarios, test_tabs {
  set_time_limit(2m)
  highest = each("2,5", "2.5", "0 °F", "2–8")
  play(() => {
    (trip, ann) = (post(dispatcher()), joined("ann"))
    tab = ann.open_tab("/trips/{trip}")
    fill_in_offer(tab, "Ice cream", range: :preset("Frozen"))
    enter(tab, "Highest (°C)", highest)
    tab.click("Send offer")
    expect offers_seen_by(ann, trip).is_empty()
    expect tab.texts(css(".field-error")) == ["Enter a whole degree from −30 to 30."]
    expect tab.is_focused("Highest (°C)") and tab.value("Highest (°C)") == highest
  })
}

test "a temperature can't be left blank, and its field leaves a phone its whole keyboard"
    with scenarios, test_tabs {
  play(() => {
    (trip, ann) = (post(dispatcher()), joined("ann"))
    tab = ann.open_tab("/trips/{trip}")
    fill_in_offer(tab, "Ice cream", range: :preset("Frozen"))
    tab.type("Highest (°C)", "")
    tab.click("Send offer")
    expect tab.texts(css(".field-error")) == ["This is required."]
    for label in ["Lowest (°C)", "Highest (°C)"] {
      expect tab.attribute(label, "inputmode") is none and tab.attribute(label, "type") is none
    }
  })
}

test "a preset replaces temperatures that were refused" with scenarios, test_tabs {
  play(() => {
    (trip, ann) = (post(dispatcher()), joined("ann"))
    tab = ann.open_tab("/trips/{trip}")
    fill_in_offer(tab, "Wine", range: :typed("abc", ""))
    tab.click("Send offer")
    expect tab.texts(css(".fields > :first-child .field-error"))
      == ["Enter a whole degree from −30 to 30."]
    expect tab.texts(css(".fields > :last-child .field-error")) == ["This is required."]

    tab.click("Cool")
    expect tab.value("Lowest (°C)") == "10" and tab.value("Highest (°C)") == "15"
    tab.click("Send offer")
    expect tab.texts(css(".load h3, .standing, .range")) == ["Wine", "Waiting", "10 to 15 °C"]
  })
}

test "a trip is posted below zero, and found there" with scenarios, test_tabs {
  play(() => {
    dana = dispatcher()
    _ = post(dana, plan(low: 0, destination: "Boise"))
    tab = dana.open_tab("/")
    fill_in_trip(tab)
    enter(tab, "Highest (°C)", "−18")
    tab.click("Post trip")
    expect dana.send(Server.trips.upcoming())[1].range == Range { low: -30, high: -18 }

    tab.click("Board")
    fill_in_search(tab)
    enter(tab, "Lowest (°C)", "−25")
    enter(tab, "Highest (°C)", "−18")
    tab.click("Find room")
    expect tab.has_text(css(".room-summary"), "at −25 to −18 °C")
    expect tab.texts(css(".row-link")) == ["Fresno → Denver"]
  })
}

// ## Every form, and any way of writing a number

table Form | button: Str  | count_label: Str {
  offering | "Send offer" | "Pallets"
  changing | "Send offer" | "Pallets"
  posting  | "Post trip"  | "Spare pallet spaces"
  editing  | "Save"       | "Spare pallet spaces"
  finding  | "Find room"  | "Pallets"
}

data Sitting { form: Form, user: TestClient, trip: Text, tab: BrowserTab }

fn Sitting.new(form: Form) -> Sitting {
  (dana, ann) = (dispatcher(), joined("ann"))
  trip = post(dana)
  if form is :changing { _ = offer(ann, trip, terms("Milk")) }
  user = if form is :posting | :editing { dana } else { ann }
  tab = user.open_tab(if form is :posting | :finding { "/" } else { "/trips/{trip}" })
  Sitting { form, user, trip, tab }
}

// Fills in the form with the widest range, puts `text` in one field, and sends it. Returns the
// count and the range that were taken, or none if that field got a message.
fn Sitting.send(self, label: Str, text: Str, entry: Entry) -> Text? {
  match @form {
    :offering => fill_in_offer(@tab, "Ice cream", range: :preset("Frozen"))
    :changing => @tab.click("Change: Milk")
    :posting => fill_in_trip(@tab)
    :editing => @tab.click("Edit trip")
    :finding => fill_in_search(@tab)
  }

  @tab.type(@form.count_label, "2")
  @tab.type("Lowest (°C)", "-30")
  @tab.type("Highest (°C)", "30")
  before = @taken()
  enter(@tab, label, text, entry: entry)
  @tab.click(@form.button)
  if @tab.count(css("dialog form")) > 0 {
    expect @tab.count(css(".field-error")) == 1 and @tab.is_focused(label) and @taken() == before
    @tab.click("Cancel")
    return none
  }

  if @form is :posting { @tab.click("Board") }
  copy (@taken().last() else panic("the form has been sent"))
}

fn Sitting.taken(self) -> List<Text> {
  match @form {
    :offering | :changing => offers_seen_by(@user, @trip)
      .map(made => in_words(made.terms.load.pallets, made.terms.load.range))
    :posting | :editing => @user.send(Server.trips.upcoming())
      .sorted_by(card => card.id)
      .map(card => in_words(card.plan.trailer.spaces, card.plan.trailer.range))
    :finding => @tab.texts(css(".room-summary p")).map(line => Text(line.cut(',').0))
  }
}

fn in_words(count: Int, range: Range) -> Text { "{count} pallets at {wording.range(range)}" }

// Each piece comes with what it means, which is none if it makes the whole thing something else.
const signs: List<(Text, Int?)> = [
  ("", 1), ("+", 1), ("-", -1), ("‐", -1), ("‑", -1), ("−", -1), ("–", -1),
  ("—", none), ("±", none), ("<", none), ("−−", none), ("minus ", none),
]

const numerals: List<(Text, Int?)> = [
  ("0", 0), ("4", 4), ("07", 7), ("18", 18), ("30", 30), ("２５", 25),
  ("31", none), ("2,5", none), ("2.5", none), ("1 2", none), ("2–8", none), ("1e1", none),
]

const units: List<(Text, Bool)> = [
  ("", true), ("", true), ("°C", true), (" °C", true), ("\u{202f}°C", true),
  (" °F", false), ("-", false),
]

const spaces: List<Text> = ["", "", " ", "  ", "\u{a0}"]

fn pick<T: Copy>(edit rng: random.Rng, choices: [T]) -> T { copy choices[rng.below(choices.size)] }

// Returns a way of writing a temperature, and the degree that a reader would take it for.
fn random_temperature(edit rng: random.Rng) -> (Text, Degrees?) {
  ((sign, factor), (numeral, size)) = (pick(edit rng, signs), pick(edit rng, numerals))
  (unit, is_celsius) = pick(edit rng, units)
  text: Text = "{pick(edit rng, spaces)}{sign}{numeral}{unit}{pick(edit rng, spaces)}"
  match (factor, size) {
    (some(a), some(b)) if is_celsius => (text, Degrees(a * b))
    else => (text, none)
  }
}

test "every form takes a temperature as it was given, or refuses it at its field"
    with scenarios, test_tabs {
  set_time_limit(4m)
  form = Form.all[each(0..Form.all.size)]
  play(() => {
    sitting = Sitting(form)
    var rng = random.new(u64(Int(form)))
    for _ in 0..18 {
      (text, meant) = random_temperature(edit rng)
      (is_lowest, entry) = (rng.below(2) == 0, pick(edit rng, Entry.all))
      expect sitting.send(if is_lowest { "Lowest (°C)" } else { "Highest (°C)" }, text, entry)
        == meant.map(
          degree => in_words(
            2,
            if is_lowest {
              Range { low: degree, high: 30 }
            } else {
              Range { low: -30, high: degree }
            },
          )
        )
    }
  })
}

test "nor does any form take a count of pallets for another one" with scenarios, test_tabs {
  set_time_limit(2m)
  form = Form.all[each(0..Form.all.size)]
  play(() => {
    sitting = Sitting(form)
    for text in ["2,5", "2 x 3", "2–4", "−3"] {
      expect sitting.send(form.count_label, text, :pasted) is none
    }

    expect sitting.send(form.count_label, " 12 ", :pasted) == "12 pallets at −30 to 30 °C"
  })
}
