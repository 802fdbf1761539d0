// Takes random steps on one trip, and compares the server with a plain model after each. The model
// tries every degree, every leg and every pair of loads, and shares no code with the server.
import random
import test_tabs { BrowserTab, css }
import server/scenarios { TestClient, wait }
import ../share/reefer { Degrees, Load, Odor, Pallets, PlaceNumber, Range, Stretch, Trailer }
import ./account { joined, signed_in }
import ./fixtures {
  accept, change_plan, decline, disable, dispatcher, enable, four_stops, offer, offers_seen_by,
  plan, plan_via, post, revise, saved_plan, statuses, take_off, terms, with_room, withdraw,
}
import ./main { play }
import ./offers { Status, Terms }
import ./people { invited }
import ./room_search { Wanted }
import ./state { Goods, Price }
import ./trips { Plan }

type Step =
  | accept
  | decline
  | take_off
  | withdraw
  | revise(Load)
  | refit(Trailer)
  | disable_bo
  | enable_bo

data Model {
  trailer: Trailer,
  stop_count: Int,
  offers: List<(Load, Status)> = [],
  is_bo_disabled: Bool = false,
}

// The first twelve seeds have no stops, and the rest have from one to four.
fn plan_for(seed: Int, spaces: Pallets) -> Plan {
  stop_count = if seed < 12 { 0 } else { 1 + (seed / 2) % 4 }
  plan_via(four_stops()[..stop_count], direct: plan(spaces: spaces))
}

// Every third offer is Bo's, and the rest are Ann's.
fn is_bos(index: Int) -> Bool { index % 3 == 1 }

fn Model.is_shipper_disabled(self, index: Int) -> Bool { @is_bo_disabled and is_bos(index) }

fn Model.is_signed_out(self, step: Step, index: Int) -> Bool {
  step is :withdraw | :revise(_) and @is_shipper_disabled(index)
}

fn Model.aboard(self) -> List<Load> {
  @offers.filter(((_, status)) => status is :accepted).map(((load, _)) => load)
}

fn Model.shared_degrees(self) -> List<Int> {
  var shared = List<Int>()
  for degree in @trailer.range.low..=@trailer.range.high {
    if @aboard().all(load => load.range.low <= degree <= load.range.high) { shared.push(degree) }
  }

  shared
}

// This drives the route, and notes the spaces that are left as the truck leaves each place.
fn Model.spaces_left(self) -> List<Int> {
  var free = Int(@trailer.spaces), by_leg = List<Int>()
  for place in 0..=@stop_count {
    for load in @aboard() {
      if load.stretch.gets_off == place { free += load.pallets }
      if load.stretch.gets_on == place { free -= load.pallets }
    }

    by_leg.push(free)
  }

  by_leg
}

fn Model.is_safe(self) -> Bool {
  goods = @aboard().map(load => (load.odor, load.stretch)) + [(@trailer.odor, reefer.whole_way)]
  for i, (source, sources_stretch) in goods {
    for j, (target, targets_stretch) in goods {
      if i == j or targets_stretch.gets_off <= sources_stretch.gets_on { continue }
      if source is :gives | :both and target is :absorbs | :both { return false }
    }
  }

  not @shared_degrees().is_empty() and @spaces_left().all(free => free >= 0)
}

// Returns none if the step should be refused.
fn Model.after(self, step: Step, index: Int) -> Model? {
  if @is_signed_out(step, index) { return none }
  var next = copy self
  match (step, @offers[index].1) {
    (:accept, :waiting) if not @is_shipper_disabled(index) => next.offers[index].1 = :accepted
    (:decline, :waiting) => next.offers[index].1 = :declined(:fit)
    (:take_off, :accepted) => next.offers[index].1 = :waiting
    (:withdraw, :waiting | :accepted) => next.offers[index].1 = :withdrawn
    (:revise(load), status) if status is not :accepted => next.offers[index] = (load, :waiting)
    (:refit(trailer), _) => next.trailer = trailer
    (:disable_bo, _) => next.is_bo_disabled = true
    (:enable_bo, _) => next.is_bo_disabled = false
    else => return none
  }

  if next.is_safe() { next } else { none }
}

// These are drawn from few values, so that they often only just fit or only just clash.
fn random_load(edit rng: random.Rng, stop_count: Int, most_pallets: Int = 4) -> Load {
  (a, b) = (rng.below(7) - 3, rng.below(7) - 3)
  range = Range { low: Degrees(min(a, b)), high: Degrees(max(a, b)) }
  pallets = Pallets(1 + rng.below(most_pallets))
  load = Load { pallets, range, odor: Odor.all[rng.below(Odor.all.size)] }
  if stop_count == 0 { return load }

  // These all share 0 °C, so that their places often decide.
  gets_on = rng.below(stop_count + 1)
  gets_off = gets_on + 1 + rng.below(stop_count + 1 - gets_on)
  Load {
    ..load,
    range: Range { low: Degrees(min(a, 0)), high: Degrees(max(b, 0)) },
    stretch: Stretch {
      gets_on: PlaceNumber(gets_on),
      gets_off: if gets_off > stop_count { reefer.destination } else { PlaceNumber(gets_off) },
    },
  }
}

fn random_step(edit rng: random.Rng, stop_count: Int) -> Step {
  match rng.below(12) {
    0 => :decline
    1 => :take_off
    2 => :withdraw
    3 | 4 => :revise(random_load(edit rng, stop_count))
    5 => {
      Load { pallets, range, odor, .. } = random_load(edit rng, stop_count, most_pallets: 9)
      :refit(Trailer { spaces: pallets, range, odor })
    }
    6 => :disable_bo
    7 => :enable_bo
    else => :accept
  }
}

// A trip on the server, with its people, and the model that it should match.
data Trial {
  dana: TestClient,
  ann: TestClient,
  bo: TestClient,
  bo_id: Text,
  trip: Text,
  model: Model,
  rng: random.Rng,
}

// Posts a trip and offers random loads for it. `terms_at` gives each one's goods and price.
fn Trial.new(seed: Int, spaces: Pallets, offer_count: Int, terms_at: fn(Int) -> Terms) -> Trial {
  ((bo, bo_id), dana, ann) = (invited("bo"), dispatcher(), joined("ann"))
  posted = plan_for(seed, spaces)
  trip = post(dana, posted)
  model = Model { trailer: posted.trailer, stop_count: posted.stops.size }
  var trial = Trial { dana, ann, bo, bo_id, trip, model, rng: random.new(u64(seed)) }
  for index in 0..offer_count {
    load = random_load(edit trial.rng, model.stop_count)
    _ = offer(trial.shipper_of(index), trip, Terms { ..terms_at(index), load })
    trial.model.offers.push((load, :waiting))
  }

  trial
}

fn Trial.shipper_of(self, index: Int) -> TestClient {
  if is_bos(index) { @bo } else { @ann }
}

// Returns a random step, and the position of the offer that it's for.
fn Trial.draw_step(edit self) -> (Step, Int) {
  (random_step(edit @rng, @model.stop_count), @rng.below(@model.offers.size))
}

// Takes a step in the model and on the server. If the model refuses it, this sends nothing, and
// returns false.
fn Trial.take_step(edit self, step: Step, index: Int) -> Bool {
  @model = @model.after(step, index) else return false
  @send_step(step, index)
  true
}

fn Trial.send_step(edit self, step: Step, index: Int) {
  (shipper, seen) = (@shipper_of(index), offers_seen_by(@dana, @trip)[index])
  match step {
    :accept => accept(@dana, [copy seen])
    :decline => decline(@dana, seen, :fit)
    :take_off => take_off(@dana, seen)
    :withdraw => withdraw(shipper, seen)
    :revise(load) => revise(shipper, @trip, seen, Terms { ..seen.terms, load })
    :refit(trailer) => change_plan(@dana, @trip, Plan { ..saved_plan(@dana, @trip), trailer })
    :disable_bo => disable(@dana, @bo_id)
    :enable_bo => {
      enable(@dana, @bo_id)
      @bo = signed_in("bo")
    }
  }
}

test "the server allows just what the model does, and shows what it has left" with scenarios {
  set_time_limit(4m)
  seed = each(0..24)
  play(() => {
    var trial = Trial(seed, spaces: 6, offer_count: 5, _ => terms("Milk"))
    for _ in 0..60 {
      (step, index) = trial.draw_step()
      if not trial.take_step(step, index) {
        expect trial.send_step(step, index) fails e
          and e.kind == if trial.model.is_signed_out(step, index) { :signed_out } else { :invalid }
      }

      Trial { dana, ann, trip, model, .. } = trial
      card = ann.send(Server.trips.one(trip)).trip
      anns = model.indexes().filter(i => not is_bos(i)).map(i => model.offers[i].1)
      expect statuses(dana, trip) == model.offers.map(((_, status)) => status)
      expect statuses(ann, trip) == anns and card.waiting == anns.count(it => it is :waiting)
      expect card.booked == state.Dollars(terms("Milk").price) * anns.count(it => it is :accepted)
      expect card.spaces_by_leg == model.spaces_left()
      expect card.spaces_left == model.spaces_left().min()
      expect card.range.low == model.shared_degrees().min()
      expect card.range.high == model.shared_degrees().max()
    }
  })
}

// ## Looking for room

// What Ann may know, which is everything but the odors of Bo's loads.
fn Model.without_bos_odors(self) -> Model {
  var known = copy self
  for index in @indexes() {
    if is_bos(index) { known.offers[index].0.odor = :neutral }
  }

  known
}

// This puts the load on board between each pair of places that matches.
fn Model.has_room_for(self, wanted: Wanted) -> Bool {
  names = ["fresno", "reno", "elko", "provo", "moab"][..@stop_count + 1].map(name => Text(name))
    + [Text("denver")]
  (from, to) = (wanted.from.trim().lower_ascii(), wanted.to.trim().lower_ascii())
  last = names.size - 1
  for on in 0..last {
    for off in on + 1..=last {
      if not (if from == "" { on == 0 } else { names[on].contains(from) }) { continue }
      if not (if to == "" { off == last } else { names[off].contains(to) }) { continue }

      gets_off = if off == last { reefer.destination } else { PlaceNumber(off) }
      stretch = Stretch { gets_on: PlaceNumber(on), gets_off }
      load = Load { pallets: wanted.pallets, range: wanted.range, odor: wanted.odor, stretch }
      if (Model { ..self, offers: @offers + [(load, Status.accepted)] }).is_safe() { return true }
    }
  }

  false
}

fn random_wanted(edit rng: random.Rng, stop_count: Int) -> Wanted {
  Load { pallets, range, odor, .. } = random_load(edit rng, stop_count)
  from = ["", " ", "o", "NO", "Reno ", "el", "v"][rng.below(7)]
  to = ["", " ", "o", "EN", " Reno", "el", "v"][rng.below(7)]
  Wanted { from, to, pallets, range, odor }
}

test "a trip is found just when the model has room, going by the odors that its user may know"
    with scenarios {
  set_time_limit(4m)
  seed = each(10..24)
  play(() => {
    var trial = Trial(seed, spaces: 8, offer_count: 5, _ => terms("Milk"))
    for _ in 0..30 {
      (step, index) = trial.draw_step()
      if not trial.take_step(step, index) { continue }
      for _ in 0..4 {
        wanted = random_wanted(edit trial.rng, trial.model.stop_count)
        Trial { dana, ann, trip, model, .. } = trial
        expect with_room(dana, wanted).has(trip) == model.has_room_for(wanted)
        expect with_room(ann, wanted).has(trip) == model.without_bos_odors().has_room_for(wanted)
      }
    }
  })
}

// ## What a dispatcher reads
// Each load is named for its position, and its price is a power of two, so no two mixes tie.

fn goods_at(index: Int) -> Goods { Goods.of("Load {index}") else panic("that's short enough") }

fn priced_by_position(index: Int) -> Terms {
  price = Price.of(state.Dollars.units(100 << index)) else panic("that's within the limit")
  terms(goods_at(index), price: price)
}

fn Model.fitting(self) -> List<Int> { @indexes().filter(i => @after(:accept, i) is not none) }

fn Model.indexes(self) -> List<Int> { List.filled_by(@offers.size, i => i) }

// Each offer pays more than all those before it together, so it's best to take the last that fits.
fn Model.best_mix(self) -> List<Int> {
  var model = copy self, chosen = List<Int>()
  for index in reverse 0..@offers.size {
    model = model.after(:accept, index) else continue
    chosen.insert(0, index)
  }

  chosen
}

fn check_desk(tab: BrowserTab, model: Model) {
  (fitting, all) = (model.fitting(), model.indexes())
  aboard = all.filter(i => model.offers[i].1 is :accepted)
  held = all.filter(i => model.offers[i].1 is :waiting and model.is_shipper_disabled(i))
  blocked =
    all.filter(i => model.offers[i].1 is :waiting and not fitting.has(i) and not held.has(i))
  closed = all.filter(i => model.offers[i].1 is :declined(_) | :withdrawn)
  for (list, indexes) in [
    ("aboard", aboard),
    ("waiting", fitting),
    ("blocked", blocked),
    ("held", held),
    ("closed", closed),
  ] {
    expect tab.texts(css("#{list} h3")) == indexes.map(i => Text(goods_at(i)))
    expect tab.count(css("#{list} .badge", text: "Shipper disabled"))
      == indexes.count(i => model.is_shipper_disabled(i) and not closed.has(i))
  }

  for row, chosen in fitting {
    next = model.after(:accept, chosen) else panic("it fits")
    shut_out = fitting.filter(other => other != chosen and next.after(:accept, other) is none)
    in_row: Text = "#waiting > ul > :nth-child({row + 1})"
    if tab.count(css("{in_row} .verdict .link")) > 0 { tab.click(css("{in_row} .verdict .link")) }
    expect names_in(tab, "{in_row} .shut-out li") == shut_out.map(i => Text(goods_at(i)))
    expect tab.texts(css("{in_row} .leaves")) == ["Leaves {next.room_in_words()}."]
  }
}

fn names_in(tab: BrowserTab, selector: Str) -> List<Text> {
  tab.texts(css(selector)).map(line => Text(line.cut(',').0))
}

fn Model.room_in_words(self) -> Text {
  degrees = @shared_degrees().map(degree => "{degree}".replace("-", "−"))
  range = if degrees.size == 1 {
    copy degrees[0]
  } else {
    "{degrees[0]} to {degrees[degrees.size - 1]}"
  }

  spaces = match @spaces_left() {
    [0] => Text("no spaces")
    [1] => Text("1 space")
    [left] => "{left} spaces"
    legs =>
      "{legs[..@stop_count].map(left => "{left}").join(", ")} and {legs[@stop_count]} spaces by leg"
  }

  "{range} °C and {spaces}"
}

test "a dispatcher's lists follow the model, and the suggested mix goes on board"
    with scenarios, test_tabs {
  set_time_limit(5m)
  seed = each(0..20)
  play(() => {
    var trial = Trial(seed, spaces: 8, offer_count: 8, priced_by_position)
    tab = trial.dana.open_tab("/trips/{trial.trip}")
    check_desk(tab, trial.model)
    var steps = List.filled_by(3, _ => trial.draw_step())
    if seed % 2 == 0 { steps.insert(1, (:disable_bo, 0)) }
    for (step, index) in steps {
      if not trial.take_step(step, index) { continue }
      tab.reload()
      check_desk(tab, trial.model)
    }

    var model = copy trial.model
    if model.fitting().size > 1 {
      mix = model.best_mix()
      expect names_in(tab, ".suggestion li") == mix.map(i => Text(goods_at(i)))
      for index in mix { model.offers[index].1 = :accepted }
      expect tab.texts(css(".suggestion p")) == ["Would leave {model.room_in_words()}."]
      tab.click("Accept this mix")
      expect statuses(trial.dana, trial.trip) == model.offers.map(((_, status)) => status)
      check_desk(tab, model)
    }
  })
}

// ## What a shipper reads

test "a shipper is reassured just when the model takes her load, leaving aside others' odors"
    with scenarios, test_tabs {
  set_time_limit(4m)
  seed = each(10..20)
  play(() => {
    var trial = Trial(seed, spaces: 12, offer_count: 9, _ => terms("Milk"))
    tab = trial.ann.open_tab("/trips/{trial.trip}")
    for _ in 0..16 {
      (step, index) = trial.draw_step()
      if not trial.take_step(step, index) { continue }
      wait(1s)
      model = trial.model
      for row, own in model.indexes().filter(i => not is_bos(i)) {
        if model.offers[own].1 is not :waiting { continue }
        said = tab.texts(css(".load:nth-child({row + 1}) .verdict")).join("")
        if model.without_bos_odors().after(:accept, own) is some(next) {
          range = next.room_in_words().cut_text(" and ").0
          expect said == "If it's accepted now, the trailer will be kept at {range}."
        } else {
          expect said.starts_with("It can't be accepted as things stand. It ")
        }
      }
    }
  })
}
