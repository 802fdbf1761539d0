// A shipper's offers on every trip.
import fields
import extra/data_table { DataTable }
import ../../share/reefer { Stretch }
import ../../share/wording
import ../../src/history { OwnLoad }
import ../../src/trips { Dollars, Plan }
import ./formats
import ./layout { Shell }
import ./load_rows { Standing, StandingBadge }
import ./names { Name, Route }

data Row {
  id: Text,
  trip_id: Text,
  goods: Text,
  route: Text,  // for sorting and searching
  plan: Plan,
  stretch: Stretch,
  departs: Moment,
  off_by: Moment?,
  standing: Standing,
  safe_range: Text,
  trailer_range: Text,
  pallets: Int,
  price: Dollars,
}

Row is fields.Fields

fn row_of(own: OwnLoad) -> Row {
  terms = own.offer.terms
  stretch = terms.load.stretch
  standing = load_rows.standing(own.offer.status, own.stage)
  Row {
    id: own.offer.id,
    trip_id: own.trip_id,
    goods: terms.goods,
    route: "{own.plan.name_of(stretch.gets_on)} → {own.plan.name_of(stretch.gets_off)}",
    plan: own.plan,
    stretch,
    departs: own.plan.time_at(stretch.gets_on)
      else panic("a load gets on at one of its trip's places"),
    off_by: own.plan.time_at(stretch.gets_off),
    standing,
    safe_range: wording.range(terms.load.range),
    trailer_range: if standing is :accepted | :shipped { wording.range(own.range) } else { "–" },
    pallets: terms.load.pallets,
    price: terms.price,
  }
}

view LoadsScreen() at "/loads" in Shell {
  live loads = await Server.history.my_loads()
  live standings =
    Standing.all.map(it => data_table.FilterOption { value: it.name, label: it.label })
  live columns = [
    data_table.column("goods", "Goods"),
    data_table.column("route", "Route"),
    data_table.column("departs", "Leaves", searchable: false),
    data_table.column("standing", "Status", options: @standings, searchable: false),
    data_table.column("safe_range", "Safe range", sortable: false, searchable: false),
    data_table.column("trailer_range", "Trailer kept at", sortable: false, searchable: false),
    data_table.column("pallets", "Pallets", searchable: false),
    data_table.column("price", "Price", searchable: false),
  ]
  live table =
    data_table.table(@loads.map(row_of), row => row.id, @columns, default_sort: "-departs")

  <title>"My loads · Cold Enough"</title>
  <h1>"My loads"</h1>
  if @loads.is_empty() {
    <p class="empty">
      <span>"You haven't offered a load yet. " <a href="/">"Find a trip on the board."</a></span>
    </p>
  } else {
    <DataTable table={@table} label="My loads">
      view cell(row, field) {
        match field {
          "goods" => <a class="row-link" href="/trips/{row.trip_id}"><Name typed={row.goods}/></a>
          "route" => <Route plan={row.plan} stretch={row.stretch}/>
          "departs" => <span class="lines">
            "{formats.departure(row.departs)}"
            if row.off_by is some(at) {
              <small class="muted">"Off by {formats.departure(at)}"</small>
            }
          </span>
          "standing" => <StandingBadge shown={row.standing}/>
          "price" => "{formats.money(row.price)}"
          else => "{@table.cell_text(row, field)}"
        }
      }
    </DataTable>
  }
}
