// Every parcel in town, to search, filter and sort.
import fields
import extra/data_table { DataTable }
import ../land/parcel { Acres, ParcelId }
import ../state/exploring
import ../state/ownership
import ../state/results
import ../town/town
import ./wording

// A figure sorts by its number, and is searched by how it's written too.
data Row {
  id: ParcelId,
  number: Int,
  address: Text,
  owner: Text,
  zone: Text,
  area: Acres,
  usable: Acres,
  frontage: Int,
  feet: Text,
  buildings: Int,
  value: Int,
  dollars: Text,
  standing: Text,
}

Row is fields.Fields

fn row_of(id: ParcelId) -> Row {
  found = ownership.parcels[id]
  standing = results.standing_of(id)
  Row {
    id,
    number: parcel.number(id),
    address: found.deed.address,
    owner: if ownership.is_corrected(id) {
      "{found.deed.owner} (corrected)"
    } else {
      found.deed.owner
    },
    zone: found.deed.zone.label,
    area: found.land.total(),
    usable: found.land.usable,
    frontage: found.frontage,
    feet: wording.feet(found.frontage),
    buildings: found.buildings,
    value: found.deed.value,
    dollars: wording.dollars(found.deed.value),
    // With its count, each of these would be a choice of its own in the filter.
    standing: if standing is :in_groups(_) {
      "Part of a group"
    } else {
      wording.standing(standing)
    },
  }
}

// These are kept out here so that they outlast a look at the map.
var query = data_table.Query {}
live choices = data_table.column_choices()

pub view ParcelTable() {
  live columns = [
    data_table.column("number", "Parcel", width: 90),
    data_table.column("address", "Address"),
    data_table.column("owner", "Owner"),
    data_table.column("zone", "Zone", filter: true, width: 120),
    data_table.column("area", "Acres", width: 90),
    data_table.column("usable", "Usable", width: 100),
    data_table.column("frontage", "Frontage", width: 110, also_shows: ["feet"]),
    data_table.column("buildings", "Buildings", width: 110),
    data_table.column("value", "Value", width: 120, also_shows: ["dollars"]),
    data_table.column("standing", "Result", filter: true),
  ]
  live table = data_table.table(
    town.ids.map(row_of),
    row => "{row.id}",
    @columns,
    @query,
    choices: @choices,
    on.query: @query = value,
  )

  <div class="screen">
    <DataTable table={@table} label="Parcels">
      view cell(row, field) {
        match field {
          "address" => <button class="link" on.click={exploring.visit_parcel(row.id)}>
            {row.address}
          </button>
          "owner" => <span class.corrected={ownership.is_corrected(row.id)}>{row.owner}</span>
          "frontage" => "{row.feet}"
          "value" => "{row.dollars}"
          else => "{@table.cell_text(row, field)}"
        }
      }
    </DataTable>
  </div>
}
