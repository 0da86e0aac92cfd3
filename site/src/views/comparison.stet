// The table that compares the finalists.
import fields
import icons { Icon }
import extra/data_table
import ../land/parcel { Acres }
import ../rules/sites { Measure, Site }
import ../state/shortlist { Finalist }
import ./spreadsheet
import ./wording

// The table sorts by these fields. `padded` is the letter with spaces before it, so that Z comes
// before AA.
data Row {
  letter: Text,
  padded: Text,
  usable: Acres,
  buildings: Int,
  value: Int,
  owners: Int,
  frontage: Int,
}

Row is fields.Fields

live rivals = shortlist.compared.map(finalist => finalist.site)

fn row_of(finalist: Finalist) -> Row {
  Site { land, buildings, value, owners, frontage, .. } = finalist.site
  Row {
    letter: finalist.letter,
    padded: finalist.letter.pad_start(4),
    usable: land.usable,
    buildings,
    value,
    owners: owners.size,
    frontage,
  }
}

pub view Comparison() {
  live columns = [
    data_table.column("padded", "Finalist", width: 330, cell_class: "wrap"),
    data_table.column("usable", "Usable area"),
    data_table.column("buildings", "Buildings displaced"),
    data_table.column("value", "Assessed value"),
    data_table.column("owners", "Owners", width: 110),
    data_table.column("frontage", "Frontage", width: 120),
  ]
  live table =
    data_table.table(shortlist.compared.map(row_of), row => row.letter, @columns, is_paged: false)

  <section class="comparison">
    <header>
      <div>
        <h2>"How they compare"</h2>
        <p class="muted">
          if @rivals.size == 1 {
            "Star another site to compare with this one."
          } else {
            "The best by each of the three measures has a check mark."
          }
        </p>
      </div>
      <button on.click={spreadsheet.download(shortlist.compared)}>
        <Icon name={icons.download}/>"Download as CSV"
      </button>
    </header>
    <data_table.Table table={@table} label="Finalists">
      view cell(row, field) {
        if shortlist.compared.first_where(it => it.letter == row.letter) is some(finalist) {
          <Cell finalist={finalist} field={field}/>
        }
      }
    </data_table.Table>
  </section>
}

view Cell(finalist: Finalist, field: Str) {
  site = finalist.site

  match field {
    "usable" => <Bar site={site} measure={:usable} text="{site.land.usable} ac"/>
    "buildings" => <Bar site={site} measure={:buildings} text="{site.buildings}"/>
    "value" => <Bar site={site} measure={:value} text={wording.dollars(site.value)}/>
    "owners" => "{site.owners.size}"
    "frontage" => "{wording.feet(site.frontage)}"
    else => <Name finalist={finalist}/>
  }
}

view Name(finalist: Finalist) {
  <div class="name">
    <span class="finalist-letter">{finalist.letter}</span>
    <div>
      <strong>{finalist.name}</strong>
      <small class="muted">{wording.parcel_numbers(finalist.site.parcels)}</small>
      if shortlist.compared.first_where(other => other.site.beats(finalist.site)) is some(better) {
        <small class="beaten">"{better.letter} is as good or better on all three"</small>
      }
    </div>
  </div>
}

view Bar(site: Site, measure: Measure, text: Str) {
  live largest = @rivals.map(other => other.amount(measure)).max() else 0
  live percent = if @largest == 0 { 0 } else { site.amount(measure) * 100 / @largest }
  live is_best = @rivals.size > 1 and site.is_best(measure, @rivals)

  <div class="measure" class.best={@is_best}>
    <span class="amount">
      if @is_best {
        <span role="img" aria-label="Best"><Icon name={icons.check}/></span>
      }
      {text}
    </span>
    <span class="track"><span class="bar" style.width="{@percent}%"></span></span>
  </div>
}
