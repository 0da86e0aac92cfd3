// The finalists as a file for a spreadsheet.
import browser
import csv
import ../state/shortlist { Finalist }
import ./wording

pub fn download(finalists: [Finalist]) {
  var sheet = csv.Writer.for_people(',')
  sheet.write_row([
    "Finalist", "Location", "Parcels", "Usable acres", "Flood acres", "Protected acres",
    "Cut-off acres", "Buildings displaced", "Assessed dollars", "Frontage feet", "Owners",
  ])
  for finalist in finalists { sheet.write_row(cells(finalist)) }
  text = sheet.take_text()

  // Without this mark, Excel garbles a typed name that isn't ASCII.
  mark = if text.bytes.any(byte => byte > 127) { "\u{feff}" } else { "" }
  Files.download(File([mark + text], "finalists.csv"))
}

fn cells(finalist: Finalist) -> List<Text> {
  site = finalist.site
  [
    finalist.letter, finalist.name, wording.parcel_numbers(site.parcels),
    "{site.land.usable}", "{site.land.flood}", "{site.land.protected}", "{site.land.cut_off}",
    "{site.buildings}", "{site.value}", "{site.frontage}", site.owners.join("; "),
  ]
}
