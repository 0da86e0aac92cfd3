// The file that the Finalists tab downloads.
import test_tabs { open_tab }
import ./steps { correct, download_file, rows_of, show, star, store_finalists }

with test_tabs

test "the file has the same figures as the comparison" {
  tab = open_tab("/")
  star(tab, "Main St & Fir Ave", "261 + 262 + 263 + 264")
  show(tab, "Finalists (1)")
  expect rows_of(download_file(tab))[1] == [
    "A",
    "Main St & Fir Ave, SW",
    "Parcels 261 + 262 + 263 + 264",
    "5.42",
    "1.85",
    "0.00",
    "0.00",
    "1",
    "1058000",
    "1277",
    "Tansy County; Parks District",
  ]
}

test "the file keeps a name's accents and quotes, and runs none as a formula" {
  set_time_limit(120s)
  tab = open_tab("/")
  store_finalists(tab, ["89 + 90"])
  for (name, cell, is_marked) in [
    (`=Bell, "Jr"`, `'=Bell, "Jr"; Parks District`, false),
    ("R. Peña", "R. Peña; Parks District", true),
  ] {
    correct(tab, 89, name)
    show(tab, "Finalists")
    file = download_file(tab)
    expect rows_of(file)[1..].map(row => row[10]) == [cell]
    expect file.body.starts_with("\u{feff}") == is_marked
    show(tab, "Map")
  }
}
