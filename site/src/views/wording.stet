// How figures are written.
import ../rules/sites { Site }

pub fn dollars(amount: Int) -> Text { "${amount.with_commas()}" }
pub fn feet(length: Int) -> Text { "{length.with_commas()} ft" }
pub fn site_count(count: Int) -> Text { count.with_noun("site", "sites") }

// The three things that sites are compared by.
pub fn figures(site: Site) -> Text {
  "{site.land.usable} ac · {site.buildings.with_noun("building", "buildings")} · {dollars(site.value)}"
}

expect dollars(1_250_000) == "$1,250,000"
