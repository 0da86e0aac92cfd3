// The subtraction that leads to a usable area.
import ../land/parcel { Land }
import ../rules/pieces
import ../rules/sites { Site }

pub view SiteLedger(site: Site) {
  <Ledger land={site.land} shows_cut_off={site.piece is not none}/>
  if site.piece is none and site.pieces.size > 1 and pieces.largest(site.pieces) is some(largest) {
    <p class="in-pieces warning">"In {site.pieces.size} pieces, the largest {largest.acres} ac"</p>
  }
}

pub view Ledger(land: Land, shows_cut_off: Bool = false) {
  <dl class="ledger">
    <div><dt>"All land"</dt><dd>"{land.total()} ac"</dd></div>
    <div><dt class="key-flood">"Flood land"</dt><dd>"− {land.flood} ac"</dd></div>
    <div><dt class="key-strip">"Protected strips"</dt><dd>"− {land.protected} ac"</dd></div>
    if shows_cut_off {
      <div><dt class="key-cut-off">"Cut off"</dt><dd>"− {land.cut_off} ac"</dd></div>
    }
    <div class="usable"><dt>"Usable"</dt><dd>"{land.usable} ac"</dd></div>
  </dl>
}
