# Sites From Neighboring Parcels

A page for finding a school site in Tansy Ford, a made-up town of 487 parcels. It subtracts flood land and protected strips from each parcel, and finds every single parcel, and every adjoining group of up to four, that meets your needs. It has no server. It's written in Stet, whose pages are experimental, and has only been tried in Chromium.

    stet run --watch    # serves the page, and needs Node 22.15 or later
    stet prove
    stet test

## Using it

1. **Set the needs** along the top: usable acres, street frontage, the most owners, and zoning. If nothing qualifies, the page offers the single changes that would find something.
2. **Open a location,** from the list or the map. A location gathers the sites that overlap, and each site shows how its usable area is worked out. Escape goes back.
3. **Click a parcel** for its record, or to rule it out. The Parcels tab searches, filters and sorts them all.
4. **Star some sites.** The Finalists tab compares them by usable area, buildings displaced and assessed value, draws them at one scale, and downloads them as CSV.

The needs, the ruled-out parcels and the finalists are kept in your browser.

## Where the spec is open

The owner may want any of these decided the other way.

- **Frontage** is the whole boundary along streets, added up. It needn't be continuous, on one street, or on usable land.
- **Usable area** is a total. A strip may cut it in two, which the map shows, and the site still qualifies.
- **Every building** on a site's parcels counts as displaced, even one on flood land.
- **A smaller part** only rules a group out if that part is itself connected. So a small parcel may be in a site just to join two others.
- **Every parcel** of a site has to be in an allowed zone. Parcels across a street from each other don't adjoin.
- **A finalist that stops being a site** when the needs change is set aside with the reason, and isn't compared until it's a site again.

Land that's both flooded and protected is subtracted once, as flood land. Each parcel's area is taken to the nearest square foot and then rounded down to a hundredth of an acre, and its frontage down to a foot. The search adds up those same figures.

## The rules, and what's proved

These are proved for any town and any needs, for calls that return.

| Rule | Where, in site/src |
|-|-|
| Two parcels are only neighbors if their outlines run together for more than a point, so a corner doesn't count. | land/geometry, land/survey |
| Every site that the search returns has one to four parcels, is connected through neighbors, and meets the needs. | rules/groups, rules/search |
| No site is returned if a smaller part of it qualifies. | rules/search |
| Given the parcels' figures and neighbors, no such site is missed, and none is returned twice. | rules/search |
| A group's list of owners has each of its owners exactly once. | rules/groups |
| Gathering loses no site and adds none, and sites that share a parcel are in the same location. | rules/locations |
| Within a location, no site comes ahead of one that's better on one measure and worse on none. | rules/sites |

The proofs and the search share one definition of "meets the needs", `Needs.are_met_by`. That it says the right thing, including its use of the list of owners, is only tested, against a separate search that tries every subset.

These are only tested too:

- That no shared edge is overlooked, and the measuring of usable land and frontage. Each is checked on hand-worked shapes, and on the town by a second method.
- That a location has only sites which a chain of overlaps links, and the order of the locations.
- A site's totals, the finalists' marks, and the changes offered when nothing qualifies.
- All that the page draws, saves and does. Page tests read back its figures, lists and drawings.

## The code

In site/src, land/ measures polygons, rules/ searches and compares, and town/ invents the town from a fixed seed as the page is built. None of those has a var or a view. state/ has what the page remembers, and map/ and views/ draw it.

What's saved names parcels by their places in the town's list. If you change how the town is invented, change the storage keys in state/ too.

The page uses Stet's look, data_table, zoomable, tabs, toasts, tooltips and icons. It leaves these, which might have fitted:

- **combobox's MultiSelect,** since five checkboxes fit in view, and double as the key to the map's zones.
- **tree_view,** since one location is open at a time, and its chosen site unfolds into a card and not into more rows.
- **panes,** since the list needs just one width, and goes under the map on a phone.
- **sortable,** since finalists are ordered by the table's headers.
- **menus and shortcuts,** since there's one plain select, and one key.
