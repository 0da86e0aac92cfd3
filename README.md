# Sites From Neighboring Parcels

This page helps a planner find a school site in Tansy Ford, a made-up town of 487 parcels. One parcel is rarely enough, so it also finds groups of up to four adjoining parcels that meet the planner's needs, and compares the ones that the planner stars.

It has no server. It's written in Stet, whose pages are experimental, and it has only been tried in Chromium.

    stet run --watch    # serves the page at the address that it prints, with Node 22.15 or later
    stet prove          # proves the claims
    stet test           # runs the tests, some of them in Chromium

## An example

1. **Set the needs.** A fresh page is set for Elementary, which is 5.00 acres, 400 feet of frontage, at most 2 owners, and residential or civic land. It lists "33 sites in 9 locations". Type `5.50` as the usable acres and press Enter, and it lists "23 sites in 6 locations".
2. **Open the first location,** Orchard St & Dogwood Ave, SE. It has 3 overlapping sites. Click the star beside Parcels 89 + 90, and then "All locations".
3. **Open the second,** Willow St & Grove Ave, SW, and star Parcels 463 + 466 + 467.
4. **Open the Finalists tab.** The best by each of the three measures has a check mark.

| Finalist | Usable area | Buildings displaced | Assessed value | Owners | Frontage |
|-|-|-|-|-|-|
| A, Parcels 89 + 90 | 5.52 ac | ✓ 0 | ✓ $506,000 | 2 | 1,704 ft |
| B, Parcels 463 + 466 + 467 | ✓ 6.38 ac | 1 | $1,304,000 | 1 | 1,968 ft |

Their plans are below the table, at one scale. B's shows 7.30 acres less 0.92 of protected strips, and warns "In 2 pieces, the largest 3.47 ac". You can print the tab, or download it as CSV.

## What's proved, and what's only tested

The main rules of the search, the offers, the comparison, the corrections and the finalists' letters are proved. Measuring the land is only tested, and so is all that the page draws, words, saves and downloads. Below, **a rule that's proved is marked "Proved", and every other is only tested.**

The proofs hold for any town, any needs and any corrected owners. They start from each parcel's outline, deed and rounded figures, which include its patches and what those touch, and they end at the values that the rules return. They say that an answer is right, and not that there always is one, since a sum that overflowed would stop with an error. They take these on trust:

- **The measuring is right.** It uses floats. Land and frontage are tested on hand-worked shapes and by a second method on the town, and land under random floods and strips too. Patches are tested on hand-worked shapes, against a walk over squares, and by counting points on the town.
- **No parcel overlaps another,** or some land would count twice. The town is sampled every twenty feet, and no two of its boundaries cross.
- **The right names are matched as one owner,** and the roll spells each owner one way. Tests type and save names in several scripts, in random capitals and among random punctuation and unseen characters.
- **The page gives the rules the right things, and shows their answers.** That means the current needs, the corrected town, the chosen order, all the groups when it looks for offers, and just the finalists that are sites when it compares. Page tests read back its figures, lists, drawings and file. Two tabs also star, remove, undo, correct and reload at random, beside a plain model and a slow search.

A few things are checked as the page runs, whether they're typed, saved or offered. A needed area or frontage is never negative, a buyer's name is never blank or too long, and a listed location has a site. The build checks that a parcel's patches never add up to more acres or feet than it has. In another town, rounding could very rarely break that, and the build would then stop.

## The rules

### The needs

- The needs are usable acres, street frontage, whether those have to be in one piece, the most owners, zoning, and any parcels that are ruled out. On a phone they fold into a summary, which names "In one piece" while it's on.
- Acres are 0 or more, with at most two decimals, and feet are 0 or more and whole. A number that's refused gets a notice that says so.
- "In one piece" is off at first. The school buttons neither change it nor depend on it.

### Measuring a parcel

- Its usable land is what's left after flood land and protected strips. Land that's both is subtracted once, as flood land.
- Its frontage is all of its boundary that's along streets, on usable land or not. Frontage never has to be continuous, or on one street.
- Its area is taken to the nearest square foot and then down to a hundredth of an acre, and its frontage down to a foot. Sums use those figures, so they add up by hand and err on the safe side.
- So a group can lose almost 0.04 acres or 4 feet. With "In one piece" off, that changes nothing for the three schools. But for an elementary school with four owners it misses 8 of 283 sites, and lists 4 groups that have a parcel to spare. For one, 115 + 117 + 119 has 5.003 acres, but counts as 4.99.

### Sites

- **Proved:** Two parcels are each other's neighbors exactly when their outlines run together for more than a point. So neither touching at a corner nor facing across a street counts.
- **Proved:** A group meets the needs exactly when it has enough land, every parcel is in an allowed zone and isn't ruled out, and it has few enough owners. An owner of several parcels counts once.
- **Proved:** With "In one piece" off, its land is enough when its parcels' usable areas and frontages add up to the needs.
- **Proved:** A group is listed as a site, once, exactly when it has one to four parcels that are connected by shared edges, it meets the needs, and no smaller connected part of it does. Any connected group of up to four that meets the needs is a site or has one within it.
- **Proved:** A site's land, frontage, buildings and value are the totals of its parcels', except as the next section says. It names each owner once, and never has less than was asked for.
- A parcel may be in a site just to join the others, as in 3 of a middle school's 32 sites.
- Every building counts as displaced, since the town would buy it. That includes the 45 that are wholly on flood land.

### Land in one piece

Flood land and strips may cut a parcel's usable land into **patches**. A patch's frontage is the part of its edge that's along a street. Its figures are rounded as a parcel's are, and one under 0.01 acres is ignored. Patches touch where they share an edge, however short, but not at a point. The cuts are exact, so no tolerance decides that.

- **Proved:** A group's **pieces** are its own patches, joined as far as they touch, and never through land outside it. None is missed or counted twice. Each has the sums of its patches' acres and feet, and never more than the group's totals. A group with no patch has one piece of 0 acres and 0 feet.
- **Proved:** With "In one piece" on, a group's land is enough only if one piece has both the acres and the frontage. That goes for its smaller parts too, so new sites may appear.
- **Proved:** The site's usable area and frontage are then those of the largest such piece, or of two that tie, the one with more frontage. The rest of its usable total is cut off, and that's never negative.
- The lists, their order, the comparison and the file all use those figures. "Cut off" is a line of the subtraction, and has its own look on the map and the plans. Because patches are rounded, a little may be cut off even from a site with one piece.
- With the checkbox off, a site with several pieces says so under its subtraction, as B does above. Its frontage may mislead too: 292 + 294 + 295 meets a middle school's 700 feet, though only 643 of its 838 are along its piece.
- **A piece may have any shape, or a narrow neck,** as 447 + 448 + 449 + 453 has. Nothing checks that a school would fit, so look at its plan.

### Locations

- **Proved:** Two sites are in one location exactly when a chain of overlapping sites links them. No site is lost or added, and a location has just its sites' parcels.
- **Proved:** A location's sites go by the chosen measure, and the locations by their best sites. Neither list loses anything, or puts a row above one that beats it.
- A location opens from the list or the map, and Escape goes back. Each site shows how its usable area is worked out.
- A location is named for the nearest street corner on its block, so two on one block may share a name.

### When nothing qualifies

- **Proved:** Each change that's offered alters one need, and lets some group qualify. If changing one need would do, that's offered, once. An area, a frontage, a number of owners or a choice of zones gives up no more than it has to.
- So with "In one piece" on, "Settle for" offers the most that a piece has while the other needs are met, and "Allow land in pieces" is offered just when turning it off would find something.
- The offer to allow ruled-out parcels allows them all, even if one would do.

### Parcels

- A click on a parcel opens its card, or first its location if it's in a site. The card has its record, its neighbors and what the search made of it, and can rule it out or correct its owner. The Parcels tab searches, filters and sorts them all.
- A card that has just opened doesn't hide its parcel, in any window from 390 px wide. It sits at the foot of the list and never over the map. In a low window it leaves little or none of the list, and scrolls.
- If the parcel is out of the map's frame or near its edge, the map moves or zooms out to show all of it, and a page that's taller than the window scrolls to the map. You can then drag or zoom it out of view.
- The zoom buttons are beside the legend, so they cover no parcel or pin.

### Owners

The assessor's roll runs behind, so a card has an "Owner" field for the buyer's name. The buyer may be a stranger, or may already have land in town.

- Enter, or leaving the field, saves the name. Escape doesn't cancel what's being typed, and a reload loses it.
- Spaces around a name are dropped, and those within it become single. If it then has over 60 characters, or no letter or digit that can be seen, the owner stays as it was, and a notice says "Enter a name of 1 to 60 characters."
- **An owner is a name,** so two people with one name count as one. Names match when the letters and digits that can be seen in them are the same, apart from capitals. Accents count, however they were typed, and an apostrophe is punctuation, even the ʼ that Unicode calls a letter. So "b rossi" is B. Rossi and "J. Ames" is "James", but Núñez isn't Nunez, and "Tanaka and Sons" isn't "Tanaka & Sons".
- Nothing warns of a near match. A letter that only looks like another is a different one, as is Turkish's ı or İ beside I.
- **Proved:** Entering a name makes it that parcel's owner, and changes nothing else about that parcel or any other. Entering the roll's own name takes the correction away, as "Restore" does.
- **Proved:** A name that matches one on the roll, or another parcel's correction, takes that spelling, so each owner has just one.
- So a spelling can't be mended while two corrections share it. Restore one of them first.
- The buyer is the owner everywhere, and nothing goes by the seller but the card's note, as in "On the roll: T. Pruitt". The Parcels tab puts "(corrected)" after the name, and its search finds that word. The list of locations says how many parcels are corrected.

### Finalists

- **Proved:** A site is the best by a measure exactly when none that it's compared with is better by it. It beats another exactly when it's better on at least one of the three measures, and worse on none.
- **Proved:** A finalist counts as a site exactly when the search lists it. Otherwise the reason is true: it isn't a connected group of up to four, or it misses just the needs that are named, or a smaller part of it is enough, as may happen when the needs are eased.
- **Proved:** The acres and feet that it lacks are counted from its totals, so its largest piece may lack far more. Its pieces are only a reason when both totals are enough and no piece is, and the figures are then its largest piece's.
- While it isn't a site, it's set aside with its reasons, of which its pieces come last. It's left out of the comparison and the file.
- A finalist has its location's name, or its own nearest corner's while it's set aside. So its name can change with the needs, even to a corner that it doesn't reach, and two files may give one letter two names.
- **Proved:** No two finalists have the same letter or the same parcels. They go in the order of their letters, and adding or removing one leaves every other its letter.
- **Proved:** A new finalist takes the letter after the highest that's been used since there were last no finalists, or else A. One that comes back with its former letter gets it if it's free, and is otherwise lettered as new.
- Only Undo asks for a former letter, so a site that's starred again is new. A finalist keeps its letter through reloads, other tabs and changes of needs, and one that's set aside still counts as a finalist. Z is followed by AA, and the table's headers can sort them another way.
- With all 487 parcels as finalists, the tab takes a second or two to open.

### Undo and clicks

- Removing a finalist, by Remove or by its star, or allowing all the parcels again, can be undone for ten seconds. The compiler checks that finalists are only removed, and offers only taken, through the actions that have the Undo. "Restore" has none.
- Each notice names what its Undo would bring back, as in "Removed A, Parcels 89 + 90". If that's a finalist again by then, Undo does nothing.
- A double click on a star or on Remove counts as one click.
- A click or a tap that leaves a field saves what was typed, and then does what its control said when it was pressed. If that control has moved or gone by the time it's let go, it may do nothing, but it never does what another said.

### The file and the printout

- The file always has a column for cut-off acres. While "In one piece" is off that's 0.00, and the file doesn't say that a site is in pieces.
- It starts with a byte-order mark if a name in it isn't ASCII, for Excel's sake, and puts a ' before a name that would run as a formula.
- Printing the Finalists tab gives the needs in words, with the zoning and any ruled-out parcels, the whole comparison, every plan with its figures, and those set aside. It takes as many sheets as it needs.
- No plan is split between two sheets. A test has no sheets, so that has only been seen by eye, in Chromium's PDFs.

### What's saved

The browser keeps three things, and other tabs show them too: the needs, the finalists and the corrected owners. Each is saved apart, so the school buttons, the offers and "Allow all" never touch a correction. If the browser can't save, a notice says so.

What was saved by hand, or by an earlier version of the page, opens like this:

- Needs from before there was "In one piece" open with it off, and a browser with no saved corrections goes by the roll.
- Finalists from before there were letters are lettered in the order that they were saved, which is how that version showed them.
- A finalist, a ruled-out parcel or a correction is passed over if it names a parcel that the town doesn't have. So is a finalist whose parcels aren't in rising order.
- **Proved:** Each saved name opens as its parcel's owner, with one spelling for each owner. One that the Owner field would refuse is passed over, and the others are kept.
- If saved names spell a stranger in two ways, the first is kept, as if they'd been entered in turn.
- If one of the three can't be read at all, as when a parcel's id is negative, all of it gives way to a fresh page's, with no notice.

**Reload any tab that still has an earlier version open,** since it saves only what it knows. One from before "In one piece" turns that off when it saves any need. One from before letters saves the finalists without them, and they're then silently lettered afresh from A.

## The code

The code is in site/src. The first three folders have no vars or views.

| Folder | What it does |
|-|-|
| land/ | It cuts and measures polygons, and has the claims about neighbors. Its lemmas are in land/proofs/. |
| town/ | It invents the town from a fixed seed as the page is built, and names its street corners. |
| rules/ | It searches and compares, and has the other rules and claims. Its lemmas are in rules/proofs/. promise.stet states the spec's rule for a site, and only the prover reads it. |
| state/ | It has what the page remembers, and what the search makes of that. It imports no view, and shows no notice. |
| map/ and views/ | They draw the page. views/wording.stet puts values into words, and views/undo.stet has the changes that offer an Undo. |

In rules/, `search` finds the groups that `groups` and `pieces` say are enough, and `clusters` gathers those that overlap. `sites` gives a group its figures, and `locations` makes each cluster a `Location`, which is what the views show. `concessions` finds the offers, `verdicts` and `shortfalls` judge a finalist, and `roster` letters it. `owner_names` says when two names are one owner, and `corrections` keeps the buyers.

Know these before you change anything:

- `town.parcels` is the roll, so whatever depends on an owner has to read `ownership.parcels`.
- Before you add a control or a list of them, read the top of views/presses.stet.
- What's saved names a parcel by its id, which is its index in the town's list and one less than its number. If you change how the town is invented, change the storage keys in state/ too.

A file's tests are in the .tests file of the same name. Page tests of a subject that spans several views are in views/, in owners, one_piece, letters, removing, ruling_out, saved, printing and in_sight. Their shared steps are in views/steps.tests, and app.tests runs the example above. The tests of layout and printing measure the page in Chromium, in windows from 390 to 2,200 px wide and at the widths of letter and A4. Those of presses use a mouse and an emulated finger.

The page uses Stet's look, data_table, zoomable, tabs, toasts, tooltips and icons. It leaves these, which might have fitted:

- **combobox's MultiSelect,** since five checkboxes fit in view, and double as the key to the map's zones.
- **combobox** for the Owner field, since it's meant to be a plain text field, and a buyer may be on no list.
- **tree_view,** since one location is open at a time, and its chosen site unfolds into a card and not into more rows.
- **panes,** since the list needs just one width, and goes under the map on a phone.
- **sortable,** since finalists are ordered by the table's headers.
- **menus and shortcuts,** since there's one plain select, and one key.
