# Sites From Neighboring Parcels

A page for finding a school site in Tansy Ford, a made-up town of 487 parcels. It subtracts flood land and protected strips from each parcel, and finds every single parcel, and every adjoining group of up to four, that meets your needs. It has no server. It's written in Stet, whose pages are experimental, and has only been tried in Chromium.

    stet run --watch    # serves the page, and needs Node 22.15 or later
    stet prove
    stet test

## Using it

1. **Set the needs** along the top: usable acres, street frontage, whether those have to be in one piece, the most owners, and zoning. Acres are 0 or more, with at most two decimals, and feet are 0 or more and whole. A number that's refused gets a notice that says so. If nothing qualifies, the page offers the single changes that would find something.
2. **Open a location,** from the list or the map. A location gathers the sites that overlap, and each site shows how its usable area is worked out. Escape goes back.
3. **Click a parcel** for its record and its neighbors, to rule it out, or to correct its owner. The Parcels tab searches, filters and sorts them all.
4. **Star some sites.** The Finalists tab compares them by usable area, buildings displaced and assessed value, draws them at one scale, and downloads them as CSV.
5. **Print the Finalists tab** for the needs in words, with the zoning and any ruled-out parcels, the whole comparison, every plan with its figures, and those set aside. It takes as many sheets as it needs, and no plan is split between two.

The needs, the ruled-out parcels, the corrected owners and the finalists are kept in your browser. Removing a finalist, by Remove or by its star, or allowing all the parcels again, can be undone for ten seconds. A double click on a star or on Remove counts as one click. Each notice names what its Undo would bring back, as in "Removed A, Parcels 89 + 90".

A click or a tap that leaves a field saves what was typed, and then does what its control said when it was pressed. If that control has moved or gone by the time it's let go, it may do nothing, but it never does what another said.

A location is named for the nearest street corner on its block, so two on one block may share a name. A finalist has its location's name, and its own nearest corner's while it's set aside.

## A parcel's card

A card that has just opened doesn't hide its own parcel, in any window from 390 px wide. It sits at the foot of the list, and never over the map. The zoom buttons are beside the legend, so they cover no parcel and no pin either. If the parcel is out of the map's frame or near its edge, the map moves or zooms out to show all of it, and a page that's taller than the window scrolls to the map. You can then drag or zoom the parcel out of view. In a low window the card leaves little or none of the list, and scrolls.

## Correcting an owner

The assessor's roll runs behind, so a parcel's card has a field, "Owner", for the buyer's name. Enter, or leaving the field, saves it. A name with no letter or digit that can be seen is blank. A blank name, or one of over 60 characters, is refused with "Enter a name of 1 to 60 characters.", and the owner stays as it was.

- **The buyer is then the owner everywhere:** in the search, the offers, a site's parcels, the finalists and their reasons, the file and the Parcels tab. Nothing goes by the seller. That tab puts "(corrected)" after the name, and its search finds the word. The list of locations says how many parcels have corrected owners.
- **A correction is for that one parcel,** and changes nothing else about it. The seller keeps any others.
- **While the owner isn't the roll's,** the card says so, as in "On the roll: T. Pruitt", and "Restore" takes the correction away. So does entering the roll's own name. With no corrections, every answer goes by the roll.
- **The buyer may be a stranger, or may already have land in town,** and then still counts once. Spaces around a name are dropped, and those within it become single, before its characters are counted.
- **Names are the same owner when the letters and digits that can be seen in them are the same,** apart from capitals. Accents count, however they were typed, and an apostrophe is punctuation, even the ʼ that Unicode calls a letter. A name that matches one on the roll, or another parcel's correction, takes that spelling. So "b rossi" is B. Rossi, but Núñez isn't Nunez.
- **The file** starts with a byte-order mark if a name in it isn't ASCII, for Excel's sake, and puts a ' before a name that would run as a formula.
- **Corrections are kept in your browser, and show in other tabs.** They're saved apart from the needs, so the school buttons, the offers and "Allow all" leave them alone, and what was saved before there were corrections opens with none. Saved names open by the rules above, as if they'd been entered in turn. One that would be refused is passed over, and the others are kept.

## Finalists' letters

No two finalists have the same letter, and a finalist's letter never changes while it's a finalist. Reloads, other tabs, changes of needs and being set aside don't alter it. Finalists go in the order of their letters, unless you sort the table.

- **A newly starred site** takes the letter after the highest that's been used since there were last no finalists, or A if none has. Those that are set aside count as finalists. Z is followed by AA.
- **Undo** gives a finalist its letter back. If another has that letter by then, it's lettered as a new one. If it's a finalist again by then, Undo does nothing.
- **Finalists that were saved without letters** are lettered by their places, as the page that saved them showed them. That page drops the letters if it saves again, so reload any tab that still has it.

## Land in one piece

Flood land and protected strips may cut a parcel's usable land into **patches**. A patch has its own area, and its own frontage, which is the part of its edge that's along a street. Both are rounded as a parcel's are, and a patch under 0.01 acres is ignored altogether. Patches of a group's parcels join where they share an edge, however short, but not at a point, nor through land outside the group. Joined patches make a **piece**, whose acres and feet are the sums of theirs. A group with no patch has one piece of 0 acres and 0 feet.

**A piece may have any shape, or a narrow neck.** Nothing checks that a school would fit on it, so look at its plan.

The checkbox "In one piece" is off at first, and in needs that were saved without it. It's saved with the other needs, a phone's summary names it, and the school buttons neither change it nor depend on it. A tab that still has the page without it turns it off by saving any need, so reload that tab. While it's off, a site with several pieces says so under its subtraction, as in "In 2 pieces, the largest 3.23 ac". While it's on:

- **A group meets the needs** only if one and the same piece has both the acres and the frontage. Owners, zoning and ruled-out parcels count as ever. A smaller part only rules a group out if it qualifies in this way too, so new groups may appear.
- **A site's piece** is the largest that has both, and of two that tie, the one with more frontage. Its acres and feet are the site's usable area and frontage in the lists, their order, the comparison and the file. Buildings and value are still those of the whole parcels, and a parcel's own figures don't change.
- **The rest of the usable total is "Cut off",** which is a line of the subtraction, and has its own look on the map and the plans. The file always has a column for it, which is 0.00 while the checkbox is off. Since each patch is rounded down, and a tiny one is ignored, a little may be cut off even from a site that has just one piece.
- **If nothing qualifies,** "Settle for" offers the most that a piece has while the other needs are met. "Allow land in pieces" is offered just when turning the checkbox off would find something.
- **A finalist whose totals are enough, but none of whose pieces is,** is set aside with its largest piece's figures, after any other reasons. If a total falls short, its pieces aren't mentioned.

## How sites are counted

- **Each parcel is rounded down before the sum,** so that the figures add up by hand, and the error is on the safe side. Its area is taken to the nearest square foot and then down to a hundredth of an acre, and its frontage down to a foot. So a group can lose almost 0.04 acres or 4 feet. With "In one piece" off, that changes nothing for the three schools. But for an elementary school with four owners it misses 8 of 283 sites, and lists 4 groups that have a parcel to spare. For one, 115 + 117 + 119 has 5.003 acres, and is only listed with a fourth parcel.
- **Usable area is a total over the whole site,** unless "In one piece" is on. So 463 + 466 + 467 suits an elementary school with 6.38 acres, though its larger piece has 3.47.
- **Frontage is then a total too,** of the whole boundary along streets, whether or not that's on usable land. So 292 + 294 + 295 suits a middle school, which needs 700 feet, though only 643 of its 838 are along its piece. Frontage never has to be continuous, or on one street.
- **Every building on a site counts as displaced,** since the town would buy it. That includes the 45 that are wholly on flood land.
- **A smaller part** only rules a group out if that part is itself connected. So a parcel may be in a site just to join the others, as in 3 of a middle school's 32 sites.
- **Every parcel** of a site has to be in an allowed zone. Parcels across a street from each other don't adjoin.
- **A finalist that stops being a site** when the needs change is set aside with the reason, and is left out of the comparison and the file until it's a site again. Easing the needs can do that too, if a smaller part of it is then enough.
- **The offer to allow ruled-out parcels** allows them all, even if one would do.

Land that's both flooded and protected is subtracted once, as flood land.

## Limits

- **Owners are matched by their letters and digits alone.** So "Tanaka and Sons" isn't "Tanaka & Sons", and "J. Ames" is "James". A letter that only looks like another is a different one, as is Turkish's ı or İ beside I.
- **A spelling can't be mended while two corrections share it,** since each takes the other's. Restore one of them first.
- **Restore has no Undo.**
- **A finalist's name can change with the needs,** since it's its location's. Its letter and its parcels don't.
- **The file doesn't mention pieces while "In one piece" is off.**

## The rules, and what's proved

These are proved for any town, any needs and any corrected owners, with "In one piece" on or off. Areas and frontages are the rounded figures that the page shows. The proofs say that an answer is right, and not that there always is one: a sum that overflowed would stop with an error.

**In all of them, an owner is a name.** Two people with the same name count as one. Which names are the same owner is only tested, and the proofs go by that rule's answers.

| Rule | Where, in site/src |
|-|-|
| Two parcels are neighbors exactly when their outlines run together for more than a point. So a corner doesn't count, no shared edge is overlooked, and each is the other's neighbor. | land/geometry, land/survey |
| A corrected parcel is the buyer's, and any other keeps its owner on the roll. Nothing else about a parcel changes, so with no corrections the town is as the roll has it. | rules/corrections |
| Entering a name makes that the parcel's owner, in some spelling. Entering the roll's own name takes the correction away, as Restore does. Neither touches another parcel's correction. | rules/corrections |
| If the roll spells each owner one way, so does the corrected town, whatever names were saved or are entered. So names that are the same owner count once. | rules/corrections |
| Each saved name opens as its parcel's owner, in some spelling. One that would be refused is passed over, and costs no other its correction. | rules/corrections |
| A group's pieces are its own patches, joined as far as they touch. No piece is missed or counted twice. Each has the sums of its patches' acres and feet, and never more than the group's totals. A group with no patch has one empty piece. | rules/pieces |
| A group meets the needs exactly when it has enough land, each parcel is in an allowed zone and isn't ruled out, and it has few enough owners. An owner of several parcels counts once. With "In one piece" on, enough land is one piece that has both the acres and the frontage. With it off, it's usable areas and frontages that add up to enough. | rules/groups |
| The search lists a group exactly when it has one to four parcels, they're connected by shared edges, and it meets the needs, but no smaller connected part of it does. None is listed twice. | rules/promise, rules/search |
| Any connected group of up to four that meets the needs is a site, or has one within it. So the search only finds nothing when nothing qualifies. | rules/promise |
| Gathering loses no site and adds none. Two sites are in one location exactly when a chain of overlapping sites links them, and a location has just its sites' parcels. | rules/locations |
| A site's land, frontage, buildings and value are the totals of its parcels', and it names each of their owners once. But in one piece, its usable land and frontage are those of its largest piece that has both, and the rest of its usable total is cut off. What's cut off is never negative, and a site never has less than was asked for. | rules/sites |
| The sites in a location go by the chosen measure, and the locations by their best sites. Neither list loses anything, or puts a row above one that beats it. | rules/sites, rules/places |
| A site is the best by a measure exactly when none that it's compared with is better by it. It beats another exactly when it's better on at least one of the three measures, and worse on none. | rules/sites |
| Each change that's offered alters one need, and lets some group qualify. If changing one need would do, that's offered, and an area, a frontage, a number of owners or a choice of zones gives up no more than it has to. None is offered twice. | rules/concessions, rules/search |
| The reasons why a group misses the needs are true, and none is left out. But the acres and feet that it lacks are counted from its totals, even with "In one piece" on, so its largest piece may lack far more. Its pieces are only given as a reason when both totals are enough and no piece is, and the figures are then its largest piece's. | rules/shortfalls |
| A finalist counts as a site exactly when the search lists it. Otherwise the reason that it's set aside is true: it isn't a connected group of up to four, or it misses the needs that are named, or a smaller part of it qualifies. | rules/verdicts |
| No two finalists have the same letter or the same parcels, and they're in the order of their letters. Adding or removing one leaves every other its letter. One that Undo brings back gets its former letter, if that's free. Any other, even one that's starred again, gets the letter after the highest that's been used since there were no finalists. | rules/roster |

### Where the proofs stop

They start from each parcel's outline, deed and measured figures, which include its patches and the patches that they touch, and end at the values that rules/ returns. The rest is only tested:

- **Measuring a parcel's land and frontage,** which uses floats. That includes the rounding, and subtracting flooded and protected land once. Both are checked on hand-worked shapes, and on the town by a second method. Land is also checked under random floods and strips.
- **Finding a parcel's patches, their figures, and which of them share an edge.** The cuts are exact, so no tolerance decides what touches. They're checked on hand-worked shapes, and against a walk over squares under random floods and strips. On the town, their areas are checked by counting points.
- **That no parcel overlaps another,** without which a site's total would count some land twice. The town is sampled every twenty feet, and no two of its boundaries cross.
- **That the page gives the rules the right things,** such as the current needs, the chosen order, and all the groups when it looks for changes to offer.
- **That each list, figure, offer and file is given the corrected town,** and that corrections are saved, counted and marked. Two tabs correct, restore and reload at random, beside the slow search. Also only tested are dropping a name's spare spaces, which names are refused, and that the roll spells each owner one way.
- **Which names are the same owner.** Names in several scripts are typed and saved in random capitals, among random punctuation and unseen characters.
- **That the page compares just the finalists that are judged to be sites,** what a parcel's card says the search made of it, and the names of places.
- **That a finalist's letter is spelled, saved and read back rightly,** and that only Undo asks for the letter that it had. Two tabs star, remove, undo and reload at random, beside a plain model.
- **That removing a finalist offers an Undo.** The compiler checks that just one action calls the rule that removes one. That it offers the Undo is tested, by pressing each control of an open location and of the Finalists tab.
- **That a parcel is in sight when its card opens.** Every parcel is tried against the map's arithmetic, and each way of opening a card is measured in Chromium, in windows from 390 to 2,200 px wide. So is that the zoom buttons are outside the map's frame.
- **That a click does what its control said.** Offers, locations, sites, their parcels, Remove and the Parcels tab's rows are pressed straight from a field, by mouse and by touch, and compared with pressing Enter first.
- **That the printout leaves nothing out.** It's measured in Chromium's print styles, at the widths of letter and A4. A test has no sheets, so that no plan is split between two has only been seen by eye, in Chromium's PDFs.
- **All that the page draws, words, saves and downloads.** Page tests read back its figures, lists, drawings and file, and try two tabs at once.

### Checked at run time

A needed area or frontage is never negative, whether it's typed, read from storage or offered. A listed location has a site. A buyer's name is never blank or over 60 characters, whether it's typed or read from storage.

A parcel's patches never add up to more acres or feet than it has, which the proofs rely on. That's checked as the page is built. In another town, rounding each patch to the nearest square foot could very rarely break it, and the build would then stop.

## The code

In site/src, land/ cuts and measures polygons, rules/ searches and compares, and town/ invents the town from a fixed seed as the page is built. None of those has a var or a view. rules/promise.stet states the spec's rule for a site, and only the prover reads it. The lemmas are in land/proofs/ and rules/proofs/. state/ has what the page remembers, and map/ and views/ draw it. `town.parcels` is the roll, so whatever depends on an owner has to read `ownership.parcels`. A list of controls has to be keyed by what they say, and never by their places, since the page can change while one is held.

What's saved names parcels by their places in the town's list. If you change how the town is invented, change the storage keys in state/ too. A saved finalist is passed over if it names a parcel that the town doesn't have, or its parcels aren't in rising order. So is a correction for a parcel that the town doesn't have.

The page uses Stet's look, data_table, zoomable, tabs, toasts, tooltips and icons. It leaves these, which might have fitted:

- **combobox's MultiSelect,** since five checkboxes fit in view, and double as the key to the map's zones.
- **combobox** for the Owner field, since it's meant to be a plain text field, and a buyer may be on no list.
- **tree_view,** since one location is open at a time, and its chosen site unfolds into a card and not into more rows.
- **panes,** since the list needs just one width, and goes under the map on a phone.
- **sortable,** since finalists are ordered by the table's headers.
- **menus and shortcuts,** since there's one plain select, and one key.
