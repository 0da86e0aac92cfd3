# Reviews

## 2027-01-08, of 0f2f7f9

Two bugs. Both were seen in Chromium, and each case starts from a fresh page.

### Bugs, worst first

**1. A character that can't be seen makes one owner count as two, and sites are missed without warning.** Text that's copied from a web page, an e-mail or a PDF can carry one.

- **Input:** In the card of parcel 84, enter `B. Rossi` followed by a zero-width space (U+200B). A soft hyphen within the name (U+00AD), or direction marks around it (U+202A and U+202C), do the same.
- **Right answer:** 36 sites in 10 locations, as for the plain name, or else a refusal. SPEC.md counts an owner of several parcels once, and the name looks just like that of the owner of 82 and 83.
- **What it did:** It took the name, and listed 33 sites in 9 locations, with 84 "Not part of any site". A starred 82 + 84 + 85 + 86 is set aside with "It has too many owners." With 3 owners allowed, its plan says "Owned by B. Rossi, B. Rossi, F. Eriksen". Likewise the roll's own `T. Pruitt`, followed by U+200E, counts as a correction.

**2. Removing a finalist by its star can't be undone, and its letter is lost.**

- **Input:** Star 89 + 90 as A, and 463 + 466 + 467 as B. Open the first location, and click the star of 89 + 90, whose tip is "Remove from the finalists".
- **Right answer:** The notice "Removed A, Parcels 89 + 90", whose Undo brings it back as A. README.md says that removing a finalist can be undone for ten seconds, and the Remove button does that.
- **What it did:** It showed no notice and no Undo. Starring it again makes it C, in the table and the file, so it no longer matches a file that has gone out. A double click on a finalist's star reletters it in the same way.

### For the owner to decide

These are deliberate or already known, but could hurt a planner.

- **Punctuation makes another owner, and nothing warns of a near match.** Correcting 84 to `B.Rossi` gives 33 sites, and not 36. Correcting 36 to `O'Brien Homes` and 37 to `O’Brien Homes`, as a phone may type it, gives 32, and not 33.
- **In one piece, "too small" goes by the total.** Star 463 + 466 + 467, turn on "In one piece" and ask for 6.40 acres. The reason is "It's 0.02 ac too small.", though its largest piece is 2.93 ac short.
- **With "In one piece" off, the file doesn't say that a site is in pieces.** That site's row has 6.38 usable acres and 0.00 cut off, though its largest piece has 3.47.
- **A piece may have a narrow neck.** For Elementary in one piece, 447 + 448 + 449 + 453 is listed with 5.61 ac. It only passes 5 acres by way of a neck of about 55 ft.
- **Rounding each parcel down misses sites.** README.md's figures are right: 8 of 283 for an elementary school with four owners, among them 115 + 117 + 119.
- **Finalists that an older tab saves without letters are relettered silently.** With that saved text written by hand, B and C came back as A and B.
- **A click that leaves the Owner field can be lost.** Type `B. Rossi` for 84, and click the fifth location. The name is saved, but no location opens.

### What was tried, and held

- **The measuring,** by a separate program working from the town's polygons. All 487 parcels agree on land, frontage, neighbors and their patches' acres.
- **The proved rules, through the page,** against trying all 5,687 connected groups. There were 120 random sets of needs, ruled-out parcels and corrections, with "In one piece" on and off. The 3,912 sites, their locations and order, 30 lists of offers and 268 rows of the file all agree.
- **Entries:** blank, huge and oddly written numbers, names with markup or emoji, and leaving the Owner field by key, mouse and touch.
- **Saved work:** reloads, two tabs editing one parcel, eight Undo notices at once, and full storage, which gets a notice.
- **The largest case:** 487 finalists with every owner corrected. The Finalists tab opens in about 2 s, and a change of needs takes under 1 s.
- **The rest:** double clicks, Escape, the Parcels tab's search and filter as the needs change, and a card's parcel being in sight in five windows from 390 to 2,200 px wide.
