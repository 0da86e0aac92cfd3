# Reviews

## 2027-01-08, of 0f2f7f9

Two bugs. Both were seen in Chromium, and each case starts from a fresh page.

### Bugs, worst first

**1. A character that can't be seen makes one owner count as two, and sites are missed without warning.** Text that's copied from a web page, an e-mail or a PDF can carry one.

- **Input:** In the card of parcel 84, enter `B. Rossi` followed by a zero-width space (U+200B). A soft hyphen within the name (U+00AD), or direction marks around it (U+202A and U+202C), do the same.
- **Right answer:** 36 sites in 10 locations, as for the plain name, or else a refusal. SPEC.md counts an owner of several parcels once, and the name looks just like that of the owner of 82 and 83.
- **What it did:** It took the name, and listed 33 sites in 9 locations, with 84 "Not part of any site". A starred 82 + 84 + 85 + 86 is set aside with "It has too many owners." With 3 owners allowed, its plan says "Owned by B. Rossi, B. Rossi, F. Eriksen". Likewise the roll's own `T. Pruitt`, followed by U+200E, counts as a correction.

**2. Removing a finalist by its star can't be undone, and its letter is lost.**

- **Input:** Star 89 + 90 as A, and 463 + 466 + 467 as B. Open the first location, and click the star of 89 + 90, whose tip is "Remove from the finalists".
- **Right answer:** The notice "Removed A, Parcels 89 + 90", whose Undo brings it back as A. README.md says that removing a finalist can be undone for ten seconds, and the Remove button does that.
- **What it did:** It showed no notice and no Undo. Starring it again makes it C, in the table and the file, so it no longer matches a file that has gone out. A double click on a finalist's star reletters it in the same way.

### For the owner to decide

These are deliberate or already known, but could hurt a planner.

- **Punctuation makes another owner, and nothing warns of a near match.** Correcting 84 to `B.Rossi` gives 33 sites, and not 36. Correcting 36 to `O'Brien Homes` and 37 to `O’Brien Homes`, as a phone may type it, gives 32, and not 33.
- **In one piece, "too small" goes by the total.** Star 463 + 466 + 467, turn on "In one piece" and ask for 6.40 acres. The reason is "It's 0.02 ac too small.", though its largest piece is 2.93 ac short.
- **With "In one piece" off, the file doesn't say that a site is in pieces.** That site's row has 6.38 usable acres and 0.00 cut off, though its largest piece has 3.47.
- **A piece may have a narrow neck.** For Elementary in one piece, 447 + 448 + 449 + 453 is listed with 5.61 ac. It only passes 5 acres by way of a neck of about 55 ft.
- **Rounding each parcel down misses sites.** README.md's figures are right: 8 of 283 for an elementary school with four owners, among them 115 + 117 + 119.
- **Finalists that an older tab saves without letters are relettered silently.** With that saved text written by hand, B and C came back as A and B.
- **A click that leaves the Owner field can be lost.** Type `B. Rossi` for 84, and click the fifth location. The name is saved, but no location opens.

### What was tried, and held

- **The measuring,** by a separate program working from the town's polygons. All 487 parcels agree on land, frontage, neighbors and their patches' acres.
- **The proved rules, through the page,** against trying all 5,687 connected groups. There were 120 random sets of needs, ruled-out parcels and corrections, with "In one piece" on and off. The 3,912 sites, their locations and order, 30 lists of offers and 268 rows of the file all agree.
- **Entries:** blank, huge and oddly written numbers, names with markup or emoji, and leaving the Owner field by key, mouse and touch.
- **Saved work:** reloads, two tabs editing one parcel, eight Undo notices at once, and full storage, which gets a notice.
- **The largest case:** 487 finalists with every owner corrected. The Finalists tab opens in about 2 s, and a change of needs takes under 1 s.
- **The rest:** double clicks, Escape, the Parcels tab's search and filter as the needs change, and a card's parcel being in sight in five windows from 390 to 2,200 px wide.

## 2027-01-08, again, of 1aaeced

Two more bugs. Both were seen in Chromium, on the released page, and each case starts from a fresh page. The code hasn't changed since the review above, so its two bugs are still open. Its first also happens with a real paste.

### Bugs, worst first

**3. A click on one offer can take another, and change a need that the planner didn't choose to give up.** It happens when the click also leaves a field that has just been typed in, by mouse or by touch.

- **Input:** Ask for 1 owner and 9 acres, in one piece. The offers are "Settle for 6.17 acres" and "Allow farm land". Type `7` as the acres, and without pressing Enter, click "Allow farm land".
- **Right answer:** Farm land is allowed, with 1 owner still, which gives 6 sites in 3 locations. That's what the button said, and it's still on offer at 7 acres. At worst, the click should do nothing.
- **What it did:** It left farm land out, raised the most owners to 2, and listed 1 site. That was saved, with no notice and no Undo. Going from 7 acres to 9, a click on "Deal with 2 owners" allows farm land instead.
- **From the Owner field too:** At 1 owner and 8 acres, in one piece, type `Larkspur Homes` in the card of 91, and click "Deal with 2 owners". It allows 3.

**4. On a phone, a card can open with its parcel hidden behind the map's zoom buttons.**

- **Input:** At 390 × 800, tap parcel 474 on the whole town's map, just above and left of the + button. Then tap 477 among the card's neighbors.
- **Right answer:** The map moves to show 477. README.md says that it does so for a parcel near the frame's edge, and that a parcel is in sight when its card opens. The ticket of 87d41fe asks that "the parcel must be in view", however its card is opened.
- **What it did:** The map stayed still, and the + button covered all of 477, so no parcel is seen to be marked. Going from 485 to 486 or 487, or from 481 to 483, leaves the parcel under the other two buttons, which are half transparent. With Middle, those buttons also lie over location 4's pin, and a tap on it does nothing.

### For the owner to decide

- **A finalist's name changes with the needs, and may be a corner that it doesn't reach.** 36 + 37 + 41 + 42 is "Ridge Rd & Grove Ave, SW" in the file. With 3 owners allowed it's "Orchard St & Fir Ave, NE", the block's opposite corner, though it has no land on Orchard St. Two files then give one letter two names.
- **Printing the Finalists tab cuts it off.** It prints as one page, of what fits. With three finalists, C's plan is left out.
- **A name's capitals can't be mended while two parcels have it.** Correct 36 and 37 to `larkspur homes`. Entering `Larkspur Homes` in a card silently gives the old spelling again.
- **A name that's being typed can't be canceled, and a reload loses it.** Escape leaves it in the field, and leaving then saves it. "Restore" has no Undo.
- **A click that leaves the acres field can be lost,** as the review above found for the Owner field. Open Willow St & Grove Ave, type `5.6`, and click the star of 463 + 466 + 467. It's still listed, but isn't starred.
- **One unreadable saved correction hides them all, with no notice.** That was only seen with saved text written by hand.

### What was tried, and held

- **Stale figures:** 1,660 random clicks, taps and entries, at 1280 and 390 px. After every fifth, the lists, map, comparison and plans were the same as in a newly loaded tab.
- **The drawings:** 306 plans, for four sets of needs with "In one piece" on and off. Each one's usable land is within 0.03 acres of its figure, its subtraction adds up, and the plans on a screen have one scale.
- **The tables:** all ten columns of the Parcels tab sort rightly both ways, and no two parcels have one address. The comparison sorts past Z, and scrolls through 120 finalists.
- **Cards:** all 487 parcels are in sight, and clear of the buttons, when opened from the Parcels tab in three windows.
- **Entries:** decimal commas and thousands in five languages, the largest numbers with finalists set aside, a real paste, and a name that's still being composed by an input method.
- **The browser:** blocked storage, which gets a notice, storage cleared by another tab, a frozen tab, coming back by Back, dark mode, a phone on its side, and the keyboard alone.
