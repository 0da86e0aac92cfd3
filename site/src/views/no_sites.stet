// What the list shows when nothing qualifies.
import icons { Icon }
import ../rules/concessions
import ../rules/search
import ../state/criteria
import ../state/ownership
import ../town/town
import ./undo
import ./wording

// Who owns a parcel has no bearing on these, so a correction doesn't work them out again.
live candidates = search.all_groups(town.parcels)

pub view NoSites() {
  live offers = concessions.suggest(ownership.parcels, criteria.needs, @candidates)

  <div class="empty">
    <Icon name={icons.search_x}/>
    <div role="status"><h2>"No site meets these needs"</h2></div>
    if @offers.is_empty() {
      <p>"More than one of them would have to give."</p>
      <button on.click={criteria.start_from(:elementary)}>"Start from an elementary school"</button>
    } else {
      <p>"Any of these changes would be enough."</p>
      <div class="stack offers" style.--gap="0.5rem">
        // The key keeps a press on one offer from being let go as another (presses.stet).
        for offer in @offers key wording.offer(offer) {
          <button
            on.click={
              undo.concede(offer)
              Window.focus("results")
            }
          >
            {wording.offer(offer)}
          </button>
        }
      </div>
    }
  </div>
}
