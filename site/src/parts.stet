// Small views that several screens draw.
import ../../src/review { Standing }
import ../../src/reviewers { Contact }
import ./wording

pub view StandingBadge(standing: Standing, is_closed: Bool = false) {
  if is_closed and wording.is_awaited(standing) {
    <span class="badge muted">"No longer needed"</span>
  } else {
    <span class="badge {wording.standing_tone(standing)}">{wording.standing_label(standing)}</span>
  }
}

// People choose their own names, so an address has a line and a typeface of its own.
pub view Address(contact: Contact?) {
  if contact is some(:plain(address) | :disabled(address)) { <div class="address">{address}</div> }
}

// A bar with one slot for each review that's needed.
pub view Meter(needed: Int, received: Int, promised: Int) {
  <div class="meter">
    <div class="slots" aria-hidden="true">
      for slot in 0..needed {
        <span
          class.received={slot < received}
          class.promised={received <= slot < received + promised}
        ></span>
      }
    </div>
    <span class="tally">
      "{received} of {needed} in hand"
      if promised > 0 { ", {promised} promised" }
    </span>
  </div>
}
