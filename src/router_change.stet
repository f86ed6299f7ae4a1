// The changes that can be saved. What each one does, the room that it needs and what it can leave
// in doubt all follow from the same value.
import ./ipv4 { Ip }
import ./needs { Needs }
import ./router { Candidate, Revision, Router }
import ./state { State }
import ./tree { Tree }
import ./uptime { Instant, Seconds }

// What a session hands in, which is its own candidate or else the running tree. This borrows them,
// so a tree is only copied inside the save, where running out of memory is safe.
pub data Offer { own: read Candidate?, running: Revision }

fn Offer.tree(self) -> read Tree {
  if @own is some(own) { own.tree } else { @running.tree.value }
}

pub type Change =
  | commit(Offer, operator: Ip?)
  | trial(Offer, Seconds, seat: Int)
  | confirm(revision: Int)
  | revert(revision: Int)
  | lapse  // This adds nothing, since every save begins by dropping a trial whose time is up.

// Returns the number of the revision that's then running.
pub fn Change.apply(self, edit router: Router, now: Instant) -> Int {
  match self {
    :commit(offer, operator) => {
      return router.commit(offer.own else offer.running.to_candidate(), operator, now)
    }
    :trial(offer, seconds, seat) => {
      return router.start_trial(offer.own else offer.running.to_candidate(), seconds, seat, now)
    }
    :confirm(number) => router.confirm(number, now)
    :revert(number) => router.drop_running_trial(number, now)
    :lapse => {}
  }

  router.running(now).number
}

// Returns what the state would need after this change. That's none for the end of a trial, whose
// room was found as the trial began.
pub fn Change.needs(self, saved: State) -> Needs? {
  match self {
    :commit(offer, _) => Needs.settled(needs.bytes_for(offer.tree()), saved.kept_bytes())
    :trial(offer, _, _) => {
      Needs.on_trial(needs.bytes_for(saved.router.confirmed.tree), needs.bytes_for(offer.tree()))
    }
    :confirm(_) | :revert(_) | :lapse => none
  }
}

// Returns the number of the revision that this would make the confirmed one, if it would.
pub fn Change.revision_confirmed(self, router: Router) -> Int? {
  match self {
    :commit(_, _) => router.next_number()
    :confirm(number) => number
    :trial(_, _, _) | :revert(_) | :lapse => none
  }
}
