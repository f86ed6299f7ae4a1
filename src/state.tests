import bytes
import codec
import ./samples { edited }
import ./tree { Tree }
import ./uptime { Instant, Run }

// Revision 1 has a bridge, and revision 2 is on trial with an interface in its place.
const saved_before_recover = "837f10a444ae5702825f0d8eb982f4615cab820764959d81d85d0100183c825e5976"
  + "6b838c15767ba4936060624377616e843905503b1493a8ece0c0dad501e002825e59766b838c15767ba49360606243"
  + "6c616e843905503b1493a8ece0c0a8ec01e001"

test "a router that was saved before trials were kept still loads, and its trial is kept" {
  saved = codec.from_hex(saved_before_recover) else panic("it's hex")
  var state = State { router: bytes.try_decode<Router>(saved) else panic("it loads") }
  if each(false, true) {
    after_restart = Instant { run: Run { id: 2 }, micros: 0 }
    expect state.edit_router(router => router.drop_lapsed_trial(after_restart)) == 2
  }

  expect state.router.confirmed.tree.value == edited(Tree {}, ["set bridge lan"])
  kept = state.attempt() else panic("it's kept")
  expect kept.revision.tree.value == edited(Tree {}, ["set interface wan"])
  expect kept.start == state.router.confirmed
}
