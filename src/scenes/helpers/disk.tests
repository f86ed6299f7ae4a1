// Gives the server a poor disk.
import server/scenarios { set_disk_fault, start, wait, write_bytes }
import /src/main { with_server }

with scenarios

// ## A small disk

pub const mb = 1_000_000

pub fn set_free(bytes: Int) {
  scenarios.main_host().edit_disk(disk => { disk.free_bytes = bytes })
}

// Unlike with `set_disk_fault(:full)`, space that the server frees can be written again.
pub fn use_up_disk() { set_free(0) }

// Runs `scenario` on a new router that starts with that many bytes free.
pub fn with_free(bytes: Int, scenario: fn()) {
  with_server(autostart: false, () => {
    set_free(bytes)
    start([])
    scenario()
  })
}

// ## A disk that breaks

// Lets that many more writes, syncs and truncations through, and fails all that follow.
pub fn break_disk(after: Int = 0) {
  scenarios.main_host().edit_disk(disk => { disk.failing_changes = [after] + List.filled(999, 0) })
}

pub fn mend_disk() {
  scenarios.main_host().edit_disk(disk => { disk.failing_changes = [] })
}

// Sends a request whose sync breaks the disk, so that what it wrote can't be taken back.
pub fn leave_in_doubt(session: Str, request: Str) {
  set_disk_fault(:slow(500ms))
  expect write_bytes(session, "{request}\n", 100ms).bytes() == ""
  set_disk_fault(:ok)
  break_disk()
  expect write_bytes(session, "", 1s).bytes().starts_with("ERR unsure")
}

// ## A slow disk

// The store rewrites its journal a minute after the server starts. On a slow disk that would hold
// up the whole server.
pub fn wait_for_first_rewrite() { wait(70s) }

// ## Any trouble

pub type Trouble = refuses_writes | fails_syncs | hangs | broken | no_room

pub fn cause(trouble: Trouble) {
  match trouble {
    :refuses_writes => set_disk_fault(:full, optional: true)
    :fails_syncs => set_disk_fault(:error, optional: true)
    :hangs => set_disk_fault(:slow(5m), optional: true)
    :broken => break_disk()
    :no_room => use_up_disk()
  }
}
