# Notes

## Open questions about the spec
None.

## Rules that must always hold
1. If nobody confirms my trial in time, I get exactly the previous tree back, even if my session has
   vanished, the disk is full or the power has failed. Until the next trial, I can recover the tree that
   I tried exactly, even after a power failure.
2. No step of a plan uses an interface before it exists, and the steps lead to exactly my tree.
3. No plain commit locks me out. Once the router reaches anyone, one is accepted only if my declared
   address is reached and keeps its route, and the network that I'm directly on doesn't lose its last
   pool. What this refuses can still be a trial, and the refusal leaves my edits and the router as they
   were.
4. The router never runs a tree with a broken reference or overlapping subnets.
5. Nobody sees my edits until I commit or try them, and my commit never undoes someone else's unawares.
   That includes what `update` or `recover` gives me, and neither changes what another session sees.
6. An update keeps every change of mine and of theirs, except the side of a conflict that I chose to
   drop, and changes nothing else.
7. Extending never shortens a trial, and every session sees the same time left. It changes no tree and
   no session's candidate, and uses up no revision number.
8. Once I'm told that a commit or a confirmation is saved, it isn't lost. Once every request is answered,
   `status` lists the confirmed revision that a restart would, or says that it's unsure.
9. On a full disk, a trial that was accepted can be confirmed or reverted. The server's own outdated
   data never stops a change, unless there's no room at all to rewrite the journal. Such a disk loads,
   may answer `ERR not_saved` to a `commit` or a `trial`, and takes changes again once it has 1.3 MB free.
10. If release 7755d53 or a later one would start on my disk, this one starts on it too, with my
    confirmed tree and any trial that I could recover.

## Other rules
**Validation**
- A port's bridge has to exist. A port has no address, and a bridge can't be a port.
- An interface's address is a host of its subnet, which overlaps no other interface's, even a disabled
  one's, and stays out of 0.0.0.0/8, 127.0.0.0/8 and 224.0.0.0/3.
- A pool lies within the hosts of its interface's subnet, without the router's own address, and
  overlaps no other pool. It may include the operator's address or a route's gateway, and adding one
  needs no trial.
- A route's gateway is another host of its interface's subnet. Its destination may be wider than an
  interface's subnet, but not the same or inside one.
- Only an entry's first problem is listed. Deleting an interface doesn't delete what refers to it.

**Lockouts**
- An address is reached by the most specific route on an enabled interface. A tree reaches nobody if no
  enabled interface or bridge has an address.
- Any change to the route in use counts as removing it, even if a default route would still match. The
  destination, the gateway, the interface and its address all have to stay the same, and a bridge has to
  keep each of its enabled ports.
- `operator` refuses an address in the three ranges above, and leaves any earlier one declared.
- `not_reached` goes by the tree that's running at the commit, even if the commit changes nothing or
  would reach the address.
- Any pool counts as the last one, whether or not the address lies in it, so narrowing, renaming or
  replacing pools needs no trial.
- Only the committing session's address is protected. Its commit can cut off someone else who has
  declared theirs, and a revert is never refused for cutting someone off.

**Which refusal comes first**
- `commit`: `trial_pending`, `stale`, `invalid`, `no_operator`, `not_reached`, `needs_trial`. For a
  commit or a trial, a lack of room on the disk comes last.
- `update`: `trial_pending`, even with no candidate, `conflict`, `too_many`.
- `recover`: `not_kept`, `has_edits`. A candidate counts as edits even if it has no differences.
- `extend`: `syntax`, `bad_seconds`, `no_trial`. A whole number of any length counts as a number here,
  though other commands answer `syntax` past 64 bits.

**Candidates and plans**
- A session follows the running tree until its first edit or a `recover`, and again after `discard`,
  `commit`, a `confirm` of the tree that it holds, or an `update` that leaves no differences.
- A recovered candidate's start is the revision that the trial stood in for.
- Interfaces and bridges share their names, so in an update one name is one item. If one side replaces an
  interface with a bridge, that conflicts with the other side's editing or deleting the interface. If
  both sides replace it, the bridge's settings count as unset at the start.
- A plan lifts a pool or a route while its interface's address changes, and then adds it again.

**Connections**
- A connection is also closed after a line that takes over 30 seconds to arrive, a minute in which it
  reads none of a long reply, or an unknown command before its first good one.
- When the server is full, a new connection gets `ERR busy`, unless it can take the place of one that
  has sent nothing. No session that has sent a request is closed to make room.
- If memory runs out, an `invalid` may list no problems. A request that runs out of it and isn't a save,
  such as a `plan` or a session's first edit, closes the connection.
- A request that's still waiting for the disk when a shutdown runs out of time gets no reply.

**Commits and trials**
- Each takes the next revision number, even if it changes nothing. A revert brings back the old number.
- A trial's countdown includes the time that it takes to save it.
- A confirmation counts if its turn to be saved comes before the deadline. From the deadline on,
  requests wait for that save, with no limit even on a disk that has hung. A request that saves nothing
  waits for no other save, so `extend` works though the disk has hung.
- A `revert` ends the trial as if its time were up, so the log says that it wasn't confirmed. It waits for
  a confirmation that's being saved. If that trial's confirmation is in doubt, the revert has to be
  saved, and if the disk refuses it, the trial goes on until its deadline.

**The disk**
- The room that a commit or a trial needs includes the room to make the same change again, so a disk
  that took one takes any number.
- The store also rewrites its journal every few megabytes.
- A new router needs room for its store, or it exits.
- The save that the server makes by itself when a trial has ended also ends a doubt. A second doubt
  takes the place of the first, which is then known not to be saved.
- A `trial` that answers `ERR unsure` doesn't run, and puts nothing in doubt.
- The number of a commit that was in doubt, and turns out not to be saved, goes to the next revision.
- A trial whose confirmation is in doubt can still be extended, and recovered once its time is up.
