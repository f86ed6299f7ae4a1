# Notes

## Open questions about the spec
None.

## Rules that must always hold
1. If nobody confirms my trial in time, I get exactly the previous tree back, even if my session has
   vanished, the disk is full or the power has failed.
2. No step of a plan uses an interface before it exists, and the steps lead to exactly my tree.
3. A change that removes the route to my declared address is accepted only as a trial.
4. The router never runs a tree with a broken reference or overlapping subnets.
5. Nobody sees my edits until I commit them, and my commit never undoes someone else's unawares.
6. Once I'm told that a commit or a confirmation is saved, it isn't lost.
7. Once the router reaches anyone, a plain commit is accepted only for a declared address that it
   reaches, before and after.
8. No plain commit takes the last pool from the network that I'm directly on.
9. Whatever rules 7 and 8 refuse can still be tried as a trial, and the refusal leaves my edits and the
   router as they were.
10. An update keeps every change of mine and of theirs, except the side of a conflict that I chose to
    drop, and changes nothing else.
11. Until the next trial, I can recover a reverted trial's tree exactly, even after a power failure.
12. Neither `update` nor `recover` changes anything that another session sees. What they give me runs
    only by a commit or a trial, under all of the rules above.
13. Extending never shortens a trial, and every session sees the same time left.
14. Extending changes no tree and no session's candidate, and uses up no revision number.
15. Once every request is answered, `status` lists the confirmed revision that a restart would, or says
    that it's unsure.
16. A trial that was accepted can be confirmed or reverted on a full disk.
17. The server's own outdated data never stops me from making a change, unless there's no room at all
    to rewrite the journal. Such a disk loads, may answer `ERR not_saved` to a `commit` or a `trial`,
    and takes changes again once it has 1.3 MB free.
18. If release 7755d53 or a later one would start on my disk, this one starts on it too, with my
    confirmed tree and any trial that I could recover.

## Other rules
**Validation**
- A port's bridge has to exist. A port has no address, and a bridge can't be a port.
- An interface's address is a host of its subnet, which overlaps no other interface's, even a disabled
  one's, and stays out of 0.0.0.0/8, 127.0.0.0/8 and 224.0.0.0/3.
- A pool lies within the hosts of its interface's subnet, without the router's own address, and
  overlaps no other pool. It may include the operator's address or a route's gateway, and adding one
  needs no trial.
- A route's gateway is another host of its interface's subnet. Its destination may be wider than an
  interface's subnet, but not the same or inside one.
- Only an entry's first problem is listed. Deleting an interface doesn't delete what refers to it.

**Sessions**
- The server listens only on the loopback address, with no sign-in. The firmware's own SSH or web front
  end decides who reaches it.
- A session follows the running tree until its first edit or a `recover`, and again after `discard`,
  `commit`, a `confirm` of the tree that it holds, or an `update` that leaves no differences.
- A commit or a trial is refused as stale unless the candidate's start is the confirmed revision. Only
  `update` merges.
- A session keeps its edits through its own trial, so after a revert it can mend them and try again.
- A connection is closed, and its candidate lost, after 30 idle minutes, a line of over 1,024 bytes, a
  line that takes over 30 seconds to arrive, a minute in which it reads none of a long reply, or an
  unknown command before its first good one.
- If memory runs out, a change gets `not_saved`, or an `invalid` that lists no problems. Any other
  request that runs out of it, such as a `plan` or a session's first edit, closes the connection.
- A line that's cut short by a lost connection doesn't run.
- A request that's still waiting for the disk when a shutdown runs out of time gets no reply.
- When the server is full, a new connection gets `ERR busy`, unless it can take the place of one that
  has sent nothing. No session that has sent a request is closed to make room.

**Updates**
- A candidate's start is the revision that it was copied from or last updated to. Once the session's
  own trial is confirmed, by anyone and however long ago, that trial is the start.
- Interfaces and bridges share their names, so one name is one item. If one side replaces an interface
  with a bridge, that conflicts with the other side's editing or deleting the interface. If both sides
  replace it, the bridge's settings count as unset at the start.
- An update gets the first of these refusals that applies: `trial_pending`, even with no candidate,
  `conflict`, `too_many`.

**Recovering**
- A trial that ends unconfirmed is kept until the next trial is accepted. A refused trial doesn't drop it.
- A recovered candidate's start is the revision that the trial stood in for.
- `not_kept` comes before `has_edits`. A candidate counts as edits even if it has no differences.
- `update` and `recover` save nothing, so they work on a full disk.

**Extending**
- An extension moves the trial's deadline, and every rule about that deadline then means the new one.
- A trial whose time is up can't be extended, and a restart ends an extended trial like any other.
- `extend` saves nothing, so it works on a disk that's full or has hung, and leaves the reserve to the
  trial's end.
- It gets the first of these refusals that applies: `syntax`, `bad_seconds`, `no_trial`. A whole number
  of any length counts as a number here, though other commands answer `syntax` past 64 bits.

**Lockouts**
- Any change to the route in use counts as removing it, even if a default route would still match. The
  destination, the gateway, the interface and its address all have to stay the same, and a bridge has to
  keep each of its enabled ports.
- With no address declared, only a trial is accepted.
- Only the committing session's address is protected. Its commit can cut off someone else who has
  declared theirs, and a revert is never refused for cutting someone off.
- If the tree that's running at a commit doesn't reach the declared address, the commit is refused as
  `not_reached`, even if it changes nothing or would reach the address. The one exception is a running
  tree in which no enabled interface or bridge has an address, as on a new router.
- If the declared address is reached directly, on an interface or bridge that has a pool, a commit has
  to leave some pool there, whether or not the address lies in one. Narrowing, renaming or replacing
  pools needs no trial. Other interfaces' pools aren't protected, and neither is any pool for an address
  that's reached through a gateway.
- A commit gets the first of these refusals that applies: `trial_pending`, `stale`, `invalid`,
  `no_operator`, `not_reached`, `needs_trial`.

**Commits and trials**
- Each takes the next revision number, even if it changes nothing. A revert brings back the old number.
- There's one trial at a time, and no commit during it. A trial needs no declared address.
- A restart ends a trial at once, since pulling the plug is what a locked-out owner does.
- A trial's countdown includes the time that it takes to save it.
- A commit or a trial that the disk has too little room for gets `not_saved`, unless another refusal
  applies. That counts the room to make the same change again, so a disk that took one takes any number.
- A `revert` ends the trial as if its time were up, so the log says that it wasn't confirmed. It waits only
  for a confirmation that's being saved. If that trial's confirmation is in doubt, the revert has to be
  saved, and if the disk refuses it, the trial goes on until its deadline.
- A confirmation counts if its turn to be saved comes before the deadline. From the deadline on,
  requests wait for that save, with no limit even on a disk that has hung, so that nobody sees a trial
  reverted and then back. A request that saves nothing waits for no other save.
- The whole server waits for the disk whenever the store rewrites its journal. It does that a minute after
  it starts, every few megabytes, and for a commit or a trial that finds too little room, though never
  for one that's sent during a trial.
- If the disk refuses what the store has to write as it opens, the server starts all the same, and
  rewrites the journal before it saves anything. A new router needs room for its store, or it exits.
- A doubt ends at a restart, or when any later save succeeds, including the one that the server makes by
  itself when a trial has ended. A second doubt takes the place of the first, which is then known not
  to be saved. A `trial` that answers `ERR unsure` doesn't run, and puts nothing in doubt.
- The number of a commit that was in doubt, and turns out not to be saved, goes to the next revision.
- A trial whose confirmation is in doubt can still be extended, and recovered once its time is up.
- A plan lifts a pool or a route while its interface's address changes, and then adds it again.
