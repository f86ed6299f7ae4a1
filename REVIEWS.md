# Reviews

## 2027-01-07, at 167ff89 (after `extend`)
One bug, which takes a failing disk. None was found on a healthy one.

"The home tree" is revision 1 on a new router, after:

    operator 192.168.1.120
    set bridge lan address 192.168.1.1/24
    set interface eth1 bridge lan
    set interface wan address 203.0.113.2/24
    set pool home on lan from 192.168.1.100 to 192.168.1.199
    commit

### Bug: a trial that `status` calls reverted is back for good after a restart
**Input.** On the home tree, send `set bridge lan disabled` and `trial 3`. Then have the disk fail its
next sync and refuse every later write, as one does that's remounted read-only after an error:

    strace -f -p PID -e inject=fdatasync,fsync:error=EIO -e inject=ftruncate:error=EROFS \
      -e inject=pwrite64:error=EROFS:when=2+

Send `confirm 2`, which answers `ERR unsure`. Four seconds later, send `status` and
`operator 192.168.1.120`. Restart the server without strace, and send both again.

**The right answer** is the same revision both times, or else a `status` that doesn't say "reverted".
README.md tells the owner to settle an `ERR unsure` by asking for `status`, and it and NOTES.md both say
that nobody sees a trial reverted and then back.

**What it did,** after either SIGTERM or SIGKILL:

| | `status` | `operator 192.168.1.120` |
|-|-|-|
| Before the restart | `confirmed revision 1`, `reverted revision 2` | `reached on lan directly` |
| After it | `confirmed revision 2` | `not reached by any route` |

So the restart locks out an owner who was shown that the change had gone. A `commit` does the like:
after its `ERR unsure`, `status` gives revision 1, and after a restart, revision 2. If only the syncs
fail, the answers before and after a restart agree.

### For the owner to decide
Each of these was seen. All but the last are named in README.md or NOTES.md, and look deliberate.
1. **A slow disk can cost a trial that's being extended in time.** I sent `trial 5` 52 s after the
   server started, and then `extend 2 5` every second, with each sync taking 8 s. The one sent at 60 s
   waited 15 s and got `ERR no_trial`, and the trial was reverted. NOTES.md says that the whole server
   waits while the journal is rewritten, but also, with no exception, that `extend` works on a hung disk.
2. **An extended trial can't be cut short on a broken disk.** After `extend 2 86400`, with every sync
   failing, `revert 2` got `ERR unsure` and then `ERR not_saved`. The trial kept its whole day, which
   only a restart would end.
3. **A plain commit can still lock someone out.** Each of these was accepted:
   - disabling the LAN after the typo `operator 192.168.11.120`, which a default route matches
   - disabling the LAN from a session on the WAN, while another session had declared a LAN address
   - narrowing the LAN's only pool to the address of a route's gateway
   - a new router's first commit, which didn't reach the declared address
4. **A trial with no edits drops the one that was kept.** After trial 2 was reverted, a new session sent
   `trial 60` without recovering first. `recover 2` then got `ERR not_kept`.
5. **A slow confirmation stops everyone at the deadline.** With a sync of 10 s, another session's
   `status` took 8 s. There's no limit on that wait.
6. **A full server keeps out `extend`.** With `STET_MEMORY=64M`, eight idle sessions fill it, and a new
   connection's `extend 2 600` got `ERR busy`.
7. **A script that hangs up without reading can lose its last lines.** One sent an edit, `trial 3`,
   `extend 3 600`, `confirm 3`, another edit, `trial 3` and `extend 4 600`, and closed at once. The last
   line never ran, so trial 4 had 3 s. Scripts with one trial ran to the end.

### What else was tried, and found nothing
- 230,000 random requests from three sessions, with reconnections and kills, against a model written
  for this review. It covered edits, validation, lockouts, trials, `extend`, `update` and `recover`, and
  replayed each plan a step at a time.
- 480 races of `extend`, `commit`, `confirm` and `status`, within 2 ms of a deadline.
- Odd numbers, addresses, names and first lines, and an HTTP request.
- On the largest tree: `extend` while another session sent 1,200 `validate`s at once, 300 trials and
  then a restart, and as many sessions as fit in 64 to 256 MB.
- On a simulated full disk: `confirm` and `revert` of a tree with 1,023 ports and the longest names, a
  second trial after the reserve was used, a trial extended for 9 hours, and a restart.
- Saved data that was cut short, altered, removed, replaced while in use, reached through a link or
  opened twice. The store refuses most damage. But a journal that's cut short after a kill loads as an
  earlier revision, with a line in the log, and a folder that's moved while in use takes later commits
  with it.

## 2027-01-07, at 16de596 (a second look, at the same code)
Three bugs, each of which takes a small disk or little memory, as a router may have. None was found on a
roomy machine.

"The largest tree" is `largest_tree(0)` of test/largest.py, committed as revision 1 after
`operator 10.0.0.5`. The disk's size was faked in two ways, and both showed bugs 1 and 2: on the built
server, by a tracer that counted 4 KB blocks, and in a scene with `autostart: false`, by setting
`disk.free_bytes` before `start([])`.

### Bug 1: with under 21 MB free at startup, a full disk blocks `confirm` and `revert`
**Input.** Start a new router with 16 MB free. On the largest tree, send
`set interface interface-00009 disabled` and `trial 600`. Fill the disk, and send `confirm 2` or
`revert 2`.

**The right answer** is `OK`, as it is with 24 MB free. NOTES.md says that on a full disk both use room
that's kept in reserve, and README.md that a trial can still be confirmed or reverted. Neither asks for
any free space at startup.

**What it did.** Each answered `ERR not_saved`, and the trial went on running. So a good change can't be
kept, and a bad one can't be cut short. The only warning is in the log: "the disk has less than 21 MB
free, so no space is being reserved". A tree of 50 interfaces did the same. So did the home tree in a
scene, though on the built server its save fitted in the file's last block. In a scene, a router that
began with plenty of room also failed this way, once it had used its reserve and restarted with 8 MB free.

### Bug 2: the server fills a small disk with old revisions, and then takes no more changes
**Input.** Start a new router with 4 MB free, and let nothing else write there. Commit the largest tree,
which takes 258 KB, and wait 70 s. Then send `trial 600` and `confirm N` three times.

**The right answer** is `OK` each time, as it was for 3,000 rounds with 8 MB free. What has to be kept
is under 1 MB, and the rest of the disk is the server's own outdated data.

**What it did.** The third `confirm` got `ERR not_saved`, and so did `revert`. After that every `trial`
and `commit` was refused, even one that cut the tree to a single interface, and state.0 stayed at 3.85 MB.
A restart didn't help, and in a scene neither did 58 hours. It shrank once the disk was given more room.
Smaller trees stop too: with 50 interfaces and 1 MB free, the 16th trial was refused, though there a
restart cleared it.

### Bug 3: with little memory, `trial` drops the connection and its edits
**Input.** Start with `STET_MEMORY=16M`. From one session, on the largest tree:

    set interface interface-00009 disabled
    trial 600
    revert 2
    set interface interface-00010 disabled
    trial 600

**The right answer** is `OK revision 3`, or a refusal that leaves the candidate. The tree is within the
limits, and NOTES.md's list of what closes a connection has nothing like this.

**What it did.** The connection was reset with no reply, and the candidate was lost. The log says "task
stopped: Memory". A new session's `recover 2` and `trial 600` ended the same way. At 16M the log warns
that the limit is small, but this also happened at 18M, at 20M with two sessions, and at 32M with four,
three of which had long replies waiting. I didn't see it from 40M up.

### For the owner to decide
1. **Following the server's advice can lose a reverted trial for good.** I renumbered the LAN by a trial,
   reconnected, and sent `set interface eth2` before it lapsed. `recover 2` then got `ERR has_edits`, and
   `trial 60` got `ERR stale`, which says to use `update`. That listed only `+ interface eth2`, and after
   the next `trial 60`, `recover 2` got `ERR not_kept`. Each step keeps the rules, but the only way to
   keep both changes is to discard one and type it again.
2. **The server doesn't start on a disk that's read-only or whose syncs fail.** It exits with 1. So on
   such a disk, the restart that would end a trial (item 2 of the review above) leaves nothing to ask for
   the previous tree. It does start on a full disk.

### What else was tried, and found nothing
- Data saved by three earlier releases (9f70bfc, 26135d7 and c7b8bf3), with the home tree and a full one,
  a trial that was running, confirmed or reverted, and SIGKILL or SIGTERM.
- One I/O error, full disk or kill at each write, sync and truncation, from startup through commits,
  trials, a `confirm` and a `revert`: 123 runs. Nothing acknowledged was lost, and nothing refused was kept.
- In scenes: the date moved by decades across a restart and during an extended trial, and a power failure
  during a trial on a small disk.
- Hundreds to thousands of `plan`, `diff`, `update`, `show` or refused `commit` requests sent at once on a
  full tree. No other session waited over 0.4 s.
- A newcomer to a full server, while one session was partway through a line and another's first request
  waited 9 s for the disk. Neither was closed.
- Scripts that close only their sending side, a line that took 25 s, a first line after 75 s, names that
  are keywords, /31 and /32 subnets, `show running` fed to another server, and a data folder that held
  other files.
