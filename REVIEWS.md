# Reviews

## 2027-01-07, at 167ff89 (after `extend`)
One bug, which takes a failing disk. None was found on a healthy one.

"The home tree" is revision 1 on a new router, after:

    operator 192.168.1.120
    set bridge lan address 192.168.1.1/24
    set interface eth1 bridge lan
    set interface wan address 203.0.113.2/24
    set pool home on lan from 192.168.1.100 to 192.168.1.199
    commit

### Bug: a trial that `status` calls reverted is back for good after a restart
**Input.** On the home tree, send `set bridge lan disabled` and `trial 3`. Then have the disk fail its
next sync and refuse every later write, as one does that's remounted read-only after an error:

    strace -f -p PID -e inject=fdatasync,fsync:error=EIO -e inject=ftruncate:error=EROFS \
      -e inject=pwrite64:error=EROFS:when=2+

Send `confirm 2`, which answers `ERR unsure`. Four seconds later, send `status` and
`operator 192.168.1.120`. Restart the server without strace, and send both again.

**The right answer** is the same revision both times, or else a `status` that doesn't say "reverted".
README.md tells the owner to settle an `ERR unsure` by asking for `status`, and it and NOTES.md both say
that nobody sees a trial reverted and then back.

**What it did,** after either SIGTERM or SIGKILL:

| | `status` | `operator 192.168.1.120` |
|-|-|-|
| Before the restart | `confirmed revision 1`, `reverted revision 2` | `reached on lan directly` |
| After it | `confirmed revision 2` | `not reached by any route` |

So the restart locks out an owner who was shown that the change had gone. A `commit` does the like:
after its `ERR unsure`, `status` gives revision 1, and after a restart, revision 2. If only the syncs
fail, the answers before and after a restart agree.

### For the owner to decide
Each of these was seen. All but the last are named in README.md or NOTES.md, and look deliberate.
1. **A slow disk can cost a trial that's being extended in time.** I sent `trial 5` 52 s after the
   server started, and then `extend 2 5` every second, with each sync taking 8 s. The one sent at 60 s
   waited 15 s and got `ERR no_trial`, and the trial was reverted. NOTES.md says that the whole server
   waits while the journal is rewritten, but also, with no exception, that `extend` works on a hung disk.
2. **An extended trial can't be cut short on a broken disk.** After `extend 2 86400`, with every sync
   failing, `revert 2` got `ERR unsure` and then `ERR not_saved`. The trial kept its whole day, which
   only a restart would end.
3. **A plain commit can still lock someone out.** Each of these was accepted:
   - disabling the LAN after the typo `operator 192.168.11.120`, which a default route matches
   - disabling the LAN from a session on the WAN, while another session had declared a LAN address
   - narrowing the LAN's only pool to the address of a route's gateway
   - a new router's first commit, which didn't reach the declared address
4. **A trial with no edits drops the one that was kept.** After trial 2 was reverted, a new session sent
   `trial 60` without recovering first. `recover 2` then got `ERR not_kept`.
5. **A slow confirmation stops everyone at the deadline.** With a sync of 10 s, another session's
   `status` took 8 s. There's no limit on that wait.
6. **A full server keeps out `extend`.** With `STET_MEMORY=64M`, eight idle sessions fill it, and a new
   connection's `extend 2 600` got `ERR busy`.
7. **A script that hangs up without reading can lose its last lines.** One sent an edit, `trial 3`,
   `extend 3 600`, `confirm 3`, another edit, `trial 3` and `extend 4 600`, and closed at once. The last
   line never ran, so trial 4 had 3 s. Scripts with one trial ran to the end.

### What else was tried, and found nothing
- 230,000 random requests from three sessions, with reconnections and kills, against a model written
  for this review. It covered edits, validation, lockouts, trials, `extend`, `update` and `recover`, and
  replayed each plan a step at a time.
- 480 races of `extend`, `commit`, `confirm` and `status`, within 2 ms of a deadline.
- Odd numbers, addresses, names and first lines, and an HTTP request.
- On the largest tree: `extend` while another session sent 1,200 `validate`s at once, 300 trials and
  then a restart, and as many sessions as fit in 64 to 256 MB.
- On a simulated full disk: `confirm` and `revert` of a tree with 1,023 ports and the longest names, a
  second trial after the reserve was used, a trial extended for 9 hours, and a restart.
- Saved data that was cut short, altered, removed, replaced while in use, reached through a link or
  opened twice. The store refuses most damage. But a journal that's cut short after a kill loads as an
  earlier revision, with a line in the log, and a folder that's moved while in use takes later commits
  with it.
