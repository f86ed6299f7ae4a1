# Notes

## Open questions about the spec
- **What counts as removing the route to the operator?** Here it's any change to the route in use,
  and not only its loss. If the LAN's subnet is deleted, a default route still matches the operator's
  address, but sends the replies the wrong way. So the destination, the gateway, the interface and its
  address all have to stay the same, and a bridge has to keep each of its enabled ports.
- **What if no address was declared, or there's no route to it?** With none declared, only a trial is
  accepted. If the running tree has no route to it, as on a new router, there's none to remove, and a
  plain commit is accepted.
- **Does a trial outlive a restart?** No. A restart ends it at once, since pulling the plug is what a
  locked-out owner does, and a router's clock can't be trusted afterward.
- **Who may connect?** The spec has no sign-in, so the server listens only on the loopback address, and
  the firmware's own SSH or web front end decides who reaches it.

## Rules that must always hold
1. If nobody confirms my trial in time, I get exactly the previous tree back, even if my session has
   vanished, the disk is full or the power has failed.
2. No step of a plan uses an interface before it exists, and the steps lead to exactly my tree.
3. A change that removes the route to my declared address is accepted only as a trial.
4. The router never runs a tree with a broken reference or overlapping subnets.
5. Nobody sees my edits until I commit them, and my commit never undoes someone else's unawares.
6. Once I'm told that a commit or a confirmation is saved, it isn't lost.
