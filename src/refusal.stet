// Why a request was refused. The client gets "ERR", the case's name and its message.
pub table Refusal | message: Str {
  unknown         | "there's no such command"
  syntax          | "the command doesn't take those words"
  bad_name        | "a name is a lower-case letter and then up to 14 of a-z, 0-9, '.', '_' and '-'"
  bad_address     | "an address is written like 192.168.1.1"
  bad_subnet      | "a subnet is written like 192.168.1.1/24"
  bad_seconds     | "a trial lasts from 1 to 86400 seconds"
  reserved        | "that address is never routed, so declare the one that you reach the router from"
  host_bits       | "a route's destination has to be its subnet's first address"
  wrong_kind      | "interfaces and bridges share their names, and that one is the other kind"
  too_many        | "the candidate has as many of those as it may"
  missing         | "the candidate has no such entry"
  invalid         | "the candidate has problems"
  stale           | "the running tree has changed since your candidate's start, so use update"
  conflict        | "these were changed on both sides, so use update mine or update theirs"
  no_operator     | "declare your address with the operator command, or use a trial"
  not_reached     | "the running tree doesn't reach your address, so declare another, or use a trial"
  needs_trial     | "this removes your network's last pool or the route to your address, so use a trial"
  trial_pending   | "a trial has to be confirmed or reverted first"
  no_trial        | "that revision isn't on trial"
  not_kept        | "that revision isn't the latest trial, or it wasn't reverted"
  has_edits       | "this would replace your candidate, so commit or discard that first"
  not_saved       | "the change couldn't be saved, and had no effect"
  unsure          | "the change may or may not have been saved"
  too_long        | "the line is too long"
  busy            | "the server has too many connections"
}
