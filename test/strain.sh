#!/bin/sh
set -e
stet build test/strain/main.stet -o tmp/strain

# Runs checks side by side, and fails if any of them does.
together() {
  jobs=
  for check in "$@"; do
    timeout 300 tmp/strain $check &
    jobs="$jobs $!"
  done

  status=0
  for job in $jobs; do wait "$job" || status=1; done
  return $status
}

together "recovery by_handover" "recovery in_place" "recovery beside_a_request"
for place in mailbox handlers; do
  together "backlog $place waiting" "backlog $place given_up" "backlog $place crashed"
done

together "handover to_idle" "handover to_busy" "handover shapes"
together "mailboxes brief" "mailboxes lasting" "mailboxes mild" "mailboxes every_depth"
together "mailboxes brief_at_a_look" "mailboxes shedding" "replies slow_cleanup"
together deadline cancel
together installs
together releases
together crowds
