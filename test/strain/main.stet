// Puts the runtime under strain, on real threads. The arguments name one check, since each needs a
// process and a memory limit of its own. test/strain.sh and test/memory_limit.sh run them.

import ./deadline
import ./handover
import ./installs { Errand }
import ./overload { Backlog, Callers, Place }
import ./shortage_mailboxes
import ./shortage_replies

fn main() {
  match Env.args().map(arg => "{arg}") {
    ["recovery", "by_handover"] => overload.check_recovery(is_by_handover: true)
    ["recovery", "in_place"] => overload.check_recovery(is_by_handover: false)
    ["recovery", "beside_a_request"] => overload.check_recovery_beside_a_request_from_the_peak()
    ["backlog", place, callers] => overload.check_that_memory_comes_back(Backlog {
      place: Place.from_name(place) else panic("there's no such place"),
      callers: Callers.from_name(callers) else panic("there are no such callers"),
    })
    ["handover", "to_idle"] => handover.check_unrelated_requests(has_own_call: false)
    ["handover", "to_busy"] => handover.check_unrelated_requests(has_own_call: true)
    ["handover", "shapes"] => for shape in handover.shapes { handover.check_memory_needed(shape) }
    ["mailboxes", kind] => shortage_mailboxes.check_shortages(kind)
    ["replies", "every_hog"] => shortage_replies.check_every_hog()
    ["replies", "slow_cleanup"] => shortage_replies.check_a_slow_cleanup()
    ["deadline"] => deadline.check_a_busy_runtime(is_by_cancel: false)
    ["cancel"] => deadline.check_a_busy_runtime(is_by_cancel: true)
    ["installs"] => installs.check_many_at_once(["tax"])
    ["releases"] => installs.check_many_at_once(["tax", "shipping"])
    ["crowds"] => for errand in Errand.all { installs.check_a_crowd(errand) }
    else => panic("there's no such check")
  }
}
