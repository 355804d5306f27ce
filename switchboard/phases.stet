// Starting and stopping.

part of hotswap

import tasks
import ../core/trail { CopyId }

type Phase = new | starting | running | draining | stopped

internal fn Runtime.changes(self) -> tasks.Notify { @changed }

// Whether requests are being accepted.
pub fn Runtime.is_running(self) -> Bool { @phase is :running }

// Returns the copies that need threads. Requests are accepted once all of them have one.
internal fn Runtime.start(edit self) -> List<CopyId> fails StartError {
  if @phase is not :new { fail :already_started }

  @phase = :starting
  @end_startup_if_ready()
  @installs.waiting()
}

// The startup is over once each component's first version has a thread.
fn Runtime.end_startup_if_ready(edit self) {
  if @phase is :starting and @installs.is_none_waiting() { @phase = :running }
}

// Refuses new requests, while those that were accepted go on.
internal fn Runtime.drain(edit self) uses tasks {
  @wake_waiting_releases()
  if @phase is not :stopped { @phase = :draining }
  @changed.wake_all()
}

// As the runtime begins to end, their callers have to find out that no thread will come.
fn Runtime.wake_waiting_releases(self) {
  if @phase is :running { @installs.wake_callers() }
}

internal fn Runtime.is_idle(self) -> Bool {
  claim if @matches_ledger() { result == (@unanswered == 0) }

  @ledger.is_idle()
}

// Has every thread end. Letters are only left if a cancel has cut the draining short.
internal fn Runtime.stop(edit self) uses tasks {
  claim @phase is :stopped and @mailboxes.is_empty()
  claim every slot: Size { @has_interrupted(old self, slot) }

  @wake_waiting_releases()
  @phase = :stopped
  for _, mailbox in replace(edit @mailboxes, Map()) { mailbox.has_mail.wake_all() }
  queued = @calls.slots_where(call => call.is_queued)
  for done, slot in queued {
    invariant if (old self).matches_ledger() { @matches_ledger() }
    invariant every other: Size {
      if queued[..done].has(other) {
        @has_interrupted(old self, other)
      } else {
        identical(@calls.get(other), (old @calls).get(other))
      }
    }

    spec before = @calls
    @calls.in_slot(slot).leave_queue()
    prove every visit: Visit {
      calls_with(@calls.slots(), visit) == calls_with(before.slots(), visit)
    }

    prove if (old self).matches_ledger() { @matches_ledger() }
    @answer(slot, :failed(:interrupted)).wake_all()
  }

  for key in @taken_over { key.wake_all() }
  @changed.wake_all()
}
