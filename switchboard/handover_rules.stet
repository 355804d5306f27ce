// The words that a handover's claims use. None of this is compiled.

part of hotswap

import ../core/component_set { ComponentId }
import ../core/trail { CopyId }

// Whether just the calls that were due to move have done so, and have joined the newest copy's
// queue in order, and `count` is how many there were.
spec fn Runtime.has_handed_over(
  self,
  before: Runtime<Version, Message, Reply>,
  name: Str,
  count: Int,
) -> Bool {
  every newest: CopyId {
    if before.ledger.graph.find(name) == newest.component and before.ledger.is_newest(newest) {
      moved = before.backlog_of(newest).filter(letter => before.is_due_a_move(letter.slot, newest))
      count == moved.size
        and identical(@mail_of(newest), before.mail_of(newest) + moved)
        and every slot: Size {
          @has_redirected(
            before,
            slot,
            if before.is_due_a_move(slot, newest) { some(newest) } else { none },
          )
        }
    }
  }
}

// Whether `backlog` has the letters of the older copies, whose mailboxes are now empty.
spec fn Runtime.has_taken_backlog(
  self,
  before: Runtime<Version, Message, Reply>,
  newest: CopyId,
  backlog: [Letter<Message>],
) -> Bool {
  identical(backlog, before.backlog_of(newest))
    and (every id: CopyId {
      @mailboxes.has(id) == before.mailboxes.has(id)
        and identical(@mail_of(id), if @is_older(id, newest) { [] } else { before.mail_of(id) })
    })
    and if before.has_a_letter_for_each_queued_call() {
      every slot: Size {
        count_for(backlog, slot) == Int(@queued_for(slot) is some(id) and @is_older(id, newest))
      }
    }
}

// Whether a call now goes to the newest copy if it could move, and otherwise to the same one.
spec fn Runtime.has_rerouted(self, before: Runtime<Version, Message, Reply>, slot: Size) -> Bool {
  before.visit_in(slot) is some(was)
    and @visit_in(slot) is some(visit)
    and @has_redirected(before, slot, some(visit.to))
    and visit.to.component == was.to.component
    and if before.ledger.may_move(was.request, was.to) {
      @ledger.is_newest(visit.to)
    } else {
      visit.to == was.to
    }
}

// Whether a letter has joined the back of its call's mailbox, and no other mail has changed.
spec fn Runtime.has_added_letter(
  self,
  before: Runtime<Version, Message, Reply>,
  letter: Letter<Message>,
) -> Bool {
  @visit_in(letter.slot) is some(visit) and every id: CopyId {
    identical(
      @mail_of(id),
      if id == visit.to { before.mail_of(id) + [letter] } else { before.mail_of(id) },
    )
  }
}

// Whether a step has changed at most where one call goes, and leaves the rest of a handover to go
// on as it would have.
spec fn Runtime.has_touched_only(
  self,
  before: Runtime<Version, Message, Reply>,
  slot: Size,
) -> Bool {
  @changed_only(before, slot)
    and @stage(slot) == before.stage(slot)
    and (every id: CopyId { @ledger.is_newest(id) == before.ledger.is_newest(id) })
    and (every request: Size {
      every id: CopyId {
        @ledger.may_move(request, id) == before.ledger.may_move(request, id)
      }
    })
    and (if before.stage(slot) is :queued and before.has_noted_each_running_call() {
      @has_noted_each_running_call()
    })
    and if before.visit_in(slot) is some(was)
        and before.matches_ledger_mid_handover(was.to.component) {
          @matches_ledger_mid_handover(was.to.component)
        }
}

// Whether this is one of the copies in service that `newest` has replaced.
spec fn Runtime.is_older(self, id: CopyId, newest: CopyId) -> Bool {
  id.component == newest.component and id != newest and @ledger.is_in_service(id)
}

// The letters in the older copies' mailboxes, with the oldest copy's first.
spec fn Runtime.backlog_of(self, newest: CopyId) -> [Letter<Message>] {
  roster = @ledger.rosters.get(newest.component) else return []
  @mail_in(roster.copies, newest)
}

spec fn Runtime.mail_in(self, copies: [CopyStatus], newest: CopyId) -> [Letter<Message>] {
  last = copies.last() else return []
  earlier = @mail_in(copies[..copies.size - 1], newest)
  if last.version == newest.version {
    earlier
  } else {
    earlier + @mail_of(CopyId { ..newest, version: last.version })
  }
}

// Whether a call is waiting in an older copy, and its request can leave that one.
spec fn Runtime.is_due_a_move(self, slot: Int, newest: CopyId) -> Bool {
  @stage(slot) is :queued
    and @visit_in(slot) is some(visit)
    and visit.to.component == newest.component
    and visit.to != newest
    and @ledger.may_move(visit.request, visit.to)
}

// Whether a call is as it was, apart from going to this copy if there is one.
spec fn Runtime.has_redirected(
  self,
  before: Runtime<Version, Message, Reply>,
  slot: Int,
  to: CopyId?,
) -> Bool {
  id = to else return identical(@calls.get(slot), before.calls.get(slot))
  before.calls.get(slot) is some(was)
    and @calls.get(slot) is some(call)
    and identical(call, Call { ..was, visit: call.visit })
    and was.visit is some(sent)
    and call.visit is some(visit)
    and visit.is_redirected(sent, id)
}

// How the records agree, partway through a handover

// `matches_ledger`, when some calls have yet to follow their requests.
spec fn Runtime.matches_ledger_mid_handover(self, component: ComponentId) -> Bool {
  @ledger.tracks_open_calls_mid_handover(component)
    and @has_the_ledgers_calls()
    and @has_a_mailbox_for_each_copy()
}

// `accounts_for_each_call`, when `rest` has the letters that are in no mailbox.
spec fn Runtime.accounts_for_each_call_mid_handover(
  self,
  newest: CopyId,
  rest: [Letter<Message>],
) -> Bool {
  @matches_ledger_mid_handover(newest.component)
    and @has_noted_each_running_call()
    and (every slot: Size {
      count_for(rest, slot) == 0
        or (count_for(rest, slot) == 1
          and @queued_for(slot) is some(id)
          and id.component == newest.component
          and id != newest)
    })
    and every id: CopyId {
      every slot: Size {
        @letters_for(id, slot) == Int(@queued_for(slot) == id and count_for(rest, slot) == 0)
      }
    }
}
