// Why a handover keeps its claims: what's true each time around its loops, and the lemmas that
// carry that from its beginning to its end.

part of hotswap

import ../../core/trail { CopyId }

// Whether `backlog` has the letters of those copies in `emptied` that are older than `newest`.
spec fn Runtime.has_emptied(
  self,
  start: Runtime<Version, Message, Reply>,
  emptied: [CopyStatus],
  newest: CopyId,
  backlog: [Letter<Message>],
) -> Bool {
  identical(backlog, start.mail_in(emptied, newest))
    and (every id: CopyId {
      @mailboxes.has(id) == start.mailboxes.has(id)
        and identical(
          @mail_of(id),
          if is_among(id, emptied, newest) { [] } else { start.mail_of(id) },
        )
    })
    and if start.has_a_letter_for_each_queued_call() {
      every slot: Size {
        count_for(backlog, slot)
          == Int(@queued_for(slot) is some(id) and is_among(id, emptied, newest))
      }
    }
}

spec fn is_among(id: CopyId, copies: [CopyStatus], newest: CopyId) -> Bool {
  id.component == newest.component
    and id != newest
    and any each in copies { each.version == id.version }
}

// Whether a handover has posted all of its backlog again, apart from `rest`.
spec fn Runtime.has_handed_over_all_but(
  self,
  start: Runtime<Version, Message, Reply>,
  newest: CopyId,
  rest: [Letter<Message>],
) -> Bool {
  letters = start.backlog_of(newest)
  done = letters.size - rest.size
  done >= 0
    and identical(rest, letters[done..])
    and @phase is :running
    and @ledger.is_newest(newest)
    and (every slot: Size { @stage(slot) == start.stage(slot) })
    and if start.accounts_for_each_call() {
      @accounts_for_each_call_mid_handover(newest, rest)
        and (every slot: Size {
          is_due = start.is_due_a_move(slot, newest)
          is_left = count_for(rest, slot) > 0
          @has_redirected(start, slot, if is_due and not is_left { some(newest) } else { none })
            and @is_due_a_move(slot, newest) == (is_due and is_left)
        })
        and identical(
          @mail_of(newest),
          start.mail_of(newest)
            + letters[..done].filter(each => start.is_due_a_move(each.slot, newest)),
        )
    }
}

// The backlog has every call that's due to move, since a call's copy is always in service.
proof fn Runtime.begins_handover(
  self,
  start: Runtime<Version, Message, Reply>,
  newest: CopyId,
  backlog: [Letter<Message>],
) {
  require start.phase is :running, start.ledger.is_newest(newest)
  require identical(self, Runtime { ..start, mailboxes: @mailboxes })
  require @has_taken_backlog(start, newest, backlog)
  claim @has_handed_over_all_but(start, newest, backlog)

  prove if start.matches_ledger() {
    every slot: Size {
      if start.queued_for(slot) is some(id) { start.ledger.is_in_service(id) }
    }
  } by {
    start.calls_are_in_service()
  }
}

proof fn Runtime.calls_are_in_service(self) {
  require @matches_ledger()
  claim every slot: Size {
    if @visit_in(slot) is some(visit) { @ledger.is_in_service(visit.to) }
  }

  prove every slot: Size {
    if @visit_in(slot) is some(visit) { @ledger.is_in_service(visit.to) }
  } by {
    if @visit_in(slot) is some(found) { ledger.open_calls_are_safe(@ledger, found, found) }
  }
}

// The ledger and the table of calls have each swapped the same visit for another, or neither has.
proof fn Runtime.counts_the_moved_call(self, before: Runtime<Version, Message, Reply>, slot: Size) {
  require slot < before.calls.slots().size
  require identical(@calls.slots(), before.calls.slots().with_item_at(slot, @calls.get(slot)))
  require @unanswered == before.unanswered
  require before.visit_in(slot) is some(sent)
    and @visit_in(slot) is some(visit)
    and @ledger.has_moved_call(before.ledger, sent, visit)
  claim if before.has_the_ledgers_calls() { @has_the_ledgers_calls() }
}

// A letter moves exactly if it was due to at the start, since no earlier move changes that.
proof fn Runtime.continues_handover(
  self,
  start: Runtime<Version, Message, Reply>,
  before: Runtime<Version, Message, Reply>,
  newest: CopyId,
  letter: Letter<Message>,
  rest: [Letter<Message>],
) {
  require before.has_handed_over_all_but(start, newest, [letter] + rest), @phase is :running
  require @has_rerouted(before, letter.slot), @has_added_letter(before, letter)
  require @has_touched_only(before, letter.slot)
  claim @has_handed_over_all_but(start, newest, rest)

  spec letters = start.backlog_of(newest)
  spec done = letters.size - rest.size
  prove identical(letters[..done], letters[..done - 1] + [letter])
    and identical(rest, letters[done..])
  prove every slot: Size {
    count_for([letter] + rest, slot) == count_for(rest, slot) + Int(slot == letter.slot)
  }

  prove every id: CopyId {
    every slot: Size {
      @letters_for(id, slot)
        == before.letters_for(id, slot) + Int(slot == letter.slot and @visit_in(slot)?.to == id)
    }
  }

  if start.accounts_for_each_call() {
    prove before.queued_for(letter.slot) is some(id)
      and id.component == newest.component
      and id != newest
      and count_for(rest, letter.slot) == 0
      and before.is_due_a_move(letter.slot, newest) == start.is_due_a_move(letter.slot, newest)
    prove (@queued_for(letter.slot) == newest) == start.is_due_a_move(letter.slot, newest)
    prove @matches_ledger_mid_handover(newest.component)
    prove @has_noted_each_running_call()
  }
}

// No call is left behind its request, since one that's running would have kept it from moving.
proof fn Runtime.ends_handover(self, start: Runtime<Version, Message, Reply>, newest: CopyId) {
  require @has_handed_over_all_but(start, newest, [])
  claim if start.accounts_for_each_call() { @accounts_for_each_call() }

  if start.accounts_for_each_call() {
    prove every slot: Size { not @is_due_a_move(slot, newest) }
    prove every visit in @ledger.open { calls_with(@calls.slots(), visit) > 0 }
    prove every slot in 0..@calls.slots().size {
      if @calls.slots()[slot] is some(call)
          and call.visit is some(visit)
          and visit.to.component == newest.component {
        visit.to == newest or not @ledger.may_move(visit.request, visit.to)
      }
    }

    prove @ledger.tracks_open_calls()
  }
}
