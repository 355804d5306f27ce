// Moving a component's unread calls from its older copies to its newest.

part of hotswap

import tasks
import ../core/chunked_queue { ChunkedQueue }
import ../core/trail { CopyId }

// Moves the letters that can be moved from a component's older copies to its newest, and returns
// how many there were. Handovers are rare, so this wakes that copy itself.
internal fn Runtime.hand_over(edit self, name: Str) -> Int fails Failure uses tasks {
  claim succeeds == (old @phase is :running and old @ledger.graph.find(name) is not none)
  claim if fails { identical(self, old self) }
  claim if (old self).accounts_for_each_call() { @accounts_for_each_call() }

  // Just the calls that are due to move do so, and they join the newest copy's queue in order.
  claim if succeeds and (old self).accounts_for_each_call() {
    every newest: CopyId {
      if old @ledger.graph.find(name) == newest.component and (old @ledger).is_newest(newest) {
        moved = (old self).backlog_of(newest)
          .filter(letter => (old self).is_due_a_move(letter.slot, newest))
        result == moved.size
          and identical(@mail_of(newest), (old self).mail_of(newest) + moved)
          and every slot: Size {
            @has_redirected(
              old self,
              slot,
              if (old self).is_due_a_move(slot, newest) { some(newest) } else { none },
            )
          }
      }
    }
  }

  component = @find(name)
  if @phase is not :running { fail :not_running }

  newest = @ledger.newest(component)
  before = mailbox_of(@mailboxes, newest).letters.size
  prove if @matches_ledger() {
    every slot: Size {
      if @queued_for(slot) is some(id) { @ledger.is_in_service(id) }
    }
  } by {
    @calls_are_in_service()
  }

  // The backlog frees its chunks as the mailboxes fill theirs, so it's never in memory twice.
  var backlog = @take_backlog(newest)
  spec letters = backlog.items()
  spec var done = 0
  while take backlog.pop() is some(letter) {
    invariant 0 <= done <= letters.size and identical(backlog.items(), letters[done..])
    invariant @phase is :running and @ledger.is_newest(newest)
    invariant every slot: Size { @stage(slot) == (old self).stage(slot) }
    invariant if (old self).accounts_for_each_call() {
      @accounts_for_each_call_mid_handover(newest, letters[done..])
    }

    invariant if (old self).accounts_for_each_call() {
      every slot: Size {
        is_due = (old self).is_due_a_move(slot, newest)
        is_left = count_for(letters[done..], slot) > 0
        @has_redirected(old self, slot, if is_due and not is_left { some(newest) } else { none })
          and @is_due_a_move(slot, newest) == (is_due and is_left)
      }
    }

    invariant if (old self).accounts_for_each_call() {
      identical(
        @mail_of(newest),
        (old self).mail_of(newest)
          + letters[..done].filter(each => (old self).is_due_a_move(each.slot, newest)),
      )
    }

    prove every slot: Size {
      count_for(letters[done..], slot)
        == count_for(letters[done + 1..], slot) + Int(slot == letter.slot)
    }

    prove if (old self).accounts_for_each_call() {
      @queued_for(letter.slot) is some(id)
        and id.component == newest.component
        and id != newest
        and count_for(letters[done + 1..], letter.slot) == 0
        and @is_due_a_move(letter.slot, newest) == (old self).is_due_a_move(letter.slot, newest)
    }

    spec slot_posted = letter.slot
    @post_again(letter)
    prove if (old self).accounts_for_each_call() {
      (@queued_for(slot_posted) == newest) == (old self).is_due_a_move(slot_posted, newest)
    }

    prove if (old self).accounts_for_each_call() { @matches_ledger_mid_handover(newest.component) }
    prove if (old self).accounts_for_each_call() { @has_noted_each_running_call() }
    spec done += 1
  }

  prove if (old self).accounts_for_each_call() {
    every slot: Size { not @is_due_a_move(slot, newest) }
  }

  prove if (old self).accounts_for_each_call() { @ledger.tracks_open_calls() } by {
    @ends_handover(newest)
  }

  mailbox = mailbox_of(@mailboxes, newest)
  moved = mailbox.letters.size - before
  if moved > 0 { mailbox.has_mail.wake_all() }
  moved
}

// Empties the mailboxes of the copies that are older than `newest`, oldest first.
fn Runtime.take_backlog(edit self, newest: CopyId) -> ChunkedQueue<Letter<Message>> {
  claim identical(result.items(), (old self).backlog_of(newest))
  claim every id: CopyId {
    @mailboxes.has(id) == (old @mailboxes).has(id)
      and identical(@mail_of(id), if @is_older(id, newest) { [] } else { (old self).mail_of(id) })
  }

  claim if (old self).has_a_letter_for_each_queued_call() {
    every slot: Size {
      count_for(result.items(), slot)
        == Int(@queued_for(slot) is some(id) and @is_older(id, newest))
    }
  }

  var backlog = ChunkedQueue<Letter<Message>>.new()
  for done, each in @ledger.rosters[newest.component].copies {
    spec emptied = @ledger.rosters[newest.component].copies[..done]

    invariant identical(backlog.items(), (old self).mail_in(emptied, newest))
    invariant every id: CopyId {
      @mailboxes.has(id) == (old @mailboxes).has(id)
        and identical(
          @mail_of(id),
          if is_among(id, emptied, newest) { [] } else { (old self).mail_of(id) },
        )
    }

    invariant if (old self).has_a_letter_for_each_queued_call() {
      every slot: Size {
        count_for(backlog.items(), slot)
          == Int(@queued_for(slot) is some(id) and is_among(id, emptied, newest))
      }
    }

    if each.version == newest.version { continue }
    edit mailbox = mailbox_of(edit @mailboxes, CopyId { ..newest, version: each.version })
    backlog.append(replace(edit mailbox.letters, ChunkedQueue()))
  }

  backlog
}

// Posts a letter of the backlog to the newest copy, or back to its own if it has to stay there.
fn Runtime.post_again(edit self, take letter: Letter<Message>) {
  claim @changed_only(old self, old letter.slot)
    and @stage(old letter.slot) == (old self).stage(old letter.slot)
  claim every id: CopyId { @ledger.is_newest(id) == (old @ledger).is_newest(id) }
  claim every request: Size {
    every id: CopyId {
      @ledger.may_move(request, id) == (old @ledger).may_move(request, id)
    }
  }

  claim if (old self).stage(old letter.slot) is :queued
      and (old self).has_noted_each_running_call() {
    @has_noted_each_running_call()
  }

  claim every id: CopyId {
    every slot: Size {
      @letters_for(id, slot)
        == (old self).letters_for(id, slot)
          + Int(slot == old letter.slot and @visit_in(slot)?.to == id)
    }
  }

  claim (old self).visit_in(old letter.slot) is some(was)
    and @visit_in(old letter.slot) is some(visit)
    and @has_redirected(old self, old letter.slot, some(visit.to))
    and visit.to.component == was.to.component
    and (if (old @ledger).may_move(was.request, was.to) {
      @ledger.is_newest(visit.to)
    } else {
      visit.to == was.to
    })
    and every id: CopyId {
      identical(
        @mail_of(id),
        if id == visit.to { (old self).mail_of(id) + [old letter] } else { (old self).mail_of(id) },
      )
    }

  claim if (old self).visit_in(old letter.slot) is some(was)
      and (old self).matches_ledger_mid_handover(was.to.component) {
    @matches_ledger_mid_handover(was.to.component)
  }

  edit visit = @calls.in_slot(letter.slot).open_visit()
  retired = @ledger.move_call(edit visit)
  to = visit.to
  spec did_match = (old self).matches_ledger_mid_handover(to.component)
  prove if did_match { @ledger.tracks_open_calls_mid_handover(to.component) }
  prove if did_match { @has_the_ledgers_calls() }
  @retire(retired)
  prove if did_match { @has_a_mailbox_for_each_copy() }
  mailbox_of(edit @mailboxes, to).letters.push(letter)
  prove if did_match { @has_a_mailbox_for_each_copy() }
}
