// Moving a component's unread calls from its older copies to its newest. handover_rules.stet has
// the words of its claims, and proofs/handovers.stet has the reasons that they hold.

part of hotswap

import tasks
import ../core/chunked_queue { ChunkedQueue }
import ../core/trail { CopyId }

// Moves the letters that can be moved from a component's older copies to its newest, and returns
// how many there were. Handovers are rare, so this wakes that copy itself.
internal fn Runtime.hand_over(edit self, name: Str) -> Int fails Failure uses tasks {
  claim succeeds == (old @phase is :running and old @ledger.graph.find(name) is not none)
  claim if fails { identical(self, old self) }
  claim if (old self).accounts_for_each_call() { @accounts_for_each_call() }
  claim if succeeds and (old self).accounts_for_each_call() {
    @has_handed_over(old self, name, result)
  }

  component = @find(name)
  if @phase is not :running { fail :not_running }

  newest = @ledger.newest(component)
  own_letters = mailbox_of(@mailboxes, newest).letters.size

  // The backlog frees its chunks as the mailboxes fill theirs, so it's never in memory twice.
  var backlog = @take_backlog(newest)
  proof @begins_handover(old self, newest, backlog.items())
  while take backlog.pop() is some(letter) {
    invariant @has_handed_over_all_but(old self, newest, backlog.items())

    spec before = self
    spec posted = letter
    @post_again(letter)
    proof @continues_handover(old self, before, newest, posted, backlog.items())
  }

  proof @ends_handover(old self, newest)
  mailbox = mailbox_of(@mailboxes, newest)
  moved = mailbox.letters.size - own_letters
  if moved > 0 { mailbox.has_mail.wake_all() }
  moved
}

// Empties the mailboxes of the copies that are older than `newest`, oldest first.
fn Runtime.take_backlog(edit self, newest: CopyId) -> ChunkedQueue<Letter<Message>> {
  claim @has_taken_backlog(old self, newest, result.items())

  var backlog = ChunkedQueue<Letter<Message>>.new()
  copies = @ledger.rosters[newest.component].copies
  for done, each in copies {
    invariant @has_emptied(old self, copies[..done], newest, backlog.items())

    if each.version == newest.version { continue }
    edit mailbox = mailbox_of(edit @mailboxes, CopyId { ..newest, version: each.version })
    backlog.append(replace(edit mailbox.letters, ChunkedQueue()))
  }

  backlog
}

// Posts a letter of the backlog to the newest copy, or back to its own if it has to stay there.
fn Runtime.post_again(edit self, take letter: Letter<Message>) {
  claim @has_rerouted(old self, old letter.slot)
  claim @has_added_letter(old self, old letter)
  claim @has_touched_only(old self, old letter.slot)

  edit visit = @calls.in_slot(letter.slot).open_visit()
  retired = @ledger.move_call(edit visit)
  to = visit.to
  proof @counts_the_moved_call(old self, letter.slot)
  @retire(retired)
  mailbox_of(edit @mailboxes, to).letters.push(letter)
  prove if (old self).has_a_mailbox_for_each_copy() and @phase is not :stopped {
    @has_a_mailbox_for_each_copy()
  }
}
