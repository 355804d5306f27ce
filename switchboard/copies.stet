// The copies that are in service, and their retirement.

part of hotswap

import tasks
import ../core/trail { CopyId }

// Lists a component's copies that haven't been retired, oldest first.
pub fn Runtime.copies(self, component: Str) -> List<CopyStatus> fails Failure {
  @ledger.rosters[@find(component)].copies
}

internal fn Runtime.takeovers(self, name: Str) -> tasks.Notify fails Failure {
  @taken_over[@find(name)]
}

internal fn Runtime.has_taken_over(self, name: Str, version: Int) -> Bool fails Failure {
  oldest = @ledger.rosters[@find(name)].copies.first() else fail :not_running
  if oldest.version < version and @phase is :stopped { fail :not_running }
  oldest.version >= version
}

// Closes the copies' mailboxes, which ends their threads.
fn Runtime.retire(edit self, copies: [CopyId]) {
  claim if @phase is :stopped {
    identical(@mailboxes, old @mailboxes)
  } else {
    has_closed(old @mailboxes, @mailboxes, copies)
  }

  claim @has_same_mail(old self)

  // `stop` has closed them all already.
  if @phase is :stopped { return }

  for id in copies {
    mailbox = @mailboxes.swap_remove(id) else panic("a copy is retired once")
    if not mailbox.letters.is_empty() { panic("a letter's request pins its copy") }
    mailbox.has_mail.wake_all()
    @changed.wake_all()
    if @ledger.rosters[id.component].copies.all(each => each.version > id.version) {
      @taken_over[id.component].wake_all()
    }
  }
}
