// How a version goes into service: it's offered, and then activated by the thread that will serve
// it. An install is a release of one.

part of hotswap

import cores
import tasks
import ../core/chunked_queue { ChunkedQueue }
import ../core/install_queue { Offer }
import ../core/trail { CopyId }

// How an install or a release has ended.
internal type Outcome = installed | withdrawn

// What a thread needs in order to serve one copy.
internal data Assignment<Version: Owned> {
  id: CopyId,
  name: Text,
  version: Version,
  has_mail: tasks.Notify,
}

// Queues a release's versions for threads, and returns the copies that they will be.
internal fn Runtime.offer(edit self, take updates: List<Update<Version>>) -> List<CopyId>
    fails Failure uses tasks {
  claim succeeds
    == (old @phase is :running
      and (old self).are_good_names(old updates)
      and old updates.size + old @ledger.graph.names.size <= 255)
  claim if succeeds {
    (old self).are_next_copies(result, old updates) and @has_offered(old self, result, old updates)
  } else {
    identical(self, old self)
  }

  release = @next_copies(updates)
  if release.size + @ledger.graph.names.size > cores.most_threads { fail :release_too_large }
  if @phase is not :running { fail :not_running }

  settled = tasks.Notify()
  for at, update in take updates {
    invariant @has_offered(old self, release, (old updates)[..at])

    @installs.push(release[at], Offer { version: take update.version, release, settled })
  }

  @changed.wake_all()
  release
}

fn Runtime.next_copies(self, updates: [Update<Version>]) -> List<CopyId> fails Failure {
  claim succeeds == @are_good_names(updates)
  claim if succeeds { @are_next_copies(result, updates) }

  var copies = List<CopyId>()
  for done, update in updates {
    invariant @are_good_names(updates[..done]) and @are_next_copies(copies, updates[..done])

    component = @find(update.component)
    if copies.any(id => id.component == component) { fail :repeated_component(update.component) }
    copies.push(@installs.next_copy_of(component))
  }

  copies
}

internal fn Runtime.next_offer(edit self) -> CopyId? {
  if @phase is :running { @installs.first() } else { none }
}

// Returns the key to wait on while a release is pending. It's none if it has gone into service.
internal fn Runtime.settling(self, release: [CopyId]) -> tasks.Notify? { @installs.key_of(release) }

// Whether any of these copies is waiting for a thread, and could still get one.
internal fn Runtime.is_pending(self, copies: [CopyId]) -> Bool {
  @phase is :running and @installs.is_any_waiting(copies)
}

// Says how a release has ended, once its caller has stopped waiting. If it hasn't gone into
// service, it's withdrawn in the same step so that it never can, and the threads that it has got
// are ended.
internal fn Runtime.conclude(edit self, release: [CopyId]) -> Outcome uses tasks {
  claim (result is :withdrawn) == release.any(id => (old @installs.offers).has(id))
  claim if result is :installed { identical(self, old self) }
  claim @installs.has_removed(old @installs, release)

  // This step installs nothing and holds no request, and a withdrawn release's threads are to end.
  claim identical(@ledger, old @ledger)
  claim if result is :withdrawn {
    every id: CopyId {
      @installs.standing_by.has(id) == ((old @installs.standing_by).has(id) and not release.has(id))
    }
  }

  if not @installs.is_any_waiting(release) { return :installed }

  @retire(@installs.withdraw(release))
  @changed.wake_all()
  :withdrawn
}

// Gives an offered version to the calling thread. The last thread of a release to do so puts all of
// its copies into service. Returns none if the version isn't wanted now.
internal fn Runtime.activate(edit self, id: CopyId, thread: ThreadId) -> Assignment<Version>?
    uses tasks {
  claim (result is not none)
    == (old @phase is not :draining | :stopped and (old @installs.offers).has(id))

  // The thread gets the version that was offered under this number.
  claim if result is some(assignment) {
    assignment.id == id
      and @installs.has_removed(old @installs, [id])
      and (old @installs.offers).get(id) is some(offer)
      and identical(offer.version, assignment.version)
      and @is_whole_or_waiting(old self, id, offer.release)
  } else {
    identical(self, old self)
  }

  // From now on, its requests are refused as that component's.
  claim @changed_only_thread(old self, thread)
  claim if result is not none { @served_by.get(thread) == @ledger.graph.names[id.component] }

  if @phase is :draining | :stopped { return none }

  offer = try @installs.take_up(id)
  name = @ledger.graph.names[id.component]
  @served_by[thread] = name
  has_mail = tasks.Notify()
  if @mailboxes.has(id) { panic("a copy gets one thread") }
  @mailboxes[id] = Mailbox { letters: ChunkedQueue(), has_mail }
  if @installs.has_all_threads(offer.release) {
    @installs.end_standby(offer.release)

    // allow(slow-guard): a release is short, and is checked once
    @retire(@ledger.install(offer.release))
    offer.settled.wake_all()
  }

  @end_startup_if_ready()
  @changed.wake_all()
  Assignment { id, name, version: take offer.version, has_mail }
}

// Says that a thread has finished with its copy. Once the run is over, its number may be given to
// one of the program's own.
internal fn Runtime.deactivate(edit self, thread: ThreadId) {
  claim not @served_by.has(thread) and @changed_only_thread(old self, thread)

  @served_by.swap_remove(thread)
}
