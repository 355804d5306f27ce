// The state that the threads share: the ledger, the mailboxes and the calls in progress. Its
// methods are in switchboard/, in a file for each job.
//
// It has one lock, so that choosing a copy, pinning it and posting to its mailbox are one step that
// no install can come between. No method waits, starts a thread or runs a handler. The wakes for
// each call are left to the callers, since a thread that's woken can push the lock's holder off its
// core.

part of hotswap

import tasks
import ./core/chunked_queue { ChunkedQueue }
import ./core/component_set { ComponentId }
import ./core/elastic_map { ElasticMap }
import ./core/graph { Graph, Node }
import ./core/install_queue { InstallQueue }
import ./core/ledger { Ledger }
import ./core/slab { Slab }
import ./core/trail { CopyId }

// Make a `locked port` from this type, and pass it to this package's functions.
pub port type Runtime<Version: Owned, Message: Owned, Reply: Owned> {
  ledger: Ledger,
  phase: Phase,
  mailboxes: Map<CopyId, Mailbox<Message>>,
  calls: Slab<Call<Reply>>,
  unanswered: Size = 0,
  // The slot of each running call, by the worker that received it.
  running: ElasticMap<tasks.UnitId, Size> = ElasticMap(),
  // The name of the component that each copy's thread is serving. A handler's tasks and cleanups
  // all run on its thread, so this tells them from other callers, even once their call is answered.
  served_by: Map<ThreadId, Text> = Map(),
  installs: InstallQueue<Version>,
  // Woken when the phase, the offers or the copies change, and when the last request has drained.
  // Only `run` waits on this, since callers can come in thousands, and each change would wake them
  // all.
  changed: tasks.Notify,
  // For each component, a key that's woken when its oldest copy is retired, or the runtime stops.
  taken_over: List<tasks.Notify>,
}
  // No task or thread can see the records out of step, in whatever order they call these.
  // `hand_over` relies on the first three rules together, and claims to keep them together.
  claim every pub method except [hand_over] {
    if (old self).matches_ledger() { @matches_ledger() }
  }

  claim every pub method except [hand_over] {
    if (old self).matches_ledger() and (old self).has_a_letter_for_each_queued_call() {
      @has_a_letter_for_each_queued_call()
    }
  }

  claim every pub method except [hand_over] {
    if (old self).matches_ledger() and (old self).has_noted_each_running_call() {
      @has_noted_each_running_call()
    }
  }

  claim every pub method {
    if (old self).has_a_worker_for_each_running_call() { @has_a_worker_for_each_running_call() }
  }

  // Once it has begun to end, it never accepts a request again.
  claim every method {
    if old @phase is :draining | :stopped { @phase == old @phase or @phase is :stopped }
  }

  // Only these methods touch a call, and each claims exactly what it does.
  claim every method except [
    send_request,
    send_call,
    post,
    done_with,
    narrow,
    receive,
    finish,
    answer,
    collect,
    drop_stranded_answers,
    hand_over,
    post_again,
    stop,
  ] { identical(@calls, old @calls) }

  claim every method except [receive, finish] { identical(@running, old @running) }

  // Nothing else puts a copy into service, or holds a request.
  claim every method except [activate] { @ledger.releases == old @ledger.releases }

  claim every method except [activate, deactivate] { identical(@served_by, old @served_by) }

// What `ThisCore.me` returns. That can't be called under the lock, so callers pass it in.
internal type ThreadId = Int

type Mailbox<Message: Owned> { letters: ChunkedQueue<Letter<Message>>, has_mail: tasks.Notify }

pub fn Runtime.new(take components: List<Component<Version>>) -> Runtime<Version, Message, Reply>
    fails GraphError uses tasks {
  claim if succeeds {
    result.accounts_for_each_call()
      and result.has_a_worker_for_each_running_call()
      and result.served_by.is_empty()
  }

  ledger = Ledger(Graph(components.map(each => Node { name: each.name, calls: each.calls })))
  taken_over = components.map(_ => tasks.Notify())
  var first_versions = List<Version>()
  for component in take components { first_versions.push(take component.version) }

  Runtime {
    ledger,
    phase: :new,
    mailboxes: Map(),
    calls: Slab(),
    installs: InstallQueue(first_versions),
    changed: tasks.Notify(),
    taken_over,
  }
}

fn Runtime.find(self, name: Str) -> ComponentId fails Failure {
  @ledger.graph.find(name) else fail :unknown_component(name)
}

fn mailbox_of<Message: Owned>(
  mailboxes: Map<CopyId, Mailbox<Message>>,
  id: CopyId,
) -> edit Mailbox<Message> {
  mailboxes.get(id) else panic("a copy that's in service has a mailbox")
}
