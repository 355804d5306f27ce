// The state that the threads share: the ledger, the mailboxes and the calls in progress.
//
// It has one lock, so that choosing a copy, pinning it and posting to its mailbox are one step that
// no install can come between. No method waits, starts a thread or runs a handler. The wakes for
// each call are left to the callers, since a thread that's woken can push the lock's holder off its
// core.

part of hotswap

import cores
import tasks
import ./core/chunked_queue { ChunkedQueue }
import ./core/component_set { ComponentId }
import ./core/elastic_map { ElasticMap }
import ./core/graph { Graph, Node }
import ./core/install_queue { InstallQueue, Offer }
import ./core/ledger { Ledger, Visit }
import ./core/slab { Slab }
import ./core/trail { CopyId }
import ./memory { Taking }

// Make a `locked port` from this type, and pass it to this package's functions.
pub port type Runtime<Version: Owned, Message: Owned, Reply: Owned> {
  ledger: Ledger,
  phase: Phase,
  mailboxes: Map<CopyId, Mailbox<Message>>,
  calls: Slab<Call<Reply>>,
  unanswered: Size = 0,
  // The slot of each running call, by the worker that received it.
  running: ElasticMap<tasks.UnitId, Size> = ElasticMap(),
  // The name of the component that each copy's thread is serving. A handler's tasks and cleanups
  // all run on its thread, so this tells them from other callers, even once their call is answered.
  served_by: Map<ThreadId, Text> = Map(),
  installs: InstallQueue<Version>,
  // Woken when the phase, the offers or the copies change, and when the last request has drained.
  // Only `run` waits on this, since callers can come in thousands, and each change would wake them
  // all.
  changed: tasks.Notify,
  // For each component, a key that's woken when its oldest copy is retired, or the runtime stops.
  taken_over: List<tasks.Notify>,
}
  // No task or thread can see the records out of step, in whatever order they call these.
  // `hand_over` relies on the first three rules together, and claims to keep them together.
  claim every pub method except [hand_over] {
    if (old self).is_sound() { @is_sound() }
  }

  claim every pub method except [hand_over] {
    if (old self).is_sound() and (old self).has_a_letter_for_each_queued_call() {
      @has_a_letter_for_each_queued_call()
    }
  }

  claim every pub method except [hand_over] {
    if (old self).is_sound() and (old self).has_noted_each_running_call() {
      @has_noted_each_running_call()
    }
  }

  claim every pub method {
    if (old self).has_a_worker_for_each_running_call() { @has_a_worker_for_each_running_call() }
  }

  // Once it has begun to end, it never accepts a request again.
  claim every method {
    if old @phase is :draining | :stopped { @phase == old @phase or @phase is :stopped }
  }

  // Only these methods touch a call, and each claims exactly what it does.
  claim every method except [
    send_request,
    send_call,
    post,
    done_with,
    narrow,
    receive,
    finish,
    answer,
    collect,
    drop_stranded_answers,
    hand_over,
    post_again,
    stop,
  ] { identical(@calls, old @calls) }

  claim every method except [receive, finish] { identical(@running, old @running) }

  // Nothing else puts a copy into service, or holds a request.
  claim every method except [activate] { @ledger.releases == old @ledger.releases }

  claim every method except [activate, deactivate] { identical(@served_by, old @served_by) }

type Phase = new | starting | running | draining | stopped

// What `ThisCore.me` returns. That can't be called under the lock, so callers pass it in.
internal type ThreadId = Int

type Mailbox<Message: Owned> { letters: ChunkedQueue<Letter<Message>>, has_mail: tasks.Notify }

type Call<Reply: Owned> {
  // It has a visit until its handler ends, and an answer from then on.
  visit: Visit?,
  answer: Answer<Reply>? = none,
  answered: tasks.Notify,
  caller: tasks.UnitId,
  is_awaited: Bool = true,
  // Whether its letter is still in the mailbox.
  is_queued: Bool = true,
}
  claim (@visit is none) == (@answer is not none)
  claim @answer is none or not @is_queued

fn Call.open_visit(self) -> edit Visit { @visit else panic("a context doesn't outlive its call") }

fn Call.leave_queue(edit self) {
  if not @is_queued { panic("a call is delivered once") }
  @is_queued = false
}

// A caller that a panic or a limit stopped as it waited will never collect its answer.
fn Call.is_stranded(self) -> Bool { @answer is not none and @caller.has_ended() }

internal data Letter<Message: Owned> { slot: Size, message: Message }
internal type Answer<Reply: Owned> = replied(Reply) | failed(Failure)

// What a worker finds in a mailbox. It's `:done` once the copy's thread should end.
internal type Delivery<Message: Owned> = ok(Letter<Message>) | not_yet | no_room | done

// A call that has been posted. The sender has to wake `has_mail`, if it's there.
internal data Ticket { slot: Size, answered: tasks.Notify, has_mail: tasks.Notify? }

// What a handler says of its callee as it sends a call.
internal type Afterward = may_call_again | done

// How an install or a release has ended.
internal type Outcome = installed | withdrawn

// What a thread needs in order to serve one copy.
internal data Assignment<Version: Owned> {
  id: CopyId,
  name: Text,
  version: Version,
  has_mail: tasks.Notify,
}

pub fn Runtime.new(take components: List<Component<Version>>) -> Runtime<Version, Message, Reply>
    fails GraphError uses tasks {
  claim if succeeds {
    result.is_in_order()
      and result.has_a_worker_for_each_running_call()
      and result.served_by.is_empty()
  }

  ledger = Ledger(Graph(components.map(each => Node { name: each.name, calls: each.calls })))
  taken_over = components.map(_ => tasks.Notify())
  var first_versions = List<Version>()
  for component in take components { first_versions.push(take component.version) }

  Runtime {
    ledger,
    phase: :new,
    mailboxes: Map(),
    calls: Slab(),
    installs: InstallQueue(first_versions),
    changed: tasks.Notify(),
    taken_over,
  }
}

// Calls

pub data CallCounts {
  // Those that are queued or running. Mailboxes have no limit, so go by this to shed load.
  unanswered: Int,
  // Those whose answers haven't been taken. If a caller has died, its answer is swept away later.
  uncollected: Int,
}

pub fn Runtime.call_counts(self) -> CallCounts {
  CallCounts { unanswered: @unanswered, uncollected: @calls.count() - @unanswered }
}

internal fn Runtime.send_request(
  edit self,
  thread: ThreadId,
  name: Str,
  take message: Message,
) -> Ticket fails Failure uses tasks {
  claim if (old @served_by).get(thread) is some(component) {
    fails :call_not_allowed(caller, callee) and caller == component and callee == name
  } else {
    succeeds == (old @phase is :running and old @ledger.graph.find(name) is not none)
  }

  claim if succeeds {
    @has_posted(old self, result) and @has_mailed(result.slot, old message)
  }

  claim if fails { identical(self, old self) }
  claim if succeeds {
    @visit_in(result.slot) is some(visit)
      and (old self).is_right_route(visit, name)
      and (old @ledger).used_by(visit.request).is_empty()
  }

  claim if succeeds {
    @may_make_declared_calls(result.slot) and @has_narrowed(old self, 0, none)
  }

  if @served_by.get(thread) is some(caller) { fail :call_not_allowed(caller, name) }

  component = @find(name)
  if @phase is not :running { fail :not_running }

  visit = @ledger.begin(component)
  @post(visit, message)
}

internal fn Runtime.send_call(
  edit self,
  context: Context,
  name: Str,
  take message: Message,
  afterward: Afterward,
) -> Ticket fails Failure uses tasks {
  claim if succeeds {
    @has_posted(old self, result) and @has_mailed(result.slot, old message)
  }

  claim if fails { identical(self, old self) }

  // Until the runtime stops, a call is sent exactly if its handler may still make it.
  claim succeeds == (old @phase is not :stopped and (old self).may_call(context.slot, name))
  claim if succeeds {
    @may_call(context.slot, name) == (afterward is :may_call_again)
  }

  // The new call may make any declared call, and no other handler loses one.
  claim if succeeds {
    @may_make_declared_calls(result.slot)
      and @has_narrowed(
        old self,
        context.slot,
        if afterward is :done { @ledger.graph.find(name) } else { none },
      )
  }

  // It's a call that the graph declares, and it stays on the versions of its caller's request.
  claim if succeeds and (old self).is_sound() {
    (old self).visit_in(context.slot) is some(from)
      and @visit_in(result.slot) is some(sent)
      and sent.request == from.request
      and (old self).is_right_route(sent, name)
      and @ledger.graph.allows(from.to.component, sent.to.component)
  }

  if not @is_serving(context) { fail context.refusal(name) }
  if @phase is :stopped { fail :interrupted }

  caller = @calls.at(context.slot).open_visit()
  callee = @ledger.graph.find(name) else fail context.refusal(name)
  if not caller.may_call(callee) { fail context.refusal(name) }

  prove if @is_sound() { @ledger.is_open(caller) }
  prove if @is_sound() { @ledger.graph.allows(caller.to.component, callee) }
  visit = @ledger.call(caller, callee)
  ticket = @post(visit, message)
  prove if (old self).is_sound() { @is_sound() }
  prove if (old self).has_a_letter_for_each_queued_call() { @has_a_letter_for_each_queued_call() }
  if afterward is :done { @narrow(context.slot, callee) }
  ticket
}

// Records that a handler won't call a component again.
internal fn Runtime.done_with(edit self, context: Context, name: Str) fails Failure uses tasks {
  claim every other: Size { @keeps(old self, other) }
  claim not @may_call(context.slot, name)
  claim @has_narrowed(old self, context.slot, @ledger.graph.find(name))

  if not @is_serving(context) { fail context.refusal(name) }

  callee = @ledger.graph.find(name) else fail context.refusal(name)
  @narrow(context.slot, callee)
}

// Gives a copy's oldest letter to a worker. A message counts toward its worker's memory from then
// on, and is lost if that stops the worker, so it stays in the mailbox until there's room.
internal fn Runtime.receive(
  edit self,
  id: CopyId,
  worker: tasks.UnitId,
  taking: Taking = :if_room,
) -> Delivery<Message> uses tasks {
  claim (result is :done) == not (old @mailboxes).has(id)
  claim if result is :ok(letter) {
    identical((old self).mail_of(id), [letter] + @mail_of(id))
  } else {
    (old self).mail_of(id).is_empty() == (result is not :no_room)
  }

  claim if result is :no_room { taking is :if_room and identical(self, old self) }

  claim if result is :ok(letter) {
    (old self).stage(letter.slot) is :queued
      and @stage(letter.slot) is :running
      and @is_awaited(letter.slot) == (old self).is_awaited(letter.slot)
      and @changed_only(old self, letter.slot)
  } else {
    identical(@calls, old @calls)
  }

  claim @changed_only_worker(old self, worker)
  claim @running.get(worker) == if result is :ok(letter) { some(letter.slot) } else { none }

  if @running.has(worker) { panic("a worker runs one call at a time") }
  edit mailbox = @mailboxes.get(id) else return :done
  if taking is :if_room
      and mailbox.letters.first() is some(oldest)
      and not memory.has_room_for(oldest.message) {
    return :no_room
  }

  letter = mailbox.letters.pop() else return :not_yet
  edit call = @calls.at(letter.slot)
  call.leave_queue()
  @ledger.read(call.open_visit())
  proof @calls.has_edited(old @calls, letter.slot)
  @running.put(worker, letter.slot)
  :ok(letter)
}

// Names the call that's first in a copy's mailbox by its key, since slots are used again.
internal fn Runtime.oldest_call(self, id: CopyId) -> tasks.Next<tasks.Notify> {
  mailbox = @mailboxes.get(id) else return :done
  letter = mailbox.letters.first() else return :not_yet
  :ok(@calls.at(letter.slot).answered)
}

// Ends the call that a worker is running, and returns the key that has to be woken for its caller.
// It's none if the worker has no call.
internal fn Runtime.finish(
  edit self,
  worker: tasks.UnitId,
  take answer: Answer<Reply>,
) -> tasks.Notify? uses tasks {
  claim @running.get(worker) is none and @changed_only_worker(old self, worker)
  claim if (old @running).get(worker) is some(slot) {
    @has_answered(old self, slot, old answer)
      and identical(result, (old @calls).get(slot)?.answered)
  } else {
    result is none and identical(@calls, old @calls)
  }

  @answer(try @running.remove(worker), answer)
}

fn Runtime.answer(edit self, slot: Size, take answer: Answer<Reply>) -> tasks.Notify {
  claim @has_answered(old self, slot, old answer)
  claim identical(some(result), (old @calls).get(slot)?.answered)
  claim if (old self).is_sound() { @is_sound() }
  claim if (old self).is_sound() and (old self).has_noted_each_running_call() {
    @has_noted_each_running_call()
  }

  claim @has_same_mail(old self)
  claim @phase == old @phase
  claim if @phase is :stopped { identical(@mailboxes, old @mailboxes) }

  edit call = @calls.at(slot)
  if call.is_queued { panic("a call is delivered before it's answered") }
  answered = call.answered
  visit = call.visit.take() else panic("a call is answered once")
  call.answer = answer
  is_awaited = call.is_awaited
  proof @calls.has_edited(old @calls, slot)
  @unanswered -= 1
  if not is_awaited { _ = @calls.remove(slot) }

  @retire(@ledger.end(visit))
  prove if (old self).is_sound() { @has_the_ledgers_calls() }
  prove if (old self).is_sound() {
    every other: Size {
      if @visit_in(other) is some(open) {
        calls_with(@calls.slots(), open) > 0 and @ledger.open.has(open)
      }
    }
  }

  if @phase is :draining and @ledger.is_idle() { @changed.wake_all() }
  answered
}

// Takes a call's answer, if it has come. If the caller gives up first, the answer will be dropped.
internal fn Runtime.collect(edit self, slot: Size, is_giving_up: Bool) -> Answer<Reply>? {
  // The caller gets its own call's answer, which then can't be taken again.
  claim identical(result, (old self).answer_in(slot)) and @changed_only(old self, slot)
  claim if result is none {
    @stage(slot) == (old self).stage(slot)
      and @is_awaited(slot) == ((old self).is_awaited(slot) and not is_giving_up)
  } else {
    @stage(slot) is :vacant
  }

  if @calls.at(slot).answer is not none { return @calls.remove(slot).answer }
  if is_giving_up { @calls.at(slot).is_awaited = false }
  proof @calls.has_edited(old @calls, slot)
  none
}

// Each new call sweeps a few of these away, but there may be none for a while after an overload.
// This looks at every call, so it waits until uncollected answers are a good part of them.
internal fn Runtime.drop_stranded_answers(edit self) uses tasks {
  claim has_dropped_only_answers(old @calls, @calls)

  if @call_counts().uncollected <= @unanswered / 8 { return }
  for slot in @calls.slots_where(call => call.answer is not none) {
    invariant has_dropped_only_answers(old @calls, @calls)

    if @calls.at(slot).is_stranded() { _ = @calls.remove(slot) }
  }
}

fn Runtime.find(self, name: Str) -> ComponentId fails Failure {
  @ledger.graph.find(name) else fail :unknown_component(name)
}

// A handler can name another runtime's port. Only one runs at a time, so that one has no open
// calls.
fn Runtime.is_serving(self, context: Context) -> Bool {
  @calls.has(context.slot) and @calls.at(context.slot).visit is not none
}

fn Context.refusal(self, callee: Str) -> Failure { :call_not_allowed(@component, callee) }

fn Runtime.narrow(edit self, slot: Size, callee: ComponentId) {
  claim every other: Size { @keeps(old self, other) }
  claim if (old self).is_sound() { @is_sound() }
  claim (old self).visit_in(slot) is some(was)
    and @visit_in(slot) is some(visit)
    and every id: ComponentId { visit.may_call(id) == (was.may_call(id) and id != callee) }
  claim if (old self).has_noted_each_running_call() { @has_noted_each_running_call() }
  claim identical(@ledger.graph, old @ledger.graph)
  claim @has_same_mail(old self) and @changed_only(old self, slot)
  claim every other: Size { @queued_for(other) == (old self).queued_for(other) }

  retired = @ledger.done_with(edit @calls.at(slot).open_visit(), callee)
  proof @calls.has_edited(old @calls, slot)
  @retire(retired)
}

fn Runtime.post(edit self, take visit: Visit, take message: Message) -> Ticket {
  claim @has_posted(old self, result) and @unanswered == old @unanswered + 1
  claim every other: Visit {
    calls_with(@calls.slots(), other)
      == calls_with(old @calls.slots(), other) + Int(other == old visit)
  }

  claim every id: CopyId { @mailboxes.has(id) == (old @mailboxes).has(id) }
  claim every slot: Size {
    if (old self).visit_in(slot) is some(open) { @visit_in(slot) == open }
  }

  claim @visit_in(result.slot) == old visit and @has_mailed(result.slot, old message)
  claim every slot: Size {
    @queued_for(slot)
      == if slot == result.slot { some(old visit.to) } else { (old self).queued_for(slot) }
  }

  claim every id: CopyId {
    every slot: Size {
      @letters_for(id, slot)
        == (old self).letters_for(id, slot) + Int(id == old visit.to and slot == result.slot)
    }
  }

  sweep(edit @calls)
  edit mailbox = @mailboxes.get(visit.to) else panic("a pinned copy has a mailbox")
  answered = tasks.Notify()
  slot = @calls.insert(Call { visit, answered, caller: tasks.current_unit() })
  @unanswered += 1

  // A thread only sleeps once it has emptied its mailbox.
  has_mail = if mailbox.letters.is_empty() { some(mailbox.has_mail) } else { none }
  mailbox.letters.push(Letter { slot, message })
  Ticket { slot, answered, has_mail }
}

fn sweep<Reply: Owned>(edit calls: Slab<Call<Reply>>) {
  claim has_dropped_only_answers(old calls, calls)

  calls.sweep(call => {
    invariant has_dropped_only_answers(old calls, calls)

    call.is_stranded()
  })
}

// Handovers

// Moves the letters that can be moved from a component's older copies to its newest, and returns
// how many there were. Handovers are rare, so this wakes that copy itself.
internal fn Runtime.hand_over(edit self, name: Str) -> Int fails Failure uses tasks {
  claim succeeds == (old @phase is :running and old @ledger.graph.find(name) is not none)
  claim if fails { identical(self, old self) }
  claim if (old self).is_in_order() { @is_in_order() }

  // Just the calls that are due to move do so, and they join the newest copy's queue in order.
  claim if succeeds and (old self).is_in_order() {
    every newest: CopyId {
      if old @ledger.graph.find(name) == newest.component and (old @ledger).is_newest(newest) {
        moved = (old self).backlog_of(newest)
          .filter(letter => (old self).is_due_a_move(letter.slot, newest))
        result == moved.size
          and identical(@mail_of(newest), (old self).mail_of(newest) + moved)
          and every slot: Size {
            @has_redirected(
              old self,
              slot,
              if (old self).is_due_a_move(slot, newest) { some(newest) } else { none },
            )
          }
      }
    }
  }

  component = @find(name)
  if @phase is not :running { fail :not_running }

  newest = @ledger.newest(component)
  before = mailbox_of(@mailboxes, newest).letters.size
  prove if @is_sound() {
    every slot: Size {
      if @queued_for(slot) is some(id) { @ledger.is_in_service(id) }
    }
  } by {
    @calls_are_in_service()
  }

  // The backlog frees its chunks as the mailboxes fill theirs, so it's never in memory twice.
  var backlog = @take_backlog(newest)
  spec letters = backlog.items()
  spec var done = 0
  while take backlog.pop() is some(letter) {
    invariant 0 <= done <= letters.size and identical(backlog.items(), letters[done..])
    invariant @phase is :running and @ledger.is_newest(newest)
    invariant every slot: Size { @stage(slot) == (old self).stage(slot) }
    invariant if (old self).is_in_order() { @is_handing_over(newest, letters[done..]) }
    invariant if (old self).is_in_order() {
      every slot: Size {
        is_due = (old self).is_due_a_move(slot, newest)
        is_left = count_for(letters[done..], slot) > 0
        @has_redirected(old self, slot, if is_due and not is_left { some(newest) } else { none })
          and @is_due_a_move(slot, newest) == (is_due and is_left)
      }
    }

    invariant if (old self).is_in_order() {
      identical(
        @mail_of(newest),
        (old self).mail_of(newest)
          + letters[..done].filter(each => (old self).is_due_a_move(each.slot, newest)),
      )
    }

    prove every slot: Size {
      count_for(letters[done..], slot)
        == count_for(letters[done + 1..], slot) + Int(slot == letter.slot)
    }

    prove if (old self).is_in_order() {
      @queued_for(letter.slot) is some(id)
        and id.component == newest.component
        and id != newest
        and count_for(letters[done + 1..], letter.slot) == 0
        and @is_due_a_move(letter.slot, newest) == (old self).is_due_a_move(letter.slot, newest)
    }

    spec slot_posted = letter.slot
    @post_again(letter)
    prove if (old self).is_in_order() {
      (@queued_for(slot_posted) == newest) == (old self).is_due_a_move(slot_posted, newest)
    }

    prove if (old self).is_in_order() { @is_sound_while_handing_over(newest.component) }
    prove if (old self).is_in_order() { @has_noted_each_running_call() }
    spec done += 1
  }

  prove if (old self).is_in_order() {
    every slot: Size { not @is_due_a_move(slot, newest) }
  }

  prove if (old self).is_in_order() { @ledger.tracks_open_calls() } by { @ends_handover(newest) }
  mailbox = mailbox_of(@mailboxes, newest)
  moved = mailbox.letters.size - before
  if moved > 0 { mailbox.has_mail.wake_all() }
  moved
}

// Empties the mailboxes of the copies that are older than `newest`, oldest first.
fn Runtime.take_backlog(edit self, newest: CopyId) -> ChunkedQueue<Letter<Message>> {
  claim identical(result.items(), (old self).backlog_of(newest))
  claim every id: CopyId {
    @mailboxes.has(id) == (old @mailboxes).has(id)
      and identical(@mail_of(id), if @is_older(id, newest) { [] } else { (old self).mail_of(id) })
  }

  claim if (old self).has_a_letter_for_each_queued_call() {
    every slot: Size {
      count_for(result.items(), slot)
        == Int(@queued_for(slot) is some(id) and @is_older(id, newest))
    }
  }

  var backlog = ChunkedQueue<Letter<Message>>.new()
  for done, each in @ledger.rosters[newest.component].copies {
    spec emptied = @ledger.rosters[newest.component].copies[..done]

    invariant identical(backlog.items(), (old self).mail_in(emptied, newest))
    invariant every id: CopyId {
      @mailboxes.has(id) == (old @mailboxes).has(id)
        and identical(
          @mail_of(id),
          if is_among(id, emptied, newest) { [] } else { (old self).mail_of(id) },
        )
    }

    invariant if (old self).has_a_letter_for_each_queued_call() {
      every slot: Size {
        count_for(backlog.items(), slot)
          == Int(@queued_for(slot) is some(id) and is_among(id, emptied, newest))
      }
    }

    if each.version == newest.version { continue }
    edit mailbox = mailbox_of(edit @mailboxes, CopyId { ..newest, version: each.version })
    backlog.append(replace(edit mailbox.letters, ChunkedQueue()))
  }

  backlog
}

// Posts a letter of the backlog to the newest copy, or back to its own if it has to stay there.
fn Runtime.post_again(edit self, take letter: Letter<Message>) {
  claim @changed_only(old self, old letter.slot)
    and @stage(old letter.slot) == (old self).stage(old letter.slot)
  claim every id: CopyId { @ledger.is_newest(id) == (old @ledger).is_newest(id) }
  claim every request: Size {
    every id: CopyId {
      @ledger.may_move(request, id) == (old @ledger).may_move(request, id)
    }
  }

  claim if (old self).stage(old letter.slot) is :queued
      and (old self).has_noted_each_running_call() {
    @has_noted_each_running_call()
  }

  claim every id: CopyId {
    every slot: Size {
      @letters_for(id, slot)
        == (old self).letters_for(id, slot)
          + Int(slot == old letter.slot and @visit_in(slot)?.to == id)
    }
  }

  claim (old self).visit_in(old letter.slot) is some(was)
    and @visit_in(old letter.slot) is some(visit)
    and @has_redirected(old self, old letter.slot, some(visit.to))
    and visit.to.component == was.to.component
    and (if (old @ledger).may_move(was.request, was.to) {
      @ledger.is_newest(visit.to)
    } else {
      visit.to == was.to
    })
    and every id: CopyId {
      identical(
        @mail_of(id),
        if id == visit.to { (old self).mail_of(id) + [old letter] } else { (old self).mail_of(id) },
      )
    }

  claim if (old self).visit_in(old letter.slot) is some(was)
      and (old self).is_sound_while_handing_over(was.to.component) {
    @is_sound_while_handing_over(was.to.component)
  }

  edit visit = @calls.at(letter.slot).open_visit()
  retired = @ledger.hand_over(edit visit)
  to = visit.to
  proof @calls.has_edited(old @calls, letter.slot)
  spec was_sound = (old self).is_sound_while_handing_over(to.component)
  prove if was_sound { @ledger.is_handing_over(to.component) }
  prove if was_sound { @has_the_ledgers_calls() }
  @retire(retired)
  prove if was_sound { @has_a_mailbox_for_each_copy() }
  mailbox_of(edit @mailboxes, to).letters.push(letter)
  prove if was_sound { @has_a_mailbox_for_each_copy() }
}

fn mailbox_of<Message: Owned>(
  mailboxes: Map<CopyId, Mailbox<Message>>,
  id: CopyId,
) -> edit Mailbox<Message> {
  mailboxes.get(id) else panic("a copy that's in service has a mailbox")
}

// Copies

// Lists a component's copies that haven't been retired, oldest first.
pub fn Runtime.copies(self, component: Str) -> List<CopyStatus> fails Failure {
  @ledger.rosters[@find(component)].copies
}

internal fn Runtime.takeovers(self, name: Str) -> tasks.Notify fails Failure {
  @taken_over[@find(name)]
}

internal fn Runtime.has_taken_over(self, name: Str, version: Int) -> Bool fails Failure {
  oldest = @ledger.rosters[@find(name)].copies.first() else fail :not_running
  if oldest.version < version and @phase is :stopped { fail :not_running }
  oldest.version >= version
}

// Queues a release's versions for threads, and returns the copies that they will be.
internal fn Runtime.offer(edit self, take updates: List<Update<Version>>) -> List<CopyId>
    fails Failure uses tasks {
  claim succeeds
    == (old @phase is :running
      and (old self).are_good_names(old updates)
      and old updates.size + old @ledger.graph.names.size <= 255)
  claim if succeeds {
    (old self).are_next_copies(result, old updates) and @has_offered(old self, result, old updates)
  } else {
    identical(self, old self)
  }

  release = @next_copies(updates)
  if release.size + @ledger.graph.names.size > cores.most_threads { fail :release_too_large }
  if @phase is not :running { fail :not_running }

  settled = tasks.Notify()
  for at, update in take updates {
    invariant @has_offered(old self, release, (old updates)[..at])

    @installs.push(release[at], Offer { version: take update.version, release, settled })
  }

  @changed.wake_all()
  release
}

fn Runtime.next_copies(self, updates: [Update<Version>]) -> List<CopyId> fails Failure {
  claim succeeds == @are_good_names(updates)
  claim if succeeds { @are_next_copies(result, updates) }

  var copies = List<CopyId>()
  for done, update in updates {
    invariant @are_good_names(updates[..done]) and @are_next_copies(copies, updates[..done])

    component = @find(update.component)
    if copies.any(id => id.component == component) { fail :repeated_component(update.component) }
    copies.push(@installs.next_copy_of(component))
  }

  copies
}

internal fn Runtime.next_offer(edit self) -> CopyId? {
  if @phase is :running { @installs.first() } else { none }
}

// Returns the key to wait on while a release is pending. It's none if it has gone into service.
internal fn Runtime.settling(self, release: [CopyId]) -> tasks.Notify? { @installs.key_of(release) }

// Whether any of these copies is waiting for a thread, and could still get one.
internal fn Runtime.is_pending(self, copies: [CopyId]) -> Bool {
  @phase is :running and @installs.is_any_waiting(copies)
}

// Says how a release has ended, once its caller has stopped waiting. If it hasn't gone into
// service, it's withdrawn in the same step so that it never can, and the threads that it has got
// are ended.
internal fn Runtime.conclude(edit self, release: [CopyId]) -> Outcome uses tasks {
  claim (result is :withdrawn) == release.any(id => (old @installs.offers).has(id))
  claim if result is :installed { identical(self, old self) }
  claim @installs.has_removed(old @installs, release)

  // This step installs nothing and holds no request, and a withdrawn release's threads are to end.
  claim identical(@ledger, old @ledger)
  claim if result is :withdrawn {
    every id: CopyId {
      @installs.standing_by.has(id) == ((old @installs.standing_by).has(id) and not release.has(id))
    }
  }

  if not @installs.is_any_waiting(release) { return :installed }

  @retire(@installs.withdraw(release))
  @changed.wake_all()
  :withdrawn
}

// Gives an offered version to the calling thread. The last thread of a release to do so puts all of
// its copies into service. Returns none if the version isn't wanted now.
internal fn Runtime.activate(edit self, id: CopyId, thread: ThreadId) -> Assignment<Version>?
    uses tasks {
  claim (result is not none)
    == (old @phase is not :draining | :stopped and (old @installs.offers).has(id))

  // The thread gets the version that was offered under this number.
  claim if result is some(assignment) {
    assignment.id == id
      and @installs.has_removed(old @installs, [id])
      and (old @installs.offers).get(id) is some(offer)
      and identical(offer.version, assignment.version)
      and @is_whole_or_waiting(old self, id, offer.release)
  } else {
    identical(self, old self)
  }

  // From now on, its requests are refused as that component's.
  claim @changed_only_thread(old self, thread)
  claim if result is not none { @served_by.get(thread) == @ledger.graph.names[id.component] }

  if @phase is :draining | :stopped { return none }

  offer = try @installs.take_up(id)
  name = @ledger.graph.names[id.component]
  @served_by[thread] = name
  has_mail = tasks.Notify()
  if @mailboxes.has(id) { panic("a copy gets one thread") }
  @mailboxes[id] = Mailbox { letters: ChunkedQueue(), has_mail }
  if @installs.has_all_threads(offer.release) {
    @installs.end_standby(offer.release)

    // allow(slow-guard): a release is short, and is checked once
    @retire(@ledger.install(offer.release))
    offer.settled.wake_all()
  }

  @end_startup_if_ready()
  @changed.wake_all()
  Assignment { id, name, version: take offer.version, has_mail }
}

// Says that a thread has finished with its copy. Once the run is over, its number may be given to
// one of the program's own.
internal fn Runtime.deactivate(edit self, thread: ThreadId) {
  claim not @served_by.has(thread) and @changed_only_thread(old self, thread)

  @served_by.swap_remove(thread)
}

// Closes the copies' mailboxes, which ends their threads.
fn Runtime.retire(edit self, copies: [CopyId]) {
  claim if @phase is :stopped {
    identical(@mailboxes, old @mailboxes)
  } else {
    has_closed(old @mailboxes, @mailboxes, copies)
  }

  claim @has_same_mail(old self)

  // `stop` has closed them all already.
  if @phase is :stopped { return }

  for id in copies {
    mailbox = @mailboxes.swap_remove(id) else panic("a copy is retired once")
    if not mailbox.letters.is_empty() { panic("a letter's request pins its copy") }
    mailbox.has_mail.wake_all()
    @changed.wake_all()
    if @ledger.rosters[id.component].copies.all(each => each.version > id.version) {
      @taken_over[id.component].wake_all()
    }
  }
}

// Starting and stopping

internal fn Runtime.changes(self) -> tasks.Notify { @changed }

// Whether requests are being accepted.
pub fn Runtime.is_running(self) -> Bool { @phase is :running }

// Returns the copies that need threads. Requests are accepted once all of them have one.
internal fn Runtime.start(edit self) -> List<CopyId> fails StartError {
  if @phase is not :new { fail :already_started }

  @phase = :starting
  @end_startup_if_ready()
  @installs.waiting()
}

// The startup is over once each component's first version has a thread.
fn Runtime.end_startup_if_ready(edit self) {
  if @phase is :starting and @installs.is_none_waiting() { @phase = :running }
}

// Refuses new requests, while those that were accepted go on.
internal fn Runtime.drain(edit self) uses tasks {
  @wake_waiting_releases()
  if @phase is not :stopped { @phase = :draining }
  @changed.wake_all()
}

// As the runtime begins to end, their callers have to find out that no thread will come.
fn Runtime.wake_waiting_releases(self) {
  if @phase is :running { @installs.wake_callers() }
}

internal fn Runtime.is_idle(self) -> Bool {
  claim if @is_sound() { result == (@unanswered == 0) }

  @ledger.is_idle()
}

// Has every thread end. Letters are only left if a cancel has cut the draining short.
internal fn Runtime.stop(edit self) uses tasks {
  claim @phase is :stopped and @mailboxes.is_empty()
  claim every slot: Size { @has_interrupted(old self, slot) }

  @wake_waiting_releases()
  @phase = :stopped
  for _, mailbox in replace(edit @mailboxes, Map()) { mailbox.has_mail.wake_all() }
  queued = @calls.slots_where(call => call.is_queued)
  for done, slot in queued {
    invariant if (old self).is_sound() { @is_sound() }
    invariant every other: Size {
      if queued[..done].has(other) {
        @has_interrupted(old self, other)
      } else {
        identical(@calls.get(other), (old @calls).get(other))
      }
    }

    spec before = @calls
    @calls.at(slot).leave_queue()
    proof @calls.has_edited(before, slot)
    prove every visit: Visit {
      calls_with(@calls.slots(), visit) == calls_with(before.slots(), visit)
    }

    prove if (old self).is_sound() { @is_sound() }
    @answer(slot, :failed(:interrupted)).wake_all()
  }

  for key in @taken_over { key.wake_all() }
  @changed.wake_all()
}
