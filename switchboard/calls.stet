// A call's way through the switchboard: it's sent, received, finished and collected.

part of hotswap

import tasks
import ../core/component_set { ComponentId }
import ../core/ledger { Visit }
import ../core/slab { Slab }
import ../core/trail { CopyId }
import ../memory { Taking }

type Call<Reply: Owned> {
  // It has a visit until its handler ends, and an answer from then on.
  visit: Visit?,
  answer: Answer<Reply>? = none,
  answered: tasks.Notify,
  caller: tasks.UnitId,
  is_awaited: Bool = true,
  // Whether its letter is still in the mailbox.
  is_queued: Bool = true,
}
  claim (@visit is none) == (@answer is not none)
  claim @answer is none or not @is_queued

fn Call.open_visit(self) -> edit Visit { @visit else panic("a context doesn't outlive its call") }

fn Call.leave_queue(edit self) {
  if not @is_queued { panic("a call is delivered once") }
  @is_queued = false
}

// A caller that a panic or a limit stopped as it waited will never collect its answer.
fn Call.is_stranded(self) -> Bool { @answer is not none and @caller.has_ended() }

internal data Letter<Message: Owned> { slot: Size, message: Message }
internal type Answer<Reply: Owned> = replied(Reply) | failed(Failure)

// What a worker finds in a mailbox. It's `:done` once the copy's thread should end.
internal type Delivery<Message: Owned> = ok(Letter<Message>) | not_yet | no_room | done

// A call that has been posted. The sender has to wake `has_mail`, if it's there.
internal data Ticket { slot: Size, answered: tasks.Notify, has_mail: tasks.Notify? }

// What a handler says of its callee as it sends a call.
internal type Afterward = may_call_again | done

pub data CallCounts {
  // Those that are queued or running. Mailboxes have no limit, so go by this to shed load.
  unanswered: Int,
  // Those whose answers haven't been taken. If a caller has died, its answer is swept away later.
  uncollected: Int,
}

pub fn Runtime.call_counts(self) -> CallCounts {
  CallCounts { unanswered: @unanswered, uncollected: @calls.count() - @unanswered }
}

internal fn Runtime.send_request(
  edit self,
  thread: ThreadId,
  name: Str,
  take message: Message,
) -> Ticket fails Failure uses tasks {
  claim if (old @served_by).get(thread) is some(component) {
    fails :call_not_allowed(caller, callee) and caller == component and callee == name
  } else {
    succeeds == (old @phase is :running and old @ledger.graph.find(name) is not none)
  }

  claim if succeeds {
    @has_posted(old self, result) and @has_mailed(result.slot, old message)
  }

  claim if fails { identical(self, old self) }
  claim if succeeds {
    @visit_in(result.slot) is some(visit)
      and (old self).is_right_route(visit, name)
      and (old @ledger).used_by(visit.request).is_empty()
  }

  claim if succeeds {
    @may_make_declared_calls(result.slot) and @has_narrowed(old self, 0, none)
  }

  if @served_by.get(thread) is some(caller) { fail :call_not_allowed(caller, name) }

  component = @find(name)
  if @phase is not :running { fail :not_running }

  visit = @ledger.begin(component)
  @post(visit, message)
}

internal fn Runtime.send_call(
  edit self,
  context: Context,
  name: Str,
  take message: Message,
  afterward: Afterward,
) -> Ticket fails Failure uses tasks {
  claim if succeeds {
    @has_posted(old self, result) and @has_mailed(result.slot, old message)
  }

  claim if fails { identical(self, old self) }

  // Until the runtime stops, a call is sent exactly if its handler may still make it.
  claim succeeds == (old @phase is not :stopped and (old self).may_call(context.slot, name))
  claim if succeeds {
    @may_call(context.slot, name) == (afterward is :may_call_again)
  }

  // The new call may make any declared call, and no other handler loses one.
  claim if succeeds {
    @may_make_declared_calls(result.slot)
      and @has_narrowed(
        old self,
        context.slot,
        if afterward is :done { @ledger.graph.find(name) } else { none },
      )
  }

  // It's a call that the graph declares, and it stays on the versions of its caller's request.
  claim if succeeds and (old self).matches_ledger() {
    (old self).visit_in(context.slot) is some(from)
      and @visit_in(result.slot) is some(sent)
      and sent.request == from.request
      and (old self).is_right_route(sent, name)
      and @ledger.graph.allows(from.to.component, sent.to.component)
  }

  if not @is_serving(context) { fail context.refusal(name) }
  if @phase is :stopped { fail :interrupted }

  caller = @calls.in_slot(context.slot).open_visit()
  callee = @ledger.graph.find(name) else fail context.refusal(name)
  if not caller.may_call(callee) { fail context.refusal(name) }

  prove if @matches_ledger() { @ledger.is_open(caller) }
  prove if @matches_ledger() { @ledger.graph.allows(caller.to.component, callee) }
  visit = @ledger.call(caller, callee)
  ticket = @post(visit, message)
  prove if (old self).matches_ledger() { @matches_ledger() }
  prove if (old self).has_a_letter_for_each_queued_call() { @has_a_letter_for_each_queued_call() }
  if afterward is :done { @narrow(context.slot, callee) }
  ticket
}

// Records that a handler won't call a component again.
internal fn Runtime.done_with(edit self, context: Context, name: Str) fails Failure uses tasks {
  claim every other: Size { @keeps(old self, other) }
  claim not @may_call(context.slot, name)
  claim @has_narrowed(old self, context.slot, @ledger.graph.find(name))

  if not @is_serving(context) { fail context.refusal(name) }

  callee = @ledger.graph.find(name) else fail context.refusal(name)
  @narrow(context.slot, callee)
}

// Gives a copy's oldest letter to a worker. A message counts toward its worker's memory from then
// on, and is lost if that stops the worker, so it stays in the mailbox until there's room.
internal fn Runtime.receive(
  edit self,
  id: CopyId,
  worker: tasks.UnitId,
  taking: Taking = :if_room,
) -> Delivery<Message> uses tasks {
  claim (result is :done) == not (old @mailboxes).has(id)
  claim if result is :ok(letter) {
    identical((old self).mail_of(id), [letter] + @mail_of(id))
  } else {
    (old self).mail_of(id).is_empty() == (result is not :no_room)
  }

  claim if result is :no_room { taking is :if_room and identical(self, old self) }

  claim if result is :ok(letter) {
    (old self).stage(letter.slot) is :queued
      and @stage(letter.slot) is :running
      and @is_awaited(letter.slot) == (old self).is_awaited(letter.slot)
      and @changed_only(old self, letter.slot)
  } else {
    identical(@calls, old @calls)
  }

  claim @changed_only_worker(old self, worker)
  claim @running.get(worker) == if result is :ok(letter) { some(letter.slot) } else { none }

  if @running.has(worker) { panic("a worker runs one call at a time") }
  edit mailbox = @mailboxes.get(id) else return :done
  if taking is :if_room
      and mailbox.letters.first() is some(oldest)
      and not memory.has_room_for(oldest.message) {
    return :no_room
  }

  letter = mailbox.letters.pop() else return :not_yet
  edit call = @calls.in_slot(letter.slot)
  call.leave_queue()
  @ledger.read(call.open_visit())
  @running.put(worker, letter.slot)

  // These two steps only make the proof quicker and steadier.
  prove every slot: Size {
    @queued_for(slot) == if slot == letter.slot { none } else { (old self).queued_for(slot) }
  }

  prove every other: CopyId {
    every slot: Size {
      @letters_for(other, slot)
        == (old self).letters_for(other, slot) - Int(other == id and slot == letter.slot)
    }
  }

  :ok(letter)
}

// Names the call that's first in a copy's mailbox by its key, since slots are used again.
internal fn Runtime.oldest_call(self, id: CopyId) -> tasks.Next<tasks.Notify> {
  mailbox = @mailboxes.get(id) else return :done
  letter = mailbox.letters.first() else return :not_yet
  :ok(@calls.in_slot(letter.slot).answered)
}

// Ends the call that a worker is running, and returns the key that has to be woken for its caller.
// It's none if the worker has no call.
internal fn Runtime.finish(
  edit self,
  worker: tasks.UnitId,
  take answer: Answer<Reply>,
) -> tasks.Notify? uses tasks {
  claim @running.get(worker) is none and @changed_only_worker(old self, worker)
  claim if (old @running).get(worker) is some(slot) {
    @has_answered(old self, slot, old answer)
      and identical(result, (old @calls).get(slot)?.answered)
  } else {
    result is none and identical(@calls, old @calls)
  }

  @answer(try @running.remove(worker), answer)
}

fn Runtime.answer(edit self, slot: Size, take answer: Answer<Reply>) -> tasks.Notify {
  claim @has_answered(old self, slot, old answer)
  claim identical(some(result), (old @calls).get(slot)?.answered)
  claim if (old self).matches_ledger() { @matches_ledger() }
  claim if (old self).matches_ledger() and (old self).has_noted_each_running_call() {
    @has_noted_each_running_call()
  }

  claim @has_same_mail(old self)
  claim @phase == old @phase
  claim if @phase is :stopped { identical(@mailboxes, old @mailboxes) }

  edit call = @calls.in_slot(slot)
  if call.is_queued { panic("a call is delivered before it's answered") }
  answered = call.answered
  visit = call.visit.take() else panic("a call is answered once")
  call.answer = answer
  is_awaited = call.is_awaited
  @unanswered -= 1
  if not is_awaited { _ = @calls.remove(slot) }

  @retire(@ledger.end(visit))
  prove if (old self).matches_ledger() { @has_the_ledgers_calls() }
  prove if (old self).matches_ledger() {
    every other: Size {
      if @visit_in(other) is some(open) {
        calls_with(@calls.slots(), open) > 0 and @ledger.open.has(open)
      }
    }
  }

  if @phase is :draining and @ledger.is_idle() { @changed.wake_all() }
  answered
}

// Takes a call's answer, if it has come. If the caller gives up first, the answer will be dropped.
internal fn Runtime.collect(edit self, slot: Size, is_giving_up: Bool) -> Answer<Reply>? {
  // The caller gets its own call's answer, which then can't be taken again.
  claim identical(result, (old self).answer_in(slot)) and @changed_only(old self, slot)
  claim if result is none {
    @stage(slot) == (old self).stage(slot)
      and @is_awaited(slot) == ((old self).is_awaited(slot) and not is_giving_up)
  } else {
    @stage(slot) is :vacant
  }

  if @calls.in_slot(slot).answer is not none { return @calls.remove(slot).answer }
  if is_giving_up { @calls.in_slot(slot).is_awaited = false }
  none
}

// Each new call sweeps a few of these away, but there may be none for a while after an overload.
// This looks at every call, so it waits until uncollected answers are a good part of them.
internal fn Runtime.drop_stranded_answers(edit self) uses tasks {
  claim has_dropped_only_answers(old @calls, @calls)

  if @call_counts().uncollected <= @unanswered / 8 { return }
  for slot in @calls.slots_where(call => call.answer is not none) {
    invariant has_dropped_only_answers(old @calls, @calls)

    if @calls.in_slot(slot).is_stranded() { _ = @calls.remove(slot) }
  }
}

// A handler can name another runtime's port. Only one runs at a time, so that one has no open
// calls.
fn Runtime.is_serving(self, context: Context) -> Bool {
  @calls.has(context.slot) and @calls.in_slot(context.slot).visit is not none
}

fn Context.refusal(self, callee: Str) -> Failure { :call_not_allowed(@component, callee) }

fn Runtime.narrow(edit self, slot: Size, callee: ComponentId) {
  claim every other: Size { @keeps(old self, other) }
  claim if (old self).matches_ledger() { @matches_ledger() }
  claim (old self).visit_in(slot) is some(was)
    and @visit_in(slot) is some(visit)
    and every id: ComponentId { visit.may_call(id) == (was.may_call(id) and id != callee) }
  claim if (old self).has_noted_each_running_call() { @has_noted_each_running_call() }
  claim identical(@ledger.graph, old @ledger.graph)
  claim @has_same_mail(old self) and @changed_only(old self, slot)
  claim every other: Size { @queued_for(other) == (old self).queued_for(other) }

  retired = @ledger.done_with(edit @calls.in_slot(slot).open_visit(), callee)
  @retire(retired)
}

fn Runtime.post(edit self, take visit: Visit, take message: Message) -> Ticket {
  claim @has_posted(old self, result) and @unanswered == old @unanswered + 1
  claim every other: Visit {
    calls_with(@calls.slots(), other)
      == calls_with(old @calls.slots(), other) + Int(other == old visit)
  }

  claim every id: CopyId { @mailboxes.has(id) == (old @mailboxes).has(id) }
  claim every slot: Size {
    if (old self).visit_in(slot) is some(open) { @visit_in(slot) == open }
  }

  claim @visit_in(result.slot) == old visit and @has_mailed(result.slot, old message)
  claim every slot: Size {
    @queued_for(slot)
      == if slot == result.slot { some(old visit.to) } else { (old self).queued_for(slot) }
  }

  claim every id: CopyId {
    every slot: Size {
      @letters_for(id, slot)
        == (old self).letters_for(id, slot) + Int(id == old visit.to and slot == result.slot)
    }
  }

  sweep(edit @calls)
  edit mailbox = @mailboxes.get(visit.to) else panic("a pinned copy has a mailbox")
  answered = tasks.Notify()
  slot = @calls.insert(Call { visit, answered, caller: tasks.current_unit() })
  @unanswered += 1

  // A thread only sleeps once it has emptied its mailbox.
  has_mail = if mailbox.letters.is_empty() { some(mailbox.has_mail) } else { none }
  mailbox.letters.push(Letter { slot, message })
  Ticket { slot, answered, has_mail }
}

fn sweep<Reply: Owned>(edit calls: Slab<Call<Reply>>) {
  claim has_dropped_only_answers(old calls, calls)

  calls.sweep(call => {
    invariant has_dropped_only_answers(old calls, calls)

    call.is_stranded()
  })
}
