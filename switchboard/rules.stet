// The words that the switchboard's claims use. None of this is compiled.

part of hotswap

// A call goes through these in order, and skips `answered` if its caller has given up.
spec type Stage = queued | running | answered | vacant

spec fn Runtime.stage(self, slot: Int) -> Stage {
  call = @calls.get(slot) else return :vacant
  if call.is_queued { :queued } else if call.answer is none { :running } else { :answered }
}

spec fn Runtime.visit_in(self, slot: Int) -> Visit? { (try @calls.get(slot)).visit }

spec fn Runtime.answer_in(self, slot: Int) -> Answer<Reply>? { (try @calls.get(slot)).answer }

spec fn Runtime.is_awaited(self, slot: Int) -> Bool {
  @calls.get(slot) is some(call) and call.is_awaited
}

spec fn Runtime.changed_only(self, before: Runtime<Version, Message, Reply>, slot: Int) -> Bool {
  every other: Size {
    other == slot or identical(@calls.get(other), before.calls.get(other))
  }
}

spec fn Runtime.changed_only_worker(
  self,
  before: Runtime<Version, Message, Reply>,
  worker: tasks.UnitId,
) -> Bool {
  every other: tasks.UnitId {
    other == worker or @running.get(other) == before.running.get(other)
  }
}

spec fn Runtime.changed_only_thread(
  self,
  before: Runtime<Version, Message, Reply>,
  thread: ThreadId,
) -> Bool {
  every other: ThreadId {
    other == thread or @served_by.get(other) == before.served_by.get(other)
  }
}

// Whether a step has answered just this call. It has to have been running, so none is answered
// twice.
spec fn Runtime.has_answered(
  self,
  before: Runtime<Version, Message, Reply>,
  slot: Int,
  answer: Answer<Reply>,
) -> Bool {
  before.stage(slot) is :running
    and @changed_only(before, slot)
    and if before.is_awaited(slot) {
      identical(@answer_in(slot), some(answer))
    } else {
      @stage(slot) is :vacant
    }
}

// Whether a call is as it was, apart from what its handler may still call.
spec fn Runtime.keeps(self, before: Runtime<Version, Message, Reply>, slot: Int) -> Bool {
  was = before.calls.get(slot) else return @calls.get(slot) is none
  @calls.get(slot) is some(call)
    and identical(call, Call { ..was, visit: call.visit })
    and call.visit?.to == was.visit?.to
}

// Whether a step has queued one new call, and left the others alone. It may have swept answers
// away, and that it only does so if their callers have died is tested, not proved.
spec fn Runtime.has_posted(self, before: Runtime<Version, Message, Reply>, ticket: Ticket) -> Bool {
  before.stage(ticket.slot) is :vacant | :answered
    and @stage(ticket.slot) is :queued
    and @is_awaited(ticket.slot)
    and identical(@calls.get(ticket.slot)?.answered, some(ticket.answered))
    and @asks_for_a_wake(before, ticket)
    and every other: Size {
      other == ticket.slot
        or @keeps(before, other)
        or (before.stage(other) is :answered and @stage(other) is :vacant)
    }
}

// Whether each call is as it was, or had been answered and is gone.
spec fn has_dropped_only_answers<Reply: Owned>(
  before: Slab<Call<Reply>>,
  after: Slab<Call<Reply>>,
) -> Bool {
  (every slot: Size {
    identical(after.get(slot), before.get(slot))
      or (before.get(slot) is some(call) and call.answer is not none and after.get(slot) is none)
  })
    and every visit: Visit {
      calls_with(after.slots(), visit) == calls_with(before.slots(), visit)
    }
}

// Whether the sender is told to wake the call's copy, if that may have been asleep.
spec fn Runtime.asks_for_a_wake(
  self,
  before: Runtime<Version, Message, Reply>,
  ticket: Ticket,
) -> Bool {
  @queued_for(ticket.slot) is some(id)
    and before.mailboxes.get(id) is some(mailbox)
    and (ticket.has_mail == mailbox.has_mail or not mailbox.letters.is_empty())
}

// Whether a call that was queued has been answered with `interrupted`, and any other left alone.
spec fn Runtime.has_interrupted(self, before: Runtime<Version, Message, Reply>, slot: Int) -> Bool {
  if before.stage(slot) is not :queued {
    return identical(@calls.get(slot), before.calls.get(slot))
  }

  if before.is_awaited(slot) {
    @answer_in(slot) is some(:failed(:interrupted))
  } else {
    @stage(slot) is :vacant
  }
}

spec fn Runtime.may_call(self, slot: Int, name: Str) -> Bool {
  @visit_in(slot) is some(visit)
    and @ledger.graph.find(name) is some(callee)
    and visit.may_call(callee)
}

spec fn Runtime.may_make_declared_calls(self, slot: Int) -> Bool {
  @visit_in(slot) is some(visit) and every id: ComponentId {
    visit.may_call(id) == @ledger.graph.allows(visit.to.component, id)
  }
}

// Whether each open call may make the calls that it could before, apart from this one's to
// `callee`.
spec fn Runtime.has_narrowed(
  self,
  before: Runtime<Version, Message, Reply>,
  slot: Int,
  callee: ComponentId?,
) -> Bool {
  every other: Size {
    if before.visit_in(other) is some(was) {
      @visit_in(other) is some(visit) and every id: ComponentId {
        visit.may_call(id) == (was.may_call(id) and not (other == slot and callee == id))
      }
    }
  }
}

// Whether a call goes to the component with this name, and to the right copy for its request.
spec fn Runtime.is_right_route(self, visit: Visit, name: Str) -> Bool {
  @ledger.graph.find(name) == visit.to.component and @ledger.is_right_copy(visit.request, visit.to)
}

// Whether each of a release's names is known, and none is there twice.
spec fn Runtime.are_good_names(self, updates: [Update<Version>]) -> Bool {
  every later, update in updates {
    @ledger.graph.find(update.component) is some(component)
      and every earlier in 0..later { @ledger.graph.find(updates[earlier].component) != component }
  }
}

// Whether each copy is of the component that's named in its place, and has that one's next number.
spec fn Runtime.are_next_copies(self, copies: [CopyId], updates: [Update<Version>]) -> Bool {
  copies.size == updates.size and every at, id in copies {
    @ledger.graph.find(updates[at].component) == id.component
      and @installs.last_offered.get(id.component) is some(last)
      and id.version == last + 1
  }
}

// Whether these versions have joined the back of the queue, as parts of one release.
spec fn Runtime.has_offered(
  self,
  before: Runtime<Version, Message, Reply>,
  release: [CopyId],
  updates: [Update<Version>],
) -> Bool {
  updates.size <= release.size
    and @installs.order.items() == before.installs.order.items() + release[..updates.size]
    and (every id: CopyId {
      release.has(id) or identical(@installs.offers.get(id), before.installs.offers.get(id))
    })
    and every at, update in updates {
      @installs.offers.get(release[at]) is some(offer)
        and identical(offer.version, update.version)
        and offer.release == release
    }
}

// Whether a thread for `id` has put all of its release into service if it was the last that was
// needed, and otherwise none of it.
spec fn Runtime.is_whole_or_waiting(
  self,
  before: Runtime<Version, Message, Reply>,
  id: CopyId,
  release: List<CopyId>,
) -> Bool {
  if every other in release { other == id or before.installs.standing_by.has(other) } {
    @ledger.releases == before.ledger.releases + [release]
      and every each in release { @ledger.is_newest(each) }
  } else {
    identical(@ledger, before.ledger) and @installs.standing_by.has(id)
  }
}

// How the records agree

// Whether each unanswered call is where the ledger has it: in its copy's mailbox, or read by that
// copy.
spec fn Runtime.accounts_for_each_call(self) -> Bool {
  @matches_ledger() and @has_a_letter_for_each_queued_call() and @has_noted_each_running_call()
}

// Whether the calls and the mailboxes are those that the ledger has.
spec fn Runtime.matches_ledger(self) -> Bool {
  @has_a_visit_for_each_call() and @has_a_mailbox_for_each_copy()
}

// The calls that the ledger takes to be open are exactly those that haven't been answered.
spec fn Runtime.has_a_visit_for_each_call(self) -> Bool {
  @ledger.tracks_open_calls() and @has_the_ledgers_calls()
}

spec fn Runtime.has_the_ledgers_calls(self) -> Bool {
  @unanswered == @ledger.open.size and every visit: Visit {
    @ledger.open.count_of(visit) == calls_with(@calls.slots(), visit)
  }
}

spec fn calls_with<Reply: Owned>(calls: [Call<Reply>?], visit: Visit) -> Int {
  calls.count(slot => slot is some(call) and call.visit is some(open) and open == visit)
}

// Until the runtime stops, just the copies that are in service or standing by have mailboxes.
spec fn Runtime.has_a_mailbox_for_each_copy(self) -> Bool {
  every id: CopyId {
    @mailboxes.has(id)
        == (@phase is not :stopped and (@ledger.is_in_service(id) or @installs.standing_by.has(id)))
      and not (@ledger.is_in_service(id) and @installs.standing_by.has(id))
  }
}

// Whether just these copies' mailboxes are gone, and each was empty.
spec fn has_closed<Message: Owned>(
  before: Map<CopyId, Mailbox<Message>>,
  after: Map<CopyId, Mailbox<Message>>,
  copies: [CopyId],
) -> Bool {
  every id: CopyId {
    if copies.has(id) {
      before.get(id) is some(mailbox) and mailbox.letters.is_empty() and not after.has(id)
    } else {
      identical(after.get(id), before.get(id))
    }
  }
}

// Each queued call has one letter, in the mailbox of the copy that it was routed to, and there are
// no other letters. So none is queued once the runtime has stopped.
spec fn Runtime.has_a_letter_for_each_queued_call(self) -> Bool {
  every id: CopyId {
    every slot: Size { @letters_for(id, slot) == Int(@queued_for(slot) == id) }
  }
}

// So wherever a worker is stopped, its call can be found and answered.
spec fn Runtime.has_a_worker_for_each_running_call(self) -> Bool {
  every slot: Size {
    if @stage(slot) is :running {
      any worker: tasks.UnitId { @running.get(worker) == slot }
    }
  }
}

// So a handover can't move a request away from a copy that's running one of its calls.
spec fn Runtime.has_noted_each_running_call(self) -> Bool {
  @phase is :stopped or every slot: Size {
    if @stage(slot) is :running and @visit_in(slot) is some(visit) {
      @ledger.read_by(visit.request).has(visit.to)
    }
  }
}

spec fn Runtime.queued_for(self, slot: Int) -> CopyId? {
  if @stage(slot) is :queued { @visit_in(slot)?.to } else { none }
}

spec fn Runtime.mail_of(self, id: CopyId) -> [Letter<Message>] {
  if @mailboxes.get(id) is some(mailbox) { mailbox.letters.items() } else { [] }
}

spec fn Runtime.letters_for(self, id: CopyId, slot: Int) -> Int { count_for(@mail_of(id), slot) }

spec fn count_for<Message: Owned>(letters: [Letter<Message>], slot: Int) -> Int {
  letters.count(letter => letter.slot == slot)
}

spec fn Runtime.has_same_mail(self, before: Runtime<Version, Message, Reply>) -> Bool {
  every id: CopyId { identical(@mail_of(id), before.mail_of(id)) }
}

// Whether a call's message is the last in the mailbox of its copy.
spec fn Runtime.has_mailed(self, slot: Int, message: Message) -> Bool {
  @queued_for(slot) is some(id)
    and @mail_of(id).last() is some(letter)
    and letter.slot == slot
    and identical(letter.message, message)
}
