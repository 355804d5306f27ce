// The versions that are on their way into service. Each is *offered*, and waits in order for a
// thread. It then *stands by* until the rest of its release have threads too. An install is a
// release of one.

import tasks
import ./chunked_queue { ChunkedQueue }
import ./component_set { ComponentId }
import ./elastic_map { ElasticMap }
import ./trail { CopyId }

pub data Offer<Version: Owned> {
  version: Version,
  // The copies that go into service together, including this one.
  release: List<CopyId>,
  // Woken when they do, or when the runtime begins to end.
  settled: tasks.Notify,
}

pub type InstallQueue<Version: Owned> {
  // The versions that are waiting for a thread.
  pub readonly offers: ElasticMap<CopyId, Offer<Version>>,
  // The order that they were offered in. One that's no longer waiting is dropped at the front.
  pub readonly order: ChunkedQueue<CopyId> = ChunkedQueue(),
  // The copies that have a thread and a mailbox, but get no calls until all of their release do.
  pub readonly standing_by: Set<CopyId> = Set(),
  // For each component, the number of the last version that was offered.
  pub readonly last_offered: List<Int>,
}

// Offers version 1 of each component. These all get threads at once, so they have no order.
pub fn InstallQueue.new(take first_versions: List<Version>) -> InstallQueue<Version> {
  claim result.standing_by.is_empty()

  last_offered = List.filled(first_versions.size, 1)
  var offers = ElasticMap<CopyId, Offer<Version>>.new()
  for at, version in take first_versions {
    id = CopyId { component: ComponentId(at), version: 1 }
    offers.put(id, Offer { version, release: [id], settled: tasks.Notify() })
  }

  InstallQueue { offers, last_offered }
}

// The copies that are waiting for a thread.
pub fn InstallQueue.waiting(self) -> List<CopyId> { @offers.entries.keys() }

pub fn InstallQueue.is_none_waiting(self) -> Bool { @offers.entries.is_empty() }

pub fn InstallQueue.is_any_waiting(self, copies: [CopyId]) -> Bool {
  copies.any(id => @offers.has(id))
}

// The copy that a component's next version will be.
pub fn InstallQueue.next_copy_of(self, component: ComponentId) -> CopyId {
  CopyId { component, version: @last_offered[component] + 1 }
}

pub fn InstallQueue.push(edit self, id: CopyId, take offer: Offer<Version>) {
  @last_offered[id.component] = id.version
  @offers.put(id, offer)
  @order.push(id)
}

// The copy whose turn it is to get a thread.
pub fn InstallQueue.first(edit self) -> CopyId? {
  while @order.first() is some(id) and not @offers.has(id) { _ = @order.pop() }
  @order.first()
}

// Takes an offer out for the thread that will serve it, and has its copy stand by.
pub fn InstallQueue.take_up(edit self, id: CopyId) -> Offer<Version>? {
  offer = try @offers.remove(id)
  @standing_by.add(id)
  offer
}

pub fn InstallQueue.has_all_threads(self, release: [CopyId]) -> Bool {
  release.all(id => @standing_by.has(id))
}

// Forgets a release whose copies are going into service.
pub fn InstallQueue.end_standby(edit self, release: [CopyId]) {
  @standing_by.retain(id => not release.has(id))
}

// Takes a release back, and returns those of its copies that had got threads.
pub fn InstallQueue.withdraw(edit self, release: [CopyId]) -> List<CopyId> {
  claim @has_removed(old self, release)
  claim result == release.filter(id => (old @standing_by).has(id))
  claim every id: CopyId {
    @standing_by.has(id) == ((old @standing_by).has(id) and not release.has(id))
  }

  for id in release { _ = @offers.remove(id) }
  with_threads = release.filter(id => @standing_by.has(id))
  @end_standby(release)
  with_threads
}

// The key that a release's caller waits on. It's none if no copy of the release is waiting.
pub fn InstallQueue.key_of(self, release: [CopyId]) -> tasks.Notify? {
  @offers.get(try release.first_where(id => @offers.has(id)))?.settled
}

pub fn InstallQueue.wake_callers(self) {
  for _, offer in @offers.entries { offer.settled.wake_all() }
}

// Whether just these copies have stopped waiting for threads, and the rest keep their places.
pub spec fn InstallQueue.has_removed(
  self,
  before: InstallQueue<Version>,
  copies: [CopyId],
) -> Bool {
  identical(@order, before.order) and every id: CopyId {
    if copies.has(id) {
      not @offers.has(id)
    } else {
      identical(@offers.get(id), before.offers.get(id))
    }
  }
}
