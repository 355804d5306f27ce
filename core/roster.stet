// The copies of one component that are in service, and when each is retired.

pub data CopyStatus {
  // Each component's versions are numbered from 1, in the order that they were offered.
  version: Int,
  // The unfinished requests that have used this copy or are held to it, and could still reach it.
  requests: Size,
}

// The copies are oldest first, so the last is the newest.
pub type Roster { pub readonly copies: List<CopyStatus> }
  // No old copy is kept unless a request needs it.
  claim every at in 0..@copies.size - 1 { @copies[at].requests > 0 }

  claim every later in 0..@copies.size {
    every earlier in 0..later { @copies[earlier].version < @copies[later].version }
  }

pub fn Roster.new() -> Roster { Roster { copies: [] } }

pub fn Roster.newest(self) -> Int? { @copies.last()?.version }

pub fn Roster.has(self, version: Int) -> Bool { @copies.any(each => each.version == version) }

pub spec fn Roster.requests_on(self, version: Int) -> Int {
  @copies.sum(each => if each.version == version { each.requests } else { 0 })
}

// A copy is in service exactly if it's the newest or a request is counted on it.
pub proof fn kept_while_counted(roster: Roster, version: Int) {
  claim roster.requests_on(version) >= 0
  claim roster.has(version) == (roster.newest() == version or roster.requests_on(version) > 0)
}

// Makes `version` the newest. Returns the one that it replaces, if that's retired at once.
pub fn Roster.install(edit self, version: Int) -> Int? {
  require @copies.all(each => each.version < version)
  claim @newest() == version
  claim every each in old @copies {
    if result == each.version { each.requests == 0 } else { @copies.has(each) }
  }

  claim if result is some(retired) { (old self).has(retired) and not @has(retired) }
  claim every other: Int {
    @has(other) == (other == version or ((old self).has(other) and result != other))
  }

  claim every other: Int { @requests_on(other) == (old self).requests_on(other) }

  retired = if @copies.last()?.requests == 0 { @copies.pop()?.version } else { none }
  @copies.push(CopyStatus { version, requests: 0 })
  retired
}

// Counts a request that has come to the component for the first time, or is now held to it.
pub fn Roster.pin_newest(edit self) {
  require not @copies.is_empty()
  claim @newest() == (old self).newest()
  claim every version: Int {
    @requests_on(version) == (old self).requests_on(version) + Int(@newest() == version)
  }

  claim @copies.size == old @copies.size
  claim every at, before in old @copies {
    @copies[at].version == before.version
      and @copies[at].requests == before.requests + Int(at == @copies.size - 1)
  }

  @copies[@copies.size - 1].requests += 1
}

// Counts off a request that can't return to `version`, and returns whether that retires it.
pub fn Roster.unpin(edit self, version: Int) -> Bool {
  claim @newest() == (old self).newest()
  claim every other: Int {
    @requests_on(other) == (old self).requests_on(other) - Int(other == version)
  }

  claim every other: Int { (old self).has(other) == (@has(other) or other == version) }

  // Only the last request to leave an old copy retires it, and the other copies aren't touched.
  claim result == not @has(version)
  claim every each in old @copies {
    if each.version == version {
      result == (each.requests == 1 and (old self).newest() != version)
    } else {
      @copies.has(each)
    }
  }

  at = @copies.find_last_where(each => each.version == version) else panic("a pinned copy is kept")
  @copies[at].requests -= 1
  is_retired = @copies[at].requests == 0 and at < @copies.size - 1
  if is_retired { _ = @copies.remove(at) }
  is_retired
}
