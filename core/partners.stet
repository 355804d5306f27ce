// Which components have been released together. A request that's moved to a newer copy skips the
// releases in between, so a handover has to know what else was in those.

import ./component_set { ComponentId, ComponentSet }
import ./trail { CopyId }

pub type Partners {
  // For each component and each partner, its own version in the last release that had them both.
  last_together: Map<ComponentId, Map<ComponentId, Int>>,
}

pub fn Partners.new() -> Partners {
  claim every a: ComponentId {
    every b: ComponentId { result.last_with(a, b) is none }
  }

  Partners { last_together: Map() }
}

pub spec fn Partners.last_with(self, component: ComponentId, other: ComponentId) -> Int? {
  (try @last_together.get(component)).get(other)
}

pub spec fn Partners.has_since(self, id: CopyId, other: ComponentId) -> Bool {
  @last_with(id.component, other) is some(version) and version > id.version
}

// Whether these copies of a release have been recorded, and nothing else has changed.
pub spec fn Partners.has_added(
  self,
  before: Partners,
  copies: [CopyId],
  release: [CopyId],
) -> Bool {
  every component: ComponentId {
    every other: ComponentId {
      if other != component
          and trail.has_copy_of(copies, component)
          and trail.has_copy_of(release, other) {
        @last_with(component, other) is some(version) and copies.has(CopyId { component, version })
      } else {
        @last_with(component, other) == before.last_with(component, other)
      }
    }
  }
}

pub fn Partners.add_release(edit self, release: [CopyId]) {
  claim @has_added(old self, release, release)

  for done, id in release {
    invariant @has_added(old self, release[..done], release)

    edit versions = @last_together.get_or_insert(id.component, Map())
    spec before = versions
    for at, other in release {
      invariant every component: ComponentId {
        versions.get(component)
          == if component != id.component and trail.has_copy_of(release[..at], component) {
            some(id.version)
          } else {
            before.get(component)
          }
      }

      if other.component != id.component { versions[other.component] = id.version }
    }
  }
}

// The other components that have been in a release with a newer version of this copy's.
pub fn Partners.since(self, id: CopyId) -> ComponentSet {
  claim every other: ComponentId { result.has(other) == @has_since(id, other) }

  var partners = ComponentSet()
  versions = @last_together.get(id.component) else return partners
  for other, version in versions {
    if version > id.version { partners.add(other) }
  }

  partners
}
