// Which components have been released together. A request that's moved to a newer copy skips the
// releases in between, so a handover has to know what else was in those.

import ./component_set { ComponentId, ComponentSet }
import ./trail { CopyId }

pub type Partners {
  // For each component and each partner, its own version in the last release that had them both.
  last_together: Map<ComponentId, Map<ComponentId, Int>>,
}

pub fn Partners.new() -> Partners { Partners { last_together: Map() } }

pub fn Partners.add_release(edit self, release: [CopyId]) {
  for id in release {
    edit versions = @last_together.get_or_insert(id.component, Map())
    for other in release {
      if other.component != id.component { versions[other.component] = id.version }
    }
  }
}

// The other components that have been in a release with a newer version of this copy's.
pub fn Partners.since(self, id: CopyId) -> ComponentSet {
  var partners = ComponentSet()
  versions = @last_together.get(id.component) else return partners
  for other, version in versions {
    if version > id.version { partners.add(other) }
  }

  partners
}
