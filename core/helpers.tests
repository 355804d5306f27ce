import ./component_set { ComponentId, ComponentSet }

pub fn set_of(ids: [ComponentId]) -> ComponentSet {
  var set = ComponentSet()
  for id in ids { set.add(id) }
  set
}
