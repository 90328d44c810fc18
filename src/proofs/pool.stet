part of pool

spec fn are_in_order(components: [Component]) -> Bool {
  every j in 0..components.size {
    every i in 0..j { components[i].id < components[j].id }
  }
}

spec fn KnownMix.is_made_from(self, registered: [Component], chunk_size: Int) -> Bool {
  @layout.chunk_size == chunk_size
    and are_in_order(@members)
    and @layout.value.object_size() == bytes_per_object(@members)
    and (every member in @members { registered.get(member.id) == member })
    and every component: Component { @layout.value.holds(component) == @members.has(component) }
}

spec fn KnownMix.key(self) -> [u32] { @members.map(component => component.id) }

spec fn is_index_of(index: Map<List<u32>, Mix>, mixes: [KnownMix]) -> Bool {
  (every id, known in mixes { index.get(known.key()) is some(mix) and mix.id == id })
    and every ids, mix in index { mixes.get(mix.id) is some(known) and known.key() == ids }
}

// This holds however the two were reached, by `mix` or along a route.
internal proof fn Pool.equal_sets_are_one_mix(self, a: Mix, b: Mix) {
  require @layout_of(a) is some(first)
    and @layout_of(b) is some(second)
    and every component: Component { first.holds(component) == second.holds(component) }

  claim a == b

  (left, right) = (@mixes[a.id], @mixes[b.id])
  prove every member in left.members {
    left.layout.value.holds(member) and right.members.has(member)
  }

  same_members_sorted(left.members, right.members, (x, y) => x.id < y.id)
}

// `register` and `mix` claim that a pool has what they return, and `extends` that it always will.
// So no component or mix of one pool equals one of another.
internal proof fn pools_share_nothing(a: Pool, b: Pool, component: Component, mix: Mix) {
  require a.number != b.number
  claim not (a.has_component(component) and b.has_component(component))
  claim a.layout_of(mix) is none or b.layout_of(mix) is none
}

internal proof fn Pool.lays_out_only_its_own(self, mix: Mix, component: Component) {
  claim if @layout_of(mix) is some(layout) and layout.holds(component) { @has_component(component) }
}

// Whether the mixes with these ids differ by just this component.
spec fn are_neighbors(from: Int, component: Component, to: Int, mixes: [KnownMix]) -> Bool {
  mixes.get(from) is some(a)
    and mixes.get(to) is some(b)
    and b.layout.value.object_size() == a.layout.value.toggled_size(component)
    and a.layout.value.differs_by(b.layout.value, component)
}

spec fn is_planned_right(route: Route, mixes: [KnownMix]) -> Bool {
  mixes.get(route.from) is some(from)
    and mixes.get(route.to) is some(to)
    and route.suits(from.layout.value, to.layout.value)
}
