// What scenes share: the components, the layout of each mix, and the chunks that aren't in use.

part proofs/pool

import ./layout { ChunkSize, Component, Layout, PoolNumber, bytes_per_object, have_distinct_ids }
import ./links { Links, are_valid_links }
import ./problem { Problem }
import ./routes { Route, Routes }

// A chunk this size fits in a processor's first-level cache, with room to spare.
const default_chunk_size = 16 * 1024

// Each object has a number that its pool never gives again.
internal type Serial = Int where it >= 0

// Each pool number has its own range of serials, so no two pools' handles are equal.
const serials_per_pool = 1 << 52

// A set of components. A pool gives equal values for equal sets.
pub type Mix { internal pool: u32, internal id: u32 }

pub Mix is Equal

// A Component or a Mix only has a meaning in the pool that made it, and carries that pool's number.
pub unique type Pool {
  pub readonly chunk_size: ChunkSize,
  internal readonly number: PoolNumber,
  components: List<Component> = [],
  // Each component's links, by its id.
  links: List<Links> = [],
  mixes: List<KnownMix> = [],
  mix_by_component_ids: Map<List<u32>, Mix> = Map(),
  routes: Routes = Routes.new(),
  free_chunks: List<List<u8>> = [],
  internal readonly next_serial: Serial,
}
  claim first_serial_of(@number) <= @next_serial <= first_serial_of(@number + 1)
  claim every chunk in @free_chunks { chunk.size == @chunk_size }
  claim every id, component in @components { component.pool == @number and component.id == id }
  claim @links.size == @components.size
  claim every known in @mixes { known.is_made_from(@components, @chunk_size) }
  claim is_index_of(@mix_by_component_ids, @mixes)
  claim every _, mix in @mix_by_component_ids { mix.pool == @number }
  claim every from, exits in @routes.exits {
    exits.size <= @components.size and every id, exit in exits {
      if exit is some(known) { are_neighbors(from, @components[id], known.to, @mixes) }
    }
  }
  claim every route in @routes.slots { is_planned_right(route, @mixes) }
  claim every method { @extends(old self) }

type KnownMix {
  layout: Frozen<Layout>,
  // Its components, in the order of their ids.
  members: ProofOnly<List<Component>>,
}

// Give each of a program's pools its own number.
pub fn Pool.new(chunk_size: ChunkSize = default_chunk_size, number: PoolNumber = 0) -> Pool {
  claim result.chunk_size == chunk_size and result.number == number

  Pool { chunk_size, number, next_serial: first_serial_of(number) }
}

fn first_serial_of(pool_number: Size) -> Serial { pool_number * serials_per_pool }

// Declares a new component. This can be done at any time, even while scenes are in use.
// `links` has the offsets at which its values hold a handle's bytes, in any order.
pub fn Pool.register(edit self, size: Int, alignment: Int, links: [Int] = []) -> Component
    fails Problem {
  claim succeeds
    == (0 <= size <= @chunk_size
      and alignment.is_power_of_two()
      and size.round_up(alignment) <= @chunk_size
      and are_valid_links(links, size))
  claim if succeeds { result.size == size and result.alignment == alignment }
  claim if succeeds {
    @has_component(result) and not (old self).has_component(result)
  }

  claim if succeeds {
    every offset: Int { @link_offsets(result).has(offset) == links.has(offset) }
  }

  component = Component.new(@number, u32(@components.size), size, alignment, @chunk_size)
  @links.push(Links.new(links, component.size))
  @components.push(component)
  component
}

// Returns the mix of these components, ignoring their order and any repeats.
pub fn Pool.mix(edit self, components: [Component]) -> Mix fails Problem {
  claim every component in components { @has_component(component) }
  claim if succeeds { @is_mix_of(result, components) }

  // `members` is the same set, without its repeats.
  claim every members: List<Component> {
    if are_in_order(members)
        and every component: Component { members.has(component) == components.has(component) } {
      fails == (bytes_per_object(members) > @chunk_size)
    }
  } by {
    same_members_sorted(members, in_order(components), (a, b) => a.id < b.id)
  }

  claim if have_distinct_ids(components) {
    fails == (bytes_per_object(components) > @chunk_size)
      and if succeeds {
        @layout(result).value.object_size() == bytes_per_object(components)
      }
  }

  for component in components { @check_component(component) }
  members = in_order(components)
  prove every member in members { components.has(member) and @has_component(member) }
  ids = members.map(component => component.id)
  if @mix_by_component_ids.get(ids) is some(known) {
    prove @mixes[known.id].members == members
    return known
  }

  layout = Layout.new(members, @chunk_size)
  mix = Mix { pool: u32(@number), id: u32(@mixes.size) }
  @mixes.push(KnownMix { layout: Frozen.of(layout), members: proof_only(members) })
  @mix_by_component_ids[ids] = mix
  mix
}

// Another pool's component could have the id of one of these, and then they'd share an array or a
// route.
fn Pool.check_component(self, component: Component) {
  claim @has_component(component)

  if @components.get(component.id) != component { panic("the component is another pool's") }
}

// Sorts components by their ids, and drops any repeats.
fn in_order(components: [Component]) -> List<Component> {
  proved require every a in components {
    every b in components { a.id != b.id or a == b }
  }

  claim every component: Component { result.has(component) == components.has(component) }
  claim are_in_order(result)
  claim if have_distinct_ids(components) { is_permutation(result, components) }

  var members = components.sorted_by(component => component.id)
  spec sorted = members
  members.dedup()
  prove every member in members { components.has(member) }
  prove every i in 1..members.size { members[i - 1].id < members[i].id }
  prove if have_distinct_ids(components) { members == sorted } by {
    same_members_sorted(members, sorted, (a, b) => a.id < b.id)
  }

  members
}

// The number of objects in a full chunk, or none if they have no bytes and so need no chunk.
pub fn Pool.capacity(self, mix: Mix) -> Size? {
  claim @layout_of(mix) is some(layout) and result == layout.capacity

  @check_mix(mix)
  @layout(mix).capacity
}

// Where a component's array starts in each of a mix's chunks, or none if it isn't in the mix.
pub fn Pool.offset(self, mix: Mix, component: Component) -> Size? {
  claim @layout_of(mix) is some(layout) and result == layout.offset(component)

  @check_mix(mix)
  @layout(mix).offset(component)
}

// The number of chunks that scenes have returned, and that are waiting to be used again.
pub fn Pool.free_chunk_count(self) -> Size { @free_chunks.size }

internal inline fn Pool.check_mix(self, mix: Mix) {
  claim mix.pool == @number

  if mix.pool != @number { panic("the mix is another pool's") }
}

internal fn Pool.layout(self, mix: Mix) -> read Frozen<Layout> {
  proved require mix.pool == @number

  @mixes[mix.id].layout
}

internal fn Pool.links_of(self, component: Component) -> read Links {
  claim result.offsets == @link_offsets(component)

  @links[component.id]
}

// Returns the mix with the component added if it was absent, or removed if it was present.
internal inline fn Pool.toggled(edit self, mix: Mix, component: Component) -> Mix fails Problem {
  proved require mix.pool == @number
  claim (old self).layout_of(mix) is not none and if succeeds { result != mix }
  claim succeeds == (old self).can_toggle(mix, component)
  claim if succeeds { @leads_to(mix, component, result) }
  claim @has_component(component)

  @check_component(component)
  if @routes.exit(mix.id, component.id) is some(exit) { return Mix { ..mix, id: exit.to } }
  @work_out_toggled(mix, component)
}

fn Pool.work_out_toggled(edit self, mix: Mix, component: Component) -> Mix fails Problem {
  proved require mix.pool == @number and @has_component(component)
  claim (old self).layout_of(mix) is not none and if succeeds { result != mix }
  claim succeeds == (old self).can_toggle(mix, component)
  claim if succeeds { @leads_to(mix, component, result) }

  var members = @layout(mix).columns.map(column => column.component)
  spec from = @layout(mix).value
  proof from.lists_its_components()
  prove every member in members { from.holds(member) and @has_component(member) }
  if members.find(component) is some(at) { members.remove(at) } else { members.push(component) }
  prove have_distinct_ids(members)
  prove every other: Component {
    members.has(other) == (from.holds(other) != (other == component))
  }

  prove bytes_per_object(members) == from.toggled_size(component)
  @mix(members)
}

// Calls `follow` with the route from one mix to the other, which it plans if it has to.
internal inline fn Pool.with_route(
  edit self,
  from: Mix,
  component: Component,
  to: Mix,
  follow: fn(Route),
) {
  proved require @leads_to(from, component, to)

  slot = @routes.slot_of(from.id, component.id, to.id) else @plan_route(from, component, to)
  route = @routes.slots[slot]
  prove @suits(route, from, to)
  follow(route)
}

// Returns the new route's slot.
fn Pool.plan_route(edit self, from: Mix, component: Component, to: Mix) -> u16 {
  proved require @leads_to(from, component, to)
  claim @routes.slots.get(result) is some(route) and @suits(route, from, to)
  claim @differs_only_in_caches(old self)

  (kept, dropped) = @layout(from).plan_move(@layout(to))
  @routes.add(component.id, Route { from: from.id, to: to.id, kept, dropped }, @components.size)
}

// Returns the first of `count` unused numbers in a row.
internal fn Pool.take_serials(edit self, count: Size) -> Serial {
  require count > 0
  claim result >= old @next_serial and @next_serial == result + count
  claim result % count == 0 and @next_serial <= first_serial_of(@number + 1)

  first = @next_serial.round_up(count)
  if first + count > first_serial_of(@number + 1) {
    panic("the pool has run out of serial numbers")
  }

  @next_serial = first + count
  first
}

// A chunk that was used before still holds its old bytes.
internal fn Pool.take_chunk(edit self) -> List<u8> {
  claim result.size == @chunk_size

  @free_chunks.pop() else List.filled(@chunk_size, u8(0))
}

internal fn Pool.return_chunk(edit self, take chunk: List<u8>) {
  require chunk.size == @chunk_size

  @free_chunks.push(chunk)
}

// Whether `take_serials` could still give this number.
internal spec fn Pool.has_unused(self, serial: Serial) -> Bool {
  @next_serial <= serial < first_serial_of(@number + 1)
}

internal spec fn Pool.has_component(self, component: Component) -> Bool {
  @components.get(component.id) == component
}

internal spec fn Pool.link_offsets(self, component: Component) -> [Int] {
  if component.id < @links.size { @links[component.id].offsets } else { [] }
}

// It's none if the pool has made no such mix.
internal spec fn Pool.layout_of(self, mix: Mix) -> Layout? {
  if mix.pool == @number { (try @mixes.get(mix.id)).layout.value } else { none }
}

// Whether a mix's layout has an array for each of these components, and no others.
internal spec fn Pool.is_mix_of(self, mix: Mix, components: [Component]) -> Bool {
  @layout_of(mix) is some(layout)
    and every component: Component { layout.holds(component) == components.has(component) }
}

// Whether all that the pool gave out earlier still means the same.
internal spec fn Pool.extends(self, earlier: Pool) -> Bool {
  @chunk_size == earlier.chunk_size
    and @number == earlier.number
    and @next_serial >= earlier.next_serial
    and earlier.links.is_prefix_of(@links)
    and (every component: Component {
      if earlier.has_component(component) { @has_component(component) }
    })
    and every mix: Mix {
      if earlier.layout_of(mix) is not none { identical(@layout_of(mix), earlier.layout_of(mix)) }
    }
}

// Whether adding or removing the component takes an object from one mix to the other.
internal spec fn Pool.leads_to(self, from: Mix, component: Component, to: Mix) -> Bool {
  from.pool == @number
    and to.pool == @number
    and @has_component(component)
    and are_neighbors(from.id, component, to.id, @mixes)
}

spec fn Pool.suits(self, route: Route, from: Mix, to: Mix) -> Bool {
  @layout_of(from) is some(a) and @layout_of(to) is some(b) and route.suits(a, b)
}

// Whether an object would still fit in a chunk once it had gained or lost a component.
internal spec fn Pool.can_toggle(self, mix: Mix, component: Component) -> Bool {
  @layout_of(mix) is some(layout) and layout.toggled_size(component) <= @chunk_size
}

internal spec fn Pool.differs_only_in_chunks(self, earlier: Pool) -> Bool {
  @differs_only_in_caches(earlier) and identical(@routes, earlier.routes)
}

// Whether nothing has changed but its free chunks and its routes.
internal spec fn Pool.differs_only_in_caches(self, earlier: Pool) -> Bool {
  @chunk_size == earlier.chunk_size
    and @number == earlier.number
    and @components == earlier.components
    and @links == earlier.links
    and identical(@mixes, earlier.mixes)
    and @next_serial == earlier.next_serial
}

// Whether this component is in just one of two mixes, and they're otherwise the same.
internal spec fn Pool.differ_by(self, a: Mix, b: Mix, component: Component) -> Bool {
  @layout_of(a) is some(from) and @layout_of(b) is some(to) and from.differs_by(to, component)
}
