// A pool's cache of what happens when a mix gains or loses a component. Mixes and components are
// known here by their ids.
//
// An exit says which mix that leads to. It's small, so it's kept for good. A route says how an
// object's values get there, and lists all of the mix's arrays. So only the latest `max_routes` are
// kept. A new route takes the oldest one's slot, and that one is planned again if it's needed.

import ./layout { Layout, Strip, Transfer }

internal const max_routes = 4096

internal data Route { from: u32, to: u32, kept: List<Transfer>, dropped: List<Strip> }

// The slot is where its route was last put.
internal data Exit { to: u32, slot: u16 }

internal type Routes {
  // The exits that have been taken, by the mix and then by the component.
  internal readonly exits: List<List<Exit?>> = [],
  internal readonly slots: List<Route> = [],
  next_slot: u16 = 0,
}
  claim @next_slot <= @slots.size <= max_routes and @next_slot < max_routes

internal fn Routes.new() -> Routes { Routes {} }

internal inline fn Routes.exit(self, from: u32, component: u32) -> Exit? {
  try (try @exits.get(from)).get(component)
}

// Returns none unless the route has been added, and still has its slot.
internal inline fn Routes.slot_of(self, from: u32, component: u32, to: u32) -> u16? {
  slot = (try @exit(from, component)).slot
  route = try @slots.get(slot)
  if route.from == from and route.to == to { slot } else { none }
}

// Returns the route's slot. `component_count` is the number that the pool has registered.
internal fn Routes.add(edit self, component: u32, take route: Route, component_count: Size) -> u16 {
  proved require component < component_count

  @exits.grow_to(Int(route.from) + 1, [])
  edit exits = @exits[route.from]
  if component >= exits.size {
    // The list doubles as any other would, but gets no room for components that don't exist.
    size = (2 * exits.size).clamp(Int(component) + 1, component_count)
    exits.reserve_exact(size - exits.size)
    exits.grow_to(size, none)
  }

  slot = @next_slot
  exits[component] = Exit { to: route.to, slot }
  if slot < @slots.size { @slots[slot] = route } else { @slots.push(route) }
  @next_slot = (slot + 1) % max_routes
  slot
}

// Whether its plan is the one for these layouts.
internal spec fn Route.suits(self, from: Layout, to: Layout) -> Bool {
  opaque
  @kept == from.kept_in(to) and @dropped == from.dropped_by(to)
}
