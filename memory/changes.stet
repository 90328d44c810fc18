// The change that both kinds of load make to an object.
import entities { Component, Handle, Pool, Scene }

// Adds a component with these bytes if the object lacks it, and otherwise removes it. Returns the
// change in the object's number of components.
pub fn toggle(
  edit scene: Scene,
  edit pool: Pool,
  object: Handle,
  component: Component,
  bytes: [u8] = [],
) -> ignorable Int {
  if scene.get(object, component) is none {
    scene.add(edit pool, object, component, bytes)
    1
  } else {
    scene.remove(edit pool, object, component)
    -1
  }
}
