part of layout

// A component's lookup finds its own array, and finds nothing unless one has that id.
internal proof fn Layout.lookup_is_right(self, component: Component) {
  claim every column in @columns {
    if column.component == component { @column(component) == column }
  }

  claim if @holds(component) { @has(component) }
  claim if @has(component) {
    any own: Component { @holds(own) and own.id == component.id }
  }

  unfold @is_indexed()
  prove every column in @columns { @holds(column.component) }
}

internal proof fn Layout.lists_its_components(self) {
  spec components = @columns.map(column => column.component)

  claim have_distinct_ids(components) and @object_size() == bytes_per_object(components)
  claim every component: Component { @holds(component) == components.has(component) }

  unfold @is_indexed()
}
