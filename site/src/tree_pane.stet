// The whole tree, down the side of the page.
import extra/tree_view
import extra/tree_view/movable
import extra/viewers/trees
import ./draft
import ./entry_views { HealthBadge, KindIcon }
import ./file_tree { Id, Tree, root }
import ./lookup { entry_named }
import ./survey { Survey }
import ./workspace

type Filter = everything | links | broken | loops

pub view TreePane() {
  var filter = Filter.everything

  <nav class="tree-pane" aria-label="File tree">
    <div class="segmented" role="group" aria-label="Show">
      for choice in Filter.all {
        <button class="small" aria-pressed={@filter == choice} on.click={@filter = choice}>
          {filter_label(workspace.links, choice)}
        </button>
      }
    </div>
    // Each filter starts afresh, or what it finds could be hidden in folders that were closed.
    <Rows key={@filter} filter={@filter}/>
    <p class="hint">"Drag anything into another folder to try that move."</p>
  </nav>
}

view Rows(filter: Filter) {
  live shown = entries_for(workspace.tree, workspace.links, filter)
  live outline = outline_of(workspace.tree, @shown)
  live subject = if workspace.mode == :move { draft.source } else { workspace.centered }
  live selected = @subject.map(id => workspace.tree.path(id))
  live rows =
    tree_view.tree(@outline, selected: @selected, selects_branches: true, on.select: pick(value))

  if @shown.size == 1 {
    <p class="hint">"There's nothing of that kind in this tree."</p>
  }
  <movable.Movable
    tree={@rows}
    label="Files"
    class="rows"
    on.move={draft.start(value.id, value.parent else "/")}
  >
    view text(row) { <Row path={row.id}/> }
  </movable.Movable>
}

fn pick(path: Str) {
  if workspace.mode == :move { draft.set_from(path) } else { workspace.follow(path) }
}

view Row(path: Str) {
  id = entry_named(workspace.tree, path) else return
  entry = workspace.tree.entries[id]

  <span class="entry">
    <KindIcon kind={entry.kind}/>
    <span class="name" title={path}>{entry.name}</span>
    if entry.kind is :link(target) {
      <span class="target" title={target.text}>"→ {target.text}"</span>
    }
    if workspace.mode == :move and draft.fates.get(id) is some(fate) and fate != :unharmed {
      <span class="badge {fate.tone}">{fate.label}</span>
    } else {
      <HealthBadge id={id}/>
    }
  </span>
}

fn filter_label(links: Survey, filter: Filter) -> Text {
  match filter {
    :everything => "All"
    :links => links.trails.size.with_noun("link", "links")
    :broken => "{links.count(:broken).with_commas()} broken"
    :loops => "{links.count(:loops).with_commas()} looping"
  }
}

// The entries that pass the filter, with the folders above them.
fn entries_for(tree: Tree, links: Survey, filter: Filter) -> List<Id> {
  var shown = Set.of([root])
  for id in 0..tree.entries.size {
    passes = match filter {
      :everything => tree.has(id)
      :links => tree.is_link(id)
      :broken => links.health(id) == :broken
      :loops => links.health(id) == :loops
    }

    var at: Id = id
    while passes and not shown.has(at) {
      shown.add(at)
      at = tree.parent(at)
    }
  }

  shown.keys().sorted_by(id => tree.name(id))
}

// A tree with more entries than this starts with its folders closed.
const most_to_unfold = 150

fn outline_of(tree: Tree, shown: [Id]) -> trees.Tree {
  trees.from_records(
    shown,
    id => trees.Item {
      id: tree.path(id),
      label: tree.name(id),
      is_branch: tree.is_folder(id),
      starts_open: id == root or shown.size <= most_to_unfold,
    },
    id => if id == root { none } else { tree.path(tree.parent(id)) },
  )
}
