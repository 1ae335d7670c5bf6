// Small views of one entry, which the rest of the page shares.
import icons { Icon }
import ./file_tree { Id, Kind }
import ./workspace

pub view KindIcon(kind: Kind) {
  match kind {
    :folder => <Icon class="kind-folder" name={icons.folder}/>
    :file => <Icon class="kind-file" name={icons.file}/>
    :link(_) => <Icon class="kind-link" name={icons.corner_up_right}/>
  }
}

// An entry's path, which centers it when it's clicked.
pub view EntryButton(id: Id) {
  fn center() {
    workspace.center(id)
    Window.scroll_into_view("modes")
  }

  <button class="link entry-button" on.click={center()}>
    <code>{workspace.tree.path(id)}</code>
  </button>
}

// Draws nothing unless the entry is a link that's in trouble.
pub view HealthBadge(id: Id) {
  if workspace.links.health(id) is some(health) and health != :works {
    <span class="badge {health.tone}">{health.label}</span>
  }
}
