// Small views of one entry, which the rest of the page shares.
import icons { Icon }
import ./file_tree { Kind }

pub view KindIcon(kind: Kind) {
  match kind {
    :folder => <Icon class="kind-folder" name={icons.folder}/>
    :file => <Icon class="kind-file" name={icons.file}/>
    :link(_) => <Icon class="kind-link" name={icons.corner_up_right}/>
  }
}
