// The move that's being tried. The tree doesn't change until it's made.
import ./file_tree { Id, Tree }
import ./history { Request }
import ./lookup { without_stray_spaces }
import ./moves { Refusal }
import ./preview { Preview }
import ./workspace

pub type Attempt = unfinished | refused(Refusal) | ready(Preview)

pub data Form { from: Text = "", to: Text = "", leaves_link: Bool = false, is_merge: Bool = false }

// What's skipped is chosen for one move in one tree, and doesn't outlast a change to either. So
// only `set_form` changes the form, and the skips say which version of the tree they're for.
data Skips { paths: List<Text> = [], tree_version: Int = 0 }

pub var form = Form {}
var skips = Skips {}
live skipped: List<Text> = if @skips.tree_version == workspace.version { @skips.paths } else { [] }

// The one request that's both previewed and made.
live request = Request {
  from: without_stray_spaces(workspace.tree, @form.from),
  to: without_stray_spaces(workspace.tree, @form.to),
  leaves_link: @form.leaves_link,
  with_repairs: true,
  is_merge: @form.is_merge,
  skipped: @skipped,
}

pub live source = find_source(workspace.tree, @request.from)
pub live attempt = attempt_move(workspace.tree, @request)
pub live effects = if @attempt is :ready(ready) { ready.effects() } else { [] }
pub live fates = Map.of(@effects, effect => (effect.link, effect.fate))

fn set_form(new_form: Form) {
  @form = new_form
  @skips = Skips {}
}

pub fn set_from(from: Str) {
  if from != @form.from { set_form(Form { ..@form, from }) }
}

pub fn set_to(to: Str) {
  if to != @form.to { set_form(Form { ..@form, to }) }
}

pub fn set_leaves_link(leaves_link: Bool) { set_form(Form { ..@form, leaves_link }) }
pub fn set_is_merge(is_merge: Bool) { set_form(Form { ..@form, is_merge }) }
pub fn clear() { set_form(Form {}) }

pub fn set_repair(link: Id, is_on: Bool) {
  path = workspace.tree.path(link)
  var paths = @skipped.filter(other => other != path)
  if not is_on { paths.push(path) }
  @skips = Skips { paths, tree_version: workspace.version }
}

pub fn start(from: Str, to: Str, as_merge: Bool = false) {
  set_form(Form { from, to, is_merge: as_merge })
  workspace.show(:move)
}

pub fn make(with_repairs: Bool) {
  if @attempt is not :ready(_) { return }
  workspace.make(Request { ..@request, with_repairs })
  clear()
  workspace.show(:history)
}

fn find_source(tree: Tree, path: Str) -> Id? {
  if path.is_blank() { return none }
  moves.read_source(tree, path) catch _ { return none }
}

fn attempt_move(tree: Tree, asked: Request) -> Attempt {
  if asked.from.is_blank() or asked.to.is_blank() { return :unfinished }
  :ready(asked.preview(tree) catch refusal { return :refused(refusal) })
}
