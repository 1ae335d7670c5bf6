// The lists that only a merge has: its conflicts, its merged folders and its dropped links.
import fields
import extra/data_table
import ./draft
import ./file_tree { Id, Tree }
import ./merges { Merge }
import ./moves { Conflict }
import ./words

// Two entries, each with what it is.
pub data Pair { path: Text, what: Text, other: Text, other_what: Text }
pub Pair is fields.Fields

// A list that's no longer than this needs no pages.
const short_list = 10

pub view Conflicts(tree: Tree, source: Id, conflicts: [Conflict]) {
  live pairs = conflicts.map(conflict => conflict_pair(tree, source, conflict))

  <Pairs
    class="conflicts"
    title="Conflicts"
    headings={("In the source", "In its way")}
    pairs={@pairs}
    sets_aside={true}
  />
}

pub view MergeTables(tree: Tree, merge: Merge) {
  live folders = merge.merged_folders(tree).map(id => pair_of(tree, id, merge.heirs[id]))
  live links = merge.dropped_links(tree).map(id => pair_of(tree, id, merge.heirs[id]))

  <Pairs
    class="merged"
    title="Merged folders"
    headings={("Folder", "Merged into")}
    pairs={@folders}
  />
  if not @links.is_empty() {
    <Pairs
      class="dropped"
      title="Dropped links"
      headings={("Link", "What takes its name")}
      pairs={@links}
    />
  }
}

// Two folders would seem to be no conflict, so this says why they are.
fn conflict_pair(tree: Tree, source: Id, conflict: Conflict) -> Pair {
  var pair = pair_of(tree, conflict.ours, conflict.theirs)
  if conflict.theirs == source {
    pair.other_what.add(", the source itself")
  } else if tree.holds(conflict.theirs, source) {
    pair.other_what.add(" that holds the source")
  }

  pair
}

fn pair_of(tree: Tree, id: Id, other: Id) -> Pair {
  Pair {
    path: tree.path(id),
    what: words.description(tree, id),
    other: tree.path(other),
    other_what: words.description(tree, other),
  }
}

view Pairs(
  title: Str,
  headings: (Str, Str),
  pairs: List<Pair>,
  sets_aside: Bool = false,
  ...section,
) {
  live columns = [
    data_table.column("path", headings.0, also_shows: ["what"]),
    data_table.column("other", headings.1, also_shows: ["other_what"]),
  ][..] + if sets_aside { [data_table.actions_column("Set aside", width: 120)] } else { [] }
  live table = data_table.table(pairs, pair => pair.path, @columns)

  <section ...>
    <header class="section-head">
      <h3>{title}</h3><span class="hint count">{pairs.size.with_commas()}</span>
    </header>
    <data_table.Table table={@table} label={title} cards={false}>
      view cell(pair, field) {
        match field {
          "path" => <span class="side">
            <code>{pair.path}</code> " " <small>{pair.what}</small>
          </span>
          "other" => <span class="side">
            <code>{pair.other}</code> " " <small>{pair.other_what}</small>
          </span>
          else => <button
            class="small"
            aria-label="Set aside {pair.path}"
            on.click={draft.start(pair.path, "")}
          >
            "Set aside…"
          </button>
        }
      }
    </data_table.Table>
    if pairs.size > short_list { <data_table.Footer table={@table}/> }
  </section>
}
