// Every link that passes through the centered entry.
import fields
import extra/data_table
import ./draft
import ./entry_views { EntryButton, HealthBadge }
import ./file_tree { Id }
import ./workspace

pub data Row { id: Id, path: Text, target: Text, visit: Text }
pub Row is fields.Fields

// A list that's no longer than this needs no search box or pages.
const short_list = 10

pub view VisitorTable(entry: Id) {
  live rows = workspace.visitors.map(visitor => Row {
    id: visitor.link,
    path: workspace.tree.path(visitor.link),
    target: workspace.tree.target(visitor.link).text,
    visit: visitor.visit.label,
  })

  live columns = [
    data_table.column("path", "Link", also_shows: ["target"]),
    data_table.column("visit", "How"),
  ]
  live table = data_table.table(@rows, row => row.path, @columns)

  <section class="visitors" aria-label="Links through it">
    <header class="section-head">
      <h3>"Links through {workspace.tree.path(entry)}"</h3>
      <span class="hint count">{@rows.size.with_commas()}</span>
      <button class="small end" on.click={draft.start(workspace.tree.path(entry), "")}>
        "Move it…"
      </button>
    </header>
    if @rows.size > short_list {
      <data_table.Search table={@table} label="Search these links"/>
    }
    <data_table.Table
      table={@table}
      label="Links"
      empty="No other link comes this way."
      cards={false}
    >
      view cell(row, field) {
        if field == "path" {
          <EntryButton id={row.id}/>
          <code class="target">"→ {row.target}"</code>
        } else {
          <span class="visit">{row.visit}</span>
          <HealthBadge id={row.id}/>
        }
      }
    </data_table.Table>
    if @rows.size > short_list { <data_table.Footer table={@table}/> }
  </section>
}
