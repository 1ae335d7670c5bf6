import icons { Icon }
import extra/panes { Pane, Panes }
import ./follow_panel { FollowPanel }
import ./tree_pane { TreePane }

const layout = [
  Pane { label: "Tree", size: 370, least: 280 },
  Pane { label: "Details", least: 320 },
]

view Page() {
  <div class="app">
    <header class="top">
      <span class="logo"><Icon name={icons.corner_up_right}/></span>
      <h1>"Where This Shortcut Leads"</h1>
      <p class="muted wide-only">"Follow symbolic links, and try a move before you make it."</p>
    </header>
    <Panes panes={layout} class="frame">
      view pane(index) {
        if index == 0 { <TreePane/> } else { <main class="details"><FollowPanel/></main> }
      }
    </Panes>
  </div>
}
