import icons { Icon }
import extra/panes { Pane, Panes }
import widgets/tabs
import ./follow_panel { FollowPanel }
import ./history_panel { HistoryPanel }
import ./listing_dialog { ListingDialog }
import ./move_panel { MovePanel }
import ./tree_pane { TreePane }
import ./workspace { Mode }

const narrow_screen = "(max-width: 50rem)"

const layout = [
  Pane { label: "Tree", size: 370, least: 280 },
  Pane { label: "Details", least: 320 },
]

view Page() {
  var is_pasting = false
  var pasted = ""

  <div class="app">
    <header class="top">
      <span class="logo"><Icon name={icons.corner_up_right}/></span>
      <h1>"Where This Shortcut Leads"</h1>
      <p class="muted wide-only">"Follow symbolic links, and try a move before you make it."</p>
      <button class="primary end" on.click={@is_pasting = true}>
        <Icon name={icons.clipboard_paste}/>"Paste a listing"
      </button>
    </header>
    <UnkeptNotices/>
    // A new listing starts every view afresh, with no filter, search or half-played trail.
    <Frame key={workspace.listings_loaded}/>
    if @is_pasting {
      <ListingDialog text={edit @pasted} on.close={@is_pasting = false}/>
    }
  </div>
}

view UnkeptNotices() {
  <div role="alert">
    if not workspace.is_kept {
      <p class="alert warning unkept">
        <span>
          <strong>
            if workspace.is_listing_kept {
              "Your latest changes to the moves aren't kept, so a reload will lose them."
            } else {
              "This listing isn't kept, so a reload will lose it and any moves made in it."
            }
          </strong>
          " The browser couldn't store your work, or another of its tabs has saved over it."
        </span>
      </p>
    }
    if workspace.moves_left_out > 0 {
      <p class="alert warning unkept">
        <strong>
          "{workspace.moves_left_out.with_noun("saved move", "saved moves")} couldn't be brought back."
        </strong>
      </p>
    }
  </div>
}

// The tree goes beside the details, or is folded away above them if there's no room for that.
view Frame() {
  var is_narrow = Window.matches_media(narrow_screen)

  task follow_window {
    loop {
      await Window.wait_for(["resize"])
      @is_narrow = Window.matches_media(narrow_screen)
    }
  }

  if @is_narrow {
    <div class="stacked">
      <details class="folded-tree">
        <summary>"File tree"</summary><TreePane/>
      </details>
      <Details/>
    </div>
  } else {
    <Panes panes={layout}>
      view pane(index) {
        if index == 0 { <TreePane/> } else { <Details/> }
      }
    </Panes>
  }
}

view Details() {
  <main class="details">
    <tabs.Tabs
      id="modes"
      aria-label="What to do"
      items={Mode.all}
      selected={workspace.mode}
      on.select={workspace.show(value)}
    >
      view label(mode) {
        {mode.label}
        if mode == :history and not workspace.past.made.is_empty() {
          " ({workspace.past.made.size})"
        }
      }
    </tabs.Tabs>
    <tabs.Panel id="modes">
      match workspace.mode {
        :follow => <FollowPanel/>
        :move => <MovePanel/>
        :history => <HistoryPanel/>
      }
    </tabs.Panel>
  </main>
}
