// The moves that have been made, and a script that makes them for real.
import icons { Icon }
import extra/code_view
import ./workspace

pub view HistoryPanel() {
  if workspace.past.made.is_empty() {
    <p class="empty">
      "No move has been made yet. Each one is listed here, with a script to repeat it."
    </p>
  } else {
    <header class="section-head">
      <h3>"Made in the pretend tree"</h3>
      <button class="small end" on.click={workspace.undo()}>
        <Icon name={icons.undo_2}/>"Undo the last move"
      </button>
    </header>
    <MadeList/>
    <header class="section-head"><h3>"To make them for real"</h3></header>
    <p class="once">
      <strong>"Run this script only once."</strong>" A second run can undo or repeat its moves."
    </p>
    <code_view.Code text={workspace.past.script()} title="moves.sh" wrap={true}/>
    <p class="hint">
      "Run it as " <code>"ROOT=path/to/the/tree sh moves.sh"</code>
      ". For a listing of the disk's own whole paths, " <code>"ROOT"</code> " is " <code>"/"</code>
      ". It needs GNU coreutils, and knows only of the links in the listing."
      " A running system's libraries, such as " <code>"/lib"</code>
      ", must be moved or merged from outside that system."
    </p>
  }
}

view MadeList() {
  <ol class="made">
    for index, made in workspace.past.made key index {
      <li>
        <code>"{made.from} → {made.to}"</code>
        if made.is_merge { <span class="badge primary">"Merge"</span> " " }
        if made.repaired > 0 or made.left_astray == 0 {
          <span class="badge success">{made.repaired.with_noun("repair", "repairs")}</span> " "
        }
        if made.left_astray > 0 {
          <span class="badge danger">
            "{made.left_astray.with_noun("link", "links")} left astray"
          </span>
        }
      </li>
    }
  </ol>
}
