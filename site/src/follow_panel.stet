// Where one path leads.
import ./survey { health_of }
import ./trail_player { TrailPlayer }
import ./visitor_table { VisitorTable }
import ./words
import ./workspace
import ./map_view { MapView }
import ./path_field { PathField }

pub view FollowPanel() {
  <div class="question">
    <PathField
      label="Path"
      placeholder="/usr/bin/editor"
      text={workspace.path}
      on.change={workspace.follow(value)}
    />
    if not workspace.path.is_blank() { <Verdict/> }
  </div>
  <Ideas/>
  if workspace.path.is_blank() {
    <p class="empty">"Type a path, or pick anything in the tree."</p>
  } else {
    <Answer/>
  }
}

view Ideas() {
  example = workspace.example else return

  <div class="ideas">
    <span class="hint">"Try"</span>
    for idea in example.paths {
      <button
        class="small"
        aria-pressed={workspace.path == idea.path}
        on.click={workspace.follow(idea.path)}
      >
        {idea.label}
      </button>
    }
  </div>
}

view Answer() {
  if workspace.centered is some(entry) { <MapView center={entry}/> }
  <div class="answer">
    <TrailPlayer
      key={workspace.path}
      tree={workspace.tree}
      route={workspace.route}
      trail={workspace.trail}
    />
    if workspace.centered is some(entry) { <VisitorTable key={entry} entry={entry}/> }
  </div>
}

view Verdict() {
  outcome = workspace.trail.outcome

  <div class="verdict is-{health_of(outcome).name}" role="status">
    <p>{words.verdict(workspace.tree, workspace.trail)}</p>
    <h2>{words.ending(workspace.tree, outcome)}</h2>
    if workspace.trail.climbs_out() {
      <p class="climbs-out">
        "It climbs above the top of the listing, so this holds only if that's the real root."
      </p>
    }
  </div>
}
