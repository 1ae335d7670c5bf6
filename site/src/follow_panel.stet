// Where one path leads.
import ./survey { health_of }
import ./trail_player { TrailPlayer }
import ./words
import ./workspace

pub view FollowPanel() {
  <Verdict/>
  <TrailPlayer
    key={workspace.path}
    tree={workspace.tree}
    route={workspace.route}
    trail={workspace.trail}
  />
}

view Verdict() {
  outcome = workspace.trail.outcome

  <div class="verdict is-{health_of(outcome).name}" role="status">
    <p>{words.verdict(workspace.tree, workspace.trail)}</p>
    <h2>{words.ending(workspace.tree, outcome)}</h2>
  </div>
}
