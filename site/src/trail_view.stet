// A trail, drawn as a railway line. Each link opens a siding, which rejoins the line at its end.
import ./file_tree { Tree }
import ./resolver { Step, Trail }
import ./survey { health_of }
import ./words

// Links that are nested deeper than this share the last lane, to leave room for the words.
const deepest_lane = 7
const lane_colors = 5

pub fn lane_color(depth: Int) -> Int {
  if depth == 0 { 0 } else { (depth - 1) % (lane_colors - 1) + 1 }
}

// With `taken`, only that many steps are lit.
pub view TrailView(tree: Tree, trail: Trail, taken: Int? = none) {
  <ol class="trail is-{health_of(trail.outcome).name}">
    for index, step in trail.steps key index {
      <li
        class="{shape_of(step)} lane-{lane_color(step.open.size)} next-{lane_color(step.open.size + 1)}"
        class.ahead={taken is some(count) and index >= count}
        id={if taken == index + 1 { "current-step" } else { none }}
        aria-current={if taken == index + 1 { "step" } else { "false" }}
      >
        <Track depth={step.open.size}/>
        <div class="said">
          match step.action {
            :walk(piece) | :stop(piece) => <code class="piece">{piece.spelling()}</code>
            :follow => <span class="hop">
              <code class="piece">{tree.name(step.at)}</code>
              <code class="target">" → {tree.target(step.at).text}"</code>
            </span>
            :finish(_) => {}
          }
          <span class="why">{words.explain(tree, trail, index)}</span>
          if step.action is :walk(_) | :finish(_) {
            <code class="place">{tree.path(step.at)}</code>
          }
        </div>
      </li>
    }
  </ol>
}

view Track(depth: Int) {
  <div class="track" aria-hidden="true">
    for outer in 0..min(depth, deepest_lane) { <i class="paused lane-{lane_color(outer)}"></i> }
    <i class="active"><b></b></i>
    <i class="siding"></i>
  </div>
}

fn shape_of(step: Step) -> Literal {
  match step.action {
    :walk(_) => "walk"
    :follow => "follow"
    :finish(_) => "finish"
    :stop(_) => "stop"
  }
}
