// A trail with buttons to go through it a step at a time.
import icons { Icon }
import ./file_tree { Tree }
import ./progress { Progress }
import ./resolver { Trail }
import ./routes { Route }
import ./trail_view { TrailView, lane_color }

const step_time = 900ms

pub view TrailPlayer(tree: Tree, route: Route, trail: Trail) {
  // Before the first step is taken, the whole trail is lit, so that it can simply be read.
  var taken: Int = 0
  var is_playing = false
  live total = trail.steps.size
  live done = trail.steps[..min(@taken, @total)].list()

  task play {
    run while @is_playing

    if @taken == @total { @taken = 0 }
    while @taken < @total {
      @taken += 1
      if @taken < @total { await sleep(step_time) }
    }

    @is_playing = false
  }

  task show_current_step {
    restart on @taken

    await next_draw()
    if @taken > 0 { Window.scroll_into_view("current-step") }
  }

  fn step_by(count: Int) {
    @is_playing = false
    @taken += count
  }

  <section aria-label="The trail">
    <div class="console">
      <header class="section-head">
        <h3>"The trail"</h3>
        <span class="hint count">
          if @taken == 0 {
            {@total.with_noun("step", "steps")}
          } else {
            "Step {@taken} of {@total}"
          }
        </span>
        <button
          class="small icon end"
          aria-label="Previous step"
          disabled={@taken == 0}
          on.click={step_by(-1)}
        >
          <Icon name={icons.chevron_left}/>
        </button>
        <button class="small" on.click={@is_playing = not @is_playing}>
          if @is_playing {
            <Icon name={icons.pause}/>"Pause"
          } else {
            <Icon name={icons.play}/>"Play"
          }
        </button>
        <button
          class="small icon"
          aria-label="Next step"
          disabled={@taken >= @total}
          on.click={step_by(1)}
        >
          <Icon name={icons.chevron_right}/>
        </button>
      </header>
      <Readout tree={tree} now={progress.after(tree, route.pieces, @done)}/>
    </div>
    <TrailView tree={tree} trail={trail} taken={if @taken == 0 { none } else { @taken }}/>
  </section>
}

view Readout(tree: Tree, now: Progress) {
  <dl class="readout" aria-live="polite">
    <dt>"Standing at"</dt>
    <dd><code class="standing">{tree.path(now.at)}</code></dd>
    <dt>"Still to walk"</dt>
    <dd class="waiting">
      for index, item in now.waiting key now.waiting.size - index {
        <code class="piece lane-{lane_color(item.depth)}">{item.piece.spelling()}</code>
      }
      if now.waiting.is_empty() { <span class="hint">"Nothing"</span> }
    </dd>
  </dl>
}
