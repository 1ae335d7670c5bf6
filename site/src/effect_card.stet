// One link that a move matters to: where it led, where it would lead, and how to repair it.
import ./draft
import ./file_tree { Id, Tree }
import ./preview { Effect, Preview }
import ./resolver { resolve_link }
import ./trail_view { TrailView }
import ./words

pub view EffectCard(preview: Preview, effect: Effect) {
  var shows_trails = false
  live old_path = preview.before.path(effect.link)
  live is_dropped = preview.is_dropped(effect.link)
  live heir = preview.moved.successor(effect.link)
  live new_path = preview.moved.path(@heir)

  <article class="effect fate-{effect.fate.name}">
    <header>
      <span class="badge {effect.fate.tone}">{effect.fate.label}</span>
      if preview.is_left_astray(effect.link, true) {
        <span class="badge danger astray">"Left astray"</span>
      }
      <h4><code>{@old_path}</code></h4>
      if @is_dropped {
        <span class="hint">"is dropped"</span>
      } else if @new_path != @old_path {
        <span class="hint">"moves to " <code>{@new_path}</code></span>
      }
      <button
        class="small ghost end"
        aria-label="Trails of {@old_path}"
        aria-expanded={@shows_trails}
        on.click={@shows_trails = not @shows_trails}
      >
        if @shows_trails { "Hide trails" } else { "Show trails" }
      </button>
    </header>
    <div class="stages">
      <Stage
        class="before"
        title="Before"
        tree={preview.before}
        link={effect.link}
        shows_trail={@shows_trails}
      />
      if not @is_dropped {
        <Stage
          class="after"
          title="After the move"
          tree={preview.moved}
          link={effect.link}
          shows_trail={@shows_trails}
        />
        if preview.offers_repair(effect.link) or not preview.repairs_named(effect.link).is_empty() {
          <Stage
            class="repaired"
            title={
              if preview.skipped.is_empty() {
                "With the repairs"
              } else {
                "With the ticked repairs"
              }
            }
            tree={preview.ticked()}
            link={effect.link}
            shows_trail={@shows_trails}
          />
        }
      } else if preview.ticked().is_link(@heir) {
        <Stage
          class="after"
          title="The link that takes its name"
          tree={preview.ticked()}
          link={@heir}
          shows_trail={@shows_trails}
        />
      }
    </div>
    if not @is_dropped { <Repair preview={preview} link={effect.link}/> }
    <Doubts preview={preview} effect={effect}/>
  </article>
}

view Stage(title: Str, tree: Tree, link: Id, shows_trail: Bool, ...div) {
  live trail = resolve_link(tree, link)

  <div ...>
    <h5>{title}</h5>
    <p class.is-path={@trail.outcome is :arrives(_)}>{words.ending(tree, @trail.outcome)}</p>
    if shows_trail {
      <div class="steps"><TrailView tree={tree} trail={@trail}/></div>
    }
  </div>
}

view Repair(preview: Preview, link: Id) {
  old_target = preview.before.target(link).text
  others = preview.repairs_named(link)
    .map(
      other => preview.before.path(other)
        + if preview.skipped.has(other) { " (skipped)" } else { "" }
    )
    .join(" and ")

  if preview.offers_repair(link) {
    <p class="repair">
      <label>
        <input
          type="checkbox"
          aria-description={preview.before.path(link)}
          checked={not preview.skipped.has(link)}
          on.change={draft.set_repair(link, checked)}
        />
        "Repair this link"
      </label>
      if preview.new_target(link) is some(target) {
        <strong>"New target"</strong>
        <ins><code>{target}</code></ins>
        <span class="hint">"in place of " <del><code>{old_target}</code></del></span>
        if not others.is_empty() {
          <span class="needs">"It also needs the repair to {others}."</span>
        }
      } else {
        <span class="skipped">
          <strong>"The repair is skipped."</strong>
          " It keeps its target "
          <code>{old_target}</code>
        </span>
      }
    </p>
  } else if not others.is_empty() {
    <p class="repair">
      <strong>"Same target"</strong>
      <span class="needs">"It goes by way of the repair to {others}."</span>
    </p>
  }
}

view Doubts(preview: Preview, effect: Effect) {
  if preview.warns_of_unlisted(effect) {
    <p class="repair">
      <strong>"Check by hand"</strong>
      <span>
        if effect.fate == :revived
            and resolve_link(preview.before, effect.link).outcome is :missing(folder, name) {
          "It used to look for "
          <code>{name}</code>
          " in "
          <code>{preview.before.path(folder)}</code>
          ". That isn't listed, and it would now look somewhere else."
        } else {
          "Its target " <code>{preview.before.target(effect.link).text}</code>
          " leads to something that isn't listed."
        }
        " If the real disk has that, this link may need a repair."
      </span>
    </p>
  }
  if preview.warns_of_climbing(effect.link) {
    <p class="repair climbs-out">
      <strong>"Check by hand"</strong>
      <span>
        "Its trail climbs above the top of the listing, before the move or after it."
        " Unless that top is the real root, this card may be wrong, and so may any repair."
      </span>
    </p>
  }
}
