// Trying a move: the form, and what it would do to the links.
import ./draft
import ./effect_card { EffectCard }
import ./path_field { PathField }
import ./preview { Effect, Fate, Preview }
import ./words
import ./workspace

pub view MovePanel() {
  <div class="fields">
    <PathField
      label="Move"
      placeholder="a file, folder or link"
      text={draft.from}
      on.change={draft.set_from(value)}
    />
    <PathField
      label="to"
      placeholder="a folder, or a new path"
      text={draft.to}
      on.change={draft.set_to(value)}
    />
    <label>
      <input
        type="checkbox"
        checked={draft.leaves_link}
        on.change={draft.set_leaves_link(checked)}
      />
      "Leave a link behind"
    </label>
  </div>
  <Ideas/>
  match draft.attempt {
    :unfinished => <p class="empty">
      "Say what to move and where. Nothing changes until you make the move."
    </p>
    :refused(refusal) => <p class="alert warning" role="status">
      {words.refusal(workspace.tree, refusal)}
    </p>
    :ready(ready) => <Report preview={ready}/>
  }
}

view Ideas() {
  example = workspace.example else return

  <div class="ideas">
    <span class="hint">"Try"</span>
    for idea in example.moves {
      <button
        class="small"
        aria-pressed={draft.from == idea.from and draft.to == idea.to}
        on.click={draft.start(idea.from, idea.to)}
      >
        {idea.label}
      </button>
    }
  </div>
}

view Report(preview: Preview) {
  live changed = draft.effects.filter(effect => preview.needs_attention(effect))
  live unharmed = draft.effects.filter(effect => not preview.needs_attention(effect))

  <Summary preview={preview}/>
  if @changed.is_empty() {
    <p class="alert success">
      "This move is safe for the links in the listing: none breaks or lands elsewhere."
    </p>
  }
  <Cards preview={preview} effects={@changed}/>
  if not @unharmed.is_empty() {
    <details class="unharmed">
      <summary>"Involved, but unharmed ({@unharmed.size.with_commas()})"</summary>
      <Cards preview={preview} effects={@unharmed}/>
    </details>
  }
}

view Summary(preview: Preview) {
  entry = preview.change.source()

  <div class="summary">
    <p class="plan" role="status">
      "The {words.kind_noun(preview.before, entry)} " <code>{preview.before.path(entry)}</code>
      " would become " <code>{preview.moved.path(entry)}</code>
      if preview.change is :move(move) and not move.new_folders.is_empty() {
        ", in a new folder."
      } else {
        "."
      }
    </p>
    <dl class="tally">
      for fate in Fate.all {
        count = draft.effects.count(effect => effect.fate == fate)
        if fate == :may_break and count == 0 { continue }
        <div class="fate-{fate.name}" class.zero={count == 0}>
          <dt>{fate.label}</dt><dd>{count.with_commas()}</dd>
        </div>
      }
    </dl>
    <Buttons repairs={preview.repaired_links().size}/>
  </div>
}

view Buttons(repairs: Int) {
  <div class="row">
    if repairs == 0 {
      <button class="primary" on.click={draft.make(true)}>"Make the move"</button>
    } else {
      <button on.click={draft.make(false)}>"Move without repairs"</button>
      <button class="primary" on.click={draft.make(true)}>
        "Move with {repairs.with_noun("repair", "repairs")}"
      </button>
    }
  </div>
}

const cards_at_a_time = 40

view Cards(preview: Preview, effects: [Effect]) {
  var shown = cards_at_a_time

  for effect in effects[..min(@shown, effects.size)] {
    <EffectCard preview={preview} effect={effect}/>
  }
  if effects.size > @shown {
    <button class="more" on.click={@shown += cards_at_a_time}>
      "Show more ({(effects.size - @shown).with_commas()} left)"
    </button>
  }
}
