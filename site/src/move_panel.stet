// Trying a move: the form, and what it would do to the links.
import ./draft
import ./effect_card { EffectCard }
import ./merge_tables { Conflicts, MergeTables }
import ./path_field { PathField }
import ./preview { Effect, Fate, Preview }
import ./words
import ./workspace

pub view MovePanel() {
  <div class="fields">
    <PathField
      label="Move"
      placeholder={if draft.form.is_merge { "a folder" } else { "a file, folder or link" }}
      text={draft.form.from}
      on.change={draft.set_from(value)}
    />
    <PathField
      label="to"
      placeholder={
        if draft.form.is_merge { "a folder that exists" } else { "a folder, or a new path" }
      }
      text={draft.form.to}
      on.change={draft.set_to(value)}
    />
    <div class="row">
      <label>
        <input
          type="checkbox"
          checked={draft.form.leaves_link}
          on.change={draft.set_leaves_link(checked)}
        />
        "Leave a link behind"
      </label>
      <label>
        <input
          type="checkbox"
          checked={draft.form.is_merge}
          on.change={draft.set_is_merge(checked)}
        />
        "Merge the folders"
      </label>
    </div>
  </div>
  <Ideas/>
  match draft.attempt {
    :unfinished => <p class="empty">
      "Say what to move and where. Nothing changes until you make the move."
    </p>
    :refused(refusal) => {
      <p class="alert warning" role="status">{words.refusal(workspace.tree, refusal)}</p>
      if refusal is :conflicts(all) and draft.source is some(source) {
        <Conflicts tree={workspace.tree} source={source} conflicts={all}/>
      }
    }
    :ready(ready) => <Report preview={ready}/>
  }
}

view Ideas() {
  example = workspace.example else return

  <div class="ideas">
    <span class="hint">"Try"</span>
    for idea in example.moves {
      <button
        class="small"
        aria-pressed={
          draft.form.from == idea.from
            and draft.form.to == idea.to
            and draft.form.is_merge == idea.is_merge
        }
        on.click={draft.start(idea.from, idea.to, as_merge: idea.is_merge)}
      >
        {idea.label}
      </button>
    }
  </div>
}

view Report(preview: Preview) {
  live changed = draft.effects.filter(effect => preview.needs_attention(effect))
  live unharmed = draft.effects.filter(effect => not preview.needs_attention(effect))

  noun = if preview.change is :merge(_) { "merge" } else { "move" }

  <Summary preview={preview}/>
  if @changed.is_empty() {
    // A trail that leaves the listing may come back in, to what's moved.
    unlisted = workspace.links.unlisted_count()
    <p class="alert success">
      "This {noun} is safe for the links in the listing: none breaks or lands elsewhere."
      if unlisted > 0 {
        " But the page can't vouch for {unlisted.with_noun("link that leads", "links that lead")}"
        " to something unlisted."
      }
    </p>
  }
  if preview.change is :merge(merge) {
    <MergeTables tree={preview.before} merge={merge}/>
    if not @changed.is_empty() {
      <header class="section-head"><h3>"Links that it affects"</h3></header>
    }
  }
  <Cards preview={preview} effects={@changed}/>
  if not @unharmed.is_empty() {
    <details class="unharmed">
      <summary>"Involved, but unharmed ({@unharmed.size.with_commas()})"</summary>
      <Cards preview={preview} effects={@unharmed}/>
    </details>
  }
}

view Summary(preview: Preview) {
  entry = preview.change.source()

  <div class="summary">
    <p class="plan" role="status">
      "The {words.kind_noun(preview.before, entry)} " <code>{preview.before.path(entry)}</code>
      match preview.change {
        :move(move) => {
          " would become " <code>{preview.moved.path(entry)}</code>
          if move.new_folders.is_empty() { "." } else { ", in a new folder." }
        }
        :merge(merge) => {
          " would be merged into " <code>{preview.before.path(merge.destination)}</code>
          ", and {merge.moved_entries(preview.before).size.with_noun("entry", "entries")} would move."
        }
      }
    </p>
    <dl class="tally">
      for fate in Fate.all {
        count = draft.effects.count(effect => effect.fate == fate)
        if fate == :may_break and count == 0 { continue }
        <div class="fate-{fate.name}" class.zero={count == 0}>
          <dt>{fate.label}</dt><dd>{count.with_commas()}</dd>
        </div>
      }
    </dl>
    <Buttons preview={preview}/>
    if not preview.skipped.is_empty() {
      <p class="skips" role="status">
        "Skipping {preview.skipped.size.with_noun("repair", "repairs")} leaves "
        "{preview.links_left_astray(true).size.with_noun("link", "links")} astray."
      </p>
    }
  </div>
}

view Buttons(preview: Preview) {
  live repairs = preview.repairs_made(true).size

  verb = if preview.change is :merge(_) { "Merge" } else { "Move" }

  <div class="row">
    if @repairs == 0 and preview.skipped.is_empty() {
      <button class="primary" on.click={draft.make(true)}>"Make the {verb.lower_ascii()}"</button>
    } else {
      <button on.click={draft.make(false)}>"{verb} without repairs"</button>
      if @repairs > 0 {
        <button class="primary" on.click={draft.make(true)}>
          "{verb} with {@repairs.with_noun("repair", "repairs")}"
        </button>
      }
    }
  </div>
}

const cards_at_a_time = 40

view Cards(preview: Preview, effects: [Effect]) {
  var shown = cards_at_a_time

  for effect in effects[..min(@shown, effects.size)] {
    <EffectCard preview={preview} effect={effect}/>
  }
  if effects.size > @shown {
    <button class="more" on.click={@shown += cards_at_a_time}>
      "Show more ({(effects.size - @shown).with_commas()} left)"
    </button>
  }
}
