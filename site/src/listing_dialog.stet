// Where a listing is pasted. It's read as it's typed, and replaces the tree only when asked to.
import extra/code_view
import widgets/dialog
import ./draft
import ./examples
import ./listing { Problem, Reading }
import ./survey { Survey }
import ./workspace

const find_command = `find . -type l -printf '%p -> %l\n' -o -type d -printf '%p/\n' -o -print`
const ls_command = "LC_ALL=C ls -lAR --time-style=long-iso"
const problems_shown = 4

// The caller keeps the text, so that closing the dialog by accident doesn't lose it.
pub view ListingDialog(edit text: Text, on.close) {
  live reading = listing.read(@text)
  live climbers = Survey(@reading.tree).climber_count()
  live moves_made = workspace.past.made.size

  // The buttons that fill the field are hidden when they would wipe out someone's own text.
  live is_replaceable = @text.is_blank()
    or @text == workspace.work.listing
    or examples.all.any(example => example.listing == @text)

  fn explore() {
    workspace.load(@text)
    draft.clear()
    @text = ""
    on.close()
  }

  <dialog.Dialog class="listing" aria-label="Your listing" on.close={on.close()}>
    <h2>"Your listing"</h2>
    <Help/>
    <code_view.CodeField
      aria-label="Listing"
      placeholder="usr/bin/vim\nusr/bin/vi -> vim\nvar/empty/"
      autofocus
      value={edit @text}
    />
    if @is_replaceable {
      <div class="ideas">
        <span class="hint">"Or start from"</span>
        <button class="small" on.click={@text = workspace.work.listing}>
          "The current listing"
        </button>
        for example in examples.all {
          <button class="small" on.click={@text = example.listing}>{example.title}</button>
        }
      </div>
    }
    <Problems problems={@reading.problems} needs_other_ls={@reading.needs_other_ls}/>
    if @reading.may_miss_folders {
      <p class="alert warning" role="status">
        <span>
          "Empty folders will be taken for files, since plain " <code>"tree"</code>
          " draws them alike. A listing from " <code>"tree -F"</code> " avoids that."
        </span>
      </p>
    }
    <Climbers count={@climbers}/>
    if @moves_made > 0 {
      <p class="alert">
        "A new listing clears the {@moves_made.with_noun("move", "moves")} that you've made."
      </p>
    }
    <footer class="row">
      <span class="found" role="status">{tally(@reading)}</span>
      <button on.click={on.close()}>"Cancel"</button>
      <button class="primary" disabled={@reading.tree.entries.size == 1} on.click={explore()}>
        "Explore it"
      </button>
    </footer>
  </dialog.Dialog>
}

view Help() {
  <p>
    "Put a path on each line, with " <code>"link -> target"</code> " for a link. The output of "
    <code>"ls -lAR"</code> ", " <code>"tree"</code> ", " <code>"tar -tv"</code> " or "
    <code>"dpkg -c"</code> " works too, and so does this. Nothing leaves your browser."
  </p>
  <code_view.Code text={find_command} language="sh" line_numbers={false} wrap={true}/>
}

view Problems(problems: [Problem], needs_other_ls: Bool) {
  if problems.is_empty() { return }

  <div class="alert warning problems">
    <div>
      <strong>"{problems.size.with_noun("line", "lines")} will be left out"</strong>
      for problem in problems[..min(problems.size, problems_shown)] {
        <p>"Line {problem.line}: {problem.message}"</p>
      }
      if needs_other_ls {
        <p>"Run " <code>{ls_command}</code> " instead, and paste that."</p>
      }
    </div>
  </div>
}

view Climbers(count: Int) {
  if count == 0 { return }

  <p class="alert warning climbs-out" role="status">
    <span>
      "{count.with_noun("link climbs", "links climb")} above the top of this listing."
      " The answers for {if count == 1 { "it" } else { "them" }} hold only if that top is the real root."
      " List a folder by its whole path, as " <code>"find /opt/app …"</code> " does."
    </span>
  </p>
}

fn tally(reading: Reading) -> Text {
  entries = reading.tree.entries[1..]
  folders = entries.count(entry => entry.kind is :folder).with_noun("folder", "folders")
  files = entries.count(entry => entry.kind is :file).with_noun("file", "files")
  links = entries.count(entry => entry.kind is :link(_)).with_noun("link", "links")
  "{folders}, {files} and {links}"
}
