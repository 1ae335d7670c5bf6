// What the page tests share: the steps that a user takes, and ways to read the page back.
import test_tabs { BrowserTab, css, open_blank_tab, open_tab }

// The dialog stays open, with what it made of these lines.
pub fn paste_listing(tab: BrowserTab, lines: [Str]) {
  tab.click("Paste a listing")
  tab.paste("Listing", lines.join("\n"))
}

pub fn explore(tab: BrowserTab, lines: [Str]) {
  paste_listing(tab, lines)
  tab.click("Explore it")
}

pub fn type_move(tab: BrowserTab, from: Str, to: Str) {
  tab.click("Try a move")
  type_paths(tab, from, to)
}

pub fn type_merge(tab: BrowserTab, from: Str, to: Str) {
  tab.click("Try a move")
  expect not tab.is_checked("Merge the folders")
  tab.click("Merge the folders")
  type_paths(tab, from, to)
}

fn type_paths(tab: BrowserTab, from: Str, to: Str) {
  tab.type("Move", from)
  tab.type("to", to)
}

// It's made with all its repairs.
pub fn make_move(tab: BrowserTab, from: Str, to: Str) {
  type_move(tab, from, to)
  tab.click(css(".summary .primary"))
}

// Ticks or unticks the box on a link's card.
pub fn toggle_repair(tab: BrowserTab, link: Str) {
  tab.click(css(`[aria-description="` + link + `"]`))
}

// The functions that start with `open_` each take those steps in a new tab.
pub fn open_dialog(lines: [Str]) -> BrowserTab {
  tab = open_tab("/")
  paste_listing(tab, lines)
  tab
}

pub fn open_listing(lines: [Str]) -> BrowserTab {
  tab = open_tab("/")
  explore(tab, lines)
  tab
}

pub fn open_move(lines: [Str], from: Str, to: Str) -> BrowserTab {
  tab = open_listing(lines)
  type_move(tab, from, to)
  tab
}

pub fn open_merge(lines: [Str], from: Str, to: Str) -> BrowserTab {
  tab = open_listing(lines)
  type_merge(tab, from, to)
  tab
}

// The browser has this JSON from an earlier visit.
pub fn open_saved(work: Str) -> BrowserTab {
  tab = open_blank_tab()
  tab.store(:local, "work", work)
  tab.visit("/")
  tab
}

// Each card's labels, its link and any new target.
pub fn cards(tab: BrowserTab) -> List<Text> {
  tab.texts(css(".effect .badge, .effect h4, .effect ins"))
}

// The names and targets in the tree, below the root.
pub fn rows(tab: BrowserTab) -> List<Text> {
  tab.texts(css(".tree-pane .name, .tree-pane .target"))[1..]
}

pub fn is_called_safe(tab: BrowserTab) -> Bool {
  notices = tab.count(css(".alert.success"))
  expect notices <= 1
  notices == 1
}

pub fn copy_script(tab: BrowserTab) -> Text {
  tab.click(css("button[aria-label^=Copy]"))
  tab.copied() else panic("nothing was copied")
}

// What the script does, after its opening lines.
pub fn copy_commands(tab: BrowserTab) -> List<Text> {
  script = copy_script(tab)
  (_, some(commands)) = script.cut_text("\n\n") else panic("this isn't a script: {script}")
  commands.lines().map(line => "{line}")
}
