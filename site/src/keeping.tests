// Page tests of what a reload keeps, and of what the page says about that.
import json
import random
import test_tabs { BrowserTab, css, open_tab }
import ./history { Request }
import ./page_helpers { copy_commands, explore, make_move, open_saved }
import ./workspace { Work }

with test_tabs

fn open_saved_moves(listing: Str, moves: [(Str, Str)]) -> BrowserTab {
  requests = moves.map(((from, to)) => Request { from, to, leaves_link: false, with_repairs: true })
  tab = open_saved(json.encode(Work { listing, moves: requests }))
  tab.click(css("[role=tab]:last-child"))
  tab
}

fn names(tab: BrowserTab) -> List<Text> { tab.texts(css(".tree-pane .name")) }
fn notices(tab: BrowserTab) -> List<Text> { tab.texts(css(".unkept strong")) }

const listing_notice = "This listing isn't kept, so a reload will lose it and any moves made in it."

test "a listing that's too large to keep says so in each tab, until work is kept again" {
  set_time_limit(2m)
  tab = open_tab("/")

  // The browser keeps about 5 MB. Comments get past that without a tree that's slow to draw.
  explore(tab, ["f", "l -> f", "# {"x".repeat(1000)}\n".repeat(7000)])
  for mode in ["Follow a path", "Try a move", "Moves made"] {
    tab.click(mode)
    expect notices(tab) == [listing_notice]
  }

  make_move(tab, "/f", "/g")
  expect copy_commands(tab)
    == ["vacant ./g", "present ./f", "linked f ./l", "mv -T ./f ./g", "ln -sfT -- g ./l"]
  expect notices(tab) == [listing_notice]

  explore(tab, ["a -> b"])
  expect notices(tab) == [] and not tab.screen().contains("saved")
  tab.reload()
  expect names(tab) == ["/", "a"] and notices(tab) == []
}

test "a move or an undo that isn't kept says so, until a later one is" {
  moves_notice = "Your latest changes to the moves aren't kept, so a reload will lose them."
  tab = open_tab("/")
  tab.set_storage_full(true)
  expect notices(tab) == []
  make_move(tab, "/var/run", "/run")
  expect notices(tab) == [moves_notice]
  make_move(tab, "/opt", "/srv")
  tab.click("Undo the last move")
  expect notices(tab) == [moves_notice]

  tab.set_storage_full(false)
  make_move(tab, "/home", "/users")
  expect notices(tab) == []
  tab.reload()
  expect tab.is_visible("Moves made (2)")
}

test "a tab that slept through another's save has the notice when it's shown again" {
  tab = open_tab("/")
  explore(tab, ["a"])
  tab.hide()
  tab.store(:local, "work", `{"listing":"b","moves":[]}`, is_heard: false)
  tab.show()
  expect notices(tab) == [listing_notice]
}

test "a saved move keeps its meaning, though its source would now be refused" {
  tab = open_saved_moves("bin -> usr/bin\nusr/bin/vim", [("/bin/", "/opt"), ("/opt/.", "/srv")])
  expect tab.texts(css(".made code")) == ["/usr/bin → /opt", "/opt → /srv"]
}

const marked_listing = "├── d/\n├── f\n└── run*"

test "a saved move keeps its meaning, though its source has a mark" {
  tab = open_saved_moves(marked_listing, [("/run*", "/d"), ("/d/run*", "/go")])
  expect tab.texts(css(".made code")) == ["/run → /d/run", "/d/run → /go"] and notices(tab) == []
}

test "saved moves that can't be made any more don't go unmentioned" {
  tab = open_saved_moves(marked_listing, [("/d", "/e"), ("/f", "/run"), ("/e", "/g")])
  expect tab.texts(css(".made code")) == ["/d → /e"]
  expect notices(tab) == ["2 saved moves couldn't be brought back."]
  make_move(tab, "/e", "/g")
  expect notices(tab) == []
}

test "work that's saved with a listing that was misread still opens, and says what's lost" {
  tab = open_saved_moves(".:\nopt\nf", [("/f", "/g")])
  expect names(tab) == ["/"] and notices(tab) == ["1 saved move couldn't be brought back."]
}

// Each listing here has one file, and each move adds to its name, so the names tell all the work.
type Step = explore | move | undo | fill_storage | free_storage | erase_storage | reload

fn take_step(tab: BrowserTab, step: Step, listing: Str) {
  match step {
    :explore => explore(tab, [listing])
    :move => if names(tab) is [_, file] { make_move(tab, "/{file}", "/{file}x") }
    :undo => {
      tab.click(css("[role=tab]:last-child"))
      if tab.is_visible("Undo the last move") { tab.click("Undo the last move") }
    }
    :fill_storage => tab.set_storage_full(true)
    :free_storage => tab.set_storage_full(false)
    :erase_storage => tab.store(:local, "work", none)
    :reload => tab.reload()
  }
}

test "in two tabs at once, each has a notice exactly when a reload would change its work" {
  set_time_limit(4m)
  var dice = random.new(each(1, 2, 3))
  (tabs, witness) = ([open_tab("/"), open_tab("/")], open_tab("/"))
  for tab in tabs { explore(tab, ["a"]) }

  var steps = Step.all[..] + Step.all + [:explore, :move, :move, :move, :undo]
  dice.shuffle(edit steps)
  for step in steps {
    take_step(tabs[dice.below(2)], step, ["a", "b"][dice.below(2)])
    witness.reload()
    for tab in tabs {
      expect notices(tab).is_empty() == (names(tab) == names(witness))
    }
  }
}
