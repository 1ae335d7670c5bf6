# Where This Shortcut Leads

A web page for exploring the symbolic links in a pretend file tree, and for trying a move before you make it. It has no server, and touches no real file. It's written in Stet, whose pages are experimental, and has only been tried in Chromium.

- **Paste a listing,** or use one of the two examples. It reads lines such as `usr/bin/vi -> vim`, and the output of `ls -lAR`, `find -ls`, `tar -tv`, `dpkg -c` and `tree`. `ls` and `tree` may have `-F`.
- **Follow a path.** Type one, or click anything to center it. A map shows what leads there and where it goes next, and a list has every link that passes through it. The trail explains each piece of the path, and can be played a step at a time.
- **Try a move.** Type it, or drag a row of the tree. You see which links would break, land elsewhere or start working, with new targets, and the trails before and after.
- **Merge one folder into another,** as `/usr/sbin` into `/usr/bin`. You also see which links are dropped, or else the conflicts that stand in the way.
- **Make it,** with all the repairs, some or none. Moves build on each other, can be undone, and come out as a shell script.

To work on it:

    stet run --watch                 # serves the page
    stet prove --thorough
    stet test --thorough --scripts   # needs Chromium, Python and GNU's tools
    stet release                     # writes the site to site/dist

## The rules

The proofs are against a definition of what Linux does. `pieces_of` in `routes.stet` splits a path, `linux.stet` says where it leads, and `linux_steps.stet` says by which steps. The definition shares only the tree and its simple lookups with the code.

Three limits apply to every rule:

- **The proofs are about the pretend tree.** The script, and so all that happens on a real disk, is only tested.
- **They take the listing for the whole disk.** A link to something unlisted counts as broken, though it may really work. That a move warns of such a link, and the count of those that a safe move can't vouch for, are only tested.
- **They cover the answers, and not how the page shows them.** The cards, the boxes, the warnings and the word "safe" are only tested.

Below, a move may be a merge, unless it's called ordinary. "All the repairs" means that none is skipped. A link **climbs out** if its trail takes `..` at the top of the listing, and is **left astray** if it worked before a move and doesn't reach the same entry after it.

| Rule | What's proved | Where the proof stops |
|-|-|-|
| A relative link is resolved from the folder that really holds it. | Every path and link ends where the definition says, or fails where it fails. | The reason that's given for a dead end is tested. |
| A path that harmlessly crosses one link twice still resolves. | The same claim, since the definition only counts links, up to Linux's 40. | |
| Loops are reported. | A trail is called a loop exactly when it meets a link that it's still following, before Linux would give up. That link would never end, however many hops it was allowed. An endless link is always reported, as a loop or as having too many links. | |
| A trail explains each piece. | Its steps are just those of the definition, in order, up to where a loop first comes round. | Their sentences, and playing them back, are tested. |
| An entry lists every link that passes through it. | The list has just the other links whose trails come to the entry, or whose targets are read from it. It says "Ends here" of just those that end there. Moving or retargeting the entry harms no working link that's left off the list. | A looping link counts as far as its trail goes. The choice between "Passes through" and "Starts here", and the link that it comes by way of, are tested. |
| An ordinary move does what you asked. | It takes the entry that the source names, and puts it where the destination says, in any new folders that this needs. Nothing else changes, but for a link that you asked to leave. Nothing is lost or replaced, and no folder ends up inside itself. A destination is refused only if no such move goes there, or if it's spelled just as the source is. | Which sources are refused, and the reason that's given for any refusal, are tested. |
| A merge follows the four rules under "Merges". | It takes the folders that the two paths name. The merged folders, the dropped links and the conflicts are just those that the rules give. Two folders that may be merged are refused only for a conflict. | Which sources are refused, the reasons, and that the page lists the conflicts, in order, are tested. |
| A merge loses and replaces nothing. | Only the merged folders and dropped links that it lists go, and the source is among them. Everything else keeps its name and kind, and stays in its folder or the one that this was merged into. A dropped link's name is taken by what it led to, or by another link to that. | |
| With all the repairs, a dropped link's name leads where that link did. | The name is there in the merged folder, and is or leads to that very entry. | If a repair is skipped, the name can go astray. |
| A link left behind leads to what was moved. | It's there just when it's asked for, with a relative path straight to the entry, or to a merge's destination. It ends at that file or folder, whichever repairs are made. | If what was moved is a link, it leads on through that one, which may be broken. |
| No harm within the listing goes unreported. | Each link that's left astray is among those that need attention, whichever repairs are made. So is each link that has a repair. A link that a merge drops is in the merge's own list. | Which unharmed links are listed, and the order, are tested. |
| A link's label says what happens to it. | It's "Breaks" or "Lands elsewhere" exactly when the move alone does that to it. A link that the move spares, and that has no repair, is judged with the ticked repairs made. A broken link is "Starts working" exactly when the move makes it work, alone or with the ticked repairs. | A link that has a repair is labeled by the move alone, so one that's "Unharmed" can be left astray if you skip that repair. |
| A move that touches a link which climbs out is never called safe. | A preview picks out just the touched links that climb out before the move, or after it with all the repairs or the ticked ones. It lists each, and the move doesn't count as safe. None is labeled "Unharmed", unless it has a repair and climbs out only because something is skipped. Of the other working links that stay, none is labeled "May break". | That this finds the trails which leave a listed folder on a larger disk is tested. A link that climbs out and comes back in can be missed, as "Links that climb out" says. |
| Every proposed repair reaches the same file as before the move. | Whatever is skipped, each ticked repair reaches the very same entry, or the folder that this was merged into. So does each repair in a move that's made or brought back. With all the repairs, so does each link that worked and isn't dropped. Repairs are found for every move that's accepted, given memory and stack enough. They change nothing but links' targets, and each target stays relative or absolute. | That a new target still goes through the links that the old one named, and that no repair is needless, are tested. |
| A link that was already broken is left alone. | Only a link that worked before the move ever gets a new target. | |
| A card names the other repairs that it needs. | The links that are found for it are just those with boxes that its trail follows, with the ticked repairs made. If the link works then, it reaches the same entry with only their repairs and its own, whichever other ticked ones are made. | That a ticked card leaves the skipped ones out is tested. |
| A skipped link keeps its old target. | Once the move is made, each skipped link has the target that it had, and so has each link with no box. Each ticked link has the target that was given for its card. A move that has a repair never counts as safe, whatever is skipped. | That a repair is only changed if its usual target would miss its file, that a box skips its own link, when the boxes are ticked again, and that a skipped link's card keeps its label, are tested. |
| The move that's made is the one that was previewed. | It's always added to the moves before it, and gives the very tree that was previewed. Its counts and its part of the script are worked out from that preview. The links that it counts as repaired are just those whose targets change, and it counts just the links that are left astray. | That neither count has a link twice is tested. |

**Also only tested:** reading listings, the dialog's count of links that climb out, the map, saving and its notices, and moves that an earlier version saved. So is the wiring in `workspace` and `draft`, which hands the proved functions what you typed and the tree on the screen. So is the definition's likeness to Linux.

**Checked at run time:** that each entry which a listing adds to the tree is in a folder, and has a name that a path can spell. The proofs start from such a tree.

`test/real_links.py` makes 1,000 random trees of real links, and lists them with `ls` (with `-F` and without), `find` and `tar`. It compares what was read with the disk, each link's ending with the kernel's, and the entry that a source moves with a real rename. Then it asks for up to four moves in a row, with and without repairs and links left behind. After each, it runs the whole script on the tree as it was listed, and compares the disk with what was asked for and with what the page shows. `test/real_listings.py` compares what was read with the disk for 600 more trees, which have awkward names and hard links, and are often listed in parts. `test/real_styles.py` lists 1,200 in many styles and languages of `ls`, and checks that each entry is read rightly or reported. It also pastes 300 together from several tools, with no prompts. `test/real_merges.py` gives 400 more a merge, a move and another merge. It compares the conflicts, merged folders and dropped links with a plain model that asks the kernel, and runs the scripts, also on trees that have changed. `test/real_skips.py` gives 300 more a merge and two moves, skips about half of their repairs, and compares the disk with the page and with the same move made in full. It asks the kernel whether each repair that's made arrives, and whether each that was changed had to be. The real `tree` and `dpkg` aren't run, so their formats are tested on lines that the tests write.

Before each move, a script checks what that move touches: the source is there, the destination is free, no folder on the way is a link, and each link that it moves by name or repairs has the target that the page showed. It stops if any of that is false, with the earlier moves made. It doesn't check the rest of the tree, not even the other links inside a folder that it moves. The test also runs each first move's script on a tree that has changed since it was listed.

A script is for running once, as the page says beside it, and a comment at its top. One of a single move refuses to run again. One of several can repeat a move that passes those checks again, as in a swap of two files that no link leads to. It leaves no file to show that it has run, since that could end up in a package.

**A script never stops partway because it has moved its own tools.** Before anything else, it follows the way from the `PATH` to each of `ln`, `mkdir`, `mv`, `readlink`, `rm` and `rmdir`. If any of its moves changes something on that way, as a merge of `/bin` does, it runs spares of them. Those are in a folder `.spare-tools.N`, in `$TMPDIR` or `/tmp`, or failing that at the top of the tree. It removes that when it ends, unless it's killed. `test/real_tools.py` runs such scripts for 150 random layouts of the tools, under `dash` and `bash`.

- It refuses, changes nothing, and says to run it from outside that system, if it needs spares and can't make any that run. So it does if a tool is a `#!` script whose interpreter it would move. It refuses even if that move comes last, and would have done no harm.
- It can't see what a tool loads or runs in its turn. So a running system's libraries, such as `/lib`, must be moved or merged from outside that system, as the hint under the script says.

## Merges

With "Merge the folders" on, the source is read as for any move, and must be a real folder. The destination must lead to a folder that exists, perhaps through links, and mustn't be the source or inside it. The source may be inside the destination.

Each entry of the source goes into the destination under its own name. Where both have a name, going by the tree before the merge:

1. Two real folders are merged by these same rules.
2. A link, on either side, that leads to the other side's file or folder is **dropped**. The real entry takes the name.
3. Of two links that lead to the same entry, the source's is dropped. But if the destination's trail follows the source's link, the destination's is dropped instead.
4. Anything else is a **conflict**. So, ahead of these rules, is an entry that would land on the source itself, or on a folder that holds it.

With any conflict the merge can't be made. The page lists them in order of path, each with a button that starts an ordinary move to set the source's entry aside. After a merge the source is gone, and a link left behind goes straight to the destination. Two merged folders count as the same entry, so a link that reaches the merged one hasn't landed elsewhere. A merge is one move: one line in "Moves made", and one undo.

These must always hold:

- A merge loses and replaces nothing, on the page or on disk. Only the dropped links that the preview lists, and the emptied folders, go.
- With the repairs, every link that worked and isn't dropped reaches the same file or folder as before. Without them, the preview lists each one that doesn't.
- With the repairs, a dropped link's name in the destination leads where that link did.

Before a merge changes anything, its script checks what it touches, as for any move. It also checks that each link to be dropped has the target that the page showed, that what takes its name is there, and that each folder to be emptied holds nothing unlisted, hidden names included. If not, it stops and names the path.

Where the request for merges left room:

- Two links that lead to two folders are a conflict even if those folders are being merged, as with `X11 -> .` on both sides. Before the merge, they aren't the same entry.
- A dropped link has no card, unless it climbs out, or the link that takes its name does. Then it's "May break", and the merge isn't called safe, since the two may not lead to the same place on the real disk.
- For climbing out, the source, all that's in it and each dropped link count as moved. The destination's own folders don't, though they're merged into.
- Dragging a row, or any other button that starts a move, turns merging off, as it does "Leave a link behind".

## Skipping a repair

Each card that has a new target has a box, "Repair this link", which is ticked at first. Unticking it skips that repair, in a move or a merge. The link keeps its old target, and still moves if the move carries it. Its card keeps its label, and says that the repair is skipped.

- A ticked repair whose usual target would miss its file **goes round** the skipped link, and its card shows the target that will be made. It stays relative or absolute. The other repairs stay as they were proposed.
- A link that has no box gains none, and is reported if it's left astray.
- The main button counts the repairs that will be made. With none left, only the button for moving without repairs remains. Skipping never gets a move called safe.
- Changing either path, "Leave a link behind" or "Merge the folders" ticks every box again. So does any change to the tree, such as an undo.
- A link is **left astray** if it worked, isn't dropped, and doesn't reach the same entry once the move is made. If a move makes repairs and also leaves links astray, its line in "Moves made" gives both counts.
- What was skipped is saved with the move, as the links' paths. Later moves build on the result, and one undo takes back the whole move. The repairs aren't saved, but are worked out again at each reload.
- The script doesn't retarget a skipped link, and checks it only where the move without repairs would.

These must always hold:

- Every repair that's made reaches the same file as before the move, whatever is skipped.
- A skipped link keeps its old target, on the page and on disk.
- The move that's made, its counts and its script are just what the preview showed when the button was pressed.

Where the request for skipping left room:

- A repair also goes round a link with no box that's left astray. It still goes through the other links that it named, such as `current`, if they lead to a folder that holds what comes next.
- A dropped link's name goes astray if the link that takes it does, and only that link is counted.
- While anything is skipped, the preview says how many links will be left astray, and so does the card of each. A card's last trail is the one with the ticked repairs, and the repairs that it names are those on that trail.
- A card that has a box keeps its label whatever is ticked, even if that's "Unharmed" and the card goes on to say that it's left astray. Any other link is labeled by the move and the ticked repairs. So it "Breaks" if only that mix breaks it, and no longer "Starts working" if that took a skipped repair.
- A button or a drag that starts a move ticks every box, even if the paths are the same.

## Links that climb out

The top of a listing is `/`, which is its own parent, and a listing can't show whether that's the real root. In one that's made from inside `/opt/app`, `shared -> ../lib` is taken for that folder's own `lib`. Listing the folder by its whole path, as `find /opt/app …` does, avoids that. A script's `ROOT` is then `/`.

A trail **climbs out** when it takes `..` while standing at `/`, in its own text or in the target of any link that it follows. That changes no ending, repair or command, but the page warns of it:

- The dialog says how many links climb out, and that the answers for them hold only if the top is the real root. It advises a whole path, and the listing can still be explored.
- The trail has a short warning beside its verdict.
- A move **touches** a link if it moves that link, or if the link's trail comes to something that's moved, before the move or after it, with all the repairs, the ticked ones or none. A touched link that climbs out, before the move or after the move and its repairs, is always in the preview, and its card says to check it by hand. It's "May break", unless it breaks, lands elsewhere or starts working. The move isn't called safe.

The rule has limits:

- A link can climb out and come back in by the top's real name, as `l -> ../app/lib` does in `/opt/app`. In the listing its trail never comes to `lib`, so a move of that doesn't touch it, and can be called safe.
- A card warns of a link that climbs out with all the repairs, or with the ticked ones. It doesn't warn of one that would climb out only after "Move without repairs", until every box is unticked. A card that has a box gains such a warning without a change of label. A move that has repairs is never called safe.
- A link that's left behind has no card. It climbs out only by way of a moved link that does, whose card warns.
- Once a move is made, the list of moves and the script don't repeat its warnings.

## Styles of `ls`

A line with a mode is from a long listing, and its date is read if it ends with a time such as `13:58`, or with a year. Any other such line is left out, and the dialog reports it and says to run `LC_ALL=C ls -lAR --time-style=long-iso`. That goes for recent dates in Italian or Vietnamese, and for old ones with `-go` or `--time-style=iso`. The dialog reports all of a listing from plain `ls -R` in the same way, since it has no targets. The codes of `--color` and `--hyperlink` are dropped from any listing.

The rule has limits:

- In a line whose date can't be read, a name that holds a time or a year can pass for the end of the date. That's caught if the number before it is like `13.58`, `2020` or `2020-03-01`, and not in Hungarian's `2020 márc 1`, say. The listing's other such lines are still reported.
- A time is taken to start its date if a day of the month and two more words come after it, and no day before. An owner that's a number, with a group that's a name, can pass for one before. A `--time-style` of your own can be misread if it goes on in any other way after the time or the year.
- A listing is taken for `ls -R`'s if a paragraph starts with a name that ends in `:`, and goes on with only bare names. In a plain listing that's like that, put `./` before one of them.

## Marks in a listing

The marks that `-F` adds are no part of a name. A real name can end in one, so the page goes by this rule:

- A listing from `ls -l` or `tree` is marked if any folder's own line ends in `/`. Headings and the top line of `tree` don't count. One from `ls -l` is also marked if an executable file's line ends in `*`.
- In a marked listing, one final `/`, `*`, `|` or `=` is dropped from each name and each target, outside any quotes, unless that would leave nothing. Where a line shows a mode, its name loses only the mark that fits that mode. `./` and `../` are passed over.
- Plain listings, `find -ls`, `tar -tv` and `dpkg -c` are never marked.

The rule has limits, and `ls -lAR` without `-F` avoids all but the last:

- A listing from `-F` that has no folder, and from `ls` no executable either, isn't seen to be marked. So its marks stay, as in a folder that holds only links, pipes and sockets. The size column isn't used to tell.
- In a marked listing, an unquoted target that really ends in one of the four loses it, unless `-F` put a mark after it. So does a name from `tree`. The broken link `a -> file/` is thus read as `a -> file`, which works.
- The `@` that BSD's `ls -lF` puts after a link's name isn't dropped.
- Without `-F`, an unquoted executable whose name really ends in `*` makes the whole listing pass for marked.

Plain `tree` draws an empty folder just as it draws a file, so it's read as a file. The dialog says so of every unmarked `tree` listing, and `tree -F` avoids it.

## Awkward names

The quotes that `ls` uses in a terminal are read, and so are the backslashes of `find -ls` and `tar`. A line with a name that isn't UTF-8 is reported and left out. Some names look just like something else, and are misread with no warning. `ls -lAR --quoting-style=shell-escape` avoids all of these:

- A space at either end of a name is dropped, and ` -> ` in a link's name is taken for its arrow, unless they're quoted or escaped.
- In a plain listing, or one from `tree` or the dialog's `find` command, any name with `->` or `→` in it is taken for a link.
- When `ls` writes to a file or a pipe, it doesn't quote. So a name that's really in quotes loses them, as such a target does from `find -ls`. One that really has `\\`, `\"`, `\ ` or an escape such as `\040` is read as `ls -b` would mean it.
- The backslashes of `tree` are left as they are, and its `[error opening dir]` passes for part of a name. `tree -f` gets its folders doubled. In a plain listing, an error from `find` passes for a path.

## What the brief left open

- **Repairs are a set.** A new target keeps going through the links that the old one named, such as `current -> 128.0`, unless the move parts where one leads from what came after it, or they no longer get it there. It stays relative or absolute as it was. So one repair can need another, and its card then says which. A link that's brought back by another's repair is left alone, and so is one that was already broken.
- **"The same file"** is the same entry, wherever it now is, as with an inode. A repair that named a dropped link names what took its place.
- **A move is read as `mv` reads it,** but it makes any missing folders, never replaces a file, and merges two folders only if it's asked to. Like `mv`, it refuses a source that ends in `.` or `..`, or is a link with a slash after it.
- **The top of the listing is `/`,** so a link to something that isn't listed is broken. Permissions and mounts are ignored, and each hard link counts as an entry of its own.
- **Long listings can be pasted one after another.** A name from `ls` with no slash goes under the heading above it, unless a prompt that starts with `$ ` comes between, or a line of `find -ls`. That's known by the inode and the blocks before its mode, which the line above lacks, or pads less widely. So `find -ls` still needs the prompt after `ls -lis` if the last folder's total has six digits, and after an empty folder or `ls -lis` if its padding has been lost. The rule on marks goes by all the lines together.
- **A link to something that isn't listed may work on the real disk,** as when it leads into another package. If a move changes where it looks, with the ticked repairs or with none, its card always says to check it by hand, and the move isn't called safe. It gets no repair, since none could be shown to reach a file. It's "May break", unless it now finds something. Then it "Starts working", and its card names the place where it used to look. One that starts working because something arrives where it always looked gets no warning, and for this a merged folder is the same place as before.
- **Such a link may come back into the listing,** as through `/etc/alternatives`, and the page can't see that. So whenever it calls a move or a merge safe, it says how many links' trails stop at an unlisted name before the move, and that it can't vouch for them.
- **More than 40 links in one path** count as broken, since Linux gives up there. That includes a loop which is too long to close within 40.
- **The listing and its moves are kept in the browser.** It has room for about 5 MB, which is some 80,000 lines of `ls -lAR`. Each of its tabs works by itself, and a reload brings back the work that was saved last. Whenever that isn't the work on the screen, because there was no room or another tab has saved since, a notice at the top says that a reload will lose it. The work goes on, and each move, undo or new listing tries to save it again. The page can't know that a browser will be killed, which can lose the last minute's saves with no notice.
- **Saved moves keep their meaning,** even with a source such as `/bin/` or `run*` that an earlier version allowed. If one can't be made any more, it's left out with those after it, and a notice says how many.

A listing of 27,000 lines took about a second to paste and another to open. A move that broke all of its 6,000 links took about a third of a second to preview, at each keystroke. Each move or undo replays all the moves before it, which took about four seconds for 40 moves in 60,000 lines. In 80,000 lines, a merge of 42,000 entries with 10,000 repairs took about a second to preview, as did moving that folder. Its script ran for two and a half minutes. A third of that was the check for unlisted names, which grows with the square of one folder's size. Ticking or unticking a box previews the move again. That takes about as long as a keystroke, or twice as long if thousands of repairs go round the skipped link.

## The code

All of it is in `site/src`. A file that ends in `_proofs` has the lemmas of the one that it's named for.

| | Files |
|-|-|
| Resolving | `routes`, `file_tree`, `linux`, `linux_steps`, `resolver` |
| Listings | `formats`, `quoting`, `listing`, `examples` |
| Moving | `moves`, `merges`, `repairs`, `preview`, `history`, `script` |
| Explaining | `survey`, `link_map`, `progress`, `completion`, `words` |
| State | `workspace`, `draft` |
| Views | `app` and the rest |

It uses Stet's look, icons, tabs, dialog, combobox, panes, tree_view, data_table and code_view. It leaves two parts that might have fitted. The map has at most five rows of buttons, and you move through it by centering a card, so it doesn't use zoomable. Undo drops the last of the saved moves, which works after a reload too, so it doesn't use extra/undo.
