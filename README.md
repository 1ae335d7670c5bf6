# Where This Shortcut Leads

A web page for exploring the symbolic links in a pretend file tree, and for trying a move before you make it. It has no server, and touches no real file. It's written in Stet, whose pages are experimental, and has only been tried in Chromium.

- **Paste a listing,** or use one of the two examples. It reads lines such as `usr/bin/vi -> vim`, and the output of `ls -lAR`, `find -ls`, `tar -tv`, `dpkg -c` and `tree`. `ls` and `tree` may have `-F`.
- **Follow a path.** Type one, or click anything to center it. A map shows what leads there and where it goes next, and a list has every link that passes through it. The trail explains each piece of the path, and can be played a step at a time.
- **Try a move.** Type it, or drag a row of the tree. You see which links would break, land elsewhere or start working, with new targets, and the trails before and after.
- **Make it,** with or without the repairs. Moves build on each other, can be undone, and come out as a shell script.

To work on it:

    stet run --watch                 # serves the page
    stet prove --thorough
    stet test --thorough --scripts   # needs Chromium, Python and GNU's tools
    stet release                     # writes the site to site/dist

## The rules

`site/src/linux.stet` defines, in about forty lines, how Linux resolves a path. The proofs are against that definition, which shares only the tree and its simple lookups with the code.

| Rule | How it's kept |
|-|-|
| A relative link is resolved from the folder that really holds it. | **Proved.** Every path and link ends where the definition says, or fails where it fails. |
| A path that harmlessly crosses one link twice still resolves. | **Proved,** by the same claim, since the definition only counts links, up to Linux's 40. |
| Loops are reported. | **Proved** that a link which is called a loop would never end, however many hops it was allowed, and that an endless link is always reported, as a loop or as having too many links. That a short loop gets the first of those names is tested. |
| Every proposed repair reaches the same file as before the move. | **Checked on every call,** and proved of every preview that the page can hold: with the repairs made, each link that used to work reaches the very same entry, and the repairs change nothing but links' targets. That the search always finds such repairs is only tested. |
| No harm goes unreported. | **Proved** that a preview lists a link as breaking, or as landing elsewhere, exactly when it does. |
| A move loses nothing. | **Proved** that every entry survives, that no other entry changes, that no folder ends up inside itself, and that no two entries share a name in a folder. That the entry lands where you asked is tested. |

**Only tested:** reading listings, splitting a path into its pieces, which entry a source names, the steps that a trail shows, which links pass through an entry, the map, the script, saving and its notices, and all that's drawn. So is the definition's likeness to Linux. `test/real_links.py` makes 1,000 random trees of real links, lists them with `ls` (with `-F` and without), `find` and `tar`, compares what was read with the disk and each link's ending with the kernel's, checks which entry a source moves against a real rename, and then runs the page's scripts and compares inodes. The real `tree` and `dpkg` aren't run, so their formats are tested on lines that the tests write.

## Marks in a listing

The marks that `-F` adds are no part of a name. A real name can end in one, so the page goes by this rule:

- A listing from `ls -l` or `tree` is marked if any folder's own line ends in `/`. Headings and the top line of `tree` don't count. One from `ls -l` is also marked if an executable file's line ends in `*`.
- In a marked listing, one final `/`, `*`, `|` or `=` is dropped from each name and each target, outside any quotes, unless that would leave nothing. Where a line shows a mode, its name loses only the mark that fits that mode. `./` and `../` are passed over.
- Plain listings, `find -ls`, `tar -tv` and `dpkg -c` are never marked.

The rule has limits, and `ls -lAR` without `-F` avoids all but the last:

- A listing from `-F` that has no folder, and from `ls` no executable either, isn't seen to be marked. So its marks stay, as in a folder that holds only links, pipes and sockets.
- In a marked listing, an unquoted target that really ends in one of the four loses it, unless `-F` put a mark after it. So does a name from `tree`. The broken link `a -> file/` is thus read as `a -> file`, which works.
- The `@` that BSD's `ls -lF` puts after a link's name isn't dropped.
- Without `-F`, an unquoted executable whose name really ends in `*` makes the whole listing pass for marked.

Plain `tree` draws an empty folder just as it draws a file, so it's read as a file. The dialog says so of every unmarked `tree` listing, and `tree -F` avoids it.

## What the brief left open

- **Repairs are a set.** A new target keeps going through the links that the old one named, such as `current -> 128.0`, and stays relative or absolute as it was. So one repair can need another, and its card then says which. A link that's brought back by another's repair is left alone, and so is one that was already broken.
- **"The same file"** is the same entry, wherever it now is, as with an inode.
- **A move is read as `mv` reads it,** but it makes any missing folders, and never replaces a file or merges two folders. Like `mv`, it refuses a source that ends in `.` or `..`, or is a link with a slash after it.
- **The top of the listing is `/`,** so a link to something that isn't listed is broken. Permissions and mounts are ignored, and each hard link counts as a file of its own.
- **More than 40 links in one path** count as broken, since Linux gives up there. That includes a loop which is too long to close within 40.
- **The listing and its moves are kept in the browser.** It has room for about 5 MB, which is some 80,000 lines of `ls -lAR`. Each of its tabs works by itself, and a reload brings back the work that was saved last. Whenever that isn't the work on the screen, because there was no room or another tab has saved since, a notice at the top says that a reload will lose it. The work goes on, and each move, undo or new listing tries to save it again. The page can't know that a browser will be killed, which can lose the last minute's saves.
- **Saved moves keep their meaning,** even with a source such as `/bin/` or `run*` that an earlier version allowed. If one can't be made any more, it's left out with those after it, and a notice says how many.

A listing of 27,000 lines took about a second to paste and another to open. A move that broke all of its 6,000 links took about a third of a second to preview, at each keystroke.

## The code

All of it is in `site/src`.

| | Files |
|-|-|
| Resolving | `routes`, `file_tree`, `linux`, `resolver` |
| Listings | `formats`, `listing`, `examples` |
| Moving | `moves`, `repairs`, `preview`, `history`, `script` |
| Explaining | `survey`, `link_map`, `progress`, `completion`, `words` |
| State | `workspace`, `draft` |
| Views | `app` and the rest |

It uses Stet's look, icons, tabs, dialog, combobox, panes, tree_view, data_table and code_view. It leaves two parts that might have fitted. The map has at most five rows of buttons, and you move through it by centering a card, so it doesn't use zoomable. Undo drops the last of the saved moves, which works after a reload too, so it doesn't use extra/undo.
