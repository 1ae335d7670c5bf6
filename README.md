# Where This Shortcut Leads

This is a web page for people who have to rearrange folders that are full of symbolic links. You paste a listing of your files, and it explains where each link leads. Then you try a move, and it shows which links would break or quietly land somewhere else. It proposes new targets for them, and writes a shell script that makes the move and the repairs.

The page has no server, and touches no real file. It's written in Stet, whose pages are experimental, and has only been tried in Chromium.

## How to use it

Run `stet run` in this folder, and open http://127.0.0.1:8080. The page opens on a sample listing. To try the whole job on real files, make a small tree in another terminal:

```sh
cd "$(mktemp -d)"
mkdir -p opt/app/2.0 opt/etc usr/bin usr/etc
touch opt/app/2.0/run opt/etc/app usr/etc/app
ln -s 2.0 opt/app/current
ln -s ../etc/app opt/app/conf
ln -s ../../opt/app/current/run usr/bin/app
```

**1. Paste a listing.** Press "Paste a listing", paste the output of `ls -lAR`, and press "Explore it". These lines would do as well:

```
opt/app/2.0/run
opt/app/current -> 2.0
opt/app/conf -> ../etc/app
opt/etc/app
usr/etc/app
usr/bin/app -> ../../opt/app/current/run
```

**2. Follow a path.** Type `/usr/bin/app` as the path, or click it in the tree. The page says "Leads, in 2 hops, to the file" `/opt/app/2.0/run`. A map shows what leads there and where it goes next, and a list has every link that passes through it. The *trail* explains each piece of the path, and can be played a step at a time.

**3. Try a move.** Open "Try a move", and move `/opt/app` to `/usr/app`. You can also drag a row of the tree. Each link that's involved gets a card, which can show its trails before and after.

| Link | Label | New target |
|-|-|-|
| `/opt/app/conf` | "Lands elsewhere", on `/usr/etc/app` | `../../opt/etc/app` |
| `/usr/bin/app` | "Breaks" | `../app/current/run` |
| `/opt/app/current` | "Unharmed" | It needs none. |

**4. Make the move.** Press "Move with 2 repairs". That changes only the page's pretend tree, where moves build on each other and can be undone.

**5. Run the script.** "Moves made" now has a script. Copy it into a file named `moves.sh`, at the top of your tree, and run it there once:

```console
$ ROOT=. sh moves.sh
$ realpath --relative-to=. usr/app/conf usr/bin/app
opt/etc/app
usr/app/2.0/run
```

Both links still reach the files that they did. You can also skip a repair by unticking its box, leave a link behind in the old place, or merge one folder into another, as `/usr/sbin` into `/usr/bin`.

## What's proved, and what's only tested

The rules in the next four lists must always hold. They're proved for the pretend tree, against a definition of what Linux does, which shares only the tree and its simple lookups with the code. The proofs take the listing for the whole disk, and they cover the answers, not how the page shows them.

Here a move may be a merge, unless it's called ordinary. The **same file** is the same entry wherever it now is, as with an inode, and two merged folders count as one. A link is **left astray** if it worked before a move, isn't dropped by a merge, and doesn't reach the same file after it.

### Proved of paths

- Every path and link ends where Linux's would, or fails where it would. So a relative link is read from the folder that really holds it, and a path that harmlessly crosses one link twice still resolves.
- A trail is called a loop exactly when it meets a link that it's still following, before Linux would give up. That link would never end. An endless link is always reported, as a loop or as having too many links.
- A trail has just the definition's steps, in order, up to where a loop first comes round.
- An entry lists just the other links whose trails come to it, or whose targets are read from it. It says "Ends here" of just those that end there. Moving or retargeting the entry harms no working link that's left off the list.

### Proved of moves and merges

- An ordinary move takes the entry that the source names, and puts it where the destination says, in any new folders that this needs. Nothing is lost or replaced, no folder ends up inside itself, and nothing else changes but for a link left behind. A destination is refused only if no such move goes there, or if it's spelled just as the source is.
- A merge takes the folders that its two paths name. Its merged folders, dropped links and conflicts are just those that the rules under "Merges" give. Two folders that may be merged are refused only for a conflict.
- A merge loses and replaces nothing. Only the merged folders and dropped links that it lists go, and the source is among them. Everything else keeps its name and kind, and stays in its folder or the one that this was merged into.
- A dropped link's name is taken by what it led to, or by another link to that. With all the repairs, the name leads where the link did.
- A link is left behind just when you ask for one. It has a relative path straight to what was moved, or to a merge's destination, and ends there whichever repairs are made. If what was moved is a link, it leads on through that one, which may be broken.
- The move that's made is added to those before it, and gives the very tree that was previewed. Its counts and its part of the script are worked out from that preview. It counts as repaired just the links whose targets change, and as astray just those that are.

### Proved of repairs

- Every repair that's made reaches the same file as before the move, whatever is skipped, and in saved moves too.
- With all the repairs, no link is left astray. They're found for every move that's accepted, given memory and stack enough.
- Repairs change nothing but links' targets, and each target stays relative or absolute. A link that was already broken is left alone.
- A ticked link gets the target that was given for its card. A skipped link keeps its old target, and so does a link that has no box.
- The other repairs that are found for a card are just those of the links that its trail follows, with the ticked repairs made. If its link works then, it needs only those and its own.

### Proved of labels

- Each link that has a repair is listed as needing attention, and so is each that's left astray, whichever repairs are made. A move with such a link never counts as safe.
- A link is "Breaks" or "Lands elsewhere" exactly when the move alone does that to it. But if the move spares it and it has no repair, it's judged with the ticked repairs made. A broken link is "Starts working" exactly when the move makes it work, alone or with the ticked repairs.
- A preview picks out just the touched links that climb out, as "Links that climb out" defines them. It lists each, and the move doesn't count as safe. None is "Unharmed", unless it has a repair and climbs out only because something is skipped. No other working link that stays is "May break".

### Only tested

Everything else is only tested, and these are the parts that matter most:

- **The script is only tested,** and so is all that happens on a real disk. The tests check there too that a merge loses nothing, that a skipped link keeps its target, and that the result is what the page showed.
- **Reading listings is only tested.** The proofs start from a tree whose entries are each in a folder, with a name that a path can spell. That's checked at run time, as each is added.
- **The definition's likeness to Linux is only tested,** against the real kernel.
- **What the page shows is only tested.** That covers the cards, boxes, warnings, sentences, counts in the dialog, order of lists, map, playback and the word "safe". So is the wiring that hands the proved functions what you typed, which box you unticked and the tree on the screen.
- **What lies outside the listing is only tested.** That covers the warning and the count for links to something unlisted, and that climbing out finds the trails which leave a listed folder on a larger disk.
- **The choice of a new target is only tested,** as "Repairs and skipping" describes it. So is the rule that a ticked card names no skipped repair, and that a card with a box keeps its label.
- **Saving is only tested,** with its notices, and so is the meaning of moves that an earlier version saved.
- **Some details of proved answers are only tested.** They are which sources are refused, the reason for any refusal or dead end, which unharmed links are listed, and that no count has a link twice. In an entry's list, they are the choice between "Passes through" and "Starts here", and the link that another comes by way of.

## Rules and limits

### The pretend tree

The top of a listing is `/`, which is its own parent. Permissions and mounts are ignored, and each hard link counts as an entry of its own. A path with more than 40 links counts as broken, since Linux gives up there, and so does a loop that's too long to close within 40. A looping link passes through entries only as far as its trail goes.

Spaces round a typed path are dropped, unless they're part of a name. A card shows two spaces in a name as one, though the script has them right.

### Moves

A move is read as `mv` reads it, but it makes any missing folders, never replaces a file, and merges two folders only if you ask it to. Like `mv`, it refuses a source that ends in `.` or `..`, or is a link with a slash after it. Moving the file `/etc/foo` to `/etc/foo/main.conf` is refused with a misleading reason, "It's already there."

Dragging a row, or pressing a button that starts an ordinary move, turns off both "Merge the folders" and "Leave a link behind".

Each move or merge is one line in "Moves made", and takes one undo. If it makes repairs and also leaves links astray, its line gives both counts. Neither that line nor the script repeats the preview's warnings.

### Merges

With "Merge the folders" on, the source is read as for any move, and must be a real folder. The destination must lead to a folder that exists, perhaps through links, and mustn't be the source or inside it. The source may be inside the destination.

Each entry of the source goes into the destination under its own name. Where both have a name, these rules apply, going by the tree before the merge:

1. Two real folders are merged by these same rules.
2. A link, on either side, that leads to the other side's file or folder is **dropped**. The real entry takes the name.
3. Of two links that lead to the same entry, the source's is dropped. But if the destination's trail follows the source's link, the destination's is dropped instead.
4. Anything else is a **conflict**, even two links to two folders that are being merged, as with `X11 -> .` on both sides. So, ahead of these rules, is an entry that would land on the source itself, or on a folder that holds it.

With any conflict the merge can't be made. The page lists the conflicts in order of path, each with a button that starts an ordinary move to set the source's entry aside. Dropped links are in a list of their own, and have no card unless they get the warning for climbing out.

### Repairs and skipping

A new target keeps going through the links that the old one named, such as `current -> 2.0`, unless the move parts where one leads from what came after it, or they no longer get it there. In place of a dropped link, it names what took that link's place. So one repair can need another, and its card then says which. A link that's brought back by another's repair gets none of its own.

Each card that has a new target has a box, "Repair this link", which is ticked at first. Unticking it skips that repair, and the card says so. The link still moves if the move carries it.

- A ticked repair **goes round** a link that's left astray, if its usual target would then miss its file. It still goes through the other links that it named, if they lead to a folder that holds what comes next. The other repairs stay as they were proposed, and a link that has no box gains none.
- A card that has a box keeps its label whatever is ticked, even if that's "Unharmed" and the link is then left astray.
- While anything is skipped, the preview says how many links will be left astray, and the card of each says that it is. A card's last trail is the one with the ticked repairs.
- A dropped link's name goes astray if the link that takes it does, and only that link is counted.
- The main button counts the repairs that will be made. With none left, only the button for moving without repairs remains.
- Every box is ticked again when either path, "Leave a link behind", "Merge the folders" or the tree changes, as at an undo. A button or a drag that starts a move ticks them too, even if the paths are the same.

### Links to something unlisted

A link to something that isn't listed counts as broken, but it may work on the real disk, as when it leads into another package. If a move changes where it looks, with the ticked repairs or with none, its card says to check it by hand, and the move isn't called safe. It's "May break", unless it now finds something. Then it "Starts working", and its card names the place where it used to look. It gets no warning if it starts working because something arrives where it always looked, or in the folder that this was merged into.

Such a link may come back into the listing, as through `/etc/alternatives`, and the page can't see that. So whenever it calls a move safe, it says how many links' trails stop at an unlisted name before the move, and that it can't vouch for them.

### Links that climb out

A listing can't show whether its top is the real root. In one that's made from inside `/opt/app`, `shared -> ../lib` is taken for that folder's own `lib`, and absolute links into that folder count as broken. Listing the folder by its whole path, as `find /opt/app …` does, avoids both. A script's `ROOT` is then `/`.

A trail **climbs out** when it takes `..` while standing at `/`, in its own text or in the target of any link that it follows. That changes no ending, repair or command, but the page warns of it:

- The dialog says how many links climb out, and that their answers hold only if the top is the real root. It advises a whole path, and the listing can still be explored.
- The trail has a short warning beside its verdict.
- A card says to check a link by hand if the move touches it, and it climbs out before the move, or after it with all the repairs or the ticked ones. It's "May break", unless it breaks, lands elsewhere or starts working. A card that has a box and climbs out only because of a skip gains the warning, but keeps its label.
- A dropped link gets such a card if it climbs out, or if the link that takes its name does. On the real disk, the two may not lead to the same place.

A move **touches** a link if it moves that link, or if the link's trail comes to something that's moved, before the move or after it, with all the repairs, the ticked ones or none. In a merge, the source, all that's in it and each dropped link count as moved, and the destination's own folders don't.

The warning has these limits:

- A link can climb out and come back in by the top's real name, as `l -> ../app/lib` does in `/opt/app`. In the listing its trail never comes to `lib`, so a move of that can be called safe.
- A link that would climb out only after "Move without repairs" gets no warning until every box is unticked.
- A link left behind has no card. It climbs out only by way of a moved link that does, whose card warns.

### The script

The script needs GNU coreutils. Before each move, it checks what that move touches. The source has to be there, the destination free and no folder on the way a link, and each link that it moves by name or repairs must have the target that the page showed. Before a merge, it also checks each dropped link's target, that what takes its name is there, and that each folder to be emptied holds nothing unlisted, hidden names included. If a check fails, it names the path and stops, with the earlier moves made.

It doesn't check the rest of the tree, not even the other links inside a folder that it moves. It checks a skipped link only where the move without repairs would. Nor does it look after permissions. A merge can put a private folder's files in a public one, and a repaired link belongs to whoever ran the script.

A script is for running once, as the page and the script's first comment say. One of a single move refuses to run again, but one of several can repeat a move that passes its checks again, as in a swap of two files. It leaves no file to show that it has run, since that could end up in a package.

A script never stops partway because it has moved its own tools. It first follows the way from the `PATH` to each of `ln`, `mkdir`, `mv`, `readlink`, `rm` and `rmdir`. If any of its moves changes something on that way, as a merge of `/bin` does, it runs spares of them. Those are in a folder `.spare-tools.N`, in `$TMPDIR` or `/tmp`, or failing that at the top of the tree. It removes that folder when it ends, unless it's killed.

- If it needs spares and can't make any that run, it changes nothing, and says to run it from outside that system. So it does if a tool is a `#!` script whose interpreter it would move. It refuses even if that move comes last, and would have done no harm.
- It can't see what a tool loads or runs in its turn. So a running system's libraries, such as `/lib`, must be moved or merged from outside that system, as the hint under the script says.

### Listings

The page reads plain lines such as `usr/bin/vi -> vim`, and the output of `tree`. It also reads the *long listings* of `ls -lAR`, `find -ls`, `tar -tv`, `dpkg -c` and `rpm -qlv`. It drops the codes of `--color` and `--hyperlink`. The dialog reports each line that it can't use and leaves out, such as one with a name that isn't UTF-8.

- A file and a link of one name give the link, with no report.
- A hard link from `tar -tv` or `dpkg -c` is misread unless the tool speaks English.
- In a plain listing, an error from `find`, or a prompt such as `ada@box:/$`, passes for a path.
- Plain `tree` draws an empty folder just as it draws a file, so it's read as a file. The dialog says so, and `tree -F` avoids it. `tree -f` gets its folders doubled, and `[error opening dir]` passes for part of a name.
- Plain `ls -R` shows no targets, so all of it is left out. A listing is taken for that if a paragraph starts with a name that ends in `:`, and goes on with only bare names. In a plain listing that's like that, put `./` before one of them.

**Long listings can be pasted one after another.** A name from `ls` with no slash goes under the heading above it, unless a prompt that starts with `$ ` comes between, or a line of `find -ls`. That's known by the inode and the blocks before its mode, which the line above lacks, or pads less widely. So `find -ls` still needs the prompt after `ls -lis` if the last folder's total has six digits, and after an empty folder or `ls -lis` if its padding has been lost.

**A date is read if it ends with a time such as `13:58`, or with a year.** Any other line that has a mode is left out. That goes for recent dates in Italian or Vietnamese, and for old ones with `-go` or `--time-style=iso`. For these, and for `ls -R`, the dialog says to run `LC_ALL=C ls -lAR --time-style=long-iso`.

- In a line whose date can't be read, a name that holds a time or a year can pass for the end of the date. That's caught if the number before it is like `13.58`, `2020` or `2020-03-01`, but not in Hungarian's `2020 márc 1`, say. The listing's other such lines are still reported.
- A time is taken to start its date if a day of the month and two more words come after it, and no day before. An owner that's a number, with a group that's a name, can pass for one before. A `--time-style` of your own can be misread if it goes on in any other way after the time or the year.

**The marks that `-F` adds are no part of a name.** A real name can end in one, so a listing from `ls -l` or `tree` counts as marked only if some folder's own line ends in `/`, or in `ls -l` an executable's ends in `*`. Headings and the top line of `tree` don't count, and no other format is ever marked. In a marked listing, one final `/`, `*`, `|` or `=` is dropped from each name and target, outside any quotes, unless that would leave nothing. A name that has a mode loses only the mark that fits it, and `./` and `../` are passed over.

The rule has these limits, and `ls -lAR` without `-F` avoids all but the last:

- The marks stay if the listing has no folder, and from `ls` no executable either. The size column isn't used to tell.
- The rule goes by all the lines together, so `ls -F` keeps its marks if `find -ls` is pasted with it.
- An unquoted target that really ends in one of the four loses it, unless `-F` put a mark after it. So does a name from `tree`. The broken link `a -> file/` is thus read as `a -> file`, which works.
- The `@` that BSD's `ls -lF` puts after a link's name isn't dropped.
- Without `-F`, an unquoted executable whose name really ends in `*` makes the whole listing pass for marked.

**Awkward names are read from the quotes of `ls`, and the backslashes of `find -ls` and `tar`.** Some look just like something else, and are misread with no warning. `ls -lAR --quoting-style=shell-escape` avoids all of these:

- A space at either end of a name is dropped, and ` -> ` in a link's name is taken for its arrow, unless they're quoted or escaped.
- In a plain listing, or one from `tree` or the dialog's `find` command, any name with `->` or `→` in it is taken for a link.
- When `ls` writes to a file or a pipe, it doesn't quote. So a name that's really in quotes loses them, as such a target does from `find -ls`. One that really has `\\`, `\"`, `\ ` or an escape such as `\040` is read as `ls -b` would mean it.
- The backslashes of `tree` are left as they are.

### Saved work

The listing and its moves are kept in the browser, which has room for about 5 MB, or some 80,000 lines of `ls -lAR`. Each tab works by itself, and a reload brings back the work that was saved last. Whenever that isn't the work on the screen, because there was no room or another tab has saved since, a notice says that a reload will lose it. The work goes on, and each move, undo or new listing tries to save it again. A browser that's killed can lose the last minute's saves with no notice.

A move is saved with the paths of its skipped links, and its repairs are worked out again at each reload. It keeps its meaning, even with a source such as `/bin/` or `run*` that a new move can't have. If it can't be made any more, it's left out with those after it, and a notice says how many.

### Speed

A listing of 27,000 lines takes about a second to paste and another to open. The preview is made again at each keystroke, which takes about a third of a second if the move breaks 6,000 links. Ticking a box takes as long, or twice as long if thousands of repairs go round the skipped link. Each move or undo replays all the moves before it, which takes about four seconds for 40 moves in 60,000 lines.

In 80,000 lines, a merge of 42,000 entries with 10,000 repairs takes about a second to preview, as does moving that folder. The merge's script runs for two and a half minutes. A third of that is the check for unlisted names, which grows with the square of one folder's size.

## Working on the code

```sh
stet run --watch                 # serves the page, and reloads it at each change
stet prove --thorough
stet test --thorough --scripts   # needs Chromium, Python, dash, bash and GNU's tools
stet release                     # writes the site to site/dist
```

The code is in `site/src`. A file that ends in `_proofs` has the lemmas of the one that it's named for. The definition of what Linux does is `pieces_of` in `routes`, which splits a path, with `linux`, which says where it leads, and `linux_steps`, which says by which steps. Keep it apart from the code that it checks, however alike they look.

| Job | Files |
|-|-|
| Resolving a path | `routes`, `file_tree`, `resolver`, `lookup` |
| Reading a listing | `listing`, `formats`, `plain_format`, `tree_format`, `long_format`, `long_rows`, `long_dates`, `quoting`, `examples` |
| Making a move | `moves`, `merges`, `repairs`, `history` |
| Previewing a move | `preview`, with its parts `preview_repairs`, `preview_labels`, `preview_climbing` and `preview_unlisted` |
| Writing the script | `script`, and the shell in `shell/` |
| Explaining | `survey`, `link_map`, `progress`, `completion`, `words` |
| Holding the state | `workspace`, `draft` |
| Drawing the page | `app` and the rest |

The `.tests` files share their trees through `helpers.tests`, and their steps on the page through `page_helpers.tests`. The scripts in `test/` compare the page with real files, and share `test/helpers/`. They get the page's answers from `support/answer.stet`.

| Script | What it does |
|-|-|
| `real_links.py` | It lists 1,000 random trees with `ls`, `find` and `tar`, and compares each entry, ending and source with the kernel's. It runs the scripts for up to four moves in a row, and the first on a tree that has changed. |
| `real_merges.py` | It gives 400 trees a merge, a move and another merge. It compares them with a plain model that asks the kernel, and runs the scripts, also on trees that have changed. |
| `real_skips.py` | It gives 300 trees a merge and two moves, and skips about half of the repairs. It asks the kernel whether each of the rest arrives, and whether each that was changed had to be. |
| `real_tools.py` | It runs scripts that move their own tools, for 150 random layouts, under `dash` and `bash`. |
| `real_listings.py` | It reads back 600 trees that have awkward names and hard links, and are often listed in parts. |
| `real_styles.py` | It lists 1,200 trees in many styles and languages of `ls`, and 300 with several tools and no prompts. Each entry has to be read rightly or reported. |

The real `tree`, `dpkg` and `rpm` aren't run, so their formats are tested on lines that the tests write.

The page uses Stet's look, icons, tabs, dialog, combobox, panes, tree_view, data_table and code_view. It leaves two parts that might have fitted. The map has at most five rows of buttons, and you move through it by centering a card, so it doesn't use zoomable. Undo drops the last of the saved moves, which works after a reload too, so it doesn't use extra/undo.
