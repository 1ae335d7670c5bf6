# Reviews

## 2027-01-08, at 11931e3

I found three bugs, each seen with the built page in Chromium. None is in skipping a repair, and no claim was false.

### What I tried

- 660 random moves and merges on the page, with 154 skipped repairs, undos and reloads. I ran each copied script on real links, and compared the cards and counts with the kernel. All agreed.
- Two tabs, double clicks, chains of 40 and 41 links, and `ls`, `tar` and `dpkg` in other languages.
- A real `ls -lAR` of 62,000 lines, which took about ten seconds to paste and open, and merges with 10,000 repairs or 30,000 conflicts, which took under a second to preview.
- 3,000 trees of awkward names from `ls --quoting-style=shell-escape`, through `support/answer.stet`. Four were misread, and in each `ls` itself had quoted a name wrongly.
- Scripts that move their own tools, under `dash` and `bash`.

### Bugs, worst first

**1. The script for a merge of `/bin` stops halfway if `mv` is a link, and leaves no `mv` that works.**

- Input: this listing, which is how GNU coreutils is laid out when it's built as one program. Merge `/bin` into `/usr/bin`, and leave a link behind. Run the script on a real copy, with the copy's own tools, as `ROOT=/` would: `ROOT=$T PATH=$T/usr/bin:$T/bin /bin/sh moves.sh`. My `coreutils` was a stand-in that runs the tool that it's called as.

      usr/bin/
      bin/coreutils
      bin/ln -> coreutils
      bin/mv -> coreutils
      bin/readlink -> coreutils
      bin/rm -> coreutils
      bin/rmdir -> coreutils

- Right answer: the script finishes. README.md says that it "goes on if that moves its own tools, as in a merge of `/bin`", and both it and the page's hint make an exception only of libraries.
- What it did: the page called the merge safe. The script moved `coreutils`, and then ended with `mv: not found` and status 127, under `dash` and `bash`. All five links were left dangling in `/bin`, so no tool was left to finish the merge or undo it.
- The same happens with real tools and just `bin/mv -> gnumv`, and with links such as `bin/mv -> ../usr/lib/cu/mv`, which have repairs.
- With no link or merge at all, moving `/bin/mv` and then `/bin/rm` to `/usr/bin` stops at the second move under `dash`, with `mv: not found`.

**2. A link to something unlisted that would land on another file is shown as "Starts working", with no warning.**

- Input: `srv/app/dict -> ../share/words` and `usr/share/words`. The real disk also has `/srv/share/words`, from another package. Move `/srv/app` to `/usr/app`.
- Right answer: a warning to check the link by hand. README.md says of a link to something that isn't listed, "If a move changes where it looks, it's listed as 'May break'". This one looked for `/srv/share/words`, and would now look for `/usr/share/words`. Quietly landing somewhere else is the harm that SPEC.md asks the page to reveal.
- What it did: the only card says "Starts working", with no "Check by hand", and the counts have no "May break". After the script, the real link read the other file. With `usr/share/other` listed in place of `usr/share/words`, the link does get its warning.
- Case 4 of the ticket on skipping is different, and right: that link looks in the same place before and after.

**3. A hard link from `tar -tv` or `dpkg -c` is misread, with no warning, unless the tool speaks English.**

- Input: this, from the real `dpkg -c` under `LANGUAGE=de`. French `tar` writes `lien vers`, and Spanish `enlace a`, with the same result.

      -rw-r--r-- root/root 0 2027-01-08 13:09 ./usr/bin/perl
      hrw-r--r-- root/root 0 2027-01-08 13:09 ./usr/bin/perl5.36 Verknüpfung zu ./usr/bin/perl
      lrwxrwxrwx root/root 0 2027-01-08 13:09 ./usr/sbin/q -> ../bin/perl5.36

- Right answer: `/usr/bin/perl5.36` is a file, `q` works, and moving `/usr/bin` to `/bin` breaks `q` and repairs it, as with the English listing. Failing that, the line is reported as left out. README.md says that both formats are read, and doesn't have this among the names that are misread.
- What it did: the dialog reported nothing. The tree has no `perl5.36`, and has three folders that don't exist, `/usr/bin/perl5.36 Verknüpfung zu ./usr/bin`. `q` is marked broken, and the move gives it "May break" and no repair.

### For the owner to decide

README.md names or implies each of these gaps. I tried them, and each could hurt a user.

- **Should a ticked repair go round a skipped link?** List `bin/rc -> ../etc/rc`, `sbin/start -> /bin/rc`, `etc/rc` and `usr/etc/rc`. Move `/bin` to `/usr/bin`, and skip `/bin/rc`. The repair of `start` is still made, and takes it to `/usr/etc/rc`, where it used to reach `/etc/rc`. Its card says "Left astray", but SPEC.md says that every proposed repair reaches the same file.
- **Should a listing that's made from inside a folder get a warning for its absolute links?** The dialog's own `find .` command, run in `/srv/app`, gives `./lib/x` and `./run -> /srv/app/lib/x`. The page marks `run` as broken, and calls renaming `/lib` safe, though that breaks the real link. So it does for `l -> ../app/lib`, where the dialog at least warns.
- **Should a made move keep its warnings?** One with a "May break" card becomes a green "0 repairs" in "Moves made", and the script says nothing. Whoever runs the script may never have seen the card.
- **Should the script check the links inside a folder that it moves?** It checks only those that it repairs, so one that has changed since the listing can break unseen.
- **Should a script refuse a second run?** A swap of two files by three moves swaps them back, with no error.
- **Should a doubtful name be reported?** A link named `a -> b` from a piped `ls -lAR` is misread, and a move that breaks it is called safe. With `-F`, a folder of links alone keeps its marks, as in `editor -> ../vim*`, and the broken `a -> file/` is read as working.

README.md doesn't name these two, and the dialog reports neither:

- If one package has the file `usr/bin/vi` and another has a link of that name, the link wins. Two links that differ are reported.
- A line of `ls -l` that's pasted under a `tree` listing is taken for a path, so its mode and date become a folder's name.

## 2027-01-08, a second look, at 47a0e0c

I found five more bugs, each seen with the released page in Chromium. The first three misread a listing, and the last two are small. I saw no proved rule fail. The three bugs above are still open.

### What I tried

- `ls -lAR` in each of the 43 languages that coreutils has here, and five of them again in their real locales. Also listings from two tools, pasted one after the other.
- 160 merges of awkward names, with all of ASCII's punctuation, newlines and control characters. I copied each script with its button, and ran it under `dash` or `bash`. Seven stopped at a check and changed nothing, each for a name that README.md says is misread. The rest were right.
- About 5,800 random clicks, keys, moves, reloads and changes of width, over all three tabs, the map and the tree, with no panic. Dragging rows with a real mouse, and Enter, Tab and Escape in a path's field.
- A real listing of 133,000 lines, which took about 20 seconds to paste and open, and under a second to preview a move. A merge of 40,000 entries took two seconds to make, and one to copy its script.

### Bugs, worst first

**4. `ls -lAR` is misread if its dates are in some other styles, and a move that breaks a link can be called safe.**

- Input: the real `ls -lAR`, under `LC_ALL=it_IT.UTF-8`, of a tree that has just been made, as a package's staging folder would be. Move `/opt/app` to `/srv/app`.

      .:
      totale 4
      drwxr-xr-x 3 root root 4096  8 gen 13.58 opt

      ./opt:
      totale 4
      drwxr-xr-x 3 root root 4096  8 gen 13.58 app
      lrwxrwxrwx 1 root root    9  8 gen 13.58 run -> app/lib/x

      ./opt/app:
      totale 4
      drwxr-xr-x 2 root root 4096  8 gen 13.58 lib

      ./opt/app/lib:
      totale 0
      -rw-r--r-- 1 root root 0  8 gen 13.58 x

- Right answer: `/opt/run` "Breaks", and gets `../srv/app/lib/x`, as it does from the English listing. Failing that, the lines are reported as left out. README.md says that `ls -lAR` is read, and has no limit on its language or dates.
- What it did: the dialog said "2 folders, 10 files and 1 link", with no warning. Each whole line became a name, such as `/totale 4` and `/lrwxrwxrwx 1 root root    9  8 gen 13.58 run`. The move was called safe, its script ran to the end, and the real link was broken.
- Czech, Swedish and Hungarian are misread in the same way. So is English with `--time-style=iso`, or with `-go`, if all the files are old.
- In Vietnamese the time comes first, as in `9 13:58  8 Thg 1  run -> app/lib/x`. The dialog reports only the totals, and each recent entry gets the date in its name: `/opt/8 Thg 1  run`. The link is shown as broken, and gets "May break" and no repair.
- With both old and recent files, Italian, Czech and Swedish lose the recent ones. Chinese (`zh_CN`), Korean, Polish, Lithuanian, Serbian and Basque lose the old ones. Those lines are at least reported.

**5. A line of `find -ls` that has no slash goes under the last heading of an `ls` listing above it.**

- Input: the real output of `ls -lAR etc; find bin usr -ls`, pasted together. Move `/usr/bin/vim` to `/usr/bin/vim.basic`.

      etc:
      total 4
      drwxr-xr-x 2 root root 4096 Jan  8 13:56 alternatives

      etc/alternatives:
      total 0
      lrwxrwxrwx 1 root root 13 Jan  8 13:56 editor -> ../../bin/vim
        9979080      0 lrwxrwxrwx   1 root     root            7 Jan  8 13:56 bin -> usr/bin
        9979057      4 drwxr-xr-x   3 root     root         4096 Jan  8 13:56 usr
        9979071      4 drwxr-xr-x   2 root     root         4096 Jan  8 13:56 usr/bin
        9979079      0 -rw-r--r--   1 root     root            0 Jan  8 13:56 usr/bin/vim

- Right answer: `bin` is `/bin`, and `editor` "Breaks" and is repaired, as it is with a `$ ` prompt between the two. README.md says that long listings can be pasted one after another, and that it's "a name from `ls`" that goes under a heading.
- What it did: with no warning, the tree got `/etc/alternatives/bin` and `/etc/alternatives/usr`, and no `/bin`. The move was called safe, its script ran to the end, and the real `editor` was broken.

**6. `ls -lAFR` keeps its marks if a listing from `find -ls` is pasted with it.**

- Input: make the executable `opt/app/run`, and `usr/bin/app -> ../../opt/app/run`. Paste the output of `ls -lAFR opt; find ./usr -ls`, with or without a prompt between.
- Right answer: the file is `run`, and the link works, as it does with `tar -tv` in place of `find`. README.md says that a listing is marked "if any folder's own line ends in `/`", going by all the lines together, and here `app/` does.
- What it did: with no warning, the file is `run*`, there's a folder `/app` that doesn't exist, and the link is marked broken. `/opt/app/run` can't be moved. Renaming `run*` is called safe, and moving `/opt/app` gives the link "May break" and no repair.

**7. A card shows the wrong new target if a name has two spaces in a row.**

- Input: `opt/my  app/run` and `usr/bin/app -> /opt/my  app/run`. Move `/opt` to `/srv`.
- Right answer: the new target is `/srv/my  app/run`, as the script has it. SPEC.md says that every proposed repair reaches the same file.
- What it did: the card shows `/srv/my app/run`, with one space, which leads nowhere. Selecting and copying it gives one space too.

**8. Moving a file into a new folder of its own name is refused with a false reason.**

- Input: list `etc/foo`, and move it to `/etc/foo/main.conf`.
- Right answer: a refusal that says that the file `/etc/foo` is in the way, or isn't a folder.
- What it did: it says "It's already there."

### For the owner to decide

README.md names or implies these gaps, and the review above doesn't list them. I tried each.

- **Should a move be called safe while some link's trail leaves the listing?** It may come back in, as Debian's alternatives do. List only `usr`, where `usr/bin/editor -> ../../etc/alternatives/editor`, which leads back to `usr/bin/vim`. Renaming `vim` is called safe, and the script breaks the real `editor`.
- **Should the script keep owners and modes, or the page say that it doesn't?** Only README.md says that permissions are ignored. Run by root, a repair made a user's link root's. Merging a folder of mode 700 into one of 755 left its private file in a folder that anyone can read, with no warning.
- **Should a plain listing report lines that aren't paths?** `find: ‘./root’: Permission denied` becomes a folder and a file, so the dialog doesn't say that part of the tree is missing. A usual prompt, such as `ada@box:/$ find …`, becomes entries too.
