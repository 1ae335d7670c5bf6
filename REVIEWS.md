# Reviews

## 2027-01-08, at 11931e3

I found three bugs, each seen with the built page in Chromium. None is in skipping a repair, and no claim was false.

### What I tried

- 660 random moves and merges on the page, with 154 skipped repairs, undos and reloads. I ran each copied script on real links, and compared the cards and counts with the kernel. All agreed.
- Two tabs, double clicks, chains of 40 and 41 links, and `ls`, `tar` and `dpkg` in other languages.
- A real `ls -lAR` of 62,000 lines, which took about ten seconds to paste and open, and merges with 10,000 repairs or 30,000 conflicts, which took under a second to preview.
- 3,000 trees of awkward names from `ls --quoting-style=shell-escape`, through `support/answer.stet`. Four were misread, and in each `ls` itself had quoted a name wrongly.
- Scripts that move their own tools, under `dash` and `bash`.

### Bugs, worst first

**1. The script for a merge of `/bin` stops halfway if `mv` is a link, and leaves no `mv` that works.**

- Input: this listing, which is how GNU coreutils is laid out when it's built as one program. Merge `/bin` into `/usr/bin`, and leave a link behind. Run the script on a real copy, with the copy's own tools, as `ROOT=/` would: `ROOT=$T PATH=$T/usr/bin:$T/bin /bin/sh moves.sh`. My `coreutils` was a stand-in that runs the tool that it's called as.

      usr/bin/
      bin/coreutils
      bin/ln -> coreutils
      bin/mv -> coreutils
      bin/readlink -> coreutils
      bin/rm -> coreutils
      bin/rmdir -> coreutils

- Right answer: the script finishes. README.md says that it "goes on if that moves its own tools, as in a merge of `/bin`", and both it and the page's hint make an exception only of libraries.
- What it did: the page called the merge safe. The script moved `coreutils`, and then ended with `mv: not found` and status 127, under `dash` and `bash`. All five links were left dangling in `/bin`, so no tool was left to finish the merge or undo it.
- The same happens with real tools and just `bin/mv -> gnumv`, and with links such as `bin/mv -> ../usr/lib/cu/mv`, which have repairs.
- With no link or merge at all, moving `/bin/mv` and then `/bin/rm` to `/usr/bin` stops at the second move under `dash`, with `mv: not found`.

**2. A link to something unlisted that would land on another file is shown as "Starts working", with no warning.**

- Input: `srv/app/dict -> ../share/words` and `usr/share/words`. The real disk also has `/srv/share/words`, from another package. Move `/srv/app` to `/usr/app`.
- Right answer: a warning to check the link by hand. README.md says of a link to something that isn't listed, "If a move changes where it looks, it's listed as 'May break'". This one looked for `/srv/share/words`, and would now look for `/usr/share/words`. Quietly landing somewhere else is the harm that SPEC.md asks the page to reveal.
- What it did: the only card says "Starts working", with no "Check by hand", and the counts have no "May break". After the script, the real link read the other file. With `usr/share/other` listed in place of `usr/share/words`, the link does get its warning.
- Case 4 of the ticket on skipping is different, and right: that link looks in the same place before and after.

**3. A hard link from `tar -tv` or `dpkg -c` is misread, with no warning, unless the tool speaks English.**

- Input: this, from the real `dpkg -c` under `LANGUAGE=de`. French `tar` writes `lien vers`, and Spanish `enlace a`, with the same result.

      -rw-r--r-- root/root 0 2027-01-08 13:09 ./usr/bin/perl
      hrw-r--r-- root/root 0 2027-01-08 13:09 ./usr/bin/perl5.36 Verknüpfung zu ./usr/bin/perl
      lrwxrwxrwx root/root 0 2027-01-08 13:09 ./usr/sbin/q -> ../bin/perl5.36

- Right answer: `/usr/bin/perl5.36` is a file, `q` works, and moving `/usr/bin` to `/bin` breaks `q` and repairs it, as with the English listing. Failing that, the line is reported as left out. README.md says that both formats are read, and doesn't have this among the names that are misread.
- What it did: the dialog reported nothing. The tree has no `perl5.36`, and has three folders that don't exist, `/usr/bin/perl5.36 Verknüpfung zu ./usr/bin`. `q` is marked broken, and the move gives it "May break" and no repair.

### For the owner to decide

README.md names or implies each of these gaps. I tried them, and each could hurt a user.

- **Should a ticked repair go round a skipped link?** List `bin/rc -> ../etc/rc`, `sbin/start -> /bin/rc`, `etc/rc` and `usr/etc/rc`. Move `/bin` to `/usr/bin`, and skip `/bin/rc`. The repair of `start` is still made, and takes it to `/usr/etc/rc`, where it used to reach `/etc/rc`. Its card says "Left astray", but SPEC.md says that every proposed repair reaches the same file.
- **Should a listing that's made from inside a folder get a warning for its absolute links?** The dialog's own `find .` command, run in `/srv/app`, gives `./lib/x` and `./run -> /srv/app/lib/x`. The page marks `run` as broken, and calls renaming `/lib` safe, though that breaks the real link. So it does for `l -> ../app/lib`, where the dialog at least warns.
- **Should a made move keep its warnings?** One with a "May break" card becomes a green "0 repairs" in "Moves made", and the script says nothing. Whoever runs the script may never have seen the card.
- **Should the script check the links inside a folder that it moves?** It checks only those that it repairs, so one that has changed since the listing can break unseen.
- **Should a script refuse a second run?** A swap of two files by three moves swaps them back, with no error.
- **Should a doubtful name be reported?** A link named `a -> b` from a piped `ls -lAR` is misread, and a move that breaks it is called safe. With `-F`, a folder of links alone keeps its marks, as in `editor -> ../vim*`, and the broken `a -> file/` is read as working.

README.md doesn't name these two, and the dialog reports neither:

- If one package has the file `usr/bin/vi` and another has a link of that name, the link wins. Two links that differ are reported.
- A line of `ls -l` that's pasted under a `tree` listing is taken for a path, so its mode and date become a folder's name.
