# The further checks that a script has if it makes a merge.

folder() {
  present "$1";
  [ -d "$1" ] || stop "$1 isn't a folder";
}

# The name of $1 is among those in $2, or else $1 is just a pattern that matched nothing.
listed() {
  case $2 in
    */"${1##*/}"/*) ;;
    *) [ ! -e "$1" ] && [ ! -L "$1" ] || stop "$1 isn't in the listing" ;;
  esac;
}

# The folder $1 holds only the names in $2. No name has a slash in it, so they're given with a slash
# on each side.
only() {
  folder "$1";
  [ -r "$1" ] || stop "$1 can't be read";
  for entry in "$1"/* "$1"/.[!.]* "$1"/..?*; do
    listed "$entry" "$2";
  done;
}
