# What every script starts with. script.stet drops these comments and puts each paragraph on one
# line, so in all three of these files a statement needs its semicolon.

set -eu

# ROOT has no default, so that a script that's run by accident changes nothing.
CDPATH= cd -P -- "${ROOT:?set it to the top of the tree}"

stop() {
  printf '%s\n' "$1" >&2;
  exit 1;
}

# Neither $1 nor any folder above it is a link.
direct() {
  [ ! -L "$1" ] || stop "$1 is a link";
  [ "$1" = . ] || direct "${1%/*}";
}

vacant() {
  direct "${1%/*}";
  [ ! -e "$1" ] && [ ! -L "$1" ] || stop "$1 is in the way";
}

present() {
  direct "$1";
  [ -e "$1" ] || stop "$1 is missing";
}

# $2 is a link to $1. The dots keep the shell from dropping a newline at the end of a target.
linked() {
  direct "${2%/*}";
  [ "$(readlink -n "$2" && echo .)" = "$1." ] || stop "$2 isn't a link to $1";
}
