# Keeps a script from stopping partway because it has moved the tools that it runs. $changes has the
# paths that its moves change, as in `// ./bin // ./etc/rc //`.
#
# This runs before anything changes. Until something on the way to a tool is changed, that way is
# the same as at the start, so it's enough to look for each move's paths on the disk as it is now.

tools='ln mkdir mv readlink rm rmdir'

# The path of the folder $1, with no links in it, and a slash at its end.
real() (cd -P -- "/.$1/" && printf %s "${PWD%/}/")

top=$(real "$PWD")

# Whether the entry at the absolute path $1 is in $changes.
changed() {
  # The name alone rules out most paths, and is quicker to try.
  case $changes in
    *"/${1##*/} //"*) ;;
    *) return 1 ;;
  esac;
  at=$(real "${1%/*}")${1##*/};
  [ "$at" != "${at#"$top"}" ] &&
    case $changes in
      *"// ./${at#"$top"} //"*) ;;
      *) false ;;
    esac;
}

# Whether the way to $1 comes to something that's changed: itself, a folder above it, or what it
# leads to if it's a link. A relative $1 is read from $2.
exposed() {
  case $1 in
    '') return 1 ;;
    /*) ;;
    *) set -- "${2-$PWD}/$1" ;;
  esac;
  changed "$1" ||
    exposed "${1%/*}" ||
    { [ -L "$1" ] && [ -e "$1" ] && exposed "$(readlink "$1")" "${1%/*}"; };
}

# A tool that's a script needs its interpreter, and so would its spare.
interpreter_exposed() {
  read -r line < "$1" || return;
  case $line in
    '#!'*) set -- ${line#??}; exposed "${1-}" ;;
    *) false ;;
  esac;
}

# Whether the function $1 is true of any tool's path. Once it's hashed, a tool isn't displaced by
# one that a move puts earlier on the PATH.
any_tool() {
  for tool in $tools; do
    hash "$tool" && "$1" "$(command -v "$tool")" && return;
  done 2>/dev/null;
  false;
}

# Links or copies the tool $1 into $spares, and sees that it runs there. A spare has its tool's
# name, since one program may act as whichever tool it's called as.
spare() {
  from=$(command -v "$1" || command -pv "$1") &&
    { ln -L "$from" "$spares/$1" || command -p cp "$from" "$spares/$1"; } &&
    "$spares/$1" --version;
}

# Switches to spares in a new folder in $1, or else fails and leaves nothing there.
spares_in() {
  spares=$1/.spare-tools.$$;
  # A folder can't go on the PATH if it has a colon, and is no use if it would be moved too.
  [ "$1" = "${1#*:}" ] &&
    ! exposed "$1" &&
    command -p mkdir -m 700 "$spares" ||
    return;
  for tool in $tools; do
    spare "$tool" || { command -p rm -r "$spares"; return 1; };
  done;
  PATH=$spares:$PATH;
  trap 'rm -r "$spares"' EXIT;
} >/dev/null 2>&1

# Go on only if no interpreter would move, and either no tool would or there are spares.
! any_tool interpreter_exposed &&
  { ! any_tool exposed || spares_in "${TMPDIR:-/tmp}" || spares_in .; } ||
  stop "This script would move its own tools. Run it from outside that system."
