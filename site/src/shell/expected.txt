#!/bin/sh
# Run this script only once. A second run can undo or repeat its moves.
set -eu
CDPATH= cd -P -- "${ROOT:?set it to the top of the tree}"
stop() { printf '%s\n' "$1" >&2; exit 1; }
direct() { [ ! -L "$1" ] || stop "$1 is a link"; [ "$1" = . ] || direct "${1%/*}"; }
vacant() { direct "${1%/*}"; [ ! -e "$1" ] && [ ! -L "$1" ] || stop "$1 is in the way"; }
present() { direct "$1"; [ -e "$1" ] || stop "$1 is missing"; }
linked() { direct "${2%/*}"; [ "$(readlink -n "$2" && echo .)" = "$1." ] || stop "$2 isn't a link to $1"; }
folder() { present "$1"; [ -d "$1" ] || stop "$1 isn't a folder"; }
listed() { case $2 in */"${1##*/}"/*) ;; *) [ ! -e "$1" ] && [ ! -L "$1" ] || stop "$1 isn't in the listing" ;; esac; }
only() { folder "$1"; [ -r "$1" ] || stop "$1 can't be read"; for entry in "$1"/* "$1"/.[!.]* "$1"/..?*; do listed "$entry" "$2"; done; }
# If its moves could carry off the tools that it runs, this script runs spares of them.
changes='// ./a // ./l // ./b/f // ./l //'
tools='ln mkdir mv readlink rm rmdir'
real() (cd -P -- "/.$1/" && printf %s "${PWD%/}/")
top=$(real "$PWD")
changed() { case $changes in *"/${1##*/} //"*) ;; *) return 1 ;; esac; at=$(real "${1%/*}")${1##*/}; [ "$at" != "${at#"$top"}" ] && case $changes in *"// ./${at#"$top"} //"*) ;; *) false ;; esac; }
exposed() { case $1 in '') return 1 ;; /*) ;; *) set -- "${2-$PWD}/$1" ;; esac; changed "$1" || exposed "${1%/*}" || { [ -L "$1" ] && [ -e "$1" ] && exposed "$(readlink "$1")" "${1%/*}"; }; }
interpreter_exposed() { read -r line < "$1" || return; case $line in '#!'*) set -- ${line#??}; exposed "${1-}" ;; *) false ;; esac; }
any_tool() { for tool in $tools; do hash "$tool" && "$1" "$(command -v "$tool")" && return; done 2>/dev/null; false; }
spare() { from=$(command -v "$1" || command -pv "$1") && { ln -L "$from" "$spares/$1" || command -p cp "$from" "$spares/$1"; } && "$spares/$1" --version; }
spares_in() { spares=$1/.spare-tools.$$; [ "$1" = "${1#*:}" ] && ! exposed "$1" && command -p mkdir -m 700 "$spares" || return; for tool in $tools; do spare "$tool" || { command -p rm -r "$spares"; return 1; }; done; PATH=$spares:$PATH; trap 'rm -r "$spares"' EXIT; } >/dev/null 2>&1
! any_tool interpreter_exposed && { ! any_tool exposed || spares_in "${TMPDIR:-/tmp}" || spares_in .; } || stop "This script would move its own tools. Run it from outside that system."

only ./a /f/
folder ./b
vacant ./b/f
present ./a/f
linked a/f ./l
mv -T ./a/f ./b/f
rmdir ./a
ln -sfT -- b/f ./l
vacant ./g
present ./b/f
linked b/f ./l
mv -T ./b/f ./g
ln -sfT -- g ./l
