"""Lays out real trees, and reads what's really on the disk."""
import errno
import os
import subprocess
import tempfile


def lay_out(scratch, *commands):
    """Gives a new folder, in which these commands of the shell have been run."""
    folder = tempfile.mkdtemp(dir=scratch)
    subprocess.run(["sh", "-ec", "\n".join(commands)], cwd=folder, check=True)
    return folder


def description(path):
    if os.path.islink(path):
        return f"link to {os.readlink(path)}"
    return "folder" if os.path.isdir(path) else "file"


def ending(link):
    try:
        os.stat(link)
    except OSError as error:
        return errno.errorcode[error.errno]
    return os.path.realpath(link)


def paths_in(top):
    """Folders come before what they hold."""
    return sorted(os.path.join(at, name) for at, folders, files in os.walk(top) for name in folders + files)


def read_disk(top):
    """Gives what each path is, and where each link ends."""
    paths = paths_in(top)
    endings = {path: ending(path) for path in paths if os.path.islink(path)}
    return {path: description(path) for path in paths}, endings


def entries_from(top):
    """Gives what each path is as the page would, for a listing whose root is this folder."""
    return {"/": "folder"} | {path.removeprefix(top): description(path) for path in paths_in(top)}


def identities(top):
    return {path: (os.lstat(path).st_ino, description(path)) for path in paths_in(top)}


def is_real_folder(path):
    return os.path.isdir(path) and not os.path.islink(path)
