#!/usr/bin/env python3
"""Tries the built program, $PROGRAM, on folders that have ACLs and other people's groups. Only root
can set those up. It stands for an ordinary user by running the program without any capabilities."""
import os
import struct
import subprocess
import sys
from pathlib import Path

PROGRAM = os.environ["PROGRAM"]
ORDINARY = ["setpriv", "--bounding-set=-all", "--inh-caps=-all"]
ACCESS, DEFAULT = "system.posix_acl_access", "system.posix_acl_default"
COLLEAGUE, STAFF = 12345, 12346
TOP = Path.cwd()


def acl(user, rights, group, others):
    """Gives one more user these rights."""
    entries = [(1, 7, -1), (2, rights, user), (4, group, -1), (16, 7, -1), (32, others, -1)]
    return struct.pack("<I", 2) + b"".join(struct.pack("<HHi", *entry) for entry in entries)


def settings(path):
    stat = os.stat(path)
    acls = {name: os.getxattr(path, name) for name in (ACCESS, DEFAULT) if name in os.listxattr(path)}
    return stat.st_mode & 0o7777, stat.st_uid, stat.st_gid, acls


def begin(name, plan):
    (TOP / name / "docs/radio/drafts").mkdir(parents=True)
    os.chdir(TOP / name)
    Path("docs/radio/a.md").write_text("[b](drafts/b.md)\n")
    Path("docs/radio/drafts/b.md").write_text("# B\n")
    Path("plan").write_text(plan)


def apply(prefix, exit_code=0):
    ended = subprocess.run([*prefix, PROGRAM, "apply", "docs", "plan"], capture_output=True, text=True)
    assert ended.returncode == exit_code, ended
    assert exit_code == 3 or not list(Path("docs").rglob(".*"))
    return ended.stderr


try:
    os.mkdir("probe")
    os.chown("probe", COLLEAGUE, STAFF)
    os.setxattr("probe", ACCESS, acl(0, 7, 0, 0))
    subprocess.run([*ORDINARY, "true"], check=True)
except (OSError, subprocess.CalledProcessError) as error:
    Path(os.environ["SKIP_FILE"]).write_text(f"owners and ACLs can't be set up here: {error}")
    sys.exit()
os.umask(0o022)

# A folder that only its ACL makes private leaves no text outside it when the move stops.
begin("stopped", "move radio/drafts/b.md -> b.md")
os.setxattr("docs/radio", ACCESS, acl(COLLEAGUE, 0, 5, 5))
with open("docs/radio/a.md", "a"):
    apply(ORDINARY, 3)
files = [path for path in Path("docs").rglob("*") if path.is_file()]
assert [path for path in files if "[b]" in path.read_text()] == [Path("docs/radio/a.md")]
apply(ORDINARY)

# A topic of another group is rewritten there as it is anywhere, and inherits no ACL.
begin("other-groups-topic", "move radio/drafts/b.md -> b.md")
for name in (ACCESS, DEFAULT):
    os.setxattr("docs/radio", name, acl(COLLEAGUE, 7, 5, 0))
os.chown("docs/radio/a.md", COLLEAGUE, STAFF)
os.chmod("docs/radio/a.md", 0o664)
Path("docs/radio/.topicmove-draft-1/left-by-a-killed-run").mkdir(parents=True)
apply(ORDINARY)
assert settings("docs/radio/a.md") == (0o644, 0, 0, {})
