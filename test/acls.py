#!/usr/bin/env python3
"""Tries the built program, $PROGRAM, on folders that have ACLs and other people's groups. Only root
can set those up. It stands for an ordinary user by running the program without any capabilities."""
import os
import struct
import subprocess
import sys
from pathlib import Path

PROGRAM = os.environ["PROGRAM"]
ORDINARY = ["setpriv", "--bounding-set=-all", "--inh-caps=-all"]
ACCESS, DEFAULT = "system.posix_acl_access", "system.posix_acl_default"
COLLEAGUE, STAFF = 12345, 12346
TOP = Path.cwd()


def acl(user, rights, group, others):
    """Gives one more user these rights."""
    entries = [(1, 7, -1), (2, rights, user), (4, group, -1), (16, 7, -1), (32, others, -1)]
    return struct.pack("<I", 2) + b"".join(struct.pack("<HHi", *entry) for entry in entries)


def settings(path):
    stat = os.stat(path)
    acls = {name: os.getxattr(path, name) for name in (ACCESS, DEFAULT) if name in os.listxattr(path)}
    return stat.st_mode & 0o7777, stat.st_uid, stat.st_gid, acls


def begin(name, plan):
    (TOP / name / "docs/radio/drafts").mkdir(parents=True)
    os.chdir(TOP / name)
    Path("docs/radio/a.md").write_text("[b](drafts/b.md)\n")
    Path("docs/radio/drafts/b.md").write_text("# B\n")
    Path("plan").write_text(plan)


def apply(prefix, exit_code=0):
    ended = subprocess.run([*prefix, PROGRAM, "apply", "docs", "plan"], capture_output=True, text=True)
    assert ended.returncode == exit_code, ended
    assert exit_code == 3 or not list(Path("docs").rglob(".*"))
    return ended.stderr


try:
    os.mkdir("probe")
    os.chown("probe", COLLEAGUE, STAFF)
    os.setxattr("probe", ACCESS, acl(0, 7, 0, 0))
    subprocess.run([*ORDINARY, "true"], check=True)
except (OSError, subprocess.CalledProcessError) as error:
    Path(os.environ["SKIP_FILE"]).write_text(f"owners and ACLs can't be set up here: {error}")
    sys.exit()
os.umask(0o022)

# A folder that only its ACL makes private leaves no text outside it when the move stops.
begin("stopped", "move radio/drafts/b.md -> b.md")
os.setxattr("docs/radio", ACCESS, acl(COLLEAGUE, 0, 5, 5))
with open("docs/radio/a.md", "a"):
    apply(ORDINARY, 3)
files = [path for path in Path("docs").rglob("*") if path.is_file()]
assert [path for path in files if "[b]" in path.read_text()] == [Path("docs/radio/a.md")]
apply(ORDINARY)

# A topic of another group is rewritten there as it is anywhere, and inherits no ACL.
begin("other-groups-topic", "move radio/drafts/b.md -> b.md")
for name in (ACCESS, DEFAULT):
    os.setxattr("docs/radio", name, acl(COLLEAGUE, 7, 5, 0))
os.chown("docs/radio/a.md", COLLEAGUE, STAFF)
os.chmod("docs/radio/a.md", 0o664)
Path("docs/radio/.topicmove-draft-1/left-by-a-killed-run").mkdir(parents=True)
apply(ORDINARY)
assert settings("docs/radio/a.md") == (0o644, 0, 0, {})

# New folders have the old ones' settings, and inherit none. Only root keeps their owners.
for name, prefix, owner, group in [("root", [], COLLEAGUE, STAFF), ("member", ORDINARY, 0, 0)]:
    begin(f"renamed-by-{name}", "move radio/ -> ran/")
    os.chown("docs", 0, STAFF + 1)
    os.chmod("docs", 0o2755)
    os.setxattr("docs", DEFAULT, acl(1, 7, 5, 5))
    os.chown("docs/radio", COLLEAGUE, group)
    os.chmod("docs/radio", 0o2770)
    os.setxattr("docs/radio", ACCESS, acl(2, 5, 7, 0))
    os.setxattr("docs/radio", DEFAULT, acl(3, 5, 7, 0))
    os.chmod("docs/radio/drafts", 0o750)
    acls = settings("docs/radio")[3]
    apply(prefix)
    assert settings("docs/ran") == (0o2770, owner, group, acls)
    assert settings("docs/ran/drafts") == (0o750, 0, 0, {})

# A group that the user isn't in gives way to theirs, and nobody gains a right by that.
for before, after in [(0o2770, 0o2700), (0o775, 0o755), (0o705, 0o700)]:
    begin(f"other-group-{before:o}", "move radio/ -> ran/")
    for folder in ("docs/radio", "docs/radio/drafts"):
        os.chown(folder, 0, STAFF)
    os.chmod("docs/radio", before)
    for name in (ACCESS, DEFAULT):
        os.setxattr("docs/radio/drafts", name, acl(COLLEAGUE, 7, before >> 3 & 7, before & 7))
    apply(ORDINARY)
    assert settings("docs/ran") == (after, 0, 0, {})
    kept = acl(COLLEAGUE, 7, after & 7, after & 7)
    assert settings("docs/ran/drafts") == (0o770 | after & 7, 0, 0, {ACCESS: kept, DEFAULT: kept})

for name in (ACCESS, DEFAULT, "owner"):
    begin(f"merged-{name}", "move radio/ -> ran/\nmove radio/drafts/ -> ran/")
    for folder in ("docs/radio", "docs/radio/drafts"):
        os.chmod(folder, 0o775)
    if name == "owner":
        os.chown("docs/radio", COLLEAGUE, 0)
    else:
        os.setxattr("docs/radio", name, acl(COLLEAGUE, 0, 7, 5))
    assert "radio/ and radio/drafts/ have different permissions" in apply([], 1)
    assert os.listdir("docs") == ["radio"]
