"""Checks all that a plan says about its trees against Python's own reading of them.

run.sh calls this as `check_plan.py PLAN TREE...`. It follows README.md, and shares no code with the
program. It only knows how to list names that are ASCII apart from bytes that aren't UTF-8.
"""
import hashlib
import json
import os
import stat
import sys
import tarfile
from pathlib import Path


def escaped(name):
    return "".join(
        chr(byte) if 0x20 < byte < 0x7F and chr(byte) != "\\" else f"\\x{byte:02x}"
        for byte in os.fsencode(name)
    )


def line(path, kind, mode, contents=b"", target="", major=0, minor=0):
    size, detail = {
        "file": (len(contents), hashlib.sha256(contents).hexdigest()),
        "link": (len(os.fsencode(target)), escaped(target)),
        "char": (0, f"{major},{minor}"),
        "block": (0, f"{major},{minor}"),
    }.get(kind, (0, "-"))
    return f"{kind}\t{mode:04o}\t{size}\t{detail}\t/{escaped(path)}"


def tree_lines(top, path=""):
    full = os.path.join(top, path)
    info = os.lstat(full)
    kinds = {"d": "folder", "-": "file", "l": "link", "p": "pipe", "c": "char", "b": "block"}
    kind = kinds[stat.filemode(info.st_mode)[0]]
    yield line(
        path,
        kind,
        stat.S_IMODE(info.st_mode),
        Path(full).read_bytes() if kind == "file" else b"",
        os.readlink(full) if kind == "link" else "",
        os.major(info.st_rdev),
        os.minor(info.st_rdev),
    )
    if kind == "folder":
        for name in sorted(os.listdir(full), key=os.fsencode):
            yield from tree_lines(top, os.path.join(path, name))


def archive_lines(path):
    kinds = {b"5": "folder", b"0": "file", b"2": "link", b"6": "pipe", b"3": "char", b"4": "block"}
    with tarfile.open(path) as archive:
        for member in archive:
            yield line(
                member.name[len("./"):],
                kinds[member.type],
                member.mode,
                archive.extractfile(member).read() if member.isreg() else b"",
                member.linkname,
                member.devmajor,
                member.devminor,
            )


def expect_equal(what, found, expected):
    if found != expected:
        sys.exit(f"{what} is {found}, but should be {expected}")


def checked_part(stem, amount):
    lines = list(archive_lines(f"{stem}.tar"))
    expect_equal(f"{stem}.txt", Path(f"{stem}.txt").read_text().splitlines(), lines)
    total = sum(int(each.split("\t")[2]) for each in lines)
    expect_equal(f"the amount of {stem}", amount, {"entries": len(lines), "bytes": total})
    return lines


plan = Path(sys.argv[1])
trees = {Path(top).name: list(tree_lines(top)) for top in sys.argv[2:]}
manifest = json.loads((plan / "plan.json").read_text())
expect_equal("the list of models", [model["name"] for model in manifest["models"]], list(trees))

survey = [
    each + "\t" + " ".join(name for name in trees if each in trees[name])
    for each in set().union(*trees.values())
]
expect_equal("the survey", sorted((plan / "survey.txt").read_text().splitlines()), sorted(survey))

layers = {}
for layer in manifest["layers"]:
    name = layer["name"]
    layers[name] = checked_part(plan / "layers" / name, layer["contents"])
    users = [model["name"] for model in manifest["models"] if name in model["layers"]]
    expect_equal(f"the list of {name}'s models", layer["models"], users)
    if len(users) < 2 or layer["contents"]["bytes"] == 0:
        sys.exit(f"{name} saves nothing")

for model in manifest["models"]:
    name = model["name"]
    parts = checked_part(plan / "remainders" / name, model["remainder"])
    parts += [each for layer in model["layers"] for each in layers[layer]]
    expect_equal(f"the sum of {name}'s parts", sorted(parts), sorted(trees[name]))
    listing = "".join(f"{each}\n" for each in trees[name]).encode()
    expect_equal(f"{name}'s fingerprint", model["fingerprint"], hashlib.sha256(listing).hexdigest())
