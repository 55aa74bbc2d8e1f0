#!/usr/bin/env python3
"""Shrinks random posts on a real disk, checks each copy's files, permissions and report, and runs both."""
import os
import random
from pathlib import Path
from subprocess import DEVNULL

from drawn import seeds
from posts import output_of, write_post
from program import report_of

# Left to itself, each module would have its parameters renamed, and a global _a for the notice.
OFFER = """
def _walk(km):
    return km, 'notice from the rangers'
def rest():
    return _walk(1), 'notice from the rangers'
"""
PACKAGES = ["signs", "signs/north", "signs/_a", "radio", "radio/inspect"]
MODULES = ["util", "board", "_a", "_b", "inspect"]

# Each gives the name `other` to the module at {path}, which is {name} in {package}.
IMPORTS = [
    "import {path} as other",
    "from {package} import {name} as other",
    "from {up}{package} import {name} as other",
    "import {path}; other = {path}",
    "import {path}, {top}; held = {top}; other = held.{below}",
    "import importlib; wanted = '{path}'; other = importlib.import_module(wanted)",
]

# What the other module needs for each use, and the use.
USES = [
    ("", "other.rest()"),
    ("", "other._walk(km=2)"),
    ("", "[name for name in dir(other) if '__' not in name]"),
    ("from builtins import locals as peek", "sorted(other.peek())"),
    ("from builtins import globals as listing", "[name for name in other.listing() if '__' not in name]"),
]


def draw_post(draw, post):
    packages = [package for package in PACKAGES if draw.random() < 0.7] or ["signs"]
    paths = [f"{package}/{name}" for package in packages for name in draw.sample(MODULES, 2)]
    paths = [path for path in paths if path not in packages]
    texts = {f"{path}.py": OFFER for path in paths}
    texts |= {f"{package}/__init__.py": OFFER for package in packages if draw.random() < 0.3}

    # The post's own package holds all the others, so that a relative import can reach any of them.
    user, lender = draw.choice(paths), draw.choice(paths)
    package, _, name = lender.replace("/", ".").rpartition(".")
    line = draw.choice(IMPORTS)
    package = package if "{up}" in line else f"app.{package}"
    words = dict(path=f"{package}.{name}", package=package, name=name, up="." * (user.count("/") + 1))
    need, use = draw.choice(USES)
    texts[f"{lender}.py"] += need + "\n"
    texts[f"{user}.py"] += (
        f"def visit():\n    {line.format(top='app', below=lender.replace('/', '.'), **words)}\n"
        f"    distance = 3\n    return {use}\n"
    ).replace("other.peek", "other.peek" if user != lender else "peek")

    modules = ["app." + path.removesuffix(".py").removesuffix("/__init__").replace("/", ".") for path in texts]
    texts = {f"app/{path}": text for path, text in texts.items()}
    texts["start"] = "\n".join([
        "#!/usr/bin/env python3",
        *(f"import {module}" for module in modules),
        *(f"print({module}.rest())" for module in modules),
        f"print(app.{user.replace('/', '.')}.visit(), open('app/map.link', 'rb').read())",
    ])
    files = dict(texts)
    for path in ["app/map.bin", "app.txt", ".id", os.fsdecode(b"\xff"), ".git/bad.py", "app/__pycache__/bad.py"]:
        files[path] = b"(" + draw.randbytes(draw.randrange(40))
    write_post(post, files)
    (post / "logs/old").mkdir(parents=True)
    for path in sorted(post.rglob("*")):
        path.chmod(draw.randrange(0o1000) | (0o700 if path.is_dir() else 0o400))
    (post / "app/map.link").symlink_to(draw.choice(["map.bin", "../../post/app/map.bin", post / "app/map.bin"]))


def contents(top):
    """Maps each path to its mode, and its bytes or else None for a folder."""
    return {
        str(path.relative_to(top)): (path.stat().st_mode & 0o7777, None if path.is_dir() else path.read_bytes())
        for path in top.rglob("*")
    }


def compare(draw, folder):
    """Returns the bytes that names and literals saved."""
    draw_post(draw, folder / "post")
    before = contents(folder / "post")
    umask = draw.choice([0, 0o077])
    *rows, total = report_of("post", "--out", "small", "--tables", "names", cwd=folder, umask=umask, stderr=DEVNULL)
    assert contents(folder / "post") == before

    taken = {path: each for path, each in before.items() if ".git" not in path and "__pycache__" not in path}
    small, tables = contents(folder / "small"), {}
    assert small.keys() == taken.keys()
    for path, (mode, data) in taken.items():
        assert small[path][0] == mode | (0o700 if data is None else 0o600), path
        if path.endswith(".py") or path == "start":
            tables[f"{path}.names.csv"] = (mode | 0o600) & 0o666
            tables |= {str(above): taken[str(above)][0] | 0o700 for above in Path(path).parents[:-1]}
        else:
            assert small[path][1] == data, path
    assert {path: mode for path, (mode, _) in contents(folder / "names").items()} == tables

    files = sorted((os.fsencode(path), len(data)) for path, (_, data) in small.items() if data is not None)
    assert [(row[0], int(row[-1])) for row in rows] == [(path.decode(errors="replace"), n) for path, n in files]
    assert int(total[-1]) == sum(size for _, size in files)
    assert output_of(folder / "small", "start") == output_of(folder / "post", "start"), folder
    return int(total[-3]), int(total[-2])


savings = [compare(random.Random(seed), Path(f"seed {seed}").absolute()) for seed in seeds(60)]
assert all(map(any, zip(*savings))), "no names were shortened, or no literals were named"
