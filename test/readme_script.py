#!/usr/bin/env python3
# Runs README.md's script, as it's printed there, on a real git repository and the built server.
import json, os, re, subprocess, sys, urllib.error, urllib.request
from pathlib import Path

URL = os.environ["URL"]
README = Path(__file__).resolve().parent.parent / "README.md"
SCRIPT = Path("jobs.py").resolve()
REPO = Path("repo").resolve()
ENV = {name: value for name, value in os.environ.items() if not name.startswith("GIT_")}
ENV.update(GIT_CONFIG_GLOBAL=os.devnull, GIT_CONFIG_SYSTEM=os.devnull)

LINUX, BOTH, FAILURE = "linux\n", "linux\nwindows\n", None


def call(method, path, token=None, body=None):
    headers = {"Content-Type": "application/json"}
    if token:
        headers["Authorization"] = f"Bearer {token}"
    request = urllib.request.Request(URL + path, json.dumps(body or {}).encode(), headers, method=method)
    with urllib.request.urlopen(request) as reply:
        return json.loads(reply.read() or "null")


def git(*args):
    author = ["-c", "user.name=Ann", "-c", "user.email=ann@example.com"]
    subprocess.run(["git", *author, *args], cwd=REPO, env=ENV, check=True, stdout=subprocess.DEVNULL)


def commit_files(*paths):
    for path in paths:
        (REPO / path).parent.mkdir(parents=True, exist_ok=True)
        (REPO / path).write_text("int main;\n")
    git("add", "--", *paths)
    git("commit", "-m", "Add files")


def expect(jobs, key, base="HEAD~", head="HEAD", folder=".", matrix="app"):
    command = [sys.executable, SCRIPT, f"{URL}/matrices/{matrix}", base, head]
    ran = subprocess.run(command, cwd=REPO / folder, env={**ENV, "KEY": key}, capture_output=True)
    assert (ran.returncode == 0, ran.stdout.decode()) == (jobs is not FAILURE, jobs or ""), ran


def check_script():
    token = call("POST", "/join", body={"name": "ann", "password": "a long password"})["token"]
    values = [{"name": "linux"}, {"name": "windows", "filter": ["src/win/**"]}]
    call("PUT", "/matrices/app", token, {"axes": [{"name": "os", "values": values}]})
    created = call("POST", "/keys", token, {"label": "ci"})
    key = created["key"]

    REPO.mkdir()
    git("init", "--quiet")
    commit_files("docs/index.md")
    commit_files("src/win/café menu.c")
    expect(BOTH, key)
    git("mv", "src/win/café menu.c", "docs/menu.c")
    git("commit", "-m", "Move a file")
    expect(BOTH, key)
    expect(LINUX, key, base="HEAD")
    expect(LINUX, key, base="HEAD~2")

    # No setting of git's hides a path, whether it's outside the current folder or a submodule.
    git("config", "diff.relative", "true")
    git("config", "diff.ignoreSubmodules", "all")
    expect(BOTH, key, folder="docs")
    git("update-index", "--add", "--cacheinfo", f"160000,{'1' * 40},src/win/sdk")
    git("-c", "diff.ignoreSubmodules=none", "commit", "-m", "Add a submodule")
    expect(BOTH, key)

    # git could take some of these for a path or an option, and then list too little.
    for missing in ["no-such-revision", "", "docs", "--quiet"]:
        expect(FAILURE, key, base=missing)
        expect(FAILURE, key, head=missing)

    expect(FAILURE, key, matrix="other")
    commit_files("src/win/a\nb.c")
    expect(FAILURE, key)

    try:
        call("POST", "/matrices/app/jobs", key, {"paths": ["src/win/a.c", ""]})
        raise AssertionError("an empty path was accepted")
    except urllib.error.HTTPError as refusal:
        assert (refusal.code, json.load(refusal)["field"]) == (400, "paths[1]")

    call("DELETE", f"/keys/{created['id']}", token)
    expect(FAILURE, key, base="HEAD")


scripts = re.findall(r"^```python\n(.*?)^```$", README.read_text("utf-8"), re.M | re.S)
assert len(scripts) == 1, "README.md has no script that goes from two revisions to the jobs"
SCRIPT.write_text(scripts[0], "utf-8")

with subprocess.Popen([os.environ["PROGRAM"]], stdout=subprocess.PIPE) as server:
    try:
        assert server.stdout.readline(), "the server didn't start"
        check_script()
    finally:
        server.terminate()
