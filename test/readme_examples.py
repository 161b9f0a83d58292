#!/usr/bin/env python3
# Runs README.md's shell examples in order, and compares the answers with those that it shows.
import os, re, shutil, signal, subprocess, sys
from pathlib import Path

README = (Path(__file__).resolve().parent.parent / "README.md").read_text("utf-8")
ENV = {name: value for name, value in os.environ.items() if not name.startswith("GIT_")}
ENV.update(GIT_CONFIG_GLOBAL=os.devnull, GIT_CONFIG_SYSTEM=os.devnull, TMPDIR=os.getcwd())

# The server is already built. A refusal fails the script, and so does a variable that nothing set.
SET_UP = """
set -euo pipefail
stet() { mkdir tmp; ln -s "$PROGRAM" tmp/main; }
curl() { command curl --fail --no-progress-meter "$@"; }
git init --quiet
for message in first second; do
  git -c user.name=Ann -c user.email=ann@example.com commit --quiet --allow-empty -m $message
done
"""


def blocks(language):
    return re.findall(rf"^```{language}\n(.*?)^```$", README, re.M | re.S)


if not shutil.which("curl") or b"--json" not in subprocess.check_output(["curl", "--help", "all"]):
    Path(os.environ["SKIP_FILE"]).write_text("README.md's examples need curl 7.82 or later")
    sys.exit()

Path("jobs.py").write_text(blocks("python")[0], "utf-8")
examples = "".join(blocks("sh")).replace("127.0.0.1:8080", f"127.0.0.1:{os.environ['PORT']}")
command = ["bash", "-c", SET_UP + examples + "wait $SERVER"]
with subprocess.Popen(command, env=ENV, stdout=subprocess.PIPE, start_new_session=True) as shell:
    try:
        printed = shell.communicate(timeout=120)[0].decode()
        assert shell.returncode == 0, "an example failed"
    except BaseException:
        os.killpg(shell.pid, signal.SIGKILL)  # The server is in the shell's group.
        raise

answers = re.findall(r'\{"revision":"\w+","jobs":\[.*?\]\}', printed)
shown = [block.strip() for block in blocks("json") if '"jobs"' in block]
assert len(shown) == 2 and shown[0] != shown[1], "README.md should show two different answers"
assert [re.sub(r'"revision":"\w+"', '"revision":"…"', answer) for answer in answers] == shown, printed
assert "linux\tnew\n" in printed, printed
