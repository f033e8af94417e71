"""Runs the built program for the scripts beside this file, on packs that are lists of entries."""
import os
import re
import subprocess
import tempfile
import time


def report(name, entries, *options, exit_code=1, seconds=60, is_piped=True):
    """Returns the text of the report, which has to come in time and with that exit code."""
    text = "\n".join(entries)
    with tempfile.NamedTemporaryFile("w", dir=".", suffix=".pack") as file:
        if not is_piped:
            file.write(text)
            file.flush()
        start = time.monotonic()
        run = subprocess.run(
            [os.environ["PROGRAM"], *options, "-" if is_piped else file.name],
            input=text if is_piped else "",
            capture_output=True,
            text=True,
            timeout=seconds,
        )
    print(f"{name}: {time.monotonic() - start:.1f} s, {len(run.stdout):,} characters")
    assert (run.returncode, run.stderr) == (exit_code, ""), (name, run.returncode, run.stderr)
    return run.stdout


def check(name, entries, *expected, option="--rounds", exit_code=1, seconds=60):
    """Returns the report on a file, which has to be in proportion to it and have each text."""
    text = report(name, entries, option, exit_code=exit_code, seconds=seconds, is_piped=False)
    assert len(text) < 30 * len("\n".join(entries)), (name, len(text))
    for part in expected:
        assert part in text, (name, part, text[:500])
    return text


def plan_in(text):
    """A report's cuts, as what each takes out and from where, and the items that stay early."""
    assert "\nFIXES\n" in text, text[:500]
    cuts = re.findall(r"^Cut (.*?) from (.*) \(line \d+\), for ", text, re.MULTILINE)
    assert len(cuts) == text.count("\nCut "), cuts
    return cuts, re.findall(r"^Still early: .*", text, re.MULTILINE)


def plan(name, entries, seconds=60):
    return plan_in(report(name, entries, "--fixes", seconds=seconds))
