"""Runs the built program, $PROGRAM, for the scripts in this folder."""
import os
import subprocess


def run(options, outlines, timeout):
    """Each outline is a list of corners, and is named by its place in the list."""
    drawing = "".join(f"outline {name}\n" + "".join(f"{x} {y}\n" for x, y in corners)
                      for name, corners in enumerate(outlines))
    return subprocess.run([os.environ["PROGRAM"], *options], input=drawing,
                          capture_output=True, text=True, timeout=timeout)
