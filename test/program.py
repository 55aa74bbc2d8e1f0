"""Runs the built program."""
import os
import subprocess


def report_of(*arguments, **settings):
    """Returns the cells of the report's rows, without its heading. The settings are subprocess's."""
    report = subprocess.check_output([os.environ["PROGRAM"], *arguments], **settings).decode()
    return [row.split() for row in report.splitlines()[1:]]


def shrink(inputs, folder, *options):
    """Returns the numbers in the report's last row."""
    return [int(number) for number in report_of(*inputs, "--out", folder, *options)[-1][1:]]
