#!/usr/bin/env python3
"""Checks how the built server ends when it can't begin to listen."""
import os
import socket
import subprocess

PORT = int(os.environ["PORT"])


def expect_exit(code, arguments, complaint):
    ended = subprocess.run(
        [os.environ["PROGRAM"], *arguments], capture_output=True, text=True, timeout=20
    )
    assert ended.returncode == code and ended.stdout == "" and complaint in ended.stderr, ended


expect_exit(2, [], "--listen")
with socket.create_server(("127.0.0.1", PORT)):
    expect_exit(1, ["--listen", f"127.0.0.1:{PORT}"], "in use")
