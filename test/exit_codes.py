#!/usr/bin/env python3
"""The built server says by its exit code why it can't start."""
import pathlib
import subprocess

from harness import PORT, PROGRAM, Client, Server, declare_x, part_of_x


def exit_code(folder, port, *flags):
    command = [PROGRAM, "--listen", f"127.0.0.1:{port}", *flags]
    return subprocess.run(command, cwd=folder, capture_output=True, timeout=60).returncode


with Server() as server:
    declare_x(Client())
    for number in range(10):
        Client().expect_ok(**part_of_x(number, 100))

    assert exit_code(server.folder, PORT, "--data", "other") == 1
    assert exit_code(server.folder, PORT + 1, "--data", "other", "--quota-mb", "0") == 2
    assert exit_code(server.folder, PORT + 1) == 3
    server.shut_down()

    journal = pathlib.Path(server.folder, "data", "state.1")
    journal.write_bytes(journal.read_bytes().replace(b"x" * 100, b"y" * 100, 1))
    assert exit_code(server.folder, PORT) == 4
