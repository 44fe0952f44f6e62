#!/usr/bin/env python3
"""Publishes tables with the built program, $PROGRAM, to a real HTTP server.

Python reads the form and works out the taps, so neither check shares the program's libraries.
"""
import hashlib
import json
import math
import os
import re

from harness import Configurator, run_program

SMALL_TABLE = "--phases 2 --taps 4 --window hann"

# Its file is about 30 MB, which is more than the sockets' buffers hold.
LARGE_TABLE = "--phases 1500000 --taps 4 --window hann"


def sinc(x):
    return math.sin(math.pi * x) / (math.pi * x) if x else 1.0


def exact_lanczos_taps(description, phase):
    point = description["origin"] + phase / description["phases"]
    distances = [tap - point for tap in range(description["taps"])]
    radius = description["taps"] / 2
    weights = [sinc(x * description["cutoff"]) * sinc(x / radius) for x in distances]
    total = math.fsum(weights)
    return [weight / total * 16384 for weight in weights]


def assert_activates(request, table_id):
    assert (request.path, json.loads(request.body)) == ("/v1/active-table", {"id": table_id})


def check_publishing(phases, taps, ratio, cutoff, symmetric=False):
    design = f"--phases {phases} --taps {taps} --window lanczos --ratio {ratio}"
    run = run_program(f"{design} --symmetric" if symmetric else design)
    assert run.outcome() == (0, "Table t1 is active.\n", ""), run

    upload, activation = run.requests
    assert upload.path == "/v1/tables"
    assert_activates(activation, "t1")
    form = upload.form()
    description = json.loads(form["description"])
    assert (description["ratio"], description["cutoff"]) == (ratio, cutoff), description

    rows = [[int(cell) for cell in line.split(b",")] for line in form["coefficients"].splitlines()]
    assert len(rows) == phases
    for phase, row in enumerate(rows):
        assert len(row) == taps and sum(row) == 16384, phase
        exact = exact_lanczos_taps(description, phase)
        assert all(abs(tap - value) < 1 for tap, value in zip(row, exact)), phase

    if symmetric:
        assert description["symmetric"] is True
        assert rows[0][:-1] == rows[0][:-1][::-1]
        assert all(rows[phases - phase] == rows[phase][::-1] for phase in range(1, phases))
    else:
        assert "symmetric" not in description


def check_lost_activation_is_not_repeated():
    class HangsUp(Configurator):
        def answer_activation(self, request):
            self.read_body(request)
            self.close_connection = True

    run = run_program(SMALL_TABLE, HangsUp)
    assert (run.exit_code, run.stdout) == (4, ""), run
    assert run.paths() == ["/v1/tables", "/v1/active-table"]


def check_server_may_close_after_an_answer():
    class TakesOneRequest(Configurator):
        def answer_upload(self, request):
            super().answer_upload(request)
            # Closes without warning, at the worst moment: as another request arrives.
            self.rfile.peek(1)
            self.close_connection = True

    run = run_program(SMALL_TABLE, TakesOneRequest)
    assert run.outcome() == (0, "Table t1 is active.\n", ""), run
    assert run.paths() == ["/v1/tables", "/v1/active-table"]


def check_unfinished_upload_is_not_made_active():
    class StopsReading(Configurator):
        def answer_upload(self, _request):
            checksum = re.search(rb'"sha256":"(\w+)"', self.rfile.read(1000))[1].decode()
            self.respond(201, {"id": "t1", "sha256": checksum})
            self.close_connection = True

    run = run_program(LARGE_TABLE, StopsReading)
    assert (run.exit_code, run.stdout) == (1, ""), run
    assert run.paths() == ["/v1/tables"]


def check_early_refusal_says_why():
    class RefusesWithoutReading(Configurator):
        def answer_upload(self, _request):
            self.respond(413, "at most 1 MB")
            self.close_connection = True

    run = run_program(LARGE_TABLE, RefusesWithoutReading)
    assert run.exit_code == 1 and run.stderr.endswith('said: "at most 1 MB"\n'), run


def check_long_refusal_shows_its_start():
    class Rambles(Configurator):
        def answer_activation(self, request):
            self.read_body(request)
            self.respond(409, "locked " * 3_000_000)  # 21 MB is more than the client reads.

    run = run_program(SMALL_TABLE, Rambles)
    start = ('"' + "locked " * 30)[:200]
    assert run.exit_code == 3 and run.stderr.endswith(f"said: {start}\n"), run


def check_full_disk_only_fails_a_dry_run():
    with open("/dev/full", "w") as full:
        run = run_program(SMALL_TABLE, stdout=full)
        assert run.exit_code == 0 and "table t1 is active" in run.stderr, run
        run = run_program(f"{SMALL_TABLE} --dry-run", stdout=full)
        assert run.exit_code == 101, run


def run_plan(designs, **options):
    """Publishes the designs, checks the requests, and also returns the lines that are due."""
    with open("set.plan", "w") as plan:
        plan.writelines(f"n{at} {design}\n" for at, design in enumerate(designs))
    run = run_program("--plan set.plan --activate n1", **options)
    assert run.exit_code == 0, run

    *uploads, activation = run.requests
    assert len(uploads) == len(designs)
    assert_activates(activation, "t2")
    lines = ""
    for at, upload in enumerate(uploads):
        form = upload.form()
        assert json.loads(form["description"])["name"] == f"n{at}"
        lines += f"n{at} {hashlib.sha256(form['coefficients']).hexdigest()} t{at + 1}\n"
    return run, lines + "Table t2 is active.\n"


def check_plan_gives_the_files_of_single_runs():
    designs = ["4096 256 lanczos 3840:960", "33 5 hann 720:1080", "64 8 blackman 3:2"]
    planned, lines = run_plan(designs)
    assert planned.outcome() == (0, lines, ""), planned

    for design, upload in zip(designs, planned.requests):
        alone = run_program("--phases {} --taps {} --window {} --ratio {}".format(*design.split()))
        assert alone.exit_code == 0, alone
        assert alone.requests[0].form()["coefficients"] == upload.form()["coefficients"], design


def check_long_plan():
    run, lines = run_plan([f"8 4 hann {size}:1000" for size in range(1, 2001)])
    assert run.outcome() == (0, lines, "")


def check_plan_outlasts_its_output():
    reader, writer = os.pipe()
    os.close(reader)
    with open("/dev/full", "w") as full, open(writer, "w") as unread:
        for stdout in full, unread:
            run, lines = run_plan(["2 4 hann", "3 4 hann", "4 4 hann"], stdout=stdout)
            assert run.stderr.startswith(lines), run


check_publishing(64, 8, "1080:720", 2 / 3)
check_publishing(33, 5, "720:1080", 1)
check_publishing(4096, 256, "3840:960", 0.25)
check_publishing(33, 5, "720:1080", 1, symmetric=True)
check_publishing(4096, 256, "3840:960", 0.25, symmetric=True)
check_lost_activation_is_not_repeated()
check_server_may_close_after_an_answer()
check_unfinished_upload_is_not_made_active()
check_early_refusal_says_why()
check_long_refusal_shows_its_start()
check_full_disk_only_fails_a_dry_run()
check_plan_gives_the_files_of_single_runs()
check_long_plan()
check_plan_outlasts_its_output()
