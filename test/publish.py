#!/usr/bin/env python3
"""Publishes tables with the built program, $PROGRAM, to a real HTTP server.

Python reads the form and works out the taps, so neither check shares the program's libraries.
"""
import email
import hashlib
import http.server
import json
import math
import os
import re
import subprocess
import threading

requests = []


class Configurator(http.server.BaseHTTPRequestHandler):
    protocol_version = "HTTP/1.1"  # A connection stays open, so a client could reuse it.

    def body(self):
        return self.rfile.read(int(self.headers["content-length"]))

    def respond(self, status, value):
        body = json.dumps(value).encode()
        self.send_response(status)
        self.send_header("content-length", str(len(body)))
        self.end_headers()
        self.wfile.write(body)

    def acknowledge_without_reading_the_file(self):
        checksum = re.search(rb'"sha256":"(\w+)"', self.rfile.read(1000))[1].decode()
        requests.append((self.path, None))
        self.respond(201, {"id": "t1", "sha256": checksum})
        self.close_connection = True

    def do_POST(self):
        if self.path.startswith("/stops-reading/"):
            return self.acknowledge_without_reading_the_file()
        if self.path.startswith("/too-large/"):
            self.close_connection = True
            return self.respond(413, "at most 1 MB")

        header = f"content-type: {self.headers['content-type']}\r\n\r\n".encode()
        form = {
            part.get_param("name", header="content-disposition"): part.get_payload(decode=True)
            for part in email.message_from_bytes(header + self.body()).get_payload()
        }
        requests.append((self.path, form))
        checksum = hashlib.sha256(form["coefficients"]).hexdigest()
        self.respond(201, {"id": f"t{len(requests)}", "sha256": checksum})
        if self.path.startswith("/one-request/"):
            # Closes without warning, at the worst moment: as another request arrives.
            self.rfile.peek(1)
            self.close_connection = True

    def do_PUT(self):
        requests.append((self.path, json.loads(self.body())))
        if self.path.startswith("/hangs-up/"):
            self.close_connection = True
        elif self.path.startswith("/rambles/"):
            self.respond(409, "locked " * 3_000_000)
        else:
            self.respond(200, {})

    def log_message(self, *_):
        pass


def sinc(x):
    return math.sin(math.pi * x) / (math.pi * x) if x else 1.0


def exact_lanczos_taps(description, phase):
    point = description["origin"] + phase / description["phases"]
    distances = [tap - point for tap in range(description["taps"])]
    radius = description["taps"] / 2
    weights = [sinc(x * description["cutoff"]) * sinc(x / radius) for x in distances]
    total = math.fsum(weights)
    return [weight / total * 16384 for weight in weights]


def run_program(url, arguments, stdout=subprocess.PIPE, **options):
    requests.clear()
    return subprocess.run(
        [os.environ["PROGRAM"], *arguments.split()],
        env={"CONFIGURATOR_URL": url},
        stdout=stdout,
        stderr=subprocess.PIPE,
        text=True,
        timeout=120,
        **options,
    )


def check_publishing(url, phases, taps, ratio, cutoff, symmetric=False):
    design = f"--phases {phases} --taps {taps} --window lanczos --ratio {ratio}"
    run = run_program(url, f"{design} --symmetric" if symmetric else design)
    assert (run.returncode, run.stdout, run.stderr) == (0, "Table t1 is active.\n", ""), run

    (upload_path, form), activation = requests
    assert upload_path == "/v1/tables" and activation == ("/v1/active-table", {"id": "t1"})
    description = json.loads(form["description"])
    assert (description["ratio"], description["cutoff"]) == (ratio, cutoff), description

    rows = [[int(cell) for cell in line.split(b",")] for line in form["coefficients"].splitlines()]
    assert len(rows) == phases
    for phase, row in enumerate(rows):
        assert len(row) == taps and sum(row) == 16384, phase
        exact = exact_lanczos_taps(description, phase)
        assert all(abs(tap - value) < 1 for tap, value in zip(row, exact)), phase

    if symmetric:
        assert description["symmetric"] is True
        assert rows[0][:-1] == rows[0][:-1][::-1]
        assert all(rows[phases - phase] == rows[phase][::-1] for phase in range(1, phases))
    else:
        assert "symmetric" not in description


def check_lost_activation_is_not_repeated(url):
    run = run_program(url, "--phases 2 --taps 4 --window hann")
    assert (run.returncode, run.stdout) == (4, ""), run
    assert [path for path, _ in requests] == ["/hangs-up/tables", "/hangs-up/active-table"]


def check_server_may_close_after_an_answer(url):
    run = run_program(url, "--phases 2 --taps 4 --window hann")
    assert (run.returncode, run.stdout, run.stderr) == (0, "Table t1 is active.\n", ""), run
    assert [path for path, _ in requests] == ["/one-request/tables", "/one-request/active-table"]


def check_unfinished_upload_is_not_made_active(url):
    # The file is about 30 MB, which is more than the sockets' buffers hold.
    run = run_program(url, "--phases 1500000 --taps 4 --window hann")
    assert (run.returncode, run.stdout) == (1, ""), run
    assert [path for path, _ in requests] == ["/stops-reading/tables"]


def check_full_disk_only_fails_a_dry_run(url):
    design = "--phases 2 --taps 4 --window hann"
    with open("/dev/full", "w") as full:
        run = run_program(url, design, stdout=full)
        assert run.returncode == 0 and "table t1 is active" in run.stderr, run
        run = run_program(url, f"{design} --dry-run", stdout=full)
        assert run.returncode == 101, run


def check_refusals_say_why(origin):
    # The refusal comes before the 30 MB file has been sent.
    run = run_program(f"{origin}/too-large", "--phases 1500000 --taps 4 --window hann")
    assert run.returncode == 1 and run.stderr.endswith('said: "at most 1 MB"\n'), run

    # The body is 21 MB, which is more than the client reads.
    run = run_program(f"{origin}/rambles", "--phases 2 --taps 4 --window hann")
    start = ('"' + "locked " * 30)[:200]
    assert run.returncode == 3 and run.stderr.endswith(f"said: {start}\n"), run


def run_plan(url, designs, **options):
    """Publishes the designs, checks the requests, and also returns the lines that are due."""
    with open("set.plan", "w") as plan:
        plan.writelines(f"n{at} {design}\n" for at, design in enumerate(designs))
    run = run_program(url, "--plan set.plan --activate n1", **options)
    assert run.returncode == 0, run

    *uploads, activation = requests
    assert len(uploads) == len(designs) and activation == ("/v1/active-table", {"id": "t2"})
    lines = ""
    for at, (_, form) in enumerate(uploads):
        assert json.loads(form["description"])["name"] == f"n{at}"
        lines += f"n{at} {hashlib.sha256(form['coefficients']).hexdigest()} t{at + 1}\n"
    return run, lines + "Table t2 is active.\n"


def check_plan_gives_the_files_of_single_runs(url):
    designs = ["4096 256 lanczos 3840:960", "33 5 hann 720:1080", "64 8 blackman 3:2"]
    run, lines = run_plan(url, designs)
    assert (run.stdout, run.stderr) == (lines, ""), run

    for design, (_, form) in zip(designs, requests[:-1]):
        arguments = "--phases {} --taps {} --window {} --ratio {}".format(*design.split())
        assert run_program(url, arguments).returncode == 0
        assert requests[0][1]["coefficients"] == form["coefficients"], design


def check_long_plan(url):
    run, lines = run_plan(url, [f"8 4 hann {size}:1000" for size in range(1, 2001)])
    assert (run.stdout, run.stderr) == (lines, "")


def check_plan_outlasts_its_output(url):
    reader, writer = os.pipe()
    os.close(reader)
    with open("/dev/full", "w") as full, open(writer, "w") as unread:
        for stdout in full, unread:
            run, lines = run_plan(url, ["2 4 hann", "3 4 hann", "4 4 hann"], stdout=stdout)
            assert run.stderr.startswith(lines), run


server = http.server.HTTPServer(("127.0.0.1", 0), Configurator)
threading.Thread(target=server.serve_forever, daemon=True).start()
origin = f"http://127.0.0.1:{server.server_port}"
base_url = f"{origin}/v1"
check_publishing(base_url, 64, 8, "1080:720", 2 / 3)
check_publishing(base_url, 33, 5, "720:1080", 1)
check_publishing(base_url, 4096, 256, "3840:960", 0.25)
check_publishing(base_url, 33, 5, "720:1080", 1, symmetric=True)
check_publishing(base_url, 4096, 256, "3840:960", 0.25, symmetric=True)
check_lost_activation_is_not_repeated(f"{origin}/hangs-up")
check_server_may_close_after_an_answer(f"{origin}/one-request")
check_unfinished_upload_is_not_made_active(f"{origin}/stops-reading")
check_full_disk_only_fails_a_dry_run(base_url)
check_refusals_say_why(origin)
check_plan_gives_the_files_of_single_runs(base_url)
check_long_plan(base_url)
check_plan_outlasts_its_output(base_url)
