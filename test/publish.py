#!/usr/bin/env python3
"""Publishes tables with the built program, $PROGRAM, to a real HTTP server.

Python reads the form and works out the taps, so neither check shares the program's libraries.
"""
import email
import hashlib
import http.server
import json
import math
import os
import re
import subprocess
import threading

requests = []


class Configurator(http.server.BaseHTTPRequestHandler):
    protocol_version = "HTTP/1.1"  # A connection stays open, so a client could reuse it.

    def body(self):
        return self.rfile.read(int(self.headers["content-length"]))

    def respond(self, status, value):
        body = json.dumps(value).encode()
        self.send_response(status)
        self.send_header("content-length", str(len(body)))
        self.end_headers()
        self.wfile.write(body)

    def acknowledge_without_reading_the_file(self):
        checksum = re.search(rb'"sha256":"(\w+)"', self.rfile.read(1000))[1].decode()
        requests.append((self.path, None))
        self.respond(201, {"id": "t1", "sha256": checksum})
        self.close_connection = True

    def do_POST(self):
        if self.path.startswith("/stops-reading/"):
            return self.acknowledge_without_reading_the_file()

        header = f"content-type: {self.headers['content-type']}\r\n\r\n".encode()
        form = {
            part.get_param("name", header="content-disposition"): part.get_payload(decode=True)
            for part in email.message_from_bytes(header + self.body()).get_payload()
        }
        requests.append((self.path, form))
        self.respond(201, {"id": "t1", "sha256": hashlib.sha256(form["coefficients"]).hexdigest()})
        if self.path.startswith("/one-request/"):
            # Closes without warning, at the worst moment: as another request arrives.
            self.rfile.peek(1)
            self.close_connection = True

    def do_PUT(self):
        requests.append((self.path, json.loads(self.body())))
        if self.path.startswith("/hangs-up/"):
            self.close_connection = True
        else:
            self.respond(200, {})

    def log_message(self, *_):
        pass


def sinc(x):
    return math.sin(math.pi * x) / (math.pi * x) if x else 1.0


def exact_lanczos_taps(description, phase):
    point = description["origin"] + phase / description["phases"]
    distances = [tap - point for tap in range(description["taps"])]
    radius = description["taps"] / 2
    weights = [sinc(x * description["cutoff"]) * sinc(x / radius) for x in distances]
    total = math.fsum(weights)
    return [weight / total * 16384 for weight in weights]


def run_program(url, arguments, stdout=subprocess.PIPE):
    requests.clear()
    return subprocess.run(
        [os.environ["PROGRAM"], *arguments.split()],
        env={"CONFIGURATOR_URL": url},
        stdout=stdout,
        stderr=subprocess.PIPE,
        text=True,
        timeout=120,
    )


def check_publishing(url, phases, taps, ratio, cutoff):
    run = run_program(url, f"--phases {phases} --taps {taps} --window lanczos --ratio {ratio}")
    assert (run.returncode, run.stdout, run.stderr) == (0, "Table t1 is active.\n", ""), run

    (upload_path, form), activation = requests
    assert upload_path == "/v1/tables" and activation == ("/v1/active-table", {"id": "t1"})
    description = json.loads(form["description"])
    assert (description["ratio"], description["cutoff"]) == (ratio, cutoff), description

    rows = [[int(cell) for cell in line.split(b",")] for line in form["coefficients"].splitlines()]
    assert len(rows) == phases
    for phase, row in enumerate(rows):
        assert len(row) == taps and sum(row) == 16384, phase
        exact = exact_lanczos_taps(description, phase)
        assert all(abs(tap - value) < 1 for tap, value in zip(row, exact)), phase


def check_lost_activation_is_not_repeated(url):
    run = run_program(url, "--phases 2 --taps 4 --window hann")
    assert (run.returncode, run.stdout) == (4, ""), run
    assert [path for path, _ in requests] == ["/hangs-up/tables", "/hangs-up/active-table"]


def check_server_may_close_after_an_answer(url):
    run = run_program(url, "--phases 2 --taps 4 --window hann")
    assert (run.returncode, run.stdout, run.stderr) == (0, "Table t1 is active.\n", ""), run
    assert [path for path, _ in requests] == ["/one-request/tables", "/one-request/active-table"]


def check_unfinished_upload_is_not_made_active(url):
    # The file is about 30 MB, which is more than the sockets' buffers hold.
    run = run_program(url, "--phases 1500000 --taps 4 --window hann")
    assert (run.returncode, run.stdout) == (1, ""), run
    assert [path for path, _ in requests] == ["/stops-reading/tables"]


def check_full_disk_only_fails_a_dry_run(url):
    design = "--phases 2 --taps 4 --window hann"
    with open("/dev/full", "w") as full:
        run = run_program(url, design, stdout=full)
        assert run.returncode == 0 and "table t1 is active" in run.stderr, run
        run = run_program(url, f"{design} --dry-run", stdout=full)
        assert run.returncode == 101, run


server = http.server.HTTPServer(("127.0.0.1", 0), Configurator)
threading.Thread(target=server.serve_forever, daemon=True).start()
origin = f"http://127.0.0.1:{server.server_port}"
base_url = f"{origin}/v1"
check_publishing(base_url, 64, 8, "1080:720", 2 / 3)
check_publishing(base_url, 33, 5, "720:1080", 1)
check_publishing(base_url, 4096, 256, "3840:960", 0.25)
check_lost_activation_is_not_repeated(f"{origin}/hangs-up")
check_server_may_close_after_an_answer(f"{origin}/one-request")
check_unfinished_upload_is_not_made_active(f"{origin}/stops-reading")
check_full_disk_only_fails_a_dry_run(base_url)
