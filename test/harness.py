"""Runs the built program, $PROGRAM, against a real HTTP server, for the scripts in this folder."""
import dataclasses
import email
import hashlib
import http.server
import json
import os
import socketserver
import subprocess
import threading


@dataclasses.dataclass
class Request:
    method: str
    path: str
    content_type: str
    body: bytes = dataclasses.field(default=None, repr=False)  # None, unless it was read whole.

    def form(self):
        header = f"content-type: {self.content_type}\r\n\r\n".encode()
        return {
            part.get_param("name", header="content-disposition"): part.get_payload(decode=True)
            for part in email.message_from_bytes(header + self.body).get_payload()
        }


@dataclasses.dataclass
class Run:
    exit_code: int
    stdout: str
    stderr: str
    requests: list

    def outcome(self):
        return self.exit_code, self.stdout, self.stderr

    def methods(self):
        return [request.method for request in self.requests]

    def paths(self):
        return [request.path for request in self.requests]


class Configurator(http.server.BaseHTTPRequestHandler):
    """Acknowledges uploads as t1, t2 and so on, and confirms any activation.

    A check that needs it to misbehave overrides `answer_upload` or `answer_activation`.
    """

    protocol_version = "HTTP/1.1"  # A connection stays open, so a client could reuse it.

    def answer_upload(self, request):
        self.read_body(request)
        checksum = hashlib.sha256(request.form()["coefficients"]).hexdigest()
        self.respond(201, {"id": f"t{len(self.server.requests)}", "sha256": checksum})

    def answer_activation(self, request):
        self.read_body(request)
        self.respond(200, {})

    def read_body(self, request):
        request.body = self.rfile.read(int(self.headers["content-length"]))

    def respond(self, status, value):
        body = json.dumps(value).encode()
        self.send_response(status)
        self.send_header("content-length", str(len(body)))
        self.end_headers()
        self.wfile.write(body)

    def record_request(self):
        request = Request(self.command, self.path, self.headers["content-type"])
        self.server.requests.append(request)
        return request

    def do_POST(self):
        self.answer_upload(self.record_request())

    def do_PUT(self):
        self.answer_activation(self.record_request())

    def log_message(self, *_):
        pass


def run_program(arguments, configurator=Configurator, stdout=subprocess.PIPE, tls=None, roots=None):
    """Each run gets a server of its own, whose paths are below /v1.

    For HTTPS, `tls` is the server's SSLContext, and `roots` is the file that the program trusts.
    """
    with socketserver.TCPServer(("127.0.0.1", 0), configurator) as server:
        server.requests = []
        scheme = "https" if tls else "http"
        env = {"CONFIGURATOR_URL": f"{scheme}://127.0.0.1:{server.server_address[1]}/v1"}
        if tls:
            server.socket = tls.wrap_socket(server.socket, server_side=True)
            env["SSL_CERT_FILE"] = os.path.abspath(roots)

        threading.Thread(target=server.serve_forever, kwargs={"poll_interval": 0.005}).start()
        try:
            process = subprocess.run(
                [os.environ["PROGRAM"], *arguments.split()],
                env=env,
                stdout=stdout,
                stderr=subprocess.PIPE,
                text=True,
                timeout=120,
            )
        finally:
            server.shutdown()

    return Run(process.returncode, process.stdout, process.stderr, server.requests)
