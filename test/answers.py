#!/usr/bin/env python3
"""Gives the built program, $PROGRAM, answers that end in different ways, over HTTP and HTTPS.

The server writes each answer byte for byte, since an HTTP library would choose the ending itself.
"""
import contextlib
import hashlib
import json
import os
import socketserver
import ssl
import subprocess
import threading

CSV = b"0,16384,0,0\n-1374,14231,3817,-290\n-1024,9216,9216,-1024\n-290,3817,14231,-1374\n"
RECEIPT = json.dumps({"id": "t1", "sha256": hashlib.sha256(CSV).hexdigest()}).encode()
ACTIVE = "Table t1 is active.\n"

# Each way to connect, and to close once the answer is written.
TRANSPORTS = ["http", "https with close_notify", "https without close_notify"]


def until_closed(status, body):
    return b"HTTP/1.1 %d X\r\n\r\n%s" % (status, body)


def with_length(status, body):
    return b"HTTP/1.1 %d X\r\ncontent-length: %d\r\n\r\n%s" % (status, len(body), body)


def in_chunks(status, body):
    head = b"HTTP/1.1 %d X\r\ntransfer-encoding: chunked\r\n\r\n" % status
    return head + b"%x\r\n%s\r\n0\r\n\r\n" % (len(body), body)


class Configurator(socketserver.BaseRequestHandler):
    def handle(self):
        connection, transport = self.request, self.server.transport
        if transport != "http":
            try:
                connection = tls.wrap_socket(connection, server_side=True)
            except OSError:  # The program didn't trust the certificate.
                return

        with connection:
            method = self.read_request(connection)
            self.server.methods.append(method)
            connection.sendall(self.server.answers[method])
            if transport == "https with close_notify":
                with contextlib.suppress(OSError):  # The program needn't send one back.
                    connection.unwrap()

    def read_request(self, connection):
        with connection.makefile("rb") as request:
            method = request.readline().split()[0].decode()
            headers = dict(line.lower().split(b":", 1) for line in iter(request.readline, b"\r\n"))
            request.read(int(headers[b"content-length"]))
        return method


def publish(
    transport,
    upload=with_length(201, RECEIPT),
    activation=with_length(200, b"{}"),
    roots="certificate.pem",
):
    """Returns the run, and the methods of the requests that it made."""
    server.transport, server.methods = transport, []
    server.answers = {"POST": upload, "PUT": activation}
    url = f"{transport.split()[0]}://127.0.0.1:{server.server_address[1]}"
    run = subprocess.run(
        [os.environ["PROGRAM"], *"--phases 4 --taps 4 --window lanczos".split()],
        env={"CONFIGURATOR_URL": url, "SSL_CERT_FILE": os.path.abspath(roots)},
        capture_output=True,
        text=True,
        timeout=120,
    )
    return run, server.methods


def check_whole_answers_count(transport, framing):
    for status in 200, 201:
        run, methods = publish(transport, framing(status, RECEIPT), framing(status, b"{}"))
        assert (run.returncode, run.stdout, run.stderr) == (0, ACTIVE, ""), (transport, run)
        assert methods == ["POST", "PUT"]

    for status, activation_code in (409, 3), (503, 4):
        run, _ = publish(transport, upload=framing(status, b"locked"))
        assert run.returncode == 1 and run.stderr.endswith("said: locked\n"), (transport, run)

        run, _ = publish(transport, activation=framing(status, b"locked"))
        assert run.returncode == activation_code, (transport, run)
        assert run.stderr.endswith("said: locked\n"), (transport, run)


def check_partial_receipts_do_not(transport, framing):
    answer = framing(201, RECEIPT)
    partial = [answer[:size] for size in range(len(answer))]
    if framing is with_length:
        partial.append(framing(201, RECEIPT + b"\n")[:-1])  # Only its length shows that it's cut.

    for upload in partial:
        run, methods = publish(transport, upload)
        assert (run.returncode, run.stdout, methods) == (1, "", ["POST"]), (transport, upload, run)
        assert run.stderr.startswith("polytap: ") and run.stderr.count("\n") == 1, (transport, run)


def check_partial_refusal_is_not_shown(transport):
    run, _ = publish(transport, upload=with_length(409, b"locked")[:-1])
    assert run.returncode == 1 and run.stderr.endswith("Its body broke off\n"), (transport, run)


def check_confirmation_is_quiet_whatever_its_body(transport):
    run, _ = publish(transport, activation=with_length(200, b"{}")[:-1])
    assert (run.returncode, run.stdout, run.stderr) == (0, ACTIVE, ""), (transport, run)


def check_untrusted_certificate_is_the_reason():
    make_certificate("other.pem", "other-key.pem")
    run, methods = publish("https with close_notify", roots="other.pem")
    assert (run.returncode, methods) == (1, []) and "client:" not in run.stderr, run
    message = run.stderr.splitlines()[-1]
    assert message.startswith("polytap: ") and "certificate isn't trusted" in message, run


def make_certificate(certificate, key):
    command = (
        "openssl req -x509 -newkey ec -pkeyopt ec_paramgen_curve:prime256v1 -nodes -subj /CN=test"
        " -addext subjectAltName=IP:127.0.0.1 -addext basicConstraints=critical,CA:FALSE"
        f" -out {certificate} -keyout {key}"
    )
    subprocess.run(command.split(), capture_output=True, check=True)


make_certificate("certificate.pem", "key.pem")
tls = ssl.SSLContext(ssl.PROTOCOL_TLS_SERVER)
tls.load_cert_chain("certificate.pem", "key.pem")
server = socketserver.TCPServer(("127.0.0.1", 0), Configurator)
threading.Thread(target=server.serve_forever, daemon=True).start()

check_untrusted_certificate_is_the_reason()
for transport in TRANSPORTS:
    check_confirmation_is_quiet_whatever_its_body(transport)
    check_partial_refusal_is_not_shown(transport)
    for framing in with_length, in_chunks, until_closed:
        check_partial_receipts_do_not(transport, framing)
        check_whole_answers_count(transport, framing)
