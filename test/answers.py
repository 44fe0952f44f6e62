#!/usr/bin/env python3
"""Gives the built program, $PROGRAM, answers that end in different ways, over HTTP and HTTPS.

The server writes each answer byte for byte, since an HTTP library would choose the ending itself.
"""
import contextlib
import hashlib
import json
import ssl
import subprocess

from harness import Configurator, run_program

CSV = b"0,16384,0,0\n-1374,14231,3817,-290\n-1024,9216,9216,-1024\n-290,3817,14231,-1374\n"
RECEIPT = json.dumps({"id": "t1", "sha256": hashlib.sha256(CSV).hexdigest()}).encode()
ACTIVE = "Table t1 is active.\n"

# Each way to connect, and to close once the answer is written.
TRANSPORTS = ["http", "https with close_notify", "https without close_notify"]


def until_closed(status, body):
    return b"HTTP/1.1 %d X\r\n\r\n%s" % (status, body)


def with_length(status, body):
    return b"HTTP/1.1 %d X\r\ncontent-length: %d\r\n\r\n%s" % (status, len(body), body)


def in_chunks(status, body):
    head = b"HTTP/1.1 %d X\r\ntransfer-encoding: chunked\r\n\r\n" % status
    return head + b"%x\r\n%s\r\n0\r\n\r\n" % (len(body), body)


def publish(
    transport,
    upload=with_length(201, RECEIPT),
    activation=with_length(200, b"{}"),
    roots="certificate.pem",
):
    class AnswersAndCloses(Configurator):
        def answer_upload(self, request):
            self.answer(request, upload)

        def answer_activation(self, request):
            self.answer(request, activation)

        def answer(self, request, data):
            self.read_body(request)
            self.wfile.write(data)
            self.close_connection = True
            if transport == "https with close_notify":
                with contextlib.suppress(OSError):  # The program needn't send one back.
                    self.connection.unwrap()

    arguments = "--phases 4 --taps 4 --window lanczos"
    if transport == "http":
        return run_program(arguments, AnswersAndCloses)
    return run_program(arguments, AnswersAndCloses, tls=tls, roots=roots)


def check_whole_answers_count(transport, framing):
    for status in 200, 201:
        run = publish(transport, framing(status, RECEIPT), framing(status, b"{}"))
        assert run.outcome() == (0, ACTIVE, ""), (transport, run)
        assert run.methods() == ["POST", "PUT"]

    for status, activation_code in (409, 3), (503, 4):
        run = publish(transport, upload=framing(status, b"locked"))
        assert run.exit_code == 1 and run.stderr.endswith("said: locked\n"), (transport, run)

        run = publish(transport, activation=framing(status, b"locked"))
        assert run.exit_code == activation_code, (transport, run)
        assert run.stderr.endswith("said: locked\n"), (transport, run)


def check_partial_receipts_do_not(transport, framing):
    answer = framing(201, RECEIPT)
    partial = [answer[:size] for size in range(len(answer))]
    if framing is with_length:
        partial.append(framing(201, RECEIPT + b"\n")[:-1])  # Only its length shows that it's cut.

    for upload in partial:
        run = publish(transport, upload)
        assert (run.exit_code, run.stdout) == (1, ""), (transport, upload, run)
        assert run.methods() == ["POST"], (transport, upload, run)
        assert run.stderr.startswith("polytap: ") and run.stderr.count("\n") == 1, (transport, run)


def check_partial_refusal_is_not_shown(transport):
    run = publish(transport, upload=with_length(409, b"locked")[:-1])
    assert run.exit_code == 1 and run.stderr.endswith("Its body broke off\n"), (transport, run)


def check_confirmation_is_quiet_whatever_its_body(transport):
    run = publish(transport, activation=with_length(200, b"{}")[:-1])
    assert run.outcome() == (0, ACTIVE, ""), (transport, run)


def check_untrusted_certificate_is_the_reason():
    make_certificate("other.pem", "other-key.pem")
    run = publish("https with close_notify", roots="other.pem")
    assert (run.exit_code, run.methods()) == (1, []) and "client:" not in run.stderr, run
    message = run.stderr.splitlines()[-1]
    assert message.startswith("polytap: ") and "certificate isn't trusted" in message, run


def make_certificate(certificate, key):
    command = (
        "openssl req -x509 -newkey ec -pkeyopt ec_paramgen_curve:prime256v1 -nodes -subj /CN=test"
        " -addext subjectAltName=IP:127.0.0.1 -addext basicConstraints=critical,CA:FALSE"
        f" -out {certificate} -keyout {key}"
    )
    subprocess.run(command.split(), capture_output=True, check=True)


make_certificate("certificate.pem", "key.pem")
tls = ssl.SSLContext(ssl.PROTOCOL_TLS_SERVER)
tls.load_cert_chain("certificate.pem", "key.pem")

check_untrusted_certificate_is_the_reason()
for transport in TRANSPORTS:
    check_confirmation_is_quiet_whatever_its_body(transport)
    check_partial_refusal_is_not_shown(transport)
    for framing in with_length, in_chunks, until_closed:
        check_partial_receipts_do_not(transport, framing)
        check_whole_answers_count(transport, framing)
