"""Runs the small caller against real sockets on the loopback address."""
import itertools
import re
import select
import socket
import subprocess
import threading
import unittest
from concurrent.futures import ThreadPoolExecutor


class CallerTest(unittest.TestCase):
    def connect(self, arguments, status, max_files=None, program="dist/connect"):
        """Returns the steps that it prints, and the time of each."""
        limit = ["sh", "-c", f'ulimit -n {max_files} && exec "$@"', "sh"] if max_files else []
        done = subprocess.run([*limit, program, *arguments.split()], capture_output=True, text=True, timeout=40)
        self.assertEqual(done.returncode, status, done.stdout + done.stderr)
        lines = [line.rpartition(" ms ") for line in done.stdout.splitlines()]
        return [step.strip() for _, _, step in lines], [int(time) for time, _, _ in lines if time]


class ConnectTest(CallerTest):
    def bound(self, host="127.0.0.1", port=0):
        """A socket that refuses connections until it listens."""
        server = self.enterContext(socket.socket())
        server.bind((host, port))
        return server, server.getsockname()[1]

    def listening(self, host="127.0.0.1", port=0):
        server, port = self.bound(host, port)
        server.listen()
        return server, port

    def unreachable(self):
        """A port that drops packets, since its queue of connections is full."""
        server, port = self.bound()
        server.listen(0)
        self.enterContext(socket.create_connection(("127.0.0.1", port)))
        select.select([server], [], [], 10)
        return port

    def proxy(self, reply):
        """Answers one CONNECT. Returns its port, and a list that gets the request."""
        server, port = self.listening()
        server.settimeout(20)
        asked = []

        def serve():
            with server.accept()[0] as client:
                asked.append(client.recv(4096).decode())
                client.sendall(reply)

        threading.Thread(target=serve, daemon=True).start()
        return port, asked

    def test_an_unreachable_first_address(self):
        port = self.unreachable()
        self.listening("127.0.0.2", port)
        steps, times = self.connect(f"--address 127.0.0.1 --address 127.0.0.2 app.test {port}", 0)
        self.assertEqual(steps, [
            "look up app.test (IPv6)", "look up app.test (IPv4)",
            f"dial 127.0.0.1:{port}", f"dial 127.0.0.2:{port}",
            f"close 127.0.0.1:{port}", f"won 127.0.0.2:{port}",
        ])
        self.assertGreaterEqual(times[3], 250)

    def test_an_unreachable_server_falls_back_to_a_proxy(self):
        port = self.unreachable()
        proxy, asked = self.proxy(b"HTTP/1.1 200 OK\r\n\r\n")
        steps, times = self.connect(f"--proxy 127.0.0.1 {proxy} --address 127.0.0.1 app.test {port}", 0)
        self.assertEqual(steps, [
            "look up app.test (IPv6)", "look up app.test (IPv4)",
            f"dial 127.0.0.1:{port}", f"dial 127.0.0.1:{proxy} (proxy)",
            f"close 127.0.0.1:{port}", f"won 127.0.0.1:{proxy} (proxy)",
        ])
        self.assertGreaterEqual(times[3], 2000)
        self.assertEqual(asked, [f"CONNECT app.test:{port} HTTP/1.1\r\nHost: app.test:{port}\r\n\r\n"])

    def test_a_proxy_is_asked_for_an_ipv6_address_in_brackets(self):
        proxy, asked = self.proxy(b"HTTP/1.1 200 OK\r\n\r\n")
        self.connect(f"--proxy-only --proxy 127.0.0.1 {proxy} 2001:db8::1 443", 0)
        self.assertEqual(asked, ["CONNECT [2001:db8::1]:443 HTTP/1.1\r\nHost: [2001:db8::1]:443\r\n\r\n"])

    def test_a_local_server_that_refuses_spares_the_proxy(self):
        _, closed = self.bound()
        proxy, port = self.listening()
        lookups = ["look up localhost (IPv6)", "look up localhost (IPv4)"]
        for server, first_steps in [("127.0.0.1", []), ("--address 127.0.0.1 localhost", lookups)]:
            with self.subTest(server=server):
                steps, _ = self.connect(f"--proxy 127.0.0.1 {port} {server} {closed}", 1)
                self.assertEqual(steps, [
                    *first_steps, f"dial 127.0.0.1:{closed}", f"close 127.0.0.1:{closed}",
                    "failed: no route works", f"127.0.0.1:{closed}: Connection refused",
                ])
        self.assertEqual(select.select([proxy], [], [], 0)[0], [])

    def test_a_proxy_only_failure_lists_its_attempts_and_spares_the_server(self):
        server, port = self.listening()
        _, closed = self.bound()
        rude, _ = self.proxy(b"HTTP/1.1 403 Forbidden\r\n\r\n")
        steps, _ = self.connect(f"--proxy-only --proxy 127.0.0.1 {closed} --proxy 127.0.0.1 {rude} 127.0.0.1 {port}", 1)
        self.assertEqual(steps, [
            f"dial 127.0.0.1:{closed} (proxy)", f"close 127.0.0.1:{closed} (proxy)",
            f"dial 127.0.0.1:{rude} (proxy)", f"close 127.0.0.1:{rude} (proxy)",
            "failed: no route works",
            f"127.0.0.1:{closed} (proxy): Connection refused", f"127.0.0.1:{rude} (proxy): HTTP status 403",
        ])
        self.assertEqual(select.select([server], [], [], 0)[0], [])

    def test_more_refused_addresses_than_it_may_have_files(self):
        _, port = self.listening()
        refusing = " ".join(f"--address 127.0.1.{n}" for n in range(1, 41))
        steps, _ = self.connect(f"{refusing} --address 127.0.0.1 app.test {port}", 0, max_files=32)
        self.assertEqual(steps[-1], f"won 127.0.0.1:{port}")

    def test_closed_attempts_cost_no_files(self):
        """However many have lost, and by whichever way, a failure lists them all."""
        _, closed = self.bound()
        for addresses, proxies in itertools.product([1, 15, 16], [0, 7, 16]):
            with self.subTest(addresses=addresses, proxies=proxies):
                found = "".join(f"--address 127.0.1.{n} " for n in range(1, addresses + 1))
                spares = f"--proxy 127.0.0.1 {closed} " * proxies
                steps, _ = self.connect(f"{found}{spares} app.test {closed}", 1, max_files=16)
                self.assertEqual(sum(step.endswith(": Connection refused") for step in steps), addresses + proxies)

    def test_a_blocked_name_has_no_usable_address(self):
        steps, _ = self.connect("--address 0.0.0.0 a.test 9", 1)
        self.assertEqual(steps[2:], [
            "failed: no route works",
            "IPv6 lookup of the server: no usable address", "IPv4 lookup of the server: no usable address",
        ])

    def test_a_silent_resolver_gives_no_answer(self):
        steps, times = self.connect("a.test 9", 1, program="dist/connect_with_fakes")
        self.assertEqual(steps[2:], [
            "failed: no route works", "IPv6 lookup of the server: no answer", "IPv4 lookup of the server: no answer",
        ])
        self.assertGreaterEqual(times[2], 8000)

    def test_a_name_that_was_dialed_lists_only_its_attempt(self):
        _, closed = self.bound()
        steps, _ = self.connect(f"--address 127.0.0.1 a.test {closed}", 1)
        self.assertEqual(steps[4:], ["failed: no route works", f"127.0.0.1:{closed}: Connection refused"])

    def test_every_way_that_fails_has_a_reason(self):
        """Whatever its two lookups do, a way lists an attempt or both lookups."""
        _, closed = self.bound()
        reasons = {"silent": "no answer", "blocked": "no usable address", "missing": "Name or service not known"}

        def check(names):
            server, *proxies = [f"{six}.{four}.test" for six, four in names]
            arguments = "".join(f"--proxy {proxy} {closed} " for proxy in proxies) + f"{server} {closed}"
            steps, _ = self.connect(arguments, 1, program="dist/connect_with_fakes")
            lookups, attempts = [], []
            for way, fates in enumerate(names):
                if "found" in fates:
                    attempts.append(f"127.0.0.1:{closed}{' (proxy)' if way else ''}: Connection refused")
                for family, fate in zip(["IPv6", "IPv4"], fates):
                    if fate == "found" or (fate == "blocked" and "found" in fates): continue
                    lookups.append(f"{family} lookup of {'a proxy' if way else 'the server'}: {reasons[fate]}")
            listed = steps[steps.index("failed: no route works") + 1:]
            self.assertEqual(listed, lookups + attempts, arguments)

        # Each pair of fates is the server's, the first proxy's and the second's, beside ways that dial or don't.
        pairs = list(itertools.product(["found", *reasons], repeat=2))
        others = [("found", "found"), ("blocked", "blocked")]
        cases = [[other] * way + [pair] + [other] * (2 - way) for pair in pairs for other in others for way in range(3)]
        with ThreadPoolExecutor(len(cases)) as pool:
            list(pool.map(check, cases))

    def ask_proxy(self, reply, status):
        """Returns what the caller makes of a proxy that gives this reply."""
        proxy, _ = self.proxy(reply.encode())
        steps, _ = self.connect(f"--proxy-only --proxy 127.0.0.1 {proxy} app.test 443", status)
        return steps[-1].replace(f"127.0.0.1:{proxy} (proxy)", "proxy")

    def test_an_interim_reply_is_not_a_refusal(self):
        self.assertEqual(self.ask_proxy("HTTP/1.1 100 Continue\r\n\r\nHTTP/1.1 200 OK\r\n\r\n", 0), "won proxy")

    def test_a_status_has_three_digits(self):
        self.assertEqual(self.ask_proxy("HTTP/1.1 2000 What\r\n\r\n", 1), "proxy: no HTTP reply")

    def test_only_a_final_2xx_status_opens_a_tunnel(self):
        interims = ["", "HTTP/1.1 100 Continue\r\n\r\n", "HTTP/1.1 103 Hints\r\nLink: <a>\r\n\r\n" * 2]
        codes = ["200", "299", "101", "300", "407", "503", "20", "020", "2000", "200x", "+20", "-20", ""]
        for interim, code, reason in itertools.product(interims, codes, ["", " Why\r\nVia: 200"]):
            with self.subTest(interim=interim, code=code, reason=reason):
                if re.fullmatch("2[0-9][0-9]", code): status, outcome = 0, "won proxy"
                elif re.fullmatch("[1-5][0-9][0-9]", code): status, outcome = 1, f"proxy: HTTP status {code}"
                else: status, outcome = 1, "proxy: no HTTP reply"
                self.assertEqual(self.ask_proxy(f"{interim}HTTP/1.1 {code}{reason}\r\n\r\n", status), outcome)

    def test_a_reply_needs_crlf_line_ends(self):
        self.assertEqual(self.ask_proxy("HTTP/1.1 200 OK\n\n", 1), "proxy: no HTTP reply")

    def test_a_reply_has_to_fit_in_about_4_kb(self):
        for size, status, outcome in [(4094, 0, "won proxy"), (4095, 1, "proxy: no HTTP reply")]:
            reply = "HTTP/1.1 200 OK\r\nVia: ".ljust(size - 4, "x") + "\r\n\r\n"
            self.assertEqual(self.ask_proxy(reply, status), outcome)

    def test_bad_arguments(self):
        for arguments in ["", "app.test", "app.test 65536", "--proxy app.test 80", "--proxy-only app.test 80"]:
            self.assertEqual(self.connect(arguments, 2), ([], []))

    def test_a_bad_request_is_explained(self):
        for arguments, complaint in [
            ("127.1 9", "that isn't a host"),
            ("--proxy [::1] 3128 a.test 9", "that isn't a host"),
            ("--proxy-only 127.1 9", "that isn't a host"),
            ("--proxy-only a.test 9", "--proxy-only needs a --proxy"),
        ]:
            with self.subTest(arguments=arguments):
                done = subprocess.run(["dist/connect", *arguments.split()], capture_output=True, text=True, timeout=40)
                self.assertEqual((done.returncode, done.stdout, done.stderr), (2, "", complaint + "\n"))


class DeadlineTest(CallerTest):
    def test_a_race_that_runs_out_of_time_does_not_blame_an_answer(self):
        # The twelfth proxy is looked up at 24 s, so it's still awaited at the deadline.
        steps, _ = self.connect("--proxy silent.silent.test 9 " * 12 + "blocked.silent.test 9", 1,
                                program="dist/connect_with_fakes")
        self.assertEqual(steps[26:], [
            "failed: out of time", "IPv4 lookup of the server: no answer",
            *["IPv6 lookup of a proxy: no answer", "IPv4 lookup of a proxy: no answer"] * 12,
        ])


unittest.main()
