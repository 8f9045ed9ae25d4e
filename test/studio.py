"""Opens the built page in Chromium with a script added, and takes in what that script sends back."""
import http.server
import json
import os
import pathlib
import queue
import shutil
import signal
import subprocess
import tempfile
import threading

SITE = pathlib.Path(os.environ["SITE"])


class Studio(http.server.SimpleHTTPRequestHandler):
    """Serves the site with the script added, and takes in its report."""

    def __init__(self, *args):
        super().__init__(*args, directory=SITE)

    def do_GET(self):
        if self.path == "/":
            page = (SITE / "index.html").read_text("utf-8")
            self.reply("text/html", page.replace("</head>", '<script src="/added.js"></script></head>'))
        elif self.path == "/added.js":
            self.reply("text/javascript", self.server.added)
        else:
            super().do_GET()

    def do_POST(self):
        body = self.rfile.read(int(self.headers["content-length"]))
        self.reply("text/plain", "")
        self.server.posts.put((self.path, body))

    def reply(self, kind, text):
        self.send_response(200)
        self.send_header("content-type", f"{kind}; charset=utf-8")
        self.end_headers()
        self.wfile.write(text.encode())

    def log_message(self, *args):
        pass


def start_chromium(profile, address):
    names = [os.environ.get("CHROME_PATH", "chromium"), "chromium-browser", "google-chrome"]
    program = next(filter(shutil.which, names), names[0])
    flags = ["--headless", "--disable-gpu", "--disable-background-networking", f"--user-data-dir={profile}"]
    flags.append("--autoplay-policy=no-user-gesture-required")
    if os.environ.get("STET_NO_BROWSER_SANDBOX") == "1":
        flags.append("--no-sandbox")
    return subprocess.Popen(
        [program, *flags, address],
        env={**os.environ, "TMPDIR": profile},
        stdout=subprocess.DEVNULL,
        stderr=subprocess.DEVNULL,
        start_new_session=True,
    )


def run(script, scene):
    """Runs a script from this folder after `scene` and common.js, and returns the bytes of its report."""
    sources = [pathlib.Path(__file__).with_name(name).read_text("utf-8") for name in ("common.js", script)]
    server = http.server.ThreadingHTTPServer(("127.0.0.1", 0), Studio)
    server.added = "\n".join([f"const scene = {json.dumps(scene)}", *sources])
    server.posts = queue.Queue()
    threading.Thread(target=server.serve_forever, args=[0.05], daemon=True).start()
    with server, tempfile.TemporaryDirectory(ignore_cleanup_errors=True) as profile:
        browser = start_chromium(profile, f"http://127.0.0.1:{server.server_port}/")
        try:
            address, body = server.posts.get(timeout=90)
        except queue.Empty:
            address, body = "/error", b"Chromium sent nothing"
        finally:
            os.killpg(browser.pid, signal.SIGKILL)
            browser.wait()
            server.shutdown()

    assert address != "/error", body.decode()
    return body
