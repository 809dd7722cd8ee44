"""Has Chromium print the built site to PDF, for the scripts beside this file. It isn't a test itself.

A page test can't see pages, but a PDF says which page each link is on, and where. So each word that
a script wants to find is made into a link before it's printed.
"""
import base64, functools, http.server, itertools, json, os, re, shutil, signal
import subprocess, sys, tempfile, threading

PAPERS = {"A4": (8.27, 11.69), "Letter": (8.5, 11)}  # In inches.
MARGIN = 14 / 25.4 * 72  # The page's margin, in a PDF's points.

OPEN_SHEET = """async (backup, choice, linked) => {
  async function find(selector, text = "") {
    for (;;) {
      const found = [...document.querySelectorAll(selector)].find(it => it.textContent.includes(text))
      if (found) return found
      await new Promise(resume => setTimeout(resume, 50))
    }
  }
  ;(await find("[aria-label=More]")).click()
  ;(await find("[role=menuitem]", "Open a backup")).click()
  const input = await find("input[type=file]"), chosen = new DataTransfer()
  chosen.items.add(new File([backup], "backup.json"))
  input.files = chosen.files
  input.dispatchEvent(new Event("change", {bubbles: true}))
  await find("h1", "Sam & Alex")
  ;(await find("[role=tab]", "Print")).click()
  ;(await find(".choice", choice)).click()
  await find(linked)
  for (const it of document.querySelectorAll(linked)) {
    it.replaceChildren(...it.textContent.split(/( )/).map(word => {
      if (word == " ") return word
      const link = Object.assign(document.createElement("a"), {href: `/${word}`, textContent: word})
      link.style.all = "unset"
      return link
    }))
  }
}"""


class Chromium:
    """One tab, driven by the DevTools protocol, which Chromium speaks on descriptors 3 and 4."""

    def __init__(self, profile, address):
        program = os.environ.get("CHROME_PATH") or shutil.which("chromium") or "google-chrome"
        flags = ["--headless", "--no-sandbox", "--remote-debugging-pipe", f"--user-data-dir={profile}"]
        self.process = subprocess.Popen(
            ["sh", "-c", 'exec "$@" 3<&0 4>&1 >/dev/null 2>&1', "sh", program, *flags],
            stdin=subprocess.PIPE, stdout=subprocess.PIPE,
        )
        self.ids, self.unread, self.session = itertools.count(1), b"", {}
        tab = self.call("Target.createTarget", url="about:blank")
        self.session = self.call("Target.attachToTarget", **tab, flatten=True)
        self.call("Page.navigate", url=address)

    def call(self, method, **params):
        number = next(self.ids)
        request = {"id": number, "method": method, "params": params, **self.session}
        self.process.stdin.write(json.dumps(request).encode() + b"\0")
        self.process.stdin.flush()
        while True:
            while b"\0" not in self.unread:
                self.unread += self.process.stdout.read1() or sys.exit("Chromium has stopped")
            text, self.unread = self.unread.split(b"\0", 1)
            reply = json.loads(text)
            if reply.get("id") == number:
                return reply["result"] if "result" in reply else sys.exit(f"{method}: {reply}")

    def close(self):
        self.process.terminate()
        self.process.wait()


def links_in(pdf):
    """Yields each link's word, its page and its box."""
    objects = dict(re.findall(r"(\d+) 0 obj\n(<<.*?)endobj", pdf.decode("latin-1"), re.S))
    for page, body in objects.items():
        if listed := re.search(r"/Type /Page\b.*/Annots \[(.*?)\]", body, re.S):
            for link in (objects[number] for number in re.findall(r"(\d+) 0 R", listed[1])):
                box = [float(edge) for edge in re.search(r"/Rect \[(.*?)\]", link)[1].split()]
                yield re.search(r"/URI \(.*/(\w+)\)", link)[1], page, box


class Site(http.server.SimpleHTTPRequestHandler):
    def log_message(self, *_):
        pass


def print_on_each_paper(backup, choice, linked):
    """Yields each paper and its PDF, with a link for each word that the selector `linked` finds."""
    signal.signal(signal.SIGALRM, lambda *_: sys.exit("it took too long"))
    signal.alarm(240)
    handler = functools.partial(Site, directory=os.environ["SITE"])
    server = http.server.ThreadingHTTPServer(("127.0.0.1", 0), handler)
    threading.Thread(target=server.serve_forever, daemon=True).start()
    with tempfile.TemporaryDirectory(ignore_cleanup_errors=True) as profile:
        chromium = Chromium(profile, f"http://127.0.0.1:{server.server_port}/")
        try:
            script = f"({OPEN_SHEET})(...{json.dumps([json.dumps(backup), choice, linked])})"
            outcome = chromium.call("Runtime.evaluate", expression=script, awaitPromise=True)
            if "exceptionDetails" in outcome:
                sys.exit(outcome["result"]["description"])
            for paper, (width, height) in PAPERS.items():
                pdf = chromium.call("Page.printToPDF", paperWidth=width, paperHeight=height)["data"]
                yield paper, base64.b64decode(pdf)
        finally:
            chromium.close()
