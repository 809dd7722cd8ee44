#!/usr/bin/env python3
"""Prints a large wedding's caterer's sheet to PDF, and checks where its pages break.

A page test can't see pages. So this has Chromium print the built site, after making a link of each
table's name, guest's name and word of a note. A PDF says which page each link is on, and where.
"""
import base64, collections, functools, http.server, itertools, json, os, re, shutil, signal
import subprocess, sys, tempfile, threading

PAPERS = {"A4": (8.27, 11.69), "Letter": (8.5, 11)}  # In inches.
MARGIN = 14 / 25.4 * 72  # The page's margin, in a PDF's points.
SHAPES = ["round", "across", "down", "top"]
CHAIRS = [30] * 4 + [1, 8, 10, 12, 17] * 8  # 504 in all.
TOO_TALL = 10  # The table where a note is longer than a page.
UNSEATED = 60

OPEN_SHEET = """async (backup, choice, linked) => {
  async function find(selector, text = "") {
    for (;;) {
      const found = [...document.querySelectorAll(selector)].find(it => it.textContent.includes(text))
      if (found) return found
      await new Promise(resume => setTimeout(resume, 50))
    }
  }
  ;(await find("[aria-label=More]")).click()
  ;(await find("[role=menuitem]", "Open a backup")).click()
  const input = await find("input[type=file]"), chosen = new DataTransfer()
  chosen.items.add(new File([backup], "backup.json"))
  input.files = chosen.files
  input.dispatchEvent(new Event("change", {bubbles: true}))
  await find("h1", "Sam & Alex")
  ;(await find("[role=tab]", "Print")).click()
  ;(await find(".choice", choice)).click()
  await find(linked)
  for (const it of document.querySelectorAll(linked)) {
    it.replaceChildren(...it.textContent.split(/( )/).map(word => {
      if (word == " ") return word
      const link = Object.assign(document.createElement("a"), {href: `/${word}`, textContent: word})
      link.style.all = "unset"
      return link
    }))
  }
}"""


def wedding():
    """Returns a backup, and the words that must be printed. Each begins with its table's name."""
    ids, guests, tables, seats, words = itertools.count(2), [], [], [], []
    for number, chairs in enumerate(CHAIRS + [UNSEATED]):
        name, table = f"T{number}", next(ids)
        is_table = number < len(CHAIRS)
        if is_table:
            place = {"x": number % 7 * 1400 - 4500, "y": number // 7 * 1400 - 4500}
            tables.append([table, {"name": name, "shape": SHAPES[number % 4], "chairs": chairs, **place}])
            words.append(name)
        for chair in range(chairs):
            length = 1500 if (number, chair) == (TOO_TALL, 1) else 2 if chair % 7 == 0 else 0
            own = [f"{name}_{chair}"] + [f"{name}_{chair}_{at}" for at in range(length)]
            words += own
            guest = next(ids)
            details = {"first_name": own[0], "dish": 1, "dietary_note": " ".join(own[1:])}
            guests.append([guest, {"household": table, **details}])
            if is_table:
                seats.append([guest, {"table": table, "chair": chair}])
    plan = {"guests": guests, "tables": tables, "seats": seats, "menu": [[1, {"name": "Beef"}]]}
    return {"wedding": {"couple": "Sam & Alex", "plan": {**plan, "next_id": next(ids)}}}, words


class Chromium:
    """One tab, driven by the DevTools protocol, which Chromium speaks on descriptors 3 and 4."""

    def __init__(self, profile, address):
        program = os.environ.get("CHROME_PATH") or shutil.which("chromium") or "google-chrome"
        flags = ["--headless", "--no-sandbox", "--remote-debugging-pipe", f"--user-data-dir={profile}"]
        self.process = subprocess.Popen(
            ["sh", "-c", 'exec "$@" 3<&0 4>&1 >/dev/null 2>&1', "sh", program, *flags],
            stdin=subprocess.PIPE, stdout=subprocess.PIPE,
        )
        self.ids, self.unread, self.session = itertools.count(1), b"", {}
        tab = self.call("Target.createTarget", url="about:blank")
        self.session = self.call("Target.attachToTarget", **tab, flatten=True)
        self.call("Page.navigate", url=address)

    def call(self, method, **params):
        number = next(self.ids)
        request = {"id": number, "method": method, "params": params, **self.session}
        self.process.stdin.write(json.dumps(request).encode() + b"\0")
        self.process.stdin.flush()
        while True:
            while b"\0" not in self.unread:
                self.unread += self.process.stdout.read1() or sys.exit("Chromium has stopped")
            text, self.unread = self.unread.split(b"\0", 1)
            reply = json.loads(text)
            if reply.get("id") == number:
                return reply["result"] if "result" in reply else sys.exit(f"{method}: {reply}")

    def close(self):
        self.process.terminate()
        self.process.wait()


def links_in(pdf):
    """Yields each link's word, its page and its box."""
    objects = dict(re.findall(r"(\d+) 0 obj\n(<<.*?)endobj", pdf.decode("latin-1"), re.S))
    for page, body in objects.items():
        if listed := re.search(r"/Type /Page\b.*/Annots \[(.*?)\]", body, re.S):
            for link in (objects[number] for number in re.findall(r"(\d+) 0 R", listed[1])):
                box = [float(edge) for edge in re.search(r"/Rect \[(.*?)\]", link)[1].split()]
                yield re.search(r"/URI \(.*/(\w+)\)", link)[1], page, box


def faults(pdf, words, paper):
    width, height = (inches * 72 for inches in PAPERS[paper])
    printed, pages = collections.Counter(), collections.defaultdict(set)
    for word, page, (left, bottom, right, top) in links_in(pdf):
        printed[word] += 1
        pages[word.split("_")[0]].add(page)
        if min(left, bottom, width - right, height - top) < MARGIN - 2:
            yield f"{word} is outside the margins on {paper}"
    yield from (f"{word} is printed {printed[word]} times on {paper}" for word in words if printed[word] != 1)
    for number in range(len(CHAIRS)):
        if (len(pages[f"T{number}"]) > 1) != (number == TOO_TALL):
            yield f"T{number} is on {len(pages[f'T{number}'])} pages of {paper}"


class Site(http.server.SimpleHTTPRequestHandler):
    def log_message(self, *_):
        pass


def print_on_each_paper(backup, choice, linked):
    """Yields each paper and its PDF, with a link for each word that the selector `linked` finds."""
    signal.signal(signal.SIGALRM, lambda *_: sys.exit("it took too long"))
    signal.alarm(240)
    handler = functools.partial(Site, directory=os.environ["SITE"])
    server = http.server.ThreadingHTTPServer(("127.0.0.1", 0), handler)
    threading.Thread(target=server.serve_forever, daemon=True).start()
    with tempfile.TemporaryDirectory(ignore_cleanup_errors=True) as profile:
        chromium = Chromium(profile, f"http://127.0.0.1:{server.server_port}/")
        try:
            script = f"({OPEN_SHEET})(...{json.dumps([json.dumps(backup), choice, linked])})"
            outcome = chromium.call("Runtime.evaluate", expression=script, awaitPromise=True)
            if "exceptionDetails" in outcome:
                sys.exit(outcome["result"]["description"])
            for paper, (width, height) in PAPERS.items():
                pdf = chromium.call("Page.printToPDF", paperWidth=width, paperHeight=height)["data"]
                yield paper, base64.b64decode(pdf)
        finally:
            chromium.close()


def main():
    backup, words = wedding()
    for paper, pdf in print_on_each_paper(backup, "Caterer's sheet", ".on-paper :is(.title, .who, .diet)"):
        yield from faults(pdf, words, paper)


if __name__ == "__main__":
    sys.exit("\n".join(list(main())[:20]) or 0)
