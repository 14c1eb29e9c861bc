#!/usr/bin/env python3
"""Times a large plan on the built page in Chromium, since a page test's clock is simulated.

    stet build && slow/plan_times.py site/tmp/site 280 1000

Each number is how many times over the collection has the sample's files. It fails if a step takes
more than three times as long as a change in the outline.
"""
import functools, http.server, json, os, statistics, subprocess, sys, tempfile, threading, time

MOST_RATIO = 3
TRIES = 3

HELPERS = """
var painted = () => new Promise(done => requestAnimationFrame(() => setTimeout(done)));
var pause = () => new Promise(done => setTimeout(done, 600));
var named = (selector, name) => [...document.querySelectorAll(selector)]
  .find(it => (it.ariaLabel ?? it.textContent).startsWith(name));
var middle_of = async (selector, name) => {
  while (!named(selector, name)) await pause();
  await pause();
  const box = named(selector, name).getBoundingClientRect();
  return { x: box.x + box.width / 2, y: box.y + box.height / 2 };
};
"""


class Browser:
    def __init__(self, profile):
        (their_in, to_them), (from_them, their_out) = os.pipe(), os.pipe()
        self.process = subprocess.Popen(
            ["bash", "-c", f'exec "$@" 3<&{their_in} 4>&{their_out}', "-",
             os.environ.get("CHROME_PATH") or "chromium", "--headless", "--no-sandbox",
             "--remote-debugging-pipe", "--window-size=1440,1000", f"--user-data-dir={profile}"],
            pass_fds=(their_in, their_out), stderr=subprocess.DEVNULL)
        os.close(their_in), os.close(their_out)
        self.to_them, self.from_them = open(to_them, "wb"), from_them
        self.unread, self.count, self.session = b"", 0, {}
        tab = self.call("Target.createTarget", url="about:blank")
        self.session = self.call("Target.attachToTarget", **tab, flatten=True)
        self.call("Page.enable")

    def receive(self, is_wanted):
        while True:
            while b"\0" not in self.unread:
                self.unread += os.read(self.from_them, 1 << 20) or sys.exit("Chromium has gone.")
            text, self.unread = self.unread.split(b"\0", 1)
            if is_wanted(message := json.loads(text)):
                return message

    def call(self, method, **params):
        self.count += 1
        request = {"id": self.count, "method": method, "params": params, **self.session}
        self.to_them.write(json.dumps(request).encode() + b"\0")
        self.to_them.flush()
        return self.receive(lambda it: it.get("id") == self.count)["result"]

    def run(self, code):
        answer = self.call("Runtime.evaluate", expression=code, awaitPromise=True, returnByValue=True)
        assert "exceptionDetails" not in answer, answer
        return answer["result"].get("value")

    def visit(self, url):
        self.call("Page.navigate", url=url)
        self.receive(lambda it: it.get("method") == "Page.loadEventFired")
        self.run(HELPERS)

    def press(self, selector, name):
        """Returns the seconds until the page has drawn what comes of it."""
        middle = self.run(f"middle_of({json.dumps(selector)}, {json.dumps(name)})")
        start = time.monotonic()
        for kind in ["mousePressed", "mouseReleased"]:
            self.call("Input.dispatchMouseEvent", type=kind, button="left", clickCount=1, **middle)
        self.run("painted().then(painted)")
        return time.monotonic() - start

    def waiting(self):
        return int(self.run("document.querySelector('.count').textContent"))


def saved_sample(browser, url):
    browser.visit(url)
    browser.press(".inspector button", "Damaged")
    browser.press(".inspector button", "Intact")
    return json.loads(browser.run("localStorage.collection"))


def repeated(sample, rounds):
    files = []
    for shift in range(0, rounds * len(sample["holdings"]), len(sample["holdings"])):
        for file in json.loads(json.dumps(sample["holdings"])):
            file["id"] += shift
            if "made" in file["origin"]:
                file["origin"]["made"]["source"] += shift
            files.append(file)
    return json.dumps({**sample, "holdings": files}, separators=(",", ":"), ensure_ascii=False)


def time_steps(browser):
    times = {"outline": browser.press(".inspector button", "Damaged")}
    browser.press(".inspector button", "Intact")
    browser.press("[role=tab]", "Formats")
    times["marking"] = browser.press("button", "TIFF is obsolete")
    times["opening"] = browser.press("[role=tab]", "Plan")
    before = browser.waiting()
    times["recording"] = browser.press("button", "Record as done")
    assert browser.waiting() == before - 1
    return times


def is_quick(browser, url, sample, rounds):
    tries = []
    for _ in range(TRIES):
        browser.visit(url + "/icon.svg")
        browser.run(f"void localStorage.setItem('collection', {json.dumps(repeated(sample, rounds))})")
        browser.visit(url)
        tries.append(time_steps(browser))
    times = {step: statistics.median(it[step] for it in tries) for step in tries[0]}
    listed = ", ".join(f"{step} {seconds:.2f} s" for step, seconds in times.items())
    print(f"{rounds * len(sample['holdings']):,} files: {listed}", flush=True)
    return max(times.values()) <= MOST_RATIO * times["outline"]


class Site(http.server.SimpleHTTPRequestHandler):
    def log_message(self, *_):
        pass


def main(site, *sizes):
    server = http.server.HTTPServer(("127.0.0.1", 0), functools.partial(Site, directory=site))
    threading.Thread(target=server.serve_forever, daemon=True).start()
    url = f"http://127.0.0.1:{server.server_port}"
    with tempfile.TemporaryDirectory(ignore_cleanup_errors=True) as profile:
        browser = Browser(profile)
        try:
            sample = saved_sample(browser, url)
            verdicts = [is_quick(browser, url, sample, int(rounds)) for rounds in sizes]
        finally:
            browser.process.terminate()
            browser.process.wait()
    if not all(verdicts):
        sys.exit(f"A step took over {MOST_RATIO} times as long as a change in the outline.")


if __name__ == "__main__":
    main(*sys.argv[1:])
