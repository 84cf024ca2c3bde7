#!/usr/bin/env python3
"""A trackpad's pinch mustn't magnify the page, but Ctrl and the wheel are the browser's own zoom.

A test's tab has no trackpad, so this drives the built site in a plain Chromium.
"""
import functools, http.server, json, os, signal, subprocess, tempfile, threading, time

signal.alarm(180)
files = functools.partial(http.server.SimpleHTTPRequestHandler, directory=os.environ["SITE"])
server = http.server.ThreadingHTTPServer(("127.0.0.1", 0), files)
threading.Thread(target=server.serve_forever, daemon=True).start()

# Chromium takes commands on descriptor 3, answers on 4, and quits when they close.
profile = tempfile.TemporaryDirectory(ignore_cleanup_errors=True)
program = os.environ.get("CHROME") or os.environ.get("CHROME_PATH") or "chromium"
flags = ["--headless", "--remote-debugging-pipe", f"--user-data-dir={profile.name}"]
flags += ["--no-sandbox"] if os.getuid() == 0 else []
browser = subprocess.Popen(
    ["sh", "-c", 'exec "$@" 3<&0 4>&1 </dev/null >&2', "sh", program, *flags],
    stdin=subprocess.PIPE, stdout=subprocess.PIPE, text=True,
)
session = {}


def call(method, **params):
    browser.stdin.write(json.dumps({"id": 1, "method": method, "params": params, **session}) + "\0")
    browser.stdin.flush()
    while True:
        reply = json.loads("".join(iter(lambda: browser.stdout.read(1) or "\0", "\0")))
        if "id" in reply:
            assert "result" in reply, reply
            return reply["result"]


def ask(expression):
    return call("Runtime.evaluate", expression=expression, returnByValue=True)["result"].get("value")


def wait_for(expression):
    while (answer := ask(expression)) is None:
        time.sleep(0.1)
    return answer


def expect_no_magnifying(x, y):
    call("Input.synthesizePinchGesture", x=x, y=y, scaleFactor=2, gestureSourceType="mouse")
    assert ask("visualViewport.scale") == 1, f"a pinch at ({x}, {y}) magnified the page"


tab = call("Target.createTarget", url=f"http://127.0.0.1:{server.server_port}/?night=3")
session = call("Target.attachToTarget", targetId=tab["targetId"], flatten=True)
call("Emulation.setDeviceMetricsOverride", width=1248, height=896, deviceScaleFactor=1, mobile=False)
read = "[...document.querySelectorAll('button')].find(button => button.textContent == 'Read')"
box = wait_for(f"{read}?.getBoundingClientRect().toJSON()")
x, y = box["x"] + 9, box["y"] + 9

# These are on the picture and a button, and then on the panel too.
expect_no_magnifying(300, 300)
expect_no_magnifying(x, y)
ask(f"{read}.click()")
wait_for("document.querySelector('.reading')?.tagName")
expect_no_magnifying(x, y)
expect_no_magnifying(1050, 400)

ask("addEventListener('wheel', event => window.was_taken = event.defaultPrevented)")
for ctrl in [0, 2]:
    ask("delete window.was_taken")
    if ctrl:
        call("Input.dispatchKeyEvent", type="rawKeyDown", key="Control", modifiers=ctrl)
    call("Input.dispatchMouseEvent", type="mouseWheel", x=x, y=y, deltaX=0, deltaY=9, modifiers=ctrl)
    assert not wait_for("window.was_taken"), "the page took the wheel from the browser"

# Ctrl has come up in another window.
call("Input.dispatchMouseEvent", type="mouseMoved", x=1040, y=400)
expect_no_magnifying(1040, 400)

browser.stdin.close()
browser.wait()
