#!/usr/bin/env python3
"""Plays the built program's cartoon in Chromium, and checks the rules on the pixels that it draws."""
import json
import os
import re
import shutil
import struct
import subprocess
import xml.etree.ElementTree as ElementTree
import zlib

WIDTH, HEIGHT, COLUMNS = 360, 285, 8
BLOCK, SIGN, ROOM = "-360 0 720 570", "455 -110 720 570", "-440 -280 1680 945"
CORNER = "350 562 18 14.25"  # so close that each edge of the block is between two pixels
ACTORS = "#hands, #duck, #flattened, #lump, #guest, #scraps, #balloons"
PAPER, FLOOR = (0xFD, 0xF6, 0xE3), (0xE9, 0xDD, 0xC4)

# Each shot is a picture paused at a time, with the camera held still and some things hidden.
PAGE = """<body style="margin:0;display:grid;align-content:start;grid-template-columns:repeat(%d,%dpx)"><script>
for (const [file, time, view, style] of %s) {
  const frame = document.createElement("iframe");
  frame.style = "border:0;width:%dpx;height:%dpx";
  frame.onload = () => {
    const svg = frame.contentDocument.documentElement;
    if (style) {
      for (const camera of svg.querySelectorAll("#camera > g, #camera > g > g"))
        camera.querySelector(":scope > animateTransform")?.remove();
      svg.appendChild(document.createElementNS(svg.namespaceURI, "style")).textContent = style;
    }
    svg.setAttribute("viewBox", view);
    svg.pauseAnimations();
    svg.setCurrentTime(time);
  };
  frame.src = file;
  document.body.append(frame);
}
</script>"""


def read_png(path):
    """Returns the rows of an 8-bit RGB or RGBA image, as lists of (r, g, b)."""
    data, at, packed = open(path, "rb").read(), 8, b""
    width, height, _, kind = struct.unpack(">IIBB", data[16:26])
    while at < len(data):
        size, tag = struct.unpack(">I4s", data[at:at + 8])
        packed += data[at + 8:at + 8 + size] if tag == b"IDAT" else b""
        at += size + 12

    step = {2: 3, 6: 4}[kind]
    raw, stride = zlib.decompress(packed), width * step + 1
    rows, above = [], bytes(stride + step)
    for y in range(height):
        method, row = raw[y * stride], bytearray(step) + raw[y * stride + 1:(y + 1) * stride]
        for x in range(step, len(row) if method else 0):
            left, up, corner = row[x - step], above[x], above[x - step]
            if method == 4:
                guess = min(left, up, corner, key=lambda near: abs(left + up - corner - near))
            else:
                guess = (0, left, up, (left + up) // 2)[method]
            row[x] = (row[x] + guess) % 256
        rows.append(list(zip(row[step::step], row[step + 1::step], row[step + 2::step])))
        above = row
    return rows


def film(shots):
    with open("page.html", "w") as page:
        page.write(PAGE % (COLUMNS, WIDTH, json.dumps(shots), WIDTH, HEIGHT))
    lines = -(-len(shots) // COLUMNS)
    subprocess.run(
        ["chromium", "--headless", "--no-sandbox", "--allow-file-access-from-files",
         "--hide-scrollbars", "--virtual-time-budget=5000", "--user-data-dir=profile",
         f"--window-size={COLUMNS * WIDTH},{lines * HEIGHT + 200}",
         f"--screenshot={os.path.abspath('shots.png')}", os.path.abspath("page.html")],
        check=True, capture_output=True, timeout=300)
    rows = read_png("shots.png")
    corners = [(n % COLUMNS * WIDTH, n // COLUMNS * HEIGHT) for n in range(len(shots))]
    return [[row[x:x + WIDTH] for row in rows[y:y + HEIGHT]] for x, y in corners]


def first_time(animation, value, length):
    at = animation.get("values").split(";").index(value)
    return float(animation.get("keyTimes").split(";")[at]) * length


def pixel_pairs(one, other):
    return (pair for rows in zip(one, other) for pair in zip(*rows))


def are_alike(one, other):
    return max(abs(a - b) for a, b in zip(one, other)) <= 8


def check_stack(inked_blocks, inks, sign):
    """Works out the sign from the inked blocks, wherever no edge blurs the answer."""
    stack = [[PAPER] * WIDTH for _ in range(HEIGHT)]
    blurred = set()
    for block, ink in zip(inked_blocks, inks):
        for y in range(1, HEIGHT - 1):
            for x in range(1, WIDTH - 1):
                around = [p == ink for row in block[y - 1:y + 2] for p in row[x - 1:x + 2]]
                if all(around):
                    stack[y][WIDTH - 1 - x] = ink
                elif any(around) or block[y][x] != FLOOR:
                    blurred.add((WIDTH - 1 - x, y))

    sharp = [(x, y) for y in range(1, HEIGHT - 1) for x in range(1, WIDTH - 1) if (x, y) not in blurred]
    wrong = [(x, y) for x, y in sharp if not are_alike(sign[y][x], stack[y][x])]
    assert not wrong, f"the sign isn't the stacked impressions at {len(wrong)} pixels: {wrong[:5]}"
    assert len(sharp) > WIDTH * HEIGHT / 3, "too little of the sign could be compared"
    assert {stack[y][x] for x, y in sharp} == {PAPER, *inks}


def check_lino_never_returns(silhouettes):
    for number, (earlier, later) in enumerate(zip(silhouettes, silhouettes[1:])):
        back = sum(was[0] > 150 and now[0] < 60 for was, now in pixel_pairs(earlier, later))
        assert back == 0, f"{back} pixels of lino came back after shot {number}"
    first, last = (sum(p[0] < 60 for row in shot for p in row) for shot in (silhouettes[0], silhouettes[-1]))
    assert first == WIDTH * HEIGHT and last < first / 3, "the block should go from whole to mostly carved"


def misplaced(one, other):
    """The pixels of one picture that the other couldn't have if its edges moved by under a pixel."""
    def is_possible(x, y):
        around = [p for row in other[y - 1:y + 2] for p in row[x - 1:x + 2]]
        return all(min(near) - 32 <= level <= max(near) + 32 for level, near in zip(one[y][x], zip(*around)))

    return [(x, y) for y in range(1, HEIGHT - 1) for x in range(1, WIDTH - 1)
            if one[y][x] != other[y][x] and not is_possible(x, y)]


def check_stills(cartoon, times):
    stills = film([(draw(f"at{time}.svg", "--at", f"{time}ms"), 0, ROOM, "") for time in times])
    paused = film([(cartoon, time / 1000, ROOM, "") for time in times])
    for time, still, frame in zip(times, stills, paused):
        wrong = misplaced(still, frame) + misplaced(frame, still)
        assert not wrong, f"--at {time}ms differs from the cartoon at {len(wrong)} pixels: {wrong[:5]}"
    assert all(one != other for one, other in zip(stills, stills[1:])), "the stills should differ"


def draw(file, *options):
    subprocess.run([os.environ["PROGRAM"], "Rosa's Bakery", "--seed", "2", "-o", file, *options], check=True)
    return file


def main():
    if not shutil.which("chromium"):
        open(os.environ["SKIP_FILE"], "w").write("chromium isn't installed")
        return

    cartoon = draw("cartoon.svg")
    svg = ElementTree.parse(cartoon)
    length = int(re.search(r"dur='(\d+)ms'", open(cartoon).read())[1]) / 1000
    coats = svg.findall(".//*[@id='surface']/{*}g/{*}rect")
    inks = [tuple(bytes.fromhex(coat.get("fill")[1:])) for coat in coats]
    rolled = [first_time(coat[0], "-400", length) + 0.05 for coat in coats]
    leap = first_time(svg.find(".//*[@id='guest']/{*}g/{*}animate"), "inline", length)
    renewal = float(coats[0][0].get("keyTimes").split(";")[-2]) * length

    no_actors = ACTORS + " {display: none}"
    bare = no_actors + " #sheet {display: none}"
    shots = film(
        [(cartoon, time, BLOCK, bare) for time in rolled]
        + [(cartoon, leap - 0.1, SIGN, no_actors), (draw("sign.svg", "--sign"), 0, BLOCK, "")]
        + [(cartoon, (renewal - 0.01) * n / 22, BLOCK, bare + " #surface {filter: brightness(0)}")
           for n in range(23)])

    check_stack(shots[:4], inks, shots[4])
    check_stack(shots[:4], inks, shots[5])
    check_lino_never_returns(shots[6:])

    # Chromium smooths edges differently in different parts of its window, so shots that have to
    # match exactly are taken in the same place.
    before, after = (
        film([(cartoon, length + moment, ROOM, ""), (cartoon, renewal + moment, BLOCK, no_actors),
              (cartoon, renewal + moment, CORNER, no_actors)])
        for moment in (-0.002, 0.002))
    assert before[0] == after[0], "the loop has a join"
    assert before[1] == after[1], "the block's swap shows"
    assert before[2] == after[2], "the block's swap shows at its edge"

    # Half of these are in the second time around.
    check_stills(cartoon, [1500 + 19_000 * n for n in range(8)])


main()
