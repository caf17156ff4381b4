#!/usr/bin/env python3
"""Runs the built program, with its real vector instructions, against a plain version in Python."""
import functools
import itertools
import math
import os
import random
import re
import shutil
import struct
import subprocess
import textwrap
import zlib
from fractions import Fraction
from pathlib import Path

PROJECT = Path(__file__).resolve().parent.parent
MANGO, LEAF, WHITE, BLACK = bytes([220, 50, 40]), bytes([40, 140, 50]), b"\xff" * 3, b"\0" * 3
CREAM, SOOT = bytes([215, 205, 175]), bytes([40, 35, 40])
ADAM7 = [(0, 0, 8, 8), (4, 0, 8, 8), (0, 4, 4, 8), (2, 0, 4, 4), (0, 2, 2, 4), (1, 0, 2, 2),
         (0, 1, 1, 2)]


def run(*arguments):
    done = subprocess.run([os.environ["PROGRAM"], *arguments], capture_output=True, text=True)
    assert done.returncode == 0, done
    return done.stdout


def refusal(*arguments):
    done = subprocess.run([os.environ["PROGRAM"], *arguments], capture_output=True, text=True,
                          timeout=30)
    assert (done.returncode, done.stdout) == (1, ""), done
    return done.stderr


def in_the_way(name):
    return f"graybook: {name} isn't a gray picture, so move it or choose another folder for --out\n"


def overwritten(name):
    return f"graybook: {name} would be overwritten, so choose another folder for --out\n"


def write_ppm(name, width, height, rgb):
    Path(name).write_bytes(b"P6 %d %d 255\n" % (width, height) + rgb)


def weights_in(report):
    return [round(float(share) * 2.56) for share in re.findall(r"([\d.]+)%", report)[:3]]


def saving_in(report, wanted):
    lowered = re.search(r"lowered from \d+ to (\d+)", report)
    return int(lowered[1]) if lowered else wanted


def lightened(gray, saving):
    return gray + 10 * saving * gray * (255 - gray) ** 2 // 2**23


def copied(gray, darkening):
    return gray - 10 * darkening * gray * (255 - gray) // 2**16


def cleaned(value, bottom, top):
    stretched = Fraction(255 * (value - bottom), top - bottom)
    return min(max(math.floor(stretched + Fraction(1, 2)), 0), 255)


def chunk(kind, body):
    return struct.pack(">I", len(body)) + kind + body + struct.pack(">I", zlib.crc32(kind + body))


def write_png(name, width, height, data, color_type=2, is_interlaced=False):
    header = struct.pack(">IIBBBBB", width, height, 8, color_type, 0, 0, is_interlaced)
    Path(name).write_bytes(b"\x89PNG\r\n\x1a\n" + chunk(b"IHDR", header)
                           + chunk(b"IDAT", zlib.compress(data)) + chunk(b"IEND", b""))


def filtered(kind, row, above, pixel_size=3):
    out, before = bytearray([kind]), bytes(pixel_size)
    for byte, left, up, corner in zip(row, before + row, above, before + above):
        paeth = min(left, up, corner, key=lambda guess: abs(left + up - corner - guess))
        out.append((byte - [0, left, up, (left + up) // 2, paeth][kind]) % 256)
    return out


def the_readme_examples_run_as_shown():
    shutil.copytree(PROJECT / "sample", "sample")
    for command in ["sample/*.png --out tmp/gray",
                    "sample/*.png --out tmp/lifted --darkest 128",
                    "sample/scan/*.png --out tmp/clean --paper auto --print auto"]:
        pattern, *options = command.split()
        report = run(*sorted(map(str, Path().glob(pattern))), *options)
        shown = textwrap.indent(f"$ tmp/graybook {command}\n{report}", "    ")
        assert shown in (PROJECT / "README.md").read_text(), report


def check_every_color(options="", saving=15, darkening=15, darkest=0, bottoms=(0, 0, 0),
                      tops=(255, 255, 255), with_mangoes=True):
    """Converts a page that has each color once, and compares its grays and its toner with the plain
    ones. `options` should lead to the cleaning in `bottoms` and `tops`. Returns the report."""
    rgb = bytearray(3 << 24)
    rgb[0::3] = b"".join(bytes([red]) * 65536 for red in range(256))
    rgb[1::3] = b"".join(bytes([green]) * 256 for green in range(256)) * 256
    rgb[2::3] = bytes(range(256)) * 65536
    write_ppm("all.ppm", 4096, 4096, rgb)
    pages = ["all.ppm"]
    if with_mangoes:
        # Ordinary brightness loses these, which leaves room for cleaning or lifting to lose others.
        write_ppm("mangoes.ppm", 2, 50_000, (MANGO + LEAF) * 50_000)
        pages.append("mangoes.ppm")
    report = run(*pages, "-o", "out", "--format", "pgm", f"--saving={saving}",
                 f"--darkening={darkening}", f"--darkest={darkest}", *options.split())

    reds, greens, blues = [[weight * cleaned(value, bottom, top) for value in range(256)]
                           for weight, bottom, top in zip(weights_in(report), bottoms, tops)]
    saving = saving_in(report, saving)
    by_sum = [max(lightened((total + 128) // 256, saving), darkest)
              for total in range(255 * 256 + 1)]
    row_for = functools.cache(lambda start: bytes([by_sum[start + blue] for blue in blues]))
    expected = bytearray().join(row_for(red + green) for red in reds for green in greens)
    for red, green, blue in itertools.product(*[range(bottom + 1) for bottom in bottoms]):
        expected[red << 16 | green << 8 | blue] = 0  # Print isn't lifted.
    assert Path("out/all.pgm").read_bytes() == b"P5\n4096 4096\n255\n" + expected

    ink = sum(expected.translate(bytes(255 - copied(gray, darkening) for gray in range(256))))
    assert f" {100 * ink / (255 << 24):.1f}% (ordinary" in report, report
    return report


def every_color_gets_the_plain_gray():
    for strength in [0, 15, 25]:
        check_every_color(saving=strength, darkening=strength, with_mangoes=False)


def every_color_is_cleaned_as_in_the_plain_version():
    # With each color there once, auto finds the middle of each option's range.
    report = check_every_color("--paper auto --print auto", bottoms=[50] * 3, tops=[192] * 3)
    assert report.startswith("Paper is #cacaca and print is #282828"), report
    report = check_every_color("--paper 96fec9 --print 500021 --grain 30",
                               bottoms=[110, 30, 63], tops=[120, 224, 171])
    assert report.startswith("Paper is #96fec9"), report


def every_dark_color_is_lifted_but_print():
    check_every_color(darkest=1)
    check_every_color(darkest=128)
    check_every_color("--paper cacaca --print 282828", darkest=90, bottoms=[50] * 3, tops=[192] * 3)


def a_book_of_64_pages_of_a4_at_300_dpi():
    picture = LEAF * 1000 + MANGO * 480 + LEAF * 1000
    write_ppm("p0.ppm", 2480, 3508, picture * 2000 + (WHITE * 60 + BLACK * 20) * 31 * 1508)
    for page in range(1, 64):
        os.link("p0.ppm", f"p{page}.ppm")
    report = run(*[f"p{page}.ppm" for page in range(64)], "-o", "book")
    assert re.search(r"lost: 0 of [\d,]+ sampled \(ordinary brightness: [1-9]", report), report
    assert len({Path(f"book/p{page}.png").read_bytes() for page in range(64)}) == 1


def a_scan_of_64_pages_of_a4_comes_out_black_and_white():
    rng = random.Random(4)

    def noisy(color, count):
        return bytes(level + rng.randint(-10, 10) for _ in range(count) for level in color)

    rows = [WHITE * 80 + b"".join(noisy(CREAM, 60) + noisy(SOOT, 20) for _ in range(30))
            for _ in range(4)]
    write_ppm("c0.ppm", 2480, 3508, b"".join(rows) * 877)
    for page in range(1, 64):
        os.link("c0.ppm", f"c{page}.ppm")
    report = run(*[f"c{page}.ppm" for page in range(64)], "-o", "scan", "--format", "pgm",
                 "--paper", "auto", "--print", "auto", "--grain", "12")
    assert "Contrasts lost: 0 of" in report and "Erased as paper or print" in report, report
    row = b"\xff" * 80 + (b"\xff" * 60 + b"\0" * 20) * 30
    for page in range(64):
        assert Path(f"scan/c{page}.pgm").read_bytes() == b"P5\n2480 3508\n255\n" + row * 3508


def convert_band(rows):
    """Converts a page of A4 that repeats `rows`, and has an upright band from x = 840 to 1640.
    Returns the report, and how far the band's average gray is from the ground's."""
    write_ppm("band.ppm", 2480, 3508, b"".join(rows[y % len(rows)] for y in range(3508)))
    report = run("band.ppm", "-o", "band", "--format", "pgm")
    grays = Path("band/band.pgm").read_bytes()[-2480 * 3508:]
    ground, band = [sum(sum(grays[at:at + 600]) for at in range(left, len(grays), 2480))
                    for left in (100, 940)]
    return report, abs(band - ground) / (600 * 3508)


def a_band_with_soft_edges_stands_out():
    for blend in [1, 12, 24, 40, 59]:
        shares = [min(1, max(0, (400 - abs(x - 1240)) / blend + .5)) for x in range(2480)]
        report, gap = convert_band([bytes(round(a + (b - a) * share) for share in shares
                                          for a, b in [(90, 180), (140, 95), (60, 60)])])
        assert gap >= 30 and report.endswith("No sampled colors merge.\n"), (blend, gap, report)


def dithered(color):
    order = [0, 8, 2, 10, 12, 4, 14, 6, 3, 11, 1, 9, 15, 7, 13, 5]
    return [bytes(int(level / 51 + (order[4 * y + x] + .5) / 16) * 51
                  for x in range(4) for level in color) for y in range(4)]


def scanned_halftone(color):
    """A tile of 124 pixels has 55 dots each way, which is 133 to the inch at 300 dpi. The screens
    are at 15, 75 and 0 degrees, and the scanner blurs them over 3 by 3 pixels."""
    def printed(level, across, down):
        spots = [math.cos(math.tau * (across * x + down * y + .3) / 124)
                 + math.cos(math.tau * (across * y - down * x + .1) / 124)
                 for y in range(124) for x in range(124)]
        threshold = sorted(spots)[level * len(spots) // 255]
        return [255 * (spot < threshold) for spot in spots]

    screens = [(53, 14), (14, 53), (55, 0)]
    plates = [printed(level, *screen) for level, screen in zip(color, screens)]
    return [bytes(round(sum(plate[(y + j) % 124 * 124 + (x + i) % 124]
                            for i in range(3) for j in range(3)) / 9)
                  for x in range(124) for plate in plates) for y in range(124)]


def a_band_of_dots_stands_out():
    for tile, ground, band in [(dithered, "326e3c", "fa821e"),
                               (scanned_halftone, "46783c", "c8783c")]:
        outside, inside = [[row * (3 * 2480 // len(row)) for row in tile(bytes.fromhex(color))]
                           for color in (ground, band)]
        report, gap = convert_band([a[:3 * 840] + b[3 * 840:3 * 1640] + a[3 * 1640:]
                                    for a, b in zip(outside, inside)])
        assert gap >= 30 and report.endswith("No sampled colors merge.\n"), (band, gap, report)

        # With no blurring, each of the page's colors has just one gray.
        rgb, grays = Path("band.ppm").read_bytes(), Path("band/band.pgm").read_bytes()
        last_rows = zip(*[rgb[-3 * 2480 * 124:][channel::3] for channel in range(3)],
                        grays[-2480 * 124:])
        pixels = set(last_rows)
        assert len(pixels) == len({pixel[:3] for pixel in pixels})


def a_png_gives_the_same_page_as_a_ppm():
    rng = random.Random(1)
    levels = [0, 1, 2, 3, 100, 254, 255]
    pixels = [[bytes(rng.choices(levels, k=3)) for _ in range(45)] for _ in range(37)]
    write_ppm("plain.ppm", 45, 37, b"".join(b"".join(row) for row in pixels))
    for is_interlaced, grids in enumerate([[(0, 0, 1, 1)], ADAM7]):
        data = b""
        for x, y, x_step, y_step in grids:
            rows = [b"".join(row[x::x_step]) for row in pixels[y::y_step]]
            for row, above in zip(rows, [bytes(len(rows[0]))] + rows):
                data += filtered(rng.randrange(5), row, above)
        write_png("packed.png", 45, 37, data, is_interlaced=is_interlaced)
        run("plain.ppm", "packed.png", "-o", "both", "--format", "pgm")
        assert Path("both/packed.pgm").read_bytes() == Path("both/plain.pgm").read_bytes()


def grays_in_png(name, width):
    file, at, data = Path(name).read_bytes(), 8, b""
    while at < len(file):
        (size,) = struct.unpack_from(">I", file, at)
        kind, body = file[at + 4:at + 8], file[at + 8:at + 8 + size]
        assert file[at:at + size + 12] == chunk(kind, body)
        data += body if kind == b"IDAT" else b""
        at += size + 12
    data, grays = zlib.decompress(data), bytearray(width)
    for start in range(0, len(data), width + 1):
        left = 0
        for error in data[start + 1:start + 1 + width]:
            up = grays[-width]
            left = (error + {2: up, 3: (left + up) // 2}[data[start]]) % 256
            grays.append(left)
    return grays[width:]


def scanned_and_drawn_pngs_get_the_plain_grays():
    rng, width, height, pages = random.Random(2), 333, 150, {}
    for number in range(12):
        is_scanned, size = number % 3 == 0, 3 + number % 2
        rows = [bytearray(b"\xff" * size * width) for _ in range(height)]
        for _ in range(8):
            x, y, side = rng.randrange(250), rng.randrange(100), rng.randrange(1, 40)
            alpha = bytes([rng.choice([255, 255, 99, 0])])
            paint = (rng.choice([MANGO, LEAF, BLACK]) + alpha)[:size]
            for down in range(side):
                rows[y + down][size * x:size * (x + down + side)] = paint * (down + side)
        if is_scanned:
            rows = [bytearray(abs(byte - rng.randrange(9)) for byte in row) for row in rows]
        kinds = range(5) if is_scanned else [2] * 20 + [4] * 20 + [0, 1, 3]
        data = b"".join(filtered(rng.choice(kinds), row, above, size)
                        for row, above in zip(rows, [bytes(size * width)] + rows))
        write_png(f"s{number}.png", width, height, data, color_type={3: 2, 4: 6}[size])
        pages[f"s{number}.png"] = [(*row[at:at + size], 255)[:4]
                                   for row in rows for at in range(0, len(row), size)]

    report = run(*pages, "-o", "streamed")
    weights, saving = weights_in(report), saving_in(report, 15)
    for name, pixels in pages.items():
        gray_of = {}
        for *levels, alpha in set(pixels):
            on_paper = [255 - ((255 - level) * alpha + 127) // 255 for level in levels]
            total = sum(weight * level for weight, level in zip(weights, on_paper))
            gray_of[(*levels, alpha)] = lightened((total + 128) // 256, saving)
        assert grays_in_png(f"streamed/{name}", width) == bytes(map(gray_of.get, pixels)), name


def a_png_of_many_blocks_has_the_same_grays_as_a_pgm():
    """Has zlib read what our compressor writes, as it turns from noise to repeats and back."""
    rng, width = random.Random(3), 1021
    tiles = [rng.randbytes(rng.randrange(3, 40)) * rng.randrange(1, 9) for _ in range(300)]
    noise, size = bytes(250 + level % 5 for level in range(256)), 400 * width
    grays = b""
    for _ in range(2):
        grays += b"".join(rng.choices(tiles, k=size // 20))[:size] + rng.randbytes(size)
        grays += b"\xff" * size + rng.randbytes(size).translate(noise)
    Path("mixed.pgm").write_bytes(b"P5\n%d %d\n255\n" % (width, len(grays) // width) + grays)
    for kind in ["png", "pgm"]:
        run("mixed.pgm", "-o", "mixed", "--format", kind, "--saving=0")
    assert Path("mixed/mixed.pgm").read_bytes() == Path("mixed.pgm").read_bytes()
    assert grays_in_png("mixed/mixed.png", width) == grays


def no_link_leads_to_overwriting_a_page():
    os.mkdir("color")
    os.mkdir("linked")
    write_ppm("color/a.png", 1, 1, MANGO)
    os.symlink("color", "alias")
    os.symlink("../color/a.png", "linked/a.png")
    os.symlink("a.png", "color/b.png")
    write_ppm("b.ppm", 1, 1, LEAF)
    for page, out, message in [
        ("color/a.png", "alias", overwritten("color/a.png")),
        ("color/a.png", "linked", in_the_way("linked/a.png")),
        ("linked/a.png", "color", overwritten("linked/a.png")),
        ("linked/a.png", "linked", overwritten("linked/a.png")),
        ("color/b.png", "color", overwritten("color/b.png")),
    ]:
        assert refusal(page, "-o", out) == message
        assert Path(page).read_bytes().endswith(MANGO)

    # A link that leads to one of the run's pages is reported before a file that's in the way.
    write_ppm("color/c.ppm", 1, 1, LEAF)
    os.symlink("c.ppm", "color/c.png")
    assert refusal("b.ppm", "color/c.ppm", "-o", "color") == overwritten("color/c.ppm")


def a_named_pipe_is_refused_and_not_waited_for():
    os.mkfifo("pipe.ppm")
    assert refusal("pipe.ppm", "-o", "piped") == "graybook: pipe.ppm isn't an ordinary file\n"
    assert not Path("piped").exists()


def a_link_out_of_the_folder_is_refused_in_one_line():
    write_ppm("a.ppm", 1, 1, MANGO)
    Path("elsewhere.pgm").write_bytes(b"P5 1 1 255\na")
    os.mkdir("out")
    os.symlink("../elsewhere.pgm", "out/a.pgm")
    assert refusal("a.ppm", "-o", "out", "--format", "pgm") == in_the_way("out/a.pgm")
    assert os.readlink("out/a.pgm") == "../elsewhere.pgm"
    assert Path("elsewhere.pgm").read_bytes() == b"P5 1 1 255\na"


def nothing_but_a_gray_picture_is_replaced():
    write_ppm("a.ppm", 1, 1, MANGO)
    write_ppm("b.ppm", 1, 1, LEAF)
    makers = [os.mkfifo, os.mkdir, lambda name: write_png(name, 1, 1, b"\0" + WHITE)]
    os.symlink("a.ppm", "hop")
    inside = ["a.png", "b.png", "none", ".", "none/a.png"]
    outside = ["../a.ppm", "../none", "..", "../hop", os.path.abspath("b.ppm"), "/dev/null"]
    makers += [functools.partial(os.symlink, to) for to in inside + outside]
    makers += [lambda name: (os.symlink("c", name), os.symlink("../a.ppm", name.parent / "c"))]
    for number, make in enumerate(makers):
        out = Path(f"kept{number}")
        run("a.ppm", "-o", out)
        make(out / "b.png")
        before = {path: (path.lstat().st_ino, path.lstat().st_mtime_ns) for path in out.iterdir()}
        assert refusal("a.ppm", "b.ppm", "-o", out) == in_the_way(out / "b.png"), number
        assert before == {path: (path.lstat().st_ino, path.lstat().st_mtime_ns)
                          for path in out.iterdir()}


TESTS = [
    the_readme_examples_run_as_shown,
    every_color_gets_the_plain_gray,
    every_color_is_cleaned_as_in_the_plain_version,
    every_dark_color_is_lifted_but_print,
    a_book_of_64_pages_of_a4_at_300_dpi,
    a_scan_of_64_pages_of_a4_comes_out_black_and_white,
    a_band_with_soft_edges_stands_out,
    a_band_of_dots_stands_out,
    a_png_gives_the_same_page_as_a_ppm,
    scanned_and_drawn_pngs_get_the_plain_grays,
    a_png_of_many_blocks_has_the_same_grays_as_a_pgm,
    no_link_leads_to_overwriting_a_page,
    a_named_pipe_is_refused_and_not_waited_for,
    a_link_out_of_the_folder_is_refused_in_one_line,
    nothing_but_a_gray_picture_is_replaced,
]

# Each test starts in an empty folder, so that none can depend on what another left.
for test in TESTS:
    os.mkdir(test.__name__)
    os.chdir(test.__name__)
    test()
    os.chdir("..")
