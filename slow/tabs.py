#!/usr/bin/env python3
"""Plays in real tabs, with Chromium's own races and quota, which the page tests can only imitate.

    stet build && slow/tabs.py site/tmp/site [WORD]
"""
import json
import sys
import time

from chromium import Browser, Tab

site = sys.argv[1]
release = "Release 500 balls"
bolted_zigzag = "/?challenge=17-71_xxBxxxAxxxxxB"


def expect(got, due):
    assert got == due, f"{got} should be {due}"


def drop(tab):
    tab.click(release, "Skip")


def repeat(tab, pattern):
    tab.enter("[aria-label=Pattern]", pattern, "input")
    tab.click("Repeat")


def clear(tab):
    time.sleep(1)
    tab.click("Your drops", "Clear the list", "Clear")
    time.sleep(2)


def board(tab, *labels):
    tab.click(*labels)
    aim = tab.run("document.querySelector('.aim input').value")
    return "".join(tab.texts(".rack li .letter")) + "_" + aim


def starred(tab):
    return [label.replace(" beaten", "") for label in tab.texts("[role=tab]:has(.star)")]


def standing(tab):
    return "".join(tab.texts(".standing p b"))


def drop_count(tab):
    tab.click("Your drops")
    return len(tab.texts("tbody tr:has(.order)"))


def says_unsaved(tab):
    return "couldn't be saved" in tab.run("document.body.innerText")


def save_drops(browser, count, is_full):
    pair = {"a": {"tooth": [1, 7]}, "b": {"tooth": [7, 1]}}
    line = json.dumps({"board": {"pair": pair, "order": ["a"] * 13, "aim": 0}, "won": 58})
    tab = Tab(browser).start("/licenses.txt")
    time.sleep(0.3)
    tab.run(f"""
        localStorage["peg-boards.drops"] = JSON.stringify({{ rounds:
          Array.from({{ length: {count} }}, () => ({{ id: crypto.randomUUID(), ...{line} }})) }})
        for (let size = {1 << 22 if is_full else 0}, filler = ""; size >= 1; size /= 2) {{
          try {{ filler = localStorage.filler = filler + "x".repeat(size) }} catch {{}}
        }}""")
    time.sleep(1)
    tab.close()


def two_links(delay, gap):
    with Browser(site, delay) as browser:
        first, second = Tab(browser), Tab(browser)
        first.start("/?board=18-71_BA_0")
        time.sleep(gap)
        second.start("/?board=3715-327_BA_0")
        for tab in first, second:
            drop(tab.loaded())
        tab = browser.next_visit()
        tab.click("Yours")
        expect(tab.texts(".posted option"), ["18-71", "3715-327"])
        for pair, chance, stars in ("18-71", "97.5%", ["Yours"]), ("3715-327", "38.1%", []):
            tab.enter(".posted select", pair, "change")
            expect(board(tab), "BABABABABABAB_0")
            expect((tab.texts(".chance b"), starred(tab)), ([chance], stars))


def swap_while_a_link_loads(moment, saved_count, is_closed):
    with Browser(site) as browser:
        save_drops(browser, saved_count, is_full=False)
        first, second = browser.open(), Tab(browser)
        first.click("All B")
        second.start("/?board=18-71_BA_0")
        time.sleep(moment)
        first.click("Swap panel 1, now B")
        if is_closed:
            first.close()
        second.loaded()
        if not is_closed:
            time.sleep(0.1)
            expect(board(first, "Ripsaw", "Zigzag"), "ABBBBBBBBBBBB_0")
        tab = browser.next_visit()
        expect((board(tab), board(tab, "Yours")), ("ABBBBBBBBBBBB_0", "BABABABABABAB_0"))


def double_click(gap, saved_count):
    with Browser(site) as browser:
        save_drops(browser, saved_count, is_full=False)
        tab = browser.open(bolted_zigzag)
        less_motion = {"name": "prefers-reduced-motion", "value": "reduce"}
        tab.call("Emulation.setEmulatedMedia", features=[less_motion])
        box = tab.run(f"{tab.button(release)}.getBoundingClientRect().toJSON()")
        place = {"x": box["x"] + 20, "y": box["y"] + 10, "button": "left"}

        # This doesn't wait for the page, which may be busy with the last click.
        def click(count):
            for kind in "mousePressed", "mouseReleased":
                press = {"type": kind, "clickCount": count, **place}
                browser.send("Input.dispatchMouseEvent", tab.session, **press)

        click(1)
        time.sleep(gap)
        click(2)
        time.sleep(1)
        expect(standing(tab), "2 drops left")
        click(1)
        time.sleep(1)
        expect(standing(tab), "1 drop left")
        tab.call("Input.dispatchKeyEvent", type="keyDown", key="Enter", text="\r")
        expect(standing(tab), "Challenge lost.")


def clear_with_challenges(clearer, saved_count):
    with Browser(site) as browser:
        save_drops(browser, saved_count, is_full=True)
        others = ["/?challenge=18-71_xxxBxxAxxxxxB", "/?challenge=17-71_xxBxxxAxxxxxx"]
        tabs = [browser.open(address) for address in [bolted_zigzag, *others]]
        for at in 1, 0, 0, 0, 2, 2:
            drop(tabs[at])
        expect([says_unsaved(tab) for tab in tabs], [True] * 3)
        clear(tabs[clearer])
        due = ["Challenge lost.", "2 drops left", "1 drop left"]
        for _ in range(2):
            expect([standing(tab) for tab in tabs], due)
            expect([(drop_count(tab), says_unsaved(tab)) for tab in tabs], [(0, False)] * 3)
            for tab in tabs:
                tab.reload()


def clear_with_stars(clearer):
    with Browser(site) as browser:
        save_drops(browser, 10_000, is_full=True)
        tabs = [browser.open(), browser.open()]
        tabs[1].click("Ripsaw", "Show the best")
        drop(tabs[1])
        repeat(tabs[0], "BA")
        drop(tabs[0])
        clear(tabs[clearer])
        for tab in tabs:
            expect((starred(tab), says_unsaved(tab)), (["Zigzag", "Ripsaw"], False))
        tab = browser.next_visit()
        expect(starred(tab), ["Zigzag", "Ripsaw"])
        expect((board(tab), board(tab, "Ripsaw")), ("BABABABABABAB_0", "ABABABABABABA_-1"))


def clear_after_another_save():
    with Browser(site) as browser:
        tab = browser.open()
        tab.click("All B")
        tab.close()
        save_drops(browser, 10_000, is_full=True)
        first, second = browser.open(), browser.open()
        first.click("Ripsaw", "All B")
        expect(says_unsaved(first), True)
        second.click("All A")
        clear(second)
        expect((says_unsaved(first), says_unsaved(second)), (False, False))
        first.click("Misfits")
        repeat(first, "BBA")
        tab = browser.next_visit()
        boards = [board(tab, name) for name in ("Zigzag", "Ripsaw", "Misfits")]
        expect(boards, ["AAAAAAAAAAAAA_0", "BBBBBBBBBBBBB_0", "BBABBABBABBAB_0"])


runs = [
    *[(two_links, delay, gap) for delay, gap in [(0, 0), (0, 0), (1.5, 1)]],
    *[(swap_while_a_link_loads, at / 20, 0, False) for at in range(6)],
    *[(swap_while_a_link_loads, at / 10, 20_000, True) for at in range(1, 9)],
    *[(double_click, gap, count) for gap in (0.1, 0.25) for count in (0, 20_000)],
    *[(clear_with_challenges, at, count) for at in (0, 1) for count in (10_000, 28_000)],
    *[(clear_with_stars, at) for at in (0, 1)],
    (clear_after_another_save,),
]
failures = 0
for case, *args in runs:
    if all(word in case.__name__ for word in sys.argv[2:]):
        try:
            case(*args)
            print("ok    ", case.__name__, *args, flush=True)
        except AssertionError as error:
            print("FAILED", case.__name__, *args, error, flush=True)
            failures += 1
sys.exit(failures > 0)
