#!/usr/bin/env python3
"""Two real tabs save while one of them is loading or busy. This takes over a minute.

    stet build && SITE=site/tmp/site slow/two_tabs.py
"""
import sys
import time
from pathlib import Path

sys.dont_write_bytecode = True
sys.path.insert(0, str(Path(__file__).parent.parent / "test"))
from chromium import FOUR_MOVES, run_cases

WITH_A_FRIEND = "?deal=12&with=friend&moves="
WITH_THE_LANDLADY = "?deal=2&with=landlady&moves=Boris"


def standing(tab):
    return " ".join(tab.texts(".prompt small") + tab.texts(".score"))


def after_reloading(*tabs):
    time.sleep(0.5)
    for tab in tabs:
        tab.reload()
    return [standing(tab) for tab in tabs]


def has_caught_up(tab):
    return any("This game went on in another tab" in toast for toast in tab.texts(".toast"))


def introduce(tab, name):
    for label in [name, f"Introduce {name}", "Skip"]:
        tab.click(label)


def stall_before_the_landladys_move(tab, seconds):
    tab.visit(WITH_THE_LANDLADY)
    # Her hand passes over Dot for 0.11 s as she rummages, and then rests there for 0.66 s.
    tab.run("""new Promise(done => {
        let since = Date.now()
        setInterval(() => {
            if (!document.querySelector('.considered[aria-label=Dot]')) since = Date.now()
            if (Date.now() - since > 300) done()
        }, 10)
    })""")
    tab.start(f"for (const end = Date.now() + {seconds * 1000}; Date.now() < end;);")


def introduce_midge_as_a_link_loads(playing, loading, link, gap):
    playing.visit(WITH_A_FRIEND + "Ada")
    playing.click("Midge")
    time.sleep(0.8)
    loading.start_loading(link)
    time.sleep(gap / 1000)
    playing.click("Introduce Midge")
    loading.finish_loading()
    time.sleep(1)


def two_links_at_once(a, b, gap):
    a.start_loading(WITH_A_FRIEND + "Ada,Midge,Rita")
    time.sleep(gap / 1000)
    b.start_loading(FOUR_MOVES)
    a.finish_loading()
    b.finish_loading()
    return after_reloading(a, b) == ["Episode 4 of 10 ♥25 ♥14", "Episode 5 of 10 ♥25 ♥25"]


def a_move_as_another_cupboards_link_loads(a, b, gap):
    introduce_midge_as_a_link_loads(a, b, FOUR_MOVES, gap)
    return after_reloading(a, b) == ["Episode 3 of 10 ♥18 ♥17", "Episode 5 of 10 ♥25 ♥25"]


def a_move_as_its_own_cupboards_link_loads(a, b, gap):
    introduce_midge_as_a_link_loads(a, b, WITH_A_FRIEND + "Ada,Rita", gap)
    is_asking = "Replace your game in cupboard 12?" in "".join(b.texts("dialog"))
    was_told = has_caught_up(a)
    after_reloading(a)
    last_move = a.texts(".recap b")[0]
    return is_asking if last_move == "2. Player 2 added Midge" else was_told


def a_stall_in_another_cupboard(a, b, seconds):
    a.visit(WITH_A_FRIEND + "Ada")
    stall_before_the_landladys_move(b, seconds)
    for name in ["Midge", "Rita", "Edna"]:
        introduce(a, name)
    b.until("document.querySelector('.prompt small').textContent.endsWith('added Dot')")
    return after_reloading(a, b) == ["Episode 5 of 10 ♥25 ♥14", "Episode 3 of 10 ♥15 ♥17"]


def a_stall_in_the_same_cupboard(a, b, seconds):
    stall_before_the_landladys_move(b, seconds)
    a.visit("?deal=2")
    a.click("Skip")
    introduce(a, "Ada")
    a.click("Skip")
    b.run("new Promise(done => setTimeout(done, 1000))")
    shown = [standing(a), standing(b)]
    return has_caught_up(b) and shown == after_reloading(a, b) == ["Episode 5 of 10 ♥17 ♥28"] * 2


def with_timing(case, timing):
    return f"{case.__name__} {timing}", lambda a, b: case(a, b, timing)


CASES = [
    (two_links_at_once, [0, 50, 100]),
    (a_move_as_another_cupboards_link_loads, range(50, 301, 50)),
    (a_move_as_its_own_cupboards_link_loads, range(50, 301, 25)),
    (a_stall_in_another_cupboard, [4]),
    (a_stall_in_the_same_cupboard, [12]),
]

run_cases(
    [with_timing(case, timing) for case, timings in CASES for timing in timings],
    tab_count=2,
)
