#!/usr/bin/env python3
"""Checks where moving pieces are drawn. It takes pictures, since Chromium may draw an animation
somewhere other than where it says that the element is."""
import json
import sys

sys.dont_write_bytecode = True
from chromium import ENDING, FOUR_MOVES, run_cases

# A paused animation may be drawn in another way, so each goes on running, but far too slowly to see.
SLOW_MOTION = """
    const slowness = 100000, slowed = new WeakSet()
    function slowDown() {
        for (const animation of document.getAnimations().filter(it => !slowed.has(it))) {
            const { delay, duration } = animation.effect.getTiming()
            animation.effect.updateTiming({ delay: delay * slowness, duration: duration * slowness })
            slowed.add(animation)
        }
    }
    const nextFrame = () => new Promise(requestAnimationFrame)
    async function goTo(ms) {
        await nextFrame()
        await nextFrame()
        for (const animation of document.getAnimations()) animation.currentTime = ms * slowness
        await nextFrame()
    }
    (async () => { for (;;) { await nextFrame(); slowDown() } })()
"""

# The pixels that differ plainly between two pictures.
COUNT_DIFFERENCES = """async pictures => {
    const [one, other] = await Promise.all(pictures.map(async text => {
        const picture = await createImageBitmap(new Blob([Uint8Array.from(atob(text), it => it.charCodeAt())]))
        const pen = new OffscreenCanvas(picture.width, picture.height).getContext('2d')
        pen.drawImage(picture, 0, 0)
        return pen.getImageData(0, 0, picture.width, picture.height).data
    }))
    let count = 0
    for (let at = 0; at < one.length; at += 4) {
        if ([0, 1, 2].some(color => Math.abs(one[at + color] - other[at + color]) > 100)) count += 1
    }
    return count
}"""


def picture(tab):
    return tab.call("Page.captureScreenshot")["data"]


def differences(tab, one, other):
    return tab.run(f"({COUNT_DIFFERENCES})({json.dumps([one, other])})")


def places(tab):
    """The point on which each piece and each tag stands, as the browser reports it."""
    return tab.run("""[...document.querySelectorAll('.resident .figure, .name-tag rect')].map(it => {
        const { e, f } = it.getScreenCTM()
        return [e, f]
    })""")


def open_the_ending(tab):
    tab.visit(ENDING)


def pick_hugo(tab):
    tab.visit(FOUR_MOVES)
    tab.run("goTo(2000)")
    tab.click("Hugo")


def pick_a_lid_on_a_phone(tab):
    tab.call("Emulation.setDeviceMetricsOverride", width=390, height=900, deviceScaleFactor=1, mobile=False)
    tab.visit(FOUR_MOVES)
    tab.run("goTo(2000)")
    tab.click("Khalid")


def line_of_hugos_episode(line):
    def play(tab):
        pick_hugo(tab)
        tab.run("goTo(2000)")
        tab.click("Introduce Hugo")
        tab.click("Pause")
        for _ in range(line):
            tab.run("goTo(2000)")
            tab.click("Next line")

    play.__name__ = f"line_{line}_of_hugos_episode"
    return play


def all_is_drawn_where_its_styles_say(tab):
    tab.run("goTo(300)")
    moving = picture(tab)
    tab.run("""
        const animations = document.querySelector('.cupboard').getAnimations({ subtree: true })
        const poses = animations.map(({ effect: { target } }) => {
            const { translate, rotate, scale, transform, opacity, filter } = getComputedStyle(target)
            return [target, { translate, rotate, scale, transform, opacity, filter }]
        })
        for (const [target, pose] of poses) {
            Object.assign(target.style, pose, { animation: 'none', transition: 'none' })
        }
        nextFrame().then(nextFrame)
    """)
    # Edges are smoothed differently on the move. A tag, for comparison, has about 2,000 pixels.
    return differences(tab, moving, picture(tab)) < 500


def nobody_climbs_the_left_edge(tab):
    # No piece belongs there, and this leaves out the confetti, which does.
    tab.run("document.querySelectorAll('.confetti').forEach(it => it.style.display = 'none')")
    pictures = []
    for moment in [200, 300, 450, 650, 2000]:
        tab.run(f"goTo({moment})")
        box = tab.run("document.querySelector('.cupboard svg').getBoundingClientRect().toJSON()")
        edge = {"x": box["x"], "y": box["y"], "width": 16, "height": box["height"], "scale": 1}
        pictures.append(tab.call("Page.captureScreenshot", clip=edge)["data"])
    return all(differences(tab, it, pictures[-1]) == 0 for it in pictures[:-1])


def everyone_climbs_straight_up(tab):
    seen = []
    for moment in [0, 200, 400, 2000]:
        tab.run(f"goTo({moment})")
        seen.append(places(tab))
    return all(
        all(abs(x - path[-1][0]) < 1 for x, _ in path) and path[0][1] > path[1][1] > path[2][1]
        for path in zip(*seen)
    )


def in_slow_motion(scene, check):
    def case(tab):
        tab.call("Page.enable")
        tab.call("Page.addScriptToEvaluateOnNewDocument", source=SLOW_MOTION)
        scene(tab)
        return check(tab)

    return f"{scene.__name__} {check.__name__}", case


CASES = [
    (open_the_ending, nobody_climbs_the_left_edge),
    (pick_hugo, nobody_climbs_the_left_edge),
    (open_the_ending, everyone_climbs_straight_up),
] + [
    (scene, all_is_drawn_where_its_styles_say)
    for scene in [open_the_ending, pick_hugo, pick_a_lid_on_a_phone, *map(line_of_hugos_episode, range(7))]
]

run_cases([in_slow_motion(scene, check) for scene, check in CASES], tab_count=1)
