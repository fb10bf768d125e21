#!/usr/bin/env python3
"""Hindsight gets its answer even if no worker can start, which a simulated browser can't show."""
import sys

sys.dont_write_bytecode = True
from chromium import ENDING, run_cases


def go_offline(tab):
    tab.call("Network.enable")
    tab.call("Network.emulateNetworkConditions", offline=True, latency=0, downloadThroughput=0, uploadThroughput=0)
    tab.run("""window.Worker = class extends Worker {
        constructor(...how) { super(...how); this.addEventListener('error', () => window.hasFailed = true) }
    }""")


def forbid_workers(tab):
    tab.run("""window.Worker = class {
        constructor() { window.hasFailed = true; throw new DOMException('No workers', 'SecurityError') }
    }""")


def hindsight_after(mishap):
    def case(tab):
        tab.visit(ENDING)
        mishap(tab)
        tab.click("Hindsight")
        tab.until("document.querySelector('.choices .margin')")
        played = tab.texts(".choices td:nth-child(2) .margin")
        return (
            tab.run("window.hasFailed")
            and tab.texts(".morals p") == ["Your last chance to win was episode 9."]
            and played == ["win by 10", "win by 6", "win by 4", "win by 1", "lose by 3"]
        )

    return mishap.__name__, case


run_cases([hindsight_after(go_offline), hindsight_after(forbid_workers)], tab_count=1)
