#!/usr/bin/env -S python3 -B
"""The page is as easy to see when the browser forces its colors as when it doesn't."""
import pathlib
import sys

from chromium import open_site

# Whether there's a high-contrast theme, the color scheme, and whether dark mode is automatic.
ORDINARY = ("none", "light", False)
FORCED = {
    "a dark high-contrast theme": ("active", "dark", False),
    "a light high-contrast theme": ("active", "light", False),
    "automatic dark mode": ("none", "dark", True),
}


def survey(tab, name, colors):
    theme, scheme, is_automatic = colors
    features = {"forced-colors": theme, "prefers-color-scheme": scheme, "prefers-reduced-motion": "reduce"}
    tab.send("Emulation.setEmulatedMedia", features=[{"name": k, "value": v} for k, v in features.items()])
    tab.send("Emulation.setAutoDarkModeOverride", enabled=is_automatic)
    tab.run("new Promise(done => requestAnimationFrame(() => requestAnimationFrame(done)))")
    tab.run("document.getAnimations().filter(it => it instanceof CSSTransition).forEach(it => it.finish())")
    screenshot = tab.send("Page.captureScreenshot")["data"]
    tab.run(f"survey('{screenshot}').then(found => {{ window.{name} = found }})")


def faults(tab, scene):
    found = []
    survey(tab, "ordinary", ORDINARY)
    for mode, colors in FORCED.items():
        survey(tab, "forced", colors)
        found += [f"{scene}, in {mode}: {fault}" for fault in tab.run("faults(ordinary, forced)")]
    return found


with open_site(1366, 1600) as tab:
    tab.run(pathlib.Path(__file__).with_suffix(".js").read_text())
    tab.click("Put the black clip on D", "Take a reading")
    tab.click("Draw between A and B", "Draw between B and C", "Hint")
    tab.wait_for("document.querySelector('.hint-note')?.textContent == 'Rubbed out the 1 kΩ between A and B'")
    tab.wait_for("document.querySelector('.corrected')")
    found = faults(tab, "after a hint")

    tab.click("2 kΩ", "1 kΩ between B and C", "Draw between A and D", "Hint", "Pry off the lid")
    found += faults(tab, "with a right drawing")
    tab.click("How it works")
    found += faults(tab, "in the help")
    tab.click("Close", "Shelf")
    found += faults(tab, "on the shelf")

    # This tin has diodes and a tag. Every kind of part is drawn, and both spare leads are on.
    tab.click("Black Treacle", "Draw between A and the tag", "diode", "Draw between B and the tag")
    tab.click("wire", "Draw between A and D", "Put the black clip on D", "Put the red clip on C")
    tab.click("Bridge A–B", "Bridge B–C", "Take a reading", "Swap the clips", "Take a reading")
    tab.click("Show the working")
    found += faults(tab, "with the lid on")
    tab.click("Pry off the lid")
    found += faults(tab, "before prying")
    tab.click("Pry it off", "Hook up +C −D, bridging A–B and B–C again")
    found += faults(tab, "with the lid off")

sys.exit("\n".join(found) or 0)
