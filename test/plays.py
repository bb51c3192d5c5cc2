"""Plays for the scripts beside this file. Each stops at every screen, and yields its name."""
import json
import random

BALLS = ["reef", "scandal", "treasury", "bare", "costume"]
PRIZES = ["invited", "errand", "honor"]
EVERY_PEARL = [{"ball": ball, "prize": prize} for ball in BALLS for prize in PRIZES]

ERRAND_VISITS = [
    ("Bakery", "Climb the wedding cake"),
    ("Tavern", "Kelp cloak", "Wash the glasses"),
    ("Tavern", "Fire sponge", "Vent stones", "Break up a brawl"),
    ("Studio", "Sugar kelp", "Violet frill", "Declare him a genius"),
    ("Bandstand", "Tube sponge", "Get stuck in the tuba"),
]
UNDRESS = ("Bare head", "Bare back", "Bare claws")


def first_errand(browser):
    """From a new game to the vote that wins Invited and Errand."""
    browser.start_from(None)
    yield "the title"
    browser.press("Get dressed")
    for tide, (*choices, deed) in enumerate(ERRAND_VISITS, 1):
        browser.press(*UNDRESS, *choices)
        yield f"dressing for tide {tide}"
        browser.press(deed)
        yield f"the story of tide {tide}"
        browser.press("Next tide" if tide < 5 else "Dress for the ball")

    browser.press(*UNDRESS)
    yield from ball(browser)


def drawn_season(browser, seed):
    """A season of choices at random, with every pearl won, and then each dialog."""
    dice = random.Random(seed)

    def press_any(selector):
        labels = browser.run(
            "it => [...document.querySelectorAll(it)].map(it => it.ariaLabel ?? it.textContent)",
            selector,
        )
        browser.press(dice.choice(labels))

    def dress():
        for slot in ("head", "back", "claws"):
            press_any(f"[name=slot-{slot}]:enabled")

    season = {"ball": BALLS[seed % len(BALLS)], "visits": []}
    browser.start_from(json.dumps({"has_begun": True, "season": season, "pearls": EVERY_PEARL}))
    for tide in range(1, 6):
        press_any(".place-name")
        dress()
        while not browser.run("() => !!document.querySelector('.deed:enabled')"):
            press_any(".place-name")
        yield f"dressing for tide {tide}"
        press_any(".deed:enabled")
        yield f"the story of tide {tide}"
        browser.press("Next tide" if tide < 5 else "Dress for the ball")

    dress()
    yield from ball(browser)
    yield from dialogs(browser)


def dialogs(browser):
    for button in ("Gossip", "Seasons", "How to play"):
        browser.press(button)
        yield button
        browser.press("Back to the reef")

    browser.press("Start over")
    yield "the question before starting over"
    browser.press("Cancel")


def ball(browser):
    yield "the cloakroom"
    browser.press("Make your entrance")
    for arrival in range(1, 6):
        yield f"arrival {arrival}"
        browser.press("Next arrival" if arrival < 5 else "On to the vote")

    yield "the vote"
