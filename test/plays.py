"""Plays for the scripts beside this file. Each stops at every screen, and yields its name."""

ERRAND_VISITS = [
    ("Bakery", "Climb the wedding cake"),
    ("Tavern", "Kelp cloak", "Wash the glasses"),
    ("Tavern", "Fire sponge", "Vent stones", "Break up a brawl"),
    ("Studio", "Sugar kelp", "Violet frill", "Declare him a genius"),
    ("Bandstand", "Tube sponge", "Get stuck in the tuba"),
]
UNDRESS = ("Bare head", "Bare back", "Bare claws")


def first_errand(browser):
    """From a new game to the vote that wins Invited and Errand."""
    browser.start_from(None)
    yield "the title"
    browser.press("Get dressed")
    for tide, (*choices, deed) in enumerate(ERRAND_VISITS, 1):
        browser.press(*UNDRESS, *choices)
        yield f"dressing for tide {tide}"
        browser.press(deed)
        yield f"the story of tide {tide}"
        browser.press("Next tide" if tide < 5 else "Dress for the ball")

    browser.press(*UNDRESS)
    yield from ball(browser)


def ball(browser):
    yield "the cloakroom"
    browser.press("Make your entrance")
    for arrival in range(1, 6):
        yield f"arrival {arrival}"
        browser.press("Next arrival" if arrival < 5 else "On to the vote")

    yield "the vote"
