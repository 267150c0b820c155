"""What the scripts need to play the built page in Chromium.

    tunes      what she plays, as a list of events
    page       performs those events, by either of these two clocks:
    visit      the real one, with all that a browser does to a page
    booth      a simulated one, on which the sound is recorded
    recording  finds the notes in that sound
    chromium   starts the browser and talks to it
    server     serves the page
"""
