"""Writes down what she plays. Times are in milliseconds.

A note is (pitch, gap, hold), and a phrase is a list of them. An event is a time, the name of one of
a Page's methods, and that method's arguments, such as (300, "key", "down", C4).
"""
import json

WHITE_KEYS = C4, D4, E4, F4, G4, A4, B4, C5, D5 = 60, 62, 64, 65, 67, 69, 71, 72, 74
F5 = 77

# The eighteen keys, from middle C up, with their frequencies from a table of concert pitch.
PITCHES = range(C4, F5 + 1)
CODES = dict(zip(PITCHES, [f"Key{letter}" for letter in "AWSEDFTGYHUJKOLP"] + ["Semicolon", "Quote"]))
HERTZ = dict(zip(PITCHES, [
    261.63, 277.18, 293.66, 311.13, 329.63, 349.23, 369.99, 392.00, 415.30,
    440.00, 466.16, 493.88, 523.25, 554.37, 587.33, 622.25, 659.26, 698.46,
]))


def tune(*steps):
    """Each step is a pitch, or a list of them for a chord. Gives the notes."""
    chords = [step if isinstance(step, list) else [step] for step in steps]
    notes = [(pitch, 10 if i else 300, 200) for chord in chords for i, pitch in enumerate(chord)]
    return [(notes[0][0], 0, 200), *notes[1:]]


def press(key, start, end, grip="key"):
    """The grip is a "key", a "finger" or the "mouse"."""
    return [(start, grip, "down", key), (end, grip, "up", key)]


def moves(notes, grip="key", start=0):
    """The events by which a grip plays these notes."""
    events = []
    for pitch, gap, hold in notes:
        start += gap
        events += press(pitch, start, start + hold, grip)
    return events


def script_that_keeps(phrases):
    """The page takes these in as it opens, as it does those that its first version saved."""
    text = json.dumps({"phrases": [
        {"number": i + 1, "notes": [dict(zip(("pitch", "gap", "hold"), it)) for it in notes]}
        for i, notes in enumerate(phrases)
    ]})
    return f"localStorage.setItem('phrases', {json.dumps(text)});"
