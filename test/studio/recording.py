"""Measures what the page sent to the loudspeaker."""
import cmath
import math

RATE = 32000

# Levels are shares of the most that a loudspeaker can play.
AUDIBLE, SILENT = 0.02, 0.001


class Recording:
    """Times are in milliseconds since the page opened, and samples run from -1 to 1."""

    def __init__(self, samples):
        self.samples = samples

    def between(self, start, end):
        part = self.samples[start * RATE // 1000:end * RATE // 1000]
        assert len(part) == (end - start) * RATE // 1000, "that's past the end of the recording"
        return part

    def peak(self, start, end):
        return max(map(abs, self.between(start, end)))

    def onsets(self, loud):
        """When each note begins, to within 5 ms, if they're short and well apart."""
        times, is_sounding = [], False
        for time in range(0, len(self.samples) * 1000 // RATE - 5, 5):
            level = self.peak(time, time + 5)
            if level > loud and not is_sounding:
                times.append(time)
            is_sounding = level > (loud / 2 if is_sounding else loud)
        return times

    def frequency(self, start):
        """The lowest strong partial in the 256 ms from `start`, in hertz."""
        part = self.between(start, start + 256)
        tapered = [x * math.sin(math.pi * i / len(part)) ** 2 for i, x in enumerate(part)]
        sizes = [abs(x) for x in fourier(tapered)[:len(part) // 2]]
        strong = max(sizes) / 5
        assert strong > 1, f"there's no note at {start} ms"
        top = next(i for i in range(1, len(sizes) - 1) if sizes[i] > max(strong, sizes[i + 1]))

        # A parabola through the three tallest bins finds the peak between them.
        left, middle, right = (math.log(size) for size in sizes[top - 1:top + 2])
        return (top + (left - right) / (left - 2 * middle + right) / 2) * RATE / len(part)


def fourier(xs):
    if len(xs) == 1:
        return xs
    evens = fourier(xs[::2])
    odds = [x * cmath.exp(-2j * math.pi * i / len(xs)) for i, x in enumerate(fourier(xs[1::2]))]
    return [a + b for a, b in zip(evens, odds)] + [a - b for a, b in zip(evens, odds)]
