"""Writes a synthetic church bell to standard output, as a WAV file of five seconds."""
import math
import random
import struct
import sys
import wave

RATE = 44100
SECONDS = 5

# Each mode has a frequency in Hz, an amplitude, and the seconds that it takes to fall to 1/e.
MODES = [
    (131.5, 0.08, 4.0),  # hum
    (259.0, 0.11, 1.8),  # prime
    (313.2, 0.17, 1.4),  # tierce
    (402.6, 0.04, 0.9),  # quint
    (524.0, 0.22, 0.7),  # nominal
    (677.1, 0.05, 0.35),  # deciem
    (782.3, 0.12, 0.4),  # superquint
    (1081.0, 0.08, 0.25),  # octave nominal
    (1404.5, 0.05, 0.15),
    (1757.8, 0.03, 0.1),
]

noise = random.Random(1)


def sample(time):
    ring = sum(a * math.exp(-time / decay) * math.sin(math.tau * hz * time) for hz, a, decay in MODES)
    strike_and_hiss = (0.2 * math.exp(-time / 0.01) + 0.001) * (2 * noise.random() - 1)
    return round(30000 * (ring + strike_and_hiss))


with wave.open(sys.stdout.buffer, "wb") as out:
    out.setparams((1, 2, RATE, RATE * SECONDS, "NONE", ""))
    out.writeframes(b"".join(struct.pack("<h", sample(n / RATE)) for n in range(RATE * SECONDS)))
