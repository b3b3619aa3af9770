# Reviews

## 2027-01-08, at 3a4ad70

Two bugs, both in Calm it. The program wasn't changed.

### Bugs

**1. On a touch screen, the controls do nothing while another finger is on the sea or the diagram.**
- Input: at 390 by 800 with a touch screen, tap Twirl it and wait 4 seconds. Hold one finger on the
  animal, or on the diagram's left side. With a second finger, tap Calm it.
- Right answer: every pulse stops, the button says "Calming…", and the held finger goes on being
  felt. The ticket asks for just that ("also from a finger that's held down"), and README.md says
  that Calm it "stops every pulse at once". A phone has no other way to choose it.
- What it did: nothing, on three taps in a row. The instruments still said that pulses were
  circling, and the button still said "Calm it". Pause and Poke were ignored in the same way, and so
  was Calm it with the first finger on open water. Once that finger lifted, one tap worked.
- Seen on the built site, with Chromium's touch emulation, and not on a real phone. With a finger
  held, a mouse's click on Calm it does work.

**2. A tap just before Calm it can leave a pulse circling after it.**
- Input: at 1280 by 800, choose Twirl it and wait 4 seconds. Press S and wait a second. Press T,
  and 50 ms later press C. Press S, and wait 5 seconds. This was a page test at 20 frames a second.
- Right answer: "Every pulse meets another." The tap was over before C, and nothing touched it
  afterward. The ticket's first "must hold" and README.md both say that after Calm it nothing
  circles until it's touched or twirled again.
- What it did: the button said "Calming…", and then the instruments said "1 pulse is circling."
  That happened in 4 of 8 tries, with first waits from 4.0 to 4.7 seconds, and in 5 of 20 on the
  built site, with the keys 30 or 60 ms apart.
- It's rare, since the tap and Calm it have to fall between the same two ticks. Those are 133 ms
  apart in slow motion, and otherwise 33.

### For the owner to decide

- **Should the layout allow for large text?** README.md promises it only for fonts of the usual
  size. At 360 by 640, with the browser's font size at 24 pixels, the diagram vanishes altogether,
  and the controls run off both edges, which cuts off the count on Notes. At 20 pixels the controls
  still fit.
- **Should it fit a shorter window?** At 568 by 232, which is under README.md's limit, the controls
  cover the last touch's figures. A small phone on its side may be left that little by its browser.

The rare short hunt and the press above the horizon aren't listed, since the ticket lets them stay.

### Tried, with nothing found

- **Calm it:** a double tap, Enter held on the button, and Ctrl+C. In 1,500 random runs of taps, a
  twirl, a morsel and Calm it, nothing circled afterward, and the slowest meal took 19 seconds. A
  finger that's held through calming set a pulse circling again in 46 of 1,440 runs, nearly always
  with Poke, which the ticket allows.
- **Twirl it:** in mid-hunt it left one pulse in all of 1,298 runs. It also worked just after a
  meal, and with a finger held down.
- **The head's own calming:** in 150 runs with up to eight pulses circling, it stopped them all by
  3 minutes 19 seconds. Half of those began with a poke on every tick for 20 seconds. The numbers
  stayed in the proofs' ranges, and the animal ended upright.
- **Food:** a burst of 25 presses, and 60 random mixes of taps, twirls and morsels. In 2,000 runs, a
  morsel dropped just after a few taps never left a pulse circling that wouldn't have without it.
- **Layout:** the tests' 325 windows with "Calm it" and with "Calming…" on the button. Then those
  and over 200 other sizes with "Strength 100", "right shoulder", "Too startled to eat." and two
  announcements. The notes scroll at 568 by 300.
- **The rest:** keys while the notes are open, a capital T, a finger's stroke at pixel ratios of 1
  and 3, one chime for each beat, and steady memory over a minute and a half.
