# Reviews

## 2027-01-08, second review, at ffe4a91

Two more bugs, both in how the page meets the browser. The program wasn't changed, so the two in the
first review still stand. This one looked where that one didn't.

### Bugs

**1. On a phone, zooming in on the notes can put every control out of reach.**
- Input: at 390 by 800 with a touch screen, tap Notes. Spread two fingers from 40 to 180 pixels
  apart, round (270, 130), which enlarges the text 1.5 times. Tap Close. Then try to zoom out, or to
  drag the page to its controls.
- Right answer: the visitor can get back to the whole page. It let them zoom in, and README.md says
  that the panels and controls are inside the window.
- What it did: it stayed zoomed in, with the sea filling the screen. The instruments and all of the
  controls were off it, including Notes. Nine pinches, nine drags and a double tap didn't move the
  view, and those that landed on the animal touched it. A reload kept the zoom too. The same
  happened at 1.6 and 2.3 times. While the notes are still open, a pinch does zoom out.
- Seen on the built site, with Chromium's touch emulation, and not on a real phone.

**2. After the browser resets its graphics, the sea is gone and the animal smears until a reload.**
- Input: open the page at 800 by 500, in a Chromium that draws canvases on the GPU. Restart its
  graphics process with the DevTools command `Browser.crashGpuProcess`, and watch. A visitor would
  meet this when a graphics driver resets, or a phone takes back a hidden tab's graphics memory.
- Right answer: the animal swims over its reef as before. The browser restored every canvas within
  six seconds, and the diagram came back as it should.
- What it did: the reef and the blue water never came back, and each frame was left under the next.
  The animal lay on a pile of its old outlines, against black, in a solid band of old glow that hid
  where the pulses were. It was the same a minute later, and after a resize. A reload loses the
  animal's trust and the discoveries.
- Seen in both of two tries on the built site, with a GPU in software (`--enable-gpu
  --use-angle=swiftshader --enable-unsafe-swiftshader --ignore-gpu-blocklist
  --enable-gpu-rasterization`). The reset was forced, so how often it happens wasn't measured.

### For the owner to decide

- **Should it turn back for any morsel that it smells?** README.md promises a meal only within two
  lengths, and undisturbed. A morsel 2.8 lengths behind a new animal was never eaten, though one at
  2.5 was. In 3 of 120 runs, one that was dropped within two lengths just after pokes was lost too.
  The animal swam away while startled, smelled it for two or three seconds, and went on out of
  range. Such a morsel holds one of the five places for two minutes.

### Tried, with nothing found

- **Several morsels:** in 150 runs with two to five round it, it ate them all, each within 40
  seconds of the last.
- **The button while pulses circle:** it never went back to "Twirl it" too soon. That was with a tap
  of each tool at every cell, with each tool held at 24 cells, and through the head's own calming of
  one to four pulses.
- **Twirl it just after a meal:** it left one to five pulses in 30 runs, and the animal stayed
  upright.
- **Discoveries:** doing as the hints say found all nine, in all of 40 runs. After ten idle minutes
  it was level, nothing had circled, and it still hunted.
- **Strokes:** letting go over the controls or outside the window, a second mouse button, opening
  the notes in mid-stroke, a pen that hovers and then presses, and two fingers that are nearly still.
- **Keys:** the order of Tab, keys after dismissing an announcement or closing the notes, the number
  pad, and a French layout's shifted digits. With a Russian layout, the P key does nothing.
- **The rest:** a pile of announcements with one dismissed, by finger and by mouse, leaving the page
  and going Back, a light color scheme, and forced colors.

## 2027-01-08, at 3a4ad70

Two bugs, both in Calm it. The program wasn't changed.

### Bugs

**1. On a touch screen, the controls do nothing while another finger is on the sea or the diagram.**
- Input: at 390 by 800 with a touch screen, tap Twirl it and wait 4 seconds. Hold one finger on the
  animal, or on the diagram's left side. With a second finger, tap Calm it.
- Right answer: every pulse stops, the button says "Calming…", and the held finger goes on being
  felt. The ticket asks for just that ("also from a finger that's held down"), and README.md says
  that Calm it "stops every pulse at once". A phone has no other way to choose it.
- What it did: nothing, on three taps in a row. The instruments still said that pulses were
  circling, and the button still said "Calm it". Pause and Poke were ignored in the same way, and so
  was Calm it with the first finger on open water. Once that finger lifted, one tap worked.
- Seen on the built site, with Chromium's touch emulation, and not on a real phone. With a finger
  held, a mouse's click on Calm it does work.

**2. A tap just before Calm it can leave a pulse circling after it.**
- Input: at 1280 by 800, choose Twirl it and wait 4 seconds. Press S and wait a second. Press T,
  and 50 ms later press C. Press S, and wait 5 seconds. This was a page test at 20 frames a second.
- Right answer: "Every pulse meets another." The tap was over before C, and nothing touched it
  afterward. The ticket's first "must hold" and README.md both say that after Calm it nothing
  circles until it's touched or twirled again.
- What it did: the button said "Calming…", and then the instruments said "1 pulse is circling."
  That happened in 4 of 8 tries, with first waits from 4.0 to 4.7 seconds, and in 5 of 20 on the
  built site, with the keys 30 or 60 ms apart.
- It's rare, since the tap and Calm it have to fall between the same two ticks. Those are 133 ms
  apart in slow motion, and otherwise 33.

### For the owner to decide

- **Should the layout allow for large text?** README.md promises it only for fonts of the usual
  size. At 360 by 640, with the browser's font size at 24 pixels, the diagram vanishes altogether,
  and the controls run off both edges, which cuts off the count on Notes. At 20 pixels the controls
  still fit.
- **Should it fit a shorter window?** At 568 by 232, which is under README.md's limit, the controls
  cover the last touch's figures. A small phone on its side may be left that little by its browser.

The rare short hunt and the press above the horizon aren't listed, since the ticket lets them stay.

### Tried, with nothing found

- **Calm it:** a double tap, Enter held on the button, and Ctrl+C. In 1,500 random runs of taps, a
  twirl, a morsel and Calm it, nothing circled afterward, and the slowest meal took 19 seconds. A
  finger that's held through calming set a pulse circling again in 46 of 1,440 runs, nearly always
  with Poke, which the ticket allows.
- **Twirl it:** in mid-hunt it left one pulse in all of 1,298 runs. It also worked just after a
  meal, and with a finger held down.
- **The head's own calming:** in 150 runs with up to eight pulses circling, it stopped them all by
  3 minutes 19 seconds. Half of those began with a poke on every tick for 20 seconds. The numbers
  stayed in the proofs' ranges, and the animal ended upright.
- **Food:** a burst of 25 presses, and 60 random mixes of taps, twirls and morsels. In 2,000 runs, a
  morsel dropped just after a few taps never left a pulse circling that wouldn't have without it.
- **Layout:** the tests' 325 windows with "Calm it" and with "Calming…" on the button. Then those
  and over 200 other sizes with "Strength 100", "right shoulder", "Too startled to eat." and two
  announcements. The notes scroll at 568 by 300.
- **The rest:** keys while the notes are open, a capital T, a finger's stroke at pixel ratios of 1
  and 3, one chime for each beat, and steady memory over a minute and a half.
