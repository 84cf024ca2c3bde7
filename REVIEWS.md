# Reviews

## 2027-01-08, at 34fe15d

### Bugs, worst first

Both were seen in Chromium, in a test's tab, at `/?night=3`. Pixels count from the window's top left.

1. **On a phone, rubbing or dragging near the stopcock turns it.**
   - **Input.** In a 390 by 800 window with a touch screen, zoomed out, put a finger on the stopcock at
     (124, 42). Rub back and forth for two seconds between (120.5, 42) and (127.5, 42), which are
     pixels (296, 372) and (314, 372), and lift it.
   - **Right answer.** It stays shut. TICKET.md and README.md both say that a drag turns nothing, and
     this rub is wider than the whole handle.
   - **What it did.** It opened, and a mouse over it then gets "The vacant flat's stopcock is open."
   - **Also.** One slow drag from (119, 42) that ends on it, at (121, 42), (122, 42) or (123, 42), opens
     it too, though the ticket's case 7 rules that out. So does one from the side pipe at (116.5, 42)
     to (120.1, 42). It's the same at 360 by 740 and 320 by 568. At 844 by 390 the drag to (121, 42)
     opens it. A drag from (119, 42) all the way to (124, 42) rightly turned nothing at any size.
2. **Letting go of a pipe turns the stopcock, if the view has moved it under the hand.**
   - **Input.** At 1248 by 896, press + once. Hold the mouse down on the copper at (114, 42), which is
     pixel (1168, 272), and see "Your hand muffles the pipe." Keep the mouse still, press the right
     arrow once, and let go.
   - **Right answer.** It stays shut. The press began on the copper ten units away, so it isn't a click
     within four units of the stopcock.
   - **What it did.** It opened as the button lifted.

### For the owner to decide

- **With the stopcock open, the same presses can bring one more question, or one fewer.** README.md
  says that a question can come a third of a second later. The repeat then comes later too, and so meets
  a different hand. In night 3, open the stopcock on arrival, hold (100, 42) for 8.8 seconds, wait 15.4,
  and hold it for one more. Three seconds later the caption is "Osip waits, and listens." With the
  stopcock left shut, 3. d2–d4 has arrived by then. It's the hand that muffles the knock, so I don't
  count this as a bug, but the ticket says that turning it "never brings a question".
- **While a lost GPU is away, the caption is "This page needs WebGPU."** A visitor might reload and lose
  the night, though it comes back whole if they wait.

### Tried, with nothing found

- 120 whole games, with a random hand, frame rate and stopcock. Each had the moves of its untouched
  night, and the boiler left no rib or icicle.
- Two nights in the page with about 60 random holds each, and clicks on the stopcock, beside the same
  world run outside the browser. The captions, scores, counts of melted ribs and 78 cards agreed.
- Half an hour of the night with the copper held, and then Read. A lost GPU while reading, a tab hidden
  for ten minutes, and 80 random clicks, keys and reloads.
- The keys after the focused button is disabled, windows from 1 by 1 to 3840 by 2160, and negative, huge
  and badly escaped numbers for `night`.
- Pictures of the open flat with its violet question and thick repeat, of the card, and of full zoom.

I had no real phone, GPU or screen reader, and didn't listen to the sound.

## 2027-01-08, a second look, at 4451225

The code is the same as above, so those two bugs stand. This time I ran the built site in a plain
headless Chromium, in real time, and sent it input that a test's tab can't make.

### Bugs

1. **On a phone, pinching the card can leave the page stuck, magnified, with no button in reach.**
   - **Input.** Open `/?night=3` in a 390 by 800 window with Chromium's mobile and touch emulation, and
     tap Read. Spread two fingers on the card, about pixel (195, 470), from 80 to 360 pixels apart, as
     if to read its small print. The browser magnifies the page 2.9 times. Then flick down the screen,
     from (200, 250) to (200, 700) in a fifth of a second, to look at the house.
   - **Right answer.** The visitor can pinch or drag back to the panel, switch Read off, and go on with
     the night.
   - **What it did.** The screen shows only the middle of the house, with no panel, caption or button.
     Pinching in at the top, middle or bottom, dragging up, down or sideways, and tapping twice all
     leave it so. Read can't be switched off, so the night stays stopped. A reload loses the night, and
     the page comes back just as magnified, still with no button in view.
   - **Also.** Magnify it just 2 times, drag to the Read button and switch it off. The top floor and
     both ends of the house are now off the screen, and no pinch or drag on the picture brings them
     back. Here the Read button stays in view, so the visitor can get back to the panel.

### For the owner to decide

- **Zoomed in, the hand grips a pipe that it isn't touching.** The hand shrinks with the zoom, but its
  reach doesn't. At 1248 by 896 and full zoom, press on a fern 115 pixels below the copper at (98, 20).
  The fist jumps up to the pipe and muffles the move. The ribs at the pointer melt, and the rime under
  the fist stays. README.md allows a grip from 3.6 units, but someone who zooms in to melt one fern
  may not expect it.
- **Without WebGPU, the mouse has no pointer** except over the buttons. The page hides the browser's,
  and can't draw the hand.
- **The boiler's meltwater freezes again in the next game.** Half a minute into night 3's second game,
  there are 144 icicles that no hand made. In night 1248 there are 75, mostly in the cellar. They look
  natural, but README.md gives the impression that a game begins with none.

### Tried, with nothing found

- The games of 2,000 seeds, against a chess program that I wrote separately. Every move, its notation
  and each ending agreed, with 451 captures en passant, 353 promotions and 4 stalemates. None of them
  ended by repetition.
- 30 nights with the stopcock left shut and a hand that darts about the house, at three frame rates,
  against dc2d1f0, from before the pipe was mended. Every rib had the same times and place.
- The middle and right buttons, two buttons at once, a lost release, a drag out of the window and back,
  a drag from a button onto the stopcock, a pen, and holding a pipe after a double click or Select All.
- A long touch, three fingers, and a second finger on a button.
- Clicks on the stopcock at pixel ratios of 0.5, 1.25 and 2. The layout in eleven windows, with Read on
  and off, and with the browser's font at 16 and 24 pixels.
- The notes that Sound starts. Two moves had their rhythms, and there were none in Read or with it off.
- Eight minutes of Hurry, through four games' ends, with steady memory and frame rate.

I had no real phone, so the bug was seen only in emulation. I had no real GPU or screen reader either.
