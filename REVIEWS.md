# Reviews

## 2027-01-08, at 34fe15d

### Bugs, worst first

Both were seen in Chromium, in a test's tab, at `/?night=3`. Pixels count from the window's top left.

1. **On a phone, rubbing or dragging near the stopcock turns it.**
   - **Input.** In a 390 by 800 window with a touch screen, zoomed out, put a finger on the stopcock at
     (124, 42). Rub back and forth for two seconds between (120.5, 42) and (127.5, 42), which are
     pixels (296, 372) and (314, 372), and lift it.
   - **Right answer.** It stays shut. TICKET.md and README.md both say that a drag turns nothing, and
     this rub is wider than the whole handle.
   - **What it did.** It opened, and a mouse over it then gets "The vacant flat's stopcock is open."
   - **Also.** One slow drag from (119, 42) that ends on it, at (121, 42), (122, 42) or (123, 42), opens
     it too, though the ticket's case 7 rules that out. So does one from the side pipe at (116.5, 42)
     to (120.1, 42). It's the same at 360 by 740 and 320 by 568. At 844 by 390 the drag to (121, 42)
     opens it. A drag from (119, 42) all the way to (124, 42) rightly turned nothing at any size.
2. **Letting go of a pipe turns the stopcock, if the view has moved it under the hand.**
   - **Input.** At 1248 by 896, press + once. Hold the mouse down on the copper at (114, 42), which is
     pixel (1168, 272), and see "Your hand muffles the pipe." Keep the mouse still, press the right
     arrow once, and let go.
   - **Right answer.** It stays shut. The press began on the copper ten units away, so it isn't a click
     within four units of the stopcock.
   - **What it did.** It opened as the button lifted.

### For the owner to decide

- **With the stopcock open, the same presses can bring one more question, or one fewer.** README.md
  says that a question can come a third of a second later. The repeat then comes later too, and so meets
  a different hand. In night 3, open the stopcock on arrival, hold (100, 42) for 8.8 seconds, wait 15.4,
  and hold it for one more. Three seconds later the caption is "Osip waits, and listens." With the
  stopcock left shut, 3. d2–d4 has arrived by then. It's the hand that muffles the knock, so I don't
  count this as a bug, but the ticket says that turning it "never brings a question".
- **While a lost GPU is away, the caption is "This page needs WebGPU."** A visitor might reload and lose
  the night, though it comes back whole if they wait.

### Tried, with nothing found

- 120 whole games, with a random hand, frame rate and stopcock. Each had the moves of its untouched
  night, and the boiler left no rib or icicle.
- Two nights in the page with about 60 random holds each, and clicks on the stopcock, beside the same
  world run outside the browser. The captions, scores, counts of melted ribs and 78 cards agreed.
- Half an hour of the night with the copper held, and then Read. A lost GPU while reading, a tab hidden
  for ten minutes, and 80 random clicks, keys and reloads.
- The keys after the focused button is disabled, windows from 1 by 1 to 3840 by 2160, and negative, huge
  and badly escaped numbers for `night`.
- Pictures of the open flat with its violet question and thick repeat, of the card, and of full zoom.

I had no real phone, GPU or screen reader, and didn't listen to the sound.
