# Frost Between Two Players

The boiler has failed, and Vera and Osip pass the night knocking chess moves along the heating
pipes. A move is fifteen knocks, spelled by the long and short pauses between them. At each bracket
that a knock passes, the frost grows one rib, so every move leaves a fern in every room that hears
it. When a game ends the boiler catches just long enough to thaw the walls, and they begin again.

    stet run    # serves it at http://127.0.0.1:8080, for a browser that has WebGPU

- **Move over the frost** to melt it, and press to use your whole palm. It runs down in beads and
  freezes below as icicles, which you can melt too.
- **Hold the copper pipe** to muffle a move. The listener waits and knocks a violet question, and the
  repeated move grows twice as thick. Holding an iron side pipe only shields the rooms beyond it.
- **Click or tap the vacant flat's stopcock** to let the frost in, as described below.
- **Warm the residents.** They like it.
- **Switch on *Read*** to stop the night and spell any fern, as described below.
- **Zoom in** with the wheel, two fingers, the buttons, or + and - and the arrow keys. *Sound* plays
  the knocks, and *Hurry* runs the night five times as fast. A game usually takes ten or fifteen
  minutes. `/?night=7` always plays the same games. The first parameter that's named `night` counts,
  wherever it stands, and the night is random if that isn't a whole number.

A finger melts and holds nothing for its first 0.15 seconds of real time, in case it's the start of a
pinch. If a second finger joins it by then, neither ever does. Otherwise it becomes the hand, and melts
what it has rubbed so far. A shorter tap melts its patch as it lifts. The finger that's left after any
pinch only pans. A mouse has no delay.

A press takes hold of a pipe within 2.6 units of one of its joints, which are two units apart, and lets
go at 3.6. Both reaches shrink as the hand does, by the square root of the zoom, to 1.06 and 1.47 at full
zoom. But a press on a drawn pipe always takes hold, at any zoom.

No pinch or double tap magnifies the page itself, wherever it starts, and that goes for a trackpad too.
One finger scrolls the score and the panel. The browser's own zoom and font settings work as usual.

If the browser takes the GPU away, the night stands still, and until the picture returns the caption is
"The picture is lost for now. The night will wait." Only a page that has never had WebGPU says that it
needs it.

## The vacant flat's stopcock

It's at (124, 42), and it alone shuts the vacant flat off. The other three are iron gray, and do nothing.

- **A click or a tap opens it, and another shuts it.** It turns as the button or the finger lifts. A drag
  or a pinch turns nothing, and the hand melts and holds there as it does elsewhere.
- **A press turns it only if** it begins and ends within four units of it, never strays more than three
  units from where it began, and the view doesn't move meanwhile. Anywhere in the picture, a press that
  goes more than a few pixels is a drag, even if that's less than three units.
- **Open,** its handle is green and lies along the pipe. The knocks run on to the flat's radiator, and
  its bracket grows ferns like any other.
- **Shut,** its handle is red and stands across the pipe. It keeps the knocks out, and the ferns stay.
- **It's shut when the page opens,** and stays as it was left from one game to the next.
- **During a game, the caption says whether it's open or shut** while the hand is within those four
  units, in place of any words about a side pipe.
- **While *Read* is on,** a click there picks a fern, and turns nothing.
- **Only the visitor turns it.** That never changes which moves are played, and never brings a question.
  A night in which it's never turned has the knocks and ferns that it had when the pipe was broken.

## Reading the frost

While *Read* is on, the night stands still, and the pointer is a cold glass that melts and holds
nothing. A drag pans. Switched off, the night goes on from the same tick, as if that time had never
passed, and the hand comes back where the pointer is.

- **A pick is one message at one bracket.** Reading opens on the last move that arrived, at the
  stargazer's bracket, or with nothing picked if none has.
- **A click or a tap** picks the fern with the nearest standing rib within two units, the newer on a
  tie. With none in reach, the pick stays.
- ***Earlier* and *Later*** step through this game's messages that have grown a rib anywhere, and a move
  in the score picks the message that delivered it. They keep the bracket.
- **The picked message's ferns glow** in every room, and the picked one is marked. Both boards show the
  game as it stood when that message ended, or as it stands if it hasn't.
- **The card spells the picked fern** from its own standing ribs, in five groups: the file and rank
  left, the file and rank reached, and what a promoted pawn would become. A group that lacks a rib is
  a "?". The card counts the ribs that have melted and the knocks that never came. A question spells
  nothing.

## The rules that it keeps

The night moves in ticks, thirty to a second. A pipe is a row of joints, two units apart, and a knock
goes one joint in a tick. A message is a move, a question or a repeated move.

The rules below are proved, whichever joints are held and when. They all leave out three things, which
are only tested: what the page makes of a mouse or a finger, how far the warmth of the hand and the
boiler reaches, and that the screen shows the right picture and words. Nothing proves that the page
can't panic or hang.

- **The ribs match the knocks.** At each tick, a bracket gains one rib if a knock is there, and none
  otherwise. The rib records that tick and which knock it is, and goes on the tip of that message's
  fern. The older ferns stay as they were, so every knock of a game has its rib.
- **Melting leaves the record alone.** It marks one rib as melted, once, and changes no other rib and
  nothing in the game. Until the game is over, no rib melts unless the hand is there or a finger has
  just rubbed.
- **Knocks travel only through connected pipe, and through all of it.** Every knock in the pipes was
  really struck, goes from one joint to the next, and stops at a held joint and at a shut stopcock. Only
  a pressed pointer holds a pipe.
- **The hand muffles only joints that it has gripped or slid along since the last tick.** A gripped joint
  is within 3.6 units of the pointer. That shrinks with the hand, unless the pointer is on a pipe. A joint
  that's slid along, between two grips, was under the palm. That the hand does take hold, of which joint,
  and what counts as on a pipe, are only tested.
- **A hand that keeps still muffles one joint at most.** After a slide, that counts from the next tick
  on. That the hand counts as still when the view moves under it is only tested.
- **Nothing but the hand and a shut stopcock stops a knock.** Nobody begins a message until the last one
  has died away, and by then one that was sent with no hand on the pipes has been heard whole, however
  the stopcock was turned meanwhile.
- **The stopcock makes no difference to what the listener hears of a message,** if the hand holds the
  same joints at the same points in that message. It can delay the next message, though, so a press at
  the same time of night may muffle a knock that it would have missed. That the same moves are chosen
  is only tested.
- **The stopcock starts shut, and the night never turns it,** even between games. It turns just when
  the page takes a press for a click on it.
- **Such a press begins and ends within four units of it,** strays no more than three, and has had no pan,
  zoom or switch of Read. Which point of the house is under a pixel is only tested. So is that a shorter
  drag, a pinch or a resized window turns nothing, and that a real click does turn it.
- **Both boards hold the same game,** though the mover plays the move that was meant, and the
  listener the one that's decoded from the times of the knocks that arrived.
- **That game is legal.** It starts from the opening position, each neighbor moves only their own
  color, in turn, and each move passes the program's test of what's legal. That never lets a player move
  the other's piece, take their own, or end up in check. Apart from castling and taking en passant, a
  move changes only its two squares. That the program has the laws of chess right is only tested.
- **A piece moves exactly when the last knock of its whole message arrives.**
- **A muffled move is asked for and repeated,** and is never dropped or changed. Any one knock of the
  question is enough, and a question that's wholly muffled is asked again.
- **The knocking ends just when the game does,** and only a finished game is replaced. It's checkmate
  or stalemate exactly when there's no legal move. It's never drawn for too few pieces while a pawn, a
  rook or a queen is left. A player resigns only after the 20th move, when ten or more pawns behind.
- **The sentence for a checkmate or a resignation names the right player.**
- **A move is written with "#" exactly when it's checkmate,** and with "+" exactly when it's any other
  check. Which moves go on the score sheet is only tested.
- **No meltwater is made or lost.** A melted rib pours one drop, or two if it's a repeated move's, and
  each drop is in a bead or an icicle, or has drained.
- **An icicle only grows if a bead was above it,** and water that's poured under a ledge never joins
  a bead above it. Where water starts, that it runs down and that it does freeze are only tested.
- **Warmth melts icicles.** On every third tick, each one that the hand or the boiler reaches loses a
  drop.
- **The world doesn't change while Read is on.** That the hand then comes back without disturbing it is
  only tested.
- **No fern spells a wrong sign.** A group gives its letter, digit or piece just when all its knocks have
  standing ribs, and then it's that of the move that was knocked. So a move's whole fern spells that
  move. A question spells nothing. That the card is given the picked fern is only tested.
- **The position that Read shows is one that this game has reached.** That it's the right one for the
  pick, and that both boards draw it, are only tested.

These are only tested.

- That the opening position, the legal moves, check, castling and en passant follow the laws of
  chess. They match the published move counts of four positions. There are examples of what counts as
  the same position, of which pieces can't win, and of resigning by the pieces' worth.
- That each link is one short length of pipe, that the pipes have no loops, that the stopcock shuts off
  just the vacant flat, and that a hand stops a move at every joint of the copper main and at no other.
- That a night whose stopcock is never turned has its old knocks and ferns. Four nights, two of them
  with a meddling hand, are compared with a record from before the pipe was mended.
- That the night runs at thirty ticks a second, and that a game is played to its end after any
  meddling. The boiler then melts every rib and icicle, and the next game begins.
- That a whole game can be read back from the ribs' times, and that their spacing on the wall
  follows those times.
- All the geometry: which joints the hand holds, that no knock passes it as it slides along the main,
  which ribs, rime and icicles a warm patch reaches, where a rib's or an icicle's water starts, and
  that beads run down and freeze. Rime and icicles come out the same at any frame rate.
- That each stem stays in its bracket's room, out to the tips of its ribs' shafts.
- That a rib melts, whole, when warmth reaches any part of either shaft, to within half a unit of where
  they're drawn. One that's still sprouting counts for as far as it has grown.
- That a mouse or a finger takes hold of a pipe, even after a pinch, and lets go when it's lifted,
  interrupted or leaves, or when a mouse moves with no button down. It melts a stroke only where it was
  rubbed.
- That a pinch whose fingers land within 0.15 seconds of each other melts and muffles nothing until both
  have lifted, and the other rules above for a finger. It relies on the browser to report the second
  finger before the first frame after that time.
- Moving the view. The middle button, a lost release and a drag beyond the window are tested only as
  functions, since the test browser can't make them.
- That no pinch or double tap magnifies the page, in Chromium. test/trackpad.py tries a trackpad's.
- That the mouse and the others who move about feel the hand where they are.
- The other captions, the score sheet, and which night an address chooses.
- That nothing a pointer does while Read is on is felt afterward. What a click, a step or a move of the
  score picks, and the card's drawing, gaps and counts.
- That no words, shading or buttons cover a room while the view is zoomed out, in windows from 320 by 280
  to 1920 by 1200. In a short one, the title and the buttons move up into the sky. While Read is on, the
  house shrinks to make room for a panel.
- What's drawn. site/src/app.tests looks in the picture for the shivers, ferns, rime, boards, pieces,
  hand, beads, icicles, stopcocks, residents and boiler, and reads the captions. site/src/reader.tests
  looks for the glowing ferns, the glass and the boards of ice.
- That a question's fern is as full as a move's, by the area of its vanes.

A few things are checked as it runs, and would stop the world with a panic: some indexes and sums,
that each fern has a stem, that each move has a message, that each bracket is indoors, and that the hand
is no larger than a whole one.

Nothing checks how the knocks sound, and no real screen reader has tried the card. It has only
been run on a GPU that's drawn in software, and on no real phone.

## Choices that the brief left open

- The spots that grow ribs are the pale brackets. The short rime on every pipe comes from the cold
  alone, records nothing, and gives no water when it melts.
- The hand needs a pointer. The keys only move the view and work the buttons. A pen counts as a mouse.
- A tap's patch, or what a finger rubbed while it waited, is warm for a tenth of a second, which is long
  enough to clear the rime.
- A press on the stopcock that goes nowhere is a click, however long it lasts. One that's made while
  there's no picture, as after a lost GPU, turns nothing.
- Resizing the window or switching Read moves the view, so a press that lasts through either turns
  nothing. A key or a wheel that can't move the view any farther doesn't spoil a click.
- A knock that's already past the stopcock runs on when it's shut. The neighbors wait for those in the
  vacant flat as for any others, so with it open, the question after a muffled move can come about a
  third of a second later.
- So that an unturned night keeps its knocks, the hand grips on either side of the mend at (126, 42), and
  one that slides over the stopcock within a frame muffles only the flat's side on its way.
- The boiler's last meltwater may freeze into icicles in the next game.
- A bracket keeps all its ferns until the game is over. So for as long as a pipe is held, the
  questions' ferns pile up, without a limit.
- A click is measured to a rib's two shafts, as warmth is. The picked fern is golden, and it and its
  bracket are ringed. The boards are blue while Read is on.
- With nothing picked, *Later* goes to the first message that has grown a rib, at the stargazer's bracket.
- The card counts a knock that hasn't had the time to reach the bracket as "not due yet", and not as one
  that never came. A gap beside a missing rib is drawn neither long nor short.
- Switching Read interrupts a finger that's still waiting, so what it has rubbed doesn't melt.
- In a very short window the whole panel scrolls, as well as the score.
- You come in after each player has moved twice. After the 20th move, a player who is ten pawns behind
  resigns, and after the 35th they agree on a draw. They also call it a draw when a position comes a
  third time, or when neither has more than a king and one bishop or knight.

## The code

It's all in site/src. Start with world.stet, which moves everything, and painter.stet, which draws it.
reading.stet has the pick, and reader.stet and card.stet are the panel that shows it.

| Folder | What's in it |
|-|-|
| chess/ | the laws, a game, and an amateur to play it |
| rules/ | the code of knocks, the pipes, the players' exchange, the records of frost and water, and how to read them |
| house/ | this house's rooms and pipes, and where the ferns and icicles lie |
| draw/ | the shaders |
| scenery/ | the building and its people, put together from flat shapes |

It uses Stet's look, icons and gestures, and extra/zoomable's rules and buttons. It leaves out the
`Zoomable` frame, in which a drag pans, because here a drag is the hand. It has no shortcuts or
tooltips, since its keys are the gestures' and its own buttons are labeled. The score is a list of
plain buttons. It isn't an extra/data_table, since it has nothing to sort or filter and has to wrap into
a few lines, and it leaves out widgets/list_keys, since the arrows move the view. The panel has a fixed
size, so it needs no extra/panes.
