# Frost Between Two Players

This is a small world to watch and play with in a web browser. The boiler of an apartment block has
failed, and two neighbors, Vera and Osip, pass the night knocking chess moves along the heating
pipes. Each knock adds a rib to a fern of frost, so the walls fill with a record of their game. Your
pointer is a warm hand, which can melt the frost or muffle a move.

## Try it

You need Stet, and a browser that has WebGPU. Run this command in the project's folder.

    stet run

1. Open <http://127.0.0.1:8080/?night=3>. Vera, at the top left, is knocking her third move to Osip,
   at the bottom right. The caption says "Vera knocks a move."
2. Within five seconds, press on the copper pipe beside the bathtub, and hold it. Her move can't get
   through, and the caption soon says "Osip waits, and listens. Your hand muffles the pipe." If you
   were too late, reload the page.
3. Let go. Osip knocks a question, which grows violet ferns, and Vera's answer grows ferns that are
   twice as thick. The caption then says "Osip has heard it all: d2–d4.", and the pawn moves on both
   boards.
4. Click *Read* before Osip's reply has arrived. The night stops, and a card spells out one of those
   ferns as d, 2, d, 4 and "queen", which only matters when a pawn is promoted.

You can also rub the frost to melt it, click the red stopcock to let the frost into the vacant flat,
and warm the residents, who like it. [The other rules](#the-other-rules) say how each of those
works.

## What's proved

The night moves in *ticks*, thirty to a second. Distances are in *units*, and the picture is 156 of
them wide. A pipe is a row of *joints*, two units apart, and a knock goes one joint in a tick. Ferns
grow from the pale *brackets* on the pipes. A *message* is a move, a question or a repeated move.

`stet prove` proves these rules, whichever joints are held and when. None of them covers what the
page makes of a mouse or a finger, how far warmth reaches, or what the screen shows.

**The frost**

- At each tick, a bracket gains one rib if a knock is there, and none otherwise. The rib records
  that tick and which knock it is, and goes on the tip of that message's fern. The older ferns stay
  as they were.
- Melting marks one rib as melted, once, and changes no other rib and nothing in the game. Until the
  game is over, no rib melts unless the hand is there or a finger has just rubbed.
- A melted rib pours one drop, or two if it's a repeated move's, and each drop is in a bead or an
  icicle, or has drained.
- An icicle only grows if a bead was above it, and water that's poured under a ledge never joins a
  bead above it. On every third tick, each icicle that the hand or the boiler reaches loses a drop.

**The pipes**

- Every knock was really struck, and goes from one joint to the next through all the connected pipe.
  It stops at a held joint and at a shut stopcock, and nothing else stops it.
- Nobody begins a message until the last one has died away. By then, one that was sent with no hand
  on the pipes has been heard whole.
- Only a pressed hand muffles, and only the joints that it has gripped or slid along since the last
  tick. If it keeps still, that's one joint at most, counting from the tick after a slide.
- A gripped joint is within [the hand's reach](#the-hand), or within a whole hand's if the pointer
  is on a pipe. A joint that's slid along, between two grips, was under the palm.
- The stopcock starts shut, and the night never turns it, even between games. It turns just when the
  page takes a press for [a click on it](#the-stopcock). Such a press has kept to that rule's
  distances, and has had no pan, zoom or switch of Read.
- The stopcock makes no difference to what the listener hears of a message, if the hand holds the
  same joints at the same points in that message. So turning it never itself brings a question.

**The game**

- Both boards hold the same game, though the mover plays the move that was meant, and the listener
  the one that's decoded from the knocks. A piece moves exactly when the last knock of its whole
  message arrives.
- A muffled move is asked for and repeated, and is never dropped or changed. Any one knock of the
  question is enough, and a question that's wholly muffled is asked again.
- The game starts from the opening position, and each neighbor moves their own color in turn. Each
  move passes the program's test of what's legal, which never lets a player move the other's piece,
  take their own, or end up in check. Apart from castling and taking en passant, a move changes only
  its two squares.
- The knocking ends just when the game does, and only a finished game is replaced. It's checkmate or
  stalemate exactly when there's no legal move, and never a draw for too few pieces while a pawn, a
  rook or a queen is left. A player resigns only when [that rule](#the-night) allows it.
- The sentence for a checkmate or a resignation names the right player. A move is written with "#"
  exactly when it's checkmate, and with "+" exactly when it's any other check.

**Reading**

- The world doesn't change while Read is on, and the position that Read picks is one that this game
  has reached.
- A group of a fern's ribs gives its letter, digit or piece just when all its knocks have standing
  ribs, and then it's that of the move that was knocked. A question spells nothing.

## What's only tested

`stet test --scripts` tests the following, and needs Chromium.

- **Chess.** The legal moves match the published counts of four positions. There are examples of the
  same position coming again, of pieces that can't win, and of resigning. A game is played to its
  end after any meddling, and can be read back from its ribs' times.
- **The pipes.** They have no loops, and each link is one short length. The stopcock shuts off just
  the vacant flat, and turning it changes no move. A hand stops a move at every joint of the copper
  and at no other, and no knock passes it as it slides. Four nights with the stopcock shut are
  compared with a record.
- **The frost's shapes.** The ribs are spaced by their times, each fern stays in its bracket's room,
  and a question's is as full as a move's. Tests also cover which ribs, rime and icicles are warmed,
  where water starts, that it runs down and freezes, and that the boiler thaws every rib and icicle.
- **Frame rates.** The night keeps its speed at 4, 32 and 128 frames a second. A resting hand wipes
  off nearly the same rime, and a single bead leaves the same icicles, at rates from 4 to 144. A
  whole house's icicles can differ from one rate to another.
- **The controls.** That includes which point is under a pixel, which joint the hand takes and when
  it lets go, that a real click turns the stopcock and a drag, a pinch or a resized window doesn't,
  and all of a finger's rules. The middle button, a lost release and a drag beyond the window are
  tested without a browser. test/trackpad.py tries a trackpad's pinch.
- **Read.** Tests cover what's picked, that the card and the boards show that pick, and that nothing
  a pointer does meanwhile is felt afterward.
- **The screen.** Tests look in the picture for the shivers, ferns, rime, boards, pieces, hand,
  glass, beads, icicles, stopcocks, residents and boiler. They read the captions and the score, and
  try windows from 320 by 280 to 1920 by 1200. They also cover the night's address, a lost GPU, and
  that those who move about feel the hand where they are.

A few things are only checked as it runs, and would stop the world with a panic: some indexes and
sums, that each fern has a stem, that each move has a message, that each bracket is indoors, and
that the hand is no larger than a whole one. Nothing proves that the page can't panic or hang.

Nothing checks how the knocks sound. The page has only been run in Chromium, on a GPU that's drawn
in software, and never on a real phone or with a real screen reader.

## Known limits

- Without WebGPU, the mouse has no pointer except over the buttons.
- If Read is switched while the GPU is away, the last frame is stretched until the picture returns.
- A browser that's set to force pinch zoom may still magnify the page. That's untried.

## The other rules

### The night

- The same number for `night` always gives the same games. The first parameter with that name
  counts, wherever it stands, and the night is random if that isn't a whole number.
- You come in after each player has moved twice, and a game usually takes ten or fifteen minutes.
  *Hurry* runs the night five times as fast, and *Sound* plays the knocks.
- A move is fifteen knocks, and is spelled by the long and short pauses between them.
- After the 20th move, a player who is ten or more pawns behind resigns, and after the 35th they
  agree on a draw. It's also a draw when a position comes a third time, or when neither has more
  than a king and one bishop or knight.
- A bracket keeps all its ferns until the game is over, so while a pipe is held, the questions'
  ferns pile up without a limit.
- After a game, the boiler catches just long enough to thaw the walls, and they begin again. Its
  last meltwater may freeze into icicles in the next game.
- The short rime on every pipe comes from the cold alone. It records nothing, and gives no water
  when it melts.

### The hand

- A mouse or a finger is the hand, and a pen counts as a mouse. The keys only move the view and work
  the buttons.
- The hand melts what it's rubbed over, with a fingertip or, while it's pressed, with its whole
  palm. It doesn't rub when it jumps, or when the view moves under it. The water runs down in beads
  and freezes below as icicles.
- A rib melts whole when warmth reaches either of its two shafts, as far as they've grown, to within
  half a unit of where they're drawn.
- Holding the copper pipe muffles a move. Holding an iron side pipe only shields the rooms beyond
  it.
- A press takes hold of a joint within 2.6 units, and keeps it up to 3.6, which is the hand's
  *reach*. The hand and both distances shrink by the square root of the zoom, to 1.06 and 1.47 at
  full zoom. But a press on a drawn pipe always takes hold.
- The hand also lets go when its pointer is lifted, is interrupted or leaves, or when a mouse moves
  with no button down.
- The hand treats the *mend*, which is the joint at (126, 42), as a gap. It grips on either side,
  and a slide across it within one frame muffles only the vacant flat's side on its way. That keeps
  the recorded nights as they are.
- A finger melts and holds nothing for its first 0.15 seconds of real time, in case it's the start
  of a pinch. If the browser reports a second finger by then, neither ever does. Otherwise it
  becomes the hand, and what it has rubbed so far is warm for a tenth of a second, unless Read was
  switched meanwhile. A shorter tap warms its patch in the same way as it lifts. A mouse has no such
  wait.

### The stopcock

- The vacant flat's stopcock is at (124, 42). The other three are iron gray, and do nothing.
- A click or a tap turns it as the button or the finger lifts, however long that takes, and melts
  and holds as any press does. It has to begin and end within four units of the stopcock, never
  stray more than three from where it began, and have a view that keeps still. Resizing the window
  or switching Read moves the view, but a key or a wheel that can't move it any farther doesn't. A
  drag, a pinch or a click while there's no picture turns nothing.
- When it's open, its handle is green and lies along the pipe. The knocks run on to the flat's
  radiator, and its bracket grows ferns like any other.
- When it's shut, its handle is red and stands across the pipe. The flat's ferns stay, and a knock
  that's already past runs on.
- The neighbors wait for the knocks in the flat too, so with it open, the question after a muffled
  move can come about a third of a second later. A press at the same time of night may then muffle a
  knock that it would have missed.
- During a game, while the hand is within those four units, the caption says whether it's open or
  shut, in place of any words about a side pipe.

### Read

- While *Read* is on, the night stands still, and the pointer is a cold glass that melts, holds and
  turns nothing. A drag pans. Afterward the night goes on as if that time had never passed, and the
  hand comes back where the pointer is.
- A *pick* is one message at one bracket. Reading opens on the last move that arrived, at the
  stargazer's bracket, or with nothing picked if none has.
- A click or a tap picks the fern with the nearest shaft of a standing rib within two units, and the
  newer on a tie. With none in reach, the pick stays.
- *Earlier* and *Later* step through this game's messages that have grown a rib anywhere, and with
  nothing picked, *Later* goes to the first. A move in the score picks the message that delivered
  it. They all keep the bracket.
- The picked message's ferns glow in every room. The picked one is golden, and it and its bracket
  are ringed. Both boards are blue, and show the game as it stood when that message ended, or as it
  stands if it hasn't.
- The card spells the picked fern in five groups: the file and rank left, the file and rank reached,
  and what a promoted pawn would become. A group that lacks a rib is a "?", and a gap beside a
  missing rib is drawn neither long nor short.
- The card counts the ribs that have melted and the knocks that never came. A knock that hasn't had
  the time to reach the bracket is "not due yet".

### The view and the page

- The wheel, two fingers, the buttons, or + and - zoom the picture. The arrow keys, the middle
  button or the finger that's left after a pinch pan it, and that finger does nothing else.
- Anywhere in the picture, a press that goes more than a few pixels is a drag, and not a click.
- No pinch or double tap magnifies the page itself, wherever it starts, even on a trackpad. The
  browser's own zoom and font settings do work.
- While the view is zoomed out, no words, shading or buttons cover a room. In a short window, the
  title and the buttons move up into the sky.
- While Read is on, the house shrinks to make room for a panel. One finger scrolls its score, and in
  a very short window the whole panel scrolls.
- If the browser takes the GPU away, the night stands still, and until the picture returns the
  caption is "The picture is lost for now. The night will wait." Only a page that has never had
  WebGPU says that it needs it.

## The code

It's all in site/src. Start with world.stet, which moves everything, and painter.stet, which draws
it. app.stet is the page, controls.stet takes its input, and story.stet has its captions.
reading.stet has the pick, and reader.stet and card.stet are the panel that shows it.

| Folder | What's in it |
|-|-|
| chess/ | the laws, a game, and an amateur to play it |
| rules/ | the code of knocks, the pipes, the players' exchange, the records of frost and water, and how to read them |
| house/ | this house's rooms and pipes, the hand, and where the ferns and icicles lie |
| controls/ | which pointer is the hand, a finger's wait, and the click on the stopcock |
| draw/ | the shaders |
| scenery/ | the building and its people, put together from flat shapes |
| visits/ | tests of the whole page in a browser, by subject |

The other tests lie beside the code that they check. They share the places in landmarks.tests, and
the steps in helpers.tests and controls/sitting.tests.

The page uses Stet's look, icons and gestures, and extra/zoomable's rules and buttons. It leaves out
the `Zoomable` frame, in which a drag pans, because here a drag is the hand. It has no shortcuts or
tooltips, since its keys are the gestures' and its own buttons are labeled. The score isn't an
extra/data_table, since it has nothing to sort or filter and has to wrap into a few lines, and it
leaves out widgets/list_keys, since the arrows move the view. The panel has a fixed size, so it
needs no extra/panes.
