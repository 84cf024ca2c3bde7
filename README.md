# Frost Between Two Players

The boiler has failed, and Vera and Osip pass the night knocking chess moves along the heating
pipes. A move is fifteen knocks, spelled by the long and short pauses between them. At each bracket
that a knock passes, the frost grows one rib, so every move leaves a fern in every room that hears
it. When a game ends the boiler catches just long enough to thaw the walls, and they begin again.

    stet run    # serves it at http://127.0.0.1:8080, for a browser that has WebGPU

- **Move over the frost** to melt it, and press to use your whole palm. It runs down in beads and
  freezes below as icicles, which you can melt too.
- **Hold the copper pipe** to muffle a move. The listener waits and knocks a violet question, and the
  repeated move grows twice as thick. Holding an iron side pipe only shields the rooms beyond it.
- **Warm the residents.** They like it.
- **Zoom in** with the wheel, two fingers, the buttons, or + and - and the arrow keys. *Sound* plays
  the knocks, and *Hurry* runs the night five times as fast. A game usually takes ten or fifteen
  minutes. `/?night=7` always plays the same games.

## The rules that it keeps

These are proved of the code in site/src/chess and site/src/rules, whichever joint is held and when.

- **The ribs match the knocks.** At each tick, a bracket gains one rib if a knock is there, and none
  otherwise. The rib records that tick, and goes on the tip of that message's fern. A melted rib
  stays in the count.
- **Knocks travel only through connected pipe.** A joint rings only with a knock that was struck,
  which comes from a linked joint and stops at the hand. Nothing else stops it along its route.
- **Both boards hold the same game,** though the mover plays the move that was meant, and the
  listener the one that's decoded from the times of the knocks that arrived.
- **That game is legal.** It starts from the opening position, and each move passes `is_legal`. That
  never lets a player move the other's piece, take their own, or end up in check.
- **A piece moves exactly when the last knock of its whole message arrives.** A muffled move is
  never dropped or changed.
- **No meltwater is made or lost.** Each drop that's poured is in a bead or an icicle, or has drained.

These are only tested.

- That `is_legal`, its idea of check, and what a move does to the board are the laws of chess. They
  match the published move counts of four positions. Checkmate, stalemate and repetition have an
  example each.
- That a knock's route covers all the connected pipe, that the pipes have no loops, and that the
  vacant flat's pipe is cut off.
- That a muffled move is asked for and repeated, and that the game then goes on.
- That a whole game can be read back from the ribs' times, and that their spacing on the wall
  follows those times.
- Which joint the hand holds and which ribs it melts, that a melted rib pours one drop or two if it's
  thick, and that water only freezes below where it melted.
- What's drawn. site/src/app.tests looks in the picture for the shivers, ferns, rime, boards, pieces,
  hand, beads, icicles, residents and boiler, and reads the captions.

Nothing checks how the knocks sound, or zooming by two fingers. It has only been run on a GPU that's
drawn in software.

## Choices that the brief left open

- The spots that grow ribs are the pale brackets. The short rime on every pipe comes from the cold
  alone, and records nothing.
- A bracket keeps its newest 128 ferns. That's only reached if a pipe is held for many minutes.
- You come in after each player has moved twice. From the 20th move, a player who is ten pawns behind
  resigns, and after the 35th they agree on a draw.

## The code

It's all in site/src. Start with world.stet, which moves everything, and painter.stet, which draws it.

| Folder | What's in it |
|-|-|
| chess/ | the laws, a game, and an amateur to play it |
| rules/ | the code of knocks, the pipes, the players' exchange, and the records of frost and water |
| house/ | this house's rooms and pipes, and where the ferns and icicles lie |
| draw/ | the shaders |
| scenery/ | the building and its people, put together from flat shapes |

It uses Stet's look, icons and gestures, and extra/zoomable's rules and buttons. It leaves out the
`Zoomable` frame, in which a drag pans, because here a drag is the hand. It has no shortcuts or
tooltips, since its keys are the gestures' and its own buttons are labeled.
