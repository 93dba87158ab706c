# Notes

## Rules that must always hold
1. My note is judged against every note that overlaps it, and no other, even where the tune loops
   to its beginning. Each score moves by just what those rulings say.
2. All voices sing exactly the same tune, each after its own delay.
3. Notes fill each bar exactly, and none crosses a bar line.
4. The sheet lists every chord and clash that the voices sing.
5. I'm never stuck: on my turn I can play a note, or else I can rest.
6. Nobody plays out of turn or plays a card that they don't hold, and a refused move changes
   nothing.
7. The card that I play is the one that leaves my hand. There's always a card to draw, and no card
   is in two places.
8. I have two swaps in a game, and no more. On my turn, one that I have left is never refused.
9. A swap changes only my own hand and count, and never the tune, the scores, the turn or its clock.
10. Nobody else is shown my key, or the cards that I hold, draw or put aside, and a computer's cards
    are as secret as mine. Someone may later draw a card that I put aside, but isn't told whose it
    was.
11. While I have a seat, its key opens it. If I'm cut off, the seat is mine while the game is on or
    kept.
12. Nobody can remove a person, or take a computer's seat. Once I've joined, and while I read at
    1 Mbit/s or more, nobody without my key can cost me my connection or seat in any other way.
13. No move is made while no person is connected. While one is, no turn outlasts its time, and a
    game never waits for a computer.
14. While I'm connected, the server never moves for me before my time is up. In a game that's dealt
    to one person, it's never up.
15. A turn gets exactly one move, even if mine arrives just as my time runs out.
16. A computer doesn't cheat. Its choice depends only on its own cards, what everyone has been
    shown, and chance.

## Other rules
### The game
- A note that clashes is legal, and only costs points.
- The deck has 77 cards. Each of the seven pitches of C major has four of one beat, four of two, two
  of three and one of four. Pitches have no octave.
- The sheet shows the second time around, when every voice has entered, and leaves out bars in which
  no voice has anything written. A beat with a clash lists its clashing pairs in place of a chord.
- A move or a swap that arrives once time is up still counts, if the server hasn't yet played that
  turn.
- People get their keys before a computer opens, and see their hands once it has.

### Players who are away
- A player who goes in any way but `leave` or `quit` is cut off, even if it was the server that
  closed their connection.
- The points for a move that the server makes go to the player that it was made for.
- A player isn't told of moves that are made while they're away. None is made between a `leave` and
  a `rejoin` that the server reads together.

### Names
- Names are 1 to 12 ASCII letters or digits. A room's name ignores case. A player's name keeps its
  capitals, but two in one room can't differ only by case.
- A computer is named `bot1`, `bot2` and so on, with the lowest number whose name nobody in the room
  has, ignoring case. Only the "In attic:" lists mark it as a computer.

### Refusals
- A swap's refusals come in this order: anything after the word, then no room, no game or another's
  turn, and last no swaps left.
- A malformed `add` or `remove` is refused as such, even during a game or outside a room. During a
  game, `remove` with any one name is told that a game is on, whoever has that name.

### Connections
- Output counts as waiting until the server begins to write it to the network. Notices that were
  left out are never sent later, and nothing says that any were.
- Once the server has decided to close a connection, it ignores that connection's commands.
