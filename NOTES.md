# Notes

## Open questions
**Should rule 19 cover someone who has connected but typed nothing?** They have no key or seat yet,
so for now it doesn't: a full server may close that connection to make room for a newcomer.
Otherwise, connections that never speak could keep players out for an hour.

## Rules that must always hold
1. My note is judged against every note that overlaps it, and no other, even where the tune loops
   to its beginning.
2. All voices sing exactly the same tune, each after its own delay.
3. Notes fill each bar exactly, and none crosses a bar line.
4. I'm never stuck: on my turn I can play a note, or else I can rest.
5. Nobody plays out of turn or plays a card that they don't hold, and a refused move changes nothing.
6. The sheet lists every chord and clash that the voices sing.
7. Nobody else sees my cards, or the key to my seat.
8. The card that I play is the one that leaves my hand.
9. Each score moves by just what the rulings on a note say.
10. If I'm cut off, my key gives me my seat while the game is on or kept, and no move is made while
    no person is connected.
11. While any person is connected, no turn outlasts its time, and the server never moves for a
    connected player whose time isn't up. In a game that's dealt to one person, it's never up.
12. A turn gets exactly one move, even if mine arrives just as my time runs out.
13. A computer doesn't cheat. Its choice depends only on its own cards, what everyone has been
    shown, and chance, and its cards are as secret as mine.
14. A game never waits for a computer.
15. Nobody can remove a person, or take a computer's seat.
16. A swap changes only my own hand and count, and never the tune, the scores, the turn or its
    clock.
17. Nobody swaps more than twice in a game.
18. Nobody else is shown the cards that I put aside or draw. Someone may later draw one that I put
    aside, but isn't told whose it was.
19. While I read at 1 Mbit/s or more, nobody without my key can cost me my connection or seat.
20. On my turn, a swap that I have left is never refused. There's always a card to draw, and no card
    is in two places.
21. While I have a seat, its key opens it, and nobody else is shown that key.

## Other rules
- A note that clashes is legal, and only costs points.
- A room's name ignores case. A player's name keeps its capitals, but two in one room can't differ
  only by case.
- The server plays for an absent player at once, with whichever card scores most on that turn. The
  points are still that player's, and their seat is freed when the game ends.
- A player who goes in any way but `leave` or `quit` is cut off, even if it was the server that
  closed their connection.
- Who plays first is drawn at random, and turns then go in the order that players joined. Players
  who tie share the win.
- The deck has 77 cards. Each of the seven pitches of C major has four of one beat, four of two, two
  of three and one of four. Pitches have no octave.
- The sheet shows the second time around, when every voice has entered, and leaves out bars in which
  no voice has anything written. A beat with a clash lists its clashing pairs in place of a chord.
- A move or a swap that arrives once time is up still counts, if the server hasn't yet played that
  turn.
- A swap's refusals come in this order: anything after the word, then no room, no game or another's
  turn, and last no swaps left.
- A connection is closed after an hour without input, even while the server is playing its turns,
  on a line of over 256 bytes, or when more than 64 KB of output is waiting for it.
- Output counts as waiting until the server begins to write it to the network. Notices that were
  left out are never sent later, and nothing says that any were.
- A player isn't told of moves that are made while they're away. None is made between a `leave` and
  a `rejoin` that the server reads together.
- Once the server has decided to close a connection, it ignores that connection's commands.
- A computer is named `bot1`, `bot2` and so on, with the lowest number whose name nobody in the room
  has, ignoring case. Only the "In attic:" lists mark it as a computer.
- People get their keys before a computer opens, and see their hands once it has.
- A malformed `add` or `remove` is refused as such, even during a game or outside a room. During a
  game, `remove` with any one name is told that a game is on, whoever has that name.
- Names are 1 to 12 ASCII letters or digits. A refusal begins with `!`, and keeps the connection open.
