# Reviews

## 2027-01-07, at 1375f9f
One bug, which takes a hostile player. None was found in the scores, the sheet or swaps.

### Bug: anyone in a room can throw another person out of it
**Input.** ann and bob join attic. ann types nothing more, and reads all that she's sent at a steady
10 Mbit/s. bob sends the two lines `add` and `remove bot1` over and over, 500 pairs to a write, and
reads his replies.

**Right answer.** ann keeps her seat. NOTES.md's rule 15 is "Nobody can remove a person". It does
say that a connection is closed when 64 KB is waiting for it, but ann asked for none of this output
and never stopped reading.

**What happened.** After 0.2 seconds and about 12,000 pairs (200 KB), ann got
`You fell too far behind.` and was hung up on, and bob was told `ann leaves.` He typed `add` and
`start`, and her `join` got `! That room is in the middle of a game.`

During a game, bob can do the same with `leave` and `rejoin attic KEY`, using his own key. In five
tries of five, 30,000 pairs cut ann off. The server then played her cards, and bob finished the game
within a second of starting the flood. She never saw a move or the result, and her key got
`! No game there has a seat with that key.` A reader at 100 Mbit/s outlasted 15 seconds of either
flood. All of this was on loopback, with only ann's reading slowed.

### For the owner to decide
README.md or NOTES.md names each of these rules. Each was seen on the built server, and could hurt a
player.
1. **One player's swaps can use up another's.** The ticket gives each person two. When everyone
   swapped whenever they could, five players got 2, 0, 1, 0 and 1, from the opener on, and four got
   2, 2, 1 and 1. This is NOTES.md's open question.
2. **A stranger can destroy every kept game.** ann was cut off from her game. One client then made
   1,000 connections in turn, each of which sent `join`, `add easy` and `start` and hung up. That
   took 0.2 seconds, and ann's key was then refused, with nearly all of her ten minutes left.
3. **A stranger who knows a room's name can take it over.** While ann waited for bob, zed joined,
   removed her computer, typed `start` and left. bob's `join` was refused, since a game was on.
4. **A late card or swap is spent on the next turn.** With the other player away, a card that was
   sent after a time-out was played at a later beat than the one that it was meant for. A late
   `swap` likewise throws away a hand, and a swap, on a turn that its player hadn't seen.
5. **A dead connection keeps its name and seat between games.** While ann's old connection was open
   and silent, her `join attic ann` got `! Someone in that room has that name.`, and nobody could
   remove it. Keys don't work between games, so by NOTES.md that can last an hour.

### What was tried
- 2,000 random games on the built server, of two to five people and computers, with swaps, refusals,
  leaving, dropped connections and rejoining. A separate model, written from README.md, listened to
  every pair of voices on every beat. It agreed with 48,691 moves, 5,800 sheets, each `try`, the
  winners and the server's choices for absent players. No card was dealt too often, and after each
  of 5,057 swaps, the others were sent the one line and nothing else.
- Lines of 256 and 257 bytes, CRLF, tabs, bad UTF-8, escape codes, odd names, a line that's split
  around a time-out, 500 commands in one write, a half-closed connection, and bad options.
- A swap just before a time-out, a kept game on each side of its limit, one key on two connections,
  and a shutdown.
- 8,000 games at once (180 MB at the peak), and 24,990 games in a row on two connections. While 50
  clients each played four hard computers flat out, a bystander waited 14 ms at most.
- The hour of silence, and README.md's figures for how often each level and seat wins, weren't
  measured again.

### What's called proved
Each of these slips was made in a scratch copy, and all 174 claims were still proved. The tests
caught each one, so README.md now calls these things tested.
- The room makes a move on a copy of its game, so the move is announced and then lost.
- The room does the same with a swap, so a player's swaps never run out.
- The end of a game takes the seats of people who are still connected.
- `start` sends its messages in reverse, so a computer's opening move comes before the keys.
