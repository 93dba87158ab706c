# Reviews

## 2027-01-07, at 1375f9f
One bug, which takes a hostile player. None was found in the scores, the sheet or swaps.

### Bug: anyone in a room can throw another person out of it
**Input.** ann and bob join attic. ann types nothing more, and reads all that she's sent at a steady
10 Mbit/s. bob sends the two lines `add` and `remove bot1` over and over, 500 pairs to a write, and
reads his replies.

**Right answer.** ann keeps her seat. NOTES.md's rule 15 is "Nobody can remove a person". It does
say that a connection is closed when 64 KB is waiting for it, but ann asked for none of this output
and never stopped reading.

**What happened.** After 0.2 seconds and about 12,000 pairs (200 KB), ann got
`You fell too far behind.` and was hung up on, and bob was told `ann leaves.` He typed `add` and
`start`, and her `join` got `! That room is in the middle of a game.`

During a game, bob can do the same with `leave` and `rejoin attic KEY`, using his own key. In five
tries of five, 30,000 pairs cut ann off. The server then played her cards, and bob finished the game
within a second of starting the flood. She never saw a move or the result, and her key got
`! No game there has a seat with that key.` A reader at 100 Mbit/s outlasted 15 seconds of either
flood. All of this was on loopback, with only ann's reading slowed.

### For the owner to decide
README.md or NOTES.md names each of these rules. Each was seen on the built server, and could hurt a
player.
1. **One player's swaps can use up another's.** The ticket gives each person two. When everyone
   swapped whenever they could, five players got 2, 0, 1, 0 and 1, from the opener on, and four got
   2, 2, 1 and 1. This is NOTES.md's open question.
2. **A stranger can destroy every kept game.** ann was cut off from her game. One client then made
   1,000 connections in turn, each of which sent `join`, `add easy` and `start` and hung up. That
   took 0.2 seconds, and ann's key was then refused, with nearly all of her ten minutes left.
3. **A stranger who knows a room's name can take it over.** While ann waited for bob, zed joined,
   removed her computer, typed `start` and left. bob's `join` was refused, since a game was on.
4. **A late card or swap is spent on the next turn.** With the other player away, a card that was
   sent after a time-out was played at a later beat than the one that it was meant for. A late
   `swap` likewise throws away a hand, and a swap, on a turn that its player hadn't seen.
5. **A dead connection keeps its name and seat between games.** While ann's old connection was open
   and silent, her `join attic ann` got `! Someone in that room has that name.`, and nobody could
   remove it. Keys don't work between games, so by NOTES.md that can last an hour.

### What was tried
- 2,000 random games on the built server, of two to five people and computers, with swaps, refusals,
  leaving, dropped connections and rejoining. A separate model, written from README.md, listened to
  every pair of voices on every beat. It agreed with 48,691 moves, 5,800 sheets, each `try`, the
  winners and the server's choices for absent players. No card was dealt too often, and after each
  of 5,057 swaps, the others were sent the one line and nothing else.
- Lines of 256 and 257 bytes, CRLF, tabs, bad UTF-8, escape codes, odd names, a line that's split
  around a time-out, 500 commands in one write, a half-closed connection, and bad options.
- A swap just before a time-out, a kept game on each side of its limit, one key on two connections,
  and a shutdown.
- 8,000 games at once (180 MB at the peak), and 24,990 games in a row on two connections. While 50
  clients each played four hard computers flat out, a bystander waited 14 ms at most.
- The hour of silence, and README.md's figures for how often each level and seat wins, weren't
  measured again.

### What's called proved
Each of these slips was made in a scratch copy, and all 174 claims were still proved. The tests
caught each one, so README.md now calls these things tested.
- The room makes a move on a copy of its game, so the move is announced and then lost.
- The room does the same with a swap, so a player's swaps never run out.
- The end of a game takes the seats of people who are still connected.
- `start` sends its messages in reverse, so a computer's opening move comes before the keys.

## 2027-01-07, at 9445ae3
A second look at the same code, where the first didn't go. No new bug was found. The flood above
hasn't been fixed, and its five questions are still open.

### For the owner to decide
Each follows from a rule or a limit in README.md or NOTES.md, and was seen on the built server.
1. **Two friends who add computers can use up each other's swaps.** ann and bob added three
   computers. ann opened with two swaps and a D1, and bob's first `swap` got
   `! The deck can't spare five cards just now.` When both swapped whenever they could, a swap was
   refused in 199 of 200 games with three computers, 113 with two, and none with one. When they only
   swapped hands in which every card lost points, none was refused in 1,000 games of each size. This
   is NOTES.md's open question, but README.md says that it takes "three or more people".
2. **If your connection dies before your first deal, you can't get into that game.** A key is only
   sent with the cards. ann's connection went silent, and bob typed `start`, so her key went where
   she couldn't read it. Her new connection's `join` got `! That room is in the middle of a game.`
   bob couldn't remove her, and when he left to start afresh, his own `join` was refused too. The
   room stayed shut until 13 of her turns had run out. That was with `--turn-time 1`. At the usual
   120 seconds it would be 26 minutes, unless the network reported her connection first.
3. **If you're cut off near the end, you never learn who won.** ann dropped with under three bars to
   go, and bob finished the game. Her key got `! No game there has a seat with that key.`, just as a
   mistyped one would. She joined again, and `sheet` got `! There's no game yet. Type start to deal.`

### What was tried
- What a player is shown on their turn: the bars that are sung with this one, what each counts for,
  the traps, the cards that don't fit, and the columns. A separate model agreed with 909,773 such
  prompts, and with the printed tune of all 105,700 games. Some were played shortest card first
  against hard computers, with swaps, to run the deck low. Openers and dealt cards were even.
- README.md's figures, on the built server. Each seat's wins were within about a point, in 8,000
  games of each size, and so were easy's and hard's, in 3,000. The exception is hard with five
  players, which won 22.6% of 20,000 games. README.md's 25% is what test/levels.stet prints, and
  looks like a lucky sample. NOTES.md's rates of refused swaps held too.
- A real hour of silence. Those who had typed nothing, typed half a line, only listened or had their
  turns played were each closed at 3,600 seconds. A blank line kept a connection open, a lone
  player's game was kept, and turns of 600 seconds ended on time.
- 300 rooms at once for 150 seconds, with one-second turns, whose players moved, swapped, left,
  dropped and rejoined without waiting for each other. In 5,095 games with 11,829 time-outs, each
  turn had one move, the scores added up, nobody swapped three times, and nothing was logged.
- Up to 5,000 clients who sent deals against hard computers without waiting for answers, and floods
  of blank lines and of `rules`. A two-second turn in another room lasted 2.31 seconds at most. One
  key from 8,000 connections at once didn't cut off a player who was reading at full speed.
- Games until the server was full, at 14,936 connections (373 MB). A player who's cut off is then
  turned away like anyone else, if a newcomer has taken their connection's place. 240,000 more
  connections, each to a new room, didn't raise its memory.
- A 32 MB limit with 1,000 kept games and clients who never read, a server that was paused past the
  end of a turn with a card waiting, a kill and a restart, a port in use, IPv6, and first lines that
  look like HTTP or telnet.
