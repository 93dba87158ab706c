# A Round Against Itself

A card game for two to five players, who extend one melody that has to harmonize with its own
delayed copies. It's a TCP server that players reach with a plain line-by-line client.

## Running it

    stet build
    tmp/main --listen 127.0.0.1:9000

Each player connects, as with `nc 127.0.0.1 9000`, and types `join attic NAME` with a name of their
own. When everyone is in the room, any of them types `start`. To play the computer, type `add`
first. Games are kept in memory, so they end if the server stops. Connections aren't encrypted.
Rooms have no password, and anyone who knows a room's name may join it between games, so choose one
that's hard to guess.

| Command | What it does |
|-|-|
| `join ROOM NAME` | Sits down in a room, which opens if it's new |
| `add`, `add hard` | Seats a computer that's `easy`, `normal` or `hard`. A bare `add` is normal |
| `remove bot1` | Sends a computer out of the room |
| `start` | Deals the cards |
| `play E2`, or just `E2` | Adds a note to the tune |
| `try E2` | On your turn, shows what a card would score |
| `rest` | Is silent for a beat, when none of your cards fits |
| `swap` | On your turn, trades your five cards for new ones, twice in a game |
| `hand` | Shows your cards, and whose turn it is |
| `sheet` | Shows the voices in columns, with every chord and clash, or between games the last result |
| `leave`, `quit` | Leaves the room, or hangs up. During a game, the server then plays your cards |
| `rejoin ROOM KEY` | Takes your seat back, with the key that you were given on joining |
| `rules`, `help` | Explains the game, or lists the commands |

### Your key
When you join, you alone are told `If you're cut off, come back with: rejoin attic KEY`, and each
deal repeats that line. The key opens your seat for as long as you have it, in a game or between
games. If the seat still has a connection, that one is closed, and the seat keeps its place.

A seat is freed when its player goes between games, even by being cut off, or is away at the end of
one. Its key then opens nothing.

### If you missed the end
Between games, `sheet` shows anyone in the room the end of its last game, just as it was shown then.
While a room has that to show, a key that opens no seat there gets
`! That room's game is over. Join it, and type sheet for the result.` The result goes at the next
deal, or when the room closes.

### Computers
Between games, any person in a room may add or remove a computer. It takes the next seat, counts
toward the two to five players, and keeps its seat and level from game to game. It's dealt cards,
scores and wins like anyone, and moves at once. It sees no cards but its own.

- **Easy** plays any of its cards that fit, each as likely.
- **Normal** plays the card that scores most, as the server does for an absent player.
- **Hard** guesses 24 times at the cards that it can't see. For each card of its own, it plays each
  guess twice around the table, and it chooses the card that leaves it furthest ahead.

This is how often each level won when every other player was normal, in 2,000 games of each size,
or 12,000 with five players. Seats and openers were even, and players who tied shared the win.
Chance moves each figure by a point or two. test/levels.stet prints these rows.

| Level | 2 players | 3 players | 4 players | 5 players |
|-|-:|-:|-:|-:|
| easy | 2% | 3% | 3% | 3% |
| normal | 50% | 33% | 26% | 20% |
| hard | 66% | 40% | 28% | 23% |

### If a player doesn't move
A turn lasts 120 seconds, or as `--turn-time SECONDS` says, from 1 to 600. When the time is up, the
server makes that one move as it would for an absent player, and the player keeps their seat. Every
turn gets the full time, and so does the one that's waiting when a kept game resumes. Nothing else
restarts the clock.

A game that's dealt to just one person has no turn clock. One that's dealt to two or more has its
clock to the end, whoever leaves.

### If everyone is cut off
When the last connected person goes, the game is kept as it stands. No move is made, not even a
computer's, no clock runs on the turn, and nobody may `join` the room. Any person's key resumes the
game, and the server then plays for whoever is still away. But if every person last went by `leave`
or `quit`, the room closes at once, with its computers. So does a room that its last person leaves
between games.

A game is kept for 600 seconds, or as `--keep-time SECONDS` says, from 1 to 3600. Then its room
closes. The time starts afresh whenever the room empties again. At most 1,000 games are kept, and
for one more, the one that has been empty longest closes. All players share that limit, so a
stranger who starts 1,000 games and hangs up can use it up, and close yours early.

### Limits
- A full server may close a connection that has typed nothing, to make room for a newcomer. Once
  you've joined a room, it won't close yours for that.
- The server hangs up on a line of over 256 bytes, and after an hour in which you've typed nothing,
  even if it has been playing your turns.
- While more than 32 KB is waiting to be sent to you, you aren't told that another player or a
  computer joins, leaves or is back. Nothing else is left out, and never the answer to your own
  command. If more than 64 KB is waiting, the server hangs up.
- A card or a swap that comes too late counts for your next turn, if that has already begun. That
  happens when every other player is away or a computer, since their moves follow your time-out at
  once.
- The server doesn't look for dead connections. One that dies without closing counts as connected
  until the network reports it, or its hour of silence is up. Meanwhile its turns run out and are
  played, so a long outage can finish a game that would have been kept.

## The game
The tune has 12 bars of 4 beats, and loops. Players own the voices in the order that they joined,
which enter after 0, 2, 4, 6 and 8 bars, or after 0, 2 and 5 with three players.

Seats aren't quite even. In 8,000 games of each size where everyone played their best-scoring card,
three seats won 36%, 34% and 30%, and four won 23%, 27%, 27% and 23%. With two or five, each was
within about a point of even.

On your turn, play one of your five cards and draw another. `E2` is an E that lasts for two beats. A
note has to fit in what's left of the bar, and if none of yours does, you rest for a beat. Your note
scores against each written note that it overlaps, for each beat that they share:

| Interval | Pitches | Points |
|-|-|-:|
| third, or sixth | C-E, D-F, E-G, F-A, G-B, A-C, B-D | +2 |
| fifth, or fourth | C-G, D-A, E-B, F-C, G-D, A-E | +1 |
| unison | the same letter | 0 |
| clash | neighbors, including B-C and G-A, and also F-B | -2 |

That counts once for each pair of voices that sings the two notes together, and twice if one of the
pair is yours. Each note is a trap too: what another player later loses by clashing with it is paid
to you. When the last bar is full, the highest score wins.

    ann plays B1 at bar 4, beat 4, for +2.
      CLASH  with A1 at bar 1, beat 4  1 beat x1  -2  paid to cyrus's trap
      third  with G1 at bar 2, beat 4  1 beat x2  +4

On the sheet, `|` holds the note above, `z` is a rest, and a dot is yet to be written:

           ann     bob     cyrus   together
    delay  0 bars  2 bars  5 bars
    -----  bar 2   bar 12  bar 9
        1  D       F       A       D minor
        2  |       |       |       D minor
        3  E       G       |       CLASH G-A
        4  G       |       B       third G-B

### Swapping a hand
On your turn, before you move, `swap` draws five new cards, and then puts your old ones aside, face
down. Each deal gives you two swaps, which you may use in one turn, and they stay with your seat if
you leave and rejoin. Everyone is told that you swapped and how many you have left, but not the
cards.

A swap is free, and isn't a move. It's still your turn, and its clock runs on. Whether you may rest
depends on your new cards, and the server plays from them if your time runs out. Computers never
swap, and the server never swaps for anyone.

Everyone can have both swaps. When a card has to be drawn and the deck is empty, and only then, all
the cards that lie aside are shuffled into a new deck, and nobody is told. So with three or more
players you may draw a card that someone put aside, though never in the swap that puts it there.
Played cards never return.

## What's proved, and what's tested
These are proved of the game's rules, for every game:
- A note is judged against every written note that another voice sings during it, and no other,
  including where the tune loops.
- A move changes each score by just what the table above gives, for every pair of voices on every
  beat of the loop, traps included. Each ruling, which is one line under a move, has the right
  interval, beats and weight. The winners are those with the highest score.
- Every voice sings the same tune, exactly its delay after the first.
- No note crosses a bar line, and each beat that's been written has exactly one note or rest.
- Until the tune is complete, the player whose turn it is has a legal move. Each move lengthens the
  tune, and there's always a card to draw, however players swap.
- A move is accepted just when it's that player's turn, and they hold the card and it fits, or they
  rest with no card that fits. A refused move changes nothing.
- Each card of the deck is dealt to one place. The card that you play leaves the game, the deck's
  top card takes its place, and your other cards stay. A rest keeps them all.
- A swap is accepted just when it's that player's turn and they have one left. Their hand becomes
  the next five cards, and the old one then goes aside. The other hands, the tune, the scores and
  the turn stay. A refused swap changes nothing.
- The cards that lie aside become the deck just when a draw finds it empty. No move or swap loses a
  card, or puts one in two places.
- Each seat is dealt two swaps. A swap uses one of its player's, and no move gives one back.
- Another player's move never changes your hand or lowers your score.
- The pitches that clash are those in the table above.
- For each beat on which any voice has something written, the sheet finds every clashing pair that's
  sung and no other, or else the unison, interval or chord. That it prints all of them, with a row
  for each beat and a column for each voice, is only tested.

These are proved of a room:
- Your move or swap is only accepted if the rules above accept it. That the room then keeps its
  result, with the new tune, scores, hand and count of swaps, is only tested.
- Nobody moves in another player's seat. When you type a move, no different one is made for you.
- A hand is only swapped when its own player asks, and no move is made with it. Nobody's is swapped
  by a time-out, leaving, rejoining or another's command, so a computer's never is.
- Leaving a game empties your own seat and no other. While anyone is connected, a game never waits
  for a player who has left. No move is made while nobody is, not even for the last to go.
- The server only plays for a person if their seat is empty, or once if their time is up, and then
  they keep their seat. Its move scores as much as any legal one.
- A turn's clock starts at the deal, after a move, and when a kept game resumes. A swap, a
  question, a refusal, leaving on another's turn and rejoining don't restart it while anyone is
  connected.
- Whoever joins gets the next seat, and is told its key.
- In a game or between games, a seat's key gives you that seat, and any other key is refused. The
  game and the other seats stay as they were, except that a kept game moves on if it resumes on
  another's turn.

That those who are connected keep their seats and keys when a game ends is only tested.

These are proved to give away nothing of another player's cards or key, and nothing of the deck but
the cards that you draw (src/privacy.stet):
- The answers to `join`, `add`, `remove`, `hand`, `try` and `sheet`.
- The news of a deal that a person opens, the news or refusal of a move or a swap, the next player's
  prompt, and the end of the game.
- Leaving on another's turn, and rejoining, unless that resumes a kept game on another's turn.

Moves are public, so a rest shows that none of a player's cards fitted, and the server's or a normal
computer's choice shows that none scored more. A card that you draw may be one that another player
put aside. The proof says nothing of how long an answer takes.

These are proved of computers:
- Each move that's made for a computer is the one that its level chose. With the same luck, that
  choice is the same whatever the deck and the other hands hold. It's always legal, and normal's is
  the move that the server would make for an absent player.
- A computer never counts as connected, and no key opens its seat. While a person is connected, a
  game never waits for a computer.
- `add` gives a computer the next seat, if there's one free and no game is on. `remove` takes away
  one computer, and never a person. The end of a game leaves each computer in the room, at its
  level.
- A deal's announcement has people's keys before a computer's opening move. That `start` sends it
  in that order is only tested.
- A turn never runs out in a game that has just one person, counting any who have left. With
  more, it's due to end once its time is up.

The proofs don't cover connections. Nor do they rule out a step that never finishes, or a panic. A
panic would end one connection, or be logged and leave one turn unplayed. Random sessions look for
panics, in every event of a game. Guards check at run time that indexes and sums are in range, and
that a name is 1 to 12 letters or digits.

These are only tested:
- That secrets are kept by whole commands, including the deal, the server's and computers' runs of
  moves, leaving on your own turn, running out of time, resuming a kept game, and delivery to the
  right client. Random sessions take each step again with other cards and keys, and compare what
  each client is sent.
- That easy's cards are equally likely, that hard's guesses score as the game does, and how often
  each level wins. Computers' names, and finding the one that `remove` names.
- That each person is answered within a second when a hundred of them each play four hard computers
  on the built server.
- That the cards that lie aside come back in a random order, and never in a game of two.
- That a turn does end within a second of its limit, with one move even if the player's own arrives
  just then, and that a room is given the right time and limits.
- Which games are kept, for how long, and which one closes when there are too many.
- That the deal, the opener and the keys are drawn at random, and that a deal draws enough
  unpredictable bits for any order of the deck.
- The voices' delays, the cards in the deck, and the text of each message, including the scores and
  winners that it shows. The printed sheet is read back after every move of random games.
- That nobody without your key can cost you your connection or seat once you've joined, while you
  read at 1 Mbit/s, and that only notices are left out when you're behind.
- That `sheet` shows the last game's result until the next deal or the room's closing, and which
  refusal a wrong key gets.
- That a command never changes anything without being answered, even as its connection is closing.
- Reading commands, keeping each client in one room and one seat, and dropped connections, including
  players who act at the same time, and a hundred five-player games at once on the built server,
  with and without swaps. That server is also given 1,001 games to keep, and 200 turns that run out
  together.
