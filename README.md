# A Round Against Itself

This is a card game about writing a round. A round is a song, such as "Row, Row, Row Your Boat", in
which several voices sing the same tune but start at different times, so the tune has to sound good
against itself.

Two to five players each own a voice, and take turns adding a note to one shared tune. A note wins
points when it harmonizes with what the other voices are singing, and loses points when it clashes.
You can play with friends, against the computer, or both, and you don't need to read music. The
program is a server that players reach with a plain text client, such as `nc`.

## Running it
Build and start the server from the project's folder:

    stet build
    tmp/main --listen 127.0.0.1:9000

That address only takes players on the same machine. For friends elsewhere, give one that they can
reach.

## Your first game
In another terminal, connect with `nc 127.0.0.1 9000`. To play the computer, type the lines that are
marked with `>` here, without the `>`.

    A ROUND AGAINST ITSELF
    Type join ROOM NAME to sit down with your friends, or rules, or help.
    To play the computer, join a room and type add.
    > join attic ann
    ann joins. In attic: ann.
    If you're cut off, come back with: rejoin attic bd913470e4bd98f580c5420fd08d5c59
    > add
    bot1 joins. In attic: ann, bot1 (normal computer).
    > start

    The cards are dealt, for a tune of 12 bars that loops.
      ann's voice leads.
      bot1's voice follows 2 bars behind.
    Turns have no time limit.
    If you're cut off, come back with: rejoin attic bd913470e4bd98f580c5420fd08d5c59

Up to here you'll see just the same, except for the long key, which is new each time you join. The
rest varies with the deal. You'll hold other cards, and bot1 may play first, so the notes, their
places in the tune and the points will differ too. In place of `C4` and `E2`, type cards from your
own hand.

    Your turn, at bar 1, beat 1.
      beat   1  2  3  4
      bar 1  .  .  .  .
      It sets traps for bars 3, 11.
    Your hand: C4 D3 F1 F3 B2
    Play a card.
    > C4

    ann plays C4 at bar 1, beat 1, against no note yet.

    bot1 plays G4 at bar 2, beat 1, against no note yet.

    Your turn, at bar 3, beat 1.
      beat   1  2  3  4
      bar 3  .  .  .  .
      bar 1  C  -  -  -  counts x2
      It sets traps for bar 5.
    Your hand: D3 E2 F1 F3 B2
    Play a card.
    > try E2
    You would play E2 at bar 3, beat 1, for +8.
      third  with C4 at bar 1, beat 1  2 beats x2  +8

A card is a note and a length, so `C4` is a C that lasts for four beats, which is one whole bar.
bot1's voice is two bars behind, so it sings that C while ann's voice sings bar 3. `try E2` shows
that an E would go well with it, and `E2` would then play the card.

A card that's shown in parentheses is too long for what's left of the bar, and if they all are, you
type `rest`. If you type something that isn't allowed, a line that begins with `!` says why, and you
can try again. When the twelfth bar is full, the server prints the whole round and names the winner.
Type `start` to play again, or `quit` to go.

To play with friends, have each of them connect and type `join attic NAME` with a name of their own.
When everyone is in the room, any of you types `start`.

## The rules
The tune has 12 bars of 4 beats, and loops. Players own the voices in the order that they joined,
which enter after 0, 2, 4, 6 and 8 bars, or after 0, 2 and 5 with three players. Who plays first
is drawn at random, and turns then go in the order that players joined.

Seats aren't quite even. In 8,000 games of each size where everyone played their best-scoring card,
three seats won 36%, 34% and 30%, and four won 23%, 27%, 27% and 23%. With two or five, each was
within about a point of even.

On your turn, play one of your five cards and draw another. `E2` is an E that lasts for two beats. A
note has to fit in what's left of the bar, and if none of yours does, you rest for a beat. Your note
scores against each written note that it overlaps, for each beat that they share:

| Interval | Pitches | Points |
|-|-|-:|
| third, or sixth | C-E, D-F, E-G, F-A, G-B, A-C, B-D | +2 |
| fifth, or fourth | C-G, D-A, E-B, F-C, G-D, A-E | +1 |
| unison | the same letter | 0 |
| clash | neighbors, including B-C and G-A, and also F-B | -2 |

That counts once for each pair of voices that sings the two notes together, and twice if one of the
pair is yours. Each note is a trap too: what another player later loses by clashing with it is paid
to you. When the last bar is full, the highest score wins, and players who tie share the win.

Everyone is shown how each note scored:

    ann plays B1 at bar 4, beat 4, for +2.
      CLASH  with A1 at bar 1, beat 4  1 beat x1  -2  paid to cyrus's trap
      third  with G1 at bar 2, beat 4  1 beat x2  +4

`sheet` prints a column for each voice, and says what they make together on each beat. There, `|`
holds the note above, `z` is a rest, and a dot is yet to be written:

           ann     bob     cyrus   together
    delay  0 bars  2 bars  5 bars
    -----  bar 2   bar 12  bar 9
        1  D       F       A       D minor
        2  |       |       |       D minor
        3  E       G       |       CLASH G-A
        4  G       |       B       third G-B

### Swapping a hand
On your turn, before you move, `swap` draws five new cards, and then puts your old ones aside, face
down. Each deal gives you two swaps, which you may use in one turn, and they stay with your seat if
you leave and rejoin. Everyone is told that you swapped and how many you have left, but not the
cards.

A swap is free, and isn't a move. It's still your turn, and its clock runs on. Whether you may rest
depends on your new cards, and the server plays from them if your time runs out. Computers never
swap, and the server never swaps for anyone.

Everyone can have both swaps. When a card has to be drawn and the deck is empty, and only then, all
the cards that lie aside are shuffled into a new deck, and nobody is told. So with three or more
players you may draw a card that someone put aside, though never in the swap that puts it there.
Played cards never return.

## Commands
| Command | What it does |
|-|-|
| `join ROOM NAME` | Sits down in a room, which opens if it's new |
| `add`, `add hard` | Seats a computer that's `easy`, `normal` or `hard`. A bare `add` is normal |
| `remove bot1` | Sends a computer out of the room |
| `start` | Deals the cards |
| `play E2`, or just `E2` | Adds a note to the tune |
| `try E2` | On your turn, shows what a card would score |
| `rest` | Is silent for a beat, when none of your cards fits |
| `swap` | On your turn, trades your five cards for new ones, twice in a game |
| `hand` | Shows your cards, and whose turn it is |
| `sheet` | Shows the voices in columns, with every chord and clash, or between games the last result |
| `leave`, `quit` | Leaves the room, or hangs up. During a game, the server then plays your cards |
| `rejoin ROOM KEY` | Takes your seat back, with the key that you were given on joining |
| `rules`, `help` | Explains the game, or lists the commands |

## Computers
Between games, any person in a room may add or remove a computer. It takes the next seat, counts
toward the two to five players, and keeps its seat and level from game to game. It's dealt cards,
scores and wins like anyone, and moves at once. It sees no cards but its own.

- **Easy** plays any of its cards that fit, each as likely.
- **Normal** plays the card that scores most, as the server does for an absent player.
- **Hard** guesses 24 times at the cards that it can't see. For each card of its own, it plays each
  guess twice around the table, and it chooses the card that leaves it furthest ahead.

This is how often each level won when every other player was normal, in 2,000 games of each size,
or 12,000 with five players. Seats and openers were even, and players who tied shared the win.
Chance moves each figure by a point or two. test/levels.stet prints these rows.

| Level | 2 players | 3 players | 4 players | 5 players |
|-|-:|-:|-:|-:|
| easy | 2% | 3% | 3% | 3% |
| normal | 50% | 33% | 26% | 20% |
| hard | 66% | 40% | 28% | 23% |

## Leaving, coming back and running out of time
If you leave a game or are cut off, the server plays each of your turns at once, with the card that
scores most, until you come back.

### Your key
When you join, you alone are told `If you're cut off, come back with: rejoin attic KEY`, and each
deal repeats that line. The key opens your seat for as long as you have it, in a game or between
games. If the seat still has a connection, that one is closed, and the seat keeps its place.

A seat is freed when its player goes between games, even by being cut off, or is away at the end of
one. Its key then opens nothing.

### If you missed the end
Between games, `sheet` shows anyone in the room the end of its last game, just as it was shown then.
While a room has that to show, a key that opens no seat there gets
`! That room's game is over. Join it, and type sheet for the result.` The result goes at the next
deal, or when the room closes.

### If a player doesn't move
A turn lasts 120 seconds, or as `--turn-time SECONDS` says, from 1 to 600. When the time is up, the
server makes that one move as it would for an absent player, and the player keeps their seat. Every
turn gets the full time, and so does the one that's waiting when a kept game resumes. Nothing else
restarts the clock.

A game that's dealt to just one person has no turn clock. One that's dealt to two or more has its
clock to the end, whoever leaves.

### If everyone is cut off
When the last connected person goes, the game is kept as it stands. No move is made, not even a
computer's, no clock runs on the turn, and nobody may `join` the room. Any person's key resumes the
game, and the server then plays for whoever is still away. But if every person last went by `leave`
or `quit`, the room closes at once, with its computers. So does a room that its last person leaves
between games.

A game is kept for 600 seconds, or as `--keep-time SECONDS` says, from 1 to 3600. Then its room
closes. The time starts afresh whenever the room empties again. At most 1,000 games are kept, and
for one more, the one that has been empty longest closes. All players share that limit, so a
stranger who starts 1,000 games and hangs up can use it up, and close yours early.

## Limits
- Games are kept in memory, so they end if the server stops.
- Connections aren't encrypted, and rooms have no password. Anyone who knows a room's name may join
  it between games, so choose one that's hard to guess.
- A full server may close a connection that has typed nothing, to make room for a newcomer. Once
  you've joined a room, it won't close yours for that.
- The server hangs up on a line of over 256 bytes, and after an hour in which you've typed nothing,
  even if it has been playing your turns.
- While more than 32 KB is waiting to be sent to you, you aren't told that another player or a
  computer joins, leaves or is back. Nothing else is left out, and never the answer to your own
  command. If more than 64 KB is waiting, the server hangs up.
- A card or a swap that comes too late counts for your next turn, if that has already begun. That
  happens when every other player is away or a computer, since their moves follow your time-out at
  once.
- The server doesn't look for dead connections. One that dies without closing counts as connected
  until the network reports it, or its hour of silence is up. Meanwhile its turns run out and are
  played, so a long outage can finish a game that would have been kept.

## What's proved, and what's only tested
You can count on fair turns and the right scores, on never being stuck, on your key opening your
seat, and on computers that don't cheat. The rules behind those are *proved*, which means that the
compiler has checked them for every possible game. What's *tested* has been tried on examples and on
many random games.

These are proved:
- **Notes score as the rules say.** A note is judged against every note that it overlaps and no
  other, even where the tune loops. Each score changes by just what the table of intervals gives,
  traps included, and the highest score wins.
- **The tune is a true round.** Every voice sings the same notes, and they fill each bar exactly.
  The chord or clashes that the sheet works out for a beat are the ones that are sung on it.
- **Turns are fair, and you're never stuck.** On your turn you can play any card of yours that fits,
  or rest if none does. Any other move is refused, and changes nothing.
- **No card is lost or doubled.** The card that you play is the one that leaves your hand, and
  there's always another to draw.
- **You get two swaps.** On your turn, one that you have left is never refused. It leaves the other
  hands, the tune, the scores, the turn and its clock alone.
- **Your seat is yours.** While you have it, your key opens it, and no other key does. `remove`
  can't remove a person.
- **The server only moves for you if you're away or out of time.** It then plays the card that
  scores most. It never swaps for you, and makes no move while nobody is connected.
- **Computers don't cheat.** A computer's move is legal, and doesn't depend on the deck or on anyone
  else's cards.
- **Asking doesn't reveal secrets.** The answers to `join`, `add`, `remove`, `hand`, `try` and
  `sheet` give away nothing of the deck, or of anyone else's cards or key. Nor does the announcement
  of a move or a swap, apart from the card that's played.

These are only tested:
- The proved rules are put together properly. A room keeps the result of each move and swap, and
  each message has the right words and reaches the right player. That includes the printed sheet,
  scores and winners.
- Cards and keys stay secret through a whole game, including the deal and the server's own moves.
  Moves are public, though, so a rest does show that none of a player's cards fitted, and a normal
  computer's or the server's choice shows that none scored more.
- The deck has the right cards, and the voices have the right delays. The shuffles, the keys and who
  plays first are random.
- A turn ends within a second of its limit, and gets one move even if yours arrives just then. Games
  and results are kept for as long as this page says.
- You keep your seat and key from one game to the next. Once you've joined, nobody without your key
  can cost you your seat or connection, as long as you read at 1 Mbit/s or more.
- Each level of computer wins about as often as its table says.
- Commands are read properly, and dropped connections and players who act at the same time do no
  harm. With a hundred people each playing four hard computers, everyone is answered within a
  second.

The proofs don't rule out a bug that makes a command stop partway or never finish. One that stopped
would end a connection, or leave a turn unplayed, and the random games look for that. Nor do the
proofs cover what could be guessed from how long an answer takes.

## Changing the program
AGENTS.md says where the code and its tests are, and NOTES.md has the rules that must always hold.
`stet prove --list-claims` lists exactly what's proved.
