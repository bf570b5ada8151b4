# Notes

## Rules that must always hold
1. My strings tell the truth: each shivers at its own note, barely moves at one a fifth away, up or down, and is otherwise still, every time.
2. Until everyone has written the melody down, I learn a friend's or a stand-in's notes and moves only from my strings, and from how many strings answered my pluck. A stand-in likewise knows only what's in its seat's notebook. Nothing that a friend types reaches me. Being told who has come, gone or written isn't chat, and nor is how long a friend takes.
3. Whatever the seed, and whenever stand-ins come and go, following the hint lets us all work out the melody by sunrise, each from our own notebook, and win.
4. The same seed gives the same deal, in which each of us knows a different part.
5. We win together, and only if every one of us wrote the whole melody.
6. The move that's played is the one that I typed, in practice as with friends, and a mistyped line never costs me a turn. Nobody else plays or writes for me, except a stand-in that was called while I wasn't connected, and never while I am.
7. A dropped connection doesn't cost me my seat or my notebook, and my key gets them back, even from a stand-in. Nobody can take my seat without my key, except in one way: before the game has begun, while I'm away, someone joins and finds no seat free.
8. No game begins with an empty seat: each has a player connected, or a stand-in. Until it begins, nobody sees a phrase, and nobody who joins with its code is turned away.
9. Giving a name never changes a turn, a string, an answer or who wins.
10. We all get the same last page. It fits in 80 columns with nothing left out, and no two players on it go by the same name, whatever its capitals.
11. However many games have been played, a server that has started seats me or tells me why not, and never cuts me off for want of memory.
12. From sunrise until the game is over, my notebook says exactly which friends have written, and nothing of what they wrote.

Rules 7 and 8 are about a room that hasn't been closed.

## Other rules

### Lines and connections
- Commands and notes may be in either case. A line of over 256 bytes is refused. A mistyped command is told of its mistake even outside a room.
- Outside a room, 30 minutes of typing nothing ends the connection.
- A machine that answers nothing is cut off after about a minute, or up to two if it was sent news meanwhile.

### Rooms and seats
- A room's code is eight syllables, so that a stranger can't guess it.
- The seats are Asha, Bilal, Chitra and Dev, or in practice Teacher and Pupil.
- Before the game, `leave` or `quit` frees the seat, and the room closes when all of its seats are free. "Waiting for N more friends." counts every seat with nobody connected, free or kept.
- Once a game has begun, it waits for a player who has gone, even at sunrise, unless someone calls a stand-in.
- Rejoining takes the seat from any connection that still holds it. A wrong key ends the connection once the game has begun. Before then, the player is told that they can still come in by `join`, and stays connected.
- Friends are told who has come, gone or written. A player who has fallen behind is told only what's different by the time that they catch up.
- Toward an address's share of empty rooms, its practice rounds and finished games are counted apart from its other rooms. If nobody is over their share, the longest empty room of all is the one that's closed.

### The game
- A phrase has 6, 4 or 3 notes, for two, three or four players. No two phrases open on the same note.
- A fresh seed is shown at the end. The same seed deals differently for each number of players.
- Octaves don't count, so a string answers faintly to two of the twelve notes.
- The clock is the game's own, and moves only when someone takes a turn.
- Retuning a string to the note that it already has is allowed, and is a way to stay silent.
- A player can write again until the last has written.
- `rejoin` and plain `notebook` give a line for each other seat that has an answer, a stand-in's and the teacher's too. These go by the seats' names and in seat order, before the player is asked to write or shown their answer.
- If the last page's answers would be too wide, they're shown six notes at a time, or else four, under headings such as "Notes 1 to 6". If its notebooks would be, a seat's name goes beneath the given one.

### Practice
- The round has only natural notes, and begins at once, at 5.30. The teacher never retunes.
- For each of your places she writes the note that she heard most often there, or of those that tie the one that she heard last. A minute in which her strings were all still counts for nothing, and if she heard nothing she writes Sa.

### Stand-ins
- Any seated player may type `standin`, before or during the game, and it costs no turn. It's refused if every seat has a player connected or a stand-in already. A seat that was free is its stand-in's to the end.
- Players are reminded of `standin` while they wait for someone who isn't connected: before the game, on that friend's turn, and from sunrise until that friend has an answer.
- Everyone connected is told of each new stand-in, in seat order, even if its answer ends the game.
- The first time round a stand-in wants Sa, Re and Ga, and the third time round Re-, Ga- and Ma, on any strings. If one is missing, it retunes the first string that is unwanted or repeats an earlier one, to the first missing note. On every other turn it plucks the minute's note.
- Of notes that fit its notebook equally well, the lowest is counted from Sa.
- An answer is the stand-in's until the player writes again, even the same notes, and the last page says so.

### Names
- A name is one word of the letters A to Z, and keeps its capitals. The latest one stands. One that arrives just as the game ends is told "The notebooks have been opened."
- A name replaces the seat's at once in its own player's "You are" and notebook, and all through the last page. Nobody is told before then that a friend has the same one.
- On the last page, a given name that another player also goes by, whatever its capitals, is followed by its seat's, as in "Priya (Asha)" and "priya (Bilal)". A player who gave no name keeps the seat's alone, as in "Bilal (Asha)" and "Bilal".
