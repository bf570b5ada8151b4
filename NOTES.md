# Notes

## Rules that must always hold
1. My strings tell the truth: each shivers at its own note, barely moves at one a fifth away, up or down, and is otherwise still, every time.
2. Until everyone has written the melody down, I learn a friend's notes and moves only from my strings, and from how many strings answered my pluck. Nothing that a friend types reaches me. Being told who has come, gone or written isn't chat, and nor is how long a friend takes.
3. Whatever the seed, we can all work out the melody by sunrise, each from our own notebook.
4. The same seed gives the same deal, in which each of us knows a different part.
5. We win together, and only if every one of us wrote the whole melody.
6. Nobody else can play my turn, except a stand-in that was called while I wasn't connected, and a mistyped line never costs me one.
7. A dropped connection doesn't cost me my seat or my notebook. There's one way to lose a seat: before the game has begun, while I'm away, someone joins and finds no seat free.
8. No game begins with an empty seat: each has a player connected, or a stand-in. Until it begins, nobody who joins with its code is turned away.
9. Nobody sees a phrase before the game begins, and from then on nobody can take my seat without my key.
10. In practice, as with friends, the move that's played is the one that I typed.
11. A stand-in knows only what's in its seat's notebook, and I learn its notes and moves only as I would a friend's.
12. Whatever the seed, and whenever stand-ins come and go, following the hint lets us all win.
13. A stand-in never plays or writes for me while I'm connected, and my key always gets my seat back from it.
14. Giving a name never changes a turn, a string, an answer or who wins.
15. We all get the same last page, and no two players on it go by the same name, whatever its capitals.
16. However many games have been played, a server that has started seats me or tells me why not, and never cuts me off for want of memory.
17. The last page always fits in 80 columns, with nothing left out.
18. From sunrise until the game is over, my notebook says exactly which friends have written, and nothing of what they wrote.

## Other rules
- Players move one at a time. The melody goes round five times, a note to a minute, and the minutes of your phrase are your turns.
- Octaves don't count, so a string answers faintly to two of the twelve notes.
- A pluck's count leaves out your own strings, though they move and your notebook records that.
- The clock is the game's own, and moves only when someone takes a turn. Nobody in a room is timed out for typing nothing, but 30 minutes of that outside one ends the connection.
- A machine that answers nothing is cut off after about a minute, or up to two if it was sent news meanwhile.
- The seats are Asha, Bilal, Chitra and Dev, or in practice Teacher and Pupil. Whoever sits down by `host`, `practice` or `join` starts with the seat's name.
- A seated player may type `name` until the game is over, and it costs no turn. A name is one word of 1 to 12 letters, A to Z, and keeps its capitals. The latest stands for as long as they have the seat. One that arrives just as the game ends is told "The notebooks have been opened."
- A name replaces the seat's in its own player's "You are" and notebook, and all through the last page. It could carry a message, so by rule 2 friends are told nothing of it before that page, and no name is refused for being someone else's.
- On the last page, a given name that another player also goes by, whatever its capitals, is followed by its seat's, as in "Priya (Asha)" and "priya (Bilal)". A player who gave no name keeps the seat's alone, as in "Bilal (Asha)" and "Bilal".
- If the last page's answers would be too wide, they're shown six notes at a time, or else four, under headings such as "Notes 1 to 6". If its notebooks would be, a seat's name goes beneath the given one.
- A mistyped `name` is told what a name is even outside a room, as other mistyped commands are told of their mistakes.
- A phrase has 6, 4 or 3 notes, for two, three or four players. No two phrases open on the same note.
- A room's code is eight syllables, so that a stranger can't guess it.
- A game begins at the moment when every seat has a player connected or a stand-in, whether by `join`, `rejoin` or `standin`. A practice round begins at once.
- Until then nothing is dealt, and `leave` or `quit` frees the seat. The room closes when all of its seats are free.
- "Waiting for N more friends." counts every seat with nobody connected, free or kept.
- `join` takes the first free seat, or else, before the game, the first kept one, with a new key. The old key then fits nothing. A kept seat that nobody has taken is still its player's, however long they were away.
- Once a game has begun, a seat is only ever its player's, and the game waits for them, even at sunrise, unless someone calls a stand-in.
- Rejoining takes the seat from any connection that still holds it. A wrong key ends the connection once the game has begun. Before then, the player is told that they can still come in by `join`, and stays connected.
- Up to 2,000 rooms with nobody connected are kept, until the server stops, or fewer with less than 64 MB, as README.md says. Past that, one is closed: the longest empty of the host's address that has the most, if that's over 50, whatever the server's size, or else the longest empty of all. An address's practice rounds and finished games are counted apart from its other rooms. A room with only stand-ins has nobody connected. Rules 7, 8 and 13 are about a room that hasn't been closed.
- The server lets in about three connections for each MB of its memory, if it has the file descriptors, and tells the rest that the house is full.
- A fresh seed is shown only at the end. A seed that the host chose is shown to all from the start. The same seed deals differently for each number of players.
- Retuning a string to the note that it already has is allowed, and is a way to stay silent.
- A player can write again until the last has written. Friends are told who has written, and who has come or gone.
- `rejoin` and plain `notebook` give a line for each other seat that has an answer, a stand-in's and the teacher's too. These go by the seats' names and in seat order, before the player is asked to write or shown their answer.
- Any seated player may type `standin`, before or during the game, and it costs no turn. It puts a stand-in in every seat that has neither a player connected nor a stand-in, and is refused if there's none. A stand-in never comes uncalled.
- A seat that was free is its stand-in's to the end. A kept seat keeps its key, and `rejoin` sends the stand-in away and undoes nothing.
- Everyone connected is told of each new stand-in, in seat order, even if its answer ends the game. As with all comings and goings, a player who has fallen behind is told only what's different by the time that they catch up.
- A stand-in moves at once. The first time round it wants Sa, Re and Ga, and the third time round Re-, Ga- and Ma, on any strings. If one is missing, it retunes the first string that is unwanted or repeats an earlier one, to the first missing note. On every other turn it plucks the minute's note.
- From sunrise on, a stand-in writes at once, unless its seat has an answer. It writes its own phrase as dealt. For each other place it takes the note that fits the most of that place's lines in which a string moved, then the most in which none did, and then the lowest, from Sa. Its answer counts like anyone's.
- An answer is the stand-in's until the player writes again, even the same notes. The last page says so, and counts the turns that stand-ins took in each seat.
- Players are reminded of `standin` while they wait for someone who isn't connected: before the game, on that friend's turn, and from sunrise until that friend has an answer.
- The practice round has six natural notes and begins at 5.30. The teacher never retunes. For each of your places she writes the note that she heard most often there, or of those that tie the one that she heard last. A minute in which her strings were all still counts for nothing, and if she heard nothing she writes Sa.
- Commands and notes may be in either case. A line of over 256 bytes is refused.
