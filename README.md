# Notes on Untouched Strings

A cooperative game for two to four friends, played over TCP with any line-by-line client. Each of you knows one phrase of a twelve-note melody. Nobody can hear it, and there is no chat. All that you have is a notebook of how your three sympathetic strings trembled:

    5.42, second string shivering, third barely, first still. [note 7; Ga Sa Pa]

Tuned to Ga, Sa and Pa, that can only have been Sa. At sunrise everyone writes the melody down, the notebooks are laid side by side, and you win together or not at all.

## Running it

    stet build
    tmp/main --listen 127.0.0.1:7000

Each player then connects, with `nc 127.0.0.1 7000` or telnet. To let in friends on other machines, listen on `0.0.0.0:7000`. Connections aren't encrypted, and games are kept only in memory.

## Playing

| Type | To |
|-|-|
| `rules`, `notes`, `help` | learn the game, the twelve notes and their fifths, and the commands |
| `practice` | play a short round with a teacher, while your notebook thinks aloud |
| `host 3`, `host 3 42` | open a room for three, with a fresh deal or that of seed 42 |
| `join CODE` | come into a friend's room |
| `pluck`, `pluck Ga-` | pluck the note whose minute it is, or any other |
| `retune 2 Pa` | retune your second string |
| `notebook`, `notebook 7` | reread it all, or just what it says of note 7 |
| `write Sa Re Ga …` | write down the whole melody, at sunrise |
| `rejoin CODE KEY` | take your seat again, after a dropped connection, or after leaving a game that has begun |
| `hint` | see a way that always works, which spoils the search |

The melody goes round five times between 5.00 and 6.00, a note to a minute, and the minutes of your phrase are your turns. Every turn that you spend retuning is a note that your friends don't get.

## What's proved

- A string shivers at just its own note, and barely moves at just those a fifth away (src/note.stet).
- A move adds one entry to each notebook, with what that player's strings did, and retunes nobody else's strings. What a listener's notebook gains depends on the move only through their strings, so a retuning is the same to them as a note that they don't answer (src/game.stet).
- Every deal is won by sunrise if everyone plays as `hint` says, each choosing their moves and their answer from their own notebook alone. That covers any melody and any starting tunings, for two, three or four players (src/solvable.stet).
- A game is won exactly when every player wrote the melody, and has no ending until all have written (src/game.stet).
- A move is accepted only from the holder of the seat whose turn it is, and a move that's refused changes nothing. The notebook that a room gives a player is their own, and it gives out the ending only once the game is over (src/room.stet, src/game.stet).

## What's only tested

- Which minutes are whose turns, and the count of strings that answered a pluck.
- That a seed repeats its deal, and that its phrases differ.
- Reading commands, and all of the wording, including that the text of `hint` is the way that's proved.
- Joining, leaving and rejoining, with several players acting at once, and the practice teacher.

test/friends.py plays 300 games at once against the built server. Its players read only the text that they're sent, and it checks each line about their strings against what was really plucked.

## The code

The rules, in src/note, deal, notebook and game, use no ports. src/room and house seat the players, and src/talk serves a connection. The words are in src/voice, sunrise, news and guide. NOTES.md has the rules that must hold, and the choices made where SPEC.md is silent.
