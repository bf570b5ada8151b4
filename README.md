# Notes on Untouched Strings

This is the server for a cooperative game, which two to four friends play over TCP with any line-by-line client. Each of you knows one phrase of a twelve-note melody. Nobody can hear it, and there is no chat. You learn the rest from how your three sympathetic strings tremble when a friend plucks a note. At sunrise everyone writes the melody down, and you win together or not at all.

## A first game

Build and start the server:

    stet build
    tmp/main --listen 127.0.0.1:7000

In another terminal, connect with `nc 127.0.0.1 7000` or telnet. Type `practice 5` to play a six-note round with a teacher. Your code and key will differ from these, and "…" stands for lines that are left out.

    You are Pupil, in room sajosutebohihoju.
    If you're cut off, come back with: rejoin sajosutebohihoju 44a3ddf2c59649c4d0a783634b9c4c0b
    …
    Pupil's notebook. Of the melody's 6 notes, I know these:
      ? ? ? Ni Sa Re
    …
    5.31, all three strings still.                            [note 2; Ni Ga- Ma]
          So it's Re-, Re, Pa or Dha.
    …
    > 5.33, your turn. Note 4 is Ni. Your strings are Ni Ga- Ma. Pluck or retune?

A string shivers at its own note, and barely moves at one a fifth away. Yours missed note 2, so type `retune 1 Sa`, `retune 2 Re` and `retune 3 Ga`. The teacher then plays her phrase again:

    …
    5.36, first string barely, second and third still.        [note 1; Sa Re Ga]
          So it must be Ma.
    5.37, first and second strings barely, third still.       [note 2; Sa Re Ga]
          So it must be Pa.
    5.38, second and third strings barely, first still.       [note 3; Sa Re Ga]
          So it must be Dha.
    …

She needs your phrase too, so type `pluck` on each of your twelve remaining turns:

    5.39, third string barely, first and second still.        [note 4; Sa Re Ga]
          I plucked Ni, and far away 1 string answered.
    …
    6.00, sunrise. Write down the whole melody, filling in the gaps:
      write ? ? ? Ni Sa Re

Type `write Ma Pa Dha Ni Sa Re`. The last page lays the notebooks side by side, and gives the verdict:

    …
    The melody     Ma  Pa  Dha  Ni  Sa  Re
    Teacher wrote  Ma  Pa  Dha  Ni  Sa  Re
    Pupil wrote    Ma  Pa  Dha  Ni  Sa  Re

    Every notebook has it, and nobody heard a note. You all win.
    …

## Playing with friends

To let in friends on other machines, listen on `0.0.0.0:7000`. One of you hosts, and tells the others the room's code. The melody goes round five times between 5.00 and 6.00, a note to a minute, and the minutes of your phrase are your turns.

| Type | To |
|-|-|
| `rules`, `notes`, `help` | learn the game, the twelve notes and the commands |
| `host 3`, `host 3 42` | open a room for three, with a fresh deal or that of seed 42 |
| `join CODE` | come into a friend's room |
| `pluck`, `pluck Ga-` | pluck the note whose minute it is, or any other |
| `retune 2 Pa` | retune your second string, in place of a pluck |
| `notebook`, `notebook 7` | reread it all, or just what it says of note 7 |
| `write Sa Re Ga …` | write down the whole melody, at sunrise |
| `rejoin CODE KEY` | take your seat again, after a drop, or after leaving a game that has begun |
| `standin` | have the server play for each friend who isn't connected, or play alone |
| `name Priya` | go by your own name, which friends see only on the last page |
| `hint` | see a way that always works, which spoils the search |

NOTES.md has the finer rules.

## Limits

The server needs 16 MB of memory, and with less it says so and doesn't start. Its memory is what `STET_MEMORY` says, as in `STET_MEMORY=32M`, or else its container's or machine's. Callers beyond these numbers are told that the house is full.

| Memory | Callers at once, roughly | Rooms kept with nobody connected |
|-|-|-|
| 16 MB | 51 | 285 |
| 32 MB | 102 | 857 |
| 64 MB | 204 | 2,000 |
| More | about 3 for each MB, if it has the file descriptors | 2,000 |

- Connections aren't encrypted, and a restart loses every game.
- A crowd of empty rooms can close a paused game. When there's one too many, the longest empty goes, from the hosting address that has the most if that's over 50. So a stranger at your address, as behind a tunnel, or at many others, can push yours out.
- Nobody in a room is timed out for thinking, so idle players can fill the house and keep out one who dropped. One Internet address can't take every connection, but a local or private one can.
- If your machine stops answering, you count as cut off within three minutes, though an outage of ten seconds cuts nobody off. Until then you can have no stand-in, and a game can begin without you, which shuts out a friend if you've meanwhile joined again in another seat.
- A client that has stopped reading is cut off once its buffer has been full for a minute, and its seat is kept.
- If you drop before the game begins, anyone with the code who finds no free seat can take yours.
- A stand-in's answer counts like anyone's, and at sunrise it writes at once. So a short drop then can lose the game for good.
- A seed that the host chose is shown to the room, and anyone can play it elsewhere to learn the melody.
- Friends can signal by their timing, or by coming and going.
- A name that's borrowed from another seat has no mark on the last page unless two players share it, so a mistake can seem to be a friend's.
- With thousands connected, a mass drop can hold up other games for a moment, and a few may miss the goodbye at a shutdown.

## What's proved

`stet prove` proves the rules below, within these limits:

- The proofs are about a room and its game. Except where a rule says so, it's only tested that your line is read as you meant it, reaches your room once, and gets the right words in return.
- They hold while the room is kept. If it's closed, or the server stops, no key gets you back in.
- "Connected" means as far as the server knows. That it notices a drop is only tested.
- They keep nothing secret from someone who replays a chosen seed, and they trust the system's random numbers.
- They don't rule out a crash, except in dealing and in the games that the proof of solving plays.
- They rely on a newcomer not already being seated in the room, which is checked on every `join` and `rejoin`.

**Strings** (src/note, game). A string shivers at just its own note, and barely moves at just those a fifth away. A move adds one entry to each notebook, with what that player's strings did, and retunes nobody else's. A pluck's count is of the friends' strings that are tuned to its note or a fifth away.

**Deals** (src/deal, game, room). Every seed gives a deal, which depends only on the seed and the number of players, or its being practice. Its phrases all differ, each player holds just their own, and a room of friends plays the deal of its seed. It's only tested that a seed deals as it did in earlier versions.

**Secrets** (src/proof_only/secrecy, src/room, talk). Until the game is over, your notebook, news and refusals give away nothing of your friends' phrases, strings, moves, answers, keys or names, or of a fresh seed, even when stand-ins play for them. All that gets through is what your strings did, how many answered your plucks, and who is there or has written. Only a seed that the host chose is shown before the end, and a fresh one is drawn from a trillion. It's only tested that you're sent nothing more. The proof doesn't follow the moves of a practice round or a stand-in's turns in your own seat, and doesn't stop friends from signalling.

**Solving** (src/proof_only/solvable). If everyone follows the hint, each can work out the melody from their own notebook by sunrise, whatever the melody, the starting tunings and the number of friends. That holds whichever turns and answers are stand-ins', and in whatever order you tune, if you're done by your last turn of that time round. This proof plays the game without a room, so whole games in which players drop and rejoin are only tested. So are the words of `hint`, and that a pupil can win with the teacher.

**Turns** (src/notebook, game, room, house, talk, teacher). Until sunrise each minute is the turn of just the player whose phrase it falls in, and a bare `pluck` plays that minute's note. Your move is accepted exactly when the game has begun and it's your turn, and a refused one changes nothing. Only a line that was read as a move can spend your turn. A move or an answer isn't changed on its way to your room, and if it's accepted, that very one is played or written, in practice too. The teacher's turns only add minutes in which you listen, and leave your strings, your answer and all earlier lines alone.

**Winning** (src/game). A game doesn't end until all have written, and is won exactly when all wrote the melody. Writing changes only the writer's answer.

**Beginning** (src/room). A game begins exactly when every seat has a player connected or a stand-in, and stays begun. Until then nobody is shown a notebook or a last page, and `join` always succeeds, taking the first free seat, or else the first that's kept for someone who dropped. From then on `join` is refused, and no key changes. The count of friends still to come is only tested.

**Seats** (src/room, house, proof_only/same_sight). Joining gives you a key of sixteen new random bytes. You can rejoin exactly when your key is a seat's, and you get that seat. Your key stays good while you're away, unless someone takes your seat before the game, when no other is free. If you're cut off and rejoin, with nothing done in between, you see what you saw before, unless two of the room's keys were drawn alike. Whether a wrong key ends the connection is only tested.

**Stand-ins** (src/stand_in, room, talk). Stand-ins come only on a line that was read as `standin`, and fill just the seats with nobody connected. While you're connected, none takes your turn, retunes your strings or writes for you, and rejoining sends one away and undoes nothing. A stand-in goes only by its seat's notebook, never changes an earlier line or answer, and never keeps anyone waiting. It writes its own phrase, and elsewhere the note that fits the most lines in which a string moved, then the most in which none did, and then the lowest. It's only tested which string it retunes and to what, that the last page counts its turns, and that a room with only stand-ins counts as empty.

**Names** (src/room). Any name of 1 to 12 letters is accepted from a seated player until the game is over, and changes nothing but that seat's name. You keep it through a drop, `rejoin`, stand-ins and leaving a game that has begun, and whoever joins starts with none.

**The last page** (src/room, sunrise, proof_only/same_sight). The page that's written for each player is the same, and nothing can change the notebooks, answers or names that it's made from. No two of the names that are chosen for it match, whatever their capitals. It's only tested that everyone is sent it, that it prints the names that were given, each in its own place, and that it lines up and fits in 80 columns.

**Empty rooms** (src/capacity, crowding). The limit that's worked out for empty rooms allows each 8 KB within a quarter of the server's memory. It's at least 285, and is 2,000 from 64 MB up. A host who is within their share of rooms never has one chosen for closing while another is over theirs. It's only tested that a share is 50 rooms and which rooms count toward it, that no kept room but the chosen one is closed, that the server keeps to the limit, and that nobody is cut off for want of memory.

## What's only tested

These are only tested too: finding a room by its code, that codes are too many to guess, telling friends of a change or of who has written, several players acting at once, all of the wording, and what the teacher plays and writes.

`stet test --scripts` runs the tests. Those in src/scenes/ run the real server on a simulated network, and src/house.tests compares any order of comings and goings with a plain model. The scripts in test/ play this page's example and hundreds of other games against the built server, and try it with strangers, crowds and little memory. The scripts in slow/ try more sizes and silent machines, and are run by hand, as each one says.

## The code

The rules are in src/note, deal, notebook and game. src/sure_way is the hint, which src/stand_in follows, and src/teacher plays in practice. src/room and house seat the players, and src/capacity and crowding say which empty rooms to keep. src/talk holds the conversation, reading lines by src/command and sending replies by src/wire. The words are in src/voice, sunrise, news and guide. The server runs nothing in src/proof_only/.
