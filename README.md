# Notes on Untouched Strings

This is the server for a cooperative game, which two to four friends play over TCP with any line-by-line client. Each of you knows one phrase of a twelve-note melody. Nobody can hear it, and there is no chat. You learn the rest from how your three sympathetic strings tremble when a friend plucks a note. At sunrise everyone writes the melody down, and you win together or not at all.

## A first game

Build and start the server:

    stet build
    tmp/main --listen 127.0.0.1:7000

In another terminal, connect with `nc 127.0.0.1 7000` or telnet. Type `practice 5` to play a six-note round with a teacher. Your code and key will differ from these, and "…" stands for lines that are left out.

    You are Pupil, in room sajosutebohihoju.
    If you're cut off, come back with: rejoin sajosutebohihoju 44a3ddf2c59649c4d0a783634b9c4c0b
    …
    Pupil's notebook. Of the melody's 6 notes, I know these:
      ? ? ? Ni Sa Re
    …
    5.31, all three strings still.                            [note 2; Ni Ga- Ma]
          So it's Re-, Re, Pa or Dha.
    …
    > 5.33, your turn. Note 4 is Ni. Your strings are Ni Ga- Ma. Pluck or retune?

A string shivers at its own note, and barely moves at one a fifth away. Yours missed note 2, so type `retune 1 Sa`, `retune 2 Re` and `retune 3 Ga`. The teacher then plays her phrase again:

    …
    5.36, first string barely, second and third still.        [note 1; Sa Re Ga]
          So it must be Ma.
    5.37, first and second strings barely, third still.       [note 2; Sa Re Ga]
          So it must be Pa.
    5.38, second and third strings barely, first still.       [note 3; Sa Re Ga]
          So it must be Dha.
    …

She needs your phrase too, so type `pluck` on each of your twelve remaining turns:

    5.39, third string barely, first and second still.        [note 4; Sa Re Ga]
          I plucked Ni, and far away 1 string answered.
    …
    6.00, sunrise. Write down the whole melody, filling in the gaps:
      write ? ? ? Ni Sa Re

Type `write Ma Pa Dha Ni Sa Re`. The last page lays the notebooks side by side, and gives the verdict:

    …
    The melody     Ma  Pa  Dha  Ni  Sa  Re
    Teacher wrote  Ma  Pa  Dha  Ni  Sa  Re
    Pupil wrote    Ma  Pa  Dha  Ni  Sa  Re

    Every notebook has it, and nobody heard a note. You all win.
    …

## Playing with friends

To let in friends on other machines, listen on `0.0.0.0:7000`. One of you hosts, and tells the others the room's code. The melody goes round five times between 5.00 and 6.00, a note to a minute, and the minutes of your phrase are your turns.

| Type | To |
|-|-|
| `rules`, `notes`, `help` | learn the game, the twelve notes and the commands |
| `host 3`, `host 3 42` | open a room for three, with a fresh deal or that of seed 42 |
| `join CODE` | come into a friend's room |
| `pluck`, `pluck Ga-` | pluck the note whose minute it is, or any other |
| `retune 2 Pa` | retune your second string, in place of a pluck |
| `notebook`, `notebook 7` | reread it all, or just what it says of note 7 |
| `write Sa Re Ga …` | write down the whole melody, at sunrise |
| `rejoin CODE KEY` | take your seat again, after a drop, or after leaving a game that has begun |
| `standin` | have the server play for each friend who isn't connected, or play alone |
| `name Priya` | go by your own name, which friends see only on the last page |
| `hint` | see a way that always works, which spoils the search |

NOTES.md has the finer rules.

## Limits

The server needs 16 MB of memory, and with less it says so and doesn't start. Its memory is what `STET_MEMORY` says, as in `STET_MEMORY=32M`, or else its container's or machine's. Callers beyond these numbers are told that the house is full.

| Memory | Callers at once, roughly | Rooms kept with nobody connected |
|-|-|-|
| 16 MB | 51 | 285 |
| 32 MB | 102 | 857 |
| 64 MB | 204 | 2,000 |
| More | about 3 for each MB, if it has the file descriptors | 2,000 |

- Connections aren't encrypted, and a restart loses every game.
- A crowd of empty rooms can close a paused game. When there's one too many, the longest empty goes, from the hosting address that has the most if that's over 50. So a stranger at your address, as behind a tunnel, or at many others, can push yours out.
- Nobody in a room is timed out for thinking, so idle players can fill the house and keep out one who dropped. An Internet address is limited to about half of the connections, but a local or private one isn't.
- If your machine stops answering, you count as cut off within three minutes, though an outage of ten seconds cuts nobody off. Until then you can have no stand-in, and a game can begin without you, which shuts out a friend if you've meanwhile joined again in another seat.
- A client that has stopped reading is cut off once its buffer has been full for a minute, and its seat is kept.
- If you drop before the game begins, anyone with the code who finds no free seat can take yours.
- A stand-in's answer counts like anyone's, and at sunrise it writes at once. So a short drop then can lose the game for good.
- A seed that the host chose is shown to the room, and anyone can play it elsewhere to learn the melody.
- Friends can signal by their timing, or by coming and going.
- A name that's borrowed from another seat has no mark on the last page unless two players share it, so a mistake can seem to be a friend's.
- With thousands connected, a mass drop can hold up other games for a moment, and a few may miss the goodbye at a shutdown.

## What's proved

The numbers are those of the rules in NOTES.md. These limits apply to all of them:

- **The proofs are about a room and its game.** It's only tested that a line is read as the command that you meant, that it reaches your room once, and that you're sent the right words in return. Rules 2, 6, 10 and 13 prove a part of that.
- **They hold while the room is kept.** If it's closed for being empty, or the server stops, no key gets you back in.
- **"Connected" means as far as the server knows.** That it notices a drop is only tested.
- **A seed that the host chose is no secret.** Anyone who sees it can play the same deal in another room and learn the melody, whatever rules 2 and 9 say.
- **They don't rule out a crash,** except in dealing and in the games of rules 3 and 12. They also trust the system's random numbers.

The rules, with what's only tested in italics:

1. **Strings.** A string shivers at just its own note, and barely moves at just those a fifth away. A move adds one entry to each notebook, with what that player's strings did, and retunes nobody else's strings. A pluck's count is of the friends' strings that are tuned to its note or a fifth away (src/note, game).
2. **Secrets.** Until the game is over, your notebook, the news that's written for you and the refusals that you get give away nothing of your friends' phrases, strings, moves, answers, keys or names, or of a fresh seed. All that gets through is what your strings did, how many strings answered your plucks, and who is there or has written (src/secrecy). The only seed that's shown before the end is one that the host chose, and a fresh one is drawn from a trillion (src/room, talk). *It's only tested that you're sent nothing more. The proof leaves out the moves of a practice round, and a stand-in's turns in your own seat. It doesn't stop friends from signalling by their timing, or by coming and going.*
3. **Solving.** Every seed gives a deal. If everyone follows the hint, each can work out the melody from their own notebook by sunrise. That covers any melody and any starting tunings, for two, three or four players (src/deal, solvable). Until sunrise each minute is the turn of just the player whose phrase it falls in, and a pluck with no note plays the melody's note for that minute (src/notebook, game). *That the words of `hint` describe the way that's proved, and that a pupil can win with the teacher, are only tested.*
4. **Deals.** A deal depends on nothing but its seed and its number of players, or its being practice. Its phrases all differ, and each player holds just their own. A room of friends plays the deal of its seed (src/deal, game, room). *That a seed deals as it did in earlier versions is only tested.*
5. **Winning.** A game is won exactly when every player wrote the melody, and doesn't end until all have written. Writing changes only the writer's answer (src/game).
6. **Turns.** Your move is accepted exactly when the game has begun and it's your turn. One that's refused changes nothing, and only a line that was read as a move can spend your turn (src/room, talk). Joining gives you a key of sixteen new random bytes. A room lets you rejoin exactly when your key is one of its seats', and gives you that seat (src/room, house).
7. **Seats.** While you're away your key stays good, unless someone takes your seat before the game, when no other is free. If you're cut off and rejoin, with nothing done in between, you see just what you saw before, unless two of the room's keys were drawn alike (src/room). When there are too many empty rooms, a host who is within their share never has one chosen for closing while another host is over theirs (src/crowding). *It's only tested that the shares are as NOTES.md gives them, and that no kept room is closed but the chosen one.*
8. **Beginning.** A game begins exactly when every seat has a player connected or a stand-in, and stays begun. Until then `join` always succeeds, and takes the first free seat, or else the first kept one (src/room). *The count of friends still to come is only tested.*
9. **Before and after.** Until the game has begun, a room shows nobody a notebook or a last page. From then on `join` is refused and no seat's key changes, so only your key opens your seat (src/room). *Whether a wrong key ends the connection is only tested.*
10. **My move.** A move or an answer isn't changed on its way to your room (src/talk, house). If it's accepted, that very move is played or that very answer is written, in practice as with friends. The teacher's turns that follow only add minutes in which you listen, and leave your strings, your answer and all earlier lines as they were (src/room, teacher).
11. **A stand-in's secrets.** A stand-in works out each move and its answer from its own seat's notebook and nothing else. It writes its own phrase, and for each other place the note that NOTES.md's rule picks (src/stand_in). Rule 2 holds when a stand-in plays for a friend, too (src/secrecy). *Which string a stand-in retunes, and to which note, is only tested, for every tuning.*
12. **Winning with stand-ins.** Following the hint wins whichever turns stand-ins take, and whichever answers they write. You may tune in any order, as long as you're done by your last turn of that time round (src/solvable). *This proof and rule 3's play the game without a room. Whole games in which players drop and rejoin are only tested.*
13. **My seat.** While you're connected, no stand-in is in your seat, takes your turn, retunes your strings or writes for you. A stand-in never changes a line or an answer that's already there, and never keeps anyone waiting (src/stand_in, room). Stand-ins come only on a line that was read as `standin`, which fills just the seats with nobody connected. Your key still opens your seat, and rejoining sends the stand-in away and undoes nothing (src/room, talk). *The last page's count of their turns, and that a room with only stand-ins counts as empty, are only tested.*
14. **Names.** Any name of 1 to 12 letters is accepted from a seated player until the game is over. It changes that seat's name and nothing else, so no turn, string, answer or verdict. You keep it through a drop, `rejoin`, stand-ins and leaving a game that has begun, and whoever joins starts with none (src/room).
15. **The last page.** Once the game is over, the page that's written for each player is the same, and nothing can change the notebooks, answers or names that it's made from (src/room). No two of the names that are chosen for it match, whatever their capitals (src/sunrise). *It's only tested that everyone is sent that page, that the names are the ones that the players gave, that it prints them, each in its own place, and that its columns line up.*
16. **Memory.** The limit that's worked out for empty rooms allows each 8 KB within a quarter of the server's memory. It's at least 285, and is 2,000 from 64 MB up (src/capacity). *It's only tested that the server keeps to it, and that rooms and callers fit what's allowed them, so that nobody is cut off.*

Rules 17 and 18, on the last page's width and on who has written, are only tested, except that rule 2 keeps the answers secret.

The proofs rely on a newcomer not already being seated in the room, which is checked on every `join` and `rejoin`.

## What's only tested

Besides what's named above: finding a room by its code, that codes are too many to guess, telling friends of a change, several players acting at once, all of the wording, and what the teacher plays and writes in a practice round.

- src/scenes/ runs the real server on a simulated network. It follows whole games from fresh seeds, plays practice rounds of drawn moves and answers, and compares all that a player is sent in two games with different secrets.
- src/house.tests compares any order of hosting, joining, leaving, being cut off, rejoining, calling stand-ins and giving names with a plain model.
- test/friends.py plays 330 games at once against the built server, and cuts off some of their hosts, who come back by `rejoin` or by `join`. Its players read only the text that they're sent, and it checks each line about their strings, and each count, against what was really plucked.
- test/stand_ins.py plays 300 games against the built server, in which players drop, rejoin, call stand-ins and give names at random. All follow the hint and must win. It checks that they get the same last page, and checks that against its own count and names.
- test/strangers.py has a stranger crowd the built server with empty rooms, and guess at eight million codes. It also fills a server that has 64 MB, and checks that nobody is cut off.
- test/memory.py fills servers of 16, 32 and 64 MB with finished games and callers who read nothing, and checks that play goes on.
- test/starting.py checks how a server that can't start exits, and test/first_game.py plays the example above.
- The gate doesn't run slow/, whose scripts say how to run them. slow/sizes.py tries more sizes and greedier callers. slow/silence.py has players' machines discard every packet, for good or for ten seconds.

## The code

The rules, in src/note, deal, notebook and game, use no ports. src/solvable and secrecy are proofs, which the server never runs. src/sure_way is the hint, which src/stand_in follows. src/room and house seat the players, src/capacity says how many empty rooms to keep, src/crowding chooses one to close, and src/talk serves a connection. The words are in src/voice, sunrise, news and guide. NOTES.md has the rules that must hold, and the choices made where SPEC.md is silent.
