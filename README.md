# Notes on Untouched Strings

A cooperative game for two to four friends, played over TCP with any line-by-line client. Each of you knows one phrase of a twelve-note melody. Nobody can hear it, and there is no chat. All that you have is a notebook of how your three sympathetic strings trembled:

    5.42, second string shivering, third barely, first still. [note 7; Ga Sa Pa]

Tuned to Ga, Sa and Pa, that can only have been Sa. At sunrise everyone writes the melody down, the notebooks are laid side by side, and you win together or not at all.

## Running it

    stet build
    tmp/main --listen 127.0.0.1:7000

Each player then connects, with `nc 127.0.0.1 7000` or telnet. To let in friends on other machines, listen on `0.0.0.0:7000`. Connections aren't encrypted, and games are kept only in memory.

## Playing

| Type | To |
|-|-|
| `rules`, `notes`, `help` | learn the game, the twelve notes and their fifths, and the commands |
| `practice` | play a short round with a teacher, while your notebook thinks aloud |
| `host 3`, `host 3 42` | open a room for three, with a fresh deal or that of seed 42 |
| `join CODE` | come into a friend's room |
| `pluck`, `pluck Ga-` | pluck the note whose minute it is, or any other |
| `retune 2 Pa` | retune your second string |
| `notebook`, `notebook 7` | reread it all, or just what it says of note 7 |
| `write Sa Re Ga …` | write down the whole melody, at sunrise |
| `rejoin CODE KEY` | take your seat again, after a dropped connection, or after leaving a game that has begun |
| `standin` | have a stand-in play for each friend who isn't there |
| `name Priya` | go by your own name, in your notebook and on the last page |
| `hint` | see a way that always works, which spoils the search |

The melody goes round five times between 5.00 and 6.00, a note to a minute, and the minutes of your phrase are your turns. Every turn that you spend retuning is a note that your friends don't get.

A game begins at the moment when every seat has a player connected or a stand-in. If you're cut off before then, your seat is kept for `rejoin`, and if you've lost your key you can `join` again. The limit is that the server can't tell you from a newcomer. So until the game begins, anyone with the code who finds no free seat takes the first kept one, and its old key fits nothing. Nor can the server know of a drop before the network reports it, and until then you count as connected. Once the game has begun, only your key opens your seat. Up to 2,000 rooms with nobody connected are kept, and past that one is closed, as NOTES.md says.

## Stand-ins

To play alone, or to go on without a friend, type `standin`, before or during the game. It costs no turn, and puts a stand-in in every seat with nobody connected, so a game that was waiting begins. A seat that was free is the stand-in's to the end, and a kept seat keeps its key.

A stand-in takes the seat's phrase, strings and notebook as they stand, knows nothing else, and follows the hint. At sunrise it writes the notes that best fit that notebook, unless the seat already has an answer. Its answer counts like anyone's, so it can lose you the game.

`rejoin` sends it away, and undoes nothing. If it has written for you, you can write again until everyone has written. If you go again, the game waits until someone calls another. A friend whose connection has died unnoticed still counts as connected, and gets no stand-in until the network reports the drop. The last page says how many turns stand-ins took, and which answers are theirs. NOTES.md has the exact rules.

## Names

Once you're seated, `name Priya` has the game call you Priya in place of Asha, Bilal, Chitra, Dev or Pupil. A name is one word of 1 to 12 letters, A to Z, and keeps your capitals. It costs no turn, and you can change it until the game is over. It lasts as long as you have the seat, through `rejoin` and stand-ins, and whoever sits down afresh starts with the seat's name.

You see your name at once, but friends see it only on the last page, since a name such as PaNiDha would be chat. Until then they know you by your seat. For the same reason, you aren't told if a friend has the same name. If two of you end with the same one, whatever its capitals, the page adds your seats' names, as in "Priya (Asha)" and "priya (Bilal)". If you take the name of a seat that wasn't given another, the page has "Bilal (Asha)" for you and "Bilal" for that seat.

## What's proved

The numbers are those of the rules in NOTES.md.

1. **Strings.** A string shivers at just its own note, and barely moves at just those a fifth away. A move adds one entry to each notebook, with what that player's strings did, and retunes nobody else's strings. A pluck's count is of the friends' strings that are tuned to its note or a fifth away (src/note, game). *Putting an entry into words is only tested.*
2. **Secrets.** Take two rooms that differ in a fresh seed, or in friends' phrases, strings, moves, answers, keys and names. A player with the same hand in both has the same notebook and refusals in both, for as long as their strings and their plucks' counts do the same. While that's so, and the same friends are present and have written, src/news has the same text for them until the game is over (src/secrecy). A seed that a room shows before then is the one in its host's command, and a fresh one is drawn from a trillion (src/room, talk). *It's only tested that a connection is sent that text and nothing more. The steps of the proof are a deal, a move, a writing, a call for stand-ins and the giving of a name, so it leaves out the practice teacher's moves, a stand-in's turns in the player's own seat, and friends' timing, comings and goings, which rule 2 doesn't count as chat.*
3. **Solving.** Every seed deals without a panic. Every deal is won by sunrise if everyone plays the sure way, each choosing their moves and their answer from their own notebook alone. That covers any melody and any starting tunings, for two, three or four players (src/deal, solvable). Until sunrise each minute is the turn of just the player whose phrase it falls in, and a pluck with no note plays the melody's note for that minute (src/notebook, game). *That `hint` describes the sure way, and that a pupil can win with the teacher, are only tested.*
4. **Deals.** A deal depends on nothing but its seed and its number of players, or its being practice. Its phrases all differ, and each player holds just their own. A room of friends plays the deal of its seed (src/deal, game, room). *That a seed deals as it did in earlier versions is only tested.*
5. **Winning.** A game is won exactly when every player wrote the melody, and has no ending until all have written. Writing changes only the writer's answer (src/game). *The last page's words are only tested.*
6. **Turns.** A player's move is accepted exactly when the game has begun and it comes from the holder of the seat whose turn it is. One that's refused changes nothing. Joining gives a seat a key of sixteen newly drawn random bytes. Rejoining succeeds exactly when the key is a seat's, and takes that seat (src/room, house). A connection acts only on a line that was read as an action (src/talk). *It's only tested which lines are read as actions, that each acts just once, and that a key reaches its room as it was typed.*
7. **Seats.** Nothing that's done to a room changes the key of a player who is away, unless someone sits down in that seat before the game, when none is free. A player who is cut off and rejoins, with nothing done in between, sees just what they saw before, whether or not the game has begun, unless two of its keys were drawn alike (src/room). When there are too many empty rooms, one that's within its host's share is never chosen for closing while another is over (src/crowding). *It's only tested that a dropped connection counts as being cut off, that the shares are as NOTES.md gives them, and that no kept room is closed but the chosen one.*
8. **Beginning.** A game begins exactly when every seat has a player connected or a stand-in, and stays begun. Joining a room succeeds exactly until then, and takes the first free seat, or else the first kept one (src/room). *The count of friends still to come is only tested.*
9. **Before and after.** Until the game has begun, a player's view of the room has no notebook and no last page, which are all that hold a phrase. From then on `join` is refused and no seat's key changes, so only its key opens a seat (src/room). *What a wrong key is told, and whether it ends the connection, is only tested.*
10. **My move.** The action that a line was read as is passed to the player's room unchanged (src/talk, house). If it's accepted, that very move is played or that very answer is written, in practice as with friends. The teacher's turns that follow change no line of a notebook, and only add minutes in which the pupil listens, with the same strings and the same answer (src/room, teacher). *Reading a line as a move or an answer is only tested.*
11. **A stand-in's secrets.** Each move and answer of a stand-in is worked out from its own seat's notebook and nothing else. Its answer is its own phrase, and for each other place the note that NOTES.md's rule picks (src/stand_in). The secrets of 2 hold with friends' stand-ins too: two rooms that are alike to a player stay alike through their turns and answers, if that player's strings do the same in both (src/secrecy). *Which string a stand-in retunes, and to which note, is only tested, for every tuning.*
12. **Winning with stand-ins.** The game of 3 is won whichever turns stand-ins take, and whichever answers they write. In the other turns a player may tune in any way that's done by their last turn of that time round (src/solvable). *That proof plays the game without a room. Whole games in which players drop and rejoin are only tested.*
13. **My seat.** No seat has both a stand-in and a player connected. In a seat with no stand-in, stand-ins take no turn, retune no string and write nothing, and they never change a line of a notebook or an answer that's there. None is ever left with a turn to take or an answer to write (src/stand_in, room). Stand-ins come only on a line that was read as `standin`, which fills just the seats with nobody connected and changes no key. Rejoining with the key always succeeds, sends the stand-in away, and changes nothing in the game (src/room, talk). *What players are told of stand-ins, the reminder, the last page's count and headings, and that a room with only stand-ins counts as empty are only tested.*
14. **Names.** A name is accepted exactly when it comes from a seated player and the game isn't over. It changes that seat's name and nothing else, so no turn, string, answer or verdict. A seat keeps its name through a drop, `rejoin`, stand-ins and leaving a game that has begun, and whoever joins starts with none (src/room). *Reading a line as a name, that it reaches the room as it was typed, the reply, and where a name is printed are only tested.*
15. **The last page.** Once the game is over, src/news has the same last page for every seated player, and nothing that's done to the room changes the ending or the names that it's made from (src/room). What the page calls any two players differs by more than capitals (src/sunrise). *It's only tested that each is called by the name that they gave, that the page prints those names in the right places, and that its columns line up.*

The proofs are about calls that return, and trust the system's random numbers. That a ticket, which stands for a connection's stay in a seat, isn't already seated in the room is checked at run time, on every join and rejoin.

## What's only tested

Besides what's in italics above: finding a room by its code, that codes are too many to guess, telling friends of a change, several players acting at once, all of the wording, and what the teacher plays and writes in a practice round.

- src/main.tests runs the real server on a simulated network. It follows whole games from fresh seeds, plays practice rounds of drawn moves and answers, and compares all that a player is sent in two games with different secrets.
- src/house.tests compares any order of hosting, joining, leaving, being cut off, rejoining, calling stand-ins and giving names with a plain model.
- test/friends.py plays 330 games at once against the built server, and cuts off some of their hosts, who come back by `rejoin` or by `join`. Its players read only the text that they're sent, and it checks each line about their strings, and each count, against what was really plucked.
- test/stand_ins.py plays 300 games against the built server, in which players drop, rejoin, call stand-ins and give names at random. All follow the hint and must win. It checks that they get the same last page, and checks that against its own count and names.
- test/strangers.py has a stranger crowd the built server with empty rooms, and guess at eight million codes. It also fills a server that has 64 MB, and checks that nobody is cut off.

## The code

The rules, in src/note, deal, notebook and game, use no ports. src/solvable and secrecy are proofs, which the server never runs. src/sure_way is the hint, which src/stand_in follows. src/room and house seat the players, src/crowding chooses an empty room to close, and src/talk serves a connection. The words are in src/voice, sunrise, news and guide. NOTES.md has the rules that must hold, and the choices made where SPEC.md is silent.
