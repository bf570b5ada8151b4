# Reviews

## 2027-01-06, at 7ed4863 (after `name`)

**No bug found.**

### What I tried
All of it was against the built server.
- 1,500 games for two, three and four, beside a model written from NOTES.md. Players made random moves, often out of turn, and gave wrong answers and clashing names. They dropped, left, rejoined over a live connection and called stand-ins. Their notebooks' lines and counts, the stand-ins' moves and answers, and every cell and column of the last page agreed with the model. All got the same page, and nobody saw a friend's name before it.
- Names of 12 and 13 letters, and with accents, bad UTF-8, NUL, escapes, tabs and CR. `name teacher` in practice. Lines of 256 bytes, 257 bytes and 5 MB, half a line while a friend moved, a reset connection, the largest seeds, and 200,000 lines of jumbled commands.
- 5,000 players dropping at once, which held up another game for 0.7 s. 200 connections opening and leaving rooms in a full house, which held it up for 0.06 s. 2,300 finished quartets in 64 MB. 20,000 rooms left by one stranger, which cost nobody else a seat.

### For the owner to decide
I saw each of these. README.md or NOTES.md allows them, so none counts as a bug, but each could hurt a player.

1. **A borrowed seat name can put a mistake under a friend's name.** In `host 2 42`, Asha types `name Bilal` and Bilal types `name Asha`. Asha writes twelve Sa's, and Bilal the melody. The page has "Bilal wrote (Sa) (Sa) …" and "Asha wrote Pa Ni …", with no mark. It can happen innocently: of three, the host is really called Chitra, and Chitra's seat types `name Priya`. Bilal has read "Chitra's minutes" all game, and the page's "Chitra" is someone else. The ticket says that "it must be plain whose is whose". Should another seat's name always be followed by one's own seat, as it is in a clash?
2. **A chosen seed gives the melody away.** It's shown to everyone in the room, even before the game. While `host 2 42` was waiting, a second connection typed `host 2 42`, `standin`, thirty plucks and any answer, and read the melody. Should players be warned, or only the host see the seed?
3. **A paused game can be lost to a crowd of empty rooms.** Both players dropped. A stranger at the host's address, as behind a tunnel, then opened and left 2,000 games in 0.2 s, and `rejoin` got "No room has that code." So it did after 100 rooms from each of 20 other addresses, and after a restart. The last ticket accepts closed rooms as built.
4. **Idle players can keep a dropped one out.** Nobody in a room is timed out. With 64 MB, one local address typed `practice` on about 200 connections, and a player who had dropped in mid-game got "The house is full." before they could give their key. The listener limits an Internet address to half of the connections, but not a local or private one, such as a tunnel's.
5. **A short drop at sunrise can lose the game for good.** Asha had written the melody, Bilal dropped, and Asha typed `standin`, as the reminder suggests. The stand-in's answer had two wrong notes and ended the game at once, so Bilal had no chance to write.
6. **Friends can signal by coming and going.** Three rounds of `leave` and `rejoin` reach a friend as three pairs of lines, and cost no turn, so a note can be counted out. Rule 2 says that this isn't chat.

## 2027-01-06, at d322070 (a second look)

**One bug found, which showed only on a server with less than 64 MB.**

### Bug: after enough finished games, a small server panics and opens no more rooms
- **Input.** Start `STET_MEMORY=16M tmp/main --listen 127.0.0.1:7000`. Play 1,700 games, one after another, each on a new connection that types `host 4`, `standin`, `pluck` fifteen times, `write` with twelve Sa's, and `quit`. Then connect, and type `practice` or `host 2`.
- **The right answer.** Every game is played, and the newcomer is seated, since nobody else is connected. NOTES.md says that the server "lets in about three connections for each MB of its memory" and "tells the rest that the house is full". Neither it nor README.md gives a least size, and the server starts without complaint.
- **What it did.** From about the 1,600th game on, nearly every caller was welcomed, and then had the connection reset with no message on typing `host` or `practice`. The log has a panic for each, "the shared state can't grow, because the process is near its memory limit", and a few of "cleanup failed". It was no better after 90 s with nobody connected. Games that had already begun could still be rejoined and finished.
- **At other sizes.** With 18 MB it began at about game 1,800, and with 20 MB at about 2,040. With 24 MB or more, all of 2,600 games were played.
- **With a crowd too, a player can be cut off in mid-game.** With 32 MB, two friends began a game. I played 2,100 or more of those games, and then filled the house with callers who each sent `host 4`, `standin`, fifteen plucks and 10,000 `n`, and read nothing. In two runs of seven, one of the friends' connections was reset as they played on. I tried `rejoin` in one, and it worked once the crowd had gone. With 40 and 48 MB the log also showed connections stopped, though not the friends'. With 64 and 128 MB it showed none.

### What else I tried
I looked where the last review didn't, all against the built server, and found nothing more.
- 3,000 practice rounds of random moves, beside a model. Every "So it's …" line, the teacher's answers and the verdicts agreed with it. `notebook` and `notebook N` repeated just the lines that were sent at the time.
- Half an hour of real silence: at the door, after a game, in a waiting room, at sunrise, and partway through a short line and an overlong one. Only those outside a room were timed out, at 30 minutes. On a simulated clock, a long wait in a room didn't shorten the time at the door afterwards.
- Lines of 253 to 260 bytes and up to 64 KB, with LF and CRLF, split at the limit and at their endings. First lines that look like HTTP or telnet, odd spellings of seeds, and a whole game piped in with the sending side closed.
- Rejoining a seat whose old connection had stopped reading, with `write`, `name` and `leave` still queued. It was told that its seat had moved, and the new connection finished the game.
- The edge of an address's share of empty rooms, at 50 and 51. The right room was closed each time.
- 40,000 games on one connection, with memory steady at 18 MB. 9,000 live rooms, and SIGTERM with all connected, where all got the goodbye in one run and all but two in another. Floods of blank lines, names and one endless line, which held up another player for 2 ms at most.

### For the owner to decide
I saw each of these too. None counts as a bug, and the six above still stand.

7. **An unnoticed drop can stall a game for a quarter of an hour.** I had Bilal's socket discard every packet, as a sleeping laptop would. When Asha then took her turns, she was told of the drop after nearly 16 minutes, and when she did nothing, after 3. Until then Bilal counts as connected, and can have no stand-in. The ticket accepts unnoticed drops, but nothing says how long they last.
8. **An unnoticed drop before the game still shuts out a friend.** The host of `host 3` dropped in that way, came back by `join`, and was Bilal. One friend joined, the game began with nobody behind Asha, and the other got "That room's game has begun." That's the fault that an earlier ticket reported, and README.md names it as a limit.
9. **One stray pluck can lose a practice round.** In `practice 5`, type `pluck` fourteen times, `pluck Pa`, and `write Ma Pa Dha Ni Sa Re`. The teacher heard Re four times and Pa once, writes Pa, and the round is lost. The pupil was told only to let her hear each note "at least once". Nothing says that she goes by the last note that she heard, where a stand-in goes by the most.
10. **A player who rejoins isn't told who has written.** At sunrise Bilal dropped, Asha wrote, and Bilal rejoined. He was asked to write, with no word that Asha had. His first answer ended the game, though he couldn't know that he'd have no chance to write again.
11. **The last page can be too wide for a terminal.** With one answer of twelve Dha-'s and a stand-in for Chandrasekar, the answers' rows are up to 125 columns wide, so at 80 they'd wrap and no longer line up.
