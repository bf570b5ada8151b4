# Reviews

## 2027-01-06, at 7ed4863 (after `name`)

**No bug found.**

### What I tried
All of it was against the built server.
- 1,500 games for two, three and four, beside a model written from NOTES.md. Players made random moves, often out of turn, and gave wrong answers and clashing names. They dropped, left, rejoined over a live connection and called stand-ins. Their notebooks' lines and counts, the stand-ins' moves and answers, and every cell and column of the last page agreed with the model. All got the same page, and nobody saw a friend's name before it.
- Names of 12 and 13 letters, and with accents, bad UTF-8, NUL, escapes, tabs and CR. `name teacher` in practice. Lines of 256 bytes, 257 bytes and 5 MB, half a line while a friend moved, a reset connection, the largest seeds, and 200,000 lines of jumbled commands.
- 5,000 players dropping at once, which held up another game for 0.7 s. 200 connections opening and leaving rooms in a full house, which held it up for 0.06 s. 2,300 finished quartets in 64 MB. 20,000 rooms left by one stranger, which cost nobody else a seat.

### For the owner to decide
I saw each of these. README.md or NOTES.md allows them, so none counts as a bug, but each could hurt a player.

1. **A borrowed seat name can put a mistake under a friend's name.** In `host 2 42`, Asha types `name Bilal` and Bilal types `name Asha`. Asha writes twelve Sa's, and Bilal the melody. The page has "Bilal wrote (Sa) (Sa) …" and "Asha wrote Pa Ni …", with no mark. It can happen innocently: of three, the host is really called Chitra, and Chitra's seat types `name Priya`. Bilal has read "Chitra's minutes" all game, and the page's "Chitra" is someone else. The ticket says that "it must be plain whose is whose". Should another seat's name always be followed by one's own seat, as it is in a clash?
2. **A chosen seed gives the melody away.** It's shown to everyone in the room, even before the game. While `host 2 42` was waiting, a second connection typed `host 2 42`, `standin`, thirty plucks and any answer, and read the melody. Should players be warned, or only the host see the seed?
3. **A paused game can be lost to a crowd of empty rooms.** Both players dropped. A stranger at the host's address, as behind a tunnel, then opened and left 2,000 games in 0.2 s, and `rejoin` got "No room has that code." So it did after 100 rooms from each of 20 other addresses, and after a restart. The last ticket accepts closed rooms as built.
4. **Idle players can keep a dropped one out.** Nobody in a room is timed out. With 64 MB, one local address typed `practice` on about 200 connections, and a player who had dropped in mid-game got "The house is full." before they could give their key. The listener limits an Internet address to half of the connections, but not a local or private one, such as a tunnel's.
5. **A short drop at sunrise can lose the game for good.** Asha had written the melody, Bilal dropped, and Asha typed `standin`, as the reminder suggests. The stand-in's answer had two wrong notes and ended the game at once, so Bilal had no chance to write.
6. **Friends can signal by coming and going.** Three rounds of `leave` and `rejoin` reach a friend as three pairs of lines, and cost no turn, so a note can be counted out. Rule 2 says that this isn't chat.
