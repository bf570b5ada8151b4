# Notes

## Open questions
- **Do players move one at a time?** SPEC.md doesn't say. Here they do, so a notebook's line is always about one move. The melody goes round five times, a note to a minute, and the minutes of your phrase are your turns.
- **Is "a fifth away" up or down?** Both, and octaves don't count. So a string answers faintly to two of the twelve notes.
- **Do your own strings count among those that answered your pluck?** No. They move, and your notebook records that, but the count is of your friends' strings.

## Rules that must always hold
1. My strings tell the truth: each shivers at its own note, barely moves at one a fifth away, and is otherwise still, every time.
2. Until everyone has written the melody down, I learn a friend's notes and moves only from my strings, and from how many strings answered my pluck. Nothing that a friend types reaches me.
3. Whatever the seed, we can all work out the melody by sunrise, each from our own notebook.
4. The same seed gives the same deal, in which each of us knows a different part.
5. We win together, and only if every one of us wrote the whole melody.
6. Nobody else can play my turn, and a mistyped line never costs me one.
7. A dropped connection doesn't cost me my seat or my notebook.
