# Reviews

## 2027-01-06, at 54f7ac0
**No bug found.**

### What I tried
All of this ran against the built server, over sockets.
- 1,000 random weeks of three to six players, with what each player read compared with a separate model. They mixed known words, wrong searches, excusals, resuming, drops and replaced connections. There were 633 wins, 367 losses, 126 nights that started again, and 9,310 catch-ups, 293 of them cut at 100 lines.
- Odd text: names such as `quit` and `You`, capitals, curly apostrophes, bad UTF-8, control characters, an HTTP post, lines of 512 and 513 bytes, an `abandon` cut off before its newline, and the server's output typed back into it.
- Three `back`s at once, two with the same key, 300 times. The news was read just once each time.
- The longest names and whispers, with `back` and three diaries sent together. Also 8,000 reconnections, over which memory stayed under 5 MB, and a player who stops reading.
- A shutdown and a restart, and both sides of the ten-minute and half-hour limits by the real clock.

### For the owner to decide
Each follows from README.md or NOTES.md, so none is a bug. I saw each, and each could hurt a player or spoil a game.
1. **A drop that the server hasn't noticed gets no catching up.** Cy stops reading with the socket still open, dawn comes, and Cy types `back KEY` on a new connection. Cy gets Tuesday's briefing, and never sees the customers. The ticket asks for this, but it's how a lost wireless link looks. A backlog is also lost if the connection that gave the key dies before reading it.
2. **Someone excused while away gets a prompt without its whisper.** Di drops, Cy whispers `damp` to her, and Ann and Bo excuse her. Her news begins `To go after your jar, type search and a place.`, though no whisper is shown and she can't search. This belongs with the open question in NOTES.md.
3. **A week can be won without a search.** Cy types `excuse Cy` and `resume`. Then each night Ann whispers a new word, and her colleague excuses themselves and resumes. They win with 9 of 9 jars.
4. **A place's name can be whispered in pieces.** `check` calls `gh-ost tr-ain` safe in a week that has the ghost train, and `mus-tard` too.
5. **A player who is only waiting is cut off.** Ann had whispered and searched, and was hung up on after half an hour of waiting for Bo. Her key got her back.
6. **A stranger can stop play.** One joined between weeks, started a week and abandoned it. Another took every free connection (the limit was lowered to 250), and Cy's key then got `! The server is full.`
7. **A restart loses the week,** and its keys get `! That key opens no shop.`
8. **The last player connected is pointed to an `excuse` that can't take effect.** With Bo, Cy and Di away, Ann reads `Wait for them, or type excuse Di to go on without them.`, but nobody is there to agree.

## 2027-01-07, at 75abe91
**No bug found.** This review looked where the one above didn't.

### What I tried
All of this ran against the built server, over sockets.
- 3,000 six-player weeks on the same six connections, with memory level at about 5 MB. I checked each customer's word and old hints against the whispers. Jars fell evenly among the places, two shared a place one time in six, and all 24 places came up.
- Leaving just as dawn comes, 7,800 times: by `quit`, by `quit` behind other lines, by closing the sending side, and by an overlong line. No dawn was read twice, and `quit` never lost one. For the other two, see 3 below.
- A week among 14,000 onlookers, who all typed `words` at once. Then 9,000 of them were reset, the server was suspended for 15 seconds, and it was shut down with the rest connected.
- Every Unicode character, inside a checked word and after `abandon`. Only spaces and invisible characters count as blank.
- Lines of 511 to 513 bytes with CR and LF sent apart, a whisper sent a byte at a time between news, a byte order mark, telnet's opening bytes, 20,000 lines at once, and goodbyes with input still unread.
- `resume` and requests to excuse, around drops and returns. Keys across weeks, and `--listen` with a name, IPv6 and bad addresses.

### For the owner to decide
The written rules allow each, so none is a bug. I saw each, and none is in the list above.
1. **After a long outage, following the greeting destroys the week.** All three players dropped on Sunday night with every jar. Ten minutes later Ann connected and typed `join Ann`, as the greeting says to. It doesn't mention `back`. The week ended without a word to her, and Bo's key got `! That key opens no shop.`
2. **`resume` can't be taken back.** Di was excused, typed `resume`, and then had to go. Her `excuse Di` got `! That shopkeeper is excused already.` She quit, and the others read just `Di is away.` Tuesday then waited for her whisper, and nothing in its briefing said that she was away.
3. **News can be neither sent nor kept.** Ann makes the night's last search just as Di sends a line of 600 bytes. Di reads `! That line was too long. Good night.` but no dawn, and her key brings no catching up, since the dawn came before `Di is away`. Closing the sending side does the same. It happened in 2 of 3,000 such races, and every time that the server was paused while the search and then her line arrived. README.md warns only of a dead connection.
4. **A key is shown once, and lasts from week to week.** Neither `start` nor `look` repeats it, so a player whose window closes may have no way back. Ann's first key still took over her shop in the next week, so anyone who once saw it can too.
5. **A request to excuse someone outlives its reason.** Di dropped, and Ann typed `excuse Di`. Di came back and whispered. Bo's `excuse Di` then put her out at once, before her search.
6. **Players can signal without whispering.** Ann gave her key on three new connections, and her colleague read `Ann is back.` three times. That can name the third hiding place, and the town learns nothing from it.
