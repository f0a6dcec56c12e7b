# Reviews

## 2027-01-06, at 54f7ac0
**No bug found.**

### What I tried
All of this ran against the built server, over sockets.
- 1,000 random weeks of three to six players, with what each player read compared with a separate model. They mixed known words, wrong searches, excusals, resuming, drops and replaced connections. There were 633 wins, 367 losses, 126 nights that started again, and 9,310 catch-ups, 293 of them cut at 100 lines.
- Odd text: names such as `quit` and `You`, capitals, curly apostrophes, bad UTF-8, control characters, an HTTP post, lines of 512 and 513 bytes, an `abandon` cut off before its newline, and the server's output typed back into it.
- Three `back`s at once, two with the same key, 300 times. The news was read just once each time.
- The longest names and whispers, with `back` and three diaries sent together. Also 8,000 reconnections, over which memory stayed under 5 MB, and a player who stops reading.
- A shutdown and a restart, and both sides of the ten-minute and half-hour limits by the real clock.

### For the owner to decide
Each follows from README.md or NOTES.md, so none is a bug. I saw each, and each could hurt a player or spoil a game.
1. **A drop that the server hasn't noticed gets no catching up.** Cy stops reading with the socket still open, dawn comes, and Cy types `back KEY` on a new connection. Cy gets Tuesday's briefing, and never sees the customers. The ticket asks for this, but it's how a lost wireless link looks. A backlog is also lost if the connection that gave the key dies before reading it.
2. **Someone excused while away gets a prompt without its whisper.** Di drops, Cy whispers `damp` to her, and Ann and Bo excuse her. Her news begins `To go after your jar, type search and a place.`, though no whisper is shown and she can't search. This belongs with the open question in NOTES.md.
3. **A week can be won without a search.** Cy types `excuse Cy` and `resume`. Then each night Ann whispers a new word, and her colleague excuses themselves and resumes. They win with 9 of 9 jars.
4. **A place's name can be whispered in pieces.** `check` calls `gh-ost tr-ain` safe in a week that has the ghost train, and `mus-tard` too.
5. **A player who is only waiting is cut off.** Ann had whispered and searched, and was hung up on after half an hour of waiting for Bo. Her key got her back.
6. **A stranger can stop play.** One joined between weeks, started a week and abandoned it. Another took every free connection (the limit was lowered to 250), and Cy's key then got `! The server is full.`
7. **A restart loses the week,** and its keys get `! That key opens no shop.`
8. **The last player connected is pointed to an `excuse` that can't take effect.** With Bo, Cy and Di away, Ann reads `Wait for them, or type excuse Di to go on without them.`, but nobody is there to agree.
