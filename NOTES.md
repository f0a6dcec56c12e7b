# Notes

## What must always hold
1. Only my guide is told where my jar is, and knowing where one jar is tells nobody anything about another. Until dawn, only I hear what my guide whispers. From the moment I'm excused until I play again, I'm told no new secret, not even by catching up.
2. Every night that I play, I'm paired to guide one colleague and to be guided by one, among the same places that everyone sees.
3. The town's list has "mustard", the words in the place names and what we whispered on earlier nights, just as we whispered it, and nothing else. The town knows a word only if that list gives it away, as README.md says.
4. A queue takes a jar from me just when `check`, at any time that night, would have warned me of a word in my whisper. Nothing whispered tonight changes what `check` says before dawn.
5. We win only by getting through seven nights with a jar in every shop. If we all whisper words that the town doesn't know and find our jars, we do.
6. I get a customer tomorrow just if I whisper tonight. They ask me for something that I whispered, and by the last night the customers say nothing but our old hints.
7. Another connection gets my shop only with my key, which only I am told and nobody can guess.
8. Typing `join` and my own name never ends my week.
9. A line that's refused changes nothing, and nobody else hears of it. A wrong key or a line of over 512 bytes still closes the connection, and the others hear if that leaves a shop without its keeper.
10. Excusing someone never costs any shop a jar, and never saves one that a whisper or search already made would lose. Once I've heard my guide, it takes two other shopkeepers to excuse me from searching.
11. The night never waits for an excused player, or for a move that can't be made, and no night counts without a whisper.
12. While I can still read, each line that's meant for me is either sent or kept for my catching up, within README.md's limits. I catch up only on those lines, in their order, and never read one twice. Catching up changes nothing in the week, and nothing that anyone else reads.

## Other rules that a player would notice

### Words
- A word is made of the letters A to Z. Capitals are ignored, apostrophes are dropped, and other punctuation separates words. The listener gets just the words. A whisper with a digit, an accent or any other character is refused.
- "The" isn't part of a place's name. A search may have it or not, and it can be whispered safely on one night.
- A whisper with a known word is still delivered, without a warning.
- The morning's customer prefers a word that drew no queue, and then a long one. So after "rebellion cat" is caught by "bell", they ask for "cat".

### The week
- The week's places are three look-alike pairs, out of twelve, and stay the same all week. Several jars may be in one place.
- At nightfall on night n, with k playing in the order of joining, each guides the one who is 1 + (n − 1) mod (k − 1) places further round. So two players guide each other.
- A night has no time limit, and there's no chat. It waits for any move that's owed, even by someone who is away.
- A lost jar never comes back. A shop with one jar that slips twice in a night just ends with none.
- When a week ends, those who are connected keep their shops, and the town forgets what it learned.

### Excusing and resuming
- A request to excuse someone can't be withdrawn. It lapses at nightfall, even if that's the same night starting again, and not when anyone leaves or comes back. The one who's named hears of it too.
- Too few players is a reason to refuse the first request as well as the second, even on Sunday, and comes before `Search first`. If the second request is refused, the first still stands.
- An excused player's briefing has no secrets from the moment that they're excused, not even those that they've been told.
- Someone who has typed `resume` is still excused, and marked so, until nightfall. Their partners stay let off, and their briefing says that they'll play again. Anything after the word `resume` is ignored.
- Partners are told that they're let off even if the night then ends at once. Everyone is told when a night starts again.
- In the dawn report and the diary, a whisper that wasn't made reads `Cy whispered nothing to Di.`, and a search that wasn't made reads `Di stayed in.` Someone excused for the whole night gets only `Di was excused.`
- The notice that someone is away suggests `excuse` to each reader who could type it without being refused. Anyone else, such as one who has asked already, is told of `abandon`. If the one who's away is excused, whether or not they've typed `resume`, it's just `Di is away.`
- A line that's left out of an excused player's catching up still counts as one of the last 100. Nothing marks its place, and it isn't shown later. The cut at 100 lines can fall between a line and its prompt.

### Shops and connections
- A name is 1 to 16 letters, and two shopkeepers' names must differ by more than case.
- Any shopkeeper can start or abandon a week. Nobody can join during one, unless it's deserted.
- `words` and `check` work without a shop. Nothing else about a week is shown to someone who has none.
- `abandon` or `quit` with anything but blank space after it is refused, with or without a shop or a week. With no space between, as in `quit!`, it's refused as no command at all.
- Hanging up between weeks frees the shop. During a week, the shop is kept.
- Using a key closes the connection that had the shop, and any lines that it still has waiting are ignored.
- A connection is closed when it has left more than 64 KB waiting to be sent.
- News that's waiting when a connection ends is sent before any goodbye. That's so in a shutdown too, where nobody is told that the others are away.
