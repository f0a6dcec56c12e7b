# Notes

## Open questions about the spec
- **Does a whisper with two learned words cost two jars?** Here it costs one: a whisper draws one queue at most.
- **Is "pigeon" the same word as "pigeons"?** Here it isn't. The town knows only the spellings that it has heard, whatever their case and punctuation, so a deliberate misspelling gets past it once.
- **Are the places the same all week, or just the same for everyone?** Here they're both, so that the good hints run out.
- **How long is a secret kept?** Where a jar is hidden is told only to its guide, ever. But at dawn everyone hears each whisper, where each shopkeeper searched, and whether the jar was there.

## What must always hold
1. Only my guide is told where my jar is. Until dawn, only I hear what my guide whispers.
2. Every night I guide one colleague and one colleague guides me, among the same places that everyone sees.
3. The town knows "mustard", the words in the place names and what we whispered on earlier nights, and nothing else.
4. What I'm told of the town's vocabulary holds all night. A queue takes a jar from me if I whisper a word that it knows, and never otherwise.
5. If we all whisper new words and find our jars, every shop stays open and we win.
6. We win only by getting through seven nights with a jar in every shop.
7. Tomorrow's customer asks me for something that I whispered tonight, and by the last night the customers say nothing but our old hints.
