# Notes

## Open questions about the spec
- **How does the order of preference settle a tie?** Here, from the left: of two splits with equally few changes, the winner has the more preferred font at the first letter where they differ.
- **Is an undrawable letter a font change?** Here it isn't, since it has no font. The letters on its two sides count as neighbors, so they keep one font if they can.
- **Can a font that has `é` draw `e` followed by a combining accent?** Here, only if it has those two characters, since not every renderer composes them. An app whose renderer does can pass its titles through `unicode.nfc` first.
- **May a title be drawn in an optional font?** Here it may not. An optional font is one that the app could add, so only a catalog scan considers it.
- **Is there a longest title?** Here there isn't, since the spec gives none. A split's memory grows with the title, so an app has to limit the size of one from outside. Nor is there a limit on how many missing combinations a scan keeps. A limit on either would mean refusing a title, or cutting a report short.
- **Which renderer does the app use?** Here it's taken to be HarfBuzz, which decides what counts as an invisible character, below. Another renderer may need a glyph for more of them, or for fewer.
- **Should the emoji selector U+FE0F force an emoji font?** Here it doesn't, so `❤️` can be drawn by a text font that has the heart. Forcing it would take a flag on each font, and more font changes.

## Rules that must always hold
1. A letter and its attached marks share one font, or are reported as undrawable together.
2. No text is given to a font that can't draw it, and no letter is called undrawable if one of the app's fonts can draw it.
3. Each title uses the fewest font changes possible.
4. Ties are settled by the designers' order of preference.
5. The runs joined together are exactly the original text.
6. The index names exactly the fonts that can draw a character.
7. If a scan says that a font would complete some number of titles, adding that font completes exactly that many.
8. No title makes a split or a scan panic.

## Other rules
- A "letter" is a Unicode grapheme with any marks and invisible characters that follow it. So a flag, a joined emoji and a Hangul syllable each stay in one font too, and an undrawable run or a missing combination includes the invisible characters after it.
- A font can draw a letter if its ranges have all of the letter's characters. Ranges don't say whether it has a ligature for them, or draws them in color.
- Invisible characters (Unicode's default ignorables, such as joiners, direction marks and variation selectors) count as being in every font.
- Nine default ignorables don't count as invisible, and need a font, since HarfBuzz would draw a box: the Hangul fillers U+115F, U+1160, U+3164 and U+FFA0, and also U+180F and U+1BCA0 to U+1BCA3.
- Spaces and control characters, including tabs and line breaks, need a font like any other character.
- Neighboring undrawable letters make one run. An empty title has no runs, and a scan counts it as complete.
- A scan weighs each optional font alone, so a title that needs two of them counts for neither. The more preferred font wins a tie, and none is recommended if none completes a title.
- A scan counts a missing character once for each title, and lists those in the most titles first, and then by code point.
