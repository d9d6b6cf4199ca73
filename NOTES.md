# Notes

## Open questions about the spec
None.

## Rules that must always hold
1. A letter and its attached marks share one font, or are reported as undrawable together.
2. No text is given to a font that can't draw it, and no letter is called undrawable if one of the app's fonts can draw it.
3. Every drawable letter gets a font that it's allowed, and each title has the fewest font changes possible with such fonts.
4. Ties are settled by the designers' order of preference, from the left: of two allowed splits with equally few changes, the winner has the more preferred font at the first letter where they differ.
5. The runs joined together are exactly the original text.
6. The index names exactly the fonts that can draw a character.
7. If a scan says that a font would complete some number of titles, adding that font completes exactly that many.
8. No title makes a split or a scan panic.
9. Pins, languages, avoided ranges and emoji fonts never change which letters are undrawable, anything that a scan reports, or the list of a character's fonts.
10. A split's time is in proportion to the title's length.
11. No font is given a Thai or Lao "am" unless it has that character and both its parts.
12. A skin tone never makes an ordinary letter before it undrawable, and is never parted from the picture that it directly follows.

## Other rules
### The fonts that a letter is allowed
Of the fonts that can draw it:
1. A wholly invisible letter is allowed all.
2. A letter covered by pins that hold is allowed the fonts of those with the longest language, where no language is shortest. These may be emoji fonts, and may avoid the letter.
3. Otherwise the fonts that avoid the letter are ruled out. If every font that can draw it avoids it, they all keep it.
4. Of the fonts that are left, an emoji is allowed the emoji fonts, and any other letter the fonts that aren't emoji fonts. If there are none, it's allowed all that are left.

In those rules:
- A letter is an emoji if its first character has Unicode's Emoji property, it contains no U+FE0E, and it contains U+FE0F, U+20E3 or a character with the property Emoji_Presentation.
- A font avoids a letter whose first character is in its ranges to avoid, unless the letter is wholly invisible. Those ranges may be in any order, may overlap, and may include characters that the font lacks.
- A pin covers a letter whose first character is in its ranges, unless the letter is an emoji or is wholly invisible.
- A pin holds for a title if its language matches, its font isn't optional, and its font can draw every drawable letter of the title that it covers. Otherwise it's ignored for the whole title. Each pin is judged alone.
- A pin's language matches a title's that is the same, or that continues it with a hyphen. ASCII case is ignored, and "_" is read as "-". Any text is accepted, and an empty one is no language. A pin with no language matches every title.

### Letters, runs and scans
- An undrawable letter isn't a font change. The letters on its two sides count as neighbors, so they keep one font if they can.
- A font that has `é` can draw `e` followed by a combining accent only if it has those two characters. An app whose renderer composes them can pass its titles through `unicode.nfc` first.
- A title is never drawn in an optional font. Only a catalog scan considers one.
- There are no size limits, either on a title or on how many missing combinations a scan keeps.
- The renderer is HarfBuzz, which decides what counts as an invisible character.
- A "letter" is a Unicode grapheme with any marks and invisible characters that follow it. So a flag, a joined emoji and a Hangul syllable each stay in one font too, and an undrawable run or a missing combination includes the invisible characters after it.
- A skin tone (U+1F3FB to U+1F3FF) begins a new letter, as at a title's start, unless the letter that it would join already has a picture. A picture is any character with Unicode's Extended_Pictographic property, even one that takes no tone, such as ©. Marks after a stray tone belong to the tone.
- A font can draw a letter if it has all of the letter's characters. Ranges don't say whether it has a ligature for them, or draws them in color.
- A font has the characters in its ranges, except that it has Thai U+0E33 only if U+0E4D and U+0E32 are in them too, and Lao U+0EB3 only with U+0ECD and U+0EB2. A scan lists the "am" itself as missing, and not its part. Pinned and avoided ranges are read as they're written.
- Invisible characters (Unicode's default ignorables, such as joiners, direction marks and variation selectors) count as being in every font.
- Nine default ignorables don't count as invisible, and need a font, since HarfBuzz would draw a box: the Hangul fillers U+115F, U+1160, U+3164 and U+FFA0, and also U+180F and U+1BCA0 to U+1BCA3.
- Spaces and control characters, including tabs and line breaks, need a font like any other character.
- Neighboring undrawable letters make one run. An empty title has no runs, and a scan counts it as complete.
- A scan weighs each optional font alone, so a title that needs two of them counts for neither. The more preferred font wins a tie, and none is recommended if none completes a title.
- A scan counts a missing character once for each title, and lists those in the most titles first, and then by code point.
