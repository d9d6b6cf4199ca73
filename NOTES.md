# Notes
README.md defines a letter, and says when a font has a character and can draw a letter.

## Open questions about the spec
None.

## Rules that must always hold
1. A letter is never parted. It shares one font with its marks, and a picture with the skin tone directly after it, or they're reported as undrawable together.
2. No text is given to a font that can't draw it, and no letter is called undrawable if one of the app's fonts can draw it. So no font gets an "am" without its parts, and a skin tone never makes an ordinary letter before it undrawable.
3. Every drawable letter gets a font that it's allowed, and each title has the fewest font changes possible with such fonts. Of two such splits, the winner has the more preferred font at the first letter where they differ.
4. The runs joined together are exactly the original text.
5. The index names exactly the fonts that have a character.
6. If a scan says that a font would complete some number of titles, adding that font completes exactly that many.
7. Pins, languages, avoided ranges and emoji fonts never change which letters are undrawable, anything that a scan reports, or the list of a character's fonts.
8. No title makes a split or a scan panic.
9. A split's time is in proportion to the title's length.

## Other rules
### The fonts that a letter is allowed
Of the fonts that can draw it:
1. A wholly invisible letter is allowed all.
2. A letter covered by pins that hold is allowed the fonts of those with the longest language, where no language is shortest. These may be emoji fonts, and may avoid the letter.
3. Otherwise the fonts that avoid the letter are ruled out. If every font that can draw it avoids it, they all keep it.
4. Of the fonts that are left, an emoji is allowed the emoji fonts, and any other letter the fonts that aren't emoji fonts. If there are none, it's allowed all that are left.

In those rules:
- A letter is an emoji if its first character has Unicode's Emoji property, it contains no U+FE0E, and it contains U+FE0F, U+20E3 or a character with the property Emoji_Presentation.
- A font avoids a letter whose first character is in its ranges to avoid, unless the letter is wholly invisible. Those ranges may include characters that the font lacks.
- A pin covers a letter whose first character is in its ranges, unless the letter is an emoji or is wholly invisible.
- A pin holds for a title if its language matches, its font isn't optional, and its font can draw every drawable letter of the title that it covers. Otherwise it's ignored for the whole title. Each pin is judged alone.
- A pin's language matches a title's that is the same, or that continues it with a hyphen. ASCII case is ignored, and "_" is read as "-". Any text is accepted, and an empty one is no language. A pin with no language matches every title.

### Characters, runs and scans
- The invisible characters are Unicode's default ignorables, apart from nine that HarfBuzz would draw as a box: the Hangul fillers U+115F, U+1160, U+3164 and U+FFA0, and also U+180F and U+1BCA0 to U+1BCA3.
- An undrawable letter isn't a font change. The letters on its two sides count as neighbors, so they keep one font if they can.
- Neighboring undrawable letters make one run.
- An empty title has no runs, and a scan counts it as complete.
- If a font lists an "am" and lacks one of its parts, it's the "am" that a scan can list as missing, and not the part.
