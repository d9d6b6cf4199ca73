// The Thai and Lao vowels "am". A renderer draws each as a ring and the vowel "aa", so it shows a
// box if the font lacks either of those, even though the font lists the "am".

import ./ranges { CodePoint, Range, has_code }

// Takes a font's ranges, and leaves out each "am" whose parts aren't both in them.
pub fn without_incomplete(take listed: List<Range>) -> List<Range> {
  drop_if_incomplete(edit listed, am: 0xe33, ring: 0xe4d, aa: 0xe32)
  drop_if_incomplete(edit listed, am: 0xeb3, ring: 0xecd, aa: 0xeb2)
  listed
}

fn drop_if_incomplete(edit listed: List<Range>, am: CodePoint, ring: CodePoint, aa: CodePoint) {
  claim never panics
  claim every code: Int {
    has_code(listed, code)
      == (has_code(old listed, code)
        and (code != am or (has_code(old listed, ring) and has_code(old listed, aa))))
  }

  if ranges.has(listed, am) and not (ranges.has(listed, ring) and ranges.has(listed, aa)) {
    listed = ranges.without(listed, am)
  }
}
