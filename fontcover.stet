// An index of which fonts can draw which characters. It splits a title into runs with the fewest
// font changes, and scans a catalog for what's missing.
//
//     index = Index([Font { name: "Brand", ranges: Range.parse_all("20-7e a0-ff") }])
//     runs = index.split("Déjà Vu")
//     report = index.scan(titles)

pub module

// Titles come from outside, so every guard in the package has to be proved.
must only panic explicitly

part allowing
part drawing
part pinning
part proofs/allowing
part proofs/drawing
part proofs/scanning
part proofs/splitting
part rules
part scanning
part splitting

import ./core/am_vowels
import ./core/letters { are_ends }
import ./core/coverage { Coverage }
import ./core/bit_sets { Width, holds }
import ./core/invisibles
import ./core/languages
import ./core/letter_kinds
import ./core/planner
import ./core/plans
import ./core/ranges
import ./core/stretches
import ./core/tally { Tally }

pub type CodePoint = ranges.CodePoint
pub type Range = ranges.Range
pub type InvalidRange = ranges.InvalidRange
pub type Footprint = coverage.Footprint

// A font's position in the list that its Index was made from.
pub type FontId = Size

pub data Font {
  name: Text,
  ranges: List<Range>,        // These may be in any order, and may overlap.
  is_optional: Bool = false,  // The app could add this font, but can't draw with it yet.
  is_emoji: Bool = false,     // Emoji go to such a font if they can, and other letters don't.
  pins: List<Pin> = [],

  // A letter that begins with one of these goes to another font, if one can draw it, unless it's
  // pinned here or is wholly invisible. These too may be in any order, and may overlap.
  avoids: List<Range> = [],
}

pub type Index {
  pub readonly names: List<Text>,  // Each font's name, by its FontId.
  installed: List<u64>,  // The set of fonts that aren't optional.
  coverage: Coverage,  // The fonts that have each character.
  policy: Policy?,  // This is none if every letter is allowed all the fonts that can draw it.

  // The fonts that it was made from. Only claims can read this, and it takes no room.
  pub readonly fonts: ProofOnly<List<Font>>,
} where installed.size == coverage.width
  claim @names.size == @coverage.members.size == @fonts.size
  claim every id: FontId {
    holds(@installed, id) == (id < @fonts.size and not @fonts[id].is_optional)
  }
  claim every id, font in @fonts { is_credited(@coverage.members[id], font) }
  claim if @policy is some(policy) {
    policy.is_of(@fonts, @coverage.width)
  } else {
    have_no_policy(@fonts)
  }

spec fn is_credited(credited: [Range], font: Font) -> Bool {
  every code: Int { ranges.has_code(credited, code) == font.has(code) }
}

// Takes the fonts in the designers' order of preference, with their favorite first.
pub fn Index.new(fonts: [Font]) -> Index {
  claim never panics
  claim terminates
  claim result.fonts == fonts
  claim result.names == fonts.map(font => font.name)

  merged = Coverage(fonts.map(font => font.credited()))
  var installed = bit_sets.empty(merged.width)
  for id, font in fonts {
    if not font.is_optional { bit_sets.add(edit installed, id) }
  }

  needs_policy = fonts.any(font => {
    not font.is_optional
      and (font.is_emoji or not font.pins.is_empty() or not font.avoids.is_empty())
  })

  Index {
    names: fonts.map(font => font.name),
    installed,
    policy: if needs_policy { Policy(fonts, merged.width) } else { none },
    coverage: merged,
    fonts: proof_only(fonts),
  }
}

// Returns the characters that a renderer can draw in this font.
fn Font.credited(self) -> List<Range> {
  claim never panics
  claim is_credited(result, self)

  prove every code: Int {
    ranges.has_code(invisibles.all, code) == invisibles.has_code(code)
  }

  am_vowels.without_incomplete(@ranges) + invisibles.all
}

// Returns the fonts that can draw `char`, including optional ones, in order of preference.
pub fn Index.fonts_for(self, char: Char) -> List<FontId> {
  claim never panics
  claim terminates
  claim every id: FontId {
    result.has(id) == (id < @fonts.size and @fonts[id].has(Int(char)))
  }

  claim bit_sets.is_rising(result)

  bit_sets.list(@coverage.members_with(char))
}

// The stretches and sets are those of the fonts' ranges. The bytes include the tables for any pins,
// avoided ranges and emoji fonts.
pub fn Index.footprint(self) -> Footprint {
  claim never panics

  of_fonts = @coverage.footprint()
  Footprint { ..of_fonts, bytes: of_fonts.bytes + (@policy?.bytes() else 0) }
}
