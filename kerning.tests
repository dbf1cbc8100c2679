import codec
import random
import sha256
import ./bench/attacker { keys_against_every_salt }
import ./kerning/pairs { SavedPairs }
import ./perfecthash

data Font { left: List<Member> = [], right: List<Member> = [], rules: List<Rule> = [] }

fn Font.table(self, seed: u64 = 0) -> KerningTable { KerningTable.new(@left, @right, @rules, seed) }

fn Font.refusal(self) -> FontError? {
  _ = @table() catch e { return e }
  none
}

fn Font.merged(self, seed: u64 = 0) -> KerningTable {
  KerningTable.new(@left, @right, @rules, seed, merge_repeats: true)
}

// Gives the table as it was made, and then as it is after saving and loading.
fn Font.each_table(self, seed: u64 = 0) -> KerningTable {
  if each(false, true) { load(@table(seed).save()) } else { @table(seed) }
}

fn rule(left: End, right: End, adjustment: i16) -> Rule { Rule { left, right, adjustment } }

fn in_class(class: Class, glyphs: [Glyph]) -> List<Member> {
  glyphs.map(glyph => Member { glyph, class })
}

fn font_f() -> Font {
  Font {
    left: in_class(1, [196, 65, 193]),
    right: in_class(1, [86, 89, 87]),
    rules: [
      rule(:class(1), :class(1), -80),
      rule(:class(1), :glyph(87), -60),
      rule(:glyph(193), :class(1), -40),
      rule(:glyph(193), :glyph(89), 0),
      rule(:glyph(1), :glyph(1), 7),
    ],
  }
}

test "a pair gets the adjustment of the first kind of rule that matches" {
  kerning = font_f().each_table()
  expect kerning.adjustment(65, 86) == -80
  expect kerning.adjustment(65, 87) == -60
  expect kerning.adjustment(193, 86) == -40 and kerning.adjustment(193, 87) == -40
  expect kerning.adjustment(193, 89) == 0
  expect kerning.adjustment(1, 1) == 7
  expect kerning.adjustment(86, 65) is none
  expect kerning.adjustment(1, 86) is none and kerning.adjustment(65, 1) is none
  expect kerning.adjustments([65, 86, 193, 87, 1, 1]) == [-80, 0, -40, 0, 7]
}

test "a table lists its members by glyph, and its rules by kind and numbers" {
  kerning = font_f().each_table()
  expect kerning.members(:left) == in_class(1, [65, 193, 196])
  expect kerning.members(:right) == in_class(1, [86, 87, 89])
  expect kerning.rules() == font_f().rules.reversed()
}

test "numbers and adjustments can be at their limits, and a class can be empty" {
  kerning = Font {
    left: in_class(0, [65_535]),
    right: in_class(65_535, [0]),
    rules: [
      rule(:class(0), :class(65_535), -32_768),
      rule(:glyph(65_535), :glyph(65_535), 32_767),
      rule(:class(9), :glyph(0), 5),
    ],
  }.each_table()

  expect kerning.adjustment(65_535, 0) == -32_768
  expect kerning.adjustment(65_535, 65_535) == 32_767
  expect kerning.adjustment(0, 0) is none and kerning.adjustment(9, 0) is none
  expect kerning.adjustment(0, 65_535) is none
}

test "a font with 40,000 rules of each kind keeps its answers and bytes, under the largest seed" {
  set_time_limit(120s)

  var font = Font { left: in_class(7, [1000]), right: in_class(7, [1000]) }
  for left in u16(0)..200 {
    for right in u16(0)..200 {
      font.rules += [
        rule(:glyph(left), :glyph(right), 1),
        rule(:glyph(left), :class(right), 2),
        rule(:class(left), :glyph(right), 3),
        rule(:class(left), :class(right), 4),
      ]
    }
  }

  table = font.table(u64.max_value())
  expect table.adjustments([5, 5, 1000, 1000, 5, 200]) == [1, 2, 4, 3, 0]
  expect table.adjustment(5, 200) is none

  saved = table.save()
  expect saved.size == 858_304 and codec.hex(sha256.sha256(saved)).starts_with("2275842887ae1ae8")
}

test "a font with no rules kerns nothing" {
  kerning = each(Font {}, Font { ..font_f(), rules: [] }).each_table()
  expect kerning.adjustment(65, 86) is none and kerning.adjustment(0, 0) is none
  expect kerning.adjustments([1, 2, 3]) == [0, 0]
  expect kerning.adjustments([1]) == [] and kerning.adjustments([]) == []
  expect kerning.rules() == []
}

test "only the first thing that's wrong with a font is reported" {
  var font = font_f()
  font.rules += [rule(:class(1), :glyph(87), -60), rule(:glyph(193), :class(1), 5)]
  expect font.refusal() == :duplicate_rule(:glyph(193), :class(1))

  if each(false, true) {
    font.rules += [rule(:glyph(200), :glyph(2), 1), rule(:glyph(200), :glyph(2), 1)]
    expect font.refusal() == :duplicate_rule(:glyph(200), :glyph(2))
  }

  font.right += in_class(2, [86])
  expect font.refusal() == :duplicate_member(:right, 86)
  font.left += in_class(1, [196])
  expect font.refusal() == :duplicate_member(:left, 196)
}

expect "{FontError.duplicate_member(:left, 196)}"
  == "glyph 196 is listed more than once on the left, where it can have only one class"

test "a repeated member's message says that a glyph has one class, with merging or without" {
  two_classes = Font { left: in_class(1, [1]) + in_class(2, [1]) }
  on_the_left = "glyph 1 is listed more than once on the left, where it can have only one class"
  expect two_classes.table() fails FontError(e) and "{e}" == on_the_left
  expect two_classes.merged() fails FontError(e) and "{e}" == on_the_left

  twice = Font { right: in_class(0, [65_535, 65_535]) }
  expect twice.table() fails FontError(e)
    and "{e}"
      == "glyph 65535 is listed more than once on the right, where it can have only one class"
  expect twice.merged().members(:right) == in_class(0, [65_535])
}

test "any glyph in two classes, on either side, is named in the message" (
  glyph: Glyph,
  class: Class,
) {
  members = in_class(class, [glyph]) + in_class(class +% 1, [glyph])
  (font, side) = each((Font { left: members }, "left"), (Font { right: members }, "right"))
  merge_repeats = each(false, true)
  expect KerningTable.new(font.left, font.right, [], 0, merge_repeats) fails FontError(e)
    and "{e}"
      == "glyph {glyph} is listed more than once on the {side}, where it can have only one class"
}

expect "{FontError.duplicate_rule(:glyph(193), :class(1))}"
  == "there's more than one rule for left glyph 193 with right class 1"

fn hostile_rules(seed: u64 = 0) -> List<Rule> {
  keys_against_every_salt(seed)
    .map(key => rule(:glyph(u16(key >> 16)), :glyph(u16(key & 0xffff)), 1))
}

test "a font that was chosen against the seed is refused, and another seed takes it" {
  set_time_limit(120s)

  font = Font { rules: hostile_rules() }
  expect font.refusal() == :stuck
  expect font.table() fails FontError(e)
    and "{e}" == "this font's rules can't be placed with this seed, so try another"
  expect font.table(1).rules().size == font.rules.size
}

test "one font can defeat several fixed seeds, but a random one takes it" {
  set_time_limit(120s)

  font = Font { rules: Set.of(hostile_rules(0) + hostile_rules(1)).keys() }
  expect font.table(0) fails :stuck
  expect font.table(1) fails :stuck

  seed = Random.bytes(8).load_le64(0)
  expect font.table(seed).rules().size == font.rules.size
  expect font.table(seed).save() == font.table(seed).save()
}

test "a repeated rule is reported even if an earlier kind was chosen against the seed" {
  set_time_limit(120s)

  font = Font { rules: hostile_rules() + List.filled(2, rule(:class(1), :class(2), 0)) }
  expect font.refusal() == :duplicate_rule(:class(1), :class(2))
}

// Glyphs and classes share these few numbers, so that generated rules often compete for a pair.
const numbers: [u16] = [0, 1, 256, 0xffff]

fn drawn_end(drawn: u8) -> End {
  if drawn % 8 < 4 { :glyph(numbers[drawn % 4]) } else { :class(numbers[drawn % 4]) }
}

fn drawn_members(classes: [u8; 4]) -> List<Member> {
  var members = List<Member>()
  for i, class in classes {
    if class % 5 < 4 {
      members.push(Member { glyph: numbers[i], class: numbers[class % 5] })
    }
  }

  members
}

// This stands for a font with nothing repeated.
data Drawn { left: [u8; 4], right: [u8; 4], rules: List<(u8, u8, i16)> }

fn Drawn.font(self) -> Font {
  rules =
    @rules.map(((left, right, adjustment)) => rule(drawn_end(left), drawn_end(right), adjustment))
  Font {
    left: drawn_members(@left),
    right: drawn_members(@right),
    rules: Map.of(rules, each_rule => ((each_rule.left, each_rule.right), each_rule)).values(),
  }
}

// This is the slow model, which only searches the font's lists.
fn Font.adjustment(self, left: Glyph, right: Glyph) -> i16? {
  for left_end in ends_of(left, @left) {
    for right_end in ends_of(right, @right) {
      for found in @rules {
        if found.left == left_end and found.right == right_end { return found.adjustment }
      }
    }
  }

  none
}

fn ends_of(glyph: Glyph, members: [Member]) -> List<End> {
  [End.glyph(glyph)]
    + members.filter(member => member.glyph == glyph).map(member => End.class(member.class))
}

fn expect_answers_of(font: Font, kerning: KerningTable, glyphs: [Glyph]) {
  for left in glyphs {
    for right in glyphs {
      expect kerning.adjustment(left, right) == font.adjustment(left, right)
    }
  }

  line = glyphs.flat_map(left => glyphs.flat_map(right => [left, right]))
  expect kerning.adjustments(line)
    == List.filled_by(line.size - 1, i => font.adjustment(line[i], line[i + 1]) else 0)
}

test "the table agrees with the slow model" (drawn: Drawn, seed: u64) {
  var font = drawn.font()
  if each(false, true) { font.left = [] }
  if each(false, true) { font.right = [] }
  expect_answers_of(font, font.each_table(seed), numbers)
}

fn listed(kerning: KerningTable) -> Font {
  Font { left: kerning.members(:left), right: kerning.members(:right), rules: kerning.rules() }
}

test "the order of the lists makes no difference to the bytes" (
  drawn: Drawn,
  seed: u64,
  order: u64,
) {
  var font = each(drawn.font(), font_f()), rng = random.new(order)
  saved = font.table(seed).save()
  expect listed(load(saved)).table(seed).save() == saved

  rng.shuffle(edit font.left)
  rng.shuffle(edit font.right)
  rng.shuffle(edit font.rules)
  expect font.table(seed).save() == saved
}

test "a font that's listed twice merges to the same bytes" {
  font = font_f()
  twice = Font {
    left: font.left + font.left,
    right: font.right + font.right,
    rules: font.rules + font.rules,
  }

  seed = each(u64(0), 9)
  expect twice.merged(seed).save() == font.table(seed).save()
  expect twice.refusal() == :duplicate_member(:left, 65)
}

test "merging keeps the gentlest rule for each pair of ends, and every kind" {
  var font = font_f()
  font.rules += [
    rule(:class(1), :class(1), -50),
    rule(:class(1), :class(1), -120),
    rule(:class(1), :glyph(87), -90),
    rule(:glyph(193), :glyph(89), -30),
    rule(:glyph(1), :glyph(1), -3),
  ]

  kerning = font.merged()
  expect kerning.rules() == [
    rule(:glyph(1), :glyph(1), -3),
    rule(:glyph(193), :glyph(89), 0),
    rule(:glyph(193), :class(1), -40),
    rule(:class(1), :glyph(87), -60),
    rule(:class(1), :class(1), -50),
  ]

  expect kerning.adjustments([65, 86, 65, 87, 193, 89, 1, 1]) == [-50, 0, -60, 0, 0, 0, -3]
  expect kerning.adjustment(193, 89) == 0 and kerning.adjustment(86, 65) is none
  expect font.refusal() == :duplicate_rule(:glyph(1), :glyph(1))
}

test "merged adjustments can be at their limits" {
  merged = Font {
    left: in_class(0, [2]),
    right: in_class(0, [2]),
    rules: [
      rule(:glyph(65_535), :glyph(0), -32_768),
      rule(:glyph(65_535), :glyph(0), 32_767),
      rule(:class(0), :class(0), -32_768),
      rule(:class(0), :class(0), -32_768),
    ],
  }.merged()

  kerning = each(merged, load(merged.save()))
  expect kerning.adjustment(65_535, 0) == 32_767 and kerning.adjustment(2, 2) == -32_768
}

test "of two rules that are equally gentle, the positive one is kept in either order" {
  rules: List<Rule> = [rule(:glyph(1), :glyph(2), 30), rule(:glyph(1), :glyph(2), -30)]
  expect Font { rules: each(rules, rules.reversed()) }.merged().rules() == [rules[0]]
}

test "a class number means one class across the sources" {
  kerning = Font {
    left: in_class(1, [65]) + in_class(1, [84]),
    rules: [rule(:class(1), :glyph(86), -80), rule(:class(1), :glyph(111), -60)],
  }.merged()

  for left in [u16(65), 84] {
    expect kerning.adjustment(left, 86) == -80 and kerning.adjustment(left, 111) == -60
  }
}

test "merging refuses a glyph that's in two classes" {
  var font = font_f()
  font.left += in_class(1, [65])
  font.right += in_class(2, [86])
  expect font.merged() fails :duplicate_member(:right, 86)
  expect font.refusal() == :duplicate_member(:left, 65)

  font.left += in_class(2, [196])
  expect font.merged() fails :duplicate_member(:left, 196)
  expect font.refusal() == :duplicate_member(:left, 65)

  font.left += in_class(0, [193])
  expect font.merged() fails :duplicate_member(:left, 193)
}

expect Font {}.merged().save() == Font {}.table().save()

test "merging makes no difference to a font without repeats" (drawn: Drawn, seed: u64) {
  expect drawn.font().merged(seed).save() == drawn.font().table(seed).save()
}

// This is the slow model of merging.
fn Font.weeded(self) -> Font {
  var rules = List<Rule>()
  for given in @rules {
    rivals = @rules.filter(other => other.left == given.left and other.right == given.right)
    gentlest = rivals.min_by(rival => (Int(rival.adjustment).abs(), rival.adjustment < 0))
    if gentlest == given { rules.push_unique(given) }
  }

  Font { left: Set.of(@left).keys(), right: Set.of(@right).keys(), rules }
}

test "overlapping sources merge as the slow model does, in any order" (
  drawn: Drawn,
  overlap: List<(u8, u8, u8)>,
  seed: u64,
  order: u64,
) {
  var font = drawn.font(), rng = random.new(order)
  font.left += font.left.filter(_ => rng.below(2) == 0)
  font.right += font.right.filter(_ => rng.below(2) == 0)
  for (left, right, adjustment) in overlap {
    font.rules.push(rule(drawn_end(left), drawn_end(right), i16(adjustment % 5) - 2))
  }

  saved = font.weeded().table(seed).save()
  rng.shuffle(edit font.left)
  rng.shuffle(edit font.right)
  rng.shuffle(edit font.rules)
  kerning = font.merged(seed)
  expect kerning.save() == saved

  // Just the pairs that matched some rule are still kerned.
  for left in numbers {
    for right in numbers {
      expect (kerning.adjustment(left, right) is none) == (font.adjustment(left, right) is none)
    }
  }
}

test "a merged font that was chosen against the seed is refused, and another seed takes it" {
  set_time_limit(120s)

  rules = hostile_rules()
  expect Font { rules: rules + rules }.merged() fails :stuck
  expect Font { rules: rules + rules }.merged(1) == Font { rules }.table(1)
}

test "a table takes at most 8 bytes for each rule or member, plus 1 KB" {
  set_time_limit(120s)

  // These are the widest numbers, and the last size is the first to get the quick layout.
  count = each(0, 1, 1000, 32_768)
  members = List.filled_by(count, i => Member { glyph: u16(0xffff - i), class: 0xffff })
  rules = members.map(member => rule(:glyph(member.glyph), :class(0xffff), -32_768))
  expect Font { rules }.table().save().size <= 8 * count + 1000
  expect Font { left: members, right: members }.table().save().size <= 8 * 2 * count + 1000
}

test "any flipped bit, missing end or extra byte is refused" {
  saved = font_f().table().save()
  for size in 0..saved.size { expect load(saved[..size]) fails :damaged }
  expect load(saved + [0]) fails :damaged
  for bit in 0..saved.size * 8 {
    var flipped = copy saved
    flipped[bit / 8] ^= u8(1) << (bit % 8)
    expect load(flipped) fails :damaged
  }
}

test "a saved function isn't a table, nor the reverse" {
  var keys = List.filled_by(each(0, 5, 32_768), i => u64(i))
  expect load(perfecthash.arrange(edit keys, key => key).save()) fails :not_a_table
  expect perfecthash.load(each(Font {}, font_f()).table().save()) fails :not_a_function
}

test "a refusal to load says whether the bytes are damaged or hold something else" {
  expect load([]) fails LoadError(e) and "{e}" == "the saved table is damaged or cut short"
  expect load(perfecthash.build([]).save()) fails LoadError(e)
    and "{e}" == "the bytes aren't a kerning table that this version can read"
  expect perfecthash.load(Font {}.table().save()) fails perfecthash.LoadError(e)
    and "{e}" == "the bytes aren't a function that this version can read"
}

const first_saved_f: [Str] = [
  "fe832f2706553afe81e0616483bc399fdc87f1420007582985cf0f57a28fb5a1dffcfa43000000031fafcd1d7b39",
  "a820e2a103c070c3cbfcfa0000020268a0ba10ea025900c1000100010083bc399fdc87f1ec01d8582985cf0f57a2",
  "8fb5a1dffcfa43000000031fafcd1d7b39a820e2a103c070c3cbfcfa0000010105fb0d37ea010100c10083bc399f",
  "dc87f1ec01c4582985cf0f57a28fb5a1dffcfa43000000031fafcd1d7b39a820e2a103c070c3cbfcfa0000010105",
  "fb0d37ea015700010083bc399fdc87f1ec01b0582985cf0f57a28fb5a1dffcfa43000000031fafcd1d7b39a820e2",
  "a103c070c3cbfcfa0000010105fb0d37ea0101000100a302c1a081c9011856011857011859a302c1a081c9011841",
  "0118c10118c410a6556d",
]

// A round trip would still pass if the format changed. If this fails, the change needs a new saved
// version.
test "a table that the first version saved still loads" {
  saved = codec.from_hex(first_saved_f.join("")) else panic("that isn't hex")
  expect load(saved) == font_f().table()
}

fn load_forged(take body: List<u8>) -> KerningTable {
  checksum.append(edit body)
  load(body)
}

// These have a saved table's fields and none of its rules.
data Forged is Bytes { left: List<Member> = [], right: List<Member> = [], rules: ForgedRules }

// A list of plain records would be written as rows, and the real one isn't.
data ForgedRules { by_kind: List<SavedPairs?> }

fn Forged.load(self) -> KerningTable { load_forged([table_tag] + bytes.encode(self)) }

fn with_pairs(pairs: SavedPairs, kind_count: Size = 4) -> Forged {
  Forged { rules: ForgedRules { by_kind: List<SavedPairs?>.filled(kind_count, pairs) } }
}

test "a good checksum doesn't let in a table whose parts disagree" {
  var keys: List<u32> = [1, 2]
  function = perfecthash.arrange(edit keys, key => key).save()
  good = SavedPairs { function, keys, adjustments: [5, 5] }
  expect with_pairs(good).load().adjustment(0, 2) == 5

  forged = each(
    with_pairs(SavedPairs { ..good, keys: keys.reversed() }),
    with_pairs(SavedPairs { ..good, keys: [keys[0], keys[0]] }),
    with_pairs(SavedPairs { ..good, keys: [keys[0]], adjustments: [5] }),
    with_pairs(SavedPairs { ..good, adjustments: [5] }),
    with_pairs(SavedPairs { ..good, adjustments: [5, 5, 5] }),
    with_pairs(SavedPairs { ..good, function: perfecthash.build([]).save() }),
    with_pairs(SavedPairs { ..good, function: [] }),
    with_pairs(good, 3),
    with_pairs(good, 5),
    Forged { ..with_pairs(good), left: in_class(1, [7, 7]) },
    Forged { ..with_pairs(good), right: in_class(1, [7]) + in_class(2, [7]) },
  )

  expect forged.load() fails :not_a_table
}

// This has the fields of a function's compact layout, and no keys to go with its size.
data HugeFunction is Bytes {
  size: Int = 1 << 56,
  salt: u64 = 0,
  partitions: List<HugePartition> = [HugePartition {}],
  bucket_count: Int = 1,
  pilots: List<u16> = [0],
}

data HugePartition { first_slot: Int = 0, size: Int = 1, retry: u8 = 0 }

test "a function that claims a huge size is refused before anything is allocated for it" {
  var function = bytes.encode(HugeFunction {})
  checksum.append(edit function)
  expect perfecthash.load(function).size == 1 << 56
  expect with_pairs(SavedPairs { function, keys: [1], adjustments: [5] }).load() fails :not_a_table
}

test "a huge count anywhere is refused" {
  saved = font_f().table().save()
  for at in 0..saved.size - 4 {
    // This keeps the kind of value that begins here, and gives it a number of seven bytes.
    huge = [(saved[at] & 0xe0) | 30] + List.filled(7, u8(0x7f))
    expect load_forged(saved[..at] + huge + saved[at + 1..saved.size - 4]) fails :not_a_table
  }
}

test "with any byte forged, a table is refused or its answers follow from what it lists" {
  set_time_limit(120s)

  saved = font_f().table().save()
  var accepted = 0
  for at in 0..saved.size - 4 {
    for change in [u8(1), 2, 0x20, 0xff] {
      var body = copy saved[..saved.size - 4]
      body[at] ^= change
      kerning = load_forged(body) catch :not_a_table { continue }
      expect_answers_follow_from_lists(kerning)
      accepted += 1
    }
  }

  expect accepted > 100
}

test "with its function forged, a table is refused or its answers follow from what it lists" (
  at: u8,
  change: u8,
  keys: (u8, u8),
) {
  var function = perfecthash.build([1, 2]).save()
  function.truncate(function.size - 4)
  function[Int(at) % function.size] ^= change
  checksum.append(edit function)
  pairs = SavedPairs { function, keys: [keys.0 % 4, keys.1 % 4], adjustments: [5, 6] }
  forged = Forged { ..with_pairs(pairs), left: in_class(0, [1]), right: in_class(1, [3]) }
  expect_answers_follow_from_lists(forged.load() catch :not_a_table { return })
}

// This tries every pair of the numbers that the table mentions.
fn expect_answers_follow_from_lists(kerning: KerningTable) {
  font = listed(kerning)
  expect font.refusal() is none

  mentioned = (font.left + font.right).flat_map(member => [member.glyph, member.class])
    + font.rules.flat_map(found => [found.left, found.right].map(end => match end {
      :glyph(number) | :class(number) => number
    }))

  expect_answers_of(font, kerning, Set.of(mentioned).keys())
}
