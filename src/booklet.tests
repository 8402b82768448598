// These tests read the finished SVG, as the quilter does.
import random
import ./assembly { assemble, assembled }
import ./cloth { Stitch }
import ./instructions
import ./listing
import ./naming { patch_key }
import ./planning
import ./printouts { between, cards_on, drawn_layout, texts_in, words_in }
import ./samples { pinwheel }
import ./sketches
import ./slants

test "a partial seam is marked in words, and by dashes until it's finished" {
  page = pages(assembled("{pinwheel}n, y | hem"))[0]
  dark = cards_on(page).filter(card => card.contains("fill=\"#9c1c12\""))
  expect dark.map(card => words_in(card).join(" ")) == ["START seam 1 A", "FINISH seam 1 E"]
  branch_lines = page.lines().filter(line => line.starts_with("<path"))
  expect branch_lines.count(line => not line.contains("dasharray=\"none\"")) == 4
}

test "names can't break the SVG" {
  page = pages(assembled("title: </title>\nMa & Pa | <b>"))[0]
  expect page.contains("<title>&lt;/title&gt;, page 1</title>")
  expect words_in(page).has("Ma &amp; Pa") and words_in(page).has("&lt;b&gt;")
}

test "a short word in Cyrillic stays whole on its card" {
  cards = cards_on(pages(assembled("бабушкино платье | полотенце"))[0])
  expect cards[..2].map(card => words_in(card).join(" ")) == ["бабушкино платье", "полотенце"]
}

// Follows each branch across the pages, and returns the patches that end up under each letter.
fn read_branches(svgs: [Text]) -> Map<Text, List<Text>> {
  var patches_in = Map<Text, List<Text>>(), waiting = Map<Text, Int>()
  for index, svg in svgs {
    // Each card takes the latest ones that nothing has taken.
    var held = List<(Text, List<Text>)>()
    for card in cards_on(svg) {
      words = words_in(card)
      if card.contains("fill=\"#fff6e3\"") {
        held.push((words[0], words))
      } else if words[1].strip_prefix("from page ") is some(page) {
        letter = between(words[0], " ", " ")
        expect waiting.swap_remove(letter) == page.to_int()
        expect words_in(svgs[(page.to_int() else 0) - 1])
          .join(" ")
          .contains(" {letter} to page {index + 1}")
        held.push((letter, patches_in[letter]))
      } else {
        letter = words[words.size - 1]
        taken = held.split_off(held.size - if words[0] == "FINISH" { 1 } else { 2 })
        expect not patches_in.has(letter)
        patches_in[letter] = taken.flat_map(((_, patches)) => patches).sorted()
        held.push((letter, patches_in[letter]))
      }
    }

    for (letter, _) in held { waiting[letter] = index + 1 }
  }

  expect waiting.size == 1  // Only the quilt top goes no further.
  patches_in
}

// The same, by following the written order.
fn read_order(assembly: Assembly) -> Map<Text, List<Text>> {
  var patches_in = Map<Text, List<Text>>()
  for line in instructions.plain_text(assembly).lines() {
    if not line.starts_with("[ ]") { continue }
    (given, some(made)) = line.cut_text(" to make ") else panic("a step makes something")
    var patches = List<Text>()
    for at, word in given.split('"').list() {
      if at % 2 == 1 { patches.push(word) }
    }

    for word in given.words() {
      patches.append(patches_in.get(word.trim_suffix(",")) else [])
    }

    patches_in[made.trim_suffix(".").cut_last(' ').1 else ""] = patches.sorted()
  }

  patches_in
}

test "a letter means the same patches on every page and in the written order" (
  size: cloth.Width,
  seed: Int,
) {
  var rng = random.new(seed)
  seams = cloth.scattered(size, edit rng).seams(may_cross: true)
  assembly = assembled(cloth.written(seams, edit rng))
  drawn = read_branches(pages(assembly))
  expect drawn == read_order(assembly)
  expect drawn.values().has(assembly.quilt.patch_names.sorted())
}

test "the pages that follow a map and its key still name each other" (
  size: sketches.ShortSpan,
  seed: Int,
) {
  var rng = random.new(seed)
  names: List<Text> = ["sky", "grandmother", "tie"]
  (assembly, svgs) = drawn_layout(sketches.sketch(size + 2, size, edit rng, names).typed())
  expect read_branches(svgs) == read_order(assembly)
  first = svgs.find_where(svg => not cards_on(svg).is_empty()) else panic("there are branches")
  steps = read_checklist(svgs[first..])
  expect first > 0 and steps.size == assembly.units.size
  for at, (_, page) in steps {
    expect cards_on(svgs[page - 1]).any(card => words_in(card).last() == assembly.units[at].letter)
  }
}

// Whether these patches, which are all in one piece of cloth, touch each other only in a chain.
fn is_a_chain(patches: [Text], stitches: [Stitch]) -> Bool {
  var touching = Set.of(stitches.map(stitch => stitch.patches))
  touching.retain(((one, other)) => patches.has(one) and patches.has(other))
  touching.size == patches.size - 1
    and patches.all(patch => touching.count(((one, other)) => patch == one or patch == other) <= 2)
}

test "only a chain of patches is called a strip, in the order and on the pages" (
  size: slants.GridSize,
  seed: Int,
) {
  var rng = random.new(seed)
  seams = slants.seams(size, edit rng)
  stitches = seams.flat_map(seam => seam)
  assembly = assembled(cloth.written(seams, edit rng))
  (order, patches_in) = (instructions.plain_text(assembly), read_order(assembly))
  cards = pages(assembly).flat_map(svg => cards_on(svg)).map(card => words_in(card))
  for unit in assembly.units[..assembly.units.size - 1] {
    is_strip = unit.open_seam_count == 0 and is_a_chain(patches_in[unit.letter], stitches)
    expect order.contains("to make strip {unit.letter}.") == is_strip
    expect cards.has(["strip", unit.letter]) == is_strip
  }
}

test "no unit is called what a patch is, in the order or on the pages" (
  size: cloth.Width,
  seed: Int,
) {
  var rng = random.new(seed)
  var quilt = listing.parse(cloth.written(cloth.scattered(size, edit rng).seams(), edit rng))

  // Each patch is named after a letter that a unit would have had.
  var letters = assemble(planning.plan(quilt)).units.map(unit => unit.letter)
  rng.shuffle(edit letters)
  for at, letter in letters.first_items(quilt.patch_names.size) {
    words = ["", "block ", "Strip ", "BLOCK \u{200b} ", "\u{feff}"]
    quilt.patch_names[at] = words[rng.below(words.size)] + letter.lower_ascii()
  }

  assembly = assemble(planning.plan(quilt))
  var unit_names = instructions.plain_text(assembly)
    .lines()
    .filter_map(line => { Text((try line.cut_text(" to make ").1).trim_suffix(".")) })

  for card in pages(assembly).flat_map(svg => cards_on(svg)) {
    if not card.contains("fill=\"#fff6e3\"") {
      unit_names.append(words_in(card) + [words_in(card).join(" ")])
    }
  }

  patch_keys = Set.of(quilt.patch_names.map(name => patch_key(name)))
  expect unit_names.filter(name => patch_keys.has(patch_key(name))) == []
}

test "no print is under 18 points" {
  svg = pages(assembled("{pinwheel}n, y | hem")).join("")
  for line in svg.lines().filter(line => line.contains("<text")) {
    expect between(line, "font-size=\"", "\"").to_int() is some(size) and size >= 18
  }
}

test "a page asks for a whole sheet, so that a browser doesn't shrink it to fit its own margins" {
  for svg in pages(assembled("a | b")) {
    expect svg.contains(" width=\"11in\" height=\"8.5in\" viewBox=\"0 0 792 612\" ")
    expect svg.contains("<style>@page \{ size: 11in 8.5in; margin: 0 }</style>")
  }
}

// The words of the checklist's steps, with the page that each step says its picture is on.
fn read_checklist(svgs: [Text]) -> List<(Text, Int)> {
  var steps = List<(Text, Int)>()
  for svg in svgs.filter(svg => cards_on(svg).is_empty()) {
    for line in texts_in(svg) {
      words = between(line, ">", "</text>").replace("&quot;", "\"").replace("\u{a0}", " ")
      if words.strip_prefix("page ") is some(page) {
        steps.push(("", page.to_int() else panic("a page has a number")))
      } else if line.starts_with("<text x=\"84\"") {
        expect between(line, " y=\"", "\"").to_int() is some(y) and y <= paper.bottom
        steps[steps.size - 1].0.add(words)
      }
    }
  }

  steps
}

type Repeats = Int where 0 <= it <= 100

test "the checklist has every word of the order, and each step's picture" (
  seed: Int,
  repeats: Repeats,
) {
  var rng = random.new(seed)
  list = cloth.written(cloth.scattered(6, edit rng).seams(may_cross: true), edit rng)
  assembly = assembled(list.replace("upper", "Wedding gown ".repeat(repeats) + "x"))
  svgs = pages(assembly)
  steps = read_checklist(svgs)
  written = instructions.sittings(assembly).flat_map(sitting => sitting.instructions)
  expect steps.size == assembly.units.size
  for at, (words, page) in steps {
    expect words.replace(" ", "") == written[at].sentences.join("").replace(" ", "")
    expect cards_on(svgs[page - 1]).any(card => words_in(card).last() == assembly.units[at].letter)
  }
}

// The first line of each step in the written order, with its sitting.
fn steps_in(order: Str) -> List<(Text, Int)> {
  var found = List<(Text, Int)>(), sitting = 0
  for line in order.lines() {
    if line.strip_prefix("Sitting ") is some(number) {
      sitting = number.to_int() else panic("a sitting has a number")
    }

    if line.strip_prefix("[ ] ") is some(step) { found.push((step, sitting)) }
  }

  found
}

// The sittings in which the written order has a step that begins with these words.
fn sittings_with(order: Str, words: Str) -> List<Int> {
  steps_in(order)
    .filter_map(((step, sitting)) => if step.starts_with("{words}:") { sitting } else { none })
}

// The words that have a bar beside them in the checklist.
fn barred_words(svgs: [Text]) -> Text {
  lines = svgs
    .filter(svg => cards_on(svg).is_empty())
    .flat_map(svg => svg.lines().map(line => Text(line)))
  var words = ""
  for at, line in lines {
    if line.contains("width=\"8\"") { words.add("{between(lines[at + 1], ">", "</text>")} ") }
  }

  words
}

test "each seam is ticked off once, and a partial one is marked wherever it appears" (
  size: cloth.Width,
  seed: Int,
  is_hopscotch: Bool,
) {
  var rng = random.new(seed)
  quilt = if is_hopscotch { cloth.hopscotch(size) } else { cloth.scattered(size, edit rng) }
  assembly = assembled(cloth.written(quilt.seams(may_cross: true), edit rng))
  (order, svgs) = (instructions.plain_text(assembly), pages(assembly))
  dark = svgs
    .flat_map(svg => cards_on(svg))
    .filter(card => card.contains("fill=\"#9c1c12\""))
    .map(card => words_in(card).join(" "))
  barred = barred_words(svgs)

  var partial_count = 0
  for seam in assembly.quilt.seams {
    label = seam.label()
    wholes = sittings_with(order, "Seam {label}")
    starts = sittings_with(order, "START partial seam {label}")
    finishes = sittings_with(order, "FINISH partial seam {label}")
    expect (wholes.size, starts.size, finishes.size) is (1, 0, 0) | (0, 1, 1)
    if starts.is_empty() { continue }

    partial_count += 1
    expect starts[0] < finishes[0]
    for word in ["START", "FINISH"] {
      expect dark.count(words => words.starts_with("{word} seam {label} ")) == 1
      expect barred.count("{word} partial seam {label}:") == 1
    }
  }

  expect dark.size == 2 * partial_count and not barred.contains("Seam ")
  expect order.count("[ ] ") == assembly.quilt.seams.size + partial_count
}

// How light a color such as "#9c1c12" prints in black and white, from 0 to 255.
fn gray_of(color: Str) -> Int {
  [red, green, blue] = [1, 3, 5].map(
    at => Int(color[at..at + 2].parse_digits(16) else panic("a color is in hex"))
  ) else panic("there are three")
  (30 * red + 59 * green + 11 * blue) / 100
}

test "in black and white, a partial seam's cards are the only dark ones" {
  list = "{pinwheel}n, y | hem, cuff\nhem | cuff"
  for card in pages(assembled(list)).flat_map(svg => cards_on(svg)) {
    fills = card.split_text(" fill=\"").list()[1..].map(rest => gray_of(rest))
    is_partial = words_in(card)[0] is "START" | "FINISH"
    expect if is_partial { fills[0] < 80 } else { fills[0] > 200 }
    expect fills[1..].all(ink => (ink - fills[0]).abs() > 170)
  }
}

// Most lists like these describe no real quilt.
test "a muddled list is refused, or is drawn with every patch in the top" (seed: Int) {
  var rng = random.new(seed), lines = List<Text>()
  var names = List.filled_by(3 + rng.below(4), at => "p{at}")
  for _ in 0..names.size - rng.below(3) {
    rng.shuffle(edit names)
    count = 2 + rng.below(min(names.size - 1, 4))
    left = 1 + rng.below(count - 1)
    lines.push("{names[..left].join(", ")} | {names[left..count].join(", ")}")
  }

  assembly = assembled(lines.join("\n")) catch _ { return }
  drawn = read_branches(pages(assembly))
  expect drawn == read_order(assembly)
  expect drawn.values().has(assembly.quilt.patch_names.sorted())
}

// The letters that the written order makes, with the sitting of each.
fn sittings_in_order(order: Str) -> List<(Text, Int)> {
  steps_in(order).map(((step, sitting)) => {
    (Text(step.trim_suffix(".").cut_last(' ').1 else panic("it has words")), sitting)
  })
}

// The same, by the heading of the column that each card is in.
fn sittings_in_branches(svgs: [Text]) -> List<(Text, Int)> {
  var found = List<(Text, Int)>()
  for svg in svgs {
    headings = svg.lines().filter(line => line.contains(">Sitting "))
    for card in cards_on(svg) {
      x = between(card, "<text x=\"", "\"")
      heading = headings.first_where(line => line.starts_with("<text x=\"{x}\"")) else continue
      sitting = between(heading, ">Sitting ", "<").to_int() else panic("a sitting has a number")
      found.push((words_in(card).last() else panic("a card has words"), sitting))
    }
  }

  found
}

// The heading that each box to tick is under.
fn sittings_in_checklist(svgs: [Text]) -> List<Int> {
  var found = List<Int>(), sitting = 0
  for line in svgs.filter(svg => cards_on(svg).is_empty()).join("").lines() {
    if line.contains(">Sitting ") {
      number = between(line, ">Sitting ", "<").trim_suffix(", continued")
      sitting = number.to_int() else panic("a sitting has a number")
    }

    if line.contains("width=\"22\" height=\"22\"") { found.push(sitting) }
  }

  found
}

test "with a limit, the order and every page have the same short sittings" (
  size: cloth.Width,
  seed: Int,
  is_hopscotch: Bool,
) {
  var rng = random.new(seed)
  quilt = if is_hopscotch { cloth.hopscotch(size) } else { cloth.scattered(size, edit rng) }
  plan = planning.plan(listing.parse(cloth.written(quilt.seams(may_cross: true), edit rng)))
  limit = 1 + rng.below(10)
  assembly = assemble(plan.paced(limit))
  (order, svgs) = (instructions.plain_text(assembly), pages(assembly))
  written = sittings_in_order(order)
  sittings = written.chunks_by(((_, sitting)) => sitting)
  for at, steps in sittings { expect steps[0].1 == at + 1 and steps.size <= limit }

  expect order.contains(", {sittings.size.with_noun("sitting", "sittings")}.\n")
  expect written.map(((letter, _)) => letter) == assemble(plan).units.map(unit => unit.letter)
  expect sittings_in_branches(svgs).sorted() == written.sorted()
  expect sittings_in_checklist(svgs) == written.map(((_, sitting)) => sitting)
  expect read_branches(svgs) == read_order(assembly)
}

test "the last step of a plain layout keeps its full stop" {
  (columns, rows, letter) = each((6, 8, "AY"), (10, 12, "DY"))
  lines = List.filled_by(rows, y => List.filled_by(columns, x => "p{x}-{y}").join(", "))
  (_, svgs) = drawn_layout("layout:\n{lines.join("\n")}")
  words = svgs.flat_map(svg => words_in(svg))
  expect words.any(line => line.ends_with("top,\u{a0}{letter}.")) and not words.has(".")
}

test "a word that's too long for its card is broken after its hyphen" {
  card = cards_on(pages(assembled("great-grandmother's apron | tie"))[0])[0]
  expect words_in(card) == ["great-", "grandmother&#39;s", "apron"]
}
