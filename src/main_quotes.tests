// These tests run the commands on a simulated machine, to see how a refusal quotes long input.
import random { Rng }
import server/scenarios { run_command, write_file }
import ./main { knight_rules, not_a_move, refused, with_tool }
import ./parser

const not_a_setup = "expected a rectangle of up to 26 by 26, as in `setup k2/.p./2K`"
const not_a_rule = "expected a letter, a colon and a rule from the catalog"

test "a word is quoted whole up to 200 characters, and then cut short" with scenarios {
  word = "é".repeat(197) + "END"
  with_tool(() => {
    opening = "setup 4/4/4/N3\ngame\na1-b3 "
    expect run_command("infer", input: opening + word + "\n")
      == refused("standard input:3: {not_a_move}, but found `{word}`")
    expect run_command("infer", input: opening + word + "y".repeat(100) + "\n")
      == refused("standard input:3: {not_a_move}, but found `{word}...`")
  })
}

test "the quote of a long setup is cut short" with scenarios {
  squares = "N".repeat(197) + "END"
  with_tool(() => {
    expect run_command("infer", input: "setup {squares}S\ngame\na1-b3\n")
      == refused("standard input:1: {not_a_setup}, but found `{squares}...`")
  })
}

test "the quote of a long rule is cut short" with scenarios {
  rule = "N: " + "z".repeat(194) + "END"
  with_tool(() => {
    write_file("long", knight_rules + rule + "y".repeat(50) + "\n")
    expect run_command("check long clean") == refused("long:2: {not_a_rule}, but found `{rule}...`")
  })
}

// Draws at least so many characters, each as its bytes. Some need escaping, and unless it has to be
// valid text, some are stray bytes or the pieces of a character that's cut off.
fn random_chars(edit rng: Rng, count: Int, is_valid: Bool) -> List<List<u8>> {
  valid = ["?", ".", "\u{0}", "é", "€", "😀", "\u{fffd}"]
  invalid: List<List<u8>> = [[0xff], [0xe2, 0x82], [0xf0, 0x9f, 0x98], [0xc0, 0x80], ['?', 0x80]]
  var chars: List<List<u8>> = [['?']]
  while chars.size < count {
    if is_valid or rng.chance(0.7) {
      chars.push(copy valid[rng.below(valid.size)].bytes)
    } else {
      for byte in invalid[rng.below(invalid.size)] { chars.push([byte]) }
    }
  }

  chars
}

fn ascii_chars(text: Str) -> List<List<u8>> { text.bytes.map(byte => copy [byte][..]) }

fn as_quoted(chars: [List<u8>]) -> Text {
  shown = chars.first_items(200).flat_map(char => char).utf8_lossy().replace("\u{0}", "\\x00")
  if chars.size > 200 { "`{shown}...`" } else { "`{shown}`" }
}

test "every refusal quotes the first 200 characters, and says if there are more" (seed: u64)
    with scenarios {
  var rng = random.new(seed)
  count = if rng.chance(0.7) { rng.between(197, 203) } else { rng.between(1, 700) }
  (junk, rule) = (random_chars(edit rng, count, false), random_chars(edit rng, count, true))
  with_tool(() => {
    for reason in parser.Reason.all {
      (before, chars) = match reason {
        :bad_setup => ("\n\nsetup ", junk)
        :other_shape => ("\nsetup K.\nsetup ", ascii_chars("0".repeat(count - 1) + "3"))
        :no_setup => ("\n\n", junk)
        :no_game => ("\nsetup K.\n", junk)
        :move_in_title => ("\nsetup K.\ngame ", ascii_chars("a1-b1" + "xa1".repeat(count / 3)))
        :bad_move => ("setup K.\ngame\n", junk)
        :move_in_remark => ("setup K.\ngame\n* ", ascii_chars("a1-b1" + "xa1".repeat(count / 3)))
        :after_result => ("setup K.\ngame\n*\n", junk)
        :setup_in_prose => ("setup K.\ngame\n* ", junk + ascii_chars("setup"))
      }

      line = if reason is :after_result { 4 } else { 3 }
      after = if reason is :setup_in_prose { " K/k" } else { "" }
      expect run_command("infer", input: concat([before, chars.flat_map(char => char), after]))
        == refused("standard input:{line}: {reason.message}, but found {as_quoted(chars)}")
    }

    write_file("long", rule.flat_map(char => char))
    expect run_command("check long clean")
      == refused("long:1: {not_a_rule}, but found {as_quoted(rule)}")
  })
}
