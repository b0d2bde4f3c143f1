import ./fixtures { at }

expect parse("  FOUND Ash  Two Words ") == :found("ash", "Two Words")
expect parse("found ash") fails :usage("found NAME PASSWORD")
expect parse("found a\rb password") fails :bad_name
expect parse("found abcdefghijklmnopq password") fails :bad_name
expect parse("quit now") fails :usage("quit")
expect parse([0xff]) fails :unknown_command

expect parse("Claim f5,claim  M16") == :give([:claim(at("F5")), :claim(at("M16"))])
expect parse("claim") fails :usage("claim PLOT")
expect parse("claim Z9") fails :bad_plot

test "any line is parsed or refused" (line: List<u8>) {
  _ = parse(line) catch _ { return }
}
