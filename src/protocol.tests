import ./fixtures { at }

expect parse("  FOUND Ash  Two Words ") == :found("ash", "Two Words")
expect parse("found ash") fails :usage("found NAME PASSWORD")
expect parse("found a\rb password") fails :bad_name
expect parse("found abcdefghijklmnopq password") fails :bad_name
expect parse("found abcdefghijklmnop password") == :found("abcdefghijklmnop", "password")
expect parse("found ash2 password") fails :bad_name
expect parse("quit now") fails :usage("quit")
expect parse("seasons 2") fails :usage("seasons")
expect parse([0xff]) fails :unknown_command

expect parse("Claim f5,claim  M16") == :give([:claim(at("F5")), :claim(at("M16"))])

expect parse("dig F5 e, bank G6, level H7")
  == :give([:build(at("F5"), :chute(:east)), :build(at("G6"), :bank), :level(at("H7"))])

expect parse("dig F5 up") fails :bad_direction
expect parse("dig F5") fails :usage("dig PLOT DIRECTION")
expect parse("try bank A1") == :rehearse([:build(at("A1"), :bank)])
expect parse("try") fails :usage(_)
expect parse("forecast ") == :forecast
expect parse("Forecast  +12 ") == :look_ahead(12)
expect parse("forecast +{each("+1", "-1", " 1", "1.0", "18446744073709551617")}") fails :usage(_)
expect parse("claim") fails :usage("claim PLOT")
expect parse("claim Z9") fails :bad_plot

test "a sign-in with a tab after its first word is no command, but still asks to sign in" {
  line = "{each("found", "login")}\tash tumbling-barn"
  expect parse(line) fails :unknown_command
  expect is_sign_in(line)
}

test "any line is parsed or refused" (line: List<u8>) {
  _ = parse(line) catch _ { return }
}
