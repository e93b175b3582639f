// Which fractions are also given exactly.
import server/scenarios { CommandResult, run_command }
import ../answer
import ../main { check_paper, with_tool }
import ../quantities
import ../real { Reals }

test "a huge fraction is left out, unless I ask for as many digits" with scenarios {
  with_tool(() => {
    expect run_command("(1+0.05/365)^(365*30)")
      == CommandResult { stdout: "4.48122868852451524775228008582748255848482978098991...\n" }

    digits = "-1{"428571".repeat(16)}428.42857..."
    expect run_command("--digits 5 (1-10^100)/7")
      == CommandResult { stdout: "{digits}\nexactly -{"9".repeat(100)}/7\n" }

    power = "15684240429131529254685698284890751184639406145730291592802676915731672495230992603635422093849215049"
    expect run_command("--digits 101 1/3^210")
      == CommandResult { stdout: "0.{"0".repeat(100)}6...\nexactly 1/{power}\n" }
  })
}

test "a fraction is given exactly just if neither of its numbers is over the limit" with scenarios {
  (option, places, limit) = each(
    ("", 50, 100),
    ("-d 0", 0, 100),
    ("-d 100", 100, 100),
    ("-d 101", 101, 101),
    ("-d 250", 250, 250),
  )
  (length, sign) = (each(2, limit - 1, limit, limit + 1, 10 * limit), each("", "-"))

  // These are the least and the greatest numbers of that length.
  (long, short) = each(("1" + "0".repeat(length - 1), "3"), ("9".repeat(length), "2"))
  text = each("{sign}{long}/{short}", "{sign}{short}/{long}")
  var reals = Reals(0)
  quantity = quantities.evaluate(edit reals, quantities.parse(text))
  digits = answer.cut_off(edit reals, quantity, places)
  exactly = if length <= limit { "exactly {text}\n" } else { "" }
  with_tool(() => {
    expect run_command("{option} ({text})".trim())
      == CommandResult { stdout: "{digits}\n{exactly}" }
  })
}

test "a paper gives a fraction of up to 12 digits, however many places I ask for" with scenarios {
  contents = """
    a = 1/3^25
    b = 1/3^26
    c = -(10^12 - 1)/2
    d = -(10^12 + 1)/2
    f = 10^13/5
    """
  answers = """
    a = 0.000000000001180235387157383256511216967588821772249450782942714273120102310979840726545080412075419955811761609054500586..., exactly 1/847288609443
    b = 0.000000000000393411795719127752170405655862940590749816927647571424373367436993280242181693470691806651937253869684833528...
    c = -499999999999.5, exactly -999999999999/2
    d = -500000000000.5
    f = 2000000000000
    """
  check_paper("--digits 120", contents, answers)
}
