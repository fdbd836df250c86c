import ./helpers { expect_secret }

test "a call's argument is found, however the call is spaced and quoted" {
  quote = each("'", `"`)
  gaps = ["", " ", " \t ", "\n  "]
  for first in gaps {
    for second in gaps {
      for third in gaps {
        call = "define({first}'DB_PASSWORD'{second},{third}'§'{first});\ndefine( 'A', 'b' );"
        expect_secret(call.replace("'", quote))
      }
    }
  }
}
