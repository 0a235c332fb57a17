// A later `news` replaces an earlier one.
import ../samples { quiet }
import ./call { Call, ann }

test "the news can be brought forward" {
  var call = Call(50)
  call.expect_notices("news 3600", [])
  call.expect_notices("news 3", ["margin lost"])
  call.say(:host, quiet(149))
  call.expect_told([])
  call.say(:host, quiet(1))
  call.expect_told(["gone {ann}", "news started"])
}

test "the news can be put off" {
  var call = Call(50)
  call.expect_notices("news 3", ["margin lost"])
  call.expect_notices("news 3600", ["margin restored"])
  call.say(:host, quiet(250))
  call.expect_told([])
  expect call.callers() == ["on-air {ann} ann"]
}
