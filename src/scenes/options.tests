// Command lines that are refused.
import server/scenarios { Peers, wait }
import ../fake_office { FakeOffice }
import ../main { on_rig }
import ./rig { Setup, expect_refused, office_over, start_forwarder }

with scenarios
with Peers = FakeOffice {}

test "mistakes in the options are refused, and so is a second copy" {
  on_rig(() => {
    twenty_feeds = Setup {}.feeds + List.filled_by(18, n => "127.0.0.1:{8000 + n}")
    expect_refused(Setup { allowance: "100K" }, "at least 333K")
    expect_refused(Setup { feeds: twenty_feeds }, "at least 349K")
    expect_refused(Setup { allowance: "lots" }, "must be a size")
    expect_refused(Setup { routine: ["depth", "alarm"] }, "both critical and routine")
    expect_refused(Setup { critical: ["alarm", "gas", "gas,h2s"] }, "ASCII letters")
    expect_refused(Setup { feeds: [] }, "at least one --feed")
    expect_refused(Setup { office: office_over("ftp") }, "http or https")
    expect_refused(Setup {}, "--live", extra_words: " --live=-1s")
    expect_refused(Setup {}, "--live", extra_words: " --live soon")

    _ = start_forwarder()
    wait(1s)
    expect_refused(Setup {}, "another forwarder")
  })
}
